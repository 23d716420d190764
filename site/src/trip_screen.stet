// One trip, with the list of what to carry. There may be no signal on the road, so it's made to be
// printed.
import icons { Icon }
import locale
import messages
import time { Date }
import ../../share/outlook { Schedule }
import ../../share/papers
import ../../src/requests { Request }
import ../../src/trips { Load, Returned }
import ./layout { Shell }
import ./paper_list { PaperLabel }
import ./request_labels { RequestHeading }
import ./trip_changes { TripChanges }
import ./trip_report { Overlooked, TripReport }

table Say                              | text: Literal? {
  planned(when: Text)                  | `Trip to the district office · {when}`
  print                                | `Print the list`
  to_carry(requests: Int, papers: Int) | `To carry: {requests, plural, one {# request} other {# requests}} and {papers, plural, one {# paper} other {# papers}}`
  nothing                              | `No request is proposed for this trip.`
  unrecorded(day: Date)                | `The trip of {day, date, long} hasn't been recorded, moved or canceled. Until it is, any request that was to go on it is missing from this list.`
  see_trips                            | `See the trips`
  family(name: Text)                   | `{name} family`
  handed_in(count: Int)                | `Handed in: {count, plural, one {# request} other {# requests}}`
  sent_back                            | `Sent back`
  nothing_handed_in                    | `No request was handed in on this trip.`
}

Say is translated

view TripScreen(id: Text) at "/trips/{id}" in Shell {
  live load = await Server.trips.one(id)
  live schedule = await Server.requests.schedule()
  live trip = @load.trip

  <title>{locale.date(@trip.day, :long)}</title>
  <header>
    <hgroup>
      <h1>{locale.date(@trip.day, :full)}</h1>
      <p>{say(:planned(locale.relative_date(@trip.day, @schedule.today)))}</p>
    </hgroup>
    <div class="row screen-only">
      <button on.click={Window.print()}><Icon name={icons.printer}/>{say(:print)}</button>
      if not @trip.is_made { <TripChanges load={@load} today={@schedule.today}/> }
    </div>
  </header>
  if not @trip.is_made {
    <UnrecordedTrips before={@trip.day} schedule={@schedule}/>
  }
  if not @trip.is_made and @trip.day <= @schedule.today { <TripReport load={@load}/> }
  <PackingList load={@load}/>
  if @trip.is_made { <Overlooked trip_id={id}/> }
}

// A past trip holds on to its requests until the teacher has said what became of it.
view UnrecordedTrips(before: Date, schedule: Schedule) {
  for day in schedule.trips.filter(day => day < min(before, schedule.today)) key day {
    <div class="alert warning">
      <Icon name={icons.stamp}/>
      <p>"{say(:unrecorded(day))} "<a class="screen-only" href="/trips">{say(:see_trips)}</a></p>
    </div>
  }
}

view PackingList(load: Load) {
  live count = load.requests.size + load.sent_back.size
  live paper_count = papers.count_to_carry(load.requests.flat_map(request => copy request.papers))

  if @count == 0 {
    <p class="empty">
      {say(if load.trip.is_made { :nothing_handed_in } else { :nothing })}
    </p>
  } else {
    <section id="packing">
      <h2>
        {say(if load.trip.is_made { :handed_in(@count) } else { :to_carry(@count, @paper_count) })}
      </h2>
      <div class="cards">
        for request in load.requests { <PackedCard request={request} day={load.trip.day}/> }
        for request in load.sent_back { <ReturnedCard request={request}/> }
      </div>
    </section>
  }
}

view PackedCard(request: Request, day: Date) {
  <article class="card stack request-card uncut">
    <RequestHeading id={request.id} child={request.details.child} kind={request.details.kind}/>
    if not request.details.reason.is_blank() { <p class="as-typed">{request.details.reason}</p> }
    <ul class="list">
      for paper in request.papers {
        <li>
          <Icon class="screen-only" name={icons.file_text}/>
          <Icon class="print-only" name={icons.square}/>
          <PaperLabel paper={paper.packed_for(day)}/>
        </li>
      }
    </ul>
    <small class="muted">
      {say(:family(request.family))}
      if not request.contact.is_blank() { " · {request.contact}" }
    </small>
  </article>
}

// Its papers aren't shown, since they may have been renewed for a later trip.
view ReturnedCard(request: Returned) {
  <article class="card stack request-card">
    <RequestHeading id={request.request_id} child={request.child} kind={request.kind}/>
    <div><span class="badge warning">{say(:sent_back)}</span></div>
  </article>
}
