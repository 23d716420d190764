// A parent's first screen: their family's requests, and when the teacher travels.
import icons { Icon }
import locale
import messages
import ../../share/outlook { Schedule }
import ../../src/home { Household }
import ../../src/requests { Request }
import ./leaf { Leaf }
import ./request_forms { NewRequestButton }
import ./request_labels { kind_name }
import ./verdict { Verdict, status_of }

table Say           | text: Literal? {
  title(name: Text) | `The {name} family`
  lead              | `The teacher takes each request to the district office on the first trip when all of its papers are valid.`
  folder            | `Your folder`
  your_requests     | `Your requests`
  no_requests       | `You haven't asked for anything yet. Do you need a transfer or a certificate?`
  see_more          | `Papers and messages`
  coming_trips      | `The teacher's next trips`
  no_trips          | `No trip is planned yet.`
}

Say is translated

pub view FamilyHome(household: Household) {
  live schedule = household.schedule
  live pressing_first = household.requests.reversed().sorted_by(it => Int(status_of(it.outlook)))

  <header>
    <hgroup><h1>{say(:title(household.name))}</h1><p>{say(:lead)}</p></hgroup>
    <a class="button" href="/families/{household.id}">
      <Icon name={icons.folder_open}/>{say(:folder)}
    </a>
    <NewRequestButton own_family={household.id}/>
  </header>
  <div class="columns">
    <section class="wide">
      <h2>{say(:your_requests)}</h2>
      if @pressing_first.is_empty() { <p class="empty">{say(:no_requests)}</p> }
      for request in @pressing_first { <RequestCard request={request} schedule={@schedule}/> }
    </section>
    <ComingTrips schedule={@schedule}/>
  </div>
}

view RequestCard(request: Request, schedule: Schedule) {
  <article class="card stack">
    <hgroup><h3>{request.details.child}</h3><p>{kind_name(request.details.kind)}</p></hgroup>
    <Verdict outlook={request.outlook} listed={request.papers} schedule={schedule}/>
    <div><a class="button" href="/requests/{request.id}">{say(:see_more)}</a></div>
  </article>
}

view ComingTrips(schedule: Schedule) {
  live coming = schedule.trips.filter(day => day >= schedule.today)

  <section id="trips">
    <h2>{say(:coming_trips)}</h2>
    if @coming.is_empty() { <p class="empty">{say(:no_trips)}</p> }
    <ul class="list">
      for day in @coming key day {
        <li>
          <Leaf day={day}/>
          <div>
            <strong>{locale.date(day, :full)}</strong>
            <small>{locale.relative_date(day, schedule.today)}</small>
          </div>
        </li>
      }
    </ul>
  </section>
}
