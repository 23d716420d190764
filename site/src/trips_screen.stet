// The teacher's list of trips, with the form that plans another.
import locale
import messages
import time { Date }
import ../../src/requests
import ../../src/trips { Load }
import ./form_parts { Field }
import ./layout { Shell }
import ./leaf { Leaf }

table Say          | text: Literal? {
  title            | `Trips to the district office`
  planned          | `Planned`
  none_planned     | `No trip is planned yet.`
  plan_a_trip      | `Plan a trip`
  day              | `Day at the office`
  add              | `Add the trip`
  load(count: Int) | `{count, plural, =0 {No requests} one {# request} other {# requests}}`
  made             | `Made`
  to_record        | `Record how it went`
}

Say is translated

view TripsScreen() at "/trips" in Shell {
  live loads = await Server.trips.list()
  live schedule = await Server.requests.schedule()
  live planned = @loads.filter(load => not load.trip.is_made)
  live made = @loads.filter(load => load.trip.is_made).reversed()

  <title>{say(:title)}</title>
  <header><h1>{say(:title)}</h1></header>
  <div class="columns">
    <section class="wide" id="planned">
      <h2>{say(:planned)}</h2>
      if @planned.is_empty() { <p class="empty">{say(:none_planned)}</p> }
      <ul class="list">
        for load in @planned key load.trip.id { <TripRow load={load} today={@schedule.today}/> }
      </ul>
    </section>
    <section>
      <h2>{say(:plan_a_trip)}</h2>
      <form
        class="card"
        on.submit={
          _ = await Server.trips.plan(form)
          form.reset()
        }
      >
        <Field label={say(:day)} name="day" type="date" required/>
        <button class="primary">{say(:add)}</button>
      </form>
    </section>
  </div>
  if not @made.is_empty() {
    <section id="made">
      <h2>{say(:made)}</h2>
      <ul class="list">
        for load in @made key load.trip.id { <TripRow load={load} today={@schedule.today}/> }
      </ul>
    </section>
  }
}

view TripRow(load: Load, today: Date) {
  live trip = load.trip

  <li>
    <Leaf day={@trip.day}/>
    <div>
      <strong><a href="/trips/{@trip.id}">{locale.date(@trip.day, :full)}</a></strong>
      <small>{locale.relative_date(@trip.day, today)}</small>
      if not @trip.is_made and @trip.day < today { <span class="warning">{say(:to_record)}</span> }
    </div>
    <span class="badge">{say(:load(load.requests.size + load.sent_back.size))}</span>
  </li>
}
