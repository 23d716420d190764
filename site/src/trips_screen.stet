// The teacher's list of trips, with the form that plans another.
import locale
import messages
import time { Date }
import ../../src/trips { Trip }
import ./form_parts { Field }
import ./layout { Shell }
import ./leaf { Leaf }

table Say      | text: Literal? {
  title        | `Trips to the district office`
  planned      | `Planned`
  none_planned | `No trip is planned yet.`
  plan_a_trip  | `Plan a trip`
  day          | `Day at the office`
  add          | `Add the trip`
}

Say is translated

view TripsScreen() at "/trips" in Shell {
  live list = await Server.trips.list()
  live planned = @list.trips.filter(trip => not trip.is_made)

  <title>{say(:title)}</title>
  <header><h1>{say(:title)}</h1></header>
  <div class="columns">
    <section class="wide" id="planned">
      <h2>{say(:planned)}</h2>
      if @planned.is_empty() { <p class="empty">{say(:none_planned)}</p> }
      <ul class="list">
        for trip in @planned { <TripRow trip={trip} today={@list.today}/> }
      </ul>
    </section>
    <section>
      <h2>{say(:plan_a_trip)}</h2>
      <form
        class="card"
        on.submit={
          _ = await Server.trips.plan(form)
          form.reset()
        }
      >
        <Field label={say(:day)} name="day" type="date" required/>
        <button class="primary">{say(:add)}</button>
      </form>
    </section>
  </div>
}

view TripRow(trip: Trip, today: Date) {
  <li>
    <Leaf day={trip.day}/>
    <div>
      <strong>{locale.date(trip.day, :full)}</strong>
      <small>{locale.relative_date(trip.day, today)}</small>
    </div>
  </li>
}
