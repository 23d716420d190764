// Saying how a trip went.
import calls
import messages
import time { Date }
import widgets/dialog
import widgets/toasts
import ../../src/deliveries
import ../../src/requests { Request }
import ../../src/trips { Load }
import ./request_forms { kind_name }

table Say             | text: Literal? {
  title               | `Back from the office?`
  lead                | `Untick any request that you couldn't hand in, and it will be checked against the next trips. If you didn't go that day, move the trip or cancel it.`
  handed_in           | `Handed in`
  record              | `Record the trip`
  recorded            | `The trip was recorded.`
  overlooked          | `Did you hand in any of these too?`
  overlooked_lead     | `They're still open, and all of their papers were valid that day.`
  add                 | `Mark as delivered`
  question(day: Date) | `Were you at the office on {day, date, long}?`
  detail              | `Once a trip is recorded, it can't be moved or canceled.`
  yes_record          | `Yes, record it`
}

Say is translated

pub view TripReport(load: Load) {
  live decision = calls.deciding_on(load)

  <form
    class="card screen-only"
    on.submit={
      if await dialog.confirm(say(:question(load.trip.day)), say(:detail), say(:yes_record)) {
        await Server.deliveries.record(@decision.seen, form)
        toasts.show(say(:recorded), kind: :success)
      }
    }
  >
    <hgroup><h2>{say(:title)}</h2><p>{say(:lead)}</p></hgroup>
    <fieldset name="handed_in" hidden={load.requests.is_empty()}>
      <legend>{say(:handed_in)}</legend>
      for request in load.requests {
        <label>
          <input type="checkbox" name="handed_in" value={request.id} checked/>
          "{request.details.child} · {kind_name(request.details.kind)}"
        </label>
      }
    </fieldset>
    <button class="primary">{say(:record)}</button>
  </form>
}

pub view Overlooked(trip_id: Text) {
  live found = Server.deliveries.overlooked(trip_id)

  if @found is some(listed) and not listed.is_empty() {
    <section class="screen-only" id="overlooked">
      <hgroup><h2>{say(:overlooked)}</h2><p>{say(:overlooked_lead)}</p></hgroup>
      <ul class="list">
        for request in listed { <OverlookedRow trip_id={trip_id} request={request}/> }
      </ul>
    </section>
  }
}

view OverlookedRow(trip_id: Text, request: Request) {
  live decision = calls.deciding_on(request)

  <li>
    <div>
      <strong>{request.details.child}</strong><small>{kind_name(request.details.kind)}</small>
    </div>
    <button on.click={await Server.deliveries.add_overlooked(trip_id, @decision.seen)}>
      {say(:add)}
    </button>
  </li>
}
