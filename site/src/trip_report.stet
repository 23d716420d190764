// Saying how a trip went.
import calls
import messages
import time { Date }
import widgets/dialog
import widgets/toasts
import ../../src/deliveries
import ../../src/requests { Request }
import ../../src/trips { Load }
import ./request_labels { RequestLabel, child_and_kind }

table Say                           | text: Literal? {
  title                             | `Back from the office?`
  lead                              | `Say which requests you handed in. The rest will be checked against the next trips. If you didn't go that day, move the trip or cancel it.`
  asked_by(family: Text, day: Date) | `{family} family · asked on {day, date, long}`
  handed_in                         | `Handed in`
  left_behind                       | `Not handed in`
  record                            | `Record the trip`
  recorded                          | `The trip was recorded.`
  overlooked                        | `Did you hand in any of these too?`
  overlooked_lead                   | `They're still open, and all of their papers were valid that day.`
  add                               | `Mark as delivered`
  question(day: Date)               | `Were you at the office on {day, date, long}?`
  detail                            | `Once a trip is recorded, it can't be moved or canceled.`
  yes_record                        | `Yes, record it`
}

Say is translated

// No request starts with an answer. The page can forget what was chosen, and a request can join a
// trip while the page is open, so a default would be recorded as something that the teacher never
// said.
pub view TripReport(load: Load) {
  live decision = calls.deciding_on(load)
  var answers = Map<Text, Bool>()
  live handed_in = Set.of(@answers.keys().filter(id => @answers.get(id) == true))

  <form
    class="card screen-only"
    on.submit={
      if await dialog.confirm(say(:question(load.trip.day)), say(:detail), say(:yes_record)) {
        await Server.deliveries.record(@decision.seen, @handed_in)
        toasts.show(say(:recorded), kind: :success)
      }
    }
  >
    <hgroup><h2>{say(:title)}</h2><p>{say(:lead)}</p></hgroup>
    for request in load.requests {
      <AnswerField
        request={request}
        chosen={@answers.get(request.id)}
        on.answer={@answers[request.id] = value}
      />
    }
    <button class="primary">{say(:record)}</button>
  </form>
}

view AnswerField(request: Request, chosen: Bool?, on.answer: Bool) {
  <fieldset class="uncut" aria-describedby="about-{request.id}">
    <legend>{child_and_kind(request.details.child, request.details.kind)}</legend>
    <Particulars request={request}/>
    <div class="row" style.column-gap="2rem">
      for is_handed_in in [true, false] key is_handed_in {
        <label>
          <input
            type="radio"
            name="answer-{request.id}"
            value="{is_handed_in}"
            required
            checked={chosen == is_handed_in}
            on.change={on.answer(is_handed_in)}
          />
          {say(if is_handed_in { :handed_in } else { :left_behind })}
        </label>
      }
    </div>
  </fieldset>
}

// What tells a request from another for the same child and kind.
view Particulars(request: Request) {
  <div class="particulars" id="about-{request.id}">
    <small class="muted">{say(:asked_by(request.family, request.asked_on))}</small>
    if not request.details.reason.is_blank() { <p class="as-typed">{request.details.reason}</p> }
  </div>
}

pub view Overlooked(trip_id: Text) {
  live found = Server.deliveries.overlooked(trip_id)

  if @found is some(listed) and not listed.is_empty() {
    <section class="screen-only" id="overlooked">
      <hgroup><h2>{say(:overlooked)}</h2><p>{say(:overlooked_lead)}</p></hgroup>
      <ul class="list">
        for request in listed { <OverlookedRow trip_id={trip_id} request={request}/> }
      </ul>
    </section>
  }
}

view OverlookedRow(trip_id: Text, request: Request) {
  live decision = calls.deciding_on(request)

  <li>
    <div class="uncut">
      <RequestLabel id={request.id} details={request.details}/>
      <Particulars request={request}/>
    </div>
    <button on.click={await Server.deliveries.add_overlooked(trip_id, @decision.seen)}>
      {say(:add)}
    </button>
  </li>
}
