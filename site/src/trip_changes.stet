// Moving a trip, with a look at what that would do, and canceling one.
import calls
import icons { Icon }
import messages
import router
import time { Date }
import widgets/dialog
import widgets/toasts
import ../../src/trips { Load, Trip }
import ./effect_list { EffectList }
import ./form_parts { CancelButton, Field, FormDialog }

table Say                    | text: Literal? {
  move                       | `Move`
  move_title(day: Date)      | `Move the trip of {day, date, long}`
  new_day                    | `New day`
  yes_move                   | `Move the trip`
  day_taken                  | `There's already a trip on that day.`
  moved(count: Int)          | `The trip was moved. {count, plural, =0 {No request changed.} one {# request changed.} other {# requests changed.}}`
  cancel                     | `Cancel the trip`
  cancel_question(day: Date) | `Cancel the trip of {day, date, long}?`
  cancel_detail(count: Int)  | `{count, plural, =0 {No request is on it.} one {Its request will need another trip.} other {Its # requests will need another trip.}}`
  yes_cancel                 | `Cancel it`
  keep                       | `Keep it`
  canceled(count: Int)       | `The trip was canceled. {count, plural, =0 {No request changed.} one {# request changed.} other {# requests changed.}}`
  has_gone                   | `I already went, on that day`
}

Say is translated

pub view TripChanges(load: Load, today: Date) {
  live decision = calls.deciding_on(load.trip)
  var is_moving = false

  fn cancel() {
    (question, detail) =
      (say(:cancel_question(load.trip.day)), say(:cancel_detail(load.requests.size)))
    if await dialog.confirm(question, detail, say(:yes_cancel), say(:keep), is_destructive: true) {
      count = await Server.trips.cancel(@decision.seen)
      toasts.show(say(:canceled(count)))
      router.replace("/trips")
    }
  }

  <button on.click={@is_moving = true}><Icon name={icons.calendar_clock}/>{say(:move)}</button>
  <button class="ghost" on.click={await cancel()}>{say(:cancel)}</button>
  if @is_moving {
    <MoveDialog trip={load.trip} today={today} on.close={@is_moving = false}/>
  }
}

view MoveDialog(trip: Trip, today: Date, on.close) {
  live decision = calls.deciding_on(trip)
  var typed = ""

  <FormDialog title={say(:move_title(trip.day))} on.close={on.close()}>
    <form
      on.submit={
        count = await Server.trips.move(@decision.seen, form)
        toasts.show(say(:moved(count)), kind: :success)
        on.close()
      }
    >
      <Field label={say(:new_day)} name="day" type="date" required on.input={@typed = value}/>
      if Date.parse(@typed) is some(day) {
        if day < today {
          <label><input type="checkbox" name="has_gone"/>{say(:has_gone)}</label>
        }
        <Preview trip={trip} day={day}/>
      }
      <footer>
        <CancelButton on.click={on.close()}/>
        <button class="primary">{say(:yes_move)}</button>
      </footer>
    </form>
  </FormDialog>
}

view Preview(trip: Trip, day: Date) {
  live found = Server.trips.preview_move(trip.id, day)

  <div id="effects" role="status">
    if @found is some(:day_taken) { <p class="warning">{say(:day_taken)}</p> }
    if @found is some(:would_change(effects)) { <EffectList effects={effects}/> }
  </div>
}
