// The buttons at the top of a request. Whoever can see it can ask for another, and the server says
// which of the rest this person gets.
import calls
import messages
import router
import time { Date }
import widgets/dialog
import ../../src/requests { Reopening, Request }
import ./form_parts { CancelButton, FormDialog }
import ./request_forms { AnotherRequestDialog, DetailsEditor }

table Say                  | text: Literal? {
  ask_another              | `Ask for another like this`
  correct                  | `Correct`
  withdraw                 | `Withdraw`
  withdraw_question        | `Withdraw this request?`
  withdraw_detail          | `It won't go on any trip. The teacher can reopen it.`
  may_have_gone(day: Date) | `It may already have been handed in on {day, date, long}. Withdrawing it here doesn't take it back from the district office.`
  yes_withdraw             | `Withdraw it`
  reopen                   | `Reopen`
  reopen_question          | `Reopen this request?`
  reopen_detail            | `Its papers will be checked against the trips again.`
  why_reopen               | `What happened?`
  sent_back                | `The office sent it back`
  mistake                  | `It was marked as delivered by mistake`
  sent_back_detail         | `If it was sent back, it stays on that trip's record for good, and can only go on a later trip.`
  yes_reopen               | `Reopen it`
  delete                   | `Delete`
  delete_question          | `Delete this request for good?`
  delete_detail            | `Its papers and messages go too, and the family will no longer see it.`
  yes_delete               | `Delete it`
}

Say is translated

pub view RequestActions(request: Request, today: Date) {
  live decision = calls.deciding_on(request)
  var is_asking = false
  var is_correcting = false
  var is_reopening = false

  fn withdraw() {
    detail: Say = match request.outlook.trip() {
      some(day) if day <= today => :may_have_gone(day)
      else => :withdraw_detail
    }

    if await dialog.confirm(say(:withdraw_question), say(detail), accept: say(:yes_withdraw)) {
      await Server.requests.withdraw(@decision.seen)
    }
  }

  fn reopen() {
    if request.outlook is :delivered(_) {
      @is_reopening = true
    } else if await dialog.confirm(
      say(:reopen_question),
      say(:reopen_detail),
      accept: say(:yes_reopen),
    ) {
      await Server.requests.reopen(@decision.seen, none)
    }
  }

  fn delete() {
    (question, detail) = (say(:delete_question), say(:delete_detail))
    if await dialog.confirm(question, detail, accept: say(:yes_delete), is_destructive: true) {
      await Server.requests.delete(@decision.seen)
      router.replace("/")
    }
  }

  <div class="row screen-only">
    if request.actions.has(:correct) {
      <button on.click={@is_correcting = true}>{say(:correct)}</button>
    }
    if request.actions.has(:withdraw) {
      <button on.click={await withdraw()}>{say(:withdraw)}</button>
    }
    if request.actions.has(:reopen) {
      <button on.click={await reopen()}>{say(:reopen)}</button>
    }
    <button on.click={@is_asking = true}>{say(:ask_another)}</button>
    if request.actions.has(:delete) {
      <button class="ghost" on.click={await delete()}>{say(:delete)}</button>
    }
  </div>
  if @is_asking {
    <AnotherRequestDialog first={request} on.close={@is_asking = false}/>
  }
  if @is_correcting {
    <DetailsEditor request={request} on.close={@is_correcting = false}/>
  }
  if @is_reopening {
    <ReopenDialog request={request} on.close={@is_reopening = false}/>
  }
}

// Neither reason starts out chosen, since one can't be undone and the other forgets the delivery.
view ReopenDialog(request: Request, on.close) {
  live decision = calls.deciding_on(request)

  <FormDialog title={say(:reopen_question)} on.close={on.close()}>
    <form
      on.submit={
        await Server.requests.reopen(@decision.seen, form)
        on.close()
      }
    >
      <p>{say(:reopen_detail)}</p>
      <fieldset>
        <legend>{say(:why_reopen)}</legend>
        for reason in Reopening.all {
          <label>
            <input type="radio" name="reason" value={reason.name} required/>
            {say(if reason is :sent_back { :sent_back } else { :mistake })}
          </label>
        }
      </fieldset>
      <small class="muted">{say(:sent_back_detail)}</small>
      <footer>
        <CancelButton on.click={on.close()}/>
        <button class="primary">{say(:yes_reopen)}</button>
      </footer>
    </form>
  </FormDialog>
}
