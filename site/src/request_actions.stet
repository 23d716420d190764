// The buttons at the top of a request. The server says which of them this person gets.
import calls
import messages
import router
import time { Date }
import widgets/dialog
import ../../src/requests { Request }
import ./request_forms { DetailsEditor }

table Say                  | text: Literal? {
  correct                  | `Correct`
  withdraw                 | `Withdraw`
  withdraw_question        | `Withdraw this request?`
  withdraw_detail          | `It won't go on any trip. The teacher can reopen it.`
  may_have_gone(day: Date) | `It may already have been handed in on {day, date, long}. Withdrawing it here doesn't take it back from the district office.`
  yes_withdraw             | `Withdraw it`
  reopen                   | `Reopen`
  reopen_question          | `Reopen this request?`
  reopen_detail            | `Its papers will be checked against the trips again.`
  yes_reopen               | `Reopen it`
  delete                   | `Delete`
  delete_question          | `Delete this request for good?`
  delete_detail            | `Its papers and messages go too, and the family will no longer see it.`
  yes_delete               | `Delete it`
}

Say is translated

pub view RequestActions(request: Request, today: Date) {
  live decision = calls.deciding_on(request)
  var is_correcting = false

  fn withdraw() {
    detail: Say = match request.outlook.trip() {
      some(day) if day <= today => :may_have_gone(day)
      else => :withdraw_detail
    }

    if await dialog.confirm(say(:withdraw_question), say(detail), accept: say(:yes_withdraw)) {
      await Server.requests.withdraw(@decision.seen)
    }
  }

  fn reopen() {
    if await dialog.confirm(say(:reopen_question), say(:reopen_detail), accept: say(:yes_reopen)) {
      await Server.requests.reopen(@decision.seen, none)
    }
  }

  fn delete() {
    (question, detail) = (say(:delete_question), say(:delete_detail))
    if await dialog.confirm(question, detail, accept: say(:yes_delete), is_destructive: true) {
      await Server.requests.delete(@decision.seen)
      router.replace("/")
    }
  }

  <div class="row screen-only">
    if request.actions.has(:correct) {
      <button on.click={@is_correcting = true}>{say(:correct)}</button>
    }
    if request.actions.has(:withdraw) {
      <button on.click={await withdraw()}>{say(:withdraw)}</button>
    }
    if request.actions.has(:reopen) {
      <button on.click={await reopen()}>{say(:reopen)}</button>
    }
    if request.actions.has(:delete) {
      <button class="ghost" on.click={await delete()}>{say(:delete)}</button>
    }
  </div>
  if @is_correcting {
    <DetailsEditor request={request} on.close={@is_correcting = false}/>
  }
}
