// Withdrawing, reopening and deleting a request. Delivering one is in deliveries.stet.
part of requests

export mutation withdraw(user: User, edit db: State, edit tx: Tx, seen: Seen<Request>) {
  claim if succeeds {
    contents((old db).requests.row(seen.value.id)) is some(earlier)
      and papers_of(old db, seen.value.id) is some(kept)
      and has_saved(old db, db, seen.value.id, SavedRequest { ..earlier, stage: :withdrawn, kept })
  }

  viewer = access.viewer(db, user)
  var found = decided_on(db, viewer, tx.now, seen, :withdraw)
  found.request.kept = access.papers(db, viewer, found)
  found.request.stage = :withdrawn
  save(edit db, tx, found, :withdrawn)
}

// Why a delivered request is reopened. A withdrawn one needs no reason.
pub type Reopening = sent_back | mistake

export mutation reopen(
  staff: Staff,
  edit db: State,
  edit tx: Tx,
  seen: Seen<Request>,
  reason: Reopening?,
) {
  spec id = seen.value.id
  claim if succeeds {
    contents((old db).requests.row(id)) is some(earlier)
      and contents(db.requests.row(id)) is some(later)
      and has_saved(old db, db, id, SavedRequest {
        ..earlier,
        stage: :open,
        kept: [],
        sent_back: later.sent_back,
        late_days: LateDays { ..earlier.late_days, before: calendar.today((old tx).now) },
      })
      and (reason is not none) == (earlier.stage is :delivered(_))
      and (reason == :sent_back) == (later.sent_back != earlier.sent_back)
  }

  var found = decided_on(db, access.teacher(staff), tx.now, seen, :reopen)
  var event = Event.reopened
  match (found.request.stage, reason) {
    (:delivered(trip_id), some(:sent_back)) => {
      trip_day = timetable.day_made(db, trip_id)
      Details { child, kind, .. } = found.request.details
      found.request.sent_back.push(SentBack { trip_day, child, kind })
      event = :sent_back(trip_day)
    }
    (:delivered(_), some(:mistake)) | (:withdrawn, none) => {}
    (_, none) => fail calls.invalid("Say why it's being reopened.")
    (_, some(_)) => fail calls.invalid("This request has been withdrawn.")
  }

  found.request.stage = :open
  found.request.kept = []
  found.request.late_days =
    latecomers.after_reopening(found.request.late_days, calendar.today(tx.now))
  save(edit db, tx, found, event)
}

// For a request that was entered under the wrong family, who would still see a withdrawn one.
export mutation delete(staff: Staff, edit db: State, edit tx: Tx, seen: Seen<Request>) {
  found = decided_on(db, access.teacher(staff), tx.now, seen, :delete)
  db.requests.remove(found.id)
  history.erase(edit db, found.id)
}
