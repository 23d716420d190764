// What a change to the trips does to the requests.
import server/backend { Tx }
import ../share/effect { Effect }
import ../share/outlook { Outlook, Schedule, is_news }
import ./access { Opened, Viewer }
import ./history
import ./state { State, contents }
import ./timetable

// Lists the requests that get another trip, or other papers to renew or wait for.
pub fn effects(db: State, viewer: Viewer, before: Schedule, after: Schedule) -> List<Effect> {
  claim every id: Text {
    if viewer.may_see(db, id)
        and timetable.trip_of(db, id, before) != timetable.trip_of(db, id, after) {
      any effect in result { effect.request_id == id }
    }
  }

  claim every effect in result {
    contents(db.requests.row(effect.request_id))?.stage == :open
      and is_true(effect, db, before, after)
  }

  every_request =
    access.requests(db, viewer).map(found => effect_on(db, viewer, found, before, after))
  every_request.filter(effect => is_news(effect.was, effect.now))
}

fn effect_on(
  db: State,
  viewer: Viewer,
  found: Opened,
  before: Schedule,
  after: Schedule,
) -> Effect {
  claim result.request_id == found.id
  claim if found.is_saved_in(db) {
    is_true(result, db, before, after)
      and result.was.trip() == timetable.trip_of(db, found.id, before)
      and result.now.trip() == timetable.trip_of(db, found.id, after)
  }

  claim if found.request.stage is not :open { result.was == result.now }

  papers = access.papers(db, viewer, found)
  Effect(
    found.id,
    found.request.details,
    was: timetable.outlook_of(db, found.request, papers, before),
    now: timetable.outlook_of(db, found.request, papers, after),
  )
}

spec fn is_true(effect: Effect, db: State, before: Schedule, after: Schedule) -> Bool {
  opaque

  contents(db.requests.row(effect.request_id)) is some(saved)
    and state.papers_of(db, effect.request_id) is some(papers)
    and timetable.is_right(effect.was, db, saved, papers, before)
    and timetable.is_right(effect.now, db, saved, papers, after)
}

// Call this once the trips have changed. It writes in the history of each request that's affected,
// so that its family can see why, and returns how many there were.
pub fn tell_families(edit db: State, tx: Tx, viewer: Viewer, before: Schedule) -> Int {
  claim if succeeds { only_notes_rechecks(old db, db, tx) }

  affected = effects(db, viewer, before, timetable.schedule(db, tx.now))
  for effect in affected {
    invariant only_notes_rechecks(old db, db, tx)

    found = access.request(db, viewer, effect.request_id)
    history.record(edit db, tx, found, :rechecked(effect.now.trip()))
  }

  affected.size
}

spec fn only_notes_rechecks(before: State, after: State, tx: Tx) -> Bool {
  every key: (Text, Int) {
    identical(after.history.row(key), before.history.row(key))
      or (before.history.row(key) is none
        and history.signed_event(after, key, tx) is some(:rechecked(_)))
  }
}
