// What a change to the trips does to the requests.
import time { Date }
import server/backend { Tx }
import server/private_rows
import ./access { Viewer }
import ./history
import ./outlook { Outlook, Schedule }
import ./roles
import ./state { State }

pub data Effect { key request_id: Text, child: Text, was: Outlook, now: Outlook }

// Lists the requests that get another trip, or other papers to renew.
pub fn effects(db: State, viewer: Viewer, before: Schedule, after: Schedule) -> List<Effect> {
  every_request = access.requests(db, viewer).map(found => Effect {
    request_id: found.id,
    child: found.request.details.child,
    was: outlook.of(db, found.request, before),
    now: outlook.of(db, found.request, after),
  })

  every_request.filter(effect => is_news(effect.was, effect.now))
}

fn is_news(was: Outlook, now: Outlook) -> Bool {
  if was is :held(before) and now is :held(after) { return before.to_renew != after.to_renew }
  was != now
}

// Call this once the trips have changed. It writes in the history of each request that's affected,
// so that its family can see why, and returns how many there were.
pub fn tell_families(edit db: State, tx: Tx, viewer: Viewer, before: Schedule) -> Int {
  affected = effects(db, viewer, before, outlook.schedule(db, tx.now))
  for effect in affected {
    invariant every key: (Text, Int) {
      identical(db.history.row(key), (old db).history.row(key)) or is_signed(db, key, tx)
    }

    trip: Date? = if effect.now is :proposed(day) { day } else { none }
    found = access.request(db, viewer, effect.request_id)
    history.record(edit db, tx, found, :rechecked(trip))
  }

  affected.size
}

// Whether this entry is in the caller's name, and belongs to its request's family.
spec fn is_signed(db: State, key: (Text, Int), tx: Tx) -> Bool {
  db.history.row(key) is some(row)
    and db.requests.row(key.0)?.owner == row.owner
    and row.read(private_rows.read_as(row.owner)) is some(entry)
    and entry.author_id == tx.user_id
    and entry.is_by_teacher == roles.is_teacher(tx.role)
}
