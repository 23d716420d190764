// What has happened to each request, and what its family and the teacher have written on it.
import time { Date }
import server/backend { Tx, User }
import server/private_rows { Private }
import ../share/details { Details, Kind }
import ./access { Opened, Viewer }
import ./account
import ./calendar
import ./paperwork { Event, MessageText, SavedEntry }
import ./roles { is_staff }
import ./state { State, contents }

pub data Entry { day: Date, author: Text, is_by_teacher: Bool, event: Event }

pub fn shown(db: State, saved: SavedEntry) -> Entry {
  // No change to any account can alter a signature.
  claim result.is_by_teacher == saved.is_by_teacher
  claim if saved.author_name is some(name) { result.author == name }

  Entry {
    day: saved.day,
    author: author_of(db, saved),
    is_by_teacher: saved.is_by_teacher,
    event: saved.event,
  }
}

fn author_of(db: State, entry: SavedEntry) -> Text {
  entry.author_name else account.name_of(db, entry.author_id)
}

// Gives the oldest entry first.
export query of(user: User, db: State, request_id: Text) -> List<Entry> {
  viewer = access.viewer(db, user)
  _ = access.request(db, viewer, request_id)
  access.history(db, viewer, request_id).map(entry => shown(db, entry))
}

// A closed request takes messages too, as when its certificate has come back.
export mutation write(
  user: User,
  edit db: State,
  edit tx: Tx,
  request_id: Text,
  text: MessageText,
) {
  found = access.request(db, access.viewer(db, user), request_id)
  record(edit db, tx, found, :message(text))
}

pub data Unanswered { request_id: Text, child: Text, day: Date, author: Text, text: Text }

// A "thank you" needs no answer, so nothing stays on the desk for ever.
const days_on_the_desk = 30

fn is_recent(entry: SavedEntry, today: Date) -> Bool {
  today.day_number() - entry.day.day_number() < days_on_the_desk
}

fn is_reply(entry: SavedEntry) -> Bool { entry.is_by_teacher and entry.event is :message(_) }

// The families' recent messages that no teacher has written back to, oldest first.
pub fn unanswered(db: State, viewer: Viewer, today: Date) -> List<Unanswered> {
  var waiting = List<Unanswered>()
  for found in access.requests(db, viewer) {
    entries = access.history(db, viewer, found.id)
    reply = entries.find_last_where(is_reply)
    for entry in entries[if reply is some(place) { place + 1 } else { 0 }..] {
      if entry.event is :message(text) and is_recent(entry, today) {
        (child, author) = (found.request.details.child, author_of(db, entry))
        waiting.push(Unanswered { request_id: found.id, child, day: entry.day, author, text })
      }
    }
  }

  waiting.sorted_by(message => message.day)
}

pub data Withdrawal { key request_id: Text, child: Text, kind: Kind, day: Date, author: Text }

// The parents' recent withdrawals that no teacher has written back to or undone, oldest first. A
// list that was printed earlier still has these requests.
pub fn withdrawals(db: State, viewer: Viewer, today: Date) -> List<Withdrawal> {
  var unseen = List<Withdrawal>()
  for found in access.requests(db, viewer) {
    if found.request.stage is not :withdrawn { continue }
    entries = access.history(db, viewer, found.id)
    entry = entries.last_where(it => it.event is :withdrawn or is_reply(it)) else continue
    if not entry.is_by_teacher and is_recent(entry, today) {
      Details { child, kind, .. } = found.request.details
      author = author_of(db, entry)
      unseen.push(Withdrawal { request_id: found.id, child, kind, day: entry.day, author })
    }
  }

  unseen.sorted_by(withdrawal => withdrawal.day)
}

pub fn record(edit db: State, tx: Tx, about: Opened, event: Event) {
  claim has_recorded(old db, db, tx, about, event)

  entry = SavedEntry {
    day: calendar.today(tx.now),
    author_id: tx.user_id,
    author_name: account.name_of(db, tx.user_id),
    is_by_teacher: roles.is_teacher(tx.role),
    event,
  }

  db.history.insert((about.id, db.history.count_under(about.id)), Private(about.family_id, entry))
}

// Whether the histories are as they were, but for this one entry at the end of the request's.
pub spec fn has_recorded(before: State, after: State, tx: Tx, about: Opened, event: Event) -> Bool {
  key = (about.id, before.history.count_in(:under(about.id)))
  entry = SavedEntry {
    day: calendar.today(tx.now),
    author_id: tx.user_id,
    author_name: account.name_of(before, tx.user_id),
    is_by_teacher: is_staff(tx.role),
    event,
  }

  before.history.row(key) is none
    and after.history.differs_only_at(before.history, key)
    and identical(after.history.row(key), some(Private(about.family_id, entry)))
}

pub fn erase(edit db: State, request_id: Str) {
  for place in 0..db.history.count_under(request_id) {
    invariant every key: (Text, Int) {
      identical(db.history.row(key), (old db).history.row(key))
        or (key.0 == request_id and db.history.row(key) is none)
    }

    db.history.remove((request_id, place))
  }
}

// The event at this place, if it's dated today, in the caller's name and for its request's family.
// A loop that calls `record` says this of each new entry, which the proof of the rules needs.
pub spec fn signed_event(db: State, key: (Text, Int), tx: Tx) -> Event? {
  entry = try contents(db.history.row(key))
  is_signed = db.requests.row(key.0)?.owner == db.history.row(key)?.owner
    and entry.day == calendar.today(tx.now)
    and entry.author_id == tx.user_id
    and entry.author_name == account.name_of(db, tx.user_id)
    and entry.is_by_teacher == roles.is_teacher(tx.role)
  if is_signed { entry.event } else { none }
}

// Whether the histories are as they were, but for this event in this request's.
pub spec fn only_tells_of(
  before: State,
  after: State,
  tx: Tx,
  request_id: Text,
  event: Event,
) -> Bool {
  every key: (Text, Int) {
    identical(after.history.row(key), before.history.row(key))
      or (key.0 == request_id
        and before.history.row(key) is none
        and signed_event(after, key, tx) == event)
  }
}
