// What has happened to each request, and what its family and the teacher have written on it.
import time { Date }
import server/backend { Tx, User }
import server/private_rows { Private }
import ./access { Opened }
import ./account
import ./calendar
import ./paperwork { Event, MessageText }
import ./roles
import ./state { State }

pub data Entry { day: Date, author: Text, is_by_teacher: Bool, event: Event }

pub fn shown(db: State, saved: paperwork.Entry) -> Entry {
  Entry {
    day: saved.day,
    author: account.name_of(db, saved.author_id),
    is_by_teacher: saved.is_by_teacher,
    event: saved.event,
  }
}

// Gives the oldest entry first.
export query of(user: User, db: State, request_id: Text) -> List<Entry> {
  viewer = access.viewer(db, user)
  _ = access.request(db, viewer, request_id)
  access.history(db, viewer, request_id).map(entry => shown(db, entry))
}

// A closed request takes messages too, as when its certificate has come back.
export mutation write(
  user: User,
  edit db: State,
  edit tx: Tx,
  request_id: Text,
  text: MessageText,
) {
  found = access.request(db, access.viewer(db, user), request_id)
  record(edit db, tx, found, :message(text))
}

pub fn record(edit db: State, tx: Tx, about: Opened, event: Event) {
  entry = paperwork.Entry {
    day: calendar.today(tx.now),
    author_id: tx.user_id,
    is_by_teacher: roles.is_teacher(tx.role),
    event,
  }

  db.history.insert((about.id, db.history.count_under(about.id)), Private(about.family_id, entry))
}
