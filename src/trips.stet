// The teacher's trips to the district office.
import calls { Seen }
import time { Date }
import server/backend { Now, Staff, Tx }
import ../share/details { Kind }
import ../share/effect { Effect }
import ../share/outlook { Schedule }
import ./access
import ./recheck
import ./requests { Request }
import ./state { SavedTrip, State, contents }
import ./timetable

pub data Trip { key id: Text, day: Date, is_made: Bool }

fn Trip.new(id: Str, saved: SavedTrip) -> Trip {
  Trip { id, day: saved.day, is_made: saved.is_made }
}

pub fn find(db: State, id: Str) -> Trip {
  Trip(id, db.trips.get(id) else fail calls.not_found("That trip has been canceled."))
}

// A request that the office sent back, as it was handed in.
pub data Returned { key request_id: Text, child: Text, kind: Kind }

// A trip, with the requests that go on it, and those that went on it and were sent back.
pub data Load { trip: Trip, requests: List<Request>, sent_back: List<Returned> }

pub fn Load.new(trip: Trip, every_request: [Request]) -> Load {
  Load {
    trip,
    requests: every_request.filter(request => request.outlook.trip() == trip.day),
    sent_back: every_request.filter_map(request => {
      handed_in = try request.sent_back.first_where(it => it.trip_day == trip.day)
      Returned { request_id: request.id, child: handed_in.child, kind: handed_in.kind }
    }),
  }
}

pub spec fn Load.is_current(self, db: State, now: Moment) -> Bool {
  requests.are_current(@requests, db, now)
    and every request in @requests { request.outlook.trip() == @trip.day }
}

// Gives the earliest trip first.
pub fn loads(db: State, every_request: [Request]) -> List<Load> {
  claim every load in result {
    every request in load.requests {
      every_request.has(request) and request.outlook.trip() == load.trip.day
    }
  }

  db.trips.all_by(it => it.day).map(row => Load(Trip(row.key(), row.value()), every_request))
}

export query list(staff: Staff, db: State, now: Now) -> List<Load> {
  claim if succeeds {
    every load in result { load.is_current(db, now) }
  }

  loads(db, requests.all_shown(db, access.teacher(staff), timetable.schedule(db, now)))
}

export query one(staff: Staff, db: State, now: Now, id: Text) -> Load {
  claim if succeeds {
    db.trips.row(id)?.day == result.trip.day and result.is_current(db, now)
  }

  // The teacher never leaves without a request whose family is told that it goes on this trip.
  claim every request_id: Text {
    if succeeds
        and timetable.trip_of(db, request_id, timetable.schedule(db, now)) == result.trip.day {
      any request in result.requests { request.id == request_id }
    }
  }

  // A trip never forgets a request that was handed in on it and then sent back.
  claim every request_id: Text {
    if succeeds
        and contents(db.requests.row(request_id)) is some(saved)
        and saved.sent_back.any(it => it.trip_day == result.trip.day) {
      any returned in result.sent_back { returned.request_id == request_id }
    }
  }

  Load(find(db, id), requests.all_shown(db, access.teacher(staff), timetable.schedule(db, now)))
}

export mutation plan(staff: Staff, edit db: State, edit tx: Tx, day: Date) -> Text {
  claim if succeeds {
    (old db).trips.row(result) is none and has_replanned(old db, db, result, day)
  }

  before = timetable.schedule(db, tx.now)
  if day < before.today {
    fail calls.invalid("That day has already passed.", field: "day")
  }

  check_is_free(db, day)
  id = tx.new_id()
  db.trips.insert(id, SavedTrip { day })
  _ = recheck.tell_families(edit db, tx, access.teacher(staff), before)
  id
}

pub type MovePreview = day_taken | would_change(List<Effect>)

export query preview_move(staff: Staff, db: State, now: Now, id: Text, day: Date) -> MovePreview {
  (trip, before) = (find(db, id), timetable.schedule(db, now))
  if day != trip.day and is_taken(db, day) { return :day_taken }
  moved = before.trips.map(other => if other == trip.day { day } else { other })
  after = Schedule { ..before, trips: moved.sorted() }
  :would_change(recheck.effects(db, access.teacher(staff), before, after))
}

// This and `cancel` return how many requests were affected. A day that has passed is more often a
// slip than not, so it's only taken if the teacher says that they've gone.
export mutation move(
  staff: Staff,
  edit db: State,
  edit tx: Tx,
  seen: Seen<Trip>,
  day: Date,
  has_gone: Bool = false,
) -> Int {
  claim if succeeds { has_replanned(old db, db, seen.value.id, day) }

  (trip, before) = (still_planned(db, seen), timetable.schedule(db, tx.now))
  if day == trip.day { fail calls.invalid("Choose another day.", field: "day") }
  if day < before.today and not has_gone {
    fail calls.invalid("That day has already passed.", field: "day")
  }

  check_is_free(db, day)
  db.trips.put(trip.id, SavedTrip { day })
  recheck.tell_families(edit db, tx, access.teacher(staff), before)
}

export mutation cancel(staff: Staff, edit db: State, edit tx: Tx, seen: Seen<Trip>) -> Int {
  claim if succeeds { has_replanned(old db, db, seen.value.id, none) }

  (trip, before) = (still_planned(db, seen), timetable.schedule(db, tx.now))
  db.trips.remove(trip.id)
  recheck.tell_families(edit db, tx, access.teacher(staff), before)
}

// Whether this trip is now on that day, or gone, and no other trip and no request has changed.
spec fn has_replanned(before: State, after: State, id: Text, new_day: Date?) -> Bool {
  after.trips.row(id) == new_day.map(day => SavedTrip { day, is_made: false })
    and after.trips.differs_only_at(before.trips, id)
    and identical(after.requests, before.requests)
}

pub fn still_planned(db: State, seen: Seen<Trip>) -> Trip {
  trip = find(db, seen.value.id)
  if trip.is_made {
    fail calls.invalid("That trip has already been recorded as made.")
  }

  seen.check_unchanged(trip)
  trip
}

fn is_taken(db: State, day: Date) -> Bool { db.trips.find(it => it.day, day) is not none }

fn check_is_free(db: State, day: Date) {
  if is_taken(db, day) {
    fail calls.invalid("There's already a trip on that day.", field: "day")
  }
}
