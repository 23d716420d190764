// The teacher's trips to the district office.
import calls
import time { Date }
import server/backend { Now, Staff, Tx }
import ./calendar
import ./state { State }

pub data Trip { key id: Text, day: Date, is_made: Bool }

pub fn Trip.new(id: Str, saved: state.Trip) -> Trip {
  Trip { id, day: saved.day, is_made: saved.is_made }
}

pub data TripList { today: Date, trips: List<Trip> }

// Gives the earliest trip first.
export query list(_: Staff, db: State, now: Now) -> TripList {
  trips = db.trips.all_by(it => it.day).map(row => Trip(row.key(), row.value()))
  TripList { today: calendar.today(now), trips }
}

export mutation plan(_: Staff, edit db: State, edit tx: Tx, day: Date) -> Text {
  if day < calendar.today(tx.now) {
    fail calls.invalid("That day has already passed.", field: "day")
  }

  check_is_free(db, day)
  id = tx.new_id()
  db.trips.insert(id, state.Trip { day })
  id
}

fn check_is_free(db: State, day: Date) {
  if db.trips.find(it => it.day, day) is not none {
    fail calls.invalid("There's already a trip on that day.", field: "day")
  }
}
