// Sets the saved requests against the saved trips.
import time { Date }
import ../share/outlook { Outlook, Schedule }
import ../share/papers { Paper }
import ./calendar
import ./paperwork { SavedRequest }
import ./state { State, contents }

pub fn schedule(db: State, now: Moment) -> Schedule {
  claim result.today == calendar.today(now)
  claim every day: Date { result.trips.has(day) == is_planned(db, day) }
  claim every i in 1..result.trips.size { result.trips[i - 1] <= result.trips[i] }
  claim result.is_today_recorded
    == any (_, trip) in db.trips.entries() { trip.day == result.today and trip.is_made }

  (today, every_trip) = (calendar.today(now), db.trips.all().values())
  Schedule {
    today,
    trips: every_trip.filter(trip => not trip.is_made).map(trip => trip.day).sorted(),
    is_today_recorded: every_trip.any(trip => trip.is_made and trip.day == today),
  }
}

// Whether a trip is saved for that day, and hasn't been recorded as made.
pub spec fn is_planned(db: State, day: Date) -> Bool {
  any (_, trip) in db.trips.entries() { trip.day == day and not trip.is_made }
}

pub fn outlook_of(db: State, request: SavedRequest, papers: [Paper], planned: Schedule) -> Outlook {
  claim is_right(result, db, request, papers, planned)

  match request.stage {
    :open => outlook.while_open(papers, request.late_days, planned)
    :delivered(trip_id) => :delivered(day_made(db, trip_id))
    :withdrawn => :withdrawn
  }
}

pub fn day_made(db: State, trip_id: Str) -> Date {
  db.trips.get(trip_id)?.day else panic("a trip that was made is kept")
}

// Whether this is where the request stands. The planned trips only matter while it's open.
pub spec fn is_right(
  told: Outlook,
  db: State,
  request: SavedRequest,
  papers: [Paper],
  planned: Schedule,
) -> Bool {
  match request.stage {
    :open => outlook.is_right(told, papers, request.late_days, planned)
    :delivered(trip_id) => told is :delivered(day) and db.trips.row(trip_id)?.day == day
    :withdrawn => told is :withdrawn
  }
}

pub spec fn trip_of(db: State, request_id: Text, planned: Schedule) -> Date? {
  outlook_of(
    db,
    try contents(db.requests.row(request_id)),
    try state.papers_of(db, request_id),
    planned,
  ).trip()
}
