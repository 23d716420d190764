// Where a request stands today.
import time { Date }
import ../share/planner { Holdup }
import ./calendar
import ./paperwork { Request }
import ./state { State }

pub type Outlook =
  | unlisted  // The teacher has yet to list its papers.
  | proposed(Date)
  | held(Holdup)
  | delivered(Date)
  | withdrawn

pub fn Outlook.trip(self) -> Date? {
  match self {
    :proposed(day) | :delivered(day) => day
    :unlisted | :held(_) | :withdrawn => none
  }
}

// The days of the trips that haven't been recorded as made, earliest first.
pub data Schedule { today: Date, trips: List<Date> }

pub fn schedule(db: State, now: Moment) -> Schedule {
  planned = db.trips.all().values().filter(trip => not trip.is_made)
  Schedule { today: calendar.today(now), trips: planned.map(trip => trip.day).sorted() }
}

pub fn of(db: State, request: Request, planned: Schedule) -> Outlook {
  match request.stage {
    :open => while_open(request, planned)
    :delivered(trip_id) =>
      :delivered(db.trips.get(trip_id)?.day else panic("a trip that was made is kept"))
    :withdrawn => :withdrawn
  }
}

fn while_open(request: Request, planned: Schedule) -> Outlook {
  if request.papers.is_empty() { return :unlisted }
  match planner.plan(request.papers, planned.trips, planned.today) {
    :proposed(day) => :proposed(day)
    :held(holdup) => :held(holdup)
  }
}
