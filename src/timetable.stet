// Sets the saved requests against the saved trips.
import ../share/outlook { Outlook, Schedule }
import ./calendar
import ./paperwork { Request }
import ./state { State }

pub fn schedule(db: State, now: Moment) -> Schedule {
  planned = db.trips.all().values().filter(trip => not trip.is_made)
  Schedule { today: calendar.today(now), trips: planned.map(trip => trip.day).sorted() }
}

pub fn outlook_of(db: State, request: Request, planned: Schedule) -> Outlook {
  match request.stage {
    :open => outlook.while_open(request.papers, request.asked_on, planned)
    :delivered(trip_id) =>
      :delivered(db.trips.get(trip_id)?.day else panic("a trip that was made is kept"))
    :withdrawn => :withdrawn
  }
}
