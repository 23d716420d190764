// Where a request stands today.
import time { Date }
import ./papers { Paper, can_go }
import ./planner { Holdup, Window }

pub type Outlook =
  | unlisted  // The teacher has yet to list its papers.
  | proposed(Date)
  | held(Holdup)
  | unconfirmed(Date)  // Its trip's day has passed, and the teacher hasn't said how that went.
  | delivered(Date)
  | withdrawn

pub fn Outlook.is_open(self) -> Bool { not (self is :delivered(_) | :withdrawn) }

pub fn Outlook.trip(self) -> Date? {
  match self {
    :proposed(day) | :unconfirmed(day) | :delivered(day) => day
    :unlisted | :held(_) | :withdrawn => none
  }
}

// Whether a request gets another trip or another reason. Other dates for the same paper to renew
// aren't news, and nor is another day to aim for.
pub fn is_news(was: Outlook, now: Outlook) -> Bool {
  claim if was.trip() != now.trip() { result }
  claim if was == now { not result }

  (:held(before), :held(after)) = (was, now) else return was != now
  names(before.to_renew) != names(after.to_renew) or names(before.undated) != names(after.undated)
}

fn names(listed: [Paper]) -> List<(Int, Text)> { listed.map(paper => (paper.id, Text(paper.name))) }

pub data Schedule {
  today: Date,
  trips: List<Date>,  // the days of those that haven't been recorded as made, earliest first
  is_today_recorded: Bool,
}

// The days to suggest for a new trip. A recorded trip keeps its day, so no other can go on that.
pub fn Schedule.windows(self, listed: [Paper]) -> List<Window> {
  claim every days in result { days.has(days.first) }
  claim every day: Date {
    (any days in result { days.has(day) })
      == (@is_still_open(day) and can_go(listed, day) and not planner.never_expire(listed))
  }

  first = @first_open_day() else return []
  planner.windows(listed, first)
}

fn Schedule.first_open_day(self) -> Date? {
  claim every day: Date {
    @is_still_open(day) == (result is some(first) and first <= day)
  }

  if @is_today_recorded { @today.plus_days(1) } else { @today }
}

spec fn Schedule.is_still_open(self, day: Date) -> Bool {
  @today < day or (@today == day and not @is_today_recorded)
}

// The request can't have been packed for a trip before `waits_from`.
pub fn while_open(listed: [Paper], waits_from: Date, schedule: Schedule) -> Outlook {
  claim is_right(result, listed, waits_from, schedule)

  // Nobody is told to renew a paper, or to expect another trip, if it may have been handed in.
  claim every day in schedule.trips {
    if waits_from <= day < schedule.today and can_go(listed, day) { result is :unconfirmed(_) }
  }

  // And nobody is kept waiting on a trip that left before their request could be packed.
  claim if result is :unconfirmed(day) { waits_from <= day }

  if listed.is_empty() { return :unlisted }

  // The teacher may be days from a signal. Until they're back, a family mustn't be told to renew a
  // paper that has already been handed in.
  passed =
    schedule.trips.filter(day => day < schedule.today and could_have_gone(listed, waits_from, day))
  if passed.min() is some(day) { return :unconfirmed(day) }

  match planner.plan(listed, schedule.trips, schedule.today) {
    :proposed(day) => :proposed(day)
    :held(holdup) => :held(holdup)
  }
}

// Whether this is where an open request with these papers stands.
pub spec fn is_right(told: Outlook, listed: [Paper], waits_from: Date, schedule: Schedule) -> Bool {
  Schedule { today, trips, .. } = schedule
  match told {
    :unlisted => listed.size == 0
    :unconfirmed(day) => day < today and planner.is_first_trip(day, listed, trips, waits_from)
    :proposed(day) => has_no_past_trip(listed, waits_from, schedule)
      and planner.is_first_trip(day, listed, trips, today)
    :held(holdup) => listed.size > 0
      and has_no_past_trip(listed, waits_from, schedule)
      and planner.has_no_trip(listed, trips, today)
      and planner.explains(holdup, listed, trips, today)
    :delivered(_) | :withdrawn => false
  }
}

spec fn has_no_past_trip(listed: [Paper], waits_from: Date, schedule: Schedule) -> Bool {
  every day in schedule.trips {
    if waits_from <= day < schedule.today { not can_go(listed, day) }
  }
}

// The day from which a request can wait on a past trip, once its saved papers are replaced by
// these.
pub fn waits_from_after(
  saved: [Paper],
  listed: [Paper],
  waits_from: Date,
  schedule: Schedule,
) -> Date {
  spec was = while_open(saved, waits_from, schedule)
  spec stays_valid = was is :unconfirmed(day) and can_go(listed, day)
  claim if listed == saved { result == waits_from }
  claim if listed != saved and not stays_valid { result == schedule.today }

  // A change that doesn't count only makes it late for an earlier trip that would now take it.
  claim if stays_valid and result != waits_from {
    was is :unconfirmed(day) and waits_from < result <= day and any earlier in schedule.trips {
      earlier.plus_days(1) == result and can_go(listed, earlier)
    }
  }

  // No list of papers makes a family think that a request may have gone, if it didn't already, or
  // that it went on another trip.
  claim if while_open(listed, result, schedule) is :unconfirmed(day) { was == :unconfirmed(day) }

  // Nor does a correction get them told to renew a paper that may have been handed in.
  claim if stays_valid { while_open(listed, result, schedule) == was }

  if listed == saved { return waits_from }
  :unconfirmed(day) = while_open(saved, waits_from, schedule) else return schedule.today
  if not can_go(listed, day) { return schedule.today }

  // It goes no further than it has to, since its own trip may yet be moved to an earlier day.
  missed = schedule.trips.filter(trip => trip < day and could_have_gone(listed, waits_from, trip))
  last_missed = missed.max() else return waits_from
  last_missed.plus_days(1) else panic("its own trip is on a later day")
}

// Whatever then becomes of the trips, new papers don't get a family told that a request may have gone
// on a later trip that had already left, and that its old papers wouldn't have done for.
pub proof fn change_gains_no_later_trip(
  saved: [Paper],
  listed: [Paper],
  waits_from: Date,
  schedule: Schedule,
  later: Schedule,
) {
  spec told = while_open(listed, waits_from_after(saved, listed, waits_from, schedule), later)
  claim if listed != saved and told is :unconfirmed(day) and day < schedule.today {
    while_open(saved, waits_from, schedule) is :unconfirmed(first)
      and (day < first or can_go(saved, day))
  }
}

// Where an open request would stand if its saved papers were replaced by these.
pub fn if_saved(saved: [Paper], listed: [Paper], waits_from: Date, schedule: Schedule) -> Outlook {
  while_open(listed, waits_from_after(saved, listed, waits_from, schedule), schedule)
}

pub fn could_have_gone(listed: [Paper], since: Date, day: Date) -> Bool {
  since <= day and can_go(listed, day)
}
