// Where a request stands today.
import time { Date }
import ./papers { Paper, can_go }
import ./planner { Holdup, Window }

pub type Outlook =
  | unlisted  // The teacher has yet to list its papers.
  | proposed(Date)
  | held(Holdup)
  | unconfirmed(Date)  // Its trip's day has passed, and the teacher hasn't said how that went.
  | delivered(Date)
  | withdrawn

pub fn Outlook.is_open(self) -> Bool { not (self is :delivered(_) | :withdrawn) }

pub fn Outlook.trip(self) -> Date? {
  match self {
    :proposed(day) | :unconfirmed(day) | :delivered(day) => day
    :unlisted | :held(_) | :withdrawn => none
  }
}

// Whether a request gets another trip or another reason. Other dates for the same paper to renew
// aren't news, and nor is another day to aim for.
pub fn is_news(was: Outlook, now: Outlook) -> Bool {
  claim if was.trip() != now.trip() { result }
  claim if was == now { not result }

  (:held(before), :held(after)) = (was, now) else return was != now
  names(before.to_renew) != names(after.to_renew) or names(before.undated) != names(after.undated)
}

fn names(listed: [Paper]) -> List<(Int, Text)> { listed.map(paper => (paper.id, Text(paper.name))) }

pub data Schedule {
  today: Date,
  trips: List<Date>,  // the days of those that haven't been recorded as made, earliest first
  is_today_recorded: Bool,
}

// The days to suggest for a new trip. A recorded trip keeps its day, so no other can go on that.
pub fn Schedule.windows(self, listed: [Paper]) -> List<Window> {
  claim every days in result { days.has(days.first) }
  claim every day: Date {
    (any days in result { days.has(day) })
      == (@is_still_open(day) and can_go(listed, day) and not planner.never_expire(listed))
  }

  first = @first_open_day() else return []
  planner.windows(listed, first)
}

fn Schedule.first_open_day(self) -> Date? {
  claim every day: Date {
    @is_still_open(day) == (result is some(first) and first <= day)
  }

  if @is_today_recorded { @today.plus_days(1) } else { @today }
}

spec fn Schedule.is_still_open(self, day: Date) -> Bool {
  @today < day or (@today == day and not @is_today_recorded)
}

// The days to which a request is a latecomer. It can't have been packed for a trip on one of them.
pub data LateDays { before: Date, others: List<Date> = [] }

pub fn LateDays.has(self, day: Date) -> Bool { day < @before or @others.has(day) }

pub fn while_open(listed: [Paper], late: LateDays, schedule: Schedule) -> Outlook {
  claim is_right(result, listed, late, schedule)

  // Nobody is told to renew a paper, or to expect another trip, if it may have been handed in.
  claim every day in schedule.trips {
    if day < schedule.today and not late.has(day) and can_go(listed, day) {
      result is :unconfirmed(_)
    }
  }

  // And nobody is kept waiting on a trip that left before their request could be packed.
  claim if result is :unconfirmed(day) { late.before <= day and not late.others.has(day) }

  if listed.is_empty() { return :unlisted }

  // The teacher may be days from a signal. Until they're back, a family mustn't be told to renew a
  // paper that has already been handed in.
  passed = trips_before(schedule.today, listed, late, schedule.trips)
  if passed.min() is some(day) { return :unconfirmed(day) }

  match planner.plan(listed, schedule.trips, schedule.today) {
    :proposed(day) => :proposed(day)
    :held(holdup) => :held(holdup)
  }
}

// The trips before `end` that may have carried a request with these papers.
fn trips_before(end: Date, listed: [Paper], late: LateDays, trips: [Date]) -> List<Date> {
  claim every day: Date {
    result.has(day) == (trips.has(day) and day < end and was_packable(listed, late, day))
  }

  trips.filter(day => day < end and not late.has(day) and can_go(listed, day))
}

// Whether this is where an open request with these papers stands.
pub spec fn is_right(told: Outlook, listed: [Paper], late: LateDays, schedule: Schedule) -> Bool {
  Schedule { today, trips, .. } = schedule
  match told {
    :unlisted => listed.size == 0
    :unconfirmed(day) => day < today
      and trips.has(day)
      and was_packable(listed, late, day)
      and has_no_trip_before(day, listed, late, trips)
    :proposed(day) => has_no_trip_before(today, listed, late, trips)
      and planner.is_first_trip(day, listed, trips, today)
    :held(holdup) => listed.size > 0
      and has_no_trip_before(today, listed, late, trips)
      and planner.has_no_trip(listed, trips, today)
      and planner.explains(holdup, listed, trips, today)
    :delivered(_) | :withdrawn => false
  }
}

spec fn has_no_trip_before(end: Date, listed: [Paper], late: LateDays, trips: [Date]) -> Bool {
  every day in trips {
    if day < end { not was_packable(listed, late, day) }
  }
}

spec fn was_packable(listed: [Paper], late: LateDays, day: Date) -> Bool {
  late.before <= day and not late.others.has(day) and can_go(listed, day)
}

// The days to which a request is a latecomer, once its saved papers are replaced by these.
pub fn late_after(saved: [Paper], listed: [Paper], late: LateDays, schedule: Schedule) -> LateDays {
  spec was = while_open(saved, late, schedule)
  spec stays_valid = was is :unconfirmed(day) and can_go(listed, day)
  claim if listed == saved { result == late }
  claim if listed != saved and not stays_valid {
    result.before == schedule.today and result.others.is_empty()
  }

  // Of the days before its trip, a change that doesn't count only makes it late up to an earlier
  // trip that would now take it.
  claim if stays_valid and result.before != late.before {
    was is :unconfirmed(day)
      and late.before < result.before <= day
      and any earlier in schedule.trips {
        earlier.plus_days(1) == result.before and was_packable(listed, late, earlier)
      }
  }

  // Of the days since, it adds just those on which the old papers weren't valid.
  claim every other: Date {
    if listed != saved and stays_valid and was is :unconfirmed(day) {
      result.others.has(other)
        == (late.others.has(other) or (day < other < schedule.today and not can_go(saved, other)))
    }
  }

  // No list of papers makes a family think that a request may have gone, if it didn't already, or
  // that it went on another trip.
  claim if while_open(listed, result, schedule) is :unconfirmed(day) { was == :unconfirmed(day) }

  // Nor does a correction get them told to renew a paper that may have been handed in.
  claim if stays_valid { while_open(listed, result, schedule) == was }

  if listed == saved { return late }
  from_today = LateDays { before: schedule.today }
  day = trips_before(schedule.today, saved, late, schedule.trips).min() else return from_today
  if not can_go(listed, day) { return from_today }

  // It goes no further than it has to, since its own trip may yet be moved to an earlier day.
  before = match trips_before(day, listed, late, schedule.trips).max() {
    some(missed) => missed.plus_days(1) else panic("its own trip is on a later day")
    none => late.before
  }

  // These are days and not trips, since a trip may yet be moved to any of them.
  LateDays { before, others: with_lapses(late.others, saved, day, schedule.today) }
}

// Adds each day from `first` until the one before `end` on which these papers wouldn't do.
pub fn with_lapses(known: [Date], listed: [Paper], first: Date, end: Date) -> List<Date> {
  claim every day: Date {
    result.has(day) == (known.has(day) or (first <= day < end and not can_go(listed, day)))
  }

  lapses = first.through(end).filter(day => day < end and not can_go(listed, day))
  Set.of(known + lapses).into_list()
}

// Whatever then becomes of the trips, new papers don't get a family told that a request may have
// gone on a later trip that had already left, and that its old papers wouldn't have done for.
pub proof fn change_gains_no_later_trip(
  saved: [Paper],
  listed: [Paper],
  late: LateDays,
  schedule: Schedule,
  later: Schedule,
) {
  spec told = while_open(listed, late_after(saved, listed, late, schedule), later)
  claim if listed != saved and told is :unconfirmed(day) and day < schedule.today {
    while_open(saved, late, schedule) is :unconfirmed(first) and (day < first or can_go(saved, day))
  }
}

// Where an open request would stand if its saved papers were replaced by these.
pub fn if_saved(saved: [Paper], listed: [Paper], late: LateDays, schedule: Schedule) -> Outlook {
  while_open(listed, late_after(saved, listed, late, schedule), schedule)
}

pub fn could_have_gone(listed: [Paper], since: Date, day: Date) -> Bool {
  since <= day and can_go(listed, day)
}
