// Where a request stands today.
import time { Date }
import ./latecomers { LateDays }
import ./papers { Paper, can_go }
import ./planner { Holdup, Window }

pub type Outlook =
  | unlisted  // The teacher has yet to list its papers.
  | proposed(Date)
  | held(Holdup)
  | unconfirmed(Date)  // Its trip's day has passed, and the teacher hasn't said how that went.
  | delivered(Date)
  | withdrawn

pub fn Outlook.is_open(self) -> Bool { not (self is :delivered(_) | :withdrawn) }

pub fn Outlook.trip(self) -> Date? {
  match self {
    :proposed(day) | :unconfirmed(day) | :delivered(day) => day
    :unlisted | :held(_) | :withdrawn => none
  }
}

// Whether a request gets another trip or another reason. Other dates for the same paper to renew
// aren't news, and nor is another day to aim for.
pub fn is_news(was: Outlook, now: Outlook) -> Bool {
  claim if was.trip() != now.trip() { result }
  claim if was == now { not result }

  (:held(before), :held(after)) = (was, now) else return was != now
  names(before.to_renew) != names(after.to_renew) or names(before.undated) != names(after.undated)
}

fn names(listed: [Paper]) -> List<(Int, Text)> { listed.map(paper => (paper.id, Text(paper.name))) }

pub data Schedule {
  today: Date,
  trips: List<Date>,  // the days of those that haven't been recorded as made, earliest first
  is_today_recorded: Bool,
}

// The days to suggest for a new trip. A recorded trip keeps its day, so no other can go on that.
pub fn Schedule.windows(self, listed: [Paper]) -> List<Window> {
  claim every days in result { days.has(days.first) }
  claim every day: Date {
    (any days in result { days.has(day) })
      == (@is_still_open(day) and can_go(listed, day) and not planner.never_expire(listed))
  }

  first = @first_open_day() else return []
  planner.windows(listed, first)
}

fn Schedule.first_open_day(self) -> Date? {
  claim every day: Date {
    @is_still_open(day) == (result is some(first) and first <= day)
  }

  if @is_today_recorded { @today.plus_days(1) } else { @today }
}

spec fn Schedule.is_still_open(self, day: Date) -> Bool {
  @today < day or (@today == day and not @is_today_recorded)
}

pub fn while_open(listed: [Paper], late: LateDays, schedule: Schedule) -> Outlook {
  claim is_right(result, listed, late, schedule)

  // Nobody is told to renew a paper, or to expect another trip, if it may have been handed in.
  claim every day in schedule.trips {
    if day < schedule.today and not late.has(day) and can_go(listed, day) {
      result is :unconfirmed(_)
    }
  }

  // And nobody is kept waiting on a trip that left before their request could be packed.
  claim if result is :unconfirmed(day) { late.before <= day and not late.others.has(day) }

  if listed.is_empty() { return :unlisted }

  // The teacher may be days from a signal. Until they're back, a family mustn't be told to renew a
  // paper that has already been handed in.
  passed = trips_before(schedule.today, listed, late, schedule.trips)
  if passed.min() is some(day) { return :unconfirmed(day) }

  match planner.plan(listed, schedule.trips, schedule.today) {
    :proposed(day) => :proposed(day)
    :held(holdup) => :held(holdup)
  }
}

// The trips before `end` that may have carried a request with these papers.
pub fn trips_before(end: Date, listed: [Paper], late: LateDays, trips: [Date]) -> List<Date> {
  claim every day: Date {
    result.has(day) == (trips.has(day) and day < end and was_packable(listed, late, day))
  }

  trips.filter(day => day < end and not late.has(day) and can_go(listed, day))
}

// Whether this is where an open request with these papers stands.
pub spec fn is_right(told: Outlook, listed: [Paper], late: LateDays, schedule: Schedule) -> Bool {
  Schedule { today, trips, .. } = schedule
  match told {
    :unlisted => listed.size == 0
    :unconfirmed(day) => day < today
      and trips.has(day)
      and was_packable(listed, late, day)
      and has_no_trip_before(day, listed, late, trips)
    :proposed(day) => has_no_trip_before(today, listed, late, trips)
      and planner.is_first_trip(day, listed, trips, today)
    :held(holdup) => listed.size > 0
      and has_no_trip_before(today, listed, late, trips)
      and planner.has_no_trip(listed, trips, today)
      and planner.explains(holdup, listed, trips, today)
    :delivered(_) | :withdrawn => false
  }
}

spec fn has_no_trip_before(end: Date, listed: [Paper], late: LateDays, trips: [Date]) -> Bool {
  every day in trips {
    if day < end { not was_packable(listed, late, day) }
  }
}

pub spec fn was_packable(listed: [Paper], late: LateDays, day: Date) -> Bool {
  late.before <= day and not late.others.has(day) and can_go(listed, day)
}

// Where an open request would stand if its saved papers were replaced by these.
pub fn if_saved(saved: [Paper], listed: [Paper], late: LateDays, schedule: Schedule) -> Outlook {
  while_open(listed, latecomers.after_change(saved, listed, late, schedule), schedule)
}

pub fn could_have_gone(listed: [Paper], since: Date, day: Date) -> Bool {
  since <= day and can_go(listed, day)
}
