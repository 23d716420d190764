// Where a request stands today.
import time { Date }
import ./papers { Paper, can_go }
import ./planner { Holdup }

pub type Outlook =
  | unlisted  // The teacher has yet to list its papers.
  | proposed(Date)
  | held(Holdup)
  | unconfirmed(Date)  // Its trip's day has passed, and the teacher hasn't said how that went.
  | delivered(Date)
  | withdrawn

pub fn Outlook.is_open(self) -> Bool { not (self is :delivered(_) | :withdrawn) }

pub fn Outlook.trip(self) -> Date? {
  match self {
    :proposed(day) | :unconfirmed(day) | :delivered(day) => day
    :unlisted | :held(_) | :withdrawn => none
  }
}

// The days of the trips that haven't been recorded as made, earliest first.
pub data Schedule { today: Date, trips: List<Date> }

pub fn while_open(listed: [Paper], asked_on: Date, schedule: Schedule) -> Outlook {
  claim is_right(result, listed, asked_on, schedule)

  // Nobody is told to renew a paper, or to expect another trip, if it may have been handed in.
  claim every day in schedule.trips {
    if asked_on <= day < schedule.today and can_go(listed, day) { result is :unconfirmed(_) }
  }

  if listed.is_empty() { return :unlisted }

  // The teacher may be days from a signal. Until they're back, a family mustn't be told to renew a
  // paper that has already been handed in.
  passed =
    schedule.trips.filter(day => day < schedule.today and could_have_gone(listed, asked_on, day))
  if passed.min() is some(day) { return :unconfirmed(day) }

  match planner.plan(listed, schedule.trips, schedule.today) {
    :proposed(day) => :proposed(day)
    :held(holdup) => :held(holdup)
  }
}

// Whether this is where an open request with these papers stands.
pub spec fn is_right(told: Outlook, listed: [Paper], asked_on: Date, schedule: Schedule) -> Bool {
  Schedule { today, trips } = schedule
  match told {
    :unlisted => listed.size == 0
    :unconfirmed(day) => day < today and planner.is_first_trip(day, listed, trips, asked_on)
    :proposed(day) => has_no_past_trip(listed, asked_on, schedule)
      and planner.is_first_trip(day, listed, trips, today)
    :held(holdup) => listed.size > 0
      and has_no_past_trip(listed, asked_on, schedule)
      and planner.has_no_trip(listed, trips, today)
      and planner.explains(holdup, listed, trips, today)
    :delivered(_) | :withdrawn => false
  }
}

spec fn has_no_past_trip(listed: [Paper], asked_on: Date, schedule: Schedule) -> Bool {
  every day in schedule.trips {
    if asked_on <= day < schedule.today { not can_go(listed, day) }
  }
}

pub fn could_have_gone(listed: [Paper], asked_on: Date, day: Date) -> Bool {
  asked_on <= day and can_go(listed, day)
}
