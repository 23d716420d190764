// The rule for latecomers.
//
// A request's trip is worked out afresh at each reading, from its papers as they are then. So it
// could seem to have gone on a trip that left before it had those papers. To prevent that, each
// request has its *late days*, on which it can't have been packed. It's a *latecomer* to a trip on
// one of those, and never reads "Was to go on…" of it.
//
// Making a request, reopening it or changing its papers makes every day before today a late day.
// There's one exception, since a family mustn't be told to renew a paper that may have been handed
// in. If a request already reads "Was to go on…", and its new papers are valid for that trip too,
// the change *keeps its trip*. It then only gains these late days:
// - those up to an earlier trip that its new papers would do for, and
// - those between its trip and today on which its old papers weren't valid.
import time { Date }
import ./outlook { Schedule, trips_before, was_packable, while_open }
import ./papers { Paper, can_go }

// Every day before `before`, and the `others`. Only a change that keeps its trip adds to those.
pub data LateDays { before: Date, others: List<Date> = [] }

pub fn LateDays.has(self, day: Date) -> Bool { day < @before or @others.has(day) }

// The `others` can stay. Each had passed when it was added, so `before` now covers it anyway.
pub fn after_reopening(late: LateDays, today: Date) -> LateDays {
  claim every day: Date {
    if late.others.all(other => other < today) { result.has(day) == (day < today) }
  }

  LateDays { ..late, before: today }
}

// A request's late days, once its saved papers are replaced by these.
pub fn after_change(
  saved: [Paper],
  listed: [Paper],
  late: LateDays,
  schedule: Schedule,
) -> LateDays {
  spec was = while_open(saved, late, schedule)
  spec keeps_trip = was is :unconfirmed(day) and can_go(listed, day)
  claim if listed == saved { result == late }
  claim if listed != saved and not keeps_trip {
    result.before == schedule.today and result.others.is_empty()
  }

  // Of the days before its trip, a change that keeps that trip only adds those up to an earlier
  // one that would now take it.
  claim if keeps_trip and result.before != late.before {
    was is :unconfirmed(day)
      and late.before < result.before <= day
      and any earlier in schedule.trips {
        earlier.plus_days(1) == result.before and was_packable(listed, late, earlier)
      }
  }

  // Of the days since, it adds just those on which the old papers weren't valid.
  claim every other: Date {
    if listed != saved and keeps_trip and was is :unconfirmed(day) {
      result.others.has(other)
        == (late.others.has(other) or (day < other < schedule.today and not can_go(saved, other)))
    }
  }

  // No list of papers makes a family think that a request may have gone, if it didn't already, or
  // that it went on another trip.
  claim if while_open(listed, result, schedule) is :unconfirmed(day) { was == :unconfirmed(day) }

  // Nor does a correction get them told to renew a paper that may have been handed in.
  claim if keeps_trip { while_open(listed, result, schedule) == was }

  if listed == saved { return late }
  from_today = LateDays { before: schedule.today }
  day = trips_before(schedule.today, saved, late, schedule.trips).min() else return from_today
  if not can_go(listed, day) { return from_today }

  // It goes no further than it has to, since its own trip may yet be moved to an earlier day.
  before = match trips_before(day, listed, late, schedule.trips).max() {
    some(missed) => missed.plus_days(1) else panic("its own trip is on a later day")
    none => late.before
  }

  // These are days and not trips, since a trip may yet be moved to any of them.
  LateDays { before, others: with_invalid_days(late.others, saved, day, schedule.today) }
}

// Adds each day from `first` until the one before `end` on which these papers wouldn't do.
pub fn with_invalid_days(known: [Date], listed: [Paper], first: Date, end: Date) -> List<Date> {
  claim every day: Date {
    result.has(day) == (known.has(day) or (first <= day < end and not can_go(listed, day)))
  }

  invalid = first.through(end).filter(day => day < end and not can_go(listed, day))
  Set.of(known + invalid).into_list()
}

// Whatever then becomes of the trips, new papers don't get a family told that a request may have
// gone on a later trip that had already left, and that its old papers wouldn't have done for.
pub proof fn change_gains_no_later_trip(
  saved: [Paper],
  listed: [Paper],
  late: LateDays,
  schedule: Schedule,
  later: Schedule,
) {
  spec told = while_open(listed, after_change(saved, listed, late, schedule), later)
  claim if listed != saved and told is :unconfirmed(day) and day < schedule.today {
    while_open(saved, late, schedule) is :unconfirmed(first) and (day < first or can_go(saved, day))
  }
}
