// Finds the trip for a request, or what's in its way. A trip is known here only by its day. The
// page uses this too, to show what an edit would do before it's saved.
import time { Date }
import ./papers { Paper, can_go, is_accepted }

pub type Plan = proposed(Date) | held(Holdup)

// What it would take for a request to go. A paper is pending on a day if it isn't valid then, and a
// version has a later ready date.
pub data Holdup {
  ready_on: Date,         // the first day from today on with no paper pending
  trip: Date?,            // the first coming trip with no paper pending, if there is one
  to_renew: List<Paper>,  // those whose versions all expire before `aim`
  undated: List<Paper>,   // those that aren't valid on `aim`, and have a version with no ready date
}

// The day that the papers have to last until.
pub fn Holdup.aim(self) -> Date { @trip else @ready_on }

// The trips may be in any order.
pub fn plan(papers: [Paper], trips: [Date], today: Date) -> Plan {
  // A request gets the first coming trip that works, and is only held if none does.
  claim match result {
    :proposed(day) => is_first_trip(day, papers, trips, today)
    :held(_) => has_no_trip(papers, trips, today)
  }

  // The teacher is never sent to the office with a paper that it would turn down, or with none.
  claim if result is :proposed(day) {
    papers.size > 0 and every paper in papers { is_accepted(paper, day) }
  }

  // A family is never left waiting with no reason.
  claim if result is :held(holdup) and papers.size > 0 {
    holdup.trip is none or holdup.to_renew.size > 0 or holdup.undated.size > 0
  }

  match trips.filter(day => today <= day and can_go(papers, day)).min() {
    some(day) => :proposed(day)
    none => :held(find_holdup(papers, trips, today))
  }
}

pub spec fn is_first_trip(day: Date, papers: [Paper], trips: [Date], today: Date) -> Bool {
  trips.has(day) and today <= day and can_go(papers, day) and every other in trips {
    if today <= other and other < day { not can_go(papers, other) }
  }
}

pub spec fn has_no_trip(papers: [Paper], trips: [Date], today: Date) -> Bool {
  every day in trips {
    if today <= day { not can_go(papers, day) }
  }
}

// Whether all that a family is told about a held request is true.
pub spec fn explains(holdup: Holdup, papers: [Paper], trips: [Date], today: Date) -> Bool {
  aims_soonest(holdup, papers, trips, today)
    and names_truly(holdup, papers)
    and names_enough(holdup, papers, trips, today)
    and names_no_more(holdup, papers, trips, today)
}

// It has the first day from today on with no paper pending, and the first such trip.
spec fn aims_soonest(holdup: Holdup, papers: [Paper], trips: [Date], today: Date) -> Bool {
  today <= holdup.ready_on <= holdup.aim()
    and are_ready(papers, holdup.ready_on)
    and are_ready(papers, holdup.aim())
    and every day: Date {
      if today <= day < holdup.ready_on { not are_ready(papers, day) }
    }
    and every day in trips {
      if today <= day and are_ready(papers, day) { holdup.trip is some(first) and first <= day }
    }
}

// A family is told to wait for just those of its papers that lack a ready date and need one, and to
// renew just those of which no version will last.
spec fn names_truly(holdup: Holdup, papers: [Paper]) -> Bool {
  holdup.undated == papers.filter(paper => is_awaited(paper, holdup.aim()))
    and holdup.to_renew == papers.filter(paper => has_run_out(paper, holdup.aim()))
}

spec fn is_awaited(paper: Paper, day: Date) -> Bool {
  not is_accepted(paper, day) and any version in paper.versions { version.ready_on is none }
}

spec fn has_run_out(paper: Paper, day: Date) -> Bool {
  every version in paper.versions { version.expires_on is some(last) and last < day }
}

// Seeing to the papers that are named is enough, since the rest are good on the day that's aimed
// for.
spec fn names_enough(holdup: Holdup, papers: [Paper], trips: [Date], today: Date) -> Bool {
  today <= holdup.aim()
    and (holdup.trip is none or trips.has(holdup.aim()))
    and every paper in papers {
      holdup.to_renew.has(paper) or holdup.undated.has(paper) or is_accepted(paper, holdup.aim())
    }
}

// Nobody renews a paper for nothing. It expires before every trip that the papers are ready for, or
// if there's no such trip, before any day on which they're all ready.
spec fn names_no_more(holdup: Holdup, papers: [Paper], trips: [Date], today: Date) -> Bool {
  every day: Date {
    if today <= day and are_ready(papers, day) and (trips.has(day) or holdup.trip is none) {
      every paper in holdup.to_renew { has_run_out(paper, day) }
    }
  }
}

fn find_holdup(papers: [Paper], trips: [Date], today: Date) -> Holdup {
  claim explains(result, papers, trips, today)

  // Nobody is sent after a paper that the office would take as it is.
  claim every paper in result.undated + result.to_renew { not is_accepted(paper, result.aim()) }

  // It aims for the first trip that the papers are ready for.
  claim every day in trips {
    if today <= day and are_ready(papers, day) { result.trip is some(first) and first <= day }
  }

  ready_on = all_ready_on(papers, today)
  trip = trips.filter(day => today <= day and pending_until(papers, day) is none).min()
  aim = trip else ready_on
  Holdup {
    ready_on,
    trip,
    to_renew: papers.filter(paper => paper.expires_before(aim)),
    undated: papers.filter(paper => {
      not paper.is_valid_on(aim) and paper.versions.any(it => it.ready_on is none)
    }),
  }
}

// Whether no paper is pending on that day.
spec fn are_ready(papers: [Paper], day: Date) -> Bool {
  every paper in papers { not is_pending(paper, day) }
}

spec fn is_pending(paper: Paper, day: Date) -> Bool {
  not is_accepted(paper, day)
    and any version in paper.versions { version.ready_on is some(ready) and day < ready }
}

// The first day from this one on with no paper pending.
fn all_ready_on(papers: [Paper], since: Date) -> Date {
  claim since <= result and are_ready(papers, result)
  claim every day: Date {
    if since <= day < result { not are_ready(papers, day) }
  }

  // While one paper is awaited, another may run into a gap between its versions.
  var first = since
  while pending_until(papers, first) is some(next) { first = next }
  first
}

// The day on which the last of the papers that are pending gets its next version.
fn pending_until(papers: [Paper], day: Date) -> Date? {
  claim (result is none) == are_ready(papers, day)
  claim if result is some(next) {
    day < next and every other: Date {
      if day <= other < next { not are_ready(papers, other) }
    }
  }

  papers.filter_map(paper => next_version_on(paper, day)).max()
}

// Returns none unless the paper is pending.
fn next_version_on(paper: Paper, day: Date) -> Date? {
  claim (result is not none) == is_pending(paper, day)
  claim if result is some(next) {
    day < next and every other: Date {
      if day <= other < next { is_pending(paper, other) }
    }
  }

  if paper.is_valid_on(day) { return none }
  paper.versions.filter_map(it => it.ready_on).filter(ready => day < ready).min()
}

// A stretch of days on which a new trip would work with the papers as they are. With no last day,
// it has no end.
pub data Window { first: Date, last: Date? }

pub spec fn Window.has(self, day: Date) -> Bool {
  @first <= day and if @last is some(last) { day <= last }
}

pub spec fn never_expire(papers: [Paper]) -> Bool {
  every paper in papers {
    every version in paper.versions { version.expires_on is none }
  }
}

// Gives the earliest first, or none at all if there's no hurry because nothing expires.
pub fn windows(papers: [Paper], today: Date) -> List<Window> {
  claim every days in result { days.has(days.first) }
  claim every day: Date {
    (any days in result { days.has(day) })
      == (today <= day and can_go(papers, day) and not never_expire(papers))
  }

  if papers.all(paper => paper.versions.all(it => it.expires_on is none)) { return [] }

  var found = List<Window>(), since = today
  loop {
    invariant today <= since and every days in found { days.has(days.first) }
    invariant every day: Date {
      (any days in found { days.has(day) }) == (today <= day < since and can_go(papers, day))
    }

    // A paper that's neither pending nor valid won't ever be valid again.
    first = all_ready_on(papers, since)
    if not can_go(papers, first) { return found }
    last = last_good_day(papers, first)
    found.push(Window { first, last })
    since = day_after(last else return found) else return found
  }
}

// The teacher never plans a journey by a window, only to find that the request is still held.
pub proof fn trip_in_window_works(papers: [Paper], trips: [Date], today: Date, day: Date) {
  require trips.has(day) and any days in windows(papers, today) { days.has(day) }

  claim plan(papers, trips, today) is :proposed(chosen) and chosen <= day
}

// The last day until which these papers all stay valid, or none if they do for ever.
fn last_good_day(papers: [Paper], first: Date) -> Date? {
  proved require can_go(papers, first)
  claim if result is some(last) { first <= last }
  claim every day: Date {
    if Window { first, last: result }.has(day) { can_go(papers, day) }
  }

  var since = first
  loop {
    invariant first <= since and every day: Date {
      if first <= day <= since { can_go(papers, day) }
    }

    last = try papers.filter_map(paper => lasts_until(paper, since)).min()
    prove every day: Date {
      if since <= day <= last { can_go(papers, day) }
    }

    next = day_after(last) else return last
    if not can_go(papers, next) { return last }
    since = next  // Another version takes over.
  }
}

// The last day of the longest lasting version that's valid on this one, or none if it has no end.
fn lasts_until(paper: Paper, day: Date) -> Date? {
  claim if result is some(last) { day <= last }
  claim every other: Date {
    if is_accepted(paper, day) and Window { first: day, last: result }.has(other) {
      is_accepted(paper, other)
    }
  }

  valid = paper.versions.filter(it => it.is_valid_on(day))
  if valid.any(it => it.expires_on is none) { return none }
  valid.filter_map(it => it.expires_on).max()
}

// Returns none at the calendar's end.
fn day_after(day: Date) -> Date? {
  claim every other: Date { (day < other) == (result is some(next) and next <= other) }

  day.plus_days(1)
}
