// Finds the trip for a request, or what's in its way. A trip is known here only by its day. The
// page uses this too, to show what an edit would do before it's saved.
import time { Date }
import ./papers { Paper, can_go, is_accepted }

pub type Plan = proposed(Date) | held(Holdup)

// What it would take for a request to go.
pub data Holdup {
  ready_on: Date,         // when the last paper that has a date is ready, or today if that's later
  trip: Date?,            // the first trip from then on, if one is planned
  to_renew: List<Paper>,  // those that expire before `aim`
  undated: List<Paper>,   // those that have no ready date
}

// The day that the papers have to last until.
pub fn Holdup.aim(self) -> Date { @trip else @ready_on }

// The trips may be in any order.
pub fn plan(papers: [Paper], trips: [Date], today: Date) -> Plan {
  // A request gets the first coming trip that works, and is only held if none does.
  claim match result {
    :proposed(day) => is_first_trip(day, papers, trips, today)
    :held(_) => has_no_trip(papers, trips, today)
  }

  // The teacher is never sent to the office with a paper that it would turn down, or with none.
  claim if result is :proposed(day) {
    papers.size > 0 and every paper in papers { is_accepted(paper, day) }
  }

  // A family is never left waiting with no reason.
  claim if result is :held(holdup) and papers.size > 0 {
    holdup.trip is none or holdup.to_renew.size > 0 or holdup.undated.size > 0
  }

  match trips.filter(day => today <= day and can_go(papers, day)).min() {
    some(day) => :proposed(day)
    none => :held(find_holdup(papers, trips, today))
  }
}

pub spec fn is_first_trip(day: Date, papers: [Paper], trips: [Date], today: Date) -> Bool {
  trips.has(day) and today <= day and can_go(papers, day) and every other in trips {
    if today <= other and other < day { not can_go(papers, other) }
  }
}

pub spec fn has_no_trip(papers: [Paper], trips: [Date], today: Date) -> Bool {
  every day in trips {
    if today <= day { not can_go(papers, day) }
  }
}

// Whether all that a family is told about a held request is true.
pub spec fn explains(holdup: Holdup, papers: [Paper], trips: [Date], today: Date) -> Bool {
  aims_soonest(holdup, papers, trips, today)
    and names_truly(holdup, papers)
    and names_enough(holdup, papers, trips, today)
    and names_no_more(holdup, papers, trips, today)
}

// It has the first day from today on that the dated papers are ready for, and the first such trip.
spec fn aims_soonest(holdup: Holdup, papers: [Paper], trips: [Date], today: Date) -> Bool {
  every day: Date {
    (holdup.ready_on <= day) == (today <= day and are_ready(papers, day))
  }
    and holdup.ready_on <= holdup.aim()
    and every day in trips {
      if holdup.ready_on <= day { holdup.trip is some(first) and first <= day }
    }
}

// A family is told to wait for just those of its papers that have no ready date, and to renew just
// those that won't last.
spec fn names_truly(holdup: Holdup, papers: [Paper]) -> Bool {
  holdup.undated == papers.filter(paper => paper.ready_on is none)
    and holdup.to_renew
      == papers.filter(paper => paper.expires_on is some(last) and last < holdup.aim())
}

// Seeing to the papers that are named is enough, since the rest are good on the day that's aimed
// for.
spec fn names_enough(holdup: Holdup, papers: [Paper], trips: [Date], today: Date) -> Bool {
  today <= holdup.aim()
    and (holdup.trip is none or trips.has(holdup.aim()))
    and every paper in papers {
      holdup.to_renew.has(paper) or holdup.undated.has(paper) or is_accepted(paper, holdup.aim())
    }
}

// Nobody renews a paper for nothing. It expires before every trip that the papers are ready for, or
// if there's no such trip, before any day on which they're all ready.
spec fn names_no_more(holdup: Holdup, papers: [Paper], trips: [Date], today: Date) -> Bool {
  every day: Date {
    if today <= day and are_ready(papers, day) and (trips.has(day) or holdup.trip is none) {
      every paper in holdup.to_renew { paper.expires_on is some(last) and last < day }
    }
  }
}

fn find_holdup(papers: [Paper], trips: [Date], today: Date) -> Holdup {
  claim explains(result, papers, trips, today)

  // Nobody is sent after a paper that the office would take as it is.
  claim every paper in result.undated + result.to_renew { not is_accepted(paper, result.aim()) }

  // It aims for the first trip that the papers are ready for.
  claim every day in trips {
    if today <= day and are_ready(papers, day) { result.trip is some(first) and first <= day }
  }

  ready_on = all_ready_on(papers, today)
  trip = trips.filter(day => ready_on <= day).min()
  aim = trip else ready_on
  Holdup {
    ready_on,
    trip,
    to_renew: papers.filter(paper => paper.expires_before(aim)),
    undated: papers.filter(paper => paper.ready_on is none),
  }
}

// Whether every paper that has a ready date is ready by that day.
spec fn are_ready(papers: [Paper], day: Date) -> Bool {
  every paper in papers {
    if paper.ready_on is some(ready) { ready <= day }
  }
}

fn all_ready_on(papers: [Paper], today: Date) -> Date {
  claim today <= result and are_ready(papers, result)
  claim result == today or any paper in papers { paper.ready_on == result }

  var latest = today
  for paper in papers {
    if paper.ready_on is some(ready) and latest < ready { latest = ready }
  }

  latest
}

// The days on which a new trip would work with the papers as they are.
pub data Window { first: Date, last: Date }

// Returns none if no day would work, or if there's no hurry because no paper expires.
pub fn window(papers: [Paper], today: Date) -> Window? {
  claim match result {
    some(days) => days.first <= days.last and every day: Date {
      (days.first <= day <= days.last) == (today <= day and can_go(papers, day))
    }
    none => every paper in papers { paper.expires_on is none }
      or every day: Date { day < today or not can_go(papers, day) }
  }

  if papers.any(paper => paper.ready_on is none) { return none }
  (first, last) = (all_ready_on(papers, today), try last_good_day(papers))
  if first <= last { Window { first, last } } else { none }
}

// The teacher never plans a journey by the window, only to find that the request is still held.
pub proof fn trip_in_window_works(papers: [Paper], trips: [Date], today: Date, day: Date) {
  require trips.has(day) and window(papers, today) is some(days) and days.first <= day <= days.last

  claim plan(papers, trips, today) is :proposed(chosen) and chosen <= day
}

// The last day on which none of these papers has expired, or none if they never do.
fn last_good_day(papers: [Paper]) -> Date? { papers.filter_map(paper => paper.expires_on).min() }
