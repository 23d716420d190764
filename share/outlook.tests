import ./planner { on, paper }

// The photo is valid from the 4th to the 25th, and it's now the 15th.
fn with_trips(days: [Int], waits_from: Int = 1) -> Outlook {
  schedule = Schedule { today: on(15), trips: days.map(day => on(day)), is_today_recorded: false }
  while_open([paper("Photo", 4, 25)], LateDays { before: on(waits_from) }, schedule)
}

test "of several past trips, a request was to go on the first that its papers were valid for" {
  expect with_trips([3, 5, 10, 20]) == :unconfirmed(on(5))
  expect with_trips([20, 10, 3, 5]) == :unconfirmed(on(5))
}

test "a past trip counts from the day that the request could have been packed" {
  expect with_trips([5, 10, 20], waits_from: 5) == :unconfirmed(on(5))
  expect with_trips([5, 10, 20], waits_from: 6) == :unconfirmed(on(10))
  expect with_trips([5, 10, 20], waits_from: 11) == :proposed(on(20))
}

test "a trip is past from the day after it" {
  expect with_trips([14]) == :unconfirmed(on(14))
  expect with_trips([15]) == :proposed(on(15))
}

test "a correction that doesn't count leaves a request on its past trip, and not an earlier one" {
  schedule = Schedule { today: on(15), trips: [on(2), on(3), on(6)], is_today_recorded: false }
  (saved, listed) = ([paper("Photo", 4)], [paper("Photo", 1)])
  was_late = LateDays { before: on(1) }
  expect while_open(saved, was_late, schedule) == :unconfirmed(on(6))
  late = late_after(saved, listed, was_late, schedule)
  expect while_open(listed, late, schedule) == :unconfirmed(on(6))

  // It still follows that trip, if the teacher really went a day sooner.
  moved = Schedule { ..schedule, trips: [on(2), on(3), on(5)] }
  expect while_open(listed, late, moved) == :unconfirmed(on(5))
}

test "a second correction forgets none of the days that the first papers had missed" {
  schedule = Schedule { today: on(15), trips: [on(5), on(12), on(18)], is_today_recorded: false }
  (first, second, third) = ([paper("ID", 1, 8)], [paper("ID", 1, 13)], [paper("ID", 1, 31)])
  once =
    late_after(first, second, LateDays { before: on(1) }, Schedule { ..schedule, today: on(11) })
  twice = late_after(second, third, once, schedule)
  expect on(1).through(on(31)).filter(day => twice.has(day)) == [on(9), on(10), on(14)]
}
