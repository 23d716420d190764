import ./planner { on, paper }

// The photo is valid from the 4th to the 25th, and it's now the 15th.
fn with_trips(days: [Int], late_before: Int = 1) -> Outlook {
  schedule = Schedule { today: on(15), trips: days.map(day => on(day)), is_today_recorded: false }
  while_open([paper("Photo", 4, 25)], LateDays { before: on(late_before) }, schedule)
}

test "of several past trips, a request was to go on the first that its papers were valid for" {
  expect with_trips([3, 5, 10, 20]) == :unconfirmed(on(5))
  expect with_trips([20, 10, 3, 5]) == :unconfirmed(on(5))
}

test "a past trip counts from the day that the request could have been packed" {
  expect with_trips([5, 10, 20], late_before: 5) == :unconfirmed(on(5))
  expect with_trips([5, 10, 20], late_before: 6) == :unconfirmed(on(10))
  expect with_trips([5, 10, 20], late_before: 11) == :proposed(on(20))
}

test "a trip is past from the day after it" {
  expect with_trips([14]) == :unconfirmed(on(14))
  expect with_trips([15]) == :proposed(on(15))
}
