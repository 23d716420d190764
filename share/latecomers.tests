import ./planner { on, paper }

test "a correction that keeps a request's past trip doesn't move it to an earlier one" {
  schedule = Schedule { today: on(15), trips: [on(2), on(3), on(6)], is_today_recorded: false }
  (saved, listed) = ([paper("Photo", 4)], [paper("Photo", 1)])
  was_late = LateDays { before: on(1) }
  expect while_open(saved, was_late, schedule) == :unconfirmed(on(6))
  late = after_change(saved, listed, was_late, schedule)
  expect while_open(listed, late, schedule) == :unconfirmed(on(6))

  // It still follows that trip, if the teacher really went a day sooner.
  moved = Schedule { ..schedule, trips: [on(2), on(3), on(5)] }
  expect while_open(listed, late, moved) == :unconfirmed(on(5))
}

test "a second correction forgets none of the days that the first papers had missed" {
  schedule = Schedule { today: on(15), trips: [on(5), on(12), on(18)], is_today_recorded: false }
  (first, second, third) = ([paper("ID", 1, 8)], [paper("ID", 1, 13)], [paper("ID", 1, 31)])
  once =
    after_change(first, second, LateDays { before: on(1) }, Schedule { ..schedule, today: on(11) })
  twice = after_change(second, third, once, schedule)
  expect on(1).through(on(31)).filter(day => twice.has(day)) == [on(9), on(10), on(14)]
}
