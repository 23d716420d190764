import ./planner { on, with_versions }

test "the version to carry is the valid one that was ready last, or on a tie, added last" {
  paper = with_versions("ID", [(10, none), (1, 12), (none, none), (10, 11), (14, 15), (2, 3)])
  (day, expected) = each((1, 1), (2, 5), (4, 1), (10, 3), (12, 0), (14, 4), (16, 0))
  expect paper.packed_for(on(day)).versions == [paper.versions[expected]]
}

test "there's no version to carry on a day between two" {
  expect with_versions("ID", [(1, 12), (14, none)]).packed_for(on(13)).versions.is_empty()
}
