type Day = Int where 1 <= it <= 12

pub fn on(day: Int) -> Date { Date.of(2027, 3, day) else panic("March has no such day") }

pub fn paper(name: papers.PaperName, ready: Int?, expires: Int? = none) -> Paper {
  Paper {
    id: 0,
    name,
    ready_on: ready.map(day => on(day)),
    expires_on: expires.map(day => on(day)),
  }
}

test "the first trip that works is chosen, whatever order they were planned in" {
  papers = [paper("Photo", 5), paper("Health card", 1, 25)]
  expect plan(papers, [on(24), on(3), on(10), on(28)], on(1)) == :proposed(on(10))
}

test "a paper is good on the day that it's ready, and on the day that it expires" {
  expect plan([paper("Receipt", 10, 10)], [on(9), on(10), on(11)], on(1)) == :proposed(on(10))
  expect plan([paper("Receipt", 10, 10)], [on(9), on(11)], on(1)) is :held(_)
}

test "today's trip counts, and yesterday's doesn't" {
  expect plan([paper("Photo", 1)], [on(9), on(10), on(11)], on(10)) == :proposed(on(10))
}

test "a request with no papers isn't proposed" { expect plan([], [on(10)], on(1)) is :held(_) }

test "the paper that runs out while another is awaited is the one to renew" {
  (card, photo, letter) = (paper("Health card", 1, 15), paper("Photo", 12), paper("Letter", 1, 20))
  expect plan([card, photo, letter], [on(10), on(20), on(30)], on(1))
    == :held(Holdup { ready_on: on(12), trip: on(20), to_renew: [card], undated: [] })
}

test "with no trip planned, a paper is only renewed if no trip could help" {
  card = paper("Health card", 1, 15)
  expect plan([card, paper("Photo", 15)], [], on(1))
    == :held(Holdup { ready_on: on(15), trip: none, to_renew: [], undated: [] })
  expect plan([card, paper("Photo", 16)], [], on(1))
    == :held(Holdup { ready_on: on(16), trip: none, to_renew: [card], undated: [] })
}

test "a paper with no ready date holds the request, and is named" {
  photo = paper("Photo", none)
  expect plan([paper("Letter", 1), photo], [on(10)], on(2))
    == :held(Holdup { ready_on: on(2), trip: on(10), to_renew: [], undated: [photo] })
}

test "a paper that will be ready later isn't named as having no date" {
  photo = paper("Photo", none)
  expect plan([paper("Letter", 8), photo], [on(5), on(10)], on(2))
    == :held(Holdup { ready_on: on(8), trip: on(10), to_renew: [], undated: [photo] })
}

test "a paper with no ready date may need renewing too" {
  card = paper("Health card", none, 9)
  expect plan([card], [on(10)], on(2))
    == :held(Holdup { ready_on: on(2), trip: on(10), to_renew: [card], undated: [card] })
}

test "a paper that never expires is good on the calendar's last day" {
  last = Date.of(9999, 12, 31) else never
  expect plan([paper("Photo", 1)], [last], on(1)) == :proposed(last)
}

test "the papers are good together until the first of them expires" {
  expect last_good_day([paper("A", 1, 20), paper("B", 1), paper("C", 1, 9)]) == on(9)
  expect last_good_day([paper("B", 1)]) is none
}

test "a new trip would work from when the last paper is ready until the first one expires" {
  papers = [paper("Letter", 2, 20), paper("Photo", 12), paper("Health card", 1, 15)]
  expect window(papers, on(1)) == Window { first: on(12), last: on(15) }
  expect window(papers, on(15)) == Window { first: on(15), last: on(15) }
  expect window(papers, on(16)) is none
}

test "no days are suggested for papers that are undated, never valid together or never expire" {
  other = each(paper("Photo", none), paper("Photo", 16))
  expect window([paper("Health card", 1, 15), other], on(1)) is none
  expect window([paper("Photo", 1)], on(1)) is none
  expect window([], on(1)) is none
}

test "it agrees with going through the calendar a day at a time" (
  spans: List<(Day, Day?)>,
  trips: List<Day>,
  today: Day,
) {
  var expected: Date? = none
  for day in reverse today..=12 {
    is_good = spans.all(((first, last)) => first <= day and day <= (last else 31))
    if trips.any(trip => trip == day) and is_good and spans.size > 0 { expected = on(day) }
  }

  papers = spans.map(((first, last)) => paper("Paper", Int(first), last.map(day => Int(day))))
  match plan(papers, trips.map(day => on(day)), on(today)) {
    :proposed(day) => expect expected == day
    :held(_) => expect expected is none
  }
}
