type Day = Int where 1 <= it <= 12

pub fn on(day: Int) -> Date { Date.of(2027, 3, day) else panic("March has no such day") }

pub fn paper(name: papers.PaperName, ready: Int?, expires: Int? = none) -> Paper {
  with_versions(name, [(ready, expires)])
}

pub fn with_versions(name: papers.PaperName, spans: [(Int?, Int?)]) -> Paper {
  var versions = List<papers.Version>()
  for id, (ready, expires) in spans {
    (ready_on, expires_on) = (ready.map(day => on(day)), expires.map(day => on(day)))
    versions.push(papers.Version { id, ready_on, expires_on })
  }

  Paper { id: 0, name, versions }
}

fn days(first: Int, last: Int?) -> Window {
  Window { first: on(first), last: last.map(day => on(day)) }
}

test "the first trip that works is chosen, whatever order they were planned in" {
  papers = [paper("Photo", 5), paper("Health card", 1, 25)]
  expect plan(papers, [on(24), on(3), on(10), on(28)], on(1)) == :proposed(on(10))
}

test "a paper is good on the day that it's ready, and on the day that it expires" {
  expect plan([paper("Receipt", 10, 10)], [on(9), on(10), on(11)], on(1)) == :proposed(on(10))
  expect plan([paper("Receipt", 10, 10)], [on(9), on(11)], on(1)) is :held(_)
}

test "today's trip counts, and yesterday's doesn't" {
  expect plan([paper("Photo", 1)], [on(9), on(10), on(11)], on(10)) == :proposed(on(10))
}

test "a request with no papers isn't proposed" { expect plan([], [on(10)], on(1)) is :held(_) }

test "the paper that runs out while another is awaited is the one to renew" {
  (card, photo, letter) = (paper("Health card", 1, 15), paper("Photo", 12), paper("Letter", 1, 20))
  expect plan([card, photo, letter], [on(10), on(20), on(30)], on(1))
    == :held(Holdup { ready_on: on(12), trip: on(20), to_renew: [card], undated: [] })
}

test "with no trip planned, a paper is only renewed if no trip could help" {
  card = paper("Health card", 1, 15)
  expect plan([card, paper("Photo", 15)], [], on(1))
    == :held(Holdup { ready_on: on(15), trip: none, to_renew: [], undated: [] })
  expect plan([card, paper("Photo", 16)], [], on(1))
    == :held(Holdup { ready_on: on(16), trip: none, to_renew: [card], undated: [] })
}

test "a paper with no ready date holds the request, and is named" {
  photo = paper("Photo", none)
  expect plan([paper("Letter", 1), photo], [on(10)], on(2))
    == :held(Holdup { ready_on: on(2), trip: on(10), to_renew: [], undated: [photo] })
}

test "a paper that will be ready later isn't named as having no date" {
  photo = paper("Photo", none)
  expect plan([paper("Letter", 8), photo], [on(5), on(10)], on(2))
    == :held(Holdup { ready_on: on(8), trip: on(10), to_renew: [], undated: [photo] })
}

test "a paper with no ready date may need renewing too" {
  card = paper("Health card", none, 9)
  expect plan([card], [on(10)], on(2))
    == :held(Holdup { ready_on: on(2), trip: on(10), to_renew: [card], undated: [card] })
}

test "a paper that never expires is good on the calendar's last day" {
  last = Date.of(9999, 12, 31) else never
  expect plan([paper("Photo", 1)], [last], on(1)) == :proposed(last)
}

test "the papers are good together until the first of them expires" {
  expect last_good_day([paper("A", 1, 20), paper("B", 1), paper("C", 1, 9)], on(1)) == on(9)
  expect last_good_day([paper("B", 1)], on(1)) is none
}

test "a new trip would work from when the last paper is ready until the first one expires" {
  papers = [paper("Letter", 2, 20), paper("Photo", 12), paper("Health card", 1, 15)]
  expect windows(papers, on(1)) == [days(12, 15)]
  expect windows(papers, on(15)) == [days(15, 15)]
  expect windows(papers, on(16)).is_empty()
}

test "no days are suggested for papers that are undated, never valid together or never expire" {
  other = each(paper("Photo", none), paper("Photo", 16))
  expect windows([paper("Health card", 1, 15), other], on(1)).is_empty()
  expect windows([paper("Photo", 1)], on(1)).is_empty()
  expect windows([], on(1)).is_empty()
}

test "it agrees with going through the calendar a day at a time" (
  spans: List<(Day, Day?)>,
  trips: List<Day>,
  today: Day,
) {
  var expected: Date? = none
  for day in reverse today..=12 {
    is_good = spans.all(((first, last)) => first <= day and day <= (last else 31))
    if trips.any(trip => trip == day) and is_good and spans.size > 0 { expected = on(day) }
  }

  papers = spans.map(((first, last)) => paper("Paper", Int(first), last.map(day => Int(day))))
  match plan(papers, trips.map(day => on(day)), on(today)) {
    :proposed(day) => expect expected == day
    :held(_) => expect expected is none
  }
}

// ## Papers with several versions

test "a request aims past the gap between two versions, or with no trip there, before it" {
  (id, letter) = (with_versions("ID", [(1, 12), (20, none)]), paper("Letter", 8, 28))
  expect plan([id, letter], [on(5), on(18), on(30)], on(1))
    == :held(Holdup { ready_on: on(8), trip: on(30), to_renew: [letter], undated: [] })
  expect plan([id, letter], [on(5), on(18)], on(1))
    == :held(Holdup { ready_on: on(8), trip: none, to_renew: [], undated: [] })
  expect windows([id, letter], on(1)) == [days(8, 12), days(20, 28)]
}

test "a version with no dates is only waited for once the others won't do" {
  (id, letter) = (with_versions("ID", [(1, 12), (none, none)]), paper("Letter", 8, 28))
  expect plan([id, letter], [on(18)], on(1))
    == :held(Holdup { ready_on: on(8), trip: on(18), to_renew: [], undated: [id] })
  expect plan([id, letter], [], on(1))
    == :held(Holdup { ready_on: on(8), trip: none, to_renew: [], undated: [] })
}

test "versions that touch or overlap make one stretch, and the last may have no end" {
  id = with_versions("ID", [(15, none), (6, 13), (1, 5), (7, 8)])
  expect windows([id], on(2)) == [days(2, 13), days(15, none)]
}

test "a stretch can end on the calendar's last day" {
  last = Date.of(9999, 12, 31) else never
  var id = paper("ID", 1)
  id.versions[0].expires_on = last
  expect windows([id], on(1)) == [Window { first: on(1), last }]
}

type Span = (Day?, Day?)

fn is_good_on(spans: [Span], day: Int) -> Bool {
  spans.any(((first, last)) => (first else 99) <= day and day <= (last else 99))
}

fn is_pending_on(spans: [Span], day: Int) -> Bool {
  not is_good_on(spans, day) and spans.any(((first, _)) => day < (first else 0))
}

test "its trips, reasons and stretches agree with going through the calendar a day at a time" (
  drawn: [([Span; 3], Day); 3],
  trips: List<Day>,
  today: Day,
) {
  spans: List<List<Span>> = drawn.map(((all, count)) => List<Span>() + all[..count % 3 + 1])
  var papers = List<Paper>()
  for i, versions in spans {
    dated = versions.map(((first, last)) => (first.map(day => Int(day)), last.map(day => Int(day))))
    papers.push(with_versions("{i}", dated))
  }

  // Nothing changes after the 13th.
  var good = List<Int>(), ready = List<Int>()
  for day in today..=13 {
    if spans.all(it => is_good_on(it, day)) { good.push(day) }
    if not spans.any(it => is_pending_on(it, day)) { ready.push(day) }
  }

  match plan(papers, trips.map(day => on(day)), on(today)) {
    :proposed(day) => expect good.first_where(it => trips.any(trip => trip == it)) == Int(day.day)
    :held(holdup) => {
      expect not trips.any(trip => good.has(trip))
      aim = ready.first_where(it => trips.any(trip => trip == it)) else ready[0]
      expect holdup.aim() == on(aim)
      for i, versions in spans {
        expect holdup.to_renew.has(papers[i]) == versions.all(((_, last)) => (last else 99) < aim)
        expect holdup.undated.has(papers[i])
          == (not is_good_on(versions, aim) and versions.any(((first, _)) => first is none))
      }
    }
  }

  var expected = List<Window>()
  for day in good {
    if not good.has(day - 1) { expected.push(days(day, day)) }
    expected[expected.size - 1].last = if day < 13 { on(day) } else { none }
  }

  is_hurried = spans.any(versions => versions.any(((_, last)) => last is not none))
  expect windows(papers, on(today)) == if is_hurried { expected } else { [] }
}
