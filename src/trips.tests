import test_tabs { css }
import server/scenarios { TestClient, wait }
import ./account { joined }
import ./main { play }
import ./village {
  add_family, ask, cancel_trip, head_teacher, headline_of, march, outlook_of, paper, plan_trip,
  record_trip, set_papers, texts_at, with_parent,
}

test "the teacher plans trips, which are listed by their days" with scenarios, test_tabs {
  play(() => {
    tab = head_teacher().open_tab("/trips")
    expect tab.is_visible("No trip is planned yet.")
    for day in ["2027-03-24", "2027-03-01", "2027-03-10"] {
      tab.type("Day at the office", day)
      tab.click("Add the trip")
    }

    expect tab.texts(css("#planned li strong"))
      == ["Monday, March 1, 2027", "Wednesday, March 10, 2027", "Wednesday, March 24, 2027"]
  })
}

test "a trip isn't planned for a day that has passed, or that has one" with scenarios, test_tabs {
  play(() => {
    teacher = head_teacher()
    _ = plan_trip(teacher, 10)
    tab = teacher.open_tab("/trips")
    tab.type("Day at the office", "2027-02-28")
    tab.click("Add the trip")
    expect tab.is_visible("That day has already passed.")
    tab.type("Day at the office", "2027-03-10")
    tab.click("Add the trip")
    expect tab.is_visible("There's already a trip on that day.")
    expect tab.count(css("#planned li")) == 1
  })
}

test "a parent can't plan a trip" with scenarios {
  play(() => {
    expect joined("rosa").send(Server.trips.plan(march(10))) fails e and e.kind is :forbidden
  })
}

// ## The days that are suggested for a new trip

fn suggestions(reader: TestClient, path: Str) -> List<Text> {
  texts_at(reader, path, ".verdict p").filter(it => it.contains("would work"))
}

fn suggesting(days: Str) -> List<Text> { ["{days} would work with the papers as they are."] }

test "today isn't suggested once its trip is recorded" with scenarios, test_tabs {
  play(() => {
    teacher = head_teacher()
    quispe = with_parent(teacher, "Quispe", "rosa")
    _ = plan_trip(teacher, 20)
    record_trip(teacher, plan_trip(teacher, 1))
    (expires, expected) = each(
      (10, suggesting("A trip between March 2, 2027 and March 10, 2027")),
      (2, suggesting("Only a trip on March 2, 2027")),
      (1, List<Text>()),
    )
    id = ask(teacher, quispe.id, "Killa")
    set_papers(teacher, id, [paper("ID", 1, expires)])
    expect suggestions(teacher, "/requests/{id}") == expected
    expect suggestions(quispe.parent, "/") == expected
  })
}

test "a paper that expires on the day of the last recorded trip is named for renewal the next day"
    with scenarios, test_tabs {
  play(() => {
    teacher = head_teacher()
    record_trip(teacher, plan_trip(teacher, 1))
    id = ask(teacher, add_family(teacher, "Quispe"), "Killa")
    set_papers(teacher, id, [paper("ID", 1, 1)])
    expect headline_of(teacher, id) == "Waiting for a trip to be planned"
    wait(24h)
    expect headline_of(teacher, id) == "Renew: ID"
  })
}

test "the days suggested are just those on which a trip can be planned that takes the request"
    with scenarios, test_tabs {
  play(() => {
    teacher = head_teacher()
    recorded = each(0, 1, 2)
    for day in [1, 2] {
      if day == 2 { wait(24h) }
      if day == recorded { record_trip(teacher, plan_trip(teacher, day)) }
    }

    id = ask(teacher, add_family(teacher, "Quispe"), "Killa")
    (ready, expires) = each((1, 1), (1, 2), (1, 3), (2, 4), (3, 3), (3, 4))
    set_papers(teacher, id, [paper("ID", ready, expires)])
    suggested = suggestions(teacher, "/requests/{id}")

    var working = List<Int>()
    for day in 1..=5 {
      trip = plan_trip(teacher, day) catch _ { continue }
      if outlook_of(teacher, id) == :proposed(march(day)) { working.push(day) }
      cancel_trip(teacher, trip)
    }

    expect suggested == match working {
      [] => List<Text>()
      [day] => suggesting("Only a trip on March {day}, 2027")
      [first, .., last] => suggesting("A trip between March {first}, 2027 and March {last}, 2027")
    }
  })
}
