import test_tabs { css }
import server/scenarios
import ./account { joined }
import ./main { play }
import ./village { head_teacher, march, plan_trip }

test "the teacher plans trips, which are listed by their days" with scenarios, test_tabs {
  play(() => {
    tab = head_teacher().open_tab("/trips")
    expect tab.is_visible("No trip is planned yet.")
    for day in ["2027-03-24", "2027-03-01", "2027-03-10"] {
      tab.type("Day at the office", day)
      tab.click("Add the trip")
    }

    expect tab.texts(css("#planned li strong"))
      == ["Monday, March 1, 2027", "Wednesday, March 10, 2027", "Wednesday, March 24, 2027"]
  })
}

test "a trip isn't planned for a day that has passed, or that has one" with scenarios, test_tabs {
  play(() => {
    teacher = head_teacher()
    _ = plan_trip(teacher, 10)
    tab = teacher.open_tab("/trips")
    tab.type("Day at the office", "2027-02-28")
    tab.click("Add the trip")
    expect tab.is_visible("That day has already passed.")
    tab.type("Day at the office", "2027-03-10")
    tab.click("Add the trip")
    expect tab.is_visible("There's already a trip on that day.")
    expect tab.count(css("#planned li")) == 1
  })
}

test "a parent can't plan a trip" with scenarios {
  play(() => {
    expect joined("rosa").send(Server.trips.plan(march(10))) fails e and e.kind is :forbidden
  })
}
