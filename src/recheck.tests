import calls { Seen }
import tasks
import test_tabs { css }
import server/scenarios { TestClient, becomes_true }
import ./main { play }
import ./requests
import ./trips
import ./village {
  add_family, ask, head_teacher, march, move_trip, outlook_of, paper, plan_trip, record_trip,
  seen_trip, set_papers, with_parent, withdraw,
}

with scenarios

data Scene { teacher: TestClient, rosa: TestClient, trip: Text, killa: Text }

// Of the trips on the 10th and the 25th, Killa and Inti go on the first, and Wayra on the second.
// Sisa's papers are only valid between the two, and Amaru's request is withdrawn.
fn set_up() -> Scene {
  teacher = head_teacher()
  quispe = with_parent(teacher, "Quispe", "rosa")
  (trip, _) = (plan_trip(teacher, 10), plan_trip(teacher, 25))
  ids = ["Killa", "Inti", "Sisa", "Wayra", "Amaru"].map(child => ask(teacher, quispe.id, child))
  set_papers(teacher, ids[0], [paper("Photo", 1), paper("Health card", 1, 12)])
  set_papers(teacher, ids[1], [paper("Photo", 1)])
  set_papers(teacher, ids[2], [paper("Receipt", 12, 20)])
  set_papers(teacher, ids[3], [paper("Letter", 22)])
  set_papers(teacher, ids[4], [paper("Photo", 1)])
  withdraw(teacher, ids[4])
  Scene { teacher, rosa: quispe.parent, trip, killa: ids[0] }
}

test "a trip's page lists what to carry, and the list of trips counts it" with test_tabs {
  play(() => {
    tab = set_up().teacher.open_tab("/trips")
    expect tab.texts(css("#planned .badge")) == ["2 requests", "1 request"]
    tab.click("Wednesday, March 10, 2027")
    expect tab.is_visible("To carry: 2 requests and 3 papers")
    expect tab.texts(css("#packing h3, #packing strong"))
      == ["Killa", "Photo", "Health card", "Inti", "Photo"]
  })
}

test "moving a trip shows who it affects, and then tells their family" with test_tabs {
  play(() => {
    Scene { teacher, rosa, trip, killa } = set_up()
    (desk, phone) = (teacher.open_tab("/trips/{trip}"), rosa.open_tab("/requests/{killa}"))
    desk.click("Move")
    desk.type("New day", "2027-03-13")
    expect desk.texts(css("#effects strong, #effects del, #effects span")) == [
      "Killa · Transfer to another school",
      "Goes on Wednesday, March 10, 2027",
      "Renew: Health card",
      "Inti · Transfer to another school",
      "Goes on Wednesday, March 10, 2027",
      "Goes on Saturday, March 13, 2027",
      "Sisa · Transfer to another school",
      "Renew: Receipt",
      "Goes on Saturday, March 13, 2027",
    ]
    expect outlook_of(rosa, killa) == :proposed(march(10))

    desk.click("Move the trip")
    expect desk.is_visible("The trip was moved. 3 requests changed.")
    expect desk.texts(css("#packing h3")) == ["Inti", "Sisa"]
    expect becomes_true(5s, () => phone.is_visible("Renew: Health card"))
    expect phone.texts(css(".history p")).last()
      == "The trips changed, and none of them works for this request."
  })
}

test "the preview of a move onto another trip's day says so, and lists nothing" with test_tabs {
  play(() => {
    Scene { teacher, trip, .. } = set_up()
    record_trip(teacher, plan_trip(teacher, 1))
    tab = teacher.open_tab("/trips/{trip}")
    tab.click("Move")
    tab.type("New day", each("2027-03-25", "2027-03-01"))
    expect tab.texts(css("#effects")) == ["There's already a trip on that day."]
    tab.type("New day", "2027-03-10")
    expect tab.texts(css("#effects")) == ["No request would change."]
  })
}

test "canceling a trip passes its requests to the next one that works" with test_tabs {
  play(() => {
    Scene { teacher, rosa, trip, killa } = set_up()
    tab = teacher.open_tab("/trips/{trip}")
    tab.click("Cancel the trip")
    expect tab.is_visible("Its 2 requests will need another trip.")
    tab.click("Cancel it")
    expect tab.is_visible("The trip was canceled. 2 requests changed.")
    tab.click("Thursday, March 25, 2027")
    expect tab.texts(css("#packing h3")) == ["Inti", "Wayra"]
    tab.click("Inti")
    expect tab.texts(css(".history p")).last()
      == "The trips changed, and this request was given the one on March 25, 2027."
    expect outlook_of(rosa, killa) is :held(_)
  })
}

test "of three moves at once, one is saved and the others are told" {
  play(() => {
    Scene { teacher, rosa, trip, killa } = set_up()
    seen = seen_trip(teacher, trip)
    simulate(only: [], () => {
      replies = tasks.map_index(3, i => teacher.post_call(Server.trips.move(seen, march(5 + i))))
      expect replies.count(reply => reply.contains("changed since you saw it")) == 2
      winner = replies.find_where(reply => reply.status() == 200) else panic("none was saved")
      expect outlook_of(rosa, killa) == :proposed(march(5 + winner))
    })
  })
}

test "a move and its recheck are saved once, even if the server crashes or its disk fails" {
  set_time_limit(120s)
  play(() => {
    Scene { teacher, rosa, trip, killa } = set_up()
    moving = Server.trips.move(seen_trip(teacher, trip), march(11))
    same_call = teacher.with_header("idempotency-key", "the-move")
    _ = simulate(() => same_call.post_call(moving))
    expect same_call.send(moving) == 2
    expect outlook_of(rosa, killa) == :proposed(march(11))
    expect rosa.send(Server.history.of(killa)).count(entry => entry.event is :rechecked(_)) == 1
  })
}

test "a trip isn't moved by a parent, onto another trip, or into the past" {
  play(() => {
    Scene { teacher, rosa, trip, .. } = set_up()
    seen = seen_trip(teacher, trip)
    expect rosa.send(Server.trips.move(seen, march(11))) fails e and e.kind is :forbidden
    expect rosa.send(Server.trips.cancel(seen)) fails e and e.kind is :forbidden
    expect rosa.send(Server.trips.preview_move(trip, march(11))) fails e and e.kind is :forbidden
    expect teacher.send(Server.trips.move(seen, march(25))) fails e
      and e.message == "There's already a trip on that day."
    expect teacher.send(Server.trips.move(seen, march(1).plus_days(-1) else never)) fails e
      and e.message == "That day has already passed."
  })
}

test "a family is told when a new trip works for it" {
  play(() => {
    Scene { teacher, rosa, .. } = set_up()
    _ = plan_trip(teacher, 15)
    sisa = copy rosa.send(Server.requests.list())[2]
    expect rosa.send(Server.history.of(sisa.id)).last()?.event == :rechecked(march(15))
  })
}

test "a request that's held either way is only affected if it has other papers to renew" {
  play(() => {
    teacher = head_teacher()
    (id, trip) = (ask(teacher, add_family(teacher, "Quispe"), "Killa"), plan_trip(teacher, 10))
    set_papers(teacher, id, [paper("Card", 1, 5), paper("Receipt", 1, 15)])
    expect move_trip(teacher, trip, 15) == 0
    expect move_trip(teacher, trip, 16) == 1
  })
}
