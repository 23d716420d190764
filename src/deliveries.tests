import tasks
import test_tabs { BrowserTab, css, in_row }
import server/scenarios { TestClient, kill, start, wait }
import ../share/details { Details }
import ./families
import ./main { play }
import ./village {
  add_family, ask, cancel_trip, correct, delete, head_teacher, longest, march, move_trip,
  outlook_of, paper, phone_width, plan_trip, record_trip, recording, reopen, seen_by, set_papers,
  shows_in_full, texts_at, try_to_record, with_parent, withdraw, withdrawing,
}

with scenarios

pub data Scene {
  teacher: TestClient,
  rosa: TestClient,
  trip: Text,
  later_trip: Text,
  killa: Text,
  inti: Text,
}

// Both requests go tomorrow, which is the last day of Killa's card. The next trip is on the 20th.
pub fn set_up() -> Scene {
  teacher = head_teacher()
  quispe = with_parent(teacher, "Quispe", "rosa")
  (trip, later_trip) = (plan_trip(teacher, 2), plan_trip(teacher, 20))
  (killa, inti) = (ask(teacher, quispe.id, "Killa"), ask(teacher, quispe.id, "Inti", :other))
  set_papers(teacher, killa, [paper("Health card", 1, 2)])
  set_papers(teacher, inti, [paper("Photo", 1)])
  Scene { teacher, rosa: quispe.parent, trip, later_trip, killa, inti }
}

test "nobody is told to renew while the teacher is away, and what was left gets the next trip"
    with test_tabs {
  play(() => {
    Scene { teacher, rosa, trip, .. } = set_up()
    wait(72h)
    (desk, phone) = (teacher.open_tab("/trips/{trip}"), rosa.open_tab("/"))
    expect phone.count(css(".verdict strong", text: "Was to go on Tuesday, March 2, 2027")) == 2
    expect phone.texts(css("#trips strong")) == ["Saturday, March 20, 2027"]

    answer(desk, "Killa · Transfer to another school", true)
    answer(desk, "Inti · Other paperwork", false)
    desk.set_network(:lost_reply(1))
    desk.click("Record the trip")
    desk.click("Yes, record it")
    wait(45s)
    expect desk.is_visible("Handed in: 1 request") and desk.texts(css("#packing h3")) == ["Killa"]
    expect not desk.is_visible("Move")
    expect phone.texts(css("article h3, .verdict strong")) == [
      "Inti",
      "Goes on Saturday, March 20, 2027",
      "Killa",
      "Delivered on Tuesday, March 2, 2027",
    ]

    expect desk.texts(css("#overlooked strong")) == ["Inti"]
    desk.click("Mark as delivered")
    expect desk.is_visible("Handed in: 2 requests")
    desk.click("Inti")
    expect desk.texts(css(".history p"))[2..] == [
      "It wasn't handed in on the trip of March 2, 2027.",
      "It was handed in at the district office on March 2, 2027.",
    ]
    desk.click("Trips")
    expect desk.texts(css("#made strong, #made .badge")) == ["Tuesday, March 2, 2027", "2 requests"]
  })
}

test "a trip that left a day late is moved there, and an expired paper stays home" with test_tabs {
  play(() => {
    Scene { teacher, rosa, trip, killa, .. } = set_up()
    wait(96h)
    tab = teacher.open_tab("/trips/{trip}")
    tab.click("Move")
    tab.type("New day", "2027-03-03")
    tab.click("Move the trip")
    expect tab.is_visible("That day has already passed.")
    tab.click("I already went, on that day")
    tab.click("Move the trip")
    expect tab.texts(css("#packing h3")) == ["Inti"]

    record_trip(teacher, trip, [killa])
    expect outlook_of(rosa, killa) is :held(_)
    expect teacher.send(Server.deliveries.add_overlooked(trip, seen_by(teacher, killa))) fails e
      and e.message.contains("weren't all ready and valid")
  })
}

test "a trip can be recorded from its day on, and only by a teacher" with test_tabs {
  play(() => {
    Scene { teacher, rosa, trip, killa, .. } = set_up()
    expect not teacher.open_tab("/trips/{trip}").is_visible("Record the trip")
    expect record_trip(teacher, trip, [killa]) fails e
      and e.message == "A trip can't be recorded before its day."
    expect teacher.send(Server.deliveries.add_overlooked(trip, seen_by(teacher, killa))) fails e
      and e.message == "Record the trip first."
    wait(24h)
    expect rosa.send(recording(teacher, trip, [killa])) fails e and e.kind is :forbidden
    record_trip(teacher, trip, [killa])
  })
}

test "a delivery outlasts later moves and a restart, until the teacher reopens it" with test_tabs {
  play(() => {
    Scene { teacher, rosa, trip, later_trip, killa, .. } = set_up()
    wait(24h)
    record_trip(teacher, trip, [killa])
    expect move_trip(teacher, later_trip, 25) == 1
    expect cancel_trip(teacher, trip) fails e
      and e.message == "That trip has already been recorded as made."
    expect set_papers(teacher, killa, []) fails e
      and e.message == "This request has already been delivered."
    kill()
    start([])
    expect outlook_of(rosa, killa) == :delivered(march(2))

    tab = teacher.open_tab("/requests/{killa}")
    for target in ["Reopen", "It was marked as delivered by mistake", "Reopen it"] {
      tab.click(target)
    }

    expect tab.is_visible("Renew: Health card")
  })
}

test "a request that's made after a trip's day isn't taken to have gone on it" {
  play(() => {
    teacher = set_up().teacher
    wait(48h)
    id = ask(teacher, add_family(teacher, "Mamani"), "Amaru")
    set_papers(teacher, id, [paper("Photo", 1)])
    expect outlook_of(teacher, id) == :proposed(march(20))
  })
}

test "of two past trips, a request is on the first, and then on the second if it was left" {
  play(() => {
    Scene { teacher, rosa, trip, killa, inti, .. } = set_up()
    second = plan_trip(teacher, 3)
    wait(96h)
    expect outlook_of(rosa, inti) == :unconfirmed(march(2))
    expect teacher.send(Server.trips.one(second)).requests.is_empty()

    record_trip(teacher, trip, [killa])
    expect outlook_of(rosa, inti) == :unconfirmed(march(3))
    record_trip(teacher, second, [inti])
    expect outlook_of(rosa, inti) == :delivered(march(3))
  })
}

test "a packing list says so if a skipped trip is keeping requests off it" with test_tabs {
  play(() => {
    Scene { teacher, later_trip, .. } = set_up()
    wait(72h)
    tab = teacher.open_tab("/trips/{later_trip}")
    expect tab.is_visible("No request is proposed for this trip.")
    expect tab.screen().contains("The trip of March 2, 2027 hasn't been recorded")
  })
}

test "a trip's page warns of each earlier one that's past and still open, and no other"
    with test_tabs {
  play(() => {
    teacher = head_teacher()
    days = [2, 3, 5]
    ids = days.map(day => plan_trip(teacher, day))
    (today, recorded) = (each(2, 3, 4, 6), each(0, 2, 3))
    wait((today - 1) * 24h)
    open_days = days.filter(day => day != recorded or day > today)
    for i, day in days {
      if not open_days.has(day) { record_trip(teacher, ids[i]) }
    }

    for i, day in days {
      expected = open_days.filter(other => other < day and other < today and open_days.has(day))
      warnings = teacher.open_tab("/trips/{ids[i]}").texts(css(".alert"))
      expect warnings.map(text => Text(text.cut(',').0))
        == expected.map(other => Text("The trip of March {other}"))
    }
  })
}

fn withdrawal_warning(reader: TestClient, id: Str) -> Text {
  tab = reader.open_tab("/requests/{id}")
  tab.click("Withdraw")
  tab.texts(css("dialog")).join("")
}

test "a parent isn't promised that a request won't go, once it may have gone" with test_tabs {
  play(() => {
    Scene { rosa, killa, .. } = set_up()
    wait(72h)
    expect not withdrawal_warning(rosa, killa).contains("It won't go on any trip.")
  })
}

test "whoever withdraws a request is warned just if its trip's day has come" with test_tabs {
  play(() => {
    Scene { teacher, rosa, killa, .. } = set_up()
    (ready, today) = (each(1, 3), each(1, 2, 3))
    set_papers(teacher, killa, [paper("Photo", ready, each(3, 31))])
    wait((today - 1) * 24h)
    warning = withdrawal_warning(if each(true, false) { rosa } else { teacher }, killa)
    may_have_gone = ready <= 2 and today >= 2
    expect warning.contains("may already have been handed in on March 2, 2027") == may_have_gone
    expect warning.contains("It won't go on any trip.") == not may_have_gone
  })
}

test "if a parent withdraws just as the teacher records, exactly one of them succeeds" {
  play(() => {
    Scene { teacher, rosa, trip, killa, .. } = set_up()
    wait(24h)
    sent = [recording(teacher, trip, [killa]), withdrawing(rosa, killa)]
    senders = [copy teacher, copy rosa]
    simulate(only: [], () => {
      saved = tasks.map_index(2, i => senders[i].post_call(sent[i]).status() == 200)
      expect saved[0] != saved[1]
      expect outlook_of(rosa, killa) == if saved[0] { :delivered(march(2)) } else { :withdrawn }
    })
  })
}

test "a trip that carried nothing can be recorded too" with test_tabs {
  play(() => {
    teacher = head_teacher()
    tab = teacher.open_tab("/trips/{plan_trip(teacher, 1)}")
    expect tab.is_visible("No request is proposed for this trip.")
    tab.click("Record the trip")
    tab.click("Yes, record it")
    expect tab.is_visible("The trip was recorded.")
    expect tab.is_visible("No request was handed in on this trip.")
  })
}

// ## The teacher's answers

fn answer(tab: BrowserTab, request: Str, is_handed_in: Bool) {
  tab.click(in_row(request, if is_handed_in { "Handed in" } else { "Not handed in" }))
}

test "a request that was left behind isn't delivered after a look at another screen"
    with test_tabs {
  play(() => {
    Scene { teacher, rosa, trip, inti, .. } = set_up()
    wait(72h)
    tab = teacher.open_tab("/trips/{trip}")
    answer(tab, "Killa · Transfer to another school", true)
    answer(tab, "Inti · Other paperwork", false)
    for link in ["Inti", "Trips", "Tuesday, March 2, 2027"] { tab.click(link) }
    try_to_record(tab)
    expect outlook_of(rosa, inti) is not :delivered(_)
  })
}

test "a paper that's renewed after a trip doesn't get its request delivered on it" with test_tabs {
  play(() => {
    Scene { teacher, rosa, trip, inti, .. } = set_up()
    set_papers(teacher, inti, [paper("Photo", 1, 1)])
    wait(72h)
    set_papers(teacher, inti, [paper("Photo", 1, 31)])
    tab = teacher.open_tab("/trips/{trip}")
    answer(tab, "Killa · Transfer to another school", true)
    try_to_record(tab)
    expect outlook_of(rosa, inti) is not :delivered(_)
  })
}

type Detour = reload | back | links | other_papers | second_thoughts
type Errand = answer(Pick, is_handed_in: Bool) | detour(Detour) | list_late | record
type Pick = Int where 0 <= it <= 2

test "whatever the teacher does on the way, a trip is recorded just as they answered" (
  errands: [Errand; 6],
  is_trip_day: Bool,
) with test_tabs {
  set_time_limit(5m)
  play(() => {
    Scene { teacher, rosa, trip, killa, inti, .. } = set_up()
    family_id = copy teacher.send(Server.families.list())[0].id
    ids = [killa, inti, ask(teacher, family_id, "Sisa", :other)]
    labels = [
      "Killa · Transfer to another school",
      "Inti · Other paperwork",
      "Sisa · Other paperwork",
    ]
    wait(if is_trip_day { 24h } else { 72h })
    tab = teacher.open_tab("/trips/{trip}")

    // This has a place for each request that's on the trip.
    var answers: List<Bool?> = [none, none]
    for errand in errands {
      match errand {
        :answer(pick, is_handed_in) => if pick < answers.size {
          answer(tab, labels[pick], is_handed_in)
          answers[pick] = is_handed_in
        }
        :list_late => if answers.size == 2 {
          set_papers(teacher, ids[2], [paper("Photo", 1)])
          if is_trip_day { answers.push(none) }
          wait(5s)
        }
        :detour(detour) => take_detour(tab, detour)
        :record => try_to_record(tab)
      }

      if not tab.is_visible("Record the trip") { break }
    }

    // Once every request has its answer, the trip has to be recorded.
    if tab.is_visible("Record the trip") {
      for i, given in copy answers {
        answers[i] = given else false
        answer(tab, labels[i], given else false)
      }

      for _ in 0..2 {  // The first press may only point out a change.
        if tab.is_visible("Record the trip") { try_to_record(tab) }
      }
    }

    expect teacher.send(Server.trips.one(trip)).trip.is_made
    for i, given in answers { expect given == (outlook_of(rosa, ids[i]) is :delivered(_)) }
    for id in ids[answers.size..] { expect outlook_of(rosa, id) is not :delivered(_) }
  })
}

fn take_detour(tab: BrowserTab, detour: Detour) {
  match detour {
    :reload => tab.reload()
    :back => {
      tab.click("Inti")
      tab.back()
    }
    :links => for link in ["Trips", "Tuesday, March 2, 2027"] { tab.click(link) }
    :other_papers => {
      for target in ["Inti", "Change the papers"] { tab.click(target) }
      tab.type("Paper", "{tab.value("Paper")} again")
      tab.click("Save the papers")
      tab.back()
    }
    :second_thoughts => {
      tab.click("Record the trip")
      if tab.is_visible("Yes, record it") { tab.click("Cancel") }
    }
  }
}

// ## Telling requests apart

// Each is a family's id and what it asks for. They're asked for on the 1st and were to go on the
// 5th, and it's then the 6th. Returns that trip's page, and the requests' ids.
fn back_with(asked: [(Text, Details)]) -> (BrowserTab, List<Text>) {
  teacher = head_teacher()
  trip = plan_trip(teacher, 5)
  ids = asked.map(((family_id, details)) => teacher.send(Server.requests.ask(family_id, details)))
  for id in ids { set_papers(teacher, id, [paper("Photo", 1)]) }
  wait(5 * 24h)
  (head_teacher().open_tab("/trips/{trip}"), ids)
}

fn answer_nth(tab: BrowserTab, place: Int, is_handed_in: Bool) {
  tab.click(css("fieldset:nth-of-type({place + 1}) input[value='{is_handed_in}']"))
}

test "two requests for one child and kind can be told apart when a trip is recorded"
    with test_tabs {
  play(() => {
    (quispe, mamani) = (add_family(head_teacher(), "Quispe"), add_family(head_teacher(), "Mamani"))
    killa = Details { child: "Killa", kind: :other }
    (tab, ids) = back_with([
      (quispe, Details { ..killa, reason: "Scholarship" }),
      (quispe, Details { ..killa, reason: "Change of surname" }),
      (mamani, killa),
    ])
    by_quispe = "Quispe family · asked on March 1, 2027"
    by_mamani = "Mamani family · asked on March 1, 2027"
    expect tab.texts(css("fieldset legend, fieldset small, fieldset p")) == [
      "Killa · Other paperwork", by_quispe, "Scholarship",
      "Killa · Other paperwork", by_quispe, "Change of surname",
      "Killa · Other paperwork", by_mamani,
    ]

    for place in 0..3 { answer_nth(tab, place, place == 0) }
    try_to_record(tab)
    expect ids.map(id => outlook_of(head_teacher(), id) is :delivered(_)) == [true, false, false]
    expect tab.texts(css("#overlooked a, #overlooked small, #overlooked li p")) == [
      "Killa", "Other paperwork", by_quispe, "Change of surname",
      "Killa", "Other paperwork", by_mamani,
    ]

    for place in 1..3 {
      tab.click(css("#overlooked li:nth-child({place}) a"))
      expect tab.address() == "/requests/{ids[place]}"
      tab.back()
    }
  })
}

type Difference = child | kind | family | day | reason

test "requests that differ in any one way read differently wherever they can be marked as delivered"
    with test_tabs {
  play(() => {
    teacher = head_teacher()
    (quispe, mamani) = (add_family(teacher, "Quispe"), add_family(teacher, "Mamani"))
    first = Details { child: "Killa", kind: :other, reason: "{"For a school. ".repeat(30)}1" }
    difference = each(Difference.child, :kind, :family, :day, :reason)
    second = match difference {
      :child => Details { ..first, child: "Killa Sisa" }
      :kind => Details { ..first, kind: :transfer }
      :reason => Details { ..first, reason: first.reason.replace("1", "2") }
      :family | :day => first
    }

    set_papers(teacher, teacher.send(Server.requests.ask(quispe, first)), [paper("Photo", 1)])
    if difference is :day { wait(24h) }
    (tab, _) = back_with([(if difference is :family { mamani } else { quispe }, second)])
    if each(true, false) { tab.click("Español") }
    expect Set.of(tab.texts(css("fieldset"))).size == 2

    leave_all_behind(tab)
    expect Set.of(tab.texts(css("#overlooked li"))).size == 2
  })
}

fn leave_all_behind(tab: BrowserTab) {
  for place in 0..tab.count(css("fieldset")) { answer_nth(tab, place, false) }
  for target in ["form.card > button", "dialog button.primary"] { tab.click(css(target)) }
}

test "nothing is cut off where the teacher says what was handed in, however long it is"
    with test_tabs {
  set_time_limit(2m)
  play(() => {
    has_spaces = each(true, false)
    (family, reason) = (longest(60, has_spaces), longest(500, has_spaces))
    details = Details { child: longest(80, has_spaces), kind: :enrollment_certificate, reason }
    (tab, _) = back_with([(add_family(head_teacher(), family), details)])
    tab.resize(phone_width, 800)
    if each(true, false) { tab.click("Español") }
    for place in ["fieldset", "#overlooked li"] {
      expect [details.child, family, reason].all(text => tab.has_text(css(place), text))
      expect shows_in_full(tab, "main")
      if place == "fieldset" { leave_all_behind(tab) }
    }
  })
}

// ## Requests that the office sends back

// Killa's photo never expires. Her request was handed in on the 2nd, and it's now the 3rd.
fn after_handing_in() -> Scene {
  scene = set_up()
  Scene { teacher, trip, killa, inti, .. } = scene
  set_papers(teacher, killa, [paper("Photo", 1)])
  delete(teacher, inti)
  wait(24h)
  record_trip(teacher, trip, [killa])
  wait(24h)
  scene
}

fn reopen_by_page(teacher: TestClient, id: Str, reason: Str) {
  tab = teacher.open_tab("/requests/{id}")
  for target in ["Reopen", reason, "Reopen it"] { tab.click(target) }
  tab.close()
}

fn listed_on(teacher: TestClient, trip: Str) -> List<Text> {
  texts_at(teacher, "/trips/{trip}", "#packing h2, .request-card hgroup > *, .request-card .badge")
}

const listed_as_sent_back: List<Text> = [
  "Handed in: 1 request",
  "Killa",
  "Transfer to another school",
  "Sent back",
]

test "a request that the office sent back isn't closed again on the same trip" with test_tabs {
  play(() => {
    Scene { teacher, rosa, trip, later_trip, killa, .. } = after_handing_in()
    reopen_by_page(teacher, killa, "The office sent it back")
    phone = rosa.open_tab("/requests/{killa}")
    expect phone.is_visible("Goes on Saturday, March 20, 2027")
    expect phone.texts(css(".history p")).last()
      == "The office sent it back after the trip of March 2, 2027, so it was reopened."

    tab = teacher.open_tab("/trips/{trip}")
    expect not tab.is_visible("No request was handed in on this trip.")
    expect not tab.is_visible(css("#overlooked"))
    expect listed_on(teacher, trip) == listed_as_sent_back
    expect teacher.send(Server.deliveries.add_overlooked(trip, seen_by(teacher, killa))) fails e
      and e.message.contains("can only go on a later trip")
    expect delete(teacher, killa) fails e and e.message.contains("stays on its trip's record")

    for open_tab in [phone, tab] { open_tab.close() }  // or they'd follow changes for 17 days
    wait(17 * 24h)
    back = head_teacher()
    record_trip(back, later_trip, [killa])
    expect back.open_tab("/requests/{killa}").is_visible("Delivered on Saturday, March 20, 2027")
    expect listed_on(back, trip) == listed_as_sent_back
    expect listed_on(back, later_trip) == listed_as_sent_back[..3]
    expect back.open_tab("/trips").texts(css("#made .badge")) == ["1 request", "1 request"]
  })
}

test "a trip keeps what was sent back as it was handed in, whatever becomes of the request"
    with test_tabs {
  play(() => {
    Scene { teacher, rosa, trip, killa, .. } = after_handing_in()
    reopen(teacher, killa, :sent_back)
    correct(teacher, killa, Details { child: "Killa Sisa", kind: :other })
    withdraw(rosa, killa)
    expect seen_by(teacher, killa).value.actions == [:reopen]
    kill()
    start([])
    expect listed_on(teacher, trip) == listed_as_sent_back
  })
}

test "a request that was marked by mistake leaves its trip, and is offered as overlooked"
    with test_tabs {
  play(() => {
    Scene { teacher, rosa, trip, killa, .. } = after_handing_in()
    reopen_by_page(teacher, killa, "It was marked as delivered by mistake")
    expect outlook_of(rosa, killa) == :proposed(march(20))
    tab = teacher.open_tab("/trips/{trip}")
    expect tab.is_visible("No request was handed in on this trip.")
    expect tab.texts(css("#overlooked strong")) == ["Killa"]
    expect seen_by(teacher, killa).value.actions.has(:delete)
  })
}

test "a delivered request isn't reopened without a reason, and a withdrawn one needs none"
    with test_tabs {
  play(() => {
    Scene { teacher, rosa, killa, .. } = after_handing_in()
    tab = teacher.open_tab("/requests/{killa}")
    for target in ["Reopen", "Reopen it"] { tab.click(target) }
    expect outlook_of(rosa, killa) == :delivered(march(2))

    for target in [
      "It was marked as delivered by mistake",
      "Reopen it",
      "Withdraw",
      "Withdraw it",
    ] {
      tab.click(target)
    }

    tab.click("Reopen")
    expect tab.count(css("dialog input")) == 0
    tab.click("Reopen it")
    expect outlook_of(rosa, killa) == :proposed(march(20))
  })
}
