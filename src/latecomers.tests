// Requests that were made, reopened or given other papers after a trip's day. The first three tests
// start from the scene in deliveries.tests.
import test_tabs { css, in_row }
import server/scenarios { TestClient, kill, start, wait }
import ../share/details { Details }
import ../share/latecomers { LateDays }
import ../share/outlook { Outlook }
import ./deliveries { Scene, set_up }
import ./folders
import ./main { play }
import ./trips
import ./village {
  add_family, ask, cancel_trip, change_paper, correct, file_paper, from_folder, goes_on_the_18th,
  head_teacher, headline_of, march, move_trip, outlook_of, paper, plan_trip, record_trip, reopen,
  seen_by, set_papers, texts_at, try_to_record, withdraw,
}

with scenarios

test "a request that got its papers after a trip's day isn't said to have gone on it"
    with test_tabs {
  play(() => {
    Scene { teacher, rosa, trip, killa, inti, .. } = set_up()
    set_papers(teacher, killa, [])
    withdraw(rosa, inti)
    wait(72h)
    set_papers(teacher, killa, [paper("ID", 1, 10)])
    reopen(teacher, inti)
    expect rosa.open_tab("/").texts(css("article h3, .verdict strong"))
      == ["Killa", "Renew: ID", "Inti", "Goes on Saturday, March 20, 2027"]

    tab = teacher.open_tab("/trips/{trip}")
    expect tab.count(css("fieldset")) == 0
    try_to_record(tab)
    expect tab.texts(css("#overlooked strong")) == ["Killa", "Inti"]
    tab.click(in_row("Killa", "Mark as delivered"))
    expect outlook_of(rosa, killa) == :delivered(march(2))
  })
}

test "a request only stays on a past trip while its papers would have done for it" {
  play(() => {
    Scene { teacher, rosa, killa, inti, .. } = set_up()
    set_papers(teacher, inti, [])
    wait(24h)
    set_papers(teacher, inti, [paper("Photo", 1)])
    wait(48h)
    expect outlook_of(rosa, inti) == :unconfirmed(march(2))
    expect outlook_of(rosa, killa) == :unconfirmed(march(2))

    set_papers(teacher, killa, [paper("Foto", 1)])
    expect outlook_of(rosa, killa) == :unconfirmed(march(2))
    for ready in [3, 1] {
      set_papers(teacher, killa, [paper("Foto", ready)])
      expect outlook_of(rosa, killa) == :proposed(march(20))
    }
  })
}

test "a trip that's moved to a past day only takes the requests that had papers by then" {
  play(() => {
    Scene { teacher, rosa, trip, killa, inti, .. } = set_up()
    (last_day, expected) =
      each((3, Outlook.unconfirmed(march(3))), (2, Outlook.proposed(march(20))))
    set_papers(teacher, killa, [paper("Health card", 1, last_day)])
    wait(72h)
    set_papers(teacher, killa, [paper("Photo", 1)])
    set_papers(teacher, inti, [paper("Photo", 3)])
    _ = move_trip(teacher, trip, 3, has_gone: true)
    expect outlook_of(rosa, killa) == expected
    expect outlook_of(rosa, inti) == :proposed(march(20))
  })
}

test "a correction doesn't move a request from one past trip to an earlier one" {
  play(() => {
    teacher = head_teacher()
    (earlier, _) = (plan_trip(teacher, 2), plan_trip(teacher, 5))
    sisa = ask(teacher, add_family(teacher, "Quispe"), "Sisa")
    set_papers(teacher, sisa, [paper("Photo", 4, 10)])
    wait(6 * 24h)
    set_papers(teacher, sisa, [paper("Photo", 1, 10)])
    expect outlook_of(teacher, sisa) == :unconfirmed(march(5))
    expect teacher.send(Server.trips.one(earlier)).requests.is_empty()
  })
}

data Renewal { teacher: TestClient, inti: Text, fifth: Text, twelfth: Text, eighteenth: Text }

// Inti's ID is valid from the 1st to `last_day`, and on `renewed_on` it's made to last all month.
// It's then the 15th, and the trips of the 5th and the 12th are still unrecorded.
fn after_renewing(last_day: Int = 8, renewed_on: Int = 15, is_in_folder: Bool = false) -> Renewal {
  first = head_teacher()
  quispe = add_family(first, "Quispe")
  (fifth, twelfth, eighteenth) = (plan_trip(first, 5), plan_trip(first, 12), plan_trip(first, 18))
  inti = ask(first, quispe, "Inti")
  filed_id = if is_in_folder { file_paper(first, quispe, "ID", [(1, last_day)]) } else { none }
  listed = if filed_id is some(id) { from_folder(id) } else { paper("ID", 1, last_day) }
  set_papers(first, inti, [listed])

  wait((renewed_on - 1) * 24h)
  if filed_id is some(id) {
    change_paper(head_teacher(), quispe, id, "ID", [(1, last_day), (last_day + 1, 31)])
  } else {
    set_papers(head_teacher(), inti, [paper("ID", 1, 31)])
  }

  wait((15 - renewed_on) * 24h)
  teacher = head_teacher()
  expect outlook_of(teacher, inti) == :unconfirmed(march(5))
  Renewal { teacher, inti, fifth, twelfth, eighteenth }
}

test "a renewed request doesn't wait on a later past trip that its old papers had missed"
    with test_tabs {
  play(() => {
    Renewal { teacher, inti, fifth, twelfth, eighteenth } =
      after_renewing(is_in_folder: each(false, true))
    if each(true, false) { record_trip(teacher, fifth) } else { cancel_trip(teacher, fifth) }

    kill()
    start([])
    tab = teacher.open_tab("/requests/{inti}")
    expect tab.texts(css(".verdict strong")) == ["Goes on Thursday, March 18, 2027"]
    tab.click("Change the papers")
    expect tab.texts(css("#preview strong")) == ["Goes on Thursday, March 18, 2027"]
    tab.visit("/trips/{eighteenth}")
    expect tab.texts(css("#packing h3")) == ["Inti"]

    tab.visit("/trips/{twelfth}")
    expect tab.count(css("fieldset")) == 0
    try_to_record(tab)
    expect tab.texts(css("#overlooked strong")) == ["Inti"]
    tab.click("Mark as delivered")
    expect outlook_of(teacher, inti) == :delivered(march(12))
  })
}

test "a renewed request only follows its trip to a later past day that its old papers did for" {
  play(() => {
    Renewal { teacher, inti, fifth, .. } = after_renewing()
    (day, expected) = each(
      (7, Outlook.unconfirmed(march(7))),
      (8, Outlook.unconfirmed(march(8))),
      (9, Outlook.proposed(march(18))),
      (10, Outlook.proposed(march(18))),
      (14, Outlook.proposed(march(18))),
    )
    _ = move_trip(teacher, fifth, day, has_gone: true)
    expect outlook_of(teacher, inti) == expected
  })
}

test "a later past trip doesn't get a renewed request by being moved" {
  play(() => {
    Renewal { teacher, inti, fifth, twelfth, .. } = after_renewing()
    _ = move_trip(teacher, twelfth, 11, has_gone: true)
    record_trip(teacher, fifth)
    expect outlook_of(teacher, inti) == :proposed(march(18))
  })
}

test "a renewed request still waits on a later past trip if it had valid papers that day" {
  play(() => {
    (last_day, renewed_on) = each((8, 12), (14, 15))
    Renewal { teacher, inti, fifth, .. } = after_renewing(last_day, renewed_on)
    record_trip(teacher, fifth)
    expect outlook_of(teacher, inti) == :unconfirmed(march(12))
  })
}

fn overlooked_on(teacher: TestClient, trip: Str) -> List<Text> {
  texts_at(teacher, "/trips/{trip}", "#overlooked strong")
}

fn questions_on(teacher: TestClient, trip: Str) -> List<Text> {
  texts_at(teacher, "/trips/{trip}", "fieldset legend")
}

const was_to_go_on_the_5th = "Was to go on Friday, March 5, 2027"

test "a renewed request that's withdrawn and reopened is a latecomer to every past trip"
    with test_tabs {
  play(() => {
    Renewal { teacher, inti, fifth, twelfth, .. } = after_renewing()
    withdraw(teacher, inti)
    reopen(teacher, inti)
    expect headline_of(teacher, inti) == goes_on_the_18th
    expect seen_by(teacher, inti).value.late_days
      == LateDays { before: march(15), others: march(9).through(march(14)) }

    for trip in [fifth, twelfth] { expect questions_on(teacher, trip).is_empty() }
    for trip in [fifth, twelfth] { record_trip(teacher, trip) }
    for trip in [fifth, twelfth] { expect overlooked_on(teacher, trip) == ["Inti"] }
  })
}

test "a renewed request keeps its late days through a correction and a move to the folder"
    with test_tabs {
  play(() => {
    Renewal { teacher, inti, fifth, .. } = after_renewing()
    correct(teacher, inti, Details { child: "Killa", kind: :study_certificate })
    expect headline_of(teacher, inti) == was_to_go_on_the_5th
    _ = teacher.send(Server.folders.take_in(seen_by(teacher, inti), 0))
    expect headline_of(teacher, inti) == was_to_go_on_the_5th
    record_trip(teacher, fifth)
    expect headline_of(teacher, inti) == goes_on_the_18th
  })
}

test "a renewal takes a request off its past trip if it overwrites the dates, and not if it adds some"
    with test_tabs {
  play(() => {
    teacher = head_teacher()
    (quispe, fifth, _) =
      (add_family(teacher, "Quispe"), plan_trip(teacher, 5), plan_trip(teacher, 18))
    (inti, killa) = (ask(teacher, quispe, "Inti"), ask(teacher, quispe, "Killa"))
    id = file_paper(teacher, quispe, "ID", [(1, 6)])
    set_papers(teacher, inti, [paper("ID", 1, 6)])
    set_papers(teacher, killa, [from_folder(id)])

    wait(7 * 24h)
    set_papers(teacher, inti, [paper("ID", 7, 31)])
    change_paper(teacher, quispe, id, "ID", [(1, 6), (7, 31)])
    expect headline_of(teacher, inti) == goes_on_the_18th
    expect headline_of(teacher, killa) == was_to_go_on_the_5th
    expect questions_on(teacher, fifth) == ["Killa · Transfer to another school"]
    record_trip(teacher, fifth, [killa])
    expect overlooked_on(teacher, fifth).is_empty()
  })
}
