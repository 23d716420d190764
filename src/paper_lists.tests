// Listing a request's papers, through the page.
import test_tabs { BrowserTab, css }
import server/scenarios { wait }
import ../share/details { Details, Kind }
import ./account { sign_in_by_form }
import ./main { play }
import ./people { invited }
import ./requests
import ./village {
  add_family, ask, correct, head_teacher, march, outlook_of, paper, plan_trip, seen_by, set_papers,
  with_parent,
}

with scenarios, test_tabs

// The fields of a row are its name, its ready date and its expiry date.
fn fill(tab: BrowserTab, row: Int, field: Int, text: Str) {
  tab.type(css("[aria-label='Paper {row}'] > :nth-child({field}) input"), text)
}

test "the teacher sees the trip while typing, and the family only once it's saved" {
  play(() => {
    teacher = head_teacher()
    quispe = with_parent(teacher, "Quispe", "rosa")
    (id, _, _) = (ask(teacher, quispe.id, "Killa"), plan_trip(teacher, 10), plan_trip(teacher, 20))
    tab = teacher.open_tab("/requests/{id}")
    tab.click("List the papers")
    tab.click("Report card")
    expect tab.texts(css("#preview strong")) == ["Waiting for: Report card"]
    fill(tab, 1, 2, "2027-03-02")
    expect tab.texts(css("#preview strong")) == ["Goes on Wednesday, March 10, 2027"]
    tab.click("Another paper")
    fill(tab, 2, 1, "Health card")
    fill(tab, 2, 2, "2027-03-11")
    fill(tab, 2, 3, "2027-03-20")
    expect outlook_of(quispe.parent, id) == :unlisted
    tab.click("Save the papers")

    phone = quispe.parent.open_tab("/requests/{id}")
    expect phone.texts(css(".verdict strong")) == ["Goes on Saturday, March 20, 2027"]
    expect phone.texts(css(".paper-label small"))
      == ["Valid from Mar 2, 2027, and doesn't expire", "Valid from Mar 11, 2027 to Mar 20, 2027"]
    expect not phone.is_visible("Change the papers")
  })
}

test "after a trip's day, the teacher sees while typing what the family is then told" {
  play(() => {
    teacher = head_teacher()
    id = ask(teacher, add_family(teacher, "Quispe"), "Killa")
    for day in [2, 20] { _ = plan_trip(teacher, day) }
    (saved, typed, expected) = each(
      (1, 2, "Was to go on Tuesday, March 2, 2027"),
      (1, 3, "Goes on Saturday, March 20, 2027"),
      (3, 1, "Goes on Saturday, March 20, 2027"),
    )
    set_papers(teacher, id, [paper("Photo", saved)])
    wait(72h)
    tab = teacher.open_tab("/requests/{id}")
    tab.click("Change the papers")
    fill(tab, 1, 2, "{march(typed)}")
    expect tab.texts(css("#preview strong")) == [expected]
    tab.click("Save the papers")
    expect tab.texts(css(".verdict strong")) == [expected]
  })
}

test "renewing the paper that was named gets the request its trip" {
  play(() => {
    teacher = head_teacher()
    (id, _) = (ask(teacher, add_family(teacher, "Quispe"), "Killa"), plan_trip(teacher, 20))
    set_papers(teacher, id, [
      paper("Photo", 12), paper("Health card", 5, 15), paper("Letter", none),
    ])
    tab = teacher.open_tab("/requests/{id}")
    expect tab.is_visible("Renew: Health card")
    tab.click("Change the papers")
    tab.click("Remove paper 3")
    fill(tab, 2, 3, "2027-03-04")
    tab.click("Save the papers")
    expect tab.has_text(css("[aria-label='Paper 2']"), "A paper can't expire before it's ready.")
    fill(tab, 2, 3, "2027-06-30")
    tab.click("Save the papers")
    expect tab.texts(css(".verdict strong")) == ["Goes on Saturday, March 20, 2027"]
  })
}

test "a list of papers that's half typed outlasts a reload, or a look at the trips" {
  play(() => {
    teacher = head_teacher()
    id = ask(teacher, add_family(teacher, "Quispe"), "Killa")
    tab = teacher.open_tab("/requests/{id}")
    for button in ["List the papers", "Report card", "Birth certificate"] { tab.click(button) }
    fill(tab, 2, 2, "2027-03-05")
    wait(2s)
    if each(true, false) {
      tab.reload()
    } else {
      tab.click("Trips")
      tab.back()
    }

    expect tab.is_visible("Save the papers")
    tab.click("Save the papers")
    expect seen_by(teacher, id).value.papers.map(it => (Text(it.name), it.versions[0].ready_on))
      == [("Report card", none), ("Birth certificate", some(march(5)))]
  })
}

test "a half-typed list outlasts a sign-out, and no other account on the device is shown it" {
  play(() => {
    teacher = head_teacher()
    id = ask(teacher, with_parent(teacher, "Quispe", "rosa").id, "Killa")
    _ = invited("ann", :teacher)
    tab = teacher.open_tab("/requests/{id}")
    for button in ["List the papers", "Another paper"] { tab.click(button) }
    fill(tab, 1, 1, "Custody order")
    wait(2s)

    for name in [each("ann", "rosa"), "admin"] {
      for target in ["Your account", "Sign out"] { tab.click(target) }
      sign_in_by_form(tab, name, "a-password")
      expect not tab.screen().contains("Custody order")
      tab.visit("/requests/{id}")
      if name == "admin" {
        expect tab.value("Paper") == "Custody order"
      } else {
        expect tab.is_visible("No papers are listed.")
          and not tab.screen().contains("Custody order")
      }
    }
  })
}

test "a half-typed list isn't shown to another account that signs in once the session has ended" {
  play(() => {
    teacher = head_teacher()
    id = ask(teacher, with_parent(teacher, "Quispe", "rosa").id, "Killa")
    (ann, ann_id) = invited("ann", :teacher)
    tab = ann.open_tab("/requests/{id}")
    for button in ["List the papers", "Another paper"] { tab.click(button) }
    fill(tab, 1, 1, "Custody order")
    wait(2s)
    teacher.send(Server.people.set_disabled(ann_id, true))
    wait(1m)

    sign_in_by_form(tab, each("admin", "rosa"), "a-password")
    expect not tab.is_visible("Save the papers") and not tab.screen().contains("Custody order")
    tab.visit("/requests/{id}")
    expect tab.is_visible("No papers are listed.") and not tab.screen().contains("Custody order")
  })
}

test "a list that's saved or canceled doesn't come back, and nor does another request's" {
  play(() => {
    teacher = head_teacher()
    quispe = add_family(teacher, "Quispe")
    (id, other) = (ask(teacher, quispe, "Killa"), ask(teacher, quispe, "Inti"))
    tab = teacher.open_tab("/requests/{id}")
    for button in ["List the papers", "Report card"] { tab.click(button) }
    wait(2s)
    tab.visit("/requests/{other}")
    expect not tab.screen().contains("Report card")

    tab.visit("/requests/{id}")
    tab.click(each("Cancel", "Save the papers"))
    wait(2s)
    tab.reload()
    expect not tab.is_visible("Save the papers")
  })
}

test "two devices that each change a different paper keep both changes" {
  play(() => {
    teacher = head_teacher()
    id = ask(teacher, add_family(teacher, "Quispe"), "Killa")
    set_papers(teacher, id, [paper("Photo", none), paper("Letter", none)])
    (laptop, phone) =
      (teacher.open_tab("/requests/{id}"), teacher.open_tab("/requests/{id}", browser: "phone"))
    for row, tab in [copy laptop, copy phone] {
      tab.click("Change the papers")
      fill(tab, row + 1, 2, "2027-03-0{row + 5}")
    }

    laptop.click("Save the papers")
    wait(3s)
    phone.click("Save the papers")  // The first press only points out the other's change.
    phone.click("Save the papers")
    expect seen_by(teacher, id).value.papers.map(it => it.versions[0].ready_on)
      == [some(march(5)), some(march(6))]
  })
}

test "the chart draws each paper's days, and marks it on each trip" {
  play(() => {
    teacher = head_teacher()
    id = ask(teacher, add_family(teacher, "Quispe"), "Killa")
    for day in [3, 10, 16, 30] { _ = plan_trip(teacher, day) }
    set_papers(teacher, id, [paper("Card", 5, 10), paper("Photo", 2)])
    tab = teacher.open_tab("/requests/{id}")

    // Three trips take 16 days, and a quarter more makes 20, so each day is 5% wide.
    expect tab.texts(css(".heads b")) == ["Mar 3", "Mar 10", "Mar 16"]
    expect tab.texts(css(".heads .chosen")) == ["Mar 10"]
    expect tab.attribute(css(".heads .chosen"), "style") == "left: 47.5%;"
    expect tab.attribute(css("[aria-label=Card] .bar"), "style") == "left: 20%; width: 30%;"
    expect tab.attribute(css("[aria-label=Photo] .bar"), "style") == "left: 5%; width: 95%;"
    expect [2, 3, 4].map(
      place => tab.name_of(css("[aria-label=Card] .trip:nth-child({place}) .mark"))
    ) == ["Not ready on Mar 3, 2027", "Valid on Mar 10, 2027", "Expired by Mar 16, 2027"]
  })
}

test "the chart reaches a trip that's far off, and has no bar for a paper with no date" {
  play(() => {
    teacher = head_teacher()
    id = ask(teacher, add_family(teacher, "Quispe"), "Killa")
    for day in [2, 3, 4, 30] { _ = plan_trip(teacher, day) }
    set_papers(teacher, id, [paper("Card", 5), paper("Photo", none)])
    tab = teacher.open_tab("/requests/{id}")
    expect tab.texts(css(".heads b")) == ["Mar 2", "Mar 3", "Mar 4", "Mar 30"]
    expect tab.count(css(".bar")) == 1 and tab.count(css(".chosen")) == 0
  })
}

test "the chart doesn't pick out a later trip for a request that was to go on a past one" {
  play(() => {
    teacher = head_teacher()
    id = ask(teacher, add_family(teacher, "Quispe"), "Killa")
    for day in [2, 10] { _ = plan_trip(teacher, day) }
    set_papers(teacher, id, [paper("Photo", 1)])
    wait(72h)
    tab = teacher.open_tab("/requests/{id}")
    expect tab.is_visible("Was to go on Tuesday, March 2, 2027")
    expect tab.texts(css(".heads b")) == ["Mar 10"]
    expect tab.count(css(".chosen")) == 0
  })
}

test "papers that were listed for a transfer aren't saved once it has become a certificate" {
  play(() => {
    teacher = head_teacher()
    quispe = with_parent(teacher, "Quispe", "rosa")
    (id, _) = (ask(quispe.parent, quispe.id, "Killa", :transfer), plan_trip(teacher, 10))
    tab = teacher.open_tab("/requests/{id}")
    tab.click("List the papers")
    tab.click("Letter of vacancy")
    fill(tab, 1, 2, "2027-03-02")
    tab.set_network(:late_request(5s))
    tab.click("Save the papers")
    correct(quispe.parent, id, Details { child: "Killa", kind: :study_certificate })
    wait(10s)
    expect outlook_of(quispe.parent, id) == :unlisted
  })
}

type Timing = while_typing | as_the_save_travels

test "papers are saved just when the teacher has had the chance to see what's asked" {
  play(() => {
    teacher = head_teacher()
    quispe = with_parent(teacher, "Quispe", "rosa")
    asked = Details { child: "Killa", kind: :transfer }
    id = quispe.parent.send(Server.requests.ask(quispe.id, asked))
    corrected = Details {
      child: each("Killa", "Inti"),
      kind: each(Kind.transfer, Kind.other),
      reason: each("", "For Cusco"),
    }

    tab = teacher.open_tab("/requests/{id}")
    tab.click("List the papers")
    tab.click("Letter of vacancy")
    match each(Timing.while_typing, Timing.as_the_save_travels) {
      :while_typing => {
        correct(quispe.parent, id, corrected)
        wait(5s)
        tab.click("Save the papers")
      }
      :as_the_save_travels => {
        tab.set_network(:late_request(5s))
        tab.click("Save the papers")
        correct(quispe.parent, id, corrected)
        tab.set_network(:ok)
      }
    }

    wait(10s)
    expect seen_by(teacher, id).value.papers.is_empty() == (corrected != asked)
    if corrected != asked { tab.click("Save the papers") }
    expect seen_by(teacher, id).value.papers.map(it => Text(it.name)) == ["Letter of vacancy"]
  })
}
