// The families' folders. Most of these start from the ticket's scene.
import test_tabs { BrowserTab, css, in_row }
import server/scenarios { TestClient, anonymous, wait }
import ./account { joined }
import ./families
import ./main { play }
import ./requests
import ./village {
  add_family, ask, file_paper, filed, folder_paper, from_folder, head_teacher, march, outlook_of,
  paper, plan_trip, seen_by, set_papers, with_parent,
}

with scenarios

data Scene {
  teacher: TestClient,
  rosa: TestClient,
  quispe: Text,
  mothers_id: Text,
  certificate: Text,
  transfer: Text,
  trips: List<Text>,  // on the 5th, the 18th and the 30th
}

fn set_up() -> Scene {
  teacher = head_teacher()
  trips: List<Text> = [5, 18, 30].map(day => plan_trip(teacher, day))
  quispe = with_parent(teacher, "Quispe", "rosa")
  mothers_id = file_paper(teacher, quispe.id, "Mother's ID", [(1, 12)])
  certificate = ask(teacher, quispe.id, "Killa", :study_certificate)
  transfer = ask(teacher, quispe.id, "Killa", :transfer)
  set_papers(teacher, certificate, [from_folder(mothers_id)])
  set_papers(teacher, transfer, [from_folder(mothers_id), paper("Letter", 8, 28)])
  Scene {
    teacher,
    rosa: quispe.parent,
    quispe: quispe.id,
    mothers_id,
    certificate,
    transfer,
    trips,
  }
}

// What a request's own page says first.
fn reading(reader: TestClient, id: Str) -> Text {
  tab = reader.open_tab("/requests/{id}")
  headline = tab.texts(css(".verdict strong")).join("")
  tab.close()
  headline
}

const goes_on_the_5th = "Goes on Friday, March 5, 2027"

test "requests that share a folder paper each go by it" with test_tabs {
  play(() => {
    Scene { rosa, certificate, transfer, .. } = set_up()
    expect reading(rosa, certificate) == goes_on_the_5th
    expect reading(rosa, transfer) == "Renew: Mother's ID"
  })
}

test "a folder paper isn't listed twice, or on another family's request" {
  play(() => {
    Scene { teacher, mothers_id, transfer, .. } = set_up()
    mamani = add_family(teacher, "Mamani")
    _ = file_paper(teacher, mamani, "Mother's ID", [(1, 12)])
    amaru = ask(teacher, mamani, "Amaru")
    before = teacher.send(Server.requests.list())
    expect set_papers(teacher, transfer, [from_folder(mothers_id), from_folder(mothers_id)]) fails e
      and e.message == "The same paper is on the list twice."
    expect set_papers(teacher, amaru, [from_folder(mothers_id)]) fails e
      and e.message == "That paper isn't in the family's folder."
    expect teacher.send(Server.requests.list()) == before
  })
}

test "a folder paper isn't removed while any request lists it, even a closed one" {
  play(() => {
    Scene { teacher, quispe, mothers_id, certificate, transfer, .. } = set_up()
    removing =
      Server.folders.remove(quispe, mothers_id, Seen.of(filed(teacher, quispe, mothers_id)))
    set_papers(teacher, certificate, [])
    expect teacher.send(removing) fails e and e.message.contains("while a request lists it")
    teacher.send(Server.requests.withdraw(seen_by(teacher, transfer)))
    expect teacher.send(removing) fails e and e.message.contains("while a request lists it")
    teacher.send(Server.requests.delete(seen_by(teacher, transfer)))
    teacher.send(removing)
  })
}

test "names differ within a folder, though another family may use one" {
  play(() => {
    Scene { teacher, quispe, .. } = set_up()
    before = teacher.send(Server.folders.of(quispe))
    name: Text = each(" MOTHER'S ID ", "Mother's  I\u{ad}D")
    expect file_paper(teacher, quispe, name, [(1, none)]) fails e
      and e.message == "The family's folder already has a paper with that name."
    _ = file_paper(teacher, add_family(teacher, "Mamani"), name, [(1, none)])
    expect teacher.send(Server.folders.of(quispe)) == before
    _ = file_paper(teacher, quispe, "Móther's ID", [(1, none)])
  })
}

test "a folder paper that makes no sense is refused" {
  play(() => {
    Scene { teacher, quispe, .. } = set_up()
    before = teacher.send(Server.folders.of(quispe))
    twice = folder_paper("Card", [(1, 2)]).versions
    (paper, refusal) = each(
      (folder_paper("Card", [(1, 12), (14, 13)]), "A paper can't expire before it's ready."),
      (folder_paper("Card", []), "A paper needs at least one version."),
      (
        FolderPaper { name: "Card", versions: twice + twice },
        "The same version is on the list twice.",
      ),
      (folder_paper("\u{ad}", [(1, 12)]), "Name the paper, in up to 80 characters."),
    )
    expect teacher.send(Server.folders.add(quispe, paper)) fails e and e.message == refusal
    expect teacher.send(Server.folders.of(quispe)) == before
    expect file_paper(teacher, "unknown", "Card", [(1, 2)]) fails e and e.kind is :not_found
  })
}

test "parents read their own folder, and nobody but a teacher changes it" {
  play(() => {
    Scene { teacher, rosa, quispe, mothers_id, transfer, .. } = set_up()
    mamani = with_parent(teacher, "Mamani", "juan")
    _ = ask(teacher, mamani.id, "Amaru")
    before = rosa.send(Server.folders.of(quispe))
    expect before.folder.values() == [folder_paper("Mother's ID", [(1, 12)])]
    expect teacher.send(Server.folders.of(quispe)) == FamilyFile { ..before, may_change: true }

    for family_id in [quispe, add_family(teacher, "Condori"), "unknown"] {
      expect mamani.parent.send(Server.folders.of(family_id)) fails e
        and e.message == "That family isn't on the school's list."
    }

    expect rosa.send(Server.folders.for_request(transfer)) == before.folder
    expect mamani.parent.send(Server.folders.for_request(transfer)) fails e and e.kind is :not_found
    expect joined("mal").send(Server.folders.of(quispe)) fails e and e.kind is :forbidden
    expect anonymous().send(Server.folders.of(quispe)) fails e and e.kind is :signed_out

    saved = filed(rosa, quispe, mothers_id)
    expect file_paper(rosa, quispe, "Card", [(1, 2)]) fails e and e.kind is :forbidden
    expect rosa.send(Server.folders.remove(quispe, mothers_id, Seen.of(saved))) fails e
      and e.kind is :forbidden
    expect rosa.send(Server.folders.of(quispe)) == before
  })
}

test "a family that has only a folder paper isn't removed until that is" {
  play(() => {
    teacher = head_teacher()
    condori = add_family(teacher, "Condori")
    id = file_paper(teacher, condori, "Card", [(1, 12)])
    removing = Server.families.remove(Seen.of(teacher.send(Server.families.list())[0]))
    expect teacher.send(removing) fails e
      and e.message == "A family that has papers in its folder can't be removed."

    out_of_date = Seen.of(folder_paper("Card", [(1, 11)]))
    expect teacher.send(Server.folders.remove(condori, id, out_of_date)) fails e
      and e.code == "changed_elsewhere"
    teacher.send(Server.folders.remove(condori, id, Seen.of(filed(teacher, condori, id))))
    teacher.send(removing)
  })
}

// ## Through the page

// Either date may be left as it is.
fn fill(tab: BrowserTab, version: Int, ready: Int?, expires: Int? = none) {
  for i, typed in [ready, expires] {
    day = typed else continue
    field = css("[aria-label='Version {version}'] > div:nth-of-type({i + 1}) input")
    tab.type(field, "{village.march(day)}")
  }
}

fn folder_on(tab: BrowserTab) -> List<Text> {
  tab.texts(css("#folder h3, #folder .paper-label small"))
}

test "a family's card leads to its folder and requests, which its parents can only read"
    with test_tabs {
  play(() => {
    Scene { teacher, rosa, .. } = set_up()
    _ = ask(teacher, add_family(teacher, "Mamani"), "Amaru")
    tab = teacher.open_tab("/families")
    tab.click(in_row("Quispe", "Folder and requests"))
    expect tab.texts(css("#requests li div > *")) == [
      "Killa",
      "Transfer to another school",
      "Renew: Mother's ID",
      "Killa",
      "Certificate of studies",
      goes_on_the_5th,
    ]

    tab.click("Add a paper")
    tab.type("Paper", "mother's id")
    expect not tab.is_visible("Remove version 1")
    tab.click("Another version")
    fill(tab, 1, 2, 3)
    fill(tab, 2, 14, 13)
    tab.click("Add the paper")
    expect tab.attribute("Paper", "aria-invalid") == "true"
    tab.type("Paper", "Health card")
    tab.click("Add the paper")
    expect tab.has_text(css("[aria-label='Version 2']"), "A paper can't expire before it's ready.")
    fill(tab, 2, none, 15)
    tab.click("Add the paper")

    phone = rosa.open_tab("/")
    phone.click("Your folder")
    expect folder_on(phone) == [
      "Health card",
      "Valid from Mar 2, 2027 to Mar 3, 2027",
      "Valid from Mar 14, 2027 to Mar 15, 2027",
      "Mother's ID",
      "Valid from Mar 1, 2027 to Mar 12, 2027",
    ]
    expect phone.count(css("main button")) == 0

    for name in ["Health card", "Mother's ID"] {
      tab.click("Remove {name}")
      tab.click("Remove it")
    }

    expect tab.texts(css("#folder h3")) == ["Mother's ID"]
    expect tab.screen().contains("A paper can't be removed while a request lists it")
  })
}

test "a list mixes folder papers, each offered once, with papers of its own" with test_tabs {
  play(() => {
    Scene { teacher, rosa, quispe, .. } = set_up()
    _ = file_paper(teacher, add_family(teacher, "Mamani"), "Father's ID", [(1, none)])
    id = ask(teacher, quispe, "Inti")
    tab = teacher.open_tab("/requests/{id}")
    tab.click("List the papers")
    offers = css("[aria-label=\"From the family's folder\"] button")
    expect tab.texts(offers) == ["Mother's ID"]
    tab.click("Mother's ID, from the folder")
    expect tab.count(offers) == 0 and tab.texts(css("#preview strong")) == [goes_on_the_5th]

    tab.click("Report card")
    tab.type("Ready on", "2027-03-06")
    wait(2s)
    tab.reload()
    expect tab.texts(css("#preview strong")) == ["Renew: Mother's ID"]
    tab.click("Save the papers")
    expect rosa.open_tab("/requests/{id}").texts(css(".paper-label strong, .paper-label .badge"))
      == ["Mother's ID", "Folder", "Report card"]
  })
}

test "a half-typed list says so if one of its papers has left the folder" with test_tabs {
  play(() => {
    Scene { teacher, quispe, certificate, .. } = set_up()
    card = file_paper(teacher, quispe, "Card", [(1, none)])
    tab = teacher.open_tab("/requests/{certificate}")
    for target in ["Change the papers", "Card, from the folder"] { tab.click(target) }
    teacher.send(Server.folders.remove(quispe, card, Seen.of(filed(teacher, quispe, card))))
    wait(5s)
    expect tab.is_visible("This paper is no longer in the family's folder.")
    tab.click("Save the papers")
    expect seen_by(teacher, certificate).value.papers.size == 1
    for target in ["Remove paper 2", "Save the papers"] { tab.click(target) }
    expect not tab.is_visible("Save the papers")
  })
}

fn packing_list(teacher: TestClient, trip: Str) -> List<Text> {
  tab = teacher.open_tab("/trips/{trip}")
  listed = tab.texts(css("#packing h2, #packing li strong, #packing li small"))
  tab.close()
  listed
}

test "a folder paper counts once on a trip, and papers that only share its name count apart"
    with test_tabs {
  play(() => {
    Scene { teacher, quispe, mothers_id, trips, .. } = set_up()
    mamani = add_family(teacher, "Mamani")
    namesake = file_paper(teacher, mamani, "Mother's ID", [(6, 9), (2, 5), (1, 30)])
    set_papers(teacher, ask(teacher, quispe, "Inti"), [
      from_folder(mothers_id),
      paper("Mother's ID", 3),
    ])
    set_papers(teacher, ask(teacher, mamani, "Amaru"), [from_folder(namesake)])
    expect packing_list(teacher, trips[0]) == [
      "To carry: 3 requests and 3 papers",
      "Mother's ID",
      "Valid from Mar 1, 2027 to Mar 12, 2027",
      "Mother's ID",
      "Valid from Mar 1, 2027 to Mar 12, 2027",
      "Mother's ID",
      "Valid from Mar 3, 2027, and doesn't expire",
      "Mother's ID",
      "Valid from Mar 2, 2027 to Mar 5, 2027",
    ]
  })
}
