// The families' folders. Most of these start from the scene in quispes.tests.
import tasks
import test_tabs { BrowserTab, css, in_row }
import server/scenarios { TestClient, anonymous, kill, start, wait }
import ./account { joined }
import ./families
import ./main { play }
import ./quispes { Quispes, set_up }
import ./requests
import ./village {
  add_family, ask, cancel_trip, change_paper, delete, events_of, file_paper, filed, folder_paper,
  from_folder, goes_on_the_18th, goes_on_the_5th, head_teacher, headline_of, listing, march,
  move_trip, outlook_of, paper, plan_trip, record_trip, reopen, seen_by, set_papers, texts_at,
  with_parent, withdraw, withdrawing,
}

with scenarios

test "requests that share a folder paper each go by it" with test_tabs {
  play(() => {
    Quispes { rosa, certificate, transfer, .. } = set_up()
    expect headline_of(rosa, certificate) == goes_on_the_5th
    expect headline_of(rosa, transfer) == "Renew: Mother's ID"
  })
}

test "a folder paper isn't listed twice, or on another family's request" {
  play(() => {
    Quispes { teacher, mothers_id, transfer, .. } = set_up()
    mamani = add_family(teacher, "Mamani")
    _ = file_paper(teacher, mamani, "Mother's ID", [(1, 12)])
    amaru = ask(teacher, mamani, "Amaru")
    before = teacher.send(Server.requests.list())
    expect set_papers(teacher, transfer, [from_folder(mothers_id), from_folder(mothers_id)]) fails e
      and e.message == "The same paper is on the list twice."
    expect set_papers(teacher, amaru, [from_folder(mothers_id)]) fails e
      and e.message == "That paper isn't in the family's folder."
    expect teacher.send(Server.requests.list()) == before
  })
}

test "a folder paper isn't removed while any request lists it, even a closed one" {
  play(() => {
    Quispes { teacher, quispe, mothers_id, certificate, transfer, .. } = set_up()
    removing =
      Server.folders.remove(quispe, mothers_id, Seen.of(filed(teacher, quispe, mothers_id)))
    set_papers(teacher, certificate, [])
    expect teacher.send(removing) fails e and e.message.contains("while a request lists it")
    withdraw(teacher, transfer)
    expect teacher.send(removing) fails e and e.message.contains("while a request lists it")
    delete(teacher, transfer)
    teacher.send(removing)
  })
}

test "names differ within a folder, though another family may use one" {
  play(() => {
    Quispes { teacher, quispe, .. } = set_up()
    before = teacher.send(Server.folders.of(quispe))
    name: Text = each(" MOTHER'S ID ", "Mother's  I\u{ad}D")
    expect file_paper(teacher, quispe, name, [(1, none)]) fails e
      and e.message == "The family's folder already has a paper with that name."
    _ = file_paper(teacher, add_family(teacher, "Mamani"), name, [(1, none)])
    expect teacher.send(Server.folders.of(quispe)) == before
    other = file_paper(teacher, quispe, "Móther's ID", [(1, none)])
    expect change_paper(teacher, quispe, other, name, [(1, none)]) fails e and e.field == "name"
    change_paper(teacher, quispe, other, "MÓTHER'S ID", [(1, none)])
  })
}

test "a folder paper that makes no sense is refused" {
  play(() => {
    Quispes { teacher, quispe, mothers_id, .. } = set_up()
    before = teacher.send(Server.folders.of(quispe))
    twice = folder_paper("Card", [(1, 2)]).versions
    (paper, refusal) = each(
      (folder_paper("Card", [(1, 12), (14, 13)]), "A paper can't expire before it's ready."),
      (folder_paper("Card", []), "A paper needs at least one version."),
      (
        FolderPaper { name: "Card", versions: twice + twice },
        "The same version is on the list twice.",
      ),
      (folder_paper("\u{ad}", [(1, 12)]), "Name the paper, in up to 80 characters."),
    )
    expect teacher.send(Server.folders.add(quispe, paper)) fails e and e.message == refusal
    typed = Edit.of(filed(teacher, quispe, mothers_id), paper)
    expect teacher.send(Server.folders.change(quispe, mothers_id, typed)) fails e
      and e.message == refusal
    expect teacher.send(Server.folders.of(quispe)) == before
    expect file_paper(teacher, "unknown", "Card", [(1, 2)]) fails e and e.kind is :not_found
  })
}

test "parents read their own folder, and nobody but a teacher changes it" {
  play(() => {
    Quispes { teacher, rosa, quispe, mothers_id, transfer, .. } = set_up()
    mamani = with_parent(teacher, "Mamani", "juan")
    _ = ask(teacher, mamani.id, "Amaru")
    before = rosa.send(Server.folders.of(quispe))
    expect before.folder.values() == [folder_paper("Mother's ID", [(1, 12)])]
    expect teacher.send(Server.folders.of(quispe)) == FamilyFile { ..before, may_change: true }

    for family_id in [quispe, add_family(teacher, "Condori"), "unknown"] {
      expect mamani.parent.send(Server.folders.of(family_id)) fails e
        and e.message == "That family isn't on the school's list."
    }

    expect rosa.send(Server.folders.for_request(transfer)) == before.folder
    expect mamani.parent.send(Server.folders.for_request(transfer)) fails e and e.kind is :not_found
    expect joined("mal").send(Server.folders.of(quispe)) fails e and e.kind is :forbidden
    expect anonymous().send(Server.folders.of(quispe)) fails e and e.kind is :signed_out

    saved = filed(rosa, quispe, mothers_id)
    expect file_paper(rosa, quispe, "Card", [(1, 2)]) fails e and e.kind is :forbidden
    expect rosa.send(Server.folders.remove(quispe, mothers_id, Seen.of(saved))) fails e
      and e.kind is :forbidden
    expect change_paper(rosa, quispe, mothers_id, "Mother's ID", [(1, 30)]) fails e
      and e.kind is :forbidden
    expect rosa.send(Server.folders.of(quispe)) == before
  })
}

test "a family that has only a folder paper isn't removed until that is" {
  play(() => {
    teacher = head_teacher()
    condori = add_family(teacher, "Condori")
    id = file_paper(teacher, condori, "Card", [(1, 12)])
    removing = Server.families.remove(Seen.of(teacher.send(Server.families.list())[0]))
    expect teacher.send(removing) fails e
      and e.message == "A family that has papers in its folder can't be removed."

    out_of_date = Seen.of(folder_paper("Card", [(1, 11)]))
    expect teacher.send(Server.folders.remove(condori, id, out_of_date)) fails e
      and e.code == "changed_elsewhere"
    teacher.send(Server.folders.remove(condori, id, Seen.of(filed(teacher, condori, id))))
    teacher.send(removing)
  })
}

// ## Changes

const old_version = "Valid from Mar 1, 2027 to Mar 12, 2027"
const new_version = "Valid from Mar 14, 2027, and doesn't expire"
const letter = "Valid from Mar 8, 2027 to Mar 28, 2027"

test "a trip's list has the version that suits its day" with test_tabs {
  play(() => {
    scene = set_up()
    scene.renew()
    _ = move_trip(scene.teacher, scene.trips[0], 13)
    expect packing_list(scene.teacher, scene.trips[1]) == both_with(new_version)
    _ = move_trip(scene.teacher, scene.trips[0], 12)
    expect packing_list(scene.teacher, scene.trips[0]) == both_with(old_version)
    scene.set_versions([(1, 12), (10, none)])
    expect packing_list(scene.teacher, scene.trips[0])
      == both_with("Valid from Mar 10, 2027, and doesn't expire")
  })
}

fn both_with(version: Str) -> List<Text> {
  [
    "To carry: 2 requests and 2 papers",
    "Mother's ID",
    version,
    "Mother's ID",
    version,
    "Letter",
    letter,
  ]
}

test "a request aims past a gap between versions, and is offered the days on both sides"
    with test_tabs {
  play(() => {
    scene = set_up()
    scene.set_versions([(1, 12), (20, none)])
    tab = scene.rosa.open_tab("/requests/{scene.transfer}")
    stretches = "A trip between March 8, 2027 and March 12, 2027 or between March 20, 2027 and March 28, 2027 would work with the papers as they are."
    expect tab.texts(css(".verdict strong, .verdict p")) == [
      "Renew: Letter",
      "Letter: expires on March 28, 2027.",
      "The first trip that it could then take is on March 30, 2027.",
      stretches,
    ]

    cancel_trip(scene.teacher, scene.trips[2])
    wait(5s)
    expect tab.texts(css(".verdict strong, .verdict p")) == [
      "Waiting for a trip to be planned",
      "Each coming trip falls on a day when one of its papers is still awaited.",
      stretches,
    ]
  })
}

test "the days that are suggested may be single, or have no end" with test_tabs {
  play(() => {
    scene = set_up()
    scene.set_versions([(2, 2), (31, none)])
    expect scene.rosa.open_tab("/requests/{scene.certificate}").texts(css(".verdict p")).last()
      == "A trip on March 2, 2027 or on or after March 31, 2027 would work with the papers as they are."
  })
}

test "a version with no dates is waited for, until it's removed" with test_tabs {
  play(() => {
    scene = set_up()
    scene.set_versions([(1, 12), (none, none)])
    expect headline_of(scene.rosa, scene.transfer) == "Waiting for: Mother's ID"
    expect outlook_of(scene.rosa, scene.transfer) is :held(holdup) and holdup.to_renew.is_empty()
    expect headline_of(scene.rosa, scene.certificate) == goes_on_the_5th
    scene.set_versions([(1, 12)])
    expect headline_of(scene.rosa, scene.transfer) == "Renew: Mother's ID"
  })
}

test "a request that's held either way is affected by a move that gives it a paper to wait for" {
  play(() => {
    scene = set_up()
    scene.set_versions([(1, 12), (none, none)])
    set_papers(scene.teacher, scene.transfer, [from_folder(scene.mothers_id), paper("Photo", none)])
    for (day, expected) in [(12, 0), (13, 1)] {
      _ = move_trip(scene.teacher, scene.trips[0], day)
      expect events_of(scene.rosa, scene.transfer).count(event => event is :rechecked(_))
        == expected
    }
  })
}

test "closed requests keep their papers whatever the folder does, until they're reopened"
    with test_tabs {
  play(() => {
    scene = set_up()
    Quispes { teacher, rosa, quispe, mothers_id, certificate, transfer, trips } = scene
    is_renewed = each(false, true)
    if is_renewed { scene.renew() }
    wait(4 * 24h)
    record_trip(teacher, trips[0], [certificate])
    withdraw(rosa, transfer)
    histories = (events_of(scene.rosa, certificate), events_of(scene.rosa, transfer))

    wait(24h)
    change_paper(teacher, quispe, mothers_id, "Rosa's ID", [(1, 4)])
    kill()
    start([])
    labels = css(".paper-label strong, .paper-label small")
    expect rosa.open_tab("/requests/{certificate}").texts(labels) == ["Mother's ID", old_version]
    expect rosa.open_tab("/requests/{transfer}").texts(labels)
      == if is_renewed {
        ["Mother's ID", old_version, new_version, "Letter", letter]
      } else {
        ["Mother's ID", old_version, "Letter", letter]
      }

    expect packing_list(teacher, trips[0]) == ["Handed in: 1 request", "Mother's ID", old_version]
    expect (events_of(scene.rosa, certificate), events_of(scene.rosa, transfer)) == histories
    removing =
      Server.folders.remove(quispe, mothers_id, Seen.of(filed(teacher, quispe, mothers_id)))
    expect teacher.send(removing) fails e and e.message.contains("even a closed one")

    reopen(teacher, certificate, :sent_back)
    reopen(teacher, transfer)
    for id in [certificate, transfer] { expect headline_of(rosa, id) == "Renew: Rosa's ID" }
  })
}

test "a change to a folder paper neither takes a request off a past trip nor puts it on one" {
  play(() => {
    scene = set_up()
    Quispes { teacher, rosa, quispe, certificate, .. } = scene
    fathers_id = file_paper(teacher, quispe, "Father's ID", [(6, none)])
    inti = ask(teacher, quispe, "Inti")
    set_papers(teacher, inti, [from_folder(fathers_id)])
    wait(6 * 24h)
    scene.renew()
    expect outlook_of(rosa, certificate) == :unconfirmed(march(5))
    change_paper(teacher, quispe, fathers_id, "Father's ID", [(6, none), (1, 5)])
    expect outlook_of(rosa, inti) == :proposed(march(18))
  })
}

test "a change to a folder paper doesn't move a request to an earlier past trip" {
  play(() => {
    scene = set_up()
    _ = plan_trip(scene.teacher, 2)
    scene.set_versions([(4, 10)])
    wait(6 * 24h)
    scene.set_versions([(1, 10)])
    expect outlook_of(scene.rosa, scene.certificate) == :unconfirmed(march(5))
  })
}

test "saving a paper as it is, or with its versions in another order, changes nothing" {
  play(() => {
    scene = set_up()
    Quispes { teacher, quispe, mothers_id, transfer, .. } = scene
    scene.renew()
    (saved, events) = (filed(teacher, quispe, mothers_id), events_of(scene.rosa, transfer))
    typed = FolderPaper { ..saved, versions: each(saved.versions, saved.versions.reversed()) }
    expect teacher.send(Server.folders.change(quispe, mothers_id, Edit.of(saved, typed))) == saved
    expect events_of(scene.rosa, transfer) == events
  })
}

test "if a paper is removed just as it's listed, exactly one of those is saved" {
  play(() => {
    Quispes { teacher, quispe, certificate, .. } = set_up()
    card = file_paper(teacher, quispe, "Card", [(1, none)])
    relisting = listing(seen_by(teacher, certificate).value, [from_folder(card)])
    removing = Server.folders.remove(quispe, card, Seen.of(filed(teacher, quispe, card)))
    simulate(only: [], () => {
      saved = tasks.map_index(2, i => {
        (if i == 0 { teacher.post_call(relisting) } else { teacher.post_call(removing) }).status()
          == 200
      })

      expect saved[0] != saved[1]
      expect teacher.send(Server.folders.of(quispe)).folder.has(card) == saved[0]
    })
  })
}

test "of two renewals and a withdrawal at once, the request ends as one of them left it" {
  play(() => {
    scene = set_up()
    Quispes { teacher, rosa, quispe, mothers_id, transfer, .. } = scene
    saved = filed(teacher, quispe, mothers_id)
    renewals = [14, 15].map(day => {
      Server.folders.change(quispe, mothers_id, Edit.of(saved, folder_paper(saved.name, [
        (1, 12),
        (day, none),
      ])))
    })

    withdrawal = withdrawing(rosa, transfer)
    simulate(only: [], () => {
      is_saved = tasks.map_index(3, i => {
        (if i < 2 { teacher.post_call(renewals[i]) } else { rosa.post_call(withdrawal) }).status()
          == 200
      })

      expect is_saved[0] != is_saved[1]
      expect seen_by(rosa, transfer).value.papers[0].versions
        == if is_saved[2] { saved.versions } else { filed(rosa, quispe, mothers_id).versions }
      expect events_of(scene.rosa, transfer)[2..]
        == [if is_saved[2] { :withdrawn } else { :folder_changed(saved.name) }]
    })
  })
}

test "a renewal and its entries are saved once, even if the server crashes or its disk fails" {
  set_time_limit(120s)
  play(() => {
    scene = set_up()
    Quispes { teacher, quispe, mothers_id, certificate, transfer, .. } = scene
    renewed = folder_paper("Mother's ID", [(1, 12), (14, none)])
    renewing = Server.folders.change(
      quispe,
      mothers_id,
      Edit.of(filed(teacher, quispe, mothers_id), renewed),
    )
    same_call = teacher.with_header("idempotency-key", "the-renewal")
    _ = simulate(() => same_call.post_call(renewing))
    expect same_call.send(renewing) == renewed
    for id in [certificate, transfer] {
      expect events_of(scene.rosa, id)[2..] == [:folder_changed("Mother's ID")]
    }
  })
}

// ## Through the page

// Either date may be left as it is.
fn fill(tab: BrowserTab, version: Int, ready: Int?, expires: Int? = none) {
  for i, typed in [ready, expires] {
    day = typed else continue
    field = css("[aria-label='Version {version}'] > div:nth-of-type({i + 1}) input")
    tab.type(field, "{march(day)}")
  }
}

fn folder_on(tab: BrowserTab) -> List<Text> {
  tab.texts(css("#folder h3, #folder .paper-label small"))
}

test "a family's card leads to its folder and requests, which its parents can only read"
    with test_tabs {
  play(() => {
    Quispes { teacher, rosa, .. } = set_up()
    _ = ask(teacher, add_family(teacher, "Mamani"), "Amaru")
    tab = teacher.open_tab("/families")
    tab.click(in_row("Quispe", "Folder and requests"))
    expect tab.texts(css("#requests li div > *")) == [
      "Killa",
      "Transfer to another school",
      "Renew: Mother's ID",
      "Killa",
      "Certificate of studies",
      goes_on_the_5th,
    ]

    tab.click("Add a paper")
    tab.type("Paper", "mother's id")
    expect not tab.is_visible("Remove version 1")
    tab.click("Another version")
    fill(tab, 1, 2, 3)
    fill(tab, 2, 14, 13)
    tab.click("Add the paper")
    expect tab.attribute("Paper", "aria-invalid") == "true"
    tab.type("Paper", "Health card")
    tab.click("Add the paper")
    expect tab.has_text(css("[aria-label='Version 2']"), "A paper can't expire before it's ready.")
    fill(tab, 2, none, 15)
    tab.click("Add the paper")

    phone = rosa.open_tab("/")
    phone.click("Your folder")
    expect folder_on(phone) == [
      "Health card",
      "Valid from Mar 2, 2027 to Mar 3, 2027",
      "Valid from Mar 14, 2027 to Mar 15, 2027",
      "Mother's ID",
      "Valid from Mar 1, 2027 to Mar 12, 2027",
    ]
    expect phone.count(css("main button")) == 0

    for target in ["Remove Health card", "Remove it"] { tab.click(target) }
    expect tab.texts(css("#folder h3, #folder p")) == ["Mother's ID", "2 requests list it."]
    expect not tab.is_visible("Remove Mother's ID")
  })
}

test "a parent's card for a folder paper has no more room below its text than above it"
    with test_tabs {
  play(() => {
    Quispes { rosa, quispe, .. } = set_up()
    tab = rosa.open_tab("/families/{quispe}")
    card = tab.bounding_box(css("#folder article"))
    (first, last) = (tab.bounding_box(css("#folder h3")), tab.bounding_box(css("#folder p")))
    (above, below) = (first.y - card.y, card.y + card.height - (last.y + last.height))
    expect (below - above).abs() < 1.0
  })
}

test "a list mixes folder papers, each offered once, with papers of its own" with test_tabs {
  play(() => {
    Quispes { teacher, rosa, quispe, .. } = set_up()
    _ = file_paper(teacher, add_family(teacher, "Mamani"), "Father's ID", [(1, none)])
    id = ask(teacher, quispe, "Inti")
    tab = teacher.open_tab("/requests/{id}")
    tab.click("List the papers")
    offers = css("[aria-label=\"From the family's folder\"] button")
    expect tab.texts(offers) == ["Mother's ID"]
    tab.click("Mother's ID, from the folder")
    expect tab.count(offers) == 0 and tab.texts(css("#preview strong")) == [goes_on_the_5th]

    tab.click("Report card")
    tab.type("Ready on", "2027-03-06")
    wait(2s)
    tab.reload()
    expect tab.texts(css("#preview strong")) == ["Renew: Mother's ID"]
    tab.click("Save the papers")
    expect rosa.open_tab("/requests/{id}").texts(css(".paper-label strong, .paper-label .badge"))
      == ["Mother's ID", "Folder", "Report card"]
  })
}

// Opens the list of a new transfer, in a family whose folder has just these papers.
fn list_beside(filed_names: [Str], language: Str) -> (BrowserTab, Text) {
  teacher = head_teacher()
  quispe = add_family(teacher, "Quispe")
  for name in filed_names { _ = file_paper(teacher, quispe, name, [(1, none)]) }
  tab = teacher.open_tab("/requests/{ask(teacher, quispe, "Inti")}?lang={language}")
  tab.click(css("section > header button"))
  (tab, quispe)
}

// The last button is for a paper with no name yet.
fn suggestions(tab: BrowserTab) -> List<Text> {
  tab.texts(css(".row[role=group] > button:not([aria-label]):not(:last-child)"))
}

test "a list doesn't suggest typing a paper that's in the folder with other capitals or spaces"
    with test_tabs {
  play(() => {
    (tab, _) = list_beside(["Birth Certificate", "Report card ", "Old letter of vacancy"], "en")
    expect tab.texts(css("[aria-label=\"From the family's folder\"] button"))
      == ["Birth Certificate", "Old letter of vacancy", "Report card"]
    expect suggestions(tab) == ["Copy of the child's ID", "Letter of vacancy"]
  })
}

test "a list in Spanish doesn't suggest typing a paper that's in the folder either" with test_tabs {
  play(() => {
    offered = suggestions(list_beside(["PARTIDA  de nacimiento"], "es").0)
    expect offered.size == 3 and not offered.has("Partida de nacimiento")
  })
}

type Respelling = capitals | spaces | invisible | accent | another_word
type Usual = Int where 0 <= it <= 3

fn Respelling.of(self, name: Str) -> Text {
  match self {
    :capitals => name.upper_ascii()
    :spaces => " {name.replace(" ", " \u{a0}")} "
    :invisible => "\u{200b}{name}\u{ad}"
    :accent => "{name}\u{301}"
    :another_word => "Old {name}"
  }
}

test "a usual paper is suggested just if the folder would take it as a paper of another name" (
  usual: Usual,
  respellings: [Respelling; 2],
  is_spanish: Bool,
) with test_tabs {
  set_time_limit(5m)
  play(() => {
    (tab, quispe) = list_beside([], if is_spanish { "es" } else { "en" })
    (teacher, every_usual) = (head_teacher(), suggestions(tab))
    name = every_usual[usual]
    respelled = respellings[1].of(respellings[0].of(name))

    tab.click(css(".row[role=group] > button:last-child"))
    tab.type(css(".paper-fields > :first-child input"), respelled)
    beside_typed = suggestions(tab)
    tab.click(css(".paper-fields > button"))

    _ = file_paper(teacher, quispe, respelled, [(1, none)])
    wait(5s)
    beside_filed = suggestions(tab)

    filing = Server.folders.add(quispe, folder_paper(name, [(1, none)]))
    is_another = teacher.post_call(filing).status() == 200
    expect is_another == respellings.any(it => it is :accent | :another_word)
    expect beside_filed == every_usual.filter(it => it != name or is_another)
    expect beside_typed == beside_filed
  })
}

test "a half-typed list says so if one of its papers has left the folder" with test_tabs {
  play(() => {
    Quispes { teacher, quispe, certificate, .. } = set_up()
    card = file_paper(teacher, quispe, "Card", [(1, none)])
    tab = teacher.open_tab("/requests/{certificate}")
    for target in ["Change the papers", "Card, from the folder"] { tab.click(target) }
    teacher.send(Server.folders.remove(quispe, card, Seen.of(filed(teacher, quispe, card))))
    wait(5s)
    expect tab.is_visible("This paper is no longer in the family's folder.")
    tab.click("Save the papers")
    expect seen_by(teacher, certificate).value.papers.size == 1
    for target in ["Remove paper 2", "Save the papers"] { tab.click(target) }
    expect not tab.is_visible("Save the papers")
  })
}

fn packing_list(teacher: TestClient, trip: Str) -> List<Text> {
  texts_at(teacher, "/trips/{trip}", "#packing h2, #packing li strong, #packing li small")
}

test "a folder paper counts once on a trip, and papers that only share its name count apart"
    with test_tabs {
  play(() => {
    Quispes { teacher, quispe, mothers_id, trips, .. } = set_up()
    mamani = add_family(teacher, "Mamani")
    namesake = file_paper(teacher, mamani, "Mother's ID", [(6, 9), (2, 5), (1, 30)])
    set_papers(teacher, ask(teacher, quispe, "Inti"), [
      from_folder(mothers_id),
      paper("Mother's ID", 3),
    ])
    set_papers(teacher, ask(teacher, mamani, "Amaru"), [from_folder(namesake)])
    expect packing_list(teacher, trips[0]) == [
      "To carry: 3 requests and 3 papers",
      "Mother's ID",
      "Valid from Mar 1, 2027 to Mar 12, 2027",
      "Mother's ID",
      "Valid from Mar 1, 2027 to Mar 12, 2027",
      "Mother's ID",
      "Valid from Mar 3, 2027, and doesn't expire",
      "Mother's ID",
      "Valid from Mar 2, 2027 to Mar 5, 2027",
    ]
  })
}

fn preview_on(tab: BrowserTab) -> List<Text> { tab.texts(css("#effects p, #effects li div > *")) }

const killas_transfer = "Killa · Transfer to another school"

test "a renewal shows whom it affects, and then the family sees both versions" with test_tabs {
  play(() => {
    scene = set_up()
    Quispes { teacher, rosa, quispe, certificate, transfer, .. } = scene
    tab = teacher.open_tab("/families/{quispe}")
    tab.click("Renew Mother's ID")
    fill(tab, 2, 14)
    expect preview_on(tab)
      == ["1 request would change:", killas_transfer, "Renew: Mother's ID", goes_on_the_18th]
    expect headline_of(rosa, transfer) == "Renew: Mother's ID"

    tab.set_network(:lost_reply(1))
    tab.click("Save the paper")
    wait(45s)
    expect folder_on(rosa.open_tab("/families/{quispe}"))
      == ["Mother's ID", old_version, new_version]
    for (id, expected) in [(certificate, goes_on_the_5th), (transfer, goes_on_the_18th)] {
      phone = rosa.open_tab("/requests/{id}")
      expect phone.texts(css(".verdict strong")) == [expected]
      expect phone.texts(css(".history p"))[2..]
        == ["A paper was updated in the family's folder: Mother's ID."]
      expect phone.texts(css(".chart [aria-label=\"Mother's ID\"] small"))
        == [old_version, new_version]
      expect phone.count(css(".chart [aria-label=\"Mother's ID\"] .bar")) == 2
      expect phone.count(css(".chosen .mark")) == phone.count(css(".chosen .mark.valid"))
    }
  })
}

test "a preview lists other trips and reasons, but not other dates or closed requests"
    with test_tabs {
  play(() => {
    scene = set_up()
    Quispes { teacher, quispe, certificate, .. } = scene
    withdraw(teacher, certificate)
    tab = teacher.open_tab("/families/{quispe}")
    tab.click("Correct Mother's ID")
    fill(tab, 1, none, 4)
    expect preview_on(tab) == ["No request would change."]
    tab.type("Paper", "Rosa's ID")
    expect preview_on(tab)[1..] == [killas_transfer, "Renew: Mother's ID", "Renew: Rosa's ID"]
    fill(tab, 1, 5)
    expect preview_on(tab).is_empty()

    for target in ["Another version", "Remove version 1"] { tab.click(target) }
    expect preview_on(tab)[3] == "Waiting for: Rosa's ID"
    fill(tab, 1, none, 9)
    expect preview_on(tab)[3] == "Renew: Rosa's ID · Waiting for: Rosa's ID"
    tab.click("Cancel")
    expect folder_on(tab) == ["Mother's ID", old_version]
  })
}

test "after a trip's day, a preview goes by the rule for latecomers" with test_tabs {
  play(() => {
    Quispes { teacher, rosa, quispe, certificate, .. } = set_up()
    wait(6 * 24h)
    tab = teacher.open_tab("/families/{quispe}")
    tab.click("Correct Mother's ID")
    fill(tab, 1, 6)
    expect preview_on(tab)[1..] == [
      "Killa · Certificate of studies",
      "Was to go on Friday, March 5, 2027",
      "Renew: Mother's ID",
    ]
    for target in ["Save the paper", "Correct Mother's ID"] { tab.click(target) }
    fill(tab, 1, 1)
    expect preview_on(tab) == ["No request would change."]
    tab.click("Save the paper")
    expect headline_of(rosa, certificate) == "Renew: Mother's ID"
  })
}

test "two devices that each renew a paper keep both versions, in the order they were saved"
    with test_tabs {
  play(() => {
    Quispes { teacher, quispe, mothers_id, .. } = set_up()
    path: Text = "/families/{quispe}"
    (laptop, phone) = (teacher.open_tab(path), teacher.open_tab(path, browser: "phone"))
    for i, tab in [copy laptop, copy phone] {
      tab.click("Renew Mother's ID")
      fill(tab, 2, 14 + i)
    }

    laptop.click("Save the paper")
    wait(3s)
    for _ in 0..2 { phone.click("Save the paper") }  // The first press only points out the change.
    expect filed(teacher, quispe, mothers_id).versions.map(it => it.ready_on)
      == [1, 14, 15].map(day => some(march(day)))
  })
}

// ## Moving a request's own paper into the folder

test "a paper that's moved into the folder stays on its list, and can be shared" with test_tabs {
  play(() => {
    scene = set_up()
    Quispes { teacher, rosa, quispe, transfer, .. } = scene
    expect rosa.open_tab("/requests/{transfer}").count(css(".chart button")) == 0
    tab = teacher.open_tab("/requests/{transfer}")
    expect tab.count(css(".chart button")) == 1
    tab.click("Move to the folder: Letter")
    expect tab.texts(css(".verdict strong, .chart strong"))
      == ["Renew: Mother's ID", "Mother's ID", "Letter"]
    expect events_of(scene.rosa, transfer)[2..] == [:papers_changed]
    tab.click("The family's folder")
    expect folder_on(tab) == ["Letter", letter, "Mother's ID", old_version]

    letter_id = seen_by(rosa, transfer).value.papers[1].folder_id else panic("it wasn't moved")
    inti = ask(teacher, quispe, "Inti")
    set_papers(teacher, inti, [from_folder(letter_id)])
    expect headline_of(rosa, inti) == goes_on_the_18th
    change_paper(teacher, quispe, letter_id, "Letter", [(8, 17)])
    expect headline_of(rosa, inti) == "Renew: Letter"
    expect headline_of(rosa, transfer) == "Renew: Mother's ID and Letter"
  })
}

test "moving a paper into the folder makes its request a latecomer to the days before" {
  play(() => {
    scene = set_up()
    Quispes { teacher, rosa, transfer, trips, .. } = scene
    wait(9 * 24h)
    is_moved = each(false, true)
    if is_moved {
      _ = teacher.send(Server.folders.take_in(seen_by(teacher, transfer), 1))
    }

    _ = move_trip(teacher, trips[1], 9, has_gone: true)
    expect (outlook_of(rosa, transfer) == :unconfirmed(march(9))) == not is_moved
  })
}

test "only a teacher moves a paper, from an open request as they saw it, and under a free name" {
  play(() => {
    Quispes { teacher, rosa, quispe, certificate, transfer, .. } = set_up()
    out_of_date = seen_by(teacher, certificate)
    set_papers(teacher, certificate, [paper("mother's id", 1)])
    withdrawn = ask(teacher, quispe, "Inti")
    set_papers(teacher, withdrawn, [paper("Photo", 1)])
    withdraw(teacher, withdrawn)
    before = teacher.send(Server.folders.of(quispe))

    for (seen, listing_id, refusal) in [
      (out_of_date, 0, "changed since you saw it"),
      (seen_by(teacher, certificate), 0, "already has a paper with that name"),
      (seen_by(teacher, withdrawn), 0, "has been withdrawn"),
      (seen_by(teacher, transfer), 0, "already in the folder"),
    ] {
      expect teacher.send(Server.folders.take_in(seen, listing_id)) fails e
        and e.message.contains(refusal)
    }

    expect teacher.send(Server.folders.take_in(seen_by(teacher, transfer), 2)) fails e
      and e.kind is :not_found
    expect rosa.send(Server.folders.take_in(seen_by(rosa, transfer), 1)) fails e
      and e.kind is :forbidden
    expect teacher.send(Server.folders.of(quispe)) == before
  })
}
