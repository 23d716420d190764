import test_tabs { css, in_row }
import server/scenarios { anonymous, becomes_true, checkpoint, wait }
import ./account { code_mailed_to, joined }
import ./main { play }
import ./people { id_of, invited }
import ./reset
import ./village {
  add_family, ask, head_teacher, longest, paper, phone_width, plan_trip, set_papers, shows_in_full,
  with_parent,
}

with scenarios

test "the teacher adds families, renames one and removes it" with test_tabs {
  play(() => {
    tab = head_teacher().open_tab("/families")
    for name in ["Quispe", "Álvarez", "Mamani"] {
      tab.click("Add a family")
      tab.type("Surnames", name)
      tab.click("Add the family")
    }

    expect tab.texts(css("article h2")) == ["Álvarez", "Mamani", "Quispe"]
    tab.click(in_row("Mamani", "Edit"))
    tab.type("Surnames", "Yupanqui")
    tab.click("Save")
    expect tab.texts(css("article h2")) == ["Álvarez", "Quispe", "Yupanqui"]
    tab.click(in_row("Yupanqui", "Edit"))
    tab.click("Remove the family")
    tab.click("Remove")
    expect tab.texts(css("article h2")) == ["Álvarez", "Quispe"]
  })
}

test "two families can't have one name" with test_tabs {
  play(() => {
    teacher = head_teacher()
    _ = add_family(teacher, "Quispe")
    tab = teacher.open_tab("/families")
    tab.click("Add a family")
    tab.type("Surnames", " QUISPE ")
    tab.click("Add the family")
    expect tab.is_visible("Another family has that name. Add a second surname or a place.")
  })
}

test "a doubled space doesn't make a family's name different" {
  play(() => {
    teacher = head_teacher()
    _ = add_family(teacher, "Quispe Mamani")
    expect add_family(teacher, "Quispe  Mamani") fails e and e.field == "name"
  })
}

type Pick = Int where 0 <= it <= 5

// Each of these looks like one space, between two words.
const gaps = [" ", "   ", "\u{a0}", " \t", "\u{200b} ", " \u{ad} "]
const surnames = ["Quispe", "QUISPE", "Qu\u{ad}ispe", "Mamani", "Máma", "Ma\u{301}ma"]

// Surnames that read the same have the same number here.
const readings = [0, 0, 0, 1, 2, 2]

test "two families' names clash just if they read the same" (
  first: (Pick, Pick, Pick),
  second: (Pick, Pick, Pick),
) {
  set_time_limit(5m)
  play(() => {
    teacher = head_teacher()
    _ = add_family(teacher, "{surnames[first.0]}{gaps[first.1]}{surnames[first.2]}")
    name: Text = "{surnames[second.0]}{gaps[second.1]}{surnames[second.2]}{gaps[first.1]}"
    reads_the_same =
      readings[first.0] == readings[second.0] and readings[first.2] == readings[second.2]
    status = teacher.post_call(Server.families.add(FamilyDetails { name })).status()
    expect status == if reads_the_same { 400 } else { 200 }
  })
}

test "a family can't be renamed to another's name, but can keep its own" {
  play(() => {
    teacher = head_teacher()
    (_, id) = (add_family(teacher, "Álvarez"), add_family(teacher, "Mamani"))
    saved = FamilyDetails { name: "Mamani" }
    taken = Edit.of(saved, FamilyDetails { name: "álvarez" })
    expect teacher.send(Server.families.change(id, taken)) fails e and e.field == "name"

    moved = FamilyDetails { ..saved, contact: "By the bridge" }
    expect teacher.send(Server.families.change(id, Edit.of(saved, moved))) == moved
  })
}

test "a newcomer waits until the teacher puts them in a family" with test_tabs {
  play(() => {
    teacher = head_teacher()
    _ = add_family(teacher, "Quispe")
    _ = with_parent(teacher, "Mamani", "juan")
    tab = teacher.open_tab("/families")
    expect not tab.is_visible(css("#waiting"))

    _ = joined("rosa")
    expect becomes_true(5s, () => tab.texts(css("#waiting strong")) == ["rosa"])
    wait(1s)
    tab.type("Family of rosa@example.com", "Quispe")
    tab.click("Let in")
    expect tab.has_text(css("article", showing: "Quispe"), "rosa@example.com")
    expect not tab.is_visible(css("#waiting"))

    tab.click(in_row("juan@example.com", "Take out"))
    tab.click(css("dialog button", text: "Take out"))
    expect tab.texts(css("#waiting strong")) == ["juan"]
  })
}

test "a screen that's out of date can't move a parent, or remove a family that has one" {
  play(() => {
    teacher = head_teacher()
    (_, mamani) = (with_parent(teacher, "Quispe", "rosa"), add_family(teacher, "Mamani"))
    rosa_id = id_of(teacher, "rosa")
    expect teacher.send(Server.families.add_parent(rosa_id, mamani)) fails e
      and e.message.contains("already in another family")
    teacher.send(Server.families.remove_parent(rosa_id, mamani))

    quispe = copy teacher.send(Server.families.list())[0]
    expect quispe.parent_ids == [rosa_id]
    expect teacher.send(Server.families.remove(Seen.of(quispe))) fails e
      and e.message == "A family that has requests or parents can't be removed."
  })
}

test "nobody lets themselves into a family" {
  play(() => {
    (quispe, (stranger, id)) = (add_family(head_teacher(), "Quispe"), invited("mal"))
    expect stranger.send(Server.families.add_parent(id, quispe)) fails e and e.kind is :forbidden
    expect stranger.send(Server.families.list()) fails e and e.kind is :forbidden
  })
}

test "the teacher's note of how to reach a family isn't sent to its parents" with test_tabs {
  play(() => {
    teacher = head_teacher()
    quispe = with_parent(teacher, "Quispe", "rosa")
    saved = FamilyDetails { name: "Quispe" }
    noted = FamilyDetails { ..saved, contact: "Staying at her sister's" }
    _ = teacher.send(Server.families.change(quispe.id, Edit.of(saved, noted)))
    (id, trip) = (ask(teacher, quispe.id, "Killa"), plan_trip(teacher, 10))
    set_papers(teacher, id, [paper("Photo", 1)])

    expect teacher.open_tab("/trips/{trip}").has_text(css("#packing"), noted.contact)
    phone = quispe.parent.open_tab(each("/", "/requests/{id}"))
    expect not phone.received_text().contains("sister")
  })
}

test "a withdrawn invitation leaves nobody behind in its family" {
  play(() => {
    teacher = head_teacher()
    teacher.send(Server.people.invite("rosa", "rosa@example.com", :parent))
    id = id_of(teacher, "rosa")
    teacher.send(Server.families.add_parent(id, add_family(teacher, "Quispe")))
    teacher.send(Server.people.withdraw(id))
    expect teacher.send(Server.families.list())[0].parent_ids.is_empty()
  })
}

// ## On a phone

test "on a phone, a stranger's address can be told from a parent's" with test_tabs {
  play(() => {
    teacher = head_teacher()
    quispe = add_family(teacher, "Quispe")
    addresses: List<Text> = [
      "rosa.quispe.huamani.condori1985@gmail.com",
      "rosa.quispe.huamani.condori1985@gmail.example",
      "{"r".repeat(60)}@{"q".repeat(35)}.com",
    ]
    is_invited = each(true, false)
    for address in addresses {
      since = checkpoint()
      teacher.send(Server.people.invite("Rosa Quispe", address, :parent))
      code = code_mailed_to(address, since)
      if not is_invited {
        anonymous().send(Server.reset.set_password(code, "a-password"))
      }
    }

    tab = teacher.open_tab("/families?lang={each("en", "es")}")
    tab.resize(phone_width, 800)
    expect tab.texts(css("#waiting small")).sorted() == addresses.sorted()
    expect shows_in_full(tab, "#waiting")

    for person in teacher.send(Server.people.list()).filter(it => it.role is :parent) {
      teacher.send(Server.families.add_parent(person.id, quispe))
    }

    tab.reload()
    expect tab.texts(css("article small")).sorted() == addresses.sorted()
    expect shows_in_full(tab, "article")

    tab.visit("/people")
    expect addresses.all(address => tab.has_text(css(".list"), address))
    expect tab.count(css(".list .badge")) == if is_invited { 3 } else { 0 }
    expect shows_in_full(tab, ".list")
  })
}

test "nothing is cut off where someone is let in or given a role, however long it is"
    with test_tabs {
  set_time_limit(2m)
  play(() => {
    (teacher, has_spaces) = (head_teacher(), each(true, false))
    family = FamilyDetails { name: longest(60, has_spaces), contact: longest(200, has_spaces) }
    _ = teacher.send(Server.families.add(family))
    label = "w".repeat(61)
    address: Text = "{"w".repeat(64)}@{label}.{label}.{label}.com"
    teacher.send(Server.people.invite(longest(100, has_spaces), address, :parent))

    tab = teacher.open_tab("/families?lang={each("en", "es")}")
    tab.resize(phone_width, 800)
    tab.type(css("#waiting select"), family.name)
    expect shows_in_full(tab, "main")

    // A select cuts its choice short, and can't be made to wrap in every browser.
    expect tab.texts(css("#waiting p")).any(text => text.contains(family.name))
    tab.click(css("#waiting button"))
    expect tab.texts(css("article small")) == [address] and shows_in_full(tab, "main")

    // Two badges mustn't squeeze an address into a column of a few letters.
    teacher.send(Server.people.set_disabled(teacher.send(Server.people.list())[1].id, true))
    tab.visit("/people")
    expect tab.count(css(".badge")) == 2 and shows_in_full(tab, "main")
    expect tab.bounding_box(css("small", showing: address)).width > F64(phone_width / 2)

    tab.click(css(".list button[aria-haspopup]"))
    expect shows_in_full(tab, "[role=menu]")
    tab.click(css("[role=menuitemradio]:nth-of-type(2)"))
    expect shows_in_full(tab, "dialog")
  })
}
