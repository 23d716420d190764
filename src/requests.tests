// Most of these call the server directly, as anyone could.
import test_tabs { css }
import server/scenarios { anonymous, kill, start, wait }
import ./account { joined }
import ./families { FamilyDetails }
import ./main { play }
import ./people { id_of }
import ./village {
  add_family, ask, correct, delete, from_folder, head_teacher, listing, march, move_trip,
  outlook_of, paper, plan_trip, record_trip, reopen, seen_by, set_papers, with_parent, withdraw,
}

with scenarios

test "a request gets its trip once its papers are listed, and a sooner one if that's planned" {
  play(() => {
    teacher = head_teacher()
    quispe = with_parent(teacher, "Quispe", "rosa")
    (id, _) = (ask(quispe.parent, quispe.id, "Killa"), plan_trip(teacher, 20))
    expect outlook_of(quispe.parent, id) == :unlisted
    set_papers(teacher, id, [paper("Photo", 8), paper("Health card", 1, 25)])
    expect outlook_of(quispe.parent, id) == :proposed(march(20))
    _ = (plan_trip(teacher, 7), plan_trip(teacher, 8))
    expect outlook_of(quispe.parent, id) == :proposed(march(8))
  })
}

test "another family's request is answered as if it didn't exist" {
  play(() => {
    teacher = head_teacher()
    (quispe, juan) =
      (with_parent(teacher, "Quispe", "rosa"), with_parent(teacher, "Mamani", "juan").parent)
    id = ask(teacher, quispe.id, "Killa")
    seen = seen_by(quispe.parent, id)
    change = Edit.of(seen.value.details, Details { child: "Inti", kind: :other })

    expect juan.send(Server.requests.list()).is_empty()
    expect juan.send(Server.requests.one(id)) fails e and e.kind is :not_found
    expect juan.send(Server.requests.correct(id, change)) fails e and e.kind is :not_found
    expect juan.send(Server.requests.withdraw(seen)) fails e and e.kind is :not_found
    expect ask(juan, quispe.id, "Inti") fails e and e.kind is :not_found
  })
}

test "visitors, newcomers and a parent who was taken out of the family see nothing" {
  play(() => {
    teacher = head_teacher()
    quispe = with_parent(teacher, "Quispe", "rosa")
    id = ask(quispe.parent, quispe.id, "Killa")
    teacher.send(Server.families.remove_parent(id_of(teacher, "rosa"), quispe.id))

    expect anonymous().send(Server.requests.one(id)) fails e and e.kind is :signed_out
    for outsider in [quispe.parent, joined("mal")] {
      expect outsider.send(Server.requests.one(id)) fails e and e.kind is :forbidden
      expect outsider.send(Server.requests.list()) fails e and e.kind is :forbidden
      expect outsider.send(Server.requests.schedule()) fails e and e.kind is :forbidden
      expect ask(outsider, quispe.id, "Inti") fails e and e.kind is :forbidden
    }
  })
}

test "a parent is refused whatever they aren't offered" {
  play(() => {
    teacher = head_teacher()
    quispe = with_parent(teacher, "Quispe", "rosa")
    (rosa, id) = (quispe.parent, ask(quispe.parent, quispe.id, "Killa"))
    expect seen_by(rosa, id).value.actions == [:correct, :withdraw]
    expect set_papers(rosa, id, [paper("Photo", 1)]) fails e and e.kind is :forbidden
    expect delete(rosa, id) fails e and e.kind is :forbidden

    set_papers(teacher, id, [paper("Photo", 1)])
    seen = seen_by(rosa, id)
    expect seen.value.actions == [:withdraw]
    change = Edit.of(seen.value.details, Details { child: "Inti", kind: :other })
    expect rosa.send(Server.requests.correct(id, change)) fails e
      and e.message.contains("ask the teacher")

    rosa.send(Server.requests.withdraw(seen))
    expect seen_by(rosa, id).value.actions.is_empty()
    expect reopen(rosa, id) fails e and e.kind is :forbidden
    expect set_papers(teacher, id, []) fails e and e.message == "This request has been withdrawn."
  })
}

test "a request isn't withdrawn or deleted from a screen that's out of date" {
  play(() => {
    teacher = head_teacher()
    id = ask(teacher, add_family(teacher, "Quispe"), "Killa")
    as_it_was = seen_by(teacher, id)
    set_papers(teacher, id, [paper("Photo", 1)])
    expect teacher.send(Server.requests.withdraw(as_it_was)) fails e
      and e.code == "changed_elsewhere"
    expect teacher.send(Server.requests.delete(as_it_was)) fails e and e.code == "changed_elsewhere"
  })
}

test "a list of papers that makes no sense is refused" {
  play(() => {
    teacher = head_teacher()
    id = ask(teacher, add_family(teacher, "Quispe"), "Killa")
    expect set_papers(teacher, id, [paper("Photo", 10, 9)]) fails e
      and e.message == "A paper can't expire before it's ready."
    twice = listing(seen_by(teacher, id).value, [paper("Photo", 1), paper("Photo", 1)])
    expect teacher.send(twice) fails e and e.message == "The same paper is on the list twice."
  })
}

test "a refusal says just what's wrong" {
  play(() => {
    teacher = head_teacher()
    quispe = with_parent(teacher, "Quispe", "rosa")
    (id, trip) = (ask(teacher, quispe.id, "Killa"), plan_trip(teacher, 1))
    set_papers(teacher, id, [paper("Photo", 1)])
    expect add_family(teacher, "\u{ad}") fails e
      and e.message == "Enter surnames of up to 60 characters."
      and e.field == "name"
    expect correct(quispe.parent, id, Details { child: "Inti", kind: :other }) fails e
      and e.message == "Its papers are listed, so ask the teacher."
    expect move_trip(teacher, trip, 1) fails e and e.message == "Choose another day."

    record_trip(teacher, trip, [id])
    expect reopen(teacher, id) fails e and e.message == "Say why it's being reopened."
    reopen(teacher, id, :sent_back)
    expect delete(teacher, id) fails e and e.message == "This request stays on its trip's record."
  })
}

// Only the last two of these can be seen.
const pieces = [
  " ",
  "\u{a0}",
  "\u{ad}",
  "\u{200b}",
  "\u{200f}",
  "\u{3164}",
  "\u{fe0f}",
  "\u{e0041}",
  "Ñ",
  "李",
]

test "a new or corrected name is taken just if some of it can be seen" {
  play(() => {
    teacher = head_teacher()
    quispe = with_parent(teacher, "Quispe", "rosa")
    id = ask(teacher, quispe.id, "Killa")
    sender = if each(true, false) { teacher } else { quispe.parent }
    for i, first in pieces {
      for j, second in pieces {
        // A name that's plainly blank doesn't fit the type, so it can't be sent from here.
        child = ChildName.of("{first}{second}") else continue
        named = Details { child, kind: :transfer }
        change = Edit.of(seen_by(sender, id).value.details, named)
        expected = if max(i, j) >= 8 { 200 } else { 400 }
        expect sender.post_call(Server.requests.ask(quispe.id, named)).status() == expected
        expect sender.post_call(Server.requests.correct(id, change)).status() == expected
      }
    }
  })
}

test "a family, a paper or an account isn't given a name that can't be seen" {
  play(() => {
    teacher = head_teacher()
    quispe = add_family(teacher, "Quispe")
    id = ask(teacher, quispe, "Killa")
    set_papers(teacher, id, [paper("Photo", 1)])
    unseen: Text = each("\u{ad}", "\u{200b} \u{3164}")

    (saved, renamed) = (FamilyDetails { name: "Quispe" }, FamilyDetails { name: unseen })
    expect teacher.send(Server.families.add(renamed)) fails e and e.field == "name"
    expect teacher.send(Server.families.change(quispe, Edit.of(saved, renamed))) fails e
      and e.field == "name"

    for listed in [[paper(unseen, 1), paper("Card", 1)], [paper("Photo", 1), paper(unseen, 1)]] {
      expect set_papers(teacher, id, listed) fails e
        and e.message == "Name the paper, in up to 80 characters."
    }

    refusal = "Enter a name of up to 100 characters."
    expect teacher.send(Server.account.change_name(Edit.of("Admin", unseen))) fails e
      and e.message == refusal
    expect teacher.send(Server.people.invite(unseen, "ann@example.com", :parent)) fails e
      and e.message == refusal
    expect anonymous()
        .send(Server.account.join(unseen, "bo@example.com", "a-password", none)) fails e
      and e.message == refusal
    expect teacher.send(Server.people.list()).map(person => copy person.name) == ["Admin"]
  })
}

test "a paper whose invisible name was saved earlier can stay on its list" {
  saved = [paper("\u{ad}", 1)]
  check_own_papers([paper("\u{ad}", 2)], saved)
  expect check_own_papers([paper("\u{3164}", 1)], saved) fails _
}

test "a paper whose invisible name was saved earlier isn't copied to another request" {
  check_can_be_copied([paper("Photo", none), from_folder("id")])
  expect check_can_be_copied([paper("Photo", none), paper("\u{ad}", none)]) fails e
    and e.message == "One of this request's papers has no name. Give it one first."
}

test "a request is saved once, even if it's sent again after the server is killed" {
  play(() => {
    quispe = with_parent(head_teacher(), "Quispe", "rosa")
    same_call = quispe.parent.with_header("idempotency-key", "first-request")
    id = ask(same_call, quispe.id, "Killa")
    kill()
    start([])
    expect ask(same_call, quispe.id, "Killa") == id
    expect quispe.parent.send(Server.requests.list()).size == 1
  })
}

// ## Through the page

test "a request isn't made for a child whose name is invisible" with test_tabs {
  play(() => {
    teacher = head_teacher()
    tab = with_parent(teacher, "Quispe", "rosa").parent.open_tab("/")
    tab.click("New request")
    tab.type("Child's full name", "\u{ad}")
    for target in ["Transfer to another school", "Make the request"] { tab.click(target) }
    expect teacher.send(Server.requests.list()).is_empty()
    expect tab.is_visible("Enter the child's name, in up to 80 characters.")
    expect tab.attribute("Child's full name", "aria-invalid") == "true"

    tab.type("Child's full name", "Ñusta")
    tab.click("Make the request")
    expect teacher.open_tab("/").texts(css("#unplaced a")) == ["Ñusta"]
  })
}

test "an invisible name is refused in Spanish too" with test_tabs {
  play(() => {
    tab = head_teacher().open_tab("/families?lang=es")
    tab.click(css("main > header button"))
    tab.type(css("dialog input[required]"), "\u{ad}")
    tab.click(css("dialog button.primary"))
    expect tab.is_visible("Escriba los apellidos, con 60 caracteres como máximo.")
  })
}

test "the teacher finds any request in the table, newest first" with test_tabs {
  play(() => {
    teacher = head_teacher()
    (quispe, mamani) = (add_family(teacher, "Quispe"), add_family(teacher, "Mamani"))
    _ = plan_trip(teacher, 10)
    set_papers(teacher, ask(teacher, quispe, "Killa", :other), [paper("Photo", 1)])
    wait(24h)
    withdraw(teacher, ask(teacher, mamani, "Túpac", :study_certificate))

    tab = teacher.open_tab("/requests")
    expect tab.texts(css("tbody td")) == [
      "Túpac", "Certificate of studies", "Mamani", "Mar 2, 2027", "Withdrawn", "",
      "Killa", "Other paperwork", "Quispe", "Mar 1, 2027", "Has a trip", "Mar 10, 2027",
    ]
    tab.type(css("input[type=search]"), "tupac")
    wait(1s)
    expect tab.texts(css("tbody a")) == ["Túpac"]
  })
}

test "a parent who asks over and over can't bury the teacher's desk" with test_tabs {
  play(() => {
    teacher = head_teacher()
    quispe = with_parent(teacher, "Quispe", "rosa")
    asking = Server.requests.ask(quispe.id, Details { child: "Killa", kind: :other })
    for _ in 0..250 { _ = quispe.parent.post_call(asking) }
    expect teacher.send(Server.requests.list()).size == 200

    phone = quispe.parent.open_tab("/requests/{quispe.parent.send(Server.requests.list())[0].id}")
    phone.click("Español")
    phone.type("Escriba un mensaje", "Hola")
    phone.click("Enviar")
    expect phone.is_visible("Hizo demasiados cambios hoy. Intente otra vez mañana.")
    expect phone.value("Escriba un mensaje") == "Hola"
  })
}
