// Each person's first screen.
import test_tabs { css }
import server/scenarios { TestClient, becomes_true, wait }
import ./account { joined, signed_in }
import ./families
import ./main { play }
import ./people { id_of }
import ./village {
  add_family, ask, delete, head_teacher, paper, plan_trip, reopen, set_papers, texts_at,
  with_parent, withdraw,
}

with scenarios, test_tabs

test "a newcomer's page opens up once the teacher lets them in" {
  play(() => {
    (teacher, tab) = (head_teacher(), joined("rosa").open_tab("/"))
    expect tab.is_visible("You're almost in")
    teacher.send(Server.families.add_parent(id_of(teacher, "rosa"), add_family(teacher, "Quispe")))
    expect becomes_true(5s, () => tab.is_visible("The Quispe family"))
  })
}

test "a parent asks once on a bad connection, corrects the request and withdraws it" {
  play(() => {
    tab = with_parent(head_teacher(), "Quispe", "rosa").parent.open_tab("/")
    tab.click("New request")
    tab.type("Child's full name", "Kila")
    tab.click("Certificate of studies")
    tab.set_network(each(:lost_request(1), :lost_reply(1)))
    tab.click("Make the request")
    wait(45s)
    expect tab.is_visible("Certificate of studies · Quispe family · asked on March 1, 2027")
    expect not tab.is_visible("Delete")

    tab.click("Correct")
    tab.type("Child's full name", "Killa")
    tab.click("Save")
    tab.click("Withdraw")
    tab.click("Withdraw it")
    tab.visit("/")
    expect tab.texts(css("article h3")) == ["Killa"]
    expect tab.texts(css(".verdict")) == ["This request was withdrawn"]
  })
}

test "a request that the teacher enters shows for its family, until it's deleted" {
  play(() => {
    teacher = head_teacher()
    (phone, desk) =
      (with_parent(teacher, "Quispe", "rosa").parent.open_tab("/"), teacher.open_tab("/"))
    desk.click("New request")
    desk.type("Family", "Quispe")
    desk.type("Child's full name", "Killa")
    desk.click("Transfer to another school")
    desk.click("Make the request")
    expect becomes_true(5s, () => phone.is_visible("Killa"))

    desk.click("Delete")
    desk.click("Delete it")
    expect desk.address() == "/"
    expect becomes_true(5s, () => not phone.is_visible("Killa"))
  })
}

test "a family reads what each of its requests needs, and nothing of another's" {
  play(() => {
    teacher = head_teacher()
    quispe = with_parent(teacher, "Quispe", "rosa")
    _ = (
      plan_trip(teacher, 20),
      plan_trip(teacher, 10),
      ask(teacher, add_family(teacher, "Mamani"), "Amaru"),
    )
    set_papers(teacher, ask(teacher, quispe.id, "Killa"), [paper("Photo", 11)])
    set_papers(teacher, ask(teacher, quispe.id, "Inti"), [
      paper("Photo", 12), paper("Health card", 1, 15),
    ])
    set_papers(teacher, ask(teacher, quispe.id, "Sisa"), [paper("Receipt", 25, 25)])
    set_papers(teacher, ask(teacher, quispe.id, "Wayra"), [
      paper("Letter", none), paper("Photo", 1, 30),
    ])

    tab = quispe.parent.open_tab("/")
    expect tab.texts(css("article h3")) == ["Inti", "Sisa", "Wayra", "Killa"]
    expect tab.texts(css(".verdict strong, .verdict p")) == [
      "Renew: Health card",
      "Health card: expires on March 15, 2027.",
      "The first trip that it could then take is on March 20, 2027.",
      "A trip between March 12, 2027 and March 15, 2027 would work with the papers as they are.",
      "Waiting for a trip to be planned",
      "No trip is planned on or after March 25, 2027.",
      "Only a trip on March 25, 2027 would work with the papers as they are.",
      "Waiting for: Letter",
      "Letter: nobody knows yet when it will be ready.",
      "The first trip that it could then take is on March 10, 2027.",
      "Goes on Saturday, March 20, 2027",
      "Every paper will be ready and unexpired that day.",
    ]
    expect tab.texts(css("#trips strong"))
      == ["Wednesday, March 10, 2027", "Saturday, March 20, 2027"]
    expect not tab.received_text().contains(each("Amaru", "Mamani"))
  })
}

test "a family's page has each request's status, and the desk has those without a trip" {
  play(() => {
    teacher = head_teacher()
    (quispe, _) = (add_family(teacher, "Quispe"), plan_trip(teacher, 5))
    ids = ["Killa", "Inti", "Sisa"].map(child => ask(teacher, quispe, child))
    set_papers(teacher, ids[0], [paper("Photo", 1)])
    set_papers(teacher, ids[1], [paper("Letter", none, 20)])
    set_papers(teacher, ids[2], [paper("Receipt", 10)])
    wait(5 * 24h)
    expect texts_at(teacher, "/families/{quispe}", "#requests a, #requests .badge")
      == ["Sisa", "Needs a trip", "Inti", "Waiting for a paper", "Killa", "To be confirmed"]
    expect texts_at(teacher, "/", "#unplaced h2, #unplaced a")
      == ["Not on a trip yet", "Sisa", "Inti"]
    expect texts_at(teacher, "/requests/{ids[1]}", ".paper-label small")
      == ["No ready date yet, and expires on Mar 20, 2027"]
  })
}

test "a paper runs out at midnight in the village, on a page that was left open" {
  play(() => {
    teacher = head_teacher()
    quispe = with_parent(teacher, "Quispe", "rosa")
    set_papers(teacher, ask(teacher, quispe.id, "Killa"), [paper("Receipt", 1, 1)])
    tab = quispe.parent.open_tab("/")
    wait(19h)
    expect tab.is_visible("Waiting for a trip to be planned")
    _ = plan_trip(teacher, 5)
    expect becomes_true(5s, () => tab.is_visible("Receipt: expires on March 1, 2027."))
    wait(1h + 1m)
    expect tab.is_visible("Receipt: expired on March 1, 2027.")
  })
}

test "a family can read its request in Spanish" {
  play(() => {
    teacher = head_teacher()
    quispe = with_parent(teacher, "Quispe", "rosa")
    _ = plan_trip(teacher, 20)
    set_papers(teacher, ask(teacher, quispe.id, "Killa"), [paper("Partida", 1, 15)])
    tab = quispe.parent.open_tab("/")
    tab.click("Español")
    expect tab.is_visible("Familia Quispe") and tab.is_visible("Renovar: Partida")
    tab.click("English")
    expect tab.is_visible("Renew: Partida")
  })
}

// ## The teacher's desk

test "an empty desk says how to begin" {
  play(() => {
    tab = head_teacher().open_tab("/")
    expect tab.has_text(css("#unplaced"), "Add the school's families and plan a trip")
    expect tab.is_visible("No trip is planned yet.") and tab.count(css(".alert")) == 0
  })
}

test "today's trip is still to come" {
  play(() => {
    teacher = head_teacher()
    _ = plan_trip(teacher, 1)
    tab = teacher.open_tab("/")
    expect tab.texts(css("article p")) == ["No requests · today"] and tab.count(css(".alert")) == 0
  })
}

test "the desk has each open request once, on its trip or with what it needs" {
  play(() => {
    teacher = head_teacher()
    quispe = add_family(teacher, "Quispe")
    for day in [20, 2, 10] { _ = plan_trip(teacher, day) }
    ids = ["Amaru", "Killa", "Inti", "Sisa", "Wayra", "Yaku"].map(
      child => ask(teacher, quispe, child)
    )
    set_papers(teacher, ids[1], [paper("Photo", 11)])
    set_papers(teacher, ids[2], [paper("Card", 1, 15), paper("Receipt", 12, 19)])
    set_papers(teacher, ids[3], [paper("Photo", 20)])
    set_papers(teacher, ids[4], [paper("Photo", 1)])
    withdraw(teacher, ids[5])
    _ = joined("rosa")
    wait(7 * 24h)

    tab = teacher.open_tab("/")
    expect tab.texts(css(".alert")) == [
      "How did the trip of March 2, 2027 go? Record it",
      "1 parent is waiting to be put in a family. See who",
    ]
    expect tab.texts(css("#unplaced a, #unplaced p, #unplaced .badge"))
      == ["Inti", "Renew: Card and Receipt", "Needs renewing", "Amaru", "Papers not listed"]
    expect tab.texts(css("article a, article p")) == [
      "Wednesday, March 10, 2027", "No requests · in 2 days",
      "Saturday, March 20, 2027", "2 requests · in 1 week", "Killa", "Sisa",
    ]
  })
}

test "a family's message stays on the desk until it's answered, or for 30 days" {
  play(() => {
    teacher = head_teacher()
    quispe = with_parent(teacher, "Quispe", "rosa")
    id = ask(teacher, quispe.id, "Killa")
    quispe.parent.send(Server.history.write(id, "We have the photo."))
    set_papers(teacher, id, [paper("Photo", 1)])
    wait(29 * 24h)
    back = head_teacher()
    tab = back.open_tab("/")
    expect tab.texts(css("#unanswered p, #unanswered small"))
      == ["We have the photo.", "Mar 1, 2027 · rosa"]
    if each(true, false) { back.send(Server.history.write(id, "Thank you.")) } else { wait(24h) }
    expect becomes_true(5s, () => not tab.is_visible(css("#unanswered")))
  })
}

test "a family's thanks don't push its question off the desk" {
  play(() => {
    teacher = head_teacher()
    quispe = with_parent(teacher, "Quispe", "rosa")
    id = ask(teacher, quispe.id, "Killa")
    texts: List<Text> = ["We've lost the card. What should we do?", "Thank you."]
    for text in texts { quispe.parent.send(Server.history.write(id, text)) }
    expect teacher.open_tab("/").texts(css("#unanswered p")) == texts
  })
}

type Talk = parent_writes(on_first: Bool) | teacher_writes(on_first: Bool) | ten_days_pass
data Waiting { request_id: Text, text: Text, age: Int = 0 }

test "the desk has just the messages that are unanswered and recent" (steps: [Talk; 10]) {
  set_time_limit(5m)
  play(() => {
    var teacher = head_teacher()
    quispe = with_parent(teacher, "Quispe", "rosa")
    (first, second) = (ask(teacher, quispe.id, "Killa"), ask(teacher, quispe.id, "Inti"))
    var rosa = copy quispe.parent, waiting = List<Waiting>()
    for i, step in steps {
      match step {
        :parent_writes(on_first) => {
          message = Waiting { request_id: if on_first { first } else { second }, text: "No. {i}" }
          rosa.send(Server.history.write(message.request_id, message.text))
          waiting.push(message)
        }
        :teacher_writes(on_first) => {
          id = if on_first { first } else { second }
          teacher.send(Server.history.write(id, "Yes."))
          waiting.retain(it => it.request_id != id)
        }
        :ten_days_pass => {
          wait(10 * 24h)
          teacher = head_teacher()
          rosa = signed_in("rosa")
          for edit message in waiting { message.age += 10 }
          waiting.retain(it => it.age < 30)
        }
      }

      :teacher(desk) = teacher.send(Server.home.mine()) else panic("a teacher gets the desk")
      expect desk.unanswered.map(it => (copy it.request_id, copy it.text)).sorted()
        == waiting.map(it => (copy it.request_id, copy it.text)).sorted()
    }
  })
}

// ## Withdrawals

fn withdrawals_on_the_desk(teacher: TestClient) -> List<Text> {
  texts_at(teacher, "/", "#withdrawals a, #withdrawals li p, #withdrawals small")
}

type Sequel = answer | reopening | silence

test "the desk shows a parent's withdrawal for 30 days, or until a teacher has seen to it" {
  play(() => {
    teacher = head_teacher()
    quispe = with_parent(teacher, "Quispe", "rosa")
    (killa, inti) = (ask(teacher, quispe.id, "Killa"), ask(teacher, quispe.id, "Inti"))
    teacher.send(Server.history.write(killa, "I'll take it tomorrow."))
    withdraw(quispe.parent, killa)
    withdraw(teacher, inti)
    expected: List<Text> = ["Killa", "Transfer to another school", "Mar 1, 2027 · rosa"]
    expect withdrawals_on_the_desk(teacher) == expected

    wait(48h)
    match each(Sequel.answer, Sequel.reopening, Sequel.silence) {
      :answer => teacher.send(Server.history.write(killa, "I won't take it, then."))
      :reopening => reopen(teacher, killa)
      :silence => {
        wait(27 * 24h)
        expect withdrawals_on_the_desk(head_teacher()) == expected
        wait(24h)
      }
    }

    expect withdrawals_on_the_desk(head_teacher()).is_empty()
  })
}

type Deed = withdraws | writes | reopens | deletes
type Turn = act(Deed, by_teacher: Bool, on_first: Bool) | days_pass(Pause)

table Pause  | days: Int {
  day        | 1
  fortnight  | 14
  half_month | 15
}

data Followed { id: Text, child: Text, is_open: Bool = true, withdrawn_on: Int? = none }

test "the desk has just the withdrawals by parents that are recent and not seen to" (
  turns: [Turn; 8],
) {
  set_time_limit(5m)
  play(() => {
    var teacher = head_teacher(), today = 0
    quispe = with_parent(teacher, "Quispe", "rosa")
    var rosa = copy quispe.parent
    var followed: List<Followed> =
      ["Killa", "Inti"].map(child => Followed { id: ask(teacher, quispe.id, child), child })
    opening: List<Turn> = [:act(:withdraws, false, false)]
    for turn in opening + turns {
      match turn {
        :days_pass(pause) => {
          wait(pause.days * 24h)
          today += pause.days
          teacher = head_teacher()
          rosa = signed_in("rosa")
        }
        :act(deed, by_teacher, on_first) => {
          edit request = followed[if on_first { 0 } else { 1 }]
          author = if by_teacher { copy teacher } else { copy rosa }
          match deed {
            :withdraws => if request.is_open {
              withdraw(author, request.id)
              request.is_open = false
              if not by_teacher { request.withdrawn_on = today }
            }
            :writes => {
              author.send(Server.history.write(request.id, "Hello"))
              if by_teacher { request.withdrawn_on = none }
            }
            :reopens => if not request.is_open {
              reopen(teacher, request.id)
              request = Followed { id: request.id, child: request.child }
            }
            :deletes => {
              delete(teacher, request.id)
              request = Followed {
                id: ask(teacher, quispe.id, request.child),
                child: request.child,
              }
            }
          }
        }
      }

      expected = followed.filter(it => it.withdrawn_on is some(day) and today - day < 30)
      :teacher(desk) = teacher.send(Server.home.mine()) else panic("a teacher gets the desk")
      expect desk.withdrawals.map(it => copy it.child)
        == expected.sorted_by(it => (it.withdrawn_on else 0, it.id[..])).map(it => copy it.child)
    }
  })
}
