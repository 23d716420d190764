import calls { Edit }
import tasks
import test_tabs { BrowserTab, css }
import server/scenarios { TestClient, wait }
import ../share/details { Details }
import ./account { joined }
import ./families
import ./home
import ./main { play }
import ./people { id_of, invited }
import ./village {
  ask, correct, head_teacher, march, paper, seen_by, set_papers, with_parent, withdraw,
}

with scenarios

test "a family and the teacher read one history, and each other's messages" with test_tabs {
  play(() => {
    teacher = head_teacher()
    quispe = with_parent(teacher, "Quispe", "rosa")
    id = ask(quispe.parent, quispe.id, "Killa")
    wait(24h)
    for _ in 0..2 { set_papers(teacher, id, [paper("Photo", none)]) }
    (phone, desk) = (quispe.parent.open_tab("/requests/{id}"), teacher.open_tab("/requests/{id}"))
    phone.type("Write a message", "We'll have the photo on Friday.")
    phone.set_network(:lost_reply(1))
    phone.click("Send")
    wait(45s)

    expect phone.value("Write a message") == ""
    expect desk.texts(css(".history p")) == [
      "The request was made.",
      "The list of papers was updated.",
      "We'll have the photo on Friday.",
    ]
    expect phone.texts(css(".history small")) == [
      "Mar 1, 2027 · Parent: rosa",
      "Mar 2, 2027 · Teacher: Admin",
      "Mar 2, 2027 · Parent: rosa",
    ]
  })
}

test "another family can't read a history or write in it" {
  play(() => {
    teacher = head_teacher()
    id = ask(teacher, with_parent(teacher, "Quispe", "rosa").id, "Killa")
    juan = with_parent(teacher, "Mamani", "juan").parent
    expect juan.send(Server.history.of(id)) fails e and e.kind is :not_found
    expect juan.send(Server.history.write(id, "Hello")) fails e and e.kind is :not_found
  })
}

test "erasing one request's history leaves the others'" {
  var db = State {}
  entry = SavedEntry { day: march(1), author_id: "rosa", is_by_teacher: false, event: :asked }

  for request_id in ["killa", "inti"] {
    for place in 0..3 {
      db.history.insert((request_id, place), Private("quispe", entry))
    }
  }

  erase(edit db, "killa")
  expect db.history.size() == 3 and db.history.count_under("inti") == 3
}

fn rename(member: TestClient, name: Str) {
  _ = member.send(Server.account.change_name(Edit.of(member.send(Server.account.my_name()), name)))
}

test "a parent can't sign a message as the teacher by changing their name" with test_tabs {
  play(() => {
    teacher = head_teacher()
    quispe = with_parent(teacher, "Quispe", "rosa")
    id = ask(teacher, quispe.id, "Killa")
    rename(quispe.parent, "Admin (teacher)")
    quispe.parent.send(Server.history.write(id, "There's no need to renew the card."))
    signatures = teacher.open_tab("/requests/{id}").texts(css(".history small"))
    expect signatures[1] != signatures[0]
  })
}

test "whatever people call themselves, a signature first says which kind of person wrote it" (
  name: state.UserName,
) with test_tabs {
  set_time_limit(5m)
  play(() => {
    teacher = head_teacher()
    quispe = with_parent(teacher, "Quispe", "rosa")
    for member in [copy teacher, copy quispe.parent] { rename(member, name) }
    id = ask(teacher, quispe.id, "Killa")
    quispe.parent.send(Server.history.write(id, "Hello"))

    tab = quispe.parent.open_tab("/requests/{id}")
    expect signed_as(tab) == ["Teacher", "Parent"]
    tab.click("Español")
    expect signed_as(tab) == ["Docente", "Madre o padre"]
  })
}

// The words that come between each entry's date and the first colon.
fn signed_as(tab: BrowserTab) -> List<Text> {
  tab.texts(css(".history small")).map(line => Text((line.cut_text(" · ").1 else "").cut(':').0))
}

data Couple { family_id: Text, rosa: TestClient, juan: TestClient }

fn couple(teacher: TestClient) -> Couple {
  (quispe, juan) = (with_parent(teacher, "Quispe", "rosa"), joined("juan"))
  teacher.send(Server.families.add_parent(id_of(teacher, "juan"), quispe.id))
  rename(quispe.parent, "Rosa")
  rename(juan, "Juan")
  Couple { family_id: quispe.id, rosa: quispe.parent, juan }
}

test "a parent can't take the name of another in their family, or a teacher another teacher's"
    with test_tabs {
  play(() => {
    teacher = head_teacher()
    tab = couple(teacher).juan.open_tab("/account")
    tab.type("Your name", " ROSA ")
    tab.click("Change name")
    expect tab.is_visible("Another parent in your family has that name. Add a surname.")

    rename(with_parent(teacher, "Mamani", "eva").parent, "Rosa")
    expect rename(invited("ann", :teacher).0, "Admin") fails e
      and e.message == "Another teacher has that name. Add a surname."
  })
}

test "an entry keeps the name that its author had then, on the desk too" with test_tabs {
  play(() => {
    teacher = head_teacher()
    Couple { family_id, juan, .. } = couple(teacher)
    id = ask(juan, family_id, "Killa")
    juan.send(Server.history.write(id, "We're staying."))
    withdraw(juan, id)
    rename(juan, "Juan Carlos")
    juan.send(Server.history.write(id, "Thank you."))

    expect teacher.open_tab("/requests/{id}").texts(css(".history small"))[1..] == [
      "Mar 1, 2027 · Parent: Juan",
      "Mar 1, 2027 · Parent: Juan",
      "Mar 1, 2027 · Parent: Juan Carlos",
    ]
    desk = teacher.open_tab("/")
    expect desk.texts(css("#unanswered small"))
      == ["Mar 1, 2027 · Juan", "Mar 1, 2027 · Juan Carlos"]
    expect desk.texts(css("#withdrawals small")) == ["Mar 1, 2027 · Juan"]
  })
}

test "an entry from before names were kept has its account's name" {
  var db = State {}
  db.names.insert("rosa", "Rosa")
  entry = SavedEntry { day: march(1), author_id: "rosa", is_by_teacher: false, event: :asked }

  expect shown(db, entry).author == "Rosa"
}

test "someone who already shares a name can save it as it is, or change it to a free one" {
  play(() => {
    teacher = head_teacher()
    (quispe, namesake) = (with_parent(teacher, "Quispe", "rosa"), joined("eva"))
    rename(namesake, "rosa")
    teacher.send(Server.families.add_parent(id_of(teacher, "eva"), quispe.id))
    for name in ["rosa", "Rosa Eva"] { rename(namesake, name) }
    expect rename(namesake, "rosa") fails _
  })
}

type Pick = Int where 0 <= it <= 4

// Names that read the same have the same number.
const names = [("Rosa", 0), (" RO\u{ad}SA ", 0), ("Rósa", 1), ("Ro\u{301}sa", 1), ("Juan", 2)]

data Signer {
  client: TestClient,
  is_teacher: Bool,
  family: Text?,
  name: Text,
  reading: Int? = none,
}

test "a name is refused just if a peer has it, and no signature ever changes" (
  steps: [(Pick, Pick); 8],
) {
  set_time_limit(5m)
  play(() => {
    teacher = head_teacher()
    Couple { family_id, rosa, juan } = couple(teacher)
    (mamani, (ann, ann_id)) = (with_parent(teacher, "Mamani", "eva"), invited("ann", :teacher))
    teacher.send(Server.families.add_parent(ann_id, mamani.id))
    var signers: List<Signer> = [
      Signer { client: rosa, is_teacher: false, family: "Quispe", name: "Rosa", reading: 0 },
      Signer { client: juan, is_teacher: false, family: "Quispe", name: "Juan", reading: 2 },
      Signer { client: mamani.parent, is_teacher: false, family: "Mamani", name: "eva" },
      Signer { client: ann, is_teacher: true, family: "Mamani", name: "ann" },
      Signer { client: copy teacher, is_teacher: true, family: none, name: "Admin" },
    ]
    id = ask(rosa, family_id, "Killa")
    var signatures: List<Text> = ["Rosa"]
    for (who, pick) in steps {
      (signer, (name, reading)) = (copy signers[who], names[pick])
      var is_taken = false
      for i, other in signers {
        is_peer = other.family == signer.family or (other.is_teacher and signer.is_teacher)
        if i != who and is_peer and other.reading == reading { is_taken = true }
      }

      status =
        signer.client.post_call(Server.account.change_name(Edit.of(signer.name, name))).status()
      expect status == if is_taken { 400 } else { 200 }
      if not is_taken { signers[who] = Signer { ..signer, name, reading } }
      if signer.is_teacher or signer.family == "Quispe" {
        signer.client.send(Server.history.write(id, "Hello"))
        signatures.push(signers[who].name)
      }

      expect teacher.send(Server.history.of(id)).map(entry => copy entry.author) == signatures
    }
  })
}

test "if two parents take one name at once, just one of them gets it" {
  play(() => {
    Couple { rosa, juan, .. } = couple(head_teacher())
    senders = [copy rosa, copy juan]
    sent = [
      Server.account.change_name(Edit.of("Rosa", "Sisa")),
      Server.account.change_name(Edit.of("Juan", "SISA")),
    ]
    simulate(only: [], () => {
      saved = tasks.map_index(2, i => senders[i].post_call(sent[i]).status() == 200)
      expect saved[0] != saved[1]
    })
  })
}

type Change = ask | write | correct | withdraw

fn make(change: Change, author: TestClient, family_id: Str, request_id: Str) {
  details = seen_by(author, request_id).value.details
  match change {
    :ask => _ = ask(author, family_id, "Killa")
    :write => author.send(Server.history.write(request_id, "Hello"))
    :correct => correct(author, request_id, Details { ..details, kind: :other })
    :withdraw => withdraw(author, request_id)
  }
}

test "a parent gets 200 changes of any kind in a day, and uses up nobody else's" {
  set_time_limit(5m)
  play(() => {
    teacher = head_teacher()
    quispe = with_parent(teacher, "Quispe", "rosa")
    (rosa, luis) = (quispe.parent, joined("luis"))
    teacher.send(Server.families.add_parent(id_of(teacher, "luis"), quispe.id))
    for _ in 0..50 {
      id = ask(rosa, quispe.id, "Killa")
      for change in [Change.write, :correct, :withdraw] { make(change, rosa, quispe.id, id) }
    }

    (change, id) = (each(Change.ask, :write, :correct, :withdraw), ask(teacher, quispe.id, "Inti"))
    before = teacher.send(Server.home.mine())
    expect make(change, rosa, quispe.id, id) fails e and e.message.contains("try again tomorrow")
    expect teacher.send(Server.home.mine()) == before

    make(change, luis, quispe.id, id)
    wait(24h)
    make(change, rosa, quispe.id, ask(teacher, quispe.id, "Sisa"))
  })
}
