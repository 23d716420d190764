import calls { Edit }
import test_tabs { BrowserTab, css }
import server/scenarios { TestClient, wait }
import ./main { play }
import ./village { ask, head_teacher, paper, set_papers, with_parent }

with scenarios

test "a family and the teacher read one history, and each other's messages" with test_tabs {
  play(() => {
    teacher = head_teacher()
    quispe = with_parent(teacher, "Quispe", "rosa")
    id = ask(quispe.parent, quispe.id, "Killa")
    wait(24h)
    for _ in 0..2 { set_papers(teacher, id, [paper("Photo", none)]) }
    (phone, desk) = (quispe.parent.open_tab("/requests/{id}"), teacher.open_tab("/requests/{id}"))
    phone.type("Write a message", "We'll have the photo on Friday.")
    phone.set_network(:lost_reply(1))
    phone.click("Send")
    wait(45s)

    expect phone.value("Write a message") == ""
    expect desk.texts(css(".history p")) == [
      "The request was made.",
      "The list of papers was updated.",
      "We'll have the photo on Friday.",
    ]
    expect phone.texts(css(".history small")) == [
      "Mar 1, 2027 · Parent: rosa",
      "Mar 2, 2027 · Teacher: Admin",
      "Mar 2, 2027 · Parent: rosa",
    ]
  })
}

test "another family can't read a history or write in it" {
  play(() => {
    teacher = head_teacher()
    id = ask(teacher, with_parent(teacher, "Quispe", "rosa").id, "Killa")
    juan = with_parent(teacher, "Mamani", "juan").parent
    expect juan.send(Server.history.of(id)) fails e and e.kind is :not_found
    expect juan.send(Server.history.write(id, "Hello")) fails e and e.kind is :not_found
  })
}

test "erasing one request's history leaves the others'" {
  var db = State {}
  entry = paperwork.Entry {
    day: village.march(1),
    author_id: "rosa",
    is_by_teacher: false,
    event: :asked,
  }

  for request_id in ["killa", "inti"] {
    for place in 0..3 {
      db.history.insert((request_id, place), Private("quispe", entry))
    }
  }

  erase(edit db, "killa")
  expect db.history.size() == 3 and db.history.count_under("inti") == 3
}

fn rename(member: TestClient, name: Str) {
  _ = member.send(Server.account.change_name(Edit.of(member.send(Server.account.my_name()), name)))
}

test "a parent can't sign a message as the teacher by changing their name" with test_tabs {
  play(() => {
    teacher = head_teacher()
    quispe = with_parent(teacher, "Quispe", "rosa")
    id = ask(teacher, quispe.id, "Killa")
    rename(quispe.parent, "Admin (teacher)")
    quispe.parent.send(Server.history.write(id, "There's no need to renew the card."))
    signatures = teacher.open_tab("/requests/{id}").texts(css(".history small"))
    expect signatures[1] != signatures[0]
  })
}

test "whatever people call themselves, a signature first says which kind of person wrote it" (
  name: state.UserName,
) with test_tabs {
  set_time_limit(5m)
  play(() => {
    teacher = head_teacher()
    quispe = with_parent(teacher, "Quispe", "rosa")
    id = ask(teacher, quispe.id, "Killa")
    quispe.parent.send(Server.history.write(id, "Hello"))
    for member in [copy teacher, copy quispe.parent] { rename(member, name) }

    tab = quispe.parent.open_tab("/requests/{id}")
    expect signed_as(tab) == ["Teacher", "Parent"]
    tab.click("Español")
    expect signed_as(tab) == ["Docente", "Madre o padre"]
  })
}

// The words that come between each entry's date and the first colon.
fn signed_as(tab: BrowserTab) -> List<Text> {
  tab.texts(css(".history small")).map(line => Text((line.cut_text(" · ").1 else "").cut(':').0))
}
