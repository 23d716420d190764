// What a parent sees and does, through the page.
import test_tabs { css }
import server/scenarios { becomes_true, wait }
import ./account { joined }
import ./families
import ./main { play }
import ./people { id_of }
import ./village { add_family, ask, head_teacher, paper, plan_trip, set_papers, with_parent }

with scenarios, test_tabs

test "a newcomer's page opens up once the teacher lets them in" {
  play(() => {
    (teacher, tab) = (head_teacher(), joined("rosa").open_tab("/"))
    expect tab.is_visible("You're almost in")
    teacher.send(Server.families.add_parent(id_of(teacher, "rosa"), add_family(teacher, "Quispe")))
    expect becomes_true(5s, () => tab.is_visible("The Quispe family"))
  })
}

test "a parent asks once on a bad connection, corrects the request and withdraws it" {
  play(() => {
    tab = with_parent(head_teacher(), "Quispe", "rosa").parent.open_tab("/")
    tab.click("New request")
    tab.type("Child's full name", "Kila")
    tab.click("Certificate of studies")
    tab.set_network(each(:lost_request(1), :lost_reply(1)))
    tab.click("Make the request")
    wait(45s)
    expect tab.is_visible("Certificate of studies · Quispe family · asked on March 1, 2027")
    expect not tab.is_visible("Delete")

    tab.click("Correct")
    tab.type("Child's full name", "Killa")
    tab.click("Save")
    tab.click("Withdraw")
    tab.click("Withdraw it")
    tab.visit("/")
    expect tab.texts(css("article h3")) == ["Killa"]
    expect tab.texts(css(".verdict")) == ["This request was withdrawn"]
  })
}

test "a request that the teacher enters shows for its family, until it's deleted" {
  play(() => {
    teacher = head_teacher()
    (phone, desk) =
      (with_parent(teacher, "Quispe", "rosa").parent.open_tab("/"), teacher.open_tab("/"))
    desk.click("New request")
    desk.type("Family", "Quispe")
    desk.type("Child's full name", "Killa")
    desk.click("Transfer to another school")
    desk.click("Make the request")
    expect becomes_true(5s, () => phone.is_visible("Killa"))

    desk.click("Delete")
    desk.click("Delete it")
    expect desk.address() == "/"
    expect becomes_true(5s, () => not phone.is_visible("Killa"))
  })
}

test "a family reads what each of its requests needs, and nothing of another's" {
  play(() => {
    teacher = head_teacher()
    quispe = with_parent(teacher, "Quispe", "rosa")
    _ = (
      plan_trip(teacher, 20),
      plan_trip(teacher, 10),
      ask(teacher, add_family(teacher, "Mamani"), "Amaru"),
    )
    set_papers(teacher, ask(teacher, quispe.id, "Killa"), [paper("Photo", 11)])
    set_papers(teacher, ask(teacher, quispe.id, "Inti"), [
      paper("Photo", 12), paper("Health card", 1, 15),
    ])
    set_papers(teacher, ask(teacher, quispe.id, "Sisa"), [paper("Receipt", 25, 25)])
    set_papers(teacher, ask(teacher, quispe.id, "Wayra"), [
      paper("Letter", none), paper("Photo", 1, 30),
    ])

    tab = quispe.parent.open_tab("/")
    expect tab.texts(css("article h3")) == ["Inti", "Sisa", "Wayra", "Killa"]
    expect tab.texts(css(".verdict strong, .verdict p")) == [
      "Renew: Health card",
      "Health card: expires on March 15, 2027.",
      "The first trip that it could then take is on March 20, 2027.",
      "A trip between March 12, 2027 and March 15, 2027 would work with the papers as they are.",
      "Waiting for a trip to be planned",
      "No trip is planned on or after March 25, 2027.",
      "Only a trip on March 25, 2027 would work with the papers as they are.",
      "Waiting for: Letter",
      "Letter: nobody knows yet when it will be ready.",
      "The first trip that it could then take is on March 10, 2027.",
      "Goes on Saturday, March 20, 2027",
      "Every paper will be ready and unexpired that day.",
    ]
    expect tab.texts(css("#trips strong"))
      == ["Wednesday, March 10, 2027", "Saturday, March 20, 2027"]
    expect not tab.received_text().contains(each("Amaru", "Mamani"))
  })
}

test "a paper runs out at midnight in the village, on a page that was left open" {
  play(() => {
    teacher = head_teacher()
    quispe = with_parent(teacher, "Quispe", "rosa")
    set_papers(teacher, ask(teacher, quispe.id, "Killa"), [paper("Receipt", 1, 1)])
    tab = quispe.parent.open_tab("/")
    wait(19h)
    expect tab.is_visible("Waiting for a trip to be planned")
    wait(1h + 1m)
    expect tab.is_visible("Receipt: expired on March 1, 2027.")
  })
}
