// Asking for another request like one. These start from the scene in quispes.tests.
import calls { Edit, Seen }
import tasks
import test_tabs { BrowserTab, css }
import server/scenarios { TestClient, anonymous, wait }
import ../share/details { Details }
import ../share/papers { FolderPaper }
import ./account { joined }
import ./folders
import ./history
import ./main { play }
import ./people
import ./quispes { Quispes, moving, set_up }
import ./requests
import ./village {
  add_family, ask, ask_another, change_paper, correct, delete, events_of, file_paper, filed,
  folder_paper, from_folder, goes_on_the_5th, head_teacher, headline_on, march, outlook_of, paper,
  plan_trip, record_trip, reopen, seen_by, set_papers, texts_at, with_parent, withdraw,
}

with scenarios

// Each paper's name and its versions' dates, and whether it's in the folder.
fn papers_of(reader: TestClient, id: Str) -> List<(FolderPaper, Bool)> {
  seen_by(reader, id).value.papers.map(it => {
    (FolderPaper { name: it.name, versions: it.versions }, it.folder_id is not none)
  })
}

fn in_folder(name: Str, spans: [(Int?, Int?)]) -> (FolderPaper, Bool) {
  (folder_paper(name, spans), true)
}

fn own(name: Str, ready: Int?, expires: Int?) -> (FolderPaper, Bool) {
  (folder_paper(name, [(ready, expires)]), false)
}

test "another request has the same list, and then shares only its folder papers" {
  play(() => {
    Quispes { teacher, rosa, quispe, mothers_id, transfer, .. } = set_up()
    (before, events) = (teacher.send(Server.folders.of(quispe)), events_of(rosa, transfer))
    the_id = in_folder("Mother's ID", [(1, 12)])

    inti = ask_another(teacher, transfer, "Inti")
    expect papers_of(rosa, inti) == [the_id, own("Letter", none, none)]
    expect events_of(rosa, inti) == [:asked] and events_of(rosa, transfer) == events
    after = teacher.send(Server.folders.of(quispe))
    expect after.folder == before.folder and after.requests[..2] == before.requests

    set_papers(teacher, inti, [from_folder(mothers_id), paper("Letter", 2, 28)])
    expect outlook_of(rosa, inti) == :proposed(march(5))
    expect papers_of(rosa, transfer) == [the_id, own("Letter", 8, 28)]

    delete(teacher, transfer)
    expect papers_of(rosa, inti) == [the_id, own("Letter", 2, 28)]
    expect outlook_of(rosa, inti) == :proposed(march(5))
  })
}

test "correcting, withdrawing or deleting either request leaves the other as it is" {
  play(() => {
    Quispes { teacher, rosa, transfer, .. } = set_up()
    inti = ask_another(teacher, transfer, "Inti")
    (changed, other) = each((transfer, inti), (inti, transfer))
    (before, events) = (seen_by(teacher, other).value, events_of(rosa, other))

    correct(teacher, changed, moving("Sisa"))
    withdraw(teacher, changed)
    expect seen_by(teacher, other).value == before
    delete(teacher, changed)
    expect seen_by(teacher, other).value == before and events_of(rosa, other) == events
  })
}

test "another like a closed request goes by the folder as it is, and not by what that one kept" {
  play(() => {
    Quispes { teacher, rosa, quispe, mothers_id, transfer, .. } = set_up()
    set_papers(teacher, transfer, [
      paper("Photo", none, 9),
      from_folder(mothers_id),
      paper("Card", 1),
    ])
    withdraw(rosa, transfer)
    change_paper(teacher, quispe, mothers_id, "Rosa's ID", [(1, 12), (14, none)])
    expect papers_of(rosa, ask_another(teacher, transfer, "Inti")) == [
      own("Photo", none, none),
      in_folder("Rosa's ID", [(1, 12), (14, none)]),
      own("Card", none, none),
    ]
  })
}

test "another like a request that was sent back is on no trip's record" {
  play(() => {
    Quispes { teacher, certificate, trips, .. } = set_up()
    wait(4 * 24h)
    record_trip(teacher, trips[0], [certificate])
    reopen(teacher, certificate, :sent_back)
    another = seen_by(teacher, ask_another(teacher, certificate, "Inti"))
    expect another.value.sent_back.is_empty()
    teacher.send(Server.requests.delete(another))
  })
}

test "another request is a latecomer to a past trip that the first was to go on" {
  play(() => {
    Quispes { teacher, rosa, certificate, .. } = set_up()
    _ = plan_trip(teacher, 12)
    wait(5 * 24h)
    expect outlook_of(rosa, ask_another(teacher, certificate, "Inti")) == :proposed(march(12))
    expect outlook_of(rosa, certificate) == :unconfirmed(march(5))
  })
}

test "a parent's new request has no papers, since only a teacher lists them" {
  play(() => {
    Quispes { rosa, certificate, transfer, .. } = set_up()
    another = seen_by(rosa, ask_another(rosa, each(certificate, transfer), "Inti", :other)).value
    expect another.papers.is_empty() and another.outlook == :unlisted
    expect another.actions == [:correct, :withdraw]
  })
}

test "another isn't made for an invisible name, like a deleted request, or by an outsider" {
  play(() => {
    Quispes { teacher, rosa, quispe, transfer, .. } = set_up()
    juan = with_parent(teacher, "Mamani", "juan").parent
    sisa = rosa.send(Server.requests.ask(quispe, moving("Sisa")))
    withdraw(rosa, sisa)
    delete(teacher, transfer)
    before = teacher.send(Server.requests.list())

    for asker in [copy teacher, copy rosa] {
      expect ask_another(asker, sisa, "\u{ad}") fails e and e.field == "child"
    }

    for (asker, id) in [(juan, sisa), (juan, "unknown"), (teacher, transfer), (rosa, transfer)] {
      expect ask_another(asker, id, "Amaru") fails e
        and e.kind is :not_found
        and e.message == "That request can't be found."
    }

    expect ask_another(joined("mal"), sisa, "Amaru") fails e and e.kind is :forbidden
    expect ask_another(anonymous(), sisa, "Amaru") fails e and e.kind is :signed_out
    expect teacher.send(Server.requests.list()) == before
  })
}

test "asking for another counts toward a parent's daily limit" {
  play(() => {
    Quispes { rosa, transfer, .. } = set_up()
    for _ in 0..200 { _ = ask_another(rosa, transfer, "Inti") }
    expect ask_another(rosa, transfer, "Inti") fails e and e.message.contains("too many changes")
  })
}

test "if the first request and its folder paper go just as another is asked for, no paper is lost" {
  play(() => {
    Quispes { teacher, rosa, quispe, transfer, .. } = set_up()
    card = file_paper(teacher, quispe, "Card", [(1, none)])
    set_papers(teacher, transfer, [from_folder(card)])
    asking = Server.requests.ask_another(transfer, moving("Inti"))
    deleting = Server.requests.delete(seen_by(teacher, transfer))
    removing = Server.folders.remove(quispe, card, Seen.of(filed(teacher, quispe, card)))
    simulate(only: [], () => {
      statuses = tasks.map_index(2, i => {
        if i == 0 { return teacher.post_call(asking).status() }
        teacher.send(deleting)
        teacher.post_call(removing).status()
      })

      expect statuses == [200, 400] or statuses == [404, 200]
      made = teacher.send(Server.requests.list())[1..].map(it => papers_of(rosa, it.id))
      expect made == if statuses[0] == 200 { [[in_folder("Card", [(1, none)])]] } else { [] }
    })
  })
}

// ## Through the page

const child_field = "Child's full name"
const reason_field = "What it's for (optional)"

fn open_form(asker: TestClient, first_id: Str) -> BrowserTab {
  tab = asker.open_tab("/requests/{first_id}")
  tab.click("Ask for another like this")
  tab
}

// The page's child, its summary and reason, and what it says first.
fn top_of(tab: BrowserTab) -> List<Text> {
  tab.texts(css("main h1, main hgroup p, blockquote, .verdict strong"))
}

fn history_on(tab: BrowserTab) -> List<Text> { tab.texts(css(".history p, .history small")) }

test "the form is filled in for the same family, and sending it opens the new request"
    with test_tabs {
  play(() => {
    Quispes { teacher, rosa, transfer, .. } = set_up()
    _ = add_family(teacher, "Mamani")
    tab = open_form(teacher, transfer)
    expect (tab.value(child_field), tab.value(reason_field)) == ("Killa", "Moving to Puno")
    expect tab.is_checked("Transfer to another school")
    expect tab.count(css("select")) == 0
      and tab.texts(css("dialog form > p, dialog form > small")) == [
        "For the Quispe family.",
        "It starts with the same list of papers. Those that aren't in the folder will have no dates.",
      ]

    tab.type(child_field, "Inti")
    tab.set_network(each(:ok, :lost_reply(1)))
    tab.click("Make the request")
    wait(45s)
    expect top_of(tab) == [
      "Inti",
      "Transfer to another school · Quispe family · asked on March 1, 2027",
      "Moving to Puno",
      "Waiting for: Letter",
    ]
    expect tab.texts(css(".paper-label strong, .paper-label .badge, .paper-label small")) == [
      "Mother's ID", "Folder", "Valid from Mar 1, 2027 to Mar 12, 2027",
      "Letter", "No ready date yet",
    ]
    expect not tab.is_visible("Make the request")
    expect rosa.open_tab("/").texts(css("article h3")) == ["Killa", "Inti", "Killa"]

    tab.back()
    expect top_of(tab)[0] == "Killa" and headline_on(tab) == "Renew: Mother's ID"
    expect not tab.is_visible("Make the request")
  })
}

test "another of a different kind shares the first one's folder paper" with test_tabs {
  play(() => {
    Quispes { teacher, rosa, quispe, mothers_id, certificate, trips, .. } = set_up()
    tab = open_form(teacher, certificate)
    for target in ["Certificate of enrollment", "Make the request"] { tab.click(target) }
    expect top_of(tab)[1..]
      == ["Certificate of enrollment · Quispe family · asked on March 1, 2027", goes_on_the_5th]
    expect teacher.open_tab("/trips/{trips[0]}").texts(css("#packing h2"))
      == ["To carry: 2 requests and 1 paper"]

    change_paper(teacher, quispe, mothers_id, "Mother's ID", [(1, 4)])
    for address in [tab.address(), "/requests/{certificate}"] {
      expect headline_on(rosa.open_tab(address)) == "Renew: Mother's ID"
    }
  })
}

test "another like a delivered request is asked for today, with no message or delivery"
    with test_tabs {
  play(() => {
    Quispes { teacher, rosa, certificate, trips, .. } = set_up()
    rosa.send(Server.history.write(certificate, "Thank you"))
    wait(4 * 24h)
    record_trip(teacher, trips[0], [certificate])
    wait(24h)

    tab = open_form(teacher, certificate)
    tab.click("Make the request")
    expect top_of(tab) == [
      "Killa",
      "Certificate of studies · Quispe family · asked on March 6, 2027",
      "Renew: Mother's ID",
    ]
    expect history_on(tab) == ["The request was made.", "Mar 6, 2027 · Teacher: Admin"]
    expect outlook_of(rosa, certificate) == :delivered(march(5))
    expect teacher.open_tab("/trips/{trips[0]}").texts(css("#packing h2"))
      == ["Handed in: 1 request"]
  })
}

test "a parent asks for another like a request that they withdrew" with test_tabs {
  play(() => {
    Quispes { rosa, quispe, .. } = set_up()
    sisa = rosa.send(Server.requests.ask(quispe, moving("Sisa")))
    withdraw(rosa, sisa)
    tab = open_form(rosa, sisa)
    tab.type(child_field, "Amaru")
    tab.click("Make the request")
    expect top_of(tab) == [
      "Amaru",
      "Transfer to another school · Quispe family · asked on March 1, 2027",
      "Moving to Puno",
      "The teacher has yet to list the papers",
    ]
    expect history_on(tab) == ["The request was made.", "Mar 1, 2027 · Parent: rosa"]
    expect outlook_of(rosa, sisa) == :withdrawn
  })
}

test "a parent is told that the list won't carry over" with test_tabs {
  play(() => {
    Quispes { rosa, transfer, .. } = set_up()
    tab = open_form(rosa, transfer)
    expect tab.texts(css("dialog form > small")) == ["The teacher will list its papers."]
    tab.click("Make the request")
    expect headline_on(tab) == "The teacher has yet to list the papers"
  })
}

test "canceling the form, or sending it with no name, makes nothing" with test_tabs {
  play(() => {
    Quispes { teacher, transfer, .. } = set_up()
    before = teacher.send(Server.requests.list())
    tab = open_form(teacher, transfer)
    tab.type(child_field, "Inti")
    for target in ["Cancel", "Ask for another like this"] { tab.click(target) }
    expect tab.value(child_field) == "Killa"

    tab.type(child_field, each("", " ", "\u{ad}"))
    tab.click("Make the request")
    expect tab.attribute(child_field, "aria-invalid") == "true"
    expect teacher.send(Server.requests.list()) == before
  })
}

test "a form that's sent after another teacher has deleted the first request makes nothing"
    with test_tabs {
  play(() => {
    Quispes { teacher, certificate, transfer, .. } = set_up()
    (eva, _) = people.invited("eva", :teacher)
    tab = open_form(teacher, transfer)
    delete(eva, transfer)
    tab.click("Make the request")
    wait(5s)
    expect tab.is_visible("That request can't be found.")
    expect teacher.send(Server.requests.list()).map(it => copy it.id) == [certificate]
  })
}

test "what's typed in the form stays if the first request is corrected meanwhile" with test_tabs {
  play(() => {
    Quispes { teacher, transfer, .. } = set_up()
    tab = open_form(teacher, transfer)
    tab.type(child_field, "Inti")
    correct(teacher, transfer, Details { child: "Kusi", kind: :other })
    wait(5s)
    tab.click("Make the request")
    expect teacher.send(Server.requests.list())[2].details == moving("Inti")
  })
}

test "what a parent's new request starts with goes by their role as they ask" with test_tabs {
  play(() => {
    teacher = head_teacher()
    quispe = with_parent(teacher, "Quispe", "rosa")
    (rosa, rosa_id) = (quispe.parent, people.id_of(teacher, "rosa"))
    killa = ask(teacher, quispe.id, "Killa")
    set_papers(teacher, killa, [paper("Photo", 1)])
    _ = ask(teacher, add_family(teacher, "Mamani"), "Amaru")

    teacher.send(Server.people.set_role(rosa_id, :teacher))
    expect texts_at(rosa, "/", "main h1, #unplaced a") == ["The teacher's desk", "Amaru", "Killa"]
    inti = ask_another(rosa, killa, "Inti")
    expect papers_of(rosa, inti) == [own("Photo", none, none)]

    teacher.send(Server.people.set_role(rosa_id, :parent))
    expect papers_of(rosa, ask_another(rosa, killa, "Sisa")).is_empty()
    expect texts_at(rosa, "/", "article h3").sorted() == ["Inti", "Killa", "Sisa"]
    expect history_on(rosa.open_tab("/requests/{inti}"))[1] == "Mar 1, 2027 · Teacher: rosa"
  })
}
