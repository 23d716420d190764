// These tests break each rule on purpose. The mutations never do, so nothing else would notice if
// one were weakened.
import ../share/latecomers { LateDays }
import ./paperwork { Stage }
import ./village { folder_paper, from_folder, march, paper }

// Rosa is a Quispe and Juan is a Mamani. The Condoris have no account.
fn sample_state() -> State {
  var db = State {}
  for id in ["quispe", "mamani", "condori"] { db.families.insert(id, family(id)) }
  for id in ["rosa", "juan", "teacher"] { db.names.insert(id, id) }
  db.parents.insert("rosa", "quispe")
  db.parents.insert("juan", "mamani")
  db.trips.insert("planned", SavedTrip { day: march(20) })
  db.trips.insert("made", SavedTrip { day: march(10), is_made: true })
  put(edit db, "unlisted", unlisted("Killa"))
  put(edit db, "open", transfer(:open))
  put(edit db, "delivered", transfer(:delivered("made")))
  put(edit db, "withdrawn", transfer(:withdrawn))
  put(edit db, "sent back", sent_back(:open))
  put(edit db, "nameless", transfer(:open, "\u{ad}"))
  put(edit db, "nameless paper", SavedRequest { ..transfer(:open), listed: [paper("\u{ad}", 5)] })
  file(edit db, "id", folder_paper("Mother's ID", [(1, 12), (14, none)]))
  put(edit db, "with id", with_id(:open))
  db.history.insert(("open", 0), entry("quispe", "rosa"))
  db
}

fn entry(owner: Str, author_id: Str, is_by_teacher: Bool = false) -> Private<SavedEntry> {
  Private(owner, SavedEntry {
    day: march(15),
    author_id,
    author_name: author_id,
    is_by_teacher,
    event: :message("Hello"),
  })
}

fn note(edit db: State, id: Str, author_id: Str, event: Event, day: Int = 15) {
  written = SavedEntry {
    day: march(day),
    author_id,
    author_name: author_id,
    is_by_teacher: author_id == "teacher",
    event,
  }

  db.history.put((id, db.history.count_under(id)), Private("quispe", written))
}

fn transfer(stage: Stage, child: Str = "Killa") -> SavedRequest {
  SavedRequest {
    details: Details { child, kind: :transfer },
    asked_on: march(1),
    listed: [paper("Photo", 5, 25)],
    stage,
    kept: if stage is :open { [] } else { look_up([paper("Photo", 5, 25)], Map()) else never },
    late_days: late_before(1),
  }
}

fn sent_back(stage: Stage, day: Int = 10, child: Str = "Killa") -> SavedRequest {
  SavedRequest {
    ..transfer(stage),
    sent_back: [SentBack { trip_day: march(day), child, kind: :transfer }],
  }
}

// It was made today.
fn unlisted(child: Str) -> SavedRequest {
  changed_today(SavedRequest { ..transfer(:open, child), asked_on: march(15), listed: [] })
}

// It lists the folder's paper alone.
fn with_id(stage: Stage, kept_spans: [(Int?, Int?)] = []) -> SavedRequest {
  FolderPaper { name, versions } = folder_paper("Mother's ID", kept_spans)
  kept: List<Paper> = if stage is :open {
    []
  } else {
    [Paper { id: 0, name, versions, folder_id: "id" }]
  }

  SavedRequest { ..transfer(stage), listed: [from_folder("id")], kept }
}

fn late_before(day: Int) -> LateDays { LateDays { before: march(day) } }

fn changed_today(request: SavedRequest) -> SavedRequest {
  SavedRequest { ..request, late_days: late_before(15) }
}

fn put(edit db: State, id: Str, request: SavedRequest) {
  db.requests.put(id, Private("quispe", request))
}

fn file(edit db: State, id: Str, paper: FolderPaper) {
  var folder = inside(db.folders.get("quispe"))?.papers else Map()
  folder[id] = paper
  db.folders.put("quispe", Private("quispe", SavedFolder { papers: folder }))
}

fn family(id: Str) -> Private<SavedFamily> { Private(id, SavedFamily { name: id, contact: "" }) }

// Returns the rule that stops this person from making this edit to the sample, on March 15.
fn broken_rule(user_id: Str, make_edit: fn(edit State)) -> Text? {
  role: Role = if user_id == "teacher" { :teacher } else { :parent }
  before = sample_state()
  var after = copy before
  var tx = saved_state.fake_tx(user_id, march(15).start_of_day() + 12h, role.rank())
  make_edit(edit after)
  saved_state.run_rules(before, after, edit tx)
  tx.broken_rule.map(rule => "{rule.text()}")
}

fn is_allowed(user_id: Str, make_edit: fn(edit State)) -> Bool {
  broken_rule(user_id, make_edit) is none
}

// This names the rule, so that a test can't pass because another one happened to refuse its edit.
fn breaks(rule: Str, user_id: Str, make_edit: fn(edit State)) -> Bool {
  broken_rule(user_id, make_edit) == rule
}

test "only a teacher sets another's name" {
  rule = "only a teacher sets another's name"
  expect is_allowed(each("rosa", "teacher"), db => db.names.put("rosa", "Rosa"))
  expect breaks(rule, "juan", db => db.names.put("rosa", "Rosa"))
}

test "only a teacher changes the trips" {
  rule = "only a teacher changes the families and the trips"
  expect is_allowed("teacher", db => db.trips.put("planned", SavedTrip { day: march(21) }))
  expect breaks(rule, "rosa", db => db.trips.put(each("planned", "new"), SavedTrip {
    day: march(21),
  }))

  expect breaks(rule, "rosa", db => db.trips.remove("planned"))
}

test "only a teacher changes the families" {
  rule = "only a teacher changes the families and the trips"
  expect is_allowed("teacher", db => db.parents.put("juan", "quispe"))
  expect breaks(rule, each("juan", "rosa"), db => db.parents.put("juan", "quispe"))
  expect breaks(rule, "rosa", db => db.families.put("new", family("new")))
}

test "every parent and request has a family" {
  rule = "every parent and request has a family"
  expect breaks(rule, "teacher", db => db.requests.put("new", Private("unknown", unlisted("Inti"))))
  expect breaks(rule, "teacher", db => {
    db.parents.remove("rosa")
    db.families.remove("quispe")
  })

  expect is_allowed("teacher", db => db.families.remove("condori"))
  expect breaks(rule, "teacher", db => db.families.remove("mamani"))
  expect breaks(rule, "teacher", db => db.parents.put("juan", "unknown"))
}

test "a parent only asks, corrects or withdraws for their own family" {
  rule = "a parent only asks, corrects or withdraws for their own family"
  expect is_allowed("rosa", db => put(edit db, each("new", "unlisted"), unlisted("Inti")))
  expect is_allowed("rosa", db => put(edit db, "open", transfer(:withdrawn)))
  expect breaks(rule, "juan", db => put(edit db, each("new", "unlisted"), unlisted("Inti")))
  expect breaks(rule, "juan", db => put(edit db, "open", transfer(:withdrawn)))
  expect breaks(
    rule,
    "rosa",
    db => put(edit db, each("new", "unlisted", "withdrawn"), transfer(:open)),
  )
  expect breaks(rule, "rosa", db => put(edit db, "open", transfer(:open, "Inti")))
  expect breaks(rule, "rosa", db => put(edit db, "open", transfer(:delivered("made"))))
  expect breaks(rule, "rosa", db => db.requests.remove("open"))
}

test "a request never moves to another family" {
  rule = "a request never moves to another family"
  expect breaks(rule, "teacher", db => db.requests.put("open", Private("mamani", transfer(:open))))
}

test "a closed request doesn't change until it's reopened" {
  rule = "a closed request doesn't change until it's reopened"
  expect is_allowed(
    "teacher",
    db => put(edit db, each("delivered", "withdrawn"), changed_today(transfer(:open))),
  )
  expect is_allowed("teacher", db => db.requests.remove("withdrawn"))
  expect breaks(rule, "teacher", db => db.requests.remove("delivered"))
  expect breaks(rule, "teacher", db => put(edit db, "delivered", transfer(:withdrawn)))
  expect breaks(rule, "teacher", db => put(edit db, "withdrawn", transfer(:withdrawn, "Inti")))
}

test "a request's history is never rewritten" {
  rule = "a request's history is never rewritten"
  expect breaks(
    rule,
    "teacher",
    db => db.history.put(("open", 0), entry("quispe", "teacher", true)),
  )
  expect breaks(rule, each("teacher", "rosa"), db => db.history.remove(("open", 0)))
  expect is_allowed("teacher", db => {
    db.history.remove(("open", 0))
    db.requests.remove("open")
  })
}

test "only its family and teachers write in a history, as themselves" {
  rule = "only its family and teachers write in a history, as themselves"
  expect is_allowed("rosa", db => db.history.put(("open", 1), entry("quispe", "rosa")))
  expect breaks(rule, "rosa", db => db.history.put(("open", 1), entry("quispe", "juan")))
  expect breaks(rule, "rosa", db => db.history.put(("open", 1), entry("quispe", "rosa", true)))
  expect breaks(
    rule,
    "juan",
    db => db.history.put(("open", 1), entry(each("quispe", "mamani"), "juan")),
  )
}

test "a new entry has the name that its author has then" {
  rule = "only its family and teachers write in a history, as themselves"
  written = SavedEntry {
    day: march(15),
    author_id: "rosa",
    author_name: each(none, some("juan")),
    is_by_teacher: false,
    event: :message("Hello"),
  }

  expect breaks(rule, "rosa", db => db.history.put(("open", 1), Private("quispe", written)))
}

test "a trip is recorded once its day has come, and for good" {
  rule = "a trip is recorded once its day has come, and for good"
  expect is_allowed("teacher", db => db.trips.put("planned", SavedTrip {
    day: march(15),
    is_made: true,
  }))

  expect breaks(rule, "teacher", db => db.trips.put("planned", SavedTrip {
    day: march(16),
    is_made: true,
  }))

  expect breaks(rule, "teacher", db => db.trips.put("made", SavedTrip {
    day: march(9),
    is_made: true,
  }))

  expect breaks(rule, "teacher", db => db.trips.remove("made"))
}

test "a request is delivered with valid papers, on a trip that was made" {
  rule = "a request is delivered with valid papers, on a trip that was made"
  delivered = transfer(:delivered("made"))
  expect is_allowed("teacher", db => put(edit db, "open", delivered))
  expect breaks(
    rule,
    "teacher",
    db => put(edit db, "open", transfer(:delivered(each("planned", "unknown")))),
  )
  expect breaks(rule, "teacher", db => put(edit db, "open", SavedRequest {
    ..delivered,
    listed: [],
  }))

  bad_paper = each(paper("Expired", 1, 9), paper("Late", 11), paper("Undated", none))
  spoiled = SavedRequest { ..delivered, listed: [paper("Photo", 1), bad_paper] }
  expect breaks(rule, "teacher", db => put(edit db, "open", spoiled))
}

test "a deleted request's history goes with it" {
  rule = "a deleted request's history goes with it"
  expect breaks(rule, "teacher", db => db.requests.remove("open"))
}

test "a request isn't delivered on a trip from before it was made" {
  rule = "a request isn't delivered on a trip from before it was made"
  delivered = changed_today(SavedRequest { ..transfer(:delivered("planned")), asked_on: march(15) })
  (day, expected) = each((14, some(rule)), (15, none))
  expect expected == broken_rule("teacher", db => {
    db.trips.put("planned", SavedTrip { day: march(day), is_made: true })
    put(edit db, "unlisted", delivered)
  })
}

test "a request that was sent back stays on that trip's record" {
  rule = "a request that was sent back stays on that trip's record"
  expect is_allowed("teacher", db => put(edit db, "delivered", changed_today(sent_back(:open))))
  expect is_allowed("rosa", db => put(edit db, "sent back", sent_back(:withdrawn)))
  expect breaks(rule, "teacher", db => db.requests.remove("sent back"))

  (id, changed) = each(
    ("sent back", transfer(:open)),
    ("sent back", sent_back(:open, child: "Inti")),
    ("delivered", sent_back(:open, child: "Inti")),
    ("delivered", sent_back(:open, day: 9)),
    ("withdrawn", sent_back(:open)),
    ("new", sent_back(:open)),
  )
  expect breaks(rule, "teacher", db => put(edit db, id, changed))
}

test "a request that was sent back is only delivered on a later trip" {
  rule = "a request that was sent back is only delivered on a later trip"
  expect breaks(rule, "teacher", db => put(edit db, "sent back", sent_back(:delivered("made"))))

  (day, expected) = each((9, some(rule)), (11, none))
  expect expected == broken_rule("teacher", db => {
    db.trips.put("planned", SavedTrip { day: march(day), is_made: true })
    put(edit db, "sent back", sent_back(:delivered("planned")))
  })
}

test "a request has the day on which it was made" {
  rule = "a request has the day on which it was made"
  expect is_allowed("teacher", db => put(edit db, "new", unlisted("Inti")))
  expect breaks(rule, "teacher", db => put(edit db, "open", unlisted("Inti")))

  misdated = SavedRequest { ..unlisted("Inti"), asked_on: march(each(14, 16)) }
  expect breaks(rule, each("rosa", "teacher"), db => put(edit db, "new", misdated))
}

test "a request doesn't wait on a trip from before it got its papers or was reopened" {
  rule = "a request doesn't wait on a trip from before it got its papers or was reopened"
  expect breaks(
    rule,
    "teacher",
    db => put(edit db, each("withdrawn", "delivered"), transfer(:open)),
  )
  expect breaks(rule, "teacher", db => put(edit db, "open", changed_today(transfer(:open))))

  backdated = SavedRequest { ..unlisted("Inti"), late_days: late_before(14) }
  expect breaks(rule, "teacher", db => put(edit db, "new", backdated))
}

test "other papers only leave a request waiting if both lists would do for a past trip" {
  rule = "a request doesn't wait on a trip from before it got its papers or was reopened"

  // The photo that's saved is valid from the 5th, and today is the 15th.
  (trip_day, ready, expected) =
    each((12, 12, none), (12, 13, some(rule)), (4, 1, some(rule)), (15, 1, some(rule)))
  relisted = SavedRequest { ..transfer(:open), listed: [paper("Foto", ready)] }
  expect expected == broken_rule("teacher", db => {
    db.trips.put("planned", SavedTrip { day: march(trip_day) })
    put(edit db, "open", relisted)
  })
}

test "a change that keeps a request's trip can't backdate it, or make it late for that trip" {
  rule = "a request doesn't wait on a trip from before it got its papers or was reopened"
  (offset, expected) = each((-1, some(rule)), (0, none), (11, none), (12, some(rule)))
  late_days = LateDays { before: march(1).plus_days(offset) else never }
  expect expected == broken_rule("teacher", db => {
    db.trips.put("planned", SavedTrip { day: march(12) })
    put(edit db, "open", SavedRequest { ..transfer(:open), listed: [paper("Foto", 1)], late_days })
  })
}

test "a change that keeps a request's trip adds just the late days that its old papers missed" {
  rule = "a request doesn't wait on a trip from before it got its papers or was reopened"

  // The ID that's saved has no version for the 13th.
  (days, expected): (List<Int>, Str?) =
    each(([13], none), ([], some(rule)), ([13, 14], some(rule)), ([12, 13], some(rule)))
  late_days = LateDays { before: march(1), others: days.map(day => march(day)) }
  expect expected == broken_rule("teacher", db => {
    db.trips.put("planned", SavedTrip { day: march(12) })
    file(edit db, "id", folder_paper("Mother's ID", [(1, none)]))
    put(edit db, "with id", SavedRequest { ..with_id(:open), late_days })
  })

  // It gets no such days while its papers stay the same.
  marked = SavedRequest {
    ..with_id(:open),
    late_days: LateDays { ..late_before(1), others: [march(13)] },
  }

  expect breaks(rule, "teacher", db => put(edit db, "with id", marked))
}

test "a child isn't given a name that can't be seen, but may still have one" {
  rule = "a child isn't given a name that can't be seen"
  expect breaks(rule, "rosa", db => put(edit db, each("new", "unlisted"), unlisted("\u{ad}")))
  expect is_allowed("rosa", db => put(edit db, "nameless", transfer(:withdrawn, "\u{ad}")))
}

test "a family, a paper or an account isn't given a name that can't be seen, but may keep one" {
  rule = "a family, a paper or an account isn't given a name that can't be seen"
  unseen = SavedFamily { name: "\u{ad}", contact: "" }
  expect breaks(rule, "teacher", db => db.families.put("quispe", Private("quispe", unseen)))
  expect breaks(rule, "rosa", db => db.names.put("rosa", "\u{ad}"))

  relisted = changed_today(SavedRequest { ..transfer(:open), listed: [paper("\u{ad}", 1)] })
  expect breaks(rule, "teacher", db => put(edit db, "open", relisted))
  expect is_allowed("teacher", db => put(edit db, "nameless paper", relisted))
}

test "a paper doesn't expire before it's ready" {
  rule = "a paper doesn't expire before it's ready"
  (ready, expected) = each((some(10), some(rule)), (some(9), none), (none, none))
  listed = SavedRequest { ..transfer(:open), listed: [paper("Photo", 1), paper("Card", ready, 9)] }
  expect broken_rule("teacher", db => put(edit db, "open", changed_today(listed))) == expected
}

test "a parent's entry is of something that a parent can do" {
  rule = "a parent's entry is of something that a parent can do"
  event: Event = each(
    :papers_changed,
    :rechecked(none),
    :delivered(march(10)),
    :left_behind(march(10)),
    :reopened,
    :sent_back(march(10)),
    :folder_changed("Mother's ID"),
  )
  expect breaks(rule, "rosa", db => note(edit db, "open", "rosa", event))
}

test "an entry is allowed along with the change that it tells of, and not without it" {
  rule = "an entry says what happened, and when"
  (author, id, changed, event) = each(
    ("rosa", "unlisted", unlisted("Inti"), Event.corrected),
    ("rosa", "open", transfer(:withdrawn), Event.withdrawn),
    (
      "teacher",
      "open",
      changed_today(SavedRequest { ..transfer(:open), listed: [] }),
      Event.papers_changed,
    ),
    ("teacher", "open", transfer(:delivered("made")), Event.delivered(march(10))),
    ("teacher", "withdrawn", changed_today(transfer(:open)), Event.reopened),
    ("teacher", "delivered", changed_today(sent_back(:open)), Event.sent_back(march(10))),
  )
  expect breaks(rule, author, db => note(edit db, id, author, event))
  expect is_allowed(author, db => {
    put(edit db, id, changed)
    note(edit db, id, author, event)
  })
}

test "an entry doesn't have the wrong day, or repeat an earlier change" {
  rule = "an entry says what happened, and when"
  expect breaks(rule, "rosa", db => note(edit db, "open", "rosa", :message("Hello"), day: 14))
  expect breaks(rule, "rosa", db => note(edit db, "open", "rosa", :asked))
  expect breaks(rule, "rosa", db => note(edit db, "withdrawn", "rosa", :withdrawn))
  expect breaks(rule, "teacher", db => note(edit db, "delivered", "teacher", :delivered(march(10))))
  expect breaks(rule, "teacher", db => {
    put(edit db, "open", transfer(:delivered("made")))
    note(edit db, "open", "teacher", :delivered(march(11)))
  })

  expect breaks(rule, "teacher", db => {
    put(edit db, "delivered", sent_back(:open))
    note(edit db, "delivered", "teacher", each(Event.reopened, Event.sent_back(march(11))))
  })
}

test "no two families have the same name" {
  rule = "no two families have the same name"
  named = SavedFamily { name: each("quispe", " QUISPE "), contact: "By the bridge" }
  expect is_allowed("teacher", db => db.families.put("quispe", Private("quispe", named)))

  id = each("new", "mamani")
  expect breaks(rule, "teacher", db => db.families.put(id, Private(id, named)))
}

test "a parent only adds so much in a day, and a teacher as much as they like" {
  // Rosa already has one entry from today.
  (author, count, expected) = each(
    ("rosa", 199, none),
    ("rosa", 200, some("You've made too many changes today. Please try again tomorrow.")),
    ("teacher", 300, none),
  )
  expect expected == broken_rule(author, db => {
    for i in 0..count {
      note(edit db, ["open", "withdrawn"][i % 2], author, :message("Hello"))
    }
  })
}

// ## Folders

test "only a teacher changes a folder" {
  rule = "only a teacher changes a folder"
  card = folder_paper("Card", [(1, 2)])
  expect is_allowed("teacher", db => file(edit db, "card", card))
  expect breaks(rule, each("rosa", "juan"), db => file(edit db, "card", card))
  expect breaks(rule, "rosa", db => db.folders.remove("quispe"))
}

test "a folder's paper has a name of its own, and one or more possible versions" {
  rule = "a folder's paper has a name of its own, and one or more possible versions"
  bad_paper = each(
    folder_paper(" MOTHER'S ID ", [(1, 2)]),
    folder_paper("\u{ad}", [(1, 2)]),
    folder_paper("Card", []),
    folder_paper("Card", [(1, 2), (14, 13)]),
  )
  expect breaks(rule, "teacher", db => file(edit db, "card", bad_paper))
}

test "every folder belongs to its family" {
  rule = "every folder belongs to its family"
  (id, owner, expected) = each(
    ("condori", "condori", none),
    ("condori", "mamani", some(rule)),
    ("new", "new", some(rule)),
  )
  folder = SavedFolder {
    papers: Map.of(["card"], it => (Text(it), folder_paper("Card", [(1, 2)]))),
  }

  expect broken_rule("teacher", db => db.folders.put(id, Private(owner, folder))) == expected
  expect breaks(rule, "teacher", db => {
    db.folders.put("condori", Private("condori", folder))
    db.families.remove("condori")
  })
}

test "a request only lists papers that are in its own family's folder, each once" {
  rule = "a request only lists papers that are in its own family's folder, each once"
  listing = SavedRequest { ..unlisted("Inti"), listed: [from_folder("id")] }
  expect is_allowed("teacher", db => put(edit db, "new", listing))
  expect breaks(rule, "teacher", db => db.requests.put("new", Private("mamani", listing)))

  twice = SavedRequest { ..listing, listed: listing.listed + listing.listed }
  expect breaks(rule, "teacher", db => put(edit db, "new", twice))
  expect breaks(rule, "teacher", db => db.folders.remove("quispe"))
  expect is_allowed("teacher", db => {
    db.requests.remove("with id")
    db.folders.remove("quispe")
  })
}

test "a request is closed with its papers as they are then" {
  rule = "a request is closed with its papers as they are then"
  both: List<(Int?, Int?)> = [(1, 12), (14, none)]
  (closed, expected) = each<(SavedRequest, Str?)>(
    (with_id(:withdrawn, both), none),
    (with_id(:withdrawn, both[..1]), some(rule)),
    (with_id(:delivered("made"), both), some(rule)),
    (with_id(:delivered("made"), both[..1]), none),
  )
  expect broken_rule("teacher", db => put(edit db, "with id", closed)) == expected
}

test "a change to a folder paper is a change of papers for each open request that lists it" {
  rule = "a request doesn't wait on a trip from before it got its papers or was reopened"
  changed =
    each(folder_paper("Mother's ID", [(1, 13)]), folder_paper("Rosa's ID", [(1, 12), (14, none)]))
  expect breaks(rule, "teacher", db => file(edit db, "id", changed))
  expect is_allowed("teacher", db => {
    file(edit db, "id", changed)
    put(edit db, "with id", changed_today(with_id(:open)))
  })
}

test "an entry only names a folder paper that the request lists, and that has changed" {
  rule = "an entry says what happened, and when"
  expect breaks(
    rule,
    "teacher",
    db => note(edit db, "with id", "teacher", :folder_changed("Mother's ID")),
  )

  (id, name, expected) = each(
    ("with id", "Rosa's ID", none),
    ("with id", "Card", some(rule)),
    ("open", "Rosa's ID", some(rule)),
  )
  expect expected == broken_rule("teacher", db => {
    file(edit db, "id", folder_paper("Rosa's ID", [(1, 12)]))
    put(edit db, "with id", changed_today(with_id(:open)))
    note(edit db, id, "teacher", :folder_changed(name))
  })
}
