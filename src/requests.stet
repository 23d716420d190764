// Asking for a transfer or a certificate, and listing the papers that it needs.
import calls { Edit, Seen }
import time { Date }
import server/backend { Now, Staff, Tx, User }
import server/private_rows { Private }
import ../share/latecomers { LateDays }
import ../share/naming { name_key }
import ../share/outlook { Outlook, Schedule }
import ../share/papers { Folder, Listing, Paper, is_accepted }
import ./access { Action, Opened, Viewer }
import ./calendar
import ./history
import ./paperwork { Details, Event, SentBack }
import ./state { State, contents, folder_of, papers_of }
import ./timetable

// A request as it's shown. `actions` has what this person may do with it now.
pub data Request {
  key id: Text,
  family_id: Text,
  family: Text,
  contact: Text,  // blank for a parent, since it's the teacher's own note
  details: Details,
  asked_on: Date,
  late_days: LateDays,
  papers: List<Paper>,
  sent_back: List<SentBack>,
  outlook: Outlook,
  actions: List<Action>,
}

pub fn shown(db: State, viewer: Viewer, found: Opened, planned: Schedule) -> Request {
  claim succeeds
    == (db.families.row(found.family_id)?.owner == found.family_id
      and (viewer.is_teacher or viewer.family_id == found.family_id))
  claim if succeeds and found.is_saved_in(db) {
    result.id == found.id and is_current(result, db, planned)
  }

  family = access.family(db, viewer, found.family_id)
  listed = access.papers(db, viewer, found)
  outlook = timetable.outlook_of(db, found.request, listed, planned)
  Request {
    id: found.id,
    family_id: found.family_id,
    family: family.name,
    contact: if viewer.is_teacher { family.contact } else { "" },
    details: found.request.details,
    asked_on: found.request.asked_on,
    late_days: found.request.late_days,
    papers: listed,
    sent_back: found.request.sent_back,
    outlook,
    actions: Action.all.filter(action => access.refusal(viewer, found.request, action) is none),
  }
}

// Whether this is a request as it's saved, with the papers that its family's folder now gives it if
// it's open, and the outlook that those and these trips give it.
pub spec fn is_current(sent: Request, db: State, planned: Schedule) -> Bool {
  opaque

  contents(db.requests.row(sent.id)) is some(saved)
    and (sent.details, sent.asked_on) == (saved.details, saved.asked_on)
    and papers_of(db, sent.id) == sent.papers
    and (saved.stage is :open or sent.papers == saved.kept)
    and if sent.outlook is :proposed(day) { has_valid_versions(db, sent.id, day) }
    and (sent.late_days, sent.sent_back) == (saved.late_days, saved.sent_back)
    and timetable.is_right(sent.outlook, db, saved, sent.papers, planned)
}

// Whether each paper that a request lists from its family's folder has a version there that's valid
// on that day. This reads the rows for itself, and doesn't go by the code that looks papers up.
spec fn has_valid_versions(db: State, id: Text, day: Date) -> Bool {
  db.requests.row(id) is some(row)
    and contents(some(row)) is some(saved)
    and every listing in saved.listed {
      if listing.source is :folder(paper_id) {
        folder_of(db, row.owner).get(paper_id) is some(paper)
          and any version in paper.versions { papers.covers(version, day) }
      }
    }
}

// A reply goes by the trips as they're saved at that moment, which is how a move rechecks it.
pub spec fn are_current(sent: [Request], db: State, now: Moment) -> Bool {
  every request in sent { is_current(request, db, timetable.schedule(db, now)) }
}

// Whether these are all of the user's family's requests and no others. A teacher has everyone's.
pub spec fn are_just_theirs(sent: [Request], db: State, user: User) -> Bool {
  every id: Text {
    is_theirs =
      db.requests.row(id) is some(row) and (user.role >= 1 or db.parents.row(user.id) == row.owner)
    is_theirs == any request in sent { request.id == id }
  }
}

// Gives a teacher every request, and a parent their family's. The oldest comes first.
pub fn all_shown(db: State, viewer: Viewer, planned: Schedule) -> List<Request> {
  claim if succeeds {
    every sent in result {
      is_current(sent, db, planned) and viewer.may_see(db, sent.id)
    }
  }

  claim if succeeds {
    every id: Text {
      if viewer.may_see(db, id) {
        any sent in result { sent.id == id }
      }
    }
  }

  // It's made from each request alone, which privacy.stet relies on.
  spec opened = access.requests(db, viewer)
  claim if succeeds {
    result.size == opened.size and every i, sent in result {
      shown(db, viewer, opened[i], planned) returns it and identical(it, sent)
    }
  }

  claim if fails calls.CallError(refusal) {
    any found in opened {
      shown(db, viewer, found, planned) fails calls.CallError(it) and identical(it, refusal)
    }
  }

  access.requests(db, viewer).map(found => shown(db, viewer, found, planned))
}

export query list(user: User, db: State, now: Now) -> List<Request> {
  claim if succeeds {
    are_current(result, db, now) and are_just_theirs(result, db, user)
  }

  all_shown(db, access.viewer(db, user), timetable.schedule(db, now))
}

export query one(user: User, db: State, now: Now, id: Text) -> Request {
  claim if succeeds { result.id == id and are_current([result], db, now) }

  // Nobody expects a trip that has been moved or canceled, or one that their papers won't do for.
  claim if succeeds and result.outlook is :proposed(day) {
    timetable.is_planned(db, day) and every paper in result.papers { is_accepted(paper, day) }
  }

  viewer = access.viewer(db, user)
  shown(db, viewer, access.request(db, viewer, id), timetable.schedule(db, now))
}

// All that a family is told about the trips.
export query schedule(user: User, db: State, now: Now) -> Schedule {
  claim if succeeds { result == timetable.schedule(db, now) }

  _ = access.viewer(db, user)
  timetable.schedule(db, now)
}

// A parent asks for their own family, and a teacher for any.
export mutation ask(
  user: User,
  edit db: State,
  edit tx: Tx,
  family_id: Text,
  details: Details,
) -> Text {
  spec asked = paperwork.Request(details, calendar.today((old tx).now), [])
  claim succeeds
    == ((old db).families.row(family_id)?.owner == family_id
      and (user.role >= 1 or (old db).parents.row(user.id) == family_id)
      and name_key(details.child).size > 0)
  claim if succeeds {
    (old db).requests.row(result) is none
      and db.requests.differs_only_at((old db).requests, result)
      and identical(db.requests.row(result), some(Private(family_id, asked)))
      and history.has_recorded(
        old db,
        db,
        old tx,
        Opened { id: result, family_id, request: asked },
        :asked,
      )
  }

  // That follows from the above, but the proofs of the rules are steadier for being told.
  claim if succeeds {
    db.requests.row(result)?.owner == family_id
      and contents(db.requests.row(result)) is some(saved)
      and saved.stage is :open
      and saved.listed.is_empty()
      and saved.late_days.before == calendar.today((old tx).now)
      and (tx.now, tx.user_id, tx.role) == ((old tx).now, (old tx).user_id, (old tx).role)
  }

  _ = access.family(db, access.viewer(db, user), family_id)
  add(edit db, edit tx, family_id, details, [])
}

// Asks for another request like the first, which may be closed, in the same family.
export mutation ask_another(
  user: User,
  edit db: State,
  edit tx: Tx,
  first_id: Text,
  details: Details,
) -> Text {
  spec family_id = (old db).requests.row(first_id)?.owner else ""
  spec first_list = contents((old db).requests.row(first_id))?.listed else []
  spec today = calendar.today((old tx).now)
  claim if succeeds {
    (old db).requests.has(first_id)
      and (old db).families.row(family_id)?.owner == family_id
      and (user.role >= 1 or (old db).parents.row(user.id) == family_id)
      and name_key(details.child).size > 0
  }

  // It adds one open request to the first one's family, asked for today, with one entry.
  claim if succeeds {
    (old db).requests.row(result) is none
      and db.requests.differs_only_at((old db).requests, result)
      and contents(db.requests.row(result)) is some(made)
      and identical(made, paperwork.Request(details, today, made.listed))
      and identical(db.requests.row(result), some(Private(family_id, made)))
      and history.has_recorded(
        old db,
        db,
        old tx,
        Opened { id: result, family_id, request: made },
        :asked,
      )
  }

  // A teacher's has the first one's list, and a parent's has none.
  claim if succeeds and contents(db.requests.row(result)) is some(made) {
    if user.role >= 1 { papers.starts_from(made.listed, first_list) } else { made.listed.size == 0 }
  }

  // The proofs of the rules need to be told these.
  claim if succeeds {
    db.requests.row(result)?.owner == family_id
      and contents(db.requests.row(result)) is some(saved)
      and saved.stage is :open
      and saved.late_days.before == today
      and papers.look_up(saved.listed, folder_of(db, family_id)) is not none
      and not papers.repeats_a_folder_paper(saved.listed)
      and (tx.now, tx.user_id, tx.role) == ((old tx).now, (old tx).user_id, (old tx).role)
      and every listing in saved.listed {
        if listing.source is :own(paper) {
          not state.is_invisible(paper.name) and paper.ready_on is none
        }
      }
  }

  claim if succeeds { history.only_tells_of(old db, db, old tx, result, :asked) }

  // The first request, its history and the folder are never touched.
  claim identical(db.requests.row(first_id), (old db).requests.row(first_id))
  claim every place: Int {
    identical(db.history.row((first_id, place)), (old db).history.row((first_id, place)))
  }

  claim identical(db.folders, (old db).folders)

  viewer = access.viewer(db, user)
  first = access.request(db, viewer, first_id)
  _ = access.family(db, viewer, first.family_id)
  listed = access.list_for_another(viewer, first.request)
  check_listings(listed, access.folder(db, viewer, first.family_id))
  check_are_named(listed)
  add(edit db, edit tx, first.family_id, details, listed)
}

// An invisible name that was saved earlier may stay on its own list, but isn't given to a new one.
fn check_are_named(listed: [Listing]) {
  if listed.any(it => it.source is :own(paper) and state.is_invisible(paper.name)) {
    fail calls.invalid("One of this request's papers has no name. Give it one first.")
  }
}

fn add(
  edit db: State,
  edit tx: Tx,
  family_id: Text,
  details: Details,
  listed: List<Listing>,
) -> Text {
  spec asked = paperwork.Request(details, calendar.today((old tx).now), listed)
  claim if succeeds {
    (old db).requests.row(result) is none
      and db.requests.differs_only_at((old db).requests, result)
      and identical(db.requests.row(result), some(Private(family_id, asked)))
      and identical(contents(db.requests.row(result)), some(asked))
      and history.has_recorded(
        old db,
        db,
        old tx,
        Opened { id: result, family_id, request: asked },
        :asked,
      )
  }

  claim if succeeds { history.only_tells_of(old db, db, old tx, result, :asked) }

  check_is_visible(details.child)
  id = tx.new_id()
  request = paperwork.Request(details, calendar.today(tx.now), listed)
  db.requests.insert(id, Private(family_id, request))
  history.record(edit db, tx, Opened { id, family_id, request }, :asked)
  id
}

export mutation correct(
  user: User,
  edit db: State,
  edit tx: Tx,
  id: Text,
  typed: Edit<Details>,
) -> Details {
  claim if succeeds {
    contents((old db).requests.row(id)) is some(was)
      and has_saved(old db, db, id, paperwork.Request { ..was, details: result })
  }

  var found = access.request_to(db, access.viewer(db, user), id, :correct)
  details = typed.over(found.request.details)
  if details.child != found.request.details.child { check_is_visible(details.child) }
  if details != found.request.details {
    found.request.details = details
    save(edit db, tx, found, :corrected)
  }

  details
}

// A child's name is the only link to a request.
fn check_is_visible(child: Str) {
  if state.is_invisible(child) {
    fail calls.invalid("Enter the child's name, in up to 80 characters.", field: "child")
  }
}

// The list is saved whole, so that a request isn't proposed when only its first paper has been
// typed. `asked` is what it's for, since a parent can still correct that while the teacher types.
export mutation list_papers(
  staff: Staff,
  edit db: State,
  edit tx: Tx,
  id: Text,
  asked: Seen<Details>,
  typed: Edit<List<Listing>>,
) -> List<Listing> {
  spec planned = timetable.schedule(old db, (old tx).now)
  claim if succeeds {
    contents((old db).requests.row(id)) is some(was)
      and was.details == asked.value
      and (old db).requests.row(id) is some(row)
      and has_saved(
        old db,
        db,
        id,
        was.with_papers(result, folder_of(db, row.owner), folder_of(db, row.owner), planned),
      )
  }

  // It follows the rule for latecomers.
  claim if succeeds {
    contents((old db).requests.row(id)) is some(was)
      and contents(db.requests.row(id)) is some(now)
      and (old db).requests.row(id) is some(row)
      and paperwork.has_right_late_days(
        was,
        now,
        folder_of(db, row.owner),
        folder_of(db, row.owner),
        planned,
      )
  }

  // The history tells of a change, and of nothing else.
  claim every key: (Text, Int) {
    if succeeds and not identical(db.history.row(key), (old db).history.row(key)) {
      key.0 == id
        and (old db).history.row(key) is none
        and history.signed_event(db, key, old tx) == :papers_changed
        and contents((old db).requests.row(id))?.listed != result
    }
  }

  viewer = access.teacher(staff)
  found = access.request_to(db, viewer, id, :list_papers)
  asked.check_unchanged(found.request.details)
  listed = typed.over(found.request.listed)
  folder = access.folder(db, viewer, found.family_id)
  relist(edit db, tx, found, listed, folder, folder)
  listed
}

// Gives an open request this list. Its family's folder has gone from `was` to `now` in this change.
pub fn relist(
  edit db: State,
  tx: Tx,
  found: Opened,
  listed: List<Listing>,
  was: Folder,
  now: Folder,
) {
  check_listings(listed, now)
  check_own_papers(listed, found.request.listed)
  request = found.request.with_papers(listed, was, now, timetable.schedule(db, tx.now))
  if listed != found.request.listed {
    save(edit db, tx, Opened { ..found, request }, :papers_changed)
  }
}

fn check_listings(listed: [Listing], folder: Folder) {
  if Set.of(listed.map(listing => listing.id)).size < listed.size
      or papers.repeats_a_folder_paper(listed) {
    fail calls.invalid("The same paper is on the list twice.")
  }

  if papers.look_up(listed, folder) is none {
    fail calls.invalid("That paper isn't in the family's folder.")
  }
}

fn check_own_papers(listed: [Listing], saved: [Listing]) {
  claim every listing in listed {
    if succeeds and listing.source is :own(paper) {
      (not state.is_invisible(paper.name) or papers.has_own_paper(saved, listing.id, paper.name))
        and if paper.ready_on is some(first) and paper.expires_on is some(last) { first <= last }
    }
  }

  for i, listing in listed {
    :own(paper) = listing.source else continue
    fields: Text = "typed[{i}].source.own"
    if state.is_invisible(paper.name) and not papers.has_own_paper(saved, listing.id, paper.name) {
      fail calls.invalid("Name the paper, in up to 80 characters.", field: "{fields}.name")
    }

    if paper.version().is_backward() {
      fail calls.invalid("A paper can't expire before it's ready.", field: "{fields}.expires_on")
    }
  }
}

export mutation withdraw(user: User, edit db: State, edit tx: Tx, seen: Seen<Request>) {
  claim if succeeds {
    contents((old db).requests.row(seen.value.id)) is some(was)
      and papers_of(old db, seen.value.id) is some(kept)
      and has_saved(old db, db, seen.value.id, paperwork.Request { ..was, stage: :withdrawn, kept })
  }

  viewer = access.viewer(db, user)
  var found = decided_on(db, viewer, tx.now, seen, :withdraw)
  found.request.kept = access.papers(db, viewer, found)
  found.request.stage = :withdrawn
  save(edit db, tx, found, :withdrawn)
}

// Why a delivered request is reopened. A withdrawn one needs no reason.
pub type Reopening = sent_back | mistake

export mutation reopen(
  staff: Staff,
  edit db: State,
  edit tx: Tx,
  seen: Seen<Request>,
  reason: Reopening?,
) {
  spec id = seen.value.id
  claim if succeeds {
    contents((old db).requests.row(id)) is some(was)
      and contents(db.requests.row(id)) is some(now)
      and has_saved(old db, db, id, paperwork.Request {
        ..was,
        stage: :open,
        kept: [],
        sent_back: now.sent_back,
        late_days: LateDays { before: calendar.today((old tx).now), others: was.late_days.others },
      })
      and (reason is not none) == (was.stage is :delivered(_))
      and (reason == :sent_back) == (now.sent_back != was.sent_back)
  }

  var found = decided_on(db, access.teacher(staff), tx.now, seen, :reopen)
  var event = Event.reopened
  match (found.request.stage, reason) {
    (:delivered(trip_id), some(:sent_back)) => {
      trip_day = timetable.day_made(db, trip_id)
      Details { child, kind, .. } = found.request.details
      found.request.sent_back.push(SentBack { trip_day, child, kind })
      event = :sent_back(trip_day)
    }
    (:delivered(_), some(:mistake)) | (:withdrawn, none) => {}
    (_, none) => fail calls.invalid("Say why it's being reopened.")
    (_, some(_)) => fail calls.invalid("This request has been withdrawn.")
  }

  found.request.stage = :open
  found.request.kept = []
  found.request.late_days =
    latecomers.after_reopening(found.request.late_days, calendar.today(tx.now))
  save(edit db, tx, found, event)
}

// For a request that was entered under the wrong family, who would still see a withdrawn one.
export mutation delete(staff: Staff, edit db: State, edit tx: Tx, seen: Seen<Request>) {
  found = decided_on(db, access.teacher(staff), tx.now, seen, :delete)
  db.requests.remove(found.id)
  history.erase(edit db, found.id)
}

// Returns the request if the viewer may do this to it, and it's still as they saw it.
pub fn decided_on(
  db: State,
  viewer: Viewer,
  now: Moment,
  seen: Seen<Request>,
  action: Action,
) -> Opened {
  claim if succeeds {
    result.id == seen.value.id
      and result.is_saved_in(db)
      and viewer.may_see(db, result.id)
      and viewer.may(action, result.request)
  }

  found = access.request_to(db, viewer, seen.value.id, action)
  seen.check_unchanged(shown(db, viewer, found, timetable.schedule(db, now)))
  found
}

pub fn save(edit db: State, tx: Tx, changed: Opened, event: Event) {
  claim if (old db).requests.row(changed.id)?.owner == changed.family_id {
    has_saved(old db, db, changed.id, changed.request)
  }

  claim history.has_recorded(old db, db, tx, changed, event)
  claim history.only_tells_of(old db, db, tx, changed.id, event)

  db.requests.put(changed.id, Private(changed.family_id, changed.request))
  history.record(edit db, tx, changed, event)
}

// Whether this request is now as given, and in the same family, while the rest are as they were.
pub spec fn has_saved(before: State, after: State, id: Text, request: paperwork.Request) -> Bool {
  after.requests.differs_only_at(before.requests, id)
    and after.requests.row(id)?.owner == before.requests.row(id)?.owner
    and identical(contents(after.requests.row(id)), some(request))
}
