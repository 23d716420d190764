// Making a request, and correcting what was asked.
part of requests

// A parent asks for their own family, and a teacher for any.
export mutation ask(
  user: User,
  edit db: State,
  edit tx: Tx,
  family_id: Text,
  details: Details,
) -> Text {
  claim succeeds == may_ask(old db, user, family_id, details)
  claim if succeeds {
    has_asked(old db, db, old tx, result, family_id, details, [])
  }

  claim if succeeds {
    helps_prove_the_rules(old db, db, old tx, tx, result, family_id)
  }

  _ = access.family(db, access.viewer(db, user), family_id)
  add(edit db, edit tx, family_id, details, [])
}

// Asks for another request like the first, which may be closed, in the same family.
export mutation ask_another(
  user: User,
  edit db: State,
  edit tx: Tx,
  first_id: Text,
  details: Details,
) -> Text {
  spec family_id = (old db).requests.row(first_id)?.owner else ""
  spec first_list = contents((old db).requests.row(first_id))?.listed else []
  claim if succeeds {
    (old db).requests.has(first_id) and may_ask(old db, user, family_id, details)
  }

  // A teacher's has the first one's list, and a parent's has none.
  claim if succeeds {
    contents(db.requests.row(result))?.listed is some(listed)
      and has_asked(old db, db, old tx, result, family_id, details, listed)
      and if is_staff(user.role) {
        papers.starts_from(listed, first_list)
      } else {
        listed.size == 0
      }
  }

  // The first request, its history and the folder are never touched.
  claim identical(db.requests.row(first_id), (old db).requests.row(first_id))
  claim every place: Int {
    identical(db.history.row((first_id, place)), (old db).history.row((first_id, place)))
  }

  claim identical(db.folders, (old db).folders)
  claim if succeeds {
    helps_prove_the_rules(old db, db, old tx, tx, result, family_id)
  }

  viewer = access.viewer(db, user)
  first = access.request(db, viewer, first_id)
  _ = access.family(db, viewer, first.family_id)
  listed = access.list_for_another(viewer, first.request)
  check_listings(listed, access.folder(db, viewer, first.family_id))
  check_can_be_copied(listed)
  add(edit db, edit tx, first.family_id, details, listed)
}

// An invisible name that was saved earlier may stay on its own list, but isn't given to a new one.
fn check_can_be_copied(listed: [Listing]) {
  if listed.any(it => it.source is :own(paper) and is_invisible(paper.name)) {
    fail calls.invalid("One of this request's papers has no name. Give it one first.")
  }
}

fn add(
  edit db: State,
  edit tx: Tx,
  family_id: Text,
  details: Details,
  listed: List<Listing>,
) -> Text {
  claim if succeeds {
    has_asked(old db, db, old tx, result, family_id, details, listed)
  }

  claim if succeeds { history.only_tells_of(old db, db, old tx, result, :asked) }

  check_visible<ChildName>(details.child, field: "child")
  (id, today) = (tx.new_id(), calendar.today(tx.now))
  request = SavedRequest { details, asked_on: today, listed, late_days: LateDays { before: today } }

  db.requests.insert(id, Private(family_id, request))
  history.record(edit db, tx, Opened { id, family_id, request }, :asked)
  id
}

spec fn may_ask(db: State, user: User, family_id: Text, details: Details) -> Bool {
  db.families.row(family_id)?.owner == family_id
    and access.may_see_family(db, user, family_id)
    and name_key(details.child).size > 0
}

// All that making a request saves. That's one open request under an unused id, asked for today, and
// one entry that says so.
pub spec fn has_asked(
  before: State,
  after: State,
  tx: Tx,
  id: Text,
  family_id: Text,
  details: Details,
  listed: List<Listing>,
) -> Bool {
  today = calendar.today(tx.now)
  request = SavedRequest { details, asked_on: today, listed, late_days: LateDays { before: today } }

  before.requests.row(id) is none
    and after.requests.differs_only_at(before.requests, id)
    and identical(after.requests.row(id), some(Private(family_id, request)))
    and identical(contents(after.requests.row(id)), some(request))
    and history.has_recorded(before, after, tx, Opened { id, family_id, request }, :asked)
}

// These are hints for the prover, which needs them spelled out to show that asking keeps
// `State.rules`. None of them is a rule of its own.
spec fn helps_prove_the_rules(
  before: State,
  after: State,
  old_tx: Tx,
  tx: Tx,
  id: Text,
  family_id: Text,
) -> Bool {
  (tx.now, tx.user_id, tx.role) == (old_tx.now, old_tx.user_id, old_tx.role)
    and history.only_tells_of(before, after, old_tx, id, :asked)
    and after.requests.row(id)?.owner == family_id
    and contents(after.requests.row(id)) is some(saved)
    and saved.stage is :open
    and saved.late_days.before == calendar.today(old_tx.now)
    and papers.look_up(saved.listed, folder_of(after, family_id)) is not none
    and not papers.repeats_a_folder_paper(saved.listed)
    and every listing in saved.listed {
      if listing.source is :own(paper) { not is_invisible(paper.name) and paper.ready_on is none }
    }
}

export mutation correct(
  user: User,
  edit db: State,
  edit tx: Tx,
  id: Text,
  typed: Edit<Details>,
) -> Details {
  claim if succeeds {
    contents((old db).requests.row(id)) is some(earlier)
      and has_saved(old db, db, id, SavedRequest { ..earlier, details: result })
  }

  var found = access.request_to(db, access.viewer(db, user), id, :correct)
  details = typed.over(found.request.details)
  if details.child != found.request.details.child {
    check_visible<ChildName>(details.child, field: "child")
  }

  if details != found.request.details {
    found.request.details = details
    save(edit db, tx, found, :corrected)
  }

  details
}
