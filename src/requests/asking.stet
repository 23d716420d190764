// Making a request, and correcting what was asked.
part of requests

// A parent asks for their own family, and a teacher for any.
export mutation ask(
  user: User,
  edit db: State,
  edit tx: Tx,
  family_id: Text,
  details: Details,
) -> Text {
  spec asked = paperwork.Request(details, calendar.today((old tx).now), [])
  claim succeeds
    == ((old db).families.row(family_id)?.owner == family_id
      and access.may_see_family(old db, user, family_id)
      and name_key(details.child).size > 0)
  claim if succeeds {
    (old db).requests.row(result) is none
      and db.requests.differs_only_at((old db).requests, result)
      and identical(db.requests.row(result), some(Private(family_id, asked)))
      and history.has_recorded(
        old db,
        db,
        old tx,
        Opened { id: result, family_id, request: asked },
        :asked,
      )
  }

  // That follows from the above, but the proofs of the rules are steadier for being told.
  claim if succeeds {
    db.requests.row(result)?.owner == family_id
      and contents(db.requests.row(result)) is some(saved)
      and saved.stage is :open
      and saved.listed.is_empty()
      and saved.late_days.before == calendar.today((old tx).now)
      and (tx.now, tx.user_id, tx.role) == ((old tx).now, (old tx).user_id, (old tx).role)
  }

  _ = access.family(db, access.viewer(db, user), family_id)
  add(edit db, edit tx, family_id, details, [])
}

// Asks for another request like the first, which may be closed, in the same family.
export mutation ask_another(
  user: User,
  edit db: State,
  edit tx: Tx,
  first_id: Text,
  details: Details,
) -> Text {
  spec family_id = (old db).requests.row(first_id)?.owner else ""
  spec first_list = contents((old db).requests.row(first_id))?.listed else []
  spec today = calendar.today((old tx).now)
  claim if succeeds {
    (old db).requests.has(first_id)
      and (old db).families.row(family_id)?.owner == family_id
      and access.may_see_family(old db, user, family_id)
      and name_key(details.child).size > 0
  }

  // It adds one open request to the first one's family, asked for today, with one entry.
  claim if succeeds {
    (old db).requests.row(result) is none
      and db.requests.differs_only_at((old db).requests, result)
      and contents(db.requests.row(result)) is some(made)
      and identical(made, paperwork.Request(details, today, made.listed))
      and identical(db.requests.row(result), some(Private(family_id, made)))
      and history.has_recorded(
        old db,
        db,
        old tx,
        Opened { id: result, family_id, request: made },
        :asked,
      )
  }

  // A teacher's has the first one's list, and a parent's has none.
  claim if succeeds and contents(db.requests.row(result)) is some(made) {
    if is_staff(user.role) {
      papers.starts_from(made.listed, first_list)
    } else {
      made.listed.size == 0
    }
  }

  // The proofs of the rules need to be told these.
  claim if succeeds {
    db.requests.row(result)?.owner == family_id
      and contents(db.requests.row(result)) is some(saved)
      and saved.stage is :open
      and saved.late_days.before == today
      and papers.look_up(saved.listed, folder_of(db, family_id)) is not none
      and not papers.repeats_a_folder_paper(saved.listed)
      and (tx.now, tx.user_id, tx.role) == ((old tx).now, (old tx).user_id, (old tx).role)
      and every listing in saved.listed {
        if listing.source is :own(paper) {
          not state.is_invisible(paper.name) and paper.ready_on is none
        }
      }
  }

  claim if succeeds { history.only_tells_of(old db, db, old tx, result, :asked) }

  // The first request, its history and the folder are never touched.
  claim identical(db.requests.row(first_id), (old db).requests.row(first_id))
  claim every place: Int {
    identical(db.history.row((first_id, place)), (old db).history.row((first_id, place)))
  }

  claim identical(db.folders, (old db).folders)

  viewer = access.viewer(db, user)
  first = access.request(db, viewer, first_id)
  _ = access.family(db, viewer, first.family_id)
  listed = access.list_for_another(viewer, first.request)
  check_listings(listed, access.folder(db, viewer, first.family_id))
  check_are_named(listed)
  add(edit db, edit tx, first.family_id, details, listed)
}

// An invisible name that was saved earlier may stay on its own list, but isn't given to a new one.
fn check_are_named(listed: [Listing]) {
  if listed.any(it => it.source is :own(paper) and state.is_invisible(paper.name)) {
    fail calls.invalid("One of this request's papers has no name. Give it one first.")
  }
}

fn add(
  edit db: State,
  edit tx: Tx,
  family_id: Text,
  details: Details,
  listed: List<Listing>,
) -> Text {
  spec asked = paperwork.Request(details, calendar.today((old tx).now), listed)
  claim if succeeds {
    (old db).requests.row(result) is none
      and db.requests.differs_only_at((old db).requests, result)
      and identical(db.requests.row(result), some(Private(family_id, asked)))
      and identical(contents(db.requests.row(result)), some(asked))
      and history.has_recorded(
        old db,
        db,
        old tx,
        Opened { id: result, family_id, request: asked },
        :asked,
      )
  }

  claim if succeeds { history.only_tells_of(old db, db, old tx, result, :asked) }

  check_is_visible(details.child)
  id = tx.new_id()
  request = paperwork.Request(details, calendar.today(tx.now), listed)
  db.requests.insert(id, Private(family_id, request))
  history.record(edit db, tx, Opened { id, family_id, request }, :asked)
  id
}

export mutation correct(
  user: User,
  edit db: State,
  edit tx: Tx,
  id: Text,
  typed: Edit<Details>,
) -> Details {
  claim if succeeds {
    contents((old db).requests.row(id)) is some(was)
      and has_saved(old db, db, id, paperwork.Request { ..was, details: result })
  }

  var found = access.request_to(db, access.viewer(db, user), id, :correct)
  details = typed.over(found.request.details)
  if details.child != found.request.details.child { check_is_visible(details.child) }
  if details != found.request.details {
    found.request.details = details
    save(edit db, tx, found, :corrected)
  }

  details
}

// A child's name is the only link to a request.
fn check_is_visible(child: Str) {
  if state.is_invisible(child) {
    fail calls.invalid("Enter the child's name, in up to 80 characters.", field: "child")
  }
}
