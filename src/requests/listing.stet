// Listing the papers that a request needs.
part of requests

// The list is saved whole, so that a request isn't proposed when only its first paper has been
// typed. `asked` is what it's for, since a parent can still correct that while the teacher types.
export mutation list_papers(
  staff: Staff,
  edit db: State,
  edit tx: Tx,
  id: Text,
  asked: Seen<Details>,
  typed: Edit<List<Listing>>,
) -> List<Listing> {
  spec planned = timetable.schedule(old db, (old tx).now)
  claim if succeeds {
    contents((old db).requests.row(id)) is some(earlier)
      and earlier.details == asked.value
      and (old db).requests.row(id) is some(row)
      and has_saved(
        old db,
        db,
        id,
        earlier.with_papers(result, folder_of(db, row.owner), folder_of(db, row.owner), planned),
      )
  }

  // It follows the rule for latecomers.
  claim if succeeds {
    contents((old db).requests.row(id)) is some(earlier)
      and contents(db.requests.row(id)) is some(later)
      and (old db).requests.row(id) is some(row)
      and paperwork.has_right_late_days(
        earlier,
        later,
        folder_of(db, row.owner),
        folder_of(db, row.owner),
        planned,
      )
  }

  // The history tells of a change, and of nothing else.
  claim every key: (Text, Int) {
    if succeeds and not identical(db.history.row(key), (old db).history.row(key)) {
      key.0 == id
        and (old db).history.row(key) is none
        and history.signed_event(db, key, old tx) == :papers_changed
        and contents((old db).requests.row(id))?.listed != result
    }
  }

  viewer = access.teacher(staff)
  found = access.request_to(db, viewer, id, :list_papers)
  asked.check_unchanged(found.request.details)
  listed = typed.over(found.request.listed)
  folder = access.folder(db, viewer, found.family_id)
  relist(edit db, tx, found, listed, folder, folder)
  listed
}

// Gives an open request this list. Its family's folder may have changed at the same time.
pub fn relist(
  edit db: State,
  tx: Tx,
  found: Opened,
  listed: List<Listing>,
  old_folder: Folder,
  new_folder: Folder,
) {
  check_listings(listed, new_folder)
  check_own_papers(listed, found.request.listed)
  schedule = timetable.schedule(db, tx.now)
  request = found.request.with_papers(listed, old_folder, new_folder, schedule)
  if listed != found.request.listed {
    save(edit db, tx, Opened { ..found, request }, :papers_changed)
  }
}

fn check_listings(listed: [Listing], folder: Folder) {
  if Set.of(listed.map(listing => listing.id)).size < listed.size
      or papers.repeats_a_folder_paper(listed) {
    fail calls.invalid("The same paper is on the list twice.")
  }

  if papers.look_up(listed, folder) is none {
    fail calls.invalid("That paper isn't in the family's folder.")
  }
}

fn check_own_papers(listed: [Listing], saved: [Listing]) {
  claim every listing in listed {
    if succeeds and listing.source is :own(paper) {
      (not is_invisible(paper.name) or papers.has_own_paper(saved, listing.id, paper.name))
        and if paper.ready_on is some(first) and paper.expires_on is some(last) { first <= last }
    }
  }

  for i, listing in listed {
    :own(paper) = listing.source else continue
    fields: Text = "typed[{i}].source.own"
    check_visible<PaperName>(paper.name, field: "{fields}.name") catch refusal {
      if not papers.has_own_paper(saved, listing.id, paper.name) { fail refusal }
    }

    if paper.version().is_backward() {
      fail calls.invalid("A paper can't expire before it's ready.", field: "{fields}.expires_on")
    }
  }
}
