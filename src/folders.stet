// Each family's folder, which has the papers that several of its requests can share.
import calls { Edit, Seen }
import server/backend { Now, Staff, Tx, User }
import server/private_rows { Private }
import ../share/naming { check_visible, name_key }
import ../share/papers { Folder, FolderPaper, Listing, PaperName }
import ./access { Opened, Viewer }
import ./history
import ./paperwork { SavedRequest }
import ./requests { Request }
import ./state { SavedFolder, State, contents, folder_of }
import ./timetable

// A family's page. Its requests are as its parents see them, oldest first.
pub data FamilyFile { name: Text, folder: Folder, requests: List<Request>, may_change: Bool }

export query of(user: User, db: State, now: Now, family_id: Text) -> FamilyFile {
  claim if succeeds {
    access.may_see_family(db, user, family_id)
      and identical(result.folder, state.folder_of(db, family_id))
      and requests.are_current(result.requests, db, now)
  }

  // It has all of that family's requests, and no others, so a preview misses none.
  claim every id: Text {
    if succeeds {
      (db.requests.row(id)?.owner == family_id)
        == any request in result.requests { request.id == id }
    }
  }

  viewer = access.viewer(db, user)
  family = access.as_family(db, viewer, family_id)
  FamilyFile {
    name: access.family(db, family, family_id).name,
    folder: access.folder(db, family, family_id),
    requests: requests.all_shown(db, family, timetable.schedule(db, now)),
    may_change: viewer.is_teacher,
  }
}

// The folder that a request's list can draw on.
export query for_request(user: User, db: State, request_id: Text) -> Folder {
  viewer = access.viewer(db, user)
  access.folder(db, viewer, access.request(db, viewer, request_id).family_id)
}

export mutation add(
  staff: Staff,
  edit db: State,
  edit tx: Tx,
  family_id: Text,
  paper: FolderPaper,
) -> Text {
  id = tx.new_id()
  file_new(edit db, access.teacher(staff), family_id, id, paper)
  id
}

// Moves one of a request's own papers into its family's folder. It keeps its place on the list.
export mutation take_in(
  staff: Staff,
  edit db: State,
  edit tx: Tx,
  seen: Seen<Request>,
  listing_id: Int,
) -> Text {
  spec request_id = seen.value.id
  claim if succeeds {
    (old db).requests.row(request_id) is some(row)
      and not folder_of(old db, row.owner).has(result)
      and has_filed(old db, db, row.owner, result, folder_of(db, row.owner).get(result))
      and db.requests.differs_only_at((old db).requests, request_id)
      and db.requests.row(request_id)?.owner == row.owner
      and contents(db.requests.row(request_id)) is some(later)
      and contents(some(row))?.listed != later.listed
      and history.only_tells_of(old db, db, old tx, request_id, :papers_changed)
  }

  viewer = access.teacher(staff)
  found = requests.decided_on(db, viewer, tx.now, seen, :list_papers)
  var listed = copy found.request.listed
  place = listed.find_where(it => it.id == listing_id) else fail calls.not_found()
  :own(own) =
    copy listed[place].source else fail calls.invalid("That paper is already in the folder.")

  old_folder = access.folder(db, viewer, found.family_id)
  paper = FolderPaper { name: own.name, versions: [own.version()] }
  id = tx.new_id()
  file_new(edit db, viewer, found.family_id, id, paper)
  listed[place] = Listing { id: listing_id, source: :folder(id) }
  new_folder = access.folder(db, viewer, found.family_id)
  requests.relist(edit db, tx, found, listed, old_folder, new_folder)
  id
}

// Renews, corrects or renames a paper. It's saved whole, so each history gets one entry for it.
export mutation change(
  staff: Staff,
  edit db: State,
  edit tx: Tx,
  family_id: Text,
  id: Text,
  typed: Edit<FolderPaper>,
) -> FolderPaper {
  spec was_filed = folder_of(old db, family_id)
  claim if succeeds { has_filed(old db, db, family_id, id, result) }

  // The rule for latecomers takes it as a change of papers, for each open request that lists it.
  claim every request_id: Text {
    if succeeds
        and db.requests.row(request_id)?.owner == family_id
        and contents(db.requests.row(request_id)) is some(request)
        and request.stage is :open
        and request.lists_a_changed_paper(was_filed, folder_of(db, family_id)) {
      contents((old db).requests.row(request_id)) is some(earlier)
        and earlier.stage is :open
        and paperwork.has_right_late_days(
          earlier,
          request,
          was_filed,
          folder_of(db, family_id),
          timetable.schedule(db, (old tx).now),
        )
    }
  }

  // It changes nothing else in those requests, and no other request, so none that's closed.
  claim if succeeds {
    only_updates(old db, db, old tx, PaperChange {
      family_id,
      id,
      name: result.name,
      old_folder: was_filed,
      new_folder: folder_of(db, family_id),
    })
  }

  // A history only hears of a real change, and only if its request is open and lists the paper.
  claim every key: (Text, Int) {
    if succeeds and not identical(db.history.row(key), (old db).history.row(key)) {
      history.signed_event(db, key, old tx) == :folder_changed(result.name)
        and was_filed.get(id) != result
        and db.requests.row(key.0)?.owner == family_id
        and contents((old db).requests.row(key.0))?.stage == :open
        and contents(db.requests.row(key.0)) is some(request)
        and request.stage is :open
        and request.lists(id)
    }
  }

  family = access.as_family(db, access.teacher(staff), family_id)
  old_folder = access.folder(db, family, family_id)
  saved = find(old_folder, id)
  paper = in_order_added(typed.over(saved), saved)
  if paper == saved { return paper }

  file(edit db, family, family_id, id, paper)
  change = PaperChange {
    family_id,
    id,
    name: paper.name,
    old_folder,
    new_folder: access.folder(db, family, family_id),
  }

  update_requests(edit db, tx, access.requests(db, family), change)
  paper
}

// One paper has changed in a family's folder.
data PaperChange {
  family_id: Text,
  id: Text,
  name: PaperName,
  old_folder: Folder,
  new_folder: Folder,
}

fn PaperChange.affects(self, request: SavedRequest) -> Bool {
  request.stage is :open and request.lists(@id)
}

spec fn PaperChange.affects_saved(self, db: State, id: Text) -> Bool {
  db.requests.row(id)?.owner == @family_id
    and contents(db.requests.row(id)) is some(saved)
    and saved.stage is :open
    and any listing in saved.listed { listing.source == :folder(@id) }
}

// Gives each request that the change affects its late days, and an entry in its history.
fn update_requests(edit db: State, tx: Tx, theirs: [Opened], change: PaperChange) {
  proved require every found in theirs {
    found.is_saved_in(db) and found.family_id == change.family_id
  }

  claim only_updates(old db, db, tx, change) and only_notes(old db, db, tx, change)
  claim every found in theirs {
    if change.affects(found.request) { is_updated(old db, db, tx, change, found.id) }
  }

  schedule = timetable.schedule(db, tx.now)
  for at, found in theirs {
    invariant every id: Text {
      db.requests.row(id)?.owner == (old db).requests.row(id)?.owner
    }

    invariant only_updates(old db, db, tx, change)
    invariant only_notes(old db, db, tx, change)
    invariant every done in theirs[..at] {
      if change.affects(done.request) { is_updated(old db, db, tx, change, done.id) }
    }

    if not change.affects(found.request) { continue }
    prove change.affects_saved(old db, found.id)
    request = found.request.with_papers(
      found.request.listed, change.old_folder, change.new_folder, schedule,
    )
    spec earlier = db
    requests.save(edit db, tx, Opened { ..found, request }, :folder_changed(change.name))
    prove every key: (Text, Int) {
      if earlier.history.row(key) is not none {
        history.signed_event(db, key, tx) == history.signed_event(earlier, key, tx)
      }
    }

    prove is_updated(old db, db, tx, change, found.id)
  }
}

spec fn only_updates(before: State, after: State, tx: Tx, change: PaperChange) -> Bool {
  every id: Text {
    identical(after.requests.row(id), before.requests.row(id))
      or is_updated(before, after, tx, change, id)
  }
}

spec fn only_notes(before: State, after: State, tx: Tx, change: PaperChange) -> Bool {
  every key: (Text, Int) {
    identical(after.history.row(key), before.history.row(key))
      or (before.history.row(key) is none
        and history.signed_event(after, key, tx) == :folder_changed(change.name)
        and change.affects_saved(before, key.0))
  }
}

spec fn is_updated(before: State, after: State, tx: Tx, change: PaperChange, id: Text) -> Bool {
  change.affects_saved(before, id)
    and after.requests.row(id)?.owner == change.family_id
    and contents(before.requests.row(id)) is some(earlier)
    and contents(after.requests.row(id)) is some(later)
    and identical(later, SavedRequest { ..earlier, late_days: later.late_days })
    and paperwork.has_right_late_days(
      earlier,
      later,
      change.old_folder,
      change.new_folder,
      timetable.schedule(before, tx.now),
    )
}

// That order breaks a tie on a packing list, and two teachers' edits may be merged in another.
fn in_order_added(typed: FolderPaper, saved: FolderPaper) -> FolderPaper {
  var places = Map<Int, Int>()
  for place, version in saved.versions { places[version.id] = place }
  versions = typed.versions.sorted_by(version => places.get(version.id) else saved.versions.size)
  FolderPaper { ..typed, versions }
}

fn file_new(edit db: State, viewer: Viewer, family_id: Str, id: Str, paper: FolderPaper) {
  if access.folder(db, viewer, family_id).has(id) { panic("a new id is unused") }
  file(edit db, viewer, family_id, id, paper)
}

// Whether this paper is now under that id, and all else in every folder is as it was.
spec fn has_filed(
  before: State,
  after: State,
  family_id: Text,
  id: Text,
  paper: FolderPaper?,
) -> Bool {
  after.folders.differs_only_at(before.folders, family_id)
    and folder_of(after, family_id).get(id) == paper
    and every other: Text {
      other == id
        or folder_of(after, family_id).get(other) == folder_of(before, family_id).get(other)
    }
}

fn file(edit db: State, viewer: Viewer, family_id: Str, id: Str, paper: FolderPaper) {
  claim if succeeds {
    has_filed(old db, db, family_id, id, paper)
      and db.folders.row(family_id)?.owner == family_id
      and db.families.row(family_id) is not none
      and state.fits_in(folder_of(db, family_id), id, paper)
  }

  _ = access.family(db, viewer, family_id)
  var folder = access.folder(db, viewer, family_id)
  check_visible<PaperName>(paper.name, field: "name")
  check_name_is_free(folder, id, paper.name)
  check_versions(paper.versions)
  folder[id] = paper
  db.folders.put(family_id, Private(family_id, SavedFolder { papers: folder }))
}

fn check_name_is_free(folder: Folder, id: Str, name: Str) {
  new_key = name_key(name)
  if folder.any((other_id, other) => other_id != id and name_key(other.name) == new_key) {
    fail calls.invalid("The family's folder already has a paper with that name.", field: "name")
  }
}

fn check_versions(versions: [papers.Version]) {
  if versions.is_empty() { fail calls.invalid("A paper needs at least one version.") }
  if Set.of(versions.map(version => version.id)).size < versions.size {
    fail calls.invalid("The same version is on the list twice.")
  }

  if versions.find_where(version => version.is_backward()) is some(i) {
    fail calls.invalid("A paper can't expire before it's ready.", field: "versions[{i}].expires_on")
  }
}

export mutation remove(
  staff: Staff,
  edit db: State,
  family_id: Text,
  id: Text,
  seen: Seen<FolderPaper>,
) {
  claim if succeeds { has_filed(old db, db, family_id, id, none) }
  claim every request_id: Text {
    if succeeds and db.requests.row(request_id)?.owner == family_id {
      contents(db.requests.row(request_id)) is some(request) and not request.lists(id)
    }
  }

  family = access.as_family(db, access.teacher(staff), family_id)
  var folder = access.folder(db, family, family_id)
  seen.check_unchanged(find(folder, id))
  if access.requests(db, family).any(found => found.request.lists(id)) {
    fail calls.invalid("A paper can't be removed while a request lists it, even a closed one.")
  }

  _ = folder.swap_remove(id)
  if folder.size == 0 {
    db.folders.remove(family_id)
  } else {
    db.folders.put(family_id, Private(family_id, SavedFolder { papers: folder }))
  }
}

fn find(folder: Folder, id: Str) -> FolderPaper {
  folder.get(id) else fail calls.not_found("That paper isn't in the family's folder.")
}
