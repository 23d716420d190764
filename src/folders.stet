// Each family's folder, which has the papers that several of its requests can share.
import calls { Edit, Seen }
import server/backend { Now, Staff, Tx, User }
import server/private_rows { Private }
import ../share/papers { Folder, FolderPaper, Listing }
import ./access { Opened, Viewer }
import ./requests { Request }
import ./state { SavedFolder, State }
import ./timetable

// A family's page. Its requests are as its parents see them, oldest first.
pub data FamilyFile { name: Text, folder: Folder, requests: List<Request>, may_change: Bool }

export query of(user: User, db: State, now: Now, family_id: Text) -> FamilyFile {
  claim if succeeds {
    (user.role >= 1 or db.parents.row(user.id) == family_id)
      and identical(result.folder, state.folder_of(db, family_id))
      and requests.are_current(result.requests, db, now)
  }

  // It has all of that family's requests, and no others, so a preview misses none.
  claim every id: Text {
    if succeeds {
      (db.requests.row(id)?.owner == family_id)
        == any request in result.requests { request.id == id }
    }
  }

  viewer = access.viewer(db, user)
  family = access.as_family(db, viewer, family_id)
  FamilyFile {
    name: access.family(db, family, family_id).name,
    folder: access.folder(db, family, family_id),
    requests: requests.all_shown(db, family, timetable.schedule(db, now)),
    may_change: viewer.is_teacher,
  }
}

// The folder that a request's list can draw on.
export query for_request(user: User, db: State, request_id: Text) -> Folder {
  viewer = access.viewer(db, user)
  access.folder(db, viewer, access.request(db, viewer, request_id).family_id)
}

export mutation add(
  staff: Staff,
  edit db: State,
  edit tx: Tx,
  family_id: Text,
  paper: FolderPaper,
) -> Text {
  id = tx.new_id()
  file(edit db, access.teacher(staff), family_id, id, paper)
  id
}

// Moves one of a request's own papers into its family's folder. It keeps its place on the list.
export mutation take_in(
  staff: Staff,
  edit db: State,
  edit tx: Tx,
  seen: Seen<Request>,
  listing_id: Int,
) -> Text {
  viewer = access.teacher(staff)
  found = requests.decided_on(db, viewer, tx.now, seen, :list_papers)
  var listed = copy found.request.listed
  place = listed.find_where(it => it.id == listing_id) else fail calls.not_found()
  :own(own) =
    copy listed[place].source else fail calls.invalid("That paper is already in the folder.")

  (was, id) = (access.folder(db, viewer, found.family_id), tx.new_id())
  file(edit db, viewer, found.family_id, id, FolderPaper {
    name: own.name,
    versions: [own.version()],
  })

  listed[place] = Listing { id: listing_id, source: :folder(id) }
  now = access.folder(db, viewer, found.family_id)
  request = found.request.with_papers(listed, was, now, timetable.schedule(db, tx.now))
  requests.save(edit db, tx, Opened { ..found, request }, :papers_changed)
  id
}

// Renews, corrects or renames a paper. It's saved whole, so each history gets one entry for it.
export mutation change(
  staff: Staff,
  edit db: State,
  edit tx: Tx,
  family_id: Text,
  id: Text,
  typed: Edit<FolderPaper>,
) -> FolderPaper {
  family = access.as_family(db, access.teacher(staff), family_id)
  was = access.folder(db, family, family_id)
  saved = find(was, id)
  paper = in_order_added(typed.over(saved), saved)
  if paper == saved { return paper }

  file(edit db, family, family_id, id, paper)
  (now, schedule) = (access.folder(db, family, family_id), timetable.schedule(db, tx.now))
  for found in access.requests(db, family) {
    if found.request.stage is :open and found.request.lists(id) {
      request = found.request.with_papers(found.request.listed, was, now, schedule)
      requests.save(edit db, tx, Opened { ..found, request }, :folder_changed(paper.name))
    }
  }

  paper
}

// That order breaks a tie on a packing list, and two teachers' edits may be merged in another.
fn in_order_added(typed: FolderPaper, saved: FolderPaper) -> FolderPaper {
  var places = Map<Int, Int>()
  for place, version in saved.versions { places[version.id] = place }
  versions = typed.versions.sorted_by(version => places.get(version.id) else saved.versions.size)
  FolderPaper { ..typed, versions }
}

// Puts a paper in a folder under this id.
fn file(edit db: State, viewer: Viewer, family_id: Str, id: Str, paper: FolderPaper) {
  _ = access.family(db, viewer, family_id)
  var folder = access.folder(db, viewer, family_id)
  check_name(folder, id, paper.name)
  check_versions(paper.versions)
  folder[id] = paper
  db.folders.put(family_id, Private(family_id, SavedFolder { papers: folder }))
}

fn check_name(folder: Folder, id: Str, name: Str) {
  if state.is_invisible(name) {
    fail calls.invalid("Name the paper, in up to 80 characters.", field: "name")
  }

  new_key = state.name_key(name)
  if folder.any((other_id, other) => other_id != id and state.name_key(other.name) == new_key) {
    fail calls.invalid("The family's folder already has a paper with that name.", field: "name")
  }
}

fn check_versions(versions: [papers.Version]) {
  if versions.is_empty() { fail calls.invalid("A paper needs at least one version.") }
  if Set.of(versions.map(version => version.id)).size < versions.size {
    fail calls.invalid("The same version is on the list twice.")
  }

  if versions.find_where(version => version.is_backward()) is some(i) {
    fail calls.invalid("A paper can't expire before it's ready.", field: "versions[{i}].expires_on")
  }
}

export mutation remove(
  staff: Staff,
  edit db: State,
  family_id: Text,
  id: Text,
  seen: Seen<FolderPaper>,
) {
  family = access.as_family(db, access.teacher(staff), family_id)
  var folder = access.folder(db, family, family_id)
  seen.check_unchanged(find(folder, id))
  if access.requests(db, family).any(found => found.request.lists(id)) {
    fail calls.invalid("A paper can't be removed while a request lists it, even a closed one.")
  }

  folder.retain((other_id, _) => other_id != id)
  if folder.size == 0 {
    db.folders.remove(family_id)
  } else {
    db.folders.put(family_id, Private(family_id, SavedFolder { papers: folder }))
  }
}

fn find(folder: Folder, id: Str) -> FolderPaper {
  folder.get(id) else fail calls.not_found("That paper isn't in the family's folder.")
}
