// Who may see and do what. A family's rows are private, so queries and mutations can only open them
// through these functions.
import calls
import server/backend { Staff, User }
import server/private_rows { Private }
import ../share/papers { Folder, Listing, Paper, empty_folder, starts_from }
import ./paperwork { SavedEntry, SavedRequest, Stage }
import ./roles { is_staff }
import ./state { SavedFamily, State, contents }

// A teacher, or a parent in one family. Only this module can make one, so a query can't ask as
// someone else.
pub check Viewer { pub readonly is_teacher: Bool, pub readonly family_id: Text? }

// Returns none for someone whom the teacher hasn't put in a family.
pub fn find_viewer(db: State, user: User) -> Viewer? {
  claim if result is some(found) {
    found.is_teacher == is_staff(user.role) and found.family_id == db.parents.row(user.id)
  }

  claim (result is none) == (not is_staff(user.role) and db.parents.row(user.id) is none)

  (is_teacher, family_id) = (roles.is_teacher(user.role), db.parents.get(user.id))
  if is_teacher or family_id is not none { Viewer { is_teacher, family_id } } else { none }
}

pub fn viewer(db: State, user: User) -> Viewer {
  find_viewer(db, user) else fail calls.forbidden("The teacher hasn't put you in a family yet.")
}

pub fn teacher(_: Staff) -> Viewer { Viewer { is_teacher: true, family_id: none } }

// This is the only way into a private row.
pub fn open<T>(reader: Viewer, stored: Private<T>) -> read T? {
  from stored

  claim (result is not none) == (reader.is_teacher or reader.family_id == stored.owner)

  if not reader.is_teacher and reader.family_id != stored.owner { return none }
  stored.read(private_rows.read_as(stored.owner))
}

pub spec fn Viewer.may_see(self, db: State, request_id: Text) -> Bool {
  db.requests.row(request_id) is some(row) and (@is_teacher or @family_id == row.owner)
}

pub spec fn may_see_family(db: State, user: User, family_id: Text) -> Bool {
  is_staff(user.role) or db.parents.row(user.id) == family_id
}

// Another family gets the same answer as one that doesn't exist.
pub fn family(db: State, reader: Viewer, id: Str) -> SavedFamily {
  if db.families.get(id) is some(stored)
      and stored.owner == id
      and open(reader, stored) is some(found) {
    return found
  }

  fail calls.not_found("That family isn't on the school's list.")
}

// Narrows a reader to what one family's parents see, if they may see that family at all.
pub fn as_family(db: State, reader: Viewer, id: Str) -> Viewer {
  claim succeeds
    == (db.families.row(id)?.owner == id and (reader.is_teacher or reader.family_id == id))
  claim if succeeds { not result.is_teacher and result.family_id == id }

  _ = family(db, reader, id)
  Viewer { is_teacher: false, family_id: id }
}

// Another family gets the same answer whether or not there's anything in it.
pub fn folder(db: State, reader: Viewer, family_id: Str) -> Folder {
  claim succeeds == (reader.is_teacher or reader.family_id == family_id)
  claim if succeeds { identical(result, state.folder_of(db, family_id)) }

  find_folder(db, reader, family_id)
    else fail calls.not_found("That family isn't on the school's list.")
}

fn find_folder(db: State, reader: Viewer, family_id: Str) -> Folder? {
  if not reader.is_teacher and reader.family_id != family_id { return none }
  stored = db.folders.get(family_id) else return empty_folder
  open(reader, stored)?.papers else panic("every folder belongs to its family")
}

// A request that has been taken out of its private row.
pub data Opened { id: Text, family_id: Text, request: SavedRequest }

pub spec fn Opened.is_saved_in(self, db: State) -> Bool {
  db.requests.row(@id)?.owner == @family_id
    and identical(contents(db.requests.row(@id)), some(@request))
}

pub fn papers(db: State, reader: Viewer, found: Opened) -> List<Paper> {
  claim identical(result, found.request.papers(state.folder_of(db, found.family_id)))

  // Most requests are closed, and have no use for a copy of the folder.
  if found.request.stage is not :open { return found.request.kept }
  filed = find_folder(db, reader, found.family_id) else panic("its reader opened the request")
  found.request.papers(filed)
}

// The list that another request like this one starts with. Only a teacher lists papers, and a
// parent may have asked for something that needs other ones.
pub fn list_for_another(asker: Viewer, first: SavedRequest) -> List<Listing> {
  claim if asker.is_teacher { starts_from(result, first.listed) } else { result.size == 0 }

  if asker.is_teacher { first.listed.map(listing => listing.afresh()) } else { [] }
}

fn find_request(db: State, reader: Viewer, id: Str) -> Opened? {
  claim (result is not none) == reader.may_see(db, id)
  claim if result is some(found) { found.id == id and found.is_saved_in(db) }

  stored = try db.requests.get(id)
  Opened { id, family_id: stored.owner, request: try open(reader, stored) }
}

// Another family's request gets the same answer as one that doesn't exist.
pub fn request(db: State, reader: Viewer, id: Str) -> Opened {
  claim succeeds == reader.may_see(db, id)
  claim if succeeds { result.id == id and result.is_saved_in(db) }

  find_request(db, reader, id) else fail calls.not_found("That request can't be found.")
}

// All the requests that the reader may see, oldest first.
pub fn requests(db: State, reader: Viewer) -> List<Opened> {
  claim every found in result { found.is_saved_in(db) and reader.may_see(db, found.id) }
  claim every id: Text {
    if reader.may_see(db, id) {
      any found in result { found.id == id }
    }
  }

  request_ids(db, reader).filter_map(id => find_request(db, reader, id))
}

// This and `history_rows` open nothing. They're public so that privacy.stet can compare two walks.
pub fn request_ids(db: State, reader: Viewer) -> List<Text> {
  claim every id: Text { result.has(id) == reader.may_see(db, id) }
  claim every id in result { reader.may_see(db, id) }
  claim result.strictly_sorted((a, b) => a < b)

  if reader.is_teacher { return db.requests.all().keys() }
  family_id = reader.family_id else return []
  db.requests.all_with_key(it => it.family, family_id).keys()
}

pub fn history(db: State, reader: Viewer, request_id: Str) -> List<SavedEntry> {
  history_rows(db, request_id).filter_map(((_, stored)) => copy open(reader, stored))
}

pub fn history_rows(db: State, request_id: Str) -> List<((Text, Int), Private<SavedEntry>)> {
  claim every (key, row) in result {
    key.0 == request_id and identical(db.history.row(key), some(row))
  }

  claim every key: (Text, Int) {
    if key.0 == request_id and db.history.row(key) is not none { result.map(row => row.0).has(key) }
  }

  claim result.map(row => row.0).strictly_sorted((a, b) => a < b)

  db.history.all().under(request_id).to_list()
}

pub type Action = correct | list_papers | deliver | withdraw | reopen | delete

// Returns the request if the reader may do this to it, and otherwise tells them why not.
pub fn request_to(db: State, reader: Viewer, id: Str, action: Action) -> Opened {
  claim if succeeds {
    result.id == id
      and result.is_saved_in(db)
      and reader.may_see(db, id)
      and reader.may(action, result.request)
  }

  found = request(db, reader, id)
  if refusal(reader, found.request, action) is some(reason) { fail calls.forbidden(reason) }
  found
}

// What NOTES.md lets each person do to a request that they can see.
pub spec fn Viewer.may(self, action: Action, saved: SavedRequest) -> Bool {
  match action {
    :correct => saved.stage is :open and (@is_teacher or saved.listed.size == 0)
    :withdraw => saved.stage is :open
    :list_papers | :deliver => @is_teacher and saved.stage is :open
    :reopen => @is_teacher and saved.stage is not :open
    :delete => @is_teacher and saved.stage is not :delivered(_) and saved.sent_back.size == 0
  }
}

// The page is sent these answers too, so it only offers what the server would allow.
pub fn refusal(reader: Viewer, saved: SavedRequest, action: Action) -> Str? {
  claim (result is none) == reader.may(action, saved)

  refusals(
    action,
    saved.stage,
    reader.is_teacher,
    has_papers: not saved.listed.is_empty(),
    was_sent_back: not saved.sent_back.is_empty(),
  )
}

// The first row that matches wins. The build doesn't find these sentences, so add any new one to
// site/catalogs/es.json by hand.
table refusals(
  action: Action,
  stage: Stage,
  is_teacher: Bool,
  has_papers: Bool,
  was_sent_back: Bool,
) -> Str? {
  :list_papers | _             | false | _    | _    => "Only a teacher can list the papers."
  :deliver     | _             | false | _    | _    => "Only a teacher can deliver a request."
  :reopen      | _             | false | _    | _    => "Only a teacher can reopen a request."
  :delete      | _             | false | _    | _    => "Only a teacher can delete a request."
  :reopen      | :open         | _     | _    | _    => "This request is already open."
  :reopen      | _             | _     | _    | _    => none
  _            | :delivered(_) | _     | _    | _    => "This request has already been delivered."
  :delete      | _             | _     | _    | true => "This request stays on its trip's record."
  :delete      | _             | _     | _    | _    => none
  _            | :withdrawn    | _     | _    | _    => "This request has been withdrawn."
  :correct     | _             | false | true | _    => "Its papers are listed, so ask the teacher."
  _            | _             | _     | _    | _    => none
}
