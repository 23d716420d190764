// Who may see and do what. A family's rows are private, so queries and mutations can only open them
// through these functions.
import calls
import server/backend { Staff, User }
import server/private_rows { Private }
import ./roles
import ./state { Family, State }

// A teacher, or a parent in one family. Only this module can make one, so a query can't ask as
// someone else.
pub check Viewer { pub readonly is_teacher: Bool, pub readonly family_id: Text? }

// Returns none for someone whom the teacher hasn't put in a family.
pub fn find_viewer(db: State, user: User) -> Viewer? {
  claim if result is some(found) {
    found.is_teacher == (user.role >= 1) and found.family_id == db.parents.row(user.id)
  }

  claim (result is none) == (user.role < 1 and db.parents.row(user.id) is none)

  (is_teacher, family_id) = (roles.is_teacher(user.role), db.parents.get(user.id))
  if is_teacher or family_id is not none { Viewer { is_teacher, family_id } } else { none }
}

pub fn viewer(db: State, user: User) -> Viewer {
  find_viewer(db, user) else fail calls.forbidden("The teacher hasn't put you in a family yet.")
}

pub fn teacher(_: Staff) -> Viewer { Viewer { is_teacher: true, family_id: none } }

// This is the only way into a private row.
pub fn open<T>(reader: Viewer, stored: Private<T>) -> read T? {
  from stored

  claim (result is not none) == (reader.is_teacher or reader.family_id == stored.owner)

  if not reader.is_teacher and reader.family_id != stored.owner { return none }
  stored.read(private_rows.read_as(stored.owner))
}

// Another family gets the same answer as one that doesn't exist.
pub fn family(db: State, reader: Viewer, id: Str) -> Family {
  if db.families.get(id) is some(stored) and open(reader, stored) is some(found) { return found }
  fail calls.not_found("That family isn't on the school's list.")
}
