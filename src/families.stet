// The school's families, and the accounts that belong to each.
import calls { Edit, Seen }
import server/backend { Staff, Tx }
import server/private_rows { Private }
import ../share/naming { check_visible, name_key }
import ./access { Viewer }
import ./state { SavedFamily, State, contents }

pub type FamilyName = state.FamilyName
pub type Contact = state.Contact

pub data FamilyDetails { name: FamilyName, contact: Contact = "" }
pub data Family { key id: Text, details: FamilyDetails, parent_ids: List<Text> }

fn shown(db: State, viewer: Viewer, id: Str) -> Family {
  saved = access.family(db, viewer, id)
  Family {
    id,
    details: FamilyDetails { name: saved.name, contact: saved.contact },
    parent_ids: db.parents.all_with_key(it => it.family, id).keys(),
  }
}

export query list(staff: Staff, db: State) -> List<Family> {
  db.families.all().keys().map(id => shown(db, access.teacher(staff), id))
}

export mutation add(staff: Staff, edit db: State, edit tx: Tx, details: FamilyDetails) -> Text {
  check_visible<FamilyName>(details.name, field: "name")
  id = tx.new_id()
  save(edit db, access.teacher(staff), id, details)
  id
}

export mutation change(
  staff: Staff,
  edit db: State,
  id: Text,
  typed: Edit<FamilyDetails>,
) -> FamilyDetails {
  viewer = access.teacher(staff)
  saved = shown(db, viewer, id).details
  details = typed.over(saved)
  if details.name != saved.name { check_visible<FamilyName>(details.name, field: "name") }
  save(edit db, viewer, id, details)
  details
}

// The teacher picks a family by its name, so two with one name would soon see each other's
// requests.
fn save(edit db: State, viewer: Viewer, id: Str, details: FamilyDetails) {
  claim if succeeds {
    db.families.differs_only_at((old db).families, id)
      and contents(db.families.row(id))?.name == details.name
  }

  claim every other_id: Text {
    if succeeds and other_id != id and contents(db.families.row(other_id)) is some(other) {
      name_key(other.name) != name_key(details.name)
    }
  }

  FamilyDetails { name, contact } = details
  (new_key, ids) = (name_key(name), db.families.all().keys())
  for i, other in ids {
    invariant every earlier in ids[..i] {
      if earlier != id and contents(db.families.row(earlier)) is some(family) {
        name_key(family.name) != new_key
      }
    }

    if other != id and name_key(access.family(db, viewer, other).name) == new_key {
      fail calls.invalid(
        "Another family has that name. Add a second surname or a place.",
        field: "name",
      )
    }
  }

  db.families.put(id, Private(id, SavedFamily { name, contact }))
}

export mutation remove(staff: Staff, edit db: State, seen: Seen<Family>) {
  id = seen.value.id
  seen.check_unchanged(shown(db, access.teacher(staff), id))
  if db.is_family_in_use(id) {
    fail calls.invalid("A family that has requests or parents can't be removed.")
  }

  if db.folders.has(id) {
    fail calls.invalid("A family that has papers in its folder can't be removed.")
  }

  db.families.remove(id)
}

export mutation add_parent(
  staff: Staff,
  edit db: State,
  edit tx: Tx,
  account_id: Text,
  family_id: Text,
) {
  _ = access.family(db, access.teacher(staff), family_id)
  if tx.members.get(account_id) is none { fail calls.not_found("That account no longer exists.") }
  if db.parents.get(account_id) is some(current) and current != family_id {
    fail calls.invalid("They're already in another family. Take them out of that one first.")
  }

  db.parents.put(account_id, family_id)
}

// This names the family too, so that a screen that's out of date can't undo a later move.
export mutation remove_parent(_: Staff, edit db: State, account_id: Text, family_id: Text) {
  if db.parents.get(account_id) == family_id { db.parents.remove(account_id) }
}
