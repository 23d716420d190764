// Joining, signing in, and a user's own account.
import calls { Edit }
import server/backend { Password, Session, Tx, User }
import ../share/joining { anyone_may_join }
import ../share/naming { check_visible, name_key }
import ./account_mail
import ./roles { Role }
import ./state { database, State }

pub type UserName = state.UserName

pub fn name_of(db: State, user_id: Str) -> Text { db.names.get(user_id) else "" }

export query my_name(user: User, db: State) -> UserName {
  db.names.get(user.id) else panic("every account is made with a name")
}

// An entry is signed with a role and a name, so nobody may take the name of someone who signs the
// same histories in the same role.
export mutation change_name(
  user: User,
  edit db: State,
  edit tx: Tx,
  typed: Edit<UserName>,
) -> UserName {
  // Nobody takes the name of another parent in their family.
  claim every other: Text {
    if succeeds
        and result != (old db).names.row(user.id)
        and other != user.id
        and db.parents.row(user.id) is some(family_id)
        and db.parents.row(other) == family_id {
      name_key(name_of(db, other)) != name_key(result)
    }
  }

  saved = my_name(user, db)
  name = typed.over(saved)
  if name == saved { return name }

  if db.parents.get(user.id) is some(family_id)
      and is_anothers(db, user, name, db.parents.all_with_key(it => it.family, family_id).keys()) {
    fail calls.invalid("Another parent in your family has that name. Add a surname.")
  }

  if roles.is_teacher(user.role) {
    teachers = tx.members.list().items.filter(member => roles.is_teacher(member.role))
    if is_anothers(db, user, name, teachers.map(member => copy member.id)) {
      fail calls.invalid("Another teacher has that name. Add a surname.")
    }
  }

  save_name(edit db, user.id, name)
  name
}

pub fn save_name(edit db: State, user_id: Str, name: UserName, field: Str? = none) {
  if db.names.get(user_id) != name { check_visible<UserName>(name, field) }
  db.names.put(user_id, name)
}

fn is_anothers(db: State, user: User, name: Str, account_ids: [Text]) -> Bool {
  account_ids.any(id => id != user.id and name_key(name_of(db, id)) == name_key(name))
}

export query is_teacher(user: User) -> Bool { roles.is_teacher(user.role) }
export query is_head_teacher(user: User) -> Bool { user.role >= Role.head_teacher.rank() }

// The page calls this twice: the first call mails a code, and the second brings it. Without that, a
// stranger could take someone's address, and be given their records by staff who go by it. The
// function that's passed last runs in the transaction that adds the user. It can refuse them or
// save rows.
export mutation join(
  edit session: Session,
  name: UserName,
  email: Text,
  password: Password,
  code: Text?,
) by anyone {
  safe to repeat

  if not anyone_may_join { fail calls.forbidden("You need an invitation to join.") }
  check_visible<UserName>(name, field: "name")
  account_mail.check_can_send()
  backend.sign_up_with_code(edit session, email, password, code, database, (draft, user) => {
    draft.state.names.insert(user.id, name)
  })
}

export mutation sign_in(edit session: Session, email: Text, password: Password) by anyone {
  safe to repeat

  backend.sign_in(edit session, email, password, database)
}

export mutation change_password(
  edit session: Session,
  user: User,
  old_password: Password,
  new_password: Password,
) {
  backend.change_password(edit session, user, old_password, new_password, database, (_, _) => {})
}
