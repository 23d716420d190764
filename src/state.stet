// What the server saves, and the rules that every change has to follow.
import time { Date }
import server/members
import server/saved_state
import server/store
import ./roles { Role }

// A form shows the message that follows each `where`.
pub type UserName = Text
  where not it.is_blank() and it.char_count() <= 100, "Enter a name of up to 100 characters."

// A trip to the district office. It's planned until the teacher records that it was made.
pub data Trip { day: Date, is_made: Bool = false }

pub data TripIndexes { day: store.Index<Date> }

pub TripIndexes is store.Indexes<Text, Trip> {
  fn add_keys(edit self, _id: Text, trip: Trip) { @day.add_unique(trip.day) }
}

pub type State {
  pub names: store.Table<Text, UserName> = store.Table(),  // by account id
  pub trips: store.Table<Text, Trip, store.InMemory, TripIndexes> = store.Table(),
}

pub State is store.Tables

pub const database = saved_state.Database<State>.new()

// Users sign in with an email address that they've shown is theirs. Their session is in a cookie.
pub const store_options: saved_state.Options = saved_state.Options {
  members: members.Options {
    token_transport: :cookie,
    names: :confirmed_emails,
    // This lets a new head teacher disable the one who has left.
    top_role: Role.head_teacher.rank(),
  },
}

pub State is saved_state.Stored {
  keeps_members = true
  keeps_jobs = true
  staff_role = Role.teacher.rank()

  // These are checked after every change, and `stet prove` shows that no mutation breaks one.
  fn rules(before: State, after: State, edit tx: saved_state.Tx) {
    State { names, trips } = after
    is_teacher = roles.is_teacher(tx.role)

    only_own_name = names.all_changes(before.names, (id, _, _) => id == tx.user_id)
    kept_names = tx.keeps_rule("only a teacher sets another's name", is_teacher or only_own_name)
    proved require kept_names

    same_trips = trips.all_changes(before.trips, (_, _, _) => false)
    kept_trips = tx.keeps_rule("only a teacher changes the trips", is_teacher or same_trips)
    proved require kept_trips
  }
}
