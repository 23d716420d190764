// What the server saves, and the rules that every change has to follow.
import time { Date }
import server/members
import server/private_rows { Private }
import server/saved_state
import server/store
import ../share/papers { can_go }
import ./calendar
import ./paperwork { Entry, Request }
import ./roles { Role }

// A form shows the message that follows each `where`.
pub type UserName = Text
  where not it.is_blank() and it.char_count() <= 100, "Enter a name of up to 100 characters."

pub type FamilyName = Text
  where not it.is_blank() and it.char_count() <= 60, "Enter surnames of up to 60 characters."

pub type Contact = Text where it.char_count() <= 200, "Keep this to 200 characters."

pub data Family { name: FamilyName, contact: Contact }

pub data ParentIndexes { family: store.Index<Text> }

pub ParentIndexes is store.Indexes<Text, Text> {
  fn add_keys(edit self, _account_id: Text, family_id: Text) { @family.add(family_id) }
}

// A trip to the district office. It's planned until the teacher records that it was made.
pub data Trip { day: Date, is_made: Bool = false }

pub data TripIndexes { day: store.Index<Date> }

pub TripIndexes is store.Indexes<Text, Trip> {
  fn add_keys(edit self, _id: Text, trip: Trip) { @day.add_unique(trip.day) }
}

pub data RequestIndexes { family: store.Index<Text> }

pub RequestIndexes is store.Indexes<Text, Private<Request>> {
  fn add_keys(edit self, _id: Text, request: Private<Request>) { @family.add(request.owner) }
}

// The owner of each private row is a family's id.
pub type State {
  pub names: store.Table<Text, UserName> = store.Table(),  // by account id
  pub families: store.Table<Text, Private<Family>> = store.Table(),

  // The id of each parent's family, by their account's id.
  pub parents: store.Table<Text, Text, store.InMemory, ParentIndexes> = store.Table(),
  pub trips: store.Table<Text, Trip, store.InMemory, TripIndexes> = store.Table(),
  pub requests: store.Table<Text, Private<Request>, store.InMemory, RequestIndexes> = store.Table(),

  // By the id of a request, and the place in its history.
  pub history: store.Table<(Text, Int), Private<Entry>> = store.Table(),
}

pub State is store.Tables

pub fn State.is_family_in_use(self, id: Str) -> Bool {
  @parents.count_by(it => it.family, id) > 0 or @requests.count_by(it => it.family, id) > 0
}

pub const database = saved_state.Database<State>.new()

// Users sign in with an email address that they've shown is theirs. Their session is in a cookie.
pub const store_options: saved_state.Options = saved_state.Options {
  members: members.Options {
    token_transport: :cookie,
    names: :confirmed_emails,
    // This lets a new head teacher disable the one who has left.
    top_role: Role.head_teacher.rank(),
  },
}

pub State is saved_state.Stored {
  keeps_members = true
  keeps_jobs = true
  staff_role = Role.teacher.rank()

  // These are checked after every change, and `stet prove` shows that no mutation breaks one.
  fn rules(before: State, after: State, edit tx: saved_state.Tx) {
    State { names, families, parents, trips, requests, history } = after
    is_teacher = roles.is_teacher(tx.role)

    only_own_name = names.all_changes(before.names, (id, _, _) => id == tx.user_id)
    kept_names = tx.keeps_rule("only a teacher sets another's name", is_teacher or only_own_name)
    proved require kept_names

    same_families = families.all_changes(before.families, (_, _, _) => false)
      and parents.all_changes(before.parents, (_, _, _) => false)
    kept_families =
      tx.keeps_rule("only a teacher changes the families", is_teacher or same_families)
    proved require kept_families

    same_trips = trips.all_changes(before.trips, (_, _, _) => false)
    kept_trips = tx.keeps_rule("only a teacher changes the trips", is_teacher or same_trips)
    proved require kept_trips

    made_in_time = trips.all_changes(before.trips, (_, was, now) => {
      was?.is_made != true
        and not (now is some(trip) and trip.is_made and trip.day > calendar.today(tx.now))
    })

    kept_made =
      tx.keeps_rule("a trip is recorded once its day has come, and for good", made_in_time)
    proved require kept_made

    papers_were_valid = requests.all_changes(before.requests, (_, _, now) => {
      request = inside(now) else return true
      :delivered(trip_id) = request.stage else return true
      trips.get(trip_id) is some(trip) and trip.is_made and can_go(request.papers, trip.day)
    })

    kept_valid = tx.keeps_rule(
      "a request is delivered with valid papers, on a trip that was made",
      papers_were_valid,
    )
    proved require kept_valid

    own_family = before.parents.get(tx.user_id)
    as_parent = requests.all_changes(before.requests, (_, was, now) => {
      now?.owner == own_family and paperwork.is_for_a_parent(inside(was), inside(now))
    })

    kept_parents = tx.keeps_rule(
      "a parent only asks, corrects or withdraws for their own family",
      is_teacher or as_parent,
    )
    proved require kept_parents

    same_owner = requests.all_changes(before.requests, (_, was, now) => {
      was is none or now is none or was?.owner == now?.owner
    })

    kept_owner = tx.keeps_rule("a request never moves to another family", same_owner)
    proved require kept_owner

    stays_closed = requests.all_changes(before.requests, (_, was, now) => {
      paperwork.respects_closing(inside(was), inside(now))
    })

    kept_closed = tx.keeps_rule("a closed request doesn't change until it's reopened", stays_closed)
    proved require kept_closed

    only_grows = history.all_changes(before.history, (key, was, now) => {
      was is none or (now is none and not requests.has(key.0))
    })

    kept_history = tx.keeps_rule("a request's history is never rewritten", only_grows)
    proved require kept_history

    is_signed = history.all_changes(before.history, (key, _, now) => {
      entry = inside(now) else return true
      entry.author_id == tx.user_id
        and entry.is_by_teacher == is_teacher
        and now?.owner == requests.get(key.0)?.owner
        and (is_teacher or now?.owner == own_family)
    })

    kept_signed =
      tx.keeps_rule("only its family and teachers write in a history, as themselves", is_signed)
    proved require kept_signed
  }

  // These are proved too, and a release also tests them on the rows that it starts with.
  fn invariants(before: State, after: State, edit checks: saved_state.Checks) {
    State { families, parents, requests, .. } = after

    has_family = parents.all_new_values(before.parents, id => id, id => families.has(id))
      and requests.all_new_values(before.requests, row => row.owner, id => families.has(id))
      and families.all_changes(
        before.families,
        (id, _, _) => families.has(id) or not after.is_family_in_use(id),
      )
    kept_has_family = checks.keeps_rule("every parent and request has a family", has_family)
    proved require kept_has_family
  }
}

// The claim in main.stet lets only the rules call this.
fn inside<T: Copy + Owned>(row: Private<T>?) -> T? {
  stored = try row
  stored.read(private_rows.read_as(stored.owner))
}
