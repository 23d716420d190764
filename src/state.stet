// What the server saves, and the rules that every change has to follow. A row's type has "Saved" in
// its name, and the plain name is for what a screen is sent.
part rules

import time { Date }
import server/members
import server/private_rows { Private }
import server/saved_state
import server/store
import ../share/details { Details }
import ../share/naming { is_invisible, name_key }
import ../share/outlook { Schedule }
import ../share/papers { Folder, FolderPaper, Paper, can_go, empty_folder, look_up }
import ./calendar
import ./paperwork { Event, SavedEntry, SavedRequest, SentBack }
import ./roles { Role }
import ./timetable

// A form shows the message that follows each `where`.
pub type UserName = Text
  where not it.is_blank() and it.char_count() <= 100, "Enter a name of up to 100 characters."

pub type FamilyName = Text
  where not it.is_blank() and it.char_count() <= 60, "Enter surnames of up to 60 characters."

pub type Contact = Text where it.char_count() <= 200, "Keep this to 200 characters."

pub data SavedFamily { name: FamilyName, contact: Contact }

pub data ParentIndexes { family: store.Index<Text> }

pub ParentIndexes is store.Indexes<Text, Text> {
  fn add_keys(edit self, _account_id: Text, family_id: Text) { @family.add(family_id) }
}

pub data SavedFolder { papers: Folder }

// A trip to the district office. It's planned until the teacher records that it was made.
pub data SavedTrip { day: Date, is_made: Bool = false }

pub data TripIndexes { day: store.Index<Date> }

pub TripIndexes is store.Indexes<Text, SavedTrip> {
  fn add_keys(edit self, _id: Text, trip: SavedTrip) { @day.add_unique(trip.day) }
}

pub data RequestIndexes { family: store.Index<Text> }

pub RequestIndexes is store.Indexes<Text, Private<SavedRequest>> {
  fn add_keys(edit self, _id: Text, request: Private<SavedRequest>) { @family.add(request.owner) }
}

// The owner of each private row is a family's id.
pub type State {
  pub names: store.Table<Text, UserName> = store.Table(),  // by account id
  pub families: store.Table<Text, Private<SavedFamily>> = store.Table(),

  // The id of each parent's family, by their account's id.
  pub parents: store.Table<Text, Text, store.InMemory, ParentIndexes> = store.Table(),
  pub trips: store.Table<Text, SavedTrip, store.InMemory, TripIndexes> = store.Table(),
  pub requests: store.Table<Text, Private<SavedRequest>, store.InMemory, RequestIndexes> =
    store.Table(),

  // By the id of a request, and the place in its history.
  pub history: store.Table<(Text, Int), Private<SavedEntry>> = store.Table(),

  // By the id of a family. One whose folder is empty has no row.
  pub folders: store.Table<Text, Private<SavedFolder>> = store.Table(),
}

pub State is store.Tables

pub fn State.is_family_in_use(self, id: Str) -> Bool {
  @parents.count_by(it => it.family, id) > 0 or @requests.count_by(it => it.family, id) > 0
}

// What's in a private row. Only claims can use this.
pub spec fn contents<T: Copy + Owned>(row: Private<T>?) -> T? {
  stored = try row
  stored.read(private_rows.read_as(stored.owner))
}

pub spec fn folder_of(db: State, family_id: Text) -> Folder {
  contents(db.folders.row(family_id))?.papers else empty_folder
}

// A saved request's papers, by its own family's folder if it's open.
pub spec fn papers_of(db: State, request_id: Text) -> List<Paper>? {
  row = try db.requests.row(request_id)
  contents(some(row))?.papers(folder_of(db, row.owner))
}

pub const database = saved_state.Database<State>.new()

// Users sign in with an email address that they've shown is theirs. Their session is in a cookie.
pub const store_options: saved_state.Options = saved_state.Options {
  members: members.Options {
    token_transport: :cookie,
    names: :confirmed_emails,
    // This lets a new head teacher disable the one who has left.
    top_role: Role.head_teacher.rank(),
  },
}

pub State is saved_state.Stored {
  keeps_members = true
  keeps_jobs = true
  staff_role = Role.teacher.rank()

  // These are checked after every change. For all but the last two, `stet prove` also shows that no
  // mutation can break them.
  fn rules(before: State, after: State, edit tx: saved_state.Tx) {
    // A new table won't compile until it's listed here, so that it isn't left without a rule.
    State { names: _, families: _, parents: _, trips: _, requests: _, history: _, folders: _ } =
      after
    (is_teacher, today) = (roles.is_teacher(tx.role), calendar.today(tx.now))

    kept_names = tx.keeps_rule(
      "only a teacher sets another's name",
      is_teacher or sets_only_own_name(before, after, tx.user_id),
    )
    proved require kept_names

    kept_school = tx.keeps_rule(
      "only a teacher changes the families and the trips",
      is_teacher or leaves_families_and_trips(before, after),
    )
    proved require kept_school

    kept_folders =
      tx.keeps_rule("only a teacher changes a folder", is_teacher or leaves_folders(before, after))
    proved require kept_folders

    kept_parents = tx.keeps_rule(
      "a parent only asks, corrects or withdraws for their own family",
      is_teacher or acts_as_parent(before, after, tx.user_id),
    )
    proved require kept_parents

    kept_family_names =
      tx.keeps_rule("no two families have the same name", names_families_apart(before, after))
    proved require kept_family_names

    kept_filed = tx.keeps_rule(
      "a folder's paper has a name of its own, and one or more possible versions",
      files_possible_papers(before, after),
    )
    proved require kept_filed

    kept_listed = tx.keeps_rule(
      "a request only lists papers that are in its own family's folder, each once",
      lists_from_own_folder(before, after),
    )
    proved require kept_listed

    kept_made = tx.keeps_rule(
      "a trip is recorded once its day has come, and for good",
      records_trips_for_good(before, after, today),
    )
    proved require kept_made

    kept_valid = tx.keeps_rule(
      "a request is delivered with valid papers, on a trip that was made",
      delivers_valid_papers(before, after),
    )
    proved require kept_valid

    kept_order = tx.keeps_rule(
      "a request isn't delivered on a trip from before it was made",
      delivers_after_asking(before, after),
    )
    proved require kept_order

    kept_sent_back = tx.keeps_rule(
      "a request that was sent back stays on that trip's record",
      keeps_what_was_sent_back(before, after),
    )
    proved require kept_sent_back

    kept_later = tx.keeps_rule(
      "a request that was sent back is only delivered on a later trip",
      delivers_after_sending_back(before, after),
    )
    proved require kept_later

    kept_asked_on = tx.keeps_rule(
      "a request has the day on which it was made",
      dates_requests(before, after, today),
    )
    proved require kept_asked_on

    kept_visible = tx.keeps_rule(
      "a child isn't given a name that can't be seen",
      names_children_visibly(before, after),
    )
    proved require kept_visible

    kept_others_visible = tx.keeps_rule(
      "a family, a paper or an account isn't given a name that can't be seen",
      names_the_rest_visibly(before, after),
    )
    proved require kept_others_visible

    kept_paper_dates = tx.keeps_rule(
      "a paper doesn't expire before it's ready",
      lists_possible_papers(before, after),
    )
    proved require kept_paper_dates

    kept_owners =
      tx.keeps_rule("a request never moves to another family", keeps_owners(before, after))
    proved require kept_owners

    kept_closed = tx.keeps_rule(
      "a closed request doesn't change until it's reopened",
      leaves_closed_requests(before, after),
    )
    proved require kept_closed

    kept_history =
      tx.keeps_rule("a request's history is never rewritten", keeps_history(before, after))
    proved require kept_history

    kept_signed = tx.keeps_rule(
      "only its family and teachers write in a history, as themselves",
      signs_history(before, after, tx.user_id, is_teacher),
    )
    proved require kept_signed

    kept_events = tx.keeps_rule(
      "a parent's entry is of something that a parent can do",
      is_teacher or writes_as_parent(before, after),
    )
    proved require kept_events

    kept_truth = tx.keeps_rule(
      "an entry says what happened, and when",
      tells_what_happened(before, after, today),
    )
    proved require kept_truth

    kept_latecomers = tx.keeps_rule(
      "a request doesn't wait on a trip from before it got its papers or was reopened",
      marks_latecomers(before, after, timetable.schedule(after, tx.now)),
    )
    proved require kept_latecomers

    kept_papers = tx.keeps_rule(
      "a request is closed with its papers as they are then",
      closes_with_its_papers(before, after),
    )
    proved require kept_papers

    tx.guard_rule("a deleted request's history goes with it", leaves_no_history(before, after))

    tx.guard_rule(
      "a parent only adds so much in a day",
      is_teacher or is_within_daily_limit(after, tx.user_id, today),
      message: "You've made too many changes today. Please try again tomorrow.",
    )
  }

  // These are proved too, and a release also tests them on the rows that it starts with.
  fn invariants(before: State, after: State, edit checks: saved_state.Checks) {
    State { families, parents, requests, folders, .. } = after

    has_family = parents.all_new_values(before.parents, id => id, id => families.has(id))
      and requests.all_new_values(before.requests, row => row.owner, id => families.has(id))
      and families.all_changes(
        before.families,
        (id, _, _) => families.has(id) or not after.is_family_in_use(id),
      )
    kept_has_family = checks.keeps_rule("every parent and request has a family", has_family)
    proved require kept_has_family

    has_owner = folders.all_changes(before.folders, (id, _, now) => {
      now is none or (now?.owner == id and families.has(id))
    })
      and families.all_changes(
        before.families,
        (id, _, _) => families.has(id) or not folders.has(id),
      )
    kept_has_owner = checks.keeps_rule("every folder belongs to its family", has_owner)
    proved require kept_has_owner
  }
}
