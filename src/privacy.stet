// Proves that a parent can't learn anything about another family from a reply or a refusal. Each
// function here calls an export on two States that differ only in other families, and claims that
// the answers are the same. Nothing runs them. Add one for each new export that a parent can call.
import calls { Edit, Seen }
import server/backend { Now, Tx, User }
import ../share/details { Details }
import ../share/outlook { Schedule }
import ./access { history_rows, request_ids }
import ./folders
import ./history
import ./home
import ./paperwork { MessageText }
import ./requests { Request }
import ./roles { is_staff }
import ./state { State, contents }
import ./timetable

// The trips and the accounts' names are the same in both. Any other family may have any parents,
// folder, requests and histories, or not exist. For someone who isn't in a family, that's every
// family.
pub spec fn differ_only_in_others(a: State, b: State, user: User) -> Bool {
  not is_staff(user.role)
    and identical(a.trips, b.trips)
    and identical(a.names, b.names)
    and a.parents.row(user.id) == b.parents.row(user.id)
    and if a.parents.row(user.id) is some(own) { agree_on_family(a, b, own) }
}

// Of its own row, a family may only learn its name. The rest is the teacher's notes.
spec fn agree_on_family(a: State, b: State, own: Text) -> Bool {
  a.families.row(own)?.owner == b.families.row(own)?.owner
    and contents(a.families.row(own))?.name == contents(b.families.row(own))?.name
    and identical(a.folders.row(own), b.folders.row(own))
    and every id: Text {
      if a.requests.row(id)?.owner == own or b.requests.row(id)?.owner == own {
        identical(a.requests.row(id), b.requests.row(id))
      }
    }
    and every key: (Text, Int) {
      if a.requests.row(key.0)?.owner == own { identical(a.history.row(key), b.history.row(key)) }
    }
}

type Answer<T, E> = sent(T) | refused(E)

fn answer<T, E>(call: fn() -> T fails E) -> Answer<T, E> {
  :sent(call() catch refusal { return :refused(refusal) })
}

// ## Queries

pub fn home_hides_others(a: State, b: State, user: User, now: Now) -> ProofOnly<Bool>
    fails nothing {
  proved require differ_only_in_others(a, b, user)
  claim result

  (planned, planned_in_b) = (timetable.schedule(a, now), timetable.schedule(b, now))
  prove identical(planned, planned_in_b)
  shows_the_same_requests(a, b, user, planned)
  in_a = answer(() => home.mine(user, a, now))
  in_b = answer(() => home.mine(user, b, now))
  prove (in_a is :sent(_)) == (in_b is :sent(_))
  prove if in_a is :sent(first) and in_b is :sent(second) { identical(first, second) }
  proof_only(identical(in_a, in_b))
}

pub fn list_hides_others(a: State, b: State, user: User, now: Now) -> ProofOnly<Bool>
    fails nothing {
  proved require differ_only_in_others(a, b, user)
  claim result

  shows_the_same_requests(a, b, user, timetable.schedule(a, now))
  in_a = answer(() => requests.list(user, a, now))
  in_b = answer(() => requests.list(user, b, now))
  proof_only(identical(in_a, in_b))
}

pub fn request_hides_others(a: State, b: State, user: User, now: Now, id: Text) -> ProofOnly<Bool>
    fails nothing {
  proved require differ_only_in_others(a, b, user)
  claim result

  in_a = answer(() => requests.one(user, a, now, id))
  in_b = answer(() => requests.one(user, b, now, id))
  proof_only(identical(in_a, in_b))
}

pub fn schedule_hides_others(a: State, b: State, user: User, now: Now) -> ProofOnly<Bool>
    fails nothing {
  proved require differ_only_in_others(a, b, user)
  claim result

  in_a = answer(() => requests.schedule(user, a, now))
  in_b = answer(() => requests.schedule(user, b, now))
  proof_only(identical(in_a, in_b))
}

pub fn history_hides_others(a: State, b: State, user: User, id: Text) -> ProofOnly<Bool>
    fails nothing {
  proved require differ_only_in_others(a, b, user)
  claim result

  if a.parents.get(user.id) is some(own) and a.requests.get(id)?.owner == own {
    proof finds_the_same_history(a, b, own, id)
  }

  in_a = answer(() => history.of(user, a, id))
  in_b = answer(() => history.of(user, b, id))
  proof_only(identical(in_a, in_b))
}

pub fn folder_hides_others(
  a: State,
  b: State,
  user: User,
  now: Now,
  family_id: Text,
) -> ProofOnly<Bool> fails nothing {
  proved require differ_only_in_others(a, b, user)
  claim result

  shows_the_same_requests(a, b, user, timetable.schedule(a, now))
  in_a = answer(() => folders.of(user, a, now, family_id))
  in_b = answer(() => folders.of(user, b, now, family_id))
  proof_only(identical(in_a, in_b))
}

pub fn requests_folder_hides_others(a: State, b: State, user: User, id: Text) -> ProofOnly<Bool>
    fails nothing {
  proved require differ_only_in_others(a, b, user)
  claim result

  in_a = answer(() => folders.for_request(user, a, id))
  in_b = answer(() => folders.for_request(user, b, id))
  proof_only(identical(in_a, in_b))
}

// ## Mutations
// The States still differ only in other families afterward, so nothing of theirs has been copied to
// where a later query would show it.

fn answer_in<T, E>(tx: Tx, call: fn(edit Tx) -> T fails E) -> Answer<T, E> {
  var own_tx = copy tx

  // allow(lost-edit): both calls start from the same Tx, and neither is saved.
  :sent(call(edit own_tx) catch refusal { return :refused(refusal) })
}

pub fn asking_hides_others(
  edit a: State,
  edit b: State,
  user: User,
  tx: Tx,
  family_id: Text,
  details: Details,
) -> ProofOnly<Bool> fails nothing {
  proved require differ_only_in_others(a, b, user)
  claim result

  in_a = answer_in(tx, (edit own_tx) => requests.ask(user, edit a, edit own_tx, family_id, details))
  in_b = answer_in(tx, (edit own_tx) => requests.ask(user, edit b, edit own_tx, family_id, details))
  proof adds_the_same_request(old a, old b, a, b, user, tx, details, in_a)
  proof_only(
    identical(in_a, in_b) and if is_unused(old a, old b, in_a) { differ_only_in_others(a, b, user) }
  )
}

pub fn asking_another_hides_others(
  edit a: State,
  edit b: State,
  user: User,
  tx: Tx,
  first_id: Text,
  details: Details,
) -> ProofOnly<Bool> fails nothing {
  proved require differ_only_in_others(a, b, user)
  claim result

  in_a = answer_in(
    tx,
    (edit own_tx) => requests.ask_another(user, edit a, edit own_tx, first_id, details),
  )
  in_b = answer_in(
    tx,
    (edit own_tx) => requests.ask_another(user, edit b, edit own_tx, first_id, details),
  )
  proof adds_the_same_request(old a, old b, a, b, user, tx, details, in_a)
  proof_only(
    identical(in_a, in_b) and if is_unused(old a, old b, in_a) { differ_only_in_others(a, b, user) }
  )
}

// A new id has no history, but a proof starts from any rows at all.
spec fn is_unused<E>(a: State, b: State, reply: Answer<Text, E>) -> Bool {
  if reply is :sent(id) {
    a.history.count_in(:under(id)) == 0 and b.history.count_in(:under(id)) == 0
  }
}

pub fn correcting_hides_others(
  edit a: State,
  edit b: State,
  user: User,
  tx: Tx,
  id: Text,
  typed: Edit<Details>,
) -> ProofOnly<Bool> fails nothing {
  proved require differ_only_in_others(a, b, user)
  claim result
  claim differ_only_in_others(a, b, user)

  counts_the_same_entries(a, b, user, id)
  in_a = answer_in(tx, (edit own_tx) => requests.correct(user, edit a, edit own_tx, id, typed))
  in_b = answer_in(tx, (edit own_tx) => requests.correct(user, edit b, edit own_tx, id, typed))
  proof_only(identical(in_a, in_b))
}

pub fn withdrawing_hides_others(
  edit a: State,
  edit b: State,
  user: User,
  tx: Tx,
  seen: Seen<Request>,
) -> ProofOnly<Bool> fails nothing {
  proved require differ_only_in_others(a, b, user)
  claim result
  claim differ_only_in_others(a, b, user)

  counts_the_same_entries(a, b, user, seen.value.id)
  decides_the_same(a, b, user, tx.now, seen)
  in_a = answer_in(tx, (edit own_tx) => requests.withdraw(user, edit a, edit own_tx, seen))
  in_b = answer_in(tx, (edit own_tx) => requests.withdraw(user, edit b, edit own_tx, seen))
  proof_only(identical(in_a, in_b))
}

pub fn writing_hides_others(
  edit a: State,
  edit b: State,
  user: User,
  tx: Tx,
  id: Text,
  text: MessageText,
) -> ProofOnly<Bool> fails nothing {
  proved require differ_only_in_others(a, b, user)
  claim result
  claim differ_only_in_others(a, b, user)

  counts_the_same_entries(a, b, user, id)
  in_a = answer_in(tx, (edit own_tx) => history.write(user, edit a, edit own_tx, id, text))
  in_b = answer_in(tx, (edit own_tx) => history.write(user, edit b, edit own_tx, id, text))
  proof_only(identical(in_a, in_b))
}

// ## Lemmas

// This isn't a `proof fn`, so that its callers know that these calls return.
fn shows_the_same_requests(a: State, b: State, user: User, planned: Schedule) {
  proved require differ_only_in_others(a, b, user)
  claim if access.find_viewer(a, user) is some(viewer) {
    identical(all_shown(a, viewer, planned), all_shown(b, viewer, planned))
  }

  viewer = access.find_viewer(a, user) else return
  proof finds_the_same_requests(a, b, user)
  (opened_in_a, opened_in_b) = (access.requests(a, viewer), access.requests(b, viewer))
  prove identical(opened_in_a, opened_in_b)
  (in_a, in_b) = (all_shown(a, viewer, planned), all_shown(b, viewer, planned))
  prove if in_a is :sent(first) and in_b is :sent(second) { identical(first, second) }
  prove (in_a is :sent(_)) == (in_b is :sent(_))
}

fn all_shown(
  db: State,
  viewer: access.Viewer,
  planned: Schedule,
) -> Answer<List<Request>, calls.CallError> {
  answer(() => requests.all_shown(db, viewer, planned))
}

fn decides_the_same(a: State, b: State, user: User, now: Moment, seen: Seen<Request>) {
  proved require differ_only_in_others(a, b, user)
  claim identical(decided_on(a, user, now, seen), decided_on(b, user, now, seen))

  if access.find_viewer(a, user) is some(viewer) {
    opened = answer(() => access.request_to(a, viewer, seen.value.id, :withdraw))
    opened_in_b = answer(() => access.request_to(b, viewer, seen.value.id, :withdraw))
    prove identical(opened, opened_in_b)
    if opened is :sent(found) {
      (planned, planned_in_b) = (timetable.schedule(a, now), timetable.schedule(b, now))
      prove identical(planned, planned_in_b)
      shown_in_a = answer(() => requests.shown(a, viewer, found, planned))
      shown_in_b = answer(() => requests.shown(b, viewer, found, planned))
      prove identical(shown_in_a, shown_in_b)
    }
  }

  (in_a, in_b) = (decided_on(a, user, now, seen), decided_on(b, user, now, seen))
  prove (in_a is :sent(_)) == (in_b is :sent(_))
}

fn decided_on(
  db: State,
  user: User,
  now: Moment,
  seen: Seen<Request>,
) -> Answer<access.Opened, calls.CallError> {
  answer(() => requests.decided_on(db, access.viewer(db, user), now, seen, :withdraw))
}

// A walk gives its keys in order, so two that find the same keys give the same list.
proof fn finds_the_same_requests(a: State, b: State, user: User) {
  require differ_only_in_others(a, b, user)
  claim if access.find_viewer(a, user) is some(viewer) {
    identical(request_ids(a, viewer), request_ids(b, viewer))
  }

  if access.find_viewer(a, user) is some(viewer) {
    same_members_sorted(request_ids(a, viewer), request_ids(b, viewer), (p, q) => p < q)
  }
}

proof fn finds_the_same_history(a: State, b: State, own: Text, id: Text) {
  require agree_on_family(a, b, own) and a.requests.row(id)?.owner == own
  claim identical(history_rows(a, id), history_rows(b, id))

  (in_a, in_b) = (history_rows(a, id).map(row => row.0), history_rows(b, id).map(row => row.0))
  prove every key in in_a { in_b.has(key) }
  prove every key in in_b { in_a.has(key) }
  same_members_sorted(in_a, in_b, (p, q) => p < q)
}

// Either both States gained the same request in the parent's own family, or neither changed.
proof fn adds_the_same_request<E>(
  old_a: State,
  old_b: State,
  a: State,
  b: State,
  user: User,
  tx: Tx,
  details: Details,
  reply: Answer<Text, E>,
) {
  require differ_only_in_others(old_a, old_b, user)
  require every (before, after) in [(old_a, a), (old_b, b)] {
    identical(after, State { ..before, requests: after.requests, history: after.history })
  }

  require not is_unused(old_a, old_b, reply) or match reply {
    :sent(id) => old_a.parents.row(user.id) is some(own)
      and requests.has_asked(old_a, a, tx, id, own, details, [])
      and requests.has_asked(old_b, b, tx, id, own, details, [])
    :refused(_) => differ_only_in_others(a, b, user)
  }

  claim if is_unused(old_a, old_b, reply) { differ_only_in_others(a, b, user) }
}

// A new entry takes the same place in both.
fn counts_the_same_entries(a: State, b: State, user: User, id: Text) {
  proved require differ_only_in_others(a, b, user)
  claim if a.parents.row(user.id) is some(own) and a.requests.row(id)?.owner == own {
    a.history.count_in(:under(id)) == b.history.count_in(:under(id))
  }

  if a.parents.get(user.id) is some(own) and a.requests.get(id)?.owner == own {
    (in_a, in_b) = (a.history.keys_in(:under(id)), b.history.keys_in(:under(id)))
    prove every key in in_a { in_b.has(key) }
    prove every key in in_b { in_a.has(key) }
    proof same_members_sorted(in_a, in_b, (p, q) => p < q)
  }
}
