// Runs generated steps on the server and on a plain model of NOTES.md. The proofs would pass a
// server that refused everything, so this checks which steps are accepted, as well as what each
// person is then told. The model shares no code with the planner, and its days count from March 1.
import calls { Edit, Seen }
import server/scenarios { TestClient, wait }
import ../share/details { Details }
import ../share/papers { FolderPaper, Listing, OwnPaper, Version }
import ./account { signed_in }
import ./deliveries
import ./folders
import ./main { play }
import ./requests { Reopening }
import ./trips
import ./village {
  Household, ask, events_of, head_teacher, listing, march, recording, seen_by, seen_trip,
  with_parent, withdrawing,
}

// Days from today. They're close together, so that they often tie.
type Offset = Int where -2 <= it <= 4
type Lifetime = Int where 0 <= it <= 4
type Pick = Int where 0 <= it <= 5

type Step =
  | next_day
  | plan(Offset)
  | move(trip: Pick, to: Offset, has_gone: Bool)
  | cancel(trip: Pick)
  | record(trip: Pick, left_behind: Pick)
  | ask(family: Pick)
  | ask_another(request: Pick, by: Asker)
  | list_papers(request: Pick, ready: Offset, lasts: Lifetime, needs_id: Bool)
  | change_id(family: Pick, change: IdChange)
  | withdraw(request: Pick)
  | reopen(request: Pick, reason: Reopening?)
  | add_overlooked(request: Pick, trip: Pick)

type Asker = teacher | parent | neighbor

type IdChange =
  | renew(ready: Offset, lasts: Lifetime)
  | correct(version: Pick, ready: Offset, lasts: Lifetime)
  | remove(version: Pick)
  | rename

// The one paper in each family's folder. A version is its id, its first day and its last.
data PlainId { name: Text = "ID", versions: List<(Int, Int, Int)> }

type Standing = unlisted | held | proposed(Int) | unconfirmed(Int) | delivered(Int) | withdrawn

data PlainTrip { id: Text, day: Int, is_made: Bool = false }

data PlainRequest {
  id: Text,
  family: Int,
  asked_on: Int,
  valid_days: (Int, Int)? = none,
  needs_id: Bool = false,
  closed_as: Standing? = none,
  kept_id: PlainId? = none,
  sent_back_from: List<Int> = [],
  listed_on: Int = 0,
  reopened_on: Int = 0,
  missed_days: List<Int> = [],
}

data School {
  teacher: TestClient,
  households: List<Household>,
  paper_ids: List<Text>,
  ids: List<PlainId>,
  next_version: Int = 1,
  today: Int = 0,
  trips: List<PlainTrip> = [],
  requests: List<PlainRequest> = [],
}

test "the server agrees with a plain model of the school" (
  steps: [Step; 40],
  begins_with_late_papers: Bool,
  begins_sent_back: Bool,
) with scenarios {
  set_time_limit(5m)
  play(() => {
    teacher = head_teacher()
    households = [with_parent(teacher, "Quispe", "rosa"), with_parent(teacher, "Mamani", "juan")]
    first_id = PlainId { versions: [(0, 0, 3)] }
    paper_ids: List<Text> =
      households.map(it => teacher.send(Server.folders.add(it.id, first_id.paper())))
    var school = School { teacher, households, paper_ids, ids: [first_id, first_id] }
    var opening: List<Step> = [
      :plan(0), :plan(1), :plan(3), :ask(0), :ask(1), :ask(0),
      :list_papers(0, 0, 4, true), :list_papers(1, 1, 2, true), :list_papers(2, 0, 1, false),
    ]

    // The steps seldom get this far by chance.
    if begins_with_late_papers {
      opening += [:list_papers(2, 0, 0, false), :next_day, :next_day, :list_papers(2, -2, 4, false)]
    }

    if begins_sent_back { opening += [:record(0, 2), :reopen(0, :sent_back)] }
    for step in opening + steps {
      school.take_step(step)
      school.check_screens()
    }
  })
}

// ## The model

fn date(day: Int) -> Date { march(1).plus_days(day) else panic("no scene is that long") }

fn PlainId.paper(self) -> FolderPaper {
  FolderPaper {
    name: @name,
    versions: @versions.map(((id, first, last)) => Version {
      id,
      ready_on: date(first),
      expires_on: date(last),
    }),
  }
}

fn PlainId.carried_on(self, day: Int) -> PlainId {
  valid =
    @versions.filter(((_, first, last)) => first <= day <= last).sorted_by(((_, first, _)) => first)
  PlainId { name: @name, versions: if valid.last() is some(newest) { [newest] } else { [] } }
}

fn School.suits(self, request: PlainRequest, day: Int) -> Bool {
  request.asked_on <= day
    and not request.sent_back_from.any(trip => day <= trip)
    and request.valid_days is some((first, last))
    and first <= day <= last
    and not (request.needs_id and @ids[request.family].carried_on(day).versions.is_empty())
}

fn School.deliver(edit self, at: Int, day: Int) {
  @requests[at].closed_as = :delivered(day)
  @requests[at].kept_id = @ids[@requests[at].family].carried_on(day)
}

fn School.standing(self, request: PlainRequest) -> Standing {
  if request.closed_as is some(closed) { return closed }
  if request.valid_days is none { return :unlisted }
  for trip in @trips.sorted_by(it => it.day) {
    is_latecomer = request.listed_on > trip.day
      or request.reopened_on > trip.day
      or request.missed_days.has(trip.day)
    if not trip.is_made and @suits(request, trip.day) and not is_latecomer {
      return if trip.day < @today { :unconfirmed(trip.day) } else { :proposed(trip.day) }
    }
  }

  :held
}

table Standing.trip(self) -> Date? {
  :proposed(day)    => date(day)
  :unconfirmed(day) => date(day)
  :delivered(day)   => date(day)
  else              => none
}

fn Standing.is_told_by(self, told: Outlook) -> Bool {
  match self {
    :unlisted => told is :unlisted
    :held => told is :held(_)
    :proposed(day) => told == :proposed(date(day))
    :unconfirmed(day) => told == :unconfirmed(date(day))
    :delivered(day) => told == :delivered(date(day))
    :withdrawn => told is :withdrawn
  }
}

fn School.is_free(self, day: Int) -> Bool { not @trips.any(trip => trip.day == day) }

// ## Taking a step in both

fn School.take_step(edit self, step: Step) {
  (trip_count, request_count) = (@trips.size, @requests.size)
  match step {
    :next_day => @start_next_day()
    :plan(offset) => @plan(@today + offset)
    :ask(family) => @add_request(family % 2)
    :ask_another(request, asker) => @ask_another(request % request_count, asker)
    :list_papers(request, ready, lasts, needs_id) =>
      @list_papers(request % request_count, @today + ready, @today + ready + lasts, needs_id)
    :change_id(family, change) => @change_id(family % 2, change)
    :withdraw(request) => @withdraw(request % request_count)
    :reopen(request, reason) => @reopen(request % request_count, reason)
    _ if trip_count == 0 => @plan(@today)
    :move(trip, offset, has_gone) => @move(trip % trip_count, @today + offset, has_gone)
    :cancel(trip) => @cancel(trip % trip_count)
    :record(trip, left_behind) => @record(trip % trip_count, left_behind)
    :add_overlooked(request, trip) => @add_overlooked(request % request_count, trip % trip_count)
  }
}

// Sends the call, and returns its result if it's allowed. A refusal has to be a polite one.
fn sent<T: Copy + Owned>(sender: TestClient, call: calls.ExportCall<T>, is_allowed: Bool) -> T? {
  if is_allowed { return sender.send(call) }
  expect 400 <= sender.post_call(call).status() < 500
  none
}

// Everyone signs in again, since a long scene outlasts a session.
fn School.start_next_day(edit self) {
  wait(24h)
  @today += 1
  @teacher = head_teacher()
  for i, name in ["rosa", "juan"] { @households[i].parent = signed_in(name) }
}

fn School.plan(edit self, day: Int) {
  before = @snapshot()
  id = sent(@teacher, Server.trips.plan(date(day)), day >= @today and @is_free(day)) else return
  @trips.push(PlainTrip { id, day })
  @check_families_were_told(before)
}

fn School.move(edit self, at: Int, day: Int, has_gone: Bool) {
  (trip, before) = (copy @trips[at], @snapshot())
  for other in @trips.filter(it => it.id != trip.id) {
    expect @teacher.send(Server.trips.preview_move(trip.id, date(other.day))) is :day_taken
  }

  preview = @teacher.send(Server.trips.preview_move(trip.id, date(day)))
  moving = Server.trips.move(seen_trip(@teacher, trip.id), date(day), has_gone)
  is_allowed = not trip.is_made and @is_free(day) and (day >= @today or has_gone)
  affected = sent(@teacher, moving, is_allowed) else return
  @trips[at].day = day
  @check_families_were_told(before)

  :would_change(effects) = preview else panic("a move was made onto a day that was taken")
  expect effects.size == affected
  for i, request in @requests {
    match effects.first_where(effect => effect.request_id == request.id) {
      some(effect) => expect before[i].standing.is_told_by(effect.was)
        and @standing(request).is_told_by(effect.now)
      none => expect @standing(request) == before[i].standing
    }
  }
}

fn School.cancel(edit self, at: Int) {
  (trip, before) = (copy @trips[at], @snapshot())
  canceling = Server.trips.cancel(seen_trip(@teacher, trip.id))
  _ = sent(@teacher, canceling, not trip.is_made) else return
  @trips.remove(at)
  @check_families_were_told(before)
}

// The teacher ticks every request but one, even those that the trip doesn't carry.
fn School.record(edit self, at: Int, left_behind: Int) {
  trip = copy @trips[at]
  var ticked = @requests.map(request => copy request.id)
  if left_behind < ticked.size { _ = ticked.remove(left_behind) }
  is_allowed = not trip.is_made and trip.day <= @today
  sent(@teacher, recording(@teacher, trip.id, ticked), is_allowed) else return
  for i, request in copy @requests {
    if i != left_behind and @standing(request).trip() == date(trip.day) { @deliver(i, trip.day) }
  }

  @trips[at].is_made = true
}

fn School.add_overlooked(edit self, at: Int, trip_at: Int) {
  (request, trip) = (copy @requests[at], copy @trips[trip_at])
  adding = Server.deliveries.add_overlooked(trip.id, seen_by(@teacher, request.id))
  is_allowed = trip.is_made and request.closed_as is none and @suits(request, trip.day)
  sent(@teacher, adding, is_allowed) else return
  @deliver(at, trip.day)
}

fn School.add_request(edit self, family: Int) {
  id = ask(@households[family].parent, @households[family].id, "Killa")
  @requests.push(PlainRequest { id, family, asked_on: @today })
}

// A list whose own papers have no dates.
const no_valid_day = (1, 0)

fn School.ask_another(edit self, at: Int, asker: Asker) {
  (first, before) = (copy @requests[at], @snapshot())
  sender = match asker {
    :teacher => @teacher
    :parent => @households[first.family].parent
    :neighbor => @households[1 - first.family].parent
  }

  asking = Server.requests.ask_another(first.id, Details { child: "Inti", kind: :other })
  id = sent(sender, asking, asker != :neighbor) else return
  var another = PlainRequest { id, family: first.family, asked_on: @today }
  if asker == :teacher and first.valid_days is not none {
    another.valid_days = no_valid_day
    another.needs_id = first.needs_id
  }

  @requests.push(another)
  expect @snapshot() == before + [Snapshot { standing: @standing(another), events: [:asked] }]
}

// One paper sets the first day, and another the last.
fn School.list_papers(edit self, at: Int, first: Int, last: Int, needs_id: Bool) {
  (request, before) = (copy @requests[at], copy self)
  var listed: List<Listing> = [
    Listing { id: 0, source: :own(OwnPaper { name: "Photo", ready_on: date(first) }) },
    Listing {
      id: 1,
      source: :own(OwnPaper { name: "Health card", ready_on: date(-9), expires_on: date(last) }),
    },
  ]
  if needs_id {
    listed.push(Listing { id: 2, source: :folder(@paper_ids[request.family]) })
  }

  relisting = listing(seen_by(@teacher, request.id).value, listed)
  _ = sent(@teacher, relisting, request.closed_as is none) else return
  @requests[at].valid_days = (first, last)
  @requests[at].needs_id = needs_id
  if @requests[at] != request { @note_other_papers(at, before) }
}

fn School.change_id(edit self, family: Int, change: IdChange) {
  (saved, before, unchanged) = (copy @ids[family], @snapshot(), copy self)
  var changed = copy saved
  match change {
    :renew(ready, lasts) => {
      changed.versions.push((@next_version, @today + ready, @today + ready + lasts))
      @next_version += 1
    }
    :correct(version, ready, lasts) => {
      edit corrected = changed.versions[version % saved.versions.size]
      corrected = (corrected.0, @today + ready, @today + ready + lasts)
    }
    :remove(version) => _ = changed.versions.remove(version % saved.versions.size)
    :rename => changed.name += "!"
  }

  typed = Edit.of(saved.paper(), changed.paper())
  changing = Server.folders.change(@households[family].id, @paper_ids[family], typed)
  _ = sent(@teacher, changing, not changed.versions.is_empty()) else return
  @ids[family] = changed
  for i, now in @snapshot() {
    PlainRequest { needs_id, closed_as, .. } = copy @requests[i]
    added = now.events[before[i].events.size..]
    if changed != saved and @requests[i].family == family and needs_id and closed_as is none {
      @note_other_papers(i, unchanged)
      expect added == [:folder_changed(changed.name)]
    } else {
      expect added.is_empty()
    }
  }
}

// Call this once a request's papers have changed, with the school as it was before.
fn School.note_other_papers(edit self, at: Int, before: School) {
  if before.standing(before.requests[at]) is :unconfirmed(day) and @suits(@requests[at], day) {
    for later in day + 1..@today {
      if not before.suits(before.requests[at], later) { @requests[at].missed_days.push(later) }
    }

    while @standing(@requests[at]) is :unconfirmed(earlier) and earlier < day {
      @requests[at].listed_on = earlier + 1
    }
  } else {
    @requests[at].listed_on = @today
  }
}

fn School.withdraw(edit self, at: Int) {
  request = copy @requests[at]
  parent = @households[request.family].parent
  sent(parent, withdrawing(parent, request.id), request.closed_as is none) else return
  @requests[at].closed_as = :withdrawn
  @requests[at].kept_id = @ids[request.family]
}

fn School.reopen(edit self, at: Int, reason: Reopening?) {
  request = copy @requests[at]
  reopening = Server.requests.reopen(seen_by(@teacher, request.id), reason)
  is_allowed = match request.closed_as {
    some(:delivered(_)) => reason is not none
    some(:withdrawn) => reason is none
    else => false
  }

  sent(@teacher, reopening, is_allowed) else return
  if reason == :sent_back and request.closed_as is some(:delivered(day)) {
    @requests[at].sent_back_from.push(day)
  }

  @requests[at].closed_as = none
  @requests[at].kept_id = none
  @requests[at].reopened_on = @today
}

// ## Comparing them

fn School.check_screens(self) {
  for family, household in @households {
    own = @requests.filter(request => request.family == family)
    shown = household.parent.send(Server.requests.list())
    expect shown.map(it => copy it.id) == own.map(it => copy it.id)
    for i, request in own {
      expect @standing(request).is_told_by(shown[i].outlook)
      expected = if request.needs_id { (request.kept_id else @ids[family]).paper() } else { none }
      expect shown[i].papers.get(2).map(it => FolderPaper { name: it.name, versions: it.versions })
        == expected
    }
  }

  loads = @teacher.send(Server.trips.list())
  expect loads.map(load => load.trip.day) == @trips.map(trip => date(trip.day)).sorted()
  for load in loads {
    carried = @requests.filter(request => @standing(request).trip() == load.trip.day)
    expect load.requests.map(it => copy it.id) == carried.map(it => copy it.id)
    returned = @requests.filter(it => it.sent_back_from.any(day => date(day) == load.trip.day))
    expect load.sent_back.map(it => copy it.request_id) == returned.map(it => copy it.id)
  }

  for trip in @trips.filter(it => it.is_made) {
    offered = @requests.filter(request => request.closed_as is none and @suits(request, trip.day))
    expect @teacher.send(Server.deliveries.overlooked(trip.id)).map(it => copy it.id)
      == offered.map(it => copy it.id)
  }
}

data Snapshot { standing: Standing, events: List<paperwork.Event> }

fn School.snapshot(self) -> List<Snapshot> {
  @requests.map(request => Snapshot {
    standing: @standing(request),
    events: events_of(@teacher, request.id),
  })
}

// A request that's held either way may have other papers to renew, which recheck.tests covers.
fn School.check_families_were_told(self, before: [Snapshot]) {
  for i, now in @snapshot() {
    added = now.events[before[i].events.size..]
    if now.standing != before[i].standing {
      expect added == [:rechecked(now.standing.trip())]
    } else if now.standing is not :held {
      expect added.is_empty()
    }
  }
}
