// Recording a trip once it's been made, with the requests that were handed in.
import calls { Seen }
import server/backend { Now, Staff, Tx }
import ../share/outlook { could_have_gone }
import ../share/papers
import ./access { Viewer }
import ./history
import ./paperwork { SavedRequest, is_after_sending_back }
import ./requests { Request }
import ./state { SavedTrip, State, contents }
import ./timetable
import ./trips { Load, Trip }

// Any of the trip's requests that weren't handed in stay open, and get the next trip that works.
export mutation record(
  staff: Staff,
  edit db: State,
  edit tx: Tx,
  seen: Seen<Load>,
  handed_in: Set<Text>,
) {
  claim if succeeds { only_delivers(old db, db, tx, seen.value.trip) }

  // No family is told "Delivered" of a request that the teacher didn't say was handed in.
  claim if succeeds { leaves_the_rest(old db, db, handed_in) }

  (viewer, schedule) = (access.teacher(staff), timetable.schedule(db, tx.now))
  trip = trips.still_planned(db, Seen.of(seen.value.trip))
  if trip.day > schedule.today {
    fail calls.invalid("A trip can't be recorded before its day.")
  }

  load = Load(trip, requests.all_shown(db, viewer, schedule))
  seen.check_unchanged(load)

  db.trips.put(trip.id, SavedTrip { day: trip.day, is_made: true })
  settle(edit db, tx, viewer, trip, load.requests.map(request => copy request.id), handed_in)
}

fn settle(
  edit db: State,
  tx: Tx,
  viewer: Viewer,
  trip: Trip,
  carried: [Text],
  handed_in: Set<Text>,
) {
  claim if succeeds { only_delivers(old db, db, tx, trip) }
  claim if succeeds { leaves_the_rest(old db, db, handed_in) }

  for request_id in carried {
    invariant only_delivers(old db, db, tx, trip)
    invariant leaves_the_rest(old db, db, handed_in)

    spec earlier = db
    if handed_in.has(request_id) {
      deliver(edit db, tx, viewer, request_id, trip)
    } else {
      history.record(edit db, tx, access.request(db, viewer, request_id), :left_behind(trip.day))
    }

    prove every id: Text {
      if is_delivery(old db, earlier, id, trip) or is_delivery(earlier, db, id, trip) {
        is_delivery(old db, db, id, trip)
      }
    }

    prove every key: (Text, Int) {
      if earlier.history.row(key) is not none {
        history.signed_event(db, key, tx) == history.signed_event(earlier, key, tx)
      }
    }
  }
}

// The open requests that could have gone on a trip, in case one was overlooked as that was
// recorded.
export query overlooked(staff: Staff, db: State, now: Now, trip_id: Text) -> List<Request> {
  claim if succeeds { requests.are_current(result, db, now) }

  day = trips.find(db, trip_id).day
  every_request = requests.all_shown(db, access.teacher(staff), timetable.schedule(db, now))
  every_request.filter(it => {
    it.outlook.is_open()
      and could_have_gone(it.papers, it.asked_on, day)
      and is_after_sending_back(it.sent_back, day)
  })
}

export mutation add_overlooked(
  staff: Staff,
  edit db: State,
  edit tx: Tx,
  trip_id: Text,
  seen: Seen<Request>,
) {
  claim if succeeds {
    trips.find(old db, trip_id) returns trip and only_delivers(old db, db, tx, trip)
  }

  (viewer, trip) = (access.teacher(staff), trips.find(db, trip_id))
  if not trip.is_made { fail calls.invalid("Record the trip first.") }
  found = requests.decided_on(db, viewer, tx.now, seen, :deliver)
  deliver(edit db, tx, viewer, found.id, trip)
}

fn deliver(edit db: State, tx: Tx, viewer: Viewer, request_id: Str, trip: Trip) {
  claim if succeeds { only_delivers(old db, db, tx, trip) }
  claim if succeeds { db.requests.differs_only_at((old db).requests, request_id) }

  var found = access.request_to(db, viewer, request_id, :deliver)
  if not is_after_sending_back(found.request.sent_back, trip.day) {
    fail calls.invalid("The office sent that request back, so it can only go on a later trip.")
  }

  listed = access.papers(db, viewer, found)
  if not could_have_gone(listed, found.request.asked_on, trip.day) {
    fail calls.invalid("That request and its papers weren't all ready and valid on the trip's day.")
  }

  found.request.stage = :delivered(trip.id)
  found.request.kept = papers.pack(listed, trip.day)
  requests.save(edit db, tx, found, :delivered(trip.day))
}

spec fn leaves_the_rest(before: State, after: State, handed_in: Set<Text>) -> Bool {
  every id: Text {
    handed_in.has(id) or identical(after.requests.row(id), before.requests.row(id))
  }
}

// Whether requests have only been delivered on this trip, and their histories say no more.
spec fn only_delivers(before: State, after: State, tx: Tx, trip: Trip) -> Bool {
  are_deliveries = every id: Text {
    identical(after.requests.row(id), before.requests.row(id))
      or is_delivery(before, after, id, trip)
  }

  are_deliveries and every key: (Text, Int) {
    identical(after.history.row(key), before.history.row(key))
      or is_report(before, after, tx, key, trip)
  }
}

spec fn is_report(before: State, after: State, tx: Tx, key: (Text, Int), trip: Trip) -> Bool {
  before.history.row(key) is none and match history.signed_event(after, key, tx) {
    some(:delivered(day)) => day == trip.day and is_delivery(before, after, key.0, trip)
    some(:left_behind(day)) => day == trip.day
    else => false
  }
}

// Whether this request went from being open to being delivered on this trip, with valid papers.
spec fn is_delivery(before: State, after: State, id: Text, trip: Trip) -> Bool {
  before.requests.row(id)?.owner == after.requests.row(id)?.owner
    and contents(before.requests.row(id)) is some(earlier)
    and earlier.stage is :open
    and before.requests.row(id) is some(row)
    and papers.look_up(earlier.listed, state.folder_of(before, row.owner)) is some(listed)
    and contents(after.requests.row(id)) is some(later)
    and later.kept == papers.pack(listed, trip.day)
    and identical(later, SavedRequest { ..earlier, stage: :delivered(trip.id), kept: later.kept })
    and could_have_gone(listed, earlier.asked_on, trip.day)
    and is_after_sending_back(earlier.sent_back, trip.day)
}
