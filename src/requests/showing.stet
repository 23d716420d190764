// Requests as they're sent to a screen.
part of requests

// A request as it's shown. `actions` has what this person may do with it now.
pub data Request {
  key id: Text,
  family_id: Text,
  family: Text,
  contact: Text,  // blank for a parent, since it's the teacher's own note
  details: Details,
  asked_on: Date,
  late_days: LateDays,
  papers: List<Paper>,
  sent_back: List<SentBack>,
  outlook: Outlook,
  actions: List<Action>,
}

pub fn shown(db: State, viewer: Viewer, found: Opened, planned: Schedule) -> Request {
  claim succeeds
    == (db.families.row(found.family_id)?.owner == found.family_id
      and (viewer.is_teacher or viewer.family_id == found.family_id))
  claim if succeeds and found.is_saved_in(db) {
    result.id == found.id and is_current(result, db, planned)
  }

  family = access.family(db, viewer, found.family_id)
  listed = access.papers(db, viewer, found)
  outlook = timetable.outlook_of(db, found.request, listed, planned)
  Request {
    id: found.id,
    family_id: found.family_id,
    family: family.name,
    contact: if viewer.is_teacher { family.contact } else { "" },
    details: found.request.details,
    asked_on: found.request.asked_on,
    late_days: found.request.late_days,
    papers: listed,
    sent_back: found.request.sent_back,
    outlook,
    actions: Action.all.filter(action => access.refusal(viewer, found.request, action) is none),
  }
}

// Whether this is a request as it's saved, with the papers that its family's folder now gives it if
// it's open, and the outlook that those and these trips give it.
pub spec fn is_current(sent: Request, db: State, planned: Schedule) -> Bool {
  opaque

  contents(db.requests.row(sent.id)) is some(saved)
    and (sent.details, sent.asked_on) == (saved.details, saved.asked_on)
    and papers_of(db, sent.id) == sent.papers
    and (saved.stage is :open or sent.papers == saved.kept)
    and if sent.outlook is :proposed(day) { has_valid_versions(db, sent.id, day) }
    and (sent.late_days, sent.sent_back) == (saved.late_days, saved.sent_back)
    and timetable.is_right(sent.outlook, db, saved, sent.papers, planned)
}

// Whether each paper that a request lists from its family's folder has a version there that's valid
// on that day. This reads the rows for itself, and doesn't go by the code that looks papers up.
spec fn has_valid_versions(db: State, id: Text, day: Date) -> Bool {
  db.requests.row(id) is some(row)
    and contents(some(row)) is some(saved)
    and every listing in saved.listed {
      if listing.source is :folder(paper_id) {
        folder_of(db, row.owner).get(paper_id) is some(paper)
          and any version in paper.versions { papers.covers(version, day) }
      }
    }
}

// A reply goes by the trips as they're saved at that moment, which is how a move rechecks it.
pub spec fn are_current(sent: [Request], db: State, now: Moment) -> Bool {
  every request in sent { is_current(request, db, timetable.schedule(db, now)) }
}

// Whether these are all of the user's family's requests and no others. A teacher has everyone's.
pub spec fn are_just_theirs(sent: [Request], db: State, user: User) -> Bool {
  every id: Text {
    is_theirs = db.requests.row(id) is some(row) and access.may_see_family(db, user, row.owner)
    is_theirs == any request in sent { request.id == id }
  }
}

// Gives a teacher every request, and a parent their family's. The oldest comes first.
pub fn all_shown(db: State, viewer: Viewer, planned: Schedule) -> List<Request> {
  claim if succeeds {
    every sent in result {
      is_current(sent, db, planned) and viewer.may_see(db, sent.id)
    }
  }

  claim if succeeds {
    every id: Text {
      if viewer.may_see(db, id) {
        any sent in result { sent.id == id }
      }
    }
  }

  // It's made from each request alone, which privacy.stet relies on.
  spec opened = access.requests(db, viewer)
  claim if succeeds {
    result.size == opened.size and every i, sent in result {
      shown(db, viewer, opened[i], planned) returns it and identical(it, sent)
    }
  }

  claim if fails calls.CallError(refusal) {
    any found in opened {
      shown(db, viewer, found, planned) fails calls.CallError(it) and identical(it, refusal)
    }
  }

  access.requests(db, viewer).map(found => shown(db, viewer, found, planned))
}

export query list(user: User, db: State, now: Now) -> List<Request> {
  claim if succeeds {
    are_current(result, db, now) and are_just_theirs(result, db, user)
  }

  all_shown(db, access.viewer(db, user), timetable.schedule(db, now))
}

export query one(user: User, db: State, now: Now, id: Text) -> Request {
  claim if succeeds { result.id == id and are_current([result], db, now) }

  // Nobody expects a trip that has been moved or canceled, or one that their papers won't do for.
  claim if succeeds and result.outlook is :proposed(day) {
    timetable.is_planned(db, day) and every paper in result.papers { is_accepted(paper, day) }
  }

  viewer = access.viewer(db, user)
  shown(db, viewer, access.request(db, viewer, id), timetable.schedule(db, now))
}

// All that a family is told about the trips.
export query schedule(user: User, db: State, now: Now) -> Schedule {
  claim if succeeds { result == timetable.schedule(db, now) }

  _ = access.viewer(db, user)
  timetable.schedule(db, now)
}
