// A family's request as it's saved, and the ways in which one may change. `State.rules` holds every
// mutation to these.
import time { Date }
import server/store
import ../share/outlook { LateDays, Schedule }
import ../share/papers { Folder, Listing, OwnPaper, Paper, PaperName, can_go, look_up }

pub type Kind = transfer | study_certificate | enrollment_certificate | other

pub type ChildName = Text
  where not it.is_blank() and it.char_count() <= 80,
    "Enter the child's name, in up to 80 characters."

pub type Reason = Text where it.char_count() <= 500, "Keep this to 500 characters."

// What's being asked for.
pub data Details { child: ChildName, kind: Kind, reason: Reason = "" }

pub type Stage = open | delivered(trip_id: Text) | withdrawn

// A delivery that the office sent back. It has the child and kind that were handed in, since the
// request may then be corrected. A recorded trip never moves, so it's known by its day.
pub data SentBack { trip_day: Date, child: ChildName, kind: Kind }

// Whether a trip on that day is later than all those that a request was sent back from.
pub fn is_after_sending_back(sent_back: [SentBack], day: Date) -> Bool {
  sent_back.all(it => it.trip_day < day)
}

// A request's trip isn't saved. It's worked out at each reading, so it can't fall out of date.
pub data Request {
  details: Details,
  asked_on: Date,
  listed: List<Listing> = [],
  stage: Stage = :open,
  kept: List<Paper> = [],  // its papers as they were when it was closed, or none while it's open
  sent_back: List<SentBack> = [],

  // When it was last reopened or given other papers. A change that leaves it waiting on the same
  // past trip doesn't count, and only moves this beyond any earlier trip that would then take it.
  changed_on: Date? = none,

  // The days between that trip and such a change on which the old papers weren't valid.
  lapsed_on: List<Date> = [],
}

// It can't have been packed for a trip before this day, so it doesn't wait on one.
pub fn Request.waits_from(self) -> Date { @changed_on else @asked_on }

pub fn Request.late_days(self) -> LateDays {
  LateDays { before: @waits_from(), others: @lapsed_on }
}

// An open request goes by its family's folder as that is now, and a closed one doesn't look at it.
pub fn Request.papers(self, folder: Folder) -> List<Paper> {
  if @stage is not :open { return @kept }
  look_up(@listed, folder) else panic("a paper stays in its folder while a request lists it")
}

pub fn Request.lists(self, folder_id: Str) -> Bool {
  @listed.any(it => it.folder_id() == folder_id)
}

pub fn Request.lists_a_changed_paper(self, was: Folder, now: Folder) -> Bool {
  @listed.any(it => it.source is :folder(id) and was.has(id) and now.get(id) != was.get(id))
}

// The request once it has this list, and its family's folder has gone from `was` to `now`.
pub fn Request.with_papers(
  self,
  listed: List<Listing>,
  was: Folder,
  now: Folder,
  schedule: Schedule,
) -> Request {
  claim identical(result, Request {
    ..self,
    listed,
    changed_on: result.changed_on,
    lapsed_on: result.lapsed_on,
  })

  claim if @stage is :open { counts_fairly(self, result, was, now, schedule) }

  relisted = Request { ..self, listed }
  (saved, changed) = (@papers(was), relisted.papers(now))
  if changed == saved { return relisted }
  late = outlook.late_after(saved, changed, @late_days(), schedule)
  Request { ..relisted, changed_on: late.before, lapsed_on: late.others }
}

// ## Requests from before there were folders

pub Request is store.Row {
  version = 2

  fn upgrade(take old: RequestV1) -> Request {
    listed = old.papers.map(paper => {
      own = OwnPaper { name: paper.name, ready_on: paper.ready_on, expires_on: paper.expires_on }
      Listing { id: paper.id, source: :own(own) }
    })

    Request {
      details: old.details,
      asked_on: old.asked_on,
      listed,
      stage: old.stage,
      kept: if old.stage is :open { [] } else { listed.filter_map(it => it.look_up(Map())) },
      sent_back: old.sent_back,
      changed_on: old.changed_on,
    }
  }
}

data RequestV1 {
  details: Details,
  asked_on: Date,
  papers: List<PaperV1> = [],
  stage: Stage = :open,
  sent_back: List<SentBack> = [],
  changed_on: Date? = none,
}

pub RequestV1 is store.Row

data PaperV1 { key id: Int, name: PaperName, ready_on: Date? = none, expires_on: Date? = none }

// ## Histories

pub type MessageText = Text
  where not it.is_blank() and it.char_count() <= 1_000, "Write a message of up to 1,000 characters."

pub type Event =
  | asked
  | corrected
  | papers_changed
  | rechecked(trip: Date?)
  | delivered(Date)
  | left_behind(Date)
  | withdrawn
  | reopened
  | sent_back(trip_day: Date)
  | message(MessageText)
  | folder_changed(paper: PaperName)

// One line of a request's history.
pub data Entry {
  day: Date,
  author_id: Text,
  author_name: Text? = none,  // as it was then, or none in an entry from before names were kept
  is_by_teacher: Bool,
  event: Event,
}

// ## What a change may do

// A parent may ask, correct what they asked until its papers are listed, and withdraw it. In this
// and the next, a request is none before it's added and after it's deleted.
pub fn is_for_a_parent(before: Request?, after: Request?) -> Bool {
  now = after else return false
  was = before else return now.listed.is_empty() and now.stage is :open
  was.stage is :open
    and now.stage is not :delivered(_)
    and now.listed == was.listed
    and now.asked_on == was.asked_on
    and (now.details == was.details or was.listed.is_empty())
}

// Other papers make an open request count from today, unless both they and the earlier ones would
// do for the past trip that it waits on. It's then still a latecomer to each day since on which the
// earlier ones weren't valid. Its family's folder has gone from `was` to `now`.
pub fn counts_fairly(
  earlier: Request,
  later: Request,
  was: Folder,
  now: Folder,
  schedule: Schedule,
) -> Bool {
  (before, after) = (look_up(earlier.listed, was), look_up(later.listed, now))
  if after == before { return later.late_days() == earlier.late_days() }
  if later.waits_from() == schedule.today { return later.lapsed_on.is_empty() }
  (some(saved), some(listed)) = (before, after) else return false
  :unconfirmed(day) = outlook.while_open(saved, earlier.late_days(), schedule) else return false
  earlier.waits_from() <= later.waits_from() <= day
    and can_go(listed, day)
    and later.lapsed_on == outlook.with_lapses(earlier.lapsed_on, saved, day, schedule.today)
}

// A closed request can only be reopened, or deleted if it was withdrawn.
pub fn respects_closing(before: Request?, after: Request?) -> Bool {
  was = before else return true
  now = after else return was.stage is not :delivered(_)
  was.stage is :open
    or now == Request {
      ..was,
      stage: :open,
      kept: [],
      sent_back: now.sent_back,
      changed_on: now.changed_on,
    }
}

// Whether a change to a request bears out what's written in its history.
pub fn happened(event: Event, before: Request?, now: Request, delivered_on: Date?) -> Bool {
  was = before else return event is :asked
  match event {
    :asked => false
    :corrected => now.details != was.details
    :papers_changed => now.listed != was.listed
    :folder_changed(_) => was.stage is :open and now.stage is :open  // The rule tests its paper.
    :delivered(day) => was.stage is :open and delivered_on == day
    :withdrawn => was.stage is :open and now.stage is :withdrawn
    :reopened => was.stage is not :open and now.stage is :open and now.sent_back == was.sent_back
    :sent_back(day) =>
      now.sent_back.size > was.sent_back.size and now.sent_back.last()?.trip_day == day
    :rechecked(_) | :left_behind(_) | :message(_) => true  // These don't change the request.
  }
}
