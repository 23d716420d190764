// A family's request as it's saved, and the ways in which one may change. `State.rules` holds every
// mutation to these.
part older_requests

import time { Date }
import server/store
import ../share/details { ChildName, Details, Kind }
import ../share/latecomers { LateDays }
import ../share/outlook { Schedule }
import ../share/papers { Folder, Listing, OwnPaper, Paper, PaperName, can_go, look_up }

pub type Stage = open | delivered(trip_id: Text) | withdrawn

// A delivery that the office sent back. It has the child and kind that were handed in, since the
// request may then be corrected. A recorded trip never moves, so it's known by its day.
pub data SentBack { trip_day: Date, child: ChildName, kind: Kind }

// Whether a trip on that day is later than all those that a request was sent back from.
pub fn is_after_sending_back(sent_back: [SentBack], day: Date) -> Bool {
  sent_back.all(it => it.trip_day < day)
}

// A request's trip isn't saved. It's worked out at each reading, so it can't fall out of date.
pub data SavedRequest {
  details: Details,
  asked_on: Date,
  listed: List<Listing> = [],
  stage: Stage = :open,
  kept: List<Paper> = [],  // its papers as they were when it was closed, or none while it's open
  sent_back: List<SentBack> = [],
  late_days: LateDays,
}

// An open request goes by its family's folder as that is now, and a closed one doesn't look at it.
pub fn SavedRequest.papers(self, folder: Folder) -> List<Paper> {
  if @stage is not :open { return @kept }
  look_up(@listed, folder) else panic("a paper stays in its folder while a request lists it")
}

pub fn SavedRequest.lists(self, folder_id: Str) -> Bool {
  @listed.any(it => it.folder_id() == folder_id)
}

pub fn SavedRequest.lists_a_changed_paper(self, old_folder: Folder, new_folder: Folder) -> Bool {
  @listed.any(it => {
    it.source is :folder(id) and old_folder.has(id) and new_folder.get(id) != old_folder.get(id)
  })
}

// The request once it has this list. Its family's folder may have changed at the same time.
pub fn SavedRequest.with_papers(
  self,
  listed: List<Listing>,
  old_folder: Folder,
  new_folder: Folder,
  schedule: Schedule,
) -> SavedRequest {
  claim identical(result, SavedRequest { ..self, listed, late_days: result.late_days })
  claim if @stage is :open {
    has_right_late_days(self, result, old_folder, new_folder, schedule)
  }

  relisted = SavedRequest { ..self, listed }
  (saved, changed) = (@papers(old_folder), relisted.papers(new_folder))
  SavedRequest {
    ..relisted,
    late_days: latecomers.after_change(saved, changed, @late_days, schedule),
  }
}

// ## Histories

pub type MessageText = Text
  where not it.is_blank() and it.char_count() <= 1_000, "Write a message of up to 1,000 characters."

pub type Event =
  | asked
  | corrected
  | papers_changed
  | rechecked(trip: Date?)
  | delivered(Date)
  | left_behind(Date)
  | withdrawn
  | reopened
  | sent_back(trip_day: Date)
  | message(MessageText)
  | folder_changed(paper: PaperName)

// One line of a request's history.
pub data SavedEntry {
  day: Date,
  author_id: Text,
  author_name: Text? = none,  // as it was then, or none in an entry from before names were kept
  is_by_teacher: Bool,
  event: Event,
}

// ## What a change may do

// A parent may ask, correct what they asked until its papers are listed, and withdraw it. In this
// and the next, a request is none before it's added and after it's deleted.
pub fn is_for_a_parent(before: SavedRequest?, after: SavedRequest?) -> Bool {
  now = after else return false
  was = before else return now.listed.is_empty() and now.stage is :open
  was.stage is :open
    and now.stage is not :delivered(_)
    and now.listed == was.listed
    and now.asked_on == was.asked_on
    and (now.details == was.details or was.listed.is_empty())
}

// Whether an open request has the late days that share/latecomers.stet calls for, after a change
// that may have given it other papers.
pub fn has_right_late_days(
  earlier: SavedRequest,
  later: SavedRequest,
  old_folder: Folder,
  new_folder: Folder,
  schedule: Schedule,
) -> Bool {
  (old_papers, new_papers) =
    (look_up(earlier.listed, old_folder), look_up(later.listed, new_folder))
  (was, late) = (earlier.late_days, later.late_days)
  if new_papers == old_papers { return late == was }
  if late.before == schedule.today { return late.others.is_empty() }

  // Otherwise it has to be a change that keeps the request's trip.
  (some(saved), some(listed)) = (old_papers, new_papers) else return false
  :unconfirmed(day) = outlook.while_open(saved, was, schedule) else return false
  was.before <= late.before <= day
    and can_go(listed, day)
    and late.others == latecomers.with_invalid_days(was.others, saved, day, schedule.today)
}

// A closed request can only be reopened, or deleted if it was withdrawn.
pub fn respects_closing(before: SavedRequest?, after: SavedRequest?) -> Bool {
  was = before else return true
  now = after else return was.stage is not :delivered(_)
  was.stage is :open
    or now == SavedRequest {
      ..was,
      stage: :open,
      kept: [],
      sent_back: now.sent_back,
      late_days: LateDays { ..was.late_days, before: now.late_days.before },
    }
}

// Whether a change to a request bears out what's written in its history.
pub fn happened(
  event: Event,
  before: SavedRequest?,
  now: SavedRequest,
  delivered_on: Date?,
) -> Bool {
  was = before else return event is :asked
  match event {
    :asked => false
    :corrected => now.details != was.details
    :papers_changed => now.listed != was.listed
    :folder_changed(_) => was.stage is :open and now.stage is :open  // The rule tests its paper.
    :delivered(day) => was.stage is :open and delivered_on == day
    :withdrawn => was.stage is :open and now.stage is :withdrawn
    :reopened => was.stage is not :open and now.stage is :open and now.sent_back == was.sent_back
    :sent_back(day) =>
      now.sent_back.size > was.sent_back.size and now.sent_back.last()?.trip_day == day
    :rechecked(_) | :left_behind(_) | :message(_) => true  // These don't change the request.
  }
}
