// A family's request as it's saved, and the ways in which one may change. `State.rules` holds every
// mutation to these.
import time { Date }
import ../share/outlook { Schedule }
import ../share/papers { OwnPaper, can_go, look_up }

pub type Kind = transfer | study_certificate | enrollment_certificate | other

pub type ChildName = Text
  where not it.is_blank() and it.char_count() <= 80,
    "Enter the child's name, in up to 80 characters."

pub type Reason = Text where it.char_count() <= 500, "Keep this to 500 characters."

// What's being asked for.
pub data Details { child: ChildName, kind: Kind, reason: Reason = "" }

pub type Stage = open | delivered(trip_id: Text) | withdrawn

// A delivery that the office sent back. It has the child and kind that were handed in, since the
// request may then be corrected. A recorded trip never moves, so it's known by its day.
pub data SentBack { trip_day: Date, child: ChildName, kind: Kind }

// Whether a trip on that day is later than all those that a request was sent back from.
pub fn is_after_sending_back(sent_back: [SentBack], day: Date) -> Bool {
  sent_back.all(it => it.trip_day < day)
}

// A request's trip isn't saved. It's worked out at each reading, so it can't fall out of date.
pub data Request {
  details: Details,
  asked_on: Date,
  papers: List<OwnPaper> = [],
  stage: Stage = :open,
  sent_back: List<SentBack> = [],

  // When it was last reopened or given other papers. A change that leaves it waiting on the same
  // past trip doesn't count, and only moves this beyond any earlier trip that would then take it.
  changed_on: Date? = none,
}

// It can't have been packed for a trip before this day, so it doesn't wait on one.
pub fn Request.waits_from(self) -> Date { @changed_on else @asked_on }

pub fn Request.with_papers(self, listed: List<OwnPaper>, schedule: Schedule) -> Request {
  claim identical(result, Request { ..self, papers: listed, changed_on: result.changed_on })
  claim if listed == @papers { result.waits_from() == @waits_from() }
  claim if listed != @papers and result.waits_from() != schedule.today {
    @waits_from() <= result.waits_from() and any day in schedule.trips {
      result.waits_from() <= day < schedule.today
        and can_go(look_up(@papers), day)
        and can_go(look_up(listed), day)
    }
  }

  if listed == @papers { return self }
  changed_on = outlook.waits_from_after(look_up(@papers), look_up(listed), @waits_from(), schedule)
  Request { ..self, papers: listed, changed_on }
}

pub type MessageText = Text
  where not it.is_blank() and it.char_count() <= 1_000, "Write a message of up to 1,000 characters."

pub type Event =
  | asked
  | corrected
  | papers_changed
  | rechecked(trip: Date?)
  | delivered(Date)
  | left_behind(Date)
  | withdrawn
  | reopened
  | sent_back(trip_day: Date)
  | message(MessageText)

// One line of a request's history.
pub data Entry {
  day: Date,
  author_id: Text,
  author_name: Text? = none,  // as it was then, or none in an entry from before names were kept
  is_by_teacher: Bool,
  event: Event,
}

// A parent may ask, correct what they asked until its papers are listed, and withdraw it. In this
// and the next, a request is none before it's added and after it's deleted.
pub fn is_for_a_parent(before: Request?, after: Request?) -> Bool {
  now = after else return false
  was = before else return now.papers.is_empty() and now.stage is :open
  was.stage is :open
    and now.stage is not :delivered(_)
    and now.papers == was.papers
    and now.asked_on == was.asked_on
    and (now.details == was.details or was.papers.is_empty())
}

// A closed request can only be reopened, or deleted if it was withdrawn.
pub fn respects_closing(before: Request?, after: Request?) -> Bool {
  was = before else return true
  now = after else return was.stage is not :delivered(_)
  was.stage is :open
    or now == Request { ..was, stage: :open, sent_back: now.sent_back, changed_on: now.changed_on }
}

// Whether a change to a request bears out what's written in its history.
pub fn happened(event: Event, before: Request?, now: Request, delivered_on: Date?) -> Bool {
  was = before else return event is :asked
  match event {
    :asked => false
    :corrected => now.details != was.details
    :papers_changed => now.papers != was.papers
    :delivered(day) => was.stage is :open and delivered_on == day
    :withdrawn => was.stage is :open and now.stage is :withdrawn
    :reopened => was.stage is not :open and now.stage is :open and now.sent_back == was.sent_back
    :sent_back(day) =>
      now.sent_back.size > was.sent_back.size and now.sent_back.last()?.trip_day == day
    :rechecked(_) | :left_behind(_) | :message(_) => true  // These don't change the request.
  }
}
