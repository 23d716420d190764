// A request's supporting papers, and the days on which the office accepts them.
import time { Date }

pub type PaperName = Text
  where not it.is_blank() and it.char_count() <= 80, "Name the paper, in up to 80 characters."

pub data Paper {
  key id: Int,
  name: PaperName,
  ready_on: Date? = none,    // none until someone knows
  expires_on: Date? = none,  // the last day that it's accepted, or none if it never expires
}

pub fn Paper.is_ready_by(self, day: Date) -> Bool { @ready_on is some(ready) and ready <= day }

pub fn Paper.expires_before(self, day: Date) -> Bool { @expires_on is some(last) and last < day }

// Whether a request with these papers could be handed in on that day. With no papers it can't,
// since the teacher has yet to say what it needs.
pub fn can_go(papers: [Paper], day: Date) -> Bool {
  claim result == (papers.size > 0 and every paper in papers { is_accepted(paper, day) })

  not papers.is_empty()
    and papers.all(paper => paper.is_ready_by(day) and not paper.expires_before(day))
}

// The brief's "ready and unexpired on that date". The claims use this, and the code doesn't.
pub spec fn is_accepted(paper: Paper, day: Date) -> Bool {
  match (paper.ready_on, paper.expires_on) {
    (none, _) => false
    (some(first), none) => first <= day
    (some(first), some(last)) => first <= day and day <= last
  }
}
