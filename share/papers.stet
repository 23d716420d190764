// A request's supporting papers, and the days on which the office accepts them.
import time { Date }

pub type PaperName = Text
  where not it.is_blank() and it.char_count() <= 80, "Name the paper, in up to 80 characters."

pub data Version {
  key id: Int,
  ready_on: Date? = none,    // none until someone knows
  expires_on: Date? = none,  // the last day that it's accepted, or none if it never expires
}

pub fn Version.is_ready_by(self, day: Date) -> Bool { @ready_on is some(ready) and ready <= day }

pub fn Version.expires_before(self, day: Date) -> Bool { @expires_on is some(last) and last < day }

pub fn Version.is_valid_on(self, day: Date) -> Bool {
  @is_ready_by(day) and not @expires_before(day)
}

pub fn Version.is_backward(self) -> Bool { @ready_on is some(ready) and @expires_before(ready) }

// A paper as it's planned for and shown. Its versions are in the order in which they were added,
// and may have gaps and overlaps.
pub data Paper { key id: Int, name: PaperName, versions: List<Version> }

pub fn Paper.is_valid_on(self, day: Date) -> Bool { @versions.any(it => it.is_valid_on(day)) }

pub fn Paper.expires_before(self, day: Date) -> Bool { @versions.all(it => it.expires_before(day)) }

// A paper that a family keeps for any of its requests. Renewing it adds a version.
pub data FolderPaper { name: PaperName, versions: List<Version> }

pub type Folder = Map<Text, FolderPaper>  // by id

// A paper that only one request lists. It has one version, which renewing it overwrites.
pub data OwnPaper { key id: Int, name: PaperName, ready_on: Date? = none, expires_on: Date? = none }

pub fn OwnPaper.paper(self) -> Paper {
  Paper {
    id: @id,
    name: @name,
    versions: [Version { id: 0, ready_on: @ready_on, expires_on: @expires_on }],
  }
}

// How a paper is written on its request's list.
pub fn Paper.listing(self) -> OwnPaper {
  Version { ready_on, expires_on, .. } = @versions[0]
  OwnPaper { id: @id, name: @name, ready_on, expires_on }
}

pub fn look_up(listed: [OwnPaper]) -> List<Paper> { listed.map(own => own.paper()) }

// Whether a request with these papers could be handed in on that day. With no papers it can't,
// since the teacher has yet to say what it needs.
pub fn can_go(papers: [Paper], day: Date) -> Bool {
  claim result == (papers.size > 0 and every paper in papers { is_accepted(paper, day) })

  not papers.is_empty() and papers.all(paper => paper.is_valid_on(day))
}

// The brief's "ready and unexpired on that date". The claims use these two, and the code doesn't.
pub spec fn is_accepted(paper: Paper, day: Date) -> Bool {
  any version in paper.versions { covers(version, day) }
}

pub spec fn covers(version: Version, day: Date) -> Bool {
  match (version.ready_on, version.expires_on) {
    (none, _) => false
    (some(first), none) => first <= day
    (some(first), some(last)) => first <= day and day <= last
  }
}
