// A request's supporting papers, and the days on which the office accepts them.
import time { Date }

pub type PaperName = Text
  where not it.is_blank() and it.char_count() <= 80, "Name the paper, in up to 80 characters."

pub data Version {
  key id: Int,
  ready_on: Date? = none,    // none until someone knows
  expires_on: Date? = none,  // the last day that it's accepted, or none if it never expires
}

pub fn Version.is_ready_by(self, day: Date) -> Bool { @ready_on is some(ready) and ready <= day }

pub fn Version.expires_before(self, day: Date) -> Bool { @expires_on is some(last) and last < day }

pub fn Version.is_valid_on(self, day: Date) -> Bool {
  @is_ready_by(day) and not @expires_before(day)
}

pub fn Version.is_backward(self) -> Bool { @ready_on is some(ready) and @expires_before(ready) }

// A paper as it's planned for and shown. Its versions are in the order in which they were added,
// and may have gaps and overlaps.
pub data Paper {
  key id: Int,
  name: PaperName,
  versions: List<Version>,
  folder_id: Text? = none,  // none if it's the request's own
}

pub fn Paper.is_valid_on(self, day: Date) -> Bool { @versions.any(it => it.is_valid_on(day)) }

pub fn Paper.expires_before(self, day: Date) -> Bool { @versions.all(it => it.expires_before(day)) }

// Of the versions that are valid on that day, the one that was ready last, or on a tie, added last.
fn Paper.version_to_carry(self, day: Date) -> Version? {
  claim (result is not none) == is_accepted(self, day)
  claim if result is some(chosen) { is_newest(chosen, @versions, day) }

  var newest: Version? = none
  for version in @versions {
    ready = version.ready_on else continue
    if version.is_valid_on(day) and (newest?.is_ready_by(ready) else true) { newest = version }
  }

  newest
}

spec fn is_newest(chosen: Version, versions: [Version], day: Date) -> Bool {
  covers(chosen, day) and any i in 0..versions.size {
    versions[i] == chosen and every j in 0..versions.size {
      if covers(versions[j], day)
          and versions[j].ready_on is some(other)
          and chosen.ready_on is some(ready) {
        other < ready or (other == ready and j <= i)
      }
    }
  }
}

// The paper with just the version to carry on that day, if it has one.
pub fn Paper.packed_for(self, day: Date) -> Paper {
  claim result == Paper { ..self, versions: result.versions }
  claim is_accepted(result, day) == is_accepted(self, day)
  claim if is_accepted(self, day) {
    result.versions.size == 1 and is_newest(result.versions[0], @versions, day)
  }

  Paper { ..self, versions: if @version_to_carry(day) is some(version) { [version] } else { [] } }
}

pub fn pack(papers: [Paper], day: Date) -> List<Paper> {
  claim result.size == papers.size
    and every i, packed in result { packed == papers[i].packed_for(day) }

  papers.map(paper => paper.packed_for(day))
}

// A folder paper counts once, however many requests need it.
pub fn count_to_carry(papers: [Paper]) -> Int {
  papers.count(paper => paper.folder_id is none)
    + Set.of(papers.filter_map(paper => copy paper.folder_id)).size
}

// A paper that a family keeps for any of its requests. Renewing it adds a version.
pub data FolderPaper { name: PaperName, versions: List<Version> }

pub type Folder = Map<Text, FolderPaper>  // by id

pub const empty_folder: Folder = Map()

// A paper that only one request lists. It has one version, which renewing it overwrites.
pub data OwnPaper { name: PaperName, ready_on: Date? = none, expires_on: Date? = none }

pub fn OwnPaper.version(self) -> Version {
  Version { id: 0, ready_on: @ready_on, expires_on: @expires_on }
}

// A line of a request's list. It has no copy of a folder paper, so it can't fall out of date.
pub data Listing { key id: Int, source: Source }
pub type Source = own(OwnPaper) | folder(Text)

pub fn Listing.folder_id(self) -> Text? {
  if @source is :folder(id) { id } else { none }
}

// The same line for another request, whose own papers have to be got afresh.
pub fn Listing.afresh(self) -> Listing {
  match @source {
    :own(own) => Listing { id: @id, source: :own(OwnPaper { name: own.name }) }
    :folder(_) => self
  }
}

// Whether a list has the same papers in the same order, with no dates on those of its own.
pub spec fn starts_from(listed: [Listing], first: [Listing]) -> Bool {
  listed.size == first.size and every i, listing in listed {
    match (first[i].source, listing.source) {
      (:folder(was), :folder(now)) => now == was
      (:own(was), :own(now)) =>
        now.name == was.name and now.ready_on is none and now.expires_on is none
      else => false
    }
  }
}

// Returns none if it's a paper that this folder doesn't have.
pub fn Listing.look_up(self, folder: Folder) -> Paper? {
  claim if result is some(paper) { paper.listing() == self }
  claim if @source is :folder(id) {
    (result?.name, result?.versions) == (folder.get(id)?.name, folder.get(id)?.versions)
  }

  match @source {
    :own(own) => Paper { id: @id, name: own.name, versions: [own.version()] }
    :folder(folder_id) => {
      FolderPaper { name, versions } = try folder.get(folder_id)
      Paper { id: @id, name, versions, folder_id }
    }
  }
}

pub fn look_up(listed: [Listing], folder: Folder) -> List<Paper>? {
  claim (result is none) == any listing in listed { listing.look_up(folder) is none }
  claim if result is some(found) {
    found.size == listed.size and every i, paper in found { listed[i].look_up(folder) == paper }
  }

  var found = List<Paper>()
  for listing in listed { found.push(try listing.look_up(folder)) }
  found
}

pub fn repeats_a_folder_paper(listed: [Listing]) -> Bool {
  claim result == any i in 0..listed.size {
    listed[i].source is :folder(_) and any j in 0..i { listed[j].source == listed[i].source }
  }

  var seen = Set<Text>()
  for at, listing in listed {
    invariant every id: Text {
      seen.has(id) == any j in 0..at { listed[j].source == :folder(id) }
    }

    invariant every i in 0..at {
      if listed[i].source is :folder(_) {
        every j in 0..i { listed[j].source != listed[i].source }
      }
    }

    id = listing.folder_id() else continue
    if seen.has(id) { return true }
    seen.add(id)
  }

  false
}

pub fn has_own_paper(listed: [Listing], id: Int, name: Str) -> Bool {
  listed.any(it => it.id == id and it.source is :own(paper) and paper.name == name)
}

// The line that this paper was looked up from.
pub fn Paper.listing(self) -> Listing {
  if @folder_id is some(id) { return Listing { id: @id, source: :folder(id) } }
  Version { ready_on, expires_on, .. } = @versions[0]
  Listing { id: @id, source: :own(OwnPaper { name: @name, ready_on, expires_on }) }
}

// Whether a request with these papers could be handed in on that day. With no papers it can't,
// since the teacher has yet to say what it needs.
pub fn can_go(papers: [Paper], day: Date) -> Bool {
  claim result == (papers.size > 0 and every paper in papers { is_accepted(paper, day) })

  not papers.is_empty() and papers.all(paper => paper.is_valid_on(day))
}

// The brief's "ready and unexpired on that date". The claims use these two, and the code doesn't.
pub spec fn is_accepted(paper: Paper, day: Date) -> Bool {
  any version in paper.versions { covers(version, day) }
}

pub spec fn covers(version: Version, day: Date) -> Bool {
  match (version.ready_on, version.expires_on) {
    (none, _) => false
    (some(first), none) => first <= day
    (some(first), some(last)) => first <= day and day <= last
  }
}
