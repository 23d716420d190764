// Helpers that set the scene for the other tests.
import calls { Edit, ExportCall, Seen }
import test_tabs { BrowserTab, css }
import time { Date }
import server/scenarios { TestClient }
import ../share/details { Details, Kind }
import ../share/outlook { Outlook }
import ../share/papers { FolderPaper, Listing, OwnPaper, Version }
import ./account { joined, signed_in }
import ./deliveries
import ./families { FamilyDetails }
import ./folders
import ./history
import ./paperwork { Event }
import ./people { id_of }
import ./requests { Reopening, Request }
import ./trips { Trip }

// Every scene starts on March 1, 2027.
pub fn march(day: Int) -> Date { Date.of(2027, 3, day) else panic("March has no such day") }

pub fn head_teacher() -> TestClient { signed_in("admin") }

// ## Trips

pub fn plan_trip(teacher: TestClient, day: Int) -> Text {
  teacher.send(Server.trips.plan(march(day)))
}

pub fn seen_trip(teacher: TestClient, id: Str) -> Seen<Trip> {
  Seen.of(teacher.send(Server.trips.one(id)).trip)
}

// Returns how many requests were affected.
pub fn move_trip(teacher: TestClient, id: Str, day: Int, has_gone: Bool = false) -> Int {
  teacher.send(Server.trips.move(seen_trip(teacher, id), march(day), has_gone))
}

pub fn cancel_trip(teacher: TestClient, id: Str) {
  _ = teacher.send(Server.trips.cancel(seen_trip(teacher, id)))
}

pub fn record_trip(teacher: TestClient, id: Str, handed_in: [Text] = []) {
  teacher.send(recording(teacher, id, handed_in))
}

// A helper whose name ends in "ing" only makes the call, for a test that sends it in its own way.
pub fn recording(teacher: TestClient, id: Str, handed_in: [Text]) -> ExportCall<()> {
  Server.deliveries.record(Seen.of(teacher.send(Server.trips.one(id))), Set.of(handed_in))
}

// ## Families

pub fn add_family(teacher: TestClient, name: Str) -> Text {
  teacher.send(Server.families.add(FamilyDetails { name }))
}

pub data Household { id: Text, parent: TestClient }

// Adds a family in which one parent has an account.
pub fn with_parent(teacher: TestClient, family: Str, name: Str) -> Household {
  (id, parent) = (add_family(teacher, family), joined(name))
  teacher.send(Server.families.add_parent(id_of(teacher, name), id))
  Household { id, parent }
}

// ## Requests

pub fn ask(asker: TestClient, family_id: Str, child: Str, kind: Kind = :transfer) -> Text {
  asker.send(Server.requests.ask(family_id, Details { child, kind }))
}

pub fn ask_another(asker: TestClient, first_id: Str, child: Str, kind: Kind = :transfer) -> Text {
  asker.send(Server.requests.ask_another(first_id, Details { child, kind }))
}

pub fn seen_by(reader: TestClient, id: Str) -> Seen<Request> {
  Seen.of(reader.send(Server.requests.one(id)))
}

pub fn outlook_of(reader: TestClient, id: Str) -> Outlook { seen_by(reader, id).value.outlook }

pub fn events_of(reader: TestClient, id: Str) -> List<Event> {
  reader.send(Server.history.of(id)).map(entry => copy entry.event)
}

pub fn correct(member: TestClient, id: Str, details: Details) {
  _ = member.send(Server.requests.correct(id, Edit.of(seen_by(member, id).value.details, details)))
}

pub fn withdraw(member: TestClient, id: Str) { member.send(withdrawing(member, id)) }

pub fn withdrawing(member: TestClient, id: Str) -> ExportCall<()> {
  Server.requests.withdraw(seen_by(member, id))
}

pub fn reopen(member: TestClient, id: Str, reason: Reopening? = none) {
  member.send(Server.requests.reopen(seen_by(member, id), reason))
}

pub fn delete(member: TestClient, id: Str) {
  member.send(Server.requests.delete(seen_by(member, id)))
}

// ## Papers

// Its dates are days in March.
pub fn paper(name: Str, ready: Int?, expires: Int? = none) -> Listing {
  (ready_on, expires_on) = (ready.map(day => march(day)), expires.map(day => march(day)))
  Listing { id: 0, source: :own(OwnPaper { name, ready_on, expires_on }) }
}

pub fn from_folder(id: Str) -> Listing { Listing { id: 0, source: :folder(id) } }

// Each version is a ready date and an expiry date, in March.
pub fn folder_paper(name: Str, spans: [(Int?, Int?)]) -> FolderPaper {
  var versions = List<Version>()
  for id, (ready, expires) in spans {
    (ready_on, expires_on) = (ready.map(day => march(day)), expires.map(day => march(day)))
    versions.push(Version { id, ready_on, expires_on })
  }

  FolderPaper { name, versions }
}

pub fn file_paper(teacher: TestClient, family_id: Str, name: Str, spans: [(Int?, Int?)]) -> Text {
  teacher.send(Server.folders.add(family_id, folder_paper(name, spans)))
}

pub fn filed(reader: TestClient, family_id: Str, id: Str) -> FolderPaper {
  reader.send(Server.folders.of(family_id)).folder.get(id) else panic("it isn't in the folder")
}

// A version keeps its id if it keeps its place.
pub fn change_paper(
  teacher: TestClient,
  family_id: Str,
  id: Str,
  name: Str,
  spans: [(Int?, Int?)],
) {
  typed = Edit.of(filed(teacher, family_id, id), folder_paper(name, spans))
  _ = teacher.send(Server.folders.change(family_id, id, typed))
}

pub fn set_papers(teacher: TestClient, id: Str, take listed: List<Listing>) {
  for i in 0..listed.size { listed[i].id = i }
  _ = teacher.send(listing(seen_by(teacher, id).value, listed))
}

pub fn listing(request: Request, listed: List<Listing>) -> ExportCall<List<Listing>> {
  saved = request.papers.map(it => it.listing())
  Server.requests.list_papers(request.id, Seen.of(request.details), Edit.of(saved, listed))
}

// ## Reading a page

// Opens a page just to read it. A tab that's left open follows every change, which slows a wait.
pub fn texts_at(reader: TestClient, path: Str, selector: Str) -> List<Text> {
  tab = reader.open_tab(path)
  texts = tab.texts(css(selector))
  tab.close()
  texts
}

// What a request's page says first, such as "Renew: ID".
pub fn headline_of(reader: TestClient, id: Str) -> Text {
  texts_at(reader, "/requests/{id}", ".verdict strong").join("")
}

pub fn headline_on(tab: BrowserTab) -> Text { tab.texts(css(".verdict strong")).join("") }

pub const goes_on_the_5th = "Goes on Friday, March 5, 2027"
pub const goes_on_the_18th = "Goes on Thursday, March 18, 2027"

// The page may stop this, and want an answer first.
pub fn try_to_record(tab: BrowserTab) {
  tab.click("Record the trip")
  if tab.is_visible("Yes, record it") { tab.click("Yes, record it") }
}

// ## Measuring a page, which takes Chromium

pub const phone_width = 360

// The longest text that's allowed, in the widest letters, as one word or as many.
pub fn longest(size: Int, has_spaces: Bool) -> Text {
  letters = if has_spaces { "WWWW WWWWW" } else { "W" }
  Text(letters.repeat(size).first_bytes(size))
}

// Whether all that's inside the matches can be read and reached without scrolling sideways.
pub fn shows_in_full(tab: BrowserTab, selector: Str) -> Bool {
  everything = css("{selector}, {selector} :not(option, svg *)")
  not tab.overflows_horizontally(css("html"))
    and not tab.overflows_horizontally(everything)
    and tab.bounding_boxes(everything)
      .all(box => 0.0 <= box.x and box.x + box.width <= F64(phone_width))
}
