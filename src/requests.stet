// The calls on a family's requests. Each job has a part of its own, and this file has what they
// share. They're one module because a call's address has its module's name.
part requests/showing, requests/asking, requests/listing, requests/closing

import calls { Edit, Seen }
import time { Date }
import server/backend { Now, Staff, Tx, User }
import server/private_rows { Private }
import ../share/details { ChildName, Details }
import ../share/latecomers { LateDays }
import ../share/naming { check_visible, is_invisible, name_key }
import ../share/outlook { Outlook, Schedule }
import ../share/papers { Folder, Listing, Paper, PaperName, is_accepted }
import ./access { Action, Opened, Viewer }
import ./calendar
import ./history
import ./paperwork { Event, SavedRequest, SentBack }
import ./roles { is_staff }
import ./state { State, contents, folder_of, papers_of }
import ./timetable

// Returns the request if the viewer may do this to it, and it's still as they saw it.
pub fn decided_on(
  db: State,
  viewer: Viewer,
  now: Moment,
  seen: Seen<Request>,
  action: Action,
) -> Opened {
  claim if succeeds {
    result.id == seen.value.id
      and result.is_saved_in(db)
      and viewer.may_see(db, result.id)
      and viewer.may(action, result.request)
  }

  found = access.request_to(db, viewer, seen.value.id, action)
  seen.check_unchanged(shown(db, viewer, found, timetable.schedule(db, now)))
  found
}

pub fn save(edit db: State, tx: Tx, changed: Opened, event: Event) {
  claim if (old db).requests.row(changed.id)?.owner == changed.family_id {
    has_saved(old db, db, changed.id, changed.request)
  }

  claim history.has_recorded(old db, db, tx, changed, event)
  claim history.only_tells_of(old db, db, tx, changed.id, event)

  db.requests.put(changed.id, Private(changed.family_id, changed.request))
  history.record(edit db, tx, changed, event)
}

// Whether this request is now as given, and in the same family, while the rest are as they were.
pub spec fn has_saved(before: State, after: State, id: Text, request: SavedRequest) -> Bool {
  after.requests.differs_only_at(before.requests, id)
    and after.requests.row(id)?.owner == before.requests.row(id)?.owner
    and identical(contents(after.requests.row(id)), some(request))
}
