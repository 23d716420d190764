// The test behind each of the rules that state.stet lists. Each compares the State before a change
// with the State after it. A row is none before it's added, and after it's removed.
part of state

// ## What a parent may change

fn sets_only_own_name(before: State, after: State, user_id: Str) -> Bool {
  after.names.all_changes(before.names, (id, _, _) => id == user_id)
}

fn leaves_families_and_trips(before: State, after: State) -> Bool {
  after.families.all_changes(before.families, (_, _, _) => false)
    and after.parents.all_changes(before.parents, (_, _, _) => false)
    and after.trips.all_changes(before.trips, (_, _, _) => false)
}

fn leaves_folders(before: State, after: State) -> Bool {
  after.folders.all_changes(before.folders, (_, _, _) => false)
}

fn acts_as_parent(before: State, after: State, user_id: Str) -> Bool {
  own_family = before.parents.get(user_id)
  after.requests.all_changes(before.requests, (_, was, now) => {
    now?.owner == own_family and paperwork.is_for_a_parent(inside(was), inside(now))
  })
}

// Every request, correction and message has an entry. With no limit, one account could add so many
// that the teacher's desk wouldn't load. This is far more than a family needs.
const entries_in_a_day = 200

fn is_within_daily_limit(db: State, user_id: Str, today: Date) -> Bool {
  family_id = db.parents.get(user_id) else return true
  written = db.requests.all_with_key(it => it.family, family_id).keys().sum(request_id => {
    db.history.all().under(request_id).values().count(row => {
      inside(some(copy row)) is some(entry) and entry.author_id == user_id and entry.day == today
    })
  })

  written <= entries_in_a_day
}

// ## Families

fn names_families_apart(before: State, after: State) -> Bool {
  after.families.all_changes(before.families, (id, _, now) => {
    family = inside(now) else return true
    after.families.all().keys().all(other_id => {
      other = inside(after.families.get(other_id)) else return true
      other_id == id or name_key(other.name) != name_key(family.name)
    })
  })
}

// ## Folders

fn files_possible_papers(before: State, after: State) -> Bool {
  after.folders.all_changes(before.folders, (_, was, now) => {
    folder = inside(now)?.papers else return true
    earlier = inside(was)?.papers else empty_folder
    folder.all((id, paper) => earlier.get(id) == paper or fits_in(folder, id, paper))
  })
}

pub fn fits_in(folder: Folder, id: Str, paper: FolderPaper) -> Bool {
  not is_invisible(paper.name)
    and folder.all(
      (other_id, other) => other_id == id or name_key(other.name) != name_key(paper.name)
    )
    and not paper.versions.is_empty()
    and not paper.versions.any(version => {
      version.ready_on is some(first) and version.expires_on is some(last) and last < first
    })
}

fn lists_from_own_folder(before: State, after: State) -> Bool {
  after.requests.all_changes(before.requests, (_, was, now) => {
    listed = inside(now)?.listed else return true
    inside(was)?.listed == listed
      or (listed_papers(after, now) is not none and not papers.repeats_a_folder_paper(listed))
  })
    and after.folders.all_changes(before.folders, (family_id, _, _) => {
      (earlier, folder) = (folder_in(before, family_id), folder_in(after, family_id))
      request_ids(after, family_id).all(request_id => {
        request = inside(after.requests.get(request_id)) else return true
        not request.listed.any(
          it => it.source is :folder(id) and earlier.has(id) and not folder.has(id)
        )
      })
    })
}

fn request_ids(db: State, family_id: Str) -> List<Text> {
  db.requests.all_with_key(it => it.family, family_id).keys()
}

// A closed request is never edited, so what it keeps stays as this found it.
fn closes_with_its_papers(before: State, after: State) -> Bool {
  after.requests.all_changes(before.requests, (_, _, now) => {
    request = inside(now) else return true
    if request.stage is not :withdrawn { return true }
    listed_papers(after, now) == request.kept
  })
    and after.requests.all_changes(before.requests, (_, _, now) => {
      request = inside(now) else return true
      :delivered(trip_id) = request.stage else return true
      after.trips.get(trip_id) is some(trip)
        and listed_papers(after, now) is some(listed)
        and request.kept == papers.pack(listed, trip.day)
    })
}

fn folder_in(db: State, family_id: Str) -> Folder {
  inside(db.folders.get(family_id))?.papers else empty_folder
}

// What a request's list comes to, by its own family's folder in this State.
fn listed_papers(db: State, row: Private<SavedRequest>?) -> List<Paper>? {
  look_up(try inside(row)?.listed, folder_in(db, try row?.owner))
}

// ## Trips and deliveries

fn records_trips_for_good(before: State, after: State, today: Date) -> Bool {
  after.trips.all_changes(before.trips, (_, was, now) => {
    was?.is_made != true and not (now is some(trip) and trip.is_made and trip.day > today)
  })
}

fn delivers_valid_papers(before: State, after: State) -> Bool {
  after.requests.all_changes(before.requests, (_, _, now) => {
    request = inside(now) else return true
    :delivered(trip_id) = request.stage else return true
    after.trips.get(trip_id) is some(trip)
      and trip.is_made
      and listed_papers(after, now) is some(listed)
      and can_go(listed, trip.day)
  })
}

fn delivers_after_asking(before: State, after: State) -> Bool {
  after.requests.all_changes(before.requests, (_, _, now) => {
    request = inside(now) else return true
    :delivered(trip_id) = request.stage else return true
    after.trips.get(trip_id) is some(trip) and request.asked_on <= trip.day
  })
}

// The list only grows, and only by the delivery that's being reopened.
fn keeps_what_was_sent_back(before: State, after: State) -> Bool {
  after.requests.all_changes(before.requests, (_, was, now) => {
    if (inside(now)?.sent_back else []) == (inside(was)?.sent_back else []) { return true }
    (some(earlier), some(request)) = (inside(was), inside(now)) else return false
    :delivered(trip_id) = earlier.stage else return false
    trip = before.trips.get(trip_id) else return false
    Details { child, kind, .. } = earlier.details
    request.stage is :open
      and request.sent_back == earlier.sent_back + [SentBack { trip_day: trip.day, child, kind }]
  })
}

fn delivers_after_sending_back(before: State, after: State) -> Bool {
  after.requests.all_changes(before.requests, (_, _, now) => {
    request = inside(now) else return true
    :delivered(trip_id) = request.stage else return true
    after.trips.get(trip_id) is some(trip) and request.sent_back.all(it => it.trip_day < trip.day)
  })
}

// ## Requests and their histories

// Otherwise a request could be backdated, to get it onto an earlier trip.
fn dates_requests(before: State, after: State, today: Date) -> Bool {
  after.requests.all_changes(before.requests, (_, was, now) => {
    request = inside(now) else return true
    request.asked_on == (inside(was)?.asked_on else today)
  })
}

// A request is tested if it has changed, or if a folder paper that it lists has.
fn marks_latecomers(before: State, after: State, schedule: Schedule) -> Bool {
  after.requests.all_changes(
    before.requests,
    (id, _, _) => marks_late_days(before, after, id, schedule),
  )
    and after.folders.all_changes(before.folders, (family_id, _, _) => {
      (earlier, folder) = (folder_in(before, family_id), folder_in(after, family_id))
      request_ids(after, family_id).all(id => {
        inside(after.requests.get(id))?.lists_a_changed_paper(earlier, folder) != true
          or marks_late_days(before, after, id, schedule)
      })
    })
}

fn marks_late_days(before: State, after: State, id: Str, schedule: Schedule) -> Bool {
  row = after.requests.get(id)
  (some(family_id), some(request)) = (row?.owner, inside(row)) else return true
  earlier = inside(before.requests.get(id)) else return request.late_days.before == schedule.today
  if earlier.stage is not :open {
    return request.late_days.before
      == if request.stage is :open { schedule.today } else { earlier.late_days.before }
  }

  (old_folder, new_folder) = (folder_in(before, family_id), folder_in(after, family_id))
  paperwork.has_right_late_days(earlier, request, old_folder, new_folder, schedule)
}

fn names_children_visibly(before: State, after: State) -> Bool {
  after.requests.all_changes(before.requests, (_, was, now) => {
    child = inside(now)?.details.child else return true
    inside(was)?.details.child == child or not is_invisible(child)
  })
}

fn names_the_rest_visibly(before: State, after: State) -> Bool {
  after.names.all_new_values(before.names, name => name, name => not is_invisible(name))
    and after.families.all_changes(before.families, (_, was, now) => {
      name = inside(now)?.name else return true
      inside(was)?.name == name or not is_invisible(name)
    })
    and after.requests.all_changes(before.requests, (_, was, now) => {
      saved = inside(was)?.listed else []
      (inside(now)?.listed else []).all(listing => {
        :own(paper) = listing.source else return true
        not is_invisible(paper.name) or papers.has_own_paper(saved, listing.id, paper.name)
      })
    })
}

fn lists_possible_papers(before: State, after: State) -> Bool {
  after.requests.all_changes(before.requests, (_, was, now) => {
    request = inside(now) else return true
    inside(was)?.listed == request.listed or not request.listed.any(listing => {
      listing.source is :own(paper)
        and paper.ready_on is some(first)
        and paper.expires_on is some(last)
        and last < first
    })
  })
}

fn keeps_owners(before: State, after: State) -> Bool {
  after.requests.all_changes(before.requests, (_, was, now) => {
    was is none or now is none or was?.owner == now?.owner
  })
}

fn leaves_closed_requests(before: State, after: State) -> Bool {
  after.requests.all_changes(before.requests, (_, was, now) => {
    paperwork.respects_closing(inside(was), inside(now))
  })
}

// An entry only goes when its request is deleted.
fn keeps_history(before: State, after: State) -> Bool {
  after.history.all_changes(before.history, (key, was, now) => {
    was is none or (now is none and not after.requests.has(key.0))
  })
}

fn leaves_no_history(before: State, after: State) -> Bool {
  after.requests.all_changes(before.requests, (id, _, now) => {
    now is not none or after.history.count_under(id) == 0
  })
}

fn signs_history(before: State, after: State, user_id: Str, is_teacher: Bool) -> Bool {
  own_family = before.parents.get(user_id)
  after.history.all_changes(before.history, (key, _, now) => {
    entry = inside(now) else return true
    entry.author_id == user_id
      and entry.author_name == (before.names.get(user_id) else "")
      and entry.is_by_teacher == is_teacher
      and now?.owner == after.requests.get(key.0)?.owner
      and (is_teacher or now?.owner == own_family)
  })
}

fn writes_as_parent(before: State, after: State) -> Bool {
  after.history.all_changes(before.history, (_, _, now) => {
    entry = inside(now) else return true
    entry.event is :asked | :corrected | :withdrawn | :message(_)
  })
}

fn tells_what_happened(before: State, after: State, today: Date) -> Bool {
  after.history.all_changes(before.history, (key, _, now) => {
    entry = inside(now) else return true
    request = inside(after.requests.get(key.0)) else return false
    trip = if request.stage is :delivered(trip_id) { after.trips.get(trip_id) } else { none }
    entry.day == today
      and paperwork.happened(entry.event, inside(before.requests.get(key.0)), request, trip?.day)
      and (entry.event is not :folder_changed(_)
        or names_changed_paper(before, after, key.0, entry.event))
  })
}

fn names_changed_paper(before: State, after: State, request_id: Str, event: Event) -> Bool {
  row = after.requests.get(request_id)
  (some(family_id), some(request)) = (row?.owner, inside(row)) else return false
  earlier = folder_in(before, family_id)
  folder_in(after, family_id).any((id, paper) => {
    earlier.get(id) != paper and request.lists(id) and event == :folder_changed(paper.name)
  })
}

// The claim in main.stet lets only the rules call this.
fn inside<T: Copy + Owned>(row: Private<T>?) -> T? {
  stored = try row
  stored.read(private_rows.read_as(stored.owner))
}
