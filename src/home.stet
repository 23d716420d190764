// What each kind of person sees first.
import time { Date }
import server/backend { Now, User }
import ../share/outlook { Schedule }
import ./access
import ./history { Unanswered, Withdrawal }
import ./requests { Request, are_current }
import ./roles { is_staff }
import ./state { State, contents }
import ./timetable
import ./trips { Load }

pub data Household { id: Text, name: Text, schedule: Schedule, requests: List<Request> }

pub data Desk {
  today: Date,
  open: List<Request>,
  planned: List<Load>,
  unanswered: List<Unanswered>,
  withdrawals: List<Withdrawal>,
}

pub type Home = newcomer | parent(Household) | teacher(Desk)

export query mine(user: User, db: State, now: Now) -> Home {
  claim if succeeds {
    match result {
      :newcomer => not is_staff(user.role) and db.parents.row(user.id) is none
      :parent(household) => not is_staff(user.role) and db.parents.row(user.id) == household.id
      :teacher(_) => is_staff(user.role)
    }
  }

  claim if succeeds and result is :parent(household) {
    household.schedule == timetable.schedule(db, now)
      and are_current(household.requests, db, now)
      and requests.are_just_theirs(household.requests, db, user)
  }

  claim if succeeds and result is :teacher(desk) {
    are_current(desk.open, db, now) and every load in desk.planned { load.is_current(db, now) }
  }

  // No open request is missing from the desk.
  claim every id: Text {
    if succeeds and result is :teacher(desk) and contents(db.requests.row(id))?.stage == :open {
      any request in desk.open { request.id == id }
    }
  }

  viewer = access.find_viewer(db, user) else return :newcomer
  schedule = timetable.schedule(db, now)
  visible = requests.all_shown(db, viewer, schedule)
  if not viewer.is_teacher and viewer.family_id is some(id) {
    name = access.family(db, viewer, id).name
    return :parent(Household { id, name, schedule, requests: visible })
  }

  :teacher(Desk {
    today: schedule.today,
    open: visible.filter(request => request.outlook.is_open()),
    planned: trips.loads(db, visible).filter(load => not load.trip.is_made),
    unanswered: history.unanswered(db, viewer, schedule.today),
    withdrawals: history.withdrawals(db, viewer, schedule.today),
  })
}
