// What each kind of person sees first.
import server/backend { Now, User }
import ../share/outlook { Schedule }
import ./access
import ./requests { Request }
import ./state { State }
import ./timetable

pub data Overview { schedule: Schedule, requests: List<Request> }
pub data Household { id: Text, name: Text, overview: Overview }
pub type Home = newcomer | parent(Household) | teacher(Overview)

export query mine(user: User, db: State, now: Now) -> Home {
  viewer = access.find_viewer(db, user) else return :newcomer
  schedule = timetable.schedule(db, now)
  overview = Overview { requests: requests.all_shown(db, viewer, schedule), schedule }
  if not viewer.is_teacher and viewer.family_id is some(id) {
    return :parent(Household { id, name: access.family(db, viewer, id).name, overview })
  }

  :teacher(overview)
}
