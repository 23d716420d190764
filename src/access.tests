import calls { Edit, Seen }
import server/access_test { Customer }
import server/scenarios { TestClient, anonymous, wait }
import server/two_worlds
import ../share/details { Details }
import ./account { joined, signed_in }
import ./deliveries
import ./families
import ./folders
import ./main { play }
import ./people { invited }
import ./requests
import ./trips
import ./village {
  add_family, ask, file_paper, from_folder, head_teacher, paper, plan_trip, record_trip, seen_by,
  set_papers, with_parent, withdraw,
}

// This fails if a user can see or change what's another's, or use what's only for staff. It finds
// each export by itself.
test "each route keeps users apart" with scenarios {
  set_time_limit(5m)
  access_test.run(play, set_up_users, [
    :shared("/_calls/account/join"),
    :shared("/_calls/reset/*"),
    :shared_reply("/_calls/requests/schedule"),  // Every family is told the days of the trips.
  ])
}

// The test above lets a `:shared` route send anything. The next two play a scene twice, changing
// only a secret, and fail if any route then sends an outsider something different.
test "only staff can tell what a member's email address is" with scenarios {
  set_time_limit(5m)
  two_worlds.run(play, worlds => {
    (admin, (bo, _)) = (signed_in("admin"), invited("bo"))
    _ = worlds.secretly_either(
      owner: admin,
      outsiders: [bo, anonymous()],
      () => admin.post_call(Server.people.invite("Ann", "ann@example.com", :parent)),
      () => admin.post_call(Server.people.invite("Ann", "amy@example.com", :parent)),
    )

    // There's no request here, from which the test could make up this call.
    asked = Seen.of(Details { child: "Killa", kind: :other })
    for outsider in [bo, anonymous()] {
      _ = outsider.post_call(Server.requests.list_papers("none", asked, Edit.of([], [])))
    }
  })
}

test "nothing that one family reads or does tells them of another's request or folder"
    with scenarios {
  set_time_limit(5m)
  two_worlds.run(play, worlds => {
    teacher = head_teacher()
    (quispe, mamani) =
      (with_parent(teacher, "Quispe", "rosa"), with_parent(teacher, "Mamani", "juan"))
    _ = (plan_trip(teacher, 10), ask(mamani.parent, mamani.id, "Inti"))
    _ = invited("eva")  // She sets a password by a mailed code, which the test can't make up.
    _ = worlds.secretly(
      owner: quispe.parent,
      outsiders: [mamani.parent, joined("mal"), anonymous()],
      () => {
        id = ask(quispe.parent, quispe.id, "Killa")
        _ = file_paper(teacher, quispe.id, "Mother's ID", [(1, 12)])
        set_papers(teacher, id, [paper("Health card", 1, 15)])
        quispe.parent.post_call(Server.requests.one(id))
      },
    )
  })
}

// List what a lower role may use after `except`, so that a route that's added later is refused too.
const only_for_admins = """
  /_calls/people/* except /_calls/people/list /_calls/people/invite /_calls/people/withdraw
  /_calls/people/set_disabled
  """

// This is called for each of two users, on one server. If the test can't make an export work, it
// prints a line to add here, and a release waits for that.
fn set_up_users(name: Str) -> Customer {
  (signed_out, admin) = (joined("old-{name}"), head_teacher())
  family = with_parent(admin, "Family {name}", name)
  _ = ask(family.parent, family.id, "Child of {name}")
  expect signed_out.post("/_calls/sign_out", "").status() == 204
  ((clerk, _), (leaver, leaver_id)) =
    (invited("clerk-{name}", :teacher), invited("left-{name}", :teacher))
  unwanted = ask(family.parent, family.id, "Other child of {name}")
  withdraw(family.parent, unwanted)
  share_a_paper(admin, family.id, name)
  remove_a_family(admin, name)
  deliver_one(admin, family.id, name)
  Customer {
    people: [family.parent],
    staff: [copy admin, copy clerk],  // They may see every user's data.
    staff_only: [
      "/_calls/people/*",
      "/_calls/families/*",
      "/_calls/trips/*",
      "/_calls/deliveries/*",
      "/_calls/requests/list_papers",
      "/_calls/requests/reopen",
      "/_calls/requests/delete",
      "/_calls/folders/* except /_calls/folders/of /_calls/folders/for_request",
    ],
    refused: [(signed_out, "/_calls/account/my_name"), (clerk, only_for_admins)],
    leavers: [(leaver, admin.new_call(Server.people.set_disabled(leaver_id, true)))],
  }
}

// The test can't find the steps in this function or the next two by itself.
fn share_a_paper(teacher: TestClient, family_id: Str, name: Str) {
  filed = file_paper(teacher, family_id, "ID of {name}", [(1, 12)])
  id = ask(teacher, family_id, "Youngest child of {name}")
  set_papers(teacher, id, [from_folder(filed), paper("Letter of {name}", 8)])
  _ = teacher.send(Server.folders.take_in(seen_by(teacher, id), 1))
}

fn remove_a_family(teacher: TestClient, name: Str) {
  id = add_family(teacher, "Neighbors of {name}")
  for family in teacher.send(Server.families.list()) {
    if family.id == id { teacher.send(Server.families.remove(Seen.of(family))) }
  }
}

// Each customer's trip needs a day of its own.
fn deliver_one(teacher: TestClient, family_id: Str, name: Str) {
  wait(24h)
  trip = teacher.send(Server.trips.plan(teacher.send(Server.requests.schedule()).today))
  id = ask(teacher, family_id, "Eldest child of {name}")
  set_papers(teacher, id, [paper("Photo of {name}", 1, 31)])
  record_trip(teacher, trip)
  teacher.send(Server.deliveries.add_overlooked(trip, seen_by(teacher, id)))
}
