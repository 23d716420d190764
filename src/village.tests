// Helpers that set the scene for the other tests.
import time { Date }
import server/scenarios { TestClient }
import ./account { joined, signed_in }
import ./families { FamilyDetails }
import ./people { id_of }
import ./trips

// Every scene starts on March 1, 2027.
pub fn march(day: Int) -> Date { Date.of(2027, 3, day) else panic("March has no such day") }

pub fn head_teacher() -> TestClient { signed_in("admin") }

pub fn plan_trip(teacher: TestClient, day: Int) -> Text {
  teacher.send(Server.trips.plan(march(day)))
}

pub fn add_family(teacher: TestClient, name: Str) -> Text {
  teacher.send(Server.families.add(FamilyDetails { name }))
}

pub data Household { id: Text, parent: TestClient }

// Adds a family in which one parent has an account.
pub fn with_parent(teacher: TestClient, family: Str, name: Str) -> Household {
  (id, parent) = (add_family(teacher, family), joined(name))
  teacher.send(Server.families.add_parent(id_of(teacher, name), id))
  Household { id, parent }
}
