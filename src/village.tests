// Helpers that set the scene for the other tests.
import time { Date }
import server/scenarios { TestClient }
import ./account { signed_in }
import ./trips

// Every scene starts on March 1, 2027.
pub fn march(day: Int) -> Date { Date.of(2027, 3, day) else panic("March has no such day") }

pub fn head_teacher() -> TestClient { signed_in("admin") }

pub fn plan_trip(teacher: TestClient, day: Int) -> Text {
  teacher.send(Server.trips.plan(march(day)))
}
