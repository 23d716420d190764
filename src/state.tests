// These tests break each rule on purpose. The mutations never do, so nothing else would notice if
// one were weakened.
import ./village { march }

// Rosa is a Quispe and Juan is a Mamani. The Condoris have no account.
fn sample_state() -> State {
  var db = State {}
  for id in ["quispe", "mamani", "condori"] { db.families.insert(id, family(id)) }
  db.parents.insert("rosa", "quispe")
  db.parents.insert("juan", "mamani")
  db.trips.insert("planned", Trip { day: march(20) })
  db
}

fn family(id: Str) -> Private<Family> { Private(id, Family { name: id, contact: "" }) }

// Returns whether the rules let this person make this edit to the sample, on March 15.
fn is_allowed(user_id: Str, make_edit: fn(edit State)) -> Bool {
  role: Role = if user_id == "teacher" { :teacher } else { :parent }
  before = sample_state()
  var after = copy before
  var tx = saved_state.fake_tx(user_id, march(15).start_of_day() + 12h, role.rank())
  make_edit(edit after)
  saved_state.run_rules(before, after, edit tx)
  tx.broken_rule is none
}

test "only a teacher sets another's name" {
  expect is_allowed(each("rosa", "teacher"), db => db.names.put("rosa", "Rosa"))
  expect not is_allowed("juan", db => db.names.put("rosa", "Rosa"))
}

test "only a teacher changes the trips" {
  expect is_allowed("teacher", db => db.trips.put("planned", Trip { day: march(21) }))
  expect not is_allowed("rosa", db => db.trips.put(each("planned", "new"), Trip { day: march(21) }))
  expect not is_allowed("rosa", db => db.trips.remove("planned"))
}

test "only a teacher changes the families" {
  expect is_allowed("teacher", db => db.parents.put("juan", "quispe"))
  expect not is_allowed(each("juan", "rosa"), db => db.parents.put("juan", "quispe"))
  expect not is_allowed("rosa", db => db.families.put("new", family("new")))
}

test "every parent has a family" {
  expect is_allowed("teacher", db => db.families.remove("condori"))
  expect not is_allowed("teacher", db => db.families.remove("mamani"))
  expect not is_allowed("teacher", db => db.parents.put("juan", "unknown"))
}
