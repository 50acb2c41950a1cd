// These tests break each rule in `State.rules` on purpose. The routes never do, so nothing else
// would notice if a rule were weakened or removed.
import ./queue
import ./samples { broken_rule, building, dawn, report }

// Returns the rule that this edit breaks, starting from a State in which Ann has building "a".
fn broken_by(user_id: Str, make_edit: fn(edit State)) -> Text? {
  var before = State {}
  before.buildings.insert("a", building("ann", "a"))
  var after = copy before
  make_edit(edit after)
  broken_rule(before, after, user_id: user_id)
}

test "a caretaker changes only their own buildings" {
  rule = "a caretaker changes only their own buildings"
  expect broken_by("ann", state => state.buildings.remove("a")) is none
  expect broken_by("bo", state => state.buildings.remove("a")) == rule
  expect broken_by("bo", state => state.buildings.insert("b", building("ann", "b"))) == rule
}

test "an address is registered once" {
  expect broken_by("ann", state => state.buildings.insert("b", building("ann", "A.")))
    == "an address is registered once"
}

test "stored buildings that share an address can each report, ask and be booked" {
  var before = samples.town()
  for door in ["12", "012"] {
    before.buildings.insert(door, building("ann", door, level: 5_900))
  }

  var after = copy before
  for id in ["12", "012"] {
    report(edit after, id, 3_000, dawn)
    queue.ask(edit after, id, dawn)
  }

  expect broken_rule(before, after) is none and after.buildings.is_index_valid()
  samples.book_at(edit after, dawn)
  expect samples.booked(after) == ["12=3000 012=3000"]
}

fn add_buildings(edit state: State, count: Int) {
  for door in 0..count { state.buildings.insert("{door}", building("ann", "{door}")) }
}

test "a caretaker has at most 200 buildings" {
  expect broken_by("ann", state => add_buildings(edit state, 199)) is none
  expect broken_by("ann", state => add_buildings(edit state, 200)) == "You have too many buildings."
}

test "only dispatchers change the fleet or an allowance" {
  point = FillingPoint { name: "Mine", location: samples.mylapore }
  expect broken_by("ann", state => state.filling_points.insert("mine", point))
    == "only dispatchers change the fleet or an allowance"
}

test "only dispatchers set the smallest delivery" {
  expect broken_by("ann", state => { state.smallest_delivery = 1 })
    == "only dispatchers set the smallest delivery"
}

test "no request gets an earlier ticket" {
  early = WaterRequest { ticket: 0, asked_at: dawn }
  expect broken_by("ann", state => state.requests.put("a", early))
    == "no request gets an earlier ticket"
}
