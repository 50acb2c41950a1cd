// These tests break each rule in `State.rules` on purpose. The routes never do, so nothing else
// would notice if a rule were weakened or removed.
import ./queue
import ./reports
import ./samples { building, dawn }

// Returns the rule that this edit breaks, starting from a State in which Ann has building "a".
fn broken_rule(user_id: Str, make_edit: fn(edit State)) -> Text? {
  var before = State {}
  before.buildings.insert("a", building("ann", "a"))
  var after = copy before, tx = saved_state.fake_tx(user_id, dawn)
  make_edit(edit after)
  saved_state.run_rules(before, after, edit tx)
  tx.broken_rule.map(rule => "{rule.text()}")
}

test "a caretaker changes only their own buildings" {
  rule = "a caretaker changes only their own buildings"
  expect broken_rule("ann", state => state.buildings.remove("a")) is none
  expect broken_rule("bo", state => state.buildings.remove("a")) == rule
  expect broken_rule("bo", state => state.buildings.insert("b", building("ann", "b"))) == rule
}

test "an address is registered once" {
  expect broken_rule("ann", state => state.buildings.insert("b", building("ann", "A.")))
    == "an address is registered once"
}

test "stored buildings that share an address can each report, ask and be booked" {
  var before = samples.town()
  for door in ["12", "012"] {
    before.buildings.insert(door, building("ann", door, level: 5_900))
  }

  var after = copy before, tx = saved_state.fake_tx("dev", dawn, role: 1)
  for id in ["12", "012"] {
    reports.report_tank(edit after, id, Tank { ..after.building(id).tank, level: 3_000 }, dawn)
    queue.ask(edit after, id, dawn)
  }

  saved_state.run_rules(before, after, edit tx)
  expect tx.broken_rule is none and after.buildings.is_index_valid()
  samples.book_at(edit after, dawn)
  expect samples.booked(after) == ["12=3000 012=3000"]
}

fn add_buildings(edit state: State, count: Int) {
  for door in 0..count { state.buildings.insert("{door}", building("ann", "{door}")) }
}

test "a caretaker has at most 200 buildings" {
  expect broken_rule("ann", state => add_buildings(edit state, 199)) is none
  expect broken_rule("ann", state => add_buildings(edit state, 200))
    == "You have too many buildings."
}

test "only dispatchers change the fleet or an allowance" {
  point = FillingPoint { name: "Mine", location: samples.mylapore }
  expect broken_rule("ann", state => state.filling_points.insert("mine", point))
    == "only dispatchers change the fleet or an allowance"
}

test "only dispatchers set the smallest delivery" {
  expect broken_rule("ann", state => { state.smallest_delivery = 1 })
    == "only dispatchers set the smallest delivery"
}

test "no request gets an earlier ticket" {
  early = WaterRequest { ticket: 0, asked_at: dawn }
  expect broken_rule("ann", state => state.requests.put("a", early))
    == "no request gets an earlier ticket"
}
