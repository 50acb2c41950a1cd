// These tests break each rule in `State.rules` on purpose. The routes never do, so nothing else
// would notice if a rule were weakened or removed.
import ./samples { building, dawn }

// Returns the rule that this edit breaks, starting from a State in which Ann has building "a".
fn broken_rule(user_id: Str, make_edit: fn(edit State)) -> Text? {
  var before = State {}
  before.buildings.insert("a", building("ann", "a"))
  var after = copy before, tx = saved_state.fake_tx(user_id, dawn)
  make_edit(edit after)
  saved_state.run_rules(before, after, edit tx)
  tx.broken_rule.map(rule => "{rule.text()}")
}

test "a caretaker changes only their own buildings" {
  rule = "a caretaker changes only their own buildings"
  expect broken_rule("ann", state => state.buildings.remove("a")) is none
  expect broken_rule("bo", state => state.buildings.remove("a")) == rule
  expect broken_rule("bo", state => state.buildings.insert("b", building("ann", "b"))) == rule
}

fn add_buildings(edit state: State, count: Int) {
  for door in 0..count { state.buildings.insert("{door}", building("ann", "{door}")) }
}

test "a caretaker has at most 200 buildings" {
  expect broken_rule("ann", state => add_buildings(edit state, 199)) is none
  expect broken_rule("ann", state => add_buildings(edit state, 200))
    == "You have too many buildings."
}

test "only dispatchers change the fleet or an allowance" {
  point = FillingPoint { name: "Mine", location: samples.mylapore }
  expect broken_rule("ann", state => state.filling_points.insert("mine", point))
    == "only dispatchers change the fleet or an allowance"
}

test "no request gets an earlier ticket" {
  early = WaterRequest { ticket: 0, asked_at: dawn }
  expect broken_rule("ann", state => state.requests.put("a", early))
    == "no request gets an earlier ticket"
}
