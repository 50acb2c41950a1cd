import ./address { Lane }
import ./dispatch
import ./queue
import ./samples { add_waiting, book_at, booked, broken_rule, cuts_of, dawn, report }
import ./state { NarrowLane, Tanker, Width }

// Door 12 is in both "Mada St" and "Mada Street", and the first is booked a tanker of 250 cm. The
// entries are under the keys that an earlier release gave them.
fn stored_town(entries: [(Str, Width)]) -> State {
  var state = samples.town()
  expect state.tankers.update("tanker", tanker => { tanker.width_cm = 250 })
  add_waiting(edit state, "12", 0)
  expect state.buildings.update("12", building => { building.lane.name = "Mada St" })
  state.buildings.insert("twin", samples.building("ann", "12"))
  book_at(edit state, dawn)
  for (name, width_cm) in entries {
    narrow = NarrowLane { lane: Lane { pincode: 600_004, name }, width_cm }
    state.narrow_lanes.put((600_004, address.spelling_key(name)), narrow)
  }

  state
}

fn upgraded(before: State) -> State {
  var state = copy before
  merge_lanes(edit state, dawn)
  expect broken_rule(before, state, user_id: "") is none
  state
}

fn widths(state: State) -> List<Width> {
  state.narrow_lanes.all().values().map(row => row.width_cm)
}

test "the narrowest of a lane's stored entries holds, and cuts a stop that no longer fits" {
  entries: List<(Str, Width)> = each(
    [("Mada St", 260), ("Mada Street", 200)],
    [("Mada St", 200), ("Mada Street", 260)],
    [("Mada St", 200)],
    [("Mada Street", 200)],
  )
  state = upgraded(stored_town(entries))
  expect widths(state) == [200] and state.lane_width(state.building("twin").lane) == 200
  expect booked(state).is_empty() and cuts_of(state, "12") == ["6000 lane_too_narrow"]
}

test "a stored stop stays if it still fits, or has been sent" {
  is_sent = each(false, true)
  var before = stored_town([("Mada St", 260), ("Mada Street", if is_sent { 200 } else { 250 })])
  if is_sent {
    dispatch.send(edit before, before.trips.all().keys()[0], dawn)
  }

  expect booked(upgraded(before)) == ["12=6000"]
}

test "buildings that now share an address can both report, ask and be booked" {
  before = upgraded(stored_town([("Mada St", 260), ("Mada Street", 200)]))
  var state = copy before
  for id in ["12", "twin"] {
    report(edit state, id, 3_000, dawn)
    queue.ask(edit state, id, dawn)
  }

  expect broken_rule(before, state, user_id: "ann") is none
  state.tankers.insert("slim", Tanker { ..state.tanker("tanker"), plate: "TN 2", width_cm: 200 })
  book_at(edit state, dawn)
  expect booked(state) == ["12=3000 twin=3000"]
}

test "once the lanes are merged, only dispatchers change them" {
  before = upgraded(stored_town([("Mada St", 260)]))
  var after = copy before
  after.narrow_lanes.clear()
  expect broken_rule(before, after, user_id: each("", "ann"))
    == "only dispatchers change the fleet or an allowance"
}
