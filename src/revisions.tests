import ./samples { add_waiting, book_at, booked, cuts_of, dawn, monday, town }
import ./state { NarrowLane, Tanker }

// The buildings have no, one and two days of supply.
fn booked_town() -> State {
  var state = town()
  for (id, level) in [("a", 0), ("b", 2_700), ("c", 5_400)] { add_waiting(edit state, id, level) }
  book_at(edit state, dawn)
  expect booked(state) == ["a=6000 b=3000", "c=600 b=300"]
  state
}

fn allow(edit state: State, liters: Int) {
  set_allowance(edit state, monday, "point", liters, dawn)
}

test "each fall in the allowance cuts the best-supplied first" {
  var state = booked_town()
  arrives = state.awaited_visits("b")[0].stop.arrives
  allow(edit state, 9_900)
  expect cuts_of(state, each("a", "b", "c")).is_empty()

  allow(edit state, 5_400)
  expect booked(state) == ["a=4050 b=1350"]
  expect state.awaited_visits("b")[0].stop.arrives == arrives

  allow(edit state, 2_000)
  expect booked(state) == ["a=2000"]
  expect cuts_of(state, "b") == ["1950 rationed", "1350 rationed"]

  allow(edit state, 0)
  expect booked(state).is_empty()
}

type Level = Int where 0 <= it <= 5_400
type Scarce = Int where 0 <= it <= 30_000

test "a fall after booking gives the same shares as one before it, from 500 liters up" (
  levels: [Level; 6],
  water: Scarce,
) {
  var late = town()
  for at, level in levels { add_waiting(edit late, "{at}", level) }
  var early = copy late

  book_at(edit late, dawn)
  allow(edit late, water)
  allow(edit early, water)
  book_at(edit early, dawn)
  for at in 0..6 {
    expect liters_booked(early, "{at}") == if water < 500 { 0 } else { liters_booked(late, "{at}") }
  }
}

fn liters_booked(state: State, id: Str) -> Int {
  state.awaited_visits(id).sum(visit => Int(visit.stop.liters))
}

test "a fuller tank loses its latest stop first, and an emptier one loses nothing" {
  var state = booked_town()
  expect state.buildings.update("b", building => { building.tank.level = 0 })
  fit_to_room(edit state, "b", dawn)
  expect cuts_of(state, "b").is_empty()

  // By the first arrival, its residents will have used another 65 liters.
  expect state.buildings.update("b", building => { building.tank.level = 5_000 })
  fit_to_room(edit state, "b", dawn)
  expect booked(state) == ["a=6000 b=1065", "c=600"]
  expect cuts_of(state, "b") == ["2235 less_room"]
}

fn after_tanker_change(change: fn(edit Tanker)) -> State {
  var state = booked_town()
  expect state.tankers.update("tanker", change)
  fit_to_tanker(edit state, "tanker", dawn)
  state
}

test "a tanker keeps only the trips that it can still make" {
  expect booked(after_tanker_change(tanker => { tanker.capacity_liters = 12_000 })).size == 2
  expect booked(after_tanker_change(tanker => { tanker.capacity_liters = 8_999 }))
    == ["c=600 b=300"]
  expect booked(after_tanker_change(tanker => { tanker.filling_point = "other" })).is_empty()
  broken_down = after_tanker_change(tanker => { tanker.in_service = false })
  expect cuts_of(broken_down, "b") == ["3300 tanker_changed"] and broken_down.requests.has("b")
}

test "a lane that turns out to be too narrow loses its stops" {
  var state = booked_town()
  lane = state.building("a").lane
  state.narrow_lanes.put(lane.key(), NarrowLane { lane, width_cm: 239 })
  fit_to_lane(edit state, lane, dawn)
  expect booked(state).is_empty() and cuts_of(state, "a") == ["6000 lane_too_narrow"]
}

test "withdrawing leaves the neighbors' stops alone" {
  var state = booked_town()
  withdraw(edit state, "b", dawn)
  expect booked(state) == ["a=6000", "c=600"] and not state.requests.has("b")
}

test "a trip that has lapsed is cut because it wasn't sent, whatever happens that night" {
  var state = booked_town()
  night = dawn + 15h
  match each("report", "tanker", "lane", "withdrawal") {
    "report" => report_tank(
      edit state,
      "a",
      Tank { ..state.building("a").tank, level: 6_000, as_of: night },
      night,
    )
    "tanker" => {
      expect state.tankers.update("tanker", tanker => { tanker.in_service = false })
      fit_to_tanker(edit state, "tanker", night)
    }
    "lane" => {
      lane = state.building("a").lane
      state.narrow_lanes.put(lane.key(), NarrowLane { lane, width_cm: 239 })
      fit_to_lane(edit state, lane, night)
    }
    else => withdraw(edit state, "a", night)
  }

  expect cuts_of(state, "a") == ["6000 not_sent"]
}
