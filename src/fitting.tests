import ./samples { booked, booked_town, cuts_of, dawn }
import ./state { NarrowLane, State, Tanker }

fn after_tanker_change(change: fn(edit Tanker)) -> State {
  var state = booked_town()
  expect state.tankers.update("tanker", change)
  fit_to_tanker(edit state, "tanker", dawn)
  state
}

test "a tanker keeps only the trips that it can still make" {
  expect booked(after_tanker_change(tanker => { tanker.capacity_liters = 12_000 })).size == 2
  expect booked(after_tanker_change(tanker => { tanker.capacity_liters = 8_999 }))
    == ["c=600 b=300"]
  expect booked(after_tanker_change(tanker => { tanker.filling_point = "other" })).is_empty()
  broken_down = after_tanker_change(tanker => { tanker.in_service = false })
  expect cuts_of(broken_down, "b") == ["3300 tanker_changed"] and broken_down.requests.has("b")
}

test "a lane that turns out to be too narrow loses its stops" {
  var state = booked_town()
  lane = state.building("a").lane
  state.narrow_lanes.put(lane.key(), NarrowLane { lane, width_cm: 239 })
  fit_to_lane(edit state, lane, dawn)
  expect booked(state).is_empty() and cuts_of(state, "a") == ["6000 lane_too_narrow"]
}
