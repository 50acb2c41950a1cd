import ./reports
import ./samples { booked, booked_town, cuts_of, dawn }
import ./state { NarrowLane, State, Tanker }
import ./tank { Tank }

fn after_tanker_change(change: fn(edit Tanker)) -> State {
  var state = booked_town()
  expect state.tankers.update("tanker", change)
  fit_to_tanker(edit state, "tanker", dawn)
  state
}

test "a tanker keeps only the trips that it can still make" {
  expect booked(after_tanker_change(tanker => { tanker.capacity_liters = 12_000 })).size == 2
  expect booked(after_tanker_change(tanker => { tanker.capacity_liters = 8_999 }))
    == ["c=600 b=300"]
  expect booked(after_tanker_change(tanker => { tanker.filling_point = "other" })).is_empty()
  broken_down = after_tanker_change(tanker => { tanker.in_service = false })
  expect cuts_of(broken_down, "b") == ["3300 tanker_changed"] and broken_down.requests.has("b")
}

test "a lane that turns out to be too narrow loses its stops" {
  var state = booked_town()
  lane = state.building("a").lane
  state.narrow_lanes.put(lane.key(), NarrowLane { lane, width_cm: 239 })
  fit_to_lane(edit state, lane, dawn)
  expect booked(state).is_empty() and cuts_of(state, "a") == ["6000 lane_too_narrow"]
}

test "withdrawing leaves the neighbors' stops alone" {
  var state = booked_town()
  withdraw(edit state, "b", dawn)
  expect booked(state) == ["a=6000", "c=600"] and not state.requests.has("b")
}

test "a trip that has lapsed is cut because it wasn't sent, whatever happens that night" {
  var state = booked_town()
  night = dawn + 15h
  match each("report", "tanker", "lane", "withdrawal") {
    "report" => reports.report_tank(
      edit state,
      "a",
      Tank { ..state.building("a").tank, level: 6_000, as_of: night },
      night,
    )
    "tanker" => {
      expect state.tankers.update("tanker", tanker => { tanker.in_service = false })
      fit_to_tanker(edit state, "tanker", night)
    }
    "lane" => {
      lane = state.building("a").lane
      state.narrow_lanes.put(lane.key(), NarrowLane { lane, width_cm: 239 })
      fit_to_lane(edit state, lane, night)
    }
    else => withdraw(edit state, "a", night)
  }

  expect cuts_of(state, "a") == ["6000 not_sent"]
}
