import ./address { Lane }
import ./samples { add_waiting, book_at, booked, cuts_of, dawn, explanations_of, monday, town }
import ./state { NarrowLane }

test "a shortage is shared by days of supply, and each cut is explained" {
  var state = town(allowance: 8_100)
  for (id, level) in [("a", 0), ("b", 2_700), ("c", 5_400)] { add_waiting(edit state, id, level) }
  book_at(edit state, dawn)

  expect booked(state) == ["a=5400 b=2700"]
  expect cuts_of(state, each("a", "b", "c")) == ["600 rationed"]
  expect explanations_of(state, "b")[0]
    == "Royapettah has 8,100 liters of its allowance to share, which isn't enough for everyone, "
      + "so that water takes no building past 2.00 days of supply. "
      + "This one has 1.00 days, and 2.00 with its share."
}

test "booking again replaces the trips and their cuts" {
  var state = town(allowance: 1_000)
  add_waiting(edit state, "a", 0)
  book_at(edit state, dawn)
  state.allowances.put((monday, "point"), 50_000)
  book_at(edit state, dawn)
  expect booked(state) == ["a=6000"] and cuts_of(state, "a").is_empty()
}

test "a tank that's nearly full waits" {
  var state = town()
  add_waiting(edit state, "a", 5_401)
  book_at(edit state, dawn)
  expect booked(state).is_empty() and cuts_of(state, "a") == ["599 nearly_full"]

  book_at(edit state, dawn + 8h)
  expect booked(state) == ["a=1499"]
}

test "a building that no tanker can reach is told why, and holds no water back" {
  var state = town(allowance: 6_000)
  lane = Lane { pincode: 600_004, name: "Kutchery Lane" }
  state.narrow_lanes.put(lane.key(), NarrowLane { lane, width_cm: 200 })
  for id in ["a", "b"] { add_waiting(edit state, id, 0) }
  expect state.buildings.update("a", building => { building.lane = lane })
  book_at(edit state, dawn)
  expect booked(state) == ["b=6000"] and cuts_of(state, "a") == ["6000 lane_too_narrow"]

  expect state.tankers.update("tanker", tanker => { tanker.in_service = false })
  book_at(edit state, dawn)
  expect booked(state).is_empty() and cuts_of(state, "b") == ["6000 no_tanker"]
}

test "a trip that was never sent lapses when the next day is booked" {
  var state = town()
  add_waiting(edit state, "a", 0)
  book_at(edit state, dawn)
  book_at(edit state, dawn + 24h)
  expect booked(state).is_empty() and cuts_of(state, "a") == ["6000 not_sent"]
}
