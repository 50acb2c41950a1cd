// These break each rule on purpose, as only a bug could.
import ./cuts { Cut }
import ./cutting { record_cut }
import ./dispatch { DeliveryNote }
import ./samples { add_waiting, book_at, broken_rule, dawn, monday, town }
import ./state { NarrowLane }

// Starts from two dry neighbors, whose 12,000 liters are on two trips of one tanker.
fn broken_by(make_edit: fn(edit State)) -> Text? {
  var before = town()
  for id in ["a", "b"] { add_waiting(edit before, id, 0) }
  book_at(edit before, dawn)
  var after = copy before
  make_edit(edit after)
  broken_rule(before, after)
}

fn edit_second_trip(edit state: State, change: fn(edit Trip)) {
  expect state.trips.update(state.trips.all_by(it => it.start).keys()[1], change)
}

test "a trip fits its tanker" {
  expect broken_by(state => {
    _ = state.tankers.update("tanker", tanker => { tanker.capacity_liters = 8_999 })
  }) == "a trip fits its tanker"
}

test "a tanker has one trip at a time" {
  expect broken_by(state => edit_second_trip(edit state, trip => { trip.starts -= 1m }))
    == "a tanker has one trip at a time"
}

test "deliveries fit the tank, over all of its trips" {
  rule = "deliveries fit the tank"
  expect broken_by(state => edit_second_trip(edit state, trip => { trip.stops[0].liters += 1 }))
    == rule
  expect broken_by(state => {
    _ = state.buildings.update("b", row => { row.tank.size = 5_999 })
  }) == rule

  expect broken_by(state => state.buildings.remove("a")) == rule
}

test "a tanker fits the lane" {
  expect broken_by(state => {
    lane = state.building("a").lane
    state.narrow_lanes.put(lane.key(), NarrowLane { lane, width_cm: 239 })
  }) == "a tanker fits the lane"
}

test "bookings fit the allowance" {
  expect broken_by(state => state.allowances.put((monday, "point"), 12_000)) is none
  expect broken_by(state => state.allowances.put((monday, "point"), 11_999))
    == "bookings fit the allowance"
}

test "every cut is explained" {
  expect broken_by(state => edit_second_trip(edit state, trip => { trip.stops[0].liters -= 1 }))
    == "every cut is explained"
}

fn broken_by_cut_to(liters: Int) -> Text? {
  broken_by(state => {
    state.smallest_delivery = 1_000
    edit_second_trip(edit state, trip => { trip.stops[0].liters = liters })
    record_cut(edit state, monday, "b", Cut {
      at: dawn,
      liters: 3_000 - liters,
      reason: :less_room,
    })
  })
}

test "no stop is booked or cut too small" {
  expect broken_by_cut_to(1_000) is none
  expect broken_by_cut_to(999) == "no stop is booked or cut too small"
}

test "recorded water stays drawn" {
  var before = town()
  add_waiting(edit before, "a", 0)
  book_at(edit before, dawn)
  id = before.trips.all().keys()[0]
  dispatch.send(edit before, id, dawn)
  dispatch.deliver(edit before, id, DeliveryNote { building: "a", liters: 6_000 }, dawn)

  var after = copy before
  expect after.trips.update(id, trip => { trip.departure = none })
  expect broken_rule(before, after) == "recorded water stays drawn"
}
