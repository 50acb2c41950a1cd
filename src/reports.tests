import ./dispatch
import ./samples { book_at, booked, booked_town, cuts_of, dawn, report }
import ./state { State }
import ./towns { add_point, ask, noon }

test "a fuller tank loses its latest stop first, and an emptier one loses nothing" {
  var state = booked_town()
  expect state.buildings.update("b", building => { building.tank.level = 0 })
  fit_to_room(edit state, "b", dawn)
  expect cuts_of(state, "b").is_empty()

  // By the first arrival, its residents will have used another 65 liters.
  expect state.buildings.update("b", building => { building.tank.level = 5_000 })
  fit_to_room(edit state, "b", dawn)
  expect booked(state) == ["a=6000 b=1065", "c=600"]
  expect cuts_of(state, "b") == ["2235 less_room"]
}

// An empty tank of 18,000 liters is booked two loads at noon. Returns their trips too.
fn two_loads(tankers: Int) -> (State, List<Text>) {
  var state = State {}
  add_point(edit state, "A", 13.05, 50_000, tankers)
  ask(edit state, "x", size: 18_000)
  book_at(edit state, noon)
  trips = state.awaited_visits("x").map(visit => visit.trip)
  (state, trips)
}

// Each stop's liters, and the minutes from noon to its period.
fn stops(state: State, is_sent: Bool) -> List<(Int, Int)> {
  state.awaited_visits("x")
    .filter(visit => visit.is_sent == is_sent)
    .map(visit => (Int(visit.stop.liters), (visit.stop.arrives - noon).seconds() / 60))
}

test "a report cuts the unsent load before the one that's on the road, whichever that is" {
  var (state, trips) = two_loads(tankers: 2)
  dispatch.send(edit state, trips[each(0, 1)], noon)
  report(edit state, "x", 9_100, noon)
  expect stops(state, is_sent: true) == [(8_946, 25)] and state.trips.size() == 1
  expect cuts_of(state, "x") == ["9054 less_room"]
}

test "after a report, an unsent load keeps what fits beside a sent one" {
  var (state, trips) = two_loads(tankers: 2)
  dispatch.send(edit state, trips[each(0, 1)], noon)
  report(edit state, "x", 4_000, noon)
  expect stops(state, is_sent: true) == [(9_000, 25)]
  expect stops(state, is_sent: false) == [(5_046, 25)]
}

// The first trip is sent and taken back, and the second is sent at 12:45.
fn second_sent() -> State {
  var (state, trips) = two_loads(tankers: 1)
  expect stops(state, is_sent: false) == [(9_000, 25), (9_000, 70)]
  dispatch.send(edit state, trips[0], noon)
  dispatch.take_back(edit state, trips[0], noon)
  dispatch.send(edit state, trips[1], noon + 45m)
  state
}

test "a report cuts an unsent load first, even if its period is earlier" {
  var state = second_sent()
  report(edit state, "x", 9_100, noon + 45m)
  expect stops(state, is_sent: true) == [(8_946, 70)] and state.trips.size() == 1
}

test "an earlier unsent load leaves room for a later sent one" {
  var state = second_sent()
  report(edit state, "x", 4_000, noon + 45m)
  expect stops(state, is_sent: true) == [(9_000, 70)]
  expect stops(state, is_sent: false) == [(5_046, 25)]
}
