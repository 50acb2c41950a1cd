// Bookings and cuts with a setting of 1,000 liters.
import time { Date }
import ./address { Latitude, Location }
import ./dispatch
import ./queue
import ./revisions
import ./samples { book_at, booked, cuts_of, dawn, monday }
import ./state { Building, FillingPoint, State, Tanker }
import ./tank { Liters, Residents, TankSize }

const noon = dawn + 6h

fn add_point(edit state: State, id: Str, latitude: Latitude, liters: Int) {
  location = Location { latitude, longitude: 80.25 }
  state.filling_points.insert(id, FillingPoint { name: id, location })
  state.allowances.insert((monday, id), liters)
  state.tankers.insert(id, Tanker {
    plate: id,
    capacity_liters: 9_000,
    width_cm: 240,
    filling_point: id,
  })
}

// The point A has these liters, and one tanker.
fn town(liters: Int = 50_000) -> State {
  var state = State { smallest_delivery: 1_000 }
  add_point(edit state, "A", 13.05, liters)
  state
}

fn ask(
  edit state: State,
  id: Str,
  size: TankSize = 6_000,
  level: Liters = 0,
  residents: Residents = 20,
  now: Moment = noon,
) {
  state.buildings.insert(id, Building {
    ..samples.building("ann", id),
    location: Location { latitude: 13.04, longitude: 80.25 },
    tank: Tank { size, residents, level, as_of: now },
  })

  queue.ask(edit state, id, now)
}

fn explanation(state: State, id: Str, day: Date = monday) -> Text {
  cut = state.allotment(day, id).cuts.last() else panic("it wasn't cut")
  cut.reason.explanation()
}

// A building is booked 2,000 liters, and at once reports this level.
fn after_report(level: Liters, is_sent: Bool = false) -> State {
  var state = town()
  ask(edit state, "x", level: 4_000)
  book_at(edit state, noon)
  expect booked(state) == ["x=2000"]
  if is_sent { dispatch.send(edit state, state.trips.all().keys()[0], noon) }
  revisions.report_tank(edit state, "x", Tank { ..state.building("x").tank, level }, noon)
  state
}

// Its residents use 46 liters before the tanker is due.
test "a report that leaves a stop too small drops it, and the request stays open" {
  state = after_report(5_300)
  expect booked(state).is_empty() and state.requests.has("x")
  expect cuts_of(state, "x") == ["1254 less_room", "746 too_small"]
  expect explanation(state, "x")
    == "That's too little for a stop. This building's smallest delivery is 1,000 liters."
  expect booked(after_report(5_046)) == ["x=1000"] and booked(after_report(5_047)).is_empty()
}

test "a stop that has been sent stays, however small" {
  state = after_report(5_300, is_sent: true)
  expect booked(state) == ["x=746"] and cuts_of(state, "x") == ["1254 less_room"]
}

test "a stop of half a tanker isn't too small" {
  var state = town()
  expect state.tankers.update("A", tanker => { tanker.capacity_liters = 1_491 })
  ask(edit state, "x", level: 4_600)
  book_at(edit state, noon)
  revisions.report_tank(edit state, "x", Tank { ..state.building("x").tank, level: 5_300 }, noon)
  expect booked(state) == ["x=746"]
  revisions.report_tank(edit state, "x", Tank { ..state.building("x").tank, level: 5_301 }, noon)
  expect booked(state).is_empty()
}

test "a fall that leaves a second stop too small drops it" {
  var state = town()
  ask(edit state, "x", size: 12_000)
  book_at(edit state, noon)
  revisions.set_allowance(edit state, monday, "A", 9_500, noon)
  expect booked(state) == ["x=9000"] and cuts_of(state, "x") == ["2500 rationed", "500 too_small"]
}
