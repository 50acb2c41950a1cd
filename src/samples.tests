// Rows that the tests of the stored data share.
import time { Date }
import server/saved_state
import ./address { Lane, Location }
import ./booking
import ./queue
import ./reports
import ./state { Building, FillingPoint, State, Tanker }
import ./tank { Liters, Tank }

pub const monday = Date { year: 2027, month: 3, day: 1 }

// 06:00 in Chennai on 2027-03-01.
pub const dawn = Moment.from_seconds(1_803_861_000)
pub const mylapore = Location { latitude: 13.034, longitude: 80.27 }

const dispatcher = "dev"

pub fn building(caretaker: Str, door: Str, level: Liters = 0) -> Building {
  Building {
    caretaker,
    name: "Flats",
    door,
    lane: Lane { pincode: 600_004, name: "Mada Street" },
    location: mylapore,
    tank: Tank { size: 6_000, residents: 20, level, as_of: dawn },
    reported_at: dawn,
  }
}

// One filling point, with one tanker of 9,000 liters.
pub fn town(allowance: Int = 100_000) -> State {
  var state = State {}
  state.filling_points.insert("point", FillingPoint { name: "Royapettah", location: mylapore })
  state.allowances.insert((monday, "point"), allowance)
  state.tankers.insert("tanker", Tanker {
    plate: "TN 1",
    capacity_liters: 9_000,
    width_cm: 240,
    filling_point: "point",
  })

  state
}

// Adds one of Ann's buildings, with an open request.
pub fn add_waiting(edit state: State, id: Str, level: Liters) {
  state.buildings.insert(id, building("ann", id, level))
  queue.ask(edit state, id, dawn)
}

pub fn book_at(edit state: State, now: Moment) {
  var tx = saved_state.fake_tx(dispatcher, now, role: 1)
  booking.book(edit state, edit tx)
}

// The building reports this level, and the size and residents that it had.
pub fn report(edit state: State, id: Str, level: Liters, now: Moment) {
  reports.report_tank(edit state, id, Tank { ..state.building(id).tank, level, as_of: now }, now)
}

// Returns the stored rule that a change breaks. It's a dispatcher's, unless it's given another
// `user_id`.
pub fn broken_rule(
  before: State,
  after: State,
  now: Moment = dawn,
  user_id: Str = dispatcher,
) -> Text? {
  var tx = saved_state.fake_tx(user_id, now, role: if user_id == dispatcher { 1 } else { 0 })
  saved_state.run_rules(before, after, edit tx)
  tx.broken_rule.map(rule => "{rule.text()}")
}

// Each trip's stops, in the order that the trips start.
pub fn booked(state: State) -> List<Text> {
  trips = state.trips.all().values().sorted_by(trip => trip.starts)
  trips.map(trip => trip.stops.map(stop => "{stop.building}={stop.liters}").join(" "))
}

pub fn cuts_of(state: State, id: Str) -> List<Text> {
  state.allotment(monday, id).cuts.map(cut => "{cut.liters} {cut.reason.code()}")
}

pub fn explanations_of(state: State, id: Str, day: Date = monday) -> List<Text> {
  state.allotment(day, id).cuts.map(cut => cut.reason.explanation())
}

// The buildings a, b and c have no, one and two days of supply.
pub fn booked_town() -> State {
  var state = town()
  for (id, level) in [("a", 0), ("b", 2_700), ("c", 5_400)] { add_waiting(edit state, id, level) }
  book_at(edit state, dawn)
  expect booked(state) == ["a=6000 b=3000", "c=600 b=300"]
  state
}
