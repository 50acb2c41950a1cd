// Follows one building from its booking to its last delivery, as reports and records cross.
import ./calendar
import ./dispatch { DeliveryNote }
import ./falls
import ./reports
import ./samples { add_waiting, book_at, cuts_of, dawn, explanations_of, report, town }
import ./state { State, Tanker }
import ./tank { Liters, Tank, TankSize }
import ./trip

// The building "a" is dry, and booked at dawn on a tanker of 9,000 liters.
fn booked_tank(size: TankSize, allowance: Int = 100_000) -> State {
  var state = town(allowance)
  add_waiting(edit state, "a", 0)
  reports.report_tank(edit state, "a", Tank { ..state.building("a").tank, size }, dawn)
  book_at(edit state, dawn)
  state
}

// Returns the trip's id.
fn send_next(edit state: State, now: Moment) -> Text {
  next = state.awaited_visits("a").first_where(visit => not visit.is_sent) else panic("it's booked")
  dispatch.send(edit state, next.trip, now)
  next.trip
}

// It's recorded ten minutes after the water went in, unless `now` says otherwise.
fn record(edit state: State, trip: Str, liters: Liters, at: Moment, now: Moment? = none) {
  dispatch.deliver(edit state, trip, DeliveryNote { building: "a", liters, at }, now else at + 10m)
}

fn unsent_liters(state: State) -> Int {
  trip.total_liters(state.awaited_visits("a").filter(visit => not visit.is_sent))
}

test "a caretaker who reports the first of two loads is still owed the second" {
  var state = booked_tank(18_000)
  first = send_next(edit state, dawn)
  report(edit state, "a", 9_000, dawn + 30m)
  record(edit state, first, 9_000, dawn + 25m)

  // The report counted the first load twice, which left next to nothing of the second.
  liters = unsent_liters(state)
  record(edit state, send_next(edit state, dawn + 40m), liters, dawn + 1h)
  book_at(edit state, dawn + 2h)
  expect unsent_liters(state) > 9_000
}

test "a mistyped level that's put right doesn't cost a building its water" {
  var state = booked_tank(6_000)
  first = send_next(edit state, dawn)
  report(edit state, "a", 6_000, dawn + 1m)
  report(edit state, "a", 600, dawn + 2m)
  if each(true, false) { record(edit state, first, 35, dawn + 20m) }
  book_at(edit state, dawn + 30m)
  expect unsent_liters(state) > 5_000
}

// The building was rationed to 5,000 liters, which are still on the road when the next day is
// booked for the other 1,000. Returns that trip too.
fn booked_overnight() -> (State, Text) {
  var state = booked_tank(6_000, allowance: 5_000)
  evening = send_next(edit state, dawn + 13h + 50m)
  falls.set_allowance(edit state, calendar.current_day(dawn + 24h), "point", 9_000, dawn + 14h)
  book_at(edit state, dawn + 14h)
  expect unsent_liters(state) == 1_000
  (state, evening)
}

test "a load that fails after the next day has counted on it leaves the request open" {
  var (state, evening) = booked_overnight()
  record(edit state, evening, 0, dawn + 15h)
  record(edit state, send_next(edit state, dawn + 24h), 1_000, dawn + 25h)
  expect state.requests.has("a")
}

test "a request that's told to wait for a later booking is still there for it" {
  var state = booked_tank(9_500)
  first = send_next(edit state, dawn)
  book_at(edit state, dawn + 5m)
  expect cuts_of(state, "a") == ["500 nearly_full"]
  record(edit state, first, 9_000, dawn + 20m)
  expect state.requests.has("a")
}

test "an empty tank that waits is told of the water that was on its way" {
  var state = booked_tank(9_900)
  first = send_next(edit state, dawn)
  book_at(edit state, dawn)
  told = "At the booking, the tank had 0 of its 9,900 liters, with 9,000 then on their way. "
    + "Together that's over nine tenths of it, so the request waits for a later booking."
  expect cuts_of(state, "a") == ["900 nearly_full"] and explanations_of(state, "a") == [told]

  dispatch.take_back(edit state, first, dawn)
  expect explanations_of(state, "a") == [told]
  book_at(edit state, dawn)
  expect unsent_liters(state) == 9_900
}

test "a tank that's nearly full by itself is told so" {
  var state = booked_tank(9_900)
  report(edit state, "a", 9_000, dawn)
  book_at(edit state, dawn)
  expect explanations_of(state, "a")
    == ["The tank is over nine tenths full, so the request waits for a later booking."]
}

test "two loads leave the same estimate, whichever is recorded first" {
  var state = booked_tank(18_000)
  state.tankers.insert("second", Tanker { ..state.tanker("tanker"), plate: "TN 2" })
  book_at(edit state, dawn)
  var loads = [(send_next(edit state, dawn), dawn + 1h), (send_next(edit state, dawn), dawn + 9h)]
  if each(false, true) { loads.reverse() }
  for (id, at) in loads { record(edit state, id, 9_000, at, now: dawn + 10h) }

  // The residents have used 900 liters in the eight hours between them.
  expect state.building("a").tank.level_at(dawn + 9h) == 17_100
}

test "a trip that has lapsed takes no room from one that's on the road" {
  var state = booked_tank(18_000)
  dispatch.send(edit state, state.awaited_visits("a")[1].trip, dawn + 13h + 50m)
  report(edit state, "a", 5_000, dawn + 14h + 5m)
  expect state.awaited_visits("a").any(visit => visit.is_sent and visit.stop.liters == 9_000)
}

// The building is estimated to have 4,000 liters of 6,000, and the rest are sent at dawn.
fn topping_up() -> (State, Text) {
  var state = town()
  add_waiting(edit state, "a", 4_000)
  book_at(edit state, dawn)
  id = send_next(edit state, dawn)
  (state, id)
}

test "a request outlasts its delivery if the tank turned out to be emptier" {
  var (state, id) = topping_up()
  report(edit state, "a", 0, dawn + 5m)
  record(edit state, id, 2_000, dawn + 25m, now: dawn + 25m)
  expect state.requests.has("a")
  book_at(edit state, dawn + 25m)
  expect unsent_liters(state) == 4_000
}

test "a tank that turns out to be emptier is booked more while its water is on the way" {
  var (state, _) = topping_up()
  report(edit state, "a", 0, dawn + 5m)
  book_at(edit state, dawn + 10m)
  expect unsent_liters(state) == 4_000
}

test "a delivery that leaves the tank over nine tenths full closes the request" {
  var (state, id) = topping_up()
  if each(false, true) { report(edit state, "a", 3_500, dawn + 5m) }
  record(edit state, id, 2_000, dawn + 25m)
  expect not state.requests.has("a")
}

test "a report that includes the delivery can show that it wasn't enough" {
  var (state, id) = topping_up()
  report(edit state, "a", 4_500, dawn + 30m)
  record(edit state, id, 2_000, dawn + 25m)
  expect state.requests.has("a")
}

test "a booking that counts a reported load twice doesn't end the request" {
  var state = booked_tank(18_000)
  first = send_next(edit state, dawn)
  report(edit state, "a", 9_000, dawn + 30m)
  book_at(edit state, dawn + 30m)
  record(edit state, first, 9_000, dawn + 25m)
  expect state.requests.has("a")
}
