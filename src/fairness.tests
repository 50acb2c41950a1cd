// These share water wrongly on purpose, as only a bug could, while keeping every other rule.
import ./cuts { Cut }
import ./cutting { record_cut }
import ./samples { add_waiting, book_at, booked, broken_rule, dawn, monday, town }
import ./state { LastBooking }
import ./withdrawals

// Takes liters off a building's first stop, and explains them.
fn take_from(edit state: State, id: Str, liters: Int) {
  visit = state.awaited_visits(id)[0]
  expect state.trips.update(visit.trip, trip => { trip.stop_at(id).liters -= liters })
  record_cut(edit state, monday, id, Cut { at: dawn, liters, reason: :no_tanker })
}

// The allowance falls to `water`, and this is what's taken from a dry building and a wetter one.
fn broken_by_fall(water: Int, from_dry: Int, from_wetter: Int, setting: Int = 0) -> Text? {
  var before = State { ..town(), smallest_delivery: setting }
  for (id, level) in [("dry", 0), ("wetter", 3_000)] { add_waiting(edit before, id, level) }
  book_at(edit before, dawn)
  expect booked(before) == ["dry=6000 wetter=3000"]

  var after = copy before
  after.allowances.put((monday, "point"), water)
  take_from(edit after, "dry", from_dry)
  take_from(edit after, "wetter", from_wetter)
  broken_rule(before, after)
}

const fall_rule = "a fall cuts the best-supplied first, and no more than it must"

test "a fall has to cut the best-supplied first" {
  expect broken_by_fall(7_000, 1_000, 1_000) is none
  expect broken_by_fall(7_000, 1_001, 999) == fall_rule
  expect broken_by_fall(7_000, 999, 1_001) == fall_rule
  expect broken_by_fall(7_000, 2_000, 0) == fall_rule
}

test "a fall may cut no more than it must" {
  expect broken_by_fall(7_001, 1_000, 1_000) is none
  expect broken_by_fall(7_002, 1_000, 1_000) == fall_rule
  expect broken_by_fall(9_000, 0, 0) is none
  expect broken_by_fall(9_000, 1, 1) == fall_rule
}

test "with a setting, a fall may be uneven by twice that in each share, and no more" {
  expect broken_by_fall(7_000, 1_200, 800, setting: 100) is none
  expect broken_by_fall(7_000, 1_201, 799, setting: 100) == fall_rule
  expect broken_by_fall(7_301, 1_000, 1_000, setting: 100) is none
  expect broken_by_fall(7_302, 1_000, 1_000, setting: 100) == fall_rule
  expect broken_by_fall(9_000, 1, 1, setting: 100) == fall_rule
}

// A dry building and a wetter one are booked from `water`, and then `spoil` changes the booking.
fn broken_by_booking(
  water: Int,
  spoil: fn(edit State),
  now: Moment = dawn,
  setting: Int = 0,
) -> Text? {
  var before = State { ..town(allowance: water), smallest_delivery: setting }
  for (id, level) in [("dry", 0), ("wetter", 3_000)] { add_waiting(edit before, id, level) }
  var after = copy before
  book_at(edit after, now)
  spoil(edit after)
  broken_rule(before, after, now)
}

fn move_to_wetter(edit state: State, liters: Int) {
  take_from(edit state, "dry", liters)
  visit = state.awaited_visits("wetter")[0]
  expect state.trips.update(visit.trip, trip => { trip.stop_at("wetter").liters += liters })
  expect state.allotments.update((monday, "wetter"), row => { row.cuts[0].liters -= liters })
}

test "a booking has to cut the best-supplied first" {
  expect broken_by_booking(7_000, _ => {}) is none
  expect broken_by_booking(7_000, state => move_to_wetter(edit state, 1))
    == "a booking cuts the best-supplied first"
}

const waste_rule = "a booking cuts nobody whom it could serve"

test "a booking may keep back only a liter for each building that it cuts" {
  expect broken_by_booking(
    9_002,
    state => for id in ["dry", "wetter"] { take_from(edit state, id, 1) },
  ) == waste_rule
  expect broken_by_booking(
    9_000,
    state => for id in ["dry", "wetter"] { take_from(edit state, id, 1) },
  ) is none
}

test "with a setting, a booking may be uneven by twice that in each share, and no more" {
  expect broken_by_booking(7_000, state => move_to_wetter(edit state, 200), setting: 100) is none
  expect broken_by_booking(7_000, state => move_to_wetter(edit state, 201), setting: 100)
    == "a booking cuts the best-supplied first"
}

test "with a setting, a booking may overlook a cut or a point's last liters, if they're under it" {
  water = each(7_000, 50_000)
  expect broken_by_booking(water, state => take_from(edit state, "dry", 99), setting: 100) is none
  expect broken_by_booking(water, state => take_from(edit state, "dry", 100), setting: 100)
    == waste_rule
}

test "a booking that serves nobody is refused" {
  expect broken_by_booking(7_000, state => {
    for id in ["dry", "wetter"] { withdrawals.abandon(edit state, id, dawn) }
  }) == waste_rule
}

test "water may be left, or go further for another, once no tanker has time" {
  expect broken_by_booking(7_000, state => take_from(edit state, "dry", 500), now: dawn + 13h)
    is none
  expect broken_by_booking(7_000, state => take_from(edit state, "dry", 500), now: dawn + 12h)
    is not none
}

test "a booking whose planning was cut short may be uneven, but may not waste water" {
  expect broken_by_booking(7_000, state => {
    state.last_booking.has_settled = false
    move_to_wetter(edit state, 1)
  }) is none

  expect broken_by_booking(7_000, state => {
    state.last_booking.has_settled = false
    take_from(edit state, "dry", 3)
  }) == waste_rule
}

test "only a booking adds trips" {
  expect broken_by_booking(7_000, state => { state.last_booking = LastBooking {} })
    == "only a booking adds trips"
}
