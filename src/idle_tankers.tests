import ./falls
import ./samples { book_at, cuts_of, dawn, monday }
import ./state { Capacity, State, Width }
import ./towns { add_point, ask, noon, total }

fn ask_eight(edit state: State, name: Str, latitude: F64, now: Moment, lane_width: Width? = none) {
  for number in 0..8 {
    ask(edit state, "{name} {number}", 6_000, latitude: latitude, lane_width: lane_width, now: now)
  }
}

fn totals(state: State, name: Str) -> List<Int> {
  List.filled_by(8, number => total(state, "{name} {number}"))
}

const all_filled = List.filled(8, 6_000)

test "raising an allowance takes nothing from dry buildings for a stocked one" {
  var state = State {}
  add_point(edit state, "A", 13.05, 48_000, capacity: 6_000)
  add_point(edit state, "B", 12.92, 48_000, tankers: 3, capacity: 6_000)
  ask_eight(edit state, "between", 12.99, dawn)
  ask_eight(edit state, "north", 13.11, dawn)
  ask(edit state, "stocked", size: 108_000, level: 54_000, latitude: 12.91, now: dawn)
  book_at(edit state, dawn)
  expect totals(state, "between") == all_filled and totals(state, "north") == all_filled
  expect total(state, "stocked") == 0

  falls.set_allowance(edit state, monday, "A", 100_000, dawn)
  book_at(edit state, dawn)
  expect totals(state, "between") == all_filled and totals(state, "north") == all_filled
  expect total(state, "stocked") <= 6_000
}

// Just one of A's three tankers fits the narrow lane.
fn booked_lanes(is_narrow_first: Bool, now: Moment) -> State {
  var state = State {}
  add_point(edit state, "A", 13.05, 96_000, tankers: 3, width: 250, capacity: 6_000)
  expect state.tankers.update("A 0", tanker => { tanker.width_cm = 200 })
  for is_narrow in [is_narrow_first, not is_narrow_first] {
    if is_narrow {
      ask_eight(edit state, "narrow", 12.99, now, lane_width: 220)
    } else {
      ask_eight(edit state, "wide", 12.99, now)
    }
  }

  ask(edit state, "stocked", size: 100_000, level: 54_000, latitude: 12.99, now: now)
  book_at(edit state, now)
  state
}

test "wide tankers leave the narrow one to a narrow lane, whichever asks first" {
  state = booked_lanes(each(false, true), dawn)
  expect totals(state, "wide") == all_filled and totals(state, "narrow") == all_filled
  expect total(state, "stocked") == 0
}

test "if the narrow tanker is still too few, the first in the queue have it" {
  state = booked_lanes(each(false, true), noon)
  expect totals(state, "wide") == all_filled and total(state, "stocked") == 12_000
  expect totals(state, "narrow") == [6_000, 6_000, 6_000, 6_000, 6_000, 0, 0, 0]
  expect cuts_of(state, "narrow {each(5..8)}") == ["6000 no_tanker"]
}

// Each tanker has time for one trip, and "between" asks first. It's nearer to A, which is the only
// point in reach of "north".
fn last_trips(
  water_at_b: Int = 6_000,
  capacity_at_b: Capacity = 6_000,
  width_at_b: Width = 200,
) -> State {
  var state = State {}
  now = dawn + 13h + 5m
  add_point(edit state, "A", 13.05, 12_000, width: 200, capacity: 6_000)
  add_point(edit state, "B", 12.92, water_at_b, width: width_at_b, capacity: capacity_at_b)
  ask(edit state, "between", 6_000, latitude: 12.99, lane_width: 220, now: now)
  ask(edit state, "north", 6_000, latitude: 13.11, now: now)
  ask(edit state, "stocked", size: 108_000, level: 54_000, latitude: 12.91, now: now)
  book_at(edit state, now)
  state
}

test "a stocked building gives up its trip and its water, so that a load can move there" {
  state = last_trips()
  expect total(state, each("between", "north")) == 6_000 and total(state, "stocked") == 0
}

test "a load doesn't move to a tanker that's too wide for its lane" {
  state = last_trips(width_at_b: 250)
  expect total(state, "between") == 6_000 and total(state, "stocked") == 6_000
  expect cuts_of(state, "north") == ["6000 no_tanker"]
}

test "nor to one that's too small for it, or to a point that hasn't the water" {
  state = each(last_trips(capacity_at_b: 5_000), last_trips(water_at_b: 5_000))
  expect total(state, "between") == 6_000
  expect cuts_of(state, "north") == ["6000 no_tanker"]
}
