// Rule 15: no dry building lacks a tanker, if moving one load would free one for it.
import random
import ./falls
import ./model { Served, reach, served, tankers_that_fit }
import ./random_towns { after_booking, town_short_of_tankers }
import ./samples { book_at, cuts_of, dawn, monday }
import ./state { Capacity, State, Tanker, Width }
import ./towns { add_point, ask, noon, total }
import ./trip { Trip }

fn ask_eight(edit state: State, name: Str, latitude: F64, now: Moment, lane_width: Width? = none) {
  for number in 0..8 {
    ask(edit state, "{name} {number}", 6_000, latitude: latitude, lane_width: lane_width, now: now)
  }
}

fn totals(state: State, name: Str) -> List<Int> {
  List.filled_by(8, number => total(state, "{name} {number}"))
}

const all_filled = List.filled(8, 6_000)

test "raising an allowance takes nothing from dry buildings for a stocked one" {
  var state = State {}
  add_point(edit state, "A", 13.05, 48_000, capacity: 6_000)
  add_point(edit state, "B", 12.92, 48_000, tankers: 3, capacity: 6_000)
  ask_eight(edit state, "between", 12.99, dawn)
  ask_eight(edit state, "north", 13.11, dawn)
  ask(edit state, "stocked", size: 108_000, level: 54_000, latitude: 12.91, now: dawn)
  book_at(edit state, dawn)
  expect totals(state, "between") == all_filled and totals(state, "north") == all_filled
  expect total(state, "stocked") == 0

  falls.set_allowance(edit state, monday, "A", 100_000, dawn)
  book_at(edit state, dawn)
  expect totals(state, "between") == all_filled and totals(state, "north") == all_filled
  expect total(state, "stocked") <= 6_000
}

// Just one of A's three tankers fits the narrow lane.
fn booked_lanes(is_narrow_first: Bool, now: Moment) -> State {
  var state = State {}
  add_point(edit state, "A", 13.05, 96_000, tankers: 3, width: 250, capacity: 6_000)
  expect state.tankers.update("A 0", tanker => { tanker.width_cm = 200 })
  for is_narrow in [is_narrow_first, not is_narrow_first] {
    if is_narrow {
      ask_eight(edit state, "narrow", 12.99, now, lane_width: 220)
    } else {
      ask_eight(edit state, "wide", 12.99, now)
    }
  }

  ask(edit state, "stocked", size: 100_000, level: 54_000, latitude: 12.99, now: now)
  book_at(edit state, now)
  state
}

test "wide tankers leave the narrow one to a narrow lane, whichever asks first" {
  state = booked_lanes(each(false, true), dawn)
  expect totals(state, "wide") == all_filled and totals(state, "narrow") == all_filled
  expect total(state, "stocked") == 0
}

test "if one narrow tanker is too few for a narrow lane, the first in the queue have it" {
  state = booked_lanes(each(false, true), noon)
  expect totals(state, "wide") == all_filled and total(state, "stocked") == 12_000
  expect totals(state, "narrow") == [6_000, 6_000, 6_000, 6_000, 6_000, 0, 0, 0]
  expect cuts_of(state, "narrow {each(5..8)}") == ["6000 no_tanker"]
}

// Each tanker has time for one trip, and "between" asks first. It's nearer to A, which is the only
// point in reach of "north".
fn last_trips(
  water_at_b: Int = 6_000,
  capacity_at_b: Capacity = 6_000,
  width_at_b: Width = 200,
) -> State {
  var state = State {}
  now = dawn + 13h + 5m
  add_point(edit state, "A", 13.05, 12_000, width: 200, capacity: 6_000)
  add_point(edit state, "B", 12.92, water_at_b, width: width_at_b, capacity: capacity_at_b)
  ask(edit state, "between", 6_000, latitude: 12.99, lane_width: 220, now: now)
  ask(edit state, "north", 6_000, latitude: 13.11, now: now)
  ask(edit state, "stocked", size: 108_000, level: 54_000, latitude: 12.91, now: now)
  book_at(edit state, now)
  state
}

test "a stocked building gives up its trip and its water, so that a load can move there" {
  state = last_trips()
  expect total(state, each("between", "north")) == 6_000 and total(state, "stocked") == 0
}

test "a load doesn't move to a tanker that's too wide for its lane" {
  state = last_trips(width_at_b: 250)
  expect total(state, "between") == 6_000 and total(state, "stocked") == 6_000
  expect cuts_of(state, "north") == ["6000 no_tanker"]
}

test "a load doesn't move to a tanker that's too small, or to a point that hasn't the water" {
  state = each(last_trips(capacity_at_b: 5_000), last_trips(water_at_b: 5_000))
  expect total(state, "between") == 6_000
  expect cuts_of(state, "north") == ["6000 no_tanker"]
}

// Each of its stops is at a building that already had three days.
fn is_spare(state: State, trip: Trip) -> Bool {
  trip.stops.all(stop => {
    tank = state.building(stop.building).tank
    tank.level >= tank.residents * 135 * 3
  })
}

// Whether a tanker could fill up and get to these buildings by 20:00, after its other `trips`.
fn can_add(state: State, trips: [Trip], tanker: Str, ids: [Text], now: Moment) -> Bool {
  busy = trips.filter(trip => trip.tanker == tanker).sum(trip => (trip.returns - trip.starts).ms())
  var here = state.filling_point(state.tanker(tanker).filling_point).location.position()
  var arrives = now + Duration.from_ms(busy) + 20m + (ids.size - 1) * 15m
  for id in ids {
    there = state.building(id).location.position()
    arrives += here.squared_meters_to(there).isqrt().ceil_div(250) * 1m
    here = there
  }

  arrives <= dawn + 14h
}

fn water_beside(state: State, trips: [Trip], point: Str) -> Int {
  state.allowance(monday, point)
    - trips.filter(trip => trip.filling_point == point).sum(trip => trip.liters())
}

// The liters per resident at which its turn comes, after a wait of one day.
fn turn_of(building: Served, setting: Int) -> F64 {
  (F64(building.tank.level) + F64(building.smallest(setting)) / 1.5) / F64(building.tank.residents)
}

// What buildings that already had three days must get before a dry one's turn comes.
fn due_before(dry: Served, all: [Served], setting: Int) -> Int {
  line = turn_of(dry, setting)
  all
    .filter(each => each.tank.level >= each.three_days() and turn_of(each, setting) <= line)
    .sum(each => {
      max(each.smallest(setting), Int((line * F64(each.tank.residents)).ceil()) - each.tank.level)
    })
}

// Whether a point has the time and the water for a trip to the building, beside these `trips`.
// Rounding may leave it a liter for each building, and one whose turn is sooner may hold up its
// last liters under the setting.
fn has_trip_for(
  state: State,
  all: [Served],
  trips: [Trip],
  point: Str,
  dry: Served,
  now: Moment,
) -> Bool {
  dry.reach.has(point)
    and water_beside(state, trips, point) - due_before(dry, all, state.smallest_delivery)
      >= max(state.smallest_delivery, state.buildings.size() + 1)
    and tankers_that_fit(state, point, state.building(dry.id))
      .any(tanker => can_add(state, trips, tanker, [dry.id], now))
}

// Every way to give one of the trips to another tanker, with the point that it then leaves.
fn all_moves(state: State, all: [Served], trips: [Trip], now: Moment) -> List<(Text, List<Trip>)> {
  var moves = List<(Text, List<Trip>)>()
  for at, trip in trips {
    others = trips[..at] + trips[at + 1..]
    for (tanker, Tanker { filling_point, capacity_liters, .. }) in state.tankers.all().to_list() {
      fits = trip.stops.all(stop => {
        building = all.first_where(each => each.id == stop.building) else panic("it was served")
        building.reach.has(filling_point)
          and tankers_that_fit(state, filling_point, state.building(building.id)).has(tanker)
          and stop.liters
            >= min(building.smallest(state.smallest_delivery), (capacity_liters + 1) / 2)
      })

      if fits
          and tanker != trip.tanker
          and trip.liters() <= min(capacity_liters, water_beside(state, others, filling_point))
          and can_add(state, others, tanker, trip.stops.map(stop => stop.building), now) {
        // Nothing more can follow it, so that its time on the new tanker needn't be worked out.
        moved = Trip { ..trip, tanker, filling_point, returns: trip.starts + 24h }
        moves.push((trip.filling_point, others + [moved]))
      }
    }
  }

  moves
}

// Returns the dry buildings that have nothing for lack of a tanker, although one move would do.
fn left_without(state: State, now: Moment) -> List<Text> {
  (all, trips) =
    (served(state), state.trips.all().values().filter(each => not is_spare(state, each)))
  unmoved = state.filling_points.all().keys().map(point => (point, trips))
  plans = unmoved + all_moves(state, all, trips, now)
  all.filter_map(dry => {
    is_left = dry.liters.is_empty()
      and dry.supply() < dry.three_days()
      and cuts_of(state, dry.id).any(cut => cut.ends_with("no_tanker"))
      and plans.any(((point, plan)) => has_trip_for(state, all, plan, point, dry, now))
    if is_left { some(dry.id) } else { none }
  })
}

fn expect_no_move_left(seed: u64, setting: Int) {
  var rng = random.new(seed)
  now = dawn + 7h + rng.below(400) * 1m
  state = after_booking(town_short_of_tankers(edit rng, now, setting), now, must_settle: false)
  expect left_without(state, now).is_empty()
  for trip in state.trips.all().values() {
    expect trip.stops.all(stop => {
      stop.arrives <= dawn + 14h
        and reach(state, state.building(stop.building)).has(trip.filling_point)
    })
  }
}

test "no dry building lacks a tanker when moving one load would serve it" (seed: u64) {
  expect_no_move_left(seed, each(0, 1_000))
}

// Without moves, each of the first ones leaves a dry building out. In the last three, a stocked
// building's turn comes before a dry one's.
test "no move would serve a dry building in the towns that have gone wrong before" {
  expect_no_move_left(each(155, 256, 472, 532), 0)
  expect_no_move_left(each(64, 106, 174, 7_452, 9_894, 23_681), 1_000)
}
