// Draws towns that have several filling points. Tests name the seeds of towns that have gone wrong
// before, so drawing more numbers here, or in another order, would lose those towns.
import random { Rng }
import ./address { Lane, Location }
import ./queue
import ./samples { book_at, broken_rule, monday }
import ./state { Building, FillingPoint, NarrowLane, State, Tanker }
import ./tank { Tank }

pub const ample_fleets = [0, 25, 25, 25]

// Somewhere in 13 km by 4 km, times `scale`, so that most buildings can reach some of the points.
fn any_location(edit rng: Rng, scale: F64) -> Location {
  Location {
    latitude: 13.0 + rng.float() * 0.12 * scale,
    longitude: 80.25 + rng.float() * 0.04 * scale,
  }
}

fn lane(number: Int) -> Lane { Lane { pincode: 600_004, name: "Lane {number}" } }

// A point has a number from `fleets` of each width of tanker. The levels are reported at `now`.
pub fn any_town(edit rng: Rng, fleets: [Int], now: Moment, scale: F64 = 1.0) -> State {
  var state = State {}
  state.narrow_lanes.put(lane(0).key(), NarrowLane { lane: lane(0), width_cm: 200 })
  (points, buildings) = (1 + rng.below(5), 1 + rng.below(24))
  for point in 0..points {
    id = "{point}"
    state.filling_points.insert(id, FillingPoint {
      name: id,
      location: any_location(edit rng, scale),
    })

    liters = if rng.below(8) == 0 {
      [1, 499, 500, rng.below(1_000)][rng.below(4)]
    } else {
      rng.below(4) * rng.below(6_000 * buildings / points)
    }

    state.allowances.put((monday, id), liters)
    for (width_cm, capacity_liters) in [(240, 12_000), (190, 4_000)] {
      for number in 0..fleets[rng.below(fleets.size)] {
        plate = "{point} {width_cm} {number}"
        state.tankers.insert(plate, Tanker { plate, capacity_liters, width_cm, filling_point: id })
      }
    }
  }

  // Buildings that are alike tie, which leaves the most to rounding.
  are_alike = rng.below(4) == 0
  for at in 0..buildings {
    size = 1_000 + rng.below(19_000)
    tank = if are_alike {
      Tank { size: 9_000, residents: 20, level: 0, as_of: now }
    } else {
      residents = 1 + rng.below([10, 100, 100][rng.below(3)])
      Tank { size, residents, level: rng.below(size * 8 / 10) / (1 + 9 * rng.below(2)), as_of: now }
    }

    state.buildings.insert("{at}", Building {
      ..samples.building("ann", "{at}"),
      lane: lane(rng.below(3)),
      location: any_location(edit rng, scale),
      tank,
    })

    queue.ask(edit state, "{at}", now)
  }

  state
}

// Its buildings have waited for up to a week, and in some towns the tankers are very small.
pub fn town_with_setting(edit rng: Rng, fleets: [Int], now: Moment) -> State {
  var state = any_town(edit rng, fleets, now, [0.1, 0.3, 1.0][rng.below(3)])
  state.smallest_delivery = [1, 1_000, 2_000, 1 + rng.below(2_000)][rng.below(4)]
  for id in state.requests.all().keys() {
    expect state.requests.update(id, request => { request.asked_at -= rng.below(8) * 24h })
  }

  (has_small_tankers, divisor) = (rng.below(4) == 0, [1, 1, 3, 8][rng.below(4)])
  for id in state.tankers.all().keys() {
    if has_small_tankers and rng.below(2) == 0 {
      expect state.tankers.update(id, tanker => { tanker.capacity_liters = 500 + rng.below(3_000) })
    }
  }

  for (key, liters) in state.allowances.all().to_list() {
    state.allowances.put(key, liters / divisor)
  }

  state
}

// Tankers are few, and some buildings have a large tank with many days in it.
pub fn town_short_of_tankers(edit rng: Rng, now: Moment, setting: Int) -> State {
  var state = any_town(edit rng, [0, 1, 1, 2], now, [0.3, 1.0, 2.0][rng.below(3)])
  state.smallest_delivery = setting
  for id in state.buildings.all().keys().filter(_ => rng.below(5) == 0) {
    tank = Tank { size: 100_000, residents: 20, level: 8_100 + rng.below(2) * 40_000, as_of: now }
    expect state.buildings.update(id, building => { building.tank = tank })
  }

  for (key, liters) in state.allowances.all().to_list() {
    state.allowances.put(key, liters * (1 + rng.below(3)))
  }

  state
}

// Books the town, which has to pass the stored rules and make no trip for a trickle.
pub fn after_booking(before: State, now: Moment, must_settle: Bool = true) -> State {
  var state = copy before
  book_at(edit state, now)
  expect state.last_booking.has_settled or not must_settle
  expect broken_rule(before, state, now) == none
  for trip in state.trips.all().values() {
    expect state.allowance(monday, trip.filling_point) >= 500
  }

  state
}
