// Books random towns that have several filling points, and judges the stored trips and cuts by the
// rules for sharing. It works out reach and supply by itself, and not by the code that books.
import random { Rng }
import server/saved_state
import ./address { Lane, Location }
import ./cuts { Shortage }
import ./queue
import ./revisions
import ./samples { book_at, dawn, monday }
import ./state { Building, FillingPoint, NarrowLane, State, Tanker }
import ./tank { Days, Tank }

// Somewhere in 13 km by 4 km, so that most buildings can reach some of the points.
fn any_location(edit rng: Rng) -> Location {
  Location { latitude: 13.0 + rng.float() * 0.12, longitude: 80.25 + rng.float() * 0.04 }
}

fn lane(number: Int) -> Lane { Lane { pincode: 600_004, name: "Lane {number}" } }

// A point has a number from `fleets` of each width of tanker. The levels are reported at `now`.
fn any_town(edit rng: Rng, fleets: [Int], now: Moment) -> State {
  var state = State {}
  state.narrow_lanes.put(lane(0).key(), NarrowLane { lane: lane(0), width_cm: 200 })
  (points, buildings) = (1 + rng.below(5), 1 + rng.below(24))
  for point in 0..points {
    id = "{point}"
    state.filling_points.insert(id, FillingPoint { name: id, location: any_location(edit rng) })
    liters = if rng.below(8) == 0 {
      [1, 499, 500, rng.below(1_000)][rng.below(4)]
    } else {
      rng.below(4) * rng.below(6_000 * buildings / points)
    }

    state.allowances.put((monday, id), liters)
    for (width_cm, capacity_liters) in [(240, 12_000), (190, 4_000)] {
      for number in 0..fleets[rng.below(fleets.size)] {
        plate = "{point} {width_cm} {number}"
        state.tankers.insert(plate, Tanker { plate, capacity_liters, width_cm, filling_point: id })
      }
    }
  }

  // Buildings that are alike tie, which leaves the most to rounding.
  are_alike = rng.below(4) == 0
  for at in 0..buildings {
    size = 1_000 + rng.below(19_000)
    tank = if are_alike {
      Tank { size: 9_000, residents: 20, level: 0, as_of: now }
    } else {
      Tank { size, residents: 1 + rng.below(100), level: rng.below(size * 8 / 10), as_of: now }
    }

    state.buildings.insert("{at}", Building {
      ..samples.building("ann", "{at}"),
      lane: lane(rng.below(3)),
      location: any_location(edit rng),
      tank,
    })

    queue.ask(edit state, "{at}", now)
  }

  state
}

fn meters(state: State, point: Str, building: Building) -> Int {
  state.filling_point(point).location
    .position()
    .squared_meters_to(building.location.position())
    .isqrt()
}

fn tankers_that_fit(state: State, point: Str, building: Building) -> List<Text> {
  widest = state.lane_width(building.lane) else 10_000
  state.tankers_in_service(point)
    .filter(((_, tanker)) => tanker.width_cm <= widest)
    .map(((id, _)) => id)
}

// Nearest first.
fn reach(state: State, building: Building) -> List<Text> {
  able = state.filling_points.all().keys().filter(point => {
    state.allowance(monday, point) >= 500
      and not tankers_that_fit(state, point, building).is_empty()
  })

  nearest = able.map(point => meters(state, point, building)).min() else return []
  able
    .filter(point => meters(state, point, building) <= nearest + 5_000)
    .sorted_by(point => meters(state, point, building))
}

// How a building's day has turned out. `liters` has what it's booked from each point.
data Served { id: Text, tank: Tank, reach: List<Text>, liters: Map<Text, Int> }

fn served(state: State) -> List<Served> {
  state.buildings.all().to_list().map(((id, building)) => {
    var liters = Map<Text, Int>()
    for visit in state.visits_on(monday, id) {
      liters.get_or_insert(state.trip(visit.trip).filling_point, 0) += visit.stop.liters
    }

    Served { id, tank: building.tank, reach: reach(state, building), liters }
  })
}

fn Served.from(self, point: Str) -> Int { @liters.get(point) else 0 }
fn Served.supply(self) -> Int { @tank.level + @liters.values().sum() }
fn Served.is_cut(self) -> Bool { @supply() < @tank.size }
fn Served.days(self, liters: Int) -> Days { Days.units(liters * 100 / (@tank.residents * 135)) }

// Whether it would still end with more days than `other` if that had one more liter.
fn Served.passes(self, other: Served) -> Bool {
  @supply() * other.tank.residents >= (other.supply() + 1) * @tank.residents
}

// Rounding may leave a liter for each building that's cut.
fn has_water(state: State, all: [Served], point: Str) -> Bool {
  unbooked = state.allowance(monday, point) - all.sum(each => each.from(point))
  unbooked > all.count(each => each.is_cut() and each.reach.has(point))
}

fn favors_another(all: [Served], point: Str, cut: Served) -> Bool {
  all.any(other => other.from(point) > 0 and other.passes(cut))
}

fn expect_true_figures(state: State, all: [Served], building: Served, shortage: Shortage) {
  point = shortage.filling_point
  expect shortage.water == state.allowance(monday, point)
  expect shortage.before == building.days(building.tank.level)
  expect shortage.after == building.days(building.supply())
  expect shortage.elsewhere == building.liters.values().sum() - building.from(point)
  most = all.filter(each => each.from(point) > 0).map(each => each.days(each.supply())).max()
  expect shortage.limit == (most else 0)
}

fn expect_stored_rules(before: State, after: State, now: Moment) {
  var tx = saved_state.fake_tx("dev", now, role: 1)
  saved_state.run_rules(before, after, edit tx)
  expect tx.broken_rule.map(rule => "{rule.text()}") == none
}

fn booked_town(edit rng: Rng, fleets: [Int], now: Moment) -> State {
  before = any_town(edit rng, fleets, now)
  var state = copy before
  book_at(edit state, now)
  expect state.last_booking.has_settled
  expect_stored_rules(before, state, now)
  for trip in state.trips.all().values() {
    expect state.allowance(monday, trip.filling_point) >= 500
  }

  state
}

const ample_fleets = [0, 25, 25, 25]

test "nobody is cut while a point in reach has water left, or takes another further" (seed: u64) {
  var rng = random.new(seed)
  state = booked_town(edit rng, ample_fleets, dawn)
  all = served(state)
  for building in all {
    expect building.liters.all((point, _) => building.reach.has(point))
    if building.reach.first() is some(nearest) and has_water(state, all, nearest) {
      expect building.liters.keys() == [nearest]
    }

    if not building.is_cut() { continue }
    for point in building.reach {
      expect not favors_another(all, point, building) and not has_water(state, all, point)
    }

    if building.reach.is_empty() { continue }
    [cut] = state.allotment(monday, building.id).cuts else panic("it should have one cut")
    :rationed(shortage) = cut.reason else panic("there are tankers to spare")
    expect building.reach.has(shortage.filling_point)
    expect_true_figures(state, all, building, shortage)
  }
}

// Whether a tanker that fits could fill up and be at the building by 20:00, after its other trips.
fn has_time(state: State, point: Str, id: Str, now: Moment) -> Bool {
  building = state.building(id)
  journey = 20m + meters(state, point, building).ceil_div(250) * 1m
  tankers_that_fit(state, point, building).any(tanker => {
    trips = state.trips.all_with_key(it => it.unsent, tanker).values()
    busy = trips.sum(trip => (trip.returns - trip.starts).seconds()) * 1s
    now + busy + journey <= dawn + 14h
  })
}

test "nobody is cut while a point in reach has a tanker, and water that's due to them" (seed: u64) {
  var rng = random.new(seed)
  now = dawn + 8h + rng.below(360) * 1m
  state = booked_town(edit rng, [0, 1, 1, 2, 6], now)
  all = served(state)
  for building in all {
    expect building.liters.all((point, _) => building.reach.has(point))

    // Time for one last trip isn't enough, since it may be wanted for another building.
    if building.reach.first() is some(nearest)
        and has_water(state, all, nearest)
        and has_time(state, nearest, building.id, now + 3h) {
      expect building.liters.keys() == [nearest]
    }

    if not building.is_cut() or building.reach.is_empty() { continue }

    due = building.reach.filter(point => {
      has_water(state, all, point) or favors_another(all, point, building)
    })

    expect due.all(point => not has_time(state, point, building.id, now))
    [cut] = state.allotment(monday, building.id).cuts else panic("it should have one cut")
    expect cut.reason.code() == if due.is_empty() { "rationed" } else { "no_tanker" }
    match cut.reason {
      :rationed(shortage) => {
        expect not shortage.is_trickle
        expect_true_figures(state, all, building, shortage)
      }
      :no_tanker_at(point) => expect due.has(point)
        and building.reach.any(each => has_time(state, each, building.id, now))
      else => expect building.reach.all(each => not has_time(state, each, building.id, now))
    }
  }
}

test "a fall cuts the best-supplied, counting all of their water, at that point alone" (seed: u64) {
  var rng = random.new(seed)
  booked = booked_town(edit rng, ample_fleets, dawn)
  (before, point) = (served(booked), "0")
  water = rng.below(before.sum(each => each.from(point)) + 1)
  var state = copy booked
  revisions.set_allowance(edit state, monday, point, water, dawn)
  expect_stored_rules(booked, state, dawn)

  after = served(state)
  expect water - after.sum(each => each.from(point)) <= before.count(each => each.from(point) > 0)
  for at, building in after {
    expect before[at].liters.all(
      (other, liters) => other == point or building.from(other) == liters
    )
    if building.from(point) == before[at].from(point) { continue }

    expect not favors_another(after, point, building)
    cut = state.allotment(monday, building.id).cuts.last() else panic("it was cut")
    :rationed(shortage) = cut.reason else panic("it was rationed")
    expect shortage.filling_point == point and not shortage.is_trickle
    expect_true_figures(state, after, building, shortage)
  }
}
