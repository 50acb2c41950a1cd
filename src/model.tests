// What the tests of random towns judge a day's stored trips and cuts by. It works out reach, supply
// and time by itself, and not by the code that books.
import ./cuts { Shortage }
import ./samples { cuts_of, dawn, monday }
import ./state { Building, State }
import ./tank { Days, Tank }
import ./trip { Trip }

pub fn meters(state: State, point: Str, building: Building) -> Int {
  state.filling_point(point).location
    .position()
    .squared_meters_to(building.location.position())
    .isqrt()
}

pub fn tankers_that_fit(state: State, point: Str, building: Building) -> List<Text> {
  widest = state.lane_width(building.lane) else 10_000
  state.tankers_in_service(point)
    .filter(((_, tanker)) => tanker.width_cm <= widest)
    .map(((id, _)) => id)
}

// Nearest first.
pub fn reach(state: State, building: Building) -> List<Text> {
  able = state.filling_points.all().keys().filter(point => {
    state.allowance(monday, point) >= max(500, state.smallest_delivery)
      and not tankers_that_fit(state, point, building).is_empty()
  })

  nearest = able.map(point => meters(state, point, building)).min() else return []
  able
    .filter(point => meters(state, point, building) <= nearest + 5_000)
    .sorted_by(point => meters(state, point, building))
}

// How a building's day has turned out. `liters` has what it's booked from each point.
pub data Served { id: Text, tank: Tank, reach: List<Text>, liters: Map<Text, Int> }

pub fn served(state: State) -> List<Served> {
  state.buildings.all().to_list().map(((id, building)) => {
    var liters = Map<Text, Int>()
    for visit in state.visits_on(monday, id) {
      liters.get_or_insert(state.trip(visit.trip).filling_point, 0) += visit.stop.liters
    }

    Served { id, tank: building.tank, reach: reach(state, building), liters }
  })
}

pub fn Served.from(self, point: Str) -> Int { @liters.get(point) else 0 }
pub fn Served.supply(self) -> Int { @tank.level + @liters.values().sum() }
pub fn Served.is_cut(self) -> Bool { @supply() < @tank.size }
fn Served.days(self, liters: Int) -> Days { Days.units(liters * 100 / (@tank.residents * 135)) }
pub fn Served.room(self) -> Int { @tank.size - @supply() }
pub fn Served.three_days(self) -> Int { @tank.residents * 135 * 3 }

pub fn Served.smallest(self, setting: Int) -> Int {
  [setting, 135 * @tank.residents, (@tank.size + 1) / 2].min() else 0
}

pub fn Served.plus(self, liters: Int) -> Served {
  var changed = copy self
  changed.liters[""] = liters
  changed
}

// Whether it would still end with more days than `other` if that had one more liter.
pub fn Served.passes(self, other: Served) -> Bool {
  @supply() * other.tank.residents >= (other.supply() + 1) * @tank.residents
}

// Rounding may leave a liter for each building that's cut, and had room for its smallest delivery.
pub fn has_water(state: State, all: [Served], point: Str) -> Bool {
  unbooked = state.allowance(monday, point) - all.sum(each => each.from(point))
  unbooked > all.count(
    each => each.is_cut()
      and each.reach.has(point)
      and each.tank.size - each.tank.level >= each.smallest(state.smallest_delivery)
  )
}

pub fn favors_another(all: [Served], point: Str, cut: Served) -> Bool {
  all.any(other => other.from(point) > 0 and other.passes(cut))
}

// Whether a tanker that fits could fill up and be at the building by 20:00, after its other trips.
pub fn has_time(state: State, point: Str, id: Str, now: Moment) -> Bool {
  building = state.building(id)
  journey = 20m + meters(state, point, building).ceil_div(250) * 1m
  tankers_that_fit(state, point, building).any(tanker => {
    trips = state.trips.all_with_key(it => it.unsent, tanker).values()
    busy = trips.sum(trip => (trip.returns - trip.starts).seconds()) * 1s
    now + busy + journey <= dawn + 14h
  })
}

// Whether the trip stops at the building, or could have gone on to it as a neighbor.
fn could_stop_at(state: State, trip: Trip, id: Str) -> Bool {
  (building, last) = (state.building(id), trip.stops[trip.stops.size - 1])
  position = building.location.position()
  from_first =
    state.building(trip.stops[0].building).location.position().squared_meters_to(position)
  from_last = state.building(last.building).location.position().squared_meters_to(position).isqrt()
  trip.stops.any(stop => stop.building == id)
    or (from_first <= 1_000 * 1_000
      and tankers_that_fit(state, trip.filling_point, building).has(trip.tanker)
      and last.arrives + 15m + from_last.ceil_div(250) * 1m <= dawn + 14h)
}

// A point is serving those whom it brings water, and those who have no nearer point in reach.
pub fn passes_over(state: State, trip: Trip, building: Served) -> Bool {
  (building.from(trip.filling_point) > 0 or building.reach.first() == trip.filling_point)
    and building.supply() < building.three_days()
    and cuts_of(state, building.id).any(cut => cut.ends_with("no_tanker"))
    and could_stop_at(state, trip, building.id)
}

pub fn expect_true_figures(state: State, all: [Served], building: Served, shortage: Shortage) {
  point = shortage.filling_point
  expect shortage.water == state.allowance(monday, point)
  expect shortage.before == building.days(building.tank.level)
  expect shortage.after == building.days(building.supply())
  expect shortage.elsewhere == building.liters.values().sum() - building.from(point)
  most = all.filter(each => each.from(point) > 0).map(each => each.days(each.supply())).max()
  expect shortage.limit == (most else 0)
}

pub fn expect_no_small_stop(state: State, all: [Served]) {
  for building in all {
    for visit in state.visits_on(monday, building.id) {
      expect visit.stop.liters >= building.smallest(state.smallest_delivery)
        or visit.stop.liters * 2 >= state.tanker(visit.tanker).capacity_liters
    }
  }
}
