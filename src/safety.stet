// The rules about bookings that every change has to pass. They work from the stored rows and share
// no arithmetic with the code that books, apart from a tank's estimate.
import time { Date }
import server/saved_state { Tx }
import server/store
import ./state { State }
import ./trip { Trip }
import ./valid { Tally, is_valid, tallied }

pub fn guard_bookings(before: State, after: State, edit tx: Tx) {
  kept = check(before, after)
  tx.guard_rule("a trip fits its tanker", kept.loads)
  tx.guard_rule("a tanker has one trip at a time", kept.times)
  tx.guard_rule("deliveries fit the tank", kept.room)
  tx.guard_rule("a tanker fits the lane", kept.lanes)
  tx.guard_rule("bookings fit the allowance", kept.water)
  tx.guard_rule("every cut is explained", kept.cuts)

  large_enough = after.trips.all_changes(before.trips, (_, was, now) => {
    now is not some(trip) or trip.is_sent() or stops_are_large_enough(after, trip, was)
  })

  tx.guard_rule("no stop is booked or cut too small", large_enough)

  stays_drawn = after.trips.all_changes(before.trips, (_, was, now) => {
    was is not some(trip)
      or trip.stops.all(stop => stop.delivered is none)
      or now?.departure == trip.departure
  })

  tx.guard_rule("recorded water stays drawn", stays_drawn)
}

// A stop that's as it `was` may have become too small, as when the setting rises. One that was cut
// too small on the road loses that mark if it's taken back, so it's checked then.
fn stops_are_large_enough(state: State, trip: Trip, was: Trip?) -> Bool {
  trip.stops.all(stop => {
    if stop.liters >= state.smallest_delivery or (was is some(whole) and whole.stops.has(stop)) {
      return true
    }

    tank = state.building(stop.building).tank
    stop.liters >= 135 * tank.residents
      or 2 * stop.liters >= min(tank.size, state.tanker(trip.tanker).capacity_liters)
  })
}

// Whether a change has kept each of the rules.
data Kept { loads: Bool, times: Bool, room: Bool, lanes: Bool, water: Bool, cuts: Bool }

fn check(before: State, after: State) -> Kept {
  // So no change that keeps the State valid is refused.
  claim if is_valid(after) {
    result == Kept { loads: true, times: true, room: true, lanes: true, water: true, cuts: true }
  }

  Touched { buildings, building_days, point_days, tankers } = touched_by_change(before, after)
  Kept {
    loads: tankers.all(id => loads_fit(after, id)),
    times: tankers.all(id => trips_are_apart(after, id)),
    room: buildings.all(id => deliveries_fit(after, id)),
    lanes: buildings.all(id => tankers_fit(after, id)),
    water: point_days.all(((day, id)) => water_suffices(after, day, id)),
    cuts: building_days.all(((day, id)) => cuts_add_up(after, day, id)),
  }
}

fn loads_fit(state: State, tanker: Str) -> Bool {
  claim if is_valid(state) { result }

  unsent = state.trips.all_with_key(it => it.unsent, tanker).values()
  on_road = state.trips.all_with_key(it => it.on_road, tanker).values()
  (unsent + on_road).all(trip => {
    load: Int = trip.departure?.liters else state.tanker(tanker).capacity_liters
    trip.stops.sum(stop => Int(stop.liters)) <= load
  })
}

fn trips_are_apart(state: State, tanker: Str) -> Bool {
  claim if is_valid(state) { result }

  rows = state.trips.all_with_key(it => it.unsent, tanker).to_list()
  trips = rows.sorted_by(((_, trip)) => (trip.starts, trip.returns))
  for at in 1..trips.size {
    if trips[at].1.starts < trips[at - 1].1.returns { return false }
  }

  true
}

fn deliveries_fit(state: State, building: Str) -> Bool {
  claim if is_valid(state) { result }

  visits = state.awaited_visits(building)
  tank = state.buildings.read(building, row => row.tank) else return visits.is_empty()
  var coming = 0
  for done, visit in visits {
    invariant coming == visits[..done].sum(each => each.stop.liters)

    coming += visit.stop.liters
    spec due = Tally.due_by(building, visit.stop.arrives)
    prove if is_valid(state) { coming == due.in_visits(visits[..done + 1]) }
    if coming > tank.room_at(visit.stop.arrives) { return false }
  }

  true
}

fn tankers_fit(state: State, building: Str) -> Bool {
  claim if is_valid(state) { result }

  lane = state.buildings.read(building, row => row.lane.key()) else return true
  narrow = state.narrow_lanes.get(lane) else return true
  state.awaited_visits(building)
    .all(visit => visit.is_sent or state.tanker(visit.tanker).width_cm <= narrow.width_cm)
}

fn water_suffices(state: State, day: Date, point: Str) -> Bool {
  claim if is_valid(state) { result }

  trips = state.trips_from(day, point)
  used = trips.sum(((_, trip)) => if trip.departure is some(sent) {
    Int(sent.liters)
  } else {
    trip.liters()
  })

  spec unsent = Tally.unsent_from(day, point)
  prove every (_, trip) in trips {
    unsent.on_trip(trip) == if trip.departure is none { valid.load_of(trip) } else { 0 }
  }

  prove used == valid.drawn(state, day, point) + tallied(state, unsent)
  prove every (_, trip) in trips {
    if is_valid(state) and trip.departure is none {
      0 < unsent.on_trip(trip) <= tallied(state, unsent)
    }
  }

  used <= state.allowance(day, point) or trips.all(((_, trip)) => trip.is_sent())
}

fn cuts_add_up(state: State, day: Date, building: Str) -> Bool {
  claim if is_valid(state) { result }

  allotment = state.allotment(day, building)
  booked = state.visits_on(day, building).sum(visit => Int(visit.stop.liters))
  booked + allotment.cuts.sum(cut => Int(cut.liters)) == allotment.wanted
}

// Whatever a change could have made unsafe, so that the rules needn't read the rest.
data Touched {
  buildings: Set<Text> = Set(),
  building_days: Set<(Date, Text)> = Set(),
  point_days: Set<(Date, Text)> = Set(),
  tankers: Set<Text> = Set(),
}

fn touched_by_change(before: State, after: State) -> Touched {
  var touched = Touched {}
  touched.buildings.extend(changed_keys(before.buildings, after.buildings))
  touched.building_days.extend(changed_keys(before.allotments, after.allotments))
  touched.point_days.extend(changed_keys(before.allowances, after.allowances))
  touched.tankers.extend(changed_keys(before.tankers, after.tankers))
  for id in touched.tankers.keys() {
    for trip in after.trips.all_with_key(it => it.unsent, id).values() { touched.add_trip(trip) }
  }

  for lane in changed_keys(before.narrow_lanes, after.narrow_lanes) {
    touched.buildings.extend(after.buildings.all_by(it => it.address).under(lane).keys())
  }

  for id in changed_keys(before.trips, after.trips) {
    if before.trips.get(id) is some(trip) { touched.add_trip(trip) }
    if after.trips.get(id) is some(trip) { touched.add_trip(trip) }
  }

  touched
}

fn Touched.add_trip(edit self, trip: Trip) {
  @tankers.add(trip.tanker)
  @point_days.add((trip.day, trip.filling_point))
  for stop in trip.stops {
    @buildings.add(stop.building)
    @building_days.add((trip.day, stop.building))
  }
}

fn changed_keys<K: store.SavedKey, V: Copy + Owned + Equal, By: store.Indexes<K, V>>(
  before: store.Table<K, V, store.InMemory, By>,
  after: store.Table<K, V, store.InMemory, By>,
) -> List<K> {
  var keys = List<K>()
  _ = after.all_changes(before, (key, _, _) => {
    keys.push(key)
    true
  })

  keys
}
