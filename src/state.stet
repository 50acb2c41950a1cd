// The stored data, and the rules that every change to it has to pass.
import json { Json }
import time { Date }
import server/saved_state { Tx }
import server/store
import ./access
import ./address { Lane, LaneKey, Location, Name }
import ./cuts { Allotment }
import ./fairness
import ./rationing { Need }
import ./safety
import ./smallest { Smallest }
import ./tank { History, Tank }
import ./trip { Trip, Visit }
import ./valid { Tally, amount_at, are_awaited, are_distinct, has_sound_trips, is_current, tallied }

// `history` is what the tank's estimate was worked out from. It's only needed while a load is on
// the road, which could be recorded as having come before one that's already counted.
pub data Building {
  caretaker: Text,
  name: Name,
  door: Name,
  lane: Lane,
  location: Location,
  tank: Tank,
  reported_at: Moment,
  history: History? = none,
}

pub fn Building.address(self) -> (Int, Text, Text) {
  (pincode, lane) = @lane.key()
  (pincode, lane, address.door_key(@door))
}

pub data BuildingIndexes { caretaker: store.Index<Text>, address: store.Index<(Int, Text, Text)> }

pub BuildingIndexes is store.Indexes<Text, Building> {
  fn add_keys(edit self, _id: Text, building: Building) {
    @caretaker.add(building.caretaker)

    // Stored buildings may share an address, so `State.rules` keeps only new ones apart.
    @address.add(building.address())
  }
}

// A request is to fill a building's tank, and is kept under the building's id, so that none can
// have two. Tickets give the order in which the waits began, at the asking or the last water, which
// times wouldn't if the clock were set back. `watered_at` is when that water was recorded.
pub data WaterRequest { ticket: Int, asked_at: Moment, watered_at: Moment? = none }

pub data FillingPoint is Json { name: Name, location: Location }

pub type Allowance = Int where 0 <= it <= 1_000_000_000
pub type Capacity = Int where 500 <= it <= 50_000
pub type Width = Int where 1 <= it <= 10_000

pub data Tanker is Json {
  plate: Name,
  capacity_liters: Capacity,
  width_cm: Width,
  filling_point: Text,
  in_service: Bool = true,
}

pub data TankerIndexes { plate: store.Index<Text>, filling_point: store.Index<Text> }

pub TankerIndexes is store.Indexes<Text, Tanker> {
  fn add_keys(edit self, _id: Text, tanker: Tanker) {
    @plate.add_unique(address.spelling_key(tanker.plate))
    @filling_point.add(tanker.filling_point)
  }
}

// `width_cm` is that of the widest tanker that gets through. A lane with no entry takes any tanker.
pub data NarrowLane is Json { lane: Lane, width_cm: Width }

pub data TripIndexes {
  start: store.Index<(Date, Moment)>,
  point_day: store.Index<(Date, Text)>,
  building_day: store.Index<(Date, Text)>,
  unsent: store.Index<Text>,              // by tanker
  on_road: store.Index<Text>,             // by tanker
  due_back: store.Index<(Text, Moment)>,  // by tanker, once it has been sent
  awaited_by: store.Index<Text>,          // by building
}

pub TripIndexes is store.Indexes<Text, Trip> {
  fn add_keys(edit self, _id: Text, trip: Trip) {
    claim every key: (Date, Text) {
      @point_day.has(key) == (old @point_day.has(key) or key == (trip.day, trip.filling_point))
    }

    claim every key: Text {
      @unsent.has(key) == (old @unsent.has(key) or (trip.departure is none and key == trip.tanker))
    }

    claim every key: Text {
      @on_road.has(key)
        == (old @on_road.has(key)
          or (trip.departure is not none
            and key == trip.tanker
            and any stop in trip.stops { stop.delivered is none }))
    }

    claim every key: Text {
      @awaited_by.has(key)
        == (old @awaited_by.has(key)
          or any stop in trip.stops { stop.building == key and stop.delivered is none })
    }

    claim every key: (Date, Text) {
      @building_day.has(key)
        == (old @building_day.has(key)
          or any stop in trip.stops { key == (trip.day, stop.building) })
    }

    @start.add((trip.day, trip.starts))
    @point_day.add((trip.day, trip.filling_point))
    if trip.is_sent() {
      @due_back.add((trip.tanker, trip.due_back()))
      if trip.stops.any(stop => stop.delivered is none) { @on_road.add_unique(trip.tanker) }
    } else {
      @unsent.add(trip.tanker)
    }

    for stop in trip.stops {
      @building_day.add((trip.day, stop.building))
      if stop.delivered is none { @awaited_by.add(stop.building) }
    }
  }
}

// Each booking gives this a new number, which tells `State.rules` to judge how it shared the water.
// It `has_settled` unless its planning was cut short.
pub data LastBooking { number: Int = 0, has_settled: Bool = true }

pub type State {
  pub buildings: store.Table<Text, Building, store.InMemory, BuildingIndexes> = store.Table(),
  pub requests: store.Table<Text, WaterRequest> = store.Table(),
  pub last_ticket: Int = 0,
  pub filling_points: store.Table<Text, FillingPoint> = store.Table(),
  pub allowances: store.Table<(Date, Text), Allowance> = store.Table(),  // by day and filling point
  pub tankers: store.Table<Text, Tanker, store.InMemory, TankerIndexes> = store.Table(),
  pub narrow_lanes: store.Table<LaneKey, NarrowLane> = store.Table(),
  pub trips: store.Table<Text, Trip, store.InMemory, TripIndexes> = store.Table(),
  pub allotments: store.Table<(Date, Text), Allotment> = store.Table(),  // by day and building
  pub last_booking: LastBooking = LastBooking {},
  pub smallest_delivery: Smallest = 0,
  pub has_merged_lanes: Bool = false,  // src/upgrade.stet sets it
}

pub State is store.Tables

pub const database = saved_state.Database<State>.new()

// These are for an id that was read from another row, or has been checked.
pub fn State.building(self, id: Str) -> Building {
  @buildings.get(id) else panic("the building is missing")
}

pub fn State.request(self, id: Str) -> WaterRequest {
  @requests.get(id) else panic("the request is missing")
}

pub fn State.filling_point(self, id: Str) -> FillingPoint {
  @filling_points.get(id) else panic("the filling point is missing")
}

pub fn State.tanker(self, id: Str) -> Tanker {
  @tankers.get(id) else panic("the tanker is missing")
}

pub fn State.trip(self, id: Str) -> Trip { @trips.get(id) else panic("the trip is missing") }

// A filling point has no water on a day until a dispatcher says so.
pub fn State.allowance(self, day: Date, point: Str) -> Allowance {
  @allowances.get((day, point)) else 0
}

// A building that wasn't waiting on a day wanted nothing.
pub fn State.allotment(self, day: Date, building: Str) -> Allotment {
  @allotments.get((day, building)) else Allotment {}
}

pub fn State.lane_width(self, lane: Lane) -> Width? {
  @narrow_lanes.read(lane.key(), narrow => narrow.width_cm)
}

pub fn State.smallest_for(self, building: Str) -> Smallest {
  claim result == valid.smallest(self, building)

  tank = @buildings.read(building, row => row.tank) else panic("the building is missing")
  smallest.for_tank(tank, @smallest_delivery)
}

pub fn State.tankers_in_service(self, point: Str) -> List<(Text, Tanker)> {
  claim every at, (id, tanker) in result {
    @tankers.row(id) == tanker
      and tanker.filling_point == point
      and tanker.in_service
      and every earlier in 0..at { result[earlier].0 != id }
  }

  claim every id: Text {
    if @tankers.row(id) is some(tanker) and tanker.filling_point == point and tanker.in_service {
      result.has((id, tanker))
    }
  }

  @tankers
    .all_with_key(it => it.filling_point, point)
    .to_list()
    .filter(((_, tanker)) => tanker.in_service)
}

// The stops that a building is still waiting for, in the order that they arrive.
pub fn State.awaited_visits(self, building: Str) -> List<Visit> {
  claim if has_sound_trips(self) { are_awaited(self, result, building) }

  ids = @trips.all_with_key(it => it.awaited_by, building).keys()
  prove every tally: Tally {
    if tally.is_awaited_by(building) {
      tallied(self, tally) == ids.sum(id => amount_at(self, id, trip => tally.on_trip(trip)))
    }
  } by {
    if tally.is_awaited_by(building) {
      valid.only_these_count(self, ids, trip => tally.on_trip(trip))
    }
  }

  @visits(ids, building)
}

pub fn State.visits_on(self, day: Date, building: Str) -> List<Visit> {
  claim if has_sound_trips(self) {
    result.sum(visit => visit.stop.liters) == tallied(self, :on_day(day, building))
  }

  ids = @trips.all_with_key(it => it.building_day, (day, building)).keys()
  spec tally = Tally.on_day(day, building)
  proof valid.only_these_count(self, ids, trip => tally.on_trip(trip))
  visits = @visits(ids, building)
  prove every visit in visits { tally.at_visit(visit) == visit.stop.liters }
  visits
}

fn State.visits(self, trip_ids: [Text], building: Str) -> List<Visit> {
  proved require are_distinct(trip_ids)
  claim every at, visit in result {
    trip_ids.has(visit.trip)
      and is_current(self, visit)
      and visit.stop.building == building
      and every earlier in 0..at {
        result[earlier].trip != visit.trip and result[earlier].stop.arrives <= visit.stop.arrives
      }
  }

  claim every id in trip_ids {
    any visit in result { visit.trip == id }
  }

  claim every tally: Tally {
    if has_sound_trips(self) and tally.is_for(building) {
      tally.in_visits(result)
        == trip_ids.sum(id => amount_at(self, id, trip => tally.on_trip(trip)))
    }
  }

  visits = trip_ids.map(id => {
    @trips.read(id, trip => trip.visit(id, trip.stop_at(building)))
      else panic("the trip is missing")
  })

  prove every tally: Tally {
    if has_sound_trips(self) and tally.is_for(building) {
      tally.in_visits(visits)
        == trip_ids.sum(id => amount_at(self, id, trip => tally.on_trip(trip)))
    }
  } by {
    prove every at, visit in visits {
      if has_sound_trips(self) and tally.is_for(building) {
        tally.at_visit(visit) == amount_at(self, trip_ids[at], trip => tally.on_trip(trip))
      }
    } by {
      if @trips.row(visit.trip) is some(trip) { valid.is_its_only_stop(tally, trip, visit.stop) }
    }
  }

  visits.sorted_by(visit => visit.stop.arrives)
}

// The liters that a building is booked on the unsent trips of every other filling point.
pub fn State.unsent_elsewhere(self, building: Str, point: Str) -> Int {
  claim if has_sound_trips(self) { result == tallied(self, :elsewhere(building, point)) }

  visits = @awaited_visits(building)
  prove if has_sound_trips(self) {
    Tally.elsewhere(building, point).in_visits(visits) == tallied(self, :elsewhere(building, point))
  }

  trip.total_liters(visits.filter(visit => not visit.is_sent and visit.filling_point != point))
}

pub fn State.trips_from(self, day: Date, point: Str) -> List<(Text, Trip)> {
  claim every (id, trip) in result {
    @trips.row(id) == trip and trip.day == day and trip.filling_point == point
  }

  claim result.sum(entry => valid.drawn_by(entry.1, day, point)) == valid.drawn(self, day, point)
  claim every tally: Tally {
    if tally.is_from(day, point) {
      result.sum(entry => tally.on_trip(entry.1)) == tallied(self, tally)
    }
  }

  trips = @trips.all_with_key(it => it.point_day, (day, point)).to_list()
  proof valid.only_these_rows_count(self, trips, trip => valid.drawn_by(trip, day, point))
  prove every tally: Tally {
    if tally.is_from(day, point) {
      trips.sum(entry => tally.on_trip(entry.1)) == tallied(self, tally)
    }
  } by {
    if tally.is_from(day, point) {
      valid.only_these_rows_count(self, trips, trip => tally.on_trip(trip))
    }
  }

  trips
}

// The liters that each building is booked on a point's unsent trips.
pub fn State.booked_from(self, day: Date, point: Str) -> Map<Text, Int> {
  claim result.values().sum() == tallied(self, :unsent_from(day, point))
  claim if has_sound_trips(self) {
    every id: Text {
      (result.get(id) else 0) == tallied(self, :unsent_to(id, day, point))
    }
  }

  var booked = Map<Text, Int>()
  trips = @trips_from(day, point)
  for done, (_, trip) in trips {
    invariant booked.values().sum()
      == trips[..done].sum(entry => Tally.unsent_from(day, point).on_trip(entry.1))
    invariant if has_sound_trips(self) {
      every id: Text {
        (booked.get(id) else 0)
          == trips[..done].sum(entry => Tally.unsent_to(id, day, point).on_trip(entry.1))
      }
    }

    if trip.is_sent() { continue }
    add_stops(edit booked, trip)
  }

  booked
}

fn add_stops(edit booked: Map<Text, Int>, trip: Trip) {
  proved require trip.departure is none
  claim booked.values().sum()
    == (old booked).values().sum() + Tally.unsent_from(trip.day, trip.filling_point).on_trip(trip)
  claim if valid.is_sound(trip) {
    every id: Text {
      (booked.get(id) else 0)
        == ((old booked).get(id) else 0)
          + Tally.unsent_to(id, trip.day, trip.filling_point).on_trip(trip)
    }
  }

  for stop in trip.stops { booked.get_or_insert(stop.building, 0) += stop.liters }
}

pub fn State.drawn(self, day: Date, point: Str) -> Int {
  claim result == valid.drawn(self, day, point)

  @trips_from(day, point).sum(((_, trip)) => Int(trip.departure?.liters else 0))
}

// An allowance may fall below what has already been drawn.
pub fn State.water_left(self, day: Date, point: Str) -> Size {
  claim result == valid.water_left(self, day, point)

  max(@allowance(day, point) - @drawn(day, point), 0)
}

// Water that's on its way counts as if it were in the tank. Water that's only booked doesn't.
pub fn State.need(self, building: Str, time: Moment) -> Need {
  claim if has_sound_trips(self) { valid.is_need(self, building, time, result) }

  tank = @buildings.read(building, row => row.tank) else panic("the building is missing")
  visits = @awaited_visits(building)
  coming = trip.total_liters(visits.filter(visit => visit.is_sent))
  prove if has_sound_trips(self) { coming == Tally.coming(building).in_visits(visits) }

  // What is coming only has to fit by the time that it arrives.
  room = max(tank.room_at(time) - coming, 0)
  Need { held: tank.size - room, room, residents: tank.residents }
}

pub State is saved_state.Stored {
  keeps_members = true

  fn rules(before: State, after: State, edit tx: Tx) {
    // A new table won't compile until it's listed here. Give it a rule, or write `name: _`.
    State {
      buildings,
      requests,
      last_ticket,
      filling_points,
      allowances,
      tankers,
      narrow_lanes,
      trips,
      allotments: _,
      last_booking,
      smallest_delivery,
      has_merged_lanes,
    } = after

    // These checks still run, but no route can fail them, since they pass any valid State.
    safety.guard_bookings(before, after, edit tx)
    if not tx.skips_proof {
      proved require if valid.is_valid(before) { valid.is_valid(after) }
    }

    // With a setting, it's only tested that a fall or a booking passes the checks on its shares.
    falls_are_fair = allowances.all_changes(before.allowances, ((day, point), _, _) => {
      fairness.checks_fall(before, after, day, point, tx.now)
    })

    tx.guard_rule("a fall cuts the best-supplied first, and no more than it must", falls_are_fair)
    if not tx.skips_proof {
      proved require if valid.is_valid(before) and before.smallest_delivery == 0 { falls_are_fair }
    }

    if last_booking.number == before.last_booking.number {
      adds_no_trip = trips.all_changes(before.trips, (_, was, _) => was is not none)
      tx.guard_rule("only a booking adds trips", adds_no_trip)
      if not tx.skips_proof {
        proved require if valid.is_valid(before) { adds_no_trip }
      }
    } else {
      shared = fairness.check_booking(before, after, tx.now)
      tx.guard_rule("a booking cuts the best-supplied first", shared.is_fair)
      tx.guard_rule("a booking cuts nobody whom it could serve", shared.wastes_nothing)
      if not tx.skips_proof {
        proved require if valid.is_valid(before) and before.smallest_delivery == 0 {
          shared.is_fair and shared.wastes_nothing
        }
      }
    }

    is_dispatcher = tx.role >= access.dispatcher_role
    only_own = buildings.all_old_rows(before.buildings, row => row.caretaker == tx.user_id)
      and buildings.all_new_values(before.buildings, row => row.caretaker, id => id == tx.user_id)
    tx.guard_rule("a caretaker changes only their own buildings", is_dispatcher or only_own)

    // A building that could be registered twice could ask twice.
    is_new_address = buildings.all_new_values(
      before.buildings,
      row => row.address(),
      key => { buildings.count_by(it => it.address, key) == 1 },
    )
    tx.guard_rule("an address is registered once", is_new_address)

    is_upgrade = has_merged_lanes and not before.has_merged_lanes
    same_fleet = filling_points.all_changes(before.filling_points, (_, _, _) => false)
      and allowances.all_changes(before.allowances, (_, _, _) => false)
      and tankers.all_changes(before.tankers, (_, _, _) => false)
      and (is_upgrade or narrow_lanes.all_changes(before.narrow_lanes, (_, _, _) => false))
    tx.guard_rule("only dispatchers change the fleet or an allowance", is_dispatcher or same_fleet)

    same_setting = smallest_delivery == before.smallest_delivery
    tx.guard_rule("only dispatchers set the smallest delivery", is_dispatcher or same_setting)

    keeps_order = last_ticket >= before.last_ticket
      and requests.all_changes(before.requests, (_, was, now) => match (was, now) {
        (some(first), some(second)) => second.ticket >= first.ticket
        (none, some(new)) => before.last_ticket < new.ticket <= last_ticket
        (_, none) => true
      })

    kept_order = tx.keeps_rule("no request gets an earlier ticket", keeps_order)
    proved require kept_order

    within_quota = buildings.count_by(it => it.caretaker, tx.user_id) <= 200
    tx.guard_rule(
      "a caretaker has at most 200 buildings",
      within_quota,
      message: "You have too many buildings.",
    )
  }
}
