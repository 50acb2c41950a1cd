// The stored data, and the rules that every change to it has to pass.
import json { Json }
import time { Date }
import server/saved_state { Tx }
import server/store
import ./access
import ./address { Lane, LaneKey, Location, Name }
import ./cuts { Allotment }
import ./rationing { Need }
import ./safety
import ./tank { Tank }
import ./trip { Trip, Visit }

pub data Building {
  caretaker: Text,
  name: Name,
  door: Name,
  lane: Lane,
  location: Location,
  tank: Tank,
  reported_at: Moment,
}

pub data BuildingIndexes { caretaker: store.Index<Text>, address: store.Index<(Int, Text, Text)> }

pub BuildingIndexes is store.Indexes<Text, Building> {
  fn add_keys(edit self, _id: Text, building: Building) {
    @caretaker.add(building.caretaker)

    // A building that could be registered twice could ask twice.
    (pincode, lane) = building.lane.key()
    @address.add_unique((pincode, lane, address.spelling_key(building.door)))
  }
}

// A request is to fill a building's tank, and is kept under the building's id, so that none can
// have two. Tickets give the order of asking, which times wouldn't if the clock were set back.
pub data WaterRequest { ticket: Int, asked_at: Moment }

pub data FillingPoint is Json { name: Name, location: Location }

pub type Allowance = Int where 0 <= it <= 1_000_000_000
pub type Capacity = Int where 500 <= it <= 50_000
pub type Width = Int where 1 <= it <= 10_000

pub data Tanker is Json {
  plate: Name,
  capacity_liters: Capacity,
  width_cm: Width,
  filling_point: Text,
  in_service: Bool = true,
}

pub data TankerIndexes { plate: store.Index<Text>, filling_point: store.Index<Text> }

pub TankerIndexes is store.Indexes<Text, Tanker> {
  fn add_keys(edit self, _id: Text, tanker: Tanker) {
    @plate.add_unique(address.spelling_key(tanker.plate))
    @filling_point.add(tanker.filling_point)
  }
}

// `width_cm` is that of the widest tanker that gets through. A lane with no entry takes any tanker.
pub data NarrowLane is Json { lane: Lane, width_cm: Width }

pub data TripIndexes {
  start: store.Index<(Date, Moment)>,
  point_day: store.Index<(Date, Text)>,
  building_day: store.Index<(Date, Text)>,
  unsent: store.Index<Text>,              // by tanker
  on_road: store.Index<Text>,             // by tanker
  due_back: store.Index<(Text, Moment)>,  // by tanker, once it has been sent
  awaited_by: store.Index<Text>,          // by building
}

pub TripIndexes is store.Indexes<Text, Trip> {
  fn add_keys(edit self, _id: Text, trip: Trip) {
    @start.add((trip.day, trip.starts))
    @point_day.add((trip.day, trip.filling_point))
    if trip.is_sent() {
      @due_back.add((trip.tanker, trip.due_back()))
      if trip.stops.any(stop => stop.delivered is none) { @on_road.add_unique(trip.tanker) }
    } else {
      @unsent.add(trip.tanker)
    }

    for stop in trip.stops {
      @building_day.add((trip.day, stop.building))
      if stop.delivered is none { @awaited_by.add(stop.building) }
    }
  }
}

pub type State {
  pub buildings: store.Table<Text, Building, store.InMemory, BuildingIndexes> = store.Table(),
  pub requests: store.Table<Text, WaterRequest> = store.Table(),
  pub last_ticket: Int = 0,
  pub filling_points: store.Table<Text, FillingPoint> = store.Table(),
  pub allowances: store.Table<(Date, Text), Allowance> = store.Table(),  // by day and filling point
  pub tankers: store.Table<Text, Tanker, store.InMemory, TankerIndexes> = store.Table(),
  pub narrow_lanes: store.Table<LaneKey, NarrowLane> = store.Table(),
  pub trips: store.Table<Text, Trip, store.InMemory, TripIndexes> = store.Table(),
  pub allotments: store.Table<(Date, Text), Allotment> = store.Table(),  // by day and building
}

pub State is store.Tables

pub const database = saved_state.Database<State>.new()

// These are for an id that was read from another row, or has been checked.
pub fn State.building(self, id: Str) -> Building {
  @buildings.get(id) else panic("the building is missing")
}

pub fn State.request(self, id: Str) -> WaterRequest {
  @requests.get(id) else panic("the request is missing")
}

pub fn State.filling_point(self, id: Str) -> FillingPoint {
  @filling_points.get(id) else panic("the filling point is missing")
}

pub fn State.tanker(self, id: Str) -> Tanker {
  @tankers.get(id) else panic("the tanker is missing")
}

pub fn State.trip(self, id: Str) -> Trip { @trips.get(id) else panic("the trip is missing") }

// A filling point has no water on a day until a dispatcher says so.
pub fn State.allowance(self, day: Date, point: Str) -> Allowance {
  @allowances.get((day, point)) else 0
}

// A building that wasn't waiting on a day wanted nothing.
pub fn State.allotment(self, day: Date, building: Str) -> Allotment {
  @allotments.get((day, building)) else Allotment {}
}

pub fn State.lane_width(self, lane: Lane) -> Width? {
  @narrow_lanes.read(lane.key(), narrow => narrow.width_cm)
}

pub fn State.tankers_in_service(self, point: Str) -> List<(Text, Tanker)> {
  @tankers
    .all_with_key(it => it.filling_point, point)
    .to_list()
    .filter(((_, tanker)) => tanker.in_service)
}

// The stops that a building is still waiting for, in the order that they arrive.
pub fn State.awaited_visits(self, building: Str) -> List<Visit> {
  @visits(@trips.all_with_key(it => it.awaited_by, building).keys(), building)
}

pub fn State.visits_on(self, day: Date, building: Str) -> List<Visit> {
  @visits(@trips.all_with_key(it => it.building_day, (day, building)).keys(), building)
}

fn State.visits(self, trip_ids: [Text], building: Str) -> List<Visit> {
  visits = trip_ids.map(id => {
    @trips.read(id, trip => trip.visit(id, trip.stop_at(building)))
      else panic("the trip is missing")
  })

  visits.sorted_by(visit => visit.stop.arrives)
}

// The liters that a building is booked on the unsent trips of every other filling point.
pub fn State.unsent_elsewhere(self, building: Str, point: Str) -> Int {
  visits = @awaited_visits(building)
  trip.total_liters(visits.filter(visit => not visit.is_sent and visit.filling_point != point))
}

pub fn State.trips_from(self, day: Date, point: Str) -> List<(Text, Trip)> {
  @trips.all_with_key(it => it.point_day, (day, point)).to_list()
}

pub fn State.drawn(self, day: Date, point: Str) -> Int {
  @trips_from(day, point).sum(((_, trip)) => Int(trip.departure?.liters else 0))
}

// An allowance may fall below what has already been drawn.
pub fn State.water_left(self, day: Date, point: Str) -> Size {
  max(@allowance(day, point) - @drawn(day, point), 0)
}

// Water that's on its way counts as if it were in the tank. Water that's only booked doesn't.
pub fn State.need(self, building: Str, time: Moment) -> Need {
  tank = @buildings.read(building, row => row.tank) else panic("the building is missing")
  coming = trip.total_liters(@awaited_visits(building).filter(visit => visit.is_sent))

  // What is coming only has to fit by the time that it arrives.
  room = max(tank.room_at(time) - coming, 0)
  Need { held: tank.size - room, room, residents: tank.residents }
}

pub State is saved_state.Stored {
  keeps_members = true

  fn rules(before: State, after: State, edit tx: Tx) {
    // A new table won't compile until it's listed here. Give it a rule, or write `name: _`.
    State {
      buildings,
      requests,
      last_ticket,
      filling_points,
      allowances,
      tankers,
      narrow_lanes,
      trips: _,
      allotments: _,
    } = after

    safety.guard_bookings(before, after, edit tx)

    is_dispatcher = tx.role >= access.dispatcher_role
    only_own = buildings.all_old_rows(before.buildings, row => row.caretaker == tx.user_id)
      and buildings.all_new_values(before.buildings, row => row.caretaker, id => id == tx.user_id)
    tx.guard_rule("a caretaker changes only their own buildings", is_dispatcher or only_own)

    same_fleet = filling_points.all_changes(before.filling_points, (_, _, _) => false)
      and allowances.all_changes(before.allowances, (_, _, _) => false)
      and tankers.all_changes(before.tankers, (_, _, _) => false)
      and narrow_lanes.all_changes(before.narrow_lanes, (_, _, _) => false)
    tx.guard_rule("only dispatchers change the fleet or an allowance", is_dispatcher or same_fleet)

    keeps_order = last_ticket >= before.last_ticket
      and requests.all_changes(before.requests, (_, was, now) => match (was, now) {
        (some(first), some(second)) => second.ticket >= first.ticket
        (none, some(new)) => before.last_ticket < new.ticket <= last_ticket
        (_, none) => true
      })

    tx.guard_rule("no request gets an earlier ticket", keeps_order)

    within_quota = buildings.count_by(it => it.caretaker, tx.user_id) <= 200
    tx.guard_rule(
      "a caretaker has at most 200 buildings",
      within_quota,
      message: "You have too many buildings.",
    )
  }
}
