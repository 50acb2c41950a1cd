// Builds towns that lie along one line of longitude.
import ./address { Lane, Latitude, Location }
import ./queue
import ./samples { dawn, monday }
import ./state { Building, Capacity, FillingPoint, NarrowLane, State, Tanker, Width }
import ./tank { Liters, Residents, Tank, TankSize }
import ./trip

pub const noon = dawn + 6h

// From now, a tanker has time for just one trip.
pub const evening = dawn + 13h

pub fn add_point(
  edit state: State,
  id: Str,
  latitude: Latitude,
  liters: Int,
  tankers: Int = 1,
  width: Width = 240,
  capacity: Capacity = 9_000,
) {
  location = Location { latitude, longitude: 80.25 }
  state.filling_points.insert(id, FillingPoint { name: id, location })
  state.allowances.insert((monday, id), liters)
  for number in 0..tankers {
    plate = "{id} {number}"
    state.tankers.insert(plate, Tanker {
      plate,
      capacity_liters: capacity,
      width_cm: width,
      filling_point: id,
    })
  }
}

// Each building has a lane to itself.
pub fn ask(
  edit state: State,
  id: Str,
  size: TankSize = 9_000,
  level: Liters = 0,
  residents: Residents = 20,
  latitude: Latitude = 13.04,
  lane_width: Width? = none,
  now: Moment = noon,
) {
  lane = Lane { pincode: 600_004, name: id }
  if lane_width is some(width_cm) {
    state.narrow_lanes.put(lane.key(), NarrowLane { lane, width_cm })
  }

  state.buildings.insert(id, Building {
    ..samples.building("ann", id),
    lane,
    location: Location { latitude, longitude: 80.25 },
    tank: Tank { size, residents, level, as_of: now },
  })

  queue.ask(edit state, id, now)
}

pub fn total(state: State, building: Str) -> Int {
  trip.total_liters(state.visits_on(monday, building))
}
