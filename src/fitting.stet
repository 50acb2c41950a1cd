// Cuts the unsent stops that a changed tanker or a narrower lane has ruled out.
part proofs/fitting

import ./address { Lane }
import ./cutting { cut_to, has_same_stops, has_same_trips }
import ./loads { fits_lane }
import ./state { State }
import ./trip { Trip, Visit }
import ./valid {
  cuts_keep_it_valid, fits_tanker, gets_through, has_sound_trips, is_awaited, is_current,
  is_revised, is_trimmed, is_valid_but, lane_of,
}

// Cancels the trips that a tanker can no longer make, and its stops in lanes that it no longer
// fits.
pub fn fit_to_tanker(edit state: State, id: Str, now: Moment) {
  claim if is_valid_but(old state, :tanker(id)) { is_revised(state, old state) }
  claim if has_sound_trips(old state) { is_trimmed(state, old state) and suits_tanker(state, id) }

  tanker = state.tanker(id)
  trips = state.trips.all_with_key(it => it.unsent, id).to_list()
  for done, (trip_id, trip) in trips {
    invariant if has_sound_trips(old state) {
      is_trimmed(state, old state)
        and (every later in done..trips.size { state.trips.row(trips[later].0) == trips[later].1 })
        and every earlier in 0..done {
          if state.trips.row(trips[earlier].0) is some(left) { fits_tanker(state, left, :nothing) }
        }
    }

    can_go = tanker.in_service
      and tanker.filling_point == trip.filling_point
      and trip.liters() <= tanker.capacity_liters
    fit_trip(edit state, trip_id, trip, can_go, now)
  }

  proof cuts_keep_it_valid(state, old state, :tanker(id))
}

fn fit_trip(edit state: State, id: Str, trip: Trip, can_go: Bool, now: Moment) {
  spec is_stored =
    has_sound_trips(old state) and (old state).trips.row(id) == trip and trip.departure is none
  claim if is_stored {
    is_trimmed(state, old state) and has_same_trips(state, old state, id)
  }

  claim if is_stored and state.trips.row(id) is some(left) {
    can_go and every stop in left.stops { can_reach(state, trip.tanker, stop.building) }
  }

  for done, stop in trip.stops {
    invariant if is_stored {
      is_trimmed(state, old state)
        and has_same_trips(state, old state, id)
        and (every later in done..trip.stops.size {
          is_current(state, trip.visit(id, trip.stops[later]))
        })
        and every earlier in trip.stops[..done] {
          if is_awaited(state, id, earlier.building) {
            can_go and can_reach(state, trip.tanker, earlier.building)
          }
        }
    }

    visit = trip.visit(id, stop)
    if can_go {
      fit_to_width(edit state, visit, now)
    } else {
      cut_to(edit state, visit, 0, :tanker_changed, now)
    }
  }
}

pub fn fit_to_lane(edit state: State, lane: Lane, now: Moment) {
  claim if is_valid_but(old state, :lane(lane.key())) { is_revised(state, old state) }

  buildings = state.buildings.all_by(it => it.address).under(lane.key()).keys()
  prove every id: Text {
    if lane_of(state, id) == lane.key() { buildings.has(id) }
  }

  for done, building in buildings {
    invariant if has_sound_trips(old state) {
      is_trimmed(state, old state)
        and every earlier in buildings[..done] { is_reachable(state, earlier) }
    }

    fit_building_to_lane(edit state, building, now)
  }

  proof cuts_keep_it_valid(state, old state, :lane(lane.key()))
}

fn fit_building_to_lane(edit state: State, building: Str, now: Moment) {
  claim if has_sound_trips(old state) {
    is_trimmed(state, old state) and is_reachable(state, building)
  }

  visits = state.awaited_visits(building)
  for done, visit in visits {
    invariant if has_sound_trips(old state) {
      is_trimmed(state, old state)
        and (every later in done..visits.size { is_current(state, visits[later]) })
        and every earlier in visits[..done] {
          earlier.is_sent
            or not is_awaited(state, earlier.trip, building)
            or can_reach(state, earlier.tanker, building)
        }
    }

    if not visit.is_sent { fit_to_width(edit state, visit, now) }
  }
}

fn fit_to_width(edit state: State, visit: Visit, now: Moment) {
  claim if has_sound_trips(old state) and is_current(old state, visit) and not visit.is_sent {
    is_trimmed(state, old state)
      and has_same_stops(state, old state, visit)
      and (can_reach(state, visit.tanker, visit.stop.building)
        or not is_awaited(state, visit.trip, visit.stop.building))
  }

  lane_width = state.lane_width(state.building(visit.stop.building).lane)
  if not fits_lane(state.tanker(visit.tanker).width_cm, lane_width) {
    cut_to(edit state, visit, 0, :lane_too_narrow, now)
  }
}
