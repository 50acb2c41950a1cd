// Cuts what's already booked when the facts change. Whatever is left keeps its arrival period.
part proofs/revisions

import error
import time { Date }
import ./address { Lane }
import ./cutting { cut_to, has_same_stops, has_same_trips, is_too_small }
import ./deliveries
import ./falls
import ./loads { fits_lane }
import ./state { State }
import ./trip { Trip, Visit }
import ./valid {
  Tally, cuts_keep_it_valid, fits_tanker, gets_through, has_only_changed, has_sound_trips,
  is_awaited, is_current, is_revised, is_trimmed, is_valid, is_valid_but, lane_of, tallied,
}

// Cancels the trips that a tanker can no longer make, and its stops in lanes that it no longer
// fits.
pub fn fit_to_tanker(edit state: State, id: Str, now: Moment) {
  claim if is_valid_but(old state, :tanker(id)) { is_revised(state, old state) }
  claim if has_sound_trips(old state) { is_trimmed(state, old state) and suits_tanker(state, id) }

  tanker = state.tanker(id)
  trips = state.trips.all_with_key(it => it.unsent, id).to_list()
  for done, (trip_id, trip) in trips {
    invariant if has_sound_trips(old state) {
      is_trimmed(state, old state)
        and (every later in done..trips.size { state.trips.row(trips[later].0) == trips[later].1 })
        and every earlier in 0..done {
          if state.trips.row(trips[earlier].0) is some(left) { fits_tanker(state, left, :nothing) }
        }
    }

    can_go = tanker.in_service
      and tanker.filling_point == trip.filling_point
      and trip.liters() <= tanker.capacity_liters
    fit_trip(edit state, trip_id, trip, can_go, now)
  }

  proof cuts_keep_it_valid(state, old state, :tanker(id))
}

fn fit_trip(edit state: State, id: Str, trip: Trip, can_go: Bool, now: Moment) {
  spec is_stored =
    has_sound_trips(old state) and (old state).trips.row(id) == trip and trip.departure is none
  claim if is_stored {
    is_trimmed(state, old state) and has_same_trips(state, old state, id)
  }

  claim if is_stored and state.trips.row(id) is some(left) {
    can_go and every stop in left.stops { can_reach(state, trip.tanker, stop.building) }
  }

  for done, stop in trip.stops {
    invariant if is_stored {
      is_trimmed(state, old state)
        and has_same_trips(state, old state, id)
        and (every later in done..trip.stops.size {
          is_current(state, trip.visit(id, trip.stops[later]))
        })
        and every earlier in trip.stops[..done] {
          if is_awaited(state, id, earlier.building) {
            can_go and can_reach(state, trip.tanker, earlier.building)
          }
        }
    }

    visit = trip.visit(id, stop)
    if can_go {
      fit_to_width(edit state, visit, now)
    } else {
      cut_to(edit state, visit, 0, :tanker_changed, now)
    }
  }
}

pub fn fit_to_lane(edit state: State, lane: Lane, now: Moment) {
  claim if is_valid_but(old state, :lane(lane.key())) { is_revised(state, old state) }

  buildings = state.buildings.all_by(it => it.address).under(lane.key()).keys()
  prove every id: Text {
    if lane_of(state, id) == lane.key() { buildings.has(id) }
  }

  for done, building in buildings {
    invariant if has_sound_trips(old state) {
      is_trimmed(state, old state)
        and every earlier in buildings[..done] { is_reachable(state, earlier) }
    }

    fit_building_to_lane(edit state, building, now)
  }

  proof cuts_keep_it_valid(state, old state, :lane(lane.key()))
}

fn fit_building_to_lane(edit state: State, building: Str, now: Moment) {
  claim if has_sound_trips(old state) {
    is_trimmed(state, old state) and is_reachable(state, building)
  }

  visits = state.awaited_visits(building)
  for done, visit in visits {
    invariant if has_sound_trips(old state) {
      is_trimmed(state, old state)
        and (every later in done..visits.size { is_current(state, visits[later]) })
        and every earlier in visits[..done] {
          earlier.is_sent
            or not is_awaited(state, earlier.trip, building)
            or can_reach(state, earlier.tanker, building)
        }
    }

    if not visit.is_sent { fit_to_width(edit state, visit, now) }
  }
}

fn fit_to_width(edit state: State, visit: Visit, now: Moment) {
  claim if has_sound_trips(old state) and is_current(old state, visit) and not visit.is_sent {
    is_trimmed(state, old state)
      and has_same_stops(state, old state, visit)
      and (can_reach(state, visit.tanker, visit.stop.building)
        or not is_awaited(state, visit.trip, visit.stop.building))
  }

  lane_width = state.lane_width(state.building(visit.stop.building).lane)
  if not fits_lane(state.tanker(visit.tanker).width_cm, lane_width) {
    cut_to(edit state, visit, 0, :lane_too_narrow, now)
  }
}

// Makes a trip unsent again. While it was sent it kept its stops, whatever became of their tanks,
// its tanker, its lanes or its allowance, so it's fitted to those now. Rationing comes last, to
// share only among the stops that stay.
pub fn unsend(edit state: State, id: Str, now: Moment) {
  claim if is_valid(old state) and is_unrecorded(old state, id) {
    is_revised(state, old state) and is_taken_back(state, old state, id)
  }

  drop_small_stops(edit state, id, now)
  proof cuts_keep_it_valid(state, old state, :nothing)
  Trip { tanker, day, filling_point: point, .. } = state.trip(id)
  remove_departure(edit state, id)
  spec unsent = state
  fit_to_tanker(edit state, tanker, now)
  spec fitted = state
  if state.booked_from(day, point).values().sum() > state.water_left(day, point) {
    falls.fit_to_allowance(edit state, day, point, now)
  }

  proof {
    if is_valid(old state) and is_unrecorded(old state, id) {
      fitting_makes_it_valid(state, fitted, unsent, tanker, day, point)
    }
  }
}

// The trip is sent, and none of its stops is recorded.
pub spec fn is_unrecorded(state: State, id: Text) -> Bool {
  state.trips.row(id) is some(trip)
    and trip.departure is not none
    and every stop in trip.stops { stop.delivered is none }
}

// The trip is unsent or gone, and just its water is no longer drawn. No tank or request has
// changed.
pub spec fn is_taken_back(state: State, was: State, id: Text) -> Bool {
  identical(state, State { ..was, trips: state.trips, allotments: state.allotments })
    and (state.trips.row(id) is not some(trip) or trip.departure is none)
    and every day: Date {
      every point: Text {
        valid.drawn(state, day, point)
          == valid.drawn(was, day, point) - valid.drawn_by_row(was.trips.row(id), day, point)
      }
    }
}

// Cuts the rest of each stop that was cut too small while the trip was sent, if it still is.
fn drop_small_stops(edit state: State, id: Str, now: Moment) {
  spec is_ready = has_sound_trips(old state) and is_unrecorded(old state, id)
  claim if is_ready { is_trimmed(state, old state) and is_unrecorded(state, id) }

  trip = state.trip(id)
  for done, stop in trip.stops {
    invariant if is_ready {
      is_trimmed(state, old state)
        and is_unrecorded(state, id)
        and every later in done..trip.stops.size {
          is_current(state, trip.visit(id, trip.stops[later]))
        }
    }

    visit = trip.visit(id, stop)
    if trip.may_be_cut_too_small(stop) and is_too_small(state, visit, stop.liters) {
      cut_to(edit state, visit, 0, :too_small(state.smallest_for(stop.building)), now)
    }
  }
}

fn remove_departure(edit state: State, id: Str) {
  claim if is_valid(old state)
      and is_unrecorded(old state, id)
      and (old state).trips.row(id) is some(was) {
    is_valid_but(state, :departure(was.tanker, was.day, was.filling_point))
      and is_taken_back(state, old state, id)
      and has_same_trips(state, old state, id)
  }

  sent = state.trip(id)
  trip = sent.unsent()

  // Every booking since it was sent has waited for the tanker to be back.
  others = state.trips.all_with_key(it => it.unsent, trip.tanker).to_list()
  if others.any(((_, other)) => other.starts < trip.returns and trip.starts < other.returns) {
    panic("the tanker was booked while it was on the road")
  }

  spec unsent = trip
  if trip.stops.is_empty() { state.trips.remove(id) } else { state.trips.put(id, trip) }
  proof unsending_keeps_the_rest_valid(state, old state, id, sent, unsent)
}

// This is refused once a tanker has been sent. Otherwise its water could arrive unrecorded, and the
// building could ask again as if it were still dry.
pub fn withdraw(edit state: State, building: Str, now: Moment) {
  claim if succeeds and is_valid(old state) {
    is_revised(state, old state) and is_forgotten(state, building)
  }

  if state.awaited_visits(building).any(visit => visit.is_sent) {
    fail error.conflict("water is already on its way to the building", code: "on_its_way")
  }

  abandon(edit state, building, now)
}

// Closes the building's request, if it has one, and gives up all of its stops.
pub fn abandon(edit state: State, building: Str, now: Moment) {
  claim if is_valid(old state) {
    is_revised(state, old state) and is_forgotten(state, building)
  }

  claim every id: Text {
    state.requests.row(id) is none or state.requests.row(id) == (old state).requests.row(id)
  }

  visits = state.awaited_visits(building)
  for done, visit in visits {
    invariant if has_sound_trips(old state) {
      is_trimmed(state, old state)
        and (every later in done..visits.size { is_current(state, visits[later]) })
        and every earlier in visits[..done] { not is_awaited(state, earlier.trip, building) }
    }

    cut_to(edit state, visit, 0, :withdrawn, now)
    if visit.is_sent { deliveries.mark_delivered(edit state, visit, 0) }
  }

  proof cuts_keep_it_valid(state, old state, :nothing)
  prove if is_valid(old state) {
    every id: Text { not is_awaited(state, id, building) }
  }

  proof valid.awaits_nothing(state, building)
  state.requests.remove(building)
}

// Nothing is on its way to the building or booked for it, so it could be removed.
pub spec fn is_forgotten(state: State, building: Text) -> Bool {
  (every id: Text { not is_awaited(state, id, building) })
    and every time: Moment { tallied(state, :due_by(building, time)) == 0 }
}
