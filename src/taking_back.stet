// Undoes a departure that a dispatcher has taken back.
part proofs/taking_back

import time { Date }
import ./cutting { cut_to, has_same_trips, is_too_small }
import ./falls
import ./fitting { fit_to_tanker, suits_tanker }
import ./state { State }
import ./trip { Trip }
import ./valid {
  Tally, cuts_keep_it_valid, has_only_changed, has_sound_trips, is_current, is_revised, is_trimmed,
  is_valid, is_valid_but, tallied,
}

// Makes a trip unsent again. While it was sent it kept its stops, whatever became of their tanks,
// its tanker, its lanes or its allowance, so it's fitted to those now. Rationing comes last, to
// share only among the stops that stay.
pub fn unsend(edit state: State, id: Str, now: Moment) {
  claim if is_valid(old state) and is_unrecorded(old state, id) {
    is_revised(state, old state) and is_taken_back(state, old state, id)
  }

  drop_small_stops(edit state, id, now)
  proof cuts_keep_it_valid(state, old state, :nothing)
  Trip { tanker, day, filling_point: point, .. } = state.trip(id)
  remove_departure(edit state, id)
  spec unsent = state
  fit_to_tanker(edit state, tanker, now)
  spec fitted = state
  if state.booked_from(day, point).values().sum() > state.water_left(day, point) {
    falls.fit_to_allowance(edit state, day, point, now)
  }

  proof {
    if is_valid(old state) and is_unrecorded(old state, id) {
      fitting_makes_it_valid(state, fitted, unsent, tanker, day, point)
    }
  }
}

// The trip is sent, and none of its stops is recorded.
pub spec fn is_unrecorded(state: State, id: Text) -> Bool {
  state.trips.row(id) is some(trip)
    and trip.departure is not none
    and every stop in trip.stops { stop.delivered is none }
}

// The trip is unsent or gone, and just its water is no longer drawn. No tank or request has
// changed.
pub spec fn is_taken_back(state: State, was: State, id: Text) -> Bool {
  identical(state, State { ..was, trips: state.trips, allotments: state.allotments })
    and (state.trips.row(id) is not some(trip) or trip.departure is none)
    and every day: Date {
      every point: Text {
        valid.drawn(state, day, point)
          == valid.drawn(was, day, point) - valid.drawn_by_row(was.trips.row(id), day, point)
      }
    }
}

// Cuts the rest of each stop that was cut too small while the trip was sent, if it still is.
fn drop_small_stops(edit state: State, id: Str, now: Moment) {
  spec is_ready = has_sound_trips(old state) and is_unrecorded(old state, id)
  claim if is_ready { is_trimmed(state, old state) and is_unrecorded(state, id) }

  trip = state.trip(id)
  for done, stop in trip.stops {
    invariant if is_ready {
      is_trimmed(state, old state)
        and is_unrecorded(state, id)
        and every later in done..trip.stops.size {
          is_current(state, trip.visit(id, trip.stops[later]))
        }
    }

    visit = trip.visit(id, stop)
    if trip.may_be_cut_too_small(stop) and is_too_small(state, visit, stop.liters) {
      cut_to(edit state, visit, 0, :too_small(state.smallest_for(stop.building)), now)
    }
  }
}

fn remove_departure(edit state: State, id: Str) {
  claim if is_valid(old state)
      and is_unrecorded(old state, id)
      and (old state).trips.row(id) is some(was) {
    is_valid_but(state, :departure(was.tanker, was.day, was.filling_point))
      and is_taken_back(state, old state, id)
      and has_same_trips(state, old state, id)
  }

  sent = state.trip(id)
  trip = sent.unsent()

  // Every booking since it was sent has waited for the tanker to be back.
  others = state.trips.all_with_key(it => it.unsent, trip.tanker).to_list()
  if others.any(((_, other)) => other.starts < trip.returns and trip.starts < other.returns) {
    panic("the tanker was booked while it was on the road")
  }

  spec unsent = trip
  if trip.stops.is_empty() { state.trips.remove(id) } else { state.trips.put(id, trip) }
  proof unsending_keeps_the_rest_valid(state, old state, id, sent, unsent)
}
