// Cuts one stop, and records why. Whatever is left of it keeps its arrival period.
import time { Date }
import ./closing
import ./cuts { Cut, Reason }
import ./smallest { least_stop }
import ./state { State }
import ./tank { Liters }
import ./trip { Visit }
import ./valid {
  Tally, has_only_changed, has_sound_trips, is_awaited, is_current, is_trimmed, left_by_cuts,
  tallied,
}

// Every cut of a stop comes here. A stop that has lapsed was lost already, so `reason` isn't why.
pub fn cut_to(edit state: State, visit: Visit, kept: Liters, reason: Reason, now: Moment) {
  require kept <= visit.stop.liters
  proved require kept <= visit.stop.liters
  claim if has_sound_trips(old state) and is_current(old state, visit) {
    is_trimmed(state, old state)
      and has_same_stops(state, old state, visit)
      and (visit.is_sent or kept > 0 or not is_awaited(state, visit.trip, visit.stop.building))
      and (not visit.is_sent or state.trips.row(visit.trip) is not none)
      and every tally: Tally {
        tallied(state, tally)
          == tallied(old state, tally)
            - if tally.at_visit(visit) > 0 {
              visit.stop.liters - left_by_cut(old state, visit, kept)
            } else {
              0
            }
      }
  }

  // It leaves no unsent stop too small.
  claim if has_sound_trips(old state)
      and is_current(old state, visit)
      and not visit.is_sent
      and kept < visit.stop.liters
      and state.trips.row(visit.trip) is some(trip) {
    every stop in trip.stops {
      if stop.building == visit.stop.building {
        not valid.is_too_small(state, trip.tanker, stop.building, stop.liters)
      }
    }
  }

  if kept == visit.stop.liters { return }
  left = liters_left(state, visit, kept)
  is_small_on_road = visit.is_sent and kept > 0 and is_too_small(state, visit, kept)
  closing.note_cut(edit state, visit, now)
  var trip = state.trip(visit.trip)
  trip.cut_stop(visit.stop, left, is_small_on_road)
  record_cut(edit state, trip.day, visit.stop.building, Cut {
    at: now,
    liters: visit.stop.liters - kept,
    reason: if visit.has_lapsed(now) { :not_sent } else { reason },
  })

  if left < kept {
    rest = Cut {
      at: now,
      liters: kept,
      reason: :too_small(state.smallest_for(visit.stop.building)),
    }

    record_cut(edit state, trip.day, visit.stop.building, rest)
  }

  // A trip with no stops is dropped.
  if trip.stops.is_empty() {
    state.trips.remove(visit.trip)
    prove has_only_changed(state, old state, visit.trip, none)
  } else {
    spec changed = trip
    state.trips.put(visit.trip, trip)
    prove has_only_changed(state, old state, visit.trip, changed)
  }
}

// What a stop ends with if it's cut to `kept`. An unsent one is dropped if that's too few liters.
pub fn liters_left(state: State, visit: Visit, kept: Liters) -> Liters {
  claim result == left_by_cut(state, visit, kept)

  is_dropped =
    not visit.is_sent and 0 < kept < visit.stop.liters and is_too_small(state, visit, kept)
  if is_dropped { 0 } else { kept }
}

pub fn is_too_small(state: State, visit: Visit, liters: Liters) -> Bool {
  claim result == valid.is_too_small(state, visit.tanker, visit.stop.building, liters)

  liters < least_stop(
    state.smallest_for(visit.stop.building),
    state.tanker(visit.tanker).capacity_liters,
  )
}

pub fn record_cut(edit state: State, day: Date, building: Str, cut: Cut) {
  claim identical(state, State { ..old state, allotments: state.allotments })
  claim every date: Date {
    every id: Text {
      left_by_cuts(state, date, id)
        == left_by_cuts(old state, date, id)
          - if date == day and id == building { cut.liters } else { 0 }
    }
  }

  if cut.liters == 0 { return }
  if not state.allotments.update((day, building), allotment => allotment.add(cut)) {
    panic("only a building with an allotment is cut")
  }
}

spec fn left_by_cut(state: State, visit: Visit, kept: Int) -> Int {
  is_dropped = not visit.is_sent
    and kept < visit.stop.liters
    and valid.is_too_small(state, visit.tanker, visit.stop.building, kept)
  if is_dropped { 0 } else { kept }
}

pub spec fn has_same_trips(state: State, was: State, but: Text) -> Bool {
  every id: Text { id == but or state.trips.row(id) == was.trips.row(id) }
}

// The other stops of the visit's trip are as they were, and so is every other trip.
pub spec fn has_same_stops(state: State, was: State, visit: Visit) -> Bool {
  has_same_trips(state, was, visit.trip)
    and if was.trips.row(visit.trip) is some(whole) {
      every stop in whole.stops {
        stop.building == visit.stop.building
          or (state.trips.row(visit.trip) is some(trip) and trip.stops.has(stop))
      }
    }
}
