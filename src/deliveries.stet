// Records the water that went into a tank, which raises its estimate.
import time { Date }
import ./closing
import ./cutting { cut_to, has_same_trips }
import ./queue
import ./reports
import ./state { Building, State }
import ./tank { History, Inflow, Liters }
import ./trip { Trip, Visit }
import ./valid {
  cuts_keep_it_valid, has_only_changed, has_sound_trips, is_awaited, is_current, is_revised,
  is_trimmed, is_valid, is_valid_but, left_by_cuts,
}

// Records that `liters` went into the tank at `time`.
pub fn record_delivery(edit state: State, visit: Visit, liters: Liters, time: Moment, now: Moment) {
  spec is_due = is_valid(old state) and is_current(old state, visit) and visit.is_sent
  claim if is_due { is_revised(state, old state) }

  cut_to(edit state, visit, min(liters, visit.stop.liters), :not_delivered, now)
  mark_delivered(edit state, visit, liters)
  proof cuts_keep_it_valid(state, old state, :nothing)
  prove if is_due { is_valid(state) }
  if liters > visit.stop.liters { credit_extra(edit state, visit, liters - visit.stop.liters) }

  id = visit.stop.building
  if liters > 0 {
    queue.restart_wait(edit state, id, now)
    closing.note_water(edit state, visit, time, now)
  }

  prove if is_due { is_valid(state) }
  raise_estimate(edit state, id, Inflow { at: time, liters })
  prove if is_due { is_valid_but(state, :tank(id)) }
  reports.fit_to_room(edit state, id, now)
  closing.close_if_served(edit state, visit, time, now)
}

fn raise_estimate(edit state: State, id: Str, inflow: Inflow) {
  claim if is_valid(old state) { is_valid_but(state, :tank(id)) }
  claim identical(state.trips, (old state).trips)

  building = state.building(id)
  var history = building.history else History { tank: building.tank }

  // A level that was reported after the delivery already includes it.
  if building.reported_at <= inflow.at { history.inflows.push(inflow) }
  awaits_more = state.awaited_visits(id).any(visit => visit.is_sent)
  state.buildings.put(id, Building {
    ..building,
    tank: history.estimate(),
    history: if awaits_more { some(history) } else { none },
  })
}

// The tank took `extra` liters more than its stop was left with, so it did have room for those. A
// report that already includes the delivery makes it look as if it hadn't.
fn credit_extra(edit state: State, visit: Visit, extra: Liters) {
  claim if is_valid(old state) { is_revised(state, old state) }

  id = visit.stop.building
  var trip = state.trip(visit.trip), allotment = state.allotment(trip.day, id)
  spec cut = trip
  liters = allotment.undo_room_cuts(extra)
  trip.restore_stop(id, liters)
  spec restored = trip
  state.allotments.put((trip.day, id), allotment)
  state.trips.put(visit.trip, trip)
  proof restoring_keeps_it_valid(state, old state, visit.trip, cut, restored, id, liters)
}

pub fn mark_delivered(edit state: State, visit: Visit, liters: Liters) {
  claim if has_sound_trips(old state)
      and (old state).trips.row(visit.trip) is some(trip)
      and trip.departure is not none {
    is_trimmed(state, old state)
      and has_same_trips(state, old state, visit.trip)
      and not is_awaited(state, visit.trip, visit.stop.building)
  }

  var trip = state.trip(visit.trip)
  trip.mark_delivered(visit.stop.building, liters)
  spec changed = trip
  state.trips.put(visit.trip, trip)
  prove has_only_changed(state, old state, visit.trip, changed)
}

proof fn restoring_keeps_it_valid(
  state: State,
  was: State,
  id: Text,
  cut: Trip,
  restored: Trip,
  building: Text,
  liters: Int,
) {
  require was.trips.row(id) == cut and has_only_changed(state, was, id, restored)
  require restored.is_restored(cut, building, liters)
  require every day: Date {
    every one: Text {
      left_by_cuts(state, day, one)
        == left_by_cuts(was, day, one) + if day == cut.day and one == building { liters } else { 0 }
    }
  }

  claim if is_valid(was) { is_revised(state, was) }
}
