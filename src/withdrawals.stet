// Gives up a building's request and its stops, as its caretaker asks or leaves.
import error
import ./cutting { cut_to }
import ./deliveries
import ./state { State }
import ./valid {
  cuts_keep_it_valid, has_sound_trips, is_awaited, is_current, is_revised, is_trimmed, is_valid,
  tallied,
}

// This is refused once a tanker has been sent. Otherwise its water could arrive unrecorded, and the
// building could ask again as if it were still dry.
pub fn withdraw(edit state: State, building: Str, now: Moment) {
  claim if succeeds and is_valid(old state) {
    is_revised(state, old state) and is_forgotten(state, building)
  }

  if state.awaited_visits(building).any(visit => visit.is_sent) {
    fail error.conflict("water is already on its way to the building", code: "on_its_way")
  }

  abandon(edit state, building, now)
}

// Closes the building's request, if it has one, and gives up all of its stops.
pub fn abandon(edit state: State, building: Str, now: Moment) {
  claim if is_valid(old state) {
    is_revised(state, old state) and is_forgotten(state, building)
  }

  claim every id: Text {
    state.requests.row(id) is none or state.requests.row(id) == (old state).requests.row(id)
  }

  visits = state.awaited_visits(building)
  for done, visit in visits {
    invariant if has_sound_trips(old state) {
      is_trimmed(state, old state)
        and (every later in done..visits.size { is_current(state, visits[later]) })
        and every earlier in visits[..done] { not is_awaited(state, earlier.trip, building) }
    }

    cut_to(edit state, visit, 0, :withdrawn, now)
    if visit.is_sent { deliveries.mark_delivered(edit state, visit, 0) }
  }

  proof cuts_keep_it_valid(state, old state, :nothing)
  prove if is_valid(old state) {
    every id: Text { not is_awaited(state, id, building) }
  }

  proof valid.awaits_nothing(state, building)
  state.requests.remove(building)
}

// Nothing is on its way to the building or booked for it, so it could be removed.
pub spec fn is_forgotten(state: State, building: Text) -> Bool {
  (every id: Text { not is_awaited(state, id, building) })
    and every time: Moment { tallied(state, :due_by(building, time)) == 0 }
}
