// The terms that prove the claims of src/fitting.stet.
part of fitting

spec fn can_reach(state: State, tanker: Text, building: Text) -> Bool {
  state.tankers.row(tanker) is some(row) and gets_through(state, row.width_cm, building)
}

// Every unsent trip that stops at the building fits its lane.
spec fn is_reachable(state: State, building: Text) -> Bool {
  every id: Text {
    if is_awaited(state, id, building)
        and state.trips.row(id) is some(trip)
        and trip.departure is none {
      can_reach(state, trip.tanker, building)
    }
  }
}

pub spec fn suits_tanker(state: State, tanker: Text) -> Bool {
  every id: Text {
    if state.trips.row(id) is some(trip) and trip.departure is none and trip.tanker == tanker {
      fits_tanker(state, trip, :nothing)
    }
  }
}
