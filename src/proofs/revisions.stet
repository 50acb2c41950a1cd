// The terms and lemmas that prove the claims of src/revisions.stet.
part of revisions

// If the needs are the stored figures, and the shares are what's stored now, then the fall is as
// fair as the rationing.
proof fn stores_the_shares(
  was: State,
  state: State,
  day: Date,
  point: Text,
  start: Moment,
  buildings: [Text],
  needs: [Need],
  shares: [Liters],
) {
  require buildings.size == needs.size == shares.size
  require every at, id in buildings {
    tallied(was, :unsent_to(id, day, point)) == needs[at].room
      and tallied(state, :unsent_to(id, day, point)) == shares[at]
      and fairness.supply(state, id, day, point, start) == needs[at].held + shares[at]
      and fairness.residents(state, id) == needs[at].residents
  }

  require every id: Text {
    buildings.has(id)
      or tallied(state, :unsent_to(id, day, point)) == 0 == tallied(was, :unsent_to(id, day, point))
  }

  require every i, cut in needs {
    every j, served in needs {
      if shares[j] > 0 { is_even(cut, shares[i], served, shares[j]) }
    }
  }

  require every i, need in needs {
    if shares[i] < need.room {
      valid.water_left(state, day, point) < min(
        tallied(was, :unsent_from(day, point)),
        tallied(state, :unsent_from(day, point)) + buildings.size,
      )
    }
  }

  claim is_fair_fall(was, state, day, point, start)
    and is_needed_fall(was, state, day, point, buildings.size)
}

spec fn has_same_others(state: State, was: State, point: Text) -> Bool {
  every id: Text {
    tallied(state, :elsewhere(id, point)) == tallied(was, :elsewhere(id, point))
      and tallied(state, :coming(id)) == tallied(was, :coming(id))
  }
}

// The building is booked `cut` liters fewer from the point, and nobody has lost anything else.
spec fn has_lost(
  state: State,
  was: State,
  building: Text,
  day: Date,
  point: Text,
  cut: Int,
) -> Bool {
  tallied(state, :unsent_from(day, point)) == tallied(was, :unsent_from(day, point)) - cut
    and every id: Text {
      tallied(state, :unsent_to(id, day, point))
          == tallied(was, :unsent_to(id, day, point)) - (if id == building { cut } else { 0 })
        and tallied(state, :elsewhere(id, point)) == tallied(was, :elsewhere(id, point))
        and tallied(state, :coming(id)) == tallied(was, :coming(id))
    }
}

spec fn has_same_trips(state: State, was: State, but: Text) -> Bool {
  every id: Text { id == but or state.trips.row(id) == was.trips.row(id) }
}

// The other stops of the visit's trip are as they were, and so is every other trip.
spec fn has_same_stops(state: State, was: State, visit: Visit) -> Bool {
  has_same_trips(state, was, visit.trip)
    and if was.trips.row(visit.trip) is some(whole) {
      every stop in whole.stops {
        stop.building == visit.stop.building
          or (state.trips.row(visit.trip) is some(trip) and trip.stops.has(stop))
      }
    }
}

spec fn can_reach(state: State, tanker: Text, building: Text) -> Bool {
  state.tankers.row(tanker) is some(row) and gets_through(state, row.width_cm, building)
}

// Every unsent trip that stops at the building fits its lane.
spec fn is_reachable(state: State, building: Text) -> Bool {
  every id: Text {
    if is_awaited(state, id, building)
        and state.trips.row(id) is some(trip)
        and trip.departure is none {
      can_reach(state, trip.tanker, building)
    }
  }
}

proof fn only_the_allowance_may_not_fit(state: State, was: State, day: Date, point: Text) {
  require identical(state, State { ..was, allowances: state.allowances })
    and state.allowances.differs_only_at(was.allowances, (day, point))
  claim if is_valid(was) { is_valid_but(state, :allowance(day, point)) }
}

proof fn restoring_keeps_it_valid(
  state: State,
  was: State,
  id: Text,
  cut: Trip,
  restored: Trip,
  building: Text,
  liters: Int,
) {
  require was.trips.row(id) == cut and has_only_changed(state, was, id, restored)
  require restored.is_restored(cut, building, liters)
  require every day: Date {
    every one: Text {
      left_by_cuts(state, day, one)
        == left_by_cuts(was, day, one) + if day == cut.day and one == building { liters } else { 0 }
    }
  }

  claim if is_valid(was) { is_revised(state, was) }
}
