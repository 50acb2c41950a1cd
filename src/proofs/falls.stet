// The terms and lemmas that prove the claims of src/falls.stet.
part of falls

// If the needs are the stored figures, and the shares are what's stored now, then the fall is as
// fair as the rationing.
proof fn stores_the_shares(
  was: State,
  state: State,
  day: Date,
  point: Text,
  start: Moment,
  buildings: [Text],
  needs: [Need],
  shares: [Liters],
) {
  require buildings.size == needs.size == shares.size
  require every at, id in buildings {
    tallied(was, :unsent_to(id, day, point)) == needs[at].room
      and tallied(state, :unsent_to(id, day, point)) == shares[at]
      and fairness.supply(state, id, day, point, start) == needs[at].held + shares[at]
      and fairness.residents(state, id) == needs[at].residents
  }

  require every id: Text {
    buildings.has(id)
      or tallied(state, :unsent_to(id, day, point)) == 0 == tallied(was, :unsent_to(id, day, point))
  }

  require every i, cut in needs {
    every j, served in needs {
      if shares[j] > 0 { is_even(cut, shares[i], served, shares[j]) }
    }
  }

  require every i, need in needs {
    if shares[i] < need.room {
      valid.water_left(state, day, point) < min(
        tallied(was, :unsent_from(day, point)),
        tallied(state, :unsent_from(day, point)) + buildings.size,
      )
    }
  }

  claim is_fair_fall(was, state, day, point, start)
    and is_needed_fall(was, state, day, point, buildings.size)
}

spec fn has_same_others(state: State, was: State, point: Text) -> Bool {
  every id: Text {
    tallied(state, :elsewhere(id, point)) == tallied(was, :elsewhere(id, point))
      and tallied(state, :coming(id)) == tallied(was, :coming(id))
  }
}

// A cut only takes more than it's asked to if there's a setting, which may leave a stop too small.
spec fn is_at_most(liters: Int, most: Int, has_no_setting: Bool) -> Bool {
  liters <= most and (not has_no_setting or liters == most)
}

// The buildings are all that the point's unsent trips stop at, and each need's room is what it's
// booked.
spec fn are_booked(state: State, day: Date, point: Text, buildings: [Text], needs: [Need]) -> Bool {
  valid.are_distinct(buildings) and has_cut(state, day, point, buildings, needs, [], 0)
}

// The first `count` buildings are left with their shares, and the others with what they were
// booked.
spec fn has_cut(
  state: State,
  day: Date,
  point: Text,
  buildings: [Text],
  needs: [Need],
  shares: [Liters],
  count: Int,
) -> Bool {
  is_exact = state.smallest_delivery == 0
  buildings.size == needs.size
    and 0 <= count <= min(shares.size, needs.size)
    and is_at_most(
      tallied(state, :unsent_from(day, point)),
      shares[..count].sum() + needs[count..].sum(need => need.room),
      is_exact,
    )
    and (every id: Text {
      buildings.has(id) or tallied(state, :unsent_to(id, day, point)) == 0
    })
    and every at, id in buildings {
      left = tallied(state, :unsent_to(id, day, point))
      if at < count { is_at_most(left, shares[at], is_exact) } else { left == needs[at].room }
    }
}

// Each is a stop that the building is booked from the point, on a trip of its own.
spec fn are_portions(
  state: State,
  laid: [Portion],
  building: Text,
  day: Date,
  point: Text,
) -> Bool {
  every at, each in laid {
    is_current(state, each.visit)
      and Tally.unsent_to(building, day, point)
        .counts(each.visit.day, each.visit.filling_point, each.visit.is_sent, each.visit.stop)
      and every earlier in 0..at { laid[earlier].visit.trip != each.visit.trip }
  }
}

spec fn taken_by(laid: [Portion]) -> Int { laid.sum(each => each.visit.stop.liters - each.liters) }

// The building is booked at least `least` liters fewer from the point, and nobody has lost anything
// else.
spec fn has_lost(
  state: State,
  was: State,
  building: Text,
  day: Date,
  point: Text,
  least: Int,
) -> Bool {
  cut = tallied(was, :unsent_to(building, day, point))
    - tallied(state, :unsent_to(building, day, point))
  is_at_most(least, cut, was.smallest_delivery == 0)
    and tallied(state, :unsent_from(day, point)) == tallied(was, :unsent_from(day, point)) - cut
    and every id: Text {
      tallied(state, :unsent_to(id, day, point))
          == tallied(was, :unsent_to(id, day, point)) - (if id == building { cut } else { 0 })
        and tallied(state, :elsewhere(id, point)) == tallied(was, :elsewhere(id, point))
        and tallied(state, :coming(id)) == tallied(was, :coming(id))
    }
}

proof fn only_the_allowance_may_not_fit(state: State, was: State, day: Date, point: Text) {
  require identical(state, State { ..was, allowances: state.allowances })
    and state.allowances.differs_only_at(was.allowances, (day, point))
  claim if is_valid(was) { is_valid_but(state, :allowance(day, point)) }
}
