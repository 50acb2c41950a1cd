// Shares a fall in a filling point's allowance among the buildings on its unsent trips.
part proofs/falls

import time { Date }
import ./calendar
import ./cuts { PointShortage, Reason }
import ./cutting { cut_to, liters_left }
import ./fairness { is_fair_fall, is_needed_fall }
import ./queue
import ./rationing { Need, highest_line, is_even }
import ./state { Allowance, State }
import ./tank { Liters }
import ./trip { Visit }
import ./turns { Claimant }
import ./valid {
  Tally, cuts_keep_it_valid, has_sound_trips, is_current, is_revised, is_trimmed, is_valid,
  is_valid_but, tallied,
}

// Sets an allowance, and cuts what no longer fits it.
pub fn set_allowance(edit state: State, day: Date, point: Str, liters: Allowance, now: Moment) {
  claim if is_valid(old state) { is_revised(state, old state) }
  claim state.allowances.row((day, point)) == liters
    and state.allowances.differs_only_at((old state).allowances, (day, point))
  spec has_no_setting = (old state).smallest_delivery == 0
  claim if is_valid(old state) and has_no_setting {
    is_fair_fall(old state, state, day, point, calendar.next_start(now))
  }

  claim if is_valid(old state) and has_no_setting {
    is_needed_fall(old state, state, day, point, (old state).booked_from(day, point).size)
  }

  // So the rule on the stored data never refuses it.
  claim if is_valid(old state) and has_no_setting {
    if fairness.checks_fall(old state, state, day, point, now) returns passes { passes }
  }

  // Water that's on its way, or from another point, is left alone.
  claim if is_valid(old state) { has_same_others(state, old state, point) }

  state.allowances.put((day, point), liters)
  spec allowed = state
  proof only_the_allowance_may_not_fit(state, old state, day, point)
  fit_to_allowance(edit state, day, point, now)
  proof cuts_keep_it_valid(state, allowed, :allowance(day, point))
}

// Shares what's left of an allowance among the buildings that are booked on it. What they're booked
// from other points counts toward their supply, and isn't cut.
pub fn fit_to_allowance(edit state: State, day: Date, point: Str, now: Moment) {
  claim identical(state.allowances, (old state).allowances)
  claim if has_sound_trips(old state) {
    is_trimmed(state, old state)
      and has_same_others(state, old state, point)
      and valid.fits_allowance(state, day, point)
  }

  claim if has_sound_trips(old state) and (old state).smallest_delivery == 0 {
    is_fair_fall(old state, state, day, point, calendar.next_start(now))
      and is_needed_fall(old state, state, day, point, (old state).booked_from(day, point).size)
  }

  start = calendar.next_start(now)
  booked = state.booked_from(day, point)
  buildings = booked.keys()
  prove buildings.size == state.booked_from(day, point).size
  needs = buildings.map(id => {
    need = state.need(id, start)
    Need { ..need, held: need.held + state.unsent_elsewhere(id, point), room: booked[id] }
  })

  prove needs.sum(need => need.room) == booked.values().sum()
  shares = fall_shares(state, day, buildings, needs, state.water_left(day, point), start)
  reasons = fall_reasons(state, day, point, buildings, needs, shares, start)
  prove if has_sound_trips(old state) { are_booked(state, day, point, buildings, needs) }
  cut_to_shares(edit state, day, point, buildings, proof_only(needs), shares, reasons, now)
  proof {
    if has_sound_trips(old state) and (old state).smallest_delivery == 0 {
      stores_the_shares(old state, state, day, point, start, buildings, needs, shares)
    }
  }
}

// What each of the buildings keeps of the `water`, by its turn.
fn fall_shares(
  state: State,
  day: Date,
  buildings: [Text],
  needs: [Need],
  water: Size,
  start: Moment,
) -> List<Liters> {
  claim result.size == needs.size and result.sum() <= water
  claim every at, need in needs { result[at] <= need.room }
  claim if state.smallest_delivery == 0 {
    every i, cut in needs {
      (result[i] == cut.room
          or (needs.sum(need => need.room) > water and result.sum() + needs.size > water))
        and every j, served in needs {
          if result[j] > 0 { is_even(cut, result[i], served, result[j]) }
        }
    }
  }

  places = queue.places(state, buildings, start)
  claimants = List.filled_by(
    needs.size,
    at => Claimant.of(needs[at], queue.turn(state, buildings[at], day), places[at]),
  )
  turns.ration(claimants, water)
}

fn cut_to_shares(
  edit state: State,
  day: Date,
  point: Str,
  buildings: [Text],
  needs: ProofOnly<List<Need>>,
  shares: [Liters],
  reasons: [Reason],
  now: Moment,
) {
  spec is_ready = has_sound_trips(old state)
    and are_booked(old state, day, point, buildings, needs)
    and shares.size == needs.size
    and every at, need in needs { shares[at] <= need.room }
  claim identical(state.allowances, (old state).allowances)
  claim if is_ready {
    is_trimmed(state, old state)
      and has_same_others(state, old state, point)
      and has_cut(state, day, point, buildings, needs, shares, buildings.size)
  }

  for at, building in buildings {
    invariant if is_ready { is_trimmed(state, old state) }
    invariant if is_ready { has_cut(state, day, point, buildings, needs, shares, at) }

    cut_to_share(edit state, building, day, point, shares[at], reasons[at], now)
  }
}

// What each of the buildings is told, if its share of a fall is less than it was booked.
fn fall_reasons(
  state: State,
  day: Date,
  point: Str,
  buildings: [Text],
  needs: [Need],
  shares: [Liters],
  start: Moment,
) -> List<Reason> {
  everyone = List.filled_by(buildings.size, at => at)
  kept = everyone.map(at => {
    portions(state, buildings[at], day, point, shares[at])
      .sum(each => Int(liters_left(state, each.visit, each.liters)))
  })

  days = everyone.filter(at => kept[at] > 0).map(at => needs[at].days_with(kept[at]))
  water = state.water_left(day, point)
  shortage = PointShortage(state.filling_point(point).name, water, days, is_trickle: false)

  own_turns = buildings.map(id => queue.turn(state, id, day))
  shown = everyone.map(at => own_turns[at].line_shown(needs[at], shares[at])).max() else 0
  line = max(shown, highest_line(needs, water))
  everyone.map(at => {
    if shares[at] == 0 and own_turns[at].holds_back(needs[at], line) {
      return :waiting_turn(own_turns[at])
    }

    elsewhere = state.unsent_elsewhere(buildings[at], point)
    shortage.reason(state.need(buildings[at], start), kept[at] + elsewhere, elsewhere)
  })
}

// One of a building's stops, and the liters of its share that fall to it.
data Portion { visit: Visit, liters: Liters }

// Lays a building's share on its unsent stops from the point, earliest first.
fn portions(state: State, building: Str, day: Date, point: Str, share: Liters) -> List<Portion> {
  claim every each in result { each.liters <= each.visit.stop.liters }
  claim if has_sound_trips(state) {
    are_portions(state, result, building, day, point)
      and taken_by(result) == max(tallied(state, :unsent_to(building, day, point)) - share, 0)
  }

  visits = state.awaited_visits(building)
  spec own = Tally.unsent_to(building, day, point)
  var laid = List<Portion>(), left = share
  for done, visit in visits {
    invariant every each in laid { visits[..done].has(each.visit) }
    invariant if has_sound_trips(state) {
      are_portions(state, laid, building, day, point)
        and left == max(share - own.in_visits(visits[..done]), 0)
        and taken_by(laid) == max(own.in_visits(visits[..done]) - share, 0)
    }

    if visit.is_sent or visit.day != day or visit.filling_point != point { continue }
    liters = min(visit.stop.liters, left)
    laid.push(Portion { visit, liters })
    left -= liters
  }

  laid
}

// Leaves a building just its share of a point's water.
fn cut_to_share(
  edit state: State,
  building: Str,
  day: Date,
  point: Str,
  share: Liters,
  reason: Reason,
  now: Moment,
) {
  claim if has_sound_trips(old state) { is_trimmed(state, old state) }
  claim if has_sound_trips(old state) {
    cut = max(tallied(old state, :unsent_to(building, day, point)) - share, 0)
    has_lost(state, old state, building, day, point, cut)
  }

  laid = portions(state, building, day, point, share)
  for done, each in laid {
    invariant if has_sound_trips(old state) {
      is_trimmed(state, old state)
        and (every later in done..laid.size { is_current(state, laid[later].visit) })
        and has_lost(state, old state, building, day, point, taken_by(laid[..done]))
    }

    cut_to(edit state, each.visit, each.liters, reason, now)
  }
}
