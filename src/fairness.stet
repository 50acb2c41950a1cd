// Rules 4 and 8, as the stored rows show them. Each has a check that runs on the changes that it's
// about, and a plain statement that the code is proved to keep, and that the check is proved to
// pass.
import time { Date }
import ./calendar
import ./state { State }
import ./tank { Residents, supply_rank }
import ./valid { has_sound_trips, tallied }

// What a building would end with.
data Supply { liters: Int, residents: Residents }

fn Supply.rank(self) -> Int { supply_rank(@liters, @residents) }

// Whether it would have as much for each resident as `cut`, even if that had another liter.
fn Supply.passes(self, cut: Supply) -> Bool {
  @liters * cut.residents >= (cut.liters + 1) * @residents
}

// What's in a building's tank or on its way, and what it's booked from this point and the others.
pub spec fn supply(state: State, id: Text, day: Date, point: Text, time: Moment) -> Int {
  valid.held(state, id, time)
    + tallied(state, :elsewhere(id, point))
    + tallied(state, :unsent_to(id, day, point))
}

pub spec fn residents(state: State, id: Text) -> Int {
  state.buildings.row(id)?.tank.residents else 0
}

spec fn is_cut(before: State, after: State, id: Text, day: Date, point: Text) -> Bool {
  tallied(after, :unsent_to(id, day, point)) < tallied(before, :unsent_to(id, day, point))
}

// Nobody who still gets the point's water ends with more for each resident than one who has lost
// some, apart from a liter of rounding.
pub spec fn is_fair_fall(
  before: State,
  after: State,
  day: Date,
  point: Text,
  time: Moment,
) -> Bool {
  every cut: Text {
    every served: Text {
      if is_cut(before, after, cut, day, point)
          and tallied(after, :unsent_to(served, day, point)) > 0 {
        supply(after, served, day, point, time) * residents(after, cut)
          < (supply(after, cut, day, point, time) + 1) * residents(after, served)
      }
    }
  }
}

// Nobody is cut while there's enough, and less than a liter is left for each of the `count`
// buildings that were booked.
pub spec fn is_needed_fall(
  before: State,
  after: State,
  day: Date,
  point: Text,
  count: Int,
) -> Bool {
  water = valid.water_left(after, day, point)
  every id: Text {
    if is_cut(before, after, id, day, point) {
      water < tallied(before, :unsent_from(day, point))
        and water < tallied(after, :unsent_from(day, point)) + count
    }
  }
}

// Whether a change of one allowance has cut the right buildings.
pub fn checks_fall(before: State, after: State, day: Date, point: Str, now: Moment) -> Bool {
  claim if has_sound_trips(before)
      and has_sound_trips(after)
      and is_fair_fall(before, after, day, point, calendar.next_start(now))
      and is_needed_fall(before, after, day, point, before.booked_from(day, point).size) {
    result
  }

  (was, kept) = (before.booked_from(day, point), after.booked_from(day, point))
  cut = was.keys().filter(id => (kept.get(id) else 0) < was[id])
  if cut.is_empty() { return true }

  prove if has_sound_trips(before) and has_sound_trips(after) {
    is_cut(before, after, cut[0], day, point)
  }

  water = after.water_left(day, point)
  if water >= min(was.values().sum(), kept.values().sum() + was.size) { return false }

  start = calendar.next_start(now)
  served = kept.keys().filter(id => kept[id] > 0)
  best = served.max_by(id => supply_after_fall(after, id, point, kept[id], start).rank())
    else return true
  top = supply_after_fall(after, best, point, kept[best], start)
  for id in cut {
    own = supply_after_fall(after, id, point, kept.get(id) else 0, start)
    prove if has_sound_trips(before) and has_sound_trips(after) {
      is_cut(before, after, id, day, point)
        and tallied(after, :unsent_to(best, day, point)) > 0
        and own.liters == supply(after, id, day, point, start)
        and top.liters == supply(after, best, day, point, start)
    }

    if top.passes(own) { return false }
  }

  true
}

fn supply_after_fall(state: State, id: Str, point: Str, kept: Int, start: Moment) -> Supply {
  claim if has_sound_trips(state) {
    result.liters == valid.held(state, id, start) + tallied(state, :elsewhere(id, point)) + kept
      and result.residents == residents(state, id)
  }

  need = state.need(id, start)
  Supply { liters: need.held + state.unsent_elsewhere(id, point) + kept, residents: need.residents }
}
