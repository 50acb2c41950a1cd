// A day at every filling point: the water is rationed, and the shares are packed into loads.
import ./address { Position }
import ./catchment
import ./loads { Load, Vehicle, carried_for, fits_lane, last_start }
import ./outcomes { Outcome }
import ./rationing { Need }
import ./schedule { schedule }
import ./state { Width }
import ./tank { supply_rank }

// One that `gives_way` only gets a tanker that no other needs.
pub data Applicant { need: Need, position: Position, lane_width: Width?, gives_way: Bool = false }
pub data Source { position: Position, water: Size, vehicles: List<Vehicle>, closes: Moment }

// What's left of a source's water and of its tankers' time, once they've made these loads.
pub fn Source.after(self, loads: [Load]) -> Source {
  var left = Source { ..self, water: @water - loads.sum(load => load.liters()) }
  for load in loads { left.vehicles[load.vehicle].free_at = load.returns }
  left
}

// Whether a tanker that fits the applicant's lane has time for a trip to it.
pub fn Source.has_time_for(self, applicant: Applicant) -> Bool {
  latest = last_start(@position, applicant.position, @closes)
  @vehicles.any(each => each.free_at <= latest and fits_lane(each.width, applicant.lane_width))
}

// Orders applicants by the days of supply that they'd have with these liters.
pub fn Applicant.rank_with(self, liters: Int) -> Int {
  supply_rank(@need.held + liters, @need.residents)
}

// Each source's loads. The `order` of a drop is the position of its applicant.
pub type Timetable = List<List<Load>>

pub data Plan { loads: Timetable, outcomes: List<Outcome> }

pub fn plan_day(sources: [Source], applicants: [Applicant]) -> Plan {
  claim is_safe(result, sources, applicants)

  reaches = applicants.map(applicant => catchment.sources_in_reach(sources, applicant))
  loads = best_loads(sources, applicants, reaches)

  // Nothing is proved of the flow that shares the water, so what comes of it is checked.
  for at, source in sources {
    if not fits(loads[at], source) { panic("a tanker or an allowance is overdrawn") }
  }

  Plan { loads, outcomes: outcomes.of(sources, applicants, reaches, loads) }
}

// A building can take a busy tanker from one that has no other, while its own next choice stands
// idle. If so, the day is planned again with all who have such a choice giving way. That may be
// more than the idle tankers can serve, so the plan that leaves the driest buildings better off is
// kept.
fn best_loads(sources: [Source], applicants: [Applicant], reaches: [List<Size>]) -> Timetable {
  first = schedule(sources, applicants, reaches)
  choosers = outcomes.could_give_way(sources, applicants, reaches, first) else return first
  yielding =
    List.filled_by(applicants.size, at => Applicant { ..applicants[at], gives_way: choosers[at] })
  second = schedule(sources, yielding, reaches)
  if driest_first(applicants, second) > driest_first(applicants, first) { second } else { first }
}

fn driest_first(applicants: [Applicant], loads: Timetable) -> List<Int> {
  carried = outcomes.carried(loads, applicants.size)
  List.filled_by(applicants.size, at => applicants[at].rank_with(carried[at])).sorted()
}

fn fits(loads: [Load], source: Source) -> Bool {
  loads.all(load => load.liters() <= source.vehicles[load.vehicle].capacity)
    and loads.sum(load => load.liters()) <= source.water
}

// No load is over its tanker's capacity, no source's water is overdrawn, no tank gets more than its
// room from all of the sources, and every liter of that room is either carried or cut.
spec fn is_safe(plan: Plan, sources: [Source], applicants: [Applicant]) -> Bool {
  plan.loads.size == sources.size
    and plan.outcomes.size == applicants.size
    and (every at, source in sources {
      plan.loads[at].sum(load => load.drops.sum(drop => drop.liters)) <= source.water
        and every load in plan.loads[at] {
          load.vehicle < source.vehicles.size
            and load.drops.sum(drop => drop.liters) <= source.vehicles[load.vehicle].capacity
        }
    })
    and (every i, outcome in plan.outcomes {
      plan.loads.sum(loads => carried_for(loads, i)) == outcome.carried
        and outcome.carried + outcome.cut == applicants[i].need.room
    })
}
