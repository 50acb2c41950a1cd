// A day at every filling point: the water is rationed, and the shares are packed into loads.
import ./address { Position }
import ./catchment
import ./loads { Load, Vehicle, carried_for, fits_lane, last_start, all_fit, take_turns, total_on }
import ./outcomes { Outcome }
import ./rationing { Need }
import ./schedule { schedule }
import ./state { Width }
import ./tank { supply_rank }

// One that `gives_way` only gets a tanker that no other needs.
pub data Applicant { need: Need, position: Position, lane_width: Width?, gives_way: Bool = false }
pub data Source { position: Position, water: Size, vehicles: List<Vehicle>, closes: Moment }

// What's left of a source's water and of its tankers' time, once they've made these loads.
pub fn Source.after(self, loads: [Load]) -> Source {
  proved require total_on(loads) <= @water and take_turns(loads, @vehicles)
  claim result.is_after(self, loads)

  var left = Source { ..self, water: @water - loads.sum(load => load.liters()) }
  for done, load in loads {
    invariant left.has_driven(self, loads[..done]) and left.water == @water - total_on(loads)

    left.vehicles[load.vehicle].free_at = load.returns
  }

  left
}

pub spec fn Source.is_after(self, was: Source, loads: [Load]) -> Bool {
  @water == was.water - total_on(loads) and @has_driven(was, loads)
}

// Each tanker is free from the end of its last load.
spec fn Source.has_driven(self, was: Source, loads: [Load]) -> Bool {
  @position == was.position
    and @closes == was.closes
    and @vehicles.size == was.vehicles.size
    and every at, vehicle in @vehicles {
      first = was.vehicles[at]
      vehicle.capacity == first.capacity
        and vehicle.width == first.width
        and first.free_at <= vehicle.free_at
        and (every load in loads {
          if load.vehicle == at { load.returns <= vehicle.free_at }
        })
        and (vehicle.free_at == first.free_at
          or any load in loads { load.vehicle == at and load.returns == vehicle.free_at })
    }
}

// Whether a tanker that fits the applicant's lane has time for a trip to it.
pub fn Source.has_time_for(self, applicant: Applicant) -> Bool {
  latest = last_start(@position, applicant.position, @closes)
  @vehicles.any(each => each.free_at <= latest and fits_lane(each.width, applicant.lane_width))
}

// Orders applicants by the days of supply that they'd have with these liters.
pub fn Applicant.rank_with(self, liters: Int) -> Int {
  supply_rank(@need.held + liters, @need.residents)
}

// Each source's loads. The `order` of a drop is the position of its applicant.
pub type Timetable = List<List<Load>>

pub data Plan { loads: Timetable, outcomes: List<Outcome> }

pub fn plan_day(sources: [Source], applicants: [Applicant]) -> Plan {
  claim is_safe(result.loads, sources, applicants)

  // Every liter of a tank's room is either carried or cut.
  claim result.outcomes.size == applicants.size
  claim every at, outcome in result.outcomes {
    outcome.carried == carried_in_all(result.loads, at)
      and outcome.carried + outcome.cut == applicants[at].need.room
  }

  reaches = applicants.map(applicant => catchment.sources_in_reach(sources, applicant))
  loads = best_loads(sources, applicants, reaches)
  Plan { loads, outcomes: outcomes.of(sources, applicants, reaches, loads) }
}

// A building can take a busy tanker from one that has no other, while its own next choice stands
// idle. If so, the day is planned again with all who have such a choice giving way. That may be
// more than the idle tankers can serve, so the plan that leaves the driest buildings better off is
// kept.
fn best_loads(sources: [Source], applicants: [Applicant], reaches: [List<Size>]) -> Timetable {
  claim is_safe(result, sources, applicants)

  first = schedule(sources, applicants, reaches)
  choosers = outcomes.could_give_way(sources, applicants, reaches, first) else return first
  yielding =
    List.filled_by(applicants.size, at => Applicant { ..applicants[at], gives_way: choosers[at] })
  prove lanes_of(yielding) == lanes_of(applicants)
  second = schedule(sources, yielding, reaches)
  if driest_first(applicants, second) > driest_first(applicants, first) { second } else { first }
}

fn driest_first(applicants: [Applicant], loads: Timetable) -> List<Int> {
  carried = outcomes.carried(loads, applicants.size)
  List.filled_by(applicants.size, at => applicants[at].rank_with(carried[at])).sorted()
}

pub spec fn lanes_of(applicants: [Applicant]) -> [Width?] {
  applicants.map(each => each.lane_width)
}

pub spec fn carried_in_all(timetable: [List<Load>], applicant: Int) -> Int {
  timetable.sum(loads => carried_for(loads, applicant))
}

// The source has the water for these loads, and its tankers can make them.
pub spec fn Source.can_carry(self, loads: [Load], lanes: [Width?]) -> Bool {
  total_on(loads) <= @water and all_fit(loads, @vehicles, lanes) and take_turns(loads, @vehicles)
}

// No source is overdrawn, and no tank gets more than its room from all of them.
pub spec fn is_safe(timetable: [List<Load>], sources: [Source], applicants: [Applicant]) -> Bool {
  timetable.size == sources.size
    and (every at, source in sources { source.can_carry(timetable[at], lanes_of(applicants)) })
    and every at, applicant in applicants { carried_in_all(timetable, at) <= applicant.need.room }
}
