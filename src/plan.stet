// A day at every filling point: the water is rationed, and the shares are packed into loads.
//
// This is the top of the planner, which sees no stored rows. src/booking.stet gives it each filling
// point as a source and each building as an applicant, and stores the loads that it returns.
//
//   plan               picks the best of up to four plans, which differ in whether loads are
//                      spread, and whether those who have a choice give way
//     catchment        finds the sources in each applicant's reach
//     schedule         plans it one way, by repeating these steps in rounds (see phases)
//       kept_stops     1. works out the most that the last round's kept stops could bring
//       sharing        2. with no setting, shares all of the water toward equal days
//         flow              gets the shares from the sources that each applicant may draw on
//       parts          2. with a setting, shares it so that no source's part is too small
//         seats             first decides whose turn has come, until any stops are kept
//         turn_sharing      then shares by turns, as if parts could be any size, by way of flow
//       kept_stops     3. refills the kept stops from the shares
//       loads          4. packs the rest into new loads. If tankers run out of time, their stops
//                         are kept, and there's another round
//       passing_over   5. if not, caps any load that breaks rule 10, which takes another round too
//     moves            moves loads to free trips for dry buildings (rule 15), and schedules again
//     outcomes         says what each applicant lacks, and why
//
// Under all of these, rationing and turns say how one pool of water is shared.
//
// Three functions make room at a source by moving others off it, and none can do another's job:
// - `Network.move_liters_off` may move any number of liters, so it can always find the most room
//   that there is. The proofs of rules 4 and 8 rest on that.
// - `Parts.move_parts_off` may leave no part too small, so it can only try some moves, and may
//   miss.
// - `Seating.try_moving_seats_off` moves whole seats, and only on trial. Rule 3 needs each source's
//   offer to be known before the next building comes.
part proofs/plan

import ./address { Position }
import ./catchment
import ./loads {
  Load, Site, Vehicle, all_fit, are_in_sequence, carried_for, fits_lane, last_start, liters_on,
  total_on,
}
import ./moves
import ./outcomes { Outcome }
import ./rationing { Need, is_even }
import ./schedule { Schedule, schedule, schedule_from }
import ./state { Width }
import ./tank { supply_rank }
import ./turns { Turn }

// The lower `ticket` has waited longer. One that `gives_way` only gets a tanker that no other
// needs.
pub data Applicant {
  need: Need,
  position: Position,
  lane_width: Width?,
  ticket: Int = 0,
  gives_way: Bool = false,
  turn: Turn = Turn {},
}

// Applicants take turns whenever the setting is above 0.
pub fn has_turns(applicants: [Applicant]) -> Bool {
  claim result == not has_no_turns(applicants)

  applicants.any(each => each.turn.smallest > 0)
}

pub spec fn has_no_turns(applicants: [Applicant]) -> Bool {
  every each in applicants { each.turn.smallest == 0 }
}

// One that `may_spread` its loads among neighbors does so if its tankers are too few.
pub data Source {
  position: Position,
  water: Size,
  vehicles: List<Vehicle>,
  closes: Moment,
  may_spread: Bool = false,
}

// What's left of a source's water and of its tankers' time, once they've made these loads.
pub fn Source.after(self, loads: [Load]) -> Source {
  proved require total_on(loads) <= @water and are_in_sequence(loads, @vehicles)
  claim result.is_after(self, loads)

  var left = Source { ..self, water: @water - liters_on(loads) }
  for load in loads { left.vehicles[load.vehicle].free_at = load.returns }

  left
}

pub spec fn Source.is_after(self, was: Source, loads: [Load]) -> Bool {
  @water == was.water - total_on(loads) and @has_driven(was, loads)
}

// Each tanker is free from the end of its last load.
spec fn Source.has_driven(self, was: Source, loads: [Load]) -> Bool {
  @position == was.position
    and @closes == was.closes
    and @vehicles.size == was.vehicles.size
    and every at, vehicle in @vehicles {
      first = was.vehicles[at]
      vehicle.capacity == first.capacity
        and vehicle.width == first.width
        and first.free_at <= vehicle.free_at
        and (every load in loads {
          if load.vehicle == at { load.returns <= vehicle.free_at }
        })
        and (vehicle.free_at == first.free_at
          or any load in loads { load.vehicle == at and load.returns == vehicle.free_at })
    }
}

// Whether a tanker that fits the applicant's lane has time for a trip to it.
pub fn Source.has_time_for(self, applicant: Applicant) -> Bool {
  latest = last_start(@position, applicant.position, @closes)
  @vehicles.any(each => each.free_at <= latest and fits_lane(each.width, applicant.lane_width))
}

// Orders applicants by the days of supply that they'd have with these liters.
pub fn Applicant.rank_with(self, liters: Int) -> Int {
  supply_rank(@need.held + liters, @need.residents)
}

// Each source's loads. The `order` of a drop is the position of its applicant.
pub type Timetable = List<List<Load>>

// A plan `has_settled` unless the rounds that find it were cut short.
pub data Plan { loads: Timetable, outcomes: List<Outcome>, has_settled: Bool }

pub fn plan_day(sources: [Source], applicants: [Applicant]) -> Plan {
  claim is_safe(result.loads, sources, applicants)

  // Every liter of a tank's room is either carried, or cut for a reason.
  claim result.outcomes.size == applicants.size
  claim every at, outcome in result.outcomes {
    outcome.carried == carried_in_all(result.loads, at)
      and outcome.carried + outcome.cut == applicants[at].need.room
      and (outcome.cut == 0 or outcome.lack is not none)
  }

  claim if has_no_turns(applicants) {
    wastes_nothing(result.loads, sources, applicants, catchment.reaches(sources, applicants))
  }

  claim if has_no_turns(applicants) and result.has_settled {
    is_fair(result.loads, sources, applicants, catchment.reaches(sources, applicants))
  }

  reaches = catchment.reaches(sources, applicants)
  Schedule { loads, has_settled } = spread_if_short(sources, applicants, reaches)
  Plan { loads, outcomes: outcomes.of(sources, applicants, reaches, loads), has_settled }
}

// Spreading a load among neighbors costs stops, so it's only tried if someone would lack a tanker.
fn spread_if_short(sources: [Source], applicants: [Applicant], reaches: [List<Size>]) -> Schedule {
  proved require are_reaches(reaches, sources, applicants)
  claim result.keeps_rules(sources, applicants, reaches)

  first = best_schedule(sources, applicants, reaches)
  lacks = outcomes.of(sources, applicants, reaches, first.loads).map(outcome => outcome.lack)
  if not lacks.any(lack => lack is some(:tankers | :tankers_at(_))) { return first }

  spreading = sources.map(source => Source { ..source, may_spread: true })
  with_moves(best_schedule(spreading, applicants, reaches), spreading, applicants, reaches)
}

// Each of these plans the rest of the day again, which can leave room for more moves.
const max_replans = 10

// Moves loads to other tankers for as long as that serves a dry building which has nothing.
fn with_moves(
  take planned: Schedule,
  sources: [Source],
  applicants: [Applicant],
  reaches: [List<Size>],
) -> Schedule {
  proved require are_reaches(reaches, sources, applicants)
    and planned.keeps_rules(sources, applicants, reaches)
  claim result.keeps_rules(sources, applicants, reaches)

  var tries = moves.Tries()
  for _ in 0..max_replans {
    kept = moves.serve_dry(sources, applicants, reaches, planned.loads, edit tries) else break
    planned = schedule_from(kept, sources, applicants, reaches)
  }

  planned
}

// A building can take a busy tanker from one that has no other, while its own next choice stands
// idle. If so, the day is planned again with all who have such a choice giving way. That may be
// more than the idle tankers can serve, so the plan that leaves the driest buildings better off is
// kept.
fn best_schedule(sources: [Source], applicants: [Applicant], reaches: [List<Size>]) -> Schedule {
  proved require are_reaches(reaches, sources, applicants)
  claim result.keeps_rules(sources, applicants, reaches)

  first = schedule(sources, applicants, reaches)
  choosers = outcomes.could_give_way(sources, applicants, reaches, first.loads) else return first
  yielding =
    List.filled_by(applicants.size, at => Applicant { ..applicants[at], gives_way: choosers[at] })
  second = schedule(sources, yielding, reaches)
  proof giving_way_changes_no_rule(second, sources, applicants, yielding, reaches)
  is_better = driest_first(applicants, second.loads) > driest_first(applicants, first.loads)
  if is_better { second } else { first }
}

fn driest_first(applicants: [Applicant], loads: Timetable) -> List<Int> {
  carried = outcomes.carried(loads, applicants.size)
  List.filled_by(applicants.size, at => applicants[at].rank_with(carried[at])).sorted()
}

pub spec fn sites_of(applicants: [Applicant]) -> [Site] {
  applicants.map(each => Site { lane_width: each.lane_width, smallest: each.turn.smallest })
}

pub spec fn carried_in_all(timetable: [List<Load>], applicant: Int) -> Int {
  timetable.sum(loads => carried_for(loads, applicant))
}

// The source has the water for these loads, and its tankers can make them.
pub spec fn Source.can_carry(self, loads: [Load], sites: [Site]) -> Bool {
  total_on(loads) <= @water
    and all_fit(loads, @vehicles, sites)
    and are_in_sequence(loads, @vehicles)
}

// No source is overdrawn, and no tank gets more than its room from all of them.
pub spec fn is_safe(timetable: [List<Load>], sources: [Source], applicants: [Applicant]) -> Bool {
  timetable.size == sources.size
    and (every at, source in sources { source.can_carry(timetable[at], sites_of(applicants)) })
    and every at, applicant in applicants { carried_in_all(timetable, at) <= applicant.need.room }
}

pub spec fn are_reaches(reaches: [List<Size>], sources: [Source], applicants: [Applicant]) -> Bool {
  reaches.size == applicants.size and every reach in reaches {
    every source in reach { source < sources.size }
  }
}

// After these loads, a tanker that fits the applicant's lane would still have time for a trip to
// it.
pub spec fn Source.could_serve(self, applicant: Applicant, loads: [Load]) -> Bool {
  latest = last_start(@position, applicant.position, @closes)
  any at, vehicle in @vehicles {
    (applicant.lane_width is not some(width) or vehicle.width <= width)
      and vehicle.free_at <= latest
      and every load in loads {
        if load.vehicle == at { load.returns <= latest }
      }
  }
}

// The applicant is cut, and the source is in its reach.
pub spec fn is_cut_near(
  timetable: [List<Load>],
  applicants: [Applicant],
  reaches: [List<Size>],
  at: Int,
  source: Int,
) -> Bool {
  0 <= at < min(applicants.size, reaches.size)
    and carried_in_all(timetable, at) < applicants[at].need.room
    and any each in reaches[at] { each == source }
}

pub spec fn cut_in_reach(
  timetable: [List<Load>],
  applicants: [Applicant],
  reaches: [List<Size>],
  source: Int,
) -> Int {
  range_list(0, applicants.size)
    .count(at => is_cut_near(timetable, applicants, reaches, at, source))
}

// A source that could serve a building that's cut takes no other building past it.
pub spec fn is_fair(
  timetable: [List<Load>],
  sources: [Source],
  applicants: [Applicant],
  reaches: [List<Size>],
) -> Bool {
  timetable.size == sources.size and every source, loads in timetable {
    every at, cut in applicants {
      if is_cut_near(timetable, applicants, reaches, at, source)
          and sources[source].could_serve(cut, loads) {
        every other, served in applicants {
          if carried_for(loads, other) > 0 {
            is_even(
              cut.need,
              carried_in_all(timetable, at),
              served.need,
              carried_in_all(timetable, other),
            )
          }
        }
      }
    }
  }
}

// Nor has it any water left, apart from a liter for each building in reach that's cut.
pub spec fn wastes_nothing(
  timetable: [List<Load>],
  sources: [Source],
  applicants: [Applicant],
  reaches: [List<Size>],
) -> Bool {
  timetable.size == sources.size and every source, loads in timetable {
    every at, cut in applicants {
      if is_cut_near(timetable, applicants, reaches, at, source)
          and sources[source].could_serve(cut, loads) {
        sources[source].water - total_on(loads)
          <= cut_in_reach(timetable, applicants, reaches, source)
      }
    }
  }
}
