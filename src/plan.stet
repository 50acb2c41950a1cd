// One filling point's day: its water is rationed, and the shares are packed into loads.
import ./address { Position }
import ./loads { Load, Order, Vehicle, carried_for, pack }
import ./rationing { Need, ration }
import ./state { Width }
import ./tank { Liters }

pub data Applicant { need: Need, position: Position, lane_width: Width? }
pub data Source { position: Position, water: Size, vehicles: List<Vehicle>, closes: Moment }

// What became of the room in one tank: the liters that are carried, and those that are cut for lack
// of water and for lack of a tanker.
pub data Outcome { carried: Liters, rationed: Liters, uncarried: Liters }

pub data Plan { loads: List<Load>, outcomes: List<Outcome> }

// Each round packs the whole day again, and gains less than the one before.
const extra_rounds = 3

// If the tankers can't carry a building's share, as when only one small one fits its lane, that
// water is offered to the buildings that were rationed.
pub fn plan_day(source: Source, applicants: [Applicant]) -> Plan {
  claim is_safe(result, source, applicants)

  var best = plan_within(source, applicants, applicants.map(each => each.need.room))
  for _ in 0..extra_rounds {
    if best.outcomes.all(each => each.uncarried == 0)
        or best.outcomes.all(each => each.rationed == 0) {
      break
    }

    limits: List<Liters> = best.outcomes.map(each => if each.uncarried > 0 {
      each.carried
    } else {
      Liters(each.carried + each.rationed)
    })

    next = plan_within(source, applicants, limits)
    if next.carried() <= best.carried() { break }
    best = next
  }

  best
}

fn Plan.carried(self) -> Int { @outcomes.sum(outcome => Int(outcome.carried)) }

// No load is over its tanker's capacity, no tank gets more than its room, the water isn't
// overdrawn, and every liter of each tank's room is either carried or has a reason.
spec fn is_safe(plan: Plan, source: Source, applicants: [Applicant]) -> Bool {
  plan.outcomes.size == applicants.size
    and (every load in plan.loads {
      load.vehicle < source.vehicles.size
        and load.drops.sum(drop => drop.liters) <= source.vehicles[load.vehicle].capacity
    })
    and (every i, outcome in plan.outcomes {
      carried_for(plan.loads, i) == outcome.carried
        and outcome.carried + outcome.rationed + outcome.uncarried == applicants[i].need.room
    })
    and plan.outcomes.sum(outcome => outcome.carried) <= source.water
}

// Plans as if each applicant could take no more than its limit.
fn plan_within(source: Source, applicants: [Applicant], limits: [Liters]) -> Plan {
  require limits.size == applicants.size
  claim is_safe(result, source, applicants)

  needs = List.filled_by(applicants.size, at => Need { ..applicants[at].need, room: limits[at] })
  shares = ration(needs, source.water)
  orders = List.filled_by(applicants.size, at => {
    Applicant { need, position, lane_width } = applicants[at]
    Order { position, lane_width, held: need.held, residents: need.residents, liters: shares[at] }
  })

  packing = pack(source.position, source.vehicles, orders, source.closes)
  outcomes = List.filled_by(applicants.size, at => Outcome {
    carried: shares[at] - packing.left[at],
    rationed: limits[at] - shares[at],
    uncarried: applicants[at].need.room - limits[at] + packing.left[at],
  })

  Plan { loads: packing.loads, outcomes }
}
