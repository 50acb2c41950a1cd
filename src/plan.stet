// A day at every filling point: the water is rationed, and the shares are packed into loads.
import ./address { Position }
import ./catchment
import ./loads { Load, Order, Packing, Vehicle, carried_for, pack }
import ./outcomes { Outcome }
import ./rationing { Need }
import ./sharing { Grant, Link, Member }
import ./state { Width }
import ./tank { supply_rank }

pub data Applicant { need: Need, position: Position, lane_width: Width? }
pub data Source { position: Position, water: Size, vehicles: List<Vehicle>, closes: Moment }

// Orders applicants by the days of supply that they'd have with these liters.
pub fn Applicant.rank_with(self, liters: Int) -> Int {
  supply_rank(@need.held + liters, @need.residents)
}

// Each source's loads. The `order` of a drop is the position of its applicant.
pub type Timetable = List<List<Load>>

pub data Plan { loads: Timetable, outcomes: List<Outcome> }

pub fn plan_day(sources: [Source], applicants: [Applicant]) -> Plan {
  claim is_safe(result, sources, applicants)

  reaches = applicants.map(applicant => catchment.sources_in_reach(sources, applicant))
  loads = schedule(sources, applicants, reaches)

  // Nothing is proved of the flow that shares the water, so what comes of it is checked.
  for at, source in sources {
    if not fits(loads[at], source) { panic("a tanker or an allowance is overdrawn") }
  }

  Plan { loads, outcomes: outcomes.of(sources, applicants, reaches, loads) }
}

fn fits(loads: [Load], source: Source) -> Bool {
  loads.all(load => load.liters() <= source.vehicles[load.vehicle].capacity)
    and loads.sum(load => load.liters()) <= source.water
}

// No load is over its tanker's capacity, no source's water is overdrawn, no tank gets more than its
// room from all of the sources, and every liter of that room is either carried or cut.
spec fn is_safe(plan: Plan, sources: [Source], applicants: [Applicant]) -> Bool {
  plan.loads.size == sources.size
    and plan.outcomes.size == applicants.size
    and (every at, source in sources {
      plan.loads[at].sum(load => load.drops.sum(drop => drop.liters)) <= source.water
        and every load in plan.loads[at] {
          load.vehicle < source.vehicles.size
            and load.drops.sum(drop => drop.liters) <= source.vehicles[load.vehicle].capacity
        }
    })
    and (every i, outcome in plan.outcomes {
      plan.loads.sum(loads => carried_for(loads, i)) == outcome.carried
        and outcome.carried + outcome.cut == applicants[i].need.room
    })
}

// Each round packs the whole day again, and gains less than the one before.
const extra_rounds = 3

// If the tankers can't carry a building's share, as when only one small one fits its lane, that
// water is offered to the buildings that were rationed.
fn schedule(sources: [Source], applicants: [Applicant], reaches: [List<Size>]) -> Timetable {
  var limits = applicants.map(each => each.need.room), loads: Timetable = []
  for _ in 0..=extra_rounds {
    members = List.filled_by(applicants.size, at => Member {
      building: at,
      need: Need { ..applicants[at].need, room: limits[at] },
      links: reaches[at].map(source => Link { source, limit: limits[at] }),
    })

    grants = sharing.share(members, sources.map(source => source.water))
    packings = List.filled_by(sources.size, at => pack_grants(sources[at], applicants, grants[at]))
    loads = packings.map(packing => packing.loads)
    if packings.all(packing => packing.left.sum() == 0) { break }

    carried = outcomes.carried(loads, applicants.size)
    for source, packing in packings {
      for at, grant in grants[source] {
        if packing.left[at] > 0 { limits[grant.building] = carried[grant.building] }
      }
    }
  }

  loads
}

fn pack_grants(source: Source, applicants: [Applicant], grants: [Grant]) -> Packing {
  orders = grants.map(grant => {
    Applicant { need, position, lane_width } = applicants[grant.building]
    Order { position, lane_width, held: need.held, residents: need.residents, liters: grant.liters }
  })

  var packing = pack(source.position, source.vehicles, orders, source.closes)
  for edit load in packing.loads {
    for edit drop in load.drops { drop.order = grants[drop.order].building }
  }

  packing
}
