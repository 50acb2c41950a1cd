// Keeps a load from taking one building past three days while it passes over a dry neighbor.
//
// Packing sees to that for the liters that it's given. But later rounds can add to a stop, take
// another point's water from the neighbor, or send it to this one. So the finished day is checked.
import ./loads { Drop, Load }
import ./outcomes
import ./plan { Applicant, Source, Timetable, is_safe }
import ./smallest { least_stop }
import ./tank { Liters }

// Caps the stops of the `kept` loads that do so, or returns none if there are no such loads. Each
// source's kept loads are the first of those in the `timetable`.
pub fn capped(
  kept: Timetable,
  sources: [Source],
  applicants: [Applicant],
  reaches: [List<Size>],
  timetable: Timetable,
) -> Timetable? {
  proved require is_safe(kept, sources, applicants) and is_safe(timetable, sources, applicants)
  claim if result is some(loads) { is_safe(loads, sources, applicants) }

  caps = find_caps(sources, applicants, reaches, timetable)
  if caps.is_empty() { return none }
  List.filled_by(kept.size, source => List.filled_by(kept[source].size, at => {
    load = kept[source][at]
    Load {
      ..load,
      drops: load.drops.map(drop => Drop {
        ..drop,
        cap: min(drop.cap, caps.get((source, at, drop.order)) else drop.cap),
      }),
    }
  }))
}

// A source, the position of one of its loads, and the applicant that it stops at.
type StopKey = (Size, Size, Size)

// A load counts what the ones that start before it bring. Those can't bring more instead, or the
// load would have to be capped again. What's too little for the neighbor's stop may go to those
// that it's bringing up to three days.
fn find_caps(
  sources: [Source],
  applicants: [Applicant],
  reaches: [List<Size>],
  timetable: Timetable,
) -> Map<StopKey, Liters> {
  proved require is_safe(timetable, sources, applicants)

  dry = left_dry(sources, applicants, reaches, timetable)
  var wants = applicants.map(each => each.need.to_three_days())
  var earlier = List.filled(applicants.size, List<(StopKey, Liters)>())
  var caps = Map<StopKey, Liters>()
  for (_, source, at) in in_order(timetable) {
    load = timetable[source][at]
    capacity = sources[source].vehicles[load.vehicle].capacity
    excess = load.drops.sum(drop => {
      max(drop.liters - applicants[drop.order].turn.at_least_smallest(wants[drop.order]), 0)
    })

    has_needless_stop = load.drops.any(drop => wants[drop.order] == 0)
    is_unfair = excess > 0 and dry[source].any(one => {
      (has_needless_stop or excess >= least_stop(applicants[one].turn.smallest, capacity))
        and could_serve(load, sources[source], applicants, one)
    })

    for Drop { order, liters, .. } in load.drops {
      if is_unfair {
        caps[(source, at, order)] = applicants[order].turn.at_least_smallest(wants[order])
        for (stop, brought) in earlier[order] { _ = caps.get_or_insert(stop, brought) }
      }

      earlier[order].push(((source, at, order), liters))
      wants[order] = max(wants[order] - liters, 0)
    }
  }

  caps
}

// Each load's start, its source and its position there.
fn in_order(timetable: Timetable) -> List<(Moment, Size, Size)> {
  var order = List<(Moment, Size, Size)>()
  for source, own in timetable {
    for at, load in own { order.push((load.starts, source, at)) }
  }

  order.sorted()
}

// For each source that may spread its loads, the applicants that it's serving and has no time for,
// and that are left under three days with room for another stop. It's serving those that it brings
// water, and those that it's nearest to.
fn left_dry(
  sources: [Source],
  applicants: [Applicant],
  reaches: [List<Size>],
  timetable: Timetable,
) -> List<List<Size>> {
  proved require is_safe(timetable, sources, applicants)

  var served = timetable.map(own => own.flat_map(load => load.drops.map(drop => drop.order)))
  for at, reach in reaches {
    if reach.first() is some(nearest) { served[nearest].push(at) }
  }

  carried = outcomes.carried(timetable, applicants.size)
  List.filled_by(sources.size, source => {
    if not sources[source].may_spread { return [] }
    left = sources[source].after(timetable[source])
    served[source].filter(at => {
      Applicant { need, turn, .. } = applicants[at]
      carried[at] < need.to_three_days()
        and carried[at] + turn.smallest <= need.room
        and not left.has_time_for(applicants[at])
    })
  })
}

fn could_serve(load: Load, source: Source, applicants: [Applicant], one: Size) -> Bool {
  load.drops.any(drop => drop.order == one)
    or (loads.fits_lane(source.vehicles[load.vehicle].width, applicants[one].lane_width)
      and load.could_go_on_to(
        applicants[one].position,
        source.closes,
        at => applicants[at].position,
      ))
}
