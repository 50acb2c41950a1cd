// The stops that a round of planning has kept: the most that they could bring, the amounts that
// leave none of them too small, and refilling them once the water has been shared again.
part proofs/kept_stops

import ./loads {
  Drop, Load, all_fit, are_distinct, are_in_sequence, carried_for, is_enough, liters_for, total_on,
}
import ./phases { Phase }
import ./plan { Applicant, Source, sites_of }
import ./rationing { Need, ration }
import ./sharing { Grants, granted }
import ./smallest { Smallest, is_worth_a_stop, least_stop }
import ./state { Capacity }
import ./tank { Liters }

pub fn all_topped_up(source: Source, served: [Applicant], kept: [Load]) -> List<Load> {
  proved require all_fit(kept, source.vehicles, sites_of(served))
  claim all_fit(result, source.vehicles, sites_of(served))

  kept.filter_map(load => topped_up(source, served, load))
}

// The most that a kept load could bring to each of its stops, if its spare room is shared fairly.
// `served` counts the kept loads as delivered. It's none if every stop is capped to nothing.
fn topped_up(source: Source, served: [Applicant], load: Load) -> Load? {
  proved require load.fits(source.vehicles, sites_of(served))
  claim if result is some(full) { full.fits(source.vehicles, sites_of(served)) }

  capped = load.drops.map(drop => min(drop.liters, drop.cap))
  needs = load.drops.map(drop => {
    need = served[drop.order].need
    Need { ..need, room: (drop.cap - drop.liters).clamp(0, need.room) }
  })

  capacity = source.vehicles[load.vehicle].capacity
  extras = ration(needs, capacity - capped.sum())
  drops = List
    .filled_by(extras.size, at => Drop { ..load.drops[at], liters: capped[at] + extras[at] })
    .filter(drop => is_worth_a_stop(drop.liters, served[drop.order].turn.smallest, capacity))
  if drops.is_empty() { none } else { some(Load { ..load, drops }) }
}

// The amounts that a source can bring a building. Its kept stops take from `least` up to `kept`
// liters. With a new stop as well, they take `more` or any amount above that. In a late round
// they're pinned, and the building should have the `pinned` liters that it takes to make them all.
pub data Sizes { least: Liters, kept: Size, more: Size, pinned: Size = 0 }

pub fn Sizes.of_new_stops(smallest: Smallest) -> Sizes {
  Sizes { least: smallest, kept: 0, more: smallest }
}

pub fn Sizes.round_down(self, liters: Liters) -> Liters {
  if liters < @least { 0 } else if liters < @more { min(liters, @kept) } else { liters }
}

pub fn Sizes.allow(self, liters: Liters) -> Bool {
  liters >= @pinned and @round_down(liters) == liters
}

// For each applicant that these loads stop at.
pub fn sizes(
  source: Source,
  applicants: [Applicant],
  fullest: [Load],
  phase: Phase,
) -> Map<Size, Sizes> {
  var all = Map<Size, Sizes>()
  for load in fullest {
    for drop in load.drops {
      smallest = applicants[drop.order].turn.smallest
      least = least_stop(smallest, source.vehicles[load.vehicle].capacity)
      edit own = all.get_or_insert(drop.order, Sizes { least, kept: 0, more: smallest })
      own.kept += drop.liters
      own.more += least
      if phase is :late { own.pinned += least }
    }
  }

  all
}

// Moves as much of what's `due` to each applicant as will fit onto its kept stops. A stop that gets
// nothing, or too little, is dropped, and the later ones are brought forward.
pub fn refill(
  source: Source,
  applicants: [Applicant],
  fullest: [Load],
  edit due: Grants,
  phase: Phase,
) -> List<Load> {
  proved require all_fit(fullest, source.vehicles, sites_of(applicants))
  proved require every at, _ in due { at < applicants.size }
  claim all_fit(result, source.vehicles, sites_of(applicants))
    and are_in_sequence(result, source.vehicles)
  claim takes_from(result, old due, due) and every at, _ in due { at < applicants.size }

  var refilled = List<Load>()
  var held_back = to_hold_back(source, applicants, fullest, copy due, phase)
  for load in fullest {
    invariant all_fit(refilled, source.vehicles, sites_of(applicants))

    capacity = source.vehicles[load.vehicle].capacity
    drops = refill_drops(load.drops, capacity, applicants, edit due, edit held_back)
    if not drops.is_empty() { refilled.push(Load { ..load, drops }) }
  }

  spec untimed = refilled
  loads.retime(source.position, source.vehicles, edit refilled, order => applicants[order].position)
  proof carry_the_same(untimed, refilled)
  refilled
}

fn refill_drops(
  fullest: [Drop],
  capacity: Capacity,
  applicants: [Applicant],
  edit due: Grants,
  edit held_back: Map<Size, Size>,
) -> List<Drop> {
  proved require are_distinct(fullest)
  claim (every drop in result { drop.liters > 0 })
    and are_distinct(result)
    and every drop in result {
      any full in fullest { full.order == drop.order }
    }

  claim every drop in result {
    drop.order < applicants.size
      and is_enough(drop.liters, applicants[drop.order].turn.smallest, capacity)
  }

  claim result.sum(drop => drop.liters) <= fullest.sum(drop => drop.liters)
  claim result.sum(drop => drop.liters) + due.values().sum() == (old due).values().sum()
  claim every at: Size {
    liters_for(result, at) + granted(due, at) == granted(old due, at)
  }

  claim every at, _ in due {
    (old due).has(at) or any full in fullest { full.order == at }
  }

  var drops = List<Drop>()
  for done, full in fullest {
    invariant are_distinct(drops) and every drop in drops {
      any i in 0..done { fullest[i].order == drop.order }
    }

    invariant drops.sum(drop => drop.liters) <= fullest[..done].sum(drop => drop.liters)

    smallest = applicants[full.order].turn.smallest
    var most = full.liters
    if edit held_back.get(full.order) is some(lacking) {
      spared = min(lacking, Size(most - least_stop(smallest, capacity)))
      lacking -= spared
      most -= spared
    }

    edit owed = due.get_or_insert(full.order, 0)
    liters = min(most, owed)
    if is_worth_a_stop(liters, smallest, capacity) {
      owed -= liters
      drops.push(Drop { ..full, liters })
    }
  }

  drops
}

// Kept stops are filled earliest first. Where that would leave too little for an applicant's next
// stop, or for a new one, this is what to hold back from them, if they can spare it. In an early
// round, a stop may be left with nothing.
fn to_hold_back(
  source: Source,
  applicants: [Applicant],
  fullest: [Load],
  take due: Grants,
  phase: Phase,
) -> Map<Size, Size> {
  var can_spare = Map<Size, Int>(), unfilled = Map<Size, Size>(), held_back = Map<Size, Size>()
  for load in fullest {
    for Drop { order, liters, .. } in load.drops {
      least = least_stop(applicants[order].turn.smallest, source.vehicles[load.vehicle].capacity)
      if least == 0 { continue }
      edit owed = due.get_or_insert(order, 0)
      if owed == 0 and phase is :early { continue }

      can_spare.get_or_insert(order, 0) += liters - least
      unfilled.get_or_insert(order, 0) += max(liters - owed, 0)
      if owed < least { held_back[order] = unfilled[order] }
      owed -= min(owed, liters)
    }
  }

  for at, owed in due {
    if 0 < owed < applicants[at].turn.smallest {
      held_back[at] = applicants[at].turn.smallest - owed
    }
  }

  held_back.retain((at, liters) => liters <= (can_spare.get(at) else 0))
  held_back
}
