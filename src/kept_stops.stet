// What a source can bring on the stops that a round of planning has kept, if none may be too small.
import ./loads { Drop, Load }
import ./phases { Phase }
import ./plan { Applicant, Source }
import ./sharing { Grants }
import ./smallest { Smallest, least_stop }
import ./tank { Liters }

// The amounts that a source can bring a building. Its kept stops take from `least` up to `kept`
// liters. With a new stop as well, they take `more` or any amount above that. In a late round
// they're pinned, and the building should have the `pinned` liters that it takes to make them all.
pub data Sizes { least: Liters, kept: Size, more: Size, pinned: Size = 0 }

pub fn Sizes.of_new_stops(smallest: Smallest) -> Sizes {
  Sizes { least: smallest, kept: 0, more: smallest }
}

pub fn Sizes.round_down(self, liters: Liters) -> Liters {
  if liters < @least { 0 } else if liters < @more { min(liters, @kept) } else { liters }
}

pub fn Sizes.allow(self, liters: Liters) -> Bool {
  liters >= @pinned and @round_down(liters) == liters
}

// For each applicant that these loads stop at.
pub fn sizes(
  source: Source,
  applicants: [Applicant],
  fullest: [Load],
  phase: Phase,
) -> Map<Size, Sizes> {
  var all = Map<Size, Sizes>()
  for load in fullest {
    for drop in load.drops {
      smallest = applicants[drop.order].turn.smallest
      least = least_stop(smallest, source.vehicles[load.vehicle].capacity)
      edit own = all.get_or_insert(drop.order, Sizes { least, kept: 0, more: smallest })
      own.kept += drop.liters
      own.more += least
      if phase is :late { own.pinned += least }
    }
  }

  all
}

// Kept stops are filled earliest first. Where that would leave too little for an applicant's next
// stop, or for a new one, this is what to hold back from them, if they can spare it. In an early
// round, a stop may be left with nothing.
pub fn to_hold_back(
  source: Source,
  applicants: [Applicant],
  fullest: [Load],
  take due: Grants,
  phase: Phase,
) -> Map<Size, Size> {
  var can_spare = Map<Size, Int>(), unfilled = Map<Size, Size>(), held_back = Map<Size, Size>()
  for load in fullest {
    for Drop { order, liters, .. } in load.drops {
      least = least_stop(applicants[order].turn.smallest, source.vehicles[load.vehicle].capacity)
      if least == 0 { continue }
      edit owed = due.get_or_insert(order, 0)
      if owed == 0 and phase is :early { continue }

      can_spare.get_or_insert(order, 0) += liters - least
      unfilled.get_or_insert(order, 0) += max(liters - owed, 0)
      if owed < least { held_back[order] = unfilled[order] }
      owed -= min(owed, liters)
    }
  }

  for at, owed in due {
    if 0 < owed < applicants[at].turn.smallest {
      held_back[at] = applicants[at].turn.smallest - owed
    }
  }

  held_back.retain((at, liters) => liters <= (can_spare.get(at) else 0))
  held_back
}
