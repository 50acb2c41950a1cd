// The terms that prove the claims of src/reports.stet.
part of reports

// The building has lost no water that's on the road, or else it's left with no unsent stop.
spec fn cuts_unsent_first(state: State, was: State, building: Text) -> Bool {
  tallied(state, :coming(building)) == tallied(was, :coming(building))
    or not valid.is_booked(state, building)
}

spec fn are_in_order(visits: [Visit]) -> Bool {
  every at, visit in visits {
    every earlier in 0..at { visits[earlier].stop.arrives <= visit.stop.arrives }
  }
}

// As each visit arrives, the tank has room for the liters of that one and all before it.
spec fn all_fit(kept: [Liters], tank: Tank, visits: [Visit]) -> Bool {
  kept.size == visits.size
    and every at, visit in visits { kept[..at + 1].sum() <= tank.room_at(visit.stop.arrives) }
}

spec fn keeps_all_sent(kept: [Liters], visits: [Visit]) -> Bool {
  kept.size == visits.size
    and every at, visit in visits { not visit.is_sent or kept[at] == visit.stop.liters }
}

spec fn keeps_no_unsent(kept: [Liters], visits: [Visit]) -> Bool {
  kept.size == visits.size and every at, visit in visits { visit.is_sent or kept[at] == 0 }
}

spec fn room_beside_sent(tank: Tank, visits: [Visit], at: Int) -> Int {
  if 0 <= at < visits.size {
    tank.room_at(visits[at].stop.arrives) - visits[..at + 1].sum(visit => sent_liters(visit))
  } else {
    0
  }
}
