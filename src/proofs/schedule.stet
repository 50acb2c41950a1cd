// The terms and lemmas that prove the claims of src/schedule.stet.
part of schedule

spec fn are_left(left: [Source], sources: [Source], loads: [List<Load>]) -> Bool {
  left.size == sources.size == loads.size
    and every at, each in left { each.is_after(sources[at], loads[at]) }
}

spec fn are_served(served: [Applicant], applicants: [Applicant], loads: [List<Load>]) -> Bool {
  served.size == applicants.size
    and sites_of(served) == sites_of(applicants)
    and every at, each in served {
      Applicant { need, position, lane_width, turn, .. } = applicants[at]
      each.position == position
        and each.lane_width == lane_width
        and each.turn == turn
        and each.need.residents == need.residents
        and each.need.held == need.held + carried_in_all(loads, at)
        and each.need.room == need.room - carried_in_all(loads, at)
    }
}

proof fn loads_join(source: Source, first: [Load], left: Source, second: [Load], sites: [Site]) {
  require source.can_carry(first, sites)
    and left.is_after(source, first)
    and left.can_carry(second, sites)
  claim source.can_carry(first + second, sites)
}

proof fn days_join(
  sources: [Source],
  applicants: [Applicant],
  first: [List<Load>],
  left: [Source],
  served: [Applicant],
  second: [List<Load>],
  both: [List<Load>],
) {
  require is_safe(first, sources, applicants) and is_safe(second, left, served)
  require are_left(left, sources, first) and are_served(served, applicants, first)
  require both.size == sources.size and every at, loads in both { loads == first[at] + second[at] }
  claim is_safe(both, sources, applicants)
  claim every at in 0..applicants.size {
    carried_in_all(both, at) == carried_in_all(first, at) + carried_in_all(second, at)
  }

  prove every one in 0..applicants.size {
    carried_in_all(both, one) == carried_in_all(first, one) + carried_in_all(second, one)
  }
}

spec fn Attempt.is_sound(self, source: Source, sites: [Site]) -> Bool {
  source.can_carry(@refilled, sites)
    and @left.is_after(source, @refilled)
    and @left.can_carry(@packed, sites)
    and @due.values().sum() <= @left.water
    and (every at, _ in @due { at < sites.size })
    and every at in @stranded { at < sites.size }
}

// It carries no more than was granted, and all of it unless someone was stranded.
spec fn Attempt.carries(self, grants: Grants, count: Int) -> Bool {
  (@stranded.size > 0 or total_on(@refilled) + total_on(@packed) == grants.values().sum())
    and every at in 0..min(count, 1 << 56) {
      liters = carried_for(@refilled, at) + carried_for(@packed, at)
      liters <= granted(grants, at) and (@stranded.size > 0 or liters == granted(grants, at))
    }
}

proof fn attempts_are_safe(
  sources: [Source],
  applicants: [Applicant],
  grants: [Grants],
  attempts: [Attempt],
  loads: [List<Load>],
) {
  require sources.size == grants.size == attempts.size == loads.size and applicants.size <= 1 << 56
  require every at, applicant in applicants { granted_in_all(grants, at) <= applicant.need.room }
  require every at, each in attempts {
    each.is_sound(sources[at], sites_of(applicants))
      and each.carries(grants[at], applicants.size)
      and loads[at] == each.refilled + each.packed
  }

  claim is_safe(loads, sources, applicants)

  prove every one in 0..applicants.size {
    carried_in_all(loads, one) <= granted_in_all(grants, one)
  }
}

spec fn is_renumbered(load: Load, was: Load, numbers: [Size]) -> Bool {
  load.vehicle == was.vehicle
    and load.starts == was.starts
    and load.returns == was.returns
    and load.drops.size == was.drops.size
    and every at, drop in was.drops {
      drop.order < numbers.size and load.drops[at] == Drop { ..drop, order: numbers[drop.order] }
    }
}

proof fn the_rest_is_used(
  sources: [Source],
  applicants: [Applicant],
  reaches: [List<Size>],
  first: [List<Load>],
  left: [Source],
  served: [Applicant],
  second: [List<Load>],
  both: [List<Load>],
) {
  require are_left(left, sources, first)
    and are_served(served, applicants, first)
    and wastes_nothing(second, left, served, reaches)
  require both.size == sources.size and every at, loads in both { loads == first[at] + second[at] }
  require every at in 0..applicants.size {
    carried_in_all(both, at) == carried_in_all(first, at) + carried_in_all(second, at)
  }

  claim wastes_nothing(both, sources, applicants, reaches)

  prove every source in 0..sources.size {
    cut_in_reach(both, applicants, reaches, source) == cut_in_reach(second, served, reaches, source)
  } by {
    prove every at in 0..applicants.size {
      is_cut_near(both, applicants, reaches, at, source)
        == is_cut_near(second, served, reaches, at, source)
    }
  }

  prove every source in 0..sources.size {
    every at, each in applicants {
      if sources[source].could_serve(each, both[source]) {
        left[source].could_serve(served[at], second[source])
      }
    }
  }
}

proof fn still_has_time(
  source: Source,
  first: [Load],
  left: Source,
  second: [Load],
  applicant: Applicant,
) {
  require left.is_after(source, first)
  claim if source.could_serve(applicant, first + second) {
    left.could_serve(applicant, second) and left.could_serve(applicant, [])
  }
}

spec fn Round.is_sound(
  self,
  sources: [Source],
  applicants: [Applicant],
  reaches: [List<Size>],
) -> Bool {
  is_safe(@loads, sources, applicants)
    and is_safe(@kept, sources, applicants)
    and (not @is_settled
      or not has_no_turns(applicants)
      or (is_fair(@loads, sources, applicants, reaches)
        and wastes_nothing(@loads, sources, applicants, reaches)))
}

// Each applicant's links are to sources in its reach, and it may draw freely on any that has time.
spec fn are_linked(
  members: [Member],
  left: [Source],
  applicants: [Applicant],
  reaches: [List<Size>],
) -> Bool {
  members.size == applicants.size
    and are_reaches(reaches, left, applicants)
    and every at, member in members { is_linked(member, left, applicants[at], reaches[at]) }
}

spec fn is_linked(member: Member, left: [Source], applicant: Applicant, reach: [Size]) -> Bool {
  member.need == applicant.need
    and (every link in member.links { reach.has(link.source) and link.liters == 0 })
    and every source in reach {
      if source < left.size and left[source].could_serve(applicant, []) and member.need.room > 0 {
        any link in member.links { link.source == source and link.limit == member.need.room }
      }
    }
}

// If the loads are just what was granted, and no source has more time than its links counted on,
// then they're as well shared as the grants.
proof fn settled_is_fair(
  sources: [Source],
  applicants: [Applicant],
  reaches: [List<Size>],
  left: [Source],
  members: [Member],
  grants: [Grants],
  attempts: [Attempt],
  loads: [List<Load>],
) {
  require sources.size == grants.size == attempts.size == loads.size == left.size
    and applicants.size <= 1 << 56
  require are_linked(members, left, applicants, reaches)
    and is_well_shared(grants, members, sources.map(source => source.water))
  require every at, each in attempts {
    each.left.is_after(sources[at], each.refilled)
      and each.left.vehicles == left[at].vehicles
      and left[at].position == sources[at].position
      and left[at].closes == sources[at].closes
      and each.stranded.size == 0
      and each.carries(grants[at], applicants.size)
      and loads[at] == each.refilled + each.packed
  }

  claim is_fair(loads, sources, applicants, reaches)
    and wastes_nothing(loads, sources, applicants, reaches)

  prove every at, each in loads {
    every one in 0..applicants.size { carried_for(each, one) == granted(grants[at], one) }
  }

  prove every at, each in loads { total_on(each) == grants[at].values().sum() }
  prove every one in 0..applicants.size {
    carried_in_all(loads, one) == granted_in_all(grants, one)
  }

  prove every source, each in attempts {
    every applicant in applicants {
      if sources[source].could_serve(applicant, loads[source]) {
        left[source].could_serve(applicant, [])
      }
    }
  } by {
    still_has_time(sources[source], each.refilled, each.left, each.packed, applicant)
  }

  prove every source in 0..sources.size {
    every at, cut in applicants {
      if is_cut_near(loads, applicants, reaches, at, source)
          and sources[source].could_serve(cut, loads[source]) {
        any link in members[at].links {
          link.source == source and granted(grants[source], at) < link.limit
        }
      }
    }
  } by {
    prove granted(grants[source], at) <= granted_in_all(grants, at)
  }

  prove every source in 0..sources.size {
    range_list(0, members.size).count(one => is_left_short(members, grants, one, source))
      <= cut_in_reach(loads, applicants, reaches, source)
  } by {
    prove every one in 0..members.size {
      if is_left_short(members, grants, one, source) {
        is_cut_near(loads, applicants, reaches, one, source)
      }
    }
  }
}
