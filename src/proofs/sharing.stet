// The terms and lemmas that prove the claims of src/sharing.stet.
part of sharing

proof fn draws_on_a_link(member: Member) {
  claim every link in member.links { link.liters <= member.from(link.source) }
  claim every source: Size {
    if member.from(source) > 0 {
      any link in member.links { link.source == source and link.liters > 0 }
    }
  }
}

proof fn sources_are_fair(cut: Member, served: Member, sources: [Bool]) {
  claim if are_fair(cut, served, sources) {
    every link in cut.links {
      if is_in(sources, link.source)
          and cut.from(link.source) < link.limit
          and served.from(link.source) > 0 {
        is_even(cut.need, cut.total(), served.need, served.total())
      }
    }
  }
}

// No source of the group takes anyone past a member that could have drawn more on it.
spec fn is_fair(network: Network, group: Group) -> Bool {
  network.has_group(group) and every at in group.members {
    every other in group.members {
      are_fair(network.members[at], network.members[other], group.sources)
    }
  }
}

spec fn are_fair(cut: Member, served: Member, sources: [Bool]) -> Bool {
  every unfilled in cut.links {
    every used in served.links {
      if is_in(sources, used.source)
          and used.source == unfilled.source
          and unfilled.liters < unfilled.limit
          and used.liters > 0 {
        is_even(cut.need, cut.total(), served.need, served.total())
      }
    }
  }
}

spec fn has_reached(network: Network, group: Group, line: Line) -> Bool {
  network.has_group(group) and every at in group.members {
    network.members[at].total() >= share_at(network.members[at].need, line)
  }
}

spec fn stays_within(network: Network, group: Group, line: Line) -> Bool {
  network.has_group(group) and every at in group.members {
    network.members[at].total() <= share_at(network.members[at].need, line)
  }
}

proof fn members_are_even(cut: Member, served: Member, line: Line) {
  claim if cut.total() >= share_at(cut.need, line)
      and served.total() <= share_at(served.need, line) {
    every used in served.links {
      if used.liters > 0 { is_even(cut.need, cut.total(), served.need, served.total()) }
    }
  }

  line_divides(cut.need, cut.total(), served.need, served.total(), line)
}

proof fn one_line_is_fair(network: Network, group: Group, low: Line, line: Line) {
  require low <= line and network.is_under(line, group) and has_reached(network, group, line)
  claim has_reached(network, group, low) and is_fair(network, group)

  prove every at in group.members {
    every other in group.members {
      are_fair(network.members[at], network.members[other], group.sources)
    }
  } by {
    members_are_even(network.members[at], network.members[other], line)
  }
}

proof fn is_still_under(network: Network, group: Group, line: Line, high: Line) {
  require line <= high and network.is_under(line, group)
  claim network.is_under(high, group)
}

proof fn is_still_within(was: Network, network: Network, group: Group, line: Line, high: Line) {
  require line <= high and stays_within(was, group, high)
  require network.is_redrawn(was, group) and network.is_under(line, group)
  claim stays_within(network, group, high)
}

spec fn is_clear(member: Member, sources: [Bool]) -> Bool {
  every link in member.links {
    if is_in(sources, link.source) { link.liters == 0 }
  }
}

spec fn is_cut_at(network: Network, at: Int, source: Int) -> Bool {
  0 <= at < network.members.size
    and network.members[at].total() < network.members[at].need.room
    and any link in network.members[at].links { link.source == source }
}

spec fn cut_count(network: Network, members: [Size], source: Int) -> Int {
  members.count(at => is_cut_at(network, at, source))
}

// Only rounding is left of its water.
spec fn is_spent(network: Network, group: Group, source: Int) -> Bool {
  0 <= source < network.spare.size
    and network.spare[source] <= cut_count(network, group.members, source)
}

spec fn withholds_nothing(network: Network, group: Group) -> Bool {
  network.has_group(group) and every at in group.members {
    every link in network.members[at].links {
      if is_in(group.sources, link.source)
          and link.liters < link.limit
          and network.members[at].total() < network.members[at].need.room {
        is_spent(network, group, link.source)
      }
    }
  }
}

spec fn drawn_on(member: Member, sources: [Bool]) -> Int {
  member.links.sum(link => if is_in(sources, link.source) { link.liters } else { 0 })
}

spec fn drawn_by(members: [Member], group: Group, source: Int) -> Int {
  range_list(0, members.size).sum(at => part_of(members, group, at, source))
}

spec fn part_of(members: [Member], group: Group, at: Int, source: Int) -> Int {
  if 0 <= at < members.size and (any one in group.members { one == at }) {
    members[at].from(source)
  } else {
    0
  }
}

spec fn is_alike(a: Member, b: Member) -> Bool {
  a.links.size == b.links.size and every place, link in a.links {
    link.source == b.links[place].source and link.limit == b.links[place].limit
  }
}

// If the group drew on its sources as it does in `full`, it would empty them, and nobody would pass
// the line. So a group that has to stay under a line has no water to waste.
spec fn could_empty(network: Network, group: Group, line: Line, full: [Member]) -> Bool {
  network.has_group(group)
    and full.size == network.members.size
    and (every at in group.members {
      member = network.members[at]
      is_alike(member, full[at])
        and member.total() - drawn_on(member, group.sources) + drawn_on(full[at], group.sources)
          <= share_at(member.need, line)
    })
    and every source, spare in network.spare {
      if group.sources[source] {
        spare + drawn_by(network.members, group, source) <= drawn_by(full, group, source)
      }
    }
}

proof fn could_still_empty(
  was: Network,
  network: Network,
  group: Group,
  line: Line,
  full: [Member],
) {
  require could_empty(was, group, line, full) and network.is_redrawn(was, group)
  claim could_empty(network, group, line, full)

  prove every source, spare in network.spare {
    spare + drawn_by(network.members, group, source)
      == was.spare[source] + drawn_by(was.members, group, source)
  } by {
    others_draw_the_same(was.members, network.members, group, source)
  }
}

proof fn others_draw_the_same(was: [Member], members: [Member], group: Group, source: Int) {
  require was.size == members.size
  require every at, member in members {
    (any one in group.members { one == at }) or member == was[at]
  }

  claim drawn_by(members, group, source) - drawn_by(was, group, source)
    == members.sum(each => each.from(source)) - was.sum(each => each.from(source))
}

proof fn is_untouched(
  was: Network,
  network: Network,
  group: Group,
  low: Line,
  high: Line,
  full: [Member],
) {
  require can_settle(was, group, low, high, full)
  require network.members.size == was.members.size and network.spare.size == was.spare.size
  require every at in group.members { network.members[at] == was.members[at] }
  require every source, spare in network.spare {
    if group.sources[source] { spare == was.spare[source] }
  }

  claim can_settle(network, group, low, high, full)

  prove every source in 0..network.spare.size {
    drawn_by(network.members, group, source) == drawn_by(was.members, group, source)
  }
}

proof fn higher_could_empty(
  network: Network,
  group: Group,
  short: Short,
  line: Line,
  higher: Group,
  high: Line,
  full: [Member],
) {
  require network.is_divided(short, line, group) and could_empty(network, group, high, full)
  require every at in group.members { higher.members.has(at) != short.members[at] }
  require every at in higher.members { group.members.has(at) }
  require higher.sources.size == group.sources.size
  require every source, is_higher in higher.sources {
    is_higher == (group.sources[source] and not short.sources[source])
  }

  claim could_empty(network, higher, high, full)

  prove every at in higher.members {
    drawn_on(network.members[at], higher.sources) == drawn_on(network.members[at], group.sources)
      and drawn_on(full[at], higher.sources) <= drawn_on(full[at], group.sources)
  }

  // A short member already draws all that it could on a higher source.
  prove every source in 0..network.spare.size {
    if higher.sources[source] {
      drawn_by(full, group, source) - drawn_by(network.members, group, source)
        <= drawn_by(full, higher, source) - drawn_by(network.members, higher, source)
    }
  } by {
    prove every at in 0..full.size {
      if higher.sources[source] {
        part_of(full, group, at, source) - part_of(network.members, group, at, source)
          <= part_of(full, higher, at, source) - part_of(network.members, higher, at, source)
      }
    }
  }
}

spec fn by_source(member: Member, sources: [Bool], source: Int) -> Int {
  if is_in(sources, source) { member.from(source) } else { 0 }
}

proof fn adds_up_by_source(member: Member, sources: [Bool]) {
  claim drawn_on(member, sources)
    == range_list(0, sources.size).sum(source => by_source(member, sources, source))

  prove every link in member.links {
    range_list(0, sources.size).sum(source => link_part(link, sources, source))
      == if is_in(sources, link.source) { link.liters } else { 0 }
  } by {
    counts_once(link, sources, sources.size)
  }

  sum_by_rows_or_columns(
    member.links,
    range_list(0, sources.size),
    (link, source) => link_part(link, sources, source),
    link => if is_in(sources, link.source) { link.liters } else { 0 },
    source => by_source(member, sources, source),
  )
}

spec fn link_part(link: Link, sources: [Bool], source: Int) -> Int {
  if link.source == source and is_in(sources, source) { link.liters } else { 0 }
}

proof fn counts_once(link: Link, sources: [Bool], count: Int) {
  claim range_list(0, count).sum(source => link_part(link, sources, source))
    == if link.source < count and is_in(sources, link.source) { link.liters } else { 0 }

  if count > 0 { counts_once(link, sources, count - 1) }
}

spec fn member_part(members: [Member], group: Group, at: Int) -> Int {
  if 0 <= at < members.size and (any one in group.members { one == at }) {
    drawn_on(members[at], group.sources)
  } else {
    0
  }
}

spec fn source_part(members: [Member], group: Group, source: Int) -> Int {
  if is_in(group.sources, source) { drawn_by(members, group, source) } else { 0 }
}

proof fn adds_up_both_ways(members: [Member], group: Group) {
  claim range_list(0, members.size).sum(at => member_part(members, group, at))
    == range_list(0, group.sources.size).sum(source => source_part(members, group, source))

  prove every at in 0..members.size {
    member_part(members, group, at)
      == range_list(0, group.sources.size).sum(source => if is_in(group.sources, source) {
        part_of(members, group, at, source)
      } else {
        0
      })
  } by {
    adds_up_by_source(members[at], group.sources)
  }

  sum_by_rows_or_columns(
    range_list(0, members.size),
    range_list(0, group.sources.size),
    (at, source) => if is_in(group.sources, source) {
      part_of(members, group, at, source)
    } else {
      0
    },
    at => member_part(members, group, at),
    source => source_part(members, group, source),
  )
}

proof fn is_emptied(network: Network, group: Group, line: Line, full: [Member]) {
  require could_empty(network, group, line, full) and has_reached(network, group, line)
  claim every source, spare in network.spare {
    if group.sources[source] { spare == 0 }
  }

  adds_up_both_ways(network.members, group)
  adds_up_both_ways(full, group)
  prove every at in 0..full.size {
    member_part(full, group, at) <= member_part(network.members, group, at)
  }

  prove range_list(0, full.size).sum(at => member_part(full, group, at))
    <= range_list(0, full.size).sum(at => member_part(network.members, group, at))
  prove every source in 0..group.sources.size {
    source_part(network.members, group, source) <= source_part(full, group, source)
  }

  prove range_list(0, group.sources.size)
      .sum(source => source_part(full, group, source) - source_part(network.members, group, source))
    <= 0
  prove every source in 0..group.sources.size {
    source_part(full, group, source) - source_part(network.members, group, source) <= 0
  }
}

spec fn can_settle(network: Network, group: Group, low: Line, high: Line, full: [Member]) -> Bool {
  low <= high
    and stays_within(network, group, high)
    and (high == top_line or could_empty(network, group, high, full))
}

// The members are between the two lines, and the water is shared fairly and isn't wasted.
spec fn is_settled(network: Network, group: Group, low: Line, high: Line) -> Bool {
  has_reached(network, group, low)
    and stays_within(network, group, high)
    and is_fair(network, group)
    and withholds_nothing(network, group)
    and (high == top_line or every source in 0..network.spare.size {
      if group.sources[source] { is_spent(network, group, source) }
    })
}

spec fn is_split(group: Group, short: Short, lower: Group, higher: Group) -> Bool {
  lower.members == group.members.filter(at => is_in(short.members, at))
    and higher.members == group.members.filter(at => not is_in(short.members, at))
    and lower.sources == short.sources
    and higher.sources.size == group.sources.size
    and every source, is_higher in higher.sources {
      is_higher == (group.sources[source] and not is_in(short.sources, source))
    }
}

proof fn parts_can_settle(
  was: Network,
  network: Network,
  group: Group,
  short: Short,
  lower: Group,
  higher: Group,
  low: Line,
  line: Line,
  high: Line,
  full: [Member],
) {
  require can_settle(was, group, low, high, full)
    and network.is_redrawn(was, group)
    and stays_within(network, group, high)
  require low <= line <= high
    and network.is_divided(short, line, group)
    and is_split(group, short, lower, higher)
  claim can_settle(network, lower, low, line, network.members)
    and can_settle(network, higher, line, high, full)

  if high < top_line {
    could_still_empty(was, network, group, high, full)
    higher_could_empty(network, group, short, line, higher, high, full)
  }
}

proof fn parts_join(
  divided: Network,
  half_done: Network,
  network: Network,
  group: Group,
  short: Short,
  lower: Group,
  higher: Group,
  low: Line,
  line: Line,
  high: Line,
) {
  require low <= line <= high
    and divided.is_divided(short, line, group)
    and is_split(group, short, lower, higher)
  require half_done.is_redrawn(divided, lower) and is_settled(half_done, lower, low, line)
  require network.is_redrawn(half_done, higher) and is_settled(network, higher, line, high)
  claim network.is_redrawn(divided, group) and is_settled(network, group, low, high)

  prove every at in group.members {
    lower.members.has(at) == short.members[at] and higher.members.has(at) != short.members[at]
  }

  prove every at in lower.members { network.members[at] == half_done.members[at] }
  prove every source in 0..network.spare.size {
    cut_count(half_done, lower.members, source) == cut_count(network, lower.members, source)
  } by {
    prove every at in lower.members {
      is_cut_at(half_done, at, source) == is_cut_at(network, at, source)
    }
  }

  prove is_settled(network, lower, low, line)
  prove every source in 0..network.spare.size {
    cut_count(network, lower.members, source) <= cut_count(network, group.members, source)
      and cut_count(network, higher.members, source) <= cut_count(network, group.members, source)
  }

  prove are_apart(network, group, lower, higher)

  parts_are_fair(network, group, lower, higher, line)
  parts_waste_nothing(network, group, lower, higher, low, line, high)
  prove every at in group.members {
    share_at(network.members[at].need, low)
      <= share_at(network.members[at].need, line)
      <= share_at(network.members[at].need, high)
  } by {
    shares_rise(network.members[at].need, low, line)
    shares_rise(network.members[at].need, line, high)
  }
}

// The two parts make up the group. A lower member draws all that it may on a higher source, and a
// higher member nothing on a lower one.
spec fn are_apart(network: Network, group: Group, lower: Group, higher: Group) -> Bool {
  network.has_group(group)
    and network.has_group(lower)
    and network.has_group(higher)
    and (every at in group.members { lower.members.has(at) or higher.members.has(at) })
    and (every source, is_own in group.sources {
      if is_own { lower.sources[source] or higher.sources[source] }
    })
    and (every at in lower.members {
      every link in network.members[at].links {
        if is_in(higher.sources, link.source) { link.liters == link.limit }
      }
    })
    and every at in higher.members {
      every link in network.members[at].links {
        if is_in(lower.sources, link.source) { link.liters == 0 }
      }
    }
}

proof fn parts_are_fair(network: Network, group: Group, lower: Group, higher: Group, line: Line) {
  require are_apart(network, group, lower, higher)
    and is_fair(network, lower)
    and is_fair(network, higher)
  require stays_within(network, lower, line) and has_reached(network, higher, line)
  claim is_fair(network, group)

  prove every at in group.members {
    every other in group.members {
      are_fair(network.members[at], network.members[other], group.sources)
    }
  } by {
    members_are_even(network.members[at], network.members[other], line)
  }
}

proof fn parts_waste_nothing(
  network: Network,
  group: Group,
  lower: Group,
  higher: Group,
  low: Line,
  line: Line,
  high: Line,
) {
  require line <= high and are_apart(network, group, lower, higher)
  require is_settled(network, lower, low, line) and is_settled(network, higher, line, high)
  require every source in 0..network.spare.size {
    cut_count(network, lower.members, source) <= cut_count(network, group.members, source)
      and cut_count(network, higher.members, source) <= cut_count(network, group.members, source)
  }

  claim withholds_nothing(network, group)
  claim high == top_line or every source in 0..network.spare.size {
    if group.sources[source] { is_spent(network, group, source) }
  }
}

// What's true of the settled links is true of the grants that add them up.
proof fn grants_are_well_shared(
  members: [Member],
  water: [Size],
  network: Network,
  everyone: Group,
  grants: [Grants],
) {
  require members.size == network.members.size <= 1 << 56
    and water.size == network.spare.size == grants.size
  require everyone.members.size == members.size
    and every at in 0..members.size { everyone.members[at] == at and everyone.members.has(at) }
  require is_settled(network, everyone, 0, top_line) and every is_own in everyone.sources { is_own }
  require every at, member in network.members {
    member.is_redrawn(members[at], everyone.sources)
      and granted_in_all(grants, at) == member.total()
  }

  require every source, each in grants {
    water[source] - each.values().sum() == network.spare[source]
      and every at, member in network.members { granted(each, at) == member.from(source) }
  }

  claim is_well_shared(grants, members, water)

  prove every cut in network.members {
    every served in network.members {
      every link in cut.links {
        if link.source < water.size
            and cut.from(link.source) < link.limit
            and served.from(link.source) > 0 {
          is_even(cut.need, cut.total(), served.need, served.total())
        }
      }
    }
  } by {
    prove are_fair(cut, served, everyone.sources)
    sources_are_fair(cut, served, everyone.sources)
  }

  prove every member in network.members {
    every link in member.links { link.liters <= member.from(link.source) }
  } by {
    draws_on_a_link(member)
  }

  prove everyone.members == range_list(0, network.members.size)
  prove every source in 0..water.size {
    cut_count(network, everyone.members, source)
      == range_list(0, members.size).count(one => is_left_short(members, grants, one, source))
  } by {
    prove every one in 0..network.members.size {
      is_cut_at(network, one, source) == is_left_short(members, grants, one, source)
    }
  }
}
