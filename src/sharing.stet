// Rations the water of several sources, when each building can only draw on some of them.
//
// The buildings start as one group, with one rationing line for all of their water. If that water
// can't get to some of them, those and the sources that they've emptied become a group with a lower
// line, and the rest one with a higher line. So a source never takes one building past another that
// is cut and could have drawn more on it.
import ./flow { Group, Link, Member, Network, Short, is_in }
import ./rationing {
  Line, Need, highest_line, is_even, line_divides, share_at, shares_rise, top_line,
}
import ./tank { Liters }

// The liters that one source gives, by the member's position, and in that order.
pub type Grants = Map<Size, Liters>

pub spec fn granted(grants: Grants, at: Size) -> Int { grants.get(at) else 0 }

pub spec fn granted_in_all(grants: [Grants], at: Size) -> Int {
  grants.sum(each => granted(each, at))
}

// Returns what each source gives. `water` is what each has. With `moves_back`, a member gives up
// what it has booked elsewhere if its first source has water to spare.
pub fn share(take members: List<Member>, water: [Size], moves_back: Bool = true) -> List<Grants> {
  proved require every member in members {
    every link in member.links { link.source < water.size and link.liters == 0 }
  }

  claim result.size == water.size
  claim every source, grants in result {
    grants.values().sum() <= water[source] and every at, _ in grants { at < (old members).size }
  }

  claim every at, member in old members { granted_in_all(result, at) <= member.need.room }

  // A source takes nobody past a building that's cut and could have drawn more on it.
  claim every at, cut in old members {
    every link in cut.links {
      if granted(result[link.source], at) < link.limit {
        every other, served in old members {
          if granted(result[link.source], other) > 0 {
            is_even(
              cut.need,
              granted_in_all(result, at),
              served.need,
              granted_in_all(result, other),
            )
          }
        }
      }
    }
  }

  everyone = Group {
    members: List.filled_by(members.size, at => Size(at)),
    sources: List.filled(water.size, true),
  }

  var network = Network { members, spare: copy water }
  prove every at in 0..network.members.size {
    everyone.members[at] == at and everyone.members.has(at)
  }

  prove every member in network.members { member.total() == 0 }
  prove every source in 0..water.size { network.water(source) == water[source] }
  settle(edit network, everyone, 0, top_line, moves_back)
  prove every cut in network.members {
    every served in network.members {
      every link in cut.links {
        if cut.from(link.source) < link.limit and served.from(link.source) > 0 {
          is_even(cut.need, cut.total(), served.need, served.total())
        }
      }
    }
  } by {
    prove are_fair(cut, served, everyone.sources)
    sources_are_fair(cut, served, everyone.sources)
  }

  grants_of(network.members, water.size)
}

fn grants_of(members: [Member], source_count: Size) -> List<Grants> {
  proved require every member in members {
    every link in member.links { link.source < source_count }
  }

  claim result.size == source_count
  claim every source, grants in result {
    grants.values().sum() == members.sum(member => member.from(source))
      and (every at, _ in grants { at < members.size })
      and every at, member in members { granted(grants, at) == member.from(source) }
  }

  claim every at, member in members { granted_in_all(result, at) == member.total() }

  var grants = List.filled(source_count, Grants())
  for at, member in members {
    invariant grants.size == source_count
    invariant every source, each in grants {
      each.values().sum() == members[..at].sum(one => one.from(source))
        and (every other, _ in each { other < at })
        and every other in 0..at { granted(each, other) == members[other].from(source) }
    }

    invariant every other in 0..at { granted_in_all(grants, other) == members[other].total() }

    prove granted_in_all(grants, at) == 0
    add_grants(edit grants, at, member)
  }

  grants
}

fn add_grants(edit grants: List<Grants>, at: Size, member: Member) {
  proved require every link in member.links { link.source < grants.size }
  claim grants.size == (old grants).size
  claim every source, each in grants {
    each.values().sum() == (old grants)[source].values().sum() + member.from(source)
      and granted(each, at) == granted((old grants)[source], at) + member.from(source)
      and every other: Size {
        other == at or each.get(other) == (old grants)[source].get(other)
      }
  }

  claim granted_in_all(grants, at) == granted_in_all(old grants, at) + member.total()
  claim every other: Size {
    other == at or granted_in_all(grants, other) == granted_in_all(old grants, other)
  }

  for place, link in member.links {
    invariant grants.size == (old grants).size
    invariant every source, each in grants {
      done = member.links[..place].sum(one => if one.source == source { one.liters } else { 0 })
      each.values().sum() == (old grants)[source].values().sum() + done
        and granted(each, at) == granted((old grants)[source], at) + done
        and every other: Size {
          other == at or each.get(other) == (old grants)[source].get(other)
        }
    }

    if link.liters > 0 { grants[link.source].get_or_insert(at, 0) += link.liters }
  }
}

proof fn draws_on_a_link(member: Member) {
  claim every link in member.links { link.liters <= member.from(link.source) }
  claim every source: Size {
    if member.from(source) > 0 {
      any link in member.links { link.source == source and link.liters > 0 }
    }
  }
}

proof fn sources_are_fair(cut: Member, served: Member, sources: [Bool]) {
  claim if are_fair(cut, served, sources) {
    every link in cut.links {
      if is_in(sources, link.source)
          and cut.from(link.source) < link.limit
          and served.from(link.source) > 0 {
        is_even(cut.need, cut.total(), served.need, served.total())
      }
    }
  }

  draws_on_a_link(cut)
  draws_on_a_link(served)
}

// No source of the group takes anyone past a member that could have drawn more on it.
spec fn is_fair(network: Network, group: Group) -> Bool {
  network.has_group(group) and every at in group.members {
    every other in group.members {
      are_fair(network.members[at], network.members[other], group.sources)
    }
  }
}

spec fn are_fair(cut: Member, served: Member, sources: [Bool]) -> Bool {
  every unfilled in cut.links {
    every used in served.links {
      if is_in(sources, used.source)
          and used.source == unfilled.source
          and unfilled.liters < unfilled.limit
          and used.liters > 0 {
        is_even(cut.need, cut.total(), served.need, served.total())
      }
    }
  }
}

spec fn has_reached(network: Network, group: Group, line: Line) -> Bool {
  network.has_group(group) and every at in group.members {
    network.members[at].total() >= share_at(network.members[at].need, line)
  }
}

spec fn stays_within(network: Network, group: Group, line: Line) -> Bool {
  network.has_group(group) and every at in group.members {
    network.members[at].total() <= share_at(network.members[at].need, line)
  }
}

proof fn members_are_even(cut: Member, served: Member, line: Line) {
  claim if cut.total() >= share_at(cut.need, line)
      and served.total() <= share_at(served.need, line) {
    every used in served.links {
      if used.liters > 0 { is_even(cut.need, cut.total(), served.need, served.total()) }
    }
  }

  line_divides(cut.need, cut.total(), served.need, served.total(), line)
}

// Shares a group's water afresh, at lines from `low` to `high`.
// allow(may-not-terminate): each part has fewer members or sources, or else a higher `low`
fn settle(edit network: Network, group: Group, low: Line, high: Line, moves_back: Bool) {
  proved require low <= high and stays_within(network, group, high)
  claim network.is_redrawn(old network, group)
  claim has_reached(network, group, low) and stays_within(network, group, high)
  claim is_fair(network, group)

  (short, line) = draw_to_one_line(edit network, group, low, high, moves_back) else return

  // A link between the two parts stays as it is, since a short member has drawn all that it may on
  // it, and any other member nothing.
  lower = Group { members: group.members.filter(at => short.members[at]), sources: short.sources }
  higher = Group {
    members: group.members.filter(at => not short.members[at]),
    sources: List.filled_by(short.sources.size, at => group.sources[at] and not short.sources[at]),
  }

  spec divided = network
  prove every at in group.members {
    lower.members.has(at) == short.members[at] and higher.members.has(at) != short.members[at]
  }

  settle(edit network, lower, low, line, moves_back)
  spec half_done = network
  prove network.is_redrawn(divided, group)
  settle(edit network, higher, line, high, moves_back)
  prove network.is_redrawn(half_done, group)
  prove every at in lower.members { network.members[at] == half_done.members[at] }
  prove stays_within(network, lower, line)
    and has_reached(network, lower, low)
    and is_fair(network, lower)
  prove every at in group.members {
    share_at(network.members[at].need, low)
      <= share_at(network.members[at].need, line)
      <= share_at(network.members[at].need, high)
  } by {
    shares_rise(network.members[at].need, low, line)
    shares_rise(network.members[at].need, line, high)
  }

  prove every at in lower.members {
    every link in network.members[at].links {
      if is_in(higher.sources, link.source) { link.liters == link.limit }
    }
  }

  prove every at in higher.members {
    every link in network.members[at].links {
      if is_in(lower.sources, link.source) { link.liters == 0 }
    }
  }

  prove every at in group.members {
    every other in group.members {
      are_fair(network.members[at], network.members[other], group.sources)
    }
  } by {
    members_are_even(network.members[at], network.members[other], line)
  }
}

// Brings every member up to the same line, or else returns the part of the group that's shorter of
// water than the rest, and a line that lies between the two.
fn draw_to_one_line(
  edit network: Network,
  group: Group,
  low: Line,
  high: Line,
  moves_back: Bool,
) -> (Short, Line)? {
  proved require low <= high and stays_within(network, group, high)
  claim network.is_redrawn(old network, group) and stays_within(network, group, high)
  claim match result {
    some((short, line)) => low <= line <= high and network.is_divided(short, line, group)
    none => has_reached(network, group, low) and is_fair(network, group)
  }

  clear(edit network, group)
  line = pooled_line(network, group).clamp(low, high)
  draw_preferred(edit network, group, line)
  short = network.draw_up_to(group, line)
  proof is_still_within(old network, network, group, line, high)
  if short.members.has(true) { return (short, line) }
  proof one_line_is_fair(network, group, low, line)
  if line == high {
    if line == top_line and moves_back { move_to_first_sources(edit network, group) }
    proof is_still_within(old network, network, group, line, high)
    proof one_line_is_fair(network, group, low, line)
    return none
  }

  if has_only_rounding_left(network, group) { return none }

  // What rounding leaves has gathered at one source, where it may be enough for a higher line. If
  // it isn't, drawing it and giving it back spreads it out.
  proof is_still_under(network, group, line, line + 1)
  rest = network.draw_up_to(group, line + 1)
  proof is_still_within(old network, network, group, line + 1, high)
  if rest.sources != group.sources or group.members.any(at => not rest.members[at]) {
    return (rest, line + 1)
  }

  give_back(edit network, group, line)
  proof is_still_within(old network, network, group, line, high)
  proof one_line_is_fair(network, group, low, line)
  none
}

proof fn one_line_is_fair(network: Network, group: Group, low: Line, line: Line) {
  require low <= line and network.is_under(line, group) and has_reached(network, group, line)
  claim has_reached(network, group, low) and is_fair(network, group)

  prove every at in group.members {
    share_at(network.members[at].need, low) <= share_at(network.members[at].need, line)
  } by {
    shares_rise(network.members[at].need, low, line)
  }

  prove every at in group.members {
    every other in group.members {
      are_fair(network.members[at], network.members[other], group.sources)
    }
  } by {
    members_are_even(network.members[at], network.members[other], line)
  }
}

proof fn is_still_under(network: Network, group: Group, line: Line, high: Line) {
  require line <= high and network.is_under(line, group)
  claim network.is_under(high, group)

  prove every at in group.members { network.members[at].is_under(high, group.sources) } by {
    shares_rise(network.members[at].need, line, high)
  }
}

proof fn is_still_within(was: Network, network: Network, group: Group, line: Line, high: Line) {
  require line <= high and stays_within(was, group, high)
  require network.is_redrawn(was, group) and network.is_under(line, group)
  claim stays_within(network, group, high)

  prove every at in group.members {
    network.members[at].total() <= share_at(network.members[at].need, high)
  } by {
    shares_rise(network.members[at].need, line, high)
    draws_no_more(was.members[at], network.members[at])
  }
}

proof fn draws_no_more(was: Member, member: Member) {
  claim if was.links.size == member.links.size
      and (every place, link in member.links { link.liters <= was.links[place].liters }) {
    member.total() <= was.total()
  }
}

spec fn is_clear(member: Member, sources: [Bool]) -> Bool {
  every link in member.links {
    if is_in(sources, link.source) { link.liters == 0 }
  }
}

fn clear(edit network: Network, group: Group) {
  proved require network.has_group(group)
  claim network.is_redrawn(old network, group)
  claim every at in group.members { is_clear(network.members[at], group.sources) }

  for done, at in group.members {
    invariant network.is_redrawn(old network, group)
    invariant every i in 0..done { is_clear(network.members[group.members[i]], group.sources) }

    for place in 0..network.members[at].links.size {
      invariant network.is_redrawn(old network, group)
      invariant every i in 0..done { is_clear(network.members[group.members[i]], group.sources) }
      invariant every earlier in 0..place {
        network.members[at].links[earlier].liters == 0
          or not is_in(group.sources, network.members[at].links[earlier].source)
      }

      Link { source, liters, .. } = network.members[at].links[place]
      if group.sources[source] { network.add(at, place, -liters, group) }
    }
  }
}

// The line that the members would reach if they could all draw on all of the group's water.
fn pooled_line(network: Network, group: Group) -> Line {
  needs = group.members.map(at => network.members[at].need.after(network.members[at].drawn()))
  var water: Size = 0
  for source, spare in network.spare {
    if group.sources[source] { water += spare }
  }

  highest_line(needs, water)
}

// Everyone draws what they have booked, and then on their first source, before anyone draws more.
fn draw_preferred(edit network: Network, group: Group, line: Line) {
  proved require network.is_under(line, group)
  claim network.is_raised(old network, line, group)

  for at in group.members {
    invariant network.is_raised(old network, line, group)

    var want = network.members[at].want(line)
    for place in 0..network.members[at].links.size {
      invariant network.is_raised(old network, line, group)
      invariant network.members[at].total() + want == share_at(network.members[at].need, line)

      Link { source, booked, .. } = network.members[at].links[place]
      if group.sources[source] {
        want -= network.draw(at, place, min(want, booked), line, group)
      }
    }
  }

  for at in group.members {
    invariant network.is_raised(old network, line, group)

    first = first_link(network.members[at], group) else continue
    _ = network.draw(at, first, network.members[at].want(line), line, group)
  }
}

fn first_link(member: Member, group: Group) -> Size? {
  member.links.find_where(link => group.sources[link.source])
}

// Each move can leave room for another, so this goes on until there are none.
fn move_to_first_sources(edit network: Network, group: Group) {
  proved require network.is_under(top_line, group)
  claim network.is_raised(old network, top_line, group)

  var has_moved = true
  while has_moved {
    invariant network.is_raised(old network, top_line, group)

    has_moved = false
    for at in group.members {
      invariant network.is_raised(old network, top_line, group)

      first = first_link(network.members[at], group) else continue
      for place in first + 1..network.members[at].links.size {
        invariant network.is_raised(old network, top_line, group)

        Link { source, liters, .. } = network.members[at].links[place]
        if not group.sources[source] { continue }
        if network.move(at, place, first, liters, top_line, group) > 0 { has_moved = true }
      }
    }
  }
}

// Whether no source has more than a liter left for each member that's cut and could draw on it.
fn has_only_rounding_left(network: Network, group: Group) -> Bool {
  var left = network.spare.map(spare => Int(spare))
  for at in group.members {
    member = network.members[at]
    if member.drawn() == member.need.room { continue }
    for link in member.links { left[link.source] -= 1 }
  }

  every source, liters in left { liters <= 0 or not group.sources[source] }
}

// Takes back the liter that a member may have drawn above the line.
fn give_back(edit network: Network, group: Group, line: Line) {
  proved require line < top_line
    and stays_within(network, group, line + 1)
    and has_reached(network, group, line)
  claim network.is_redrawn(old network, group)
  claim network.is_under(line, group) and has_reached(network, group, line)

  for done, at in group.members {
    invariant network.is_redrawn(old network, group)
    invariant stays_within(network, group, line + 1) and has_reached(network, group, line)
    invariant every i in 0..done {
      network.members[group.members[i]].is_under(line, group.sources)
    }

    member = network.members[at]
    proof shares_rise(member.need, line, line + 1)
    if member.want(line) >= 0 { continue }
    place = member.links.find_last_where(link => group.sources[link.source] and link.liters > 0)
    network.add(at, place else continue, -1, group)
  }
}
