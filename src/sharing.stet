// Rations the water of several sources, when each building can only draw on some of them.
//
// The buildings start as one group, with one rationing line for all of their water. If that water
// can't get to some of them, those and the sources that they've emptied become a group with a lower
// line, and the rest one with a higher line. So a source never takes one building past another that
// is cut and could have drawn more on it.
part proofs/sharing

import ./flow { Group, Link, Member, Network, Short, is_in }
import ./phases { Phase }
import ./rationing { Line, highest_line, is_even, line_divides, share_at, shares_rise, top_line }
import ./tank { Liters }

// The liters that one source gives, by the member's position, and in that order.
pub type Grants = Map<Size, Liters>

pub spec fn granted(grants: Grants, at: Size) -> Int { grants.get(at) else 0 }

pub spec fn granted_in_all(grants: [Grants], at: Size) -> Int {
  grants.sum(each => granted(each, at))
}

// No source gives more than its water, and no member gets more than its room.
pub spec fn are_within(grants: [Grants], members: [Member], water: [Size]) -> Bool {
  grants.size == water.size
    and members.size <= 1 << 56
    and (every source, each in grants {
      each.values().sum() <= water[source] and every at, _ in each { at < members.size }
    })
    and every at, member in members { granted_in_all(grants, at) <= member.need.room }
}

pub spec fn is_left_short(members: [Member], grants: [Grants], at: Int, source: Int) -> Bool {
  0 <= at < min(members.size, 1 << 56)
    and granted_in_all(grants, at) < members[at].need.room
    and any link in members[at].links { link.source == source }
}

// If a building is cut and could have drawn more on a source, that source takes nobody past it. Nor
// does it keep back any water, apart from a liter for each building that's cut.
pub spec fn is_well_shared(grants: [Grants], members: [Member], water: [Size]) -> Bool {
  grants.size == water.size and members.size <= 1 << 56 and every at, cut in members {
    every link in cut.links {
      (source, liters) = (link.source, granted_in_all(grants, at))
      if source < water.size
          and granted(grants[source], at) < link.limit
          and liters < cut.need.room {
        water[source] - grants[source].values().sum()
            <= range_list(0, members.size).count(one => is_left_short(members, grants, one, source))
          and every other, served in members {
            if granted(grants[source], other) > 0 {
              is_even(cut.need, liters, served.need, granted_in_all(grants, other))
            }
          }
      }
    }
  }
}

// Returns what each source gives. `water` is what each has. In an early round, a member gives up
// what it has booked elsewhere if its first source has water to spare.
pub fn share(take members: List<Member>, water: [Size], phase: Phase = :early) -> List<Grants> {
  proved require every member in members {
    every link in member.links { link.source < water.size and link.liters == 0 }
  }

  claim are_within(result, old members, water)
  claim is_well_shared(result, old members, water)

  everyone = Group.of_all(members.size, water.size)
  var network = Network { members, spare: copy water }

  prove every source in 0..water.size { network.water(source) == water[source] }
  settle(edit network, everyone, 0, top_line, phase, proof_only(network.members))
  grants = grants_of(network.members, water.size)
  proof grants_are_well_shared(old members, water, network, everyone, grants)
  grants
}

// Returns the members, drawing as much of their room as can be had, and who is short of it. If it
// `moves_back`, each then moves all that it can to its first source.
pub fn draw_all(
  take members: List<Member>,
  water: [Size],
  moves_back: Bool,
) -> (List<Member>, Short) {
  proved require every member in members {
    every link in member.links { link.liters == 0 }
  }

  everyone = Group.of_all(members.size, water.size)
  var network = Network { members, spare: copy water }
  draw_preferred(edit network, everyone, top_line)
  short = network.draw_up_to(everyone, top_line)
  if moves_back { move_to_first_sources(edit network, everyone) }
  (network.members, short)
}

pub fn grants_of(members: [Member], source_count: Size) -> List<Grants> {
  proved require every member in members {
    every link in member.links { link.source < source_count }
  }

  claim result.size == source_count
  claim every source, grants in result {
    grants.values().sum() == members.sum(member => member.from(source))
      and (every at, _ in grants { at < members.size })
      and every at, member in members { granted(grants, at) == member.from(source) }
  }

  claim every at, member in members { granted_in_all(result, at) == member.total() }

  var grants = List.filled(source_count, Grants())
  for at, member in members {
    invariant grants.size == source_count
    invariant every source, each in grants {
      each.values().sum() == members[..at].sum(one => one.from(source))
        and (every other, _ in each { other < at })
        and every other in 0..at { granted(each, other) == members[other].from(source) }
    }

    invariant every other in 0..at { granted_in_all(grants, other) == members[other].total() }

    prove granted_in_all(grants, at) == 0
    add_grants(edit grants, at, member)
  }

  grants
}

fn add_grants(edit grants: List<Grants>, at: Size, member: Member) {
  proved require every link in member.links { link.source < grants.size }
  claim grants.size == (old grants).size
  claim every source, each in grants {
    each.values().sum() == (old grants)[source].values().sum() + member.from(source)
      and granted(each, at) == granted((old grants)[source], at) + member.from(source)
      and every other: Size {
        other == at or each.get(other) == (old grants)[source].get(other)
      }
  }

  claim granted_in_all(grants, at) == granted_in_all(old grants, at) + member.total()
  claim every other: Size {
    other == at or granted_in_all(grants, other) == granted_in_all(old grants, other)
  }

  for place, link in member.links {
    invariant every source, each in grants {
      done = member.links[..place].sum(one => if one.source == source { one.liters } else { 0 })
      each.values().sum() == (old grants)[source].values().sum() + done
        and granted(each, at) == granted((old grants)[source], at) + done
        and every other: Size {
          other == at or each.get(other) == (old grants)[source].get(other)
        }
    }

    if link.liters > 0 { grants[link.source].get_or_insert(at, 0) += link.liters }
  }
}

// Shares a group's water afresh, at lines from `low` to `high`. `full` is only for the proof. It's
// a way of drawing that would use all of the water without passing `high`.
// allow(may-not-terminate): each part has fewer members or sources, or else a higher `low`
fn settle(
  edit network: Network,
  group: Group,
  low: Line,
  high: Line,
  phase: Phase,
  full: ProofOnly<List<Member>>,
) {
  proved require can_settle(network, group, low, high, full)
  claim network.is_redrawn(old network, group) and is_settled(network, group, low, high)

  (short, line) = draw_to_one_line(edit network, group, low, high, phase, full) else return

  // A link between the two parts stays as it is, since a short member has drawn all that it may on
  // it, and any other member nothing.
  (lower, higher) = split(group, short)
  spec divided = network
  proof parts_can_settle(old network, network, group, short, lower, higher, low, line, high, full)
  settle(edit network, lower, low, line, phase, proof_only(network.members))

  spec half_done = network
  proof is_untouched(divided, network, higher, line, high, full)
  settle(edit network, higher, line, high, phase, full)
  proof parts_join(divided, half_done, network, group, short, lower, higher, low, line, high)
}

// Returns the short part of a group, and the rest.
fn split(group: Group, short: Short) -> (Group, Group) {
  proved require short.sources.size == group.sources.size
  claim is_split(group, short, result.0, result.1)

  lower = Group { members: group.members.filter(at => short.members[at]), sources: short.sources }
  higher = Group {
    members: group.members.filter(at => not short.members[at]),
    sources: List.filled_by(short.sources.size, at => group.sources[at] and not short.sources[at]),
  }

  (lower, higher)
}

// Brings every member up to the same line, or else returns the part of the group that's shorter of
// water than the rest, and a line that lies between the two.
fn draw_to_one_line(
  edit network: Network,
  group: Group,
  low: Line,
  high: Line,
  phase: Phase,
  full: ProofOnly<List<Member>>,
) -> (Short, Line)? {
  proved require can_settle(network, group, low, high, full)
  claim network.is_redrawn(old network, group) and stays_within(network, group, high)
  claim match result {
    some((short, line)) => low <= line <= high and network.is_divided(short, line, group)
    none => is_settled(network, group, low, high)
  }

  clear(edit network, group)
  line = pooled_line(network, group).clamp(low, high)
  draw_preferred(edit network, group, line)
  short = network.draw_up_to(group, line)
  proof is_still_within(old network, network, group, line, high)
  if short.members.has(true) { return (short, line) }
  proof one_line_is_fair(network, group, low, line)
  if line == high {
    prove high == top_line or every source, spare in network.spare {
      if group.sources[source] { spare == 0 }
    } by {
      if high < top_line {
        could_still_empty(old network, network, group, high, full)
        is_emptied(network, group, high, full)
      }
    }

    if line == top_line and phase is :early { move_to_first_sources(edit network, group) }
    proof one_line_is_fair(network, group, low, line)
    return none
  }

  if has_only_rounding_left(network, group) { return none }

  // What rounding leaves has gathered at one source, where it may be enough for a higher line. If
  // it isn't, drawing it and giving it back spreads it out.
  proof is_still_under(network, group, line, line + 1)
  rest = network.draw_up_to(group, line + 1)
  if rest.sources != group.sources or group.members.any(at => not rest.members[at]) {
    return (rest, line + 1)
  }

  give_back(edit network, group, line)
  none
}

fn clear(edit network: Network, group: Group) {
  proved require network.has_group(group)
  claim network.is_redrawn(old network, group)
  claim every at in group.members { is_clear(network.members[at], group.sources) }

  for at in group.members {
    for place in 0..network.members[at].links.size {
      invariant every earlier in 0..place {
        network.members[at].links[earlier].liters == 0
          or not is_in(group.sources, network.members[at].links[earlier].source)
      }

      Link { source, liters, .. } = network.members[at].links[place]
      if group.sources[source] { network.add(at, place, -liters, group) }
    }
  }
}

// The line that the members would reach if they could all draw on all of the group's water.
fn pooled_line(network: Network, group: Group) -> Line {
  proved require stays_within(network, group, top_line)

  needs = group.members.map(at => network.members[at].need.after(network.members[at].drawn()))
  var water: Size = 0
  for source, spare in network.spare {
    if group.sources[source] { water += spare }
  }

  highest_line(needs, water)
}

// Everyone draws what they have booked, and then on their first source, before anyone draws more.
fn draw_preferred(edit network: Network, group: Group, line: Line) {
  proved require network.is_under(line, group)
  claim network.is_raised(old network, line, group)

  for at in group.members {
    var want = network.members[at].want(line)
    for place in 0..network.members[at].links.size {
      invariant network.members[at].total() + want == share_at(network.members[at].need, line)

      Link { source, booked, .. } = network.members[at].links[place]
      if group.sources[source] {
        want -= network.draw(at, place, min(want, booked), line, group)
      }
    }
  }

  for at in group.members {
    first = first_link(network.members[at], group) else continue
    _ = network.draw(at, first, network.members[at].want(line), line, group)
  }
}

fn first_link(member: Member, group: Group) -> Size? {
  member.links.find_where(link => group.sources[link.source])
}

// Each move can leave room for another, so this goes on until there are none.
fn move_to_first_sources(edit network: Network, group: Group) {
  proved require network.is_under(top_line, group)
  claim network.is_raised(old network, top_line, group)

  var has_moved = true
  while has_moved {
    has_moved = false
    for at in group.members {
      first = first_link(network.members[at], group) else continue
      for place in first + 1..network.members[at].links.size {
        Link { source, liters, .. } = network.members[at].links[place]
        if not group.sources[source] { continue }
        if network.move(at, place, first, liters, top_line, group) > 0 { has_moved = true }
      }
    }
  }
}

// Whether no source has more than a liter left for each member that's cut and could draw on it.
fn has_only_rounding_left(network: Network, group: Group) -> Bool {
  proved require network.has_group(group)
  claim if result {
    every source in 0..network.spare.size {
      if group.sources[source] { is_spent(network, group, source) }
    }
  }

  cut = group.members.filter(at => network.members[at].drawn() < network.members[at].need.room)
  for source, spare in network.spare {
    if spare == 0 or not group.sources[source] { continue }
    if spare > cut.count(at => network.members[at].links.any(link => link.source == source)) {
      return false
    }
  }

  true
}

// Takes back the liter that a member may have drawn above the line.
fn give_back(edit network: Network, group: Group, line: Line) {
  proved require line < top_line
    and stays_within(network, group, line + 1)
    and has_reached(network, group, line)
  claim network.is_redrawn(old network, group)
  claim network.is_under(line, group) and has_reached(network, group, line)
  claim every source, spare in network.spare {
    spare <= (old network).spare[source] + cut_count(network, group.members, source)
  }

  for done, at in group.members {
    invariant every source, spare in network.spare {
      spare <= (old network).spare[source] + cut_count(network, group.members[..done], source)
    }

    invariant stays_within(network, group, line + 1) and has_reached(network, group, line)

    member = network.members[at]
    proof shares_rise(member.need, line, line + 1)
    if member.want(line) >= 0 { continue }
    place = member.links.find_last_where(link => group.sources[link.source] and link.liters > 0)
    spec before = network
    network.add(at, place else continue, -1, group)
    prove every source in 0..network.spare.size {
      cut_count(before, group.members[..done], source)
        <= cut_count(network, group.members[..done], source)
    } by {
      prove every one in group.members[..done] {
        if is_cut_at(before, one, source) { is_cut_at(network, one, source) }
      }
    }

    prove if place is some(last) {
      is_cut_at(network, at, network.members[at].links[last].source)
    }
  }
}
