// Rations the water of several sources, when each building can only draw on some of them.
//
// The buildings start as one group, with one rationing line for all of their water. If that water
// can't get to some of them, those and the sources that they've emptied become a group with a lower
// line, and the rest one with a higher line. So a source never takes one building past another that
// is cut and could have drawn more on it.
import ./flow { Group, Link, Member, Network, Short }
import ./rationing { Line, Need, highest_line, share_at, top_line }
import ./tank { Liters }

// The liters that one source gives, by the member's position, and in that order.
pub type Grants = Map<Size, Liters>

// Returns what each source gives. `water` is what each has. With `moves_back`, a member gives up
// what it has booked elsewhere if its first source has water to spare.
pub fn share(take members: List<Member>, water: [Size], moves_back: Bool = true) -> List<Grants> {
  everyone = Group {
    members: List.filled_by(members.size, at => Size(at)),
    sources: List.filled(water.size, true),
  }

  var network = Network { members, spare: copy water }
  settle(edit network, everyone, 0, top_line, moves_back)
  grants_of(network.members, water.size)
}

fn grants_of(members: [Member], source_count: Size) -> List<Grants> {
  var grants = List.filled(source_count, Grants())
  for at, member in members {
    for link in member.links {
      if link.liters > 0 { grants[link.source].get_or_insert(at, 0) += link.liters }
    }
  }

  grants
}

// Shares a group's water afresh, at lines from `low` to `high`.
fn settle(edit network: Network, group: Group, low: Line, high: Line, moves_back: Bool) {
  (short, line) = draw_to_one_line(edit network, group, low, high, moves_back) else return

  // A link between the two parts stays as it is, since a short member has drawn all that it may on
  // it, and any other member nothing.
  lower = Group { members: group.members.filter(at => short.members[at]), sources: short.sources }
  higher = Group {
    members: group.members.filter(at => not short.members[at]),
    sources: List.filled_by(short.sources.size, at => group.sources[at] and not short.sources[at]),
  }

  settle(edit network, lower, low, line, moves_back)
  settle(edit network, higher, line, high, moves_back)
}

// Brings every member up to the same line, or else returns the part of the group that's shorter of
// water than the rest, and a line that lies between the two.
fn draw_to_one_line(
  edit network: Network,
  group: Group,
  low: Line,
  high: Line,
  moves_back: Bool,
) -> (Short, Line)? {
  clear(edit network, group)
  line = pooled_line(network, group).clamp(low, high)
  draw_preferred(edit network, group, line)
  short = network.draw_up_to(group, line)
  if short.members.has(true) { return (short, line) }
  if line == high {
    while line == top_line and moves_back and move_to_first_sources(edit network, group) {}
    return none
  }

  if has_only_rounding_left(network, group) { return none }

  // What rounding leaves has gathered at one source, where it may be enough for a higher line. If
  // it isn't, drawing it and giving it back spreads it out.
  rest = network.draw_up_to(group, line + 1)
  if rest.sources != group.sources or group.members.any(at => not rest.members[at]) {
    return (rest, line + 1)
  }

  give_back(edit network, group, line)
  none
}

fn clear(edit network: Network, group: Group) {
  for at in group.members {
    for place in 0..network.members[at].links.size {
      Link { source, liters, .. } = network.members[at].links[place]
      if group.sources[source] { network.add(at, place, -liters) }
    }
  }
}

// The line that the members would reach if they could all draw on all of the group's water.
fn pooled_line(network: Network, group: Group) -> Line {
  needs = group.members.map(at => network.members[at].need.after(network.members[at].drawn()))
  var water: Size = 0
  for source, spare in network.spare {
    if group.sources[source] { water += spare }
  }

  highest_line(needs, water)
}

// Everyone draws what they have booked, and then on their first source, before anyone draws more.
fn draw_preferred(edit network: Network, group: Group, line: Line) {
  for at in group.members {
    var want = network.members[at].want(line)
    for place in 0..network.members[at].links.size {
      Link { source, booked, .. } = network.members[at].links[place]
      if group.sources[source] { want -= network.draw(at, place, min(want, booked)) }
    }
  }

  for at in group.members {
    first = first_link(network.members[at], group) else continue
    _ = network.draw(at, first, network.members[at].want(line))
  }
}

fn first_link(member: Member, group: Group) -> Size? {
  member.links.find_where(link => group.sources[link.source])
}

// Returns whether any water moved.
fn move_to_first_sources(edit network: Network, group: Group) -> Bool {
  var has_moved = false
  for at in group.members {
    first = first_link(network.members[at], group) else continue
    for place in first + 1..network.members[at].links.size {
      Link { source, liters, .. } = network.members[at].links[place]
      if group.sources[source] and network.move(at, place, first, liters) > 0 { has_moved = true }
    }
  }

  has_moved
}

// Whether no source has more than a liter left for each member that's cut and could draw on it.
fn has_only_rounding_left(network: Network, group: Group) -> Bool {
  var left = network.spare.map(spare => Int(spare))
  for at in group.members {
    member = network.members[at]
    if member.drawn() == member.need.room { continue }
    for link in member.links { left[link.source] -= 1 }
  }

  every source, liters in left { liters <= 0 or not group.sources[source] }
}

// Takes back the liter that a member may have drawn above the line.
fn give_back(edit network: Network, group: Group, line: Line) {
  for at in group.members {
    member = network.members[at]
    if member.want(line) >= 0 { continue }
    place = member.links.find_last_where(link => group.sources[link.source] and link.liters > 0)
    network.add(at, place else continue, -1)
  }
}
