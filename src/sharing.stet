// Rations the water of several sources, when each building can only draw on some of them.
//
// The buildings start as one group, with one rationing line for all of their water. If that water
// can't get to some of them, those and the sources that they've emptied become a group with a lower
// line, and the rest one with a higher line. So a source never takes one building past another that
// is cut and could have drawn more on it.
import graph
import ./rationing { Line, Need, highest_line, share_at, top_line }
import ./tank { Liters }

// A building may draw up to `limit` on a source, and does draw `liters`. It already has stops for
// the liters that are `booked`, so it would rather draw those than any others.
pub data Link { source: Size, limit: Liters, booked: Liters = 0, liters: Liters = 0 }

// A building's links are in the order that it prefers them.
pub data Member { building: Size, need: Need, links: List<Link> }

pub data Grant { building: Size, liters: Liters }

// Returns what each source gives, in order of building. `water` is what each has. With
// `moves_back`, a member gives up what it has booked elsewhere if its first source has water to
// spare.
pub fn share(
  take members: List<Member>,
  water: [Size],
  moves_back: Bool = true,
) -> List<List<Grant>> {
  var grants = List.filled(water.size, List<Grant>())
  var groups: List<Group> = [Group.new(members, water)]
  while groups.pop() is some(next) {
    var group = next
    if group.draw_to_one_line(moves_back) is some(short) {
      groups.append(group.split(short, edit grants))
    } else {
      for member in group.members {
        for link in member.links { add_grant(edit grants, member.building, link) }
      }
    }
  }

  for edit given in grants { given.sort_by_int(grant => grant.building) }
  grants
}

fn add_grant(edit grants: List<List<Grant>>, building: Size, link: Link) {
  if link.liters > 0 {
    grants[link.source].push(Grant { building, liters: link.liters })
  }
}

fn Member.drawn(self) -> Int { @links.sum(link => Int(link.liters)) }

// `spare` is each source's water that isn't drawn. It's 0 for one that the group doesn't use.
data Group { members: List<Member>, spare: List<Size> }

fn Group.new(take members: List<Member>, water: [Size]) -> Group {
  members.retain(member => not member.links.is_empty())
  var spare = List.filled(water.size, Size(0))
  for member in members {
    for link in member.links { spare[link.source] = water[link.source] }
  }

  Group { members, spare }
}

// The members that can't all be brought up to a line, and the sources that they've emptied.
data Short { members: List<Bool>, sources: List<Bool> }

// Brings every member up to the same line, or else returns the part of the group that's shorter of
// water than the rest.
fn Group.draw_to_one_line(edit self, moves_back: Bool) -> Short? {
  line = highest_line(@members.map(member => member.need), @spare.sum())
  @draw_preferred(line)
  if @draw_up_to(line) is some(short) { return short }
  if line == top_line {
    while moves_back and @move_to_first_sources() {}
    return none
  }

  if @has_only_rounding_left() { return none }

  // What rounding leaves has gathered at one source, where it may be enough for a higher line. If
  // it isn't, drawing it and giving it back spreads it out.
  short = @draw_up_to(line + 1) else panic("the line was the highest")
  if @is_divided_by(short) { return short }
  for edit member in @members {
    if member.drawn() == share_at(member.need, line) { continue }
    edit link = member.links.last_where(each => each.liters > 0) else panic("it has drawn water")
    link.liters -= 1
    @spare[link.source] += 1
  }

  none
}

// Everyone draws what they have booked, and then on their first source, before anyone draws more.
fn Group.draw_preferred(edit self, line: Line) {
  @draw_each(line, (_, link) => link.booked)
  @draw_each(line, (place, link) => if place == 0 { link.limit - link.liters } else { 0 })
}

fn Group.draw_each(edit self, line: Line, most: fn(Int, Link) -> Int) {
  for edit member in @members {
    var want = share_at(member.need, line) - member.drawn()
    for place, edit link in member.links {
      liters = min(min(want, most(place, link)), @spare[link.source])
      link.liters += liters
      @spare[link.source] -= liters
      want -= liters
    }
  }
}

// Returns whether any water moved.
fn Group.move_to_first_sources(edit self) -> Bool {
  var has_moved = false
  for edit member in @members {
    for place in 1..member.links.size {
      (first, other) = (member.links[0], member.links[place])
      liters = min(min(other.liters, first.limit - first.liters), @spare[first.source])
      if liters == 0 { continue }

      member.links[0].liters += liters
      @spare[first.source] -= liters
      member.links[place].liters -= liters
      @spare[other.source] += liters
      has_moved = true
    }
  }

  has_moved
}

// Draws as much of each member's share as can be had, and returns who is short, if anyone is.
// Booked liters are only moved to another source if nothing else will do.
fn Group.draw_up_to(edit self, line: Line) -> Short? {
  short = try @flow_up_to(line, link => max(link.liters - link.booked, 0))
  if @members.all(member => member.links.all(link => link.booked == 0)) { return short }
  @flow_up_to(line, link => link.liters)
}

// What flows along an edge is added to a link, or taken from it.
data Move { member: Size, link: Size, sign: Int }

// This is a maximum flow, in which a member's want of water passes to a source, and from one that's
// empty on to a member whose `movable` liters could be drawn elsewhere. The shortest paths are
// taken first, so a member is only moved off a source for one who has no other.
fn Group.flow_up_to(edit self, line: Line, movable: fn(Link) -> Int) -> Short? {
  wants = @members.map(member => share_at(member.need, line) - member.drawn())
  if wants.sum() == 0 { return none }

  // The nodes are the sources, the members and then the two ends.
  (first_member, start) = (@spare.size, @spare.size + @members.size)
  var edges = List<(Int, Int)>(), capacities = List<u32>()
  var moves = List<Move>()
  for at, member in @members {
    // Leaving out the edges that can carry nothing makes this much faster.
    if wants[at] == 0 and member.links.all(link => movable(link) == 0) { continue }
    for place, link in member.links {
      edges.push((first_member + at, link.source))
      capacities.push(u32(link.limit - link.liters))
      moves.push(Move { member: at, link: place, sign: 1 })
      if movable(link) == 0 { continue }

      edges.push((link.source, first_member + at))
      capacities.push(u32(movable(link)))
      moves.push(Move { member: at, link: place, sign: -1 })
    }
  }

  for at, want in wants {
    edges.push((start, first_member + at))
    capacities.push(u32(want))
  }

  for source, spare in @spare {
    edges.push((source, start + 1))
    capacities.push(u32(spare))
  }

  network = graph.Network.from_edges(start + 2, edges) else panic("every edge joins two nodes")
  flow = network.max_flow(start, start + 1, capacities)
  for edge, move in moves {
    @members[move.member].links[move.link].liters += move.sign * flow.edge_flows[edge]
  }

  for source, edit spare in @spare { spare -= flow.edge_flows[moves.size + wants.size + source] }

  if flow.total == wants.sum() { return none }
  Short {
    members: copy flow.is_source_side[first_member..start],
    sources: copy flow.is_source_side[..first_member],
  }
}

// Whether no source has more than a liter left for each member that's cut and could draw on it.
fn Group.has_only_rounding_left(self) -> Bool {
  var left = @spare.map(spare => Int(spare))
  for member in @members {
    if member.drawn() == member.need.room { continue }
    for link in member.links { left[link.source] -= 1 }
  }

  left.all(liters => liters <= 0)
}

fn Group.is_divided_by(self, short: Short) -> Bool {
  short.members.has(false)
    or @members.any(member => member.links.any(link => not short.sources[link.source]))
}

// Returns the short part and the rest, each to be drawn afresh. A link between the two is settled,
// since a short member has drawn all that it may on it, and any other member nothing.
fn Group.split(self, short: Short, edit grants: List<List<Grant>>) -> List<Group> {
  var water = copy @spare, lower = List<Member>(), higher = List<Member>()
  for at, member in @members {
    var need = member.need, links = List<Link>()
    for link in member.links {
      if short.sources[link.source] == short.members[at] {
        water[link.source] += link.liters
        links.push(Link { ..link, liters: 0 })
      } else {
        add_grant(edit grants, member.building, link)
        need = need.after(link.liters)
      }
    }

    edit side = if short.members[at] { lower } else { higher }
    side.push(Member { building: member.building, need, links })
  }

  [Group.new(lower, water), Group.new(higher, water)]
}
