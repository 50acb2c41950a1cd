// Draws water from several sources for the buildings that are linked to them.
//
// This is a maximum flow, by Dinic's algorithm. A member whose sources are empty gets water by
// moving another member off one of them. The shortest chains of moves are made first, so a member
// is only moved off a source for one who has no other.
import ./rationing { Line, Need, share_at }
import ./tank { Liters }

// A building may draw up to `limit` on a source, and does draw `liters`. It already has stops for
// the liters that are `booked`, so it would rather draw those than any others.
pub data Link { source: Size, limit: Liters, booked: Liters = 0, liters: Liters = 0 }
  where liters <= limit

// A building's links are in the order that it prefers them.
pub data Member { need: Need, links: List<Link> }

pub fn Member.drawn(self) -> Int {
  claim result == @total()

  @links.sum(link => Int(link.liters))
}

pub spec fn Member.total(self) -> Int { @links.sum(link => link.liters) }

pub spec fn Member.from(self, source: Int) -> Int {
  @links.sum(link => if link.source == source { link.liters } else { 0 })
}

pub fn Member.place_of(self, source: Size) -> Size {
  @links.find_where(link => link.source == source) else panic("it has no link to that source")
}

// What it lacks of its share at a line. This is negative if it has more.
pub fn Member.want(self, line: Line) -> Int { share_at(@need, line) - @drawn() }

// `spare` is each source's water that isn't drawn.
pub data Network { members: List<Member>, spare: List<Size> }

// The positions of some members, and whether each source is theirs. Only the links between the two
// are drawn on, and the rest stay as they are.
pub data Group { members: List<Size>, sources: List<Bool> }

pub fn Group.of_all(members: Size, sources: Size) -> Group {
  Group { members: List.filled_by(members, at => Size(at)), sources: List.filled(sources, true) }
}

// The members that can't all be brought up to a line, and the sources that they've emptied.
pub data Short { members: List<Bool>, sources: List<Bool> }

pub spec fn is_in(marks: [Bool], at: Int) -> Bool { 0 <= at < marks.size and marks[at] }

// All of a source's water, whether it's drawn or not.
pub spec fn Network.water(self, source: Int) -> Int {
  (@spare.get(source) else 0) + @members.sum(member => member.from(source))
}

pub spec fn Network.has_group(self, group: Group) -> Bool {
  group.sources.size == @spare.size and every at in group.members { at < @members.size }
}

// Only the liters that it draws on these sources have changed.
pub spec fn Member.is_redrawn(self, was: Member, sources: [Bool]) -> Bool {
  @need == was.need and @links.size == was.links.size and every place, link in @links {
    link.source == was.links[place].source
      and link.limit == was.links[place].limit
      and (is_in(sources, link.source) or link.liters == was.links[place].liters)
  }
}

// Only the group's links have changed, and no water has been made or lost.
pub spec fn Network.is_redrawn(self, was: Network, group: Group) -> Bool {
  @members.size == was.members.size
    and @spare.size == was.spare.size
    and (every at, member in @members {
      member.is_redrawn(was.members[at], group.sources)
        and (group.members.has(at) or member == was.members[at])
    })
    and every source, spare in @spare {
      @water(source) == was.water(source)
        and (is_in(group.sources, source) or spare == was.spare[source])
    }
}

// These sources don't take it past the line.
pub spec fn Member.is_under(self, line: Line, sources: [Bool]) -> Bool {
  every link in @links {
    if is_in(sources, link.source) and link.liters > 0 { @total() <= share_at(@need, line) }
  }
}

pub spec fn Network.is_under(self, line: Line, group: Group) -> Bool {
  @has_group(group) and every at in group.members { @members[at].is_under(line, group.sources) }
}

// It's redrawn toward the line, and nobody has less than they had.
pub spec fn Network.is_raised(self, was: Network, line: Line, group: Group) -> Bool {
  @is_redrawn(was, group)
    and @is_under(line, group)
    and every at, member in @members { member.total() >= was.members[at].total() }
}

pub spec fn Network.has_link(self, at: Size, place: Size, group: Group) -> Bool {
  group.members.has(at)
    and at < @members.size
    and place < @members[at].links.size
    and is_in(group.sources, @members[at].links[place].source)
}

// The short sources are empty, and only short members draw on them. Those are no higher than the
// line, and can't draw more anywhere else in the group. Every other member has reached the line.
pub spec fn Network.is_divided(self, short: Short, line: Line, group: Group) -> Bool {
  @has_group(group)
    and short.members.size == @members.size
    and short.sources.size == @spare.size
    and (every source, spare in @spare {
      if short.sources[source] { group.sources[source] and spare == 0 }
    })
    and every at in group.members {
      if short.members[at] {
        @members[at].total() <= share_at(@members[at].need, line)
          and every link in @members[at].links {
            if is_in(group.sources, link.source) and link.liters < link.limit {
              short.sources[link.source]
            }
          }
      } else {
        @members[at].total() >= share_at(@members[at].need, line)
          and every link in @members[at].links {
            if is_in(short.sources, link.source) { link.liters == 0 }
          }
      }
    }
}

// Adds to what a member draws on one link, or takes from it if `liters` is negative.
pub fn Network.add(edit self, at: Size, place: Size, liters: Int, group: Group) {
  proved require @has_link(at, place, group)
  proved require 0 <= @members[at].links[place].liters + liters <= @members[at].links[place].limit
  proved require @spare.get(@members[at].links[place].source) is some(spare) and liters <= spare
  claim @is_redrawn(old self, group)
  claim every other, member in @members { other == at or member == (old @members)[other] }
  claim @members[at].total() == (old @members)[at].total() + liters
  claim every other, link in @members[at].links {
    link.liters == (old @members)[at].links[other].liters + if other == place { liters } else { 0 }
  }

  claim every source, spare in @spare {
    spare
      == (old @spare)[source] - if source == @members[at].links[place].source { liters } else { 0 }
  }

  edit link = @members[at].links[place]
  @spare[link.source] -= liters
  link.liters += liters
}

// Draws up to `most` on one link, as far as its limit and the source's water allow. Returns how
// much that was.
pub fn Network.draw(edit self, at: Size, place: Size, most: Int, line: Line, group: Group) -> Int {
  proved require @has_link(at, place, group) and @is_under(line, group)
  proved require most <= 0 or @members[at].total() + most <= share_at(@members[at].need, line)
  claim @is_raised(old self, line, group)
  claim 0 <= result <= max(most, 0) and @members[at].total() == (old @members)[at].total() + result

  liters = min(most, @drawable(at, place))
  if liters <= 0 { return 0 }
  @add(at, place, liters, group)
  liters
}

fn Network.drawable(self, at: Size, place: Size) -> Int {
  link = @members[at].links[place]
  min(link.limit - link.liters, @spare[link.source])
}

// Moves up to `most` from one of a member's links to another. Returns how much that was.
pub fn Network.move(
  edit self,
  at: Size,
  from: Size,
  to: Size,
  most: Int,
  line: Line,
  group: Group,
) -> Int {
  proved require @has_link(at, from, group) and @has_link(at, to, group) and @is_under(line, group)
  claim @is_raised(old self, line, group)
  claim every other, member in @members { member.total() == (old @members)[other].total() }

  liters = min(min(most, @members[at].links[from].liters), @drawable(at, to))
  if liters <= 0 { return 0 }
  @add(at, to, liters, group)
  @add(at, from, -liters, group)
  liters
}

// Draws as much of each member's share as can be had, and returns who is short. Booked liters are
// only moved to another source if nothing else will do.
pub fn Network.draw_up_to(edit self, group: Group, line: Line) -> Short {
  proved require @is_under(line, group)
  claim @is_raised(old self, line, group) and @is_divided(result, line, group)

  short = @flow_up_to(group, line, keeps_booked: true)
  if not short.sources.has(true) { return short }
  @flow_up_to(group, line, keeps_booked: false)
}

fn Network.flow_up_to(edit self, group: Group, line: Line, keeps_booked: Bool) -> Short {
  proved require @is_under(line, group)
  claim @is_raised(old self, line, group)
  claim if not keeps_booked or not result.sources.has(true) { @is_divided(result, line, group) }

  loop {
    var search = @search(group, line, keeps_booked)
    if not search.has_water { return search.reached }
    for at in group.members { @pull(at, line, group, edit search) }
  }
}

// One of a member's links.
data Exit { member: Size, place: Size }

// All that the members who want water can get at, as far as the first source that `has_water`. A
// source's depth is the number of moves that it takes to use it, and its `exits` are the links that
// could be moved off it, with the first to try at the end.
data Search {
  reached: Short,
  depths: List<Size>,
  exits: List<List<Exit>>,
  has_water: Bool,
  keeps_booked: Bool,
}

spec fn Search.is_inside(self, network: Network, group: Group) -> Bool {
  @reached.members.size == network.members.size
    and @reached.sources.size == group.sources.size
    and (every source, is_reached in @reached.sources {
      if is_reached { group.sources[source] }
    })
    and every exits in @exits {
      every exit in exits { network.has_link(exit.member, exit.place, group) }
    }
}

// A member that's reached is no higher than the line, and has led the search to every source that
// it could draw more on.
spec fn Search.has_followed(self, member: Member, line: Line, group: Group) -> Bool {
  member.total() <= share_at(member.need, line) and every link in member.links {
    if is_in(group.sources, link.source) and link.liters < link.limit {
      is_in(@reached.sources, link.source)
    }
  }
}

fn Link.movable(self, keeps_booked: Bool) -> Int {
  if keeps_booked { max(@liters - @booked, 0) } else { @liters }
}

fn Network.search(self, group: Group, line: Line, keeps_booked: Bool) -> Search {
  proved require @is_under(line, group)
  claim result.is_inside(self, group)
  claim if not result.has_water and (not keeps_booked or not result.reached.sources.has(true)) {
    @is_divided(result.reached, line, group)
  }

  var search = Search {
    reached: Short {
      members: List.filled(@members.size, false),
      sources: List.filled(@spare.size, false),
    },
    depths: List.filled(@spare.size, Size(0)),
    exits: List.filled(@spare.size, List<Exit>()),
    has_water: false,
    keeps_booked,
  }

  var depth: Size = 0
  loop {
    invariant if depth == 0 {
      every is_reached in search.reached.sources { not is_reached }
    }

    invariant every at in group.members {
      if search.reached.members[at] {
        search.has_followed(@members[at], line, group)
      } else {
        depth == 0 or @members[at].total() >= share_at(@members[at].need, line)
      }
    }

    known = copy search.reached.sources
    for done, at in reverse group.members {
      invariant every source, is_known in known {
        if is_known { search.reached.sources[source] }
      }

      invariant every one in group.members {
        if search.reached.members[one] {
          search.has_followed(@members[one], line, group)
        } else {
          depth == 0 or @members[one].total() >= share_at(@members[one].need, line)
        }
      }

      invariant every i in done..group.members.size {
        member = @members[group.members[i]]
        search.reached.members[group.members[i]]
          or (member.total() >= share_at(member.need, line)
            and (keeps_booked or every link in member.links {
              if is_in(known, link.source) { link.liters == 0 }
            }))
      }

      if search.reached.members[at] { continue }
      member = @members[at]
      is_reached = if depth == 0 {
        member.want(line) > 0
      } else {
        member.links.any(link => known[link.source] and link.movable(keeps_booked) > 0)
      }

      if is_reached { search.visit(at, self, group, known, depth) }
    }

    search.has_water = any source, spare in @spare { search.reached.sources[source] and spare > 0 }

    if search.has_water or search.reached.sources == known { return search }
    depth += 1
  }
}

// `known` are the sources that were reached before this depth.
fn Search.visit(edit self, at: Size, network: Network, group: Group, known: [Bool], depth: Size) {
  proved require @is_inside(network, group) and network.has_group(group) and group.members.has(at)
  proved require every source, is_known in known {
    if is_known { is_in(group.sources, source) }
  }

  claim @is_inside(network, group)
  claim @reached.members == (old @reached.members).with_item_at(at, true)
  claim every source, was in old @reached.sources {
    if was { @reached.sources[source] }
  }

  claim every link in network.members[at].links {
    if is_in(group.sources, link.source) and link.liters < link.limit {
      is_in(known, link.source) or @reached.sources[link.source]
    }
  }

  @reached.members[at] = true
  for place, link in network.members[at].links {
    if known[link.source] {
      if link.movable(@keeps_booked) > 0 { @exits[link.source].push(Exit { member: at, place }) }
    } else if group.sources[link.source] and link.liters < link.limit {
      @reached.sources[link.source] = true
      @depths[link.source] = depth
    }
  }
}

fn Search.is_at(self, source: Size, depth: Int) -> Bool {
  @reached.sources[source] and @depths[source] == depth
}

// Draws what a member wants along the shortest chains that the search found.
fn Network.pull(edit self, at: Size, line: Line, group: Group, edit search: Search) {
  proved require @is_under(line, group) and search.is_inside(self, group) and group.members.has(at)
  claim @is_raised(old self, line, group) and search.is_inside(self, group)

  var want = @members[at].want(line)
  for place in 0..@members[at].links.size {
    invariant @is_raised(old self, line, group) and search.is_inside(self, group)
    invariant @members[at].total() + want == share_at(@members[at].need, line)

    if want <= 0 { return }
    Link { source, limit, liters, .. } = @members[at].links[place]
    if not search.is_at(source, 0) { continue }
    @move_liters_off(source, min(want, limit - liters), line, group, edit search)
    want -= @draw(at, place, want, line, group)
  }
}

// Moves members off a source until it has `liters` to spare, or has no exits left.
// allow(may-not-terminate): each call is for a deeper source
fn Network.move_liters_off(
  edit self,
  source: Size,
  liters: Int,
  line: Line,
  group: Group,
  edit search: Search,
) {
  proved require @is_under(line, group) and search.is_inside(self, group)
  claim @is_raised(old self, line, group) and search.is_inside(self, group)
  claim every at, member in @members { member.total() == (old @members)[at].total() }

  while @spare[source] < liters and search.exits[source].last() is some(exit) {
    invariant @is_raised(old self, line, group) and search.is_inside(self, group)
    invariant every one, member in @members { member.total() == (old @members)[one].total() }

    Exit { member: at, place: from } = exit
    for to in 0..@members[at].links.size {
      next = @members[at].links[to]
      if not search.is_at(next.source, search.depths[source] + 1) { continue }
      movable = @members[at].links[from].movable(search.keeps_booked)
      most = min(min(liters - @spare[source], movable), next.limit - next.liters)
      @move_liters_off(next.source, most, line, group, edit search)
      _ = @move(at, from, to, most, line, group)
    }

    if @spare[source] < liters { _ = search.exits[source].pop() }
  }
}
