// Draws water from several sources for the buildings that are linked to them.
//
// This is a maximum flow, by Dinic's algorithm. A member whose sources are empty gets water by
// moving another member off one of them. The shortest chains of moves are made first, so a member
// is only moved off a source for one who has no other.
import ./rationing { Line, Need, share_at }
import ./tank { Liters }

// A building may draw up to `limit` on a source, and does draw `liters`. It already has stops for
// the liters that are `booked`, so it would rather draw those than any others.
pub data Link { source: Size, limit: Liters, booked: Liters = 0, liters: Liters = 0 }
  where liters <= limit

// A building's links are in the order that it prefers them.
pub data Member { need: Need, links: List<Link> }

pub fn Member.drawn(self) -> Int { @links.sum(link => Int(link.liters)) }

// What it lacks of its share at a line. This is negative if it has more.
pub fn Member.want(self, line: Line) -> Int { share_at(@need, line) - @drawn() }

// `spare` is each source's water that isn't drawn.
pub data Network { members: List<Member>, spare: List<Size> }

// The positions of some members, and whether each source is theirs. Only the links between the two
// are drawn on, and the rest stay as they are.
pub data Group { members: List<Size>, sources: List<Bool> }

// The members that can't all be brought up to a line, and the sources that they've emptied.
pub data Short { members: List<Bool>, sources: List<Bool> }

// Adds to what a member draws on one link, or takes from it if `liters` is negative.
pub fn Network.add(edit self, at: Size, place: Size, liters: Int) {
  edit link = @members[at].links[place]
  @spare[link.source] -= liters
  link.liters += liters
}

// Draws up to `most` on one link, as far as its limit and the source's water allow. Returns how
// much that was.
pub fn Network.draw(edit self, at: Size, place: Size, most: Int) -> Int {
  link = @members[at].links[place]
  liters = min(min(most, link.limit - link.liters), @spare[link.source])
  if liters <= 0 { return 0 }
  @add(at, place, liters)
  liters
}

// Moves up to `most` from one of a member's links to another. Returns how much that was.
pub fn Network.move(edit self, at: Size, from: Size, to: Size, most: Int) -> Int {
  liters = @draw(at, to, min(most, @members[at].links[from].liters))
  @add(at, from, -liters)
  liters
}

// Draws as much of each member's share as can be had, and returns who is short. Booked liters are
// only moved to another source if nothing else will do.
pub fn Network.draw_up_to(edit self, group: Group, line: Line) -> Short {
  short = @flow_up_to(group, line, keeps_booked: true)
  if not short.members.has(true) { return short }
  @flow_up_to(group, line, keeps_booked: false)
}

fn Network.flow_up_to(edit self, group: Group, line: Line, keeps_booked: Bool) -> Short {
  loop {
    var search = @search(group, line, keeps_booked)
    if not search.has_water { return search.reached }
    for at in group.members { @pull(at, line, edit search) }
  }
}

// One of a member's links.
data Exit { member: Size, place: Size }

// All that the members who want water can get at, as far as the first source that `has_water`. A
// source's depth is the number of moves that it takes to use it, and its `exits` are the links that
// could be moved off it, with the first to try at the end.
data Search {
  reached: Short,
  depths: List<Size>,
  exits: List<List<Exit>>,
  has_water: Bool,
  keeps_booked: Bool,
}

fn Link.movable(self, keeps_booked: Bool) -> Int {
  if keeps_booked { max(@liters - @booked, 0) } else { @liters }
}

fn Network.search(self, group: Group, line: Line, keeps_booked: Bool) -> Search {
  var search = Search {
    reached: Short {
      members: List.filled(@members.size, false),
      sources: List.filled(@spare.size, false),
    },
    depths: List.filled(@spare.size, Size(0)),
    exits: List.filled(@spare.size, List<Exit>()),
    has_water: false,
    keeps_booked,
  }

  var depth: Size = 0
  loop {
    known = copy search.reached.sources
    for at in reverse group.members {
      if search.reached.members[at] { continue }
      member = @members[at]
      is_reached = if depth == 0 {
        member.want(line) > 0
      } else {
        member.links.any(link => known[link.source] and link.movable(keeps_booked) > 0)
      }

      if is_reached { search.visit(at, member, group.sources, known, depth) }
    }

    for source, spare in @spare {
      if search.reached.sources[source] and spare > 0 { search.has_water = true }
    }

    if search.has_water or search.reached.sources == known { return search }
    depth += 1
  }
}

// `known` are the sources that were reached before this depth, and `open` are all of the group's.
fn Search.visit(edit self, at: Size, member: Member, open: [Bool], known: [Bool], depth: Size) {
  @reached.members[at] = true
  for place, link in member.links {
    if known[link.source] {
      if link.movable(@keeps_booked) > 0 { @exits[link.source].push(Exit { member: at, place }) }
    } else if open[link.source] and link.liters < link.limit {
      @reached.sources[link.source] = true
      @depths[link.source] = depth
    }
  }
}

fn Search.is_at(self, source: Size, depth: Int) -> Bool {
  @reached.sources[source] and @depths[source] == depth
}

// Draws what a member wants along the shortest chains that the search found.
fn Network.pull(edit self, at: Size, line: Line, edit search: Search) {
  var want = @members[at].want(line)
  for place in 0..@members[at].links.size {
    if want <= 0 { return }
    Link { source, limit, liters, .. } = @members[at].links[place]
    if not search.is_at(source, 0) { continue }
    @make_spare(source, min(want, limit - liters), edit search)
    want -= @draw(at, place, want)
  }
}

// Moves members off a source until it has `liters` to spare, or has no exits left.
fn Network.make_spare(edit self, source: Size, liters: Int, edit search: Search) {
  while @spare[source] < liters and search.exits[source].last() is some(exit) {
    Exit { member: at, place: from } = exit
    for to in 0..@members[at].links.size {
      next = @members[at].links[to]
      if not search.is_at(next.source, search.depths[source] + 1) { continue }
      movable = @members[at].links[from].movable(search.keeps_booked)
      most = min(min(liters - @spare[source], movable), next.limit - next.liters)
      @make_spare(next.source, most, edit search)
      _ = @move(at, from, to, most)
    }

    if @spare[source] < liters { _ = search.exits[source].pop() }
  }
}
