// Takes turns at the water of several sources, when each building can only draw on some of them.
//
// As in src/sharing.stet, the buildings start as one group, which is split wherever its water can't
// get to some of them. So one that sits out only holds up those who'd come in for the same water.
// How much a building draws on each source is left to src/parts.stet to put right.
import ./flow { Link, Member, Short }
import ./phases { Phase }
import ./rationing { Need }
import ./sharing
import ./tank { Liters }
import ./turns { Claimant, Entry, Turn }

// Returns the members, drawing what they're due of the `spare` water on top of what they drew. They
// are in the order of the queue.
pub fn share(members: [Member], member_turns: [Turn], spare: [Size], phase: Phase) -> List<Member> {
  var shared = copy members
  everyone = List.filled_by(members.size, at => {
    Member { need, links } = members[at]
    rest = links.map(link => Link {
      source: link.source,
      limit: link.limit - link.liters,
      booked: max(link.booked - link.liters, 0),
    })

    Entrant.of(at, Claimant.of(need, member_turns[at], at).after(members[at].drawn()), rest)
  })

  settle(edit shared, everyone, spare, phase)
  shared
}

// The member that's `at` this position, with what it still claims and may still draw on.
data Entrant { at: Size, claimant: Claimant, links: List<Link> }

fn Entrant.of(at: Size, claimant: Claimant, take links: List<Link>) -> Entrant {
  Entrant { at, claimant: claimant.within(links.sum(link => Int(link.limit))), links }
}

// allow(may-not-terminate): one part has fewer sources, and the other fewer members
fn settle(edit shared: List<Member>, take group: List<Entrant>, water: [Size], phase: Phase) {
  group.retain(each => each.claimant.need.room > 0)
  if group.is_empty() { return }

  var own = List.filled(water.size, Size(0))
  for each in group {
    for link in each.links { own[link.source] = water[link.source] }
  }

  (drawn, short) = draw_by_one_turn(group, own, phase)
  var lower = List<Entrant>(), higher = List<Entrant>()
  is_split = short.members.has(true)
  for at, member in drawn {
    var Entrant { at: position, claimant, links } = group[at]
    if is_split and not short.members[at] and links.any(link => not short.sources[link.source]) {
      links.retain(link => not short.sources[link.source])
      higher.push(Entrant.of(position, claimant, links))
      continue
    }

    // A short member has drawn all that it may on any source that isn't short.
    for link in member.links {
      if short.sources[link.source] or link.liters == 0 { continue }
      place = shared[position].place_of(link.source)
      shared[position].links[place].liters += link.liters
      own[link.source] -= link.liters
      claimant = claimant.after(link.liters)
    }

    links.retain(link => short.sources[link.source])
    if not links.is_empty() { lower.push(Entrant.of(position, claimant, links)) }
  }

  settle(edit shared, lower, own, phase)
  settle(edit shared, higher, own, phase)
}

// Draws the shares that the group would have if its water were all in one place. If any are short
// of water, that's where the group has to be split, and what they draw is only a trial.
fn draw_by_one_turn(group: [Entrant], water: [Size], phase: Phase) -> (List<Member>, Short) {
  (claimants, pool) = (group.map(each => each.claimant), water.sum())
  shares = turns.ration(claimants, pool)
  is_enough = every at, share in shares { share == claimants[at].need.room }
  (drawn, short) = draw(group, shares, water, moves_back: phase is :early and is_enough)
  if short.members.has(true) { return (drawn, short) }

  // Some of the sources may have enough for those who come after the first that sits out.
  out = turns.first_out(claimants, pool) else return (drawn, short)
  (tried, spent) = draw(group, claimants.map(each => each.share_by(out)), water)
  has_more = any source, liters in water { liters > 0 and not spent.sources[source] }
  if has_more { (tried, spent) } else { (drawn, short) }
}

fn draw(
  group: [Entrant],
  shares: [Liters],
  water: [Size],
  moves_back: Bool = false,
) -> (List<Member>, Short) {
  members = List.filled_by(group.size, at => Member {
    need: Need { ..group[at].claimant.need, room: shares[at] },
    links: group[at].links.map(link => Link { ..link, liters: 0 }),
  })

  sharing.draw_all(members, water, moves_back)
}

// The sources that are still open to each member when its turn comes. A source closes at the first
// turn at which it can't cover all who depend on it. No member may be drawing any water yet.
pub fn open_sources(members: [Member], claimants: [Claimant], water: [Size]) -> List<List<Size>> {
  var closes = List<Entry?>.filled(water.size, none)
  everyone = List.filled_by(members.size, at => Entrant.of(at, claimants[at], members[at].links))
  find_closes(edit closes, everyone, claimants.map(each => each.entry).sorted(), water)
  List.filled_by(members.size, at => {
    members[at].links
      .map(link => link.source)
      .filter(source => closes[source] is not some(entry) or claimants[at].entry < entry)
  })
}

// `entries` are everyone's, in order, and not just the group's.
// allow(may-not-terminate): each part has fewer sources
fn find_closes(
  edit closes: List<Entry?>,
  take group: List<Entrant>,
  entries: [Entry],
  water: [Size],
) {
  group.retain(each => not each.links.is_empty())
  own = Set.of(group.flat_map(each => each.links.map(link => link.source)))
  pool = own.keys().sum(source => water[source])
  covered =
    entries.partition_point(entry => group.sum(each => Int(each.claimant.share_by(entry))) <= pool)

  // The group has to be split if just some of its sources are short, at the last turn that its
  // water covers or at the first that it doesn't.
  for entry in entries[max(covered - 1, 0)..].first_items(2) {
    (_, short) = draw(group, group.map(each => each.claimant.share_by(entry)), water)
    if not short.sources.has(true) { continue }
    if own.all(source => short.sources[source]) {
      for source in own { closes[source] = entry }
      return
    }

    lower = group.filter(each => each.links.all(link => short.sources[link.source]))
    for edit each in group { each.links.retain(link => not short.sources[link.source]) }
    find_closes(edit closes, lower, entries, water)
    find_closes(edit closes, group, entries, water)
    return
  }
}
