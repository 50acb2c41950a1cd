// Splits each building's share among its sources, so that no part is too small for a stop.
//
// A part that's too small is given up, and the building looks for another way to draw its share.
// Where it finds none, each source that's affected shares its own water again by turns, counting
// what the others bring. That goes on until no source is unfair or wasteful.
//
// How the shares happen to lie mustn't decide who gets water at all. So until any stops are kept,
// src/seats.stet decides that first.
import ./flow { Link, Member }
import ./kept_stops { Sizes }
import ./phases { Phase }
import ./rationing { Need, line_for, top_line }
import ./seats
import ./sharing { Grants, are_within }
import ./tank { Liters, supply_rank }
import ./turn_sharing
import ./turns { Claimant, Entry, Turn }

// Returns what each source gives, and whether that's fair. `kept` has the sizes that each source's
// kept stops allow.
pub fn share(
  members: [Member],
  member_turns: [Turn],
  kept: [Map<Size, Sizes>],
  water: [Size],
  phase: Phase,
) -> (List<Grants>, Bool) {
  proved require are_undrawn(members, water)
  claim are_within(result.0, members, water)

  var parts = Parts.new(members, member_turns, kept, water)
  for source, stops in kept {
    for at, sizes in stops {
      if sizes.pinned > 0 {
        parts.set(at, parts.members[at].place_of(source), sizes.pinned)
      }
    }
  }

  entrants = List.filled_by(members.size, at => {
    if parts.sits_out(at) { Member { ..members[at], links: [] } } else { parts.members[at] }
  })

  shared = turn_sharing.share(entrants, member_turns, parts.spare, phase)
  for at, member in shared {
    for place, link in member.links {
      if link.liters > 0 {
        parts.set(at, place, parts.sizes(at, place).round_down(link.liters))
      }
    }
  }

  // Making way at a source that's short of water is slow, and there are many rounds with kept
  // stops.
  may_make_way = parts.linked.map(
    own => parts.seats is not none or own.all(((at, place)) => {
      Member { need, links } = shared[at]
      links[place].liters == links[place].limit or shared[at].drawn() == need.room
    })
  )

  for at, member in shared {
    if parts.drawn[at] < member.drawn() { parts.redraw(at, member, may_make_way) }
  }

  var is_stale = List.filled(water.size, false)
  for at, member in shared {
    for place, link in member.links {
      if parts.link(at, place).liters < link.liters { is_stale[link.source] = true }
    }
  }

  is_fair = parts.even_out(is_stale)
  (sharing.grants_of(parts.members, water.size), is_fair)
}

spec fn are_undrawn(members: [Member], water: [Size]) -> Bool {
  every member in members {
    every link in member.links { link.source < water.size and link.liters == 0 }
  }
}

// `drawn` is each member's total. `linked` has each source's links, as a member's position and the
// link's. No member's smallest delivery is more than the `setting`. There are no `seats` once a
// stop is kept.
type Parts {
  given: [Member],
  water: [Size],
  members: List<Member>,
  drawn: List<Int>,
  spare: List<Size>,
  member_turns: [Turn],
  entries: List<Entry>,
  kept: [Map<Size, Sizes>],
  linked: List<List<(Size, Size)>>,
  setting: Int,
  seats: List<Size?>?,
}
  // No member draws more than its room, and no water is made or lost.
  claim @members.size == @drawn.size == @given.size
    and @spare.size == @water.size
    and (every at, member in @members {
      member.need == @given[at].need
        and @drawn[at] == member.total() <= member.need.room
        and every link in member.links { link.source < @water.size }
    })
    and every source, spare in @spare {
      spare + @members.sum(member => member.from(source)) == @water[source]
    }

fn Parts.new(
  members: [Member],
  member_turns: [Turn],
  kept: [Map<Size, Sizes>],
  water: [Size],
) -> Parts {
  proved require are_undrawn(members, water)
  claim result.given == members and result.water == water

  var linked = List.filled(water.size, List<(Size, Size)>())
  for at, member in members {
    for place, link in member.links { linked[link.source].push((at, place)) }
  }

  setting = member_turns.map(turn => turn.smallest).max() else 0
  drawn = members.map(member => member.drawn())
  entries =
    List.filled_by(members.size, at => Claimant.of(members[at].need, member_turns[at], at).entry)
  Parts {
    given: members,
    water,
    members: copy members,
    drawn,
    spare: copy water,
    member_turns,
    entries,
    kept,
    linked,
    setting,
    seats: if kept.all(stops => stops.is_empty()) {
      some(seats.assign(members, member_turns, water))
    } else {
      none
    },
  }
}

fn Parts.sits_out(self, at: Size) -> Bool { @seats is some(all) and all[at] is none }

// Whether the member has nothing, and its seat is at this source.
fn Parts.is_owed(self, at: Size, source: Size) -> Bool {
  @drawn[at] == 0 and @seats is some(all) and all[at] == source
}

fn Parts.link(self, at: Size, place: Size) -> Link { @members[at].links[place] }

fn Parts.sizes(self, at: Size, place: Size) -> Sizes {
  @kept[@link(at, place).source].get(at) else Sizes.of_new_stops(@member_turns[at].smallest)
}

fn Parts.set(edit self, at: Size, place: Size, liters: Liters) {
  require @drawn[at] - @link(at, place).liters + liters <= @members[at].need.room

  edit link = @members[at].links[place]
  @spare[link.source] -= liters - link.liters
  @drawn[at] += liters - link.liters
  link.liters = liters
}

// Draws all that a member was `due` in other parts, if the sources have that to spare. Others are
// moved for it, off the sources that `may_make_way`.
fn Parts.redraw(edit self, at: Size, due: Member, may_make_way: [Bool]) {
  places = List
    .filled_by(due.links.size, place => Size(place))
    .sorted_by(place => -due.links[place].liters)
  if @draw_whole(at, places, due.drawn()) { return }
  parts = @members[at].links.map(link => link.liters)
  if @make_way(at, places, parts, due.drawn(), may_make_way) { return }

  // If it lets go of its own parts, another member can change places with it.
  for place in places { @set(at, place, 0) }
  if @make_way(at, places, parts, due.drawn(), may_make_way) { return }
  for place in places {
    part = min(parts[place], @spare[due.links[place].source])
    @set(at, place, @sizes(at, place).round_down(part))
  }
}

// Tries to add what a member's `parts` lack of these liters to each of them in turn.
fn Parts.make_way(
  edit self,
  at: Size,
  places: [Size],
  parts: [Liters],
  liters: Int,
  may_make_way: [Bool],
) -> Bool {
  lacking = liters - parts.sum(part => Int(part))
  for place in places {
    least = max(parts[place] + lacking, @sizes(at, place).least)
    part = if liters - least < @member_turns[at].smallest { liters } else { least }
    var may_try = copy may_make_way
    link = @link(at, place)
    if @move_parts_off(link.source, part - link.liters, edit may_try)
        and @draw_whole(at, places, liters) {
      return true
    }
  }

  false
}

// Moves members off a source until it has `liters` to spare, and returns whether it does. Each
// keeps all of its water, in parts that aren't too small.
// allow(may-not-terminate): each call leaves one source fewer to try
fn Parts.move_parts_off(edit self, source: Size, liters: Int, edit may_try: List<Bool>) -> Bool {
  if @spare[source] >= liters or not may_try[source] { return @spare[source] >= liters }

  may_try[source] = false
  for (at, from) in reverse copy @linked[source] {
    if @link(at, from).liters == 0 { continue }
    for to in 0..@members[at].links.size {
      lacking = liters - @spare[source]
      moved = @least_move(at, from, to, lacking) else continue

      // Making way at the next source may move this member too.
      if @move_parts_off(@link(at, to).source, moved, edit may_try)
          and @least_move(at, from, to, lacking) == moved {
        @set(at, from, @link(at, from).liters - moved)
        @set(at, to, @link(at, to).liters + moved)
      }

      if @spare[source] >= liters { return true }
    }
  }

  false
}

// The least that a member could move from one link to another, if that has to be `liters` or more.
fn Parts.least_move(self, at: Size, from: Size, to: Size, liters: Int) -> Int? {
  (here, there) = (@link(at, from), @link(at, to))
  choices = [liters, @sizes(at, to).more - there.liters, Int(here.liters)]
  choices.first_where(moved => {
    from != to
      and liters <= moved <= min(here.liters, there.limit - there.liters)
      and @sizes(at, from).allow(here.liters - moved)
      and @sizes(at, to).allow(there.liters + moved)
  })
}

// Draws these liters afresh on a member's links in this order, or else changes nothing.
fn Parts.draw_whole(edit self, at: Size, places: [Size], liters: Int) -> Bool {
  var rest = liters - places.sum(place => @sizes(at, place).pinned), parts = List<Liters>()
  for place in places {
    (link, sizes, smallest) = (@link(at, place), @sizes(at, place), @member_turns[at].smallest)
    rest += sizes.pinned
    var part = sizes.round_down(min(rest, min(link.limit, link.liters + @spare[link.source])))
    if 0 < rest - part < smallest { part = sizes.round_down(max(rest - smallest, sizes.pinned)) }
    if not sizes.allow(part) { return false }
    parts.push(part)
    rest -= part
  }

  if rest > 0 { return false }
  for place in places { @set(at, place, 0) }
  for done, place in places { @set(at, place, parts[done]) }
  true
}

// `even_out` goes over the sources in passes, from 0. One source's sharing can upset another's, so
// that could go in a circle, and it asks less as it goes on. An unfair source always shares again.
// But it may only seem unfair until others have taken their seats, or caught up with their moves.
// So it overrides the seats as a last resort, well after every source has shared again.
const all_share_at_pass = 5    // where there are seats
const turns_matter_until = 10  // a source that's out of turn shares again
const seats_bind_until = 10    // an unfair source can't override them
const seats_matter_until = 25  // a source that owes one shares again
const max_passes = 50

// Shares again each source that's stale, out of turn or unfair, or owes a seat. Returns whether
// none is left unfair.
fn Parts.even_out(edit self, is_stale: [Bool]) -> Bool {
  for pass in 0..max_passes {
    var has_changed = false
    for source in 0..@spare.size {
      is_due = (pass == 0 and is_stale[source])
        or (pass == all_share_at_pass and @seats is not none)
        or (pass < turns_matter_until and @is_out_of_turn(source))
        or (pass < seats_matter_until and @linked[source].any(((at, _)) => @is_owed(at, source)))
        or @is_unfair(source)
      if not is_due { continue }

      @share_again(source, keeps_pins: true)
      may_override = @seats is none or pass >= seats_bind_until
      if may_override and @is_unfair(source) { @share_again(source, keeps_pins: false) }
      has_changed = true
    }

    if not has_changed { return true }
  }

  false
}

// Whether one member gets nothing, while another whose turn is later gets all that it has here.
fn Parts.is_out_of_turn(self, source: Size) -> Bool {
  var first_out: Entry = (top_line, @members.size), last_in: Entry = (0, 0)
  for (at, place) in @linked[source] {
    if @sits_out(at) { continue }
    if @drawn[at] == 0 {
      first_out = min(first_out, @entries[at])
    } else if @entries[at] > last_in
        and @drawn[at] == @link(at, place).liters
        and @sizes(at, place).pinned == 0 {
      last_in = @entries[at]
    }
  }

  first_out < last_in
}

// Whether the source keeps water from a member that could take a stop of it, or takes another past
// that one, by more than rules 4 and 8 overlook.
fn Parts.is_unfair(self, source: Size) -> Bool {
  var cut_count = 0, lowest = Int.max_value(), highest = Int.min_value()
  for (at, place) in @linked[source] {
    (need, drawn, link) = (@members[at].need, @drawn[at], @link(at, place))
    if drawn < need.room { cut_count += 1 }
    if link.limit == need.room and drawn + @member_turns[at].smallest <= need.room {
      lowest = min(lowest, supply_rank(need.held + drawn + 2 * @setting + 1, need.residents))
    }

    if link.liters > 0 {
      highest = max(highest, supply_rank(need.held + drawn - 2 * @setting, need.residents))
    }
  }

  has_water = @spare[source] >= @setting and @spare[source] > cut_count
  highest >= lowest or (has_water and lowest < Int.max_value())
}

// Shares all of one source's water by turns. Seats count as pins.
fn Parts.share_again(edit self, source: Size, keeps_pins: Bool) {
  var claimants = List<Claimant>(), owners = List<(Size, Size)>()
  for (at, place) in copy @linked[source] {
    had = @link(at, place).liters
    if had > 0 { @set(at, place, 0) }

    for claimant in @claims(at, place, had, keeps_pins) {
      claimants.push(claimant)
      owners.push((at, place))
    }
  }

  for done, liters in turns.ration(claimants, @spare[source]) {
    (at, place) = owners[done]
    if liters > 0 { @set(at, place, @link(at, place).liters + liters) }
  }
}

// What a member claims of a source that it's drawing nothing on, but `had` these liters of. It
// makes a second claim if it needs a new stop for any more than its kept ones can bring.
fn Parts.claims(self, at: Size, place: Size, had: Liters, keeps_pins: Bool) -> List<Claimant> {
  (elsewhere, sizes) = (@drawn[at], @sizes(at, place))
  rest = @members[at].need.after(elsewhere)
  need = Need { ..rest, room: min(rest.room, @link(at, place).limit) }
  if need.room < sizes.least or (keeps_pins and @sits_out(at)) { return [] }

  // Only its first water comes by its turn. A stop from another source is made once its share is
  // enough for one, and then kept while it has any.
  first = if keeps_pins and 0 < sizes.pinned <= had {
    Claimant { need, least: sizes.pinned, entry: (0, at) }
  } else if keeps_pins and @is_owed(at, @link(at, place).source) {
    Claimant { need, least: sizes.least, entry: (0, at) }
  } else if elsewhere == 0 {
    Claimant.of(need, @member_turns[at], at)
  } else {
    Claimant {
      need,
      least: sizes.least,
      entry: (line_for(need, if had > 0 { 1 } else { sizes.least }), at),
    }
  }

  if not (0 < sizes.kept < min(sizes.more, need.room)) { return [first] }
  if need.room < sizes.more { return [first.within(sizes.kept)] }
  second = Claimant {
    need: need.after(sizes.kept),
    least: sizes.more - sizes.kept,
    entry: (line_for(need, sizes.more), at),
  }

  [first.within(sizes.kept), second]
}
