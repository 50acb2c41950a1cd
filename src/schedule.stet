// Finds the day's loads, by rationing the water and packing it in turn.
//
// Only packing shows what a source's tankers have time for. So each round keeps the stops of the
// tankers that ran out of time, and the next rations the water again, with those tankers able to
// serve only those stops. What they left then goes by other tankers, or to other buildings. The
// liters on a kept stop can still rise and fall, so rationing has the last word on who gets what.
part proofs/schedule

import ./flow { Link, Member }
import ./kept_stops
import ./loads {
  Drop, Load, Order, Site, all_fit, carried_for, fits_lane, liters_by_order, liters_on, pack,
  total_on,
}
import ./outcomes
import ./parts
import ./passing_over
import ./phases { Phase, Rounds }
import ./plan {
  Applicant, Source, Timetable, are_reaches, carried_in_all, cut_in_reach, has_no_turns, has_turns,
  is_cut_near, is_fair, is_safe, sites_of, wastes_nothing,
}
import ./rationing { Need }
import ./sharing { Grants, are_within, granted, granted_in_all, is_left_short, is_well_shared }
import ./tank { Liters }
import ./turns { Claimant }

pub data Schedule { loads: Timetable, has_settled: Bool }

pub spec fn Schedule.keeps_rules(
  self,
  sources: [Source],
  applicants: [Applicant],
  reaches: [List<Size>],
) -> Bool {
  is_safe(@loads, sources, applicants)
    and (not has_no_turns(applicants)
      or (wastes_nothing(@loads, sources, applicants, reaches)
        and (not @has_settled or is_fair(@loads, sources, applicants, reaches))))
}

// `reaches` has the sources that may serve each applicant, nearest first.
//
// A stop that's rationed to nothing gives its tanker time back, so the rounds could go in a circle.
// After the most `rounds`, the loads stand as they are, and what's left of the day is planned on
// top.
pub fn schedule(
  sources: [Source],
  applicants: [Applicant],
  reaches: [List<Size>],
  rounds: Rounds = Rounds {},
) -> Schedule {
  proved require are_reaches(reaches, sources, applicants)
  claim result.keeps_rules(sources, applicants, reaches)

  schedule_from(no_loads(sources, applicants), sources, applicants, reaches, rounds)
}

// The same, with the first round keeping the stops of these loads.
pub fn schedule_from(
  kept: Timetable,
  sources: [Source],
  applicants: [Applicant],
  reaches: [List<Size>],
  rounds: Rounds = Rounds {},
) -> Schedule {
  proved require is_safe(kept, sources, applicants) and are_reaches(reaches, sources, applicants)
  claim result.keeps_rules(sources, applicants, reaches)

  first = run_rounds(kept, sources, applicants, reaches, rounds)
  if first.is_settled { return Schedule { loads: first.loads, has_settled: true } }

  var fixed = first.loads
  loop {
    (left, served) = (what_is_left(sources, applicants, fixed), after(applicants, fixed))
    last = run_rounds(no_loads(left, served), left, served, reaches, rounds)
    spec earlier = fixed
    fixed = List.filled_by(sources.size, at => fixed[at] + last.loads[at])
    proof days_join(sources, applicants, earlier, left, served, last.loads, fixed)
    if last.is_settled {
      proof {
        if has_no_turns(applicants) {
          the_rest_is_used(sources, applicants, reaches, earlier, left, served, last.loads, fixed)
        }
      }

      return Schedule { loads: fixed, has_settled: false }
    }
  }
}

fn no_loads(sources: [Source], applicants: [Applicant]) -> Timetable {
  claim is_safe(result, sources, applicants) and every loads in result { loads.size == 0 }

  List.filled(sources.size, List<Load>())
}

fn run_rounds(
  kept: Timetable,
  sources: [Source],
  applicants: [Applicant],
  reaches: [List<Size>],
  rounds: Rounds,
) -> Round {
  proved require is_safe(kept, sources, applicants) and are_reaches(reaches, sources, applicants)
  claim result.is_sound(sources, applicants, reaches)

  var round = Round { loads: kept, kept, is_settled: false }
  for number in 0..rounds.most {
    phase = rounds.phase(number, has_turns(applicants))
    round = next_round(sources, applicants, reaches, round.kept, phase)
    if round.is_settled { break }
  }

  round
}

// The sources as they'd be once these loads were made.
fn what_is_left(sources: [Source], applicants: [Applicant], loads: Timetable) -> List<Source> {
  proved require is_safe(loads, sources, applicants)
  claim are_left(result, sources, loads)

  List.filled_by(sources.size, at => sources[at].after(loads[at]))
}

// The applicants as they'd be once these loads were delivered.
fn after(applicants: [Applicant], loads: Timetable) -> List<Applicant> {
  proved require every at, applicant in applicants {
    carried_in_all(loads, at) <= applicant.need.room
  }

  claim are_served(result, applicants, loads)

  carried = outcomes.carried(loads, applicants.size)
  List.filled_by(applicants.size, at => Applicant {
    ..applicants[at],
    need: applicants[at].need.after(carried[at]),
  })
}

// `kept` are those of the `loads` that the next round starts from. A round is settled if the
// tankers had all of the time that its rationing counted on, and no more, and no load has to be
// capped.
data Round { loads: Timetable, kept: Timetable, is_settled: Bool }

fn next_round(
  sources: [Source],
  applicants: [Applicant],
  reaches: [List<Size>],
  kept: Timetable,
  phase: Phase,
) -> Round {
  proved require is_safe(kept, sources, applicants) and are_reaches(reaches, sources, applicants)
  claim result.is_sound(sources, applicants, reaches)

  (left, served) = (what_is_left(sources, applicants, kept), after(applicants, kept))
  fullest =
    List.filled_by(sources.size, at => kept_stops.all_topped_up(sources[at], served, kept[at]))
  linked = members(left, applicants, reaches, kept, fullest)
  spec unshared = linked
  (grants, is_shared_fairly) = share(sources, applicants, fullest, linked, phase)

  attempts =
    List.filled_by(sources.size, at => attempt(sources[at], served, fullest[at], grants[at], phase))
  loads = attempts.map(each => each.refilled + each.packed)
  proof attempts_are_safe(sources, applicants, grants, attempts, loads)
  if attempts.all(each => each.stranded.is_empty()) {
    is_settled = is_shared_fairly
      and every at, each in attempts { each.left.vehicles == left[at].vehicles }
    proof {
      if is_settled and has_no_turns(applicants) {
        prove is_well_shared(grants, unshared, sources.map(source => source.water))
        prove every at, each in attempts { each.left.vehicles == left[at].vehicles }
        settled_is_fair(sources, applicants, reaches, left, unshared, grants, attempts, loads)
      }
    }

    refilled = attempts.map(each => each.refilled)
    prove every at, each in loads { each == refilled[at] + attempts[at].packed }
    prove every one in 0..applicants.size {
      carried_in_all(refilled, one) <= carried_in_all(loads, one)
    } by {
      prove every at, each in loads { carried_for(refilled[at], one) <= carried_for(each, one) }
    }

    // A capped stop could be dropped and made again, unless its building's other loads are kept.
    to_keep = if phase is :early { refilled } else { loads }
    if is_settled
        and passing_over.capped(to_keep, sources, applicants, reaches, loads) is some(capped) {
      return Round { loads, kept: capped, is_settled: false }
    }

    return Round { loads, kept: refilled, is_settled }
  }

  keep_spent(sources, applicants, served, reaches, attempts, loads, phase)
}

// Returns what each source gives its `members`, and whether that's fair.
fn share(
  sources: [Source],
  applicants: [Applicant],
  fullest: Timetable,
  take members: List<Member>,
  phase: Phase,
) -> (List<Grants>, Bool) {
  proved require every member in members {
    every link in member.links { link.source < sources.size and link.liters == 0 }
  }

  claim are_within(result.0, old members, sources.map(source => source.water))
  claim if has_no_turns(applicants) {
    is_well_shared(result.0, old members, sources.map(source => source.water))
  }

  water = sources.map(source => source.water)
  if not has_turns(applicants) { return (sharing.share(members, water, phase), true) }

  member_turns = applicants.map(each => each.turn)
  kept = List.filled_by(
    sources.size,
    at => kept_stops.sizes(sources[at], applicants, fullest[at], phase),
  )
  parts.share(members, member_turns, kept, water, phase)
}

// Ends a round in which some were stranded, by keeping the loads of the tankers that ran out of
// time. `loads` are those of all of the attempts.
fn keep_spent(
  sources: [Source],
  applicants: [Applicant],
  served: [Applicant],
  reaches: [List<Size>],
  attempts: [Attempt],
  take loads: Timetable,
  phase: Phase,
) -> Round {
  proved require is_safe(loads, sources, applicants)
    and attempts.size == sources.size
    and sites_of(served) == sites_of(applicants)
  proved require every at, each in attempts {
    each.is_sound(sources[at], sites_of(applicants)) and loads[at] == each.refilled + each.packed
  }

  claim is_safe(result.loads, sources, applicants)
    and is_safe(result.kept, sources, applicants)
    and not result.is_settled

  waits = must_wait(after(applicants, loads), reaches, attempts)
  var kept = copy loads
  for at, each in attempts {
    invariant is_safe(loads, sources, applicants) and is_safe(kept, sources, applicants)
    invariant every later in at..sources.size {
      loads[later] == attempts[later].refilled + attempts[later].packed
    }

    invariant every source in 0..sources.size {
      every one in 0..applicants.size {
        carried_for(kept[source], one) <= carried_for(loads[source], one)
      }
    }

    var spent = if waits[at] { List<Load>() } else { each.spent(applicants) }

    // Larger shares are less even, so they're only for when no other tanker could help.
    has_help = spent.size < each.packed.size or each.stranded.any(one => {
      reaches[one].any(other => other != at and attempts[other].left.has_time_for(applicants[one]))
    })

    if not spent.is_empty() and not has_help {
      loads[at] = each.refilled
      others = after(applicants, loads)
      needs = each.takers(others, one => phase is :early and reaches[one].has(Size(at)))
      spent = each.with_larger_shares(served, others, needs)
      loads[at] = each.refilled + spent
    }

    proof loads_join(sources[at], each.refilled, each.left, spent, sites_of(applicants))
    kept[at] = each.refilled + spent
    prove every one in 0..applicants.size {
      carried_in_all(kept, one) <= carried_in_all(loads, one)
    }
  }

  Round { loads, kept, is_settled: false }
}

// One source's try at carrying its grants. The kept loads are `refilled`, and what's still `due` is
// `packed` onto what's `left` of the source. No tanker had time for those who are `stranded`.
data Attempt {
  refilled: List<Load>,
  due: Map<Size, Liters>,
  left: Source,
  packed: List<Load>,
  stranded: List<Size>,
}

fn attempt(
  source: Source,
  applicants: [Applicant],
  fullest: [Load],
  grants: Grants,
  phase: Phase,
) -> Attempt {
  proved require all_fit(fullest, source.vehicles, sites_of(applicants))
  proved require grants.values().sum() <= source.water
    and every at, _ in grants { at < applicants.size }
  claim result.is_sound(source, sites_of(applicants)) and result.carries(grants, applicants.size)

  var due = copy grants
  refilled = kept_stops.refill(source, applicants, fullest, edit due, phase)
  left = source.after(refilled)
  var (packed, stranded) = pack_rest(left, applicants, due)
  if source.may_spread and stranded.any(at => not applicants[at].gives_way) {
    (packed, stranded) = pack_rest(left, applicants, due, spreads: true)
  }

  Attempt { refilled, due, left, packed, stranded }
}

// The new loads of the tankers that ran out of time.
fn Attempt.spent(self, applicants: [Applicant]) -> List<Load> {
  proved require @left.can_carry(@packed, sites_of(applicants))
  claim @left.can_carry(result, sites_of(applicants))
  claim every at in 0..applicants.size { carried_for(result, at) <= carried_for(@packed, at) }

  @packed.filter(load => {
    width = @left.vehicles[load.vehicle].width
    @stranded.any(at => fits_lane(width, applicants[at].lane_width))
  })
}

// What each applicant could take of larger shares. Where loads are spread, a share only rises to
// three days, and one that had none may have one if it `is_welcome`.
fn Attempt.takers(self, others: [Applicant], is_welcome: fn(Size) -> Bool) -> Map<Size, Need> {
  proved require every at, _ in @due { at < others.size }
  claim every at, need in result { at < others.size and need.room <= others[at].need.room }

  if not @left.may_spread { return Map.of(@due.keys(), at => (at, others[at].need)) }

  var needs = Map<Size, Need>()
  for at, other in others {
    goal = min(other.turn.at_least_smallest(other.need.to_three_days()), other.need.room)
    room = (@due.get(at) else 0).clamp(goal, other.need.room)
    if room > 0 and (@due.has(at) or (is_welcome(at) and @left.has_time_for(other))) {
      needs[at] = Need { ..other.need, room }
    }
  }

  needs
}

// Each of these packs the source's whole day again, and gains less than the one before.
const extra_packings = 3

// Small shares take many stops. So the water that was stranded is offered to those who weren't, for
// as long as the tankers then carry more. `others` counts every load but these as delivered.
fn Attempt.with_larger_shares(
  self,
  served: [Applicant],
  others: [Applicant],
  take needs: Map<Size, Need>,
) -> List<Load> {
  proved require served.size == others.size and @left.can_carry(@packed, sites_of(served))
  proved require @due.values().sum() <= @left.water
    and (every at, _ in @due { at < served.size })
    and every at in @stranded { at < served.size }
  proved require every at, other in others { carried_for(@packed, at) <= other.need.room }
  proved require every at, need in needs { at < others.size and need.room <= others[at].need.room }
  claim @left.can_carry(result, sites_of(served))
  claim every at, other in others { carried_for(result, at) <= other.need.room }

  var best = copy @packed, stranded = copy @stranded
  water = @due.values().sum(liters => Int(liters))
  for _ in 0..extra_packings {
    invariant every at, need in needs { at < others.size and need.room <= others[at].need.room }

    carried = liters_by_order(best)
    for at in stranded {
      needs[at] = Need { ..others[at].need, room: carried.get(at) else 0 }
    }

    due = ration_among(needs, others, water)
    if stranded.is_empty() or due.values().sum(liters => Int(liters)) <= liters_on(best) { break }

    (packed, still_stranded) = pack_rest(@left, served, due, spreads: @left.may_spread)
    if liters_on(packed) <= liters_on(best) { break }
    best = packed
    stranded = still_stranded
  }

  best
}

fn ration_among(needs: Map<Size, Need>, applicants: [Applicant], water: Size) -> Grants {
  claim result.values().sum() <= water
  claim every id, liters in result { needs.get(id) is some(need) and liters <= need.room }

  shares = turns.ration(needs.map((at, need) => Claimant.of(need, applicants[at].turn, at)), water)
  var grants = Grants()
  for at, id in needs.keys() {
    invariant grants.values().sum() <= shares[..at].sum()

    grants[id] = shares[at]
  }

  grants
}

// A source can't keep its new loads yet if someone who was stranded elsewhere may turn to it, and
// is needier than all whom it stranded itself. The source that stranded the neediest of all never
// waits.
fn must_wait(applicants: [Applicant], reaches: [List<Size>], attempts: [Attempt]) -> List<Bool> {
  ranks = applicants.map(each => (each.rank_with(0), each.ticket))
  neediest = attempts.map(each => each.stranded.map(at => ranks[at]).min())
  var waits = List.filled(attempts.size, false)
  for at in attempts.flat_map(each => each.stranded) {
    for source in reaches[at] {
      is_needier = neediest[source] is some(rank) and ranks[at] < rank
      if is_needier and attempts[source].left.has_time_for(applicants[at]) { waits[source] = true }
    }
  }

  waits
}

// An applicant may draw freely on a source that has a tanker with time for it, and on any other
// only for its kept stops.
fn members(
  sources_left: [Source],
  applicants: [Applicant],
  reaches: [List<Size>],
  kept: Timetable,
  fullest: Timetable,
) -> List<Member> {
  proved require are_reaches(reaches, sources_left, applicants)
  claim are_linked(result, sources_left, applicants, reaches)

  (booked, most) =
    (kept.map(loads => liters_by_order(loads)), fullest.map(loads => liters_by_order(loads)))

  List.filled_by(applicants.size, at => {
    need = applicants[at].need
    var links = List<Link>()
    for done, source in reaches[at] {
      invariant is_linked(Member { need, links }, sources_left, applicants[at], reaches[at][..done])

      limit = if sources_left[source].has_time_for(applicants[at]) {
        need.room
      } else {
        min(most[source].get(at) else 0, need.room)
      }

      if limit > 0 {
        links.push(Link { source, limit, booked: booked[source].get(at) else 0 })
      }
    }

    Member { need, links }
  })
}

// Returns the new loads, and the applicants for whom no tanker had time to carry all that's `due`.
fn pack_rest(
  source: Source,
  applicants: [Applicant],
  due: Map<Size, Liters>,
  spreads: Bool = false,
) -> (List<Load>, List<Size>) {
  proved require due.values().sum() <= source.water and every at, _ in due { at < applicants.size }
  claim source.can_carry(result.0, sites_of(applicants))
    and every at in result.1 { at < applicants.size }
  claim result.1.size > 0 or total_on(result.0) == due.values().sum()
  claim every at: Size {
    carried_for(result.0, at) <= granted(due, at)
      and (result.1.size > 0 or carried_for(result.0, at) == granted(due, at))
  }

  ordered_by = due.keys()
  orders = due.map((at, liters) => {
    Applicant { need, position, lane_width, ticket, gives_way, turn } = applicants[at]
    Order {
      position,
      lane_width,
      held: need.held,
      residents: need.residents,
      liters,
      ticket,
      gives_way,
      smallest: turn.smallest,
    }
  })

  prove orders.size == ordered_by.size and every at, order in orders {
    order.liters == granted(due, ordered_by[at])
      and order.lane_width == applicants[ordered_by[at]].lane_width
      and order.smallest == applicants[ordered_by[at]].turn.smallest
  }

  prove orders.sum(order => order.liters) == due.values().sum()
  packing = pack(source.position, source.vehicles, orders, source.closes, spreads)
  var stranded = List<Size>()
  for at, liters in packing.left {
    invariant stranded.size > 0 or every done in 0..at { packing.left[done] == 0 }

    if liters > 0 { stranded.push(ordered_by[at]) }
  }

  (renumbered(packing.loads, ordered_by), stranded)
}

// Gives each drop the number that its order has in `numbers`.
fn renumbered(loads: [Load], numbers: [Size]) -> List<Load> {
  proved require every later in 0..numbers.size {
    every earlier in 0..later { numbers[earlier] != numbers[later] }
  }

  claim result.size == loads.size
    and every at, load in result { is_renumbered(load, loads[at], numbers) }
  claim every at, load in result { load.total() == loads[at].total() }
  claim total_on(result) == total_on(loads)
  claim every at, number in numbers { carried_for(result, number) == carried_for(loads, at) }

  claim every number: Size { numbers.has(number) or carried_for(result, number) == 0 }

  loads.map(load => Load {
    ..load,
    drops: load.drops.map(drop => Drop { ..drop, order: numbers[drop.order] }),
  })
}
