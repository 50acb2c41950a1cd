// Finds the day's loads, by rationing the water and packing it in turn.
//
// Only packing shows what a source's tankers have time for. So each round keeps the stops of the
// tankers that ran out of time, and the next rations the water again, with those tankers able to
// serve only those stops. What they left then goes by other tankers, or to other buildings. The
// liters on a kept stop can still rise and fall, so rationing has the last word on who gets what.
import ./flow { Link, Member }
import ./loads { Load, Order, fits_lane, pack }
import ./outcomes
import ./plan { Applicant, Source, Timetable }
import ./rationing { Need, ration }
import ./sharing { Grants }
import ./tank { Liters }

// `reaches` has the sources that may serve each applicant, nearest first.
//
// A stop that's rationed to nothing gives its tanker time back, so the rounds could go in a circle.
// After `max_rounds`, the loads stand as they are, and what's left of the day is planned on top.
pub fn schedule(
  sources: [Source],
  applicants: [Applicant],
  reaches: [List<Size>],
  max_rounds: Int = 200,
) -> Timetable {
  var fixed: Timetable = List.filled(sources.size, List<Load>())
  loop {
    left = List.filled_by(sources.size, at => sources[at].after(fixed[at]))
    last = run_rounds(left, after(applicants, fixed), reaches, max_rounds)
    for at, edit loads in fixed { loads.extend(last.loads[at]) }
    if last.is_settled { return fixed }
  }
}

fn run_rounds(
  sources: [Source],
  applicants: [Applicant],
  reaches: [List<Size>],
  max_rounds: Int,
) -> Round {
  var round = Round { loads: [], kept: List.filled(sources.size, List<Load>()), is_settled: false }
  for number in 0..max_rounds {
    // Two buildings could go on taking turns at their nearest source's last trip.
    moves_back = number < max_rounds / 4
    round = next_round(sources, applicants, reaches, round.kept, moves_back)
    if round.is_settled { break }
  }

  round
}

// The applicants as they'd be once these loads were delivered.
fn after(applicants: [Applicant], loads: Timetable) -> List<Applicant> {
  carried = outcomes.carried(loads, applicants.size)
  List.filled_by(applicants.size, at => Applicant {
    ..applicants[at],
    need: applicants[at].need.after(carried[at]),
  })
}

// `kept` are those of the `loads` that the next round starts from. A round is settled if the
// tankers had all of the time that its rationing counted on, and no more.
data Round { loads: Timetable, kept: Timetable, is_settled: Bool }

fn next_round(
  sources: [Source],
  applicants: [Applicant],
  reaches: [List<Size>],
  kept: Timetable,
  moves_back: Bool,
) -> Round {
  served = after(applicants, kept)
  fullest =
    List.filled_by(sources.size, at => kept[at].map(load => topped_up(sources[at], served, load)))
  grants = sharing.share(
    members(sources, applicants, reaches, kept, fullest),
    sources.map(source => source.water),
    moves_back,
  )

  attempts =
    List.filled_by(sources.size, at => attempt(sources[at], served, fullest[at], grants[at]))
  loads = attempts.map(each => each.refilled + each.packed)
  waits = must_wait(after(applicants, loads), reaches, attempts)
  var round = Round { loads, kept: [], is_settled: true }
  for at, each in attempts {
    var spent = if waits[at] { List<Load>() } else { each.spent(applicants) }

    // Larger shares are less even, so they're only for when no other tanker could help.
    has_help = spent.size < each.packed.size or each.stranded.any(one => {
      reaches[one].any(other => other != at and attempts[other].left.has_time_for(applicants[one]))
    })

    if not spent.is_empty() and not has_help {
      round.loads[at] = each.refilled
      spent = each.with_larger_shares(served, after(applicants, round.loads))
      round.loads[at].extend(spent)
    }

    round.kept.push(each.refilled + spent)
    if not each.stranded.is_empty() or stop_count(each.refilled) < stop_count(kept[at]) {
      round.is_settled = false
    }
  }

  round
}

// One source's try at carrying its grants. The kept loads are `refilled`, and what's still `due` is
// `packed` onto what's `left` of the source. No tanker had time for those who are `stranded`.
data Attempt {
  refilled: List<Load>,
  due: Map<Size, Liters>,
  left: Source,
  packed: List<Load>,
  stranded: List<Size>,
}

fn attempt(source: Source, applicants: [Applicant], fullest: [Load], grants: Grants) -> Attempt {
  var due = copy grants
  refilled = refill(source, applicants, fullest, edit due)
  left = source.after(refilled)
  (packed, stranded) = pack_rest(left, applicants, due)
  Attempt { refilled, due, left, packed, stranded }
}

// The new loads of the tankers that ran out of time.
fn Attempt.spent(self, applicants: [Applicant]) -> List<Load> {
  @packed.filter(load => {
    width = @left.vehicles[load.vehicle].width
    @stranded.any(at => fits_lane(width, applicants[at].lane_width))
  })
}

// Each of these packs the source's whole day again, and gains less than the one before.
const extra_packings = 3

// Small shares take many stops. So the water that was stranded is offered to those who weren't, for
// as long as the tankers then carry more. `others` counts every load but these as delivered.
fn Attempt.with_larger_shares(self, served: [Applicant], others: [Applicant]) -> List<Load> {
  var best = copy @packed, stranded = copy @stranded
  var needs = Map.of(@due.keys(), at => (at, others[at].need))
  water = @due.values().sum(liters => Int(liters))
  for _ in 0..extra_packings {
    carried = liters_by_applicant(best)
    for at in stranded {
      needs[at] = Need { ..others[at].need, room: carried.get(at) else 0 }
    }

    (ids, shares) = (needs.keys(), ration(needs.values(), water))
    if stranded.is_empty() or shares.sum(liters => Int(liters)) <= total(best) { break }

    due = Map.of_pairs(List.filled_by(ids.size, at => (ids[at], shares[at])))
    (packed, still_stranded) = pack_rest(@left, served, due)
    if total(packed) <= total(best) { break }
    best = packed
    stranded = still_stranded
  }

  best
}

fn total(loads: [Load]) -> Int { loads.sum(load => load.liters()) }

// A source can't keep its new loads yet if someone who was stranded elsewhere may turn to it, and
// is drier than all whom it stranded itself. The source that stranded the driest of all never
// waits.
fn must_wait(applicants: [Applicant], reaches: [List<Size>], attempts: [Attempt]) -> List<Bool> {
  driest = attempts.map(each => each.stranded.map(at => applicants[at].rank_with(0)).min())
  var waits = List.filled(attempts.size, false)
  for at in attempts.flat_map(each => each.stranded) {
    for source in reaches[at] {
      is_drier = driest[source] is some(rank) and applicants[at].rank_with(0) < rank
      if is_drier and attempts[source].left.has_time_for(applicants[at]) { waits[source] = true }
    }
  }

  waits
}

fn stop_count(loads: [Load]) -> Int { loads.sum(load => load.drops.size) }

// The most that a kept load could bring to each of its stops, if its spare room is shared fairly.
// `served` counts the kept loads as delivered.
fn topped_up(source: Source, served: [Applicant], load: Load) -> Load {
  spare = source.vehicles[load.vehicle].capacity - load.liters()
  extras = ration(load.drops.map(drop => served[drop.order].need), spare)
  var full = copy load
  for at, edit drop in full.drops { drop.liters += extras[at] }
  full
}

// An applicant may draw freely on a source that has a tanker with time for it, and on any other
// only for its kept stops.
fn members(
  sources: [Source],
  applicants: [Applicant],
  reaches: [List<Size>],
  kept: Timetable,
  fullest: Timetable,
) -> List<Member> {
  claim result.size == applicants.size
  claim every at, member in result {
    member.need == applicants[at].need
      and every link in member.links { link.source < sources.size and link.liters == 0 }
  }

  sources_left = List.filled_by(sources.size, at => sources[at].after(kept[at]))
  (booked, most) = (
    kept.map(loads => liters_by_applicant(loads)),
    fullest.map(loads => liters_by_applicant(loads)),
  )

  List.filled_by(applicants.size, at => {
    need = applicants[at].need
    var links = List<Link>()
    for source in reaches[at] {
      limit = if sources_left[source].has_time_for(applicants[at]) {
        need.room
      } else {
        min(most[source].get(at) else 0, need.room)
      }

      if limit > 0 {
        links.push(Link { source, limit, booked: booked[source].get(at) else 0 })
      }
    }

    Member { need, links }
  })
}

fn liters_by_applicant(loads: [Load]) -> Map<Size, Int> {
  var liters = Map<Size, Int>()
  for load in loads {
    for drop in load.drops { liters.get_or_insert(drop.order, 0) += drop.liters }
  }

  liters
}

// Moves as much of what's `due` to each applicant as will fit onto its kept stops. A stop that gets
// nothing is dropped, and the later ones are brought forward.
fn refill(
  source: Source,
  applicants: [Applicant],
  take fullest: List<Load>,
  edit due: Map<Size, Liters>,
) -> List<Load> {
  for edit load in fullest {
    for edit drop in load.drops {
      edit liters = due.get_or_insert(drop.order, 0)
      drop.liters = min(drop.liters, liters)
      liters -= drop.liters
    }

    load.drops.retain(drop => drop.liters > 0)
  }

  fullest.retain(load => not load.drops.is_empty())
  loads.retime(source.position, source.vehicles, edit fullest, order => applicants[order].position)
  fullest
}

// Returns the new loads, and the applicants for whom no tanker had time to carry all that's `due`.
fn pack_rest(
  source: Source,
  applicants: [Applicant],
  due: Map<Size, Liters>,
) -> (List<Load>, List<Size>) {
  ordered_by = due.keys()
  orders = due.map((at, liters) => {
    Applicant { need, position, lane_width, gives_way } = applicants[at]
    Order { position, lane_width, held: need.held, residents: need.residents, liters, gives_way }
  })

  var packing = pack(source.position, source.vehicles, orders, source.closes)
  for edit load in packing.loads {
    for edit drop in load.drops { drop.order = ordered_by[drop.order] }
  }

  var stranded = List<Size>()
  for at, liters in packing.left {
    if liters > 0 { stranded.push(ordered_by[at]) }
  }

  (packing.loads, stranded)
}
