// What a day's loads leave each building short of, and why.
import ./loads { Load, carried_for, liters_by_order }
import ./plan { Applicant, Source, has_turns, is_safe }
import ./rationing { Line, Need, highest_line, share_at }
import ./tank { Liters }

// What became of the room in one tank. `lack` is none if nothing was cut.
pub data Outcome { carried: Liters, cut: Liters, lack: Lack? }

// The numbers are positions among the sources.
pub type Lack =
  | source            // No tanker anywhere fits the lane.
  | water(Size)       // Every source in reach has run out, and this is the one to name.
  | tankers           // No tanker in reach has time.
  | tankers_at(Size)  // Some do, but none at this source, which has water that's due to it.
  | size              // A source could bring it, but it's too little for a stop.
  | turn              // It gets nothing, since its turn hasn't come.

pub fn of(
  sources: [Source],
  applicants: [Applicant],
  reaches: [List<Size>],
  timetable: [List<Load>],
) -> List<Outcome> {
  proved require is_safe(timetable, sources, applicants)
  claim result.size == applicants.size
  claim every i, outcome in result {
    timetable.sum(loads => carried_for(loads, i)) == outcome.carried
      and outcome.carried + outcome.cut == applicants[i].need.room
      and (outcome.cut == 0 or outcome.lack is not none)
  }

  liters = carried(timetable, applicants.size)
  ends = ends_of_day(sources, applicants, reaches, timetable, liters)
  List.filled_by(applicants.size, at => {
    cut = Liters(applicants[at].need.room - liters[at])
    lack = if cut == 0 {
      none
    } else {
      some(lack_of(at, applicants[at], liters[at], reaches[at], ends))
    }

    Outcome { carried: liters[at], cut, lack }
  })
}

// The liters that each of `count` applicants gets from all of the sources.
pub fn carried(timetable: [List<Load>], count: Size) -> List<Liters> {
  claim result.size == count
  claim every i, liters in result { timetable.sum(loads => carried_for(loads, i)) == liters }

  var liters = List.filled(count, Liters(0))
  for loads in timetable {
    for load in loads {
      for drop in load.drops { liters[drop.order] += drop.liters }
    }
  }

  liters
}

// Whether each applicant has a source in reach with water and a tanker to spare. It's none unless
// one of those is served by a source that had no time for an applicant who was cut.
pub fn could_give_way(
  sources: [Source],
  applicants: [Applicant],
  reaches: [List<Size>],
  timetable: [List<Load>],
) -> List<Bool>? {
  proved require is_safe(timetable, sources, applicants)

  liters = carried(timetable, applicants.size)
  ends = ends_of_day(sources, applicants, reaches, timetable, liters)
  has_choice = List.filled_by(applicants.size, at => reaches[at].any(source => {
    ends[source].has_water
      and ends[source].left.water >= applicants[at].turn.smallest
      and ends[source].left.has_time_for(applicants[at])
  }))

  serves_chooser = ends.map(end => end.served.any(at => has_choice[at]))
  for at, applicant in applicants {
    if liters[at] == applicant.need.room { continue }
    for source in reaches[at] {
      if serves_chooser[source] and not ends[source].left.has_time_for(applicant) {
        return has_choice
      }
    }
  }

  none
}

// How a source ends the day. `top_rank` is that of the best-supplied applicant that it has
// `served`. The lines are those of `lines_at`.
data End {
  left: Source,
  has_water: Bool,
  served: Set<Size>,
  top_rank: Int,
  line: Line,
  plain_line: Line,
}

fn ends_of_day(
  sources: [Source],
  applicants: [Applicant],
  reaches: [List<Size>],
  timetable: [List<Load>],
  carried: [Liters],
) -> List<End> {
  proved require is_safe(timetable, sources, applicants)

  unshared = rounding(sources.size, applicants, reaches, carried)
  List.filled_by(sources.size, source => {
    drops = timetable[source].flat_map(load => load.drops)
    ranks = drops.map(drop => applicants[drop.order].rank_with(carried[drop.order]))
    left = sources[source].after(timetable[source])
    (line, plain_line) =
      lines_at(source, sources[source].water, applicants, reaches, timetable[source], carried)
    End {
      left,
      has_water: left.water > unshared[source],
      served: Set.of(drops.map(drop => drop.order)),
      top_rank: ranks.max() else 0,
      line,
      plain_line,
    }
  })
}

// Rounding may leave each of `count` sources a liter for each building in reach that's cut.
pub fn rounding(
  count: Size,
  applicants: [Applicant],
  reaches: [List<Size>],
  carried: [Liters],
) -> List<Int> {
  var liters = List.filled(count, 0)
  for at, applicant in applicants {
    if carried[at] == applicant.need.room { continue }
    for source in reaches[at] { liters[source] += 1 }
  }

  liters
}

// The line that a source's loads show, and the one that its water would reach if nobody took turns.
fn lines_at(
  source: Size,
  water: Size,
  applicants: [Applicant],
  reaches: [List<Size>],
  loads: [Load],
  carried: [Liters],
) -> (Line, Line) {
  if not has_turns(applicants) { return (0, 0) }

  var line: Line = 0, needs = List<Need>()
  given = liters_by_order(loads)
  for at, applicant in applicants {
    if not reaches[at].has(source) { continue }
    (Need { held, room, residents }, liters) = (applicant.need, given.get(at) else 0)
    elsewhere = carried[at] - liters
    need = Need { held: held + elsewhere, room: room - elsewhere, residents }
    line = max(line, applicant.turn.line_shown(need, liters))
    needs.push(need)
  }

  (line, highest_line(needs, water))
}

// Water is due to an applicant if it's left unbooked, or takes another further. Only a lack of
// tankers can keep that from it, or its smallest delivery.
fn lack_of(at: Size, applicant: Applicant, carried: Liters, reach: [Size], ends: [End]) -> Lack {
  nearest = reach.first() else return :source
  next_rank = applicant.rank_with(carried + 1)
  due = reach.filter(source => ends[source].has_water or ends[source].top_rank >= next_rank)
  cut = applicant.need.room - carried
  could_bring_it = cut < applicant.turn.smallest and due.any(source => {
    End { left, has_water, line, .. } = ends[source]
    would_fill_it = if has_water {
      left.water >= cut
    } else {
      share_at(applicant.need, line) == applicant.need.room
    }

    would_fill_it and left.has_time_for(applicant)
  })

  if could_bring_it { return :size }
  if due.first_where(source => not ends[source].left.has_time_for(applicant)) is some(busy) {
    return if reach.any(source => ends[source].left.has_time_for(applicant)) {
      :tankers_at(busy)
    } else {
      :tankers
    }
  }

  if carried == 0
      and due.any(
        source => applicant.turn.holds_back(
          applicant.need,
          max(ends[source].line, ends[source].plain_line),
        )
      ) {
    return :turn
  }

  :water(reach.first_where(source => ends[source].served.has(at)) else nearest)
}
