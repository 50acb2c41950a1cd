// Decides whose turn has come, when a building's first stop has to come whole from one source.
//
// Buildings come in the order of their turns. One that's let in gets a seat, at a source that's
// sure to have its smallest delivery. Rule 3 rests on two things, which a change here has to keep:
// - What a building is offered depends only on those who came before it.
// - No source's offer ever grows. So one that's refused would also be refused at any later turn.
import ./flow { Member }
import ./tank { Liters }
import ./turn_sharing
import ./turns { Claimant, Turn }

// Returns the source of each member's seat, which is none if it sits out.
pub fn assign(members: [Member], member_turns: [Turn], water: [Size]) -> List<Size?> {
  claimants =
    List.filled_by(members.size, at => Claimant.of(members[at].need, member_turns[at], at))
  open = turn_sharing.open_sources(members, claimants, water)
  largest = claimants.map(each => Int(each.least)).max() else 0
  var seating = Seating {
    sizes: claimants.map(each => each.least),
    open,
    seats: List.filled(members.size, none),
    seated: List.filled(water.size, List<Size>()),
    spare: copy water,
    offers: water.map(liters => Offer { liters: min(largest, liters) }),
  }

  for at in List.filled_by(members.size, at => Size(at)).sorted_by(at => claimants[at].entry) {
    seating.let_in(at)
  }

  seating.seats
}

// A member's seat takes its size out of a source's `spare` liters, and has to be at one of those
// that were `open` at its turn.
data Seating {
  sizes: List<Liters>,
  open: List<List<Size>>,
  seats: List<Size?>,
  seated: List<List<Size>>,
  spare: List<Size>,
  offers: List<Offer>,
}

// The largest seat that a source will give, and the moves that would make room for it.
data Offer { liters: Size, moves: List<Move> = [] }

data Move { member: Size, from: Size, to: Size }

// If the member is refused, all who'd come after it for the same water sit out too.
fn Seating.let_in(edit self, at: Size) {
  claim @offers.size == (old @offers).size
    and every source, offer in @offers { offer.liters <= (old @offers)[source].liters }

  able = @open[at].filter(source => @offers[source].liters >= @sizes[at])
  source = able.min_by(each => @spare[each] < @sizes[at]) else {
    for each in @open[at] { @offers[each] = Offer { liters: 0 } }
    return
  }

  for Move { member, from, to } in copy @offers[source].moves {
    if @spare[source] >= @sizes[at] { break }
    @seated[from].retain(each => each != member)
    @spare[from] += @sizes[member]
    @seat(member, to)
  }

  @seat(at, source)

  // The search for moves can miss some. If it only ran when a member needed it, it could fail at
  // one turn and succeed at a later one.
  for each in 0..@offers.size {
    if not @still_offers(each) { @offers[each] = @best_offer(each) }
  }
}

fn Seating.seat(edit self, at: Size, source: Size) {
  @seats[at] = source
  @seated[source].push(at)
  @spare[source] -= @sizes[at]
}

fn Seating.still_offers(self, source: Size) -> Bool {
  Offer { liters, moves } = @offers[source]
  if moves.is_empty() { return @spare[source] >= liters }

  var spare = copy @spare
  for Move { member, from, to } in moves {
    if @seats[member] != from or spare[to] < @sizes[member] { return false }
    spare[from] += @sizes[member]
    spare[to] -= @sizes[member]
  }

  spare[source] >= liters
}

// As much of its last offer as a source can be found to have room for.
fn Seating.best_offer(self, source: Size) -> Offer {
  liters = @offers[source].liters
  var trial = Trial { spare: copy @spare, is_tried: List.filled(@spare.size, false) }
  _ = @try_moving_seats_off(source, liters, edit trial)
  if trial.spare[source] <= @spare[source] { return Offer { liters: min(liters, @spare[source]) } }
  Offer { liters: min(liters, trial.spare[source]), moves: trial.moves }
}

// What the sources would have to spare after some moves.
data Trial { spare: List<Size>, is_tried: List<Bool>, moves: List<Move> = [] }

// Moves seats off a source until it has `liters` to spare, and returns whether it does.
// allow(may-not-terminate): each call leaves one source fewer to try
fn Seating.try_moving_seats_off(self, source: Size, liters: Int, edit trial: Trial) -> Bool {
  if trial.spare[source] >= liters { return true }
  if trial.is_tried[source] { return false }

  trial.is_tried[source] = true
  for member in @seated[source] {
    size = @sizes[member]
    for to in @open[member] {
      if to == source or not @try_moving_seats_off(to, size, edit trial) { continue }
      trial.spare[source] += size
      trial.spare[to] -= size
      trial.moves.push(Move { member, from: source, to })
      break
    }

    if trial.spare[source] >= liters { return true }
  }

  false
}
