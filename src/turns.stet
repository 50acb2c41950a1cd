// Shares out too little water when a delivery has a smallest size, so that buildings take turns.
//
// The line of equal days rises as in src/rationing.stet, but a building gets nothing until it comes
// in, and then at least its smallest delivery. The longer it has waited, the sooner that is.
import ./rationing { Line, Need, is_even, line_for, share_at }
import ./smallest { Smallest }
import ./tank { Liters }

// In days.
pub type Wait = Int where 1 <= it

pub data Turn { smallest: Smallest = 0, wait: Wait = 1 }

// The share at which a building comes in.
pub fn Turn.entry_share(self) -> Smallest {
  // From there on, its share times its wait plus a half reaches its smallest delivery.
  claim every share: Int {
    (share >= result) == (share * (2 * @wait + 1) >= 2 * @smallest)
  }

  (2 * @smallest).ceil_div(2 * @wait + 1)
}

// What a load should bring a building that `wants` these liters, which is none if it wants none.
pub fn Turn.at_least_smallest(self, wants: Liters) -> Liters {
  if wants == 0 { 0 } else { max(wants, @smallest) }
}

// The line has risen at least this far, if a building has been given these liters.
pub fn Turn.line_shown(self, need: Need, liters: Liters) -> Line {
  line_for(need, if liters > @smallest { liters } else { min(liters, @entry_share()) })
}

// Whether a building that gets nothing has only its turn to wait for. `line` is the one that was
// reached, or the one that would have been without turns, whichever is higher.
pub fn Turn.holds_back(self, need: Need, line: Line) -> Bool {
  @smallest > 0 and share_at(need, line) > 0
}

// When a building comes in: at a line, and then by its place in the queue.
pub type Entry = (Line, Int)

// It gets nothing before its `entry`, and from then on no less than `least`.
pub data Claimant { need: Need, least: Liters, entry: Entry } where least <= need.room

// One that can't take all of its smallest delivery gets all that it can take.
pub fn Claimant.of(need: Need, turn: Turn, place: Int) -> Claimant {
  line = line_for(need, min(turn.entry_share(), need.room))
  Claimant { need, least: min(turn.smallest, need.room), entry: (line, place) }
}

// A shorter wait and a later place are all that withdrawing and asking again can get a building.
pub proof fn waiting_less_is_never_sooner(
  need: Need,
  turn: Turn,
  wait: Wait,
  place: Int,
  later: Int,
) {
  require wait <= turn.wait and place <= later

  claim Claimant.of(need, turn, place).entry
    <= Claimant.of(need, Turn { ..turn, wait }, later).entry

  share = Turn { ..turn, wait }.entry_share()
  prove share * (2 * turn.wait + 1) >= 2 * turn.smallest
}

// What it claims if it can take no more than `most`.
pub fn Claimant.within(self, most: Size) -> Claimant {
  Claimant { ..self, need: Need { ..@need, room: min(@need.room, most) }, least: min(@least, most) }
}

// What it still claims, once it has had these liters.
pub fn Claimant.after(self, liters: Liters) -> Claimant {
  require liters <= @need.room

  Claimant { ..self, need: @need.after(liters), least: max(@least - liters, 0) }
}

// What it's due at the point when someone comes in.
pub fn Claimant.share_by(self, entry: Entry) -> Liters {
  if @least == 0 or @entry <= entry { max(@least, share_at(@need, entry.0)) } else { 0 }
}

// The entry of the first that the water can't cover.
pub fn first_out(claimants: [Claimant], water: Size) -> Entry? {
  entries = claimants.filter(each => each.least > 0).map(each => each.entry).sorted()
  covered =
    entries.partition_point(entry => claimants.sum(each => Int(each.share_by(entry))) <= water)
  entries.get(covered)
}

// Returns the liters that each building gets.
pub fn ration(claimants: [Claimant], water: Size) -> List<Liters> {
  claim result.size == claimants.size and result.sum() <= water
  claim every at, each in claimants {
    result[at] == 0 or each.least <= result[at] <= each.need.room
  }

  // With no smallest delivery, it's plain rationing.
  claim if (every each in claimants { each.least == 0 }) {
    every i, cut in claimants {
      (result[i] == cut.need.room
          or (claimants.sum(each => each.need.room) > water
            and result.sum() + claimants.size > water))
        and every j, served in claimants {
          if result[j] > 0 { is_even(cut.need, result[i], served.need, result[j]) }
        }
    }
  }

  out = first_out(claimants, water)
  are_in = claimants.map(each => each.least == 0 or out is not some(entry) or each.entry < entry)
  floors = List.filled_by(claimants.size, at => if are_in[at] { claimants[at].least } else { 0 })
  needs = List.filled_by(claimants.size, at => {
    need = claimants[at].need
    if are_in[at] { need.after(floors[at]) } else { Need { ..need, room: 0 } }
  })

  extras = rationing.ration(needs, water - floors.sum(liters => Int(liters)))
  List.filled_by(claimants.size, at => floors[at] + extras[at])
}
