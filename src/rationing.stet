// Shares out too little water, so that buildings end as near as possible to equal days of supply.
//
// Picture a line drawn at some amount of water per resident. Every building below it is brought up
// to it, as far as its tank has room, and one above it gets nothing. The line is set as high as the
// water allows. So as it falls, the buildings that would have had the most lose theirs first.
import ./tank {
  Days, Liters, Residents, daily_liters_per_resident, days_of_supply, max_liters, max_residents,
}

// This can be more than a tank holds, since what's booked only has to fit by the time it arrives.
pub type Supply = Int where 0 <= it <= 2 * max_liters

// `held` is in the tank or already on its way, and `room` is what the tank can take on top of that.
pub data Need { held: Supply, room: Liters, residents: Residents }

pub fn Need.after(self, liters: Liters) -> Need {
  proved require liters <= @room

  Need { ..self, held: @held + liters, room: @room - liters }
}

pub fn Need.is_nearly_full(self) -> Bool { @room * 10 < @held + @room }

// The liters that would bring it up to three days of supply, or else fill it.
pub fn Need.to_three_days(self) -> Liters {
  (3 * daily_liters_per_resident * @residents - @held).clamp(0, @room)
}

pub fn Need.days_with(self, liters: Int) -> Days { days_of_supply(@held + liters, @residents) }

// The line counts in these parts of a liter per resident. They're so small that one more never
// adds over a liter to any building.
const steps_per_liter = max_residents

// Here, every tank is full.
pub const top_line = 3 * max_liters * steps_per_liter

pub type Line = Int where 0 <= it <= top_line

pub fn share_at(need: Need, line: Line) -> Liters {
  (line * need.residents / steps_per_liter - need.held).clamp(0, need.room)
}

// The lowest line at which its share is this many liters, if it has the room.
pub fn line_for(need: Need, liters: Liters) -> Line {
  if liters == 0 {
    0
  } else {
    ((need.held + liters) * steps_per_liter).ceil_div(need.residents)
  }
}

fn total_at(needs: [Need], line: Line) -> Int { needs.sum(need => Int(share_at(need, line))) }

pub fn highest_line(needs: [Need], water: Size) -> Line {
  claim total_at(needs, result) <= water
  claim result == top_line or total_at(needs, result + 1) > water

  if total_at(needs, top_line) <= water { return top_line }

  var low: Line = 0, high: Line = top_line
  while high - low > 1 {
    invariant low < high and total_at(needs, low) <= water < total_at(needs, high)

    middle = (low + high) / 2
    if total_at(needs, middle) <= water { low = middle } else { high = middle }
  }

  low
}

// Returns the liters that each building gets.
pub fn ration(needs: [Need], water: Size) -> List<Liters> {
  claim result.size == needs.size
  claim result.sum() <= water
  claim every i, need in needs { result[i] <= need.room }

  // Nobody is cut while there's enough, and a shortage leaves less than a liter a building unused.
  claim every i, need in needs {
    if result[i] < need.room {
      needs.sum(each => each.room) > water and result.sum() + needs.size > water
    }
  }

  // No building gets water that takes it past one that was cut, in liters per resident. The 1
  // allows for rounding down to whole liters.
  claim every i, cut in needs {
    every j, served in needs {
      if result[i] < cut.room and result[j] > 0 {
        (served.held + result[j]) * cut.residents < (cut.held + result[i] + 1) * served.residents
      }
    }
  }

  line = highest_line(needs, water)
  proof leaves_little_unused(needs, line)
  prove every cut in needs {
    every served in needs { is_fair(cut, served, line) }
  } by {
    line_is_fair(cut, served, line)
  }

  needs.map(need => share_at(need, line))
}

// With these liters, `served` ends with no more for each resident than `cut`, unless that's full.
// The 1 allows for rounding down to whole liters.
pub spec fn is_even(cut: Need, cut_liters: Int, served: Need, served_liters: Int) -> Bool {
  opaque
  cut_liters >= cut.room
    or (served.held + served_liters) * cut.residents
      < (cut.held + cut_liters + 1) * served.residents
}

// So it's fair for one building to be at or above a line, and another at or below it.
pub proof fn line_divides(
  cut: Need,
  cut_liters: Int,
  served: Need,
  served_liters: Int,
  line: Line,
) {
  claim if cut_liters >= share_at(cut, line) and 0 < served_liters <= share_at(served, line) {
    is_even(cut, cut_liters, served, served_liters)
  }

  line_is_fair(cut, served, line)
}

pub proof fn shares_rise(need: Need, low: Line, high: Line) {
  claim if low <= high { share_at(need, low) <= share_at(need, high) }
  claim if high == low + 1 { share_at(need, high) <= share_at(need, low) + 1 }
  claim share_at(need, 0) == 0 and share_at(need, top_line) == need.room
}

spec fn is_fair(cut: Need, served: Need, line: Line) -> Bool {
  if share_at(cut, line) < cut.room and share_at(served, line) > 0 {
    (served.held + share_at(served, line)) * cut.residents
      < (cut.held + share_at(cut, line) + 1) * served.residents
  }
}

proof fn line_is_fair(cut: Need, served: Need, line: Line) {
  claim is_fair(cut, served, line)

  // A building that was cut is less than a liter short of the line.
  prove if share_at(cut, line) < cut.room {
    line * cut.residents < (cut.held + share_at(cut, line) + 1) * steps_per_liter
  }

  // One that got any water is no higher than the line.
  prove if share_at(served, line) > 0 {
    (served.held + share_at(served, line)) * steps_per_liter <= line * served.residents
  }
}

proof fn leaves_little_unused(needs: [Need], line: Line) {
  claim if line < top_line {
    needs.sum(need => Int(share_at(need, line + 1)))
      <= needs.sum(need => Int(share_at(need, line))) + needs.size
  }

  if needs.size > 0 { leaves_little_unused(needs[..needs.size - 1], line) }
}
