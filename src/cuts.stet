// What a building would have had on a day, and why it got less.
import server/store
import ./rationing { Need }
import ./smallest { Smallest }
import ./tank { Days, Liters, TankSize }
import ./turns { Turn }

// `wanted` is what would have filled the tank. What the cuts leave of it is on that day's trips.
// It `is_in_doubt` if it may have been too little, for one of the reasons in src/closing.stet.
pub data Allotment { wanted: Size = 0, cuts: List<Cut> = [], is_in_doubt: Bool = false }

pub Allotment is store.Row { is_in_doubt as "has_lost_earlier_water" }

pub data Cut { at: Moment, liters: Size, reason: Reason }

pub type Reason =
  | rationed(Shortage)
  | no_tanker
  | lane_too_narrow
  | nearly_full
  | not_sent
  | less_room
  | tanker_changed
  | withdrawn
  | not_delivered
  | no_tanker_at(Text)  // a filling point's name
  | too_small(Smallest)
  | waiting_turn(Turn)
  | nearly_full_with(Filling)

// A tank at a booking, and the liters that were then on their way to it.
pub data Filling { level: Liters, size: TankSize, coming: Int }

// `limit` is the most days of supply that any building ends with, of those that the point serves.
// `before` and `after` are this building's, without its share and with it. That share includes
// `elsewhere` liters from other points. The water `is_trickle` if a booking found it too little for
// a trip.
pub data Shortage {
  filling_point: Text,
  water: Int,
  limit: Days,
  before: Days,
  after: Days,
  elsewhere: Int = 0,
  is_trickle: Bool = false,
}

// What everyone who is rationed at a filling point is told of it.
pub type PointShortage { filling_point: Text, water: Int, limit: Days, is_trickle: Bool }

// `served` has the days of supply that each building which gets its water ends with.
pub fn PointShortage.new(
  filling_point: Str,
  water: Int,
  served: [Days],
  is_trickle: Bool,
) -> PointShortage {
  PointShortage { filling_point, water, limit: served.max() else 0, is_trickle }
}

// `share` is all that the building is booked, of which `elsewhere` is from other points.
pub fn PointShortage.reason(self, need: Need, share: Int, elsewhere: Int) -> Reason {
  PointShortage { filling_point, water, limit, is_trickle } = self
  (before, after) = (need.days_with(0), need.days_with(share))
  :rationed(Shortage { filling_point, water, limit, before, after, elsewhere, is_trickle })
}

// Cuts in a row for the same reason become one, as when a fall takes from two of a building's
// stops.
pub fn Allotment.add(edit self, take cut: Cut) {
  claim @cuts.sum(each => each.liters) == (old @cuts).sum(each => each.liters) + cut.liters
  claim @wanted == old @wanted

  if edit @cuts.last() is some(last) and last.reason == cut.reason {
    last.liters += cut.liters
    last.at = cut.at
  } else {
    @cuts.push(cut)
  }
}

// Undoes up to `most` liters of the cuts for lack of room, and returns how many.
pub fn Allotment.undo_room_cuts(edit self, most: Size) -> Size {
  claim result <= most and @wanted == old @wanted
  claim @cuts.sum(each => each.liters) == (old @cuts).sum(each => each.liters) - result

  var left = most, kept = List<Cut>()
  for cut in @cuts {
    back = if cut.reason is :less_room { min(cut.liters, left) } else { 0 }
    left -= back
    if back < cut.liters { kept.push(Cut { ..cut, liters: cut.liters - back }) }
  }

  @cuts = kept
  most - left
}

pub fn Reason.code(self) -> Str {
  match self {
    :rationed(_) => "rationed"
    :no_tanker | :no_tanker_at(_) => "no_tanker"
    :lane_too_narrow => "lane_too_narrow"
    :nearly_full | :nearly_full_with(_) => "nearly_full"
    :not_sent => "not_sent"
    :less_room => "less_room"
    :tanker_changed => "tanker_changed"
    :withdrawn => "withdrawn"
    :not_delivered => "not_delivered"
    :too_small(_) => "too_small"
    :waiting_turn(_) => "waiting_turn"
  }
}

pub fn Reason.explanation(self) -> Text {
  match self {
    :rationed(shortage) => shortage.explanation()
    :no_tanker => "No tanker that fits the lane has time to bring it. Buildings with fewer days of supply go first."
    :no_tanker_at(point) => "No tanker from {point} that fits the lane has time to bring it. The filling points in reach whose tankers do have time have no water to spare."
    :lane_too_narrow => "The lane is too narrow for the tanker."
    :nearly_full => "The tank is over nine tenths full, so the request waits for a later booking."
    :nearly_full_with(filling) => filling.explanation()
    :not_sent => "The day ended before the tanker was sent."
    :less_room => "Counting the water that was on its way, the tank had less room than was estimated when the delivery was booked."
    :tanker_changed => "The tanker can no longer make the trip."
    :withdrawn => "The request was withdrawn."
    :not_delivered => "The tanker delivered less than was booked."
    :too_small(liters) => "That's too little for a stop. {smallest_is(liters)}."
    :waiting_turn(turn) =>
      "There isn't enough water for everyone, so buildings take turns, and this one's hasn't come. "
        + "{smallest_is(turn.smallest)}, and its wait is {turn.wait.with_noun("day", "days")}."
  }
}

fn smallest_is(liters: Smallest) -> Text {
  "This building's smallest delivery is {liters.with_noun("liter", "liters")}"
}

fn Filling.explanation(self) -> Text {
  "At the booking, the tank had {@level.with_commas()} of its {@size.with_commas()} liters, "
    + "with {@coming.with_commas()} then on their way. "
    + "Together that's over nine tenths of it, so the request waits for a later booking."
}

fn Shortage.explanation(self) -> Text {
  if @is_trickle {
    liters = @water.with_noun("liter", "liters")
    return "{@filling_point} has {liters} of its allowance left, which is too few for a trip. "
      + "This building has {@before} days of supply."
  }

  others = if @elsewhere == 0 {
    ""
  } else {
    " That includes {@elsewhere.with_commas()} liters from other filling points."
  }

  "{@filling_point} has {@water.with_commas()} liters of its allowance to share, which isn't enough "
    + "for everyone, so that water takes no building past {@limit} days of supply. "
    + "This one has {@before} days, and {@after} with its share.{others}"
}
