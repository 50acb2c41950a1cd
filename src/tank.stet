// A building's tank, and the people who depend on it.

pub const max_liters = 1_000_000
pub const max_residents = 10_000

pub type Liters = Int where 0 <= it <= max_liters
pub type TankSize = Int where 1 <= it <= max_liters
pub type Residents = Int where 1 <= it <= max_residents

// `level` is what the tank held at the time `as_of`.
pub data Tank { size: TankSize, residents: Residents, level: Liters, as_of: Moment }
  where level <= size

// Every resident counts as using the same, so that a day of supply means the same everywhere.
pub const daily_liters_per_resident = 135

const seconds_per_day = 86_400

// The estimated level. A time before `as_of` gets the level that was known then.
pub fn Tank.level_at(self, time: Moment) -> Liters {
  claim result <= @level
  claim if time <= @as_of { result == @level }

  // Until it's dry, it has lost 135 liters a day for each resident, to within a liter.
  claim if time > @as_of {
    used = (time - @as_of).seconds() * @residents * 135
    (@level - result) * 86_400 <= used and (result == 0 or used < (@level - result + 1) * 86_400)
  }

  seconds = max((time - @as_of).seconds(), 0)
  max(@level - seconds * @residents * daily_liters_per_resident / seconds_per_day, 0)
}

pub fn Tank.room_at(self, time: Moment) -> Liters { @size - @level_at(time) }

// So water that fits when a day is booked still fits when it arrives.
pub proof fn room_only_grows(tank: Tank, earlier: Moment, later: Moment) {
  require earlier <= later

  claim tank.room_at(earlier) <= tank.room_at(later)
}

// The level can only pass the tank's size if the estimate was too high, and then the tank is full.
fn Tank.after_delivery(self, liters: Liters, time: Moment) -> Tank {
  Tank { ..self, level: min(@level_at(time) + liters, @size), as_of: max(time, @as_of) }
}

pub data Inflow { at: Moment, liters: Liters }

// A tank as it once was, and the water that has gone in since, in any order.
pub data History { tank: Tank, inflows: List<Inflow> = [] }

pub fn History.estimate(self) -> Tank {
  var tank = @tank
  for inflow in @inflows.sorted_by(each => each.at) {
    tank = tank.after_delivery(inflow.liters, inflow.at)
  }

  tank
}

// When the tank runs dry if no more water comes.
pub fn Tank.runs_dry_at(self) -> Moment {
  seconds = (@level * seconds_per_day).ceil_div(@residents * daily_liters_per_resident)
  @as_of + Duration.from_seconds(seconds)
}

pub type Days = Decimal(2)

// How long some water lasts, rounded down.
pub fn days_of_supply(liters: Int, residents: Residents) -> Days {
  Days.units(liters * 100 / (residents * daily_liters_per_resident))
}

// Puts buildings in the order of their days of supply. The scale is large enough that two only tie
// if theirs are exactly equal.
pub fn supply_rank(liters: Int, residents: Residents) -> Int {
  liters * max_residents * max_residents / residents
}

pub proof fn ranks_by_liters_per_resident(
  a: Size,
  a_residents: Residents,
  b: Size,
  b_residents: Residents,
) {
  require a <= 3 * max_liters and b <= 3 * max_liters

  claim (supply_rank(a, a_residents) < supply_rank(b, b_residents))
    == (a * b_residents < b * a_residents)

  scale = max_residents * max_residents
  (x, y) = (a * scale / a_residents, b * scale / b_residents)
  prove x * a_residents <= a * scale < (x + 1) * a_residents
  prove y * b_residents <= b * scale < (y + 1) * b_residents
  both = a_residents * b_residents
  prove x * both <= a * b_residents * scale < (x + 1) * both
}
