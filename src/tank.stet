// A building's tank, and the people who depend on it.

pub const max_liters = 1_000_000
pub const max_residents = 10_000

pub type Liters = Int where 0 <= it <= max_liters
pub type TankSize = Int where 1 <= it <= max_liters
pub type Residents = Int where 1 <= it <= max_residents

// `level` is what the tank held at the time `as_of`.
pub data Tank { size: TankSize, residents: Residents, level: Liters, as_of: Moment }
  where level <= size
