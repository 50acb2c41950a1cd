// How little is worth a stop.
import ./tank { Tank, daily_liters_per_resident }

// Dispatchers set one for the whole city, and no building's own is more. At 0, any stop will do.
pub type Smallest = Int where 0 <= it <= 2_000

pub fn for_tank(tank: Tank, setting: Smallest) -> Smallest {
  claim result == min(setting, min(135 * tank.residents, (tank.size + 1) / 2))

  min(setting, min(tank.residents * daily_liters_per_resident, tank.size.ceil_div(2)))
}
