// How little is worth a stop.
import ./state { Capacity }
import ./tank { Tank, daily_liters_per_resident }

// Dispatchers set one for the whole city, and no building's own is more. At 0, any stop will do.
pub type Smallest = Int where 0 <= it <= 2_000

pub fn for_tank(tank: Tank, setting: Smallest) -> Smallest {
  claim result == min(setting, min(135 * tank.residents, (tank.size + 1) / 2))

  min(setting, min(tank.residents * daily_liters_per_resident, tank.size.ceil_div(2)))
}

// The fewest liters that a stop may have, for a building with this `smallest` delivery.
pub fn least_stop(smallest: Smallest, capacity: Capacity) -> Smallest {
  claim every liters: Int {
    (liters >= result) == (liters >= smallest or 2 * liters >= capacity)
  }

  min(smallest, capacity.ceil_div(2))
}

// With no smallest delivery, a stop still needs a liter.
pub fn is_worth_a_stop(liters: Int, smallest: Smallest, capacity: Capacity) -> Bool {
  claim result == (liters > 0 and (liters >= smallest or 2 * liters >= capacity))

  liters >= max(least_stop(smallest, capacity), 1)
}
