// The terms that prove the claims of src/loads.stet.
part of loads

// It makes no stop twice, and each has enough water and a lane that the tanker fits.
spec fn Route.is_sound(self, orders: [Order], left: [Liters]) -> Bool {
  are_distinct(@drops) and @vehicle.free_at <= @leaves and every drop in @drops {
    drop.liters > 0
      and drop.order < min(orders.size, left.size)
      and (orders[drop.order].lane_width is not some(width) or @vehicle.width <= width)
      and is_enough(drop.liters, orders[drop.order].smallest, @vehicle.capacity)
      and @vehicle.free_at <= drop.arrives
  }
}

// What its stops have gained has come out of its spare liters, and out of what's left of the
// orders.
spec fn Route.is_filled_from(self, was: Route, left: [Liters], was_left: [Liters]) -> Bool {
  gained = @drops.sum(drop => drop.liters) - was.drops.sum(drop => drop.liters)
  @vehicle == was.vehicle
    and @spare == was.spare - gained
    and left.size == was_left.size
    and left.sum() == was_left.sum() - gained
    and every i in 0..left.size {
      liters_for(@drops, i) + left[i] == liters_for(was.drops, i) + was_left[i]
    }
}

// Unless the tanker is empty, each stop has reached the goal, and so needn't be made again.
spec fn Route.has_met(self, goal: Goal, orders: [Order], left: [Liters]) -> Bool {
  @spare == 0 or every drop in @drops {
    drop.order < min(orders.size, left.size) and left[drop.order] <= orders[drop.order].beyond(goal)
  }
}
