import ./samples { dawn }

const source = Position { north: 0, east: 0 }
const dusk = dawn + 14h

// The default position is ten minutes from the source.
fn order(
  liters: Liters,
  held: Liters = 0,
  north: address.Meters = 2_500,
  lane_width: Width? = none,
) -> Order {
  Order { position: Position { north, east: 0 }, lane_width, held, residents: 20, liters }
}

fn vehicle(capacity: Capacity = 9_000, width: Width = 240) -> Vehicle {
  Vehicle { capacity, width, free_at: dawn }
}

// Each load as its vehicle, and then each drop's order and liters.
fn summary(vehicles: [Vehicle], orders: [Order], closes: Moment = dusk) -> List<Text> {
  pack(source, vehicles, orders, closes).loads.map(load => {
    drops = load.drops.map(drop => "{drop.order}={drop.liters}")
    "{load.vehicle}: {drops.join(" ")}"
  })
}

test "neighbors' small tanks make one full load, with the driest first" {
  orders = [order(3_000, held: 500), order(3_000), order(3_000, held: 900, north: 3_000)]
  expect summary([vehicle()], orders) == ["0: 1=3000 0=3000 2=3000"]

  load = pack(source, [vehicle()], orders, dusk).loads[0]
  expect load.drops.map(drop => drop.arrives - dawn) == [30m, 45m, 62m]
  expect load.returns == dawn + 89m
}

test "a neighbor is within a kilometer of the first stop" {
  expect summary([vehicle()], [order(3_000), order(3_000, north: 3_500)]) == ["0: 0=3000 1=3000"]
  expect summary([vehicle()], [order(3_000), order(3_000, north: 3_501)])
    == ["0: 0=3000", "0: 1=3000"]
}

test "an order is split to fill a load" {
  expect summary([vehicle()], [order(6_000), order(6_000)]) == ["0: 0=6000 1=3000", "0: 1=3000"]
}

test "a large tank's second load waits for a building that's drier" {
  expect summary([vehicle()], [order(20_000), order(2_000, north: 5_000)])
    == ["0: 0=9000", "0: 1=2000", "0: 0=9000", "0: 0=2000"]
}

test "a narrow lane is served only by a tanker that fits it" {
  orders = [order(6_000), order(2_000, lane_width: 180)]
  expect summary([vehicle(), vehicle(3_000, 180)], orders) == ["0: 0=6000", "1: 1=2000"]
  expect pack(source, [vehicle(3_000, 181)], orders, dusk).left == [0, 2_000]
}

test "a small order takes the tanker that it fills" {
  expect summary([vehicle(), vehicle(3_000), vehicle(1_000)], [order(3_000)]) == ["1: 0=3000"]
}

test "nothing arrives after closing" {
  expect summary([vehicle()], [order(3_000), order(3_000)], closes: dawn + 30m) == ["0: 0=3000"]
  expect summary([vehicle()], [order(3_000)], closes: dawn + 29m).is_empty()
}

test "without its first load, a tanker's day starts as if that had never been ordered" {
  orders = [order(9_000, north: 9_000), order(3_000, held: 1), order(3_000, held: 2, north: 3_000)]
  var later = copy pack(source, [vehicle()], orders, dusk).loads[1..]
  retime(source, [vehicle()], edit later, at => orders[at].position)
  expect later == pack(source, [vehicle()], [order(0), orders[1], orders[2]], dusk).loads
}

type Few = Int where 0 <= it <= 12

test "every load keeps to its lanes and its day, and its tanker is free" (
  fleet: List<(Few, Few)>,
  wanted: List<(Few, Few, Few, Few)>,
) {
  vehicles = fleet.map(((size, width)) => vehicle(1_000 + size * 1_000, 200 + width))
  orders = wanted.map(
    ((liters, held, north, width)) => order(liters * 2_500, held * 100, north * 700, 200 + width)
  )
  var free_at = vehicles.map(each => each.free_at)
  for load in pack(source, vehicles, orders, dusk).loads {
    expect load.starts >= free_at[load.vehicle] and not load.drops.is_empty()
    free_at[load.vehicle] = load.returns
    for drop in load.drops {
      expect drop.liters > 0 and load.starts < drop.arrives <= dusk and drop.arrives < load.returns
      expect orders[drop.order].lane_width is some(width) and vehicles[load.vehicle].width <= width
    }
  }
}
