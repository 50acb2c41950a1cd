import random
import ./samples { dawn }

const source = Position { north: 0, east: 0 }
const dusk = dawn + 14h

// The default position is ten minutes from the source.
fn order(
  liters: Liters,
  held: Liters = 0,
  north: address.Meters = 2_500,
  lane_width: Width? = none,
) -> Order {
  Order { position: Position { north, east: 0 }, lane_width, held, residents: 20, liters }
}

fn vehicle(capacity: Capacity = 9_000, width: Width = 240) -> Vehicle {
  Vehicle { capacity, width, free_at: dawn }
}

// Each load as its vehicle, and then each drop's order and liters.
fn summary(vehicles: [Vehicle], orders: [Order], closes: Moment = dusk) -> List<Text> {
  pack(source, vehicles, orders, closes).loads.map(load => {
    drops = load.drops.map(drop => "{drop.order}={drop.liters}")
    "{load.vehicle}: {drops.join(" ")}"
  })
}

test "neighbors' small tanks make one full load, with the driest first" {
  orders = [order(3_000, held: 500), order(3_000), order(3_000, held: 900, north: 3_000)]
  expect summary([vehicle()], orders) == ["0: 1=3000 0=3000 2=3000"]

  load = pack(source, [vehicle()], orders, dusk).loads[0]
  expect load.drops.map(drop => drop.arrives - dawn) == [30m, 45m, 62m]
  expect load.returns == dawn + 89m
}

test "a neighbor is within a kilometer of the first stop" {
  expect summary([vehicle()], [order(3_000), order(3_000, north: 3_500)]) == ["0: 0=3000 1=3000"]
  expect summary([vehicle()], [order(3_000), order(3_000, north: 3_501)])
    == ["0: 0=3000", "0: 1=3000"]
}

test "an order is split to fill a load" {
  expect summary([vehicle()], [order(6_000), order(6_000)]) == ["0: 0=6000 1=3000", "0: 1=3000"]
}

test "a large tank's second load waits for a building that's drier" {
  expect summary([vehicle()], [order(20_000), order(2_000, north: 5_000)])
    == ["0: 0=9000", "0: 1=2000", "0: 0=9000", "0: 0=2000"]
}

test "a narrow lane is served only by a tanker that fits it" {
  orders = [order(6_000), order(2_000, lane_width: 180)]
  expect summary([vehicle(), vehicle(3_000, 180)], orders) == ["0: 0=6000", "1: 1=2000"]
  expect pack(source, [vehicle(3_000, 181)], orders, dusk).left == [0, 2_000]
}

test "a small order takes the tanker that it fills" {
  expect summary([vehicle(), vehicle(3_000), vehicle(1_000)], [order(3_000)]) == ["1: 0=3000"]
}

test "nothing arrives after closing" {
  expect summary([vehicle()], [order(3_000), order(3_000)], closes: dawn + 30m) == ["0: 0=3000"]
  expect summary([vehicle()], [order(3_000)], closes: dawn + 29m).is_empty()
}

test "without its first load, a tanker's day starts as if that had never been ordered" {
  orders = [order(9_000, north: 9_000), order(3_000, held: 1), order(3_000, held: 2, north: 3_000)]
  var later = copy pack(source, [vehicle()], orders, dusk).loads[1..]
  retime(source, [vehicle()], edit later, at => orders[at].position)
  expect later == pack(source, [vehicle()], [order(0), orders[1], orders[2]], dusk).loads
}

fn sized(liters: Liters) -> Order { Order { ..order(liters), smallest: 1_000 } }

test "an order is split so that neither part is too small" {
  expect summary([vehicle()], [sized(9_300)]) == ["0: 0=8300", "0: 0=1000"]
  expect summary([vehicle()], [sized(8_500), sized(3_000)]) == ["0: 0=8500", "0: 1=3000"]
  expect summary([vehicle()], [sized(7_000), sized(2_300)]) == ["0: 0=7000 1=1300", "0: 1=1000"]
  expect summary([vehicle()], [sized(7_500), sized(1_800)]) == ["0: 0=7500", "0: 1=1800"]
}

test "half a tanker is enough for a stop, but only for that tanker" {
  expect summary([vehicle(1_500)], [sized(1_600)]) == ["0: 0=850", "0: 0=750"]
  expect summary([vehicle(), vehicle(1_500)], [sized(750)]) == ["1: 0=750"]
  expect pack(source, [vehicle(1_501)], [sized(750)], dusk).left == [750]
}

test "a spread load brings the smallest delivery past three days, and keeps what's too little" {
  house = Order { ..order(6_000, held: 7_900), smallest: 1_000 }
  flats = Order { ..sized(7_500), residents: 60 }
  spread = pack(source, [vehicle()], [flats, house], dawn + 1h, spreads: true)
  expect spread.loads[0].drops.map(drop => drop.liters) == [7_500, 1_500]

  (first, second) = (Order { ..sized(12_000), residents: 21 }, sized(12_000))
  expect pack(source, [vehicle()], [first, second], dawn + 1h, spreads: true).left
    == [3_000, 12_000]
}

test "with time enough, every order is carried, on stops that aren't too small" (seed: u64) {
  var rng = random.new(seed)
  vehicles =
    List.filled_by(1 + rng.below(3), _ => vehicle(500 + rng.below([2_000, 9_000][rng.below(2)])))
  orders = List.filled_by(1 + rng.below(6), _ => {
    smallest = 1 + rng.below(2_000)
    Order { ..order(smallest + rng.below([2_000, 12_000][rng.below(2)])), smallest }
  })

  packing = pack(source, vehicles, orders, dawn + 1_000h)
  expect packing.left.all(liters => liters == 0)
  for load in packing.loads {
    for drop in load.drops {
      expect drop.liters >= orders[drop.order].smallest
        or drop.liters * 2 >= vehicles[load.vehicle].capacity
    }
  }
}

type Few = Int where 0 <= it <= 12

test "every load keeps to its lanes and its day, and its tanker is free" (
  fleet: List<(Few, Few)>,
  wanted: List<(Few, Few, Few, Few)>,
) {
  vehicles = fleet.map(((size, width)) => vehicle(1_000 + size * 1_000, 200 + width))
  orders = wanted.map(
    ((liters, held, north, width)) => order(liters * 2_500, held * 100, north * 700, 200 + width)
  )
  var free_at = vehicles.map(each => each.free_at)
  for load in pack(source, vehicles, orders, dusk).loads {
    expect load.starts >= free_at[load.vehicle] and not load.drops.is_empty()
    free_at[load.vehicle] = load.returns
    for drop in load.drops {
      expect drop.liters > 0 and load.starts < drop.arrives <= dusk and drop.arrives < load.returns
      expect orders[drop.order].lane_width is some(width) and vehicles[load.vehicle].width <= width
    }
  }
}
