// Combines neighbors' orders into the loads of one filling point's tankers, and times them.
import ./address { Position }
import ./state { Capacity, Width }
import ./tank { Liters, Residents, max_liters, supply_rank }

const neighbor_meters = 1_000
const filling_time = 20m
const unloading_time = 15m

// This is 15 km/h in a straight line, which allows for traffic and for roads that bend.
const meters_per_minute = 250

// `liters` is what's to be carried, and `held` is what the building has without it. An order that
// `gives_way` comes after all those that don't.
pub data Order {
  position: Position,
  lane_width: Width?,
  held: Liters,
  residents: Residents,
  liters: Liters,
  gives_way: Bool = false,
}

pub data Vehicle { capacity: Capacity, width: Width, free_at: Moment }

// `order` and `vehicle` are positions in the lists that were given to `pack`.
pub data Drop { order: Size, liters: Liters, arrives: Moment }
pub data Load { vehicle: Size, starts: Moment, returns: Moment, drops: List<Drop> }

pub fn Load.liters(self) -> Int { @drops.sum(drop => Int(drop.liters)) }

pub fn fits_lane(tanker_width: Width, lane_width: Width?) -> Bool {
  lane_width is not some(width) or tanker_width <= width
}

fn travel_time(from: Position, to: Position) -> Duration {
  from.squared_meters_to(to).isqrt().ceil_div(meters_per_minute) * 1m
}

// The latest that a tanker can start to fill, and still arrive by `closes`.
pub fn last_start(source: Position, stop: Position, closes: Moment) -> Moment {
  closes - filling_time - travel_time(source, stop)
}

// Times the loads afresh, with each tanker's following one another. `position` finds an order's.
pub fn retime(
  source: Position,
  vehicles: [Vehicle],
  edit loads: List<Load>,
  position: fn(Size) -> Position,
) {
  var free_at = vehicles.map(vehicle => vehicle.free_at)
  for edit load in loads {
    load.starts = free_at[load.vehicle]
    var here = source, leaves = load.starts + filling_time
    for edit drop in load.drops {
      drop.arrives = leaves + travel_time(here, position(drop.order))
      here = position(drop.order)
      leaves = drop.arrives + unloading_time
    }

    load.returns = leaves + travel_time(here, source)
    free_at[load.vehicle] = load.returns
  }
}

pub spec fn liters_for(drops: [Drop], order: Int) -> Int {
  drops.sum(drop => if drop.order == order { drop.liters } else { 0 })
}

pub spec fn carried_for(loads: [Load], order: Int) -> Int {
  loads.sum(load => liters_for(load.drops, order))
}

// `left` is the liters of each order that no tanker could carry in time.
pub data Packing { loads: List<Load>, left: List<Liters> }

// Each load goes first to the building with the fewest days of supply, counting the loads that it
// has been given so far. So a large tank can't keep the tankers from others that are dry. A tie
// goes to the earlier order. Nothing arrives after `closes`.
pub fn pack(source: Position, vehicles: [Vehicle], orders: [Order], closes: Moment) -> Packing {
  claim every load in result.loads {
    load.vehicle < vehicles.size
      and load.drops.sum(drop => drop.liters) <= vehicles[load.vehicle].capacity
  }

  claim result.left.size == orders.size
  claim every i, order in orders {
    carried_for(result.loads, i) + result.left[i] == order.liters
  }

  var loads = List<Load>(), left: List<Liters> = orders.map(order => order.liters)
  var free_at = vehicles.map(vehicle => vehicle.free_at)
  var waiting =
    List.filled_by(orders.size, at => waiter(orders, left, at)).filter(each => left[each.order] > 0)
  while waiting.find_min_by(each => each.rank) is some(neediest) {
    first = waiting[neediest]
    nearby = waiting.filter(each => are_neighbors(first.position, each.position))
    demand = nearby.sum(each => Int(left[each.order]))
    vehicle = choose_vehicle(source, vehicles, free_at, orders[first.order], demand, closes) else {
      _ = waiting.remove(neediest)
      continue
    }

    starts = free_at[vehicle]
    (drops, returns) = fill(
      source,
      Vehicle { ..vehicles[vehicle], free_at: starts },
      orders,
      nearby,
      edit left,
      closes,
    )
    for drop in drops {
      at = waiting.partition_point(each => each.order < drop.order)
      if left[drop.order] == 0 {
        _ = waiting.remove(at)
      } else {
        waiting[at] = waiter(orders, left, drop.order)
      }
    }

    free_at[vehicle] = returns
    loads.push(Load { vehicle, starts, returns, drops })
  }

  Packing { loads, left }
}

// An order that has liters left to carry.
data Waiter { order: Size, position: Position, rank: Int }

// No tank holds enough to rank this high.
const give_way_rank = supply_rank(max_liters + 1, 1)

fn waiter(orders: [Order], left: [Liters], at: Size) -> Waiter {
  Order { position, held, residents, liters, gives_way, .. } = orders[at]
  rank = supply_rank(held + liters - left[at], residents)
  Waiter { order: at, position, rank: if gives_way { give_way_rank + rank } else { rank } }
}

fn are_neighbors(a: Position, b: Position) -> Bool {
  a.squared_meters_to(b) <= neighbor_meters * neighbor_meters
}

// The first tanker to be free, of those that can reach the order in time. Between two that are free
// together, it's the smallest that holds the neighborhood's `demand`, or else the largest.
fn choose_vehicle(
  source: Position,
  vehicles: [Vehicle],
  free_at: [Moment],
  order: Order,
  demand: Int,
  closes: Moment,
) -> Size? {
  latest = last_start(source, order.position, closes)
  able = List
    .filled_by(vehicles.size, at => Size(at))
    .filter(at => free_at[at] <= latest and fits_lane(vehicles[at].width, order.lane_width))
  able.min_by(at => (free_at[at], max(demand - vehicles[at].capacity, 0), vehicles[at].capacity))
}

// Fills one tanker for the neediest of `nearby`. Returns its drops and when it's back at the
// source.
fn fill(
  source: Position,
  vehicle: Vehicle,
  orders: [Order],
  nearby: [Waiter],
  edit left: List<Liters>,
  closes: Moment,
) -> (List<Drop>, Moment) {
  claim result.0.sum(drop => drop.liters) <= vehicle.capacity
  claim left.size == old left.size
  claim every i in 0..left.size { liters_for(result.0, i) + left[i] == (old left)[i] }

  var candidates = Heap<(Int, Size)>()
  for each in nearby { candidates.push((each.rank, each.order), (a, b) => a < b) }

  var drops = List<Drop>(), spare: Liters = vehicle.capacity
  var here = source, leaves = vehicle.free_at + filling_time
  while spare > 0 and candidates.pop((a, b) => a < b) is some((_, at)) {
    arrives = leaves + travel_time(here, orders[at].position)
    if arrives > closes or not fits_lane(vehicle.width, orders[at].lane_width) { continue }

    liters = min(left[at], spare)
    drops.push(Drop { order: at, liters, arrives })
    left[at] -= liters
    spare -= liters
    here = orders[at].position
    leaves = arrives + unloading_time
  }

  (drops, leaves + travel_time(here, source))
}
