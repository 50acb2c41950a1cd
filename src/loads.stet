// Combines neighbors' orders into the loads of one filling point's tankers, and times them.
part proofs/loads

import ./address { Position }
import ./rationing { Need, ration }
import ./smallest { Smallest, is_worth_a_stop, least_stop }
import ./state { Capacity, Width }
import ./tank { Liters, Residents, max_liters, supply_rank }

const neighbor_meters = 1_000
const filling_time = 20m
const unloading_time = 15m

// This is 15 km/h in a straight line, which allows for traffic and for roads that bend.
const meters_per_minute = 250

// `liters` is what's to be carried, and `held` is what the building has without it. The lower
// `ticket` has waited longer. An order that `gives_way` comes after all those that don't.
pub data Order {
  position: Position,
  lane_width: Width?,
  held: Liters,
  residents: Residents,
  liters: Liters,
  ticket: Int = 0,
  gives_way: Bool = false,
  smallest: Smallest = 0,
}

fn Order.need(self) -> Need { Need { held: @held, room: @liters, residents: @residents } }

pub data Vehicle { capacity: Capacity, width: Width, free_at: Moment }

// `order` and `vehicle` are positions in the lists that were given to `pack`. Later rounds of
// planning may change a drop's liters, up to its `cap`.
pub data Drop { order: Size, liters: Liters, arrives: Moment, cap: Liters = max_liters }
pub data Load { vehicle: Size, starts: Moment, returns: Moment, drops: List<Drop> }

pub fn Load.liters(self) -> Int {
  claim result == @total()

  @drops.sum(drop => Int(drop.liters))
}

pub spec fn Load.total(self) -> Int { @drops.sum(drop => drop.liters) }

pub spec fn total_on(loads: [Load]) -> Int { loads.sum(load => load.total()) }

pub fn liters_on(loads: [Load]) -> Int {
  claim result == total_on(loads)

  loads.sum(load => load.liters())
}

// What every stop at an order's building has to allow for.
pub data Site { lane_width: Width?, smallest: Smallest }

// The tanker can carry it and fits every lane. It has enough water for each stop, and makes none
// twice.
pub spec fn Load.fits(self, vehicles: [Vehicle], sites: [Site]) -> Bool {
  @vehicle < vehicles.size
    and @total() <= vehicles[@vehicle].capacity
    and @drops.size > 0
    and are_distinct(@drops)
    and every drop in @drops {
      drop.liters > 0
        and drop.order < sites.size
        and (sites[drop.order].lane_width is not some(width) or vehicles[@vehicle].width <= width)
        and is_enough(drop.liters, sites[drop.order].smallest, vehicles[@vehicle].capacity)
    }
}

pub spec fn is_enough(liters: Int, smallest: Int, capacity: Int) -> Bool {
  liters >= smallest or 2 * liters >= capacity
}

pub spec fn are_distinct(drops: [Drop]) -> Bool {
  every later in 0..drops.size {
    every earlier in 0..later { drops[earlier].order != drops[later].order }
  }
}

pub spec fn all_fit(loads: [Load], vehicles: [Vehicle], sites: [Site]) -> Bool {
  every load in loads { load.fits(vehicles, sites) }
}

// No load starts until its tanker is free, and is back from the earlier ones.
pub spec fn are_in_sequence(loads: [Load], vehicles: [Vehicle]) -> Bool {
  every at, load in loads {
    load.vehicle < vehicles.size
      and vehicles[load.vehicle].free_at <= load.starts <= load.returns
      and (every drop in load.drops { load.starts <= drop.arrives })
      and every earlier in 0..at {
        if loads[earlier].vehicle == load.vehicle { loads[earlier].returns <= load.starts }
      }
  }
}

pub fn fits_lane(tanker_width: Width, lane_width: Width?) -> Bool {
  lane_width is not some(width) or tanker_width <= width
}

fn travel_time(from: Position, to: Position) -> Duration {
  claim result >= 0s

  from.squared_meters_to(to).isqrt().ceil_div(meters_per_minute) * 1m
}

// The latest that a tanker can start to fill, and still arrive by `closes`.
pub fn last_start(source: Position, stop: Position, closes: Moment) -> Moment {
  closes - filling_time - travel_time(source, stop)
}

// Times the loads afresh, with each tanker's following one another. `position` finds an order's.
pub fn retime(
  source: Position,
  vehicles: [Vehicle],
  edit loads: List<Load>,
  position: fn(Size) -> Position,
) {
  proved require every load in loads { load.vehicle < vehicles.size }
  claim are_in_sequence(loads, vehicles)
  claim loads.size == (old loads).size
    and every at, load in loads { load.is_retimed((old loads)[at]) }

  var free_at = vehicles.map(vehicle => vehicle.free_at)
  for at in 0..loads.size {
    invariant are_in_sequence(loads[..at], vehicles) and are_free_at(free_at, vehicles, loads[..at])

    edit load = loads[at]
    load.time(source, free_at[load.vehicle], position)
    free_at[load.vehicle] = load.returns
  }
}

pub fn Load.time(edit self, source: Position, starts: Moment, position: fn(Size) -> Position) {
  claim @is_retimed(old self)
  claim starts == @starts <= @returns and every drop in @drops { starts <= drop.arrives }

  var here = source, leaves = starts + filling_time
  for edit drop in @drops {
    drop.arrives = leaves + travel_time(here, position(drop.order))
    here = position(drop.order)
    leaves = drop.arrives + unloading_time
  }

  @starts = starts
  @returns = leaves + travel_time(here, source)
}

// Only its times differ.
pub spec fn Load.is_retimed(self, was: Load) -> Bool {
  @vehicle == was.vehicle and @drops.size == was.drops.size and every at, drop in @drops {
    drop.order == was.drops[at].order and drop.liters == was.drops[at].liters
  }
}

spec fn are_free_at(free_at: [Moment], vehicles: [Vehicle], loads: [Load]) -> Bool {
  free_at.size == vehicles.size
    and (every at, vehicle in vehicles { vehicle.free_at <= free_at[at] })
    and every load in loads {
      load.vehicle < free_at.size and load.returns <= free_at[load.vehicle]
    }
}

pub spec fn liters_for(drops: [Drop], order: Int) -> Int {
  drops.sum(drop => if drop.order == order { drop.liters } else { 0 })
}

pub spec fn carried_for(loads: [Load], order: Int) -> Int {
  loads.sum(load => liters_for(load.drops, order))
}

pub fn liters_by_order(loads: [Load]) -> Map<Size, Int> {
  claim every at: Size { (result.get(at) else 0) == carried_for(loads, at) }

  var liters = Map<Size, Int>()
  for load in loads {
    for drop in load.drops { liters.get_or_insert(drop.order, 0) += drop.liters }
  }

  liters
}

// `left` is the liters of each order that no tanker could carry in time.
pub data Packing { loads: List<Load>, left: List<Liters> }

// Each load goes first to the building with the fewest days of supply, counting the loads that it
// has been given so far. So a large tank can't keep the tankers from others that are dry. A tie
// goes to the one that has waited longer. Nothing arrives after `closes`. With `spreads`, each
// load first brings neighbors up to three days, and shares what's left among those stops.
pub fn pack(
  source: Position,
  vehicles: [Vehicle],
  orders: [Order],
  closes: Moment,
  spreads: Bool = false,
) -> Packing {
  claim all_fit(result.loads, vehicles, orders.map(order => Site {
    lane_width: order.lane_width,
    smallest: order.smallest,
  }))

  claim are_in_sequence(result.loads, vehicles)
  claim total_on(result.loads) + result.left.sum() == orders.sum(order => order.liters)
  claim result.left.size == orders.size
  claim every i, order in orders {
    carried_for(result.loads, i) + result.left[i] == order.liters
  }

  var loads = List<Load>(), left: List<Liters> = orders.map(order => order.liters)
  var free_at = vehicles.map(vehicle => vehicle.free_at)
  var waiting =
    List.filled_by(orders.size, at => waiter(orders, left, at)).filter(each => left[each.order] > 0)
  while waiting.find_min_by(each => each.rank) is some(neediest) {
    invariant are_in_sequence(loads, vehicles) and are_free_at(free_at, vehicles, loads)
    invariant total_on(loads) + left.sum() == orders.sum(order => order.liters)

    first = waiting[neediest]
    nearby = waiting.filter(each => are_neighbors(first.position, each.position))
    demand = nearby.sum(each => Int(left[each.order]))
    rest = Order { ..orders[first.order], liters: left[first.order] }
    vehicle = choose_vehicle(source, vehicles, free_at, rest, demand, closes) else {
      _ = waiting.remove(neediest)
      continue
    }

    starts = free_at[vehicle]
    peers = nearby.filter(
      each => spreads and orders[each.order].gives_way <= orders[first.order].gives_way
    )
    (drops, returns) = fill(
      source,
      Vehicle { ..vehicles[vehicle], free_at: starts },
      orders,
      nearby,
      peers,
      edit left,
      closes,
      spreads,
    )

    // The tanker was chosen because it can reach the neediest, but an empty load must never be
    // made.
    if drops.is_empty() {
      _ = waiting.remove(neediest)
      continue
    }

    for drop in drops {
      at = waiting.partition_point(each => each.order < drop.order)
      if left[drop.order] == 0 {
        _ = waiting.remove(at)
      } else {
        waiting[at] = waiter(orders, left, drop.order)
      }
    }

    free_at[vehicle] = returns
    loads.push(Load { vehicle, starts, returns, drops })
  }

  Packing { loads, left }
}

// An order that has liters left to carry.
data Waiter { order: Size, position: Position, rank: (Int, Int) }

// No tank holds enough to rank this high.
const give_way_rank = supply_rank(max_liters + 1, 1)

fn waiter(orders: [Order], left: [Liters], at: Size) -> Waiter {
  Order { position, held, residents, liters, ticket, gives_way, .. } = orders[at]
  rank = supply_rank(held + liters - left[at], residents)
  Waiter {
    order: at,
    position,
    rank: (if gives_way { give_way_rank + rank } else { rank }, ticket),
  }
}

pub fn are_neighbors(a: Position, b: Position) -> Bool {
  a.squared_meters_to(b) <= neighbor_meters * neighbor_meters
}

// The first tanker to be free, of those that can reach the order in time, and that it isn't too
// small for. Between two that are free together, it's the smallest that holds the neighborhood's
// `demand`, or else the largest.
fn choose_vehicle(
  source: Position,
  vehicles: [Vehicle],
  free_at: [Moment],
  order: Order,
  demand: Int,
  closes: Moment,
) -> Size? {
  latest = last_start(source, order.position, closes)
  able = List.filled_by(vehicles.size, at => Size(at)).filter(at => {
    free_at[at] <= latest
      and fits_lane(vehicles[at].width, order.lane_width)
      and order.liters >= least_stop(order.smallest, vehicles[at].capacity)
  })

  able.min_by(at => (free_at[at], max(demand - vehicles[at].capacity, 0), vehicles[at].capacity))
}

// Fills one tanker for the neediest of `nearby`, once it has been spread among any `peers`. Returns
// its drops and when it's back at the source. A load that `spreads` may be an order's last, since
// tankers are short, so it brings all that it can. Otherwise it leaves enough of each for another
// stop.
fn fill(
  source: Position,
  vehicle: Vehicle,
  orders: [Order],
  nearby: [Waiter],
  peers: [Waiter],
  edit left: List<Liters>,
  closes: Moment,
  spreads: Bool,
) -> (List<Drop>, Moment) {
  claim result.0.sum(drop => drop.liters) <= vehicle.capacity
  claim left.size == old left.size
  claim result.0.sum(drop => drop.liters) + left.sum() == (old left).sum()
  claim are_distinct(result.0) and vehicle.free_at <= result.1
  claim every drop in result.0 {
    drop.liters > 0
      and drop.order < orders.size
      and fits_lane(vehicle.width, orders[drop.order].lane_width)
      and is_enough(drop.liters, orders[drop.order].smallest, vehicle.capacity)
      and vehicle.free_at <= drop.arrives
  }

  claim every i in 0..left.size { liters_for(result.0, i) + left[i] == (old left)[i] }

  var route = Route {
    vehicle,
    closes,
    spare: vehicle.capacity,
    here: source,
    leaves: vehicle.free_at + filling_time,
  }

  route.add_stops(orders, peers, edit left, :three_days)
  route.share_spare(orders, edit left)
  route.add_stops(orders, nearby, edit left, :whole_order, leaves_enough: not spreads)
  if not spreads { route.leave_enough(orders, edit left) }
  (route.drops, route.leaves + travel_time(route.here, source))
}

// How far a stop is to take its building.
type Goal = three_days | whole_order

// The liters of an order that lie beyond the goal.
fn Order.beyond(self, goal: Goal) -> Liters {
  if goal is :three_days { @liters - @need().to_three_days() } else { 0 }
}

// A load that's being filled. The tanker `leaves` from `here` with `spare` liters.
data Route {
  vehicle: Vehicle,
  closes: Moment,
  drops: List<Drop> = [],
  spare: Liters,
  here: Position,
  leaves: Moment,
}

// Brings each of `nearby` that it can up to the goal, neediest first, and makes no stop that's too
// small. If it `leaves_enough`, an order that can't be split in two waits for a load of its own.
fn Route.add_stops(
  edit self,
  orders: [Order],
  nearby: [Waiter],
  edit left: List<Liters>,
  goal: Goal,
  leaves_enough: Bool = false,
) {
  proved require @is_sound(orders, left) and @has_met(goal, orders, left)
  claim @is_sound(orders, left) and @is_filled_from(old self, left, old left)

  var candidates = Heap<((Int, Int), Size)>()
  for each in nearby { candidates.push((each.rank, each.order), (a, b) => a < b) }

  while @spare > 0 and candidates.pop((a, b) => a < b) is some((_, at)) {
    invariant @is_sound(orders, left) and @has_met(goal, orders, left)
    invariant @is_filled_from(old self, left, old left)

    (want, smallest) = (left[at] - orders[at].beyond(goal), orders[at].smallest)
    (liters, least) =
      (min(max(want, smallest), min(left[at], @spare)), least_stop(smallest, @vehicle.capacity))
    if want <= 0 or liters < least { continue }
    if leaves_enough and liters < left[at] < least + smallest and not @drops.is_empty() { continue }
    arrives = @leaves + travel_time(@here, orders[at].position)
    if arrives > @closes or not fits_lane(@vehicle.width, orders[at].lane_width) { continue }

    @drops.push(Drop { order: at, liters, arrives })
    left[at] -= liters
    @spare -= liters
    @here = orders[at].position
    @leaves = arrives + unloading_time
  }
}

// Shares what's spare among the stops, toward equal days. What rounding leaves goes to the first.
fn Route.share_spare(edit self, orders: [Order], edit left: List<Liters>) {
  proved require @is_sound(orders, left)
  claim @is_sound(orders, left) and @is_filled_from(old self, left, old left)
  claim @has_met(:whole_order, orders, left)

  needs = @drops.map(
    drop => orders[drop.order].need().after(orders[drop.order].liters - left[drop.order])
  )
  shares = ration(needs, @spare)
  for at, share in shares { @pour(at, share, edit left) }
  for at in 0..@drops.size {
    invariant @spare == 0 or every done in 0..at { left[@drops[done].order] == 0 }

    @pour(at, max_liters, edit left)
  }
}

fn Route.pour(edit self, at: Size, most: Liters, edit left: List<Liters>) {
  edit drop = @drops[at]
  liters = min(most, min(left[drop.order], @spare))
  drop.liters += liters
  left[drop.order] -= liters
  @spare -= liters
}

// Holds back part of a stop, where what's left of its order would be too small for another. Where
// that can't be a stop for any tanker, it's enough for one like this.
fn Route.leave_enough(edit self, orders: [Order], edit left: List<Liters>) {
  proved require @is_sound(orders, left)
  claim @is_sound(orders, left) and @is_filled_from(old self, left, old left)

  for at in 0..@drops.size {
    Drop { order, liters, .. } = @drops[at]
    smallest = orders[order].smallest
    least = least_stop(smallest, @vehicle.capacity)
    enough = if liters + left[order] >= least + smallest { smallest } else { least }
    back = enough - left[order]
    if left[order] == 0 or back <= 0 { continue }
    if not is_worth_a_stop(liters - back, smallest, @vehicle.capacity) { continue }

    @drops[at].liters -= back
    left[order] += back
    @spare += back
  }
}

// Whether `place` is a neighbor of the first stop, that the tanker could get to after the last.
pub fn Load.could_go_on_to(
  self,
  place: Position,
  closes: Moment,
  position: fn(Size) -> Position,
) -> Bool {
  last = @drops[@drops.size - 1]
  are_neighbors(position(@drops[0].order), place)
    and last.arrives + unloading_time + travel_time(position(last.order), place) <= closes
}
