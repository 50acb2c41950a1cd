// Books random towns that have several filling points and no setting, and checks rules 4, 6 and 8.
import random
import ./address { Location }
import ./model {
  Served, expect_no_small_stop, expect_true_figures, favors_another, has_time, has_water,
  passes_over, served,
}
import ./queue
import ./random_towns { after_booking, ample_fleets, any_town, town_with_setting }
import ./samples { book_at, cuts_of, dawn, monday }
import ./state { Building, FillingPoint, State, Tanker }
import ./tank { Tank }

test "nobody is cut while a point in reach has water left, or takes another further" (seed: u64) {
  var rng = random.new(seed)
  state = after_booking(any_town(edit rng, ample_fleets, dawn), dawn)
  all = served(state)
  for building in all {
    expect building.liters.all((point, _) => building.reach.has(point))
    if building.reach.first() is some(nearest) and has_water(state, all, nearest) {
      expect building.liters.keys() == [nearest]
    }

    if not building.is_cut() { continue }
    for point in building.reach {
      expect not favors_another(all, point, building) and not has_water(state, all, point)
    }

    if building.reach.is_empty() { continue }
    [cut] = state.allotment(monday, building.id).cuts else panic("it should have one cut")
    :rationed(shortage) = cut.reason else panic("there are tankers to spare")
    expect building.reach.has(shortage.filling_point)
    expect_true_figures(state, all, building, shortage)
  }
}

test "nobody is cut while a point in reach has a tanker, and water that's due to them" (seed: u64) {
  var rng = random.new(seed)
  now = dawn + 8h + rng.below(360) * 1m
  state = after_booking(any_town(edit rng, [0, 1, 1, 2, 6], now), now)
  all = served(state)
  for building in all {
    expect building.liters.all((point, _) => building.reach.has(point))

    // Time for one last trip isn't enough, since it may be wanted for another building.
    if building.reach.first() is some(nearest)
        and has_water(state, all, nearest)
        and has_time(state, nearest, building.id, now + 3h) {
      expect building.liters.keys() == [nearest]
    }

    if not building.is_cut() or building.reach.is_empty() { continue }

    due = building.reach.filter(point => {
      has_water(state, all, point) or favors_another(all, point, building)
    })

    expect due.all(point => not has_time(state, point, building.id, now))
    [cut] = state.allotment(monday, building.id).cuts else panic("it should have one cut")
    expect cut.reason.code() == if due.is_empty() { "rationed" } else { "no_tanker" }
    match cut.reason {
      :rationed(shortage) => {
        expect not shortage.is_trickle
        expect_true_figures(state, all, building, shortage)
      }
      :no_tanker_at(point) => expect due.has(point)
        and building.reach.any(each => has_time(state, each, building.id, now))
      else => expect building.reach.all(each => not has_time(state, each, building.id, now))
    }
  }
}

fn expect_none_passed_over(seed: u64) {
  var rng = random.new(seed)
  now = dawn + 8h + rng.below(360) * 1m
  state = after_booking(any_town(edit rng, [0, 1, 1, 2], now, [0.1, 0.3, 1.0][rng.below(3)]), now)
  all = served(state)
  var to_three_days = Map.of(all, each => (each.id, each.three_days() - each.tank.level))
  for trip in state.trips.all_by(it => it.start).values() {
    for stop in trip.stops { to_three_days[stop.building] -= stop.liters }
    if trip.stops.any(stop => to_three_days[stop.building] < 0) {
      expect all.filter(each => passes_over(state, trip, each)).map(each => each.id).is_empty()
    }
  }
}

test "no load takes a building past three days while it passes over a dry neighbor" (seed: u64) {
  expect_none_passed_over(seed)
}

// In these, water moves between stops or points after the loads are packed, and could for ever.
test "nor does one in the rare towns where packing alone doesn't see to it" {
  expect_none_passed_over(each(1_297, 3_603, 12_934, 24_198, 188_407, 344_267))
}

// What one trip of 9,000 liters and three stops should bring these tanks, a liter at a time.
fn last_load(tanks: [Tank]) -> List<Int> {
  var given = List.filled(tanks.size, 0), stops = List<Int>()
  neediest_first = List
    .filled_by(tanks.size, at => at)
    .sorted_by(at => F64(tanks[at].level) / F64(tanks[at].residents))
  for _ in 0..9_000 {
    with_room = neediest_first.filter(at => {
      tanks[at].level + given[at] < tanks[at].size and (stops.size < 3 or stops.has(at))
    })

    thirsty = with_room.first_where(at => tanks[at].level + given[at] < tanks[at].residents * 405)
    sharing = with_room
      .filter(at => stops.has(at) and tanks[at].level < tanks[at].residents * 405)
      .min_by(at => F64(tanks[at].level + given[at] + 1) / F64(tanks[at].residents))
    next = thirsty else sharing else with_room.first() else break
    given[next] += 1
    stops.push_unique(next)
  }

  given
}

test "a last load goes to three days, then toward equal days, and then to the neediest" (
  seed: u64,
) {
  var rng = random.new(seed), state = samples.town(allowance: 1_000_000)
  now = dawn + 13h + 10m
  tanks = List.filled_by(1 + rng.below(5), _ => {
    size = 1_000 + rng.below(6_000)
    Tank { size, residents: 1 + rng.below(12), level: rng.below(size * 8 / 10), as_of: now }
  })

  for at, tank in tanks {
    state.buildings.insert("{at}", Building { ..samples.building("ann", "{at}"), tank })
    queue.ask(edit state, "{at}", now)
  }

  book_at(edit state, now)
  for at, liters in last_load(tanks) {
    // Rounding leaves under a liter for each stop, and those go to the first.
    expect (served(state)[at].from("point") - liters).abs() < 3
  }
}

fn expect_true_reason(state: State, all: [Served], building: Served, now: Moment) {
  (smallest, id) = (building.smallest(state.smallest_delivery), building.id)
  due = building.reach.filter(point => {
    has_water(state, all, point) or favors_another(all, point, building)
  })

  busy = due.filter(point => not has_time(state, point, id, now))
  [cut] = state.allotment(monday, id).cuts else panic("it should have one cut")
  match cut.reason {
    :too_small(liters) => expect liters == smallest and cut.liters < smallest
    :waiting_turn(turn) => {
      expect building.liters.is_empty() and not due.is_empty() and busy.is_empty()
      expect turn.smallest == smallest
        and turn.wait == max((now - state.request(id).asked_at).seconds() / 86_400, 1)
    }
    :rationed(shortage) => {
      expect busy.is_empty()
      expect_true_figures(state, all, building, shortage)
    }
    else => expect cut.reason.code() == "no_tanker" and not busy.is_empty()
  }
}

// Rules 4, 6, 8, 10 and 11.
fn expect_rules_with_setting(seed: u64) {
  var rng = random.new(seed)
  (now, fleets): (Moment, List<Int>) = match rng.below(3) {
    0 => (dawn, [0, 25, 25, 25])
    1 => (dawn + 8h + rng.below(360) * 1m, [0, 1, 1, 2, 6])
    else => (dawn + 8h + rng.below(360) * 1m, [0, 1, 1, 2])
  }

  state = after_booking(town_with_setting(edit rng, fleets, now), now)
  (all, setting) = (served(state), state.smallest_delivery)
  expect_no_small_stop(state, all)
  for building in all {
    expect building.liters.all((point, _) => building.reach.has(point))
    if not building.is_cut() or building.reach.is_empty() { continue }
    expect_true_reason(state, all, building, now)
    if building.room() < setting { continue }
    for point in building.reach.filter(each => has_time(state, each, building.id, now)) {
      unbooked = state.allowance(monday, point) - all.sum(each => each.from(point))
      expect unbooked < setting or not has_water(state, all, point)
      expect not all.any(other => {
        other.from(point) > 0 and other.plus(-2 * setting).passes(building.plus(2 * setting))
      })
    }
  }

  var to_three_days = Map.of(all, each => (each.id, each.three_days() - each.tank.level))
  for trip in state.trips.all_by(it => it.start).values() {
    for stop in trip.stops { to_three_days[stop.building] -= stop.liters }
    if trip.stops.any(stop => to_three_days[stop.building] < -2 * setting) {
      expect not all.any(each => {
        each.room() >= setting and passes_over(state, trip, each.plus(2 * setting))
      })
    }
  }
}

test "with a setting, a booking overlooks no more than it may, and its reasons are true" (
  seed: u64,
) {
  expect_rules_with_setting(seed)
}

// In these, stops were made and dropped for ever, a dry neighbor was passed over, or a point's last
// liters had a stocked building waiting for its turn.
test "so does one in the rare towns that have gone wrong before" {
  expect_rules_with_setting(
    each(1_122, 9_433, 10_626, 10_722, 15_862, 17_031, 18_836, 19_824, 114_725)
  )
}

test "with a setting, and enough water and tankers at each point, every tank is filled" (
  seed: u64,
) {
  var rng = random.new(seed)
  var state = after_booking(town_with_setting(edit rng, [25], dawn), dawn)
  for point in state.filling_points.all().keys() { state.allowances.put((monday, point), 500_000) }
  book_at(edit state, dawn)
  for building in served(state) {
    if building.tank.size - building.tank.level < building.smallest(state.smallest_delivery) {
      expect building.liters.is_empty()
    } else if cuts_of(state, building.id).all(cut => not cut.ends_with("no_tanker")) {
      expect not building.is_cut()
    }
  }
}

fn expect_filled_by_far_point(seed: u64) {
  var rng = random.new(seed)
  now = dawn + rng.below(700) * 1m
  var state = State { ..any_town(edit rng, [0, 1, 1], now, 0.1), smallest_delivery: 2_000 }
  for point in state.filling_points.all().keys() {
    state.allowances.put((monday, point), rng.below(100_000))
  }

  location = Location { latitude: 13.03, longitude: 80.25 }
  state.filling_points.insert("far", FillingPoint { name: "far", location })
  state.allowances.put((monday, "far"), 900_000)
  for number in 0..80 {
    plate = "far {number}"
    state.tankers.insert(plate, Tanker {
      plate,
      capacity_liters: 9_000,
      width_cm: 190,
      filling_point: "far",
    })
  }

  book_at(edit state, now)
  for building in served(state) {
    expect building.is_cut()
      == (building.tank.size - building.tank.level < building.smallest(2_000))
  }
}

// In the last three, a pinned stop once kept a small part from joining a larger one.
test "with a setting, one point in reach with water and tankers to spare fills every tank" {
  expect_filled_by_far_point(each(1, 2, 3, 4, 5, 86, 1_149, 1_492))
}
