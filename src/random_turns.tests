// Books random towns that have a setting, so that buildings take turns.
import random
import ./address { Location }
import ./model {
  Served, expect_no_small_stop, expect_true_figures, favors_another, has_time, has_water,
  passes_over, served,
}
import ./random_towns { after_booking, any_town, town_with_setting }
import ./samples { book_at, cuts_of, dawn, monday }
import ./state { FillingPoint, State, Tanker }

fn expect_true_reason(state: State, all: [Served], building: Served, now: Moment) {
  (smallest, id) = (building.smallest(state.smallest_delivery), building.id)
  due = building.reach.filter(point => {
    has_water(state, all, point) or favors_another(all, point, building)
  })

  busy = due.filter(point => not has_time(state, point, id, now))
  [cut] = state.allotment(monday, id).cuts else panic("it should have one cut")
  match cut.reason {
    :too_small(liters) => expect liters == smallest and cut.liters < smallest
    :waiting_turn(turn) => {
      expect building.liters.is_empty() and not due.is_empty() and busy.is_empty()
      expect turn.smallest == smallest
        and turn.wait == max((now - state.request(id).asked_at).seconds() / 86_400, 1)
    }
    :rationed(shortage) => {
      expect busy.is_empty()
      expect_true_figures(state, all, building, shortage)
    }
    else => expect cut.reason.code() == "no_tanker" and not busy.is_empty()
  }
}

// Rules 4, 6, 8, 10 and 11.
fn expect_rules_with_setting(seed: u64) {
  var rng = random.new(seed)
  (now, fleets): (Moment, List<Int>) = match rng.below(3) {
    0 => (dawn, [0, 25, 25, 25])
    1 => (dawn + 8h + rng.below(360) * 1m, [0, 1, 1, 2, 6])
    else => (dawn + 8h + rng.below(360) * 1m, [0, 1, 1, 2])
  }

  state = after_booking(town_with_setting(edit rng, fleets, now), now)
  (all, setting) = (served(state), state.smallest_delivery)
  expect_no_small_stop(state, all)
  for building in all {
    expect building.liters.all((point, _) => building.reach.has(point))
    if not building.is_cut() or building.reach.is_empty() { continue }
    expect_true_reason(state, all, building, now)
    if building.room() < setting { continue }
    for point in building.reach.filter(each => has_time(state, each, building.id, now)) {
      unbooked = state.allowance(monday, point) - all.sum(each => each.from(point))
      expect unbooked < setting or not has_water(state, all, point)
      expect not all.any(other => {
        other.from(point) > 0 and other.plus(-2 * setting).passes(building.plus(2 * setting))
      })
    }
  }

  var to_three_days = Map.of(all, each => (each.id, each.three_days() - each.tank.level))
  for trip in state.trips.all_by(it => it.start).values() {
    for stop in trip.stops { to_three_days[stop.building] -= stop.liters }
    if trip.stops.any(stop => to_three_days[stop.building] < -2 * setting) {
      expect not all.any(each => {
        each.room() >= setting and passes_over(state, trip, each.plus(2 * setting))
      })
    }
  }
}

test "with a setting, a booking overlooks no more than it may, and its reasons are true" (
  seed: u64,
) {
  expect_rules_with_setting(seed)
}

// In these, stops were made and dropped for ever, a dry neighbor was passed over, or a point's last
// liters had a stocked building waiting for its turn.
test "with a setting, a booking keeps the rules in the rare towns that have gone wrong before" {
  expect_rules_with_setting(
    each(1_122, 9_433, 10_626, 10_722, 15_862, 17_031, 18_836, 19_824, 114_725)
  )
}

test "with a setting, and enough water and tankers at each point, every tank is filled" (
  seed: u64,
) {
  var rng = random.new(seed)
  var state = after_booking(town_with_setting(edit rng, [25], dawn), dawn)
  for point in state.filling_points.all().keys() { state.allowances.put((monday, point), 500_000) }
  book_at(edit state, dawn)
  for building in served(state) {
    if building.tank.size - building.tank.level < building.smallest(state.smallest_delivery) {
      expect building.liters.is_empty()
    } else if cuts_of(state, building.id).all(cut => not cut.ends_with("no_tanker")) {
      expect not building.is_cut()
    }
  }
}

fn expect_filled_by_far_point(seed: u64) {
  var rng = random.new(seed)
  now = dawn + rng.below(700) * 1m
  var state = State { ..any_town(edit rng, [0, 1, 1], now, 0.1), smallest_delivery: 2_000 }
  for point in state.filling_points.all().keys() {
    state.allowances.put((monday, point), rng.below(100_000))
  }

  location = Location { latitude: 13.03, longitude: 80.25 }
  state.filling_points.insert("far", FillingPoint { name: "far", location })
  state.allowances.put((monday, "far"), 900_000)
  for number in 0..80 {
    plate = "far {number}"
    state.tankers.insert(plate, Tanker {
      plate,
      capacity_liters: 9_000,
      width_cm: 190,
      filling_point: "far",
    })
  }

  book_at(edit state, now)
  for building in served(state) {
    expect building.is_cut()
      == (building.tank.size - building.tank.level < building.smallest(2_000))
  }
}

// In the last three, a pinned stop once kept a small part from joining a larger one.
test "with a setting, one point in reach with water and tankers to spare fills every tank" {
  expect_filled_by_far_point(each(1, 2, 3, 4, 5, 86, 1_149, 1_492))
}
