import random
import ./model { expect_no_small_stop, expect_true_figures, favors_another, served }
import ./random_towns { after_booking, ample_fleets, any_town, town_with_setting }
import ./samples {
  add_waiting, book_at, booked, booked_town, broken_rule, cuts_of, dawn, monday, town,
}
import ./state { State }

fn allow(edit state: State, liters: Int) {
  set_allowance(edit state, monday, "point", liters, dawn)
}

test "each fall in the allowance cuts the best-supplied first" {
  var state = booked_town()
  arrives = state.awaited_visits("b")[0].stop.arrives
  allow(edit state, 9_900)
  expect cuts_of(state, each("a", "b", "c")).is_empty()

  allow(edit state, 5_400)
  expect booked(state) == ["a=4050 b=1350"]
  expect state.awaited_visits("b")[0].stop.arrives == arrives

  allow(edit state, 2_000)
  expect booked(state) == ["a=2000"]
  expect cuts_of(state, "b") == ["1950 rationed", "1350 rationed"]

  allow(edit state, 0)
  expect booked(state).is_empty()
}

type Level = Int where 0 <= it <= 5_400
type Scarce = Int where 0 <= it <= 30_000

test "a fall after booking gives the same shares as one before it, from 500 liters up" (
  levels: [Level; 6],
  water: Scarce,
) {
  var late = town()
  for at, level in levels { add_waiting(edit late, "{at}", level) }
  var early = copy late

  book_at(edit late, dawn)
  allow(edit late, water)
  allow(edit early, water)
  book_at(edit early, dawn)
  for at in 0..6 {
    expect liters_booked(early, "{at}") == if water < 500 { 0 } else { liters_booked(late, "{at}") }
  }
}

fn liters_booked(state: State, id: Str) -> Int {
  state.awaited_visits(id).sum(visit => Int(visit.stop.liters))
}

test "a fall cuts the best-supplied, counting all of their water, at that point alone" (seed: u64) {
  var rng = random.new(seed)
  was = after_booking(any_town(edit rng, ample_fleets, dawn), dawn)
  (before, point) = (served(was), "0")
  water = rng.below(before.sum(each => each.from(point)) + 1)
  var state = copy was
  set_allowance(edit state, monday, point, water, dawn)
  expect broken_rule(was, state, dawn) == none

  after = served(state)
  expect water - after.sum(each => each.from(point)) <= before.count(each => each.from(point) > 0)
  for at, building in after {
    expect before[at].liters.all(
      (other, liters) => other == point or building.from(other) == liters
    )
    if building.from(point) == before[at].from(point) { continue }

    expect not favors_another(after, point, building)
    cut = state.allotment(monday, building.id).cuts.last() else panic("it was cut")
    :rationed(shortage) = cut.reason else panic("it was rationed")
    expect shortage.filling_point == point and not shortage.is_trickle
    expect_true_figures(state, after, building, shortage)
  }
}

test "with a setting, a fall leaves no stop too small, and its figures are true" (seed: u64) {
  var rng = random.new(seed)
  was = after_booking(town_with_setting(edit rng, ample_fleets, dawn), dawn)
  (before, point, setting) = (served(was), "0", was.smallest_delivery)
  var state = copy was
  set_allowance(
    edit state,
    monday,
    point,
    rng.below(before.sum(each => each.from(point)) + 1),
    dawn,
  )
  expect broken_rule(was, state, dawn) == none

  after = served(state)
  expect_no_small_stop(state, after)
  for at, building in after {
    if building.from(point) == before[at].from(point) { continue }
    expect not after.any(other => {
      other.from(point) > 0 and other.plus(-2 * setting).passes(building.plus(2 * setting))
    })

    for cut in state.allotment(monday, building.id).cuts[
      was.allotment(monday, building.id).cuts.size..
    ] {
      match cut.reason {
        :rationed(shortage) => expect_true_figures(state, after, building, shortage)
        :waiting_turn(_) => expect building.from(point) == 0
        else => expect cut.reason == :too_small(building.smallest(setting)) and cut.liters < setting
      }
    }
  }
}
