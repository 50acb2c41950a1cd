// Books random towns that have several filling points and no setting, and checks rules 4, 6 and 8.
import random
import ./model { expect_true_figures, favors_another, has_time, has_water, served }
import ./random_towns { after_booking, ample_fleets, any_town }
import ./samples { dawn, monday }

test "nobody is cut while a point in reach has water left, or takes another further" (seed: u64) {
  var rng = random.new(seed)
  state = after_booking(any_town(edit rng, ample_fleets, dawn), dawn)
  all = served(state)
  for building in all {
    expect building.liters.all((point, _) => building.reach.has(point))
    if building.reach.first() is some(nearest) and has_water(state, all, nearest) {
      expect building.liters.keys() == [nearest]
    }

    if not building.is_cut() { continue }
    for point in building.reach {
      expect not favors_another(all, point, building) and not has_water(state, all, point)
    }

    if building.reach.is_empty() { continue }
    [cut] = state.allotment(monday, building.id).cuts else panic("it should have one cut")
    :rationed(shortage) = cut.reason else panic("there are tankers to spare")
    expect building.reach.has(shortage.filling_point)
    expect_true_figures(state, all, building, shortage)
  }
}

test "nobody is cut while a point in reach has a tanker, and water that's due to them" (seed: u64) {
  var rng = random.new(seed)
  now = dawn + 8h + rng.below(360) * 1m
  state = after_booking(any_town(edit rng, [0, 1, 1, 2, 6], now), now)
  all = served(state)
  for building in all {
    expect building.liters.all((point, _) => building.reach.has(point))

    // Time for one last trip isn't enough, since it may be wanted for another building.
    if building.reach.first() is some(nearest)
        and has_water(state, all, nearest)
        and has_time(state, nearest, building.id, now + 3h) {
      expect building.liters.keys() == [nearest]
    }

    if not building.is_cut() or building.reach.is_empty() { continue }

    due = building.reach.filter(point => {
      has_water(state, all, point) or favors_another(all, point, building)
    })

    expect due.all(point => not has_time(state, point, building.id, now))
    [cut] = state.allotment(monday, building.id).cuts else panic("it should have one cut")
    expect cut.reason.code() == if due.is_empty() { "rationed" } else { "no_tanker" }
    match cut.reason {
      :rationed(shortage) => {
        expect not shortage.is_trickle
        expect_true_figures(state, all, building, shortage)
      }
      :no_tanker_at(point) => expect due.has(point)
        and building.reach.any(each => has_time(state, each, building.id, now))
      else => expect building.reach.all(each => not has_time(state, each, building.id, now))
    }
  }
}
