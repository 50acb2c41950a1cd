// Buildings that withdraw and ask again, where there's a setting and tankers suffice.
import random { Rng }
import ./queue
import ./samples { book_at }
import ./state { State }
import ./tank { TankSize }
import ./towns { add_point, ask, noon, total }
import ./withdrawals

fn ask_again(edit state: State, id: Str) {
  withdrawals.withdraw(edit state, id, noon)
  queue.ask(edit state, id, noon)
  book_at(edit state, noon)
}

test "three buildings share two points' water evenly, whoever has asked again" {
  var state = State { smallest_delivery: 2_000 }
  add_point(edit state, "A", 13.05, 3_000)
  add_point(edit state, "B", 13.06, 3_000)
  sizes: List<TankSize> = [6_000, 3_000, 2_000]
  for size in sizes { ask(edit state, "{size}", size) }
  book_at(edit state, noon)
  for id in ["6000", "2000", "6000", "3000", "2000", "6000"] {
    expect sizes.map(size => total(state, "{size}")) == [2_000, 2_000, 2_000]
    ask_again(edit state, id)
  }
}

// Each point has little water, and a tanker for every building. Some reach only a few of them.
fn any_town(edit rng: Rng) -> State {
  setting = [2_000, 2_000, 1_000, 1 + rng.below(2_000)][rng.below(4)]
  var state = State { smallest_delivery: setting }
  (points, spread) = (2 + rng.below(4), [0.02, 0.02, 0.1, 0.2][rng.below(4)])
  (buildings, step) = (points + rng.below([3, 8, 20][rng.below(3)]), [1, 500][rng.below(2)])
  for point in 0..points {
    liters = max(setting, 500) + rng.below(1 + 3 * setting * buildings / points / 2) / step * step
    add_point(edit state, "{point}", 13.0 + rng.float() * spread, liters, tankers: buildings)
  }

  (are_dry, most_days) = (rng.below(3) > 0, [1, 1, 5][rng.below(3)])
  for at in 0..buildings {
    size = 1_000 + rng.below([3_000, 8_000][rng.below(2)]) / step * step
    level = if are_dry { 0 } else { rng.below(2) * rng.below(size / 2) }
    residents = [20, 20, 1 + rng.below(15), 1 + rng.below(100)][rng.below(4)]
    ask(edit state, "{at}", size, level, residents, latitude: 13.0 + rng.float() * spread)
    days = rng.below(most_days)
    expect state.requests.update("{at}", request => { request.asked_at -= days * 24h })
  }

  state
}

fn expect_no_turn_won(seed: u64) {
  var rng = random.new(seed)
  var booked = any_town(edit rng)
  book_at(edit booked, noon)
  for id in booked.buildings.all().keys().filter(each => total(booked, each) == 0) {
    var state = copy booked
    ask_again(edit state, id)
    expect total(state, id) == 0
  }
}

test "a building that gets nothing still gets nothing once it has asked again" (seed: u64) {
  for town in 0..30 { expect_no_turn_won(seed +% u64(town) *% 1_000_003) }
}

test "asking again wins no turn in the towns where it once did" {
  expect_no_turn_won(each(84, 197, 361, 444, 486, 500, 673, 710, 768, 938))
}
