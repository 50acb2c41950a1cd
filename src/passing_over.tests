// Rule 10: when tankers are short, a load first brings neighbors up to three days. Packing in
// src/loads.stet sees to most of that, so these book whole days.
import random
import ./model { passes_over, served }
import ./queue
import ./random_towns { after_booking, any_town }
import ./samples { book_at, booked, cuts_of, dawn }
import ./state { Building, State }
import ./tank { Residents, Tank }
import ./towns { add_point, ask, evening, noon }

// Two dry neighbors, each with a tank of 9,000 liters.
fn booked_neighbors(flats_residents: Residents, now: Moment) -> State {
  var state = State {}
  add_point(edit state, "A", 13.05, 50_000)
  ask(edit state, "house", residents: 2, now: now)
  ask(edit state, "flats", residents: flats_residents, now: now)
  book_at(edit state, now)
  state
}

test "the last trip brings each neighbor up to three days before it fills a tank" {
  state = booked_neighbors(60, evening)
  expect booked(state) == ["house=810 flats=8190"]
  expect cuts_of(state, "house") == ["8190 no_tanker"]
    and cuts_of(state, "flats") == ["810 no_tanker"]
}

test "what's left after three days is shared toward equal days" {
  expect booked(booked_neighbors(10, evening)) == ["house=1500 flats=7500"]
}

test "with enough tankers, each neighbor has a load of its own" {
  expect booked(booked_neighbors(60, noon)) == ["house=9000", "flats=9000"]
}

test "water that no tanker can take far off is shared with a neighbor that had no share of it" {
  var state = State {}
  add_point(edit state, "A", 13.05, 20_000)
  ask(edit state, "house", residents: 2, now: evening)
  ask(edit state, "flats", level: 2_700, now: evening)
  ask(edit state, "far", size: 100_000, residents: 1_000, latitude: 13.06, now: evening)
  book_at(edit state, evening)
  expect booked(state) == ["house=2700 flats=6300"]
}

// What one trip of 9,000 liters and three stops should bring these tanks, a liter at a time.
fn last_load(tanks: [Tank]) -> List<Int> {
  var given = List.filled(tanks.size, 0), stops = List<Int>()
  neediest_first = List
    .filled_by(tanks.size, at => at)
    .sorted_by(at => F64(tanks[at].level) / F64(tanks[at].residents))
  for _ in 0..9_000 {
    with_room = neediest_first.filter(at => {
      tanks[at].level + given[at] < tanks[at].size and (stops.size < 3 or stops.has(at))
    })

    thirsty = with_room.first_where(at => tanks[at].level + given[at] < tanks[at].residents * 405)
    sharing = with_room
      .filter(at => stops.has(at) and tanks[at].level < tanks[at].residents * 405)
      .min_by(at => F64(tanks[at].level + given[at] + 1) / F64(tanks[at].residents))
    next = thirsty else sharing else with_room.first() else break
    given[next] += 1
    stops.push_unique(next)
  }

  given
}

test "a last load goes to three days, then toward equal days, and then to the neediest" (
  seed: u64,
) {
  var rng = random.new(seed), state = samples.town(allowance: 1_000_000)
  now = dawn + 13h + 10m
  tanks = List.filled_by(1 + rng.below(5), _ => {
    size = 1_000 + rng.below(6_000)
    Tank { size, residents: 1 + rng.below(12), level: rng.below(size * 8 / 10), as_of: now }
  })

  for at, tank in tanks {
    state.buildings.insert("{at}", Building { ..samples.building("ann", "{at}"), tank })
    queue.ask(edit state, "{at}", now)
  }

  book_at(edit state, now)
  for at, liters in last_load(tanks) {
    // Rounding leaves under a liter for each stop, and those go to the first.
    expect (served(state)[at].from("point") - liters).abs() < 3
  }
}

fn expect_none_passed_over(seed: u64) {
  var rng = random.new(seed)
  now = dawn + 8h + rng.below(360) * 1m
  state = after_booking(any_town(edit rng, [0, 1, 1, 2], now, [0.1, 0.3, 1.0][rng.below(3)]), now)
  all = served(state)
  var to_three_days = Map.of(all, each => (each.id, each.three_days() - each.tank.level))
  for trip in state.trips.all_by(it => it.start).values() {
    for stop in trip.stops { to_three_days[stop.building] -= stop.liters }
    if trip.stops.any(stop => to_three_days[stop.building] < 0) {
      expect all.filter(each => passes_over(state, trip, each)).map(each => each.id).is_empty()
    }
  }
}

test "no load takes a building past three days while it passes over a dry neighbor" (seed: u64) {
  expect_none_passed_over(seed)
}

// In these, water moves between stops or points after the loads are packed, and could for ever.
test "no load passes over a dry neighbor in the rare towns where packing alone would let it" {
  expect_none_passed_over(each(1_297, 3_603, 12_934, 24_198, 188_407, 344_267))
}
