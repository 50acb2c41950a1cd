import ./samples { add_waiting, book_at, booked, booked_town, cuts_of, dawn, monday, town }
import ./state { State }

fn allow(edit state: State, liters: Int) {
  set_allowance(edit state, monday, "point", liters, dawn)
}

test "each fall in the allowance cuts the best-supplied first" {
  var state = booked_town()
  arrives = state.awaited_visits("b")[0].stop.arrives
  allow(edit state, 9_900)
  expect cuts_of(state, each("a", "b", "c")).is_empty()

  allow(edit state, 5_400)
  expect booked(state) == ["a=4050 b=1350"]
  expect state.awaited_visits("b")[0].stop.arrives == arrives

  allow(edit state, 2_000)
  expect booked(state) == ["a=2000"]
  expect cuts_of(state, "b") == ["1950 rationed", "1350 rationed"]

  allow(edit state, 0)
  expect booked(state).is_empty()
}

type Level = Int where 0 <= it <= 5_400
type Scarce = Int where 0 <= it <= 30_000

test "a fall after booking gives the same shares as one before it, from 500 liters up" (
  levels: [Level; 6],
  water: Scarce,
) {
  var late = town()
  for at, level in levels { add_waiting(edit late, "{at}", level) }
  var early = copy late

  book_at(edit late, dawn)
  allow(edit late, water)
  allow(edit early, water)
  book_at(edit early, dawn)
  for at in 0..6 {
    expect liters_booked(early, "{at}") == if water < 500 { 0 } else { liters_booked(late, "{at}") }
  }
}

fn liters_booked(state: State, id: Str) -> Int {
  state.awaited_visits(id).sum(visit => Int(visit.stop.liters))
}
