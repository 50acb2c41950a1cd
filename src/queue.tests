import random
import ./address { Location }
import ./calendar
import ./dispatch { DeliveryNote }
import ./falls
import ./samples { book_at, booked, dawn }
import ./state { Building, FillingPoint, State, Tanker }
import ./tank { Tank }
import ./towns { add_point, evening, total }
import ./withdrawals

test "of two dry buildings, the one that had no water yesterday goes first" {
  var state = State {}
  add_point(edit state, "A", 13.05, 50_000)
  for id in ["first", "second"] {
    towns.ask(edit state, id, size: 20_000, residents: 100, now: evening)
  }

  book_at(edit state, evening)
  expect booked(state) == ["first=9000"]

  id = state.trips.all().keys()[0]
  dispatch.send(edit state, id, evening)
  dispatch.deliver(edit state, id, DeliveryNote { building: "first", liters: 9_000 }, evening + 25m)
  next_evening = evening + 24h
  expect in_order(state, next_evening) == ["second", "first"]
  ask(edit state, "first", next_evening)
  expect in_order(state, next_evening) == ["second", "first"]

  falls.set_allowance(edit state, calendar.current_day(next_evening), "A", 50_000, next_evening)
  book_at(edit state, next_evening)
  expect booked(state) == ["first=9000", "second=9000"]
}

test "a building that has waited longer wins a tie that an earlier load has made" {
  var state = State {}
  add_point(edit state, "A", 13.05, 50_000, tankers: 2)
  towns.ask(edit state, "early", size: 30_000, level: 9_000, residents: 100, now: evening)
  towns.ask(edit state, "late", size: 30_000, residents: 100, now: evening)
  book_at(edit state, evening)
  expect total(state, each("early", "late")) == 9_000
}

fn go_to_back(edit line: List<Text>, id: Str) {
  line.retain(each => each != id)
  line.push(id)
}

// Runs days on which every building is dry, and each tanker has time for one trip. It keeps its own
// line of who has waited longest.
test "dry buildings are served in the order of their wait, however they ask" (seed: u64) {
  var rng = random.new(seed), state = State {}, line = List<Text>()
  points = ["0", "1", "2"]
  for at, id in points {
    location = Location { latitude: 13.03 + F64(at) * 0.01, longitude: 80.26 }
    state.filling_points.insert(id, FillingPoint { name: id, location })
  }

  tankers = 1 + rng.below(5)
  for at in 0..tankers {
    filling_point = points[rng.below(3)]
    state.tankers.insert("{at}", Tanker {
      plate: "{at}",
      capacity_liters: 9_000,
      width_cm: 240,
      filling_point,
    })
  }

  for at in 0..8 {
    state.buildings.insert("{at}", Building {
      ..samples.building("ann", "{at}"),
      location: Location { latitude: 13.03 + rng.float() * 0.02, longitude: 80.25 },
      tank: Tank { size: 20_000, residents: 500 + rng.below(500), level: 0, as_of: dawn },
    })

    ask(edit state, "{at}", dawn)
    line.push("{at}")
  }

  for days in 0..5 {
    now = dawn + 13h + days * 24h
    id = line[rng.below(line.size)]
    if rng.below(2) == 0 {
      withdrawals.withdraw(edit state, id, now)
      go_to_back(edit line, id)
    }

    ask(edit state, id, now)
    expect in_order(state, now) == line

    for point in points {
      state.allowances.put((calendar.current_day(now), point), 200_000)
    }

    book_at(edit state, now)
    trips = state.trips.all_by(it => it.unsent).to_list()
    served = trips.map(((_, trip)) => trip.stops[0].building)
    expect served.sorted() == line[..tankers].sorted()

    for at, (trip, _) in trips {
      dispatch.send(edit state, trip, now)
      note = DeliveryNote { building: served[at], liters: [0, 1, 9_000][rng.below(3)] }
      dispatch.deliver(edit state, trip, note, now + 40m)
      if note.liters > 0 { go_to_back(edit line, note.building) }
    }
  }
}
