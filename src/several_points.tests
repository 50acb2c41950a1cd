// Buildings that lie near more than one filling point.
import ./falls
import ./reports
import ./samples { book_at, cuts_of, explanations_of, monday }
import ./state { State, Tanker }
import ./towns { add_point, ask, evening, noon, total }
import ./trip

fn liters_from(state: State, building: Str, point: Str) -> Int {
  visits = state.visits_on(monday, building)
  trip.total_liters(visits.filter(visit => state.trip(visit.trip).filling_point == point))
}

fn from_a_and_b(state: State, building: Str) -> (Int, Int) {
  (liters_from(state, building, "A"), liters_from(state, building, "B"))
}

test "an empty building gets the water of both points before a stocked neighbor gets any" {
  var state = State {}
  add_point(edit state, "A", 13.05, 5_000)
  add_point(edit state, "B", 13.03, 5_000)
  ask(edit state, "dry", size: 20_000, residents: 100)
  ask(edit state, "stocked", level: 4_000, residents: 5)
  book_at(edit state, noon)

  expect from_a_and_b(state, "dry") == (5_000, 5_000)
    and cuts_of(state, "dry") == ["10000 rationed"]
  expect from_a_and_b(state, "stocked") == (0, 0) and cuts_of(state, "stocked") == ["5000 rationed"]
  expect explanations_of(state, "dry")[0].ends_with(
    " has 5,000 liters of its allowance to share, which isn't enough for everyone, "
      + "so that water takes no building past 0.74 days of supply. "
      + "This one has 0.00 days, and 0.74 with its share. "
      + "That includes 5,000 liters from other filling points."
  )
}

test "equal neighbors get equal shares of two points' water" {
  var state = State {}
  add_point(edit state, "A", 13.05, 4_500)
  add_point(edit state, "B", 13.03, 4_500)
  for id in ["x", "y", "z"] { ask(edit state, id) }
  book_at(edit state, noon)

  id = each("x", "y", "z")
  expect total(state, id) == 3_000 and cuts_of(state, id) == ["6000 rationed"]
}

// Only A's tanker fits the lane of y.
fn booked_with_narrow_lane() -> State {
  var state = State {}
  add_point(edit state, "A", 13.05, 8_000, width: 190)
  add_point(edit state, "B", 13.03, 4_000)
  ask(edit state, "x")
  ask(edit state, "y", lane_width: 200)
  book_at(edit state, noon)
  state
}

test "a building that both points can serve leaves enough for one that only one can" {
  state = booked_with_narrow_lane()
  expect from_a_and_b(state, "x") == (2_000, 4_000) and from_a_and_b(state, "y") == (6_000, 0)
}

fn arrivals(state: State) -> List<Moment> {
  ["x", "y"].flat_map(id => state.visits_on(monday, id).map(visit => visit.stop.arrives))
}

test "a fall counts what other points bring, and leaves their trips alone" {
  before = booked_with_narrow_lane()
  var state = copy before
  falls.set_allowance(edit state, monday, "A", 5_000, noon)

  expect from_a_and_b(state, "x") == (500, 4_000) and from_a_and_b(state, "y") == (4_500, 0)
  expect arrivals(state) == arrivals(before)
  expect cuts_of(state, each("x", "y")) == ["3000 rationed", "1500 rationed"]
}

test "a fall can leave the driest with nothing, until booking again gives it another point's water" {
  var state = State {}
  add_point(edit state, "A", 13.05, 9_000)
  add_point(edit state, "B", 13.06, 9_000)
  ask(edit state, "dry")
  ask(edit state, "stocked", size: 63_000, level: 54_000)
  book_at(edit state, noon)
  expect from_a_and_b(state, "dry") == (9_000, 0) and from_a_and_b(state, "stocked") == (0, 9_000)

  falls.set_allowance(edit state, monday, "A", 0, noon)
  expect from_a_and_b(state, "dry") == (0, 0) and cuts_of(state, "dry") == ["9000 rationed"]
  expect from_a_and_b(state, "stocked") == (0, 9_000) and cuts_of(state, "stocked").is_empty()

  book_at(edit state, noon)
  expect from_a_and_b(state, "dry") == (0, 9_000) and cuts_of(state, "dry").is_empty()
  expect from_a_and_b(state, "stocked") == (0, 0) and cuts_of(state, "stocked") == ["9000 rationed"]
}

test "a fall can count more water than the largest tank holds" {
  var state = State {}
  add_point(edit state, "A", 13.05, 9_000)
  add_point(edit state, "B", 13.03, 9_000)
  ask(edit state, "x", size: 1_000_000, residents: 10_000)
  book_at(edit state, noon)

  // Its residents will have made room by the time that the tankers come.
  expect state.buildings.update("x", building => { building.tank.level = 999_000 })
  reports.fit_to_room(edit state, "x", noon)
  falls.set_allowance(edit state, monday, "A", 5_000, noon)
  expect from_a_and_b(state, "x") == (5_000, 9_000)
}

test "idle tankers at the next point serve those whom the nearest point's can't" {
  var state = State {}
  add_point(edit state, "A", 13.05, 500_000)
  add_point(edit state, "B", 13.06, 500_000, tankers: 10)
  for number in 0..30 { ask(edit state, "{number}", residents: 40) }
  book_at(edit state, noon)
  for number in 0..30 {
    expect total(state, "{number}") == 9_000 and cuts_of(state, "{number}").is_empty()
  }
}

test "when every tanker is busy, the driest go first, whichever point they're nearer" {
  var state = State {}
  add_point(edit state, "A", 13.05, 500_000)
  add_point(edit state, "B", 13.03, 500_000)
  for number in 0..20 {
    ask(edit state, "dry {number}", latitude: 13.041)
    ask(edit state, "stocked {number}", size: 18_000, level: 9_000, latitude: 13.039)
  }

  book_at(edit state, noon)

  // With two stops on each, the tankers have time for 16 loads.
  dry = List.filled_by(20, number => total(state, "dry {number}"))
  expect dry.sum() == 16 * 9_000 and not dry.has(0)
  for number in 0..20 { expect total(state, "stocked {number}") == 0 }
}

test "those whom idle tankers can serve leave a busy one to those whom only it can" {
  var state = State {}
  add_point(edit state, "A", 13.05, 500_000, width: 190)
  add_point(edit state, "B", 13.06, 500_000, tankers: 10)
  for number in 0..20 { ask(edit state, "wide {number}") }
  for number in 0..10 { ask(edit state, "narrow {number}", lane_width: 200) }
  book_at(edit state, noon)
  for id in state.buildings.all().keys() { expect total(state, id) == 9_000 }
}

test "nobody gives way to a better-supplied building if that would leave them dry" {
  var state = State {}
  add_point(edit state, "A", 13.05, 500_000, width: 190)
  add_point(edit state, "B", 13.06, 9_000)
  for number in 0..11 {
    ask(edit state, "wide {number}")
    ask(edit state, "narrow {number}", size: 18_000, level: 9_000, lane_width: 200)
  }

  book_at(edit state, noon)

  // A's tanker has time for eight loads that are spread, and B has water for one.
  wide = List.filled_by(11, number => total(state, "wide {number}"))
  expect wide.sum() == 9 * 9_000 and not wide.has(0)
  for number in 0..11 { expect total(state, "narrow {number}") == 0 }
}

test "where one point lacks tankers and the other water, a cut says so" {
  var state = State {}
  add_point(edit state, "A", 13.05, 500_000)
  add_point(edit state, "B", 13.06, 4_000)
  ask(edit state, "x", size: 200_000)
  book_at(edit state, noon)

  expect from_a_and_b(state, "x") == (99_000, 4_000) and cuts_of(state, "x") == ["97000 no_tanker"]
  expect explanations_of(state, "x")[0]
    == "No tanker from A that fits the lane has time to bring it. "
      + "The filling points in reach whose tankers do have time have no water to spare."
}

test "with enough water and tankers, a building is served from the nearest point" {
  var state = State {}
  add_point(edit state, "A", 13.05, 50_000)
  add_point(edit state, "B", 13.03, 50_000)
  ask(edit state, "x", size: 6_000, latitude: 13.045)
  book_at(edit state, noon)
  expect from_a_and_b(state, "x") == (6_000, 0) and state.visits_on(monday, "x").size == 1
}

test "water that can't get up a narrow lane brings buildings back to their nearest point" {
  var state = State {}
  add_point(edit state, "A", 13.05, 500_000, width: 190)
  add_point(edit state, "B", 13.02, 500_000)
  for number in 0..10 {
    plate = "A wide {number}"
    state.tankers.insert(plate, Tanker { ..state.tanker("B 0"), plate, filling_point: "A" })
  }

  ask(edit state, "narrow", size: 500_000, residents: 5_000, lane_width: 200)
  for number in 0..12 { ask(edit state, "{number}") }
  book_at(edit state, noon)
  for number in 0..12 { expect from_a_and_b(state, "{number}") == (9_000, 0) }
}

test "a point that's out of reach doesn't make up a shortage" {
  var state = State {}
  add_point(edit state, "A", 13.05, 2_000)
  add_point(edit state, "B", 13.2, 50_000)
  ask(edit state, "x", size: 6_000)
  book_at(edit state, noon)
  expect from_a_and_b(state, "x") == (2_000, 0) and cuts_of(state, "x") == ["4000 rationed"]
}

test "a point that's out of reach isn't used, however busy the nearest is" {
  var state = State {}
  add_point(edit state, "A", 13.05, 500_000)
  add_point(edit state, "B", 13.10, 500_000)
  for number in 0..12 { ask(edit state, "{number}", residents: 100) }
  book_at(edit state, noon)
  for number in 0..11 { expect from_a_and_b(state, "{number}") == (9_000, 0) }
  expect cuts_of(state, "11") == ["9000 no_tanker"] and state.trips_from(monday, "B").is_empty()

  expect state.filling_points.update("B", point => { point.location.latitude = 13.09 })
  book_at(edit state, noon)
  for number in 0..12 { expect total(state, "{number}") == 9_000 }
}

// A is a kilometer from the building, and B is too far off to be in reach while A has water.
fn booked_near_trickle(liters: Int, has_b: Bool = true) -> State {
  var state = State {}
  add_point(edit state, "A", 13.05, liters)
  if has_b { add_point(edit state, "B", 13.11, 50_000) }
  ask(edit state, "x", size: 6_000)
  book_at(edit state, noon)
  state
}

test "a point with under 500 liters doesn't hide a full one" {
  state = booked_near_trickle(each(1, 499))
  expect from_a_and_b(state, "x") == (0, 6_000) and state.trips.size() == 1
  expect cuts_of(state, "x").is_empty()
}

test "500 liters are enough for a trip" {
  state = booked_near_trickle(500)
  expect from_a_and_b(state, "x") == (500, 0) and cuts_of(state, "x") == ["5500 rationed"]
}

test "a cut says that a point's last liters are too few for a trip" {
  state = booked_near_trickle(499, has_b: false)
  expect state.trips.size() == 0 and cuts_of(state, "x") == ["6000 rationed"]
  expect explanations_of(state, "x")[0]
    == "A has 499 liters of its allowance left, which is too few for a trip. "
      + "This building has 0.00 days of supply."
}

test "a fall to under 500 liters still shares them" {
  var state = booked_near_trickle(6_000)
  falls.set_allowance(edit state, monday, "A", 499, noon)
  expect from_a_and_b(state, "x") == (499, 0)
  expect explanations_of(state, "x")[0].starts_with("A has 499 liters of its allowance to share")
}

test "those who have waited longest go first, whichever point they're nearer" {
  var state = State {}
  add_point(edit state, "A", 13.05, 50_000)
  add_point(edit state, "B", 13.03, 50_000)
  for (id, latitude) in [("1", 13.041), ("2", 13.041), ("3", 13.039), ("4", 13.039)] {
    ask(edit state, id, residents: 100, latitude: latitude, now: evening)
  }

  book_at(edit state, evening)
  expect ["1", "2", "3", "4"].map(id => total(state, id)) == [9_000, 9_000, 0, 0]
}

test "loads stay whole where another point's tanker makes up for the nearest's" {
  var state = State {}
  add_point(edit state, "A", 13.05, 50_000)
  add_point(edit state, "B", 13.09, 50_000)
  ask(edit state, "house", residents: 2, now: evening)
  ask(edit state, "flats", residents: 60, now: evening)
  book_at(edit state, evening)
  expect from_a_and_b(state, "house") == (9_000, 0) and from_a_and_b(state, "flats") == (0, 9_000)
}
