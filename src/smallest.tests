// Bookings and cuts with a setting of 1,000 liters.
import time { Date }
import ./address { Latitude }
import ./dispatch { DeliveryNote }
import ./falls
import ./queue
import ./samples { book_at, booked, cuts_of, dawn, explanations_of, monday, report }
import ./state { State }
import ./tank { Liters, Residents, TankSize }
import ./towns { add_point, ask, evening, noon }
import ./trip { Departure, Stop }
import ./withdrawals

fn day(number: Int) -> Date { Date { ..monday, day: number } }

// The point A has these liters, and one tanker.
fn town(liters: Int = 50_000) -> State {
  var state = State { smallest_delivery: 1_000 }
  add_point(edit state, "A", 13.05, liters)
  state
}

// A building is booked 2,000 liters, and at once reports this level.
fn after_report(level: Liters, is_sent: Bool = false) -> State {
  var state = town()
  ask(edit state, "x", size: 6_000, level: 4_000)
  book_at(edit state, noon)
  expect booked(state) == ["x=2000"]
  if is_sent { dispatch.send(edit state, state.trips.all().keys()[0], noon) }
  report(edit state, "x", level, noon)
  state
}

// Its residents use 46 liters before the tanker is due.
test "a report that leaves a stop too small drops it, and the request stays open" {
  state = after_report(5_300)
  expect booked(state).is_empty() and state.requests.has("x")
  expect cuts_of(state, "x") == ["1254 less_room", "746 too_small"]
  expect explanations_of(state, "x")[1]
    == "That's too little for a stop. This building's smallest delivery is 1,000 liters."
  expect booked(after_report(5_046)) == ["x=1000"] and booked(after_report(5_047)).is_empty()
}

test "a stop that has been sent stays, however small" {
  state = after_report(5_300, is_sent: true)
  expect booked(state) == ["x=746"] and cuts_of(state, "x") == ["1254 less_room"]
}

test "an unsent stop leaves room for a later sent one, and is dropped if the rest is too small" {
  (level, sent, cuts): (Liters, Text, List<Text>) = each(
    (11_500, "x=500", ["11500 less_room"]),
    (8_500, "x=3000", ["8500 less_room", "500 too_small"]),
  )

  var state = town()
  ask(edit state, "x", size: 12_000)
  book_at(edit state, noon)
  dispatch.send(edit state, state.awaited_visits("x")[1].trip, noon + 2h)
  report(edit state, "x", level, noon + 2h)
  expect booked(state) == [sent] and cuts_of(state, "x") == cuts
}

fn take_back(edit state: State) {
  dispatch.take_back(edit state, state.trips.all().keys()[0], noon)
}

test "a stop that was cut too small on the road is dropped if it's taken back" {
  var state = after_report(5_300, is_sent: true)
  take_back(edit state)
  expect booked(state).is_empty() and state.requests.has("x")
  expect cuts_of(state, "x") == ["1254 less_room", "746 too_small"]
}

test "taking back keeps a small stop if the setting has fallen, even once that rises again" {
  var state = after_report(5_300, is_sent: true)
  for setting in [746, 1_000] {
    state.smallest_delivery = setting
    take_back(edit state)
    expect booked(state) == ["x=746"]
    dispatch.send(edit state, state.trips.all().keys()[0], noon)
  }
}

// Two stops are sent, and one is cut to 1,000 liters. Then the setting rises above both.
fn outgrown_stops() -> State {
  var state = town()
  ask(edit state, "x", size: 6_000, level: 4_000)
  ask(edit state, "y", size: 6_000, level: 4_500)
  book_at(edit state, noon)
  dispatch.send(edit state, state.trips.all().keys()[0], noon)
  report(edit state, "x", 5_046, noon)
  state.smallest_delivery = 2_000
  state
}

test "stops that are only too small because the setting rose stay if they're taken back" {
  var state = outgrown_stops()
  take_back(edit state)
  expect booked(state) == ["x=1000 y=1500"]
}

test "an earlier release's departure drops its small stops, just if it has been cut" {
  var state = outgrown_stops()
  is_cut = each(true, false)
  expect state.trips.update(state.trips.all().keys()[0], trip => {
    trip.departure = Departure { at: noon, liters: if is_cut { 3_500 } else { 2_500 } }
  })

  take_back(edit state)
  expect booked(state).size == if is_cut { 0 } else { 1 }
}

test "a stop of half a tanker isn't too small" {
  var state = town()
  expect state.tankers.update("A 0", tanker => { tanker.capacity_liters = 1_491 })
  ask(edit state, "x", size: 6_000, level: 4_600)
  book_at(edit state, noon)
  report(edit state, "x", 5_300, noon)
  expect booked(state) == ["x=746"]
  report(edit state, "x", 5_301, noon)
  expect booked(state).is_empty()
}

test "a fall that leaves a second stop too small drops it" {
  var state = town()
  ask(edit state, "x", size: 12_000)
  book_at(edit state, noon)
  falls.set_allowance(edit state, monday, "A", 9_500, noon)
  expect booked(state) == ["x=9000"] and cuts_of(state, "x") == ["2500 rationed", "500 too_small"]
  expect explanations_of(state, "x")[0]
    .ends_with("past 3.33 days of supply. This one has 0.00 days, and 3.33 with its share.")
}

fn arrivals(state: State, id: Str) -> List<Moment> {
  state.awaited_visits(id).map(visit => visit.stop.arrives)
}

test "a fall is shared by turns, and those who are in keep their periods" {
  var state = town()
  for id in ["c", "b", "a"] { ask(edit state, id, size: 3_000) }
  book_at(edit state, noon)
  expect booked(state) == ["c=3000 b=3000 a=3000"]

  periods = ["c", "b"].map(id => arrivals(state, id))
  falls.set_allowance(edit state, monday, "A", 2_400, noon)
  expect booked(state) == ["c=1200 b=1200"] and ["c", "b"].map(id => arrivals(state, id)) == periods
  expect cuts_of(state, "b") == ["1800 rationed"] and cuts_of(state, "a") == ["3000 waiting_turn"]
  expect state.requests.has("a")
  expect explanations_of(state, "a")[0]
    == "There isn't enough water for everyone, so buildings take turns, and this one's hasn't come. "
      + "This building's smallest delivery is 1,000 liters, and its wait is 1 day."

  falls.set_allowance(edit state, monday, "A", 900, noon)
  expect booked(state).is_empty() and cuts_of(state, "b") == ["1800 rationed", "1200 waiting_turn"]
}

test "a building that's above the line in a fall is rationed, and isn't waiting for its turn" {
  var state = town()
  ask(edit state, "dry", size: 6_000)
  ask(edit state, "stocked", size: 6_000, level: 4_000)
  book_at(edit state, noon)
  water = each(3_000, 900, 0)
  falls.set_allowance(edit state, monday, "A", water, noon)
  expect cuts_of(state, "stocked") == ["2000 rationed"]
  expect cuts_of(state, "dry")[0].ends_with(if water == 900 { "waiting_turn" } else { "rationed" })
}

test "a stop that was booked before the setting rose is kept whole or dropped" {
  var state = State { ..town(3_300), smallest_delivery: 0 }
  for id in ["1", "2", "3", "4", "5"] { ask(edit state, id, size: 6_000) }
  book_at(edit state, noon)
  state.smallest_delivery = 1_000
  falls.set_allowance(edit state, monday, "A", 3_300, noon)
  expect booked(state) == ["1=660 2=660 3=660 4=660 5=660"]
  falls.set_allowance(edit state, monday, "A", 3_000, noon)
  expect booked(state) == ["1=660 2=660 3=660 4=660"]
}

test "a wait counts Chennai dates, from the asking or the last water that was recorded" {
  // That's 23:59 on Monday, and then a minute later.
  var state = town()
  ask(edit state, "late", size: 6_000, now: dawn + 17h + 59m)
  ask(edit state, "early", size: 6_000, now: dawn + 18h)
  expect ["late", "early"].map(id => queue.turn(state, id, day(4)).wait) == [3, 2]
  expect queue.turn(state, "early", day(each(1, 2, 3))).wait == 1

  queue.restart_wait(edit state, "late", noon + 48h)
  expect queue.turn(state, "late", day(5)).wait == 2
}

fn booked_alone(level: Liters, residents: Residents = 20) -> State {
  var state = town()
  ask(edit state, "x", size: 6_000, level: level, residents: residents)
  book_at(edit state, noon)
  state
}

test "a tank with less room than its smallest delivery waits" {
  state = booked_alone(5_200)
  expect booked(state).is_empty() and cuts_of(state, "x") == ["800 too_small"]
  expect state.requests.has("x") and explanations_of(state, "x")[0].contains("1,000 liters")
  expect booked(booked_alone(5_200, residents: 2)) == ["x=800"]
  expect booked(booked_alone(5_000)) == ["x=1000"]
  expect cuts_of(booked_alone(5_500), "x") == ["500 nearly_full"]
}

// Each stop of a building, as its filling point and its liters.
fn stops(state: State, id: Str) -> List<(Text, Int)> {
  state.awaited_visits(id).map(visit => (visit.filling_point, Int(visit.stop.liters))).sorted()
}

// B has plenty. From 13.11, it's out of reach while A has water.
fn booked_with_b(at_a: Int, latitude: Latitude) -> State {
  var state = town(at_a)
  add_point(edit state, "B", latitude, 50_000)
  ask(edit state, "x", size: 6_000)
  book_at(edit state, noon)
  state
}

test "a point with less than the setting has no water" {
  expect stops(booked_with_b(999, 13.11), "x") == [("B", 6_000)]
  state = booked_with_b(1_000, 13.11)
  expect stops(state, "x") == [("A", 1_000)] and cuts_of(state, "x") == ["5000 rationed"]

  var alone = town(999)
  ask(edit alone, "x", size: 6_000, residents: 2)
  book_at(edit alone, noon)
  expect booked(alone).is_empty() and cuts_of(alone, "x") == ["6000 rationed"]
  expect explanations_of(alone, "x")[0]
    .starts_with("A has 999 liters of its allowance left, which is too few")
}

test "with enough water and tankers, every tank is filled on stops that aren't too small" {
  var state = town()
  sizes: List<TankSize> = each([9_300], [8_500, 3_000])
  for at, size in sizes { ask(edit state, "{at}", size: size) }
  book_at(edit state, noon)
  expect booked(state) == if sizes.size == 1 { ["0=8300", "0=1000"] } else { ["0=8500", "1=3000"] }
}

test "what's too little for another stop on the last trip goes to the load's own" {
  var state = town()
  ask(edit state, "first", size: 12_000, residents: 21, now: evening)
  ask(edit state, "second", size: 12_000, now: evening)
  var without = State { ..copy state, smallest_delivery: 0 }
  book_at(edit without, evening)
  expect booked(without) == ["first=8505 second=495"]

  book_at(edit state, evening)
  expect booked(state) == ["first=9000"] and cuts_of(state, "second") == ["12000 no_tanker"]
}

test "when tankers are short, a building gets its smallest delivery even past three days" {
  var state = town()
  ask(edit state, "house", size: 6_000, level: 1_000, residents: 3, now: evening)
  ask(edit state, "flats", size: 40_000, level: 34_000, residents: 100, now: evening)
  ask(edit state, "tower", size: 90_000, level: 70_000, residents: 200, now: evening)
  book_at(edit state, evening)
  expect booked(state) == ["house=405 flats=6000 tower=2595"]
}

test "a last load isn't held back for a stop that there's no time for" {
  var state = town()
  ask(edit state, "x", size: 9_300, now: evening)
  book_at(edit state, evening)
  expect booked(state) == ["x=9000"] and cuts_of(state, "x") == ["300 no_tanker"]
}

// Sends every trip in its order, and records each stop in full.
fn deliver_all(edit state: State) {
  for (id, trip) in state.trips.all_by(it => it.unsent).to_list().sorted_by(row => row.1.starts) {
    dispatch.send(edit state, id, trip.starts)
    for Stop { building, liters, arrives, .. } in trip.stops {
      dispatch.deliver(edit state, id, DeliveryNote { building, liters }, arrives)
    }
  }
}

// Books a day at noon with A's allowance as it was on the first, and returns its trips.
fn book_day(edit state: State, number: Int) -> List<Text> {
  state.allowances.put((day(number), "A"), state.allowance(monday, "A"))
  earlier = state.trips.all_by(it => it.start).keys().count(id => state.trip(id).is_sent())
  book_at(edit state, noon + (number - 1) * 24h)
  copy booked(state)[earlier..]
}

test "in a shortage, fewer buildings get useful deliveries, and the rest go first the next day" {
  var state = State { ..town(3_300), smallest_delivery: 0 }
  for id in ["1", "2", "3", "4", "5"] { ask(edit state, id, size: 6_000) }
  expect book_day(edit state, 1) == ["1=660 2=660 3=660 4=660 5=660"]

  state.smallest_delivery = 1_000
  expect book_day(edit state, 1) == ["1=1100 2=1100 3=1100"]
  for id in ["1", "2", "3"] { expect cuts_of(state, id) == ["4900 rationed"] }
  for id in ["4", "5"] { expect cuts_of(state, id) == ["6000 waiting_turn"] }

  deliver_all(edit state)
  expect book_day(edit state, 2) == ["4=1100 5=1100 1=1100"]
}

// Runs three days, on which House has to wait. It does `each_day` before the booking.
fn after_three_days(each_day: fn(edit State, Int)) -> State {
  var state = town(3_400)
  ask(edit state, "flats", size: 9_000, residents: 60)
  ask(edit state, "house", size: 6_000, residents: 8)
  for number in 1..=3 {
    each_day(edit state, number)
    expect book_day(edit state, number) == ["flats=3400"]
    deliver_all(edit state)
  }

  state
}

test "a small household's turn comes as it waits, whether or not it asks again" {
  asks_again = each(false, true)
  var state = after_three_days((town, number) => {
    if asks_again { queue.ask(edit town, "house", noon + (number - 1) * 24h) }
  })

  for at, wait in ["1 day", "1 day", "2 days"] {
    expect explanations_of(state, "house", day(at + 1))[0]
      .ends_with("smallest delivery is 1,000 liters, and its wait is {wait}.")
  }

  expect book_day(edit state, 4) == ["house=1000 flats=2400"]
}

test "withdrawing and asking again begins the wait again" {
  var state = after_three_days((town, number) => if number == 3 {
    withdrawals.withdraw(edit town, "house", noon + 48h)
    queue.ask(edit town, "house", noon + 48h)
  })

  expect book_day(edit state, 4) == ["flats=3400"]
}

test "a building waits for its turn only if it would have had water without turns" {
  var state = town(1_500)
  ask(edit state, "small", size: 1_400)
  ask(edit state, "next", size: 6_000, level: 1_400)
  ask(edit state, "stocked", size: 6_000, level: 4_000)
  book_at(edit state, noon)
  expect booked(state) == ["small=1400"] and cuts_of(state, "next") == ["4600 waiting_turn"]
  expect cuts_of(state, "stocked") == ["2000 rationed"]
}

test "an order is split between points so that no part is too small" {
  state = booked_with_b(5_700, 13.06)
  expect stops(state, "x") == [("A", 5_000), ("B", 1_000)] and cuts_of(state, "x").is_empty()
}

test "a part that has to be left out for its size is cut as too small" {
  var state = town(1_200)
  add_point(edit state, "B", 13.06, 1_200)
  ask(edit state, "x", size: 6_000, level: 4_500)
  book_at(edit state, noon)
  expect booked(state) == ["x=1200"] and cuts_of(state, "x") == ["300 too_small"]
  expect explanations_of(state, "x")[0].contains("1,000 liters")
}
