// Runs days of random work in a small, crowded town, and checks the rules after every step.
import error
import random { Rng }
import time { Date }
import ./address { Lane, Location }
import ./calendar
import ./dispatch { DeliveryNote }
import ./falls
import ./fitting
import ./queue
import ./reports
import ./samples { book_at, broken_rule, dawn }
import ./state { Building, FillingPoint, NarrowLane, State, Tanker }
import ./tank { Tank }
import ./trip { total_liters }
import ./withdrawals

const building_count = 10
const tanker_count = 3
const point_count = 2

type Step =
  | report
  | ask
  | withdraw
  | allow
  | book
  | send
  | take_back
  | deliver
  | change_tanker
  | narrow_lane

fn any_location(edit rng: Rng) -> Location {
  Location { latitude: 13.0 + F64(rng.below(30)) / 1000.0, longitude: 80.27 }
}

fn any_lane(edit rng: Rng) -> Lane { Lane { pincode: 600_004, name: "Lane {rng.below(3)}" } }

fn any_tank(edit rng: Rng, now: Moment) -> Tank {
  size = 1 + rng.below(20_000)
  Tank { size, residents: 1 + rng.below(100), level: rng.below(size + 1), as_of: now }
}

fn any_tanker(edit rng: Rng, plate: Str) -> Tanker {
  Tanker {
    plate,
    capacity_liters: 3_000 * (1 + rng.below(4)),
    width_cm: 200 + rng.below(3),
    filling_point: "{rng.below(point_count)}",
    in_service: rng.below(8) > 0,
  }
}

fn any_town(edit rng: Rng) -> State {
  var state = State {}
  for at in 0..point_count {
    state.filling_points.insert("{at}", FillingPoint {
      name: "{at}",
      location: any_location(edit rng),
    })
  }

  for at in 0..tanker_count { state.tankers.insert("{at}", any_tanker(edit rng, "{at}")) }
  for at in 0..building_count {
    (lane, location, tank) = (any_lane(edit rng), any_location(edit rng), any_tank(edit rng, dawn))
    state.buildings.insert("{at}", Building {
      ..samples.building("ann", "{at}"),
      lane,
      location,
      tank,
    })

    queue.ask(edit state, "{at}", dawn)
  }

  state
}

fn take_step(edit state: State, edit rng: Rng, step: Step, now: Moment) {
  id = "{rng.below(building_count)}"
  match step {
    :report => reports.report_tank(edit state, id, any_tank(edit rng, now), now)
    :ask => queue.ask(edit state, id, now)
    :withdraw => withdraw_and_ask_again(edit state, id, now)
    :allow => change_allowance(edit state, "{rng.below(point_count)}", rng.below(60_000), now)
    :book => book_at(edit state, now)
    :send => for trip in state.trips.all_by(it => it.unsent).keys() {
      before = copy state
      dispatch.send(edit state, trip, now) catch error.Error { status: 409, .. } { continue }
      expect_undone(before, state, trip, now)
    }
    :take_back => for trip in state.trips.all_by(it => it.on_road).keys() {
      if rng.below(2) == 0 { take_back(edit state, trip, now) }
    }
    :deliver => for (trip_id, trip) in state.trips.all_by(it => it.on_road).to_list() {
      stop = trip.stops.first_where(each => each.delivered is none) else panic("it's on the road")
      liters = if rng.below(4) == 0 { rng.below(stop.liters + 1) } else { stop.liters }
      deliver_now(edit state, trip_id, DeliveryNote { building: stop.building, liters }, now)
    }
    :change_tanker => {
      tanker = "{rng.below(tanker_count)}"
      state.tankers.put(tanker, any_tanker(edit rng, tanker))
      fitting.fit_to_tanker(edit state, tanker, now)
    }
    :narrow_lane => {
      lane = any_lane(edit rng)
      state.narrow_lanes.put(lane.key(), NarrowLane { lane, width_cm: 200 + rng.below(5) })
      fitting.fit_to_lane(edit state, lane, now)
    }
  }
}

// Taking a trip back at once leaves no trace of its sending.
fn expect_undone(before: State, sent: State, id: Str, now: Moment) {
  var state = copy sent
  dispatch.take_back(edit state, id, now)
  expect state.trips.all().to_list() == before.trips.all().to_list()
  expect state.allotments.all().to_list() == before.allotments.all().to_list()
}

// No tank or wait changes, and just the trip's own water is no longer drawn.
fn take_back(edit state: State, id: Str, now: Moment) {
  (before, trip) = (copy state, state.trip(id))
  is_refused =
    trip.stops.any(stop => stop.delivered is not none) or now >= calendar.closes(trip.day)
  if is_refused {
    expect dispatch.take_back(edit state, id, now) fails error.Error { status: 409, .. }
    expect state.trips.all().to_list() == before.trips.all().to_list()
    return
  }

  dispatch.take_back(edit state, id, now)
  expect state.buildings.all().to_list() == before.buildings.all().to_list()
  expect state.requests.all().to_list() == before.requests.all().to_list()
  expect before.drawn(trip.day, trip.filling_point) - state.drawn(trip.day, trip.filling_point)
    == trip.departure?.liters

  // It's rationed just as if the allowance had only fallen once it was taken back.
  var ample = copy before
  ample.allowances.put((trip.day, trip.filling_point), 1_000_000)
  dispatch.take_back(edit ample, id, now)
  if trip.day == calendar.current_day(now) {
    change_allowance(
      edit ample,
      trip.filling_point,
      state.allowance(trip.day, trip.filling_point),
      now,
    )
    expect state.trips.all().to_list() == ample.trips.all().to_list()
    expect state.allotments.all().to_list() == ample.allotments.all().to_list()
  }
}

// Gives the time if it's asked for. While the clock is set back past the departure, there's none.
fn deliver_now(edit state: State, trip: Str, note: DeliveryNote, now: Moment) {
  dispatch.deliver(edit state, trip, note, now) catch error.Error(refusal) {
    expect refusal.code == "time_needed"
    if state.trip(trip).departure is some(sent) and sent.at <= now {
      dispatch.deliver(edit state, trip, DeliveryNote { ..note, at: now }, now)
    }
  }
}

fn withdraw_and_ask_again(edit state: State, id: Str, now: Moment) {
  if not state.requests.has(id) { return }
  place = queue.place(state, id, now)
  withdrawals.withdraw(edit state, id, now) catch error.Error { status: 409, .. } {}
  queue.ask(edit state, id, now)
  expect queue.place(state, id, now) >= place
}

// Whoever is cut has to end with as much for each resident as anyone who still gets water,
// overlooking twice the setting.
fn change_allowance(edit state: State, point: Str, liters: Int, now: Moment) {
  day = calendar.current_day(now)
  before = copy state
  falls.set_allowance(edit state, day, point, liters, now)

  slack = 2 * state.smallest_delivery
  var least_of_cut = F64.infinity(), most_of_served = 0.0
  for (id, building) in state.buildings.all().to_list() {
    supply =
      building.tank.level_at(calendar.next_start(now)) + total_liters(state.awaited_visits(id))
    (kept, residents) = (unsent_liters(state, id, point), F64(building.tank.residents))
    if kept < unsent_liters(before, id, point) {
      least_of_cut = min(least_of_cut, F64(supply + slack + 1) / residents)
    }

    if kept > 0 {
      most_of_served = max(most_of_served, F64(supply - slack) / residents)
    }
  }

  expect most_of_served < least_of_cut
}

fn unsent_liters(state: State, id: Str, point: Str) -> Int {
  total_liters(
    state.awaited_visits(id)
      .filter(visit => not visit.is_sent and state.trip(visit.trip).filling_point == point)
  )
}

// Water that was never sent is lost for that reason alone, and is in the way of no other.
fn expect_lapses_explained(before: State, after: State, now: Moment) {
  for (day, id) in before.allotments.all().keys() {
    if now < calendar.closes(day) { continue }
    expect missed_liters(after, day, id) == missed_liters(before, day, id)
  }

  for id in after.buildings.all().keys() {
    var coming = 0, is_full = false, is_cut = false
    for visit in after.awaited_visits(id) {
      if not visit.is_sent and now >= calendar.closes(visit.day) { continue }
      coming += visit.stop.liters
      if coming == after.building(id).tank.room_at(visit.stop.arrives) { is_full = true }
      if visit.is_sent and visit.stop.liters < before.trip(visit.trip).stop_at(id).liters {
        is_cut = true
      }
    }

    expect is_full or not is_cut
  }
}

// What's still on the day's unsent trips, or is put down to their not being sent.
fn missed_liters(state: State, day: Date, id: Str) -> Int {
  total_liters(state.visits_on(day, id).filter(visit => not visit.is_sent))
    + state.allotment(day, id).cuts.filter(cut => cut.reason is :not_sent).sum(cut => cut.liters)
}

// If it `has_setting`, that changes every 50 steps.
fn expect_rules_kept(seed: u64, has_setting: Bool) {
  var rng = random.new(seed), now = dawn
  var state = any_town(edit rng)
  for number in 0..200 {
    if has_setting and number % 50 == 0 { state.smallest_delivery = 1 + rng.below(2_000) }

    // Now and then the clock is set back.
    now += (rng.below(2_000) - 200) * 1s
    before = copy state
    step = Step.all[rng.below(Step.all.size)]
    take_step(edit state, edit rng, step, now)
    expect_lapses_explained(before, state, now)
    expect broken_rule(before, state, now) == none
  }
}

test "no run of reports, bookings, falls and deliveries breaks a rule" (seed: u64) {
  set_time_limit(120s)
  expect_rules_kept(seed, false)
}

test "with a setting, no run of reports, bookings, falls and deliveries breaks a rule" (seed: u64) {
  set_time_limit(120s)
  expect_rules_kept(seed, true)
}
