// Turns the queue into a day's trips.
part proofs/booking

import time { Date }
import server/saved_state { Tx }
import ./calendar
import ./catchment
import ./closing
import ./cuts { Allotment, Cut, Filling, PointShortage, Reason }
import ./cutting { record_cut }
import ./fairness { is_well_shared }
import ./loads { Drop, Load, Vehicle, carried_for, liters_for, total_on }
import ./plan { Applicant, Plan, Source, carried_in_all, is_safe, plan_day, sites_of }
import ./queue
import ./smallest { Smallest }
import ./state { LastBooking, State, Tanker }
import ./tank { Liters, room_only_grows }
import ./trip { Stop, Trip, total_liters }
import ./valid {
  Tally, are_distinct, drawn, fits_but, fits_tanker, has_no_overlap, has_only_changed,
  has_sound_trips, is_awaited, is_booked, is_need, is_sound, is_valid, is_wanted, left_by_cuts,
  load_of, tallied, unexplained, water_left,
}

// Books the current day afresh, in place of every trip that hasn't been sent.
pub fn book(edit state: State, edit tx: Tx) {
  claim if is_valid(old state) { is_valid(state) }
  claim state.last_booking.number == (old state).last_booking.number + 1
  claim if is_valid(old state) { valid.books_no_small_stop(state) }

  // It books nothing at a point that has under 500 liters left, or under the setting.
  claim if is_valid(old state) {
    books_no_trickle(state, old state, calendar.current_day(old tx.now))
  }

  // With no setting, the trips that it stores cut the best-supplied first, and nobody whom they
  // could have served.
  claim if is_valid(old state) and (old state).smallest_delivery == 0 {
    booking = Booking.of(old state, old tx.now)
    is_well_shared(booking, catchment.reaches(booking.sources, booking.applicants), state)
  }

  now = tx.now
  booking = Booking.of(state, now)
  planned = plan_day(booking.sources, booking.applicants)
  state.last_booking = LastBooking {
    number: state.last_booking.number + 1,
    has_settled: planned.has_settled,
  }

  spec marked = state
  unbook(edit state, booking.day, now)
  spec cleared = state
  prove if is_valid(old state) {
    is_valid(marked) and is_unbooking(cleared, marked, booking.day)
  }

  booking.open_allotments(edit state, now)
  spec unbooked = state
  proof {
    if is_valid(old state) { is_ready(booking, old state, marked, cleared, unbooked) }
  }

  prove if is_valid(old state) { booking.owes_the_room(state) }
  booking.add_trips(edit state, edit tx, planned.loads)
  spec stored = state
  booking.explain_cuts(edit state, planned, now)
  proof {
    if is_valid(old state) {
      all_is_explained(booking, planned, unbooked, stored, state)
      no_trickle_is_booked(booking, planned.loads, old state, state)
      if (old state).smallest_delivery == 0 {
        is_stored_as_planned(
          booking,
          catchment.reaches(booking.sources, booking.applicants),
          planned,
          state,
        )
      }
    }
  }
}

spec fn books_no_trickle(state: State, was: State, day: Date) -> Bool {
  every point: Text {
    if was.filling_points.row(point) is not none
        and water_left(was, day, point) < max(500, was.smallest_delivery) {
      tallied(state, :unsent_from(day, point)) == 0
    }
  }
}

// What a day is planned from. `buildings` has the id of each applicant, `points` that of each
// source, and `fleets` each source's tankers. Those that are `deferred` have too little
// room to be booked, and are cut by that room, as `nearly_full` or `too_small`.
pub data Booking {
  day: Date,
  start: Moment,
  buildings: List<Text>,
  applicants: List<Applicant>,
  deferred: List<(Text, Liters, Reason)>,
  points: List<Text>,
  fleets: List<List<(Text, Tanker)>>,
  sources: List<Source>,
}

pub fn Booking.of(state: State, now: Moment) -> Booking {
  claim result.day == calendar.current_day(now) and result.start == calendar.next_start(now)
  claim result.is_whole()
  claim if is_valid(state) { result.describes(state) and result.leaves_nobody_out(state) }

  // It has every filling point, and every tanker that's in service at one.
  claim every id: Text {
    state.filling_points.row(id) is none or result.points.has(id)
  }

  claim every at, point in result.points {
    every id: Text {
      if state.tankers.row(id) is some(tanker)
          and tanker.in_service
          and tanker.filling_point == point {
        result.fleets[at].has((id, tanker))
      }
    }
  }

  (day, start) = (calendar.current_day(now), calendar.next_start(now))
  var buildings = List<Text>()
  var applicants = List<Applicant>()
  var deferred = List<(Text, Liters, Reason)>()
  waiting = queue.in_order(state, start)
  for done, id in waiting {
    invariant buildings.size == applicants.size
      and are_distinct(buildings)
      and every one in buildings { waiting[..done].has(one) }
    invariant if is_valid(state) { are_applicants(state, buildings, applicants, start) }
    invariant if is_valid(state) {
      every one in waiting[..done] { is_listed(state, one, start, buildings, deferred) }
    }

    if is_covered(state, id, now) { continue }
    (need, turn) = (state.need(id, start), queue.turn(state, id, day))
    if need.is_nearly_full() or need.room < turn.smallest {
      reason: Reason = if need.is_nearly_full() {
        nearly_full(state, id, min(now, start))
      } else {
        :too_small(turn.smallest)
      }

      deferred.push((id, need.room, reason))
      continue
    }

    building = state.building(id)
    buildings.push(id)
    applicants.push(Applicant {
      need,
      position: building.location.position(),
      lane_width: state.lane_width(building.lane),
      ticket: state.request(id).ticket,
      turn,
    })
  }

  points = state.filling_points.all().keys()
  fleets = points.map(point => state.tankers_in_service(point))
  sources = List.filled_by(points.size, at => source_at(state, day, points[at], fleets[at], start))
  Booking { day, start, buildings, applicants, deferred, points, fleets, sources }
}

pub spec fn Booking.is_whole(self) -> Bool {
  @buildings.size == @applicants.size
    and @points.size == @fleets.size == @sources.size
    and are_distinct(@buildings)
    and are_distinct(@points)
    and every at, source in @sources { source.vehicles.size == @fleets[at].size }
}

// Its needs, lanes, water and tankers are the stored ones.
spec fn Booking.describes(self, state: State) -> Bool {
  @is_whole()
    and are_applicants(state, @buildings, @applicants, @start)
    and every at, point in @points {
      is_fleet(state, point, @fleets[at])
        and is_source(state, @day, point, @fleets[at], @start, @sources[at])
    }
}

spec fn Booking.leaves_nobody_out(self, state: State) -> Bool {
  every id: Text {
    state.requests.row(id) is none or is_listed(state, id, @start, @buildings, @deferred)
  }
}

// A building with a request is an applicant, unless its tank is over nine tenths full or has less
// room than its smallest delivery, or it has water on its way and none booked besides.
spec fn is_listed(
  state: State,
  id: Text,
  start: Moment,
  buildings: [Text],
  deferred: [(Text, Liters, Reason)],
) -> Bool {
  buildings.has(id)
    or ((any each in deferred { each.0 == id })
      and state.buildings.row(id) is some(row)
      and (valid.held(state, id, start) * 10 > row.tank.size * 9
        or row.tank.size - valid.held(state, id, start) < valid.smallest(state, id)))
    or (not is_booked(state, id) and any trip: Text { is_awaited(state, trip, id) })
}

// Whether all that the building asked for is already on its way.
fn is_covered(state: State, building: Str, now: Moment) -> Bool {
  claim if result and has_sound_trips(state) {
    not is_booked(state, building) and any id: Text { is_awaited(state, id, building) }
  }

  visits = state.awaited_visits(building)
  last = visits.last() else return false
  visits.all(visit => visit.is_sent)
    and not closing.is_left_short(state, last, calendar.next_start(now), now)
}

// The figures are stored with the cut, since the water may arrive or be taken back.
fn nearly_full(state: State, building: Str, time: Moment) -> Reason {
  coming = total_liters(state.awaited_visits(building).filter(visit => visit.is_sent))
  if coming == 0 { return :nearly_full }
  tank = state.building(building).tank
  :nearly_full_with(Filling { level: tank.level_at(time), size: tank.size, coming })
}

// The allotments of `day` are about to be replaced, so only an earlier day's need a cut.
fn unbook(edit state: State, day: Date, now: Moment) {
  claim if is_valid(old state) { is_unbooking(state, old state, day) and is_unbooked(state) }

  tankers = state.tankers.all().keys()
  for done, tanker in tankers {
    invariant if is_valid(old state) {
      is_unbooking(state, old state, day) and has_none_unsent(state, tankers[..done])
    }

    trips = state.trips.all_with_key(it => it.unsent, tanker).keys()
    spec before = state
    for at, id in trips {
      invariant if is_valid(old state) {
        is_unbooking(state, old state, day)
          and (every one: Text {
            state.trips.row(one) is none or state.trips.row(one) == before.trips.row(one)
          })
          and every earlier in trips[..at] { state.trips.row(earlier) is none }
      }

      remove_trip(edit state, id, day, now)
    }
  }
}

fn remove_trip(edit state: State, id: Str, day: Date, now: Moment) {
  claim has_only_changed(state, old state, id, none)
  claim if fits_but(old state, :nothing)
      and (old state).trips.row(id) is some(trip)
      and trip.departure is none {
    fits_but(state, :nothing) and every date: Date {
      every one: Text {
        unexplained(state, date, one) == unexplained(old state, date, one)
          or (date == day and is_awaited(old state, id, one))
      }
    }
  }

  claim (old state).trips.row(id) is some(trip)
    and (trip.departure is not none or has_same_sent(state, old state))

  trip = state.trip(id)
  state.trips.remove(id)
  prove has_only_changed(state, old state, id, none)
  prove every one: Text {
    is_awaited(old state, id, one)
      or not is_sound(trip)
      or trip.departure is not none
      or Tally.on_day(day, one).on_trip(trip) == 0
  }

  if trip.day == day { return }
  for done, stop in trip.stops {
    invariant has_only_changed(state, old state, id, none)
    invariant every date: Date {
      every one: Text {
        left_by_cuts(state, date, one)
          == left_by_cuts(old state, date, one)
            - trip.stops[..done].sum(each => Tally.on_day(date, one).at_stop(trip, each))
      }
    }

    cut = Cut { at: now, liters: stop.liters, reason: :not_sent }
    record_cut(edit state, trip.day, stop.building, cut)
  }
}

// Records what each waiting building wants on the day, in place of that day's earlier cuts.
fn Booking.open_allotments(self, edit state: State, now: Moment) {
  proved require @is_whole()
  claim identical(state, State { ..old state, allotments: state.allotments })
  claim if has_sound_trips(state) {
    @has_opened(state, old state, @deferred.size, @buildings.size)
  }

  for done, (id, room, reason) in @deferred {
    invariant if has_sound_trips(state) { @has_opened(state, old state, done, 0) }

    open_allotment(edit state, @day, id, room)
    record_cut(edit state, @day, id, Cut { at: now, liters: room, reason })
  }

  for at, id in @buildings {
    invariant if has_sound_trips(state) { @has_opened(state, old state, @deferred.size, at) }

    open_allotment(edit state, @day, id, @applicants[at].need.room)
  }
}

fn open_allotment(edit state: State, day: Date, id: Str, room: Liters) {
  claim identical(state, State { ..old state, allotments: state.allotments })
  claim every date: Date {
    every one: Text {
      (date == day and one == id)
        or left_by_cuts(state, date, one) == left_by_cuts(old state, date, one)
    }
  }

  claim if has_sound_trips(state) { unexplained(state, day, id) == room }

  sent = total_liters(state.visits_on(day, id))
  state.allotments.put((day, id), Allotment { wanted: sent + room })
}

fn source_at(
  state: State,
  day: Date,
  point: Str,
  fleet: [(Text, Tanker)],
  start: Moment,
) -> Source {
  claim is_source(state, day, point, fleet, start, result)

  vehicles = fleet.map(((id, tanker)) => {
    latest = state.trips.all_by(it => it.due_back).under(id).reversed().limit(1).values()
    free_at = if latest is [trip] { max(start, trip.due_back()) } else { start }
    Vehicle { capacity: tanker.capacity_liters, width: tanker.width_cm, free_at }
  })

  position = state.filling_point(point).location.position()
  left = state.water_left(day, point)
  water = if is_too_little(left, state.smallest_delivery) { 0 } else { left }
  Source { position, water, vehicles, closes: calendar.closes(day) }
}

// A booking treats a point that has so few liters left as having none.
fn is_too_little(water: Int, setting: Smallest) -> Bool { water < max(500, setting) }

fn Booking.trip(self, source: Size, load: Load) -> Trip {
  claim @is_trip(result, source, load)

  Trip {
    day: @day,
    filling_point: @points[source],
    tanker: @fleets[source][load.vehicle].0,
    starts: load.starts,
    returns: load.returns,
    stops: load.drops.map(drop => Stop {
      building: @buildings[drop.order],
      liters: drop.liters,
      arrives: drop.arrives,
    }),
  }
}

fn insert_trips(edit state: State, edit tx: Tx, trips: [Trip]) -> ProofOnly<List<Text>> {
  proved require every trip in trips { trip.departure is none }
  claim has_added(state, old state, result, trips)

  spec var ids = List<Text>()
  for done, trip in trips {
    invariant has_added(state, old state, ids, trips[..done])

    id = tx.new_id()
    spec before = state
    spec ids = ids + [id]
    state.trips.insert(copy id, trip)
    prove has_only_changed(state, before, id, trip)
  }

  proof_only(ids)
}

fn Booking.add_trips(self, edit state: State, edit tx: Tx, loads: [List<Load>]) {
  proved require is_safe(loads, @sources, @applicants)
  claim if @is_of(old state) {
    @is_stored(state, old state, loads) and @has_trips(state, loads)
  }

  for source, own in loads {
    // Each source has its own tankers, so its trips can't clash with those that are stored already.
    invariant if @is_of(old state) {
      @has_stored(state, old state, loads, source) and @has_returns(state, loads, source)
    }

    trips = own.map(load => @trip(source, load))
    spec before = state
    ids = insert_trips(edit state, edit tx, trips)
    proof {
      if @is_of(old state) {
        stores_one_source(self, old state, before, state, loads, source, ids, trips)
        stores_its_returns(self, before, state, loads, source, ids, trips)
      }
    }
  }

  proof {
    if @is_of(old state) {
      stores_the_plan(self, old state, state, loads)
      stores_the_loads(self, old state, state, loads)
    }
  }
}

// Records each applicant's cut, once the trips are stored.
fn Booking.explain_cuts(self, edit state: State, planned: Plan, now: Moment) {
  proved require every outcome in planned.outcomes { outcome.cut == 0 or outcome.lack is not none }
  spec is_listed = are_distinct(@buildings) and planned.outcomes.size == @buildings.size
  claim identical(state, State { ..old state, allotments: state.allotments })
  claim if is_listed {
    @has_explained(state, old state, planned, planned.outcomes.size)
  }

  no_source: Reason = if @fleets.all(fleet => fleet.is_empty()) {
    :no_tanker
  } else {
    :lane_too_narrow
  }

  shortages = List.filled_by(@points.size, at => {
    served = planned.loads[at].flat_map(load => load.drops.map(drop => drop.order))
    days = served.map(each => @applicants[each].need.days_with(planned.outcomes[each].carried))
    water = state.water_left(@day, @points[at])
    is_trickle = is_too_little(water, state.smallest_delivery)
    PointShortage(state.filling_point(@points[at]).name, water, days, is_trickle)
  })

  for at, outcome in planned.outcomes {
    invariant if is_listed { @has_explained(state, old state, planned, at) }

    lack = outcome.lack else continue
    reason: Reason = match lack {
      :source => no_source
      :tankers => :no_tanker
      :tankers_at(source) => :no_tanker_at(state.filling_point(@points[source]).name)
      :size => :too_small(@applicants[at].turn.smallest)
      :turn => :waiting_turn(@applicants[at].turn)
      :water(source) => {
        elsewhere = state.unsent_elsewhere(@buildings[at], @points[source])
        shortages[source].reason(@applicants[at].need, outcome.carried, elsewhere)
      }
    }

    record_cut(edit state, @day, @buildings[at], Cut { at: now, liters: outcome.cut, reason })
  }
}
