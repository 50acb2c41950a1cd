// The terms and lemmas that prove the claims of src/booking.stet.
part of booking

spec fn is_unbooked(state: State) -> Bool {
  every id: Text {
    if state.trips.row(id) is some(trip) { trip.departure is not none }
  }
}

// Some unsent trips have been removed, and only the day's cuts for their buildings may not add up.
spec fn is_unbooking(state: State, was: State, day: Date) -> Bool {
  identical(state, State { ..was, trips: state.trips, allotments: state.allotments })
    and fits_but(state, :nothing)
    and has_same_sent(state, was)
    and (every id: Text {
      state.trips.row(id) is none or state.trips.row(id) == was.trips.row(id)
    })
    and every date: Date {
      every id: Text {
        unexplained(state, date, id) == 0 or (date == day and is_booked(was, id))
      }
    }
}

spec fn has_none_unsent(state: State, tankers: [Text]) -> Bool {
  every id: Text {
    if state.trips.row(id) is some(trip) and trip.departure is none { not tankers.has(trip.tanker) }
  }
}

// Each applicant is a different building with an open request, and has its need, its lane and its
// smallest delivery.
spec fn are_applicants(
  state: State,
  buildings: [Text],
  applicants: [Applicant],
  start: Moment,
) -> Bool {
  buildings.size == applicants.size and are_distinct(buildings) and every at, id in buildings {
    is_need(state, id, start, applicants[at].need)
      and state.requests.row(id) is not none
      and state.buildings.row(id) is some(row)
      and applicants[at].position == row.location.position()
      and applicants[at].lane_width == valid.lane_width(state, id)
      and applicants[at].turn.smallest == valid.smallest(state, id)
  }
}

spec fn is_source(
  state: State,
  day: Date,
  point: Text,
  fleet: [(Text, Tanker)],
  start: Moment,
  source: Source,
) -> Bool {
  left = water_left(state, day, point)
  source.water == (if left < max(500, state.smallest_delivery) { 0 } else { left })
    and source.closes == calendar.closes(day)
    and state.filling_points.row(point) is some(row)
    and source.position == row.location.position()
    and source.vehicles.size == fleet.size
    and every at, vehicle in source.vehicles {
      vehicle.capacity == fleet[at].1.capacity_liters
        and vehicle.width == fleet[at].1.width_cm
        and start <= vehicle.free_at
    }
}

spec fn is_fleet(state: State, point: Text, fleet: [(Text, Tanker)]) -> Bool {
  every at, (id, tanker) in fleet {
    state.tankers.row(id) == tanker
      and tanker.filling_point == point
      and every earlier in 0..at { fleet[earlier].0 != id }
  }
}

// It describes this State, in which nothing is booked.
spec fn Booking.is_of(self, state: State) -> Bool {
  fits_but(state, :nothing) and is_unbooked(state) and @describes(state)
}

// The trip is this load of a source's.
spec fn Booking.is_trip(self, trip: Trip, source: Int, load: Load) -> Bool {
  0 <= source < min(@points.size, @fleets.size)
    and load.vehicle < @fleets[source].size
    and trip.day == @day
    and trip.filling_point == @points[source]
    and trip.tanker == @fleets[source][load.vehicle].0
    and trip.starts == load.starts
    and trip.returns == load.returns
    and trip.departure is none
    and trip.stops.size == load.drops.size
    and every at, drop in load.drops {
      drop.order < @buildings.size
        and trip.stops[at]
          == Stop { building: @buildings[drop.order], liters: drop.liters, arrives: drop.arrives }
    }
}

// These trips have been stored under these ids, and nothing else has changed.
spec fn has_added(state: State, was: State, ids: [Text], trips: [Trip]) -> Bool {
  identical(state, State { ..was, trips: state.trips })
    and ids.size == trips.size
    and (every at, id in ids {
      state.trips.row(id) == trips[at] and was.trips.row(id) is none
    })
    and (every id: Text { ids.has(id) or state.trips.row(id) == was.trips.row(id) })
    and (every tally: Tally {
      tallied(state, tally) == tallied(was, tally) + trips.sum(trip => tally.on_trip(trip))
    })
    and every day: Date {
      every point: Text { drawn(state, day, point) == drawn(was, day, point) }
    }
}

// What the trips bring to each building and take from each point is what the loads do.
spec fn Booking.has_stored(
  self,
  state: State,
  was: State,
  loads: [List<Load>],
  count: Int,
) -> Bool {
  identical(state, State { ..was, trips: state.trips })
    and 0 <= count <= loads.size == @points.size
    and has_sound_trips(state)
    and has_no_overlap(state)
    and valid.books_no_small_stop(state)
    and (every id: Text {
      if state.trips.row(id) is some(trip) {
        is_wanted(state, trip)
          and (trip.departure is not none
            or (fits_tanker(state, trip, :nothing)
              and state.tankers.row(trip.tanker) is some(tanker)
              and @points[..count].has(tanker.filling_point)))
      }
    })
    and (every day: Date {
      every point: Text { drawn(state, day, point) == drawn(was, day, point) }
    })
    and every tally: Tally {
      tallied(state, tally)
        == tallied(was, tally)
          + range_list(0, count).sum(source => @on_loads(tally, source, loads[source]))
    }
}

spec fn Booking.at_drop(self, tally: Tally, source: Int, drop: Drop) -> Int {
  if 0 <= source < @points.size
      and drop.order < @buildings.size
      and tally.counts(@day, @points[source], false, Stop {
        building: @buildings[drop.order],
        liters: drop.liters,
        arrives: drop.arrives,
      }) {
    drop.liters
  } else {
    0
  }
}

spec fn Booking.on_load(self, tally: Tally, source: Int, load: Load) -> Int {
  load.drops.sum(drop => @at_drop(tally, source, drop))
}

spec fn Booking.on_loads(self, tally: Tally, source: Int, loads: [Load]) -> Int {
  loads.sum(load => @on_load(tally, source, load))
}

// The trips fit, and each building is booked just what the loads bring it from each point.
spec fn Booking.is_stored(self, state: State, was: State, loads: [List<Load>]) -> Bool {
  identical(state, State { ..was, trips: state.trips })
    and fits_but(state, :nothing)
    and valid.books_no_small_stop(state)
    and (every at, id in @buildings {
      tallied(state, :on_day(@day, id))
        == tallied(was, :on_day(@day, id)) + carried_in_all(loads, at)
    })
    and every day: Date {
      every id: Text {
        (day == @day and @buildings.has(id))
          or tallied(state, :on_day(day, id)) == tallied(was, :on_day(day, id))
      }
    }
}

proof fn trip_is_sound(booking: Booking, was: State, source: Int, load: Load, trip: Trip) {
  require booking.is_of(was) and booking.is_trip(trip, source, load) and load.starts <= load.returns
  require load.fits(booking.sources[source].vehicles, sites_of(booking.applicants))
  claim is_sound(trip) and is_wanted(was, trip) and fits_tanker(was, trip, :nothing)
  claim valid.has_no_small_stop(was, trip)

  prove load_of(trip) == load.total()
}

proof fn trip_is_tallied(booking: Booking, source: Int, load: Load, trip: Trip) {
  require booking.is_trip(trip, source, load)
  claim every tally: Tally { tally.on_trip(trip) == booking.on_load(tally, source, load) }
}

proof fn stores_one_source(
  booking: Booking,
  was: State,
  before: State,
  state: State,
  loads: [List<Load>],
  source: Int,
  ids: [Text],
  trips: [Trip],
) {
  require booking.is_of(was)
    and booking.has_stored(before, was, loads, source)
    and source < loads.size
  require booking.sources[source].can_carry(loads[source], sites_of(booking.applicants))
  require has_added(state, before, ids, trips) and trips.size == loads[source].size
  require every at, trip in trips { booking.is_trip(trip, source, loads[source][at]) }
  claim booking.has_stored(state, was, loads, source + 1)

  prove every at, trip in trips {
    is_sound(trip)
      and is_wanted(was, trip)
      and fits_tanker(was, trip, :nothing)
      and valid.has_no_small_stop(was, trip)
  } by {
    trip_is_sound(booking, was, source, loads[source][at], trip)
  }

  prove every trip in trips {
    was.tankers.row(trip.tanker) is some(tanker) and tanker.filling_point == booking.points[source]
  }

  prove not booking.points[..source].has(booking.points[source])
  prove every later, trip in trips {
    every earlier in 0..later {
      if trips[earlier].tanker == trip.tanker { trips[earlier].returns <= trip.starts }
    }
  }

  prove has_no_overlap(state)
  prove valid.books_no_small_stop(state)
  prove every tally: Tally {
    trips.sum(trip => tally.on_trip(trip)) == booking.on_loads(tally, source, loads[source])
  } by {
    prove every at, trip in trips {
      tally.on_trip(trip) == booking.on_load(tally, source, loads[source][at])
    } by {
      trip_is_tallied(booking, source, loads[source][at], trip)
    }
  }
}

spec fn Booking.on_all(self, tally: Tally, loads: [List<Load>]) -> Int {
  range_list(0, loads.size).sum(source => @on_loads(tally, source, loads[source]))
}

// A tally that counts none of the plan's drops.
proof fn counts_none(booking: Booking, tally: Tally, loads: [List<Load>]) {
  claim if (every source, own in loads {
    every load in own {
      every drop in load.drops { booking.at_drop(tally, source, drop) == 0 }
    }
  }) {
    booking.on_all(tally, loads) == 0
  } by {
    prove every source, own in loads {
      every load in own { booking.on_load(tally, source, load) == 0 }
    }
  }
}

proof fn counts_one_building(booking: Booking, tally: Tally, loads: [List<Load>], at: Int) {
  require are_distinct(booking.buildings)
    and 0 <= at < booking.buildings.size
    and loads.size == booking.points.size
  require tally.is_for(booking.buildings[at])
  claim booking.on_all(tally, loads) <= carried_in_all(loads, at)
  claim if tally == :on_day(booking.day, booking.buildings[at]) {
    booking.on_all(tally, loads) == carried_in_all(loads, at)
  }

  is_all = tally == :on_day(booking.day, booking.buildings[at])
  prove every source, own in loads {
    every load in own {
      booking.on_load(tally, source, load) <= liters_for(load.drops, at)
        and (not is_all or booking.on_load(tally, source, load) == liters_for(load.drops, at))
    }
  }
}

proof fn counts_one_point(booking: Booking, loads: [List<Load>], at: Int) {
  require are_distinct(booking.points) and 0 <= at < loads.size == booking.points.size
  require every load in loads[at] {
    every drop in load.drops { drop.order < booking.buildings.size }
  }

  claim booking.on_all(:unsent_from(booking.day, booking.points[at]), loads) == total_on(loads[at])

  tally = Tally.unsent_from(booking.day, booking.points[at])
  prove every source, own in loads {
    every load in own {
      booking.on_load(tally, source, load) == if source == at { load.total() } else { 0 }
    }
  }

  prove every source, own in loads {
    booking.on_loads(tally, source, own) == if source == at { total_on(loads[at]) } else { 0 }
  }
}

proof fn nothing_is_booked(state: State, tally: Tally) {
  require is_unbooked(state)
  claim if tally is :unsent_from(_, _) | :unsent_to(_, _, _) { tallied(state, tally) == 0 }
  claim if tally is :due_by(id, _) { tallied(state, tally) <= tallied(state, :coming(id)) }

  prove every (_, trip) in state.trips.entries() {
    if tally is :due_by(id, _) { tally.on_trip(trip) <= Tally.coming(id).on_trip(trip) }
  }
}

proof fn plan_fits_room(booking: Booking, was: State, loads: [List<Load>], id: Text, time: Moment) {
  require booking.is_of(was) and is_safe(loads, booking.sources, booking.applicants)
  claim tallied(was, :due_by(id, time)) + booking.on_all(:due_by(id, time), loads)
    <= valid.room(was, id, time)

  tally = Tally.due_by(id, time)
  if booking.buildings.find(id) is some(at)
      and booking.start <= time
      and was.buildings.row(id) is some(row) {
    counts_one_building(booking, tally, loads, at)
    nothing_is_booked(was, tally)
    room_only_grows(row.tank, booking.start, time)
  } else {
    prove every source, own in loads {
      every load in own {
        every drop in load.drops { booking.start <= drop.arrives }
      }
    }

    counts_none(booking, tally, loads)
  }
}

proof fn plan_fits_water(
  booking: Booking,
  was: State,
  loads: [List<Load>],
  day: Date,
  point: Text,
) {
  require booking.is_of(was) and is_safe(loads, booking.sources, booking.applicants)
  claim tallied(was, :unsent_from(day, point)) + booking.on_all(:unsent_from(day, point), loads)
    <= water_left(was, day, point)

  nothing_is_booked(was, :unsent_from(day, point))
  if booking.points.find(point) is some(at) and day == booking.day {
    counts_one_point(booking, loads, at)
  } else {
    counts_none(booking, :unsent_from(day, point), loads)
  }
}

proof fn stores_the_plan(booking: Booking, was: State, state: State, loads: [List<Load>]) {
  require booking.is_of(was)
    and is_safe(loads, booking.sources, booking.applicants)
    and booking.has_stored(state, was, loads, loads.size)
  claim booking.is_stored(state, was, loads)

  prove every id: Text {
    every time: Moment {
      tallied(state, :due_by(id, time)) <= valid.room(state, id, time)
    }
  } by {
    plan_fits_room(booking, was, loads, id, time)
  }

  prove every day: Date {
    every point: Text {
      tallied(state, :unsent_from(day, point)) <= water_left(state, day, point)
    }
  } by {
    plan_fits_water(booking, was, loads, day, point)
  }

  prove every at, id in booking.buildings {
    booking.on_all(:on_day(booking.day, id), loads) == carried_in_all(loads, at)
  } by {
    counts_one_building(booking, :on_day(booking.day, id), loads, at)
  }

  prove every day: Date {
    every id: Text {
      (day == booking.day and booking.buildings.has(id))
        or booking.on_all(:on_day(day, id), loads) == 0
    }
  } by {
    counts_none(booking, :on_day(day, id), loads)
  }
}

// All that's unexplained is the applicants' room.
spec fn Booking.owes_the_room(self, state: State) -> Bool {
  @applicants.size == @buildings.size
    and (every at, id in @buildings { unexplained(state, @day, id) == @applicants[at].need.room })
    and every day: Date {
      every id: Text {
        (day == @day and @buildings.has(id)) or unexplained(state, day, id) == 0
      }
    }
}

proof fn all_is_explained(
  booking: Booking,
  planned: Plan,
  unbooked: State,
  stored: State,
  state: State,
) {
  require booking.owes_the_room(unbooked) and booking.is_stored(stored, unbooked, planned.loads)
  require identical(state, State { ..stored, allotments: state.allotments })
    and booking.has_explained(state, stored, planned, planned.outcomes.size)
  require every at, outcome in planned.outcomes {
    carried_in_all(planned.loads, at) + outcome.cut == booking.applicants[at].need.room
  }

  claim is_valid(state)

  prove every id in booking.buildings { unexplained(state, booking.day, id) == 0 }
}

// The first `count` applicants' cuts are recorded, and no others.
spec fn Booking.has_explained(self, state: State, was: State, planned: Plan, count: Int) -> Bool {
  planned.outcomes.size == @buildings.size
    and (every at, id in @buildings {
      left_by_cuts(state, @day, id)
        == left_by_cuts(was, @day, id) - if at < count { planned.outcomes[at].cut } else { 0 }
    })
    and every day: Date {
      every id: Text {
        (day == @day and @buildings.has(id))
          or left_by_cuts(state, day, id) == left_by_cuts(was, day, id)
      }
    }
}

proof fn stores_its_returns(
  booking: Booking,
  before: State,
  state: State,
  loads: [List<Load>],
  source: Int,
  ids: [Text],
  trips: [Trip],
) {
  require booking.has_returns(before, loads, source) and source < loads.size
  require has_added(state, before, ids, trips) and trips.size == loads[source].size
  require every at, trip in trips { booking.is_trip(trip, source, loads[source][at]) }
  claim booking.has_returns(state, loads, source + 1)
}

proof fn stores_the_loads(booking: Booking, was: State, state: State, loads: [List<Load>]) {
  require booking.is_of(was) and is_safe(loads, booking.sources, booking.applicants)
  require booking.has_stored(state, was, loads, loads.size)
    and booking.has_returns(state, loads, loads.size)
  claim booking.has_trips(state, loads)

  prove every source, point in booking.points {
    tallied(state, :unsent_from(booking.day, point)) == total_on(loads[source])
  } by {
    nothing_is_booked(was, :unsent_from(booking.day, point))
    counts_one_point(booking, loads, source)
  }

  prove every source, point in booking.points {
    every at, id in booking.buildings {
      tallied(state, :unsent_to(id, booking.day, point)) == carried_for(loads[source], at)
    }
  } by {
    nothing_is_booked(was, :unsent_to(id, booking.day, point))
    counts_one_pair(booking, loads, source, at)
  }
}

proof fn is_ready(booking: Booking, was: State, marked: State, cleared: State, state: State) {
  require booking.describes(was)
    and identical(marked, State { ..was, last_booking: marked.last_booking })
  require is_unbooking(cleared, marked, booking.day) and is_unbooked(cleared)
  require identical(state, State { ..cleared, allotments: state.allotments })
  claim booking.is_of(state)

  prove has_same_sent(state, marked)
}

proof fn no_trickle_is_booked(booking: Booking, loads: [List<Load>], was: State, state: State) {
  require booking.describes(was)
    and booking.has_trips(state, loads)
    and is_safe(loads, booking.sources, booking.applicants)
  require every id: Text { was.filling_points.row(id) is none or booking.points.has(id) }
  claim books_no_trickle(state, was, booking.day)
}

// The same water has been drawn, and is on its way.
spec fn has_same_sent(state: State, was: State) -> Bool {
  every id: Text {
    tallied(state, :coming(id)) == tallied(was, :coming(id))
      and every day: Date { drawn(state, day, id) == drawn(was, day, id) }
  }
}

// The unsent trips bring each building what the loads do, and keep each tanker out as long.
spec fn Booking.has_trips(self, state: State, loads: [List<Load>]) -> Bool {
  @has_returns(state, loads, loads.size) and every source, point in @points {
    tallied(state, :unsent_from(@day, point)) == total_on(loads[source])
      and every at, id in @buildings {
        tallied(state, :unsent_to(id, @day, point)) == carried_for(loads[source], at)
      }
  }
}

spec fn Booking.has_returns(self, state: State, loads: [List<Load>], count: Int) -> Bool {
  0 <= count <= loads.size
    and loads.size == @points.size == @fleets.size
    and every source in 0..count {
      every load in loads[source] {
        load.vehicle < @fleets[source].size
          and is_out_until(state, @fleets[source][load.vehicle].0, load.returns)
      }
    }
}

spec fn is_out_until(state: State, tanker: Text, time: Moment) -> Bool {
  any id: Text {
    state.trips.row(id) is some(trip)
      and trip.departure is none
      and trip.tanker == tanker
      and trip.returns == time
  }
}

proof fn counts_one_pair(booking: Booking, loads: [List<Load>], source: Int, at: Int) {
  require booking.is_whole()
    and 0 <= source < loads.size == booking.points.size
    and 0 <= at < booking.buildings.size
  claim booking.on_all(
    :unsent_to(booking.buildings[at], booking.day, booking.points[source]),
    loads,
  ) == carried_for(loads[source], at)

  tally = Tally.unsent_to(booking.buildings[at], booking.day, booking.points[source])
  prove every one, own in loads {
    every load in own {
      booking.on_load(tally, one, load)
        == if one == source { liters_for(load.drops, at) } else { 0 }
    }
  }

  prove every one, own in loads {
    booking.on_loads(tally, one, own)
      == if one == source { carried_for(loads[source], at) } else { 0 }
  }
}

proof fn is_stored_as_planned(
  booking: Booking,
  reaches: [List<Size>],
  planned: Plan,
  state: State,
) {
  require booking.is_whole()
    and booking.has_trips(state, planned.loads)
    and state.last_booking.has_settled == planned.has_settled
  require plan.wastes_nothing(planned.loads, booking.sources, booking.applicants, reaches)
  require not planned.has_settled
    or plan.is_fair(planned.loads, booking.sources, booking.applicants, reaches)
  claim is_well_shared(booking, reaches, state)

  loads = planned.loads

  prove every at in 0..booking.buildings.size {
    fairness.booked_in_all(booking, state, at) == carried_in_all(loads, at)
  }

  prove every source, own in loads {
    every applicant in booking.applicants {
      if fairness.has_time(booking, state, source, applicant) {
        booking.sources[source].could_serve(applicant, own)
      }
    }
  }
}

// This many of the deferred have nothing unexplained, and this many applicants just their room.
spec fn Booking.has_opened(self, state: State, was: State, cut: Int, count: Int) -> Bool {
  0 <= cut <= @deferred.size
    and 0 <= count <= @buildings.size == @applicants.size
    and (every at in 0..count {
      unexplained(state, @day, @buildings[at]) == @applicants[at].need.room
    })
    and every day: Date {
      every id: Text {
        (day == @day and @buildings[..count].has(id))
          or unexplained(state, day, id)
            == if day == @day and (any at in 0..cut { @deferred[at].0 == id }) {
              0
            } else {
              unexplained(was, day, id)
            }
      }
    }
}
