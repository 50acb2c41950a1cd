// What's always true of the stored bookings. Nothing here runs. `State.rules` has every route prove
// that it keeps `is_valid` true, and src/safety.stet proves that a valid State passes its checks.
part proofs/valid

import time { Date }
import ./address { LaneKey }
import ./rationing { Need }
import ./state { State, Width }
import ./trip { Stop, Trip, Visit }

pub proof fn new_state_is_valid() { claim is_valid(State {}) }

pub spec fn is_valid(state: State) -> Bool { is_valid_but(state, :nothing) }

// It's valid, and has no trip that it didn't have before.
pub spec fn is_revised(state: State, was: State) -> Bool {
  is_valid(state)
    and every id: Text { state.trips.row(id) is none or was.trips.row(id) is not none }
}

// What a change has just edited, whose bookings may not fit it yet.
pub spec type Edited =
  | nothing
  | tank(Text)
  | allowance(Date, Text)
  | tanker(Text)
  | lane(LaneKey)
  | departure(Text, Date, Text)  // one that's taken back, by its tanker, day and point

pub spec fn is_valid_but(state: State, edited: Edited) -> Bool {
  fits_but(state, edited) and every day: Date {
    every id: Text { unexplained(state, day, id) == 0 }
  }
}

pub spec fn fits_but(state: State, edited: Edited) -> Bool {
  has_sound_trips(state)
    and has_no_overlap(state)
    and (every id: Text {
      if state.trips.row(id) is some(trip) {
        is_wanted(state, trip)
          and (trip.departure is not none
            or edited == :tanker(trip.tanker)
            or (edited is :departure(tanker, _, _) and tanker == trip.tanker)
            or fits_tanker(state, trip, edited))
      }
    })
    and (every id: Text { edited == :tank(id) or fits_room(state, id) })
    and every day: Date {
      every point: Text {
        edited == :allowance(day, point)
          or (edited is :departure(_, date, source) and date == day and source == point)
          or fits_allowance(state, day, point)
      }
    }
}

pub spec fn has_sound_trips(state: State) -> Bool {
  every id: Text {
    if state.trips.row(id) is some(trip) { is_sound(trip) }
  }
}

// Rule 1, for a trip that has been sent.
pub spec fn is_sound(trip: Trip) -> Bool {
  trip.starts <= trip.returns
    and stops_once(trip.stops)
    and if trip.departure is some(sent) {
      load_of(trip) <= sent.liters
    } else {
      trip.stops.size > 0
        and every stop in trip.stops { stop.liters > 0 and stop.delivered is none }
    }
}

pub spec fn stops_once(stops: [Stop]) -> Bool {
  every later in 0..stops.size {
    every earlier in 0..later { stops[earlier].building != stops[later].building }
  }
}

pub spec fn load_of(trip: Trip) -> Int { trip.stops.sum(stop => stop.liters) }

// Each stop that's still to be made is for a building with an open request.
pub spec fn is_wanted(state: State, trip: Trip) -> Bool {
  every stop in trip.stops {
    if stop.delivered is none {
      state.buildings.row(stop.building) is not none
        and state.requests.row(stop.building) is not none
    }
  }
}

// Rules 1 and 7, for a trip that hasn't been sent.
pub spec fn fits_tanker(state: State, trip: Trip, edited: Edited) -> Bool {
  state.tankers.row(trip.tanker) is some(tanker)
    and load_of(trip) <= tanker.capacity_liters
    and every stop in trip.stops {
      (lane_of(state, stop.building) is some(lane) and edited == :lane(lane))
        or gets_through(state, tanker.width_cm, stop.building)
    }
}

pub spec fn lane_of(state: State, building: Text) -> LaneKey? {
  if state.buildings.row(building) is some(row) { some(row.lane.key()) } else { none }
}

pub spec fn lane_width(state: State, building: Text) -> Width? {
  if lane_of(state, building) is some(lane) and state.narrow_lanes.row(lane) is some(narrow) {
    some(narrow.width_cm)
  } else {
    none
  }
}

pub spec fn gets_through(state: State, width: Int, building: Text) -> Bool {
  lane_width(state, building) is not some(widest) or width <= widest
}

pub spec fn smallest(state: State, building: Text) -> Int {
  if state.buildings.row(building) is some(row) {
    min(state.smallest_delivery, min(135 * row.tank.residents, (row.tank.size + 1) / 2))
  } else {
    0
  }
}

// Rule 11 is about these.
pub spec fn is_too_small(state: State, tanker: Text, building: Text, liters: Int) -> Bool {
  liters < smallest(state, building)
    and state.tankers.row(tanker) is some(row)
    and 2 * liters < row.capacity_liters
}

pub spec fn has_no_small_stop(state: State, trip: Trip) -> Bool {
  every stop in trip.stops {
    not is_too_small(state, trip.tanker, stop.building, stop.liters)
  }
}

pub spec fn books_no_small_stop(state: State) -> Bool {
  every id: Text {
    if state.trips.row(id) is some(trip) and trip.departure is none {
      has_no_small_stop(state, trip)
    }
  }
}

// Rule 7: a tanker's unsent trips don't overlap.
pub spec fn has_no_overlap(state: State) -> Bool {
  every one: Text {
    every other: Text {
      if one != other
          and state.trips.row(one) is some(a)
          and state.trips.row(other) is some(b)
          and a.tanker == b.tanker
          and a.departure is none
          and b.departure is none {
        a.returns <= b.starts or b.returns <= a.starts
      }
    }
  }
}

// Rule 2: at no time is more due to have arrived than the tank has room for.
pub spec fn fits_room(state: State, building: Text) -> Bool {
  every time: Moment {
    tallied(state, :due_by(building, time)) <= room(state, building, time)
  }
}

pub spec fn room(state: State, building: Text, time: Moment) -> Int {
  if state.buildings.row(building) is some(row) { row.tank.room_at(time) } else { 0 }
}

// Rule 5.
pub spec fn fits_allowance(state: State, day: Date, point: Text) -> Bool {
  tallied(state, :unsent_from(day, point)) <= water_left(state, day, point)
}

pub spec fn water_left(state: State, day: Date, point: Text) -> Int {
  max((state.allowances.row((day, point)) else 0) - drawn(state, day, point), 0)
}

pub spec fn drawn(state: State, day: Date, point: Text) -> Int {
  state.trips.entries().sum(entry => drawn_by(entry.1, day, point))
}

pub spec fn drawn_by(trip: Trip, day: Date, point: Text) -> Int {
  if trip.day == day and trip.filling_point == point and trip.departure is some(sent) {
    sent.liters
  } else {
    0
  }
}

// Rule 6: the liters that a building wanted on a day, and that are neither booked nor cut.
pub spec fn unexplained(state: State, day: Date, building: Text) -> Int {
  left_by_cuts(state, day, building) - tallied(state, :on_day(day, building))
}

pub spec fn left_by_cuts(state: State, day: Date, building: Text) -> Int {
  if state.allotments.row((day, building)) is some(row) {
    row.wanted - row.cuts.sum(cut => cut.liters)
  } else {
    0
  }
}

// A choice of stops to add up.
pub spec type Tally =
  | on_day(Date, Text)           // all of a building's on one day
  | due_by(Text, Moment)         // those that it awaits, up to a time
  | coming(Text)                 // those that it awaits, and that have been sent
  | unsent_to(Text, Date, Text)  // those that it's booked from one point on one day
  | elsewhere(Text, Text)        // those that it's booked from every other point
  | unsent_from(Date, Text)      // all that are booked from one point on one day

pub spec fn Tally.counts(self, day: Date, point: Text, is_sent: Bool, stop: Stop) -> Bool {
  match self {
    :on_day(date, id) => day == date and stop.building == id
    :due_by(id, time) => awaits(stop, id) and stop.arrives <= time
    :coming(id) => awaits(stop, id) and is_sent
    :unsent_to(id, date, source) =>
      awaits(stop, id) and not is_sent and day == date and point == source
    :elsewhere(id, source) => awaits(stop, id) and not is_sent and point != source
    :unsent_from(date, source) => not is_sent and day == date and point == source
  }
}

// Whether it only counts stops that this building awaits.
pub spec fn Tally.is_awaited_by(self, building: Text) -> Bool {
  match self {
    :due_by(id, _) | :coming(id) | :unsent_to(id, _, _) | :elsewhere(id, _) => id == building
    :on_day(_, _) | :unsent_from(_, _) => false
  }
}

// Whether it only counts one point's stops on one day.
pub spec fn Tally.is_from(self, day: Date, point: Text) -> Bool {
  match self {
    :unsent_to(_, date, source) | :unsent_from(date, source) => date == day and source == point
    else => false
  }
}

// What a building has at a time, counting the water that's on its way.
pub spec fn held(state: State, building: Text, time: Moment) -> Int {
  if state.buildings.row(building) is some(row) {
    min(row.tank.level_at(time) + tallied(state, :coming(building)), row.tank.size)
  } else {
    0
  }
}

pub spec fn is_need(state: State, building: Text, time: Moment, need: Need) -> Bool {
  state.buildings.row(building) is some(row)
    and need.residents == row.tank.residents
    and need.held == held(state, building, time)
    and need.room == row.tank.size - need.held
}

pub spec fn awaits(stop: Stop, building: Text) -> Bool {
  stop.building == building and stop.delivered is none
}

pub spec fn Tally.at_stop(self, trip: Trip, stop: Stop) -> Int {
  if @counts(trip.day, trip.filling_point, trip.departure is not none, stop) {
    stop.liters
  } else {
    0
  }
}

pub spec fn Tally.on_trip(self, trip: Trip) -> Int { trip.stops.sum(stop => @at_stop(trip, stop)) }

pub spec fn Tally.at_visit(self, visit: Visit) -> Int {
  if @counts(visit.day, visit.filling_point, visit.is_sent, visit.stop) {
    visit.stop.liters
  } else {
    0
  }
}

pub spec fn Tally.in_visits(self, visits: [Visit]) -> Int { visits.sum(visit => @at_visit(visit)) }

pub spec fn tallied(state: State, tally: Tally) -> Int {
  state.trips.entries().sum(entry => tally.on_trip(entry.1))
}

// The visit is as it's stored now.
pub spec fn is_current(state: State, visit: Visit) -> Bool {
  state.trips.row(visit.trip) is some(trip) and is_visit_of(visit, trip)
}

pub spec fn is_visit_of(visit: Visit, trip: Trip) -> Bool {
  visit.day == trip.day
    and visit.filling_point == trip.filling_point
    and visit.tanker == trip.tanker
    and visit.is_sent == (trip.departure is not none)
    and trip.stops.has(visit.stop)
}

// The trip has yet to stop at the building.
pub spec fn is_awaited(state: State, id: Text, building: Text) -> Bool {
  state.trips.row(id) is some(trip) and any stop in trip.stops { awaits(stop, building) }
}

// The building has a stop on an unsent trip.
pub spec fn is_booked(state: State, building: Text) -> Bool {
  any id: Text {
    is_awaited(state, id, building) and state.trips.row(id) is some(trip) and trip.departure is none
  }
}

// These are all of the stops that the building awaits, once each and in the order that they arrive.
pub spec fn are_awaited(state: State, visits: [Visit], building: Text) -> Bool {
  (every at, visit in visits {
    is_current(state, visit) and awaits(visit.stop, building) and every earlier in 0..at {
      visits[earlier].trip != visit.trip and visits[earlier].stop.arrives <= visit.stop.arrives
    }
  })
    and (every id: Text {
      if is_awaited(state, id, building) {
        any visit in visits { visit.trip == id }
      }
    })
    and every tally: Tally {
      if tally.is_awaited_by(building) { tally.in_visits(visits) == tallied(state, tally) }
    }
}

// Some stops have been cut or made, each cut is explained, and nothing else has changed, apart from
// the requests.
pub spec fn is_cut_from(state: State, was: State) -> Bool {
  has_same_facts(state, was)
    and has_sound_trips(state)
    and (every id: Text {
      if state.trips.row(id) is some(trip) {
        was.trips.row(id) is some(whole) and is_part_of(trip, whole)
      }
    })
    and (every tally: Tally { tallied(state, tally) <= tallied(was, tally) })
    and every day: Date {
      every id: Text {
        drawn(state, day, id) == drawn(was, day, id)
          and unexplained(state, day, id) == unexplained(was, day, id)
      }
    }
}

// Some stops have been cut or made, each cut is explained, and nothing else has changed at all.
pub spec fn is_trimmed(state: State, was: State) -> Bool {
  is_cut_from(state, was) and identical(state.requests, was.requests)
}

// What caretakers and dispatchers have entered is the same.
pub spec fn has_same_facts(state: State, was: State) -> Bool {
  identical(state, State {
    ..was,
    requests: state.requests,
    trips: state.trips,
    allotments: state.allotments,
  })
}

pub spec fn is_part_of(trip: Trip, whole: Trip) -> Bool {
  trip == Trip { ..whole, stops: trip.stops }
    and load_of(trip) <= load_of(whole)
    and every stop in trip.stops {
      any earlier in whole.stops {
        earlier.building == stop.building
          and (stop.delivered is not none or earlier.delivered is none)
      }
    }
}

// One trip has been added, replaced or removed. Only the allotments may have changed besides.
pub spec fn has_only_changed(state: State, was: State, id: Text, now: Trip?) -> Bool {
  identical(state, State { ..was, trips: state.trips, allotments: state.allotments })
    and state.trips.row(id) == now
    and (every other: Text {
      other == id or state.trips.row(other) == was.trips.row(other)
    })
    and (every tally: Tally {
      tallied(state, tally) - tally.on_row(now)
        == tallied(was, tally) - tally.on_row(was.trips.row(id))
    })
    and every day: Date {
      every point: Text {
        drawn(state, day, point) - drawn_by_row(now, day, point)
          == drawn(was, day, point) - drawn_by_row(was.trips.row(id), day, point)
      }
    }
}

pub spec fn Tally.on_row(self, row: Trip?) -> Int {
  if row is some(trip) { @on_trip(trip) } else { 0 }
}

pub spec fn drawn_by_row(row: Trip?, day: Date, point: Text) -> Int {
  if row is some(trip) { drawn_by(trip, day, point) } else { 0 }
}

pub spec fn are_distinct(ids: [Text]) -> Bool {
  every later in 0..ids.size {
    every earlier in 0..later { ids[earlier] != ids[later] }
  }
}

// Whether it only counts this building's stops.
pub spec fn Tally.is_for(self, building: Text) -> Bool {
  @is_awaited_by(building) or (self is :on_day(_, id) and id == building)
}
