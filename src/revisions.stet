// Cuts what's already booked when the facts change. Whatever is left keeps its arrival period.
import error
import time { Date }
import ./address { Lane }
import ./booking { record_cut, shortage_at }
import ./calendar
import ./cuts { Cut, Reason }
import ./loads { fits_lane }
import ./rationing { Need, ration }
import ./state { Building, State }
import ./tank { Liters }
import ./trip { Visit }

// Shares what's left of an allowance among the buildings that are booked on it. What they're booked
// from other points counts toward their supply, and isn't cut.
pub fn fit_to_allowance(edit state: State, day: Date, point: Str, now: Moment) {
  var booked = Map<Text, Int>()
  for (_, trip) in state.trips_from(day, point) {
    if trip.is_sent() { continue }
    for stop in trip.stops { booked.get_or_insert(stop.building, 0) += stop.liters }
  }

  start = calendar.next_start(now)
  needs = booked.map((id, liters) => {
    need = state.need(id, start)
    Need { ..need, held: need.held + state.unsent_elsewhere(id, point), room: liters }
  })

  shares = ration(needs, state.water_left(day, point))
  served = List.filled_by(needs.size, at => at).filter(at => shares[at] > 0)
  shortage = shortage_at(state, day, point, served.map(at => needs[at].days_with(shares[at])))
  for at, building in booked.keys() {
    elsewhere = state.unsent_elsewhere(building, point)
    reason = shortage.reason(state.need(building, start), shares[at] + elsewhere, elsewhere)
    var left = shares[at]
    for visit in state.awaited_visits(building) {
      if visit.is_sent or visit.filling_point != point { continue }
      kept = min(visit.stop.liters, left)
      cut_to(edit state, visit, kept, reason, now)
      left -= kept
    }
  }
}

// After a new report, each stop keeps what will still fit on top of the earlier ones. Once one is
// cut, the tank will be full, so the later ones aren't worth making.
pub fn fit_to_room(edit state: State, building: Str, now: Moment) {
  tank = state.building(building).tank
  var coming = 0, is_full = false
  for visit in state.awaited_visits(building) {
    room = if is_full { 0 } else { tank.room_at(visit.stop.arrives) - coming }
    if visit.stop.liters > room {
      cut_to(edit state, visit, room, :less_room, now)
      is_full = true
    }

    coming += visit.stop.liters
  }

  // With no room for anything that was booked, the building no longer needs water.
  if is_full and state.awaited_visits(building).is_empty() { state.requests.remove(building) }
}

// Cancels the trips that a tanker can no longer make, and its stops in lanes that it no longer
// fits.
pub fn fit_to_tanker(edit state: State, id: Str, now: Moment) {
  tanker = state.tanker(id)
  for (trip_id, trip) in state.trips.all_with_key(it => it.unsent, id).to_list() {
    can_go = tanker.in_service
      and tanker.filling_point == trip.filling_point
      and trip.liters() <= tanker.capacity_liters
    for stop in trip.stops {
      visit = trip.visit(trip_id, stop)
      if can_go {
        fit_to_width(edit state, visit, now)
      } else {
        cut_to(edit state, visit, 0, :tanker_changed, now)
      }
    }
  }
}

pub fn fit_to_lane(edit state: State, lane: Lane, now: Moment) {
  for building in state.buildings.all_by(it => it.address).under(lane.key()).keys() {
    for visit in state.awaited_visits(building) {
      if not visit.is_sent { fit_to_width(edit state, visit, now) }
    }
  }
}

fn fit_to_width(edit state: State, visit: Visit, now: Moment) {
  lane_width = state.lane_width(state.building(visit.stop.building).lane)
  if not fits_lane(state.tanker(visit.tanker).width_cm, lane_width) {
    cut_to(edit state, visit, 0, :lane_too_narrow, now)
  }
}

// This is refused once a tanker has been sent. Otherwise its water could arrive unrecorded, and the
// building could ask again as if it were still dry.
pub fn withdraw(edit state: State, building: Str, now: Moment) {
  if state.awaited_visits(building).any(visit => visit.is_sent) {
    fail error.conflict("water is already on its way to the building", code: "on_its_way")
  }

  abandon(edit state, building, now)
}

// Closes the building's request, if it has one, and gives up all of its stops.
pub fn abandon(edit state: State, building: Str, now: Moment) {
  for visit in state.awaited_visits(building) {
    cut_to(edit state, visit, 0, :withdrawn, now)
    if visit.is_sent { mark_delivered(edit state, visit, 0) }
  }

  state.requests.remove(building)
}

// Records that `liters` went into the tank at `time`. The request is closed by the building's last
// stop, unless a cut has left it short.
pub fn record_delivery(edit state: State, visit: Visit, liters: Liters, time: Moment, now: Moment) {
  cut_to(edit state, visit, min(liters, visit.stop.liters), :not_delivered, now)
  mark_delivered(edit state, visit, liters)

  // A level that was reported after the delivery already includes it.
  id = visit.stop.building
  building = state.building(id)
  if building.reported_at <= time {
    state.buildings.put(id, Building {
      ..building,
      tank: building.tank.after_delivery(liters, time),
    })
  }

  fit_to_room(edit state, id, now)
  if state.awaited_visits(id).is_empty() and not state.allotment(visit.day, id).falls_short() {
    state.requests.remove(id)
  }
}

fn mark_delivered(edit state: State, visit: Visit, liters: Liters) {
  var trip = state.trip(visit.trip)
  trip.stop_at(visit.stop.building).delivered = liters
  state.trips.put(visit.trip, trip)
}

// A stop that's cut to nothing is dropped, and so is a trip with no stops. But once a trip is sent
// its stops stay, since the driver may already have made them.
fn cut_to(edit state: State, visit: Visit, kept: Liters, reason: Reason, now: Moment) {
  require kept <= visit.stop.liters

  if kept == visit.stop.liters { return }
  building = visit.stop.building
  var trip = state.trip(visit.trip)
  trip.stop_at(building).liters = kept

  if not trip.is_sent() { trip.stops.retain(stop => stop.liters > 0) }

  record_cut(edit state, trip.day, building, Cut {
    at: now,
    liters: visit.stop.liters - kept,
    reason,
  })

  if trip.stops.is_empty() {
    state.trips.remove(visit.trip)
  } else {
    state.trips.put(visit.trip, trip)
  }
}
