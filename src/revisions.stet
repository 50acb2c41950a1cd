// Cuts what's already booked when the facts change. Whatever is left keeps its arrival period.
import time { Date }
import ./booking { explain_shares, record_cut }
import ./calendar
import ./cuts { Cut, Reason }
import ./loads { fits_lane }
import ./rationing { Need, ration }
import ./state { State, Visit }
import ./tank { Liters }

// Shares what's left of an allowance among the buildings that are booked on it.
pub fn fit_to_allowance(edit state: State, day: Date, point: Str, now: Moment) {
  var booked = Map<Text, Int>()
  for trip in state.trips.all_with_key(it => it.point_day, (day, point)).values() {
    for stop in trip.stops { booked.get_or_insert(stop.building, 0) += stop.liters }
  }

  start = calendar.next_start(now)
  needs = booked.map((id, liters) => Need { ..state.need(id, start), room: liters })
  shares = ration(needs, state.allowance(day, point))
  reasons = explain_shares(state, day, point, needs, shares)
  for at, building in booked.keys() {
    var left = shares[at]
    for visit in state.awaited_visits(building) {
      kept = min(visit.stop.liters, left)
      cut_to(edit state, visit, kept, reasons[at], now)
      left -= kept
    }
  }
}

// A stop that's cut to nothing is dropped, and so is a trip with no stops.
fn cut_to(edit state: State, visit: Visit, kept: Liters, reason: Reason, now: Moment) {
  require kept <= visit.stop.liters

  if kept == visit.stop.liters { return }
  building = visit.stop.building
  var trip = state.trip(visit.trip)
  for edit stop in trip.stops {
    if stop.building == building { stop.liters = kept }
  }

  trip.stops.retain(stop => stop.liters > 0)

  record_cut(edit state, trip.day, building, Cut {
    at: now,
    liters: visit.stop.liters - kept,
    reason,
  })

  if trip.stops.is_empty() {
    state.trips.remove(visit.trip)
  } else {
    state.trips.put(visit.trip, trip)
  }
}
