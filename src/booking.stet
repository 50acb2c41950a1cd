// Turns the queue into a day's trips.
import time { Date }
import server/saved_state { Tx }
import ./calendar
import ./cuts { Allotment, Cut, Reason, Shortage }
import ./loads { Load, Vehicle }
import ./plan { Applicant, Source, plan_day }
import ./queue
import ./rationing { Need }
import ./state { State }
import ./tank { Days }
import ./trip { Stop, Trip, total_liters }
import ./valid { left_by_cuts }

// Books the current day afresh, in place of every trip that hasn't been sent.
pub fn book(edit state: State, edit tx: Tx) {
  day = calendar.current_day(tx.now)
  start = calendar.next_start(tx.now)
  waiting = queue.in_order(state, start).filter(id => not is_covered(state, id))
  unbook(edit state, day, tx.now)

  var buildings = List<Text>(), applicants = List<Applicant>()
  for id in waiting {
    building = state.building(id)
    need = state.need(id, start)
    sent = total_liters(state.visits_on(day, id))
    state.allotments.put((day, id), Allotment { wanted: sent + need.room })
    if need.room * 10 < building.tank.size {
      record_cut(edit state, day, id, Cut { at: tx.now, liters: need.room, reason: :nearly_full })
      continue
    }

    buildings.push(id)
    applicants.push(Applicant {
      need,
      position: building.location.position(),
      lane_width: state.lane_width(building.lane),
    })
  }

  points = state.filling_points.all().keys()
  sources = points.map(point => source_at(state, day, point, start))
  no_source: Reason = if sources.all(source => source.vehicles.is_empty()) {
    :no_tanker
  } else {
    :lane_too_narrow
  }

  planned = plan_day(sources, applicants)
  for at, point in points {
    add_trips(edit state, edit tx, day, point, planned.loads[at], buildings)
  }

  shortages = List.filled_by(points.size, at => {
    served = planned.loads[at].flat_map(load => load.drops.map(drop => drop.order))
    days = served.map(each => applicants[each].need.days_with(planned.outcomes[each].carried))
    shortage_at(state, day, points[at], days)
  })

  for at, outcome in planned.outcomes {
    lack = outcome.lack else continue
    reason: Reason = match lack {
      :source => no_source
      :tankers => :no_tanker
      :tankers_at(source) => :no_tanker_at(state.filling_point(points[source]).name)
      :water(source) => {
        elsewhere = state.unsent_elsewhere(buildings[at], points[source])
        shortages[source].reason(applicants[at].need, outcome.carried, elsewhere)
      }
    }

    record_cut(edit state, day, buildings[at], Cut { at: tx.now, liters: outcome.cut, reason })
  }
}

// Whether all that the building asked for is already on its way.
fn is_covered(state: State, building: Str) -> Bool {
  visits = state.awaited_visits(building)
  last = visits.last() else return false
  visits.all(visit => visit.is_sent) and not state.allotment(last.day, building).falls_short()
}

// The allotments of `day` are about to be replaced, so only an earlier day's need a cut.
fn unbook(edit state: State, day: Date, now: Moment) {
  for (id, trip) in state.trips.all_by(it => it.unsent).to_list() {
    state.trips.remove(id)
    if trip.day == day { continue }
    for stop in trip.stops {
      record_cut(edit state, trip.day, stop.building, Cut {
        at: now,
        liters: stop.liters,
        reason: :not_sent,
      })
    }
  }
}

fn source_at(state: State, day: Date, point: Str, start: Moment) -> Source {
  vehicles = state.tankers_in_service(point).map(((id, tanker)) => {
    latest = state.trips.all_by(it => it.due_back).under(id).reversed().limit(1).values()
    free_at = if latest is [trip] { max(start, trip.due_back()) } else { start }
    Vehicle { capacity: tanker.capacity_liters, width: tanker.width_cm, free_at }
  })

  position = state.filling_point(point).location.position()
  Source { position, water: state.water_left(day, point), vehicles, closes: calendar.closes(day) }
}

// `buildings` has the id of each applicant.
fn add_trips(
  edit state: State,
  edit tx: Tx,
  day: Date,
  point: Str,
  loads: [Load],
  buildings: [Text],
) {
  tankers = state.tankers_in_service(point)
  for load in loads {
    stops = load.drops.map(drop => Stop {
      building: buildings[drop.order],
      liters: drop.liters,
      arrives: drop.arrives,
    })

    trip = Trip {
      day,
      filling_point: point,
      tanker: tankers[load.vehicle].0,
      starts: load.starts,
      returns: load.returns,
      stops,
    }

    state.trips.insert(tx.new_id(), trip)
  }
}

// What everyone who is rationed at a filling point is told of it.
pub type PointShortage { filling_point: Text, water: Int, limit: Days }

// `served` has the days of supply that each building which gets its water ends with.
pub fn shortage_at(state: State, day: Date, point: Str, served: [Days]) -> PointShortage {
  PointShortage {
    filling_point: state.filling_point(point).name,
    water: state.water_left(day, point),
    limit: served.max() else 0,
  }
}

// `share` is all that the building is booked, of which `elsewhere` is from other points.
pub fn PointShortage.reason(self, need: Need, share: Int, elsewhere: Int) -> Reason {
  PointShortage { filling_point, water, limit } = self
  (before, after) = (need.days_with(0), need.days_with(share))
  :rationed(Shortage { filling_point, water, limit, before, after, elsewhere })
}

pub fn record_cut(edit state: State, day: Date, building: Str, cut: Cut) {
  claim identical(state, State { ..old state, allotments: state.allotments })
  claim every date: Date {
    every id: Text {
      left_by_cuts(state, date, id)
        == left_by_cuts(old state, date, id)
          - if date == day and id == building { cut.liters } else { 0 }
    }
  }

  if cut.liters == 0 { return }
  if not state.allotments.update((day, building), allotment => allotment.add(cut)) {
    panic("only a building with an allotment is cut")
  }
}
