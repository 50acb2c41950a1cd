// Turns the queue into a day's trips.
import time { Date }
import server/saved_state { Tx }
import ./calendar
import ./catchment
import ./cuts { Allotment, Cut, Reason, Shortage }
import ./loads { Vehicle }
import ./plan { Applicant, Source, plan_day }
import ./queue
import ./rationing { Need }
import ./state { State }
import ./tank { Liters, days_of_supply }
import ./trip { Stop, Trip, total_liters }

// Books the current day afresh, in place of every trip that hasn't been sent.
pub fn book(edit state: State, edit tx: Tx) {
  day = calendar.current_day(tx.now)
  start = calendar.next_start(tx.now)
  waiting = queue.in_order(state, start).filter(id => not is_covered(state, id))
  unbook(edit state, day, tx.now)

  var buildings = List<Text>(), applicants = List<Applicant>()
  for id in waiting {
    building = state.building(id)
    need = state.need(id, start)
    sent = total_liters(state.visits_on(day, id))
    state.allotments.put((day, id), Allotment { wanted: sent + need.room })
    if need.room * 10 < building.tank.size {
      record_cut(edit state, day, id, Cut { at: tx.now, liters: need.room, reason: :nearly_full })
      continue
    }

    buildings.push(id)
    applicants.push(Applicant {
      need,
      position: building.location.position(),
      lane_width: state.lane_width(building.lane),
    })
  }

  points = state.filling_points.all().keys()
  sources = points.map(point => source_at(state, day, point, start))
  no_source: Reason = if sources.all(source => source.vehicles.is_empty()) {
    :no_tanker
  } else {
    :lane_too_narrow
  }

  var groups = List.filled_by(points.size, at => Group { point: points[at], source: sources[at] })
  for at, choice in catchment.assign(sources, applicants) {
    if choice is some(chosen) {
      groups[chosen].buildings.push(buildings[at])
      groups[chosen].applicants.push(applicants[at])
    } else {
      cut = Cut { at: tx.now, liters: applicants[at].need.room, reason: no_source }
      record_cut(edit state, day, buildings[at], cut)
    }
  }

  for group in groups { book_group(edit state, edit tx, day, group) }
}

// Whether all that the building asked for is already on its way.
fn is_covered(state: State, building: Str) -> Bool {
  visits = state.awaited_visits(building)
  last = visits.last() else return false
  visits.all(visit => visit.is_sent) and not state.allotment(last.day, building).falls_short()
}

// The allotments of `day` are about to be replaced, so only an earlier day's need a cut.
fn unbook(edit state: State, day: Date, now: Moment) {
  for (id, trip) in state.trips.all_by(it => it.unsent).to_list() {
    state.trips.remove(id)
    if trip.day == day { continue }
    for stop in trip.stops {
      record_cut(edit state, trip.day, stop.building, Cut {
        at: now,
        liters: stop.liters,
        reason: :not_sent,
      })
    }
  }
}

fn source_at(state: State, day: Date, point: Str, start: Moment) -> Source {
  vehicles = state.tankers_in_service(point).map(((id, tanker)) => {
    latest = state.trips.all_by(it => it.due_back).under(id).reversed().limit(1).values()
    free_at = if latest is [trip] { max(start, trip.due_back()) } else { start }
    Vehicle { capacity: tanker.capacity_liters, width: tanker.width_cm, free_at }
  })

  position = state.filling_point(point).location.position()
  Source { position, water: state.water_left(day, point), vehicles, closes: calendar.closes(day) }
}

// A filling point and those whom it serves. `buildings` has the id of each applicant.
data Group {
  point: Text,
  source: Source,
  buildings: List<Text> = [],
  applicants: List<Applicant> = [],
}

fn book_group(edit state: State, edit tx: Tx, day: Date, group: Group) {
  Group { point, source, buildings, applicants } = group
  planned = plan_day(source, applicants)
  tankers = state.tankers_in_service(point)
  for load in planned.loads {
    stops = load.drops.map(drop => Stop {
      building: buildings[drop.order],
      liters: drop.liters,
      arrives: drop.arrives,
    })

    trip = Trip {
      day,
      filling_point: point,
      tanker: tankers[load.vehicle].0,
      starts: load.starts,
      returns: load.returns,
      stops,
    }

    state.trips.insert(tx.new_id(), trip)
  }

  needs = applicants.map(each => each.need)
  reasons = explain_shares(state, day, point, needs, planned.outcomes.map(each => each.carried))
  for at, outcome in planned.outcomes {
    rationed = Cut { at: tx.now, liters: outcome.rationed, reason: reasons[at] }
    uncarried = Cut { at: tx.now, liters: outcome.uncarried, reason: :no_tanker }
    for cut in [rationed, uncarried] { record_cut(edit state, day, buildings[at], cut) }
  }
}

// What to tell each building, if its share leaves it short.
pub fn explain_shares(
  state: State,
  day: Date,
  point: Str,
  needs: [Need],
  shares: [Liters],
) -> List<Reason> {
  after = List.filled_by(
    needs.size,
    at => days_of_supply(needs[at].held + shares[at], needs[at].residents),
  )
  var limit: tank.Days = 0
  for at, share in shares {
    if share > 0 { limit = max(limit, after[at]) }
  }

  (filling_point, water) = (state.filling_point(point).name, state.water_left(day, point))
  List.filled_by(needs.size, at => {
    before = days_of_supply(needs[at].held, needs[at].residents)
    Reason.rationed(Shortage { filling_point, water, limit, before, after: after[at] })
  })
}

pub fn record_cut(edit state: State, day: Date, building: Str, cut: Cut) {
  if cut.liters == 0 { return }
  if not state.allotments.update((day, building), allotment => allotment.add(cut)) {
    panic("only a building with an allotment is cut")
  }
}
