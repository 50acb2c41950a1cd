// Turns the queue into a day's trips.
part proofs/booking

import time { Date }
import server/saved_state { Tx }
import ./calendar
import ./cuts { Allotment, Cut, Reason, Shortage }
import ./loads { Drop, Load, Vehicle, carried_for, liters_for, total_on }
import ./plan { Applicant, Plan, Source, carried_in_all, is_safe, lanes_of, plan_day }
import ./queue
import ./rationing { Need }
import ./state { State, Tanker, Width }
import ./tank { Days, room_only_grows }
import ./trip { Stop, Trip, total_liters }
import ./valid {
  Tally, are_distinct, drawn, fits_but, fits_tanker, gets_through, has_only_changed, has_same_facts,
  has_sound_trips, is_awaited, is_need, is_sound, is_valid, is_wanted, left_by_cuts, load_of,
  takes_turns, tallied, unexplained, water_left,
}

// Books the current day afresh, in place of every trip that hasn't been sent.
pub fn book(edit state: State, edit tx: Tx) {
  claim if is_valid(old state) { is_valid(state) }

  day = calendar.current_day(tx.now)
  start = calendar.next_start(tx.now)
  waiting = still_waiting(state, start)
  unbook(edit state, day, tx.now)
  (buildings, applicants) = open_allotments(edit state, waiting, day, start, tx.now)

  points = state.filling_points.all().keys()
  fleets = points.map(point => state.tankers_in_service(point))
  sources = List.filled_by(points.size, at => source_at(state, day, points[at], fleets[at], start))
  planned = plan_day(sources, applicants)
  booking = Booking { day, start, buildings, applicants, points, fleets, sources }
  prove if is_valid(old state) { booking.is_of(state) }
  spec unbooked = state
  prove if is_valid(old state) { booking.owes_the_room(state) }
  booking.add_trips(edit state, edit tx, planned.loads)
  spec stored = state
  booking.explain_cuts(edit state, planned, tx.now)
  proof {
    if is_valid(old state) { all_is_explained(booking, planned, unbooked, stored, state) }
  }
}

// What a day is planned from. `buildings` has the id of each applicant, `points` that of each
// source, and `fleets` each source's tankers.
data Booking {
  day: Date,
  start: Moment,
  buildings: List<Text>,
  applicants: List<Applicant>,
  points: List<Text>,
  fleets: List<List<(Text, Tanker)>>,
  sources: List<Source>,
}

// The queue, without those whose water is all on its way.
fn still_waiting(state: State, start: Moment) -> List<Text> {
  claim are_distinct(result) and every id in result { state.requests.row(id) is not none }
  claim if is_valid(state) {
    every id: Text {
      if is_booked(state, id) { result.has(id) }
    }
  }

  queue.in_order(state, start).filter(id => not is_covered(state, id))
}

// Whether all that the building asked for is already on its way.
fn is_covered(state: State, building: Str) -> Bool {
  claim if result and has_sound_trips(state) { not is_booked(state, building) }

  visits = state.awaited_visits(building)
  last = visits.last() else return false
  visits.all(visit => visit.is_sent) and not state.allotment(last.day, building).falls_short()
}

// The allotments of `day` are about to be replaced, so only an earlier day's need a cut.
fn unbook(edit state: State, day: Date, now: Moment) {
  claim if is_valid(old state) { is_unbooking(state, old state, day) and is_unbooked(state) }

  tankers = state.tankers.all().keys()
  for done, tanker in tankers {
    invariant if is_valid(old state) {
      is_unbooking(state, old state, day) and has_none_unsent(state, tankers[..done])
    }

    trips = state.trips.all_with_key(it => it.unsent, tanker).keys()
    spec before = state
    for at, id in trips {
      invariant if is_valid(old state) {
        is_unbooking(state, old state, day)
          and (every one: Text {
            state.trips.row(one) is none or state.trips.row(one) == before.trips.row(one)
          })
          and every earlier in trips[..at] { state.trips.row(earlier) is none }
      }

      remove_trip(edit state, id, day, now)
    }
  }
}

fn remove_trip(edit state: State, id: Str, day: Date, now: Moment) {
  claim has_only_changed(state, old state, id, none)
  claim if fits_but(old state, :nothing)
      and (old state).trips.row(id) is some(trip)
      and trip.departure is none {
    fits_but(state, :nothing) and every date: Date {
      every one: Text {
        unexplained(state, date, one) == unexplained(old state, date, one)
          or (date == day and is_awaited(old state, id, one))
      }
    }
  }

  claim (old state).trips.row(id) is not none

  trip = state.trip(id)
  state.trips.remove(id)
  prove has_only_changed(state, old state, id, none)
  prove every one: Text {
    is_awaited(old state, id, one)
      or not is_sound(trip)
      or trip.departure is not none
      or Tally.on_day(day, one).on_trip(trip) == 0
  }

  if trip.day == day { return }
  for done, stop in trip.stops {
    invariant has_only_changed(state, old state, id, none)
    invariant every date: Date {
      every one: Text {
        left_by_cuts(state, date, one)
          == left_by_cuts(old state, date, one)
            - trip.stops[..done].sum(each => Tally.on_day(date, one).at_stop(trip, each))
      }
    }

    cut = Cut { at: now, liters: stop.liters, reason: :not_sent }
    record_cut(edit state, trip.day, stop.building, cut)
  }
}

// Records what each waiting building wants on the day. Returns those that are to be served, and
// their applications.
fn open_allotments(
  edit state: State,
  waiting: [Text],
  day: Date,
  start: Moment,
  now: Moment,
) -> (List<Text>, List<Applicant>) {
  proved require are_distinct(waiting)
  claim identical(state, State { ..old state, allotments: state.allotments })
  claim if has_sound_trips(state) and (every id in waiting { state.requests.row(id) is not none }) {
    are_applicants(state, result.0, result.1, start)
      and (every at, id in result.0 { unexplained(state, day, id) == result.1[at].need.room })
      and every date: Date {
        every id: Text {
          (date == day and result.0.has(id))
            or unexplained(state, date, id)
              == if date == day and waiting.has(id) { 0 } else { unexplained(old state, date, id) }
        }
      }
  }

  var buildings = List<Text>(), applicants = List<Applicant>()
  for done, id in waiting {
    invariant identical(state, State { ..old state, allotments: state.allotments })
    invariant every one in buildings { waiting[..done].has(one) }
    invariant if has_sound_trips(state)
        and (every one in waiting { state.requests.row(one) is not none }) {
      are_applicants(state, buildings, applicants, start)
        and (every at, one in buildings {
          unexplained(state, day, one) == applicants[at].need.room
        })
        and every date: Date {
          every one: Text {
            (date == day and buildings.has(one))
              or unexplained(state, date, one)
                == if date == day and waiting[..done].has(one) {
                  0
                } else {
                  unexplained(old state, date, one)
                }
          }
        }
    }

    applicants.push(open_allotment(edit state, id, day, start, now) else continue)
    buildings.push(id)
  }

  (buildings, applicants)
}

fn open_allotment(edit state: State, id: Str, day: Date, start: Moment, now: Moment) -> Applicant? {
  claim identical(state, State { ..old state, allotments: state.allotments })
  claim every date: Date {
    every one: Text {
      (date == day and one == id)
        or left_by_cuts(state, date, one) == left_by_cuts(old state, date, one)
    }
  }

  claim if has_sound_trips(state) { unexplained(state, day, id) == (result?.need.room else 0) }
  claim if has_sound_trips(state) and result is some(applicant) {
    is_need(state, id, start, applicant.need)
      and applicant.lane_width == valid.lane_width(state, id)
  }

  building = state.building(id)
  need = state.need(id, start)
  sent = total_liters(state.visits_on(day, id))
  state.allotments.put((day, id), Allotment { wanted: sent + need.room })
  if need.room * 10 < building.tank.size {
    record_cut(edit state, day, id, Cut { at: now, liters: need.room, reason: :nearly_full })
    return none
  }

  Applicant {
    need,
    position: building.location.position(),
    lane_width: state.lane_width(building.lane),
  }
}

fn source_at(
  state: State,
  day: Date,
  point: Str,
  fleet: [(Text, Tanker)],
  start: Moment,
) -> Source {
  claim is_source(state, day, point, fleet, start, result)

  vehicles = fleet.map(((id, tanker)) => {
    latest = state.trips.all_by(it => it.due_back).under(id).reversed().limit(1).values()
    free_at = if latest is [trip] { max(start, trip.due_back()) } else { start }
    Vehicle { capacity: tanker.capacity_liters, width: tanker.width_cm, free_at }
  })

  position = state.filling_point(point).location.position()
  Source { position, water: state.water_left(day, point), vehicles, closes: calendar.closes(day) }
}

fn Booking.trip(self, source: Size, load: Load) -> Trip {
  claim @is_trip(result, source, load)

  Trip {
    day: @day,
    filling_point: @points[source],
    tanker: @fleets[source][load.vehicle].0,
    starts: load.starts,
    returns: load.returns,
    stops: load.drops.map(drop => Stop {
      building: @buildings[drop.order],
      liters: drop.liters,
      arrives: drop.arrives,
    }),
  }
}

fn insert_trips(edit state: State, edit tx: Tx, trips: [Trip]) -> ProofOnly<List<Text>> {
  proved require every trip in trips { trip.departure is none }
  claim has_added(state, old state, result, trips)

  spec var ids = List<Text>()
  for done, trip in trips {
    invariant has_added(state, old state, ids, trips[..done])

    id = tx.new_id()
    spec before = state
    spec ids = ids + [id]
    state.trips.insert(copy id, trip)
    prove has_only_changed(state, before, id, trip)
  }

  proof_only(ids)
}

fn Booking.add_trips(self, edit state: State, edit tx: Tx, loads: [List<Load>]) {
  proved require is_safe(loads, @sources, @applicants)
  claim if @is_of(old state) { @is_stored(state, old state, loads) }

  for source, own in loads {
    invariant if @is_of(old state) { @has_stored(state, old state, loads, source) }

    trips = own.map(load => @trip(source, load))
    spec before = state
    ids = insert_trips(edit state, edit tx, trips)
    proof {
      if @is_of(old state) {
        stores_one_source(self, old state, before, state, loads, source, ids, trips)
      }
    }
  }

  proof {
    if @is_of(old state) { stores_the_plan(self, old state, state, loads) }
  }
}

// Records each applicant's cut, once the trips are stored.
fn Booking.explain_cuts(self, edit state: State, planned: Plan, now: Moment) {
  proved require every outcome in planned.outcomes { outcome.cut == 0 or outcome.lack is not none }
  spec is_listed = are_distinct(@buildings) and planned.outcomes.size == @buildings.size
  claim identical(state, State { ..old state, allotments: state.allotments })
  claim if is_listed {
    @has_explained(state, old state, planned, planned.outcomes.size)
  }

  no_source: Reason = if @fleets.all(fleet => fleet.is_empty()) {
    :no_tanker
  } else {
    :lane_too_narrow
  }

  shortages = List.filled_by(@points.size, at => {
    served = planned.loads[at].flat_map(load => load.drops.map(drop => drop.order))
    days = served.map(each => @applicants[each].need.days_with(planned.outcomes[each].carried))
    shortage_at(state, @day, @points[at], days)
  })

  for at, outcome in planned.outcomes {
    invariant identical(state, State { ..old state, allotments: state.allotments })
    invariant if is_listed { @has_explained(state, old state, planned, at) }

    lack = outcome.lack else continue
    reason: Reason = match lack {
      :source => no_source
      :tankers => :no_tanker
      :tankers_at(source) => :no_tanker_at(state.filling_point(@points[source]).name)
      :water(source) => {
        elsewhere = state.unsent_elsewhere(@buildings[at], @points[source])
        shortages[source].reason(@applicants[at].need, outcome.carried, elsewhere)
      }
    }

    record_cut(edit state, @day, @buildings[at], Cut { at: now, liters: outcome.cut, reason })
  }
}

// What everyone who is rationed at a filling point is told of it.
pub type PointShortage { filling_point: Text, water: Int, limit: Days }

// `served` has the days of supply that each building which gets its water ends with.
pub fn shortage_at(state: State, day: Date, point: Str, served: [Days]) -> PointShortage {
  PointShortage {
    filling_point: state.filling_point(point).name,
    water: state.water_left(day, point),
    limit: served.max() else 0,
  }
}

// `share` is all that the building is booked, of which `elsewhere` is from other points.
pub fn PointShortage.reason(self, need: Need, share: Int, elsewhere: Int) -> Reason {
  PointShortage { filling_point, water, limit } = self
  (before, after) = (need.days_with(0), need.days_with(share))
  :rationed(Shortage { filling_point, water, limit, before, after, elsewhere })
}

pub fn record_cut(edit state: State, day: Date, building: Str, cut: Cut) {
  claim identical(state, State { ..old state, allotments: state.allotments })
  claim every date: Date {
    every id: Text {
      left_by_cuts(state, date, id)
        == left_by_cuts(old state, date, id)
          - if date == day and id == building { cut.liters } else { 0 }
    }
  }

  if cut.liters == 0 { return }
  if not state.allotments.update((day, building), allotment => allotment.add(cut)) {
    panic("only a building with an allotment is cut")
  }
}
