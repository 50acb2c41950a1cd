// Takes a caretaker's report of a tank, and cuts the stops that it no longer has room for.
import ./cutting { cut_to, doubt_last_booking, is_too_small }
import ./state { Building, State }
import ./tank { Liters, Tank, room_only_grows }
import ./trip { Visit }
import ./valid {
  Tally, cuts_keep_it_valid, has_sound_trips, is_awaited, is_current, is_revised, is_trimmed,
  is_valid, is_valid_but, tallied,
}

// Stores a caretaker's report, and cuts what no longer fits.
pub fn report_tank(edit state: State, id: Str, tank: Tank, now: Moment) {
  claim if is_valid(old state) { is_revised(state, old state) }
  claim if is_valid(old state) { cuts_unsent_first(state, old state, id) }

  estimate = state.building(id).tank
  has_more_room = tank.room_at(now) > estimate.room_at(now) or tank.residents > estimate.residents
  if has_more_room and state.awaited_visits(id).last() is some(visit) {
    doubt_last_booking(edit state, visit, now)
  }

  state.buildings.put(id, Building { ..state.building(id), tank, reported_at: now, history: none })
  prove if is_valid(old state) { is_valid_but(state, :tank(id)) }
  fit_to_room(edit state, id, now)
}

// The building has lost no water that's on the road, or else it's left with no unsent stop.
spec fn cuts_unsent_first(state: State, was: State, building: Text) -> Bool {
  tallied(state, :coming(building)) == tallied(was, :coming(building))
    or not valid.is_booked(state, building)
}

// After a new report, each stop keeps what will still fit on top of the earlier ones, but an unsent
// one first leaves room for all that have been sent. Once a stop is cut, the tank will be full, so
// the later unsent ones aren't worth making. One that has lapsed is dropped.
pub fn fit_to_room(edit state: State, building: Str, now: Moment) {
  claim if is_valid_but(old state, :tank(building)) { is_revised(state, old state) }
  claim if has_sound_trips(old state) { cuts_unsent_first(state, old state, building) }
  claim every id: Text {
    state.requests.row(id) is none or state.requests.row(id) == (old state).requests.row(id)
  }

  tank = state.building(building).tank
  visits = state.awaited_visits(building)
  limits = limits_beside_sent(tank, visits)
  var coming = 0, is_cut = false, had_room = false
  for done, visit in visits {
    invariant if has_sound_trips(old state) {
      every later in visits[done..] { coming <= tank.room_at(later.stop.arrives) }
    }

    // Either the later sent stops all fit, or no unsent one has been kept.
    invariant if has_sound_trips(old state) {
      is_whole = tallied(state, :coming(building)) == tallied(old state, :coming(building))
      (is_whole and (done == visits.size or coming + sent_liters(visits[done]) <= limits[done]))
        or ((is_whole or is_cut) and every earlier in visits[..done] {
          earlier.is_sent or not is_awaited(state, earlier.trip, building)
        })
    }

    invariant if has_sound_trips(old state) {
      is_trimmed(state, old state)
        and (every later in done..visits.size { is_current(state, visits[later]) })
        and every time: Moment {
          due = Tally.due_by(building, time)
          tallied(state, due) - due.in_visits(visits[done..]) <= min(coming, tank.room_at(time))
        }
    }

    prove every time: Moment {
      if visit.stop.arrives <= time { tank.room_at(visit.stop.arrives) <= tank.room_at(time) }
    } by {
      if visit.stop.arrives <= time { room_only_grows(tank, visit.stop.arrives, time) }
    }

    if visit.has_lapsed(now) {
      cut_to(edit state, visit, 0, :not_sent, now)
      continue
    }

    room = if visit.is_sent {
      tank.room_at(visit.stop.arrives) - coming
    } else if is_cut {
      0
    } else {
      max(limits[done] - coming, 0)
    }

    // The earlier stops fit, so no report is refused for leaving less than no room.
    prove if has_sound_trips(old state) { room >= 0 }
    if visit.stop.liters <= room {
      coming += visit.stop.liters
      continue
    }

    if visit.is_sent or not is_too_small(state, visit, room) { coming += room }
    cut_to(edit state, visit, room, :less_room, now)
    is_cut = true
    if room > 0 { had_room = true }
  }

  proof cuts_keep_it_valid(state, old state, :tank(building))
  prove if is_valid_but(old state, :tank(building)) { is_valid(state) }

  // With no room for anything that was booked, the building no longer needs water.
  if is_cut and not had_room and state.awaited_visits(building).is_empty() {
    state.requests.remove(building)
  }
}

// The most that may have come by the end of each visit, if the later sent ones are to fit whole.
fn limits_beside_sent(tank: Tank, visits: [Visit]) -> List<Int> {
  claim result.size == visits.size and every at, limit in result {
    limit <= tank.room_at(visits[at].stop.arrives)
      and (at + 1 == visits.size or limit + sent_liters(visits[at + 1]) <= result[at + 1])
  }

  var limits = visits.map(visit => Int(tank.room_at(visit.stop.arrives)))
  for next in reverse 1..visits.size {
    limits[next - 1] = min(limits[next - 1], limits[next] - sent_liters(visits[next]))
  }

  limits
}

fn sent_liters(visit: Visit) -> Liters {
  if visit.is_sent { visit.stop.liters } else { 0 }
}
