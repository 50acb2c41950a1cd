// Takes a caretaker's report of a tank, and cuts the stops that it no longer has room for.
part proofs/reports

import ./closing
import ./cutting { cut_to }
import ./state { Building, State }
import ./tank { Liters, Tank, room_only_grows }
import ./trip { Visit }
import ./valid {
  Tally, cuts_keep_it_valid, has_sound_trips, is_awaited, is_current, is_revised, is_trimmed,
  is_valid, is_valid_but, tallied,
}

// Stores a caretaker's report, and cuts what no longer fits.
pub fn report_tank(edit state: State, id: Str, tank: Tank, now: Moment) {
  claim if is_valid(old state) { is_revised(state, old state) }
  claim if is_valid(old state) { cuts_unsent_first(state, old state, id) }

  closing.note_report(edit state, id, tank, now)
  state.buildings.put(id, Building { ..state.building(id), tank, reported_at: now, history: none })
  prove if is_valid(old state) { is_valid_but(state, :tank(id)) }
  fit_to_room(edit state, id, now)
}

// Cuts the building's stops to what its tank will have room for.
pub fn fit_to_room(edit state: State, building: Str, now: Moment) {
  claim if is_valid_but(old state, :tank(building)) { is_revised(state, old state) }
  claim if has_sound_trips(old state) { cuts_unsent_first(state, old state, building) }
  claim every id: Text {
    state.requests.row(id) is none or state.requests.row(id) == (old state).requests.row(id)
  }

  tank = state.building(building).tank
  visits = state.awaited_visits(building)
  kept = liters_that_fit(tank, visits, now)
  for done, visit in visits {
    invariant if has_sound_trips(old state) {
      is_trimmed(state, old state)
        and (every later in done..visits.size { is_current(state, visits[later]) })
        and every time: Moment {
          due = Tally.due_by(building, time)
          tallied(state, due) - due.in_visits(visits[done..])
            <= min(kept[..done].sum(), tank.room_at(time))
        }
    }

    invariant if has_sound_trips(old state) {
      (not keeps_all_sent(kept, visits)
          or tallied(state, :coming(building)) == tallied(old state, :coming(building)))
        and every at in 0..done {
          visits[at].is_sent or kept[at] > 0 or not is_awaited(state, visits[at].trip, building)
        }
    }

    prove every time: Moment {
      if visit.stop.arrives <= time { tank.room_at(visit.stop.arrives) <= tank.room_at(time) }
    } by {
      if visit.stop.arrives <= time { room_only_grows(tank, visit.stop.arrives, time) }
    }

    cut_to(edit state, visit, kept[done], :less_room, now)
  }

  proof cuts_keep_it_valid(state, old state, :tank(building))
  prove if is_valid_but(old state, :tank(building)) { is_valid(state) }
  closing.close_if_no_room(edit state, building, visits, kept, now)
}

// What each of the visits keeps. Those that are on the road come first, so if any of them has to be
// cut, no unsent one is kept.
fn liters_that_fit(tank: Tank, visits: [Visit], now: Moment) -> List<Liters> {
  claim if are_in_order(visits) { all_fit(result, tank, visits) }
  claim keeps_all_sent(result, visits) or keeps_no_unsent(result, visits)
  claim result.size == visits.size and every at, visit in visits { result[at] <= visit.stop.liters }

  alone = sent_alone(tank, visits)
  sent_fit = every at, visit in visits { alone[at] == sent_liters(visit) }
  if sent_fit { beside_sent(tank, visits, now) } else { alone }
}

// With no unsent stops, each sent one keeps what will fit on top of the earlier ones.
fn sent_alone(tank: Tank, visits: [Visit]) -> List<Liters> {
  claim result.size == visits.size
    and every at, visit in visits { result[at] <= sent_liters(visit) }
  claim if are_in_order(visits) { all_fit(result, tank, visits) }

  var kept = List<Liters>(), coming = 0
  for done, visit in visits {
    invariant coming == kept.sum() and kept.size == done

    room = tank.room_at(visit.stop.arrives) - coming

    // The earlier stops fit, so no report is refused for leaving less than no room.
    prove if are_in_order(visits) { room >= 0 }

    liters = Liters(min(sent_liters(visit), room))
    kept.push(liters)
    coming += liters
  }

  kept
}

// The sent stops all fit, and stay whole. Each unsent one keeps what fits beside them, unless it
// has lapsed. Once one is cut the tank will be full, so the later ones aren't worth making.
fn beside_sent(tank: Tank, visits: [Visit], now: Moment) -> List<Liters> {
  spec sent_fit = all_fit(visits.map(visit => sent_liters(visit)), tank, visits)
  claim result.size == visits.size and every at, visit in visits { result[at] <= visit.stop.liters }
  claim keeps_all_sent(result, visits)
  claim if sent_fit { all_fit(result, tank, visits) }

  spare = spare_beside_sent(tank, visits)
  var kept = visits.map(visit => sent_liters(visit)), added = 0
  for at, visit in visits {
    invariant kept.size == visits.size and keeps_all_sent(kept, visits)
    invariant every later in at..visits.size { kept[later] == sent_liters(visits[later]) }
    invariant every end in at..=visits.size {
      kept[..end].sum() == added + visits[..end].sum(each => sent_liters(each))
    }

    invariant if sent_fit {
      all_fit(kept, tank, visits) and every later in at..visits.size { added <= spare[later] }
    }

    if visit.is_sent or visit.has_lapsed(now) { continue }

    // The earlier unsent stops fit, so this too is never less than no room.
    prove if sent_fit { spare[at] - added >= 0 }
    kept[at] = min(visit.stop.liters, spare[at] - added)
    added += kept[at]
    if kept[at] < visit.stop.liters { break }
  }

  kept
}

// The most that unsent stops may have brought by each visit, if every sent one is to fit whole.
fn spare_beside_sent(tank: Tank, visits: [Visit]) -> List<Int> {
  claim result.size == visits.size and every at, spare in result {
    (every later in at..visits.size {
      spare <= result[later] <= room_beside_sent(tank, visits, later)
    }) and any later in at..visits.size { spare == room_beside_sent(tank, visits, later) }
  }

  var spare = List<Int>(), sent = 0
  for done, visit in visits {
    invariant sent == visits[..done].sum(each => sent_liters(each))
    invariant spare.size == done
      and every at in 0..done { spare[at] == room_beside_sent(tank, visits, at) }

    sent += sent_liters(visit)
    spare.push(tank.room_at(visit.stop.arrives) - sent)
  }

  for next in reverse 1..spare.size { spare[next - 1] = min(spare[next - 1], spare[next]) }
  spare
}

fn sent_liters(visit: Visit) -> Liters {
  if visit.is_sent { visit.stop.liters } else { 0 }
}
