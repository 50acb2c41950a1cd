// When a request closes, other than by being withdrawn.
//
// A request is to fill the tank, so the last delivery closes it, unless the building is left short
// (rule 9). It's short if its last booking was cut. It may also be if that booking is in doubt,
// which the functions named `note_…` decide. Then only the tank can show that it has had enough.
import time { Date }
import ./calendar
import ./cuts { Allotment }
import ./state { State }
import ./tank { Liters, Tank }
import ./trip { Visit }
import ./valid { left_by_cuts }

// A report closes the request if it leaves no room for anything that was booked. `kept` is what
// fitted of each of the visits that the building was awaiting.
pub fn close_if_no_room(
  edit state: State,
  building: Str,
  visits: [Visit],
  kept: [Liters],
  now: Moment,
) {
  was_booked = visits.any(visit => not visit.has_lapsed(now))
  if was_booked and kept.all(liters => liters == 0) and visits.all(visit => not visit.is_sent) {
    state.requests.remove(building)
  }
}

// The visit has been made at `time`, and its water is in the estimate.
pub fn close_if_served(edit state: State, visit: Visit, time: Moment, now: Moment) {
  id = visit.stop.building
  if state.awaited_visits(id).is_empty() and not is_left_short(state, visit, time, now) {
    state.requests.remove(id)
  }
}

// Whether the visit's building will still want water at `time`, even with all that's on its way. A
// cut for lack of room rests on a report, which may have been put right since, so the tank has to
// bear it out.
pub fn is_left_short(state: State, visit: Visit, time: Moment, now: Moment) -> Bool {
  id = visit.stop.building
  allotment = state.allotment(last_booked_day(state, visit, now), id)
  if state.need(id, time).is_nearly_full() {
    allotment.cuts.any(cut => cut.reason is not :less_room)
  } else {
    allotment.is_in_doubt or not allotment.cuts.is_empty()
  }
}

// Call this before the report is stored. One that shows more room or more residents than were
// estimated means that too little may have been booked.
pub fn note_report(edit state: State, building: Str, tank: Tank, now: Moment) {
  claim has_only_doubted(state, old state)

  estimate = state.building(building).tank
  has_more_room = tank.room_at(now) > estimate.room_at(now) or tank.residents > estimate.residents
  if has_more_room and state.awaited_visits(building).last() is some(visit) {
    doubt_last_booking(edit state, visit, now)
  }
}

// Water went in at `time`. A report since then was taken not to include it, so the tank seemed
// fuller than it was.
pub fn note_water(edit state: State, visit: Visit, time: Moment, now: Moment) {
  claim has_only_doubted(state, old state)

  if time < state.building(visit.stop.building).reported_at {
    doubt_last_booking(edit state, visit, now)
  }
}

// The visit is being cut. A later day's booking took its water to be on the way, and booked only
// the rest.
pub fn note_cut(edit state: State, visit: Visit, now: Moment) {
  claim has_only_doubted(state, old state)

  if last_booked_day(state, visit, now) != visit.day { doubt_last_booking(edit state, visit, now) }
}

// The doubt lasts until the visit's building is booked again.
fn doubt_last_booking(edit state: State, visit: Visit, now: Moment) {
  claim has_only_doubted(state, old state)

  (day, id) = (last_booked_day(state, visit, now), visit.stop.building)
  state.allotments.put((day, id), Allotment { ..state.allotment(day, id), is_in_doubt: true })
}

// The day of the last booking that considered the visit's building. It's the visit's own, unless
// that water was still on the road when a later day was booked.
fn last_booked_day(state: State, visit: Visit, now: Moment) -> Date {
  days = visit.day.through(calendar.current_day(now))
  days.last_where(day => state.allotments.has((day, visit.stop.building))) else visit.day
}

// Only the allotments have changed, and each has the liters that it had.
pub spec fn has_only_doubted(state: State, was: State) -> Bool {
  identical(state, State { ..was, allotments: state.allotments }) and every day: Date {
    every id: Text { left_by_cuts(state, day, id) == left_by_cuts(was, day, id) }
  }
}
