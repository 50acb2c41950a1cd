// Rules 4 and 8, as the stored rows show them. Each has a check that runs on the changes that it's
// about, and a plain statement that the code is proved to keep, and that the check is proved to
// pass. With a setting, the checks overlook what NOTES.md allows, and the code isn't proved to
// pass.
import time { Date }
import ./booking { Booking }
import ./calendar
import ./catchment
import ./loads { Vehicle, last_start }
import ./plan { Applicant, Source }
import ./rationing { is_even }
import ./smallest { Smallest }
import ./state { State }
import ./tank { Residents, supply_rank }
import ./valid { has_sound_trips, tallied }

// What a building would end with.
data Supply { liters: Int, residents: Residents }

// Twice the setting is overlooked in each building's share.
fn Supply.rank(self, setting: Smallest) -> Int { supply_rank(@liters - 2 * setting, @residents) }

// Whether it would have as much for each resident as `cut`, even if that had another liter.
fn Supply.passes(self, cut: Supply, setting: Smallest) -> Bool {
  claim if result { @liters * cut.residents >= (cut.liters + 1) * @residents }

  (@liters - 2 * setting) * cut.residents >= (cut.liters + 2 * setting + 1) * @residents
}

// What's in a building's tank or on its way, and what it's booked from this point and the others.
pub spec fn supply(state: State, id: Text, day: Date, point: Text, time: Moment) -> Int {
  valid.held(state, id, time)
    + tallied(state, :elsewhere(id, point))
    + tallied(state, :unsent_to(id, day, point))
}

pub spec fn residents(state: State, id: Text) -> Int {
  state.buildings.row(id)?.tank.residents else 0
}

spec fn is_cut(before: State, after: State, id: Text, day: Date, point: Text) -> Bool {
  tallied(after, :unsent_to(id, day, point)) < tallied(before, :unsent_to(id, day, point))
}

// Nobody who still gets the point's water ends with more for each resident than one who has lost
// some, apart from a liter of rounding.
pub spec fn is_fair_fall(
  before: State,
  after: State,
  day: Date,
  point: Text,
  time: Moment,
) -> Bool {
  every cut: Text {
    every served: Text {
      if is_cut(before, after, cut, day, point)
          and tallied(after, :unsent_to(served, day, point)) > 0 {
        supply(after, served, day, point, time) * residents(after, cut)
          < (supply(after, cut, day, point, time) + 1) * residents(after, served)
      }
    }
  }
}

// Nobody is cut while there's enough, and less than a liter is left for each of the `count`
// buildings that were booked.
pub spec fn is_needed_fall(
  before: State,
  after: State,
  day: Date,
  point: Text,
  count: Int,
) -> Bool {
  water = valid.water_left(after, day, point)
  every id: Text {
    if is_cut(before, after, id, day, point) {
      water < tallied(before, :unsent_from(day, point))
        and water < tallied(after, :unsent_from(day, point)) + count
    }
  }
}

// Whether a change of one allowance has cut the right buildings.
pub fn checks_fall(before: State, after: State, day: Date, point: Str, now: Moment) -> Bool {
  claim if has_sound_trips(before)
      and has_sound_trips(after)
      and is_fair_fall(before, after, day, point, calendar.next_start(now))
      and is_needed_fall(before, after, day, point, before.booked_from(day, point).size) {
    result
  }

  (was, kept) = (before.booked_from(day, point), after.booked_from(day, point))
  cut = was.keys().filter(id => (kept.get(id) else 0) < was[id])
  if cut.is_empty() { return true }

  prove if has_sound_trips(before) and has_sound_trips(after) {
    is_cut(before, after, cut[0], day, point)
  }

  // Besides the point's last liters, each building may have lost a stop that was left too small.
  (water, setting) = (after.water_left(day, point), after.smallest_delivery)
  unused = was.size + setting * (1 + cut.size)
  if water >= min(was.values().sum(), kept.values().sum() + unused) { return false }

  start = calendar.next_start(now)
  served = kept.keys().filter(id => kept[id] > 0)
  best = served.max_by(id => supply_after_fall(after, id, point, kept[id], start).rank(setting))
    else return true
  top = supply_after_fall(after, best, point, kept[best], start)
  for id in cut {
    own = supply_after_fall(after, id, point, kept.get(id) else 0, start)
    prove if has_sound_trips(before) and has_sound_trips(after) {
      is_cut(before, after, id, day, point)
        and tallied(after, :unsent_to(best, day, point)) > 0
        and own.liters == supply(after, id, day, point, start)
        and top.liters == supply(after, best, day, point, start)
    }

    if top.passes(own, setting) { return false }
  }

  true
}

fn supply_after_fall(state: State, id: Str, point: Str, kept: Int, start: Moment) -> Supply {
  claim if has_sound_trips(state) {
    result.liters == valid.held(state, id, start) + tallied(state, :elsewhere(id, point)) + kept
      and result.residents == residents(state, id)
  }

  need = state.need(id, start)
  Supply { liters: need.held + state.unsent_elsewhere(id, point) + kept, residents: need.residents }
}

// The liters that an applicant is booked from one source, and from all of them.
pub spec fn booked_from(booking: Booking, state: State, at: Int, source: Int) -> Int {
  if 0 <= at < booking.buildings.size and 0 <= source < booking.points.size {
    tallied(state, :unsent_to(booking.buildings[at], booking.day, booking.points[source]))
  } else {
    0
  }
}

pub spec fn booked_in_all(booking: Booking, state: State, at: Int) -> Int {
  range_list(0, booking.points.size).sum(source => booked_from(booking, state, at, source))
}

// The applicant is booked less than its room, and the source is in its reach.
pub spec fn is_cut_near(
  booking: Booking,
  reaches: [List<Size>],
  state: State,
  at: Int,
  source: Int,
) -> Bool {
  0 <= at < min(booking.applicants.size, reaches.size)
    and booked_in_all(booking, state, at) < booking.applicants[at].need.room
    and any each in reaches[at] { each == source }
}

pub spec fn cut_in_reach(
  booking: Booking,
  reaches: [List<Size>],
  state: State,
  source: Int,
) -> Int {
  range_list(0, booking.applicants.size)
    .count(at => is_cut_near(booking, reaches, state, at, source))
}

// One of the source's tankers fits the applicant's lane, and could get there after its other trips.
pub spec fn has_time(booking: Booking, state: State, source: Int, applicant: Applicant) -> Bool {
  booking.is_whole()
    and 0 <= source < booking.sources.size
    and any at, vehicle in booking.sources[source].vehicles {
      latest = last_start(
        booking.sources[source].position,
        applicant.position,
        booking.sources[source].closes,
      )
      (applicant.lane_width is not some(width) or vehicle.width <= width)
        and vehicle.free_at <= latest
        and is_back_by(state, booking.fleets[source][at].0, latest)
    }
}

pub spec fn is_back_by(state: State, tanker: Text, time: Moment) -> Bool {
  every id: Text {
    if state.trips.row(id) is some(trip) and trip.departure is none and trip.tanker == tanker {
      trip.returns <= time
    }
  }
}

// Where a source has time for an applicant in reach that's cut, it has no water left but a liter
// for each that's cut (rule 8). And if the plan settled, it takes no other building further (rule
// 4).
pub spec fn is_well_shared(booking: Booking, reaches: [List<Size>], state: State) -> Bool {
  booking.is_whole() and every source, point in booking.points {
    every at, cut in booking.applicants {
      if is_cut_near(booking, reaches, state, at, source)
          and has_time(booking, state, source, cut) {
        booking.sources[source].water - tallied(state, :unsent_from(booking.day, point))
            <= cut_in_reach(booking, reaches, state, source)
          and every other, served in booking.applicants {
            if state.last_booking.has_settled and booked_from(booking, state, other, source) > 0 {
              is_even(
                cut.need,
                booked_in_all(booking, state, at),
                served.need,
                booked_in_all(booking, state, other),
              )
            }
          }
      }
    }
  }
}

pub data Shared { is_fair: Bool = true, wastes_nothing: Bool = true }

// Judges the trips that a booking has stored, by the requests, water and tankers that it began
// with.
pub fn check_booking(before: State, after: State, now: Moment) -> Shared {
  claim if has_sound_trips(after) {
    booking = Booking.of(before, now)
    if is_well_shared(booking, catchment.reaches(booking.sources, booking.applicants), after) {
      result == Shared {}
    }
  }

  booking = Booking.of(before, now)
  reaches = catchment.reaches(booking.sources, booking.applicants)
  given = booking.points.map(point => after.booked_from(booking.day, point))
  totals = booking.buildings.map(id => given.sum(liters => liters.get(id) else 0))
  prove if has_sound_trips(after) {
    every at, total in totals { total == booked_in_all(booking, after, at) }
  } by {
    prove every at, id in booking.buildings {
      every source, liters in given {
        (liters.get(id) else 0) == booked_from(booking, after, at, source)
      }
    }
  }

  verdicts = List.filled_by(
    given.size,
    source => check_source(booking, reaches, after, source, given[source], totals),
  )
  Shared {
    is_fair: verdicts.all(each => each.is_fair),
    wastes_nothing: verdicts.all(each => each.wastes_nothing),
  }
}

// `given` is what the source brings each building, and `totals` what all of them bring each
// applicant.
fn check_source(
  booking: Booking,
  reaches: [List<Size>],
  state: State,
  source: Size,
  given: Map<Text, Int>,
  totals: [Int],
) -> Shared {
  proved require booking.is_whole()
    and source < booking.points.size
    and totals.size == reaches.size == booking.applicants.size
  proved require given.values().sum()
    == tallied(state, :unsent_from(booking.day, booking.points[source]))
  proved require if has_sound_trips(state) {
    every at, id in booking.buildings {
      (given.get(id) else 0) == booked_from(booking, state, at, source)
        and totals[at] == booked_in_all(booking, state, at)
    }
  }

  claim if has_sound_trips(state) and is_well_shared(booking, reaches, state) {
    result == Shared {}
  }

  Booking { applicants, buildings, .. } = booking
  everyone = List.filled_by(applicants.size, at => at)
  cut = everyone.filter(at => totals[at] < applicants[at].need.room and reaches[at].has(source))
  prove everyone == range_list(0, applicants.size)
  prove if has_sound_trips(state) { cut.size == cut_in_reach(booking, reaches, state, source) }
  left = after_its_trips(booking, state, source)
  setting = state.smallest_delivery
  passed_over = cut.filter(
    at => applicants[at].need.room - totals[at] >= setting and left.has_time_for(applicants[at])
  )
  if passed_over.is_empty() { return Shared {} }

  prove if has_sound_trips(state) {
    every at in passed_over {
      is_cut_near(booking, reaches, state, at, source)
        and has_time(booking, state, source, applicants[at])
    }
  }

  prove passed_over.has(passed_over[0])
  served = everyone.filter(at => (given.get(buildings[at]) else 0) > 0)
  best = served.max_by(at => Supply.of(applicants[at], totals[at]).rank(setting))
  prove if has_sound_trips(state)
      and is_well_shared(booking, reaches, state)
      and state.last_booking.has_settled
      and best is some(top) {
    every at in passed_over {
      is_even(applicants[at].need, totals[at], applicants[top].need, totals[top])
    }
  }

  Shared {
    is_fair: not state.last_booking.has_settled or best is not some(top) or passed_over.all(at => {
      own = Supply.of(applicants[at], totals[at])
      not Supply.of(applicants[top], totals[top]).passes(own, setting)
    }),
    wastes_nothing: left.water - given.values().sum() <= max(cut.size, setting - 1),
  }
}

fn Supply.of(applicant: Applicant, booked: Int) -> Supply {
  Supply { liters: applicant.need.held + booked, residents: applicant.need.residents }
}

// The source, with each tanker free once it's back from the trips that it's booked for.
fn after_its_trips(booking: Booking, state: State, source: Size) -> Source {
  proved require booking.is_whole() and source < booking.sources.size
  claim result.water == booking.sources[source].water
  claim every applicant in booking.applicants {
    if result.has_time_for(applicant) { has_time(booking, state, source, applicant) }
  }

  first = booking.sources[source]
  vehicles = List.filled_by(first.vehicles.size, at => {
    free_at = back_at(state, booking.fleets[source][at].0, first.vehicles[at].free_at)
    Vehicle { ..first.vehicles[at], free_at }
  })

  Source { ..first, vehicles }
}

fn back_at(state: State, tanker: Str, earliest: Moment) -> Moment {
  claim earliest <= result and is_back_by(state, tanker, result)

  trips = state.trips.all_with_key(it => it.unsent, tanker).to_list()
  max(earliest, trips.map(((_, trip)) => trip.returns).max() else earliest)
}
