// Frees trips for dry buildings that a plan leaves with nothing, by moving loads to other tankers.
//
// Packing gives each load to the first tanker that's free, even one that a later building can't do
// without. This only proposes the stops. The next rounds ration the water on them afresh, so a
// building whose turn hasn't come loses its stop again.
import ./loads { Drop, Load, Vehicle, are_neighbors, fits_lane, liters_on }
import ./outcomes
import ./plan { Applicant, Source, Timetable, is_safe, sites_of }
import ./smallest { is_worth_a_stop }
import ./tank { Liters }

// How often each applicant has been given a trip from each source. Rationing may keep taking it
// away.
pub type Tries = Map<(Size, Size), Int>

const max_tries = 2

// Returns the loads to plan the day from again, or none if nobody could be given a stop. They leave
// out those that go only to buildings which already had three days.
pub fn serve_dry(
  sources: [Source],
  applicants: [Applicant],
  reaches: [List<Size>],
  timetable: Timetable,
  edit tries: Tries,
) -> Timetable? {
  proved require is_safe(timetable, sources, applicants)
  claim if result is some(loads) { is_safe(loads, sources, applicants) }

  results = outcomes.of(sources, applicants, reaches, timetable)
  dry = List
    .filled_by(applicants.size, at => Size(at))
    .filter(at => {
      results[at].carried < applicants[at].need.to_three_days()
        and results[at].lack is some(:tankers | :tankers_at(_))
    })
    .sorted_by(at => (applicants[at].rank_with(results[at].carried), applicants[at].ticket))
  var day = Day.new(sources, applicants, reaches, timetable, dry)

  if not day.serve_all(edit tries) { return none }

  // A move can leave time for another, so this goes on until there are none.
  while day.serve_all(edit tries) {}
  checked(sources, applicants, day.shifts.map(own => own.flat_map(shift => shift.loads)))
}

// `dry` has the applicants that are under three days for lack of a tanker, neediest first. Each
// source has a shift for each tanker, and some `spare` water, of which a liter for each applicant
// that's cut may be only `rounding`. No other tanker could take the loads that are `stuck`.
data Day {
  sources: [Source],
  applicants: [Applicant],
  reaches: [List<Size>],
  dry: [Size],
  carried: List<Liters>,
  shifts: List<List<Shift>>,
  spare: List<Size>,
  rounding: List<Int>,
  stuck: Set<Move> = Set(),
}

// The load `at` this position in a tanker's shift, and whether it has to go to another source.
data Move { source: Size, vehicle: Size, at: Size, frees_water: Bool }

fn Day.new(
  sources: [Source],
  applicants: [Applicant],
  reaches: [List<Size>],
  timetable: Timetable,
  dry: [Size],
) -> Day {
  needed = timetable.map(own => own.filter(load => {
    load.drops.any(drop => applicants[drop.order].need.to_three_days() > 0)
  }))

  shifts = List.filled_by(sources.size, source => {
    var own = sources[source].vehicles.map(vehicle => Shift.new(vehicle))
    for load in needed[source] { own[load.vehicle].add(load, sources[source].closes) }
    own
  })

  Day {
    sources,
    applicants,
    reaches,
    dry,
    carried: outcomes.carried(needed, applicants.size),
    shifts,
    spare: List.filled_by(sources.size, at => Size(sources[at].water - liters_on(needed[at]))),
    rounding: outcomes.rounding(
      sources.size,
      applicants,
      reaches,
      outcomes.carried(timetable, applicants.size),
    ),
  }
}

// Returns whether anyone was given a stop.
fn Day.serve_all(edit self, edit tries: Tries) -> Bool {
  @stuck.clear()
  var has_served = false
  for one in copy @dry {
    if @carried[one] > 0 { continue }
    for source in copy @reaches[one] {
      if tries.get((one, source)) == max_tries { continue }
      vehicle = @free_tanker(source, one) else continue
      @add_trip(source, vehicle, one)
      tries.increment((one, source))
      has_served = true
      break
    }
  }

  has_served
}

// Returns a tanker that has the time and the water for an applicant, once one load at most has
// moved.
fn Day.free_tanker(edit self, source: Size, one: Size) -> Size? {
  Applicant { lane_width, turn, .. } = @applicants[one]
  (trip, closes) = (@timed(source, [stop_at(one, 0)]), @sources[source].closes)
  lacking = max(turn.smallest, @rounding[source] + 1) - @spare[source]
  idle = @shifts[source].find_where(shift => {
    fits_lane(shift.vehicle.width, lane_width) and shift.hours.allow(trip, closes)
  })

  if idle is not none and lacking <= 0 { return idle }
  for vehicle in 0..@shifts[source].size {
    if idle is none and not fits_lane(@shifts[source][vehicle].vehicle.width, lane_width) {
      continue
    }

    for at in reverse 0..@shifts[source][vehicle].loads.size {
      move = Move { source, vehicle, at, frees_water: lacking > 0 }
      shift = @shifts[source][vehicle]
      if shift.loads[at].liters() < lacking or @stuck.has(move) { continue }
      if idle is none and not shift.hours_without(at).allow(trip, closes) { continue }
      if @try_move(move) { return idle else vehicle }
      _ = @stuck.add(move)
    }
  }

  none
}

// Gives the load to the first tanker to be free, at the nearest source that has one for it.
fn Day.try_move(edit self, move: Move) -> Bool {
  load = copy @shifts[move.source][move.vehicle].loads[move.at]
  for source in copy @reaches[load.drops[0].order] {
    may_go = if source == move.source {
      not move.frees_water
    } else {
      @spare[source] >= load.liters() and load.drops.all(drop => @reaches[drop.order].has(source))
    }

    if not may_go { continue }
    (moved, closes) = (@timed(source, copy load.drops), @sources[source].closes)
    able = List.filled_by(@shifts[source].size, at => Size(at)).filter(at => {
      (source, at) != (move.source, move.vehicle)
        and @shifts[source][at].hours.allow(moved, closes)
        and can_take(@shifts[source][at].vehicle, moved, @applicants)
    })

    vehicle = able.min_by(at => @shifts[source][at].hours.ends) else continue
    @shifts[move.source][move.vehicle].remove(move.at)
    @spare[move.source] += load.liters()
    @book(source, Load { ..moved, vehicle })
    return true
  }

  false
}

// Brings an applicant up to three days, and then any of its dry neighbors that the load can.
fn Day.add_trip(edit self, source: Size, vehicle: Size, first: Size) {
  Shift { vehicle: tanker, hours, .. } = @shifts[source][vehicle]
  neighbors = @dry.filter(one => {
    one != first
      and are_neighbors(@applicants[first].position, @applicants[one].position)
      and @reaches[one].has(source)
  })

  var load = @timed(source, [])
  for one in [first] + neighbors {
    Applicant { need, turn, .. } = @applicants[one]
    rest = need.after(min(@carried[one], need.room))
    spare = min(tanker.capacity, @spare[source]) - load.liters()
    liters = min(turn.at_least_smallest(rest.to_three_days()), min(rest.room, spare))
    longer = @timed(source, load.drops + [stop_at(one, liters)])
    if can_take(tanker, longer, @applicants) and hours.allow(longer, @sources[source].closes) {
      load = longer
      @carried[one] += liters
    }
  }

  @book(source, Load { ..load, vehicle })
}

fn Day.book(edit self, source: Size, take load: Load) {
  @spare[source] -= load.liters()
  @shifts[source][load.vehicle].add(load, @sources[source].closes)
}

// Only the lengths of its times matter, until `checked` sets them.
fn Day.timed(self, source: Size, take drops: List<Drop>) -> Load {
  var load = Load { vehicle: 0, starts: Moment.epoch(), returns: Moment.epoch(), drops }
  load.time(@sources[source].position, Moment.epoch(), one => @applicants[one].position)
  load
}

fn stop_at(one: Size, liters: Liters) -> Drop {
  Drop { order: one, liters, arrives: Moment.epoch() }
}

// One tanker's loads, in order.
data Shift { vehicle: Vehicle, loads: List<Load> = [], hours: Hours }

fn Shift.new(vehicle: Vehicle) -> Shift {
  Shift { vehicle, hours: Hours { ends: vehicle.free_at } }
}

fn Shift.add(edit self, take load: Load, closes: Moment) {
  @hours = @hours.with_load(load)
  is_late = @hours.ends - way_back(load) > closes
  @loads.push(load)
  if is_late and @loads.find_max_by(each => way_back(each)) is some(at) {
    @loads.push(@loads.remove(at))
  }
}

fn Shift.remove(edit self, at: Size) {
  @hours = @hours_without(at)
  _ = @loads.remove(at)
}

fn Shift.hours_without(self, left_out: Size) -> Hours {
  var hours = Hours { ends: @vehicle.free_at }
  for at, load in @loads {
    if at != left_out { hours = hours.with_load(load) }
  }

  hours
}

// When some loads end. The last of them may be on its way back at closing time, so most is gained
// by ending with the one whose way back is `longest`.
data Hours { ends: Moment, longest: Duration = 0s }

fn Hours.with_load(self, load: Load) -> Hours {
  Hours { ends: @ends + (load.returns - load.starts), longest: max(@longest, way_back(load)) }
}

fn Hours.allow(self, load: Load, closes: Moment) -> Bool {
  Hours { ends, longest } = @with_load(load)
  ends - longest <= closes
}

// From its last arrival.
fn way_back(load: Load) -> Duration { load.returns - load.drops[load.drops.size - 1].arrives }

fn can_take(vehicle: Vehicle, load: Load, applicants: [Applicant]) -> Bool {
  load.liters() <= vehicle.capacity and load.drops.all(drop => {
    drop.order < applicants.size
      and fits_lane(vehicle.width, applicants[drop.order].lane_width)
      and is_worth_a_stop(drop.liters, applicants[drop.order].turn.smallest, vehicle.capacity)
  })
}

// Times the loads. Nothing above is proved, so this panics unless they're safe.
fn checked(sources: [Source], applicants: [Applicant], proposed: Timetable) -> Timetable {
  claim is_safe(result, sources, applicants)

  timetable = List.filled_by(sources.size, at => checked_at(sources[at], applicants, proposed[at]))
  carried = outcomes.carried(timetable, applicants.size)
  if any at, liters in carried { liters > applicants[at].need.room } {
    panic("a move overfills a tank")
  }

  timetable
}

fn checked_at(source: Source, applicants: [Applicant], take own: List<Load>) -> List<Load> {
  claim source.can_carry(result, sites_of(applicants))

  if own.any(load => load.vehicle >= source.vehicles.size) { panic("a move has no tanker") }
  loads.retime(source.position, source.vehicles, edit own, one => applicants[one].position)
  fits = own.all(load => {
    not load.drops.is_empty()
      and stops_once(load.drops)
      and can_take(source.vehicles[load.vehicle], load, applicants)
  })

  if not fits or liters_on(own) > source.water { panic("a move doesn't fit") }
  own
}

fn stops_once(drops: [Drop]) -> Bool {
  claim result == loads.are_distinct(drops)

  every later in 0..drops.size {
    every earlier in 0..later { drops[earlier].order != drops[later].order }
  }
}
