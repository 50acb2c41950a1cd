// One journey of one tanker, from its filling point and back.
import time { Date }
import ./calendar
import ./tank { Liters }
import ./valid { Tally, awaits, is_part_of, is_sound }

// `arrives` begins the stop's arrival period. `liters` is what's assigned to it, and `delivered` is
// what really went in. It `is_cut_too_small` if a cut would have dropped it, but it had been sent.
pub data Stop {
  building: Text,
  liters: Liters,
  arrives: Moment,
  delivered: Liters? = none,
  is_cut_too_small: Bool = false,
}

// No building has two stops on one trip.
pub data Trip {
  day: Date,
  filling_point: Text,
  tanker: Text,
  starts: Moment,
  returns: Moment,
  stops: List<Stop>,
  departure: Departure? = none,
}

// `liters` is what the tanker was filled with, which stays the same if a stop is cut later. It
// `marks_cuts` unless it's from a release that had no `is_cut_too_small`.
pub data Departure { at: Moment, liters: Liters, marks_cuts: Bool = false }

pub fn Trip.is_sent(self) -> Bool { @departure is not none }

pub fn Trip.has_record(self) -> Bool { @stops.any(stop => stop.delivered is not none) }

pub fn Trip.may_be_cut_too_small(self, stop: Stop) -> Bool {
  sent = @departure else return false
  if sent.marks_cuts { stop.is_cut_too_small } else { @liters() < sent.liters }
}

// The trip with no departure, and without the stops that were cut to nothing while it had one.
pub fn Trip.unsent(self) -> Trip {
  claim result.is_unsent(self)

  left = @stops.filter(stop => stop.liters > 0)
  Trip {
    ..self,
    stops: left.map(stop => Stop { ..stop, is_cut_too_small: false }),
    departure: none,
  }
}

pub spec fn Trip.is_unsent(self, sent: Trip) -> Bool {
  self == Trip { ..sent, stops: @stops, departure: none }
    and (not valid.stops_once(sent.stops) or valid.stops_once(@stops))
    and (every stop in @stops {
      stop.liters > 0 and any earlier in sent.stops {
        earlier.building == stop.building and earlier.delivered == stop.delivered
      }
    })
    and every tally: Tally {
      if tally is :on_day(_, _) | :due_by(_, _) { tally.on_trip(self) == tally.on_trip(sent) }
    }
}

// A tanker that was sent late is back late.
pub fn Trip.due_back(self) -> Moment {
  @returns + ((@departure?.at else @starts) - @starts).round_down(1m)
}

pub fn Trip.liters(self) -> Int { @stops.sum(stop => Int(stop.liters)) }

pub fn Trip.stop_at(self, building: Str) -> edit Stop {
  @stops.first_where(stop => stop.building == building) else panic("the trip doesn't stop there")
}

pub fn Trip.mark_delivered(edit self, building: Str, liters: Liters) {
  claim is_part_of(self, old self)
  claim if is_sound(old self) and @departure is not none {
    is_sound(self) and every stop in @stops { not awaits(stop, building) }
  }

  claim every tally: Tally { tally.on_trip(self) <= tally.on_trip(old self) }
  claim every day: Date {
    every id: Text {
      Tally.on_day(day, id).on_trip(self) == Tally.on_day(day, id).on_trip(old self)
    }
  }

  @stop_at(building).delivered = liters
}

// A stop that's cut to nothing is dropped. But once a trip is sent its stops stay, since the driver
// may already have made them.
pub fn Trip.cut_stop(edit self, stop: Stop, kept: Liters, is_too_small: Bool) {
  proved require kept < stop.liters
  claim if is_sound(old self) and (old @stops).has(stop) {
    is_part_of(self, old self)
      and (is_sound(self) or (@stops.size == 0 and @departure is none))
      and (@departure is none or @stops.size > 0)
      and (every other in old @stops { other.building == stop.building or @stops.has(other) })
      and (@departure is not none
        or every left in @stops { left.building != stop.building or left.liters == kept > 0 })
      and every tally: Tally {
        tally.on_trip(self)
          == tally.on_trip(old self)
            - if tally.at_stop(old self, stop) > 0 { stop.liters - kept } else { 0 }
      }
  }

  at = @stops.find_where(each => each.building == stop.building)
    else panic("the trip doesn't stop there")
  if kept == 0 and not @is_sent() {
    _ = @stops.remove(at)
  } else {
    @stops[at].liters = kept
    @stops[at].is_cut_too_small = is_too_small
  }
}

// Gives a stop that has been made some of the tanker's load that no stop is assigned.
pub fn Trip.restore_stop(edit self, building: Str, liters: Liters) {
  require @departure is some(sent) and @liters() + liters <= sent.liters
  claim @is_restored(old self, building, liters)

  at = @stops.find_where(each => each.building == building and each.delivered is not none)
    else panic("the trip hasn't stopped there")
  @stops[at].liters += liters
}

// Only the building's total for the day has changed.
pub spec fn Trip.is_restored(self, was: Trip, building: Text, liters: Int) -> Bool {
  self == Trip { ..was, stops: @stops }
    and @departure is not none
    and (not is_sound(was) or is_sound(self))
    and (every stop in @stops { stop.delivered is not none or was.stops.has(stop) })
    and every tally: Tally {
      tally.on_trip(self)
        == tally.on_trip(was) + if tally == :on_day(@day, building) { liters } else { 0 }
    }
}

// A stop, as its building sees it.
pub data Visit {
  trip: Text,
  day: Date,
  filling_point: Text,
  tanker: Text,
  is_sent: Bool,
  stop: Stop,
}

// Its day ended before it was sent. It stays stored until it's cut, by the next booking at the
// latest.
pub fn Visit.has_lapsed(self, now: Moment) -> Bool { not @is_sent and now >= calendar.closes(@day) }

pub fn Trip.visit(self, id: Str, stop: Stop) -> Visit {
  Visit {
    trip: id,
    day: @day,
    filling_point: @filling_point,
    tanker: @tanker,
    is_sent: @is_sent(),
    stop,
  }
}

pub fn total_liters(visits: [Visit]) -> Int { visits.sum(visit => Int(visit.stop.liters)) }
