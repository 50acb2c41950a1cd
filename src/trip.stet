// One journey of one tanker, from its filling point and back.
import time { Date }
import ./tank { Liters }

// `arrives` begins the stop's arrival period. `liters` is what's assigned to it, and `delivered` is
// what really went in.
pub data Stop { building: Text, liters: Liters, arrives: Moment, delivered: Liters? = none }

// No building has two stops on one trip.
pub data Trip {
  day: Date,
  filling_point: Text,
  tanker: Text,
  starts: Moment,
  returns: Moment,
  stops: List<Stop>,
  departure: Departure? = none,
}

// `liters` is what the tanker was filled with, which stays the same if a stop is cut later.
pub data Departure { at: Moment, liters: Liters }

pub fn Trip.is_sent(self) -> Bool { @departure is not none }

// A tanker that was sent late is back late.
pub fn Trip.due_back(self) -> Moment {
  @returns + ((@departure?.at else @starts) - @starts).round_down(1m)
}

pub fn Trip.liters(self) -> Int { @stops.sum(stop => Int(stop.liters)) }

pub fn Trip.stop_at(self, building: Str) -> edit Stop {
  @stops.first_where(stop => stop.building == building) else panic("the trip doesn't stop there")
}

// A stop, as its building sees it.
pub data Visit {
  trip: Text,
  day: Date,
  filling_point: Text,
  tanker: Text,
  is_sent: Bool,
  stop: Stop,
}

pub fn Trip.visit(self, id: Str, stop: Stop) -> Visit {
  Visit {
    trip: id,
    day: @day,
    filling_point: @filling_point,
    tanker: @tanker,
    is_sent: @is_sent(),
    stop,
  }
}

pub fn total_liters(visits: [Visit]) -> Int { visits.sum(visit => Int(visit.stop.liters)) }
