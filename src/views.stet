// How bookings are shown to caretakers and dispatchers.
import json { Json }
import time { Date }
import ./address { Lane, Location }
import ./calendar { local_text }
import ./cuts { Cut }
import ./state { State }
import ./tank { Liters }
import ./trip { Stop, Trip, Visit }

pub data Period is Json { from: Text, until: Text }

fn arrival_period(stop: Stop) -> Period {
  Period { from: local_text(stop.arrives), until: local_text(stop.arrives + 1h) }
}

pub data CutView is Json { at: Text, liters: Int, reason: Text, explanation: Text }

fn cut_view(cut: Cut) -> CutView {
  CutView {
    at: local_text(cut.at),
    liters: cut.liters,
    reason: cut.reason.code(),
    explanation: cut.reason.explanation(),
  }
}

pub type Status = booked | missed | on_its_way | done

fn status(visit: Visit, now: Moment) -> Status {
  if visit.stop.delivered is not none { return :done }
  if visit.is_sent { return :on_its_way }
  if visit.has_lapsed(now) { :missed } else { :booked }
}

pub data Delivery is Json {
  status: Status,
  liters: Int,
  delivered_liters: Liters?,
  arrival: Period,
  plate: Text,
}

// One building's day. It says nothing of the neighbors who share its trips.
pub data BuildingDay is Json {
  building: Text,
  day: Date,
  wanted_liters: Int,
  booked_liters: Int,
  deliveries: List<Delivery>,
  cuts: List<CutView>,
}

pub fn building_day(state: State, day: Date, building: Str, now: Moment) -> BuildingDay {
  (allotment, visits) = (state.allotment(day, building), state.visits_on(day, building))
  BuildingDay {
    building,
    day,
    wanted_liters: allotment.wanted,
    booked_liters: trip.total_liters(visits),
    deliveries: visits.map(visit => Delivery {
      status: status(visit, now),
      liters: visit.stop.liters,
      delivered_liters: visit.stop.delivered,
      arrival: arrival_period(visit.stop),
      plate: state.tanker(visit.tanker).plate,
    }),
    cuts: allotment.cuts.map(cut_view),
  }
}

pub data Address is Json { name: Text, door: Text, lane: Lane, location: Location }

// A building that has since been removed has no address.
pub data StopView is Json {
  building: Text,
  address: Address?,
  liters: Int,
  delivered_liters: Liters?,
  arrival: Period,
}

pub data TripView is Json {
  id: Text,
  tanker: Text,
  plate: Text,
  filling_point: Text,
  starts: Text,
  returns: Text,
  sent_at: Text?,
  liters: Int,
  stops: List<StopView>,
}

pub fn trip_view(state: State, id: Str, trip: Trip) -> TripView {
  TripView {
    id,
    tanker: trip.tanker,
    plate: state.tanker(trip.tanker).plate,
    filling_point: trip.filling_point,
    starts: local_text(trip.starts),
    returns: local_text(trip.due_back()),
    sent_at: trip.departure.map(departure => local_text(departure.at)),
    liters: trip.liters(),
    stops: trip.stops.map(stop => StopView {
      building: stop.building,
      address: state.buildings.read(stop.building, row => Address {
        name: row.name,
        door: row.door,
        lane: row.lane,
        location: row.location,
      }),
      liters: stop.liters,
      delivered_liters: stop.delivered,
      arrival: arrival_period(stop),
    }),
  }
}
