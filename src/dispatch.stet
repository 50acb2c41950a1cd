// The routes by which dispatchers send trips out, take that back, and record their deliveries.
part proofs/dispatch

import error
import json { Json }
import time { Date }
import server/http { Request, Response }
import server/verbs { Verbs }
import ./access { Dispatcher }
import ./calendar
import ./deliveries
import ./state { State, database }
import ./taking_back
import ./tank { Liters }
import ./trip { Departure, Trip }
import ./valid { Tally, is_revised, is_valid, load_of }
import ./views { TripView, trip_view }

pub fn add_routes(edit router: http.Router<Text>) {
  router.read("GET /trips", list_on_road)
  router.read("GET /trips/:id", show)
  router.write("POST /trips/:id/departure", depart)
  router.write("DELETE /trips/:id/departure", cancel_departure)
  router.write("POST /trips/:id/deliveries", record_delivery)
}

data Trips is Json { items: List<TripView> }

// There's at most one for each tanker.
fn list_on_road(_: Dispatcher, request: Request) -> Trips {
  database.read(request, state => {
    on_road = state.trips.all_by(it => it.on_road).to_list()
    Trips { items: on_road.map(((id, trip)) => trip_view(state, id, trip)) }
  })
}

fn show(_: Dispatcher, request: Request, id: Str) -> TripView {
  database.read(request, state => trip_view(state, id, error.found(state.trips.get(id))))
}

fn depart(dispatcher: Dispatcher, request: Request, id: Str) -> Response {
  database.write(request, dispatcher, (state, tx) => {
    send(edit state, id, tx.now)
    http.json_of(200, trip_view(state, id, state.trip(id)))
  })
}

// While the trip is sent its water counts as drawn, so neither rationing nor booking touches it.
pub fn send(edit state: State, id: Str, now: Moment) {
  claim if succeeds and is_valid(old state) { is_revised(state, old state) }

  var trip = error.found(state.trips.get(id))
  if trip.is_sent() {
    fail error.conflict("the trip has already been sent", code: "already_sent")
  }

  if now >= calendar.closes(trip.day) { fail error.conflict("that day is over", code: "day_over") }

  // An early tanker could find nobody waiting, and less room than was estimated.
  if now < trip.starts {
    fail error.conflict("the trip isn't due to start yet", code: "too_early")
  }

  if state.trips.count_by(it => it.on_road, trip.tanker) > 0 {
    fail error.conflict("record the tanker's earlier deliveries first", code: "tanker_on_road")
  }

  spec unsent = trip
  trip.departure = Departure { at: now, liters: trip.liters(), marks_cuts: true }
  spec sent = trip
  state.trips.put(id, trip)
  proof sending_keeps_it_valid(state, old state, id, unsent, sent)
}

fn cancel_departure(dispatcher: Dispatcher, request: Request, id: Str) -> Response {
  database.write(request, dispatcher, (state, tx) => {
    take_back(edit state, id, tx.now)
    http.empty(204)
  })
}

// The dispatcher says that the tanker was never filled.
pub fn take_back(edit state: State, id: Str, now: Moment) {
  claim if succeeds and is_valid(old state) {
    is_revised(state, old state) and taking_back.is_taken_back(state, old state, id)
  }

  // So recorded water stays drawn.
  claim if succeeds { taking_back.is_unrecorded(old state, id) }
  claim if fails { identical(state, old state) }
  claim succeeds
    == (taking_back.is_unrecorded(old state, id)
      and (old state).trips.row(id) is some(trip)
      and now < calendar.closes(trip.day))

  trip = error.found(state.trips.get(id))
  if not trip.is_sent() {
    fail error.conflict("the trip hasn't been sent", code: "not_sent")
  }

  if trip.has_record() {
    fail error.conflict("one of the trip's deliveries is recorded", code: "already_delivered")
  }

  if now >= calendar.closes(trip.day) { fail error.conflict("that day is over", code: "day_over") }
  taking_back.unsend(edit state, id, now)
}

// `at` is when the water went in, if that wasn't just now.
pub data DeliveryNote is Json { building: Text, liters: Liters, at: Moment? = none }

fn record_delivery(
  dispatcher: Dispatcher,
  request: Request,
  id: Str,
  note: DeliveryNote,
) -> Response {
  database.write(request, dispatcher, (state, tx) => {
    deliver(edit state, id, note, tx.now)
    http.json_of(200, trip_view(state, id, state.trip(id)))
  })
}

pub fn deliver(edit state: State, id: Str, note: DeliveryNote, now: Moment) {
  claim if succeeds and is_valid(old state) { is_revised(state, old state) }

  trip = error.found(state.trips.get(id))
  departure = trip.departure else fail error.conflict("the trip hasn't been sent", code: "not_sent")
  stop = trip.stops.first_where(each => each.building == note.building)
    else fail error.bad_request("the trip doesn't stop at that building", code: "unknown_stop")
  if stop.delivered is not none {
    fail error.conflict("that delivery is already recorded", code: "already_delivered")
  }

  others = trip.stops.filter(each => each.building != note.building)
  if note.liters + others.sum(each => Int(each.delivered else each.liters)) > departure.liters {
    fail error.conflict("the tanker didn't have that much for this stop", code: "over_load")
  }

  // Times are shown in whole seconds.
  if note.at is some(at) and not (departure.at.round_down(1s) <= at <= now) {
    fail error.bad_request("the time has to be between the departure and now", code: "bad_time")
  }

  if note.at is none
      and note.liters > 0
      and state.building(note.building).reported_at > departure.at {
    fail error.conflict(
      "a level reported since the trip was sent may include this water, so give its time as `at`",
      code: "time_needed",
    )
  }

  deliveries.record_delivery(edit state, trip.visit(id, stop), note.liters, note.at else now, now)
}
