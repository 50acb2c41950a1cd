// The routes by which dispatchers run a day.
import error
import json { Json }
import time { Date }
import server/http { Request, Response }
import server/verbs { Verbs }
import ./access { Dispatcher }
import ./booking
import ./calendar
import ./falls
import ./pages { Page, Paging }
import ./state { Allowance, State, database }
import ./views { BuildingDay, TripView }

pub fn add_routes(edit router: http.Router<Text>) {
  router.read("GET /days/:day", show)
  router.read("GET /days/:day/bookings", list_bookings)
  router.read("GET /days/:day/trips", list_trips)

  // These can work through the whole queue, which takes more CPU time than a request usually gets,
  // and more memory if every building has many filling points in reach.
  router.with(http.Options { time_limit: 5m, cpu: 60s, memory: 1 << 30 }, group => {
    group.write("PUT /days/:day/allowances/:id", set_allowance)
    group.write("POST /days/:day/bookings", book)
  })
}

data PointDay is Json {
  filling_point: Text,
  name: Text,
  allowance_liters: Allowance,
  booked_liters: Int,
  drawn_liters: Int,
  trips: Int,
}

fn point_day(state: State, day: Date, id: Str) -> PointDay {
  trips = state.trips_from(day, id)
  PointDay {
    filling_point: id,
    name: state.filling_point(id).name,
    allowance_liters: state.allowance(day, id),
    booked_liters: trips.sum(((_, trip)) => trip.liters()),
    drawn_liters: state.drawn(day, id),
    trips: trips.size,
  }
}

data DayView is Json { day: Date, filling_points: List<PointDay> }

fn day_view(state: State, day: Date) -> DayView {
  DayView {
    day,
    filling_points: state.filling_points.all().keys().map(id => point_day(state, day, id)),
  }
}

fn show(_: Dispatcher, request: Request, day: Date) -> DayView {
  database.read(request, state => day_view(state, day))
}

data NewAllowance is Json { liters: Allowance }

fn set_allowance(
  dispatcher: Dispatcher,
  request: Request,
  day: Date,
  id: Str,
  new: NewAllowance,
) -> Response {
  database.write(request, dispatcher, (state, tx) => {
    if not state.filling_points.has(id) { fail error.not_found() }
    if day < calendar.current_day(tx.now) {
      fail error.conflict("that day is over", code: "day_over")
    }

    falls.set_allowance(edit state, day, id, new.liters, tx.now)
    http.json_of(200, point_day(state, day, id))
  })
}

fn book(dispatcher: Dispatcher, request: Request, day: Date) -> Response {
  database.write(request, dispatcher, (state, tx) => {
    if day != calendar.current_day(tx.now) {
      fail error.conflict(
        "today can be booked until 20:00, and tomorrow from then on",
        code: "not_current_day",
      )
    }

    booking.book(edit state, edit tx)
    http.json_of(200, day_view(state, day))
  })
}

fn list_bookings(_: Dispatcher, request: Request, day: Date, paging: Paging) -> Page<BuildingDay> {
  now = Clock.now()
  database.read(request, state => {
    rows = state.allotments.all().under(day)
    Page.of(
      rows.page(paging.from, paging.limit, ((_, id), _) => views.building_day(state, day, id, now))
    )
  })
}

fn list_trips(_: Dispatcher, request: Request, day: Date, paging: Paging) -> Page<TripView> {
  database.read(request, state => {
    rows = state.trips.all_by(it => it.start).under(day)
    Page.of(rows.page(paging.from, paging.limit, (id, trip) => views.trip_view(state, id, trip)))
  })
}
