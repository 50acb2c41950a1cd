// The routes by which dispatchers run a day.
import error
import json { Json }
import time { Date }
import server/http { Request, Response }
import server/verbs { Verbs }
import ./access { Dispatcher }
import ./calendar
import ./revisions
import ./state { Allowance, State, database }

pub fn add_routes(edit router: http.Router<Text>) {
  router.read("GET /days/:day", show)
  router.write("PUT /days/:day/allowances/:id", set_allowance)
}

data PointDay is Json { filling_point: Text, name: Text, allowance_liters: Allowance }

fn point_day(state: State, day: Date, id: Str) -> PointDay {
  PointDay {
    filling_point: id,
    name: state.filling_point(id).name,
    allowance_liters: state.allowance(day, id),
  }
}

data DayView is Json { day: Date, filling_points: List<PointDay> }

fn day_view(state: State, day: Date) -> DayView {
  DayView {
    day,
    filling_points: state.filling_points.all().keys().map(id => point_day(state, day, id)),
  }
}

fn show(_: Dispatcher, request: Request, day: Date) -> DayView {
  database.read(request, state => day_view(state, day))
}

data NewAllowance is Json { liters: Allowance }

fn set_allowance(
  dispatcher: Dispatcher,
  request: Request,
  day: Date,
  id: Str,
  new: NewAllowance,
) -> Response {
  database.write(request, dispatcher, (state, tx) => {
    if not state.filling_points.has(id) { fail error.not_found() }
    if day < calendar.current_day(tx.now) {
      fail error.conflict("that day is over", code: "day_over")
    }

    state.allowances.put((day, id), new.liters)
    revisions.fit_to_allowance(edit state, day, id, tx.now)
    http.json_of(200, point_day(state, day, id))
  })
}
