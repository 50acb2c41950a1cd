// The routes by which dispatchers enter filling points, tankers and narrow lanes.
import error
import format { Flat }
import json { Json }
import server/http { Created, Request, Response }
import server/verbs { Verbs }
import ./access { Dispatcher, Member }
import ./address { Lane, Name, Pincode }
import ./fitting
import ./pages { Page, Paging }
import ./state { FillingPoint, NarrowLane, State, Tanker, Width, database }

pub fn add_routes(edit router: http.Router<Text>) {
  // allow(mass-assignment): dispatchers set every field
  router.write("POST /filling-points", add_point)

  // allow(mass-assignment): dispatchers set every field
  router.write("PUT /filling-points/:id", change_point)
  router.read("GET /filling-points", list_points)

  // allow(mass-assignment): dispatchers set every field
  router.write("POST /tankers", add_tanker)

  // allow(mass-assignment): dispatchers set every field
  router.write("PUT /tankers/:id", change_tanker)
  router.read("GET /tankers", list_tankers)
  router.write("PUT /narrow-lanes/:pincode/:name*", set_lane)
  router.write("DELETE /narrow-lanes/:pincode/:name*", clear_lane)
  router.read("GET /narrow-lanes", list_lanes)
}

data PointView is Json { id: Text, point: Flat<FillingPoint> }

fn add_point(dispatcher: Dispatcher, request: Request, point: FillingPoint) -> Response {
  database.write(request, dispatcher, (state, tx) => {
    id = tx.new_id()
    state.filling_points.insert(id, point)
    Created(PointView { id, point: Flat(point) }).respond()
  })
}

fn change_point(
  dispatcher: Dispatcher,
  request: Request,
  id: Str,
  point: FillingPoint,
) -> Response {
  database.write(request, dispatcher, (state, _) => {
    if not state.filling_points.has(id) { fail error.not_found() }
    state.filling_points.put(id, point)
    http.json_of(200, PointView { id, point: Flat(point) })
  })
}

fn list_points(_: Dispatcher, request: Request, paging: Paging) -> Page<PointView> {
  database.read(request, state => {
    rows = state.filling_points.all()
    Page.of(rows.page(paging.from, paging.limit, (id, point) => PointView {
      id,
      point: Flat(point),
    }))
  })
}

data TankerView is Json { id: Text, tanker: Flat<Tanker> }

fn add_tanker(dispatcher: Dispatcher, request: Request, tanker: Tanker) -> Response {
  database.write(request, dispatcher, (state, tx) => {
    id = tx.new_id()
    check_tanker(state, id, tanker)
    state.tankers.insert(id, tanker)
    Created(TankerView { id, tanker: Flat(tanker) }).respond()
  })
}

fn change_tanker(dispatcher: Dispatcher, request: Request, id: Str, tanker: Tanker) -> Response {
  database.write(request, dispatcher, (state, tx) => {
    if not state.tankers.has(id) { fail error.not_found() }
    check_tanker(state, id, tanker)
    state.tankers.put(id, tanker)
    fitting.fit_to_tanker(edit state, id, tx.now)
    http.json_of(200, TankerView { id, tanker: Flat(tanker) })
  })
}

fn check_tanker(state: State, id: Str, tanker: Tanker) {
  if not state.filling_points.has(tanker.filling_point) {
    fail error.bad_request("there is no such filling point", code: "unknown_filling_point")
  }

  if state.tankers.has_conflict(id, tanker) {
    fail error.conflict("another tanker has that plate", code: "plate_taken")
  }
}

fn list_tankers(_: Dispatcher, request: Request, paging: Paging) -> Page<TankerView> {
  database.read(request, state => {
    rows = state.tankers.all()
    Page.of(rows.page(paging.from, paging.limit, (id, tanker) => TankerView {
      id,
      tanker: Flat(tanker),
    }))
  })
}

data LaneWidth is Json { width_cm: Width }

fn set_lane(
  dispatcher: Dispatcher,
  request: Request,
  pincode: Pincode,
  name: http.WithSlashes,
  width: LaneWidth,
) -> Response {
  narrow = NarrowLane { lane: lane_in_path(pincode, name), width_cm: width.width_cm }
  database.write(request, dispatcher, (state, tx) => {
    state.narrow_lanes.put(narrow.lane.key(), narrow)
    fitting.fit_to_lane(edit state, narrow.lane, tx.now)
    http.json_of(200, narrow)
  })
}

fn clear_lane(
  dispatcher: Dispatcher,
  request: Request,
  pincode: Pincode,
  name: http.WithSlashes,
) -> Response {
  key = lane_in_path(pincode, name).key()
  database.write(request, dispatcher, (state, _) => {
    if not state.narrow_lanes.has(key) { fail error.not_found() }
    state.narrow_lanes.remove(key)
    http.empty(204)
  })
}

fn lane_in_path(pincode: Pincode, name: http.WithSlashes) -> Lane {
  Lane { pincode, name: error.found(Name.of(name.text)) }
}

// Caretakers may read this too, to spell their lane as the dispatchers do.
fn list_lanes(_: Member, request: Request, paging: Paging) -> Page<NarrowLane> {
  database.read(request, state => {
    Page.of(state.narrow_lanes.all().page(paging.from, paging.limit, (_, narrow) => narrow))
  })
}
