// The routes by which caretakers ask for water and see where they stand.
import error
import json { Json }
import time { Date }
import server/http { Request, Response }
import server/verbs { Verbs }
import ./access { Dispatcher, Member }
import ./calendar
import ./queue
import ./state { State, database }
import ./tank { Days, days_of_supply }
import ./views { BuildingDay }
import ./withdrawals

pub fn add_routes(edit router: http.Router<Text>) {
  router.write("POST /buildings/:id/request", ask)
  router.read("GET /buildings/:id/request", show)
  router.write("DELETE /buildings/:id/request", withdraw)
  router.read("GET /buildings/:id/days/:day", show_day)
  router.read("GET /queue", show_queue)
}

data Asked is Json { building: Text, asked_at: Text }

fn ask(member: Member, request: Request, id: Str) -> Response {
  database.write(request, member.caller, (state, tx) => {
    _ = access.building(state, member, id)
    is_repeat = state.requests.has(id)
    queue.ask(edit state, id, tx.now)
    asked = Asked { building: id, asked_at: calendar.local_text(state.request(id).asked_at) }
    http.json_of(if is_repeat { 200 } else { 201 }, asked)
  })
}

data QueueEntry is Json {
  place: Int,
  building: Text,
  name: Text,
  asked_at: Text,
  days_of_supply: Days,
  runs_dry_at: Text,
}

fn queue_entry(state: State, id: Str, place: Int, now: Moment) -> QueueEntry {
  (building, standing) = (state.building(id), queue.standing(state, id, now))
  QueueEntry {
    place,
    building: id,
    name: building.name,
    asked_at: calendar.local_text(state.request(id).asked_at),
    days_of_supply: days_of_supply(standing.held, standing.residents),
    runs_dry_at: calendar.local_text(building.tank.runs_dry_at()),
  }
}

fn show(member: Member, request: Request, id: Str) -> QueueEntry {
  now = Clock.now()
  database.read(request, state => {
    _ = access.building(state, member, id)
    if not state.requests.has(id) { fail error.not_found("the building has no open request") }
    queue_entry(state, id, queue.place(state, id, now), now)
  })
}

fn withdraw(member: Member, request: Request, id: Str) -> Response {
  database.write(request, member.caller, (state, tx) => {
    _ = access.building(state, member, id)
    if not state.requests.has(id) { fail error.not_found("the building has no open request") }
    withdrawals.withdraw(edit state, id, tx.now)
    http.empty(204)
  })
}

fn show_day(member: Member, request: Request, id: Str, day: Date) -> BuildingDay {
  now = Clock.now()
  database.read(request, state => {
    _ = access.building(state, member, id)
    views.building_day(state, day, id, now)
  })
}

data Queue is Json { items: List<QueueEntry> }

// The order changes as tanks drain, so this isn't sent in pages.
fn show_queue(_: Dispatcher, request: Request) -> Queue {
  now = Clock.now()
  database.read(request, state => {
    ids = queue.in_order(state, now)
    Queue { items: List.filled_by(ids.size, at => queue_entry(state, ids[at], at + 1, now)) }
  })
}
