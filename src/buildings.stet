// The routes by which caretakers keep their buildings.
import error
import json { Json }
import server/http { Created, Request, Response }
import server/saved_state { Tx }
import server/verbs { Verbs }
import ./access { Member }
import ./address { Lane, Location, Name }
import ./calendar
import ./pages { Page, Paging }
import ./reports
import ./smallest { Smallest }
import ./state { Building, State, database }
import ./tank { Days, Liters, Residents, Tank, TankSize, days_of_supply }
import ./valid { is_revised, is_valid }
import ./withdrawals

pub fn add_routes(edit router: http.Router<Text>) {
  router.write("POST /buildings", register)
  router.read("GET /buildings", list)
  router.read("GET /buildings/:id", show)
  router.write("PUT /buildings/:id/tank", report_tank)
  router.write("DELETE /buildings/:id", remove)
}

data TankReport is Json { size_liters: TankSize, level_liters: Liters, residents: Residents }

fn TankReport.tank(self, now: Moment) -> Tank {
  if @level_liters > @size_liters {
    fail error.bad_request("the level is more than the tank holds", code: "level_over_size")
  }

  Tank { size: @size_liters, residents: @residents, level: @level_liters, as_of: now }
}

data Estimate is Json {
  level_liters: Liters,
  room_liters: Liters,
  days_of_supply: Days,
  runs_dry_at: Text,
}

data BuildingView is Json {
  id: Text,
  name: Text,
  door: Text,
  lane: Lane,
  location: Location,
  tank: TankReport,
  tank_as_of: Text,
  estimate: Estimate,
  smallest_delivery_liters: Smallest,
}

fn view(state: State, id: Str, building: Building, now: Moment) -> BuildingView {
  Building { name, door, lane, location, tank, .. } = building
  BuildingView {
    id,
    name,
    door,
    lane,
    location,
    tank: TankReport {
      size_liters: tank.size,
      level_liters: tank.level,
      residents: tank.residents,
    },
    tank_as_of: calendar.local_text(tank.as_of),
    estimate: Estimate {
      level_liters: tank.level_at(now),
      room_liters: tank.room_at(now),
      days_of_supply: days_of_supply(tank.level_at(now), tank.residents),
      runs_dry_at: calendar.local_text(tank.runs_dry_at()),
    },
    smallest_delivery_liters: smallest.for_tank(tank, state.smallest_delivery),
  }
}

data NewBuilding is Json {
  name: Name,
  door: Name,
  lane: Lane,
  location: Location,
  tank: TankReport,
}

fn register(member: Member, request: Request, new: NewBuilding) -> Response {
  database.write(request, member.caller, (state, tx) => {
    NewBuilding { name, door, lane, location, tank: report } = new
    building = Building {
      caretaker: tx.user_id,
      name,
      door,
      lane,
      location,
      tank: report.tank(tx.now),
      reported_at: tx.now,
    }

    if state.buildings.count_by(it => it.address, building.address()) > 0 {
      fail error.conflict("that address is already registered", code: "address_taken")
    }

    id = tx.new_id()
    state.buildings.insert(id, building)
    Created(view(state, id, building, tx.now)).respond()
  })
}

fn list(member: Member, request: Request, paging: Paging) -> Page<BuildingView> {
  now = Clock.now()
  database.read(request, state => {
    Page.of(
      if access.sees_every_building(member) {
        state.buildings.all()
          .page(paging.from, paging.limit, (id, building) => view(state, id, building, now))
      } else {
        own = state.buildings.all_with_key(it => it.caretaker, member.caller.id)
        own.page(paging.from, paging.limit, (id, building) => view(state, id, building, now))
      }
    )
  })
}

fn show(member: Member, request: Request, id: Str) -> BuildingView {
  now = Clock.now()
  database.read(request, state => view(state, id, access.building(state, member, id), now))
}

fn report_tank(member: Member, request: Request, id: Str, report: TankReport) -> Response {
  database.write(request, member.caller, (state, tx) => {
    _ = access.building(state, member, id)
    reports.report_tank(edit state, id, report.tank(tx.now), tx.now)
    http.json_of(200, view(state, id, state.building(id), tx.now))
  })
}

fn remove(member: Member, request: Request, id: Str) -> Response {
  database.write(request, member.caller, (state, tx) => {
    _ = access.building(state, member, id)
    withdrawals.withdraw(edit state, id, tx.now)
    state.buildings.remove(id)
    http.empty(204)
  })
}

// Deletes the buildings of a member who has left. The library calls it as that member.
pub fn remove_member(edit state: State, edit tx: Tx, _member_id: Str) {
  claim if is_valid(old state) { is_revised(state, old state) }
  claim every id: Text {
    state.requests.row(id) is none or state.requests.row(id) == (old state).requests.row(id)
  }

  for id in state.buildings.all_with_key(it => it.caretaker, tx.user_id).keys() {
    invariant if is_valid(old state) { is_revised(state, old state) }

    withdrawals.abandon(edit state, id, tx.now)
    state.buildings.remove(id)
  }
}
