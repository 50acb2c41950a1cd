// The routes by which caretakers keep their buildings.
import error
import json { Json }
import server/http { Created, Reply, Request, Response, SignedIn }
import server/saved_state { Tx }
import server/verbs { Verbs }
import ./address { Lane, Location, Name }
import ./state { database, Building, State }
import ./tank { Liters, Residents, Tank, TankSize }

pub fn add_routes(edit router: http.Router<Text>) { router.write("POST /buildings", register) }

data TankReport is Json { size_liters: TankSize, level_liters: Liters, residents: Residents }

fn TankReport.tank(self, now: Moment) -> Tank {
  if @level_liters > @size_liters {
    fail error.bad_request("the level is more than the tank holds", code: "level_over_size")
  }

  Tank { size: @size_liters, residents: @residents, level: @level_liters, as_of: now }
}

data BuildingView is Json {
  id: Text,
  name: Text,
  door: Text,
  lane: Lane,
  location: Location,
  tank: TankReport,
}

fn view(id: Str, building: Building) -> BuildingView {
  Building { name, door, lane, location, tank, .. } = building
  report = TankReport {
    size_liters: tank.size,
    level_liters: tank.level,
    residents: tank.residents,
  }

  BuildingView { id, name, door, lane, location, tank: report }
}

data NewBuilding is Json {
  name: Name,
  door: Name,
  lane: Lane,
  location: Location,
  tank: TankReport,
}

fn register(caller: SignedIn<Text>, request: Request, new: NewBuilding) -> Response {
  database.write(request, caller, (state, tx) => {
    NewBuilding { name, door, lane, location, tank: report } = new
    building = Building {
      caretaker: tx.user_id,
      name,
      door,
      lane,
      location,
      tank: report.tank(tx.now),
    }

    id = tx.new_id()
    if state.buildings.has_conflict(id, building) {
      fail error.conflict("that address is already registered", code: "address_taken")
    }

    state.buildings.insert(id, building)
    Created(view(id, building)).respond()
  })
}

// Deletes the buildings of a member who has left. The library calls it as that member.
pub fn remove_member(edit state: State, edit tx: Tx, _member_id: Str) {
  for id in state.buildings.all_with_key(it => it.caretaker, tx.user_id).keys() {
    state.buildings.remove(id)
  }
}
