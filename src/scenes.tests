// Steps that the tests of the running server share.
import json
import server/scenarios { Reply, TestClient, anonymous, as_user }

// A scene starts on this day, just after 14:30 in Chennai.
pub const today = "2027-03-01"
pub const tomorrow = "2027-03-02"

pub fn sign_up(name: Str) -> TestClient {
  as_user(name).with_login(anonymous().post("/join", "name={name}&password={name}+password", :form))
}

pub fn log_in(name: Str) -> TestClient {
  as_user(name)
    .with_login(anonymous().post("/login", "name={name}&password={name}+password", :form))
}

// Twenty residents use 2,700 liters a day.
pub fn register(
  caretaker: TestClient,
  door: Str,
  level: Int = 0,
  size: Int = 6_000,
  lane: Str = "Mada Street",
) -> Reply {
  tank = json.object().put("size_liters", size).put("level_liters", level).put("residents", 20)
  body = json.object()
    .put("name", "Flats at {door}")
    .put("door", door)
    .object("lane", json.object().put("pincode", 600_004).put("name", lane))
    .object("location", json.object().put("latitude", 13.034).put("longitude", 80.27))
    .object("tank", tank)
  caretaker.post("/buildings", body.finish())
}

// Returns the id of what a request created.
pub fn created(reply: Reply) -> Text {
  expect reply.status() == 201
  reply.text_at("id")
}

// By default it's 2.2 km north of the buildings.
pub fn add_point(dispatcher: TestClient, latitude: F64 = 13.054) -> Text {
  location = json.object().put("latitude", latitude).put("longitude", 80.27)
  created(
    dispatcher.post(
      "/filling-points",
      json.object().put("name", "Royapettah").object("location", location).finish(),
    )
  )
}

pub fn tanker_json(
  point: Str,
  plate: Str,
  capacity: Int = 9_000,
  width: Int = 240,
  in_service: Bool = true,
) -> Text {
  json.object()
    .put("plate", plate)
    .put("capacity_liters", capacity)
    .put("width_cm", width)
    .put("filling_point", point)
    .put("in_service", in_service)
    .finish()
}

pub fn add_tanker(
  dispatcher: TestClient,
  point: Str,
  plate: Str,
  capacity: Int = 9_000,
  width: Int = 240,
) -> Text {
  created(dispatcher.post("/tankers", tanker_json(point, plate, capacity, width)))
}

// Registers a building and asks for water for it. Returns its id.
pub fn ask_for(
  caretaker: TestClient,
  door: Str,
  level: Int = 0,
  size: Int = 6_000,
  lane: Str = "Mada Street",
) -> Text {
  id = created(register(caretaker, door, level, size, lane))
  expect caretaker.post("/buildings/{id}/request", "").status() == 201
  id
}

pub fn allow(dispatcher: TestClient, point: Str, liters: Int, day: Str = today) -> Reply {
  dispatcher.put("/days/{day}/allowances/{point}", json.object().put("liters", liters).finish())
}

pub fn set_smallest(dispatcher: TestClient, liters: Int) -> Reply {
  dispatcher.put("/smallest-delivery", json.object().put("liters", liters).finish())
}

// One filling point and tanker, and two neighbors with no and one day of supply, booked on one trip
// with 5,400 and 2,700 liters.
pub data Street {
  admin: TestClient,
  ann: TestClient,
  point: Text,
  tanker: Text,
  dry: Text,
  wetter: Text,
}

pub fn booked_street() -> Street {
  (admin, ann) = (log_in("admin"), sign_up("ann"))
  point = add_point(admin)
  tanker = add_tanker(admin, point, "TN 09 AB 1234")
  (dry, wetter) = (ask_for(ann, "1", size: 5_400), ask_for(ann, "2", level: 2_700, size: 5_400))
  street = Street { admin, ann, point, tanker, dry, wetter }
  street.allow(20_000)
  street.book()
  street
}

pub fn Street.allow(self, liters: Int, day: Str = today) {
  expect allow(@admin, @point, liters, day).status() == 200
}

pub fn Street.book(self, day: Str = today) {
  expect @admin.post("/days/{day}/bookings", "").status() == 200
}

pub fn Street.day_of(self, building: Str, day: Str = today) -> Reply {
  @ann.get("/buildings/{building}/days/{day}")
}

pub fn Street.liters(self, day: Str = today) -> List<Int> {
  [@dry, @wetter].map(id => @day_of(id, day).int_at("booked_liters"))
}
