// Steps that the tests of the running server share.
import json
import server/scenarios { Reply, TestClient, anonymous, as_user, move_clock }
import ./address { Latitude, Location }
import ./dispatch { DeliveryNote }
import ./samples { mylapore }
import ./tank { Liters }
import ./towns { noon }

// A scene starts on this day, just after 14:30 in Chennai.
pub const today = "2027-03-01"
pub const tomorrow = "2027-03-02"

// Moves the clock to just past this many minutes after 12:00, since a move can fall a few
// milliseconds short.
pub fn go_to(minutes: Int) { move_clock(noon + minutes * 1m + 100ms - Clock.now()) }

pub fn sign_up(name: Str) -> TestClient {
  as_user(name).with_login(anonymous().post("/join", "name={name}&password={name}+password", :form))
}

pub fn log_in(name: Str) -> TestClient {
  as_user(name)
    .with_login(anonymous().post("/login", "name={name}&password={name}+password", :form))
}

// Twenty residents use 2,700 liters a day.
pub fn register(
  caretaker: TestClient,
  door: Str,
  level: Int = 0,
  size: Int = 6_000,
  lane: Str = "Mada Street",
  location: Location = mylapore,
) -> Reply {
  tank = json.object().put("size_liters", size).put("level_liters", level).put("residents", 20)
  body = json.object()
    .put("name", "Flats at {door}")
    .put("door", door)
    .object("lane", json.object().put("pincode", 600_004).put("name", lane))
    .put("location", location)
    .object("tank", tank)
  caretaker.post("/buildings", body.finish())
}

// Returns the id of what a request created.
pub fn created(reply: Reply) -> Text {
  expect reply.status() == 201
  reply.text_at("id")
}

// Returns a refusal's status and code.
pub fn refusal(reply: Reply) -> Text { "{reply.status()} {reply.text_at("error")}" }

pub fn point_json(name: Str, location: Location) -> Text {
  json.object().put("name", name).put("location", location).finish()
}

// It's 2.2 km north of where buildings are by default.
pub fn add_point(dispatcher: TestClient) -> Text {
  location = Location { ..mylapore, latitude: 13.054 }
  created(dispatcher.post("/filling-points", point_json("Royapettah", location)))
}

pub fn tanker_json(
  point: Str,
  plate: Str,
  capacity: Int = 9_000,
  width: Int = 240,
  in_service: Bool = true,
) -> Text {
  json.object()
    .put("plate", plate)
    .put("capacity_liters", capacity)
    .put("width_cm", width)
    .put("filling_point", point)
    .put("in_service", in_service)
    .finish()
}

pub fn add_tanker(
  dispatcher: TestClient,
  point: Str,
  plate: Str,
  capacity: Int = 9_000,
  width: Int = 240,
) -> Text {
  created(dispatcher.post("/tankers", tanker_json(point, plate, capacity, width)))
}

// Registers a building and asks for water for it. Returns its id.
pub fn ask_for(
  caretaker: TestClient,
  door: Str,
  level: Int = 0,
  size: Int = 6_000,
  lane: Str = "Mada Street",
  location: Location = mylapore,
) -> Text {
  id = created(register(caretaker, door, level, size, lane, location))
  expect caretaker.post("/buildings/{id}/request", "").status() == 201
  id
}

pub fn allow(dispatcher: TestClient, point: Str, liters: Int, day: Str = today) -> Reply {
  dispatcher.put("/days/{day}/allowances/{point}", json.object().put("liters", liters).finish())
}

pub fn set_smallest(dispatcher: TestClient, liters: Int) -> Reply {
  dispatcher.put("/smallest-delivery", json.object().put("liters", liters).finish())
}

pub fn send(dispatcher: TestClient, trip: Str) -> Reply { dispatcher.post("{trip}/departure", "") }

// One filling point and tanker, and neighbors who are all Ann's. `trip` is the path of the first
// trip of the first booking.
pub data Street {
  admin: TestClient,
  ann: TestClient,
  point: Text,
  tanker: Text,
  buildings: List<Text>,
  trip: Text = "",
}

// Gives the point a tanker and an allowance, and books the day.
pub fn Street.booked(
  admin: TestClient,
  ann: TestClient,
  point: Str,
  buildings: [Text],
  allowance: Int,
) -> Street {
  var street = Street { admin, ann, point, tanker: add_tanker(admin, point, "TN 1"), buildings }
  street.allow(allowance)
  street.book()
  street.trip = street.trip_path(0)
  street
}

// Two neighbors with no and one day of supply, booked on one trip with 5,400 and 2,700 liters.
pub fn booked_street() -> Street {
  (admin, ann) = (log_in("admin"), sign_up("ann"))
  buildings = [ask_for(ann, "1", size: 5_400), ask_for(ann, "2", level: 2_700, size: 5_400)]
  Street.booked(admin, ann, add_point(admin), buildings, 20_000)
}

pub fn Street.dry(self) -> Text { @buildings[0] }
pub fn Street.wetter(self) -> Text { @buildings[1] }

pub fn at_latitude(latitude: Latitude) -> Location { Location { latitude, longitude: 80.25 } }

// Empty tanks of these sizes, five minutes from the point A, booked at 12:00. All are in Mada
// Street, unless the last is given another lane.
pub fn booked_at_noon(allowance: Int, sizes: [Int], last_lane: Str = "Mada Street") -> Street {
  go_to(0)
  (admin, ann) = (log_in("admin"), sign_up("ann"))
  point = created(admin.post("/filling-points", point_json("A", at_latitude(13.05))))
  buildings = List.filled_by(sizes.size, at => {
    lane = if at + 1 == sizes.size { last_lane } else { "Mada Street" }
    ask_for(ann, "{at}", size: sizes[at], lane: lane, location: at_latitude(13.04))
  })

  Street.booked(admin, ann, point, buildings, allowance)
}

pub fn Street.allow(self, liters: Int, day: Str = today) {
  expect allow(@admin, @point, liters, day).status() == 200
}

pub fn Street.book(self, day: Str = today) {
  expect @admin.post("/days/{day}/bookings", "").status() == 200
}

pub fn Street.send(self) -> Reply { send(@admin, @trip) }
pub fn Street.take_back(self) -> Reply { @admin.delete("{@trip}/departure") }

pub fn Street.record(self, building: Str, liters: Liters, at: Moment? = none) -> Reply {
  @admin.post("{@trip}/deliveries", json.encode(DeliveryNote { building, liters, at }))
}

pub fn Street.trips(self) -> Reply { @admin.get("/days/{today}/trips") }

// Today's trips are numbered in the order that they start.
pub fn Street.trip_path(self, number: Int) -> Text {
  "/trips/{@trips().text_at("items.{number}.id")}"
}

pub fn Street.on_road(self) -> Int { @admin.get("/trips").int_at("items.size") }

// The point's liters today that are "booked" or "drawn".
pub fn Street.point_liters(self, kind: Str) -> Int {
  @admin.get("/days/{today}").int_at("filling_points.0.{kind}_liters")
}

pub fn Street.day_of(self, building: Str, day: Str = today) -> Reply {
  @ann.get("/buildings/{building}/days/{day}")
}

// What each building is booked.
pub fn Street.liters(self, day: Str = today) -> List<Int> {
  @buildings.map(id => @day_of(id, day).int_at("booked_liters"))
}

// The deliveries and then the cuts of the building that has this number.
pub fn Street.shown(self, number: Int) -> List<Text> {
  day = @day_of(@buildings[number])
  deliveries = List.filled_by(day.int_at("deliveries.size"), at => {
    from = day.text_at("deliveries.{at}.arrival.from")
    "{day.int_at("deliveries.{at}.liters")} {day.text_at("deliveries.{at}.status")} {from[11..16]}"
  })

  deliveries + List.filled_by(day.int_at("cuts.size"), at => {
    "{day.int_at("cuts.{at}.liters")} {day.text_at("cuts.{at}.reason")}"
  })
}
