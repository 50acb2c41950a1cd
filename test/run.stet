// Runs the built server on real sockets and files, through a shortage in a whole city.
import exec
import json { Json }
import random
import settings
import tasks
import time
import unix
import web

const caretakers = 50
const buildings_each = 200
const filling_points = 40
const tankers_each = 20

data Login is Json { name: Text, password: Text }
data Joined is Json { token: Text }
data Saved is Json { id: Text }
data PointDay is Json { filling_point: Text, booked_liters: Int, trips: Int }
data Day is Json { filling_points: List<PointDay> }
data Trip is Json { id: Text, filling_point: Text }
data Trips is Json { items: List<Trip> }
data Entry is Json { place: Int }
data Queue is Json { items: List<Entry> }

const password = "a long password"

// Starts the server, and waits until it says that it's ready.
fn start() -> exec.Child {
  program = settings.program("PROGRAM") else panic("PROGRAM isn't set")
  options = exec.Start {
    output: :pipe,
    env: [
      exec.Variable { name: "ADMIN_NAME", value: "admin" },
      exec.Variable { name: "ADMIN_PASSWORD", value: password },
    ],
    overrides: exec.any_environment(),
  }

  :started(server) = exec.start(program, options) else panic("the server didn't start")
  if Exec.stream(server, :output)?.next() is none { panic("the server didn't start") }
  server
}

fn signed_in(path: Url, name: Str) -> web.Client {
  url = settings.url("URL") else panic("URL isn't set")
  var api = web.Client { site: web.site(url), timeout: 120s }
  token = api.post_json<Joined>(path, json.encode(Login { name, password })).token
  api.auth = web.bearer_from_secret(copy token, url)
  api
}

data Location is Json { latitude: F64, longitude: F64 }

// Somewhere in 28 km by 16 km.
fn any_location(edit rng: random.Rng) -> Location {
  Location { latitude: 12.9 + rng.float() * 0.25, longitude: 80.14 + rng.float() * 0.15 }
}

fn add_caretakers_buildings(caretaker: web.Client, number: Int) {
  var rng = random.new(u64(number))
  for door in 0..buildings_each {
    size = 2_000 + rng.below(10_000)
    tank = json.object()
      .put("size_liters", size)
      .put("level_liters", rng.below(size / 2))
      .put("residents", 5 + rng.below(60))
    building = json.object()
      .put("name", "Flats")
      .put("door", "{door}")
      .object("lane", json.object().put("pincode", 600_004).put("name", "Street {number}"))
      .put("location", any_location(edit rng))
      .object("tank", tank)
    id = caretaker.post_json<Saved>("/buildings", building.finish()).id
    _ = caretaker.request("/buildings/{id}/request", web.Request { method: "POST" })
  }
}

fn add_filling_point(admin: web.Client, number: Int) -> Text {
  var rng = random.new(u64(1_000 + number))
  point = json.object().put("name", "Point {number}").put("location", any_location(edit rng))
  id = admin.post_json<Saved>("/filling-points", point.finish()).id
  for at in 0..tankers_each {
    tanker = json.object()
      .put("plate", "TN {number} {at}")
      .put("capacity_liters", 3_000 * (2 + at % 3))
      .put("width_cm", 240)
      .put("filling_point", id)
    _ = admin.post_json<Saved>("/tankers", tanker.finish())
  }

  id
}

fn allow(admin: web.Client, day: Str, point: Str, liters: Int) -> PointDay {
  request = web.Request { method: "PUT", body: :json(json.object().put("liters", liters).finish()) }
  json.decode<PointDay>(admin.request("/days/{day}/allowances/{point}", request).body)
}

// Sends the day's first trip, lowers its point's allowance, and then takes the trip back.
fn take_back_after_fall(admin: web.Client, day: Str) {
  trip = admin.get_json<Trips>("/days/{day}/trips").items.first() else return
  _ = admin.request("/trips/{trip.id}/departure", web.Request { method: "POST" })
  _ = allow(admin, day, trip.filling_point, 1_000)
  _ = admin.request("/trips/{trip.id}/departure", web.Request { method: "DELETE" })
  for point in admin.get_json<Day>("/days/{day}").filling_points {
    if point.filling_point == trip.filling_point and point.booked_liters > 1_000 {
      panic("a trip that was taken back wasn't rationed")
    }
  }
}

// A day closes at 20:00 in Chennai, which is 9.5 hours before midnight in UTC.
fn day_at(moment: Moment) -> Text { "{time.date(moment + 570m)}" }

fn main() {
  var server = start()
  admin = signed_in("/login", "admin")
  clients = List.filled_by(caretakers, number => signed_in("/join", "caretaker{number}"))
  _ = tasks.map_index(caretakers, number => add_caretakers_buildings(clients[number], number))
  points = tasks.map_index(filling_points, number => add_filling_point(admin, number))
  if admin.get_json<Queue>("/queue").items.size != caretakers * buildings_each {
    panic("a request is lost")
  }

  // This runs by the real clock, so don't let the day close partway through.
  while day_at(Clock.now()) != day_at(Clock.now() + 75s) {
    if tasks.sleep(1s) is not :woke { panic("the script was canceled") }
  }

  day = day_at(Clock.now())
  for point in points { _ = allow(admin, day, point, 900_000) }

  began = Clock.monotonic()
  booked = admin.post_json<Day>("/days/{day}/bookings", "\{}").filling_points
  (liters, trips) = (booked.sum(point => point.booked_liters), booked.sum(point => point.trips))
  Console.print("booked {liters} liters on {trips} trips in {Clock.monotonic() - began}")
  has_an_hour_left = day_at(Clock.now() + 1h) == day
  if has_an_hour_left and trips < filling_points * tankers_each / 2 {
    panic("most tankers are idle")
  }

  for point in booked {
    half = point.booked_liters / 2
    kept = allow(admin, day, point.filling_point, half).booked_liters
    if not (half * 99 / 100 <= kept <= half) { panic("{kept} liters are booked of {half}") }
  }

  // Half of the points now lack tankers and the rest water, which takes the most rounds to plan.
  for at, point in points {
    _ = allow(admin, day, point, if at % 2 == 0 { 9_000_000 } else { 300_000 })
  }

  for setting in [0, 1_000] {
    body = json.object().put("liters", setting).finish()
    _ = admin.request("/smallest-delivery", web.Request { method: "PUT", body: :json(body) })
    began_again = Clock.monotonic()
    _ = admin.post_json<Day>("/days/{day}/bookings", "\{}")
    took = Clock.monotonic() - began_again
    Console.print("booked again in {took}, with a setting of {setting}")
    if took > 20s { panic("booking is too slow") }
  }

  for point in points {
    if allow(admin, day, point, 100_000).booked_liters > 100_000 { panic("a fall cut too little") }
  }

  // Trips can only be sent from 06:00, which is ten hours after the day before closed.
  if day_at(Clock.now() - 10h) == day and day_at(Clock.now() + 1h) == day {
    take_back_after_fall(admin, day)
  }

  // The bookings are really on the disk.
  rationed = admin.get_json<Day>("/days/{day}")
  _ = exec.stop(server, :kill, 0s)
  server = start()
  if admin.get_json<Day>("/days/{day}") != rationed { panic("the bookings are lost") }

  // On Windows, :term is a kill.
  stopped = exec.stop(server, :term, 10s)
  if stopped is not :exited(0) and Process.system() is not :windows {
    panic("the server didn't stop cleanly")
  }
}
