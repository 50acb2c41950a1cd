// Takes back departures on the running server.
import json
import tasks
import server/scenarios { Reply, TestClient, kill, move_clock, start, wait }
import ./dispatch { DeliveryNote }
import ./main { with_server }
import ./samples
import ./scenes { created, today }
import ./tank { Liters }

with scenarios

// `minutes` after 12:00 in Chennai.
fn noon_and(minutes: Int) -> Moment { samples.dawn + 6h + minutes * 1m }

// It aims just past the minute, since the move can fall a few milliseconds short.
fn go_to(minutes: Int) { move_clock(noon_and(minutes) + 100ms - Clock.now()) }

// One point and tanker, and dry neighbors who are all Ann's. `trip` is the path of the first trip.
data Town {
  admin: TestClient,
  ann: TestClient,
  point: Text,
  tanker: Text,
  buildings: List<Text>,
  trip: Text = "",
}

// It's booked at 12:00, and its first trip is sent at once.
fn sent_town(allowance: Int = 9_000, sizes: [Int] = [6_000, 3_000]) -> Town {
  go_to(-1)
  (admin, ann) = (scenes.log_in("admin"), scenes.sign_up("ann"))
  site = `{"name":"A","location":{"latitude":13.05,"longitude":80.25}}`
  point = created(admin.post("/filling-points", site))
  tanker = scenes.add_tanker(admin, point, "TN 1")
  var town = Town { admin, ann, point, tanker, buildings: sizes.map(size => ask_for(ann, size)) }
  town.allow(allowance)
  go_to(0)
  town.book()
  town.trip = "/trips/{town.trips().text_at("items.0.id")}"
  expect town.send().status() == 200
  town
}

fn ask_for(caretaker: TestClient, size: Int) -> Text {
  body = json.object()
    .put("name", "Flats")
    .put("door", "{size}")
    .object("lane", json.object().put("pincode", 600_004).put("name", "Lane {size}"))
    .object("location", json.object().put("latitude", 13.04).put("longitude", 80.25))
    .object(
      "tank",
      json.object().put("size_liters", size).put("level_liters", 0).put("residents", 20),
    )
  id = created(caretaker.post("/buildings", body.finish()))
  expect caretaker.post("/buildings/{id}/request", "").status() == 201
  id
}

fn Town.allow(self, liters: Int) { expect scenes.allow(@admin, @point, liters).status() == 200 }

fn Town.book(self) {
  expect @admin.post("/days/{today}/bookings", "").status() == 200
}

fn Town.trips(self) -> Reply { @admin.get("/days/{today}/trips") }
fn Town.send(self) -> Reply { @admin.post("{@trip}/departure", "") }
fn Town.take_back(self) -> Reply { @admin.delete("{@trip}/departure") }
fn Town.on_road(self) -> Int { @admin.get("/trips").int_at("items.size") }
fn Town.day_of(self, at: Int) -> Reply { @ann.get("/buildings/{@buildings[at]}/days/{today}") }

fn Town.liters(self, kind: Str) -> Int {
  @admin.get("/days/{today}").int_at("filling_points.0.{kind}_liters")
}

fn Town.record(self, building: Int, liters: Liters, at: Moment? = none) -> Reply {
  note = DeliveryNote { building: @buildings[building], liters, at }
  @admin.post("{@trip}/deliveries", json.encode(note))
}

fn Town.report_first(self, level: Int) {
  tank = json.object().put("size_liters", 6_000).put("level_liters", level).put("residents", 1)
  expect @ann.put("/buildings/{@buildings[0]}/tank", tank.finish()).status() == 200
}

// A building's deliveries and then its cuts.
fn Town.shown(self, building: Int) -> List<Text> {
  day = @day_of(building)
  deliveries = List.filled_by(day.int_at("deliveries.size"), at => {
    from = day.text_at("deliveries.{at}.arrival.from")
    "{day.int_at("deliveries.{at}.liters")} {day.text_at("deliveries.{at}.status")} {from[11..16]}"
  })

  deliveries + List.filled_by(day.int_at("cuts.size"), at => {
    "{day.int_at("cuts.{at}.liters")} {day.text_at("cuts.{at}.reason")}"
  })
}

fn refusal(reply: Reply) -> Text { "{reply.status()} {reply.text_at("error")}" }

test "a trip that's taken back is booked as it was, and draws nothing, even after a restart" {
  with_server(() => {
    town = sent_town()
    sent = town.admin.get(town.trip)
    go_to(2)
    expect town.take_back().status() == 204
    for _ in 0..2 {
      trip = town.admin.get(town.trip)
      expect sent.contains("sent_at") and not trip.contains("sent_at")
      for field in ["id", "liters", "starts", "returns", "stops"] {
        expect trip.json_at(field) == sent.json_at(field)
      }

      expect town.on_road() == 0 and town.liters("booked") == 9_000 and town.liters("drawn") == 0
      expect town.shown(0) == ["6000 booked 12:25"] and town.shown(1) == ["3000 booked 12:40"]
      kill()
      start([])
    }
  })
}

test "it can be sent again, from the time of the new sending" {
  with_server(() => {
    town = sent_town()
    go_to(2)
    expect town.take_back().status() == 204
    go_to(10)
    expect town.send().text_at("sent_at") == "{today}T12:10:00+05:30"
    go_to(35)
    expect refusal(town.record(0, 6_000, noon_and(5))) == "400 bad_time"
    expect town.record(0, 6_000).status() == 200 and town.record(1, 3_000).status() == 200
    expect town.liters("drawn") == 9_000 and town.admin.get("/queue").int_at("items.size") == 0
  })
}

test "it's replaced by booking again" {
  with_server(() => {
    town = sent_town()
    go_to(2)
    expect town.take_back().status() == 204
    go_to(3)
    town.book()
    expect town.trips().int_at("items.size") == 1
    expect town.shown(0) == ["6000 booked 12:28"] and town.shown(1) == ["3000 booked 12:43"]
  })
}

test "a caretaker can withdraw once the trip is taken back" {
  with_server(() => {
    town = sent_town()
    request = "/buildings/{town.buildings[0]}/request"
    go_to(1)
    expect refusal(town.ann.delete(request)) == "409 on_its_way"
    expect town.take_back().status() == 204 and town.ann.delete(request).status() == 204
    expect town.shown(0) == ["6000 withdrawn"] and town.shown(1) == ["3000 booked 12:40"]
  })
}

test "only a dispatcher takes back a trip, and only one that's sent" {
  with_server(() => {
    town = sent_town()
    expect town.ann.delete("{town.trip}/departure").status() == 403
    expect town.admin.delete("/trips/unknown/departure").status() == 404
    expect town.take_back().status() == 204 and refusal(town.take_back()) == "409 not_sent"
    go_to(480)
    expect refusal(town.take_back()) == "409 not_sent"
  })
}

test "a trip that has a record stays on the road, and its water stays drawn" {
  with_server(() => {
    town = sent_town()
    expect town.record(0, each(6_000, 0)).status() == 200
    before = town.admin.get(town.trip).body
    for minutes in [2, 480] {
      go_to(minutes)
      expect refusal(town.take_back()) == "409 already_delivered"
      expect town.on_road() == 1 and town.liters("drawn") == 9_000
      expect town.admin.get(town.trip).body == before
    }
  })
}

test "a trip that's taken back at 19:59 is missed from 20:00" {
  with_server(() => {
    town = sent_town()
    go_to(479)
    expect town.take_back().status() == 204
    go_to(480)
    expect town.shown(0) == ["6000 missed 12:25"] and town.shown(1) == ["3000 missed 12:40"]
  })
}

test "from 20:00 a trip can't be taken back, and can still be recorded" {
  with_server(() => {
    town = sent_town()
    go_to(480)
    expect refusal(town.take_back()) == "409 day_over"
    expect town.record(0, 6_000).status() == 200 and town.record(1, 3_000).status() == 200
  })
}

test "taking a trip back frees its tanker for the next" {
  with_server(() => {
    town = sent_town(18_000, [6_000, 3_000, 9_000])
    second = "/trips/{town.trips().text_at("items.1.id")}"
    expect town.admin.get(second).text_at("starts") == "{today}T13:00:00+05:30"
    go_to(60)
    expect refusal(town.admin.post("{second}/departure", "")) == "409 tanker_on_road"
    expect town.take_back().status() == 204
    expect town.admin.post("{second}/departure", "").status() == 200
    expect town.liters("drawn") == 9_000
  })
}

test "a fall while the trip was sent is shared when it's taken back" {
  with_server(() => {
    town = sent_town()
    town.allow(5_000)
    expect town.take_back().status() == 204
    expect town.shown(0) == ["2500 booked 12:25", "3500 rationed"]
    expect town.shown(1) == ["2500 booked 12:40", "500 rationed"]
    expect town.day_of(0).text_at("cuts.0.explanation").starts_with("A has 5,000 liters")
  })
}

test "a trip goes if no water is left for it, and the requests stay" {
  with_server(() => {
    town = sent_town()
    town.allow(0)
    expect town.take_back().status() == 204 and town.take_back().status() == 404
    expect town.shown(0) == ["6000 rationed"] and town.shown(1) == ["3000 rationed"]
    expect town.admin.get("/queue").int_at("items.size") == 2
  })
}

test "a fall that the other trips have already borne cuts nothing more" {
  with_server(() => {
    town = sent_town(18_000, [6_000, 3_000, 9_000])
    town.allow(12_000)
    expect town.take_back().status() == 204
    expect town.shown(0) == ["6000 booked 12:25"] and town.shown(1) == ["3000 booked 12:40"]
    expect town.shown(2) == ["3000 booked 13:25", "6000 rationed"]
  })
}

test "a trip that its tanker can no longer make is canceled when it's taken back" {
  with_server(() => {
    town = sent_town()
    changed = each(
      scenes.tanker_json(town.point, "TN 1", in_service: false),
      scenes.tanker_json(town.point, "TN 1", capacity: 8_999),
      scenes.tanker_json(scenes.add_point(town.admin), "TN 1"),
    )
    expect town.admin.put("/tankers/{town.tanker}", changed).status() == 200
    expect town.take_back().status() == 204 and town.trips().int_at("items.size") == 0
    expect town.shown(0) == ["6000 tanker_changed"] and town.shown(1) == ["3000 tanker_changed"]
  })
}

test "a stop in a lane that has narrowed is cut before the rest are rationed" {
  with_server(() => {
    town = sent_town()
    expect town.admin.put("/narrow-lanes/600004/Lane3000", `{"width_cm":239}`).status() == 200
    town.allow(6_000)
    expect town.take_back().status() == 204
    expect town.shown(0) == ["6000 booked 12:25"] and town.shown(1) == ["3000 lane_too_narrow"]
  })
}

test "a trip that was booked while the tanker was out still follows it" {
  with_server(() => {
    town = sent_town(18_000, [6_000, 3_000, 9_000])
    go_to(5)
    town.book()
    expect town.take_back().status() == 204
    expect town.shown(0) == ["6000 booked 12:25"] and town.shown(2) == ["9000 booked 13:25"]
  })
}

test "a stop that a report cut to nothing is dropped, and its building waits as before" {
  with_server(() => {
    town = sent_town()
    go_to(30)
    town.report_first(6_000)
    expect town.shown(0) == ["0 on_its_way 12:25", "6000 less_room"]
    expect town.take_back().status() == 204
    expect town.shown(0) == ["6000 less_room"] and town.shown(1) == ["3000 booked 12:40"]
    expect town.admin.get("/queue").int_at("items.size") == 2
    expect town.send().int_at("stops.size") == 1 and town.liters("drawn") == 3_000
  })
}

test "a trip that has no liters left goes when it's taken back" {
  with_server(() => {
    town = sent_town(9_000, [6_000])
    go_to(30)
    town.report_first(6_000)
    expect town.take_back().status() == 204
    expect town.trips().int_at("items.size") == 0 and town.liters("drawn") == 0
  })
}

test "what a report cut too small is still known after a restart" {
  with_server(() => {
    town = sent_town()
    expect scenes.set_smallest(town.admin, 1_000).status() == 200
    go_to(30)
    town.report_first(5_900)
    kill()
    start([])
    expect town.take_back().status() == 204
    expect town.shown(0) == ["5900 less_room", "100 too_small"]
  })
}

test "a stop that was canceled with its caretaker's account counts as recorded" {
  with_server(() => {
    town = sent_town()
    expect town.ann.delete("/me").status() == 204
    wait(1m)
    expect refusal(town.take_back()) == "409 already_delivered"
  })
}

test "of a record and two takings back at once, just one succeeds" {
  with_server(() => {
    town = sent_town()
    statuses = simulate(only: [], () => tasks.map_index(3, step => {
      reply = if step == 0 { town.record(0, 6_000) } else { town.take_back() }
      reply.status()
    }))

    is_recorded = statuses[0] == 200
    expect statuses.sorted() == [if is_recorded { 200 } else { 204 }, 409, 409]
    expect town.liters("drawn") == if is_recorded { 9_000 } else { 0 }
    expect town.shown(0) == [if is_recorded { "6000 done 12:25" } else { "6000 booked 12:25" }]
  })
}

test "a fall cuts the same, whether it comes just before the taking back or just after" {
  with_server(() => {
    town = sent_town()
    _ = simulate(only: [], () => tasks.map_index(2, step => {
      if step == 0 { town.allow(5_000) } else { expect town.take_back().status() == 204 }
      step
    }))

    expect town.shown(0) == ["2500 booked 12:25", "3500 rationed"]
    expect town.shown(1) == ["2500 booked 12:40", "500 rationed"]
  })
}
