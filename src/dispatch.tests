import json
import tasks
import server/scenarios { Reply, wait }
import ./main { with_server }
import ./scenes { Street, ask_for, booked_street, today }

with scenarios

// The path of one of today's trips, in the order that they start.
fn trip_path(street: Street, number: Int = 0) -> Text {
  "/trips/{street.admin.get("/days/{today}/trips").text_at("items.{number}.id")}"
}

fn send_trip(street: Street, path: Str) -> Reply { street.admin.post("{path}/departure", "") }

test "water that has been sent is beyond a fall, a new booking and a withdrawal" {
  with_server(() => {
    street = booked_street()
    expect send_trip(street, trip_path(street)).status() == 200
    expect street.admin.get("/trips").int_at("items.size") == 1
    street.allow(1_000)
    street.book()
    expect street.liters() == [5_400, 2_700] and street.day_of(street.dry).int_at("cuts.size") == 0
    expect street.day_of(street.dry).text_at("deliveries.0.status") == "on_its_way"
    for path in ["/buildings/{street.dry}", "/buildings/{street.dry}/request"] {
      expect street.ann.delete(path).text_at("error") == "on_its_way"
    }
  })
}

test "a later booking has only the water that's left, and waits for the tanker" {
  with_server(() => {
    street = booked_street()
    first = send_trip(street, trip_path(street))
    late = ask_for(street.ann, "3", level: 1_000)
    expect street.ann.get("/buildings/{late}/request").int_at("place") == 1
    street.allow(10_000)
    street.book()

    second = trip_path(street, 1)
    expect street.admin.get(second).int_at("liters") == 1_900
    expect street.admin.get(second).text_at("starts") == first.text_at("returns")
    expect send_trip(street, second).text_at("error") == "too_early"
    wait(2h)
    expect send_trip(street, second).text_at("error") == "tanker_on_road"
    wait(4h)
    expect send_trip(street, second).text_at("error") == "day_over"
    expect street.day_of(late).text_at("deliveries.0.status") == "missed"
  })
}

test "two dispatchers send a trip once, even as its allowance falls" {
  with_server(() => {
    street = booked_street()
    path = trip_path(street)
    statuses = simulate(only: [], () => tasks.map_index(3, step => {
      reply = if step == 0 {
        scenes.allow(street.admin, street.point, 5_400)
      } else {
        send_trip(street, path)
      }

      reply.status()
    }))

    expect statuses.sorted() == [200, 200, 409]
    drawn = street.admin.get("/days/{today}").int_at("filling_points.0.drawn_liters")
    expect street.liters() == if drawn == 8_100 { [5_400, 2_700] } else { [4_050, 1_350] }
  })
}

fn record(street: Street, path: Str, building: Str, liters: Liters, at: Moment? = none) -> Reply {
  street.admin.post("{path}/deliveries", json.encode(DeliveryNote { building, liters, at }))
}

fn level(street: Street, building: Str) -> Int {
  street.ann.get("/buildings/{building}").int_at("estimate.level_liters")
}

fn is_waiting(street: Street, building: Str) -> Bool {
  street.ann.get("/buildings/{building}/request").status() == 200
}

test "a delivery raises the estimate once, and closes the request unless it fell short" {
  with_server(() => {
    street = booked_street()
    (path, dry, wetter) = (trip_path(street), street.dry, street.wetter)
    expect record(street, path, dry, 5_400).text_at("error") == "not_sent"
    _ = send_trip(street, path)
    expect record(street, path, dry, 5_401).text_at("error") == "over_load"
    expect record(street, path, "other", 1).text_at("error") == "unknown_stop"
    for off in [-1h, 1h] {
      expect record(street, path, dry, 1, Clock.now() + off).text_at("error") == "bad_time"
    }

    expect record(street, path, dry, 2_000).status() == 200
    expect record(street, path, dry, 2_000).text_at("error") == "already_delivered"
    expect level(street, dry) == 2_000 and is_waiting(street, dry)
    expect street.day_of(dry).text_at("cuts.0.reason") == "not_delivered"

    expect record(street, path, wetter, 2_700).status() == 200
    expect level(street, wetter) == 5_400 and not is_waiting(street, wetter)
    expect street.admin.get("/trips").int_at("items.size") == 0
  })
}

test "a rationed building stays in the queue after its delivery" {
  with_server(() => {
    street = booked_street()
    street.allow(5_400)
    _ = send_trip(street, trip_path(street))
    expect record(street, trip_path(street), street.dry, 4_050).status() == 200
    expect is_waiting(street, street.dry)
  })
}

test "water isn't counted twice if the caretaker reports it before the dispatcher does" {
  with_server(() => {
    street = booked_street()
    street.allow(2_000)
    _ = send_trip(street, trip_path(street))
    wait(1h)
    _ = street.ann.put(
      "/buildings/{street.dry}/tank",
      `{"size_liters":5400,"level_liters":1950,"residents":20}`,
    )
    expect record(street, trip_path(street), street.dry, 2_000, Clock.now() - 20m).status() == 200
    expect level(street, street.dry) == 1_950
  })
}

test "a load that the caretaker may have reported can't be recorded without its time" {
  with_server(() => {
    (admin, ann) = (scenes.log_in("admin"), scenes.sign_up("ann"))
    point = scenes.add_point(admin)
    tanker = scenes.add_tanker(admin, point, "TN 1")
    id = ask_for(ann, "1", size: 18_000)
    street = Street { admin, ann, point, tanker, dry: id, wetter: id }
    street.allow(50_000)
    street.book()
    path = trip_path(street)
    _ = send_trip(street, path)
    wait(30m)
    _ = ann.put("/buildings/{id}/tank", `{"size_liters":18000,"level_liters":9000,"residents":20}`)
    wait(5m)

    before = street.day_of(id).body
    refused = record(street, path, id, 9_000)
    expect refused.status() == 409 and refused.text_at("error") == "time_needed"
    expect refused.text_at("message").contains("reported")
    expect street.day_of(id).body == before and before.contains("on_its_way")

    expect record(street, path, id, 9_000, Clock.now() - 10m).status() == 200
    expect level(street, id) == 8_991
  })
}

test "water that went in isn't shown as cut, though the caretaker reported it first" {
  with_server(() => {
    street = booked_street()
    _ = send_trip(street, trip_path(street))
    wait(1h)
    _ = street.ann.put(
      "/buildings/{street.dry}/tank",
      `{"size_liters":5400,"level_liters":5400,"residents":20}`,
    )
    expect record(street, trip_path(street), street.dry, 5_400, Clock.now() - 20m).status() == 200
    expect street.day_of(street.dry).int_at("cuts.size") == 0
    expect street.liters() == [5_400, 2_700] and not is_waiting(street, street.dry)
  })
}

test "a caretaker who leaves doesn't keep a tanker on the road" {
  with_server(() => {
    street = booked_street()
    _ = send_trip(street, trip_path(street))
    expect street.ann.delete("/me").status() == 204
    wait(1m)
    expect street.admin.get("/trips").int_at("items.size") == 0
    expect not street.admin.get(trip_path(street)).contains("Mada Street")
  })
}
