import tasks
import server/scenarios { wait }
import ./main { with_server }
import ./scenes { Street, ask_for, booked_at_noon, booked_street, go_to, today }

with scenarios

test "water that has been sent is beyond a fall, a new booking and a withdrawal" {
  with_server(() => {
    street = booked_street()
    expect street.send().status() == 200
    expect street.on_road() == 1
    street.allow(1_000)
    street.book()
    expect street.liters() == [5_400, 2_700]
      and street.day_of(street.dry()).int_at("cuts.size") == 0
    expect street.day_of(street.dry()).text_at("deliveries.0.status") == "on_its_way"
    for path in ["/buildings/{street.dry()}", "/buildings/{street.dry()}/request"] {
      expect street.ann.delete(path).text_at("error") == "on_its_way"
    }
  })
}

test "a later booking has only the water that's left, and waits for the tanker" {
  with_server(() => {
    street = booked_street()
    first = street.send()
    late = ask_for(street.ann, "3", level: 1_000)
    expect street.ann.get("/buildings/{late}/request").int_at("place") == 1
    street.allow(10_000)
    street.book()

    second = street.trip_path(1)
    expect street.admin.get(second).int_at("liters") == 1_900
    expect street.admin.get(second).text_at("starts") == first.text_at("returns")
    expect scenes.send(street.admin, second).text_at("error") == "too_early"
    wait(2h)
    expect scenes.send(street.admin, second).text_at("error") == "tanker_on_road"
    wait(4h)
    expect scenes.send(street.admin, second).text_at("error") == "day_over"
    expect street.day_of(late).text_at("deliveries.0.status") == "missed"
  })
}

test "two dispatchers send a trip once, even as its allowance falls" {
  with_server(() => {
    street = booked_street()
    statuses = simulate(only: [], () => tasks.map_index(3, step => {
      reply = if step == 0 {
        scenes.allow(street.admin, street.point, 5_400)
      } else {
        street.send()
      }

      reply.status()
    }))

    expect statuses.sorted() == [200, 200, 409]
    drawn = street.point_liters("drawn")
    expect street.liters() == if drawn == 8_100 { [5_400, 2_700] } else { [4_050, 1_350] }
  })
}

fn level(street: Street, building: Str) -> Int {
  street.ann.get("/buildings/{building}").int_at("estimate.level_liters")
}

fn is_waiting(street: Street, building: Str) -> Bool {
  street.ann.get("/buildings/{building}/request").status() == 200
}

test "a delivery raises the estimate once, and closes the request unless it fell short" {
  with_server(() => {
    street = booked_street()
    (dry, wetter) = (street.dry(), street.wetter())
    expect street.record(dry, 5_400).text_at("error") == "not_sent"
    _ = street.send()
    expect street.record(dry, 5_401).text_at("error") == "over_load"
    expect street.record("other", 1).text_at("error") == "unknown_stop"
    for off in [-1h, 1h] {
      expect street.record(dry, 1, Clock.now() + off).text_at("error") == "bad_time"
    }

    expect street.record(dry, 2_000).status() == 200
    expect street.record(dry, 2_000).text_at("error") == "already_delivered"
    expect level(street, dry) == 2_000 and is_waiting(street, dry)
    expect street.day_of(dry).text_at("cuts.0.reason") == "not_delivered"

    expect street.record(wetter, 2_700).status() == 200
    expect level(street, wetter) == 5_400 and not is_waiting(street, wetter)
    expect street.on_road() == 0
  })
}

test "a rationed building stays in the queue after its delivery" {
  with_server(() => {
    street = booked_street()
    street.allow(5_400)
    _ = street.send()
    expect street.record(street.dry(), 4_050).status() == 200
    expect is_waiting(street, street.dry())
  })
}

test "water isn't counted twice if the caretaker reports it before the dispatcher does" {
  with_server(() => {
    street = booked_street()
    street.allow(2_000)
    _ = street.send()
    wait(1h)
    _ = street.ann.put(
      "/buildings/{street.dry()}/tank",
      `{"size_liters":5400,"level_liters":1950,"residents":20}`,
    )
    expect street.record(street.dry(), 2_000, Clock.now() - 20m).status() == 200
    expect level(street, street.dry()) == 1_950
  })
}

test "a load that the caretaker may have reported can't be recorded without its time" {
  with_server(() => {
    (admin, ann) = (scenes.log_in("admin"), scenes.sign_up("ann"))
    id = ask_for(ann, "1", size: 18_000)
    street = Street.booked(admin, ann, scenes.add_point(admin), [id], 50_000)
    _ = street.send()
    wait(30m)
    _ = ann.put("/buildings/{id}/tank", `{"size_liters":18000,"level_liters":9000,"residents":20}`)
    wait(5m)

    before = street.day_of(id).body
    refused = street.record(id, 9_000)
    expect refused.status() == 409 and refused.text_at("error") == "time_needed"
    expect refused.text_at("message").contains("reported")
    expect street.day_of(id).body == before and before.contains("on_its_way")

    expect street.record(id, 9_000, Clock.now() - 10m).status() == 200
    expect level(street, id) == 8_991
  })
}

test "water that went in isn't shown as cut, though the caretaker reported it first" {
  with_server(() => {
    street = booked_street()
    _ = street.send()
    wait(1h)
    _ = street.ann.put(
      "/buildings/{street.dry()}/tank",
      `{"size_liters":5400,"level_liters":5400,"residents":20}`,
    )
    expect street.record(street.dry(), 5_400, Clock.now() - 20m).status() == 200
    expect street.day_of(street.dry()).int_at("cuts.size") == 0
    expect street.liters() == [5_400, 2_700] and not is_waiting(street, street.dry())
  })
}

test "a caretaker who leaves doesn't keep a tanker on the road" {
  with_server(() => {
    street = booked_street()
    _ = street.send()
    expect street.ann.delete("/me").status() == 204
    wait(1m)
    expect street.on_road() == 0
    expect not street.admin.get(street.trip_path(0)).contains("Mada Street")
  })
}

test "a trip that's sent late keeps its period, and its record outlasts the building" {
  with_server(() => {
    street = booked_at_noon(50_000, [6_000])
    booked = street.admin.get(street.trip)
    expect booked.text_at("starts") == "{today}T12:00:00+05:30"
    expect booked.text_at("returns") == "{today}T12:45:00+05:30"

    go_to(180)
    sent = street.send()
    expect sent.text_at("returns") == "{today}T15:45:00+05:30"
    expect sent.text_at("stops.0.arrival.from") == "{today}T12:25:00+05:30"
    expect sent.text_at("stops.0.arrival.until") == "{today}T13:25:00+05:30"

    go_to(205)
    expect street.record(street.dry(), 6_000).contains("address")
    expect street.ann.delete("/buildings/{street.dry()}").status() == 204
    made = street.admin.get(street.trip)
    expect made.int_at("stops.size") == 1 and made.int_at("stops.0.delivered_liters") == 6_000
    expect not made.contains("address") and street.point_liters("drawn") == 6_000
  })
}
