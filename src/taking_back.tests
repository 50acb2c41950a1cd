// Takes back departures on the running server.
import json
import tasks
import server/scenarios { kill, start, wait }
import ./main { with_server }
import ./scenes { Street, booked_at_noon, go_to, refusal, today }
import ./towns { noon }

with scenarios

// Its first trip is sent at 12:00.
fn sent_street(
  allowance: Int = 9_000,
  sizes: [Int] = [6_000, 3_000],
  last_lane: Str = "Mada Street",
) -> Street {
  street = booked_at_noon(allowance, sizes, last_lane)
  expect street.send().status() == 200
  street
}

fn report_first(street: Street, level: Int) {
  tank = json.object().put("size_liters", 6_000).put("level_liters", level).put("residents", 1)
  expect street.ann.put("/buildings/{street.buildings[0]}/tank", tank.finish()).status() == 200
}

test "a trip that's taken back is booked as it was, and draws nothing, even after a restart" {
  with_server(() => {
    street = sent_street()
    sent = street.admin.get(street.trip)
    go_to(2)
    expect street.take_back().status() == 204
    for _ in 0..2 {
      trip = street.admin.get(street.trip)
      expect sent.contains("sent_at") and not trip.contains("sent_at")
      for field in ["id", "liters", "starts", "returns", "stops"] {
        expect trip.json_at(field) == sent.json_at(field)
      }

      expect street.on_road() == 0
        and street.point_liters("booked") == 9_000
        and street.point_liters("drawn") == 0
      expect street.shown(0) == ["6000 booked 12:25"] and street.shown(1) == ["3000 booked 12:40"]
      kill()
      start([])
    }
  })
}

test "a trip that's taken back can be sent again, from the time of the new sending" {
  with_server(() => {
    street = sent_street()
    go_to(2)
    expect street.take_back().status() == 204
    go_to(10)
    expect street.send().text_at("sent_at") == "{today}T12:10:00+05:30"
    go_to(35)
    expect refusal(street.record(street.buildings[0], 6_000, noon + 5m)) == "400 bad_time"
    expect street.record(street.buildings[0], 6_000).status() == 200
      and street.record(street.buildings[1], 3_000).status() == 200
    expect street.point_liters("drawn") == 9_000
      and street.admin.get("/queue").int_at("items.size") == 0
  })
}

test "a trip that's taken back is replaced by booking again" {
  with_server(() => {
    street = sent_street()
    go_to(2)
    expect street.take_back().status() == 204
    go_to(3)
    street.book()
    expect street.trips().int_at("items.size") == 1
    expect street.shown(0) == ["6000 booked 12:28"] and street.shown(1) == ["3000 booked 12:43"]
  })
}

test "a caretaker can withdraw once the trip is taken back" {
  with_server(() => {
    street = sent_street()
    request = "/buildings/{street.buildings[0]}/request"
    go_to(1)
    expect refusal(street.ann.delete(request)) == "409 on_its_way"
    expect street.take_back().status() == 204 and street.ann.delete(request).status() == 204
    expect street.shown(0) == ["6000 withdrawn"] and street.shown(1) == ["3000 booked 12:40"]
  })
}

test "only a dispatcher takes back a trip, and only one that's sent" {
  with_server(() => {
    street = sent_street()
    expect street.ann.delete("{street.trip}/departure").status() == 403
    expect street.admin.delete("/trips/unknown/departure").status() == 404
    expect street.take_back().status() == 204 and refusal(street.take_back()) == "409 not_sent"
    go_to(480)
    expect refusal(street.take_back()) == "409 not_sent"
  })
}

test "a trip that has a record stays on the road, and its water stays drawn" {
  with_server(() => {
    street = sent_street()
    expect street.record(street.buildings[0], each(6_000, 0)).status() == 200
    before = street.admin.get(street.trip).body
    for minutes in [2, 480] {
      go_to(minutes)
      expect refusal(street.take_back()) == "409 already_delivered"
      expect street.on_road() == 1 and street.point_liters("drawn") == 9_000
      expect street.admin.get(street.trip).body == before
    }
  })
}

test "a trip that's taken back at 19:59 is missed from 20:00" {
  with_server(() => {
    street = sent_street()
    go_to(479)
    expect street.take_back().status() == 204
    go_to(480)
    expect street.shown(0) == ["6000 missed 12:25"] and street.shown(1) == ["3000 missed 12:40"]
  })
}

test "from 20:00 a trip can't be taken back, and can still be recorded" {
  with_server(() => {
    street = sent_street()
    go_to(480)
    expect refusal(street.take_back()) == "409 day_over"
    expect street.record(street.buildings[0], 6_000).status() == 200
      and street.record(street.buildings[1], 3_000).status() == 200
  })
}

test "taking a trip back frees its tanker for the next" {
  with_server(() => {
    street = sent_street(18_000, [6_000, 3_000, 9_000])
    second = street.trip_path(1)
    expect street.admin.get(second).text_at("starts") == "{today}T13:00:00+05:30"
    go_to(60)
    expect refusal(scenes.send(street.admin, second)) == "409 tanker_on_road"
    expect street.take_back().status() == 204
    expect scenes.send(street.admin, second).status() == 200
    expect street.point_liters("drawn") == 9_000
  })
}

test "a fall while the trip was sent is shared when it's taken back" {
  with_server(() => {
    street = sent_street()
    street.allow(5_000)
    expect street.take_back().status() == 204
    expect street.shown(0) == ["2500 booked 12:25", "3500 rationed"]
    expect street.shown(1) == ["2500 booked 12:40", "500 rationed"]
    expect street.day_of(street.buildings[0])
      .text_at("cuts.0.explanation")
      .starts_with("A has 5,000 liters")
  })
}

test "a trip goes if no water is left for it, and the requests stay" {
  with_server(() => {
    street = sent_street()
    street.allow(0)
    expect street.take_back().status() == 204 and street.take_back().status() == 404
    expect street.shown(0) == ["6000 rationed"] and street.shown(1) == ["3000 rationed"]
    expect street.admin.get("/queue").int_at("items.size") == 2
  })
}

test "a fall that the other trips have already borne cuts nothing more" {
  with_server(() => {
    street = sent_street(18_000, [6_000, 3_000, 9_000])
    street.allow(12_000)
    expect street.take_back().status() == 204
    expect street.shown(0) == ["6000 booked 12:25"] and street.shown(1) == ["3000 booked 12:40"]
    expect street.shown(2) == ["3000 booked 13:25", "6000 rationed"]
  })
}

test "taking back after a fall leaves the shares uneven, until booking again" {
  with_server(() => {
    street = sent_street(18_000, [6_000, 3_000, 9_000])
    expect street.liters() == [6_000, 3_000, 9_000]
    street.allow(9_000)
    expect street.take_back().status() == 204 and street.liters() == [6_000, 3_000, 0]
    street.book()
    expect street.liters() == [3_000, 3_000, 3_000]
  })
}

test "a trip that its tanker can no longer make is canceled when it's taken back" {
  with_server(() => {
    street = sent_street()
    changed = each(
      scenes.tanker_json(street.point, "TN 1", in_service: false),
      scenes.tanker_json(street.point, "TN 1", capacity: 8_999),
      scenes.tanker_json(scenes.add_point(street.admin), "TN 1"),
    )
    expect street.admin.put("/tankers/{street.tanker}", changed).status() == 200
    expect street.take_back().status() == 204 and street.trips().int_at("items.size") == 0
    expect street.shown(0) == ["6000 tanker_changed"] and street.shown(1) == ["3000 tanker_changed"]
  })
}

test "a stop in a lane that has narrowed is cut before the rest are rationed" {
  with_server(() => {
    street = sent_street(last_lane: "Kutchery Lane")
    expect street.admin.put("/narrow-lanes/600004/KutcheryLane", `{"width_cm":239}`).status() == 200
    street.allow(6_000)
    expect street.take_back().status() == 204
    expect street.shown(0) == ["6000 booked 12:25"] and street.shown(1) == ["3000 lane_too_narrow"]
  })
}

test "a trip that was booked while the tanker was out still follows it" {
  with_server(() => {
    street = sent_street(18_000, [6_000, 3_000, 9_000])
    go_to(5)
    street.book()
    expect street.take_back().status() == 204
    expect street.shown(0) == ["6000 booked 12:25"] and street.shown(2) == ["9000 booked 13:25"]
  })
}

test "a stop that a report cut to nothing is dropped, and its building waits as before" {
  with_server(() => {
    street = sent_street()
    go_to(30)
    report_first(street, 6_000)
    expect street.shown(0) == ["0 on_its_way 12:25", "6000 less_room"]
    expect street.take_back().status() == 204
    expect street.shown(0) == ["6000 less_room"] and street.shown(1) == ["3000 booked 12:40"]
    expect street.admin.get("/queue").int_at("items.size") == 2
    expect street.send().int_at("stops.size") == 1 and street.point_liters("drawn") == 3_000
  })
}

test "a trip that has no liters left goes when it's taken back" {
  with_server(() => {
    street = sent_street(9_000, [6_000])
    go_to(30)
    report_first(street, 6_000)
    expect street.take_back().status() == 204
    expect street.trips().int_at("items.size") == 0 and street.point_liters("drawn") == 0
  })
}

test "what a report cut too small is still known after a restart" {
  with_server(() => {
    street = sent_street()
    expect scenes.set_smallest(street.admin, 1_000).status() == 200
    go_to(30)
    report_first(street, 5_900)
    kill()
    start([])
    expect street.take_back().status() == 204
    expect street.shown(0) == ["5900 less_room", "100 too_small"]
  })
}

test "a stop that was canceled with its caretaker's account counts as recorded" {
  with_server(() => {
    street = sent_street()
    expect street.ann.delete("/me").status() == 204
    wait(1m)
    expect refusal(street.take_back()) == "409 already_delivered"
  })
}

test "of a record and two takings back at once, just one succeeds" {
  with_server(() => {
    street = sent_street()
    statuses = simulate(only: [], () => tasks.map_index(3, step => {
      reply = if step == 0 { street.record(street.buildings[0], 6_000) } else { street.take_back() }
      reply.status()
    }))

    is_recorded = statuses[0] == 200
    expect statuses.sorted() == [if is_recorded { 200 } else { 204 }, 409, 409]
    expect street.point_liters("drawn") == if is_recorded { 9_000 } else { 0 }
    expect street.shown(0) == [if is_recorded { "6000 done 12:25" } else { "6000 booked 12:25" }]
  })
}

test "a fall cuts the same, whether it comes just before the taking back or just after" {
  with_server(() => {
    street = sent_street()
    _ = simulate(only: [], () => tasks.map_index(2, step => {
      if step == 0 { street.allow(5_000) } else { expect street.take_back().status() == 204 }
      step
    }))

    expect street.shown(0) == ["2500 booked 12:25", "3500 rationed"]
    expect street.shown(1) == ["2500 booked 12:40", "500 rationed"]
  })
}
