import tasks
import server/scenarios { wait }
import ./main { with_server }
import ./scenes { allow, booked_street, log_in, today, tomorrow }

with scenarios

test "each day has its own allowance, which can be set until the day is over" {
  with_server(() => {
    admin = log_in("admin")
    point = scenes.add_point(admin)
    expect allow(admin, point, 50_000).status() == 200
    expect allow(admin, point, -1).status() == 400
    expect allow(admin, "nowhere", 1).status() == 404
    expect admin.get("/days/{today}").int_at("filling_points.0.allowance_liters") == 50_000
    expect admin.get("/days/{tomorrow}").int_at("filling_points.0.allowance_liters") == 0

    wait(6h)
    expect allow(admin, point, 1).text_at("error") == "day_over"
    expect allow(admin, point, 1, tomorrow).status() == 200
  })
}

test "neighbors share a trip, and each is told only of their own delivery" {
  with_server(() => {
    street = booked_street()
    trips = street.admin.get("/days/{today}/trips")
    expect trips.int_at("items.size") == 1 and trips.int_at("items.0.liters") == 8_100
    expect trips.text_at("items.0.stops.1.address.door") == "2"

    own = street.day_of(street.dry())
    expect own.text_at("deliveries.0.arrival.from") == "2027-03-01T14:59:00+05:30"
    expect own.text_at("deliveries.0.arrival.until") == "2027-03-01T15:59:00+05:30"
    expect street.liters() == [5_400, 2_700] and not own.contains(street.wetter())
  })
}

test "when the allowance falls, a caretaker sees the cut and the reason, in the same period" {
  with_server(() => {
    street = booked_street()
    arrival = street.day_of(street.wetter()).json_at("deliveries.0.arrival")
    street.allow(5_400)
    expect street.liters() == [4_050, 1_350]

    cut = street.day_of(street.wetter())
    expect cut.json_at("deliveries.0.arrival") == arrival
    expect cut.int_at("cuts.0.liters") == 1_350 and cut.text_at("cuts.0.reason") == "rationed"
    expect cut.text_at("cuts.0.explanation").ends_with("has 1.00 days, and 1.50 with its share.")
    expect street.admin.get("/days/{today}/bookings").int_at("items.size") == 2

    street.allow(20_000)
    street.book()
    expect street.liters() == [5_400, 2_700]
  })
}

test "asking again doesn't change what's booked" {
  with_server(() => {
    street = booked_street()
    street.allow(5_400)
    expect street.ann.post("/buildings/{street.wetter()}/request", "").status() == 200
    street.book()
    expect street.liters() == [4_050, 1_350]
  })
}

test "tomorrow is booked from closing time, by the levels expected in the morning" {
  with_server(() => {
    street = booked_street()
    street.allow(20_000, tomorrow)
    expect street.admin.post("/days/{tomorrow}/bookings", "").text_at("error") == "not_current_day"

    wait(6h)
    street.book(tomorrow)
    expect street.liters() == [0, 0] and street.liters(tomorrow) == [5_400, 4_443]
    expect street.day_of(street.dry(), tomorrow).contains("2027-03-02T06:29:00+05:30")
  })
}

test "each route that changes the facts cuts the booking at once" {
  with_server(() => {
    street = booked_street()
    (admin, ann, dry) = (street.admin, street.ann, street.dry())
    _ = ann.put("/buildings/{dry}/tank", `{"size_liters":2000,"level_liters":0,"residents":20}`)
    expect street.liters() == [2_000, 2_700]
    expect street.day_of(dry).text_at("cuts.0.reason") == "less_room"

    _ = ann.delete("/buildings/{street.wetter()}/request")
    expect street.liters() == [2_000, 0]

    _ = admin.put("/narrow-lanes/600004/mada-street", `{"width_cm":239}`)
    expect street.day_of(dry).text_at("cuts.1.reason") == "lane_too_narrow"

    _ = admin.put("/narrow-lanes/600004/mada-street", `{"width_cm":240}`)
    street.book()
    expect street.liters() == [2_000, 0]
    _ = admin.put("/tankers/{street.tanker}", scenes.tanker_json(street.point, "TN 1", width: 241))
    expect street.liters() == [0, 0]
  })
}

test "a booking, a fall and a report at the same time keep within the water and the room" {
  with_server(() => {
    street = booked_street()
    report = `{"size_liters":2000,"level_liters":0,"residents":20}`
    _ = simulate(only: [], () => tasks.map_index(3, step => match step {
      0 => street.book()
      1 => street.allow(3_000)
      else => expect street.ann.put("/buildings/{street.dry()}/tank", report).status() == 200
    }))

    // The neighbor gets the water that the small tank can't take, unless the fall had cut it first.
    expect street.liters() == [2_000, 1_000] or street.liters() == [2_000, 150]
  })
}

test "a new setting, a fall and a booking at the same time leave one of their orders' results" {
  with_server(() => {
    street = booked_street()
    _ = simulate(only: [], () => tasks.map_index(3, step => match step {
      0 => street.book()
      1 => street.allow(3_000)
      else => expect scenes.set_smallest(street.admin, 1_000).status() == 200
    }))

    // The neighbor only keeps its 150 liters if the setting came too late to matter.
    expect street.liters() == [3_000, 0] or street.liters() == [2_850, 150]
    street.book()
    expect street.liters() == [3_000, 0]
    expect street.day_of(street.wetter()).text_at("cuts.0.reason") == "waiting_turn"
  })
}

test "whatever fails, an allowance and its cuts are saved together or not at all" {
  with_server(() => {
    street = booked_street()
    reply = simulate(() => allow(street.admin, street.point, 5_400))
    saved = street.admin.get("/days/{today}").int_at("filling_points.0.allowance_liters")
    if reply.end is :status(200) { expect saved == 5_400 }
    expect street.liters() == if saved == 5_400 { [4_050, 1_350] } else { [5_400, 2_700] }
  })
}
