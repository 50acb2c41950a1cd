import server/scenarios
import ./main { with_server }
import ./scenes { booked_at_noon, log_in, sign_up, tanker_json }

with scenarios

test "a tanker needs a known filling point and a plate of its own" {
  with_server(() => {
    admin = log_in("admin")
    point = scenes.add_point(admin)
    id = scenes.add_tanker(admin, point, "TN 09 AB 1234")
    expect admin.post("/tankers", tanker_json(point, "tn09-ab-1234")).text_at("error")
      == "plate_taken"
    expect admin.post("/tankers", tanker_json("nowhere", "TN 2")).status() == 400
    expect admin.post("/tankers", tanker_json(point, "TN 2", capacity: 0)).status() == 400

    expect admin.put("/tankers/{id}", tanker_json(point, "TN 09 AB 1234", capacity: 6_000)).status()
      == 200
    expect admin.get("/tankers").int_at("items.0.capacity_liters") == 6_000
    expect admin.get("/tankers").int_at("items.size") == 1
  })
}

test "moving a filling point changes no delivery, until booking again" {
  with_server(() => {
    street = booked_at_noon(50_000, [6_000])
    expect street.shown(0) == ["6000 booked 12:25"]
    moved = scenes.point_json("A", scenes.at_latitude(13.07))
    expect street.admin.put("/filling-points/{street.point}", moved).status() == 200
    expect street.shown(0) == ["6000 booked 12:25"]
    street.book()
    expect street.shown(0) == ["6000 booked 12:34"]
  })
}

test "a narrow lane has one entry however it's spelled, which caretakers can read" {
  with_server(() => {
    (admin, ann) = (log_in("admin"), sign_up("ann"))
    expect admin.put("/narrow-lanes/600004/Mada%20Street", `{"width_cm":220}`).status() == 200
    expect admin.put("/narrow-lanes/600004/mada-street", `{"width_cm":200}`).status() == 200
    lanes = ann.get("/narrow-lanes")
    expect lanes.int_at("items.size") == 1 and lanes.int_at("items.0.width_cm") == 200

    expect ann.delete("/narrow-lanes/600004/MadaStreet").status() == 403
    expect admin.delete("/narrow-lanes/600004/MadaStreet").status() == 204
    expect ann.get("/narrow-lanes").int_at("items.size") == 0
  })
}

test "deleting a narrow lane's entry brings no delivery back, until booking again" {
  with_server(() => {
    street = booked_at_noon(50_000, [6_000])
    expect street.admin.put("/narrow-lanes/600004/Mada%20Street", `{"width_cm":200}`).status()
      == 200
    expect street.shown(0) == ["6000 lane_too_narrow"]
    for status in [204, 404] {
      expect street.admin.delete("/narrow-lanes/600004/Mada%20St").status() == status
      expect street.shown(0) == ["6000 lane_too_narrow"]
    }

    street.book()
    expect street.shown(0) == ["6000 booked 12:25"]
  })
}

test "St and Rd name the same lane as Street and Road" {
  with_server(() => {
    (admin, ann) = (log_in("admin"), sign_up("ann"))
    point = scenes.add_point(admin)
    _ = scenes.add_tanker(admin, point, "TN 1", width: 250)
    expect scenes.allow(admin, point, 50_000).status() == 200
    for name in ["Mada%20Street", "St.%20Mary's%20Rd"] {
      expect admin.put("/narrow-lanes/600004/{name}", `{"width_cm":200}`).status() == 200
    }

    lanes = ["Mada St", "mada st.", "St Marys Road", "Mada Road"]
    ids = List.filled_by(lanes.size, at => scenes.ask_for(ann, "{at}", lane: lanes[at]))
    expect admin.post("/days/{scenes.today}/bookings", "").status() == 200
    days = ids.map(id => ann.get("/buildings/{id}/days/{scenes.today}"))
    expect days.map(day => day.int_at("booked_liters")) == [0, 0, 0, 6_000]
    for day in days[..3] { expect day.text_at("cuts.0.reason") == "lane_too_narrow" }

    expect scenes.register(ann, "12", lane: "Mada Street").status() == 201
    refused = scenes.register(ann, "12", lane: "Mada St")
    expect refused.status() == 409 and refused.text_at("error") == "address_taken"
  })
}
