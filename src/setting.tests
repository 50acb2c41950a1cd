import json
import server/scenarios { kill, start }
import ./main { with_server }
import ./scenes { ask_for, booked_street, log_in, set_smallest, sign_up }

with scenarios

test "anyone signed in reads the smallest delivery, and a dispatcher's setting outlasts a restart" {
  with_server(() => {
    (admin, ann) = (log_in("admin"), sign_up("ann"))
    expect ann.get("/smallest-delivery").body == `{"liters":0}`
    expect set_smallest(ann, 1_000).status() == 403
    for liters in ["2001", "-1", "1.5"] {
      expect admin.put("/smallest-delivery", "\{\"liters\":{liters}}").status() == 400
    }

    reply = set_smallest(admin, 1_000)
    expect reply.status() == 200 and reply.body == `{"liters":1000}`
    kill()
    start([])
    expect ann.get("/smallest-delivery").body == `{"liters":1000}`
  })
}

test "a building's smallest delivery is the least of the setting, a day's use and half its tank" {
  with_server(() => {
    (admin, ann) = (log_in("admin"), sign_up("ann"))
    id = ask_for(ann, "1")
    expect ann.get("/buildings/{id}").int_at("smallest_delivery_liters") == 0

    _ = set_smallest(admin, 1_000)
    for (size, residents, smallest) in [(6_000, 20, 1_000), (6_000, 2, 270), (1_001, 20, 501)] {
      tank =
        json.object().put("size_liters", size).put("level_liters", 0).put("residents", residents)
      _ = ann.put("/buildings/{id}/tank", tank.finish())
      expect ann.get("/buildings/{id}").int_at("smallest_delivery_liters") == smallest
    }
  })
}

test "changing the setting cuts nothing" {
  with_server(() => {
    street = booked_street()
    street.allow(3_000)
    expect set_smallest(street.admin, 2_000).status() == 200
    expect street.liters() == [2_850, 150]
  })
}
