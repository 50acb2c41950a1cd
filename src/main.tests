// These tests run the real server on a simulated network, disk and clock, and cover every route.
import json
import server/access_test { Customer }
import server/request_search
import server/scenarios { day, wait }
import ./scenes { log_in, register, sign_up }

with scenarios

pub fn with_server(scene: fn()) {
  scenarios.run(main, settings: ["ADMIN_NAME=admin", "ADMIN_PASSWORD=admin password"], scene)
}

fn set_up_customer(name: Str) -> Customer {
  (caretaker, spare) = (sign_up(name), log_in(name))

  // An address can only be registered once. To send this again, the access test varies each `name`
  // that has the customer's in it, so the lane needs one.
  building = scenes.ask_for(caretaker, name, size: 30_000, lane: "{name} Street")
  admin = log_in("admin")
  point = scenes.add_point(admin)
  for number in 0..2 { _ = scenes.add_tanker(admin, point, "TN {number} {point}") }
  _ = scenes.allow(admin, point, 25_000)
  _ = scenes.set_smallest(admin, 0)
  _ = admin.put("/narrow-lanes/600004/{name}-street", `{"width_cm":200}`)
  _ = admin.delete("/narrow-lanes/600004/{name}-street")
  _ = admin.post("/days/{scenes.today}/bookings", "")

  // One of the building's trips is made, one is sent and taken back, and the rest stay booked.
  trips = admin.get("/days/{scenes.today}/trips")
  var has_made_one = false
  for at in 0..trips.int_at("items.size") {
    if not trips.json_at("items.{at}").contains(building) { continue }
    path = "/trips/{trips.text_at("items.{at}.id")}"
    if admin.post("{path}/departure", "").status() != 200 { continue }
    if has_made_one {
      _ = admin.delete("{path}/departure")
      break
    }

    _ = admin.post(
      "{path}/deliveries",
      json.object().put("building", building).put("liters", 1_000).finish(),
    )
    has_made_one = true
  }

  Customer {
    people: [caretaker],
    staff: [admin],
    staff_only: [
      "/dispatchers/*",
      "/filling-points/*",
      "/tankers/*",
      "/queue",
      "/trips/*",
      "/days/*",
      "PUT DELETE /narrow-lanes/*",
      "PUT /smallest-delivery",
    ],
    leavers: [(spare, spare.new_request("POST", "/logout", ""))],
  }
}

test "each route keeps caretakers apart" {
  set_time_limit(5m)
  access_test.run(with_server, set_up_customer, [
    :shared("GET /narrow-lanes"),
    :shared("GET /smallest-delivery"),

    // One booking covers every building, so its liters depend on the neighbors.
    :shared_reply("GET /buildings/:id/days/:day"),
  ])
}

test "no sequence of requests breaks a rule" (seed: request_search.Seed) {
  set_time_limit(5m)
  request_search.run(with_server, seed, set_up_customer)
}

test "an old session needs the password to delete the account" {
  with_server(() => {
    ann = sign_up("ann")
    wait(day)
    expect ann.delete("/me").status() == 403
    expect ann.call("DELETE", "/me", `{"password":"ann password"}`).status() == 204
  })
}
