import server/scenarios { wait }
import ./main { with_server }
import ./scenes { allow, log_in, today, tomorrow }

with scenarios

test "each day has its own allowance, which can be set until the day is over" {
  with_server(() => {
    admin = log_in("admin")
    point = scenes.add_point(admin)
    expect allow(admin, point, 50_000).status() == 200
    expect allow(admin, point, -1).status() == 400
    expect allow(admin, "nowhere", 1).status() == 404
    expect admin.get("/days/{today}").int_at("filling_points.0.allowance_liters") == 50_000
    expect admin.get("/days/{tomorrow}").int_at("filling_points.0.allowance_liters") == 0

    wait(6h)
    expect allow(admin, point, 1).text_at("error") == "day_over"
    expect allow(admin, point, 1, tomorrow).status() == 200
  })
}
