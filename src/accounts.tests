import server/scenarios
import ./main { with_server }
import ./scenes { register, sign_up }

with scenarios

test "a dispatcher sees and corrects every building, until the admin dismisses them" {
  with_server(() => {
    (admin, ann, dev) = (scenes.log_in("admin"), sign_up("ann"), sign_up("dev"))
    path = "/buildings/{register(ann, "1").text_at("id")}"
    expect dev.get(path).status() == 404

    expect admin.put("/dispatchers/dev", "").status() == 204
    expect dev.get("/buildings").int_at("items.size") == 1
    expect dev.put("{path}/tank", `{"size_liters":6000,"level_liters":0,"residents":5}`).status()
      == 200
    expect ann.get(path).int_at("tank.residents") == 5

    expect admin.delete("/dispatchers/dev").status() == 204
    expect dev.get(path).status() == 404
  })
}

test "only the admin appoints dispatchers, and can't be dismissed" {
  with_server(() => {
    (admin, ann, dev) = (scenes.log_in("admin"), sign_up("ann"), sign_up("dev"))
    expect admin.put("/dispatchers/dev", "").status() == 204
    expect dev.put("/dispatchers/ann", "").status() == 403
    expect ann.put("/dispatchers/ann", "").status() == 403
    expect admin.put("/dispatchers/nobody", "").status() == 404
    expect admin.delete("/dispatchers/admin").status() == 409
  })
}
