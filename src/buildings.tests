import server/scenarios { wait }
import ./main { with_server }
import ./scenes { sign_up }

with scenarios

test "an address is registered once, however it's spelled and whoever asks" {
  with_server(() => {
    (ann, bo) = (sign_up("ann"), sign_up("bo"))
    expect scenes.register(ann, "12/A").status() == 201
    expect scenes.register(bo, "12-a", lane: "MADA  STREET.").text_at("error") == "address_taken"
    expect scenes.register(bo, "12/A", lane: "Tank Street").status() == 201
  })
}

test "a tank that can't exist is refused" {
  with_server(() => {
    ann = sign_up("ann")
    expect scenes.register(ann, "1", level: 6_001).text_at("error") == "level_over_size"
    expect scenes.register(ann, "1", level: -1).status() == 400
    expect scenes.register(ann, "1", size: 0).status() == 400
  })
}

test "a caretaker who leaves frees their addresses, and nobody else's" {
  with_server(() => {
    (ann, bo) = (sign_up("ann"), sign_up("bo"))
    expect scenes.register(ann, "1").status() == 201 and scenes.register(bo, "2").status() == 201
    expect ann.delete("/me").status() == 204
    wait(1m)
    expect scenes.register(bo, "1").status() == 201 and scenes.register(bo, "2").status() == 409
  })
}
