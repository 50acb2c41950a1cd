import tasks
import server/scenarios { TestClient, move_clock, wait }
import ./main { with_server }
import ./scenes { ask_for, created, log_in, register, sign_up }

with scenarios

fn place(caretaker: TestClient, id: Str) -> Int {
  caretaker.get("/buildings/{id}/request").int_at("place")
}

test "the building with the fewest days of supply is first, whenever it asked" {
  with_server(() => {
    ann = sign_up("ann")
    (early, dry, crowded) =
      (ask_for(ann, "1", level: 2_000), ask_for(ann, "2"), ask_for(ann, "3", level: 4_000))
    expect [place(ann, dry), place(ann, early), place(ann, crowded)] == [1, 2, 3]

    _ = ann.put(
      "/buildings/{crowded}/tank",
      `{"size_liters":6000,"level_liters":4000,"residents":80}`,
    )
    listed = log_in("admin").get("/queue")
    for at, id in [dry, crowded, early] { expect listed.text_at("items.{at}.building") == id }
  })
}

test "asking again keeps a building's place, and withdrawing first loses it" {
  with_server(() => {
    ann = sign_up("ann")
    (first, second) = (ask_for(ann, "1"), ask_for(ann, "2"))
    before = ann.get("/buildings/{second}/request").body
    wait(1h)
    expect ann.post("/buildings/{second}/request", "").status() == 200
    expect ann.get("/buildings/{second}/request").body == before

    // Even a clock that's set back doesn't put a new request ahead of an old one.
    move_clock(-3h)
    expect ann.delete("/buildings/{first}/request").status() == 204
    expect ann.post("/buildings/{first}/request", "").status() == 201
    expect place(ann, second) == 1 and place(ann, first) == 2
  })
}

test "asking three times at once opens one request" {
  with_server(() => {
    ann = sign_up("ann")
    id = created(register(ann, "1"))
    statuses = simulate(
      only: [],
      () => tasks.map_index(3, _ => ann.post("/buildings/{id}/request", "").status()),
    )
    expect statuses.sorted() == [200, 200, 201]
  })
}

test "a building that's removed leaves the queue" {
  with_server(() => {
    ann = sign_up("ann")
    (first, second) = (ask_for(ann, "1"), ask_for(ann, "2"))
    expect ann.delete("/buildings/{first}").status() == 204
    expect place(ann, second) == 1
  })
}
