import random { Rng }
import server/scenarios { anonymous, wait }
import ./main { with_server }
import ./scenes { sign_up }

with scenarios

test "an address is registered once, however it's spelled and whoever asks" {
  with_server(() => {
    (ann, bo) = (sign_up("ann"), sign_up("bo"))
    expect scenes.register(ann, "12/A").status() == 201
    expect scenes.register(bo, "12-a", lane: "MADA  STREET.").text_at("error") == "address_taken"
    expect scenes.register(bo, "12/A", lane: "Tank Street").status() == 201
  })
}

test "leading zeros and a word for the door don't make another address" {
  with_server(() => {
    ann = sign_up("ann")
    expect scenes.register(ann, "12").status() == 201
    for door in ["012", "No. 12", "Door No. 12", "D.No.12"] {
      refused = scenes.register(ann, door)
      expect refused.status() == 409 and refused.text_at("error") == "address_taken"
    }

    for door in ["120", "12A", "D 12", "1/2"] { expect scenes.register(ann, door).status() == 201 }
    expect scenes.register(ann, "1/02").text_at("error") == "address_taken"
  })
}

// `block` comes before the door's numbers, and `letter` after them.
data Door { block: Text, numbers: List<Int>, letter: Text }

fn pick(edit rng: Rng, choices: [Str]) -> Text { choices[rng.below(choices.size)] }

fn any_door(edit rng: Rng) -> Door {
  Door {
    block: pick(edit rng, ["", "", "", "D", "Nook", "No D"]),
    numbers: List.filled_by(1 + rng.below(2), _ => [0, 1, 10][rng.below(3)]),
    letter: pick(edit rng, ["", "", "A"]),
  }
}

fn any_spelling(edit rng: Rng, door: Door) -> Text {
  word = pick(edit rng, ["", "No", "NO.", "Door", "door no:", "Door No.", "D No", "D.No."])
  start = if door.block.is_empty() { word } else { door.block }
  numbers = door.numbers.map(number => "{"0".repeat(rng.below(3))}{number}")
  start + pick(edit rng, ["", " "]) + numbers.join(pick(edit rng, ["/", " - "])) + door.letter
}

test "however doors are written, each is registered once, and none keeps out another" (seed: u64) {
  with_server(() => {
    ann = sign_up("ann")
    var rng = random.new(seed), registered = Set<Door>()
    for _ in 0..20 {
      door = any_door(edit rng)
      reply = scenes.register(ann, any_spelling(edit rng, door))
      expect reply.status() == if registered.add(door) { 201 } else { 409 }
    }
  })
}

test "only a member can register a building, and it's theirs alone" {
  with_server(() => {
    (ann, bo) = (sign_up("ann"), sign_up("bo"))
    expect scenes.register(anonymous(), "1").status() == 401
    path = "/buildings/{scenes.created(scenes.register(ann, "1"))}"
    expect ann.get(path).status() == 200 and bo.get(path).status() == 404

    // Registering the same address neither takes the building nor shows whose it is.
    refused = scenes.register(bo, "1")
    expect refused.status() == 409 and not refused.contains("ann")
    expect ann.get(path).status() == 200 and bo.get("/buildings").int_at("items.size") == 0
  })
}

test "a tank that can't exist is refused" {
  with_server(() => {
    ann = sign_up("ann")
    expect scenes.register(ann, "1", level: 6_001).text_at("error") == "level_over_size"
    expect scenes.register(ann, "1", level: -1).status() == 400
    expect scenes.register(ann, "1", size: 0).status() == 400
  })
}

test "a caretaker who leaves frees their addresses, and nobody else's" {
  with_server(() => {
    (ann, bo) = (sign_up("ann"), sign_up("bo"))
    expect scenes.register(ann, "1").status() == 201 and scenes.register(bo, "2").status() == 201
    expect ann.delete("/me").status() == 204
    wait(1m)
    expect scenes.register(bo, "1").status() == 201 and scenes.register(bo, "2").status() == 409
  })
}

test "the estimate falls as time passes, and starts again from each report" {
  with_server(() => {
    ann = sign_up("ann")
    path = "/buildings/{scenes.register(ann, "1", level: 5_400).text_at("id")}"
    expect ann.get(path).text_at("estimate.runs_dry_at").starts_with("2027-03-03T14:30")

    wait(12h)
    later = ann.get(path)
    expect later.int_at("estimate.level_liters") == 4_050
    expect later.int_at("estimate.room_liters") == 1_950
    expect later.json_at("estimate.days_of_supply") == "1.50"

    report = ann.put("{path}/tank", `{"size_liters":6000,"level_liters":1350,"residents":10}`)
    expect report.text_at("estimate.runs_dry_at").starts_with("2027-03-03T02:30")
  })
}

test "a caretaker lists and removes only their own buildings" {
  with_server(() => {
    (ann, bo) = (sign_up("ann"), sign_up("bo"))
    path = "/buildings/{scenes.register(ann, "1").text_at("id")}"
    expect ann.get("/buildings").int_at("items.size") == 1
    expect bo.get("/buildings").int_at("items.size") == 0
    expect bo.delete(path).status() == 404
    expect ann.delete(path).status() == 204
    expect ann.get(path).status() == 404
  })
}

test "a caretaker's buildings are listed in pages of 1 to 200" {
  with_server(() => {
    ann = sign_up("ann")
    ids = ["1", "2", "3"].map(door => scenes.created(scenes.register(ann, door)))
    first = ann.get("/buildings?limit=2")
    expect first.int_at("items.size") == 2
    expect [first.text_at("items.0.id"), first.text_at("items.1.id")] == ids[..2]

    last = ann.get("/buildings?limit=2&from={first.text_at("next")}")
    expect last.int_at("items.size") == 1 and last.text_at("items.0.id") == ids[2]
    expect last.json_at("next") == "null"

    expect ann.get("/buildings?limit=200").int_at("items.size") == 3
    for limit in [0, 201] { expect ann.get("/buildings?limit={limit}").status() == 400 }
  })
}
