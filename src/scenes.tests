// Steps that the tests of the running server share.
import json
import server/scenarios { Reply, TestClient, anonymous, as_user }

pub fn sign_up(name: Str) -> TestClient {
  as_user(name).with_login(anonymous().post("/join", "name={name}&password={name}+password", :form))
}

pub fn log_in(name: Str) -> TestClient {
  as_user(name)
    .with_login(anonymous().post("/login", "name={name}&password={name}+password", :form))
}

// Twenty residents use 2,700 liters a day.
pub fn register(
  caretaker: TestClient,
  door: Str,
  level: Int = 0,
  size: Int = 6_000,
  lane: Str = "Mada Street",
) -> Reply {
  tank = json.object().put("size_liters", size).put("level_liters", level).put("residents", 20)
  body = json.object()
    .put("name", "Flats at {door}")
    .put("door", door)
    .object("lane", json.object().put("pincode", 600_004).put("name", lane))
    .object("location", json.object().put("latitude", 13.034).put("longitude", 80.27))
    .object("tank", tank)
  caretaker.post("/buildings", body.finish())
}
