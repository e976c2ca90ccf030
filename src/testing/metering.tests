// Registers meters, and sends their events.
import json
import server/scenarios { Reply, TestClient, as_user }
import /src/counting { Traits }
import ./people { admin }

pub data TestMeter { client: TestClient, key_path: Text }

pub fn new_meter(name: Str) -> TestMeter {
  operator = admin()
  id = operator.post("/meters", json.object().put("name", name).finish()).int_at("id")
  new_key(operator, "password of admin", id)
}

pub fn new_key(operator: TestClient, password: Str, meter_id: Int) -> TestMeter {
  keys = "/meters/{meter_id}/keys"
  key = operator.post(keys, json.object().put("password", password).finish())
  TestMeter {
    client: as_user("meter {meter_id}").with_header("authorization", "Bearer {key.text_at("key")}"),
    key_path: "{keys}/{key.text_at("id")}",
  }
}

pub fn send(
  meter: TestClient,
  id: Str,
  member_id: Int,
  bytes: Int,
  traits: Traits = Traits { roaming: false },
) -> Reply {
  body = json.object().put("id", id).put("member_id", member_id).put("bytes", bytes)
  meter.post("/events", body.put("traits", traits).finish())
}
