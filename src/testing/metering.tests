// Registers meters, and sends their events.
import json
import server/scenarios { Reply, TestClient, as_user }
import /src/counting { Traits }
import ./people { admin }

pub data TestMeter { client: TestClient, key_path: Text }

pub fn new_meter(name: Str) -> TestMeter {
  operator = admin()
  id = operator.post("/meters", json.object().put("name", name).finish()).int_at("id")
  key = operator.post("/meters/{id}/keys", `{"password":"password of admin"}`)
  TestMeter {
    client: as_user(name).with_header("authorization", "Bearer {key.text_at("key")}"),
    key_path: "/meters/{id}/keys/{key.text_at("id")}",
  }
}

pub fn send(
  meter: TestClient,
  id: Str,
  member_id: Int,
  bytes: Int,
  traits: Traits = Traits { roaming: false },
) -> Reply {
  body = json.object().put("id", id).put("member_id", member_id).put("bytes", bytes)
  meter.post("/events", body.put("traits", traits).finish())
}
