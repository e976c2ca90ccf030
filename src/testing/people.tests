// Signs people up, logs them in and gives them roles. Ann's password is "password of ann".
import json
import server/scenarios { Reply, TestClient, anonymous, as_user }
import /src/access { Role }

pub data Person { id: Text, client: TestClient }

pub fn enter(path: Str, name: Str) -> Person {
  login = json.object().put("name", name).put("password", "password of {name}").finish()
  reply = anonymous().post(path, login)
  Person { id: reply.text_at("id"), client: as_user(name).with_login(reply) }
}

pub fn new_holder(name: Str) -> Person { enter("/signup", name) }

pub fn log_in_as(name: Str) -> TestClient { enter("/login", name).client }

pub fn admin() -> TestClient { log_in_as("admin") }

pub fn give_role(by: TestClient, id: Str, role: Role, password: Str? = none) -> Reply {
  var body = json.object().put("role", role.name)
  if password is some(text) { body = body.put("password", text) }
  by.put("/accounts/{id}/role", body.finish())
}

pub fn new_staff(name: Str, role: Role) -> TestClient {
  person = new_holder(name)
  expect give_role(admin(), person.id, role, "password of admin").status() == 204
  person.client
}
