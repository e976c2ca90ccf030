import server/scenarios { TestClient, anonymous, as_user }
import ./main { with_server }

with scenarios

pub data Person { id: Text, client: TestClient }

fn enter(path: Str, name: Str) -> Person {
  login = json.object().put("name", name).put("password", "password of {name}").finish()
  reply = anonymous().post(path, login)
  Person { id: reply.text_at("id"), client: as_user(name).with_login(reply) }
}

pub fn new_holder(name: Str) -> Person { enter("/signup", name) }
pub fn log_in_as(name: Str) -> TestClient { enter("/login", name).client }
pub fn admin() -> TestClient { log_in_as("admin") }

pub fn new_staff(name: Str, role: Role) -> TestClient {
  person = new_holder(name)
  expect admin().put("/accounts/{person.id}/role", json.encode(NewRole { role })).status() == 204
  person.client
}

test "only an admin gives out roles, and only staff look accounts up" {
  with_server(() => {
    (ann, operator) = (new_holder("ann"), new_staff("olga", :operator))
    expect anonymous().get("/accounts?name=ann").status() == 401
    expect ann.client.get("/accounts?name=ann").status() == 403
    expect operator.get("/accounts?name=ann").text_at("id") == ann.id
    expect operator.get("/accounts?name=nobody").status() == 404

    for client in [ann.client, operator] {
      expect client.put("/accounts/{ann.id}/role", `{"role":"support"}`).status() == 403
    }

    expect admin().put("/accounts/{ann.id}/role", `{"role":"support"}`).status() == 204
    expect ann.client.get("/accounts?name=ann").status() == 200

    expect admin().put("/accounts/{ann.id}/role", `{"role":"admin"}`).status() == 204
    expect admin().put("/accounts/{ann.id}/role", `{"role":"holder"}`).text_at("code")
      == "outranked"
  })
}

test "logging out or changing the password ends a session" {
  with_server(() => {
    first = admin()
    expect first.post("/logout", "").status() == 204
    expect first.get("/accounts?name=admin").status() == 401

    (second, third) = (admin(), admin())
    change = `{"password":"password of admin","new_password":"something longer"}`
    expect second.post("/password", change).status() == 200
    expect third.get("/accounts?name=admin").status() == 401
    login = `{"name":"admin","password":"something longer"}`
    expect anonymous().post("/login", login).status() == 200
  })
}
