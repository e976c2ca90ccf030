import server/scenarios { Reply, TestClient, anonymous, as_user, kill, start }
import ./main { with_server }

with scenarios

pub data Person { id: Text, client: TestClient }

fn enter(path: Str, name: Str) -> Person {
  login = json.object().put("name", name).put("password", "password of {name}").finish()
  reply = anonymous().post(path, login)
  Person { id: reply.text_at("id"), client: as_user(name).with_login(reply) }
}

pub fn new_holder(name: Str) -> Person { enter("/signup", name) }
pub fn log_in_as(name: Str) -> TestClient { enter("/login", name).client }
pub fn admin() -> TestClient { log_in_as("admin") }

fn give_role(by: TestClient, id: Str, role: Role, password: Str? = none) -> Reply {
  var body = json.object().put("role", role.name)
  if password is some(text) { body = body.put("password", text) }
  by.put("/accounts/{id}/role", body.finish())
}

pub fn new_staff(name: Str, role: Role) -> TestClient {
  person = new_holder(name)
  expect give_role(admin(), person.id, role, "password of admin").status() == 204
  person.client
}

test "only an admin gives out roles, and only staff look accounts up" {
  with_server(() => {
    (ann, operator) = (new_holder("ann"), new_staff("olga", :operator))
    expect anonymous().get("/accounts?name=ann").status() == 401
    expect ann.client.get("/accounts?name=ann").status() == 403
    expect operator.get("/accounts?name=ann").text_at("id") == ann.id
    expect operator.get("/accounts?name=nobody").status() == 404

    for client in [ann.client, operator] {
      expect client.put("/accounts/{ann.id}/role", `{"role":"support"}`).status() == 403
    }

    expect admin().put("/accounts/{ann.id}/role", `{"role":"support"}`).status() == 204
    expect ann.client.get("/accounts?name=ann").status() == 200
  })
}

test "an admin is dismissed by another, who gives their password" {
  with_server(() => {
    (first, bea, sam) = (enter("/login", "admin"), new_holder("bea"), new_holder("sam"))
    unconfirmed = give_role(first.client, bea.id, :admin)
    expect unconfirmed.status() == 400 and unconfirmed.text_at("field") == "password"
    guessed = give_role(first.client, bea.id, :admin, "a wrong guess")
    expect guessed.status() == 403 and guessed.text_at("code") == "bad_password"
    expect bea.client.get("/filters").status() == 403
    expect give_role(first.client, bea.id, :admin, "password of admin").status() == 204
    expect give_role(first.client, sam.id, :support).status() == 204

    expect give_role(bea.client, bea.id, :holder, "password of bea").text_at("code") == "outranked"
    expect give_role(bea.client, first.id, :support).status() == 400
    expect give_role(bea.client, first.id, :support, "password of bea").status() == 204

    // The server starts again with ADMIN_NAME still naming the admin who was dismissed.
    for _ in 0..2 {
      expect first.client.get("/filters").status() == 200
      expect first.client.post("/meters", `{"name":"North"}`).status() == 403
      kill()
      start([])
    }

    expect give_role(bea.client, first.id, :admin, "password of bea").status() == 204
    expect first.client.post("/meters", `{"name":"North"}`).status() == 201
  })
}

fn role_of(staff: TestClient, name: Str) -> Role {
  Role.all[staff.get("/accounts?name={name}").int_at("role")]
}

type Attempt = no_password | wrong_password | right_password

table password_for(attempt: Attempt) -> Str? {
  :no_password    => none
  :wrong_password => "a wrong guess"
  :right_password => "password of admin"
}

table status_for(was: Role, new: Role, attempt: Attempt) -> Int {
  :admin | _      | :no_password    => 400
  _      | :admin | :no_password    => 400
  :admin | _      | :wrong_password => 403
  _      | :admin | :wrong_password => 403
  _      | _      | _               => 204
}

test "an admin can give anyone else any role, and needs a password just to or from admin" {
  (was, new) = (each(Role.all), each(Role.all))
  with_server(() => {
    first = admin()
    for attempt in Attempt.all {
      id = new_holder(attempt.name).id
      expect give_role(first, id, was, "password of admin").status() == 204
      status = give_role(first, id, new, password_for(attempt)).status()
      expect status == status_for(was, new, attempt)
      expect role_of(first, attempt.name) == if status == 204 { new } else { was }
    }
  })
}

test "nobody sets their own role, even if there's another admin" {
  with_server(() => {
    first = enter("/login", "admin")
    expect give_role(first.client, new_holder("bea").id, :admin, "password of admin").status()
      == 204
    for role in Role.all {
      for attempt in Attempt.all {
        reply = give_role(first.client, first.id, role, password_for(attempt))
        expect reply.status() == 403 and reply.text_at("code") == "outranked"
      }
    }

    expect role_of(first.client, "admin") is :admin
  })
}

test "logging out or changing the password ends a session" {
  with_server(() => {
    first = admin()
    expect first.post("/logout", "").status() == 204
    expect first.get("/accounts?name=admin").status() == 401

    (second, third) = (admin(), admin())
    change = `{"password":"password of admin","new_password":"something longer"}`
    expect second.post("/password", change).status() == 200
    expect third.get("/accounts?name=admin").status() == 401
    login = `{"name":"admin","password":"something longer"}`
    expect anonymous().post("/login", login).status() == 200
  })
}
