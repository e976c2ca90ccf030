import tasks
import server/scenarios { Reply, TestClient, anonymous, kill, start }
import ./main { with_server }
import ./testing/clock { restart_at }
import ./testing/people { Person, admin, enter, give_role, log_in_as, new_holder, new_staff }
import ./testing/postgres { held_up }
import ./testing/selling { sell }

with scenarios

test "only an admin gives out roles, and only staff look accounts up" {
  with_server(() => {
    (ann, operator) = (new_holder("ann"), new_staff("olga", :operator))
    expect anonymous().get("/accounts?name=ann").status() == 401
    expect ann.client.get("/accounts?name=ann").status() == 403
    expect operator.get("/accounts?name=ann").text_at("id") == ann.id
    expect operator.get("/accounts?name=nobody").status() == 404

    for (client, password) in [(ann.client, "password of ann"), (operator, "password of olga")] {
      expect give_role(client, ann.id, :support).status() == 403
      expect give_role(client, ann.id, :support, password).status() == 403
    }

    expect give_role(admin(), ann.id, :support, "password of admin").status() == 204
    expect ann.client.get("/accounts?name=ann").status() == 200
  })
}

test "staff find an account by its name, whatever that looks like, and in any case" {
  names = [
    ("ann@example.com", "ANN@EXAMPLE.COM"),
    ("Sam+Plans@Example.com", "sam+plans@example.com"),
    ("tam@", "TAM@"),
    ("@tam", "@Tam"),
    ("tam@home", "Tam@Home"),
    ("zoë@müller.de", "ZOË@MÜLLER.DE"),
    ("Gus O'Neil & 100% co", "gus o'neil & 100% CO"),
  ]

  with_server(() => {
    support = new_staff("sam", :support)
    for (name, respelled) in names {
      expect support.get("/accounts?name={name.percent_encode()}").status() == 404
      id = new_holder(name).id
      for spelling in [name, respelled] {
        found = support.get("/accounts?name={spelling.percent_encode()}")
        expect found.status() == 200 and found.text_at("id") == id
      }
    }
  })
}

test "an admin is dismissed by another, who gives their password" {
  with_server(() => {
    (first, bea, sam) = (enter("/login", "admin"), new_holder("bea"), new_holder("sam"))
    unconfirmed = give_role(first.client, bea.id, :admin)
    expect unconfirmed.status() == 400 and unconfirmed.text_at("field") == "password"
    guessed = give_role(first.client, bea.id, :admin, "a wrong guess")
    expect guessed.status() == 403 and guessed.text_at("code") == "bad_password"
    expect bea.client.get("/filters").status() == 403
    expect give_role(first.client, bea.id, :admin, "password of admin").status() == 204
    expect give_role(first.client, sam.id, :support, "password of admin").status() == 204

    expect give_role(bea.client, bea.id, :holder, "password of bea").text_at("code") == "outranked"
    expect give_role(bea.client, first.id, :support).status() == 400
    expect give_role(bea.client, first.id, :support, "password of bea").status() == 204

    // The server starts again with ADMIN_NAME still naming the admin who was dismissed.
    for _ in 0..2 {
      expect first.client.get("/filters").status() == 200
      expect first.client.post("/meters", `{"name":"North"}`).status() == 403
      kill()
      start([])
    }

    expect give_role(bea.client, first.id, :admin, "password of bea").status() == 204
    expect first.client.post("/meters", `{"name":"North"}`).status() == 201
  })
}

test "an admin's session alone can't make an operator, who could then make a meter's key" {
  with_server(() => {
    (stolen, thief) = (admin(), new_holder("thief"))
    keys = "/meters/{stolen.post("/meters", `{"name":"North"}`).int_at("id")}/keys"
    reply = give_role(stolen, thief.id, :operator)
    expect thief.client.post(keys, `{"password":"password of thief"}`).status() == 403
    expect reply.status() == 400 and reply.text_at("field") == "password"
  })
}

fn role_of(staff: TestClient, name: Str) -> Role {
  Role.all[staff.get("/accounts?name={name}").int_at("role")]
}

type Attempt = no_password | wrong_password | right_password

table password_for(attempt: Attempt) -> Str? {
  :no_password    => none
  :wrong_password => "a wrong guess"
  :right_password => "password of admin"
}

table status_for(was: Role, new: Role, attempt: Attempt) -> Int {
  :holder or :support or :operator | :holder | _               => 204
  _                                | _       | :no_password    => 400
  _                                | _       | :wrong_password => 403
  _                                | _       | :right_password => 204
}

test "an admin can give anyone else any role, and needs a password just to make staff or lower an admin" {
  (was, new) = (each(Role.all), each(Role.all))
  with_server(() => {
    first = admin()
    for attempt in Attempt.all {
      id = new_holder(attempt.name).id
      expect give_role(first, id, was, "password of admin").status() == 204
      status = give_role(first, id, new, password_for(attempt)).status()
      expect status == status_for(was, new, attempt)
      expect role_of(first, attempt.name) == if status == 204 { new } else { was }
    }
  })
}

test "nobody sets their own role, even if there's another admin" {
  with_server(() => {
    first = enter("/login", "admin")
    expect give_role(first.client, new_holder("bea").id, :admin, "password of admin").status()
      == 204
    for role in Role.all {
      for attempt in Attempt.all {
        reply = give_role(first.client, first.id, role, password_for(attempt))
        expect reply.status() == 403 and reply.text_at("code") == "outranked"
      }
    }

    expect role_of(first.client, "admin") is :admin
  })
}

// Each admin tries at once to lower the next, and the last of them tries to lower the first.
fn lower_in_a_ring(names: [Str], admins: [Person]) -> List<Reply> {
  tasks.map_index(admins.size, i => {
    next = admins[(i + 1) % admins.size]
    give_role(admins[i].client, next.id, :holder, "password of {names[i]}")
  })
}

fn new_admins(names: [Str]) -> List<Person> {
  for name in names[1..] { _ = new_staff(name, :admin) }
  names.map(name => enter("/login", name))
}

// Only those who were reported as lowered are, and somebody is left.
fn expect_an_admin_left(admins: [Person], replies: [Reply]) {
  statuses = replies.map(reply => reply.status())
  expect statuses.has(204) and statuses.has(403) and statuses.all(status => status is 204 | 403)
  for i, status in statuses {
    next = admins[(i + 1) % admins.size]
    expect next.client.post("/meters", `{"name":"North"}`).status()
      == if status == 204 { 403 } else { 201 }
  }
}

test "when admins lower each other at once, one of them is left" {
  names: List<Str> = each(["admin", "bea"], ["admin", "bea", "cy"])
  with_server(() => {
    admins = new_admins(names)
    simulate(only: [], () => expect_an_admin_left(admins, lower_in_a_ring(names, admins)))
  })
}

test "one admin is left even if both have been let in before either is lowered" {
  names: List<Str> = ["admin", "bea"]
  with_server(() => {
    admins = new_admins(names)
    race =
      held_up("select from st_member for share", () => lower_in_a_ring(names, admins), () => {})

    expect_an_admin_left(admins, race)
  })
}

test "a change with no password doesn't reach someone who's made an admin while it waits" {
  with_server(() => {
    (first, bea, cy) = (admin(), new_staff("bea", :admin), new_holder("cy"))
    reply = held_up(
      "select from st_member where name = 'bea' for update",
      () => give_role(bea, cy.id, :holder),
      () => {
        expect give_role(first, cy.id, :admin, "password of admin").status() == 204
      },
    )

    expect reply.status() == 400 and reply.text_at("field") == "password"
    expect role_of(first, "cy") is :admin
  })
}

test "guesses at a change of role count with those at a meter's key, unless they're ignored" {
  with_server(() => {
    (first, bea) = (admin(), new_holder("bea"))
    keys = "/meters/{first.post("/meters", `{"name":"North"}`).int_at("id")}/keys"
    guess = "a wrong guess"
    for _ in 0..11 {
      expect give_role(first, bea.id, :holder, guess).status() == 204
    }

    // The library allows ten in all.
    for role in [Role.admin, Role.support, Role.operator, Role.support, Role.admin] {
      expect give_role(first, bea.id, role, guess).status() == 403
      expect first.post(keys, json.object().put("password", guess).finish()).status() == 403
    }

    expect first.post(keys, `{"password":"password of admin"}`).status() == 429
    for role in Role.all[1..] {
      expect give_role(first, bea.id, role, "password of admin").status() == 429
    }

    expect role_of(first, "bea") is :holder
  })
}

test "a repeated change of role gets its first reply, but nothing is kept of one with a password" {
  with_server(() => {
    bea = new_holder("bea")
    keyed = admin().with_header("idempotency-key", "plain")
    for _ in 0..2 { expect give_role(keyed, bea.id, :holder).status() == 204 }
    expect give_role(keyed, new_holder("cy").id, :holder).text_at("code") == "key_reused"

    // If requests were compared, a repeat would test a guess. The first needs no password.
    for role in Role.all {
      secret = admin().with_header("idempotency-key", role.name)
      expect give_role(secret, bea.id, role, "password of admin").status() == 204
      for guess in ["password of admin", "a wrong guess"] {
        expect give_role(secret, bea.id, role, guess).text_at("code") == "already_done"
      }
    }
  })
}

test "logging out or changing the password ends a session" {
  with_server(() => {
    first = admin()
    expect first.post("/logout", "").status() == 204
    expect first.get("/accounts?name=admin").status() == 401

    (second, third) = (admin(), admin())
    change = `{"password":"password of admin","new_password":"something longer"}`
    expect second.post("/password", change).status() == 200
    expect third.get("/accounts?name=admin").status() == 401
    login = `{"name":"admin","password":"something longer"}`
    expect anonymous().post("/login", login).status() == 200
  })
}

// ## Names that are email addresses

fn id_of(name: Str) -> Text { admin().get("/accounts?name={name}").text_at("id") }

// Returns Sam.
fn sign_up_with_addresses() -> Person {
  names = ["ann@example.com", "tam@", "Sam@Example.com"]
  people = names.map(name => new_holder(name))
  expect names.map(name => id_of(name)) == people.map(person => person.id)
  for name in ["ANN@EXAMPLE.COM", "ann%40example.com"] { expect id_of(name) == people[0].id }
  expect admin().get("/accounts?name=nobody@example.com").status() == 404
  expect people[0].client.get("/accounts?name=ann@example.com").status() == 403
  people[2]
}

fn hire_and_dismiss(sam: Person) {
  for role in [Role.support, Role.operator] {
    reply = give_role(admin(), sam.id, role)
    expect reply.status() == 400 and reply.text_at("field") == "password"
  }

  guessed = give_role(admin(), sam.id, :operator, "a wrong guess")
  expect guessed.status() == 403 and guessed.text_at("code") == "bad_password"
  expect sam.client.get("/filters").status() == 403
  expect give_role(admin(), sam.id, :operator, "password of admin").status() == 204
  expect sam.client.get("/filters").status() == 200
  expect give_role(admin(), id_of("Sam@Example.com"), :holder).status() == 204
  expect sam.client.get("/filters").status() == 403
}

test "people who are named by an address are found, hired, dismissed and sold a plan" {
  with_server(() => {
    sam = sign_up_with_addresses()
    hire_and_dismiss(sam)

    ann = id_of("ann@example.com")
    plan = sell(admin(), ann).int_at("id")
    restart_at("2027-06-01T12:00:00Z")
    expect id_of("ann@example.com") == ann
    expect log_in_as("ann@example.com").get("/plans/{plan}").text_at("holder_id") == ann
  })
}
