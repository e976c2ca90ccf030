import server/scenarios
import ./main { with_server }
import ./testing/metering { new_key, new_meter, send }
import ./testing/people { admin, give_role, new_holder, new_staff }
import ./testing/stories { new_story_with_teens }

with scenarios

const admins_password: Str = `{"password":"password of admin"}`

test "making a meter's key takes operator staff and their password" {
  with_server(() => {
    (operator, support) = (admin(), new_staff("sam", :support))
    id = operator.post("/meters", `{"name":"North"}`).int_at("id")
    expect support.post("/meters", `{"name":"South"}`).status() == 403
    expect support.get("/meters").int_at("items.size") == 1
    expect new_holder("ann").client.get("/meters").status() == 403

    path = "/meters/{id}/keys"
    expect support.post(path, `{"password":"password of sam"}`).status() == 403
    expect operator.post(path, `{"password":"a wrong guess"}`).status() == 403
    expect operator.post("/meters/99/keys", admins_password).status() == 404

    key = operator.post(path, admins_password)
    listing = operator.get(path)
    expect listing.text_at("items.0.id") == key.text_at("id")
    expect not listing.contains(key.text_at("key"))
    expect operator.delete("{path}/mistyped").status() == 404
    expect operator.delete("{path}/{key.text_at("id")}").status() == 204
    expect operator.get(path).int_at("items.size") == 0
  })
}

test "a meter's key doesn't open people's routes" {
  with_server(() => {
    meter = new_meter("North").client
    for path in ["/plans", "/filters", "/meters"] { expect meter.get(path).status() == 401 }
  })
}

test "meters are listed a page at a time, oldest first" {
  with_server(() => {
    olga = new_staff("olga", :operator)
    for body in [`{"name":"North"}`, `{"name":"South"}`] {
      expect olga.post("/meters", body).status() == 201
    }

    first = olga.get("/meters?limit=1")
    expect first.int_at("items.size") == 1 and first.text_at("items.0.name") == "North"
    expect olga.get("/meters?limit=1&after={first.text_at("next")}").text_at("items.0.name")
      == "South"
  })
}

test "a key is revoked only through its own meter, whose other keys still work" {
  with_server(() => {
    story = new_story_with_teens()
    olga = story.operator
    north = olga.post("/meters", `{"name":"North"}`).int_at("id")
    south = olga.post("/meters", `{"name":"South"}`).int_at("id")
    first = new_key(olga, "password of olga", north)
    second = new_key(olga, "password of olga", north)
    through_south = first.key_path.replace("/meters/{north}/", "/meters/{south}/")
    expect olga.delete(through_south).status() == 404
    expect olga.get("/meters/{north}/keys").int_at("items.size") == 2

    expect olga.delete(first.key_path).status() == 204
    expect send(first.client, "e1", story.tam, 200).status() == 401
    expect send(second.client, "e1", story.tam, 200).body
      == `{"outcome":"charged","is_repeat":false}`
  })
}

test "a key outlasts its maker's role" {
  with_server(() => {
    (story, otto) = (new_story_with_teens(), new_holder("otto"))
    expect give_role(admin(), otto.id, :operator, "password of admin").status() == 204
    south = otto.client.post("/meters", `{"name":"South"}`).int_at("id")
    key = new_key(otto.client, "password of otto", south)
    expect give_role(admin(), otto.id, :holder).status() == 204
    expect send(key.client, "e4", story.tam, 0).text_at("outcome") == "charged"
  })
}
