import server/scenarios
import ./main { with_server }
import ./testing/metering { new_meter }
import ./testing/people { admin, new_holder, new_staff }

with scenarios

const admins_password: Str = `{"password":"password of admin"}`

test "making a meter's key takes operator staff and their password" {
  with_server(() => {
    (operator, support) = (admin(), new_staff("sam", :support))
    id = operator.post("/meters", `{"name":"North"}`).int_at("id")
    expect support.post("/meters", `{"name":"South"}`).status() == 403
    expect support.get("/meters").int_at("items.size") == 1
    expect new_holder("ann").client.get("/meters").status() == 403

    path = "/meters/{id}/keys"
    expect support.post(path, `{"password":"password of sam"}`).status() == 403
    expect operator.post(path, `{"password":"a wrong guess"}`).status() == 403
    expect operator.post("/meters/99/keys", admins_password).status() == 404

    key = operator.post(path, admins_password)
    listing = operator.get(path)
    expect listing.text_at("items.0.id") == key.text_at("id")
    expect not listing.contains(key.text_at("key"))
    expect operator.delete("{path}/mistyped").status() == 404
    expect operator.delete("{path}/{key.text_at("id")}").status() == 204
    expect operator.get(path).int_at("items.size") == 0
  })
}

test "a meter's key doesn't open people's routes" {
  with_server(() => {
    meter = new_meter("North").client
    for path in ["/plans", "/filters", "/meters"] { expect meter.get(path).status() == 401 }
  })
}
