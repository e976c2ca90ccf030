import tasks
import server/scenarios { Reply, TestClient }
import ./accounts { admin, new_holder, new_staff }
import ./arranging { new_account }
import ./events { send }
import ./main { with_server }
import ./meters { new_meter }

with scenarios

// The filter is named after its condition. With no allowance, it excludes.
pub fn filter_json(priority: i32, condition: Name, allowance: Allowance?) -> Text {
  effect: Effect = if allowance is none { :exclude } else { :count }
  json.encode(NewFilter { name: condition, priority, condition, effect, allowance })
}

pub fn allowing_unsold(filter: Str) -> Text { filter.trim_suffix("}") + `,"allow_unsold":true}` }

pub fn save_filter(
  staff: TestClient,
  priority: i32,
  condition: Name,
  allowance: Allowance?,
) -> Reply {
  staff.post("/filters", filter_json(priority, condition, allowance))
}

fn listed_ids(staff: TestClient) -> List<Int> {
  reply = staff.get("/filters")
  List.filled_by(reply.int_at("items.size"), at => reply.int_at("items.{at}.id"))
}

test "filters are listed by priority, and the older first if that's a tie" {
  with_server(() => {
    operator = new_staff("olga", :operator)
    ids = [2, 1, 2].map(
      priority => save_filter(operator, i32(priority), "true", "home").int_at("id")
    )
    expect listed_ids(operator) == [ids[1], ids[0], ids[2]]
    expect operator.put("/filters/{ids[2]}", filter_json(0, "roaming", none)).status() == 204
    expect operator.delete("/filters/{ids[1]}").status() == 204
    expect operator.delete("/filters/{ids[1]}").status() == 404
    expect listed_ids(operator) == [ids[2], ids[0]]
    expect operator.get("/filters").text_at("items.0.effect") == "exclude"
  })
}

test "only operator staff save filters, and only ones that can be used" {
  with_server(() => {
    (ann, support, operator) = (new_holder("ann").client, new_staff("sam", :support), admin())
    for client in [ann, support] { expect save_filter(client, 1, "true", none).status() == 403 }
    expect ann.get("/filters").status() == 403 and support.get("/filters").status() == 200

    id = save_filter(operator, 1, "true", "home").int_at("id")
    expect save_filter(operator, 1, "roaming and", "home").status() == 400
    expect operator.put("/filters/{id}", filter_json(1, "romaing", none)).status() == 400
    no_allowance = `{"name":"All","priority":1,"condition":"true","effect":"count"}`
    expect operator.post("/filters", no_allowance).status() == 400
  })
}

test "there's room for 100 filters, even if several are added at once" {
  with_server(() => {
    operator = admin()
    for _ in 0..99 {
      expect save_filter(operator, 1, "true", none).status() == 201
    }

    statuses = tasks.map_index(3, _ => save_filter(operator, 1, "true", none).status())
    expect statuses.sorted() == [201, 409, 409]
  })
}

test "a misspelt allowance is refused, and cuts nobody off" {
  with_server(() => {
    (ann, operator, meter) = (new_account("ann"), admin(), new_meter("North").client)
    (root, tam) = (ann.allow(operator, "domestic", 1000).int_at("id"), ann.member("Tam"))
    expect ann.cap(root, tam, 500).status() == 201
    id = operator.post("/filters", filter_json(3, "true", "domestic")).int_at("id")

    misspelt = operator.put("/filters/{id}", filter_json(3, "true", "domestc"))
    expect send(meter, "e1", tam, 200).text_at("outcome") == "charged"
    expect misspelt.status() == 409 and misspelt.text_at("code") == "unknown_allowance"
    expect operator.get("/filters").text_at("items.0.allowance") == "domestic"

    roaming = filter_json(1, "roaming", "roaming")
    expect operator.post("/filters", roaming).text_at("code") == "unknown_allowance"
    expect operator.post("/filters", allowing_unsold(roaming)).status() == 201
    expect operator.post("/filters", filter_json(2, `category = "music"`, none)).status() == 201
    expect send(meter, "e2", tam, 10, counting.Traits { roaming: true }).text_at("reason")
      == "no_cap"
    expect not operator.get("/filters").contains("unsold")
  })
}
