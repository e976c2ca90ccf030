import tasks
import server/scenarios { Reply, TestClient }
import ./main { with_server }
import ./testing/families { with_family }
import ./testing/filtering { filter_json, save_filter }
import ./testing/metering { new_meter, send }
import ./testing/people { admin, new_holder, new_staff }
import ./testing/postgres { held_up }
import ./testing/replies { is_conflict }
import ./testing/selling { new_plan }
import ./testing/stories { Story, new_story }

with scenarios

fn listed_ids(staff: TestClient) -> List<Int> {
  reply = staff.get("/filters")
  List.filled_by(reply.int_at("items.size"), at => reply.int_at("items.{at}.id"))
}

test "filters are listed by priority, and the older first if that's a tie" {
  with_server(() => {
    operator = new_staff("olga", :operator)
    ids = [2, 1, 2].map(
      priority => save_filter(operator, i32(priority), "true", "home").int_at("id")
    )
    expect listed_ids(operator) == [ids[1], ids[0], ids[2]]
    expect operator.put("/filters/{ids[2]}", filter_json(0, "roaming", none)).status() == 204
    expect operator.delete("/filters/{ids[1]}").status() == 204
    expect operator.delete("/filters/{ids[1]}").status() == 404
    expect listed_ids(operator) == [ids[2], ids[0]]
    expect operator.get("/filters").text_at("items.0.effect") == "exclude"
  })
}

test "only operator staff save filters, and only ones that can be used" {
  with_server(() => {
    (ann, support, operator) = (new_holder("ann").client, new_staff("sam", :support), admin())
    for client in [ann, support] { expect save_filter(client, 1, "true", none).status() == 403 }
    expect ann.get("/filters").status() == 403 and support.get("/filters").status() == 200

    id = save_filter(operator, 1, "true", "home").int_at("id")
    expect save_filter(operator, 1, "roaming and", "home").status() == 400
    expect operator.put("/filters/{id}", filter_json(1, "romaing", none)).status() == 400
    no_allowance = `{"name":"All","priority":1,"condition":"true","effect":"count"}`
    expect operator.post("/filters", no_allowance).status() == 400
  })
}

test "there's room for 100 filters, even if several are added at once" {
  with_server(() => {
    operator = admin()
    for _ in 0..99 {
      expect save_filter(operator, 1, "true", none).status() == 201
    }

    statuses = tasks.map_index(3, _ => save_filter(operator, 1, "true", none).status())
    expect statuses.sorted() == [201, 409, 409]
  })
}

test "a misspelt allowance is refused, and cuts nobody off" {
  with_server(() => {
    (ann, operator, meter) = (new_plan("ann"), admin(), new_meter("North").client)
    (root, tam) = (ann.allow(operator, "domestic", 1000).int_at("id"), ann.member("Tam"))
    expect ann.cap(root, tam, 500).status() == 201
    id = operator.post("/filters", filter_json(3, "true", "domestic")).int_at("id")

    misspelt = operator.put("/filters/{id}", filter_json(3, "true", "domestc"))
    expect send(meter, "e1", tam, 200).text_at("outcome") == "charged"
    expect is_conflict(misspelt, "unknown_allowance")
    expect operator.get("/filters").text_at("items.0.allowance") == "domestic"

    roaming = filter_json(1, "roaming", "roaming")
    expect operator.post("/filters", roaming).text_at("code") == "unknown_allowance"
    expect operator.post("/filters", filter_json(1, "roaming", "roaming", allow_unsold: true))
        .status()
      == 201
    expect operator.post("/filters", filter_json(2, `category = "music"`, none)).status() == 201
    expect send(meter, "e2", tam, 10, counting.Traits { roaming: true }).text_at("reason")
      == "no_cap"
    expect not operator.get("/filters").contains("unsold")
  })
}

test "an allowance is known while any plan has it, and a filter outlasts it" {
  with_server(() => {
    (ann, bo, operator) = (new_plan("ann"), new_plan("bo"), admin())
    root = ann.allow(operator, "domestic", 9).int_at("id")
    expect ann.pool(root, "extra", 1).status() == 201  // A pool's name isn't an allowance.
    extra = filter_json(1, "true", "extra")
    expect operator.post("/filters", extra).status() == 409

    expect bo.allow(operator, "extra", 0).status() == 200
    path = "/filters/{operator.post("/filters", extra).int_at("id")}"
    expect operator.delete(bo.path("/allowances/extra")).status() == 204
    expect send(new_meter("North").client, "a", ann.member("Tam"), 1).text_at("reason") == "no_cap"

    // The flag is for one request, so saving the same filter again needs it again.
    expect operator.put(path, filter_json(1, "true", "extra", allow_unsold: true)).status() == 204
    expect operator.put(path, extra).text_at("code") == "unknown_allowance"
  })
}

test "a 400 or a 404 comes before an unknown allowance" {
  with_server(() => {
    operator = admin()
    path = "/filters/{save_filter(operator, 1, "true", none).int_at("id")}"
    misspelt = filter_json(1, "true", "domestc")
    expect operator.put("/filters/99", misspelt).status() == 404

    // Only the database refuses the last of these.
    slips = [
      (`"condition":"true"`, `"condition":"ture"`),
      ("count", "exclude"),
      (`"name":"true"`, `"name":"\u0000"`),
    ]
    for (from, to) in slips {
      expect operator.post("/filters", misspelt.replace(from, to)).status() == 400
      expect operator.put(path, misspelt.replace(from, to)).status() == 400
    }
  })
}

test "a filter isn't saved if its allowance's last plan loses it meanwhile" {
  with_server(() => {
    (ann, operator) = (new_plan("ann"), admin())
    expect ann.allow(operator, "extra", 9).status() == 200
    reply = held_up(
      "delete from quota",
      () => operator.post("/filters", filter_json(1, "true", "extra")),
      () => {},
    )
    expect reply.text_at("code") == "unknown_allowance" and listed_ids(operator).is_empty()
  })
}

// ## An allowance's last counting filter

test "a sold allowance's last counting filter stays, unless the request says otherwise" {
  with_family((family, meter) => {
    operator = admin()
    before = operator.get("/filters").body
    path = "/filters/{listed_ids(operator)[2]}"  // the one for "domestic"
    for query in ["", "?allow_uncounted=false"] {
      refusals = [
        operator.delete("{path}{query}"),
        operator.put("{path}{query}", filter_json(3, "true", none)),
        operator.put("{path}{query}", filter_json(3, "true", "roaming")),
      ]
      for reply in refusals { expect is_conflict(reply, "last_filter") }
    }

    expect operator.put(path, filter_json(3, "ture", none)).status() == 400
    expect operator.delete("{path}?allow_uncounted=perhaps").status() == 400
    expect operator.get("/filters").body == before
    expect send(meter, "a", family.tam, 5).text_at("outcome") == "charged"

    expect operator.put("{path}?allow_uncounted=true", filter_json(3, "true", none)).status() == 204
    expect send(meter, "b", family.tam, 5).text_at("outcome") == "not_counted"
  })
}

test "an allowance with a limit of 0 is still sold, and keeps its last filter until it's removed" {
  with_server(() => {
    (ann, operator) = (new_plan("ann"), admin())
    expect ann.allow(operator, "roaming", 0).status() == 200
    added = operator.post("/filters", filter_json(1, "roaming", "roaming", name: "Roaming"))
    expect added.status() == 201
    path = "/filters/{added.int_at("id")}"
    slip = operator.put(path, filter_json(1, `roaming = "yes"`, "roaming", name: "Roaming"))
    expect slip.status() == 400 and slip.text_at("code") == "bad_condition"

    expect is_conflict(operator.delete(path), "last_filter")
    expect operator.delete(ann.path("/allowances/roaming")).status() == 204
    expect operator.delete(path).status() == 204
  })
}

type Way = delete | exclude | count_elsewhere

fn take_away(operator: TestClient, id: Int, way: Way) -> Reply {
  match way {
    :delete => operator.delete("/filters/{id}")
    :exclude => operator.put("/filters/{id}", filter_json(3, "false", none))
    :count_elsewhere => operator.put("/filters/{id}", filter_json(3, "false", "roaming"))
  }
}

test "however the last two counting filters are taken away at once, data is still charged" {
  ways = [each(Way.all), each(Way.all)]
  with_family((family, meter) => {
    operator = admin()
    ids = [listed_ids(operator)[2], save_filter(operator, 3, "true", "domestic").int_at("id")]
    simulate(only: [], () => {
      replies = tasks.map_index(2, i => take_away(operator, ids[i], ways[i]))
      expect replies.map(reply => reply.status()).sorted() == [204, 409]
      expect replies.all(reply => reply.status() == 204 or reply.text_at("code") == "last_filter")
    })

    expect send(meter, "a", family.tam, 5).text_at("outcome") == "charged"
  })
}

fn add_counting_filter(name: Str) -> Text {
  reply = admin().post("/filters", filter_json(3, "true", "domestic", name: name))
  expect reply.status() == 201
  "/filters/{reply.int_at("id")}"
}

fn Story.keep_the_last_filter(self, rest: Str) {
  staff = admin()
  roaming = staff.post("/filters", filter_json(1, "roaming", "roaming", allow_unsold: true))
  expect is_conflict(staff.delete(rest), "last_filter")
  expect is_conflict(staff.put(rest, filter_json(3, "true", none)), "last_filter")
  expect is_conflict(staff.put(rest, filter_json(3, "true", "domestc")), "unknown_allowance")
  unsold = filter_json(3, "true", "domestc", allow_unsold: true)
  expect is_conflict(staff.put(rest, unsold), "last_filter")
  expect staff.put(rest, filter_json(4, "true", "domestic")).status() == 204
  expect staff.delete("/filters/{roaming.int_at("id")}").status() == 204
  expect @outcome("e1", 200) == "charged"
}

fn Story.lose_the_last_filter(self, rest: Str) {
  staff = admin()
  paths: List<Text> = [rest, add_counting_filter("Spare")]
  replies = tasks.map_index(2, i => staff.delete(paths[i]))
  left = if replies[0].status() == 204 { 1 } else { 0 }
  expect replies[1 - left].status() == 204 and is_conflict(replies[left], "last_filter")
  expect staff.delete("{paths[left]}?allow_uncounted=true").status() == 204
  expect @outcome("e2", 50) == "not_counted"
  _ = add_counting_filter("The rest")
  expect @outcome("e3", 50) == "charged" and @plan.shown("used_bytes")[0] == 250
}

test "staff are kept from losing the last counting filter, until they say that they mean to" {
  with_server(() => {
    story = new_story()
    rest = "/filters/{listed_ids(admin())[0]}"
    story.keep_the_last_filter(rest)
    story.lose_the_last_filter(rest)
  })
}
