import server/access_test { Customer }
import server/scenarios
import server/test_db
import ./main { with_server }
import ./testing/families { new_family }
import ./testing/filtering { filter_json, save_filter, save_usual_filters }
import ./testing/metering { new_meter, send }
import ./testing/people { admin, new_staff }
import ./testing/selling { sell }
import ./testing/topping_up { top_up, withdraw }

with scenarios

fn with_filters(scene: fn()) {
  with_server(() => {
    save_usual_filters()
    scene()
  })
}

fn set_up_family(name: Str) -> Customer {
  family = new_family(name)
  plan = family.plan
  spare = plan.member("{name}'s guest")
  pool = plan.pool(family.household, "{name}'s pool", 5).int_at("id")
  expect plan.cap(pool, spare, 5).status() == 201
  expect plan.change(pool, "limit_bytes", 6).status() == 204
  expect plan.move_day(20).status() == 204
  expect send(new_meter("North").client, "event-of-{name}", family.tam, 5).status() == 200

  (operator, support) = (admin(), new_staff("support-for-{name}", :support))
  _ = new_staff("admin-for-{name}", :admin)
  expect plan.allow(operator, "spare", 1).status() == 200
  expect operator.delete(plan.path("/allowances/spare")).status() == 204
  expect plan.allow(operator, "spare", 1).status() == 200
  for handle in [plan.quota(pool), plan.allowance(operator, "spare")] {
    expect handle.book(7).status() == 204
    expect withdraw(handle, top_up(handle, "mistake-of-{name}", 2).int_at("id")).status() == 204
    expect top_up(handle, "top-up-of-{name}", 3).status() == 201
  }

  filter = save_filter(operator, 9, "false", none).int_at("id")
  expect operator.put("/filters/{filter}", filter_json(8, "false", none)).status() == 204
  for allow_unsold in [false, true] {
    body = filter_json(9, "false", "spare", allow_unsold)
    expect operator.post("/filters", body).status() == 201
    for query in ["", "?allow_uncounted=true"] {
      expect operator.put("/filters/{filter}{query}", body).status() == 204
    }
  }

  holder_id = plan.get().text_at("holder_id")
  expect sell(operator, holder_id).status() == 201
  _ = plan.holder.get("/plans?after={plan.holder.get("/plans?limit=1").text_at("next")}")
  Customer {
    people: [plan.holder],
    staff: [operator, support],
    staff_only: [
      "POST /plans",
      "/plans/:plan/allowances/*",
      "/plans/:plan/events",
      "/accounts/*",
      "/filters/*",
      "/meters/*",
    ],
    refused: [(support, "POST PUT PATCH DELETE /* except /login /logout /password /signup")],
    never_changes: [
      ([plan.holder], "select * from quota where parent_id is null"),
      ([plan.holder], "select * from usage_event"),
      ([plan.holder], "select * from top_up where maker = 'operator'"),
    ],
  }
}

// This finds each route by itself, and fails if one holder can see or change another's data.
test "each route keeps holders apart" {
  set_time_limit(10m)
  access_test.run(
    with_filters,
    set_up_family,
    [:untested("POST /events")],  // Only a meter can call it, which events.tests shows.
    read_rows: test_db.rows,
  )
}
