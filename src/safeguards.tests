// Staff and a family meet each safeguard in turn, on one server: on roles, on the last counting
// filter and on long cycles. Each step goes on from the one before, at noon on its date in 2027.
import tasks
import server/scenarios { Reply, TestClient }
import ./access { Role }
import ./main { with_server }
import ./testing/clock { restart_at, set_clock }
import ./testing/filtering { filter_json }
import ./testing/metering { new_meter, send }
import ./testing/people { Person, admin, give_role, log_in_as, new_holder }
import ./testing/postgres { commit_sql }
import ./testing/replies { is_conflict }
import ./testing/selling { TestPlan, sell }
import ./testing/topping_up { top_up }

with scenarios

fn from_15_january(scene: fn()) {
  with_server(() => {
    set_clock("2027-01-15T12:00:00Z")
    scene()
  })
}

fn id_of(name: Str) -> Text { admin().get("/accounts?name={name}").text_at("id") }

data Customer { name: Text, plan: TestPlan, meter: TestClient, tam: Int }

// The plan has 1,000 bytes, and Tam's cap, of 2,000, is under the root.
fn sell_to(name: Str) -> Customer {
  id = sell(admin(), id_of(name)).int_at("id")
  plan = TestPlan { id, holder_name: name, holder: log_in_as(name) }
  (root, tam) = (plan.allow(admin(), "domestic", 1000).int_at("id"), plan.member("Tam"))
  expect plan.cap(root, tam, 2000).status() == 201
  Customer { name, plan, meter: new_meter("North").client, tam }
}

fn Customer.go_to(edit self, day: Str) {
  restart_at("2027-{day}T12:00:00Z")
  @plan.holder = log_in_as(@name)  // A session lasts 30 days.
}

fn Customer.shown(self, rest: Str = "") -> Reply { @plan.holder.get(@plan.path(rest)) }

fn Customer.outcome(self, id: Str, bytes: Int) -> Text {
  send(@meter, id, @tam, bytes).text_at("outcome")
}

fn add_counting_filter(name: Str) -> Text {
  reply = admin().post("/filters", filter_json(3, "true", "domestic", name: name))
  expect reply.status() == 201
  "/filters/{reply.int_at("id")}"
}

// Returns Sam.
fn sign_up_with_addresses() -> Person {
  names = ["ann@example.com", "tam@", "Sam@Example.com"]
  people = names.map(name => new_holder(name))
  expect names.map(name => id_of(name)) == people.map(person => person.id)
  for name in ["ANN@EXAMPLE.COM", "ann%40example.com"] { expect id_of(name) == people[0].id }
  expect admin().get("/accounts?name=nobody@example.com").status() == 404
  expect people[0].client.get("/accounts?name=ann@example.com").status() == 403
  people[2]
}

fn hire_and_dismiss(sam: Person) {
  for role in [Role.support, Role.operator] {
    reply = give_role(admin(), sam.id, role)
    expect reply.status() == 400 and reply.text_at("field") == "password"
  }

  guessed = give_role(admin(), sam.id, :operator, "a wrong guess")
  expect guessed.status() == 403 and guessed.text_at("code") == "bad_password"
  expect sam.client.get("/filters").status() == 403
  expect give_role(admin(), sam.id, :operator, "password of admin").status() == 204
  expect sam.client.get("/filters").status() == 200
  expect give_role(admin(), id_of("Sam@Example.com"), :holder).status() == 204
  expect sam.client.get("/filters").status() == 403
}

// Returns the path of the filter that's kept.
fn Customer.keep_the_last_filter(self) -> Text {
  (staff, rest) = (admin(), add_counting_filter("The rest"))
  roaming = staff.post("/filters", filter_json(1, "roaming", "roaming", allow_unsold: true))
  expect is_conflict(staff.delete(rest), "last_filter")
  expect is_conflict(staff.put(rest, filter_json(3, "true", none)), "last_filter")
  expect is_conflict(staff.put(rest, filter_json(3, "true", "domestc")), "unknown_allowance")
  unsold = filter_json(3, "true", "domestc", allow_unsold: true)
  expect is_conflict(staff.put(rest, unsold), "last_filter")
  expect staff.put(rest, filter_json(4, "true", "domestic")).status() == 204
  expect staff.delete("/filters/{roaming.int_at("id")}").status() == 204
  expect @outcome("e1", 200) == "charged"
  rest
}

fn Customer.lose_the_last_filter(self, rest: Str) {
  staff = admin()
  paths: List<Text> = [rest, add_counting_filter("Spare")]
  replies = tasks.map_index(2, i => staff.delete(paths[i]))
  left = if replies[0].status() == 204 { 1 } else { 0 }
  expect replies[1 - left].status() == 204 and is_conflict(replies[left], "last_filter")
  expect staff.delete("{paths[left]}?allow_uncounted=true").status() == 204
  expect @outcome("e2", 50) == "not_counted"
  _ = add_counting_filter("The rest")
}

fn Customer.expect_warning(self, day: Int, date: Str) {
  before = @shown().body
  reply = @plan.move_day(day)
  expect is_conflict(reply, "long_cycle") and reply.text_at("error").contains(date)
  expect @shown().body == before
}

fn Customer.make_a_long_cycle(self) {
  expect @plan.billing() == (15, 1, "2027-02-15")
  @expect_warning(14, "2027-03-14")
  expect @plan.move_day(1).status() == 204 and @plan.billing() == (1, 1, "2027-03-01")
  @expect_warning(2, "2027-03-02")
  expect @plan.move_day(14, allow_long_cycle: true).status() == 204
  expect @plan.move_day(14).status() == 204 and @plan.billing() == (14, 1, "2027-03-14")
}

fn Customer.reach_the_limit(edit self) {
  @go_to("03-13")
  expect @shown().int_at("cycle") == 1 and @shown().int_at("quotas.0.used_bytes") == 200
  domestic = @plan.allowance(admin(), "domestic")
  expect top_up(domestic, "t1", 100).status() == 201 and domestic.book(0).status() == 204
  for day in [12, 18] {
    expect is_conflict(@plan.move_day(day), "too_late")
    expect is_conflict(@plan.move_day(day, allow_long_cycle: true), "too_late")
  }

  @expect_warning(17, "2027-03-17")
  expect @plan.move_day(17, allow_long_cycle: true).status() == 204
  expect @plan.billing() == (17, 1, "2027-03-17")
}

fn Customer.begin_again(edit self) {
  @go_to("03-17")
  expect @plan.billing() == (17, 2, "2027-04-17")
  expect @shown().int_at("quotas.0.limit_bytes") == 0
  expect @shown("/top-ups").text_at("items.0.status") == "ended"
  expect @plan.move_day(20).status() == 204 and @plan.billing() == (20, 2, "2027-04-20")
  expect @plan.move_day(16, allow_long_cycle: true).status() == 204
  expect @plan.billing() == (16, 2, "2027-05-16")
}

test "staff and a family meet each safeguard in turn" {
  set_time_limit(2m)
  from_15_january(() => {
    hire_and_dismiss(sign_up_with_addresses())
    var ann = sell_to("ann@example.com")
    ann.lose_the_last_filter(ann.keep_the_last_filter())
    ann.make_a_long_cycle()
    ann.reach_the_limit()
    ann.begin_again()
  })
}

test "a plan that an older build put off for months keeps its date, and resets then" {
  from_15_january(() => {
    id = new_holder("bo@example.com").id
    var bo = sell_to("bo@example.com")
    _ = add_counting_filter("The rest")
    commit_sql(
      "update plan set billing_day = 10, moved_from = resets_at, resets_at = '2027-06-10T00:00:00Z'"
    )

    bo.go_to("06-01")
    expect id_of("bo@example.com") == id and bo.outcome("e1", 200) == "charged"
    expect bo.plan.move_day(10).status() == 204
    for day in [20, 5] {
      expect is_conflict(bo.plan.move_day(day, allow_long_cycle: true), "too_late")
    }

    expect bo.plan.billing() == (10, 1, "2027-06-10")
    bo.go_to("06-10")
    expect bo.plan.billing() == (10, 2, "2027-07-10")
  })
}
