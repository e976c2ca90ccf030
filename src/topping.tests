// One family's top-ups and bookings over two cycles. Each function goes on from the one before.
import tasks
import server/scenarios { TestClient, becomes_true, kill, start }
import server/test_db
import ./charging { Shortfalls }
import ./main { with_server }
import ./testing/filtering { save_filter }
import ./testing/metering { new_meter, send }
import ./testing/people { admin, new_holder, new_staff }
import ./testing/postgres { make_reset_due }
import ./testing/replies { is_conflict }
import ./testing/selling { Handle, TestPlan, bookings, new_plan }
import ./testing/topping_up { listed, top_up, withdraw }

with scenarios

data Story {
  ann: TestPlan,
  operator: TestClient,
  support: TestClient,
  bo: TestClient,
  meter: TestClient,
  tam: Int,
  gran: Int,
  root: Int,
  teens: Int,
  tam_cap: Int,
  gran_cap: Int,
}

// The plan has 1,000 bytes. Under the root are Teens, of 300, and Gran's cap, of 900. Tam's cap, of
// 200, is in Teens.
fn new_story() -> Story {
  (ann, operator) = (new_plan("ann"), new_staff("olga", :operator))
  expect save_filter(admin(), 1, "true", "domestic").status() == 201
  (tam, gran) = (ann.member("Tam"), ann.member("Gran"))
  root = ann.allow(operator, "domestic", 1000).int_at("id")
  teens = ann.pool(root, "Teens", 300).int_at("id")
  Story {
    ann,
    operator,
    support: new_staff("sam", :support),
    bo: new_holder("bo").client,
    meter: new_meter("North").client,
    tam,
    gran,
    root,
    teens,
    tam_cap: ann.cap(teens, tam, 200).int_at("id"),
    gran_cap: ann.cap(root, gran, 900).int_at("id"),
  }
}

fn Story.domestic(self) -> Handle { @ann.allowance(@operator, "domestic") }
fn Story.bookings(self) -> List<Int?> { bookings(@ann.get()) }

// One field of each quota, in the order root, Teens, Tam, Gran.
fn Story.shown(self, field: Str) -> List<Int> {
  plan = @ann.get()
  List.filled_by(plan.int_at("quotas.size"), at => plan.int_at("quotas.{at}.{field}"))
}

fn Story.outcome(self, id: Str, member: Int, bytes: Int) -> Text {
  send(@meter, id, member, bytes).text_at("outcome")
}

fn Story.shortfalls(self, event_id: Str) -> List<Text> {
  kept = @support.get(@ann.path("/events?id={event_id}")).json_at("items.0.shortfalls")
  json.decode<Shortfalls>(kept).value.map(short => {
    "{short.name} {short.limit_bytes} {short.top_up_bytes} {short.used_bytes}"
  })
}

fn Story.top_ups(self, client: TestClient, query: Str = "") -> List<Text> {
  listed(client.get(@ann.path("/top-ups{query}")))
    .map(item => { "{item.reference} {item.name} {item.status}" })
}

// Returns the top-up's id.
fn Story.top_up_a_cap(self) -> Int {
  expect @outcome("e1", @tam, 200) == "charged" and @outcome("e2", @tam, 50) == "refused"
  made = top_up(@ann.quota(@tam_cap), "t1", 150)
  expect made.status() == 201 and made.text_at("status") == "live"
  expect made.int_at("cycle") == 1 and made.text_at("name") == "Tam"
  fields = ["limit_bytes", "top_up_bytes", "remaining_bytes", "available_bytes"]
  expect fields.map(field => @shown(field)[2]) == [200, 150, 150, 100]

  expect send(@meter, "e2", @tam, 50).body
    == `{"outcome":"refused","reason":"no_headroom","is_repeat":true}`
  expect @outcome("e3", @tam, 101) == "refused" and @shortfalls("e3") == ["Teens 300 0 200"]
  expect @outcome("e4", @tam, 100) == "charged"
  made.int_at("id")
}

fn Story.repeat_and_be_refused(self, first_id: Int) {
  (cap, root) = (@ann.quota(@tam_cap), @ann.quota(@root))
  again = top_up(cap, "t1", 150)
  expect again.status() == 200 and again.int_at("id") == first_id
  expect @shown("top_up_bytes") == [0, 0, 150, 0]
  for reply in [top_up(cap, "t1", 151), top_up(@ann.quota(@teens), "t1", 150)] {
    expect is_conflict(reply, "reference_reused")
  }

  expect top_up(cap, "t2", 0).status() == 400
  for reply in [top_up(root, "t2", 1), root.book(1)] {
    expect reply.status() == 403 and reply.text_at("code") == "is_allowance"
  }

  for client in [@ann.holder, @support] {
    expect top_up(@ann.allowance(client, "domestic"), "t2", 1).status() == 403
  }

  expect top_up(Handle { ..cap, client: @bo }, "t2", 1).status() == 404
  expect top_up(@ann.allowance(@operator, "roaming"), "t2", 1).status() == 404
}

// Returns the top-up's id.
fn Story.top_up_the_allowance(self) -> Int {
  expect @outcome("e5", @gran, 700) == "charged"
  made = top_up(@domestic(), "t1", 500)
  expect made.status() == 201 and @outcome("e6", @gran, 200) == "charged"
  fields = ["limit_bytes", "top_up_bytes", "used_bytes", "remaining_bytes"]
  expect fields.map(field => @shown(field)[0]) == [1000, 500, 1200, 300]

  for reply in [withdraw(@domestic(), made.int_at("id")), @ann.allow(@operator, "domestic", 699)] {
    expect is_conflict(reply, "below_usage")
  }

  expect @ann.allow(@operator, "domestic", 700).status() == 200
  too_large = @ann.allow(@operator, "domestic", 1_000_000_000_000_000)
  expect is_conflict(too_large, "too_large")
  expect @ann.allow(@operator, "domestic", 1000).status() == 200
  made.int_at("id")
}

fn Story.withdraw_from_a_pool(self) {
  teens = @ann.quota(@teens)
  expect top_up(teens, "t2", 1_000_000_000_000_000).text_at("code") == "too_large"
  made = top_up(teens, "t2", 40)
  id = made.int_at("id")
  expect made.status() == 201 and withdraw(@ann.quota(@tam_cap), id).status() == 404
  expect withdraw(teens, id).status() == 204
  twice = withdraw(teens, id)
  expect is_conflict(twice, "not_live")

  again = top_up(teens, "t2", 40)
  expect again.status() == 200 and again.text_at("status") == "withdrawn"
  expect @shown("top_up_bytes") == [500, 0, 150, 0]
  expect @outcome("e7", @tam, 51) == "refused"
  expect @shortfalls("e7") == ["Tam 200 150 300", "Teens 300 0 300"]
}

fn Story.book_limits(self) {
  (tam_cap, gran_cap) = (@ann.quota(@tam_cap), @ann.quota(@gran_cap))
  replies = [
    @domestic().book(400),
    tam_cap.book(50),
    tam_cap.book(80),
    @ann.change(@tam_cap, "limit_bytes", 250),
    gran_cap.book(10),
    gran_cap.cancel(),
    gran_cap.cancel(),
  ]

  expect replies.all(reply => reply.status() == 204)
  kill()
  start([])
  expect @bookings() == [some(400), none, some(80), none]
  expect @shown("remaining_bytes") == [300, 0, 100, 0]
}

fn Story.expect_new_cycle(self) {
  expect @ann.get().int_at("cycle") == 2
  expect @shown("used_bytes") == [0, 0, 0, 0] and @shown("top_up_bytes") == [0, 0, 0, 0]
  expect @shown("limit_bytes") == [400, 300, 80, 900] and @bookings().all(booked => booked is none)
  expect @top_ups(@ann.holder) == ["t2 Teens withdrawn", "t1 domestic ended", "t1 Tam ended"]
}

fn Story.reach_the_billing_day(self, operators_id: Int) {
  make_reset_due()
  @expect_new_cycle()
  expect test_db.rows("select cycle from plan") == [[some("1")]]
  expect becomes_true(10m, () => test_db.rows("select cycle from plan") == [[some("2")]])
  @expect_new_cycle()

  expect @outcome("e8", @tam, 81) == "refused" and @outcome("e9", @tam, 80) == "charged"
  again = top_up(@domestic(), "t1", 500)
  expect again.status() == 200 and again.text_at("status") == "ended" and again.int_at("cycle") == 1
  expect @shown("top_up_bytes")[0] == 0
  expect withdraw(@domestic(), operators_id).text_at("code") == "not_live"
}

fn Story.move_and_remove_a_cap(self) {
  cap = @ann.quota(@tam_cap)
  expect tasks.map_index(2, _ => top_up(cap, "t3", 20).status()).sorted() == [200, 201]
  expect cap.book(5).status() == 204 and @ann.change(@tam_cap, "parent_id", @root).status() == 204
  expect @shown("top_up_bytes") == [0, 0, 20, 0] and @bookings()[2] == 5

  expect @ann.holder.delete(cap.path).status() == 204
  expect @ann.cap(@root, @tam, 80).status() == 201
  expect @shown("top_up_bytes") == [0, 0, 0, 0] and @bookings().all(booked => booked is none)
  for client in [@ann.holder, @support] {
    expect @top_ups(client)
      == ["t3 Tam ended", "t2 Teens withdrawn", "t1 domestic ended", "t1 Tam ended"]
    expect @top_ups(client, "?cycle=2") == ["t3 Tam ended"]
  }

  expect @bo.get(@ann.path("/top-ups")).status() == 404
}

fn Story.race_a_withdrawal(self) {
  id = top_up(@domestic(), "t4", 100).int_at("id")
  simulate(only: [], () => {
    (withdrawal, outcome) =
      tasks.all(() => withdraw(@domestic(), id), () => @outcome("e10", @gran, 400))
    if outcome == "charged" {
      expect withdrawal.text_at("code") == "below_usage" and @shown("used_bytes")[0] == 480
    } else {
      expect withdrawal.status() == 204 and outcome == "refused" and @shown("used_bytes")[0] == 80
    }
  })
}

test "a family tops up, withdraws and books, through a restart and a billing day" {
  set_time_limit(2m)
  with_server(() => {
    story = new_story()
    story.repeat_and_be_refused(story.top_up_a_cap())
    operators_id = story.top_up_the_allowance()
    story.withdraw_from_a_pool()
    story.book_limits()
    story.reach_the_billing_day(operators_id)
    story.move_and_remove_a_cap()
    story.race_a_withdrawal()
  })
}
