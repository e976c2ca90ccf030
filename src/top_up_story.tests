// One family's top-ups and bookings over two cycles. Each function goes on from the one before.
import json
import tasks
import server/scenarios { becomes_true, kill, start }
import server/test_db
import ./charging { Shortfalls }
import ./main { with_server }
import ./testing/metering { send }
import ./testing/people { log_in_as, new_holder }
import ./testing/postgres { make_reset_due }
import ./testing/replies { is_conflict }
import ./testing/selling { Handle }
import ./testing/stories { Story, new_story_with_teens }
import ./testing/topping_up { top_up, withdraw }

with scenarios

// Her cap, of 900, is under the root. So quotas are shown in the order root, Teens, Tam, Gran.
fn Story.add_gran(self) {
  expect @plan.cap(@root, @plan.member("Gran"), 900).status() == 201
}

fn Story.shortfalls(self, event_id: Str) -> List<Text> {
  kept = @support.get(@plan.path("/events?id={event_id}")).json_at("items.0.shortfalls")
  json.decode<Shortfalls>(kept).value.map(short => {
    "{short.name} {short.limit_bytes} {short.top_up_bytes} {short.used_bytes}"
  })
}

// Returns the top-up's id.
fn Story.top_up_a_cap(self) -> Int {
  expect @outcome("e1", 200) == "charged" and @outcome("e2", 50) == "refused"
  made = top_up(@quota("Tam"), "t1", 150)
  expect made.status() == 201 and made.text_at("status") == "live"
  expect made.int_at("cycle") == 1 and made.text_at("name") == "Tam"
  fields = ["limit_bytes", "top_up_bytes", "remaining_bytes", "available_bytes"]
  expect fields.map(field => @plan.shown(field)[2]) == [200, 150, 150, 100]

  expect send(@meter, "e2", @tam, 50).body
    == `{"outcome":"refused","reason":"no_headroom","is_repeat":true}`
  expect @outcome("e3", 101) == "refused" and @shortfalls("e3") == ["Teens 300 0 200"]
  expect @outcome("e4", 100) == "charged"
  made.int_at("id")
}

fn Story.repeat_and_be_refused(self, first_id: Int) {
  (cap, root) = (@quota("Tam"), @plan.quota(@root))
  again = top_up(cap, "t1", 150)
  expect again.status() == 200 and again.int_at("id") == first_id
  expect @plan.shown("top_up_bytes") == [0, 0, 150, 0]
  for reply in [top_up(cap, "t1", 151), top_up(@quota("Teens"), "t1", 150)] {
    expect is_conflict(reply, "reference_reused")
  }

  expect top_up(cap, "t2", 0).status() == 400
  for reply in [top_up(root, "t2", 1), root.book(1)] {
    expect reply.status() == 403 and reply.text_at("code") == "is_allowance"
  }

  for client in [@plan.holder, @support] {
    expect top_up(@plan.allowance(client, "domestic"), "t2", 1).status() == 403
  }

  expect top_up(Handle { ..cap, client: new_holder("bo").client }, "t2", 1).status() == 404
  expect top_up(@plan.allowance(@operator, "roaming"), "t2", 1).status() == 404
}

// Returns the top-up's id.
fn Story.top_up_the_allowance(self) -> Int {
  gran = @plan.member_id("Gran")
  expect @outcome("e5", 700, gran) == "charged"
  made = top_up(@domestic(), "t1", 500)
  expect made.status() == 201 and @outcome("e6", 200, gran) == "charged"
  fields = ["limit_bytes", "top_up_bytes", "used_bytes", "remaining_bytes"]
  expect fields.map(field => @plan.shown(field)[0]) == [1000, 500, 1200, 300]

  for reply in [withdraw(@domestic(), made.int_at("id")), @plan.allow(@operator, "domestic", 699)] {
    expect is_conflict(reply, "below_usage")
  }

  expect @plan.allow(@operator, "domestic", 700).status() == 200
  too_large = @plan.allow(@operator, "domestic", 1_000_000_000_000_000)
  expect is_conflict(too_large, "too_large")
  expect @plan.allow(@operator, "domestic", 1000).status() == 200
  made.int_at("id")
}

fn Story.withdraw_from_a_pool(self) {
  teens = @quota("Teens")
  expect top_up(teens, "t2", 1_000_000_000_000_000).text_at("code") == "too_large"
  made = top_up(teens, "t2", 40)
  id = made.int_at("id")
  expect made.status() == 201 and withdraw(@quota("Tam"), id).status() == 404
  expect withdraw(teens, id).status() == 204
  twice = withdraw(teens, id)
  expect is_conflict(twice, "not_live")

  again = top_up(teens, "t2", 40)
  expect again.status() == 200 and again.text_at("status") == "withdrawn"
  expect @plan.shown("top_up_bytes") == [500, 0, 150, 0]
  expect @outcome("e7", 51) == "refused"
  expect @shortfalls("e7") == ["Tam 200 150 300", "Teens 300 0 300"]
}

fn Story.book_limits(self) {
  (tam_cap, gran_cap) = (@quota("Tam"), @quota("Gran"))
  replies = [
    @domestic().book(400),
    tam_cap.book(50),
    tam_cap.book(80),
    @plan.change(@plan.quota_id("Tam"), "limit_bytes", 250),
    gran_cap.book(10),
    gran_cap.cancel(),
    gran_cap.cancel(),
  ]

  expect replies.all(reply => reply.status() == 204)
  kill()
  start([])
  expect @plan.booked() == [some(400), none, some(80), none]
  expect @plan.shown("remaining_bytes") == [300, 0, 100, 0]
}

fn Story.expect_new_cycle(self) {
  expect @plan.get().int_at("cycle") == 2
  expect @plan.shown("used_bytes") == [0, 0, 0, 0] and @plan.shown("top_up_bytes") == [0, 0, 0, 0]
  expect @plan.shown("limit_bytes") == [400, 300, 80, 900]
    and @plan.booked().all(booked => booked is none)
  expect @top_ups(@plan.holder) == ["t2 Teens withdrawn", "t1 domestic ended", "t1 Tam ended"]
}

fn Story.reach_the_billing_day(self, operators_id: Int) {
  make_reset_due()
  @expect_new_cycle()
  expect test_db.rows("select cycle from plan") == [[some("1")]]
  expect becomes_true(10m, () => test_db.rows("select cycle from plan") == [[some("2")]])
  @expect_new_cycle()

  expect @outcome("e8", 81) == "refused" and @outcome("e9", 80) == "charged"
  again = top_up(@domestic(), "t1", 500)
  expect again.status() == 200 and again.text_at("status") == "ended" and again.int_at("cycle") == 1
  expect @plan.shown("top_up_bytes")[0] == 0
  expect withdraw(@domestic(), operators_id).text_at("code") == "not_live"
}

fn Story.move_and_remove_a_cap(self) {
  cap = @quota("Tam")
  expect tasks.map_index(2, _ => top_up(cap, "t3", 20).status()).sorted() == [200, 201]
  expect cap.book(5).status() == 204
    and @plan.change(@plan.quota_id("Tam"), "parent_id", @root).status() == 204
  expect @plan.shown("top_up_bytes") == [0, 0, 20, 0] and @plan.booked()[2] == 5

  expect @plan.holder.delete(cap.path).status() == 204
  expect @plan.cap(@root, @tam, 80).status() == 201
  expect @plan.shown("top_up_bytes") == [0, 0, 0, 0]
    and @plan.booked().all(booked => booked is none)
  for client in [@plan.holder, @support] {
    expect @top_ups(client)
      == ["t3 Tam ended", "t2 Teens withdrawn", "t1 domestic ended", "t1 Tam ended"]
    expect @top_ups(client, "?cycle=2") == ["t3 Tam ended"]
  }

  expect log_in_as("bo").get(@plan.path("/top-ups")).status() == 404
}

fn Story.race_a_withdrawal(self) {
  (id, gran) = (top_up(@domestic(), "t4", 100).int_at("id"), @plan.member_id("Gran"))
  simulate(only: [], () => {
    (withdrawal, outcome) =
      tasks.all(() => withdraw(@domestic(), id), () => @outcome("e10", 400, gran))
    if outcome == "charged" {
      expect withdrawal.text_at("code") == "below_usage" and @plan.shown("used_bytes")[0] == 480
    } else {
      expect withdrawal.status() == 204
        and outcome == "refused"
        and @plan.shown("used_bytes")[0] == 80
    }
  })
}

test "a family tops up, withdraws and books, through a restart and a billing day" {
  set_time_limit(2m)
  with_server(() => {
    story = new_story_with_teens()
    story.add_gran()
    holders_id = story.top_up_a_cap()
    story.repeat_and_be_refused(holders_id)
    operators_id = story.top_up_the_allowance()
    story.withdraw_from_a_pool()
    story.book_limits()
    story.reach_the_billing_day(operators_id)
    story.move_and_remove_a_cap()
    story.race_a_withdrawal()
  })
}
