// Moving a plan's billing day, through the server.
import tasks
import server/scenarios { anonymous, wait }
import ./main { with_server }
import ./testing/clock { restart_at, set_clock, wait_until }
import ./testing/families { with_family }
import ./testing/metering { send }
import ./testing/people { admin }
import ./testing/postgres { adds_up, commit_sql, held_up, lock_at, make_reset_due, stored }
import ./testing/replies { is_conflict }
import ./testing/selling { TestPlan, new_plan }
import ./testing/stories { Story, new_story }
import ./testing/topping_up { top_up }

with scenarios

test "a move that adds more than 14 days to a cycle has to say so, each time" {
  with_server(() => {
    ann = new_plan("ann")
    before = ann.get().body
    for refused in [ann.move_day(14), ann.move_day(14, allow_long_cycle: false)] {
      expect is_conflict(refused, "long_cycle")
      expect refused.text_at("error").contains("2027-04-14")
    }

    expect ann.get().body == before

    // The days are counted from the unmoved end, so small moves can't creep past the check.
    expect ann.move_day(29).status() == 204
    expect ann.move_day(30).text_at("code") == "long_cycle"

    expect ann.move_day(14, allow_long_cycle: true).status() == 204
    expect ann.move_day(14).status() == 204
    expect ann.move_day(13).text_at("code") == "long_cycle"
    expect ann.billing() == (14, 1, "2027-04-14")
    expect not ann.get().contains("long")
  })
}

test "a holder who moves the day before each reset can't outrun an operator's booking" {
  with_server(() => {
    var ann = new_plan("ann")
    expect ann.allow(admin(), "domestic", 1000).status() == 200
    domestic = ann.allowance(admin(), "domestic")
    expect top_up(domestic, "t1", 100).status() == 201 and domestic.book(0).status() == 204
    expect ann.move_day(10, allow_long_cycle: true).status() == 204

    // The cycle's unmoved end was 15 March, so 14 April is as late as it can be.
    restart_at("2027-04-09T12:00:00Z")
    ann.log_in_again()
    for day in [8, 15] {
      for allow_long_cycle in [true, false] {
        refused = ann.move_day(day, allow_long_cycle)
        expect is_conflict(refused, "too_late")
        expect refused.text_at("error") == "a reset can't be put off by more than 30 days in all"
      }
    }

    expect ann.billing() == (10, 1, "2027-04-10")
    expect ann.move_day(14, allow_long_cycle: true).status() == 204

    restart_at("2027-04-14T00:00:00Z")
    plan = ann.get()
    expect plan.int_at("cycle") == 2 and plan.int_at("quotas.0.remaining_bytes") == 0
  })
}

test "a holder who moves the day to tomorrow every day gets no more data for it" {
  with_family((family, meter) => {
    expect send(meter, "a", family.tam, 40).text_at("outcome") == "charged"
    for today in 2..=14 {
      restart_at("2027-03-{today.zero_pad(2)}T12:00:00Z")
      expect send(meter, "e{today}", family.tam, 1).text_at("outcome") == "refused"
      expect family.plan.move_day(today + 1, allow_long_cycle: true).status() == 204
    }

    expect family.plan.billing() == (15, 1, "2027-03-15")
  })
}

test "the job makes a moved reset on the new day, and none on the old one" {
  with_family((family, meter) => {
    _ = send(meter, "a", family.tam, 40)
    expect family.plan.move_day(10, allow_long_cycle: true).status() == 204
    for passed in ["2027-03-10", "2027-03-15"] {
      restart_at("{passed}T00:00:00Z")
      wait(5s)
      expect stored() == ["1 2027-04-10 40"]
    }

    restart_at("2027-04-09T23:59:50Z")
    wait(5s)
    expect stored() == ["1 2027-04-10 40"]
    wait(10s)
    expect stored() == ["2 2027-05-10 0"]
  })
}

test "a move can't put off a reset that's due, or cut short the cycle that it begins" {
  with_family((family, meter) => {
    _ = send(meter, "a", family.tam, 40)
    make_reset_due()
    expect stored() == ["1 2027-03-01 40"]  // so the job hasn't run yet
    expect family.plan.move_day(2, allow_long_cycle: true).status() == 204
    wait(10s)
    expect stored() == ["2 2027-04-02 0"] and adds_up()
  })
}

test "a move that's waiting at midnight belongs to the cycle in which it gets its turn" {
  // It waits for its plan, or it has that and waits to load it.
  (step, expected) = each((2, "2 2027-04-20 0"), (4, "1 2027-03-20 40"), (5, "1 2027-03-20 40"))
  with_family((family, meter) => {
    _ = send(meter, "a", family.tam, 40)
    restart_at("2027-03-14T23:59:50Z")
    wait_until("2027-03-14T23:59:59Z")
    expect held_up(lock_at(step), () => family.plan.move_day(20), () => wait(3s)).status() == 204
    wait(10s)
    expect stored() == [expected] and adds_up()
  })
}

test "when moves race each other and a charge, one day wins whole, and the charge stays" {
  with_family((family, meter) => {
    plan = family.plan
    simulate(only: [], () => {
      statuses = tasks.map_index(3, i => match i {
        0 => plan.move_day(10, allow_long_cycle: true).status()
        1 => plan.move_day(20).status()
        else => send(meter, "a", family.tam, 5).status()
      })

      expect statuses == [204, 204, 200]
    })

    billing = plan.billing()
    expect billing == (10, 1, "2027-04-10") or billing == (20, 1, "2027-03-20")
    expect family.used() == [5, 5, 5, 0, 0, 0, 0, 0]
  })
}

test "whatever fails, a move is saved whole or not at all" {
  set_time_limit(5m)
  with_family((family, _) => {
    plan = family.plan
    is_saved = simulate(() => plan.move_day(10, allow_long_cycle: true)).end is :status(204)
    billing = plan.billing()
    expect billing == (10, 1, "2027-04-10") or (not is_saved and billing == (15, 1, "2027-03-15"))
    expect plan.move_day(15).status() == 204 and plan.billing() == (15, 1, "2027-03-15")
  })
}

// ## Two families over five months. Each function goes on from the one before.

fn Story.move_to_the_20th(edit self, bo: TestPlan) {
  @go_to("01-07")
  expect top_up(@domestic(), "t1", 100).status() == 201 and @domestic().book(500).status() == 204
  expect @outcome("e1", 1050) == "charged"

  expect @plan.move_day(20).status() == 204 and @plan.billing() == (20, 1, "2027-01-20")
  expect @plan.shown("used_bytes")[0] == 1050 and @plan.shown("top_up_bytes")[0] == 100
  expect @plan.booked()[0] == 500
  expect @plan.holder.get("/plans").int_at("items.0.billing_day") == 20
  expect bo.billing() == (15, 1, "2027-01-15")
}

fn Story.repeat_and_be_refused(self, bo: TestPlan) {
  before = @plan.get().body
  expect @plan.move_day(20).status() == 204
  for body in [`{"billing_day":0}`, `{"billing_day":32}`, `{"billing_day":"21"}`, `{}`] {
    expect @plan.holder.patch(@plan.path(), body).status() == 400
  }

  for client in [bo.holder, @support, @operator] {
    expect TestPlan { ..@plan, holder: client }.move_day(21).status() == 404
  }

  expect TestPlan { ..@plan, holder: anonymous() }.move_day(21).status() == 401
  expect @plan.get().body == before
}

fn Story.pass_the_old_day(edit self, edit bo: TestPlan) {
  @go_to("01-16")
  bo.log_in_again()
  expect bo.billing() == (15, 2, "2027-02-15") and @plan.billing() == (20, 1, "2027-01-20")
  expect @top_ups(@plan.holder) == ["t1 domestic live"]
  expect @outcome("e2", 51) == "refused" and @outcome("e3", 50) == "charged"
  expect admin().get(@plan.path("/events?id=e3")).int_at("items.0.cycle") == 1
}

fn Story.reach_the_new_day(edit self) {
  @go_to("01-20")
  expect @plan.billing() == (20, 2, "2027-02-20") and @plan.shown("used_bytes")[0] == 0
  expect @plan.shown("limit_bytes")[0] == 500 and @top_ups(@plan.holder) == ["t1 domestic ended"]
}

fn Story.move_twice_in_february(edit self) {
  @go_to("02-03")
  expect @outcome("e4", 400) == "charged"
  expect @plan.move_day(25).status() == 204 and @plan.billing() == (25, 2, "2027-02-25")
  expect @plan.move_day(31).status() == 204 and @plan.billing() == (31, 2, "2027-02-28")
  @go_to("02-27")
  expect @plan.billing() == (31, 2, "2027-02-28") and @plan.shown("used_bytes")[0] == 400
  @go_to("02-28")
  expect @plan.billing() == (31, 3, "2027-03-31")
}

fn Story.move_into_the_next_month(edit self) {
  @go_to("03-10")
  expect @outcome("e5", 300) == "charged"
  expect @plan.move_day(5).status() == 204 and @plan.billing() == (5, 3, "2027-04-05")
  @go_to("04-01")
  expect @plan.billing() == (5, 3, "2027-04-05") and @plan.shown("used_bytes")[0] == 300
  @go_to("04-05")
  expect @plan.billing() == (5, 4, "2027-05-05") and @plan.shown("used_bytes")[0] == 0
}

test "a family moves its billing day, again and again, and another's stays" {
  set_time_limit(2m)
  with_server(() => {
    set_clock("2026-12-15T12:00:00Z")
    var story = new_story(), bo = new_plan("bo")
    story.move_to_the_20th(bo)
    story.repeat_and_be_refused(bo)
    story.pass_the_old_day(edit bo)
    story.reach_the_new_day()
    story.move_twice_in_february()
    story.move_into_the_next_month()
  })
}

// ## A cycle that's made as long as it can be. Each function goes on from the one before.

fn Story.expect_warning(self, day: Int, date: Str) {
  before = @plan.get().body
  reply = @plan.move_day(day)
  expect is_conflict(reply, "long_cycle") and reply.text_at("error").contains(date)
  expect @plan.get().body == before
}

fn Story.make_a_long_cycle(self) {
  expect @outcome("e1", 200) == "charged" and @plan.billing() == (15, 1, "2027-02-15")
  @expect_warning(14, "2027-03-14")
  expect @plan.move_day(1).status() == 204 and @plan.billing() == (1, 1, "2027-03-01")
  @expect_warning(2, "2027-03-02")
  expect @plan.move_day(14, allow_long_cycle: true).status() == 204
  expect @plan.move_day(14).status() == 204 and @plan.billing() == (14, 1, "2027-03-14")
}

fn Story.reach_the_limit(edit self) {
  @go_to("03-13")
  expect @plan.get().int_at("cycle") == 1 and @plan.shown("used_bytes")[0] == 200
  expect top_up(@domestic(), "t1", 100).status() == 201 and @domestic().book(0).status() == 204
  for day in [12, 18] {
    expect is_conflict(@plan.move_day(day), "too_late")
    expect is_conflict(@plan.move_day(day, allow_long_cycle: true), "too_late")
  }

  @expect_warning(17, "2027-03-17")
  expect @plan.move_day(17, allow_long_cycle: true).status() == 204
  expect @plan.billing() == (17, 1, "2027-03-17")
}

fn Story.begin_again(edit self) {
  @go_to("03-17")
  expect @plan.billing() == (17, 2, "2027-04-17")
  expect @plan.shown("limit_bytes")[0] == 0
  expect @top_ups(@plan.holder) == ["t1 domestic ended"]
  expect @plan.move_day(20).status() == 204 and @plan.billing() == (20, 2, "2027-04-20")
  expect @plan.move_day(16, allow_long_cycle: true).status() == 204
  expect @plan.billing() == (16, 2, "2027-05-16")
}

test "a family is warned of a long cycle, is stopped at 30 days, and begins again in the next" {
  set_time_limit(2m)
  with_server(() => {
    set_clock("2027-01-15T12:00:00Z")
    var story = new_story()
    story.make_a_long_cycle()
    story.reach_the_limit()
    story.begin_again()
  })
}

test "a plan that an older build put off for months keeps its date, and resets then" {
  with_server(() => {
    set_clock("2027-01-15T12:00:00Z")
    var story = new_story()
    commit_sql(
      "update plan set billing_day = 10, moved_from = resets_at, resets_at = '2027-06-10T00:00:00Z'"
    )

    story.go_to("06-01")
    expect story.outcome("e1", 200) == "charged" and story.plan.move_day(10).status() == 204
    for day in [20, 5] {
      expect is_conflict(story.plan.move_day(day, allow_long_cycle: true), "too_late")
    }

    expect story.plan.billing() == (10, 1, "2027-06-10")
    story.go_to("06-10")
    expect story.plan.billing() == (10, 2, "2027-07-10")
  })
}
