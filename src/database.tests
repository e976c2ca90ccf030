// No route can break these rules, so the tests send statements of their own, as a faulty build or
// another program might.
import error
import sql
import server/scenarios { kill, run_command }
import server/test_db
import ./main { with_upgraded_server }
import ./testing/families { with_family }
import ./testing/metering { new_meter, send }
import ./testing/people { admin }
import ./testing/postgres { commit_sql }
import ./testing/selling { TestPlan }
import ./testing/topping_up { top_up, withdraw }

with scenarios

// Returns the name of the rule or constraint that stopped the transaction, if one did.
fn stopped_by(statement: sql.Statement) -> Text? {
  commit_sql(statement) catch error.Error(e) {
    return if e.cause is :constraint(name) | :duplicate(name) {
      name
    } else {
      e.reason.trim_prefix("it broke the rule ")
    }
  }

  none
}

test "the database itself refuses usage past a limit" {
  with_family((family, _) => {
    expect stopped_by("update quota set used_bytes = limit_bytes + 1") == "within_limit"
    expect family.used().all(bytes => bytes == 0)
  })
}

test "a kept event can't be changed or deleted" {
  with_family((family, meter) => {
    expect send(meter, "a", family.tam, 41).text_at("outcome") == "refused"
    kept = test_db.rows("select * from usage_event")
    expect stopped_by("update usage_event set shortfalls = '[]'") == "event_is_final"
    expect stopped_by("delete from usage_event") == "event_is_kept"
    expect stopped_by("truncate usage_event") is not none  // That refusal names no rule.
    expect test_db.rows("select * from usage_event") == kept
  })
}

test "a cycle can't end early, or go back to an earlier one" {
  with_family((_, _) => {
    expect stopped_by("update plan set cycle = cycle + 1") == "cycle_has_ended"
    expect stopped_by("update plan set cycle = cycle - 1") == "cycle_has_ended"
  })
}

test "a new cycle can't begin with the last one's move" {
  with_family((family, _) => {
    expect family.plan.move_day(20).status() == 204
    kill()  // or the job would make the reset
    expect stopped_by("update plan set resets_at = now(), moved_from = now()") is none
    expect stopped_by("update plan set cycle = cycle + 1") == "move_ends_with_cycle"
    expect stopped_by("update plan set cycle = cycle + 1, moved_from = null") is none
  })
}

// Keeps a copy of the event "a" under another id, as if it had ended with this outcome.
fn copy_of_event(outcome: Str) -> sql.Statement {
  """
    insert into usage_event (id, plan_id, member_id, bytes, roaming, meter_id, received_at, cycle,
      outcome, path, shortfalls)
    select 'copy', plan_id, member_id, bytes, roaming, meter_id, received_at, cycle,
      {outcome}, path, shortfalls
    from usage_event where id = 'a'
    """
}

test "usage can't be saved unless it's the sum of this cycle's accepted charges" {
  with_family((family, meter) => {
    expect send(meter, "a", family.tam, 5).text_at("outcome") == "charged"
    expect stopped_by("update quota set used_bytes = 6 where id = {family.teens}")
      == "usage_adds_up"
    expect stopped_by("update quota set used_bytes = 0") == "usage_adds_up"
    expect stopped_by(copy_of_event("charged")) == "usage_adds_up"
    expect stopped_by(copy_of_event("refused")) is none
    expect stopped_by("""
      insert into quota (plan_id, allowance, name, limit_bytes, used_bytes)
      values ({family.plan.id}, 'spare', 'spare', 9, 1)
      """)
      == "usage_adds_up"
    expect family.used() == [5, 5, 5, 0, 0, 0, 0, 0]
  })
}

test "a new cycle can't begin with the last one's usage" {
  with_family((family, meter) => {
    expect send(meter, "a", family.tam, 5).text_at("outcome") == "charged"
    kill()  // or the job would make the reset
    expect stopped_by("update plan set resets_at = now()") is none
    expect stopped_by("update plan set cycle = cycle + 1") == "usage_adds_up"
  })
}

test "a charge that wouldn't add up gets a 500, so that the meter sends it again" {
  with_family((family, meter) => {
    expect send(meter, "a", family.tam, 5).text_at("outcome") == "charged"
    expect stopped_by("update charged_total set bytes = 4") is none
    expect send(meter, "b", family.tam, 5).status() == 500
    expect stopped_by("update charged_total set bytes = 5") is none
    expect send(meter, "b", family.tam, 5).body == `{"outcome":"charged","is_repeat":false}`
    expect family.used() == [10, 10, 10, 0, 0, 0, 0, 0]
  })
}

// Keeps a copy of each top-up, under this reference.
fn copy_of_top_up(reference: Str) -> sql.Statement {
  """
    insert into top_up (plan_id, maker, reference, quota_id, allowance, name, bytes, cycle,
      created_at, is_withdrawn)
    select plan_id, maker, {reference}, quota_id, allowance, name, bytes, cycle, created_at, false
    from top_up
    """
}

test "a quota's top-up bytes can't be saved unless they're the sum of its live top-ups" {
  with_family((family, _) => {
    expect top_up(family.plan.quota(family.teens), "a", 5).status() == 201
    expect stopped_by("update quota set top_up_bytes = 0") == "top_ups_add_up"
    expect stopped_by("update quota set top_up_bytes = 5") == "top_ups_add_up"
    expect stopped_by("update top_up set is_withdrawn = true") == "top_ups_add_up"
    expect stopped_by(copy_of_top_up("b")) == "top_ups_add_up"
    expect stopped_by("""
      insert into quota (plan_id, allowance, name, limit_bytes, top_up_bytes, used_bytes)
      values ({family.plan.id}, 'spare', 'spare', 9, 1, 0)
      """)
      == "top_ups_add_up"
    expect stopped_by("update quota set used_bytes = 66 where id = {family.teens}")
      == "within_limit"

    kill()  // or the job would make the reset
    expect stopped_by("update plan set resets_at = now()") is none
    expect stopped_by("update plan set cycle = cycle + 1") == "top_ups_add_up"
  })
}

test "a top-up's reference can't be freed or used twice, and a withdrawal can't be undone" {
  with_family((family, _) => {
    teens = family.plan.quota(family.teens)
    expect withdraw(teens, top_up(teens, "a", 5).int_at("id")).status() == 204
    expect stopped_by(copy_of_top_up("a")) == "one_for_each_reference"
    expect stopped_by("update top_up set reference = 'b'") == "top_up_is_only_withdrawn"
    expect stopped_by("delete from top_up") == "top_up_is_kept"
    expect stopped_by("""
      with restored as (update top_up set is_withdrawn = false)
      update quota set top_up_bytes = 5 where id = {family.teens}
      """)
      == "top_up_is_only_withdrawn"
  })
}

// The events take three batches. Half of them are refused, and half are from the last cycle.
const old_rows: Sql = """
  insert into st_member (id, name, stamp) values ('ann', 'ann', '');
  insert into plan values (1, 'ann', 15, 2, '2027-03-15T00:00:00Z');
  insert into quota (id, plan_id, allowance, parent_id, name, limit_bytes, used_bytes)
  values (1, 1, 'home', null, 'home', 9000, 1800), (2, 1, 'home', 1, 'teens', 9000, 1800),
    (3, 1, 'home', 1, 'elders', 9000, 0);
  insert into usage_event (id, plan_id, member_id, bytes, roaming, meter_id, received_at, cycle,
    outcome, path, shortfalls)
  select 'e' || n, 1, 1, 3, false, 1, now(), 1 + n % 2,
    case when n % 4 < 2 then 'charged' else 'refused' end, '[2,1]', '[]'
  from generate_series(1, 2400) n
  """

test "a database that's already in use gets the totals of its events" {
  with_upgraded_server([old_rows], () => {
    totals =
      test_db.rows("select concat_ws(' ', quota_id, cycle, bytes) from charged_total order by 1")
    expect totals.map(row => row[0] else "") == ["1 1 1800", "1 2 1800", "2 1 1800", "2 2 1800"]
    expect stopped_by("update quota set used_bytes = 0") == "usage_adds_up"
  })
}

test "the server won't start on an older database whose usage doesn't add up" {
  rows: List<Sql> = [old_rows, "update quota set used_bytes = 1799 where id = 2"]
  with_upgraded_server(rows, autostart: false, () => {
    result = run_command("")
    expect result.exit_code == 2 and result.stderr.contains("step create_usage_check was rejected")
  })
}

test "after an upgrade, a removal is noted whichever build makes it, but an earlier one isn't" {
  // The old events are member 1's, who has already been removed.
  rows: List<Sql> = [old_rows, "insert into member values (2, 1, 'Tia')"]
  with_upgraded_server(rows, () => {
    meter = new_meter("North").client
    expect stopped_by("delete from member") is none
    expect send(meter, "a", 1, 5).text_at("code") == "unknown_member"
    expect send(meter, "b", 2, 5).text_at("reason") == "member_removed"
  })
}

test "a refusal from before top-ups shows none, and can still be repeated" {
  refusal: Sql = """
    insert into usage_event (id, plan_id, member_id, bytes, roaming, meter_id, received_at, cycle,
      outcome, reason, path, shortfalls)
    values ('a', 1, 1, 8000, false, 1, now(), 2, 'refused', 'no_headroom', '[1]',
      '[\{"quota_id":1,"name":"home","limit_bytes":9000,"used_bytes":1800}]')
    """
  with_upgraded_server([old_rows, refusal], () => {
    expect admin().get("/plans/1/events?id=a").json_at("items.0.shortfalls.0")
      == `{"quota_id":1,"name":"home","limit_bytes":9000,"top_up_bytes":0,"used_bytes":1800}`
    expect send(new_meter("North").client, "a", 1, 8000).body
      == `{"outcome":"refused","reason":"no_headroom","is_repeat":true}`

    plan = admin().get("/plans/1")
    expect plan.int_at("quotas.0.top_up_bytes") == 0 and not plan.contains("next_limit_bytes")
    expect plan.int_at("quotas.0.remaining_bytes") == 7200
  })
}

test "a plan from before moves can be moved, but not to before the end that it had" {
  with_upgraded_server([old_rows], () => {
    expect stopped_by("update plan set holder_id = (select id from st_member where name = 'admin')")
      is none
    plan = TestPlan { id: 1, holder_name: "admin", holder: admin() }
    expect plan.billing() == (15, 2, "2027-03-15")
    expect plan.move_day(14, allow_long_cycle: true).status() == 204
    expect plan.billing() == (14, 2, "2027-04-14")
    expect plan.move_day(16).status() == 204 and plan.billing() == (16, 2, "2027-03-16")
  })
}
