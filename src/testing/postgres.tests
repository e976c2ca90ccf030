// Goes round the server, to read its database, change it or hold its locks.
import sql
import tasks
import server/db
import server/scenarios { wait }
import server/test_db

// Whether each quota's usage is the sum of this cycle's accepted charges against it.
pub fn adds_up() -> Bool {
  test_db.rows("""
    select quota.id from quota join plan on plan.id = quota.plan_id
    where used_bytes <> (
      select coalesce(sum(bytes), 0) from usage_event event
      where event.cycle = plan.cycle and outcome = 'charged' and path @> to_jsonb(quota.id))
    """)
    .is_empty()
}

// Each plan's cycle, next billing date and total usage of its allowances, as they're stored.
pub fn stored() -> List<Text> {
  test_db.rows("""
    select concat_ws(' ', cycle, (resets_at at time zone 'UTC')::date,
      (select sum(used_bytes) from quota where plan_id = plan.id and parent_id is null))
    from plan order by id
    """)
    .map(row => row[0] else panic("concat_ws is never null"))
}

pub fn commit_sql(statement: sql.Statement) {
  with db.Pool = db.new_pool(), db.Db = test_db.of_scene() {
    db.transaction(tx => tx.execute(statement))
  }
}

// Ends each plan's cycle. The job looks at each half second on the clock, so this waits until it
// just has, which leaves time for a few requests to get there first.
pub fn make_reset_due() {
  wait(Duration.from_ms(600 - Clock.now().ms() % 500))
  commit_sql("update plan set resets_at = now()")
}

// Returns the reply to `request`, which `lock` keeps waiting until `meanwhile` is done, as a busy
// database might.
pub fn held_up<R: Owned>(lock: sql.Statement, request: concurrent fn() -> R, meanwhile: fn()) -> R {
  var locker = test_db.of_scene()
  locker.idle_transaction_timeout = none  // It's in real time, which a slow machine could use up.
  (freed_at, (reply, answered_at)) = tasks.all(
    () => with db.Pool = db.new_pool(), db.Db = locker {
      db.transaction_no_retry(tx => {
        _ = tx.execute_and_count(lock)
        wait(500ms)
        meanwhile()
        Clock.now()
      })
    },
    () => {
      wait(100ms)
      (request(), Clock.now())
    },
  )

  expect answered_at >= freed_at
  reply
}

// Each thing that an event waits for, in the order that it does.
pub table lock_at(step: Int) -> sql.Statement {
  0    => "lock table st_key"
  1    => "lock table usage_event"
  2    => "select from plan for update"
  3    => "lock table usage_filter"
  4    => "lock table st_group"
  else => "lock table quota"
}
