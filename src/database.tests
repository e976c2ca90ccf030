// No route can break these rules, so the tests send statements of their own, as a faulty build or
// another program might.
import error
import sql
import server/scenarios
import server/test_db
import ./events { send, with_family }

with scenarios

// Returns the name of the rule or constraint that stopped the transaction, if one did.
fn stopped_by(statement: sql.Statement) -> Text? {
  with db.Pool = db.new_pool(), db.Db = test_db.of_scene() {
    db.transaction(tx => tx.execute(statement)) catch error.Error(e) {
      return if e.cause is :constraint(name) {
        name
      } else {
        e.reason.trim_prefix("it broke the rule ")
      }
    }
  }

  none
}

test "the database itself refuses usage past a limit" {
  with_family((family, _) => {
    expect stopped_by("update quota set used_bytes = limit_bytes + 1") == "within_limit"
    expect family.used().all(bytes => bytes == 0)
  })
}

test "a kept event can't be changed or deleted" {
  with_family((family, meter) => {
    expect send(meter, "a", family.tam, 41).text_at("outcome") == "refused"
    kept = test_db.rows("select * from usage_event")
    expect stopped_by("update usage_event set shortfalls = '[]'") == "event_is_final"
    expect stopped_by("delete from usage_event") == "event_is_kept"
    expect stopped_by("truncate usage_event") is not none  // That refusal names no rule.
    expect test_db.rows("select * from usage_event") == kept
  })
}

test "a cycle can't end early, or go back to an earlier one" {
  with_family((_, _) => {
    expect stopped_by("update plan set cycle = cycle + 1") == "reset_is_due"
    expect stopped_by("update plan set cycle = cycle - 1") == "reset_is_due"
  })
}
