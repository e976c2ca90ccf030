// Clears each plan's usage on its billing day. Any copy of the server may do it.
import server/db { Tx }
import server/jobs_sql
import ./access
import ./store

pub fn run() {
  jobs_sql.times(access.plans_for_job(), "resets_at", key: "id").when_due(reset)
}

fn reset(_: Text, edit tx: Tx, id: Str) {
  store.reset_if_due(edit tx, id.to_int() else panic("a plan's id is a number"))
}
