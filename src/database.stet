// The tables, and how accounts are kept in them.
import server/db
import server/idempotency_sql
import server/members_sql
import server/row
import server/session_sql

pub const accounts: members_sql.Accounts = members_sql.Accounts {}

// Copies of the server may disagree on the time, so they all go by the database's.
pub fn now(edit tx: db.Tx) -> Moment { row.required(tx.one<Moment>("select now()")) }

pub type Migrations {}

// At startup the server runs any of these that it hasn't run before. To change a table, add a step
// at the end, and never edit one that has run.
pub Migrations is db.Schema {
  steps = [
    db.app_id("6e9336ae50f5126d"),
    members_sql.create_table,
    session_sql.create_table,
    idempotency_sql.create_table,
    db.step(
      "create_plan",
      """
        create table plan (
          id bigserial primary key,
          holder_id text not null references st_member,
          billing_day int not null check (billing_day between 1 and 31),
          cycle bigint not null,
          resets_at timestamptz not null);
        create index plan_by_holder on plan (holder_id, id)
        """,
    ),
  ]
}
