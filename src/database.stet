// The tables, and how accounts are kept in them.
import server/api_keys_sql
import server/db
import server/db_group
import server/db_rules
import server/idempotency_sql
import server/jobs_sql
import server/members_sql
import server/row
import server/session_sql
import ./top_up_check
import ./usage_check

pub const accounts: members_sql.Accounts = members_sql.Accounts {}

// Copies of the server may disagree on the time, so they all go by the database's. SQL's `now()`
// won't do, since it's when the transaction began, which may be before a wait for a lock.
pub fn now(edit tx: db.Tx) -> Moment { row.required(tx.one<Moment>("select clock_timestamp()")) }

pub type Migrations {}

// At startup the server runs any of these that it hasn't run before. To change a table, add a step
// at the end, and never edit one that has run.
pub Migrations is db.Schema {
  steps = [
    db.app_id("6e9336ae50f5126d"),
    members_sql.create_table,
    session_sql.create_table,
    idempotency_sql.create_table,
    db.step(
      "create_plan",
      """
        create table plan (
          id bigserial primary key,
          holder_id text not null references st_member,
          billing_day int not null check (billing_day between 1 and 31),
          cycle bigint not null,
          resets_at timestamptz not null);
        create index plan_by_holder on plan (holder_id, id)
        """,
    ),
    db_group.create_table,
    db.step(
      "create_member_and_quota",
      """
        create table member (
          id bigserial primary key,
          plan_id bigint not null references plan,
          name text not null,
          unique (plan_id, id));
        create table quota (
          id bigserial primary key,
          plan_id bigint not null references plan,
          allowance text not null,
          parent_id bigint,
          name text,
          member_id bigint,
          limit_bytes bigint not null,
          used_bytes bigint not null,
          constraint within_limit check (used_bytes between 0 and limit_bytes),
          constraint pool_or_cap check ((name is null) <> (member_id is null)),
          constraint cap_has_pool check (member_id is null or parent_id is not null),
          constraint one_cap_each unique (plan_id, member_id, allowance),
          unique (plan_id, id),
          foreign key (plan_id, parent_id) references quota (plan_id, id),
          foreign key (plan_id, member_id) references member (plan_id, id));
        create unique index one_root_each on quota (plan_id, allowance) where parent_id is null
        """,
    ),
    db.step(
      "create_usage_filter",
      """
        create table usage_filter (
          id bigserial primary key,
          name text not null,
          priority int not null,
          condition text not null,
          effect text not null,
          allowance text,
          constraint counts_somewhere check ((effect = 'count') = (allowance is not null)))
        """,
    ),
    // Every event is tested against them, so there have to be few.
    db_rules.on_insert(
      "few_filters",
      "usage_filter",
      "(select count(*) from usage_filter) <= 100",
      message: "there's no room for another filter",
    ),
    api_keys_sql.create_table,
    db.step("create_meter", "create table meter (id bigserial primary key, name text not null)"),
    // An event outlives the member, the filter and the quotas that it names, so those have no keys.
    db.step(
      "create_usage_event",
      """
        create table usage_event (
          id text primary key,
          position bigserial,
          plan_id bigint not null references plan,
          member_id bigint not null,
          bytes bigint not null,
          roaming boolean not null,
          category text,
          app text,
          country text,
          meter_id bigint not null,
          received_at timestamptz not null,
          cycle bigint not null,
          filter_id bigint,
          filter_name text,
          allowance text,
          outcome text not null,
          reason text,
          path jsonb not null,
          shortfalls jsonb not null,
          unique (plan_id, position))
        """,
    ),
    jobs_sql.create_calls_table,
    db.step("index_plan_by_reset", "create index plan_by_reset on plan (resets_at, id)"),
    db.step(
      "index_usage_event_by_outcome",
      "create index usage_event_by_outcome on usage_event (plan_id, outcome, position)",
    ),
    // Changing or losing an event would hide a cut-off, or let its id be charged again.
    db_rules.on_update("event_is_final", "usage_event", "false"),
    db_rules.on_delete("event_is_kept", "usage_event", "false"),
    db_rules.on_update(
      "reset_is_due",
      "plan",
      "new.cycle = old.cycle or (new.cycle = old.cycle + 1 and old.resets_at <= now())",
    ),
    usage_check.create_totals,
    usage_check.fill_totals,
    usage_check.end_fill,
    usage_check.create_check,
    usage_check.check_quotas,
    usage_check.check_charges,
    usage_check.check_resets,
    // This replaces reset_is_due, to go by the same clock as `now` above.
    db_rules.on_update(
      "cycle_has_ended",
      "plan",
      "new.cycle = old.cycle or (new.cycle = old.cycle + 1 and old.resets_at <= clock_timestamp())",
    ).ignorable(),
    db_rules.drop("reset_is_due").ignorable(),
    // These are apart from `member`, since every event loads all of its plan's rows there.
    db.step(
      "create_removed_member",
      "create table removed_member (id bigint primary key, plan_id bigint not null references plan)",
    ),
    // A trigger misses no removal, even one by an older build that's still serving.
    db.step(
      "note_removed_member",
      """
        create function note_removed_member() returns trigger
          language plpgsql set search_path from current as $$
          begin
            insert into removed_member values (old.id, old.plan_id);
            return null;
          end $$;
        create trigger note_removed_member after delete on member
          for each row execute function note_removed_member()
        """,
    ),
    // An older build's reset would pass over a booking, so it mustn't start.
    db.step("add_next_limit", "alter table quota add column next_limit_bytes bigint")
      .block_rollback(),
    // Nor would it count top-ups, or end them.
    db.step(
      "add_top_up_bytes",
      """
        alter table quota
          add column top_up_bytes bigint not null default 0,
          drop constraint within_limit,
          add constraint within_limit check (used_bytes between 0 and limit_bytes + top_up_bytes) not valid
        """,
    ).block_rollback(),
    db.step("validate_within_limit", "alter table quota validate constraint within_limit"),
    // A top-up outlives its quota, so that has no key.
    db.step(
      "create_top_up",
      """
        create table top_up (
          id bigserial primary key,
          plan_id bigint not null references plan,
          maker text not null,
          reference text not null,
          quota_id bigint not null,
          allowance text not null,
          name text not null,
          bytes bigint not null check (bytes > 0),
          cycle bigint not null,
          created_at timestamptz not null,
          is_withdrawn boolean not null,
          constraint one_for_each_reference unique (plan_id, maker, reference),
          unique (plan_id, id));
        create index top_up_by_cycle on top_up (plan_id, cycle, id)
        """,
    ),
    // Changing or losing a top-up would let its reference be used again.
    db_rules.on_update(
      "top_up_is_only_withdrawn",
      "top_up",
      """
        new.is_withdrawn
          and (new.plan_id, new.maker, new.reference, new.quota_id, new.bytes, new.cycle)
            = (old.plan_id, old.maker, old.reference, old.quota_id, old.bytes, old.cycle)
        """,
    ),
    db_rules.on_delete("top_up_is_kept", "top_up", "false"),
    top_up_check.create_check,
    top_up_check.check_quotas,
    top_up_check.check_resets,
    // An older build's reset would leave this behind, so that a move could cut the new cycle short.
    db.step("add_moved_from", "alter table plan add column moved_from timestamptz")
      .block_rollback(),
    // This stops one that's still serving. A reset may be saved along with the new cycle's move.
    db_rules.on_update(
      "move_ends_with_cycle",
      "plan",
      "new.cycle = old.cycle or new.moved_from is null or new.moved_from > old.resets_at",
    ),
  ]
}
