// Migrations that have Postgres check, at each commit, that a quota's usage is the sum of this
// cycle's accepted charges against it. The server never reads or writes what they create.
//
// Adding up the events at each charge would get slower all month, so a trigger keeps their totals.
// The check is written out because with `db_rules.always` a third fewer events got through.
import server/db

pub const create_totals: db.Step = db.step(
  "create_charged_total",
  """
    create table charged_total (
      plan_id bigint,
      cycle bigint,
      quota_id bigint,
      bytes bigint not null,
      primary key (plan_id, cycle, quota_id));
    create function add_to_charged_total() returns trigger
      language plpgsql set search_path from current as $$
      begin
        insert into charged_total
        select new.plan_id, new.cycle, level::bigint, new.bytes
        from jsonb_array_elements(new.path) level order by 3
        on conflict (plan_id, cycle, quota_id)
        do update set bytes = charged_total.bytes + excluded.bytes;
        return null;
      end $$;
    create trigger add_to_charged_total after insert on usage_event
      for each row when (new.outcome = 'charged') execute function add_to_charged_total();
    create table fill_progress as
      select '' as last_id, nextval('usage_event_position_seq') as trigger_position
    """,
)

// Adds the events from before the trigger. It takes batches, since an older build may be serving,
// and locks totals in the same order as the trigger does.
pub const fill_totals: db.Step = db.step(
  "fill_charged_total",
  """
    with batch as (
      select * from usage_event where id > (select last_id from fill_progress) order by id limit 1000
    ), added as (
      insert into charged_total
      select plan_id, cycle, level::bigint, sum(bytes) from batch, jsonb_array_elements(path) level
      where outcome = 'charged' and position < (select trigger_position from fill_progress)
      group by 1, 2, 3 order by 1, 2, 3
      on conflict (plan_id, cycle, quota_id)
      do update set bytes = charged_total.bytes + excluded.bytes
    )
    update fill_progress set last_id = (select max(id) from batch) where exists (select from batch)
    """,
).repeat_until_done()

pub const end_fill: db.Step = db.step("drop_fill_progress", "drop table fill_progress")

// This step fails if stored usage is already wrong. The lock keeps a charge from overlapping a
// reset, even if another program makes it. The error has the code of a broken db_rules rule, which
// gives a 500. A check_violation would give a 400, and a meter wouldn't send its event again.
pub const create_check: db.Step = db.step(
  "create_usage_check",
  """
    create view wrong_usage as
      select quota.plan_id, quota.id as quota_id from quota join plan on plan.id = quota.plan_id
      where used_bytes <> coalesce((
        select bytes from charged_total total
        where total.plan_id = plan.id and total.cycle = plan.cycle and total.quota_id = quota.id), 0);
    create function check_usage() returns trigger
      language plpgsql set search_path from current as $$
      begin
        if tg_table_name = 'plan' then
          perform from wrong_usage where plan_id = new.id;
        elsif tg_table_name = 'quota' then
          perform from wrong_usage where quota_id = new.id;
        else
          perform from plan where id = new.plan_id for no key update;
          perform from wrong_usage where plan_id = new.plan_id;
        end if;
        if found then
          raise using errcode = '23R01', constraint = 'usage_adds_up',
            message = 'usage would not be the sum of the accepted charges';
        end if;
        return null;
      end $$;
    do $$ begin
      if exists (select from wrong_usage) then
        raise 'stored usage is not the sum of the accepted charges';
      end if;
    end $$
    """,
)

// Each table has its own step, since one that held two could deadlock with a charge.
pub const check_quotas: db.Step = db.step(
  "check_usage_of_quota",
  """
    create constraint trigger usage_adds_up after insert or update on quota
      deferrable initially deferred for each row execute function check_usage()
    """,
)

pub const check_charges: db.Step = db.step(
  "check_usage_after_charge",
  """
    create constraint trigger usage_adds_up after insert on usage_event
      deferrable initially deferred for each row when (new.outcome = 'charged')
      execute function check_usage()
    """,
)

pub const check_resets: db.Step = db.step(
  "check_usage_after_reset",
  """
    create constraint trigger usage_adds_up after update of cycle on plan
      deferrable initially deferred for each row execute function check_usage()
    """,
)
