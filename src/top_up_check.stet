// Migrations that have Postgres check, at each commit, that a quota's `top_up_bytes` is the sum of
// its live top-ups. They work as those in src/usage_check.stet do, and a charge runs none of them
// unless it makes a reset.
import server/db

pub const create_check: db.Step = db.step(
  "create_top_up_check",
  """
    create table top_up_total (
      quota_id bigint,
      cycle bigint,
      bytes bigint not null,
      primary key (quota_id, cycle));
    create function add_to_top_up_total() returns trigger
      language plpgsql set search_path from current as $$
      begin
        insert into top_up_total
        values (new.quota_id, new.cycle,
          case when new.is_withdrawn then 0 else new.bytes end
            - case when tg_op = 'INSERT' or old.is_withdrawn then 0 else old.bytes end)
        on conflict (quota_id, cycle) do update set bytes = top_up_total.bytes + excluded.bytes;
        return null;
      end $$;
    create trigger add_to_top_up_total after insert or update on top_up
      for each row execute function add_to_top_up_total();
    create view wrong_top_ups as
      select quota.plan_id, quota.id as quota_id from quota join plan on plan.id = quota.plan_id
      where top_up_bytes <> coalesce((
        select bytes from top_up_total total
        where total.quota_id = quota.id and total.cycle = plan.cycle), 0);
    create function check_top_ups() returns trigger
      language plpgsql set search_path from current as $$
      begin
        if tg_table_name = 'plan' then
          perform from wrong_top_ups where plan_id = new.id;
        elsif tg_table_name = 'quota' then
          perform from wrong_top_ups where quota_id = new.id;
        else
          perform from plan where id = new.plan_id for no key update;
          perform from wrong_top_ups where quota_id = new.quota_id;
        end if;
        if found then
          raise using errcode = '23R01', constraint = 'top_ups_add_up',
            message = 'top_up_bytes would not be the sum of the live top-ups';
        end if;
        return null;
      end $$;
    create constraint trigger top_ups_add_up after insert or update on top_up
      deferrable initially deferred for each row execute function check_top_ups()
    """,
)

pub const check_quotas: db.Step = db.step(
  "check_top_ups_of_quota",
  """
    create constraint trigger top_ups_add_up_at_first after insert on quota
      deferrable initially deferred for each row when (new.top_up_bytes <> 0)
      execute function check_top_ups();
    create constraint trigger top_ups_add_up after update on quota
      deferrable initially deferred for each row when (new.top_up_bytes <> old.top_up_bytes)
      execute function check_top_ups()
    """,
)

// This also stops a build from before top-ups, whose reset would leave them in the next cycle.
pub const check_resets: db.Step = db.step(
  "check_top_ups_after_reset",
  """
    create constraint trigger top_ups_add_up after update of cycle on plan
      deferrable initially deferred for each row execute function check_top_ups()
    """,
)
