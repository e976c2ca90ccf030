// Every change to a plan goes through here. It locks the plan, loads all of it, edits that value
// and saves the difference. The claims cover each edit that any route passes in.
import error
import server/db { Tx }
import server/db_group
import ./access { Holder, Meter, Operator, Target }
import ./charging { Arrival, PlanWithEvent, Event, Usage, Verdict }
import ./counting { Rule }
import ./cycles { BillingDay }
import ./database
import ./saved_filters
import ./shape
import ./top_up_rules { PlanWithTopUp, TopUp, TopUpBytes }
import ./totals
import ./tree { ByteCount, Plan }

// Returns the plan as it's now stored.
pub fn edit_as_holder(
  edit tx: Tx,
  holder: Holder,
  change: pure fn(edit Plan) fails error.Error,
) -> Plan {
  lock_and_rearrange(edit tx, holder.plan_id, plan => keep_roots(edit plan, change))
}

pub fn edit_as_operator(
  edit tx: Tx,
  _: Operator,
  plan_id: Int,
  change: pure fn(edit Plan) fails error.Error,
) -> Plan {
  lock_and_rearrange(edit tx, plan_id, change)
}

pub fn move_billing_day(
  edit tx: Tx,
  holder: Holder,
  billing_day: BillingDay,
  allow_long_cycle: Bool,
) {
  now = lock_and_get_time(edit tx, holder.plan_id)
  _ = update_plan(edit tx, holder.plan_id, plan => {
    reset_and_move_day(edit plan, billing_day, allow_long_cycle, now)
  })
}

// None cancels the booking, if there is one.
pub fn book_limit(edit tx: Tx, target: Target, limit_bytes: ByteCount?) {
  // A holder's target is below the root, and a booking there is proved to leave the roots alone.
  claim before Plan.book_limit(_, place, _) { place == target.place }

  _ = lock_and_rearrange(edit tx, target.plan_id, plan => {
    plan.book_limit(target.place, limit_bytes)
  })
}

// Returns the top-up's id, what's now stored, and whether it's a repeat.
pub fn add_top_up(
  edit tx: Tx,
  target: Target,
  reference: Str,
  bytes: TopUpBytes,
) -> (Int, PlanWithTopUp, Bool) {
  now = lock_and_get_time(edit tx, target.plan_id)
  first = access.top_up_with(edit tx, target, reference)
  id = first else db_group.next_id(edit tx, "top_up (id)")
  saved = update_with_top_up(edit tx, target.plan_id, id, now, loaded => {
    loaded.add(target.place, reference, bytes, now)
  })

  (id, saved, first is not none)
}

pub fn withdraw_top_up(edit tx: Tx, target: Target, id: Int) {
  now = lock_and_get_time(edit tx, target.plan_id)
  _ = update_with_top_up(edit tx, target.plan_id, id, now, loaded => loaded.withdraw(target.place))
}

// Returns the event's verdict, and whether it's a repeat.
pub fn record_event(edit tx: Tx, meter: Meter, event_id: Str, usage: Usage) -> (Verdict, Bool) {
  plan_id = access.plan_for_event(edit tx, meter, event_id, usage.member_id)
    else fail error.new(404, "there's no such member", code: "unknown_member")
  now = lock_and_get_time(edit tx, plan_id)
  arrival = Arrival { plan_id, meter_id: meter.id, received_at: now }
  rules = saved_filters.rules(edit tx)

  // The id has a lock of its own, so two plans can't both take it for a new one.
  (is_repeat, saved) = db_group.update_several(
    edit tx,
    PlanWithEvent { plan: unloaded() },
    (loaded, groups) => {
      add_plan(edit groups, plan_id, edit loaded.plan)
      groups.add(db_group.key([event_id]), edit loaded.event, event_tables, _ => true)
    },
    loaded => reset_and_record(edit loaded, usage, rules, arrival),
  )

  ((saved.event else panic("the event was just kept")).verdict, is_repeat)
}

pub fn reset_if_due(edit tx: Tx, plan_id: Int) {
  _ = lock_and_rearrange(edit tx, plan_id, _ => {})
}

// ## The rules of each change
//
// The four `reset_and_` functions are all that happens to a plan between loading and saving it.
// Each first makes a reset that's due, so it doesn't matter if the job is late. Each claims that
// it keeps four things: the plan's rules, its cycle, its usage and its top-ups. If its job is to
// alter one of those, it claims the others first, and then says just what it does to that one.

// The trees are sound, no quota is overdrawn, the reset is on a billing day, and it isn't due.
spec fn keeps_rules(was: Plan, plan: Plan, now: Moment) -> Bool {
  (if shape.is_sound(was) { shape.is_sound(plan) })
    and (if was.is_within_limits() { plan.is_within_limits() })
    and (if cycles.is_on_schedule(was.cycle) { cycles.is_on_schedule(plan.cycle) })
    and now < plan.cycle.resets_at
}

// The cycle is the same until its reset is due, and a new one isn't put off.
spec fn keeps_cycle(was: Plan, plan: Plan, now: Moment) -> Bool {
  plan.cycle == was.cycle
    or (now >= was.cycle.resets_at and cycles.is_late_by_at_most(plan.cycle, days: 0))
}

fn reset_and_record(
  edit loaded: PlanWithEvent,
  usage: Usage,
  rules: [Rule],
  arrival: Arrival,
) -> Bool {
  claim keeps_rules((old loaded).plan, loaded.plan, arrival.received_at)
  claim keeps_cycle((old loaded).plan, loaded.plan, arrival.received_at)
  claim totals.keeps_top_ups((old loaded).plan, loaded.plan)

  // Usage still adds up, once the event is among those kept. A repeat is there already.
  claim every kept: List<Event> {
    if succeeds and totals.adds_up((old loaded).plan, kept) {
      loaded.event is some(event)
        and totals.adds_up(
          loaded.plan,
          if (old loaded).event is none { kept + [event] } else { kept },
        )
    }
  }

  // The reset comes first, or it would wipe the charge, and old usage could refuse the event.
  claim if (old loaded).event is none and loaded.event is some(event) {
    event.arrival == arrival and event.cycle == loaded.plan.cycle.number
  }

  loaded.plan.reset_if_due(arrival.received_at)
  spec reset = loaded.plan
  is_repeat = loaded.record(usage, rules, arrival)
  prove every kept: List<Event> {
    if not is_repeat and totals.adds_up(reset, kept) and loaded.event is some(event) {
      totals.adds_up(loaded.plan, kept + [event])
    }
  } by {
    if loaded.event is some(event) { totals.one_more(reset, loaded.plan, kept, event) }
  }

  is_repeat
}

fn reset_and_top_up(
  edit loaded: PlanWithTopUp,
  now: Moment,
  change: pure fn(edit PlanWithTopUp) fails error.Error,
) {
  claim if succeeds { keeps_rules((old loaded).plan, loaded.plan, now) }
  claim if succeeds { keeps_cycle((old loaded).plan, loaded.plan, now) }
  claim if succeeds { totals.keeps_usage((old loaded).plan, loaded.plan) }

  // The top-ups still add up, with this one as it now stands.
  claim every others: List<TopUp> {
    if succeeds and totals.top_ups_add_up_with(old loaded, others) {
      totals.top_ups_add_up_with(loaded, others)
    }
  }

  // The reset comes first, or it would end a top-up that has just been made.
  claim if succeeds and (old loaded).top_up is none and loaded.top_up is some(top_up) {
    top_up.cycle == loaded.plan.cycle.number
  }

  loaded.plan.reset_if_due(now)
  spec reset = loaded.plan
  change(edit loaded)
  proof shape.bytes_are_ignored(reset, loaded.plan)
  prove if reset.is_within_limits() { loaded.plan.is_within_limits() }
}

fn reset_and_move_day(
  edit plan: Plan,
  billing_day: BillingDay,
  allow_long_cycle: Bool,
  now: Moment,
) {
  claim keeps_rules(old plan, plan, now)
  claim totals.keeps_usage(old plan, plan)
  claim totals.keeps_top_ups(old plan, plan)

  // The cycle ends on the new day, as soon as it may. A move that's refused changes nothing.
  claim if succeeds { plan.cycle.billing_day == billing_day }
  claim if succeeds and billing_day != (old plan).cycle.billing_day {
    cycles.ends_when_it_may(plan.cycle, now)
  }

  claim if fails and now < (old plan).cycle.resets_at { identical(plan, old plan) }

  // A family's data never has to last over 14 days longer, unless they've said that it may.
  claim if succeeds and plan.cycle != (old plan).cycle and not allow_long_cycle {
    cycles.is_late_by_at_most(plan.cycle, days: 14)
  }

  // However many moves there are, none makes a cycle end over 30 days late. A cycle that an older
  // build put off further keeps its date.
  claim plan.cycle == (old plan).cycle or cycles.is_late_by_at_most(plan.cycle, days: 30)

  // A move isn't a reset, and changes nothing but the billing day and the cycle's end.
  claim if now < (old plan).cycle.resets_at {
    identical(plan, Plan { ..old plan, cycle: plan.cycle })
      and plan.cycle.number == (old plan).cycle.number
      and cycles.unmoved_end(plan.cycle) == cycles.unmoved_end((old plan).cycle)
      and (billing_day != (old plan).cycle.billing_day or plan.cycle == (old plan).cycle)
  }

  // A reset that's due comes first, and by the old day. Or a move could put it off, or follow it
  // with another tomorrow.
  claim if now >= (old plan).cycle.resets_at and (old plan).cycle.next(now) returns next {
    plan.cycle.number == next.number and cycles.unmoved_end(plan.cycle) == next.resets_at
  }

  plan.reset_if_due(now)
  plan.cycle.move_day(billing_day, allow_long_cycle, now)
}

fn reset_and_rearrange(edit plan: Plan, now: Moment, change: pure fn(edit Plan) fails error.Error) {
  claim if succeeds { keeps_rules(old plan, plan, now) }
  claim if succeeds { keeps_cycle(old plan, plan, now) }

  // Only this adds quotas. Usage and top-ups still add up, so long as a new one's id is fresh.
  claim every kept: List<Event> {
    if succeeds and totals.adds_up(old plan, kept) and totals.has_fresh_ids(old plan, plan, kept) {
      totals.adds_up(plan, kept)
    }
  }

  claim every made: List<TopUp> {
    if succeeds
        and totals.top_ups_add_up(old plan, made)
        and totals.has_no_old_top_ups(old plan, plan, made) {
      totals.top_ups_add_up(plan, made)
    }
  }

  plan.reset_if_due(now)
  rearrange(edit plan, change)
}

fn rearrange(edit plan: Plan, change: pure fn(edit Plan) fails error.Error) {
  claim if succeeds and (old plan).is_within_limits() { plan.is_within_limits() }

  // No usage is added, moved or cleared, and a new quota starts with none.
  claim every id: Int {
    if succeeds and plan.quotas.get(id) is some(quota) {
      quota.used_bytes == ((old plan).quotas.get(id)?.used_bytes else 0)
    }
  }

  // Nor is any top-up.
  claim every id: Int {
    if succeeds and plan.quotas.get(id) is some(quota) {
      quota.top_up_bytes == ((old plan).quotas.get(id)?.top_up_bytes else 0)
    }
  }

  claim if succeeds { plan.cycle == (old plan).cycle }

  // The trees stay trees, and what a quota has used never passes to another allowance or member.
  claim if succeeds and shape.is_sound(old plan) { shape.is_sound(plan) }
  claim every id: Int {
    if succeeds and plan.quotas.get(id) is some(quota) and (old plan).quotas.get(id) is some(was) {
      quota.allowance == was.allowance and quota.member_id == was.member_id
    }
  }

  change(edit plan)
}

fn keep_roots(edit plan: Plan, change: pure fn(edit Plan) fails error.Error) {
  claim if succeeds { shape.keeps_roots(old plan, plan) }

  change(edit plan)
}

// ## Locking, loading and saving

fn lock_and_rearrange(
  edit tx: Tx,
  plan_id: Int,
  change: pure fn(edit Plan) fails error.Error,
) -> Plan {
  now = lock_and_get_time(edit tx, plan_id)
  update_plan(edit tx, plan_id, plan => reset_and_rearrange(edit plan, now, change))
}

// The reset job has locked the plan's row before it asks for the group's lock, so every other
// change takes them in that order too, or the two could deadlock.
fn lock_and_get_time(edit tx: Tx, plan_id: Int) -> Moment {
  access.lock_plan(edit tx, plan_id)
  database.now(edit tx)
}

// The plan is locked already. `change` has to begin with any reset that's due.
fn update_plan(edit tx: Tx, plan_id: Int, change: pure fn(edit Plan) fails error.Error) -> Plan {
  (_, saved) = db_group.update_several(
    edit tx,
    unloaded(),
    (plan, groups) => add_plan(edit groups, plan_id, edit plan),
    change,
  )

  saved
}

// `now` is what `lock_and_get_time` returned. A plan may have any number of top-ups, so this loads
// just one.
fn update_with_top_up(
  edit tx: Tx,
  plan_id: Int,
  top_up_id: Int,
  now: Moment,
  change: pure fn(edit PlanWithTopUp) fails error.Error,
) -> PlanWithTopUp {
  (_, saved) = db_group.update_several(
    edit tx,
    PlanWithTopUp { plan: unloaded() },
    (loaded, groups) => {
      add_plan(edit groups, plan_id, edit loaded.plan)
      key = db_group.key(["{plan_id}", "{top_up_id}"])
      groups.add(key, edit loaded.top_up, top_up_tables, _ => true)
    },
    loaded => reset_and_top_up(edit loaded, now, change),
  )

  saved
}

// The plan's own row is required, so loading always replaces this cycle.
fn unloaded() -> Plan { Plan { cycle: cycles.first(1, Moment.epoch()) } }

fn add_plan(edit groups: db_group.Groups, plan_id: Int, edit plan: Plan) {
  groups.add(db_group.key(["{plan_id}"]), edit plan, plan_tables, is_valid)
}

fn plan_tables(edit plan: Plan, edit tables: db_group.Tables) {
  tables.required_row("plan (id)", edit plan.cycle)
  tables.rows("member (plan_id, id)", edit plan.members)
  tables.rows("quota (plan_id, id)", edit plan.quotas)
}

fn event_tables(edit event: Event?, edit tables: db_group.Tables) {
  tables.row("usage_event (id)", edit event)
}

fn top_up_tables(edit top_up: TopUp?, edit tables: db_group.Tables) {
  tables.row("top_up (plan_id, id)", edit top_up)
  tables.lock_by(["plan_id"])
}

fn is_valid(plan: Plan) -> Bool { plan.is_within_limits() and plan.is_well_formed() }
