// What it means for a plan's usage and top-ups to add up. Only claims use this, so `kept` and
// `made` can be all the events and top-ups that the plan has ever had, although the server never
// loads them.
import ./charging { Event }
import ./top_up_rules { PlanWithTopUp, TopUp }
import ./tree { Plan }

// Each quota's usage is the sum of this cycle's accepted charges against it. No event is from a
// later cycle, or a reset would bring it in.
pub spec fn adds_up(plan: Plan, kept: [Event]) -> Bool {
  (every event in kept { event.cycle <= plan.cycle.number }) and every id, quota in plan.quotas {
    quota.used_bytes == kept.sum(event => charged_to(event, id, plan.cycle.number))
  }
}

// If usage added up before a change, it still does, with the same events.
pub spec fn keeps_usage(before: Plan, after: Plan) -> Bool {
  every kept: List<Event> {
    if adds_up(before, kept) { adds_up(after, kept) }
  }
}

spec fn charged_to(event: Event, id: Int, cycle: Int) -> Int {
  is_charged = event.verdict.outcome is :charged and event.verdict.path.value.has(id)
  if is_charged and event.cycle == cycle { event.usage.bytes } else { 0 }
}

// No event names a quota that has just been added. The database never gives out an id twice.
pub spec fn has_fresh_ids(before: Plan, after: Plan, kept: [Event]) -> Bool {
  every id, _ in after.quotas {
    before.quotas.has(id) or every event in kept { not event.verdict.path.value.has(id) }
  }
}

pub proof fn one_more(before: Plan, after: Plan, kept: [Event], event: Event) {
  require adds_up(before, kept), event.cycle == after.cycle.number
  require charging.is_applied(event.verdict, event.usage.bytes, before, after)
  claim adds_up(after, kept + [event])
}

// ## Top-ups

// Each quota's `top_up_bytes` is the sum of its live top-ups. None is from a later cycle, or a
// reset would bring it in.
pub spec fn top_ups_add_up(plan: Plan, made: [TopUp]) -> Bool {
  (every top_up in made { top_up.cycle <= plan.cycle.number }) and every id, quota in plan.quotas {
    quota.top_up_bytes == made.sum(top_up => given_to(top_up, id, plan.cycle.number))
  }
}

// If the top-ups added up before a change, the same ones still do.
pub spec fn keeps_top_ups(before: Plan, after: Plan) -> Bool {
  every made: List<TopUp> {
    if top_ups_add_up(before, made) { top_ups_add_up(after, made) }
  }
}

pub spec fn given_to(top_up: TopUp, id: Int, cycle: Int) -> Int {
  if top_up.quota_id == id and top_up.cycle == cycle and not top_up.is_withdrawn {
    top_up.bytes
  } else {
    0
  }
}

// The same, where `others` are all the top-ups but the one that's loaded.
pub spec fn top_ups_add_up_with(loaded: PlanWithTopUp, others: [TopUp]) -> Bool {
  match loaded.top_up {
    some(top_up) => top_ups_add_up(loaded.plan, others + [top_up])
    none => top_ups_add_up(loaded.plan, others)
  }
}

// No top-up names a quota that has just been added.
pub spec fn has_no_old_top_ups(before: Plan, after: Plan, made: [TopUp]) -> Bool {
  every id, _ in after.quotas {
    before.quotas.has(id) or every top_up in made { top_up.quota_id != id }
  }
}
