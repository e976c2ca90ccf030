// What it means for a plan's usage to add up. Only claims use this, so `kept` can be all the events
// that the plan has ever had, although the server never loads them.
import ./charging { Event }
import ./tree { Plan }

// Each quota's usage is the sum of this cycle's accepted charges against it. No event is from a
// later cycle, or a reset would bring it in.
pub spec fn adds_up(plan: Plan, kept: [Event]) -> Bool {
  (every event in kept { event.cycle <= plan.cycle.number }) and every id, quota in plan.quotas {
    quota.used_bytes == kept.sum(event => charged_to(event, id, plan.cycle.number))
  }
}

spec fn charged_to(event: Event, id: Int, cycle: Int) -> Int {
  is_charged = event.verdict.outcome is :charged and event.verdict.path.value.has(id)
  if is_charged and event.cycle == cycle { event.usage.bytes } else { 0 }
}

// No event names a quota that has just been added. The database never gives out an id twice.
pub spec fn has_fresh_ids(before: Plan, after: Plan, kept: [Event]) -> Bool {
  every id, _ in after.quotas {
    before.quotas.has(id) or every event in kept { not event.verdict.path.value.has(id) }
  }
}

pub proof fn one_more(before: Plan, after: Plan, kept: [Event], event: Event) {
  require adds_up(before, kept), event.cycle == after.cycle.number
  require charging.is_applied(event.verdict, event.usage.bytes, before, after)
  claim adds_up(after, kept + [event])
}
