// What a usage event does to a plan, and what's kept about it.
import error
import filters
import json { Json }
import sql { Row }
import ./counting { Rule, Traits }
import ./shape
import ./tree { Allowance, ByteCount, Name, Plan, Quota }

// What a meter says happened. Sending an event id again is a repeat only if all of this is the
// same.
pub data Usage is Row { member_id: Int, bytes: ByteCount, traits: Traits }

pub type Outcome = charged | not_counted | refused
pub Outcome is Json
pub Outcome is Row

pub type Reason = no_cap | no_headroom | member_removed
pub Reason is Json
pub Reason is Row

// A level that lacked headroom, as it was then. It may since have been reset, changed or removed.
pub data Shortfall {
  quota_id: Int,
  name: Text,
  limit_bytes: Int,
  top_up_bytes: Int = 0,
  used_bytes: Int,
}

pub type Shortfalls = distinct List<Shortfall>
pub Shortfalls is Json { is_saved = true }

pub data Verdict is Row {
  outcome: Outcome,
  reason: Reason? = none,
  // The member's cap and each pool above it. A charge is recorded against exactly these.
  path: json.AsText<List<Int>> = json.AsText([]),
  shortfalls: json.AsText<Shortfalls> = json.AsText(Shortfalls([])),
}

pub data Arrival is Row { plan_id: Int, meter_id: Int, received_at: Moment }

pub data Event is Row {
  usage: Usage,
  arrival: Arrival,
  cycle: Int,
  filter_id: Int?,
  filter_name: Name?,
  allowance: Allowance?,
  verdict: Verdict,
}

// A plan, and what's stored under one event id. They're saved together or not at all.
pub data PlanWithEvent { plan: Plan, event: Event? = none }

// Returns whether the event is a repeat. A new one's member has to be, or have been, on this plan.
pub fn PlanWithEvent.record(edit self, usage: Usage, rules: [Rule], arrival: Arrival) -> Bool {
  // It fails only if the id was used for something else, so no cut-off goes unrecorded.
  claim fails == ((old self).event is some(first) and first.usage != usage)

  // Whatever the outcome, the event is kept, and a second one under its id changes nothing.
  claim if succeeds { @event is some(kept) and kept.usage == usage }
  claim if fails or (old self).event is not none { identical(self, old self) }
  claim if succeeds { result == ((old self).event is not none) }

  // A new one says how it was judged, and what that did to the plan.
  spec was = (old self).plan
  claim if (old self).event is none and @event is some(kept) {
    kept.arrival == arrival
      and kept.cycle == @plan.cycle.number
      and is_judged_rightly(kept, was, rules)
      and is_applied(kept.verdict, usage.bytes, was, @plan)
      and is_paid_by_its_allowance(kept, was)
      and explains_any_refusal(kept, was)
  }

  // No balance changes for a removed member, or for an event that fails every counting filter.
  claim if not was.members.has(usage.member_id) { identical(@plan, was) }
  claim if fails_every_counting_filter(usage, rules) { identical(@plan, was) }

  claim if was.is_within_limits() { @plan.is_within_limits() }
  claim if shape.is_sound(was) { shape.is_sound(@plan) }

  if @event is some(first) {
    if first.usage != usage {
      fail error.conflict("that id was used for a different event", code: "id_reused")
    }

    return true
  }

  (rule, verdict) = judge(edit @plan, usage, rules)
  proof shape.bytes_are_ignored(was, @plan)

  @event = Event {
    usage,
    arrival,
    cycle: @plan.cycle.number,
    filter_id: rule?.id,
    filter_name: rule?.name,
    allowance: rule?.allowance,
    verdict,
  }

  false
}

// Makes the charge, if there is one. Returns the filter that decided, if any did, and the verdict.
fn judge(edit plan: Plan, usage: Usage, rules: [Rule]) -> (Rule?, Verdict) {
  if not plan.members.has(usage.member_id) {
    return (none, Verdict { outcome: :refused, reason: :member_removed })
  }

  passed = counting.first_passed(rules, counting.fields_of(usage.bytes, usage.traits))
  rule = passed.map(at => rules[at])
  verdict = match rule?.allowance {
    some(allowance) => charge(edit plan, usage, allowance)
    none => Verdict { outcome: :not_counted }
  }

  (rule, verdict)
}

fn charge(edit plan: Plan, usage: Usage, allowance: Allowance) -> Verdict {
  claim is_fair(result, old plan, usage, allowance)
  claim is_applied(result, usage.bytes, old plan, plan)
  claim if (old plan).is_within_limits() { plan.is_within_limits() }
  claim if shape.is_sound(old plan) and result.outcome is :charged {
    shape.is_in_tree_of(old plan, result.path.value, allowance)
  }

  cap = plan.cap_of(usage.member_id, allowance)
    else return Verdict { outcome: :refused, reason: :no_cap }
  path = plan.path_from(cap) else panic("a saved plan is well formed")
  short = path.filter(id => plan.quotas[id].remaining_bytes() < usage.bytes)
  if not short.is_empty() {
    shortfalls = json.AsText(Shortfalls(short.map(id => shortfall(plan, id))))
    return Verdict { outcome: :refused, reason: :no_headroom, path: json.AsText(path), shortfalls }
  }

  prove if shape.is_sound(plan) { shape.is_in_tree_of(plan, path, allowance) } by {
    shape.path_is_in_one_tree(plan, path)
  }

  for id, edit quota in plan.quotas {
    if path.has(id) { quota.used_bytes += usage.bytes }
  }

  Verdict { outcome: :charged, path: json.AsText(path) }
}

fn shortfall(plan: Plan, id: Int) -> Shortfall {
  quota = plan.quotas[id]
  Shortfall {
    quota_id: id,
    name: plan.name_of(quota),
    limit_bytes: quota.limit_bytes,
    top_up_bytes: quota.top_up_bytes,
    used_bytes: quota.used_bytes,
  }
}

// ## The rules, for the claims

// A member who's no longer on the plan is refused, whatever the filters say. A current member's
// event is judged by the allowance of its filter, and isn't counted if there's none.
spec fn is_judged_rightly(event: Event, plan: Plan, rules: [Rule]) -> Bool {
  if not plan.members.has(event.usage.member_id) {
    return names_no_filter(event)
      and event.verdict == Verdict { outcome: :refused, reason: :member_removed }
  }

  names_deciding_filter(event, rules) and match event.allowance {
    some(allowance) => is_fair(event.verdict, plan, event.usage, allowance)
    none => event.verdict == Verdict { outcome: :not_counted }
  }
}

// It names the first filter that it passes and that filter's allowance, or none if it passes none.
spec fn names_deciding_filter(event: Event, rules: [Rule]) -> Bool {
  fields = counting.fields_of(event.usage.bytes, event.usage.traits)
  if every rule in rules { rule.condition.matches(fields) == false } {
    return names_no_filter(event)
  }

  every at, rule in rules {
    if is_first_passed(rules, at, fields) {
      event.filter_id == rule.id
        and event.filter_name == rule.name
        and event.allowance == rule.allowance
    }
  }
}

spec fn is_first_passed(rules: [Rule], at: Int, fields: filters.Record) -> Bool {
  rules.get(at) is some(rule)
    and rule.condition.matches(fields) == true
    and every earlier in 0..at { rules[earlier].condition.matches(fields) == false }
}

spec fn names_no_filter(event: Event) -> Bool {
  event.filter_id is none and event.filter_name is none and event.allowance is none
}

// It may still pass a filter that excludes.
spec fn fails_every_counting_filter(usage: Usage, rules: [Rule]) -> Bool {
  fields = counting.fields_of(usage.bytes, usage.traits)
  every rule in rules {
    rule.allowance is none or rule.condition.matches(fields) == false
  }
}

// However the holder has arranged things, a charge comes out of the allowance that they bought for
// it, and leaves the others alone.
spec fn is_paid_by_its_allowance(event: Event, plan: Plan) -> Bool {
  if not shape.is_sound(plan) or event.verdict.outcome is not :charged { return true }
  event.allowance is some(allowance)
    and shape.is_in_tree_of(plan, event.verdict.path.value, allowance)
}

// Support staff never find a cut-off that they can't explain.
spec fn explains_any_refusal(event: Event, plan: Plan) -> Bool {
  verdict = event.verdict
  if verdict.outcome is not :refused { return true }
  if verdict.reason is some(:member_removed) { return not plan.members.has(event.usage.member_id) }
  event.filter_name is not none
    and (verdict.reason is some(:no_cap) or verdict.shortfalls.value.value.size > 0)
}

// The path goes from the member's cap to the root, and the charge is accepted just when every level
// of it has headroom. A refusal says what stopped it.
spec fn is_fair(verdict: Verdict, plan: Plan, usage: Usage, allowance: Allowance) -> Bool {
  if verdict.reason is some(:no_cap) {
    return verdict == Verdict { outcome: :refused, reason: :no_cap }
      and every id, _ in plan.quotas { not is_cap(plan, id, usage.member_id, allowance) }
  }

  path = verdict.path.value
  tree.leads_to_root(plan.quotas, path)
    and is_cap(plan, path[0], usage.member_id, allowance)
    and lists_shortfalls(verdict, plan, usage.bytes)
    and if every id in path { has_headroom(plan, id, usage.bytes) } {
      verdict.outcome is :charged and verdict.reason is none
    } else {
      verdict.outcome is :refused and verdict.reason is some(:no_headroom)
    }
}

spec fn has_headroom(plan: Plan, id: Int, bytes: Int) -> Bool {
  plan.quotas.get(id) is some(quota)
    and quota.used_bytes + bytes <= quota.limit_bytes + quota.top_up_bytes
}

// The shortfalls are just the levels of the path that lack headroom, from the cap outwards.
spec fn lists_shortfalls(verdict: Verdict, plan: Plan, bytes: Int) -> Bool {
  listed = verdict.shortfalls.value.value
  short = verdict.path.value.filter(id => not has_headroom(plan, id, bytes))
  listed.size == short.size and every at, id in short { describes(listed[at], plan, id) }
}

// A cap goes by its member's name.
spec fn describes(listed: Shortfall, plan: Plan, id: Int) -> Bool {
  plan.quotas.get(id) is some(quota)
    and listed.quota_id == id
    and listed.limit_bytes == quota.limit_bytes
    and listed.top_up_bytes == quota.top_up_bytes
    and listed.used_bytes == quota.used_bytes
    and match quota.member_id {
      some(member_id) => plan.members.get(member_id) is some(member) and listed.name == member.name
      none => quota.name is some(name) and listed.name == name
    }
}

spec fn is_cap(plan: Plan, id: Int, member_id: Int, allowance: Allowance) -> Bool {
  plan.quotas.get(id) is some(quota)
    and quota.member_id == member_id
    and quota.allowance == allowance
}

// An accepted charge adds its bytes, once, to each level of its path. Nothing else changes.
pub spec fn is_applied(verdict: Verdict, bytes: Int, before: Plan, after: Plan) -> Bool {
  if verdict.outcome is not :charged { return identical(after, before) }
  identical(after, Plan { ..before, quotas: after.quotas })
    and (every id, _ in after.quotas { before.quotas.has(id) })
    and every id, was in before.quotas {
      after.quotas.get(id) is some(quota)
        and quota.used_bytes
          == was.used_bytes + (if verdict.path.value.has(id) { bytes } else { 0 })
        and Quota { ..quota, used_bytes: was.used_bytes } == was
    }
}

// ## What follows from them

// A holder is only ever shown the plan, and all that an event's traits decide about that is which
// allowance pays. So it doesn't give away which app a member used, or where. Nothing calls this.
pub fn hides_traits(
  plan: Plan,
  usage: Usage,
  other: Traits,
  rules: [Rule],
  arrival: Arrival,
) -> ProofOnly<Bool> fails nothing {
  claim result

  var first = PlanWithEvent { plan }, second = PlanWithEvent { plan }
  _ = first.record(usage, rules, arrival) catch _ { false }
  _ = second.record(Usage { ..usage, traits: other }, rules, arrival) catch _ { false }
  if first.event is some(a) and second.event is some(b) and a.allowance is some(allowance) {
    prove if shape.is_sound(plan) and b.allowance == allowance {
      is_same_charge(a.verdict, b.verdict)
    } by {
      fair_verdicts_agree(
        plan,
        usage,
        Usage { ..usage, traits: other },
        allowance,
        a.verdict,
        b.verdict,
      )
    }
  }

  is_same_allowance = first.event?.allowance == second.event?.allowance
  proof_only(if shape.is_sound(plan) and is_same_allowance { first.plan == second.plan })
}

spec fn is_same_charge(a: Verdict, b: Verdict) -> Bool {
  a.outcome == b.outcome and a.path.value == b.path.value
}

proof fn fair_verdicts_agree(
  plan: Plan,
  usage: Usage,
  other: Usage,
  allowance: Allowance,
  a: Verdict,
  b: Verdict,
) {
  require shape.is_sound(plan), usage.member_id == other.member_id, usage.bytes == other.bytes
  require is_fair(a, plan, usage, allowance), is_fair(b, plan, other, allowance)
  claim is_same_charge(a, b)

  if a.reason is not some(:no_cap) and b.reason is not some(:no_cap) {
    shape.path_is_unique(plan.quotas, a.path.value, b.path.value)
  }
}

// What a holder is shown of a cap is the largest charge that `PlanWithEvent.record` would accept.
pub proof fn available_is_largest_charge(
  plan: Plan,
  cap: Int,
  usage: Usage,
  allowance: Allowance,
  verdict: Verdict,
) {
  require shape.is_sound(plan), is_cap(plan, cap, usage.member_id, allowance)
  require is_fair(verdict, plan, usage, allowance)
  claim if plan.available_bytes(cap) returns available {
    (verdict.outcome is :charged) == (usage.bytes <= available)
  }

  prove tree.leads_to_root(plan.quotas, verdict.path.value) and verdict.path.value[0] == cap
}
