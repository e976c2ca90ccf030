// What a top-up does to a plan, and what's kept about it.
import error
import json { Json }
import sql { Row }
import ./shape
import ./totals
import ./tree { Allowance, Place, Plan, Quota, max_bytes }

pub type TopUpBytes = Int where 1 <= it <= max_bytes

// Each has its own set of references in a plan.
pub type Maker = operator | holder
pub Maker is Row

pub fn maker_at(place: Place) -> Maker {
  if place is :allowance(_) { :operator } else { :holder }
}

// `name` is the quota's at the time.
pub data TopUp is Row {
  maker: Maker,
  reference: Text,
  quota_id: Int,
  allowance: Allowance,
  name: Text,
  bytes: TopUpBytes,
  cycle: Int,
  created_at: Moment,
  is_withdrawn: Bool = false,
}

pub type Status = live | withdrawn | ended
pub Status is Json

// That a top-up has ended isn't stored, so a reset or a removal takes no longer for having many.
pub fn TopUp.status(self, plan: Plan) -> Status {
  // It's shown as live just when it gives headroom.
  claim (result is :live)
    == any id, _ in plan.quotas { totals.given_to(self, id, plan.cycle.number) > 0 }
  claim (result is :withdrawn) == @is_withdrawn

  if @is_withdrawn { return :withdrawn }
  if @cycle == plan.cycle.number and plan.quotas.has(@quota_id) { :live } else { :ended }
}

// A plan, and the one top-up that a request names, if it exists. They're saved together or not at
// all.
pub data PlanWithTopUp { plan: Plan, top_up: TopUp? = none }

// If a top-up is loaded already, it's the one that has this reference.
pub fn PlanWithTopUp.add(edit self, place: Place, reference: Str, bytes: TopUpBytes, now: Moment) {
  // A repeat or a refusal adds nothing, and only the same quota and bytes are a repeat.
  claim if fails or (old self).top_up is not none { identical(self, old self) }
  claim if succeeds {
    @top_up is some(kept) and kept.bytes == bytes and is_for(kept, @plan, place)
  }

  // A new one is live, and adds its bytes to that quota alone.
  claim if succeeds and (old self).top_up is none and @top_up is some(kept) {
    kept.reference == reference
      and kept.cycle == @plan.cycle.number
      and not kept.is_withdrawn
      and is_moved_by(bytes, kept.quota_id, (old self).plan, @plan)
  }

  claim if place is :below_root(_) { shape.keeps_roots((old self).plan, @plan) }

  id = @plan.id_at(place)
  if @top_up is some(first) {
    if first.quota_id != id or first.bytes != bytes {
      fail error.conflict(
        "that reference was used for a different top-up",
        code: "reference_reused",
      )
    }

    return
  }

  @plan.quotas[id].add_to_top_ups(bytes)
  quota = @plan.quotas[id]
  @top_up = TopUp {
    maker: maker_at(place),
    reference,
    quota_id: id,
    allowance: quota.allowance,
    name: @plan.name_of(quota),
    bytes,
    cycle: @plan.cycle.number,
    created_at: now,
  }
}

pub fn PlanWithTopUp.withdraw(edit self, place: Place) {
  claim if fails { identical(self, old self) }

  // Only a live one is withdrawn, and it takes all its bytes from its own quota alone.
  claim if succeeds {
    (old self).top_up is some(was)
      and is_for(was, @plan, place)
      and was.cycle == @plan.cycle.number
      and not was.is_withdrawn
      and @top_up == TopUp { ..was, is_withdrawn: true }
      and is_moved_by(-was.bytes, was.quota_id, (old self).plan, @plan)
  }

  claim if place is :below_root(_) { shape.keeps_roots((old self).plan, @plan) }

  id = @plan.id_at(place)
  edit top_up = @top_up else fail error.not_found()
  if top_up.quota_id != id { fail error.not_found() }
  if top_up.status(@plan) is not :live {
    fail error.conflict("that top-up has ended or been withdrawn", code: "not_live")
  }

  @plan.quotas[id].add_to_top_ups(-top_up.bytes)
  top_up.is_withdrawn = true
}

// ## The rules, for the claims

spec fn is_for(top_up: TopUp, plan: Plan, place: Place) -> Bool {
  plan.quotas.get(top_up.quota_id) is some(quota) and tree.is_at(place, top_up.quota_id, quota)
}

// That quota's `top_up_bytes` changes by `bytes`, and nothing else changes.
spec fn is_moved_by(bytes: Int, quota_id: Int, before: Plan, after: Plan) -> Bool {
  identical(after, Plan { ..before, quotas: after.quotas })
    and (every id, _ in after.quotas { before.quotas.has(id) })
    and every id, was in before.quotas {
      after.quotas.get(id) is some(quota)
        and quota.top_up_bytes == was.top_up_bytes + (if id == quota_id { bytes } else { 0 })
        and Quota { ..quota, top_up_bytes: was.top_up_bytes } == was
    }
}
