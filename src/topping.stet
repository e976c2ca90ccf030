// What a top-up does to a plan, and what's kept about it.
import error
import json { Json }
import sql { Row }
import ./tree { Allowance, Place, Plan, max_bytes }

pub type TopUpBytes = Int where 1 <= it <= max_bytes

// Each has its own set of references in a plan.
pub type Maker = operator | holder
pub Maker is Row

pub fn maker_at(place: Place) -> Maker {
  if place is :allowance(_) { :operator } else { :holder }
}

// `name` is the quota's at the time.
pub data TopUp is Row {
  maker: Maker,
  reference: Text,
  quota_id: Int,
  allowance: Allowance,
  name: Text,
  bytes: TopUpBytes,
  cycle: Int,
  created_at: Moment,
  is_withdrawn: Bool = false,
}

pub type Status = live | withdrawn | ended
pub Status is Json

// That a top-up has ended isn't stored, so a reset or a removal takes no longer for having many.
pub fn TopUp.status(self, plan: Plan) -> Status {
  if @is_withdrawn { return :withdrawn }
  if @cycle == plan.cycle.number and plan.quotas.has(@quota_id) { :live } else { :ended }
}

// A plan, and the one top-up that a request names, if it exists. They're saved together or not at
// all.
pub data Ledger { plan: Plan, top_up: TopUp? = none }

// If the ledger has a top-up already, it's the one that has this reference.
pub fn Ledger.add(edit self, place: Place, reference: Str, bytes: TopUpBytes, now: Moment) {
  id = @plan.id_at(place)
  if @top_up is some(first) {
    if first.quota_id != id or first.bytes != bytes {
      fail error.conflict(
        "that reference was used for a different top-up",
        code: "reference_reused",
      )
    }

    return
  }

  @plan.quotas[id].add_to_top_ups(bytes)
  quota = @plan.quotas[id]
  @top_up = TopUp {
    maker: maker_at(place),
    reference,
    quota_id: id,
    allowance: quota.allowance,
    name: @plan.name_of(quota),
    bytes,
    cycle: @plan.cycle.number,
    created_at: now,
  }
}

pub fn Ledger.withdraw(edit self, place: Place) {
  id = @plan.id_at(place)
  edit top_up = @top_up else fail error.not_found()
  if top_up.quota_id != id { fail error.not_found() }
  if top_up.status(@plan) is not :live {
    fail error.conflict("that top-up has ended or been withdrawn", code: "not_live")
  }

  @plan.quotas[id].add_to_top_ups(-top_up.bytes)
  top_up.is_withdrawn = true
}
