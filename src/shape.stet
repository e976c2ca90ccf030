// What it means for a plan's quotas to be trees. Only claims use this.
import ./tree { Allowance, Plan, Quota }

// A plan is sold with no quotas, so it starts out sound, and src/store.stet proves that it stays
// so. Each allowance then has one tree, in which a member has at most one cap.
pub spec fn is_sound(plan: Plan) -> Bool {
  (every _, quota in plan.quotas { is_in_place(plan, quota) })
    and has_no_twins(plan.quotas)
    and has_no_circle(plan.quotas)
}

// A quota is a named pool or the cap of one of the plan's members. It's inside a pool of its own
// allowance, unless it's a root.
pub spec fn is_in_place(plan: Plan, quota: Quota) -> Bool {
  is_pool_or_cap = match quota.member_id {
    some(member_id) => plan.members.has(member_id) and quota.parent_id is not none
    none => quota.name is not none
  }

  parent_id = quota.parent_id else return is_pool_or_cap
  is_pool_or_cap
    and plan.quotas.get(parent_id) is some(pool)
    and pool.member_id is none
    and pool.allowance == quota.allowance
}

pub spec fn has_place_for(plan: Plan, new: Quota) -> Bool {
  is_in_place(plan, new) and every _, quota in plan.quotas { not are_twins(quota, new) }
}

// Two roots of one allowance, or two caps that a member has in it.
pub spec fn are_twins(a: Quota, b: Quota) -> Bool {
  a.allowance == b.allowance
    and ((a.parent_id is none and b.parent_id is none)
      or (a.member_id is not none and a.member_id == b.member_id))
}

pub spec fn has_no_twins(quotas: Map<Int, Quota>) -> Bool {
  every id, quota in quotas {
    every other_id, other in quotas { id == other_id or not are_twins(quota, other) }
  }
}

// Going up from any of these quotas only ever reaches another of them.
pub spec fn is_circle(quotas: Map<Int, Quota>, ids: [Int]) -> Bool {
  ids.size > 0 and every id in ids {
    quotas.get(id) is some(quota) and quota.parent_id is some(parent_id) and ids.has(parent_id)
  }
}

pub spec fn has_no_circle(quotas: Map<Int, Quota>) -> Bool {
  every ids: List<Int> { not is_circle(quotas, ids) }
}

// No allowance is added, changed or removed, and no quota is taken out from under one. This is
// claimed of each change that a holder can make to a plan's quotas.
pub spec fn keeps_roots(before: Plan, after: Plan) -> Bool {
  every id: Int {
    if is_root(before, id) or is_root(after, id) { after.quotas.get(id) == before.quotas.get(id) }
  }
}

spec fn is_root(plan: Plan, id: Int) -> Bool {
  plan.quotas.get(id) is some(quota) and quota.parent_id is none
}

// The path has the allowance's root, and no quota of another allowance.
pub spec fn is_in_tree_of(plan: Plan, path: [Int], allowance: Allowance) -> Bool {
  every id, quota in plan.quotas {
    if quota.allowance != allowance {
      not path.has(id)
    } else {
      quota.parent_id is not none or path.has(id)
    }
  }
}

// Each quota in `walked` is followed by its parent, and the last one's is `next`.
pub spec fn is_walk(quotas: Map<Int, Quota>, walked: [Int], next: Int) -> Bool {
  every at, id in walked {
    quotas.get(id) is some(quota) and quota.parent_id == some(walked.get(at + 1) else next)
  }
}

// ## Lemmas

// A circle that has the start of a path would have its root too.
pub proof fn path_is_outside_circle(quotas: Map<Int, Quota>, path: [Int], ids: [Int]) {
  require tree.leads_to_root(quotas, path), is_circle(quotas, ids)
  claim not ids.has(path[0])

  if path.size > 1 { path_is_outside_circle(quotas, path[1..], ids) }
}

// Whether two plans have the same members and trees, whatever their limits and usage.
pub spec fn differ_only_in_bytes(before: Plan, after: Plan) -> Bool {
  identical(after.members, before.members)
    and (every id, _ in after.quotas { before.quotas.has(id) })
    and every id, was in before.quotas {
      after.quotas.get(id) is some(quota)
        and quota.allowance == was.allowance
        and quota.parent_id == was.parent_id
        and quota.name == was.name
        and quota.member_id == was.member_id
    }
}

pub proof fn bytes_are_ignored(before: Plan, after: Plan) {
  require differ_only_in_bytes(before, after)
  claim if is_sound(before) { is_sound(after) }
}

// If going up from parent to parent takes as many steps as there are quotas, it has gone round.
pub proof fn long_walk_is_circle(quotas: Map<Int, Quota>, walked: [Int], next: Int) {
  require is_walk(quotas, walked, next), walked.size >= quotas.size
  claim if quotas.has(next) { not has_no_circle(quotas) }

  if quotas.has(next) and has_no_circle(quotas) {
    all = walked + [next]

    // The quotas between two visits to the same one would be a circle.
    prove every last in 0..all.size {
      every first in 0..last { all[first] != all[last] }
    }

    pigeonhole(all, id => id, quotas.keys())
  }
}

pub proof fn path_is_in_one_tree(plan: Plan, path: [Int]) {
  require is_sound(plan), tree.leads_to_root(plan.quotas, path)
  claim is_in_tree_of(plan, path, plan.quotas[path[0]].allowance)

  if path.size > 1 { path_is_in_one_tree(plan, path[1..]) }
}

pub proof fn path_is_unique(quotas: Map<Int, Quota>, a: [Int], b: [Int]) {
  require tree.leads_to_root(quotas, a), tree.leads_to_root(quotas, b), a[0] == b[0]
  claim a == b

  if a.size > 1 and b.size > 1 { path_is_unique(quotas, a[1..], b[1..]) }
}
