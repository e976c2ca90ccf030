// The routes that change a plan's trees. Operator staff set the roots, and the holder all the rest.
import json { Json }
import maps
import server/db { Tx }
import server/http { Created }
import server/verbs { Verbs }
import ./access { Holder, Operator }
import ./added { Added }
import ./store
import ./tree { Allowance, ByteCount, Name }

pub fn add_routes(edit router: http.Router<Text>) {
  router.change("PUT /plans/:plan/allowances/:allowance", set_allowance)
  router.change("DELETE /plans/:plan/allowances/:allowance", remove_allowance)
  router.change("POST /plans/:plan/members", add_member)
  router.change("PATCH /plans/:plan/members/:id", rename_member)
  router.change("DELETE /plans/:plan/members/:id", remove_member)
  router.change("POST /plans/:plan/pools", add_pool)
  router.change("POST /plans/:plan/caps", add_cap)
  router.change("PATCH /plans/:plan/quotas/:id", change_quota)
  router.change("DELETE /plans/:plan/quotas/:id", remove_quota)
  router.change("PUT /plans/:plan/allowances/:allowance/next-limit", book_for_allowance)
  router.change("DELETE /plans/:plan/allowances/:allowance/next-limit", cancel_for_allowance)
  router.change("PUT /plans/:plan/quotas/:id/next-limit", book_for_quota)
  router.change("DELETE /plans/:plan/quotas/:id/next-limit", cancel_for_quota)
}

data NewLimit is Json { limit_bytes: ByteCount }

fn set_allowance(
  operator: Operator,
  edit tx: Tx,
  plan: Int,
  allowance: Allowance,
  new: NewLimit,
) -> Added {
  saved = store.edit_as_operator(edit tx, operator, plan, loaded => {
    loaded.set_allowance(allowance, new.limit_bytes)
  })

  Added { id: saved.root_of(allowance) else panic("the allowance was just set") }
}

fn remove_allowance(operator: Operator, edit tx: Tx, plan: Int, allowance: Allowance) {
  _ = store.edit_as_operator(edit tx, operator, plan, loaded => loaded.remove_allowance(allowance))
}

data Named is Json { name: Name }

fn add_member(holder: Holder, edit tx: Tx, new: Named) -> Created<Added> {
  saved = store.edit_as_holder(edit tx, holder, plan => plan.add_member(new.name))
  Created(Added { id: maps.last_key(saved.members) })
}

fn rename_member(holder: Holder, edit tx: Tx, id: Int, new: Named) {
  _ = store.edit_as_holder(edit tx, holder, plan => plan.rename_member(id, new.name))
}

fn remove_member(holder: Holder, edit tx: Tx, id: Int) {
  _ = store.edit_as_holder(edit tx, holder, plan => plan.remove_member(id))
}

data NewPool is Json { parent_id: Int, name: Name, limit_bytes: ByteCount }

fn add_pool(holder: Holder, edit tx: Tx, new: NewPool) -> Created<Added> {
  saved = store.edit_as_holder(edit tx, holder, plan => {
    plan.add_pool(new.parent_id, new.name, new.limit_bytes)
  })

  Created(Added { id: maps.last_key(saved.quotas) })
}

data NewCap is Json { parent_id: Int, member_id: Int, limit_bytes: ByteCount }

fn add_cap(holder: Holder, edit tx: Tx, new: NewCap) -> Created<Added> {
  saved = store.edit_as_holder(edit tx, holder, plan => {
    plan.add_cap(new.parent_id, new.member_id, new.limit_bytes)
  })

  Created(Added { id: maps.last_key(saved.quotas) })
}

// A null is refused, since it could be meant as "no parent" or "no limit".
data QuotaChanges { parent_id: Int?, name: Name?, limit_bytes: ByteCount? }
QuotaChanges is Json { null_is_none = false }

fn change_quota(holder: Holder, edit tx: Tx, id: Int, changes: QuotaChanges) {
  _ = store.edit_as_holder(edit tx, holder, plan => {
    plan.check_below_root(id)
    if changes.parent_id is some(parent_id) { plan.move_quota(id, parent_id) }
    if changes.name is some(name) { plan.rename_pool(id, name) }
    if changes.limit_bytes is some(limit_bytes) { plan.set_limit(id, limit_bytes) }
  })
}

fn remove_quota(holder: Holder, edit tx: Tx, id: Int) {
  _ = store.edit_as_holder(edit tx, holder, plan => plan.remove_quota(id))
}

// ## Booking a limit for the next cycle

fn book_for_allowance(
  operator: Operator,
  edit tx: Tx,
  plan: Int,
  allowance: Allowance,
  new: NewLimit,
) {
  store.book_limit(edit tx, operator.allowance(plan, allowance), new.limit_bytes)
}

fn cancel_for_allowance(operator: Operator, edit tx: Tx, plan: Int, allowance: Allowance) {
  store.book_limit(edit tx, operator.allowance(plan, allowance), none)
}

fn book_for_quota(holder: Holder, edit tx: Tx, id: Int, new: NewLimit) {
  store.book_limit(edit tx, holder.quota(id), new.limit_bytes)
}

fn cancel_for_quota(holder: Holder, edit tx: Tx, id: Int) {
  store.book_limit(edit tx, holder.quota(id), none)
}
