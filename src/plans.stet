// Operator staff sell plans, holders and staff look at them, and a holder moves the billing day.
import error
import json { Json }
import sql { Row }
import server/db { Page, Tx }
import server/http { Created, MaybeStaff }
import server/owned
import server/row
import server/verbs { Verbs }
import ./access { Holder, Operator }
import ./added { Added }
import ./cycles { BillingDay }
import ./database
import ./store

pub fn add_routes(edit router: http.Router<Text>) {
  router.change("POST /plans", sell_plan)
  router.read("GET /plans", list_plans)
  router.change("PATCH /plans/:plan", move_billing_day)
}

data NewPlan is Json { holder_id: Text, billing_day: BillingDay }

fn sell_plan(operator: Operator, edit tx: Tx, new: NewPlan) -> Created<Added> {
  cycle = cycles.first(new.billing_day, database.now(edit tx))
  added = tx.execute_one<Added>("""
    insert into {access.plans_for(operator)} (holder_id, billing_day, cycle, resets_at)
    values ({new.holder_id}, {cycle.billing_day}, {cycle.number}, {cycle.resets_at}) returning id
    """) catch error.Error { cause: :foreign_key(_), .. } {
    fail error.not_found("there's no such holder")
  }

  Created(row.required(added))
}

data NewDay is Json { billing_day: BillingDay, allow_long_cycle: Bool = false }

fn move_billing_day(holder: Holder, edit tx: Tx, new: NewDay) {
  store.move_billing_day(edit tx, holder, new.billing_day, new.allow_long_cycle)
}

data ListedPlan is Json, Row { id: Int, holder_id: Text, billing_day: BillingDay }
data ByHolder is http.Query { holder_id: Text? = none }

fn list_plans(
  user: MaybeStaff<Text>,
  only: ByHolder,
  paging: owned.Wanted<100>,
) -> Page<ListedPlan> {
  var plans = access.visible_plans(user)
  if only.holder_id is some(holder_id) { plans = plans.where("holder_id = {holder_id}") }
  db.page<ListedPlan>(plans, "id", paging.page())
}
