// The routes for top-ups. Operator staff top up the roots, and the holder all the rest.
import json { Json }
import sql { Row }
import server/db { Page, Tx }
import server/http { MaybeStaff, Response }
import server/owned
import server/verbs { Verbs }
import ./access { Holder, Operator, Target }
import ./balances
import ./store
import ./top_up_rules { Status, TopUp, TopUpBytes }
import ./tree { Allowance, Plan }

pub fn add_routes(edit router: http.Router<Text>) {
  // A top-up's reference is what makes a retry safe, and it never expires.
  router.change("POST /plans/:plan/allowances/:allowance/top-ups", top_up_allowance, key: :ignored)
  router.change("POST /plans/:plan/quotas/:id/top-ups", top_up_quota, key: :ignored)

  router.change(
    "DELETE /plans/:plan/allowances/:allowance/top-ups/:top_up",
    withdraw_from_allowance,
  )
  router.change("DELETE /plans/:plan/quotas/:id/top-ups/:top_up", withdraw_from_quota)
  router.query("GET /plans/:plan/top-ups", list_top_ups)
}

data TopUpView is Json {
  id: Int,
  reference: Text,
  quota_id: Int,
  allowance: Text,
  name: Text,
  bytes: Int,
  cycle: Int,
  created_at: Moment,
  status: Status,
}

fn view(id: Int, top_up: TopUp, plan: Plan) -> TopUpView {
  TopUpView {
    id,
    reference: top_up.reference,
    quota_id: top_up.quota_id,
    allowance: top_up.allowance,
    name: top_up.name,
    bytes: top_up.bytes,
    cycle: top_up.cycle,
    created_at: top_up.created_at,
    status: top_up.status(plan),
  }
}

type Reference = Text
  where 1 <= it.size <= 128 and it.bytes.all(b => b is '!'..='~'),
    "must be 1 to 128 visible ASCII characters"

data NewTopUp is Json { reference: Reference, bytes: TopUpBytes }

fn top_up_allowance(
  operator: Operator,
  edit tx: Tx,
  plan: Int,
  allowance: Allowance,
  new: NewTopUp,
) -> Response {
  add(edit tx, operator.allowance(plan, allowance), new)
}

fn top_up_quota(holder: Holder, edit tx: Tx, id: Int, new: NewTopUp) -> Response {
  add(edit tx, holder.quota(id), new)
}

fn add(edit tx: Tx, target: Target, new: NewTopUp) -> Response {
  (id, saved, is_repeat) = store.add_top_up(edit tx, target, new.reference, new.bytes)
  top_up = saved.top_up else panic("the top-up was just kept")
  http.json(if is_repeat { 200 } else { 201 }, json.encode(view(id, top_up, saved.plan)))
}

fn withdraw_from_allowance(
  operator: Operator,
  edit tx: Tx,
  plan: Int,
  allowance: Allowance,
  top_up: Int,
) {
  store.withdraw_top_up(edit tx, operator.allowance(plan, allowance), top_up)
}

fn withdraw_from_quota(holder: Holder, edit tx: Tx, id: Int, top_up: Int) {
  store.withdraw_top_up(edit tx, holder.quota(id), top_up)
}

data Wanted is http.Query { cycle: Int? = none }
data TopUpRow is Row { id: Int, top_up: TopUp }

// Newest first.
fn list_top_ups(
  user: MaybeStaff<Text>,
  edit tx: Tx,
  plan: Int,
  wanted: Wanted,
  paging: owned.Wanted<100>,
) -> Page<TopUpView> {
  (_, current) = balances.read_plan(user, edit tx, plan)
  var top_ups = access.visible_top_ups(user).where("plan_id = {plan}")
  if wanted.cycle is some(cycle) { top_ups = top_ups.where("cycle = {cycle}") }
  page = tx.page<TopUpRow>(top_ups, "id desc", paging.page())
  Page { items: page.items.map(row => view(row.id, row.top_up, current)), next: page.next }
}
