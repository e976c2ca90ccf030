// Shows what remains at each level of a plan.
import error
import json { Json }
import sql { Row }
import server/db { Tx }
import server/http { MaybeStaff }
import server/verbs { Verbs }
import ./access
import ./cycles { Cycle }
import ./database
import ./tree { Member, Plan, Quota }

pub fn add_routes(edit router: http.Router<Text>) { router.query("GET /plans/:plan", show_plan) }

data PlanView is Json {
  id: Int,
  holder_id: Text,
  billing_day: Int,
  cycle: Int,
  resets_at: Moment,
  members: List<MemberView>,
  quotas: List<QuotaView>,
}

data MemberView is Json { id: Int, name: Text }

// `remaining_bytes` is this level's own headroom. `available_bytes` is the least headroom from here
// up to the root, so for a cap it's the largest charge that would be accepted.
data QuotaView is Json {
  id: Int,
  allowance: Text,
  parent_id: Int?,
  member_id: Int?,
  name: Text,
  limit_bytes: Int,
  next_limit_bytes: Int?,
  top_up_bytes: Int,
  used_bytes: Int,
  remaining_bytes: Int,
  available_bytes: Int,
}

data PlanRow is Row { id: Int, holder_id: Text, current: Cycle }
data MemberRow is Row { id: Int, member: Member }
data QuotaRow is Row { id: Int, quota: Quota }

// Returns a plan's holder, and the plan as it now stands. Fails with 404 if the user can't see it.
pub fn read_plan(user: MaybeStaff<Text>, edit tx: Tx, plan: Int) -> (Text, Plan) {
  found = error.found(tx.find<PlanRow>(access.visible_plans(user), plan))
  members = tx.all<MemberRow>(
    "select * from {access.visible_members(user)} where plan_id = {plan} order by id"
  )
  quotas = tx.all<QuotaRow>(
    "select * from {access.visible_quotas(user)} where plan_id = {plan} order by id"
  )

  var loaded = Plan {
    cycle: found.current,
    members: Map.of(members, row => (row.id, row.member)),
    quotas: Map.of(quotas, row => (row.id, row.quota)),
  }

  loaded.reset_if_due(database.now(edit tx))  // as the next change will, if the job hasn't yet
  (found.holder_id, loaded)
}

fn show_plan(user: MaybeStaff<Text>, edit tx: Tx, plan: Int) -> PlanView {
  (holder_id, loaded) = read_plan(user, edit tx, plan)
  PlanView {
    id: plan,
    holder_id,
    billing_day: loaded.cycle.billing_day,
    cycle: loaded.cycle.number,
    resets_at: loaded.cycle.resets_at,
    members: loaded.members.map((id, member) => MemberView { id, name: member.name }),
    quotas: loaded.quotas.map((id, quota) => view_quota(loaded, id, quota)),
  }
}

fn view_quota(plan: Plan, id: Int, quota: Quota) -> QuotaView {
  claim result.id == id
  claim if plan.available_bytes(id) returns available { result.available_bytes == available }
  claim result.limit_bytes == quota.limit_bytes and result.used_bytes == quota.used_bytes
  claim result.top_up_bytes == quota.top_up_bytes
  claim result.next_limit_bytes == quota.next_limit_bytes
  claim result.used_bytes + result.remaining_bytes == result.limit_bytes + result.top_up_bytes

  QuotaView {
    id,
    allowance: quota.allowance,
    parent_id: quota.parent_id,
    member_id: quota.member_id,
    name: plan.name_of(quota),
    limit_bytes: quota.limit_bytes,
    next_limit_bytes: quota.next_limit_bytes,
    top_up_bytes: quota.top_up_bytes,
    used_bytes: quota.used_bytes,
    remaining_bytes: quota.remaining_bytes(),
    available_bytes: plan.available_bytes(id),
  }
}
