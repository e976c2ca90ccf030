// Who is calling, and which rows they may reach.
import error
import json { Json }
import sql
import server/api_keys_sql
import server/auth
import server/db { Tx }
import server/http { MaybeStaff, SignedIn, Staff }
import server/members_sql
import server/owned
import server/row
import server/tables
import server/verbs
import ./database
import ./top_up_rules
import ./tree { Allowance, Place }

// ## Callers

// In order of rank, since the library knows a role by its number. Each may do what those before it
// may. A handler that takes an `http.Staff` is open to support and above.
pub type Role = holder | support | operator | admin
pub Role is Json

// The holder of the plan in the path. Anyone else gets 404, even staff.
pub check Holder { pub readonly plan_id: Int }

data InPlan { plan: Int }

pub Holder is verbs.Caller<Text> {
  checks = ["holder"]
  fn admit(take by: SignedIn<Text>, given: InPlan, edit tx: Tx) -> Holder {
    own = Plans.readable(by.owner())
    Holder { plan_id: error.found(tx.one<Int>("select id from {own} where id = {given.plan}")) }
  }
}

pub check Operator { pub readonly staff: Staff<Text> }

pub Operator is verbs.Caller<Text> {
  checks = ["operator"]
  role = Int(Role.operator)
  fn admit(take by: Staff<Text>, _given: (), edit _tx: verbs.NoDatabase) -> Operator {
    Operator { staff: by }
  }
}

// A quota, as named by someone who may set its limit. It may not exist. Only the two methods below
// make one, so a holder's is never a root.
pub type Target { pub readonly plan_id: Int, pub readonly place: Place }

pub fn Holder.quota(self, id: Int) -> Target {
  claim result.plan_id == @plan_id and result.place == :below_root(id)

  Target { plan_id: @plan_id, place: :below_root(id) }
}

pub fn Operator.allowance(self, plan_id: Int, allowance: Allowance) -> Target {
  Target { plan_id, place: :allowance(allowance) }
}

pub check Admin { pub readonly staff: Staff<Text> }

pub Admin is verbs.Caller<Text> {
  checks = ["admin"]
  role = Int(Role.admin)
  fn admit(take by: Staff<Text>, _given: (), edit _tx: verbs.NoDatabase) -> Admin {
    Admin { staff: by }
  }
}

// A network meter. Revoking its key waits for the transaction that admitted it.
pub check Meter { pub readonly id: Int }

pub fn admit_meter(edit tx: Tx, caller: SignedIn<Text>) -> Meter {
  Meter {
    id: api_keys_sql.lock_device(edit tx, caller).to_int() else panic("only meters have keys"),
  }
}

// Meters' keys and people's sessions are both bearer tokens. Most requests are from meters.
pub fn sign_in(request: http.SignInRequest) -> auth.SignIn<Text> {
  by_key = api_keys_sql.by_api_key(request.bearer(), members_sql.account_of)
  if by_key is :unknown { members_sql.identify_caller(request, database.accounts) } else { by_key }
}

// ## Plans

pub type Plans {}

Plans is tables.OfMember {
  name = "plan"
  member_column = "holder_id"
}

pub type Members {}

Members is tables.OfParent {
  Parent = Plans
  name = "member"
  parent_column = "plan_id"
}

type RemovedMembers {}

RemovedMembers is tables.OfParent {
  Parent = Plans
  name = "removed_member"
  parent_column = "plan_id"
}

pub type Quotas {}

Quotas is tables.OfParent {
  Parent = Plans
  name = "quota"
  parent_column = "plan_id"
}

pub type Events {}

Events is tables.OfParent {
  Parent = Plans
  name = "usage_event"
  parent_column = "plan_id"
  outlives = ["member_id"]
}

pub type TopUps {}

TopUps is tables.OfParent {
  Parent = Plans
  name = "top_up"
  parent_column = "plan_id"
  outlives = ["quota_id"]
}

// Staff see every plan, and a holder only their own.
pub fn visible_plans(user: MaybeStaff<Text>) -> sql.Rows<Plans> {
  if user.staff is some(staff) { return Plans.whole().for_staff(staff).read_only() }
  Plans.readable(user.caller.owner())
}

pub fn visible_members(user: MaybeStaff<Text>) -> sql.Rows<Members> {
  if user.staff is some(staff) {
    return Members.whole(Plans.whole()).for_staff(staff).read_only()
  }

  Members.under(Plans.as_parents(user.caller.owner())).readable()
}

pub fn visible_quotas(user: MaybeStaff<Text>) -> sql.Rows<Quotas> {
  if user.staff is some(staff) {
    return Quotas.whole(Plans.whole()).for_staff(staff).read_only()
  }

  Quotas.under(Plans.as_parents(user.caller.owner())).readable()
}

pub fn visible_top_ups(user: MaybeStaff<Text>) -> sql.Rows<TopUps> {
  if user.staff is some(staff) {
    return TopUps.whole(Plans.whole()).for_staff(staff).read_only()
  }

  TopUps.under(Plans.as_parents(user.caller.owner())).readable()
}

pub fn plans_for(operator: Operator) -> sql.Writable<Plans, sql.Everyone> {
  Plans.whole().for_staff(operator.staff)
}

pub fn plans_for_job() -> owned.Whole<Plans, auth.MemberMarker> { Plans.whole() }

data RowId is sql.Row { id: Int }

// Waits for the plan's row, and holds it until the transaction ends. Fails with 404 if there's
// none.
pub fn lock_plan(edit tx: Tx, id: Int) {
  _ = error.found(tx.find_for_update<RowId>(Plans.whole().shared(), id))
}

// Fails with 404 if there's no such plan.
pub fn events_of_plan(edit tx: Tx, staff: Staff<Text>, plan_id: Int) -> sql.Rows<Events> {
  _ = error.found(tx.find<RowId>(Plans.whole().for_staff(staff), plan_id))
  Events.whole(Plans.whole()).for_staff(staff).read_only().where("plan_id = {plan_id}")
}

// Returns whether any plan has this allowance. If so, one of them keeps it until the transaction
// ends. That lock doesn't hold up a charge.
pub fn hold_if_sold(edit tx: Tx, operator: Operator, allowance: Str) -> Bool {
  quotas = Quotas.whole(Plans.whole()).for_staff(operator.staff)
  root = tx.one<Int>("""
    select id from {quotas} where parent_id is null and allowance = {allowance}
    limit 1 for key share
    """)
  root is not none
}

data OnPlan is sql.Row { plan_id: Int }

// Returns the plan that already has this event id, or else the one that the member is or was on.
// It's one statement, so it finds the plan even while the member is being removed.
pub fn plan_for_event(edit tx: Tx, _: Meter, event_id: Str, member_id: Int) -> Int? {
  events: sql.Rows<OnPlan> = Events.whole(Plans.whole()).any_owner_read<OnPlan>("id = {event_id}")
  members: sql.Rows<OnPlan> =
    Members.whole(Plans.whole()).any_owner_read<OnPlan>("id = {member_id}")
  removed: sql.Rows<OnPlan> =
    RemovedMembers.whole(Plans.whole()).any_owner_read<OnPlan>("id = {member_id}")
  row.required(tx.one<Int?>("""
    select coalesce(
      (select plan_id from {events}), (select plan_id from {members}), (select plan_id from {removed}))
    """))
}

// Returns the id of the plan's top-up that has this reference, among those of the target's maker.
pub fn top_up_with(edit tx: Tx, target: Target, reference: Str) -> Int? {
  maker = top_up_rules.maker_at(target.place)
  found: sql.Rows<RowId> = TopUps.whole(Plans.whole()).any_owner_read<RowId>(
    "plan_id = {target.plan_id} and maker = {maker} and reference = {reference}"
  )
  tx.one<Int>("select id from {found}")
}

// ## Filters

pub type Filters {}
Filters is tables.Shared { name = "usage_filter" }

pub fn all_filters() -> sql.Rows<Filters> { Filters.rows().read_only() }
pub fn filters_for(_: Operator) -> sql.Writable<Filters, sql.Everyone> { Filters.rows() }

// Waits for any other transaction that has called this, and holds up the next until this one ends.
// It's a lock of its own, since filters come and go, and an event that reads them mustn't wait.
pub fn lock_filters(edit tx: Tx, _: Operator) {
  tx.execute("select pg_advisory_xact_lock(hashtextextended(current_schema() || '.filters', 0))")
}

// ## Meters

pub type Meters {}
Meters is tables.Shared { name = "meter" }

pub fn visible_meters(_: Staff<Text>) -> sql.Rows<Meters> { Meters.rows().read_only() }
pub fn meters_for(_: Operator) -> sql.Writable<Meters, sql.Everyone> { Meters.rows() }
