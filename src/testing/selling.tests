// Sells a plan, and then arranges it and reads it as its holder does.
import json { Json }
import server/scenarios { Reply, TestClient }
import /src/tree { ByteCount, Name }
import ./people { admin, log_in_as, new_holder, new_staff }

pub fn sell(seller: TestClient, holder_id: Str, billing_day: Int = 15) -> Reply {
  body = json.object().put("holder_id", holder_id).put("billing_day", billing_day).finish()
  seller.post("/plans", body)
}

pub data TestPlan { id: Int, holder_name: Text, holder: TestClient }

// Signs a holder up, and sells them a plan with nothing in it.
pub fn new_plan(holder_name: Str, billing_day: Int = 15) -> TestPlan {
  holder = new_holder(holder_name)
  id = sell(admin(), holder.id, billing_day).int_at("id")
  TestPlan { id, holder_name, holder: holder.client }
}

// A session lasts 30 days.
pub fn TestPlan.log_in_again(edit self) { @holder = log_in_as(@holder_name) }

pub fn TestPlan.path(self, rest: Str = "") -> Text { "/plans/{@id}{rest}" }

// ## Changing it

pub fn TestPlan.allow(self, seller: TestClient, allowance: Str, limit_bytes: ByteCount) -> Reply {
  body = json.object().put("limit_bytes", limit_bytes)
  seller.put(@path("/allowances/{allowance}"), body.finish())
}

pub fn TestPlan.member(self, name: Name) -> Int {
  @holder.post(@path("/members"), json.object().put("name", name).finish()).int_at("id")
}

pub fn TestPlan.pool(self, parent_id: Int, name: Name, limit_bytes: ByteCount) -> Reply {
  body = json.object().put("parent_id", parent_id).put("name", name)
  @holder.post(@path("/pools"), body.put("limit_bytes", limit_bytes).finish())
}

pub fn TestPlan.cap(self, parent_id: Int, member_id: Int, limit_bytes: ByteCount) -> Reply {
  body = json.object().put("parent_id", parent_id).put("member_id", member_id)
  @holder.post(@path("/caps"), body.put("limit_bytes", limit_bytes).finish())
}

pub fn TestPlan.change(self, id: Int, field: Str, value: Int) -> Reply {
  @holder.patch(@path("/quotas/{id}"), json.object().put(field, value).finish())
}

pub fn TestPlan.move_day(self, billing_day: Int, allow_long_cycle: Bool? = none) -> Reply {
  var body = json.object().put("billing_day", billing_day)
  if allow_long_cycle is some(flag) { body = body.put("allow_long_cycle", flag) }
  @holder.patch(@path(), body.finish())
}

// ## Reading it

pub fn TestPlan.get(self, rest: Str = "") -> Reply { @holder.get(@path(rest)) }

// One field of each quota, oldest first.
pub fn TestPlan.shown(self, field: Str) -> List<Int> {
  reply = @get()
  List.filled_by(reply.int_at("quotas.size"), at => reply.int_at("quotas.{at}.{field}"))
}

data Named is Json { id: Int, name: Text }

fn TestPlan.id_in(self, list: Str, name: Str) -> Int {
  items = json.decode<List<Named>>(@get().json_at(list))
  (items.first_where(item => item.name == name) else panic("nothing has that name")).id
}

pub fn TestPlan.member_id(self, name: Str) -> Int { @id_in("members", name) }

// A cap goes by its member's name, and a root by its allowance's.
pub fn TestPlan.quota_id(self, name: Str) -> Int { @id_in("quotas", name) }

data Booking is Json { next_limit_bytes: Int? }

pub fn bookings(plan: Reply) -> List<Int?> {
  json.decode<List<Booking>>(plan.json_at("quotas")).map(quota => quota.next_limit_bytes)
}

pub fn TestPlan.booked(self) -> List<Int?> { bookings(@get()) }

// Its billing day, its cycle and the date of its next reset.
pub fn TestPlan.billing(self) -> (Int, Int, Text) {
  reply = @get()
  date = reply.text_at("resets_at").trim_suffix("T00:00:00.000Z")
  (reply.int_at("billing_day"), reply.int_at("cycle"), date)
}

// ## Naming one of its quotas

// Someone, and the path by which they name a quota.
pub data Handle { client: TestClient, path: Text }

pub fn TestPlan.quota(self, id: Int) -> Handle {
  Handle { client: @holder, path: @path("/quotas/{id}") }
}

pub fn TestPlan.allowance(self, client: TestClient, name: Str) -> Handle {
  Handle { client, path: @path("/allowances/{name}") }
}

pub fn Handle.book(self, limit_bytes: Int) -> Reply {
  @client.put("{@path}/next-limit", json.object().put("limit_bytes", limit_bytes).finish())
}

pub fn Handle.cancel(self) -> Reply { @client.delete("{@path}/next-limit") }

// Each of these is refused with that status, as it would be for a change of the limit.
pub fn wrong_handles(plan: TestPlan, root: Int, pool: Int) -> List<(Handle, Int)> {
  (operator, support) = (new_staff("olga", :operator), new_staff("sam", :support))
  other = new_plan("bo")
  [
    (plan.quota(root), 403),
    (plan.allowance(plan.holder, "domestic"), 403),
    (plan.allowance(support, "domestic"), 403),
    (plan.allowance(operator, "unsold"), 404),
    (Handle { client: operator, path: "/plans/99/allowances/domestic" }, 404),
    (plan.quota(99), 404),
    (other.quota(pool), 404),
    (Handle { ..plan.quota(pool), client: other.holder }, 404),
    (Handle { ..plan.quota(pool), client: support }, 404),
    (Handle { ..plan.quota(pool), client: operator }, 404),
  ]
}
