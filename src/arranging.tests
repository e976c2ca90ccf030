import tasks
import server/scenarios { Reply, TestClient }
import server/test_db
import ./main { with_server }
import ./testing/people { admin, new_holder, new_staff }

with scenarios

pub data Account { holder: TestClient, plan_id: Int }

pub fn new_account(name: Str, billing_day: Int = 15) -> Account {
  holder = new_holder(name)
  Account {
    holder: holder.client,
    plan_id: plans.sell(admin(), holder.id, billing_day).int_at("id"),
  }
}

pub fn Account.path(self, rest: Str = "") -> Text { "/plans/{@plan_id}{rest}" }

pub fn Account.allow(self, seller: TestClient, allowance: Str, limit_bytes: ByteCount) -> Reply {
  seller.put(@path("/allowances/{allowance}"), json.encode(NewLimit { limit_bytes }))
}

pub fn Account.move_day(self, billing_day: Int, allow_long_cycle: Bool? = none) -> Reply {
  var body = json.object().put("billing_day", billing_day)
  if allow_long_cycle is some(flag) { body = body.put("allow_long_cycle", flag) }
  @holder.patch(@path(), body.finish())
}

// The plan's billing day, its cycle and the date of its next reset, as its holder sees them.
pub fn Account.billing(self) -> (Int, Int, Text) {
  plan = @holder.get(@path())
  date = plan.text_at("resets_at").trim_suffix("T00:00:00.000Z")
  (plan.int_at("billing_day"), plan.int_at("cycle"), date)
}

pub fn Account.member(self, name: Name) -> Int {
  @holder.post(@path("/members"), json.encode(Named { name })).int_at("id")
}

pub fn Account.pool(self, parent_id: Int, name: Name, limit_bytes: ByteCount) -> Reply {
  @holder.post(@path("/pools"), json.encode(NewPool { parent_id, name, limit_bytes }))
}

pub fn Account.cap(self, parent_id: Int, member_id: Int, limit_bytes: ByteCount) -> Reply {
  @holder.post(@path("/caps"), json.encode(NewCap { parent_id, member_id, limit_bytes }))
}

pub fn Account.change(self, id: Int, field: Str, value: Int) -> Reply {
  @holder.patch(@path("/quotas/{id}"), json.object().put(field, value).finish())
}

// Someone, and the path by which they name a quota.
pub data Handle { client: TestClient, path: Text }

pub fn Account.quota(self, id: Int) -> Handle {
  Handle { client: @holder, path: @path("/quotas/{id}") }
}

pub fn Account.allowance(self, client: TestClient, name: Str) -> Handle {
  Handle { client, path: @path("/allowances/{name}") }
}

pub fn Handle.book(self, limit_bytes: Int) -> Reply {
  @client.put("{@path}/next-limit", json.object().put("limit_bytes", limit_bytes).finish())
}

pub fn Handle.cancel(self) -> Reply { @client.delete("{@path}/next-limit") }

// Each of these is refused with that status, as it would be for a change of the limit.
pub fn wrong_handles(account: Account, root: Int, pool: Int) -> List<(Handle, Int)> {
  (operator, support) = (new_staff("olga", :operator), new_staff("sam", :support))
  other = new_account("bo")
  [
    (account.quota(root), 403),
    (account.allowance(account.holder, "domestic"), 403),
    (account.allowance(support, "domestic"), 403),
    (account.allowance(operator, "unsold"), 404),
    (Handle { client: operator, path: "/plans/99/allowances/domestic" }, 404),
    (account.quota(99), 404),
    (other.quota(pool), 404),
    (Handle { ..account.quota(pool), client: other.holder }, 404),
    (Handle { ..account.quota(pool), client: support }, 404),
    (Handle { ..account.quota(pool), client: operator }, 404),
  ]
}

test "only operator staff change an allowance" {
  with_server(() => {
    ann = new_account("ann")
    expect ann.allow(ann.holder, "domestic", 100).status() == 403
    expect ann.allow(new_staff("sam", :support), "domestic", 100).status() == 403
    root = ann.allow(admin(), "domestic", 100).int_at("id")
    expect ann.allow(admin(), "domestic", 200).int_at("id") == root
    expect admin().put("/plans/99/allowances/domestic", `{"limit_bytes":1}`).status() == 404

    expect ann.change(root, "limit_bytes", 999).text_at("code") == "is_allowance"
    expect ann.holder.delete(ann.path("/quotas/{root}")).status() == 403
    expect ann.holder.delete(ann.path("/allowances/domestic")).status() == 403
    pool = ann.pool(root, "Teens", 50).int_at("id")
    expect ann.holder.patch(ann.path("/quotas/{pool}"), `{"parent_id":null}`).status() == 400
    expect test_db.rows("select limit_bytes from quota where parent_id is null") == [[some("200")]]

    expect ann.holder.delete(ann.path("/quotas/{pool}")).status() == 204
    expect admin().delete(ann.path("/allowances/domestic")).status() == 204
    expect test_db.rows("select id from quota").is_empty()
  })
}

test "a holder can't reach another plan, or use its pools or members" {
  with_server(() => {
    (ann, bo) = (new_account("ann"), new_account("bo"))
    (anns_root, anns_member) = (ann.allow(admin(), "domestic", 9).int_at("id"), ann.member("Tam"))
    (bos_root, bos_member) = (bo.allow(admin(), "domestic", 9).int_at("id"), bo.member("Gus"))
    expect bo.holder.post(ann.path("/members"), `{"name":"Eve"}`).status() == 404
    expect bo.cap(anns_root, bos_member, 1).status() == 404
    expect bo.cap(bos_root, anns_member, 1).status() == 404
    expect bo.holder.delete(bo.path("/members/{anns_member}")).status() == 404
    expect bo.cap(bos_root, bos_member, 1).status() == 201
    expect bo.holder.delete(bo.path("/members/{bos_member}")).status() == 204
  })
}

test "when two pools are moved into each other at once, only one moves" {
  with_server(() => {
    ann = new_account("ann")
    root = ann.allow(admin(), "domestic", 100).int_at("id")
    pools = [ann.pool(root, "A", 1).int_at("id"), ann.pool(root, "B", 1).int_at("id")]
    simulate(only: [], () => {
      statuses = tasks.map_index(2, i => ann.change(pools[i], "parent_id", pools[1 - i]).status())
      expect statuses.sorted() == [204, 409]
    })
  })
}

test "only whoever sets a limit books it or cancels that" {
  with_server(() => {
    ann = new_account("ann")
    root = ann.allow(admin(), "domestic", 100).int_at("id")
    pool = ann.pool(root, "Teens", 50).int_at("id")
    expect ann.allowance(admin(), "domestic").book(0).status() == 204
    expect ann.quota(pool).book(1_000_000_000_000_000).status() == 204

    for (handle, status) in wrong_handles(ann, root, pool) {
      expect handle.book(7).status() == status and handle.cancel().status() == status
    }

    expect ann.quota(root).book(7).text_at("code") == "is_allowance"
    for limit in [-1, 1_000_000_000_000_001] { expect ann.quota(pool).book(limit).status() == 400 }
    expect test_db.rows("select next_limit_bytes from quota order by id")
      == [[some("0")], [some("1000000000000000")]]
  })
}
