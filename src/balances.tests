import server/scenarios { Reply, anonymous }
import server/two_worlds
import ./arranging { Account, Handle, new_account }
import ./main { with_server }
import ./top_ups { top_up, withdraw, withdrawal_routes }
import ./testing/filtering { save_usual_filters }
import ./testing/metering { new_meter, send }
import ./testing/people { admin, new_holder, new_staff }

with scenarios

// The ids of a family's members and quotas. The limits are:
//
//     household 100          roaming 30
//       teens 60               Tam 20
//         Tam 40
//         Tia 40
//       elders 70
//         Gus 90
pub data Family {
  account: Account,
  tam: Int,
  tia: Int,
  gus: Int,
  household: Int,
  teens: Int,
  elders: Int,
  tam_cap: Int,
  roaming: Int,
}

pub fn new_family(name: Str, billing_day: Int = 15) -> Family {
  (account, seller) = (new_account(name, billing_day), admin())
  (tam, tia, gus) = (account.member("Tam"), account.member("Tia"), account.member("Gus"))
  household = account.allow(seller, "domestic", 100).int_at("id")
  teens = account.pool(household, "teens", 60).int_at("id")
  tam_cap = account.cap(teens, tam, 40).int_at("id")
  expect account.cap(teens, tia, 40).status() == 201
  elders = account.pool(household, "elders", 70).int_at("id")
  expect account.cap(elders, gus, 90).status() == 201
  roaming = account.allow(seller, "roaming", 30).int_at("id")
  expect account.cap(roaming, tam, 20).status() == 201
  Family { account, tam, tia, gus, household, teens, elders, tam_cap, roaming }
}

// One field of each quota, in the order household, teens, Tam, Tia, elders, Gus, roaming, Tam.
pub fn Family.shown(self, field: Str) -> List<Int> {
  reply = @account.holder.get(@account.path())
  List.filled_by(reply.int_at("quotas.size"), at => reply.int_at("quotas.{at}.{field}"))
}

pub fn bookings(plan: Reply) -> List<Int?> {
  json.decode<List<QuotaView>>(plan.json_at("quotas")).map(quota => quota.next_limit_bytes)
}

pub fn Family.booked(self) -> List<Int?> { bookings(@account.holder.get(@account.path())) }

pub fn Family.used(self) -> List<Int> { @shown("used_bytes") }

test "a holder sees what remains at each level, and how much of that the pools above allow" {
  with_server(() => {
    family = new_family("ann")
    expect family.shown("remaining_bytes") == [100, 60, 40, 40, 70, 90, 30, 20]
    expect family.shown("available_bytes") == [100, 60, 40, 40, 70, 70, 30, 20]

    account = family.account
    expect account.holder.patch(account.path("/members/{family.tam}"), `{"name":"Tom"}`).status()
      == 204
    changes =
      json.object().put("parent_id", family.elders).put("name", "kids").put("limit_bytes", 80)
    expect account.holder.patch(account.path("/quotas/{family.teens}"), changes.finish()).status()
      == 204
    expect family.shown("available_bytes") == [100, 70, 40, 40, 70, 70, 30, 20]

    plan = account.holder.get(account.path())
    expect plan.text_at("quotas.1.name") == "kids" and plan.text_at("quotas.2.name") == "Tom"
    expect plan.int_at("quotas.2.parent_id") == family.teens and plan.int_at("members.size") == 3
    expect plan.int_at("cycle") == 1
      and plan.text_at("resets_at").starts_with("2027-03-15T00:00:00")
  })
}

test "support staff see a plan but can't change it, and another holder can do neither" {
  with_server(() => {
    (ann, support) = (new_account("ann"), new_staff("sam", :support))
    expect support.get(ann.path()).status() == 200
    expect support.post(ann.path("/members"), `{"name":"Eve"}`).status() == 404
    expect new_holder("bo").client.get(ann.path()).status() == 404
  })
}

test "another holder can't tell what a family uses, or what it has named and limited" {
  set_time_limit(10m)
  two_worlds.run(with_server, worlds => {
    save_usual_filters()
    (ann, bo, meter) = (new_family("ann"), new_family("bo"), new_meter("North").client)
    cy = new_holder("cy").client
    teens = ann.account.quota(ann.teens)
    extra = top_up(teens, "a", 3).int_at("id")
    _ = worlds.secretly(
      owner: ann.account.holder,
      outsiders: [bo.account.holder, cy, anonymous()],
      () => {
        expect send(meter, "a", ann.tam, 5).text_at("outcome") == "charged"
        expect ann.account.change(ann.teens, "limit_bytes", 7).status() == 204
        expect withdraw(teens, extra).status() == 204 and teens.book(9).status() == 204
        ann.account.holder.patch(ann.account.path("/members/{ann.tam}"), `{"name":"Tom"}`)
      },
    )

    holder = bo.account.holder
    for handle in [Handle { ..teens, client: holder }, bo.account.quota(bo.teens)] {
      expect withdraw(handle, extra).status() == 404
    }

    expect withdraw(ann.account.allowance(holder, "domestic"), extra).status() == 403

    // The library can't make up a password, so it wouldn't try this route. The call ends its
    // caller's session, so Bo mustn't make it, or all that he tried next would get 401.
    change = `{"password":"password of cy","new_password":"something longer"}`
    expect cy.post("/password", change).status() == 200
  }, except: withdrawal_routes)
}
