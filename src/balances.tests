import server/scenarios { anonymous }
import server/two_worlds
import ./main { with_server }
import ./testing/families { new_family }
import ./testing/filtering { save_usual_filters }
import ./testing/metering { new_meter, send }
import ./testing/people { new_holder, new_staff }
import ./testing/selling { Handle, new_plan }
import ./testing/topping_up { top_up, withdraw, withdrawal_routes }

with scenarios

test "a holder sees what remains at each level, and how much of that the pools above allow" {
  with_server(() => {
    family = new_family("ann")
    expect family.plan.shown("remaining_bytes") == [100, 60, 40, 40, 70, 90, 30, 20]
    expect family.plan.shown("available_bytes") == [100, 60, 40, 40, 70, 70, 30, 20]

    plan = family.plan
    expect plan.holder.patch(plan.path("/members/{family.tam}"), `{"name":"Tom"}`).status() == 204
    changes =
      json.object().put("parent_id", family.elders).put("name", "kids").put("limit_bytes", 80)
    expect plan.holder.patch(plan.path("/quotas/{family.teens}"), changes.finish()).status() == 204
    expect family.plan.shown("available_bytes") == [100, 70, 40, 40, 70, 70, 30, 20]

    shown = plan.get()
    expect shown.text_at("quotas.1.name") == "kids" and shown.text_at("quotas.2.name") == "Tom"
    expect shown.int_at("quotas.2.parent_id") == family.teens and shown.int_at("members.size") == 3
    expect shown.int_at("cycle") == 1
      and shown.text_at("resets_at").starts_with("2027-03-15T00:00:00")
  })
}

test "support staff see a plan but can't change it, and another holder can do neither" {
  with_server(() => {
    (ann, support) = (new_plan("ann"), new_staff("sam", :support))
    expect support.get(ann.path()).status() == 200
    expect support.post(ann.path("/members"), `{"name":"Eve"}`).status() == 404
    expect new_holder("bo").client.get(ann.path()).status() == 404
  })
}

test "another holder can't tell what a family uses, or what it has named and limited" {
  set_time_limit(10m)
  two_worlds.run(with_server, worlds => {
    save_usual_filters()
    (ann, bo, meter) = (new_family("ann"), new_family("bo"), new_meter("North").client)
    cy = new_holder("cy").client
    teens = ann.plan.quota(ann.teens)
    extra = top_up(teens, "a", 3).int_at("id")
    _ = worlds.secretly(
      owner: ann.plan.holder,
      outsiders: [bo.plan.holder, cy, anonymous()],
      () => {
        expect send(meter, "a", ann.tam, 5).text_at("outcome") == "charged"
        expect ann.plan.change(ann.teens, "limit_bytes", 7).status() == 204
        expect withdraw(teens, extra).status() == 204 and teens.book(9).status() == 204
        ann.plan.holder.patch(ann.plan.path("/members/{ann.tam}"), `{"name":"Tom"}`)
      },
    )

    holder = bo.plan.holder
    for handle in [Handle { ..teens, client: holder }, bo.plan.quota(bo.teens)] {
      expect withdraw(handle, extra).status() == 404
    }

    expect withdraw(ann.plan.allowance(holder, "domestic"), extra).status() == 403

    // The library can't make up a password, so it wouldn't try this route. The call ends its
    // caller's session, so Bo mustn't make it, or all that he tried next would get 401.
    change = `{"password":"password of cy","new_password":"something longer"}`
    expect cy.post("/password", change).status() == 200
  }, except: withdrawal_routes)
}
