import server/scenarios { anonymous }
import server/two_worlds
import ./accounts { new_staff }
import ./balances { new_family }
import ./events { save_usual_filters, send, with_family }
import ./main { with_server }
import ./meters { new_meter }
import ./resets { restart_at }

with scenarios

test "a refusal still shows what stopped it, after the tree has changed and the cycle has ended" {
  with_family((family, meter) => {
    _ = send(meter, "a", family.tia, 35)
    _ = send(meter, "b", family.tam, 41)
    account = family.account
    expect account.change(family.teens, "limit_bytes", 99).status() == 204
    expect account.holder.delete(account.path("/members/{family.tam}")).status() == 204
    restart_at("2027-03-16T00:00:00Z")

    refused = new_staff("sam", :support).get(account.path("/events?outcome=refused"))
    expect refused.int_at("items.size") == 1 and refused.text_at("items.0.id") == "b"
    expect refused.text_at("items.0.reason") == "no_headroom"
    expect refused.int_at("items.0.bytes") == 41 and refused.int_at("items.0.cycle") == 1
    expect refused.text_at("items.0.allowance") == "domestic"
    expect refused.text_at("items.0.filter_name") == "true"
    expect refused.json_at("items.0.shortfalls") == json.encode(Shortfalls([
      charging.Shortfall { quota_id: family.tam_cap, name: "Tam", limit_bytes: 40, used_bytes: 0 },
      charging.Shortfall { quota_id: family.teens, name: "teens", limit_bytes: 60, used_bytes: 35 },
    ]))
  })
}

test "staff page through one plan's events, newest first, and its holder can't" {
  with_family((family, meter) => {
    for (id, member) in [("a", family.tam), ("b", family.gus), ("c", family.tam)] {
      _ = send(meter, id, member, 1)
    }

    _ = send(meter, "d", new_family("bo").tam, 1)
    (support, path) = (new_staff("sam", :support), family.account.path("/events"))
    first = support.get("{path}?limit=2")
    expect first.text_at("items.0.id") == "c" and first.text_at("items.1.id") == "b"
    expect support.get("{path}?after={first.text_at("next")}").text_at("items.0.id") == "a"
    expect support.get("{path}?member_id={family.tam}").int_at("items.size") == 2
    expect support.get("{path}?id=b").int_at("items.0.member_id") == family.gus
    expect support.get("{path}?id=d").int_at("items.size") == 0

    expect support.get("/plans/99/events").status() == 404
    expect family.account.holder.get(path).status() == 403
  })
}

test "a holder can't tell which app a member used, or where" {
  set_time_limit(10m)
  two_worlds.run(with_server, worlds => {
    save_usual_filters()
    (family, meter) = (new_family("ann"), new_meter("North").client)
    dating = Traits { roaming: false, category: "social", app: "dating", country: "FR" }
    homework = Traits { roaming: false, category: "school", app: "homework", country: "DE" }
    _ = worlds.secretly_either(
      owner: new_staff("sam", :support),
      outsiders: [family.account.holder, anonymous()],
      () => send(meter, "a", family.tam, 5, dating),
      () => send(meter, "a", family.tam, 5, homework),
    )
  })
}
