import server/scenarios { anonymous, kill, start }
import server/two_worlds
import ./main { with_server }
import ./testing/clock { restart_at }
import ./testing/families { new_family, with_family }
import ./testing/filtering { filter_json, save_usual_filters }
import ./testing/metering { new_meter, send }
import ./testing/people { admin, new_staff }
import ./testing/stories { new_story_with_teens }
import ./testing/topping_up { top_up, withdraw, withdrawal_routes }

with scenarios

test "a refusal still shows what stopped it, after the tree has changed and the cycle has ended" {
  with_family((family, meter) => {
    _ = send(meter, "a", family.tia, 35)
    _ = send(meter, "b", family.tam, 41)
    plan = family.plan
    expect plan.change(family.teens, "limit_bytes", 99).status() == 204
    expect plan.holder.delete(plan.path("/members/{family.tam}")).status() == 204
    restart_at("2027-03-16T00:00:00Z")

    refused = new_staff("sam", :support).get(plan.path("/events?outcome=refused"))
    expect refused.int_at("items.size") == 1 and refused.text_at("items.0.id") == "b"
    expect refused.text_at("items.0.reason") == "no_headroom"
    expect refused.int_at("items.0.bytes") == 41 and refused.int_at("items.0.cycle") == 1
    expect refused.text_at("items.0.allowance") == "domestic"
    expect refused.text_at("items.0.filter_name") == "true"
    expect refused.json_at("items.0.shortfalls") == json.encode(Shortfalls([
      charging.Shortfall { quota_id: family.tam_cap, name: "Tam", limit_bytes: 40, used_bytes: 0 },
      charging.Shortfall { quota_id: family.teens, name: "teens", limit_bytes: 60, used_bytes: 35 },
    ]))
  })
}

test "a removed member's events are refused and kept, so that support can explain the cut-off" {
  with_family((family, meter) => {
    (plan, gus, support) = (family.plan, family.gus, new_staff("sam", :support))
    expect send(meter, "e1", gus, 20).text_at("outcome") == "charged"
    expect send(meter, "e2", gus, 10, Traits { roaming: true }).text_at("reason") == "no_cap"
    for member in [family.tam, family.tia, gus] {
      expect plan.holder.delete(plan.path("/members/{member}")).status() == 204
    }

    cut_off = `{"outcome":"refused","reason":"member_removed","is_repeat":false}`
    expect send(meter, "e3", gus, 50).body == cut_off
    expect send(meter, "e4", gus, 5, Traits { roaming: false, category: "music" }).body == cut_off
    refused = support.get(plan.path("/events?outcome=refused"))
    items = json.decode<List<EventView>>(refused.json_at("items"))
    expect items.map(event => event.id) == ["e4", "e3", "e2"]
    for event in items[..2] {
      expect event.cycle == 1 and event.path.is_empty() and event.shortfalls.value.is_empty()
      expect event.filter_id is none and event.filter_name is none and event.allowance is none
    }

    expect family.used() == [20, 0, 20, 0]

    kill()
    start([])
    expect send(meter, "e3", gus, 50).body == cut_off.replace("false", "true")
    expect send(meter, "e1", gus, 20).body == `{"outcome":"charged","is_repeat":true}`
    expect send(meter, "e3", gus, 51).text_at("code") == "id_reused"
    expect send(meter, "e5", 999_999, 1).text_at("code") == "unknown_member"
    expect support.get(plan.path("/events")).int_at("items.size") == 4

    // To the holder he's gone, and takes none of the plan's places.
    expect plan.get().int_at("members.size") == 0
    expect plan.holder.patch(plan.path("/members/{gus}"), `{"name":"Gil"}`).status() == 404
    expect plan.holder.delete(plan.path("/members/{gus}")).status() == 404
    expect plan.cap(family.household, gus, 1).status() == 404
    for _ in 0..50 {
      expect plan.holder.post(plan.path("/members"), `{"name":"New"}`).status() == 201
    }

    expect send(meter, "e6", gus, 1).body == cut_off
  })
}

test "staff page through one plan's events, newest first, and its holder can't" {
  with_family((family, meter) => {
    for (id, member) in [("a", family.tam), ("b", family.gus), ("c", family.tam)] {
      _ = send(meter, id, member, 1)
    }

    _ = send(meter, "d", new_family("bo").tam, 1)
    (support, path) = (new_staff("sam", :support), family.plan.path("/events"))
    first = support.get("{path}?limit=2")
    expect first.text_at("items.0.id") == "c" and first.text_at("items.1.id") == "b"
    expect support.get("{path}?after={first.text_at("next")}").text_at("items.0.id") == "a"
    expect support.get("{path}?member_id={family.tam}").int_at("items.size") == 2
    expect support.get("{path}?id=b").int_at("items.0.member_id") == family.gus
    expect support.get("{path}?id=d").int_at("items.size") == 0

    expect support.get("/plans/99/events").status() == 404
    expect family.plan.holder.get(path).status() == 403
  })
}

test "staff find an event by several fields at once, and see it as it was judged" {
  with_server(() => {
    story = new_story_with_teens()
    (plan, staff) = (story.plan, admin())
    expect send(story.meter, "e1", story.tam, 200, Traits { roaming: false, app: "clips" }).status()
      == 200
    expect story.outcome("e2", 0) == "charged" and story.outcome("e3", 1) == "refused"
    filter = "/filters/{staff.get("/filters").int_at("items.0.id")}"
    expect staff.put(filter, filter_json(3, "true", "domestic", name: "Home")).status() == 204

    found = staff.get(plan.path("/events?outcome=charged&member_id={story.tam}&id=e1"))
    expect found.int_at("items.size") == 1 and found.text_at("items.0.filter_name") == "The rest"
    expect found.int_at("items.0.meter_id") == staff.get("/meters").int_at("items.0.id")
    expect found.json_at("items.0.traits") == `{"roaming":false,"app":"clips"}`
    expect json.decode<List<Int>>(found.json_at("items.0.path"))
      == [plan.quota_id("Tam"), plan.quota_id("Teens"), story.root]
    expect staff.get(plan.path("/events?outcome=refused&id=e1")).int_at("items.size") == 0
  })
}

test "a holder can't tell which app a member used, or where" {
  set_time_limit(10m)
  two_worlds.run(with_server, worlds => {
    save_usual_filters()
    (family, meter) = (new_family("ann"), new_meter("North").client)
    dating = Traits { roaming: false, category: "social", app: "dating", country: "FR" }
    homework = Traits { roaming: false, category: "school", app: "homework", country: "DE" }
    _ = worlds.secretly_either(
      owner: new_staff("sam", :support),
      outsiders: [family.plan.holder, anonymous()],
      () => send(meter, "a", family.tam, 5, dating),
      () => send(meter, "a", family.tam, 5, homework),
    )

    (plan, cap) = (family.plan, family.plan.quota(family.tam_cap))
    id = top_up(cap, "a", 5).int_at("id")
    expect withdraw(plan.allowance(plan.holder, "domestic"), id).status() == 403
    expect withdraw(cap, id).status() == 204
  }, except: withdrawal_routes)
}
