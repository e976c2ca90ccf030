import tasks
import server/scenarios
import server/test_db
import ./main { with_server }
import ./testing/families { new_family, with_family }
import ./testing/metering { send }
import ./testing/people { admin, give_role, new_staff }
import ./testing/postgres { adds_up, make_reset_due }
import ./testing/selling { Handle, new_plan, wrong_handles }
import ./testing/topping_up { listed, top_up, withdraw }

with scenarios

test "only whoever sets a limit tops it up, and a refusal doesn't use up the reference" {
  with_server(() => {
    ann = new_plan("ann")
    root = ann.allow(admin(), "domestic", 100).int_at("id")
    pool = ann.pool(root, "Teens", 50).int_at("id")
    for (handle, status) in wrong_handles(ann, root, pool) {
      expect top_up(handle, "a", 5).status() == status
    }

    long = "x".repeat(128)
    slips: List<(Str, Int)> = [("a", 0), ("a", tree.max_bytes + 1), ("", 5), ("a b", 5), ("é", 5)]
    for (reference, bytes) in slips {
      expect top_up(ann.quota(pool), reference, bytes).status() == 400
    }

    expect top_up(ann.quota(pool), "{long}x", 5).status() == 400
    expect top_up(ann.quota(pool), long, tree.max_bytes - 49).text_at("code") == "too_large"
    expect test_db.rows("select id from top_up").is_empty()
    expect top_up(ann.quota(pool), long, tree.max_bytes - 50).status() == 201
    expect top_up(ann.quota(pool), long, tree.max_bytes - 50).status() == 200
    expect top_up(ann.quota(pool), long, tree.max_bytes).text_at("code") == "reference_reused"
    expect top_up(ann.quota(pool), "a", 1).text_at("code") == "too_large"
  })
}

test "operators share a plan's references, and its holder and other plans have their own" {
  with_family((family, _) => {
    (plan, olga) = (family.plan, new_staff("olga", :operator))
    first = top_up(plan.allowance(admin(), "domestic"), "a", 5)
    again = top_up(plan.allowance(olga, "domestic"), "a", 5)
    expect first.status() == 201 and again.status() == 200 and again.body == first.body
    expect top_up(plan.allowance(olga, "roaming"), "a", 5).text_at("code") == "reference_reused"
    expect top_up(plan.quota(family.teens), "a", 7).status() == 201
    expect top_up(new_family("bo").plan.allowance(olga, "domestic"), "a", 9).status() == 201
    expect family.plan.shown("top_up_bytes") == [5, 7, 0, 0, 0, 0, 0, 0]
  })
}

test "an operator with a plan is its operator by one path, and its holder by the other" {
  with_server(() => {
    (ann, olga) = (new_plan("ann"), new_plan("olga"))
    olgas_id = olga.get().text_at("holder_id")
    expect give_role(admin(), olgas_id, :operator, "password of admin").status() == 204
    root = olga.allow(admin(), "domestic", 1000).int_at("id")
    pool = olga.quota(olga.pool(root, "Mine", 10).int_at("id"))
    domestic = olga.allowance(olga.holder, "domestic")
    expect top_up(domestic, "t1", 50).status() == 201 and top_up(pool, "t1", 20).status() == 201
    for reply in [top_up(olga.quota(root), "t2", 1), olga.quota(root).book(1)] {
      expect reply.status() == 403 and reply.text_at("code") == "is_allowance"
    }

    // The top-up will have ended by then, so they don't add up to too much.
    expect domestic.book(tree.max_bytes).status() == 204
    expect olga.shown("top_up_bytes") == [50, 20] and olga.booked() == [some(tree.max_bytes), none]

    // Once she's dismissed she's only its holder, and what she did as an operator stands.
    expect give_role(admin(), olgas_id, :holder).status() == 204
    expect domestic.cancel().status() == 403 and pool.book(5).status() == 204
    expect olga.shown("top_up_bytes") == [50, 20]
      and olga.booked() == [some(tree.max_bytes), some(5)]
    expect olga.holder.get(ann.path()).status() == 404
    hers = olga.holder.get("/plans")
    expect hers.int_at("items.size") == 1 and hers.int_at("items.0.id") == olga.id
  })
}

test "an allowance that's sold again has none of its old top-ups, nor their references" {
  with_server(() => {
    (ann, operator) = (new_plan("ann"), admin())
    spare = ann.allowance(operator, "spare")
    expect ann.allow(operator, "spare", 10).status() == 200
    id = top_up(spare, "a", 5).int_at("id")
    expect operator.delete(spare.path).status() == 204
    expect top_up(spare, "a", 5).status() == 404 and top_up(spare, "a", 6).status() == 404

    expect ann.allow(operator, "spare", 10).status() == 200
    expect top_up(spare, "a", 5).text_at("code") == "reference_reused"
    expect withdraw(spare, id).status() == 404
    expect ann.get().int_at("quotas.0.top_up_bytes") == 0
  })
}

test "a repeat shows the top-up as it now stands, even under an idempotency key" {
  with_family((family, _) => {
    plain = family.plan.quota(family.teens)
    keyed = Handle { ..plain, client: plain.client.with_header("idempotency-key", "k") }
    expect top_up(keyed, "a", 5).text_at("status") == "live"
    make_reset_due()
    again = top_up(keyed, "a", 5)
    expect again.status() == 200 and again.text_at("status") == "ended"
  })
}

test "a top-up that's made once the reset is due belongs to the new cycle" {
  with_family((family, meter) => {
    cap = family.plan.quota(family.tam_cap)
    earlier = top_up(cap, "a", 15)
    expect earlier.int_at("cycle") == 1
    expect send(meter, "e", family.tam, 55).text_at("outcome") == "charged"
    make_reset_due()
    expect withdraw(cap, earlier.int_at("id")).text_at("code") == "not_live"
    expect top_up(cap, "b", 3).int_at("cycle") == 2
    scenarios.wait(10s)
    expect family.plan.shown("top_up_bytes")[2] == 3
      and family.plan.shown("remaining_bytes")[2] == 43
  })
}

test "a reference that's sent several times at once tops up one quota, once" {
  with_family((family, _) => {
    ids = [family.teens, family.elders, family.teens, family.elders]
    simulate(only: [], () => {
      statuses = tasks.map_index(4, i => top_up(family.plan.quota(ids[i]), "a", 5).status())
      expect statuses.sorted() == [200, 201, 409, 409]
    })

    expect family.plan.shown("top_up_bytes").sum() == 5
  })
}

test "whatever fails, a top-up that's sent again is added once" {
  set_time_limit(5m)
  with_family((family, _) => {
    teens = family.plan.quota(family.teens)
    _ = simulate(() => top_up(teens, "a", 5))
    expect top_up(teens, "a", 5).text_at("status") == "live"
    expect family.plan.shown("top_up_bytes") == [0, 5, 0, 0, 0, 0, 0, 0]
    expect test_db.rows("select bytes from top_up") == [[some("5")]]
  })
}

test "a top-up is withdrawn only through its own quota, by whoever sets that limit" {
  with_server(() => {
    (ann, cy) = (new_plan("ann"), new_plan("cy"))
    root = ann.allow(admin(), "domestic", 100).int_at("id")
    pool = ann.pool(root, "Teens", 50).int_at("id")
    (domestic, teens) = (ann.allowance(admin(), "domestic"), ann.quota(pool))
    ids = [top_up(domestic, "a", 5).int_at("id"), top_up(teens, "a", 7).int_at("id")]
    for (handle, status) in wrong_handles(ann, root, pool) {
      for id in ids { expect withdraw(handle, id).status() == status }
    }

    expect cy.allow(admin(), "domestic", 100).status() == 200
    expect withdraw(cy.allowance(admin(), "domestic"), ids[0]).status() == 404
    expect withdraw(domestic, ids[1]).status() == 404 and withdraw(teens, ids[0]).status() == 404
    for id in [-1, 0, 99] { expect withdraw(teens, id).status() == 404 }
    expect withdraw(domestic, ids[0]).status() == 204 and withdraw(teens, ids[1]).status() == 204
    expect withdraw(domestic, ids[1]).status() == 404  // and not `not_live`
  })
}

test "a top-up can be withdrawn just when the rest cover what's been used" {
  with_family((family, meter) => {
    cap = family.plan.quota(family.tam_cap)
    (small, large) = (top_up(cap, "a", 5).int_at("id"), top_up(cap, "b", 6).int_at("id"))
    expect send(meter, "e", family.tam, 46).text_at("outcome") == "charged"
    expect withdraw(cap, large).text_at("code") == "below_usage"
    expect withdraw(cap, small).status() == 204
    expect withdraw(cap, small).text_at("code") == "not_live"
    expect family.plan.shown("top_up_bytes")[2] == 6
      and family.plan.shown("remaining_bytes")[2] == 0
  })
}

test "of a charge, two withdrawals and a lower limit that race, only those that fit are made" {
  with_family((family, meter) => {
    cap = family.plan.quota(family.tam_cap)
    id = top_up(cap, "a", 10).int_at("id")
    simulate(only: [], () => {
      is_done = tasks.map_index(4, i => match i {
        0 => send(meter, "e", family.tam, 45).text_at("outcome") == "charged"
        1 => family.plan.change(family.tam_cap, "limit_bytes", 34).status() == 204
        else => withdraw(cap, id).status() == 204
      })

      shown =
        ["limit_bytes", "top_up_bytes", "used_bytes"].map(field => family.plan.shown(field)[2])
      if is_done[0] {
        expect is_done == [true, false, false, false] and shown == [40, 10, 45]
      } else {
        expect is_done[1] and is_done[2] != is_done[3] and shown == [34, 0, 0]
      }
    })

    expect adds_up()
  })
}

test "the holder and support page through one plan's top-ups, newest first, under their old names" {
  with_family((family, _) => {
    (plan, other) = (family.plan, new_family("bo"))
    first = top_up(plan.quota(family.tam_cap), "a", 5)
    expect top_up(plan.quota(family.teens), "b", 6).status() == 201
    expect top_up(plan.allowance(admin(), "roaming"), "c", 7).status() == 201
    expect top_up(other.plan.quota(other.teens), "d", 8).status() == 201
    expect plan.holder.patch(plan.path("/members/{family.tam}"), `{"name":"Tom"}`).status() == 204

    path = plan.path("/top-ups")
    for client in [plan.holder, new_staff("sam", :support)] {
      page = client.get("{path}?limit=2")
      expect listed(page).map(item => "{item.reference} {item.name} {item.allowance} {item.bytes}")
        == ["c roaming roaming 7", "b teens domestic 6"]
      expect client.get("{path}?after={page.text_at("next")}").json_at("items") == "[{first.body}]"
      expect listed(client.get("{path}?cycle=2")).is_empty()
      expect client.get("/plans/99/top-ups").status() == 404
    }

    expect first.text_at("name") == "Tam"
      and first.text_at("created_at").starts_with("2027-03-01T09")
    expect other.plan.holder.get(path).status() == 404

    // Removing a member removes their cap.
    expect plan.holder.delete(plan.path("/members/{family.tam}")).status() == 204
    expect listed(plan.holder.get(path)).map(item => item.status) == ["live", "live", "ended"]
  })
}
