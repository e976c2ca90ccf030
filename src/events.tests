import sql
import tasks
import server/scenarios { Reply, anonymous }
import server/test_db
import ./main { with_server }
import ./testing/families { new_family, with_family }
import ./testing/filtering { filter_json, save_filter }
import ./testing/metering { new_meter, send }
import ./testing/people { admin }
import ./testing/postgres { adds_up, held_up }
import ./testing/replies { is_conflict }
import ./testing/stories { Story, new_story_with_teens }

with scenarios

test "a charge reaches every enclosing pool, and is refused whole by any that's short" {
  with_family((family, meter) => {
    expect send(meter, "a", family.tam, 41).text_at("reason") == "no_headroom"
    expect send(meter, "b", family.tam, 35).text_at("outcome") == "charged"
    expect send(meter, "c", family.tia, 26).text_at("outcome") == "refused"
    expect send(meter, "d", family.gus, 66).text_at("outcome") == "refused"
    expect family.used() == [35, 35, 35, 0, 0, 0, 0, 0]

    expect send(meter, "e", family.gus, 65).text_at("outcome") == "charged"
    expect family.plan.shown("remaining_bytes") == [0, 25, 5, 40, 5, 25, 30, 20]
    expect family.plan.shown("available_bytes") == [0, 0, 0, 0, 0, 0, 30, 20]
    expect family.plan.change(family.teens, "limit_bytes", 34).text_at("code") == "below_usage"
    expect adds_up()
  })
}

test "filters send roaming to its own tree, and leave zero-rated apps uncounted" {
  with_family((family, meter) => {
    (music, abroad) = (Traits { roaming: false, category: "music" }, Traits { roaming: true })
    expect send(meter, "a", family.tam, 999, music).text_at("outcome") == "not_counted"
    expect send(meter, "b", family.tam, 7, abroad).text_at("outcome") == "charged"
    expect send(meter, "c", family.gus, 7, abroad).text_at("reason") == "no_cap"
    expect family.used() == [0, 0, 0, 0, 0, 0, 7, 7]
  })
}

test "an id gets its first answer again, from any meter and whatever has changed since" {
  with_family((family, meter) => {
    expect send(meter, "a", family.tam, 30).body == `{"outcome":"charged","is_repeat":false}`
    expect send(meter, "b", family.tam, 20).text_at("outcome") == "refused"
    expect family.plan.change(family.tam_cap, "limit_bytes", 60).status() == 204

    other = new_meter("South").client
    expect send(other, "a", family.tam, 30).body == `{"outcome":"charged","is_repeat":true}`
    expect send(other, "b", family.tam, 20).text_at("outcome") == "refused"
    for member in [family.tia, new_family("bo").tam, 999] {
      expect send(meter, "a", member, 30).text_at("code") == "id_reused"
    }

    plan = family.plan
    expect plan.holder.delete(plan.path("/members/{family.tam}")).status() == 204
    expect send(meter, "a", family.tam, 30).text_at("outcome") == "charged"
    expect send(meter, "c", family.tam, 1).text_at("reason") == "member_removed"
    expect family.used() == [30, 30, 0, 0, 0, 0]
  })
}

test "usage stays with the pools that it was recorded against" {
  with_family((family, meter) => {
    _ = send(meter, "a", family.tam, 10)
    expect family.plan.change(family.tam_cap, "parent_id", family.elders).status() == 204
    _ = send(meter, "b", family.tam, 5)
    expect family.used() == [15, 10, 15, 0, 5, 0, 0, 0] and adds_up()
  })
}

test "only a meter with a live key posts events, and only valid ones" {
  with_family((family, meter) => {
    revoked = new_meter("South")
    expect admin().delete(revoked.key_path).status() == 204
    for client in [anonymous(), family.plan.holder, admin(), revoked.client] {
      expect send(client, "a", family.tam, 1).status() == 401
    }

    valid = json.encode(NewEvent {
      id: "a",
      member_id: family.tam,
      bytes: 7,
      traits: Traits { roaming: false },
    })

    slips = [(":7", ":-7"), (":7", ":1000000000000001"), (`"a"`, `""`), (`"roaming":false`, "")]
    for (from, to) in slips {
      expect meter.post("/events", valid.replace(from, to)).status() == 400
    }

    expect test_db.rows("select id from usage_event").is_empty()
  })
}

test "charges that race for a pool's last bytes don't overdraw it" {
  with_family((family, meter) => {
    members = [family.tam, family.tia, family.tam, family.tia]
    simulate(only: [], () => {
      outcomes = tasks.map_index(4, i => send(meter, "e{i}", members[i], 20).text_at("outcome"))
      expect outcomes.sorted() == ["charged", "charged", "charged", "refused"]
    })

    expect family.used()[1] == 60 and adds_up()
  })
}

test "an id that's sent several times at once is charged once, even to different plans" {
  with_family((family, meter) => {
    other = new_family("bo")
    members = [family.tam, other.tam, family.tam, other.tam]
    simulate(only: [], () => {
      replies = tasks.map_index(4, i => send(meter, "a", members[i], 5))
      expect replies.map(reply => reply.status()).sorted() == [200, 200, 409, 409]
      expect replies.all(reply => reply.status() == 200 or reply.text_at("code") == "id_reused")
    })

    expect family.used()[0] + other.used()[0] == 5 and adds_up()
  })
}

test "whatever fails, an event that's sent again is charged once, at every level" {
  set_time_limit(5m)
  with_family((family, meter) => {
    _ = simulate(() => send(meter, "a", family.tam, 5))
    expect adds_up()
    expect send(meter, "a", family.tam, 5).text_at("outcome") == "charged"
    expect family.used() == [5, 5, 5, 0, 0, 0, 0, 0]
  })
}

test "a charge that races with a lower limit and a move is judged before or after each of them" {
  with_family((family, meter) => {
    plan = family.plan
    simulate(only: [], () => {
      is_done = tasks.map_index(3, i => match i {
        0 => send(meter, "a", family.tam, 30).text_at("outcome") == "charged"
        1 => plan.change(family.tam_cap, "limit_bytes", 29).status() == 204
        else => plan.change(family.tam_cap, "parent_id", family.elders).status() == 204
      })

      expect is_done[0] != is_done[1] and is_done[2]
      used = family.used()
      charged = if is_done[0] { 30 } else { 0 }
      expect used[0] == charged and used[2] == charged
      expect [used[1], used[4]].sorted() == [0, charged]  // the teens' pool or the elders'
    })

    expect adds_up()
  })
}

test "a member isn't cut off while their traffic is moved from one allowance to another" {
  with_family((family, meter) => {
    (plan, operator) = (family.plan, admin())
    filter = save_filter(operator, 0, "true", "domestic").int_at("id")

    // Tam has a cap in both, and loses the old one only once nothing counts against it.
    reply = held_up(
      "lock table usage_event",
      () => send(meter, "a", family.tam, 5),
      () => {
        expect operator.put("/filters/{filter}", filter_json(0, "true", "roaming")).status() == 204
        expect plan.holder.delete(plan.path("/quotas/{family.tam_cap}")).status() == 204
      },
    )

    expect reply.body == `{"outcome":"charged","is_repeat":false}`
    expect family.used() == [0, 0, 0, 0, 0, 5, 5]
  })
}

test "an event that races its member's removal is judged wholly before it or after it" {
  with_family((family, meter) => {
    plan = family.plan
    simulate(only: [], () => {
      (removal, reply) = tasks.all(
        () => plan.holder.delete(plan.path("/members/{family.tam}")),
        () => send(meter, "a", family.tam, 5),
      )

      expect removal.status() == 204
      is_charged = reply.text_at("outcome") == "charged"
      expect is_charged or reply.text_at("reason") == "member_removed"
      expect family.used()[..2] == if is_charged { [5, 5] } else { [0, 0] }
    })

    expect test_db.rows("select id from usage_event") == [[some("a")]] and adds_up()
  })
}

test "an event that has found its member is kept, if they're removed before it gets its turn" {
  with_family((family, meter) => {
    // These are a removal's own steps, which aren't committed until the event is waiting.
    removal: sql.Statement = """
      with locked as (select id from plan for update),
        caps as (delete from quota where member_id = {family.tam})
      delete from member where id = {family.tam} and plan_id in (select id from locked)
      """
    reply = held_up(removal, () => send(meter, "a", family.tam, 5), () => {})
    expect reply.body == `{"outcome":"refused","reason":"member_removed","is_repeat":false}`
    expect family.used() == [0, 0, 0, 0, 0, 0]
  })
}

// Sends an event of Tam's, with its traits written out as they're sent.
fn Story.post(self, id: Str, bytes: Int, traits: Str) -> Reply {
  body = json.object().put("id", id).put("member_id", @tam).put("bytes", bytes)
  @meter.post("/events", body.put("traits", json.decode<json.RawJson>(traits)).finish())
}

test "a repeat has the same traits, and one that's null is the same as one that's left out" {
  with_server(() => {
    story = new_story_with_teens()
    expect story.post("e1", 200, `{"roaming":false,"app":"clips"}`).body
      == `{"outcome":"charged","is_repeat":false}`
    expect story.post("e1", 200, `{"roaming":false,"app":"clips","country":null}`).body
      == `{"outcome":"charged","is_repeat":true}`
    for traits in [`{"roaming":false,"app":"maps"}`, `{"roaming":false}`] {
      expect is_conflict(story.post("e1", 200, traits), "id_reused")
    }
  })
}

test "an event of no bytes fits a full cap, and an empty or unknown trait doesn't use up its id" {
  with_server(() => {
    story = new_story_with_teens()
    expect story.outcome("e1", 200) == "charged"
    for traits in [`{"roaming":false,"country":""}`, `{"roaming":false,"network":"5g"}`] {
      expect story.post("e2", 0, traits).status() == 400
    }

    expect story.post("e2", 0, `{"roaming":false}`).body
      == `{"outcome":"charged","is_repeat":false}`
    expect story.post("e3", 1, `{"roaming":false}`).text_at("reason") == "no_headroom"
  })
}
