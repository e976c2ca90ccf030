import ./counting { rule }
import ./tree { household, sample_plan, teen, teen_cap, teens }

fn send(
  edit loaded: PlanWithEvent,
  bytes: ByteCount,
  traits: Traits = Traits { roaming: false },
) -> Verdict {
  rules = [rule("roaming", "away"), rule(`app = "chat"`, none), rule(`app != "maps"`, "home")]
  arrival = Arrival { plan_id: 1, meter_id: 1, received_at: Moment.epoch() }
  _ = loaded.record(Usage { member_id: teen, bytes, traits }, rules, arrival)
  (loaded.event else panic("the event wasn't kept")).verdict
}

fn used(loaded: PlanWithEvent) -> List<Int> {
  loaded.plan.quotas.map((_, quota) => Int(quota.used_bytes))
}

test "a charge that just fits is recorded against the cap and each pool above it" {
  var loaded = PlanWithEvent { plan: sample_plan() }
  expect send(edit loaded, 40)
    == Verdict { outcome: :charged, path: json.AsText([teen_cap, teens, household]) }
  expect used(loaded) == [40, 40, 40, 0]
}

test "a charge is refused whole if any one level is a byte short, and that level is named" {
  (id, name) = each((teen_cap, "Tam"), (teens, "Teens"), (household, "home"))
  var loaded = PlanWithEvent { plan: sample_plan() }
  loaded.plan.quotas[id].limit_bytes = 9
  verdict = send(edit loaded, 10)
  expect verdict.outcome is :refused and verdict.reason == :no_headroom
  expect verdict.shortfalls.value.value
    == [Shortfall { quota_id: id, name, limit_bytes: 9, used_bytes: 0 }]
  expect used(loaded) == [0, 0, 0, 0]
}

test "a top-up gives headroom to its own level alone, and a shortfall shows it" {
  var loaded = PlanWithEvent { plan: sample_plan() }
  loaded.plan.quotas[teen_cap].top_up_bytes = 30
  var over = copy loaded
  expect send(edit over, 71).shortfalls.value.value == [
    Shortfall { quota_id: teen_cap, name: "Tam", limit_bytes: 40, top_up_bytes: 30, used_bytes: 0 },
    Shortfall { quota_id: teens, name: "Teens", limit_bytes: 60, top_up_bytes: 0, used_bytes: 0 },
  ]

  expect send(edit loaded, 60).outcome is :charged and used(loaded) == [60, 60, 60, 0]
}

test "an event that's excluded, or passes no filter, changes no balance" {
  var loaded = PlanWithEvent { plan: sample_plan() }
  expect send(edit loaded, 5, Traits { roaming: false, app: each("chat", "maps") }).outcome
    is :not_counted
  expect used(loaded) == [0, 0, 0, 0]
}

test "roaming with no roaming cap is refused, and doesn't fall back on another allowance" {
  var loaded = PlanWithEvent { plan: sample_plan() }
  expect send(edit loaded, 5, Traits { roaming: true })
    == Verdict { outcome: :refused, reason: :no_cap }
  expect used(loaded) == [0, 0, 0, 0]
}

test "a repeat is charged once, and a different event can't take its id" {
  var loaded = PlanWithEvent { plan: sample_plan() }
  expect send(edit loaded, 5) == send(edit loaded, 5)
  expect send(edit loaded, 6) fails error.Error { status: 409, .. }
  expect used(loaded) == [5, 5, 5, 0]
}
