import ./counting { rule }
import ./tree { household, sample_plan, teen, teen_cap, teens }

fn send(
  edit books: Books,
  bytes: ByteCount,
  traits: Traits = Traits { roaming: false },
) -> Verdict {
  rules = [rule("roaming", "away"), rule(`app = "chat"`, none), rule(`app != "maps"`, "home")]
  arrival = Arrival { plan_id: 1, meter_id: 1, received_at: Moment.epoch() }
  _ = books.record(Usage { member_id: teen, bytes, traits }, rules, arrival)
  (books.event else panic("the event wasn't kept")).verdict
}

fn used(books: Books) -> List<Int> { books.plan.quotas.map((_, quota) => Int(quota.used_bytes)) }

test "a charge that just fits is recorded against the cap and each pool above it" {
  var books = Books { plan: sample_plan() }
  expect send(edit books, 40)
    == Verdict { outcome: :charged, path: json.AsText([teen_cap, teens, household]) }
  expect used(books) == [40, 40, 40, 0]
}

test "a charge is refused whole if any one level is a byte short, and that level is named" {
  (id, name) = each((teen_cap, "Tam"), (teens, "Teens"), (household, "home"))
  var books = Books { plan: sample_plan() }
  books.plan.quotas[id].limit_bytes = 9
  verdict = send(edit books, 10)
  expect verdict.outcome is :refused and verdict.reason == :no_headroom
  expect verdict.shortfalls.value.value
    == [Shortfall { quota_id: id, name, limit_bytes: 9, used_bytes: 0 }]
  expect used(books) == [0, 0, 0, 0]
}

test "a top-up gives headroom to its own level alone, and a shortfall shows it" {
  var books = Books { plan: sample_plan() }
  books.plan.quotas[teen_cap].top_up_bytes = 30
  var over = copy books
  expect send(edit over, 71).shortfalls.value.value == [
    Shortfall { quota_id: teen_cap, name: "Tam", limit_bytes: 40, top_up_bytes: 30, used_bytes: 0 },
    Shortfall { quota_id: teens, name: "Teens", limit_bytes: 60, top_up_bytes: 0, used_bytes: 0 },
  ]

  expect send(edit books, 60).outcome is :charged and used(books) == [60, 60, 60, 0]
}

test "an event that's excluded, or passes no filter, changes no balance" {
  var books = Books { plan: sample_plan() }
  expect send(edit books, 5, Traits { roaming: false, app: each("chat", "maps") }).outcome
    is :not_counted
  expect used(books) == [0, 0, 0, 0]
}

test "roaming with no roaming cap is refused, and doesn't fall back on another allowance" {
  var books = Books { plan: sample_plan() }
  expect send(edit books, 5, Traits { roaming: true })
    == Verdict { outcome: :refused, reason: :no_cap }
  expect used(books) == [0, 0, 0, 0]
}

test "a repeat is charged once, and a different event can't take its id" {
  var books = Books { plan: sample_plan() }
  expect send(edit books, 5) == send(edit books, 5)
  expect send(edit books, 6) fails error.Error { status: 409, .. }
  expect used(books) == [5, 5, 5, 0]
}
