pub fn rule(condition: Str, allowance: Allowance?) -> Rule {
  Rule { id: 1, name: "a filter", condition: filters.parse(condition), allowance }
}

test "the first filter that an event passes decides" {
  rules = [rule("roaming", "away"), rule(`category = "music"`, none), rule("bytes > 5", "home")]
  expect first_passed(rules, fields_of(9, Traits { roaming: true, category: "music" })) == 0
  expect first_passed(rules, fields_of(9, Traits { roaming: false, category: "music" })) == 1
  expect first_passed(rules, fields_of(9, Traits { roaming: false })) == 2
  expect first_passed(rules, fields_of(5, Traits { roaming: false })) is none
  expect first_passed([], fields_of(9, Traits { roaming: false })) is none
}

test "a filter sees each trait under its own name" {
  fields = fields_of(7, Traits { roaming: true, category: "video", app: "clips", country: "FR" })
  condition = `bytes = 7 and roaming and category = "video" and app = "clips" and country = "FR"`
  expect rule(condition, none).passes(fields)
}

test "a trait that's left out isn't equal to any text" {
  fields = fields_of(1, Traits { roaming: false })
  expect rule(`category not in ("music", "chat") and app = null`, none).passes(fields)
  expect not rule(`country = "FR"`, none).passes(fields)
}

test "a condition that can't be tested is refused, even if an earlier part would decide" {
  part = each("", "colour = 1", `roaming = "yes"`, "app > 3", `app in ("a", 3)`, "app", "x.any()")
  condition = each("{part}", "true or {part}", "false and {part}")
  expect check_condition(condition) fails error.Error { status: 400, .. }
}

test "a condition that's accepted is true or false of every event" {
  operands = ["bytes", "roaming", "app", "colour", "3", "2.5", `"a"`, "true", "null", "2027-01-01"]
  events = [
    fields_of(0, Traits { roaming: false }),
    fields_of(3, Traits { roaming: true, app: "b" }),
    fields_of(1_000_000_000_000_000, Traits { roaming: true, app: "a" }),
  ]

  var accepted = 0
  for left in operands {
    for right in operands {
      var parts = ["=", "!=", "<", ">=", "contains", "like"].map(op => "{left} {op} {right}")
      parts.append(["{left} in ({right})", "{left} in (\"a\", {right})", "{left} in (0, {right})"])
      for part in parts {
        condition = "not roaming or {part}"
        check_condition(condition) catch _ { continue }
        accepted += 1
        for fields in events { expect filters.parse(condition).matches(fields) is not none }
      }
    }
  }

  expect accepted > 50
}

test "however deeply a condition is nested, it's refused or it can be tested" {
  depth = each(10, 30, 60, 120, 200)
  condition =
    each("not ".repeat(depth) + "roaming", "(".repeat(depth) + "roaming" + ")".repeat(depth))
  check_condition(condition) catch error.Error { status: 400, .. } { return }
  expect filters.parse(condition).matches(fields_of(1, Traits { roaming: true })) is not none
}
