// Saves filters.
import json
import server/scenarios { Reply, TestClient }
import /src/tree { Allowance, Name }
import ./people { admin }

// With no allowance, the filter excludes. With no name, it's named after its condition.
pub fn filter_json(
  priority: i32,
  condition: Name,
  allowance: Allowance?,
  allow_unsold: Bool? = none,
  name: Str? = none,
) -> Text {
  effect = if allowance is none { "exclude" } else { "count" }
  var body = json.object().put("name", name else condition).put("priority", priority)
  body = body.put("condition", condition).put("effect", effect)
  if allowance is some(counted) { body = body.put("allowance", counted) }
  if allow_unsold is some(flag) { body = body.put("allow_unsold", flag) }
  body.finish()
}

// Most scenes save their filters before they sell any plan.
pub fn save_filter(
  staff: TestClient,
  priority: i32,
  condition: Name,
  allowance: Allowance?,
) -> Reply {
  staff.post("/filters", filter_json(priority, condition, allowance, allow_unsold: true))
}

// Roaming counts against its own allowance, music is free at home, and the rest is domestic.
pub fn save_usual_filters() {
  operator = admin()
  expect save_filter(operator, 1, "roaming", "roaming").status() == 201
  expect save_filter(operator, 2, `category = "music"`, none).status() == 201
  expect save_filter(operator, 3, "true", "domestic").status() == 201
}
