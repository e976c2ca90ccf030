// Makes, withdraws and lists top-ups.
import json { Json }
import server/scenarios { Reply }
import ./selling { Handle }

pub fn top_up(handle: Handle, reference: Str, bytes: Int) -> Reply {
  body = json.object().put("reference", reference).put("bytes", bytes).finish()
  handle.client.post("{handle.path}/top-ups", body)
}

pub fn withdraw(handle: Handle, id: Int) -> Reply {
  handle.client.delete("{handle.path}/top-ups/{id}")
}

// `two_worlds` takes many minutes to guess ids that agree for these, so its scenes send them
// instead.
pub const withdrawal_routes: [Str] = [
  "DELETE /plans/:plan/allowances/:allowance/top-ups/:top_up",
  "DELETE /plans/:plan/quotas/:id/top-ups/:top_up",
]

pub data Listed is Json {
  id: Int,
  reference: Text,
  quota_id: Int,
  allowance: Text,
  name: Text,
  bytes: Int,
  cycle: Int,
  status: Text,
}

pub fn listed(page: Reply) -> List<Listed> { json.decode<List<Listed>>(page.json_at("items")) }
