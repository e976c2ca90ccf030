// Support staff look through a plan's events, as to explain a cut-off. Holders can't, since events
// say which apps a member used, and where.
import json { Json }
import sql { Row }
import server/db { Page, Tx }
import server/http { Staff }
import server/owned
import server/verbs { Verbs }
import ./access
import ./charging { Event, Outcome, Reason, Shortfalls }
import ./counting { Traits }

pub fn add_routes(edit router: http.Router<Text>) {
  router.query("GET /plans/:plan/events", list_events)
}

data Wanted is http.Query { outcome: Outcome? = none, member_id: Int? = none, id: Text? = none }
data EventRow is Row { id: Text, position: Int, event: Event }

data EventView is Json {
  id: Text,
  member_id: Int,
  bytes: Int,
  traits: Traits,
  meter_id: Int,
  received_at: Moment,
  cycle: Int,
  filter_id: Int?,
  filter_name: Text?,
  allowance: Text?,
  outcome: Outcome,
  reason: Reason?,
  path: List<Int>,
  shortfalls: Shortfalls,
}

// Newest first.
fn list_events(
  staff: Staff<Text>,
  edit tx: Tx,
  plan: Int,
  wanted: Wanted,
  paging: owned.Wanted<100>,
) -> Page<EventView> {
  var events = access.events_of_plan(edit tx, staff, plan)
  if wanted.outcome is some(outcome) { events = events.where("outcome = {outcome}") }
  if wanted.member_id is some(member_id) { events = events.where("member_id = {member_id}") }
  if wanted.id is some(id) { events = events.where("id = {id}") }
  page = tx.page<EventRow>(events, "position desc", paging.page())
  Page { items: page.items.map(row => view(row.id, row.event)), next: page.next }
}

fn view(id: Str, event: Event) -> EventView {
  EventView {
    id,
    member_id: event.usage.member_id,
    bytes: event.usage.bytes,
    traits: event.usage.traits,
    meter_id: event.arrival.meter_id,
    received_at: event.arrival.received_at,
    cycle: event.cycle,
    filter_id: event.filter_id,
    filter_name: event.filter_name,
    allowance: event.allowance,
    outcome: event.verdict.outcome,
    reason: event.verdict.reason,
    path: event.verdict.path.value,
    shortfalls: event.verdict.shortfalls.value,
  }
}
