// Operator staff register network meters, and give each its own keys.
import error
import json { Json }
import sql { Row }
import server/account
import server/api_keys_sql
import server/auth
import server/db { Page, Tx }
import server/http { Created, Request, Response, Staff }
import server/idempotency_sql
import server/members
import server/owned
import server/row
import server/verbs { Verbs }
import ./access { Operator }
import ./added { Added }
import ./database { accounts }
import ./tree { Name }

pub fn add_routes(edit router: http.Router<Text>) {
  router.read("GET /meters", list_meters)
  router.change("POST /meters", add_meter)
  router.read("GET /meters/:id/keys", list_keys)
  router.with(members.slow, group => group.write("POST /meters/:id/keys", add_key))
  router.write("DELETE /meters/:id/keys/:key", revoke_key)
}

data ListedMeter is Json, Row { id: Int, name: Name }

fn list_meters(staff: Staff<Text>, paging: owned.Wanted<100>) -> Page<ListedMeter> {
  db.page<ListedMeter>(access.visible_meters(staff), "id", paging.page())
}

data NewMeter is Json { name: Name }

fn add_meter(operator: Operator, edit tx: Tx, new: NewMeter) -> Created<Added> {
  Created(
    row.required(
      tx.execute_one<Added>(
        "insert into {access.meters_for(operator)} (name) values ({new.name}) returning id"
      )
    )
  )
}

data Keys is Json { items: List<api_keys_sql.Key> }

fn list_keys(operator: Operator, id: Int) -> Keys {
  _ = error.found(db.one<Int>("select id from {access.meters_for(operator)} where id = {id}"))
  Keys { items: api_keys_sql.list_device_keys("{id}") }
}

data NewKey is Json { password: account.Password }

// A key outlasts the session that makes it, so this asks for the operator's password.
fn add_key(operator: Operator, request: Request, id: Int, form: NewKey) -> Response {
  caller = http.caller_of_staff(operator.staff)
  members.confirm_caller(request, caller, form.password, accounts)
  idempotency_sql.write(request, caller, tx => {
    meter = error.found(tx.find<ListedMeter>(access.meters_for(operator), id))
    token = auth.new_prefixed_token("meter_")
    options = api_keys_sql.Options { sessions: accounts.sessions() }
    rights = api_keys_sql.device_key_rights("{meter.id}")
    key = api_keys_sql.add(edit tx, caller, meter.name, token, options, rights)
    http.json(201, json.encode(key)).with_token("key", token)
  })
}

// A mistyped id gets 404, so that nobody takes a live key for revoked.
fn revoke_key(_: Operator, id: Int, key: Str) {
  _ = error.found(api_keys_sql.list_device_keys("{id}").find_where(listed => listed.id == key))
  db.transaction(tx => api_keys_sql.revoke_device_keys(edit tx, "{id}", key))
}
