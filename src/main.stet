// Charges data usage through a family plan's nested pools. Any number of copies can share the
// database. NOTES.md lists the rules that must always hold.
//
// Settings: DATABASE_URL, HOST, PORT, HOSTS, and ADMIN_NAME with ADMIN_PASSWORD for the first
// admin.

import cores
import settings
import system
import server/config
import server/db { Db }
import server/http
import server/members
import server/session
import server/session_sql
import ./access { Role }
import ./accounts
import ./arranging
import ./balances
import ./database
import ./events
import ./history
import ./meters
import ./plans
import ./resets
import ./saved_filters
import ./store
import ./top_up_routes

// Only these functions write to the app's tables. Those that aren't in `store` lock no plan, so
// keep them away from plans that exist.
claim never uses Db.write except [
  store.edit_as_holder,
  store.edit_as_operator,
  store.move_billing_day,
  store.book_limit,
  store.add_top_up,
  store.withdraw_top_up,
  store.record_event,
  store.reset_if_due,
  plans.sell_plan,
  saved_filters.add_routes,
  meters.add_routes,
]

// An event is judged by filters that were read under its plan's lock. Older ones might count it
// against a cap that's since been removed, which would cut the member off for no reason.
claim before saved_filters.rules(_) inside db.change { access.lock_plan(_, _) returned _ }

claim before store.reset_and_record(_, _, rules, _) inside db.change {
  last saved_filters.rules(_) returned current and identical(rules, current)
}

fn add_routes(edit router: http.Router<Text>) {
  accounts.add_routes(edit router)
  plans.add_routes(edit router)
  arranging.add_routes(edit router)
  top_up_routes.add_routes(edit router)
  balances.add_routes(edit router)
  saved_filters.add_routes(edit router)
  meters.add_routes(edit router)
  events.add_routes(edit router)
  history.add_routes(edit router)
  router.background(resets.run)
  router.health("/healthz", () => true)
}

fn main() {
  system.private_file_modes()
  host = settings.host("HOST") else "127.0.0.1"
  port = settings.port("PORT") else 8080
  http_config = http.Config { max_body: 65_536, staff_role: Int(Role.support) }
  http_config.validate(host)  // before the migrations, which can't be undone

  // Many events write one plan's rows at once, so they wait for its lock instead of conflicting.
  var opened = db.open_from_settings(db.all_read_committed())
  opened.migrate<database.Migrations>()
  with Db = opened {
    members.add_admin_from_env("ADMIN_NAME", "ADMIN_PASSWORD", database.accounts, Int(Role.admin))
  }

  cores.each(config.core_count(port), _ => {
    with Db = opened, session.Sessions = session_sql.in_db() {
      http.serve(host, port, http_config, access.sign_in, http.json_errors, add_routes)
    }
  })
}
