// Scenes run the real server beside an empty database, on a simulated network and clock. Each
// begins on 2027-03-01, just after 09:00 UTC. Every module's scenes start here.
import sql
import server/db { Schema }
import server/scenarios { anonymous }
import server/test_db

const first_admin: [Str] = ["ADMIN_NAME=admin", "ADMIN_PASSWORD=password of admin"]

pub fn with_server(scene: fn()) {
  test_db.run(main, database.Migrations.steps, settings: first_admin, scene)
}

// The first build had this many migrations, and the last was "index_usage_event_by_outcome".
const steps_of_first_build = 15

// The server finds these rows in the first build's database, which has no check on usage, and
// knows nothing of removed members, top-ups or moves.
pub fn with_upgraded_server(rows: [Sql], autostart: Bool = true, scene: fn()) {
  steps = database.Migrations.steps[..steps_of_first_build]
  test_db.run(main, steps, autostart, settings: first_admin, inserts: rows, scene)
}

test "the server says when it's ready" with scenarios {
  with_server(() => { expect anonymous().get("/healthz").status() == 200 })
}
