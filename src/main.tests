// Scenes run the real server beside an empty database, on a simulated network and clock. Each
// begins on 2027-03-01, just after 09:00 UTC. Every module's scenes start here.
import server/db { Schema }
import server/scenarios { anonymous }
import server/test_db

pub fn with_server(scene: fn()) {
  settings: [Str] = ["ADMIN_NAME=admin", "ADMIN_PASSWORD=password of admin"]
  test_db.run(main, database.Migrations.steps, settings: settings, scene)
}

test "the server says when it's ready" with scenarios {
  with_server(() => { expect anonymous().get("/healthz").status() == 200 })
}
