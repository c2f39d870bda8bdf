// Starts the real server beside an empty database, on a simulated network and clock. The clock
// starts on 2027-03-01, just after 09:00 UTC. The tests that do that are in scenes/, by subject.
import server/db { Schema }
import server/test_db

pub fn with_server(scene: fn()) { test_db.run(main, database.Migrations.steps, scene) }
