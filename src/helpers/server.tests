// Runs the real server beside an empty database, on a simulated network and clock. A file whose
// tests do that says `with scenarios`, and gives DATABASE_URL an empty key, since the test database
// accepts any client.
import sql
import time
import server/db { Schema }
import server/scenarios { start, wait }
import server/test_db
import ../database
import ../main

// The migrations that older builds had run. Given one of these, `with_server` adds its rows to that
// build's database, and the server then upgrades it.
pub const before_admin_ranks: [db.Step] = database.Migrations.steps[..10]
pub const before_the_record: [db.Step] = database.Migrations.steps[..11]
pub const before_renamings: [db.Step] = database.Migrations.steps[..18]

pub fn with_server(
  inserts: [Sql] = [],
  admin: Str = "admin",
  migrated: [db.Step] = database.Migrations.steps,
  scene: fn(),
) {
  (name, password) = ("ADMIN_NAME={admin}", "ADMIN_PASSWORD={admin}-password-1")
  test_db.run(main.main, migrated, settings: [name, password], inserts: inserts, scene)
}

pub fn restart_with(admin: Str, password: Str? = none) {
  start(["ADMIN_NAME={admin}", "ADMIN_PASSWORD={password else "{admin}-password-1"}"])
}

pub fn wait_until(moment: Str) {
  wait((time.parse(moment) else panic("a test names a real time")) - Clock.now())
}

// Sends a statement straight to the database, as another program could.
pub fn run_sql(statement: sql.Statement) {
  with db.Pool = db.new_pool(), db.Db = test_db.of_scene() { _ = db.execute(statement) }
}

pub fn stored_schedules() -> Int {
  test_db.rows("select number from entry where effective_on is not null").size
}

pub fn stored_entries() -> Int { test_db.rows("select number from entry").size }
