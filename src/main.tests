// These tests run the real server beside an empty database, on a simulated network and clock.
import keys { FakeKeys }
import sql
import server/db { Schema }
import server/scenarios { anonymous }
import server/test_db

with scenarios

// The test database accepts any client, so its password is empty.
with Keys, KeyChecks = FakeKeys.with_keys([("DATABASE_URL", "".bytes)])

fn with_server(inserts: [Sql] = [], scene: fn()) {
  test_db.run(main, database.Migrations.steps, inserts: inserts, scene)
}

test "the front page says when there are no ordinances" {
  with_server(() => {
    expect anonymous().get("/").contains("No ordinances have been published")
  })
}

test "the front page lists the ordinances, with their text escaped" {
  with_server(["insert into ordinance (code, title) values ('8.04', '<b>Noise</b>')"], () => {
    expect anonymous().get("/").body.contains("&lt;b&gt;Noise&lt;/b&gt;")
  })
}

test "an unknown path gets a page" {
  with_server(() => {
    reply = anonymous().get("/nowhere")
    expect reply.status() == 404 and reply.contains("<h1>Page not found</h1>")
  })
}
