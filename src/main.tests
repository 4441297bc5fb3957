// These tests run the real server beside an empty database, on a simulated network and clock.
import keys { FakeKeys }
import sql
import server/db { Schema }
import server/scenarios { Reply, TestClient, anonymous, as_user, wait }
import server/test_db

with scenarios

// The test database accepts any client, so its password is empty.
with Keys, KeyChecks = FakeKeys.with_keys([("DATABASE_URL", "".bytes)])

fn with_server(inserts: [Sql] = [], scene: fn()) {
  settings = ["ADMIN_NAME=admin", "ADMIN_PASSWORD=admin-password-1"]
  test_db.run(main, database.Migrations.steps, settings: settings, inserts: inserts, scene)
}

fn try_sign_in(name: Str, password: Str) -> Reply {
  anonymous().post("/sign-in", "name={name}&password={password}", :form)
}

fn signed_in(name: Str) -> TestClient {
  as_user(name).with_login(try_sign_in(name, "{name}-password-1"))
}

test "the front page says when there are no ordinances" {
  with_server(() => {
    expect anonymous().get("/").contains("No ordinances have been published")
  })
}

test "the front page lists the ordinances, with their text escaped" {
  with_server(["insert into ordinance (code, title) values ('8.04', '<b>Noise</b>')"], () => {
    expect anonymous().get("/").body.contains("&lt;b&gt;Noise&lt;/b&gt;")
  })
}

test "an unknown path gets a page" {
  with_server(() => {
    reply = anonymous().get("/nowhere")
    expect reply.status() == 404 and reply.contains("<h1>Page not found</h1>")
  })
}

// ## Accounts

test "a clerk signs in and out" {
  with_server(() => {
    expect anonymous().get("/account").header("location") == "/sign-in"
    clerk = signed_in("admin")
    expect clerk.get("/account").status() == 200
    expect clerk.post("/sign-out", "", :form).status() == 303
    expect clerk.get("/account").header("location") == "/sign-in"
  })
}

test "a wrong password shows the form again, with the name" {
  with_server(() => {
    reply = try_sign_in("admin", "a-guess")
    expect reply.status() == 401 and reply.body.contains(`value="admin"`)
    expect reply.contains("role='alert'") and not reply.contains("set-cookie")
  })
}

test "a sign-in lasts for twelve hours" {
  with_server(() => {
    clerk = signed_in("admin")
    wait(11h)
    expect clerk.get("/account").status() == 200
    wait(61m)
    expect clerk.get("/account").status() == 303
  })
}
