// What every page has in common.
import keys { FakeKeys }
import server/scenarios { anonymous }
import ./helpers/server { with_server }

with scenarios
with Keys, KeyChecks = FakeKeys.with_keys([("DATABASE_URL", "".bytes)])

test "an unknown path gets a page" {
  with_server(() => {
    reply = anonymous().get("/nowhere")
    expect reply.status() == 404 and reply.contains("<h1>Page not found</h1>")
  })
}
