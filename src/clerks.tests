// Who may remove whom, as admins follow one another on one database.
import keys { FakeKeys }
import sql
import server/db
import server/scenarios { TestClient, start }
import server/test_db
import ./main {
  add_clerk, ask_for_review, between, calculate, press_publish, publish, removal_path, signed_in,
  stored_schedules, try_sign_in, with_server, words,
}

with scenarios
with Keys, KeyChecks = FakeKeys.with_keys([("DATABASE_URL", "".bytes)])

const ordinance: Sql = "insert into ordinance (code, title) values ('8.04', 'Noise')"

fn restart_with(admin: Str, password: Str? = none) {
  start(["ADMIN_NAME={admin}", "ADMIN_PASSWORD={password else "{admin}-password-1"}"])
}

fn can_sign_in(name: Str) -> Bool { try_sign_in(name, "{name}-password-1").status() == 303 }

fn post_removal(by: TestClient, name: Str) -> Int {
  by.post(removal_path(name), "", :form).status()
}

// The names that have a Remove button on this admin's page of clerks, in alphabetical order.
fn removable_by(admin: TestClient) -> List<Text> {
  page = admin.get("/clerks")
  expect page.status() == 200
  rows = between(page.body, "<tr><td>", "</tr>").filter(row => row.contains(">Remove</button>"))
  rows
    .map(row => {
      name = copy row.cut('<').0
      expect row.contains(removal_path(name))
      name
    })
    .sorted()
}

test "a new admin removes the old one, who then stays out" {
  with_server([ordinance], "first", () => {
    (first, ann) = (signed_in("first"), add_clerk("ann", "first"))
    expect publish(first, "2027-03-01", "50").status() == 303
    restart_with("second")
    second = signed_in("second")
    expect removable_by(second) == ["ann", "first"] and removable_by(first) == ["ann"]

    expect post_removal(first, "second") == 403
    expect post_removal(second, "second") == 403
    expect post_removal(ann, "first") == 403
    expect can_sign_in("first") and can_sign_in("second") and can_sign_in("ann")

    review = ask_for_review(first, "2027-03-02", "90")
    expect post_removal(second, "first") == 303
    expect press_publish(first, review).status() == 401 and stored_schedules() == 1
    expect not can_sign_in("first") and can_sign_in("ann")
    expect words(calculate("2027-03-01 to 2027-03-02")).ends_with("Total 2 $100.00")

    restart_with("first")
    expect not can_sign_in("first") and removable_by(second) == ["ann"]

    restart_with("ann", "from-the-settings")
    expect try_sign_in("ann", "from-the-settings").status() == 401
    expect signed_in("ann").get("/clerks").status() == 403
  })
}

test "admins whom an older build added are in the order that they came" {
  with_server([], "zed", () => {
    for name in ["amy", "max"] { restart_with(name) }

    // An older build gave every admin the same role.
    with db.Pool = db.new_pool(), db.Db = test_db.of_scene() {
      expect db.execute("update st_member set role = 1") == 3
    }

    restart_with(each("zed", "max"))
    expect removable_by(signed_in("zed")).is_empty()
    expect removable_by(signed_in("amy")) == ["zed"]
    expect removable_by(signed_in("max")) == ["amy", "zed"]

    restart_with("bea")
    expect removable_by(signed_in("bea")) == ["amy", "max", "zed"]
    expect post_removal(signed_in("amy"), "max") == 403
    expect post_removal(signed_in("amy"), "zed") == 303
  })
}
