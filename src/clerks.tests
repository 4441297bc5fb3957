// Adding and removing clerks, and who may remove whom as admins follow one another.
import keys { FakeKeys }
import sql
import tasks
import server/scenarios {
  Reply, TestClient, anonymous, as_user, checkpoint, move_clock, start, wait,
}
import server/test_db
import ./helpers/fixtures { backdated, no_schedules }
import ./helpers/look_alikes { Code, Codes, as_seen }
import ./helpers/pages { between, words }
import ./helpers/requests {
  add_clerk, ask_for_review, calculate, press_publish, publish, removal_path, signed_in,
  try_sign_in,
}
import ./helpers/server { before_admin_ranks, restart_with, run_sql, stored_schedules, with_server }

with scenarios
with Keys, KeyChecks = FakeKeys.with_keys([("DATABASE_URL", "".bytes)])

fn can_sign_in(name: Str) -> Bool { try_sign_in(name, "{name}-password-1").status() == 303 }

fn post_removal(by: TestClient, name: Str) -> Int {
  by.post(removal_path(name), "", :form).status()
}

// The names that have a Remove button on this admin's page of clerks, in alphabetical order.
fn removable_by(admin: TestClient) -> List<Text> {
  page = admin.get("/clerks")
  expect page.status() == 200
  rows = between(page.body, "<tr><td>", "</tr>").filter(row => row.contains(">Remove</button>"))
  rows
    .map(row => {
      name = copy row.cut('<').0
      expect row.contains(removal_path(name))
      name
    })
    .sorted()
}

test "a clerk can publish until an admin removes them, and their schedules stay" {
  with_server([backdated], () => {
    (ann, admin) = (add_clerk("ann"), signed_in("admin"))
    expect publish(ann, "2027-01-01", "1").status() == 303
    expect admin.get("/clerks").contains(removal_path("ann"))
    expect admin.post(removal_path("ann"), "", :form).status() == 303
    expect publish(ann, "2027-02-01", "1").status() == 401 and stored_schedules() == 3
    expect try_sign_in("ann", "ann-password-1").status() == 401
  })
}

test "only an admin manages clerks, and an admin can't remove themselves" {
  with_server(() => {
    (ann, _) = (add_clerk("ann"), add_clerk("bo"))
    expect ann.get("/clerks").status() == 403 and not ann.get("/account").contains("/clerks")
    expect ann.post(removal_path("bo"), "", :form).status() == 403
    expect ann.post("/clerks", "name=cy&password=cy-password-1", :form).status() == 403
    expect anonymous().post("/clerks", "name=cy&password=cy-password-1", :form).status() == 401
    expect signed_in("admin").post(removal_path("admin"), "", :form).status() == 403
  })
}

test "a bad name or a short password shows the form again" {
  with_server(() => {
    admin = signed_in("admin")
    taken = admin.post("/clerks", "name=Admin&password=another-password", :form)
    expect taken.status() == 409 and taken.contains("Another clerk has that name.")
    expect admin.post("/clerks", "name=a/b&password=another-password", :form).contains("no slash")
    short = admin.post("/clerks", "name=ann&password=short", :form)
    expect short.status() == 400 and short.body.contains(`value="ann"`)
  })
}

test "a new admin removes the old one, who then stays out" {
  with_server([no_schedules], "first", () => {
    (first, ann) = (signed_in("first"), add_clerk("ann", "first"))
    expect publish(first, "2027-03-01", "50").status() == 303
    restart_with("second")
    second = signed_in("second")
    expect removable_by(second) == ["ann", "first"] and removable_by(first) == ["ann"]

    expect post_removal(first, "second") == 403
    expect post_removal(second, "second") == 403
    expect post_removal(ann, "first") == 403
    expect can_sign_in("first") and can_sign_in("second") and can_sign_in("ann")

    review = ask_for_review(first, "2027-03-02", "90")
    expect post_removal(second, "first") == 303
    expect press_publish(first, review).status() == 401 and stored_schedules() == 1
    expect not can_sign_in("first") and can_sign_in("ann")
    expect words(calculate("2027-03-01 to 2027-03-02")).ends_with("Total 2 $100.00")

    restart_with("first")
    expect not can_sign_in("first") and removable_by(second) == ["ann"]

    restart_with("ann", "from-the-settings")
    expect try_sign_in("ann", "from-the-settings").status() == 401
    expect signed_in("ann").get("/clerks").status() == 403
  })
}

// An older build gave every admin the same role. By their ids, zed came first, and then amy and
// max.
const old_members: Sql = """
  insert into st_member (id, name, login_name, role, stamp) values
    ('m0668000000000003aaaaaaaaaaaaaaaa', 'max', 'max', 1, 'x'),
    ('m0668000000000001cccccccccccccccc', 'zed', 'zed', 1, 'x'),
    ('m0668000000000004aaaaaaaaaaaaaaaa', 'ann', 'ann', 0, 'x'),
    ('m0668000000000002bbbbbbbbbbbbbbbb', 'amy', 'amy', 1, 'x')
  """

test "admins whom an older build added are in the order that they came" {
  with_server([old_members], "bea", migrated: before_admin_ranks, () => {
    // Only a hash from this run can match, so they all get bea's.
    run_sql("update st_member set stamp = (select stamp from st_member where name = 'bea')")

    [zed, amy, max, ann] = ["zed", "amy", "max", "ann"].map(name => {
      as_user(name).with_login(try_sign_in(name, "bea-password-1"))
    }) else panic("there are four")

    restart_with(each("zed", "max"))
    expect ann.get("/clerks").status() == 403
    expect removable_by(zed) == ["ann"]
    expect removable_by(amy) == ["ann", "zed"]
    expect removable_by(max) == ["amy", "ann", "zed"]
    expect removable_by(signed_in("bea")) == ["amy", "ann", "max", "zed"]
    expect post_removal(amy, "max") == 403 and post_removal(amy, "zed") == 303
  })
}

test "someone who has been removed changes nothing, by any form" {
  with_server([no_schedules], "first", () => {
    (first, _) = (signed_in("first"), add_clerk("ann", "first"))
    expect publish(first, "2026-01-01", "50").status() == 303
    restart_with("second")
    path = each(
      "/ordinances",
      "/ordinances/1",
      "/ordinances/1/schedules",
      "/ordinances/1/schedules/1/correct",
      "/ordinances/1/schedules/1/withdraw",
      "/clerks",
      removal_path("ann"),
      "/account/password",
    )

    body = [
      "code=9&title=Forged&effective_on=2027-01-01&fine=1&reason=x&step=publish",
      "name=mole&password=mole-password-1&old_password=first-password-1&new_password=a-better-one",
    ].join("&")

    // The server lets this post in before the removal, and has the rest of it only afterward.
    // The library answers that with 503, as it does after a sign-out.
    statuses = tasks.map_index(2, i => {
      if i == 0 {
        return first.with_slow_body(10s).post(path, body, :form).status()
      }

      wait(2s)
      post_removal(signed_in("second"), "first")
    })

    expect statuses == [503, 303] and first.post(path, body, :form).status() == 401
    expect test_db.rows("select name from st_member order by name") == [["ann"], ["second"]]
    expect test_db.rows("select code from ordinance") == [["8.04"]]
    expect test_db.rows("select number from entry") == [["1"]]
  })
}

test "a post that races its sender's removal is never saved after it" {
  with_server([no_schedules], "first", () => {
    first = signed_in("first")
    restart_with("second")
    (second, path) = (signed_in("second"), each("/ordinances/1/schedules", "/clerks"))
    body = "effective_on=2027-01-01&fine=1&step=publish&name=mole&password=mole-password-1"
    counts = simulate(only: [], () => {
      tasks.map_index(2, i => {
        if i == 0 {
          _ = first.post(path, body, :form)
        } else {
          expect post_removal(second, "first") == 303
        }

        stored_schedules() + test_db.rows("select id from st_member where name = 'mole'").size
      })
    })

    expect counts[0] == counts[1]
  })
}

test "when admins remove each other at once, the newest is left" {
  with_server([], "first", () => {
    for name in ["second", "third"] { restart_with(name) }
    names = ["first", "second", "third"]
    (admins, paths) = (names.map(name => signed_in(name)), names.map(name => removal_path(name)))
    statuses = simulate(only: [], () => {
      tasks.map_index(9, i => admins[i / 3].post(paths[i % 3], "", :form).status())
    })

    expect statuses.count(status => status == 303) == 2
    expect statuses.all(status => status is 303 | 401 | 403 | 404)
    expect test_db.rows("select name from st_member") == [["third"]]
  })
}

test "a start that's cut short never leaves the new admin below the old" {
  with_server([], "first", () => {
    first = signed_in("first")
    simulate(only: [:crash, :lost_reply], () => restart_with("second"))
    expect removable_by(first).is_empty()
    restart_with("second")
    expect removable_by(first).is_empty() and removable_by(signed_in("second")) == ["first"]
  })
}

// ## Names that look alike

fn post_clerk(admin: TestClient, name: Str) -> Reply {
  admin.post("/clerks", "name={name.percent_encode()}&password=a-first-password", :form)
}

fn stored_names() -> List<Text> {
  test_db.rows("select name from st_member").map(row => copy (row[0] else "")).sorted()
}

test "a name that looks like a present clerk's is refused, until that clerk has been removed" {
  with_server(() => {
    admin = signed_in("admin")
    expect post_clerk(admin, "Ann Lee").status() == 303
    twin = post_clerk(admin, "Ann  Lee")
    expect twin.status() == 409 and twin.contains("Another clerk has that name.")
    expect twin.body.contains(`value="Ann  Lee"`) and stored_names() == ["Ann Lee", "admin"]
    expect post_clerk(admin, "AnnLee").status() == 303

    expect post_removal(admin, "ann lee") == 303
    expect post_clerk(admin, each("Ann Lee", "Ann  Lee")).status() == 303
  })
}

// The accounts library takes no name that has an odd space, one at either end, or an unseen
// character.
fn is_well_formed(name: Code) -> Bool {
  not as_seen(name).is_empty()
    and name.first() != :space
    and name.last() != :space
    and not name.any(piece => piece is :no_break_space | :thin_space | :zero_width | :soft_hyphen)
}

test "an account is added only if its name can be told from every other" (
  names: Codes,
  by_settings: Bool,
) {
  with_server(() => {
    admin = signed_in("admin")
    var added: List<Text> = ["admin"], taken = List<Text>()
    for name in names {
      (typed, seen) = (name.map(piece => piece.typed).join(""), as_seen(name))
      expected = if taken.has(seen) { 409 } else if is_well_formed(name) { 303 } else { 400 }
      if by_settings {
        restart_with(typed)
      } else {
        expect post_clerk(admin, typed).status() == expected
      }

      if expected == 303 {
        added.push(typed)
        taken.push(seen)
      }

      expect stored_names() == added.sorted()
    }
  })
}

test "of names that look alike and are added at once, one is saved" {
  with_server(() => {
    (admin, names) = (signed_in("admin"), ["Ann Lee", "Ann  Lee", "ann   lee"])
    statuses =
      simulate(only: [], () => tasks.map_index(3, i => post_clerk(admin, names[i]).status()))
    expect statuses.sorted() == [303, 409, 409] and stored_names().size == 2
  })
}

test "a name in the settings that looks like a clerk's adds nobody while that clerk is present" {
  with_server(() => {
    admin = signed_in("admin")
    expect post_clerk(admin, "Ann Lee").status() == 303
    since = checkpoint()
    restart_with("Ann  Lee")
    expect stored_names() == ["Ann Lee", "admin"] and since.was_logged("the admin can't be added")

    expect post_removal(admin, "ann lee") == 303
    restart_with("Ann  Lee")
    expect stored_names() == ["Ann  Lee", "admin"]
  })
}

test "clerks whose names already look alike can still sign in" {
  with_server(() => {
    run_sql("""
      insert into st_member (id, name, login_name, role, stamp)
      select twin.id, twin.name, lower(twin.name), 0, stamp from st_member, (values
        ('m0668000000000001aaaaaaaaaaaaaaaa', 'Ann Lee'),
        ('m0668000000000002aaaaaaaaaaaaaaaa', 'Ann  Lee')) twin (id, name)
      """)

    restart_with("admin")
    expect try_sign_in(each("Ann+Lee", "Ann++Lee"), "admin-password-1").status() == 303
    expect post_clerk(signed_in("admin"), "bo").status() == 303
  })
}

// ## A model

// There are few names, so that they're often used again.
type Name = first | ann | bo | cy

// Picks one of the accounts that there have ever been, counting back from the latest.
type Pick = Int where 0 <= it < 6

type Step =
  | restart(admin: Name, clock_is_behind: Bool)
  | add(by: Pick, name: Name)
  | remove(by: Pick, whom: Pick)
  | publish(by: Pick)

type Steps = List<Step> where 1 <= it.size <= 12

// `client` signed in when the account was added, and is kept after it's removed.
data Account {
  name: Name,
  is_admin: Bool,
  client: TestClient,
  removal: Text,
  is_gone: Bool = false,
}

fn Account.new(name: Name, is_admin: Bool) -> Account {
  Account { name, is_admin, client: signed_in(name.name), removal: removal_path(name.name) }
}

// The accounts are in the order that they were added. `named` is all that the settings have had.
data Town { accounts: List<Account>, named: List<Name>, schedules: Int = 0 }

fn Town.place(self, pick: Pick) -> Int { @accounts.size - 1 - pick % @accounts.size }

fn Town.has(self, name: Name) -> Bool {
  @accounts.any(account => account.name == name and not account.is_gone)
}

fn Town.status_of_removal(self, by: Int, whom: Int) -> Int {
  if @accounts[by].is_gone { return 401 }
  if not @accounts[by].is_admin { return 403 }
  if @accounts[whom].is_gone { return 404 }
  if @accounts[whom].is_admin and whom >= by { 403 } else { 303 }
}

fn Town.take_step(edit self, step: Step) {
  match step {
    :restart(admin, clock_is_behind) => {
      if clock_is_behind { move_clock(0s - 10m) }
      restart_with(admin.name)
      if not @named.has(admin) and not @has(admin) { @accounts.push(Account(admin, true)) }
      @named.push(admin)
    }
    :add(by, name) => {
      Account { client, is_admin, is_gone, .. } = @accounts[@place(by)]
      expected = if is_gone {
        401
      } else if not is_admin {
        403
      } else if @has(name) {
        409
      } else {
        303
      }

      body = "name={name}&password={name}-password-1"
      expect client.post("/clerks", body, :form).status() == expected
      if expected == 303 { @accounts.push(Account(name, false)) }
    }
    :remove(by, whom) => {
      (caller, target) = (@place(by), @place(whom))
      expected = @status_of_removal(caller, target)
      expect @accounts[caller].client.post(@accounts[target].removal, "", :form).status()
        == expected
      if expected == 303 { @accounts[target].is_gone = true }
    }
    :publish(by) => {
      Account { client, is_gone, .. } = @accounts[@place(by)]
      status = publish(client, "{2000 + @schedules}-01-01", "1").status()
      expect status == if is_gone { 401 } else { 303 }
      if not is_gone { @schedules += 1 }
    }
  }
}

fn Town.check(self) {
  present = @accounts.filter(account => not account.is_gone)
  expect test_db.rows("select id from st_member").size == present.size
  expect stored_schedules() == @schedules

  // The town always has an admin, and it's the newest.
  newest = @accounts.last_where(account => account.is_admin) else panic("it started with one")
  expect newest.client.get("/clerks").status() == 200

  for by, account in @accounts {
    if account.is_gone {
      expect account.client.get("/account").header("location") == "/sign-in"
    } else if account.is_admin {
      allowed = List
        .filled_by(@accounts.size, whom => whom)
        .filter(whom => @status_of_removal(by, whom) == 303)
      expect removable_by(account.client) == allowed.map(whom => "{@accounts[whom].name}").sorted()
    } else {
      expect account.client.get("/clerks").status() == 403
    }
  }
}

fn compare_with_model(steps: [Step]) {
  with_server([no_schedules], "first", () => {
    var town = Town { accounts: [Account(:first, true)], named: [:first] }
    for step in steps {
      town.take_step(step)
      town.check()
    }
  })
}

test "who may do what agrees with a model, over any restarts and removals" (steps: Steps) {
  compare_with_model(steps)
}

test "an admin is the newest even if the server's clock was behind when they were added" {
  compare_with_model([:restart(:ann, true), :remove(1, 0), :remove(0, 1)])
}

test "a removed admin's name can go to a clerk, and the settings don't promote them" {
  compare_with_model([
    :restart(:ann, false),
    :remove(0, 1),
    :add(0, :first),
    :restart(:first, false),
  ])
}

test "a clerk who is removed while the settings name them doesn't come back as an admin" {
  compare_with_model([:add(0, :ann), :restart(:ann, false), :remove(1, 0), :restart(:ann, false)])
}
