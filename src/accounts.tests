// Signing in, what it's needed for, and a clerk's own account.
import keys { FakeKeys }
import server/scenarios { anonymous, wait }
import server/test_db
import ./helpers/fixtures { backdated, two_schedules }
import ./helpers/requests { add_clerk, signed_in, try_sign_in }
import ./helpers/server { with_server }

with scenarios
with Keys, KeyChecks = FakeKeys.with_keys([("DATABASE_URL", "".bytes)])

test "a clerk signs in and out" {
  with_server(() => {
    expect anonymous().get("/account").header("location") == "/sign-in"
    clerk = signed_in("admin")
    expect clerk.get("/account").status() == 200
    expect clerk.post("/sign-out", "", :form).status() == 303
    expect clerk.get("/account").header("location") == "/sign-in"
  })
}

test "a wrong password shows the form again, with the name" {
  with_server(() => {
    reply = try_sign_in("admin", "a-guess")
    expect reply.status() == 401 and reply.body.contains(`value="admin"`)
    expect reply.contains("That name or password is wrong.") and not reply.contains("set-cookie")
  })
}

test "a refused sign-in doesn't tell who has an account, or show the password" {
  with_server(() => {
    (known, unknown) = (try_sign_in("admin", "a-guess"), try_sign_in("nobody", "another-guess"))
    expect unknown.status() == 401 and unknown.body.replace("nobody", "admin") == known.body
    expect not known.contains("a-guess")
  })
}

test "a sign-in lasts for twelve hours" {
  with_server(() => {
    clerk = signed_in("admin")
    wait(11h)
    expect clerk.get("/account").status() == 200
    wait(61m)
    expect clerk.get("/account").status() == 303
  })
}

test "a visitor who opens a clerk's page is sent to sign in" {
  with_server([two_schedules], () => {
    for path in [
      "/ordinances/new",
      "/ordinances/1/edit",
      "/ordinances/1/schedules/new",
      "/ordinances/1/schedules/2/correct",
      "/ordinances/1/schedules/2/withdraw",
      "/clerks",
    ] {
      reply = anonymous().get(path)
      expect reply.status() == 303 and reply.header("location") == "/sign-in"
    }
  })
}

test "nobody but a signed-in clerk changes anything" {
  with_server([backdated], () => {
    var browser = anonymous().with_cookies()
    _ = browser.post("/sign-in", "name=admin&password=admin-password-1")
    expect browser.get("/account").contains("Sign out")
    body = "code=1&title=Forged&effective_on=2027-01-01&fine=1&reason=x&step=publish"
    for path in [
      "/ordinances",
      "/ordinances/1",
      "/ordinances/1/schedules",
      "/ordinances/1/schedules/1/correct",
      "/ordinances/1/schedules/1/withdraw",
    ] {
      expect anonymous().post(path, body, :form).status() == 401
      expect browser.post_cross_site(path, body).status() == 403
    }

    expect test_db.rows("select number from entry").size == 2
    expect not anonymous().get("/").contains("Forged")
  })
}

test "a new password needs the old one, and ends the other sessions" {
  with_server(() => {
    elsewhere = signed_in("admin")
    var browser = anonymous().with_cookies()
    _ = browser.post("/sign-in", "name=admin&password=admin-password-1")
    wrong = browser.post("/account/password", "old_password=a-guess&new_password=a-better-one")
    expect wrong.status() == 403 and wrong.contains("That isn't your current password.")
    expect elsewhere.get("/account").status() == 200

    body = "old_password=admin-password-1&new_password=a-better-one"
    expect browser.post("/account/password", body).contains("Your password has been changed.")
    expect elsewhere.get("/account").status() == 303
    expect try_sign_in("admin", "admin-password-1").status() == 401
    expect try_sign_in("admin", "a-better-one").status() == 303
  })
}

test "a new password that's too short is refused, and changes nothing" {
  with_server(() => {
    clerk = add_clerk("ann")
    reply = clerk.post("/account/password", "old_password=ann-password-1&new_password=short", :form)
    expect reply.status() == 400 and reply.contains("<h1>Your account</h1>")
    expect reply.contains("at least 8 characters")
    expect clerk.get("/account").status() == 200
    expect try_sign_in("ann", "ann-password-1").status() == 303
  })
}
