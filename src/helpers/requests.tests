// What visitors and clerks ask of the site. It's about ordinance 1, unless it's given an id.
import html as html_text
import server/scenarios { Reply, TestClient, anonymous, as_user }
import server/test_db
import ./pages { between, table_rows }

// ## Reading

pub fn calculate(typed: Str) -> Reply {
  anonymous().get("/ordinances/1?days={typed.percent_encode()}")
}

pub fn price_in(edition: Int) -> Reply {
  anonymous().get("/ordinances/1?edition={edition}&days=2027-02-27+to+2027-03-03")
}

pub fn fines_in_sheet(query: Str) -> List<Text> {
  sheet = anonymous().get("/ordinances/1/history.csv{query}")
  sheet.body.lines()[1..].map(line => copy line.split(',').list()[3])
}

pub fn renaming_rows(reader: TestClient, id: Int = 1) -> List<Text> {
  table_rows(reader.get("/ordinances/{id}/record").body.cut_text("<h2>Renamings</h2>").1 else "")
}

// The same rows, without their times.
pub fn renamings(reader: TestClient, id: Int = 1) -> List<Text> {
  renaming_rows(reader, id).map(row => copy (row.cut('|').1 else ""))
}

// ## Accounts

pub fn try_sign_in(name: Str, password: Str) -> Reply {
  anonymous().post("/sign-in", "name={name}&password={password}", :form)
}

pub fn signed_in(name: Str) -> TestClient {
  as_user(name).with_login(try_sign_in(name, "{name}-password-1"))
}

pub fn add_clerk(name: Str, admin: Str = "admin") -> TestClient {
  body = "name={name}&password={name}-password-1"
  expect signed_in(admin).post("/clerks", body, :form).status() == 303
  signed_in(name)
}

pub fn removal_path(name: Str) -> Text {
  id = test_db.rows("select id from st_member where login_name = {name}")[0][0]
  "/clerks/{id else panic("a member has an id")}/remove"
}

// ## Names

pub fn name_fields(code: Str, title: Str) -> Text {
  "code={code.percent_encode()}&title={title.percent_encode()}"
}

pub fn rename_by_script(clerk: TestClient, code: Str, title: Str, id: Int = 1) -> Reply {
  clerk.post("/ordinances/{id}", name_fields(code, title), :form)
}

// ## Schedules

pub fn ask_for_review(clerk: TestClient, effective_on: Str, fine: Str) -> Reply {
  clerk.post("/ordinances/1/schedules", "effective_on={effective_on}&fine={fine}", :form)
}

pub fn publish(clerk: TestClient, effective_on: Str, fine: Str, cap: Str = "") -> Reply {
  body = "effective_on={effective_on}&fine={fine}&cap={cap}&step=publish"
  clerk.post("/ordinances/1/schedules", body, :form)
}

pub fn correct(
  clerk: TestClient,
  number: Int,
  effective_on: Str,
  fine: Str,
  cap: Str = "",
  reason: Str = "A slip",
  step: Str = "publish",
) -> Reply {
  body = "effective_on={effective_on}&fine={fine}&cap={cap}&reason={reason.percent_encode()}"
  clerk.post("/ordinances/1/schedules/{number}/correct", "{body}&step={step}", :form)
}

pub fn withdraw(
  clerk: TestClient,
  number: Int,
  reason: Str = "A slip",
  step: Str = "publish",
) -> Reply {
  body = "reason={reason.percent_encode()}&step={step}"
  clerk.post("/ordinances/1/schedules/{number}/withdraw", body, :form)
}

// Sends a page's form as a browser does, with its hidden fields and then `rest`.
pub fn submit_form(clerk: TestClient, page: Reply, rest: Str) -> Reply {
  action = between(page.body, `<form method="post" action="`, `"`)[0]
  fields = between(page.body, `<input type="hidden" `, ">").map(input => {
    (name, value) = (between(input, `name="`, `"`)[0], between(input, `value="`, `"`)[0])
    "{name}={html_text.unescape_attribute(value).percent_encode()}&"
  })

  clerk.post(action, "{fields.join("")}{rest}", :form)
}

pub fn press_publish(clerk: TestClient, review: Reply) -> Reply {
  submit_form(clerk, review, "step=publish")
}
