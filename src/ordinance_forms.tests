// Which names a clerk may save, and what a renaming does.
import keys { FakeKeys }
import sql
import tasks
import server/scenarios { Reply, TestClient, anonymous, kill, start }
import server/test_db
import ./helpers/fixtures { backdated, misspelled, two_schedules }
import ./helpers/look_alikes { Codes, as_seen }
import ./helpers/pages { table_rows, words }
import ./helpers/requests {
  add_clerk, ask_for_review, name_fields, press_publish, removal_path, rename_by_script,
  renaming_rows, renamings, signed_in, submit_form,
}
import ./helpers/server { before_renamings, wait_until, with_server }

with scenarios
with Keys, KeyChecks = FakeKeys.with_keys([("DATABASE_URL", "".bytes)])

test "a clerk adds an ordinance, and corrects its name without touching its schedules" {
  with_server([backdated], () => {
    clerk = signed_in("admin")
    expect clerk.get("/").contains("/ordinances/new")
    expect not anonymous().get("/").contains("/ordinances/new")
    added = clerk.post("/ordinances", "code=+10.1+&title=Weeds", :form)
    expect added.header("location") == "/ordinances/2"

    expect clerk.get("/ordinances/1/edit").body.contains(`value="Noise"`)
    expect clerk.post("/ordinances/1", "code=8.04&title=Loud+noise", :form).status() == 303
    expect words(anonymous().get("/")).contains("8.04 Loud noise 10.1 Weeds")
    expect anonymous().get("/ordinances/1").contains("$75.00")
    expect clerk.post("/ordinances/9", "code=9&title=Nothing", :form).status() == 404
  })
}

test "a bad name is refused, and the form keeps what was typed" {
  with_server(() => {
    clerk = signed_in("admin")
    for code in ["", "+", "a%00b", "a%0Ab", "9".repeat(101)] {
      reply = clerk.post("/ordinances", "code={code}&title=Weeds", :form)
      expect reply.status() == 400 and reply.body.contains(`value="Weeds"`)
    }

    expect clerk.post("/ordinances", "code=1&title={"t".repeat(501)}", :form).status() == 400
    expect test_db.rows("select * from ordinance").is_empty()
  })
}

test "the longest code and title are accepted, counted in characters" {
  with_server(() => {
    (code, title) = ("§".repeat(100), "é".repeat(500))
    body = "code={code.percent_encode()}&title={title.percent_encode()}"
    expect signed_in("admin").post("/ordinances", body, :form).status() == 303
    expect anonymous().get("/ordinances/1").contains("<h1>{code} {title}</h1>")
    expect anonymous().get("/ordinances/1/history.csv").status() == 200
  })
}

test "a code or a title with nothing to see is refused" {
  with_server(() => {
    (clerk, unseen) = (signed_in("admin"), "\u{200b} \u{feff}".percent_encode())
    expect clerk.post("/ordinances", "code={unseen}&title=Weeds", :form).status() == 400
    expect clerk.post("/ordinances", "code=9&title={unseen}", :form).status() == 400
  })
}

// ## Codes that look alike

test "two ordinances never share a code, even if they're added at once" {
  with_server([backdated], () => {
    (clerk, codes) = (signed_in("admin"), ["A-1", "a-1"])
    replies = tasks.map_index(2, i => clerk.post("/ordinances", "code={codes[i]}&title=T", :form))
    expect replies.map(reply => reply.status()).sorted() == [303, 409]
    expect replies.any(reply => reply.contains("Another ordinance has that code."))
    expect clerk.post("/ordinances/1", "code=A-1&title=Noise", :form).status() == 409
  })
}

test "a code that looks just like another ordinance's is refused" {
  with_server([backdated], () => {
    clerk = signed_in("admin")
    expect clerk.post("/ordinances", "code=Sec.+9&title=Weeds", :form).status() == 303
    for code in ["Sec.\u{a0}9", "Sec.  9", "Sec. 9\u{200b}"] {
      for path in ["/ordinances", "/ordinances/1"] {
        reply = clerk.post(path, "code={code.percent_encode()}&title=Weeds", :form)
        expect reply.status() == 409 and reply.contains("Another ordinance has that code.")
      }
    }
  })
}

test "of codes that look alike and are added at once, one is saved" {
  with_server(() => {
    (clerk, codes) = (signed_in("admin"), ["A+1", "A++1", "A%C2%A01"])
    statuses = simulate(only: [], () => {
      tasks.map_index(3, i => clerk.post("/ordinances", "code={codes[i]}&title=T", :form).status())
    })

    expect statuses.sorted() == [303, 409, 409]
  })
}

test "a code is saved if it can be seen, and told from every other" (codes: Codes, renames: Bool) {
  with_server(() => {
    clerk = signed_in("admin")
    var taken = List<Text>()
    for at, code in codes {
      path = if renames { "/ordinances/{at + 1}" } else { "/ordinances" }
      if renames {
        expect clerk.post("/ordinances", "code=new-{at}&title=T", :form).status() == 303
      }

      (typed, seen) = (code.map(piece => piece.typed).join(""), as_seen(code))
      expected = if seen.is_empty() { 400 } else if taken.has(seen) { 409 } else { 303 }
      expect clerk.post(path, "code={typed.percent_encode()}&title=T", :form).status() == expected
      taken.push(seen)
    }
  })
}

// ## Renaming

const cited =
  "/ordinances/1?edition=2&days=2027-04-02,2027-02-27+to+2027-03-03,2027-01-10+to+2027-01-12"

fn open_form(clerk: TestClient, id: Int = 1) -> Reply { clerk.get("/ordinances/{id}/edit") }

fn save_form(clerk: TestClient, form: Reply, code: Str, title: Str) -> Reply {
  submit_form(clerk, form, name_fields(code, title))
}

fn has_typed(form: Reply, code: Str, title: Str) -> Bool {
  form.body.contains("name=\"code\" value=\"{code}\"")
    and form.body.contains("name=\"title\" value=\"{title}\"")
}

test "a form that another renaming has overtaken saves nothing, and works when it's saved again" {
  with_server([misspelled], () => {
    (ann, bob) = (add_clerk("ann"), add_clerk("bob"))
    (hers, his) = (open_form(ann), open_form(bob))
    for _ in 0..2 { expect save_form(ann, hers, "8.04", "Noise").status() == 303 }

    again = save_form(bob, his, "8.05", "Noize")
    expect again.status() == 409 and has_typed(again, "8.05", "Noize")
    expect words(again).contains("The name is now “8.04 Noise”.")
    expect save_form(bob, again, "8.05", "Noise").status() == 303

    expect renamings(anonymous()) == ["8.04 Noise|8.05 Noise", "8.04 Noize|8.04 Noise"]
    expect words(anonymous().get("/ordinances/1")).contains("8.05 Noise Schedules in edition 5")
    expect anonymous().get("/ordinances/1/record.csv").body.lines()[1..].size == 5
  })
}

test "the record lists each renaming, and only a signed-in clerk sees who made it" {
  with_server([misspelled], () => {
    (ann, bob, admin) = (add_clerk("ann"), add_clerk("bob"), signed_in("admin"))
    expect rename_by_script(ann, "8.04", "Noise").status() == 303
    expect rename_by_script(bob, "8.05", "Noise").status() == 303
    expect rename_by_script(ann, "6.12", "<b>Dogs</b>").status() == 303
    expect admin.post(removal_path("ann"), "", :form).status() == 303
    kill()
    start([])

    expect renamings(admin) == [
      "8.05 Noise|6.12 &lt;b&gt;Dogs&lt;/b&gt;|ann",
      "8.04 Noise|8.05 Noise|bob",
      "8.04 Noize|8.04 Noise|ann",
    ]

    expect renamings(anonymous()) == renamings(admin).map(row => copy row.cut_last('|').0)
    for visitor in [anonymous(), ann] {
      page = visitor.get("/ordinances/1/record")
      expect not page.contains("ann") and not page.contains("bob")
    }

    page = anonymous().get(cited)
    expect page.body.contains("<h1>6.12 &lt;b&gt;Dogs&lt;/b&gt;</h1>")
    expect words(page).contains("Total 9 $550.00")
  })
}

test "a renaming has its time and overtakes no review, on a database from before there were any" {
  with_server([misspelled], migrated: before_renamings, () => {
    clerk = signed_in("admin")
    expect not clerk.get("/ordinances/1/record").contains("Renamings")
    review = ask_for_review(clerk, "2028-01-01", "1")
    wait_until("2027-03-01T09:05:09.600Z")
    expect rename_by_script(clerk, "8.04", "Noise").status() == 303
    expect renaming_rows(anonymous()) == ["2027-03-01 09:05:09|8.04 Noize|8.04 Noise"]
    expect press_publish(clerk, review).status() == 303
  })
}

test "changing only the case of a code is a renaming" {
  with_server([two_schedules], () => {
    clerk = signed_in("admin")
    expect save_form(clerk, open_form(clerk), "8.04A", "Noise").status() == 303
    expect renamings(anonymous()) == ["8.04a Noise|8.04A Noise"]
  })
}

test "saving the name that it has succeeds, even if an older build let in a code that looks alike" {
  alike: Sql = "insert into ordinance (code, title) values ('A 1', 'Noise'), ('A  1', 'Weeds')"
  with_server([alike], () => {
    clerk = signed_in("admin")
    expect rename_by_script(clerk, "A 1", "Noise").status() == 303 and renamings(clerk).is_empty()
  })
}

// ## A model of renaming

// There are few names, so that one is often taken, saved again or brought back.
data ModelName { code: NameCode, title: NameTitle }
type NameCode = a | b | c
type NameTitle = noise | dogs

fn ModelName.text(self) -> Text { "{@code} {@title}" }

type Who = ann | bob
type Place = Int where 0 <= it <= 1  // which of the two ordinances

type Action = open | save(ModelName) | save_blank | post_by_script(ModelName)
data Step { by: Who, place: Place, action: Action }
type Steps = List<Step> where 12 <= it.size <= 30  // A few steps seldom overtake a form.

// The form that a clerk has open. It's stale if it doesn't show or mention the latest renaming.
data Form { page: Reply, is_stale: Bool = false }

// An ordinance's name, the rows that its record should have, and each clerk's form for it.
data Named { name: ModelName, rows: List<Text>, forms: List<Form> }

data Town { clerks: List<TestClient>, ordinances: List<Named> = [] }

// Gives the next ordinance a name that the steps can use, and has each clerk open its form.
fn Town.begin_with(edit self, was: Str, name: ModelName) {
  id = @ordinances.size + 1
  expect rename_by_script(@clerks[0], name.code.name, name.title.name, id).status() == 303
  forms = @clerks.map(clerk => Form { page: open_form(clerk, id) })
  @ordinances.push(Named { name, rows: ["{was}|{name.text()}|ann"], forms })
}

// Returns the status that saving this name should get.
fn Town.save(edit self, by: Who, place: Place, name: ModelName, is_stale: Bool) -> Int {
  is_taken = name.code == @ordinances[1 - place].name.code
  edit named = @ordinances[place]
  if name == named.name { return 303 }
  if is_stale or is_taken { return 409 }
  named.rows.insert(0, "{named.name.text()}|{name.text()}|{by}")
  named.name = name
  for edit form in named.forms { form.is_stale = true }
  303
}

// A clerk whose form is refused goes on from the refusal. After a save they go back to the form.
fn Town.take_step(edit self, step: Step) {
  Step { by, place, action } = step
  (clerk, form) = (@clerks[Int(by)], @ordinances[place].forms[Int(by)])
  match action {
    :open => @ordinances[place].forms[Int(by)] = Form { page: open_form(clerk, place + 1) }
    :save(name) => {
      page = save_form(clerk, form.page, name.code.name, name.title.name)
      expect page.status() == @save(by, place, name, form.is_stale)
      if page.status() == 303 { return }
      expect has_typed(page, name.code.name, name.title.name)
      expect words(page).contains("is now “{@ordinances[place].name.text()}”") == form.is_stale
      @ordinances[place].forms[Int(by)] = Form { page }
    }
    :save_blank => {
      page = save_form(clerk, form.page, "", "")
      expect page.status() == 400
      @ordinances[place].forms[Int(by)].page = page
    }
    :post_by_script(name) => {
      reply = rename_by_script(clerk, name.code.name, name.title.name, place + 1)
      expect reply.status() == @save(by, place, name, is_stale: false)
    }
  }
}

// Every edition's tables and the record's sheet, without the ordinance's name.
fn figures() -> List<Text> {
  tables = List.filled_by(7, edition => {
    table_rows(anonymous().get(cited.replace("edition=2", "edition={edition}")).body).join("\n")
  })

  sheet = anonymous().get("/ordinances/1/record.csv")
  tables + sheet.body.lines().map(line => copy (line.cut(',').1 else ""))
}

fn compare_with_model(steps: [Step]) {
  with_server([misspelled], () => {
    before = figures()
    var town = Town { clerks: Who.all.map(who => add_clerk(who.name)) }
    town.begin_with("8.04 Noize", ModelName { code: :a, title: :noise })
    town.begin_with("9 Weeds", ModelName { code: :b, title: :dogs })
    for step in steps {
      town.take_step(step)
      for place, named in town.ordinances {
        expect anonymous().get("/ordinances/{place + 1}").contains("<h1>{named.name.text()}</h1>")
        expect renamings(town.clerks[0], place + 1) == named.rows
      }
    }

    expect figures() == before
  })
}

test "no renaming is lost or edited, and none changes a price or an edition" (steps: Steps) {
  compare_with_model(steps)
}

test "a form stays overtaken after a bad name, and after the old name is brought back" {
  (first, second) = (ModelName { code: :a, title: :noise }, ModelName { code: :a, title: :dogs })
  compare_with_model([
    Step { by: :ann, place: 0, action: :save(second) },
    Step { by: :ann, place: 0, action: :post_by_script(first) },
    Step { by: :bob, place: 0, action: :save_blank },
    Step { by: :bob, place: 0, action: :save(ModelName { code: each(:b, :c), title: :noise }) },
    Step { by: :bob, place: 0, action: :save(ModelName { code: :b, title: :noise }) },
    Step { by: :bob, place: 0, action: :save(ModelName { code: :c, title: :noise }) },
  ])
}

test "of forms that are saved at once one wins, and scripts that post at once lose no renaming" {
  with_server([misspelled], () => {
    (clerk, by_form) = (signed_in("admin"), each(true, false))
    form = open_form(clerk)
    statuses = simulate(only: [], () => {
      tasks.map_index(3, i => {
        if by_form {
          save_form(clerk, form, "{i}", "Noise").status()
        } else {
          rename_by_script(clerk, "{i}", "Noise").status()
        }
      })
    })

    expect statuses.sorted() == if by_form { [303, 409, 409] } else { [303, 303, 303] }
    rows = renamings(anonymous())
    expect rows.size == statuses.count(status => status == 303)

    // Each starts from the name that the one before it left.
    var name = "8.04 Noize"
    for row in reverse rows {
      expect row.cut('|').0 == name
      name = row.cut('|').1 else ""
    }

    expect anonymous().get("/ordinances/1").contains("<h1>{name}</h1>")
  })
}
