// What the forms take and refuse, and what their reviews say.
import keys { FakeKeys }
import sql
import server/scenarios { Reply, TestClient, anonymous }
import server/test_db
import ./editions { corrected, fines_in_sheet }
import ./main { ask_for_review, between, press_publish, publish, signed_in, with_server, words }

with scenarios
with Keys, KeyChecks = FakeKeys.with_keys([("DATABASE_URL", "".bytes)])

const ordinance: Sql = "insert into ordinance (code, title) values ('8.04', 'Noise')"

data TypedDate { year: Int, month: Int, day: Int }
  where 0 <= year <= 9999, 1 <= month <= 12, 1 <= day <= 28

test "a date is reviewed and published just if it's from 1600 on" (date: TypedDate) {
  with_server([ordinance], () => {
    clerk = signed_in("admin")
    typed = "{date.year.zero_pad(4)}-{date.month.zero_pad(2)}-{date.day.zero_pad(2)}"
    (review, published) = (ask_for_review(clerk, typed, "1"), publish(clerk, typed, "1"))
    stored = test_db.rows("select effective_on from entry")
    if date.year >= 1600 {
      expect words(review).contains("From {typed},") and stored == [[typed]]
    } else {
      expect review.status() == 400 and published.status() == 400 and stored.is_empty()
      expect words(review).contains("1600-01-01") and words(published).contains("1600-01-01")
    }
  })
}

// ## Corrections

pub fn correct(
  clerk: TestClient,
  number: Int,
  effective_on: Str,
  fine: Str,
  cap: Str = "",
  reason: Str = "A slip",
  step: Str = "publish",
) -> Reply {
  body = "effective_on={effective_on}&fine={fine}&cap={cap}&reason={reason.percent_encode()}"
  clerk.post("/ordinances/1/schedules/{number}/correct", "{body}&step={step}", :form)
}

pub fn stored_entries() -> Int { test_db.rows("select number from entry").size }

// What a review says about each run of days whose price changes.
pub fn runs_in(review: Reply) -> List<Text> { between(review.body, "<li>", "</li>") }

test "a clerk gets Correct beside each schedule, and its form starts with the old values" {
  with_server([corrected], () => {
    clerk = signed_in("admin")
    expect publish(clerk, "2026-01-01", "1250.5", "1000").status() == 303
    expect between(clerk.get("/ordinances/1").body, `<td><a href="`, `"`)
      == ["/ordinances/1/schedules/3/correct", "/ordinances/1/schedules/5/correct"]
    expect not anonymous().get("/ordinances/1").contains("Correct")
    expect not clerk.get("/ordinances/1?edition=4").contains("Correct")

    form = clerk.get("/ordinances/1/schedules/5/correct")
    expect between(form.body, `value="`, `"`) == ["2026-01-01", "1250.50", "1000.00"]
    expect form.contains("The reason is public")
    expect correct(clerk, 5, "2026-01-01", "1250.50", "1000.00").contains("That changes nothing")
  })
}

test "a correction's review shows what changes, and saves nothing until it's published" {
  with_server([corrected], () => {
    clerk = signed_in("admin")
    review = correct(clerk, 3, "2027-02-01", "90", "80", step: "review")
    expect runs_in(review) == [
      "On 2027-02-01 to 2027-02-28, the price of a day goes from not priced to $80.00.",
      "From 2027-03-01 on, the price of a day goes from $75.00 to $80.00.",
    ]

    expect words(review).contains("2027-02-01 until superseded $90.00 $80.00 $80.00 Days before")
    expect words(review).contains("The reason, which is public A slip")
    expect correct(clerk, 3, "2027-03-01", "75", "99", step: "review").contains("No day's price")
    expect correct(clerk, 3, "2027-02-01", "90", step: "revise").contains(">A slip</textarea>")
    expect stored_entries() == 4

    expect press_publish(clerk, review).header("location") == "/ordinances/1"
    expect fines_in_sheet("") == ["9000"] and stored_entries() == 5
  })
}

test "a bad correction is refused, and the form keeps what was typed" {
  with_server([corrected], () => {
    (clerk, step) = (signed_in("admin"), each("review", "publish"))
    expect publish(clerk, "2027-06-01", "1").status() == 303
    for (date, fine, cap, status) in [
      ("1599-12-31", "75", "", 400),
      ("2027-03-01", "1.500", "", 400),
      ("2027-03-01", "75", "-1", 400),
      ("2027-03-01", "75.00", "", 400),
      ("2027-06-01", "75", "", 409),
    ] {
      reply = correct(clerk, 3, date, fine, cap, step: step)
      expect reply.status() == status and between(reply.body, `value="`, `"`) == [date, fine, cap]
      expect reply.contains(">A slip</textarea>")
    }

    expect stored_entries() == 5
  })
}

test "a schedule that no longer stands gets 409, and one that never did gets 404" {
  with_server([corrected], () => {
    clerk = signed_in("admin")
    for (number, status) in [(1, 409), (2, 409), (0, 404), (4, 404), (5, 404)] {
      expect clerk.get("/ordinances/1/schedules/{number}/correct").status() == status
      expect correct(clerk, number, "2027-03-01", "750", reason: each("", "x")).status() == status
    }

    expect stored_entries() == 4
  })
}

test "a reason needs a character that can be seen, and has at most 500" {
  with_server([corrected], () => {
    clerk = signed_in("admin")
    for reason in ["", " \r\n", "\u{200b}\u{a0}", "\u{1}\u{202e}", "a\u{0}", "é".repeat(501)] {
      reply = correct(clerk, 3, "2027-03-01", "1", reason: reason, step: each("review", "publish"))
      expect reply.status() == 400 and reply.contains("Enter a reason")
    }

    longest = " {"é".repeat(250)}\r\n{"😀".repeat(249)} "
    review = correct(clerk, 3, "2027-03-01", "1", reason: longest, step: "review")
    expect press_publish(clerk, review).status() == 303
    expect test_db.rows("select reason from entry where number = 5")
      == [["{"é".repeat(250)}\n{"😀".repeat(249)}"]]
  })
}

test "a reason can't run as markup or as a formula" {
  with_server([corrected], () => {
    (clerk, reason) = (signed_in("admin"), `=1+1,"</textarea><b>`)
    for step in ["revise", "review", "publish"] {
      expect not correct(clerk, 3, "2027-03-01", "1", reason: reason, step: step).body
        .contains("<b>")
    }

    page = anonymous().get("/ordinances/1/record")
    expect page.body.contains("&lt;b&gt;") and not page.body.contains("<b>")
    expect anonymous().get("/ordinances/1/record.csv").body.contains(`"'=1+1,""</textarea><b>"`)
  })
}
