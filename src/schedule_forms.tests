// What the forms take and refuse, and what their reviews say.
import keys { FakeKeys }
import tasks
import server/scenarios { Reply, TestClient, anonymous }
import server/test_db
import ./helpers/fixtures { corrected, misspelled, no_schedules }
import ./helpers/pages { between, runs_in, words }
import ./helpers/requests {
  ask_for_review, correct, fines_in_sheet, press_publish, price_in, publish, signed_in, withdraw,
}
import ./helpers/server { stored_entries, with_server }

with scenarios
with Keys, KeyChecks = FakeKeys.with_keys([("DATABASE_URL", "".bytes)])

data TypedDate { year: Int, month: Int, day: Int }
  where 0 <= year <= 9999, 1 <= month <= 12, 1 <= day <= 28

test "a date is reviewed and published just if it's from 1600 on" (date: TypedDate) {
  with_server([no_schedules], () => {
    clerk = signed_in("admin")
    typed = "{date.year.zero_pad(4)}-{date.month.zero_pad(2)}-{date.day.zero_pad(2)}"
    (review, published) = (ask_for_review(clerk, typed, "1"), publish(clerk, typed, "1"))
    stored = test_db.rows("select effective_on from entry")
    if date.year >= 1600 {
      expect words(review).contains("From {typed},") and stored == [[typed]]
    } else {
      expect review.status() == 400 and published.status() == 400 and stored.is_empty()
      expect words(review).contains("1600-01-01") and words(published).contains("1600-01-01")
    }
  })
}

test "a new schedule's review says what its days will cost, and what they cost now" {
  with_server([misspelled], () => {
    clerk = signed_in("admin")
    earlier = ask_for_review(clerk, "2027-02-01", "500")
    expect words(earlier).contains("From 2027-02-01 through 2027-03-31, each day will cost $500.00")
    expect runs_in(earlier)
      == ["On 2027-02-01 to 2027-03-31, the price of a day goes from $50.00 to $500.00."]
    expect runs_in(ask_for_review(clerk, "2026-12-01", "50"))
      == ["On 2026-12-01 to 2026-12-31, the price of a day goes from not priced to $50.00."]

    same = clerk.post("/ordinances/1/schedules", "effective_on=2027-06-01&fine=300&cap=200", :form)
    expect words(same).contains("From 2027-06-01, each day will cost $200.00")
    expect same.contains("No day's price changes.") and runs_in(same).is_empty()
    expect stored_entries() == 5
  })
}

// ## Corrections

test "a clerk gets Correct beside each schedule, and its form starts with the old values" {
  with_server([corrected], () => {
    clerk = signed_in("admin")
    expect publish(clerk, "2026-01-01", "1250.5", "1000").status() == 303
    expect between(clerk.get("/ordinances/1").body, `<td><a href="`, `"`)
      == ["/ordinances/1/schedules/3/correct", "/ordinances/1/schedules/5/correct"]
    expect not anonymous().get("/ordinances/1").contains("Correct")
    expect not clerk.get("/ordinances/1?edition=4").contains("Correct")

    form = clerk.get("/ordinances/1/schedules/5/correct")
    expect between(form.body, `value="`, `"`) == ["2026-01-01", "1250.50", "1000.00"]
    expect form.contains("The reason is public")
    expect correct(clerk, 5, "2026-01-01", "1250.50", "1000.00").contains("That changes nothing")
  })
}

test "a correction's review shows what changes, and saves nothing until it's published" {
  with_server([corrected], () => {
    clerk = signed_in("admin")
    review = correct(clerk, 3, "2027-02-01", "90", "80", step: "review")
    expect runs_in(review) == [
      "On 2027-02-01 to 2027-02-28, the price of a day goes from not priced to $80.00.",
      "From 2027-03-01 on, the price of a day goes from $75.00 to $80.00.",
    ]

    expect words(review).contains("2027-02-01 until superseded $90.00 $80.00 $80.00 Days before")
    expect words(review).contains("The reason, which is public A slip")
    expect correct(clerk, 3, "2027-03-01", "75", "99", step: "review").contains("No day's price")
    expect correct(clerk, 3, "2027-02-01", "90", step: "revise").contains(">A slip</textarea>")
    expect stored_entries() == 4

    expect press_publish(clerk, review).header("location") == "/ordinances/1"
    expect fines_in_sheet("") == ["9000"] and stored_entries() == 5
  })
}

test "a bad correction is refused, and the form keeps what was typed" {
  with_server([corrected], () => {
    (clerk, step) = (signed_in("admin"), each("review", "publish"))
    expect publish(clerk, "2027-06-01", "1").status() == 303
    for (date, fine, cap, status) in [
      ("1599-12-31", "75", "", 400),
      ("2027-03-01", "1.500", "", 400),
      ("2027-03-01", "75", "-1", 400),
      ("2027-03-01", "75.00", "", 400),
      ("2027-06-01", "75", "", 409),
    ] {
      reply = correct(clerk, 3, date, fine, cap, step: step)
      expect reply.status() == status and between(reply.body, `value="`, `"`) == [date, fine, cap]
      expect reply.contains(">A slip</textarea>")
    }

    expect stored_entries() == 5
  })
}

test "a schedule that no longer stands gets 409, and one that never did gets 404" {
  with_server([corrected], () => {
    clerk = signed_in("admin")
    for (number, status) in [(1, 409), (2, 409), (0, 404), (4, 404), (5, 404)] {
      expect clerk.get("/ordinances/1/schedules/{number}/correct").status() == status
      expect correct(clerk, number, "2027-03-01", "750", reason: each("", "x")).status() == status
    }

    expect stored_entries() == 4
  })
}

test "a reason needs a character that can be seen, and has at most 500" {
  with_server([corrected], () => {
    clerk = signed_in("admin")
    for reason in ["", " \r\n", "\u{200b}\u{a0}", "\u{1}\u{202e}", "a\u{0}", "é".repeat(501)] {
      reply = correct(clerk, 3, "2027-03-01", "1", reason: reason, step: each("review", "publish"))
      expect reply.status() == 400 and reply.contains("Enter a reason")
    }

    longest = " {"é".repeat(250)}\r\n{"😀".repeat(249)} "
    review = correct(clerk, 3, "2027-03-01", "1", reason: longest, step: "review")
    expect press_publish(clerk, review).status() == 303
    expect test_db.rows("select reason from entry where number = 5")
      == [["{"é".repeat(250)}\n{"😀".repeat(249)}"]]
  })
}

test "a reason can't run as markup or as a formula" {
  with_server([corrected], () => {
    (clerk, reason) = (signed_in("admin"), `=1+1,"</textarea><b>`)
    for step in ["revise", "review", "publish"] {
      expect not correct(clerk, 3, "2027-03-01", "1", reason: reason, step: step).body
        .contains("<b>")
    }

    page = anonymous().get("/ordinances/1/record")
    expect page.body.contains("&lt;b&gt;") and not page.body.contains("<b>")
    expect anonymous().get("/ordinances/1/record.csv").body.contains(`"'=1+1,""</textarea><b>"`)
  })
}

// ## Withdrawals

test "a withdrawal leaves its days to the schedule before, and frees its date" {
  with_server([corrected], () => {
    clerk = signed_in("admin")
    expect publish(clerk, "2027-03-02", "90").status() == 303
    expect clerk.get("/ordinances/1").body.contains(`/schedules/5/withdraw">Withdraw</a>`)
    expect not anonymous().get("/ordinances/1").contains("Withdraw")
    expect not clerk.get("/ordinances/1?edition=4").contains("Withdraw")
    form = words(clerk.get("/ordinances/1/schedules/5/withdraw"))
    expect form.contains("$90.00 a day from 2027-03-02") and form.contains("The reason is public")

    review = withdraw(clerk, 5, step: "review")
    expect runs_in(review) == ["From 2027-03-02 on, the price of a day goes from $90.00 to $75.00."]
    expect words(review).contains("2027-03-01 until superseded $75.00") and stored_entries() == 5
    expect words(review).contains("The reason, which is public")
    expect press_publish(clerk, review).header("location") == "/ordinances/1"
    expect words(price_in(6)).ends_with("Total for the priced days only 3 $225.00")

    // The same schedule is published again, and the old review mustn't withdraw that one.
    expect publish(clerk, "2027-03-02", "90").status() == 303
    expect press_publish(clerk, review).status() == 409
    expect withdraw(clerk, 5).status() == 409 and stored_entries() == 7
  })
}

test "a withdrawal needs a reason, and a schedule that stands" {
  with_server([corrected], () => {
    (clerk, step) = (signed_in("admin"), each("review", "publish"))
    for reason in ["", " ", "x".repeat(501)] {
      expect withdraw(clerk, 3, reason, step).status() == 400
    }

    for (number, status) in [(1, 409), (2, 409), (4, 404), (5, 404)] {
      expect clerk.get("/ordinances/1/schedules/{number}/withdraw").status() == status
      expect withdraw(clerk, number, step: step).status() == status
    }

    expect stored_entries() == 4
  })
}

test "any entry overtakes any open review, even one that leaves as many schedules" {
  with_server([corrected], () => {
    clerk = signed_in("admin")
    expect publish(clerk, "2028-01-01", "1").status() == 303
    review = match each(0..3) {
      0 => ask_for_review(clerk, "2027-06-01", "2")
      1 => correct(clerk, 3, "2027-03-01", "2", step: "review")
      else => withdraw(clerk, 3, step: "review")
    }

    overtaking = match each(0..3) {
      0 => publish(clerk, "2029-01-01", "3")
      1 => correct(clerk, 5, "2028-01-01", "3")
      else => withdraw(clerk, 5)
    }

    again = press_publish(clerk, review)
    expect overtaking.status() == 303 and again.status() == 409 and stored_entries() == 6
    expect again.contains("while you reviewed this") and again.contains("The history as it will be")
    expect press_publish(clerk, again).status() == 303 and stored_entries() == 7
  })
}

test "of clerks who correct or withdraw one schedule at once, one is saved" {
  with_server([corrected], () => {
    clerk = signed_in("admin")
    statuses = simulate(only: [], () => {
      tasks.map_index(3, i => {
        if i == 0 {
          withdraw(clerk, 3).status()
        } else {
          correct(clerk, 3, "2027-0{i}-01", "1").status()
        }
      })
    })

    expect statuses.sorted() == [303, 409, 409] and stored_entries() == 5
  })
}

test "a correction and a publishing that race for a date never both get it" {
  with_server([corrected], () => {
    clerk = signed_in("admin")
    statuses = simulate(only: [], () => {
      tasks.map_index(2, i => {
        if i == 0 {
          publish(clerk, "2027-06-01", "1").status()
        } else {
          correct(clerk, 3, "2027-06-01", "2").status()
        }
      })
    })

    expect statuses.sorted() == [303, 409] and stored_entries() == 5
  })
}

test "a correction that's sent again after a fault makes one entry" {
  with_server([corrected], () => {
    clerk = signed_in("admin")
    first = simulate(only: [:lost_reply], () => correct(clerk, 3, "2027-03-01", "1"))
    was_saved = stored_entries() == 5
    if first.end is :status(303) { expect was_saved }
    expect correct(clerk, 3, "2027-03-01", "1").status() == if was_saved { 409 } else { 303 }
    expect stored_entries() == 5
  })
}
