// Publishing, correcting and withdrawing: what the forms take and refuse, and what reviews say.
import keys { FakeKeys }
import sql
import tasks
import server/scenarios { Reply, TestClient, anonymous }
import server/test_db
import ./helpers/fixtures {
  backdated, corrected, misspelled, no_schedules, one_schedule, two_schedules,
}
import ./helpers/pages { between, runs_in, words }
import ./helpers/requests {
  add_clerk, ask_for_review, calculate, correct, fines_in_sheet, press_publish, price_in, publish,
  signed_in, submit_form, withdraw,
}
import ./helpers/server { stored_entries, stored_schedules, with_server }

with scenarios
with Keys, KeyChecks = FakeKeys.with_keys([("DATABASE_URL", "".bytes)])

// ## New schedules

test "a new schedule supersedes the one before it from its date" {
  with_server([backdated], () => {
    clerk = signed_in("admin")
    expect clerk.get("/ordinances/1/schedules/new").status() == 200
    expect publish(clerk, "2027-01-01", "120.5", "200").header("location") == "/ordinances/1"
    expect words(anonymous().get("/ordinances/1"))
      .contains("2027-01-01 until superseded $120.50 $200.00 $120.50 2026-07-01 2026-12-31 $100.00")
  })
}

test "a schedule that's dated far ahead doesn't block earlier ones" {
  with_server([backdated], () => {
    clerk = signed_in("admin")
    for date in ["9999-12-31", "2027-01-01", "1600-01-01"] {
      expect publish(clerk, date, "1").status() == 303
    }

    shown = words(anonymous().get("/ordinances/1"))
    expect shown.contains("2027-01-01 9999-12-30") and shown.contains("1600-01-01 2025-12-31")
  })
}

test "a bad schedule is refused, and so is a second one for a date" {
  with_server([backdated], () => {
    clerk = signed_in("admin")
    expect publish(clerk, "2027-02-29", "1").contains("Enter the effective date")
    expect publish(clerk, "0000-01-01", "1").contains("Enter the effective date")
    expect publish(clerk, "2027-01-01", "").contains("Enter the fine")
    expect publish(clerk, "2027-01-01", "1", "-1").contains("Enter the cap")
    taken = publish(clerk, "2026-07-01", "33")
    expect taken.status() == 409 and taken.body.contains(`value="33"`)
    expect taken.contains("You can correct that one")
    expect clerk.post("/ordinances/2/schedules", "effective_on=2027-01-01&fine=1", :form).status()
      == 404
    expect stored_schedules() == 2
  })
}

test "an amount with more than two digits after its point is refused, as one with a comma is" {
  with_server([one_schedule], () => {
    clerk = signed_in("admin")
    for fine in ["1,500", "1.500", "10.000"] {
      for reply in [ask_for_review(clerk, "2027-01-01", fine), publish(clerk, "2027-01-01", fine)] {
        expect reply.status() == 400 and reply.contains("Enter the fine in dollars")
        expect reply.body.contains("value=\"{fine}\"")
      }
    }

    capped = publish(clerk, "2027-01-01", "50", "25.000")
    expect capped.status() == 400 and capped.contains("Enter the cap in dollars")
    expect stored_schedules() == 1

    for (fine, shown) in [("1500", "$1,500.00"), ("1.5", "$1.50"), ("$1.50", "$1.50")] {
      expect words(ask_for_review(clerk, "2027-01-01", fine))
        .contains("each day will cost {shown} ")
    }
  })
}

test "a date before 1600 is refused, and the form keeps what was typed" {
  with_server([one_schedule], () => {
    clerk = signed_in("admin")
    for date in ["0027-03-01", "1599-12-31"] {
      for reply in [ask_for_review(clerk, date, "500"), publish(clerk, date, "500")] {
        expect reply.status() == 400 and words(reply).contains("1600-01-01")
        expect reply.body.contains("value=\"{date}\"") and reply.body.contains(`value="500"`)
      }
    }

    expect calculate("2026-06-30").contains("There's no total") and stored_schedules() == 1

    expect press_publish(clerk, ask_for_review(clerk, "1600-01-01", "5")).status() == 303
    shown = words(calculate("1599-12-31 to 1600-01-02"))
    expect shown.contains("Not priced: 1 day.")
    expect shown.ends_with("Total for the priced days only 2 $10.00")
  })
}

test "a schedule from before 1600 that's already stored is shown, and prices days" {
  stored: Sql = """
    insert into ordinance (code, title) values ('1', 'Largest');
    insert into entry (ordinance_id, number, effective_on, fine_cents)
    values (1, 1, '0001-01-01', 100000000000)
    """
  with_server([stored], () => {
    shown = words(calculate("0000-01-01 to 9999-12-31"))
    expect shown.contains("Not priced: 366 days") and shown.ends_with("$3,652,059,000,000,000.00")

    expect publish(signed_in("admin"), "2027-01-01", "1").status() == 303
    expect words(anonymous().get("/ordinances/1")).contains("0001-01-01 2026-12-31")
    expect anonymous().get("/ordinances/1/history.csv").contains("0001-01-01,2026-12-31")
  })
}

data TypedDate { year: Int, month: Int, day: Int }
  where 0 <= year <= 9999, 1 <= month <= 12, 1 <= day <= 28

test "a date is reviewed and published just if it's from 1600 on" (date: TypedDate) {
  with_server([no_schedules], () => {
    clerk = signed_in("admin")
    typed = "{date.year.zero_pad(4)}-{date.month.zero_pad(2)}-{date.day.zero_pad(2)}"
    (review, published) = (ask_for_review(clerk, typed, "1"), publish(clerk, typed, "1"))
    stored = test_db.rows("select effective_on from entry")
    if date.year >= 1600 {
      expect words(review).contains("From {typed},") and stored == [[typed]]
    } else {
      expect review.status() == 400 and published.status() == 400 and stored.is_empty()
      expect words(review).contains("1600-01-01") and words(published).contains("1600-01-01")
    }
  })
}

test "a review shows the history as it will be, and saves nothing" {
  with_server([backdated], () => {
    (clerk, path) = (signed_in("admin"), "/ordinances/1/schedules")
    body = "effective_on=2026-03-01&fine=90&cap=60"
    review = clerk.post(path, body, :form)
    expect words(review).contains("From 2026-03-01 through 2026-06-30, each day will cost $60.00")
    expect words(review)
      .contains("2026-03-01 2026-06-30 $90.00 $60.00 $60.00 2026-01-01 2026-02-28")
    for field in [`"effective_on" value="2026-03-01"`, `"fine" value="90"`, `"cap" value="60"`] {
      expect review.body.contains(field)
    }

    expect clerk.post(path, "{body}&step=revise", :form).contains("<button>Review</button>")
    expect clerk.post(path, "effective_on=2026-01-01&fine=1", :form).status() == 409
    expect stored_schedules() == 2
  })
}

test "a review says when the new fine ends, if a later schedule is already published" {
  with_server([backdated], () => {
    review = ask_for_review(signed_in("admin"), "2026-03-01", "60")
    expect words(review).contains("From 2026-03-01 through 2026-06-30, each day will cost $60.00")
  })
}

test "a new schedule's review says what its days will cost, and what they cost now" {
  with_server([misspelled], () => {
    clerk = signed_in("admin")
    earlier = ask_for_review(clerk, "2027-02-01", "500")
    expect words(earlier).contains("From 2027-02-01 through 2027-03-31, each day will cost $500.00")
    expect runs_in(earlier)
      == ["On 2027-02-01 to 2027-03-31, the price of a day goes from $50.00 to $500.00."]
    expect runs_in(ask_for_review(clerk, "2026-12-01", "50"))
      == ["On 2026-12-01 to 2026-12-31, the price of a day goes from not priced to $50.00."]

    same = clerk.post("/ordinances/1/schedules", "effective_on=2027-06-01&fine=300&cap=200", :form)
    expect words(same).contains("From 2027-06-01, each day will cost $200.00")
    expect same.contains("No day's price changes.") and runs_in(same).is_empty()
    expect stored_entries() == 5
  })
}

// ## Corrections

test "a clerk gets Correct beside each schedule, and its form starts with the old values" {
  with_server([corrected], () => {
    clerk = signed_in("admin")
    expect publish(clerk, "2026-01-01", "1250.5", "1000").status() == 303
    expect between(clerk.get("/ordinances/1").body, `<td><a href="`, `"`)
      == ["/ordinances/1/schedules/3/correct", "/ordinances/1/schedules/5/correct"]
    expect not anonymous().get("/ordinances/1").contains("Correct")
    expect not clerk.get("/ordinances/1?edition=4").contains("Correct")

    form = clerk.get("/ordinances/1/schedules/5/correct")
    expect between(form.body, `value="`, `"`) == ["2026-01-01", "1250.50", "1000.00"]
    expect form.contains("The reason is public")
    expect correct(clerk, 5, "2026-01-01", "1250.50", "1000.00").contains("That changes nothing")
  })
}

test "a correction's review shows what changes, and saves nothing until it's published" {
  with_server([corrected], () => {
    clerk = signed_in("admin")
    review = correct(clerk, 3, "2027-02-01", "90", "80", step: "review")
    expect runs_in(review) == [
      "On 2027-02-01 to 2027-02-28, the price of a day goes from not priced to $80.00.",
      "From 2027-03-01 on, the price of a day goes from $75.00 to $80.00.",
    ]

    expect words(review).contains("2027-02-01 until superseded $90.00 $80.00 $80.00 Days before")
    expect words(review).contains("The reason, which is public A slip")
    expect correct(clerk, 3, "2027-03-01", "75", "99", step: "review").contains("No day's price")
    expect correct(clerk, 3, "2027-02-01", "90", step: "revise").contains(">A slip</textarea>")
    expect stored_entries() == 4

    expect press_publish(clerk, review).header("location") == "/ordinances/1"
    expect fines_in_sheet("") == ["9000"] and stored_entries() == 5
  })
}

test "a bad correction is refused, and the form keeps what was typed" {
  with_server([corrected], () => {
    (clerk, step) = (signed_in("admin"), each("review", "publish"))
    expect publish(clerk, "2027-06-01", "1").status() == 303
    for (date, fine, cap, status) in [
      ("1599-12-31", "75", "", 400),
      ("2027-03-01", "1.500", "", 400),
      ("2027-03-01", "75", "-1", 400),
      ("2027-03-01", "75.00", "", 400),
      ("2027-06-01", "75", "", 409),
    ] {
      reply = correct(clerk, 3, date, fine, cap, step: step)
      expect reply.status() == status and between(reply.body, `value="`, `"`) == [date, fine, cap]
      expect reply.contains(">A slip</textarea>")
    }

    expect stored_entries() == 5
  })
}

test "a schedule that no longer stands gets 409, and one that never did gets 404" {
  with_server([corrected], () => {
    clerk = signed_in("admin")
    for (number, status) in [(1, 409), (2, 409), (0, 404), (4, 404), (5, 404)] {
      expect clerk.get("/ordinances/1/schedules/{number}/correct").status() == status
      expect correct(clerk, number, "2027-03-01", "750", reason: each("", "x")).status() == status
    }

    expect stored_entries() == 4
  })
}

test "a reason needs a character that can be seen, and has at most 500" {
  with_server([corrected], () => {
    clerk = signed_in("admin")
    for reason in ["", " \r\n", "\u{200b}\u{a0}", "\u{1}\u{202e}", "a\u{0}", "é".repeat(501)] {
      reply = correct(clerk, 3, "2027-03-01", "1", reason: reason, step: each("review", "publish"))
      expect reply.status() == 400 and reply.contains("Enter a reason")
    }

    longest = " {"é".repeat(250)}\r\n{"😀".repeat(249)} "
    review = correct(clerk, 3, "2027-03-01", "1", reason: longest, step: "review")
    expect press_publish(clerk, review).status() == 303
    expect test_db.rows("select reason from entry where number = 5")
      == [["{"é".repeat(250)}\n{"😀".repeat(249)}"]]
  })
}

test "a reason can't run as markup or as a formula" {
  with_server([corrected], () => {
    (clerk, reason) = (signed_in("admin"), `=1+1,"</textarea><b>`)
    for step in ["revise", "review", "publish"] {
      expect not correct(clerk, 3, "2027-03-01", "1", reason: reason, step: step).body
        .contains("<b>")
    }

    page = anonymous().get("/ordinances/1/record")
    expect page.body.contains("&lt;b&gt;") and not page.body.contains("<b>")
    expect anonymous().get("/ordinances/1/record.csv").body.contains(`"'=1+1,""</textarea><b>"`)
  })
}

// ## Withdrawals

test "a withdrawal leaves its days to the schedule before, and frees its date" {
  with_server([corrected], () => {
    clerk = signed_in("admin")
    expect publish(clerk, "2027-03-02", "90").status() == 303
    expect clerk.get("/ordinances/1").body.contains(`/schedules/5/withdraw">Withdraw</a>`)
    expect not anonymous().get("/ordinances/1").contains("Withdraw")
    expect not clerk.get("/ordinances/1?edition=4").contains("Withdraw")
    form = words(clerk.get("/ordinances/1/schedules/5/withdraw"))
    expect form.contains("$90.00 a day from 2027-03-02") and form.contains("The reason is public")

    review = withdraw(clerk, 5, step: "review")
    expect runs_in(review) == ["From 2027-03-02 on, the price of a day goes from $90.00 to $75.00."]
    expect words(review).contains("2027-03-01 until superseded $75.00") and stored_entries() == 5
    expect words(review).contains("The reason, which is public")
    expect press_publish(clerk, review).header("location") == "/ordinances/1"
    expect words(price_in(6)).ends_with("Total for the priced days only 3 $225.00")

    // The same schedule is published again, and the old review mustn't withdraw that one.
    expect publish(clerk, "2027-03-02", "90").status() == 303
    expect press_publish(clerk, review).status() == 409
    expect withdraw(clerk, 5).status() == 409 and stored_entries() == 7
  })
}

test "a withdrawal needs a reason, and a schedule that stands" {
  with_server([corrected], () => {
    (clerk, step) = (signed_in("admin"), each("review", "publish"))
    for reason in ["", " ", "x".repeat(501)] {
      expect withdraw(clerk, 3, reason, step).status() == 400
    }

    for (number, status) in [(1, 409), (2, 409), (4, 404), (5, 404)] {
      expect clerk.get("/ordinances/1/schedules/{number}/withdraw").status() == status
      expect withdraw(clerk, number, step: step).status() == status
    }

    expect stored_entries() == 4
  })
}

test "changing a withdrawal first brings back its form, with only the reason" {
  with_server([two_schedules], () => {
    clerk = signed_in("admin")
    form = submit_form(clerk, withdraw(clerk, 2, "Never passed", step: "review"), "step=revise")
    expect form.status() == 200 and form.contains("<h1>Withdraw a schedule</h1>")
    expect form.contains(">Never passed</textarea>")
    expect between(between(form.body, "<form ", "</form>")[0], `name="`, `"`) == ["reason"]
    expect stored_entries() == 2
  })
}

// ## Clerks at the same time, and forms that are sent again

test "a review that another schedule has overtaken is shown again, and saves nothing" {
  with_server([backdated], () => {
    (ann, bo) = (add_clerk("ann"), add_clerk("bo"))
    first = ask_for_review(ann, "2027-01-01", "1")
    expect words(first).contains("2027-01-01 until superseded $1.00")
    expect press_publish(bo, ask_for_review(bo, "2027-02-01", "2")).status() == 303

    second = press_publish(ann, first)
    expect second.status() == 409 and stored_schedules() == 3
    expect second.contains("A schedule was published, corrected or withdrawn while you reviewed")
    expect words(second).contains("2027-01-01 2027-01-31 $1.00")
    expect press_publish(ann, second).status() == 303

    // A second press is told that the date is taken, and isn't asked to review it again.
    again = press_publish(ann, second)
    expect again.status() == 409 and again.contains("already takes effect on that date")
    expect stored_schedules() == 4
  })
}

test "any entry overtakes any open review, even one that leaves as many schedules" {
  with_server([corrected], () => {
    clerk = signed_in("admin")
    expect publish(clerk, "2028-01-01", "1").status() == 303
    review = match each(0..3) {
      0 => ask_for_review(clerk, "2027-06-01", "2")
      1 => correct(clerk, 3, "2027-03-01", "2", step: "review")
      else => withdraw(clerk, 3, step: "review")
    }

    overtaking = match each(0..3) {
      0 => publish(clerk, "2029-01-01", "3")
      1 => correct(clerk, 5, "2028-01-01", "3")
      else => withdraw(clerk, 5)
    }

    again = press_publish(clerk, review)
    expect overtaking.status() == 303 and again.status() == 409 and stored_entries() == 6
    expect again.contains("while you reviewed this") and again.contains("The history as it will be")
    expect press_publish(clerk, again).status() == 303 and stored_entries() == 7
  })
}

test "a correction whose schedule was withdrawn during its review isn't reviewed again" {
  with_server([two_schedules], () => {
    clerk = signed_in("admin")
    review = correct(clerk, 2, "2027-03-01", "100", "60", step: "review")
    expect review.contains("Publish the correction") and withdraw(clerk, 2).status() == 303

    refused = press_publish(clerk, review)
    expect refused.status() == 409 and refused.contains("has already been corrected or withdrawn")
    expect not refused.contains("<form") and stored_entries() == 3
  })
}

test "of the reviews of one history that are published at once, one is saved" {
  with_server([backdated], () => {
    clerks = [add_clerk("ann"), add_clerk("bo"), signed_in("admin")]
    reviews = List.filled_by(3, i => ask_for_review(clerks[i], "2027-01-0{i + 1}", "1"))
    statuses = simulate(only: [], () => {
      tasks.map_index(3, i => press_publish(clerks[i], reviews[i]).status())
    })

    expect statuses.sorted() == [303, 409, 409]
    winner = statuses.find(303) else panic("one was saved")
    expect test_db.rows("select effective_on from entry where fine_cents = 100")
      == [["2027-01-0{winner + 1}"]]
  })
}

test "when schedules are published at once, each date gets exactly one" {
  with_server([backdated], () => {
    (clerk, dates) = (signed_in("admin"), ["2027-01-01", "2027-02-01"])
    statuses = tasks.map_index(4, i => publish(clerk, dates[i % 2], "{i}").status())
    expect statuses.sorted() == [303, 303, 409, 409] and stored_schedules() == 4
  })
}

test "of clerks who correct or withdraw one schedule at once, one is saved" {
  with_server([corrected], () => {
    clerk = signed_in("admin")
    statuses = simulate(only: [], () => {
      tasks.map_index(3, i => {
        if i == 0 {
          withdraw(clerk, 3).status()
        } else {
          correct(clerk, 3, "2027-0{i}-01", "1").status()
        }
      })
    })

    expect statuses.sorted() == [303, 409, 409] and stored_entries() == 5
  })
}

test "a correction and a publishing that race for a date never both get it" {
  with_server([corrected], () => {
    clerk = signed_in("admin")
    statuses = simulate(only: [], () => {
      tasks.map_index(2, i => {
        if i == 0 {
          publish(clerk, "2027-06-01", "1").status()
        } else {
          correct(clerk, 3, "2027-06-01", "2").status()
        }
      })
    })

    expect statuses.sorted() == [303, 409] and stored_entries() == 5
  })
}

test "a form that's sent again after a fault publishes once" {
  with_server([backdated], () => {
    clerk = signed_in("admin")
    first = simulate(only: [:lost_reply], () => publish(clerk, "2027-01-01", "1"))
    was_saved = stored_schedules() == 3
    if first.end is :status(303) { expect was_saved }
    expect publish(clerk, "2027-01-01", "1").status() == if was_saved { 409 } else { 303 }
    expect stored_schedules() == 3
  })
}

test "a correction that's sent again after a fault makes one entry" {
  with_server([corrected], () => {
    clerk = signed_in("admin")
    first = simulate(only: [:lost_reply], () => correct(clerk, 3, "2027-03-01", "1"))
    was_saved = stored_entries() == 5
    if first.end is :status(303) { expect was_saved }
    expect correct(clerk, 3, "2027-03-01", "1").status() == if was_saved { 409 } else { 303 }
    expect stored_entries() == 5
  })
}
