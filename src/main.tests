// These tests run the real server beside an empty database, on a simulated network and clock.
import keys { FakeKeys }
import sql
import tasks
import server/scenarios { Reply, TestClient, anonymous, as_user, wait }
import server/test_db
import ./helpers/fixtures { backdated, one_schedule }
import ./helpers/pages { words }
import ./helpers/requests {
  add_clerk, ask_for_review, calculate, press_publish, publish, signed_in,
}
import ./helpers/server { stored_schedules, with_server }

with scenarios
with Keys, KeyChecks = FakeKeys.with_keys([("DATABASE_URL", "".bytes)])

test "the front page says when there are no ordinances" {
  with_server(() => {
    expect anonymous().get("/").contains("No ordinances have been published")
  })
}

test "the front page lists the ordinances, with their text escaped" {
  with_server(["insert into ordinance (code, title) values ('8.04', '<b>Noise</b>')"], () => {
    expect anonymous().get("/").body.contains("&lt;b&gt;Noise&lt;/b&gt;")
  })
}

test "an unknown path gets a page" {
  with_server(() => {
    reply = anonymous().get("/nowhere")
    expect reply.status() == 404 and reply.contains("<h1>Page not found</h1>")
  })
}

// ## Histories

test "an ordinance's page shows when each schedule is in force, newest first" {
  with_server([backdated], () => {
    expect anonymous().get("/").contains("/ordinances/1")
    expect words(anonymous().get("/ordinances/1")).contains(
      "2026-07-01 until superseded $100.00 $75.00 $75.00 2026-01-01 2026-06-30 $50.00 no cap $50.00"
    )
    expect anonymous().get(each("/ordinances/2", "/ordinances/noise")).status() == 404
  })
}

// ## Ordinances

test "a clerk adds an ordinance, and corrects its name without touching its schedules" {
  with_server([backdated], () => {
    clerk = signed_in("admin")
    expect clerk.get("/").contains("/ordinances/new")
    expect not anonymous().get("/").contains("/ordinances/new")
    added = clerk.post("/ordinances", "code=+10.1+&title=Weeds", :form)
    expect added.header("location") == "/ordinances/2"

    expect clerk.get("/ordinances/1/edit").body.contains(`value="Noise"`)
    expect clerk.post("/ordinances/1", "code=8.04&title=Loud+noise", :form).status() == 303
    expect words(anonymous().get("/")).contains("8.04 Loud noise 10.1 Weeds")
    expect anonymous().get("/ordinances/1").contains("$75.00")
    expect clerk.post("/ordinances/9", "code=9&title=Nothing", :form).status() == 404
  })
}

test "a number in a code is listed by its value, even if zeros come before it" {
  with_server([backdated], () => {
    clerk = signed_in("admin")
    for code in ["2024-12", "8.5", "2024-007"] {
      expect clerk.post("/ordinances", "code={code}&title=T", :form).status() == 303
    }

    expect words(anonymous().get("/")).ends_with("8.04 Noise 8.5 T 2024-007 T 2024-12 T")
  })
}

test "a bad name is refused, and the form keeps what was typed" {
  with_server(() => {
    clerk = signed_in("admin")
    for code in ["", "+", "a%00b", "a%0Ab", "9".repeat(101)] {
      reply = clerk.post("/ordinances", "code={code}&title=Weeds", :form)
      expect reply.status() == 400 and reply.body.contains(`value="Weeds"`)
    }

    expect clerk.post("/ordinances", "code=1&title={"t".repeat(501)}", :form).status() == 400
    expect test_db.rows("select * from ordinance").is_empty()
  })
}

test "the longest code and title are accepted, counted in characters" {
  with_server(() => {
    (code, title) = ("§".repeat(100), "é".repeat(500))
    body = "code={code.percent_encode()}&title={title.percent_encode()}"
    expect signed_in("admin").post("/ordinances", body, :form).status() == 303
    expect anonymous().get("/ordinances/1").contains("<h1>{code} {title}</h1>")
    expect anonymous().get("/ordinances/1/history.csv").status() == 200
  })
}

test "two ordinances never share a code, even if they're added at once" {
  with_server([backdated], () => {
    (clerk, codes) = (signed_in("admin"), ["A-1", "a-1"])
    replies = tasks.map_index(2, i => clerk.post("/ordinances", "code={codes[i]}&title=T", :form))
    expect replies.map(reply => reply.status()).sorted() == [303, 409]
    expect replies.any(reply => reply.contains("Another ordinance has that code."))
    expect clerk.post("/ordinances/1", "code=A-1&title=Noise", :form).status() == 409
  })
}

test "a code that looks just like another ordinance's is refused" {
  with_server([backdated], () => {
    clerk = signed_in("admin")
    expect clerk.post("/ordinances", "code=Sec.+9&title=Weeds", :form).status() == 303
    for code in ["Sec.\u{a0}9", "Sec.  9", "Sec. 9\u{200b}"] {
      for path in ["/ordinances", "/ordinances/1"] {
        reply = clerk.post(path, "code={code.percent_encode()}&title=Weeds", :form)
        expect reply.status() == 409 and reply.contains("Another ordinance has that code.")
      }
    }
  })
}

test "of codes that look alike and are added at once, one is saved" {
  with_server(() => {
    (clerk, codes) = (signed_in("admin"), ["A+1", "A++1", "A%C2%A01"])
    statuses = simulate(only: [], () => {
      tasks.map_index(3, i => clerk.post("/ordinances", "code={codes[i]}&title=T", :form).status())
    })

    expect statuses.sorted() == [303, 409, 409]
  })
}

test "a code or a title with nothing to see is refused" {
  with_server(() => {
    (clerk, unseen) = (signed_in("admin"), "\u{200b} \u{feff}".percent_encode())
    expect clerk.post("/ordinances", "code={unseen}&title=Weeds", :form).status() == 400
    expect clerk.post("/ordinances", "code=9&title={unseen}", :form).status() == 400
  })
}

// ## Publishing

test "a new schedule supersedes the one before it from its date" {
  with_server([backdated], () => {
    clerk = signed_in("admin")
    expect clerk.get("/ordinances/1/schedules/new").status() == 200
    expect publish(clerk, "2027-01-01", "120.5", "200").header("location") == "/ordinances/1"
    expect words(anonymous().get("/ordinances/1"))
      .contains("2027-01-01 until superseded $120.50 $200.00 $120.50 2026-07-01 2026-12-31 $100.00")
  })
}

test "a review shows the history as it will be, and saves nothing" {
  with_server([backdated], () => {
    (clerk, path) = (signed_in("admin"), "/ordinances/1/schedules")
    body = "effective_on=2026-03-01&fine=90&cap=60"
    review = clerk.post(path, body, :form)
    expect words(review).contains("From 2026-03-01 through 2026-06-30, each day will cost $60.00")
    expect words(review)
      .contains("2026-03-01 2026-06-30 $90.00 $60.00 $60.00 2026-01-01 2026-02-28")
    for field in [`"effective_on" value="2026-03-01"`, `"fine" value="90"`, `"cap" value="60"`] {
      expect review.body.contains(field)
    }

    expect clerk.post(path, "{body}&step=revise", :form).contains("<button>Review</button>")
    expect clerk.post(path, "effective_on=2026-01-01&fine=1", :form).status() == 409
    expect stored_schedules() == 2
  })
}

test "a review says when the new fine ends, if a later schedule is already published" {
  with_server([backdated], () => {
    review = ask_for_review(signed_in("admin"), "2026-03-01", "60")
    expect words(review).contains("From 2026-03-01 through 2026-06-30, each day will cost $60.00")
  })
}

test "a review that another schedule has overtaken is shown again, and saves nothing" {
  with_server([backdated], () => {
    (ann, bo) = (add_clerk("ann"), add_clerk("bo"))
    first = ask_for_review(ann, "2027-01-01", "1")
    expect words(first).contains("2027-01-01 until superseded $1.00")
    expect press_publish(bo, ask_for_review(bo, "2027-02-01", "2")).status() == 303

    second = press_publish(ann, first)
    expect second.status() == 409 and stored_schedules() == 3
    expect second.contains("A schedule was published, corrected or withdrawn while you reviewed")
    expect words(second).contains("2027-01-01 2027-01-31 $1.00")
    expect press_publish(ann, second).status() == 303

    // A second press is told that the date is taken, and isn't asked to review it again.
    again = press_publish(ann, second)
    expect again.status() == 409 and again.contains("already takes effect on that date")
    expect stored_schedules() == 4
  })
}

test "of the reviews of one history that are published at once, one is saved" {
  with_server([backdated], () => {
    clerks = [add_clerk("ann"), add_clerk("bo"), signed_in("admin")]
    reviews = List.filled_by(3, i => ask_for_review(clerks[i], "2027-01-0{i + 1}", "1"))
    statuses = simulate(only: [], () => {
      tasks.map_index(3, i => press_publish(clerks[i], reviews[i]).status())
    })

    expect statuses.sorted() == [303, 409, 409]
    winner = statuses.find(303) else panic("one was saved")
    expect test_db.rows("select effective_on from entry where fine_cents = 100")
      == [["2027-01-0{winner + 1}"]]
  })
}

test "a schedule that's dated far ahead doesn't block earlier ones" {
  with_server([backdated], () => {
    clerk = signed_in("admin")
    for date in ["9999-12-31", "2027-01-01", "1600-01-01"] {
      expect publish(clerk, date, "1").status() == 303
    }

    shown = words(anonymous().get("/ordinances/1"))
    expect shown.contains("2027-01-01 9999-12-30") and shown.contains("1600-01-01 2025-12-31")
  })
}

test "a bad schedule is refused, and so is a second one for a date" {
  with_server([backdated], () => {
    clerk = signed_in("admin")
    expect publish(clerk, "2027-02-29", "1").contains("Enter the effective date")
    expect publish(clerk, "0000-01-01", "1").contains("Enter the effective date")
    expect publish(clerk, "2027-01-01", "").contains("Enter the fine")
    expect publish(clerk, "2027-01-01", "1", "-1").contains("Enter the cap")
    taken = publish(clerk, "2026-07-01", "33")
    expect taken.status() == 409 and taken.body.contains(`value="33"`)
    expect taken.contains("You can correct that one")
    expect clerk.post("/ordinances/2/schedules", "effective_on=2027-01-01&fine=1", :form).status()
      == 404
    expect stored_schedules() == 2
  })
}

test "a date before 1600 is refused, and the form keeps what was typed" {
  with_server([one_schedule], () => {
    clerk = signed_in("admin")
    for date in ["0027-03-01", "1599-12-31"] {
      for reply in [ask_for_review(clerk, date, "500"), publish(clerk, date, "500")] {
        expect reply.status() == 400 and words(reply).contains("1600-01-01")
        expect reply.body.contains("value=\"{date}\"") and reply.body.contains(`value="500"`)
      }
    }

    expect calculate("2026-06-30").contains("There's no total") and stored_schedules() == 1

    expect press_publish(clerk, ask_for_review(clerk, "1600-01-01", "5")).status() == 303
    shown = words(calculate("1599-12-31 to 1600-01-02"))
    expect shown.contains("Not priced: 1 day.")
    expect shown.ends_with("Total for the priced days only 2 $10.00")
  })
}

test "a schedule from before 1600 that's already stored is shown, and prices days" {
  stored: Sql = """
    insert into ordinance (code, title) values ('1', 'Largest');
    insert into entry (ordinance_id, number, effective_on, fine_cents)
    values (1, 1, '0001-01-01', 100000000000)
    """
  with_server([stored], () => {
    shown = words(calculate("0000-01-01 to 9999-12-31"))
    expect shown.contains("Not priced: 366 days") and shown.ends_with("$3,652,059,000,000,000.00")

    expect publish(signed_in("admin"), "2027-01-01", "1").status() == 303
    expect words(anonymous().get("/ordinances/1")).contains("0001-01-01 2026-12-31")
    expect anonymous().get("/ordinances/1/history.csv").contains("0001-01-01,2026-12-31")
  })
}

test "an amount with more than two digits after its point is refused, as one with a comma is" {
  with_server([one_schedule], () => {
    clerk = signed_in("admin")
    for fine in ["1,500", "1.500", "10.000"] {
      for reply in [ask_for_review(clerk, "2027-01-01", fine), publish(clerk, "2027-01-01", fine)] {
        expect reply.status() == 400 and reply.contains("Enter the fine in dollars")
        expect reply.body.contains("value=\"{fine}\"")
      }
    }

    capped = publish(clerk, "2027-01-01", "50", "25.000")
    expect capped.status() == 400 and capped.contains("Enter the cap in dollars")
    expect stored_schedules() == 1

    for (fine, shown) in [("1500", "$1,500.00"), ("1.5", "$1.50"), ("$1.50", "$1.50")] {
      expect words(ask_for_review(clerk, "2027-01-01", fine))
        .contains("each day will cost {shown} ")
    }
  })
}

test "when schedules are published at once, each date gets exactly one" {
  with_server([backdated], () => {
    (clerk, dates) = (signed_in("admin"), ["2027-01-01", "2027-02-01"])
    statuses = tasks.map_index(4, i => publish(clerk, dates[i % 2], "{i}").status())
    expect statuses.sorted() == [303, 303, 409, 409] and stored_schedules() == 4
  })
}

test "a form that's sent again after a fault publishes once" {
  with_server([backdated], () => {
    clerk = signed_in("admin")
    first = simulate(only: [:lost_reply], () => publish(clerk, "2027-01-01", "1"))
    was_saved = stored_schedules() == 3
    if first.end is :status(303) { expect was_saved }
    expect publish(clerk, "2027-01-01", "1").status() == if was_saved { 409 } else { 303 }
    expect stored_schedules() == 3
  })
}

// ## The calculator

test "the page breaks a total down by schedule, and counts a day once" {
  with_server([backdated], () => {
    shown = words(calculate("2026-06-28 to 2026-07-02\r\n2026-07-01\r\n2026-02-01"))
    expect shown.contains("2026-01-01 2026-02-01, 2026-06-28 to 2026-06-30 4 $50.00 $200.00")
    expect shown.contains("2026-07-01 to 2026-07-02 2 $75.00 capped from $100.00 $150.00")
    expect shown.contains("Total 6 $350.00 By date or range") and not shown.contains("Not priced")
  })
}

test "the page reports days before the first schedule, and never totals them as zero" {
  with_server([backdated], () => {
    partly = words(calculate("2025-12-30 to 2026-01-01"))
    expect partly.contains(
      "Not priced: 2 days. No schedule was in force on 2025-12-30 to 2025-12-31."
    )
    expect partly.ends_with("Total for the priced days only 1 $50.00")

    wholly = words(calculate("2025-12-31"))
    expect wholly.contains("Not priced: 1 day.") and wholly.contains("There's no total")
    expect not wholly.contains("$0.00")
  })
}

test "a bad entry is named, and nothing is priced" {
  with_server([backdated], () => {
    reply = calculate("2026-02-01\n</textarea><b>")
    expect reply.status() == 400 and reply.body.contains("“&lt;/textarea&gt;&lt;b&gt;”")
    expect not reply.body.contains("<b>") and not reply.contains("Total")
    expect calculate("").status() == 200 and not calculate("").contains("no total")
  })
}

test "a list of days that's too long for an address is refused, with advice" {
  with_server([backdated], () => {
    reply = calculate("2026-02-01\r\n".repeat(2100))
    expect reply.status() == 414 and reply.contains("as a range")
  })
}

test "publishing a schedule changes totals from its date, and none before" {
  with_server([backdated], () => {
    (earlier, across) = ("2025-12-01 to 2026-12-31", "2026-12-31 to 2027-01-01")
    total = "Total for the priced days only 365 $22,850.00"
    expect words(calculate(earlier)).ends_with(total)
    expect words(calculate(across)).ends_with("Total 2 $150.00")
    expect publish(signed_in("admin"), "2027-01-01", "200").status() == 303
    expect words(calculate(earlier)).ends_with(total)
    expect words(calculate(across)).ends_with("Total 2 $275.00")
  })
}

// ## The sheet

test "anyone can download a history as a sheet" {
  with_server([backdated], () => {
    expect anonymous().get("/ordinances/1").contains("/ordinances/1/history.csv")
    sheet = anonymous().get("/ordinances/1/history.csv")
    expect sheet.header("content-disposition").contains("ordinance-8.04.csv")
    expect sheet.body.trim_prefix("\u{feff}").lines() == [
      "ordinance,effective_on,in_force_through,fine_per_day_cents,cap_per_day_cents,charged_per_day_cents",
      "8.04 Noise,2026-01-01,2026-06-30,5000,,5000",
      "8.04 Noise,2026-07-01,,10000,7500,7500",
    ]

    expect anonymous().get("/ordinances/2/history.csv").status() == 404
  })
}

test "an odd name can't run as a formula, or break the download" {
  with_server([backdated], () => {
    code = `=1+1 "§/..\`.percent_encode()
    expect signed_in("admin").post("/ordinances/1", "code={code}&title=T", :form).status() == 303
    sheet = anonymous().get("/ordinances/1/history.csv")
    expect sheet.status() == 200 and sheet.body.contains("'=1+1")
    expect not sheet.header("content-disposition").contains("/")
  })
}
