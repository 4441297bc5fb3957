// An ordinance's page and its sheet, in each of its editions.
import keys { FakeKeys }
import tasks
import server/scenarios { Reply, TestClient, anonymous }
import ./helpers/fixtures { corrected, old_schedules }
import ./helpers/pages { between, citation_in, runs_in, table_rows, words }
import ./helpers/requests {
  add_clerk, ask_for_review, calculate, correct, fines_in_sheet, press_publish, price_in, publish,
  removal_path, signed_in, withdraw,
}
import ./helpers/server { before_the_record, with_server }

with scenarios
with Keys, KeyChecks = FakeKeys.with_keys([("DATABASE_URL", "".bytes)])

test "the page and the sheet list the edition that's asked for, or else the latest" {
  with_server([corrected], () => {
    expect List.filled_by(5, edition => fines_in_sheet("?edition={edition}"))
      == [[], ["5000"], ["5000", "75000"], ["5000", "7500"], ["7500"]]
    expect fines_in_sheet("") == ["7500"]
    expect anonymous()
      .get("/ordinances/1/history.csv?edition=2")
      .header("content-disposition")
      .contains("ordinance-8.04-edition-2.csv")

    expect words(price_in(2)).contains("2027-03-01 until superseded $750.00")
    expect words(price_in(2)).contains("Total 5 $2,350.00")
    expect words(price_in(0)).contains("There's no schedule, so no day is priced.")
    latest = words(anonymous().get("/ordinances/1"))
    expect latest.contains("Schedules in edition 4") and not latest.contains("$50.00")
  })
}

test "an edition that doesn't exist yet gets 404, and one that isn't a whole number gets 400" {
  with_server([corrected], () => {
    path = each("/ordinances/1", "/ordinances/1/history.csv")
    for edition in ["5", "9".repeat(30)] {
      expect anonymous().get("{path}?edition={edition}").status() == 404
    }

    for edition in ["-1", "-0", "two", "1.0", "%2B1", "1+", "1e0", ""] {
      expect anonymous().get("{path}?edition={edition}").status() == 400
    }

    expect publish(signed_in("admin"), "2028-01-01", "1").status() == 303
    expect anonymous().get("{path}?edition=5").status() == 200
  })
}

test "an earlier edition says so at the top, and its calculator and download stay in it" {
  with_server([corrected], () => {
    clerk = signed_in("admin")
    earlier = clerk.get("/ordinances/1?edition=2&days={each("", "2027-03-01", "nonsense")}")
    expect words(earlier).contains("8.04 Noise This is edition 2, which isn't the latest.")
    expect earlier.body.contains(`<a href="/ordinances/1">See the latest, edition 4</a>`)
    expect earlier.body.contains("name='edition' value='2'")
    expect earlier.body.contains(`href="/ordinances/1/history.csv?edition=2"`)
    expect not earlier.contains("Add a schedule")

    for latest in [clerk.get("/ordinances/1"), clerk.get("/ordinances/1?edition=4")] {
      expect latest.contains("Add a schedule") and not latest.contains("isn't the latest")
    }

    expect not clerk.get("/ordinances/1").body.contains("edition=")
    expect not clerk.get("/ordinances/1").body.contains("name='edition'")
  })
}

test "a price links to the same days in its edition, and that link's price stays" {
  with_server([corrected], () => {
    page = calculate("2027-03-09;2027-03-02 to 2027-03-03\r\n2027-03-01, 2027-03-03")
    expect words(page).contains("This price is from edition 4.")
    expect total_in(page) == "Total|4||$300.00"
    link = citation_in(page)
    expect link
      == "/ordinances/1?edition=4&days=2027-03-09,2027-03-02+to+2027-03-03,2027-03-01,2027-03-03"

    expect publish(signed_in("admin"), "2027-03-03", "1").status() == 303
    cited = anonymous().get(link)
    expect total_in(cited) == "Total|4||$300.00"
    expect citation_in(cited) == link
      and words(cited).ends_with(
        "Total $300.00 For the same days, the latest edition has a total of $152.00, with 0 days not priced."
      )
  })
}

test "a link that was cited when links joined and sorted the days still gives its price" {
  with_server([corrected], () => {
    link = "/ordinances/1?edition=2&days=2027-03-01+to+2027-03-03,2027-03-09"
    cited = anonymous().get(link)
    expect total_in(cited) == "Total|4||$3,000.00" and citation_in(cited) == link
  })
}

test "an earlier edition's price gives the latest total, and the days that it leaves out" {
  with_server([corrected], () => {
    expect words(price_in(each(0..4))).ends_with(
      "the latest edition has a total of $225.00 for the priced days only, with 2 days not priced."
    )
    expect words(anonymous().get("/ordinances/1?edition=3&days=2027-02-01"))
      .ends_with("the latest edition has no total, with 1 day not priced.")
    expect words(price_in(0)).contains("This price is from edition 0.")
    expect not price_in(4).contains("the latest edition has")
  })
}

test "a price for as many days as an address has room for can be cited" {
  with_server([corrected], () => {
    listed = List.filled_by(2400, i => "{3000 + i}-01-01").join(",")
    cited = anonymous().get(citation_in(calculate(listed)))
    expect total_in(cited) == "Total|2,400||$180,000.00"
    expect words(cited).ends_with("2400 5399-01-01 1 $75.00 Total $180,000.00")
  })
}

// ## One ordinance, from its first slip until the clerk who made it leaves

const the_days = "2027-02-27 to 2027-03-03"

// The last row of a price's breakdown, or "no total".
fn total_in(page: Reply) -> Text {
  if page.contains("There's no total") { return "no total" }
  table_rows(between(page.body, "<tfoot>", "</tfoot>")[0])[0]
}

fn expect_price(edition: Int, total: Str) {
  page = calculate(the_days)
  expect words(page).contains("This price is from edition {edition}.") and total_in(page) == total
}

fn record_rows(reader: TestClient) -> List<Text> {
  table_rows(reader.get("/ordinances/1/record").body)
}

// Returns the link to cite for the wrong price.
fn publish_a_slip(ann: TestClient) -> Text {
  expect publish(ann, "2027-01-01", "50").status() == 303
  expect publish(ann, "2027-03-01", "750").status() == 303
  expect_price(2, "Total|5||$2,350.00")
  citation_in(calculate(the_days))
}

fn correct_the_fine(ann: TestClient, kept: Str) {
  review = correct(ann, 2, "2027-03-01", "75", reason: "Typed 750 for 75", step: "review")
  expect press_publish(ann, review).status() == 303
  expect_price(3, "Total|5||$325.00")
  expect table_rows(anonymous().get("/ordinances/1").body).size == 2

  cited = anonymous().get(kept)
  expect total_in(cited) == "Total|5||$2,350.00" and words(cited).contains("isn't the latest")
  expect words(cited).contains("the latest edition has a total of $325.00, with 0 days not priced")
  expect fines_in_sheet("") == ["5000", "7500"]
  expect fines_in_sheet("?edition=2") == ["5000", "75000"]

  entry = "|Correction|$750.00 a day from 2027-03-01|$75.00 a day from 2027-03-01|Typed 750 for 75"
  expect record_rows(anonymous())[0].ends_with(entry)
  expect record_rows(ann)[0].ends_with("{entry}|ann")
}

fn correct_the_date(ann: TestClient) {
  review = correct(ann, 3, "2027-03-03", "75", "60", step: "review")
  expect runs_in(review) == [
    "On 2027-03-01 to 2027-03-02, the price of a day goes from $75.00 to $50.00.",
    "From 2027-03-03 on, the price of a day goes from $75.00 to $60.00.",
  ]

  expect press_publish(ann, review).status() == 303
  expect_price(4, "Total|5||$260.00")
  expect correct(ann, 4, "2027-01-01", "75", "60").status() == 409
  expect correct(ann, 4, "1599-12-31", "75", "60").status() == 400
  expect correct(ann, 4, "2027-03-03", "75", "60").status() == 400
  expect correct(ann, 4, "2027-03-04", "75", "60", reason: " ").status() == 400
  expect withdraw(ann, 2).status() == 409 and record_rows(ann).size == 4
}

fn withdraw_both_and_start_again(ann: TestClient, kept: Str) {
  expect withdraw(ann, 1).status() == 303
  expect words(calculate(the_days)).contains("Not priced: 4 days.")
  expect_price(5, "Total for the priced days only|1||$60.00")
  expect withdraw(ann, 4).status() == 303
  expect_price(6, "no total")
  expect words(anonymous().get(kept))
    .ends_with("the latest edition has no total, with 5 days not priced.")

  expect publish(ann, "2027-01-01", "40").status() == 303
  expect List.filled_by(8, edition => total_in(price_in(edition))) == [
    "no total",
    "Total|5||$250.00",
    "Total|5||$2,350.00",
    "Total|5||$325.00",
    "Total|5||$260.00",
    "Total for the priced days only|1||$60.00",
    "no total",
    "Total|5||$200.00",
  ]

  expect ["8", "-1", "two"].map(n => anonymous().get("/ordinances/1?edition={n}").status())
    == [404, 400, 400]
}

fn get_in_each_others_way(ann: TestClient, admin: TestClient) {
  review = ask_for_review(ann, "2027-06-01", "90")
  expect correct(admin, 7, "2027-01-01", "45").status() == 303
  again = press_publish(ann, review)
  expect again.status() == 409 and words(again).contains("2027-01-01 2027-05-31 $45.00")
  expect withdraw(anonymous(), 8).status() == 401 and record_rows(ann).size == 8

  statuses = tasks.map_index(2, i => withdraw(if i == 0 { ann } else { admin }, 8).status())
  expect statuses.sorted() == [303, 409] and record_rows(ann).size == 9
}

fn remove_ann_and_rename(admin: TestClient) {
  expect admin.post(removal_path("ann"), "", :form).status() == 303
  expect admin.post("/ordinances/1", "code=8.05&title=Din", :form).status() == 303
  expect_price(9, "no total")
  third = record_rows(admin)[6]
  expect third.starts_with("3 Edition 3|") and third.ends_with("|ann")

  sheet = admin.get("/ordinances/1/record.csv").body
  expect sheet.lines()[1..].size == 9 and not sheet.contains("ann") and not sheet.contains("admin")
}

test "mistakes are put right, and a price that was cited stays" {
  with_server(() => {
    (ann, admin) = (add_clerk("ann"), signed_in("admin"))
    expect ann.post("/ordinances", "code=8.04&title=Noise", :form).status() == 303
    kept = publish_a_slip(ann)
    correct_the_fine(ann, kept)
    correct_the_date(ann)
    withdraw_both_and_start_again(ann, kept)
    get_in_each_others_way(ann, admin)
    remove_ann_and_rename(admin)
    expect total_in(anonymous().get(kept)) == "Total|5||$2,350.00"
  })
}

test "a half-typed year from before there was a record can be corrected" {
  with_server([old_schedules], migrated: before_the_record, () => {
    clerk = signed_in("admin")
    expect record_rows(clerk) == [
      "2 Edition 2|not recorded|Publishing||$5.00 a day from 0027-03-01||not recorded",
      "1 Edition 1|not recorded|Publishing||$80.00 a day from 2027-05-01||not recorded",
    ]

    expect correct(clerk, 2, "0027-03-01", "6").status() == 400
    expect correct(clerk, 2, "2027-03-01", "5").status() == 303
    expect [1, 2, 3].map(
      n => total_in(anonymous().get("/ordinances/1?edition={n}&days=2027-02-28"))
    ) == ["no total", "Total|1||$5.00", "no total"]
  })
}
