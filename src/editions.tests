// An ordinance's page and its sheet, in each of its editions.
import keys { FakeKeys }
import sql
import server/scenarios { Reply, anonymous }
import ./main { between, calculate, publish, signed_in, with_server, words }

with scenarios
with Keys, KeyChecks = FakeKeys.with_keys([("DATABASE_URL", "".bytes)])

// $50 from January and $750 from March. The second is corrected to $75, and the first withdrawn.
pub const corrected: Sql = """
  insert into ordinance (code, title) values ('8.04', 'Noise');
  insert into entry (ordinance_id, number, replaces, effective_on, fine_cents, reason) values
    (1, 1, null, '2027-01-01', 5000, null),
    (1, 2, null, '2027-03-01', 75000, null),
    (1, 3, 2, '2027-03-01', 7500, 'Typed 750 for 75'),
    (1, 4, 1, null, null, 'Never passed')
  """

pub fn price_in(edition: Int) -> Reply {
  anonymous().get("/ordinances/1?edition={edition}&days=2027-02-27+to+2027-03-03")
}

pub fn fines_in_sheet(query: Str) -> List<Text> {
  sheet = anonymous().get("/ordinances/1/history.csv{query}")
  sheet.body.lines()[1..].map(line => copy line.split(',').list()[3])
}

test "the page and the sheet list the edition that's asked for, or else the latest" {
  with_server([corrected], () => {
    expect List.filled_by(5, edition => fines_in_sheet("?edition={edition}"))
      == [[], ["5000"], ["5000", "75000"], ["5000", "7500"], ["7500"]]
    expect fines_in_sheet("") == ["7500"]
    expect anonymous()
      .get("/ordinances/1/history.csv?edition=2")
      .header("content-disposition")
      .contains("ordinance-8.04-edition-2.csv")

    expect words(price_in(2)).contains("2027-03-01 until superseded $750.00")
    expect words(price_in(2)).contains("Total 5 $2,350.00")
    expect words(price_in(0)).contains("There's no schedule, so no day is priced.")
    latest = words(anonymous().get("/ordinances/1"))
    expect latest.contains("Schedules in edition 4") and not latest.contains("$50.00")
  })
}

test "an edition that doesn't exist yet gets 404, and one that isn't a whole number gets 400" {
  with_server([corrected], () => {
    path = each("/ordinances/1", "/ordinances/1/history.csv")
    for edition in ["5", "9".repeat(30)] {
      expect anonymous().get("{path}?edition={edition}").status() == 404
    }

    for edition in ["-1", "-0", "two", "1.0", "%2B1", "1+", "1e0", ""] {
      expect anonymous().get("{path}?edition={edition}").status() == 400
    }

    expect publish(signed_in("admin"), "2028-01-01", "1").status() == 303
    expect anonymous().get("{path}?edition=5").status() == 200
  })
}

test "an earlier edition says so at the top, and its calculator and download stay in it" {
  with_server([corrected], () => {
    clerk = signed_in("admin")
    earlier = clerk.get("/ordinances/1?edition=2&days={each("", "2027-03-01", "nonsense")}")
    expect words(earlier).contains("8.04 Noise This is edition 2, which isn't the latest.")
    expect earlier.body.contains(`<a href="/ordinances/1">See the latest, edition 4</a>`)
    expect earlier.body.contains("name='edition' value='2'")
    expect earlier.body.contains(`href="/ordinances/1/history.csv?edition=2"`)
    expect not earlier.contains("Add a schedule")

    for latest in [clerk.get("/ordinances/1"), clerk.get("/ordinances/1?edition=4")] {
      expect latest.contains("Add a schedule") and not latest.contains("isn't the latest")
    }

    expect not clerk.get("/ordinances/1").body.contains("edition=")
    expect not clerk.get("/ordinances/1").body.contains("name='edition'")
  })
}

// The address that a price gives for citing it.
pub fn citation_in(page: Reply) -> Text {
  between(page.body, "use this\n<a href=\"", `"`)[0].replace("&amp;", "&")
}

test "a price links to the same days in its edition, and that link's price stays" {
  with_server([corrected], () => {
    page = calculate("2027-03-09;2027-03-02 to 2027-03-03\r\n2027-03-01, 2027-03-03")
    expect words(page).contains("This price is from edition 4.")
    expect words(page).ends_with("Total 4 $300.00")
    link = citation_in(page)
    expect link == "/ordinances/1?edition=4&days=2027-03-01+to+2027-03-03,2027-03-09"

    expect publish(signed_in("admin"), "2027-03-03", "1").status() == 303
    cited = anonymous().get(link)
    expect citation_in(cited) == link
      and words(cited).ends_with(
        "Total 4 $300.00 For the same days, the latest edition has a total of $152.00, with 0 days not priced."
      )
  })
}

test "an earlier edition's price gives the latest total, and the days that it leaves out" {
  with_server([corrected], () => {
    expect words(price_in(each(0..4))).ends_with(
      "the latest edition has a total of $225.00 for the priced days only, with 2 days not priced."
    )
    expect words(anonymous().get("/ordinances/1?edition=3&days=2027-02-01"))
      .ends_with("the latest edition has no total, with 1 day not priced.")
    expect words(price_in(0)).contains("This price is from edition 0.")
    expect not price_in(4).contains("the latest edition has")
  })
}

test "a price for as many days as an address has room for can be cited" {
  with_server([corrected], () => {
    listed = List.filled_by(2400, i => "{3000 + i}-01-01").join(",")
    cited = anonymous().get(citation_in(calculate(listed)))
    expect words(cited).ends_with("Total 2,400 $180,000.00")
  })
}
