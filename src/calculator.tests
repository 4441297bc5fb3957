// The table "By date or range".
import keys { FakeKeys }
import sql
import server/scenarios { Reply, anonymous }
import ./editions { citation_in }
import ./main { calculate, with_server, words }
import ./public_pages { table_rows }

with scenarios
with Keys, KeyChecks = FakeKeys.with_keys([("DATABASE_URL", "".bytes)])

// $50 from January, and $100 with a cap of $75 from March.
const noise: Sql = """
  insert into ordinance (code, title) values ('8.04', 'Noise');
  insert into entry (ordinance_id, number, effective_on, fine_cents, cap_cents)
  values (1, 1, '2027-01-01', 5000, null), (1, 2, '2027-03-01', 10000, 7500)
  """

// The table's rows, and then its total.
fn items_in(page: Reply) -> List<Text> {
  table_rows(page.body.cut_text("<h3>By date or range</h3>").1 else "")
}

test "a day that's typed again is charged in its first row, and the link keeps every row" {
  with_server([noise], () => {
    page = calculate("2027-03-01 to 2027-03-02\n2027-02-27 to 2027-03-03\n2027-03-01;2027-03-01")
    expect items_in(page) == [
      "1|2027-03-01 to 2027-03-02|2|$150.00",
      "2|2027-02-27 to 2027-03-03|5|$175.00 2 days charged above",
      "3|2027-03-01|1|charged above",
      "4|2027-03-01|1|charged above",
      "Total|$325.00",
    ]

    expect items_in(anonymous().get(citation_in(page))) == items_in(page)
  })
}

test "a row's days before the first schedule are reported, and never counted as zero" {
  with_server([noise], () => {
    expect items_in(calculate("2026-12-31, 2026-12-30 to 2027-01-01, 2026-12-31 to 2027-01-01"))
      == [
        "1|2026-12-31|1|not priced",
        "2|2026-12-30 to 2027-01-01|3|$50.00 2 days not priced",
        "3|2026-12-31 to 2027-01-01|2|charged above 1 day not priced",
        "Total for the priced days only|$50.00",
      ]

    wholly = calculate("2026-12-31, 2020-01-01 to 2022-12-31")
    expect items_in(wholly) == [
      "1|2026-12-31|1|not priced",
      "2|2020-01-01 to 2022-12-31|1,096|not priced",
      "Total|not priced",
    ]
    expect words(wholly).contains("There's no total") and not wholly.contains("$0.00")
  })
}
