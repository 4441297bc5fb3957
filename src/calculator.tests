// The calculator: what its two tables show, and how long they take.
import keys { FakeKeys }
import sql
import tasks
import time { Date }
import server/scenarios { anonymous }
import ./helpers/fixtures { backdated, two_schedules }
import ./helpers/pages { between, citation_in, items_in, table_rows, words }
import ./helpers/requests { calculate, correct, publish, signed_in }
import ./helpers/server { with_server }
import ./helpers/values { citations, date }
import ./history { Schedule }
import ./record { Change }

with scenarios
with Keys, KeyChecks = FakeKeys.with_keys([("DATABASE_URL", "".bytes)])

test "the page breaks a total down by schedule, and counts a day once" {
  with_server([backdated], () => {
    shown = words(calculate("2026-06-28 to 2026-07-02\r\n2026-07-01\r\n2026-02-01"))
    expect shown.contains("2026-01-01 2026-02-01, 2026-06-28 to 2026-06-30 4 $50.00 $200.00")
    expect shown.contains("2026-07-01 to 2026-07-02 2 $75.00 capped from $100.00 $150.00")
    expect shown.contains("Total 6 $350.00 By date or range") and not shown.contains("Not priced")
  })
}

test "the page reports days before the first schedule, and never totals them as zero" {
  with_server([backdated], () => {
    partly = words(calculate("2025-12-30 to 2026-01-01"))
    expect partly.contains(
      "Not priced: 2 days. No schedule was in force on 2025-12-30 to 2025-12-31."
    )
    expect partly.ends_with("Total for the priced days only 1 $50.00")

    wholly = words(calculate("2025-12-31"))
    expect wholly.contains("Not priced: 1 day.") and wholly.contains("There's no total")
    expect not wholly.contains("$0.00")
  })
}

test "a bad item is named, and nothing is priced" {
  with_server([backdated], () => {
    reply = calculate("2026-02-01\n</textarea><b>")
    expect reply.status() == 400 and reply.body.contains("“&lt;/textarea&gt;&lt;b&gt;”")
    expect not reply.body.contains("<b>") and not reply.contains("Total")
    expect calculate("").status() == 200 and not calculate("").contains("no total")
  })
}

test "a list of days that's too long for an address is refused, with advice" {
  with_server([backdated], () => {
    reply = calculate("2026-02-01\r\n".repeat(2100))
    expect reply.status() == 414 and reply.contains("as a range")
  })
}

test "publishing a schedule changes totals from its date, and none before" {
  with_server([backdated], () => {
    (earlier, across) = ("2025-12-01 to 2026-12-31", "2026-12-31 to 2027-01-01")
    total = "Total for the priced days only 365 $22,850.00"
    expect words(calculate(earlier)).ends_with(total)
    expect words(calculate(across)).ends_with("Total 2 $150.00")
    expect publish(signed_in("admin"), "2027-01-01", "200").status() == 303
    expect words(calculate(earlier)).ends_with(total)
    expect words(calculate(across)).ends_with("Total 2 $275.00")
  })
}

// ## By date or range

test "a day that's typed again is charged in its first item, and the link keeps every item" {
  with_server([two_schedules], () => {
    page = calculate("2027-03-01 to 2027-03-02\n2027-02-27 to 2027-03-03\n2027-03-01;2027-03-01")
    expect items_in(page) == [
      "1|2027-03-01 to 2027-03-02|2|$150.00",
      "2|2027-02-27 to 2027-03-03|5|$175.00 2 days charged above",
      "3|2027-03-01|1|charged above",
      "4|2027-03-01|1|charged above",
      "Total|$325.00",
    ]

    expect items_in(anonymous().get(citation_in(page))) == items_in(page)
  })
}

test "an item's days before the first schedule are reported, and never counted as zero" {
  with_server([two_schedules], () => {
    expect items_in(calculate("2026-12-31, 2026-12-30 to 2027-01-01, 2026-12-31 to 2027-01-01"))
      == [
        "1|2026-12-31|1|not priced",
        "2|2026-12-30 to 2027-01-01|3|$50.00 2 days not priced",
        "3|2026-12-31 to 2027-01-01|2|charged above 1 day not priced",
        "Total for the priced days only|$50.00",
      ]

    wholly = calculate("2026-12-31, 2020-01-01 to 2022-12-31")
    expect items_in(wholly) == [
      "1|2026-12-31|1|not priced",
      "2|2020-01-01 to 2022-12-31|1,096|not priced",
      "Total|not priced",
    ]
    expect words(wholly).contains("There's no total") and not wholly.contains("$0.00")
  })
}

// What `citations` cost in edition 2.
const first_items: List<Text> = [
  "1|2027-04-02|1|$75.00",
  "2|2027-02-27 to 2027-03-03|5|$325.00",
  "3|2027-01-10 to 2027-01-12|3|$150.00",
  "Total|$550.00",
]

test "each citation has its own amount, in the order typed" {
  with_server([two_schedules], () => {
    page = calculate(citations)
    expect items_in(page) == first_items
    expect table_rows(between(page.body, "Price a violation", "By date or range")[0]) == [
      "2027-01-01|2027-01-10 to 2027-01-12, 2027-02-27 to 2027-02-28|5|$50.00|$250.00",
      "2027-03-01|2027-03-01 to 2027-03-03, 2027-04-02|4|$75.00 capped from $100.00|$300.00",
      "Total|9||$550.00",
    ]
  })
}

test "days that follow each other aren't joined, on the page or in its link" {
  with_server([two_schedules], () => {
    page = calculate("2027-02-01 to 2027-02-03\r\n\r\n2027-02-04 to 2027-02-04")
    expect items_in(page)
      == ["1|2027-02-01 to 2027-02-03|3|$150.00", "2|2027-02-04|1|$50.00", "Total|$200.00"]
    expect items_in(anonymous().get(citation_in(page))) == items_in(page)
  })
}

test "one range alone, or with a bad date, gets no second table" {
  with_server([two_schedules], () => {
    alone = calculate("2027-02-27 to 2027-03-03")
    expect words(alone).ends_with("Total 5 $325.00") and not alone.contains("By date or range")

    bad = calculate("2027-02-27 to 2027-03-03\r\n2027-02-30")
    expect bad.status() == 400
      and not bad.contains("Total")
      and not bad.contains("By date or range")
  })
}

test "each citation's amount is from the page's edition" {
  with_server([two_schedules], () => {
    kept = citation_in(calculate(citations))
    expect correct(signed_in("admin"), 2, "2027-03-01", "100", "60").status() == 303
    cited = anonymous().get(kept)
    expect items_in(cited) == first_items
    expect words(cited).ends_with(
      "Total $550.00 For the same days, the latest edition has a total of $490.00, with 0 days not priced."
    )
    expect items_in(calculate(citations)) == [
      "1|2027-04-02|1|$60.00",
      "2|2027-02-27 to 2027-03-03|5|$280.00",
      "3|2027-01-10 to 2027-01-12|3|$150.00",
      "Total|$490.00",
    ]
  })
}

test "a citation under a fine of zero has an amount" {
  with_server([two_schedules], () => {
    clerk = signed_in("admin")
    expect correct(clerk, 2, "2027-03-01", "100", "60").status() == 303
    expect publish(clerk, "2027-06-01", "0").status() == 303
    expect items_in(calculate("2027-06-01 to 2027-06-03; 2027-05-31"))
      == ["1|2027-06-01 to 2027-06-03|3|$0.00", "2|2027-05-31|1|$60.00", "Total|$60.00"]
  })
}

// ## Size

const a_schedule_a_day: Sql = """
  insert into ordinance (code, title) values ('1', 'Daily');
  insert into entry (ordinance_id, number, effective_on, fine_cents)
  select 1, number, date '2026-12-31' + number, 1000 from generate_series(1, 3000) number
  """

const more_schedules: Sql = """
  insert into entry (ordinance_id, number, effective_on, fine_cents)
  select 1, number, date '2026-12-31' + number, 1000 from generate_series(3001, 6001) number
  """

test "2,000 dates are each an item, on an ordinance with 3,000 schedules" {
  with_server([a_schedule_a_day], () => {
    start = date("2027-01-01").day_number()
    dates = List.filled_by(2000, at => Date.from_day_number(start + 2 * (1999 - at)).text())
    page = calculate(dates.join(","))
    rows = items_in(page)
    expect rows[..2000] == List.filled_by(2000, at => "{at + 1}|{dates[at]}|1|$10.00")
    expect rows[1999..] == ["2000|2027-01-01|1|$10.00", "Total|$20,000.00"]
    expect items_in(anonymous().get(citation_in(page))) == rows
  })
}

test "2,900 dates are priced in an earlier edition that has 6,000 schedules" {
  with_server([a_schedule_a_day, more_schedules], () => {
    start = date("2027-01-01").day_number()
    dates = List.filled_by(2900, at => Date.from_day_number(start + 2 * (2899 - at)).text())
    page = anonymous().get("/ordinances/1?edition=6000&days={dates.join(",")}")
    expect page.status() == 200
    expect items_in(page)
      == List.filled_by(2900, at => "{at + 1}|{dates[at]}|1|$10.00") + ["Total|$29,000.00"]
  })
}

// Thousands of dates or ranges, each `step` days after the last and `growth` days longer. They wrap
// around, so a long step shuffles them, and a short one makes ranges overlap or nest.
data Shape { step: Stride, length: Length, growth: Growth, days_per_schedule: Spacing }
type Stride = Int where -3000 <= it <= 3000
type Length = Int where 0 <= it <= 6000
type Growth = Int where 0 <= it <= 4
type Spacing = Int where 1 <= it <= 3

// A test counts CPU time in steps, so this is the same on every machine. It allows a fifth of what
// a request may use, which is far too little to go through the schedules or the dates for each
// date.
fn price_in_good_time(shape: Shape) {
  start = date("2027-01-01").day_number()
  schedules = List.filled_by(6001, at => Schedule {
    effective_on: Date.from_day_number(start + at * shape.days_per_schedule),
    fine_cents: at,
    cap_cents: none,
  })

  typed = typed_days.show(List.filled_by(2900, at => {
    first = start - 100 + (at * shape.step).floor_mod(12_007)
    Span { first, last: first + shape.length + at * shape.growth }
  }))

  record = Record { changes: schedules.map(schedule => Change { schedule }) }
  edition = editions.choose(record, "6000")
  (page, status) = tasks.isolated(limits: tasks.Limits { cpu: :total(50ms) }, () => {
    render(1, record, edition, PageQuery { days: typed, edition: "6000" })
  })

  expect status == 200 and page.text().contains("<td>2900</td>")
}

test "thousands of dates or ranges are priced in good time, however they lie" (
  shape: Shape,
  are_dates: Bool,
) {
  price_in_good_time(if are_dates { Shape { ..shape, length: 0, growth: 0 } } else { shape })
}

test "so are dates in either order, and ranges that each enclose the last" {
  (step, growth) = each((2, 0), (-2, 0), (-1, 2), (0, 0))
  price_in_good_time(Shape { step, length: 0, growth, days_per_schedule: 1 })
}
