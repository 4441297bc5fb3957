import time { Date }
import ./helpers/values { schedule, span }

fn noise() -> History {
  History {
    schedules: [
      schedule("2026-01-01", 5000),
      schedule("2026-07-01", 10_000, cap_cents: 7500),
      schedule("2027-01-01", 12_000, cap_cents: 20_000),
    ],
  }
}

test "a violation that spans a change is broken down by schedule" {
  priced = price(noise(), [span("2026-06-28", "2026-07-02")])
  expect priced.lines.map(line => (line.days.count(), line.cents)) == [(3, 15_000), (2, 15_000)]
  expect priced.total_cents == 30_000 and priced.unpriced.is_empty()
}

test "lines are oldest first, and a schedule that prices no day has none" {
  priced = price(noise(), [span("2027-02-01", "2027-02-01"), span("2026-02-01", "2026-02-01")])
  expect priced.lines.map(line => line.period.schedule.fine_cents) == [5000, 12_000]
}

test "a day that's entered twice is charged once" {
  day = span("2027-01-01", "2027-01-01")
  expect price(noise(), [day, span("2027-01-01", "2027-01-02"), day]).total_cents == 24_000
}

test "days before the first schedule are set apart from the total" {
  priced = price(noise(), [span("2025-12-30", "2026-01-01")])
  expect priced.unpriced.spans == [span("2025-12-30", "2025-12-31")]
  expect priced.total_cents == 5000
}

test "having no priced day is different from a fine of zero" {
  day = span("2025-12-31", "2025-12-31")
  expect price(noise(), [day]).total_cents is none
  expect price(History { schedules: [] }, [day]).total_cents is none
  expect price(History { schedules: [schedule("2025-01-01", 0)] }, [day]).total_cents == 0
}

test "the largest fine on every day of the calendar can be added up" {
  history = History { schedules: [schedule("0000-01-01", 100_000_000_000)] }
  expect price(history, [span("0000-01-01", "9999-12-31")]).total_cents == 365_242_500_000_000_000
}

// There are few days and amounts, so that they often coincide.
type Small = Int where 0 <= it <= 20

test "the price is that of a model which looks up each day" (
  rates: Map<Small, (Small, Small?)>,
  ends: List<(Small, Small)>,
) {
  var total: Int? = none, unpriced = 0
  for day in 0..=20 {
    if not ends.any(((a, b)) => min(a, b) <= day <= max(a, b)) { continue }
    if rates.keys().filter(start => start <= day).max() is some(start) {
      (fine, cap) = rates[start]
      total = (total else 0) + min(fine, cap else fine)
    } else {
      unpriced += 1
    }
  }

  schedules = rates.keys().sorted().map(start => Schedule {
    effective_on: Date.from_day_number(start),
    fine_cents: rates[start].0,
    cap_cents: rates[start].1,
  })

  entered = ends.map(((a, b)) => Span { first: min(a, b), last: max(a, b) })
  priced = price(History { schedules }, entered)
  expect priced.total_cents == total and priced.unpriced.count() == unpriced
}

test "a schedule that's added between two changes only the days from its date to the next" {
  after = noise().plus(schedule("2026-03-01", 1)) else panic("that date is free")
  expect price(after, [span("2026-02-27", "2026-02-28")]).total_cents == 10_000
  expect price(after, [span("2026-06-30", "2026-07-01")]).total_cents == 7501
}
