import time { Date }
import ./helpers/values { schedule, span }
import ./history { Schedule }

fn noise() -> History {
  History {
    schedules: [
      schedule("2027-01-01", 5000),
      schedule("2027-03-01", 10_000, cap_cents: 7500),
      schedule("2027-06-01", 0),
    ],
  }
}

// Each item's days that aren't priced, its days that were charged earlier, and its amount.
fn figures(history: History, entered: [Span]) -> List<(Int, Int, Int?)> {
  items(history, entered).map(item => (item.unpriced.count(), item.charged_earlier(), item.cents))
}

test "each date or range is priced by the schedules in force on its days" {
  expect figures(noise(), [span("2027-04-02", "2027-04-02"), span("2027-02-27", "2027-03-03")])
    == [(0, 0, 7500), (0, 0, 32_500)]
}

test "a day that's in several is charged in the first" {
  (day, around) = (span("2027-03-01", "2027-03-01"), span("2027-02-28", "2027-03-02"))
  expect figures(noise(), [day, around, day]) == [(0, 0, 7500), (0, 1, 12_500), (0, 1, none)]
  expect figures(noise(), [around, day]) == [(0, 0, 20_000), (0, 1, none)]
}

test "a day before the first schedule isn't priced, however often it's typed" {
  (early, across) = (span("2026-12-31", "2026-12-31"), span("2026-12-30", "2027-01-01"))
  expect figures(noise(), [early, across, across]) == [(1, 0, none), (2, 0, 5000), (2, 1, none)]
  expect figures(History { schedules: [] }, [across]) == [(3, 0, none)]
}

test "a fine of zero is an amount" {
  expect figures(noise(), [span("2027-06-01", "2027-06-03")]) == [(0, 0, 0)]
}

test "the largest fine on every day of the calendar is charged once" {
  history = History { schedules: [schedule("0000-01-01", 100_000_000_000)] }
  whole = span("0000-01-01", "9999-12-31")
  expect figures(history, [whole, whole]) == [(0, 0, 365_242_500_000_000_000), (0, 3_652_425, none)]
}

// There are few days and amounts, so that they often coincide.
type Small = Int where 0 <= it <= 20

test "the items are those of a model which looks up each day, and add up to the total" (
  rates: Map<Small, (Small, Small?)>,
  ends: List<(Small, Small)>,
) {
  var expected = List<(Int, Int, Int?)>(), paid_for = Set<Int>()
  for (a, b) in ends {
    var unpriced = 0, repeated = 0, cents: Int? = none
    for day in min(a, b)..=max(a, b) {
      if rates.keys().filter(start => start <= day).max() is some(start) {
        (fine, cap) = rates[start]
        if paid_for.has(day) {
          repeated += 1
        } else {
          cents = (cents else 0) + min(fine, cap else fine)
        }

        paid_for.add(day)
      } else {
        unpriced += 1
      }
    }

    expected.push((unpriced, repeated, cents))
  }

  schedules = rates.keys().sorted().map(start => Schedule {
    effective_on: Date.from_day_number(start),
    fine_cents: rates[start].0,
    cap_cents: rates[start].1,
  })

  history = History { schedules }
  entered = ends.map(((a, b)) => Span { first: min(a, b), last: max(a, b) })
  expect figures(history, entered) == expected
  expect items(history, entered).sum(item => item.cents else 0)
    == (pricing.price(history, entered).total_cents else 0)
}
