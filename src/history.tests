import ./helpers/values { date, schedule, span }

test "a day costs the lower of the fine and the cap" {
  expect schedule("2027-01-01", 5000).daily_cents() == 5000
  expect schedule("2027-01-01", 5000, 7500).daily_cents() == 5000
  expect schedule("2027-01-01", 5000, 4000).daily_cents() == 4000
  expect schedule("2027-01-01", 5000, 0).daily_cents() == 0
}

test "a schedule is in force until the day before the next" {
  history = History {
    schedules: [schedule("2020-01-01", 1), schedule("2024-03-01", 2), schedule("2024-03-02", 3)],
  }

  expect history.periods().map(period => period.ends_on())
    == [date("2024-02-29"), date("2024-03-01"), none]
  expect history.before_first() == span("0000-01-01", "2019-12-31")
}

test "with no schedules, every day is before the first" {
  expect History { schedules: [] }.periods().is_empty()
  expect History { schedules: [] }.before_first() == span("0000-01-01", "9999-12-31")
}

test "schedules may start on the calendar's first and last days" {
  history = History { schedules: [schedule("0000-01-01", 1), schedule("9999-12-31", 2)] }
  expect history.periods().map(period => period.ends_on()) == [date("9999-12-30"), none]
  expect history.before_first() is none
}

test "a schedule goes in its place by date, unless that date is taken" {
  (first, last) = (schedule("2020-01-01", 1), schedule("2024-01-01", 2))
  history = History { schedules: [first, last] }
  (earliest, between) = (schedule("0000-01-01", 3), schedule("2020-01-02", 3))
  expect history.plus(earliest)?.schedules == [earliest, first, last]
  expect history.plus(between)?.schedules == [first, between, last]
  expect History { schedules: [] }.plus(first)?.schedules == [first]
  expect history.plus(each(first, schedule("2024-01-01", 3))) is none
}
