import ./helpers/values { schedule, span }
import ./history { Schedule }

fn runs(before: [Schedule], after: [Schedule]) -> List<Run> {
  between(History { schedules: copy before }, History { schedules: copy after })
}

const usual = schedule("2027-01-01", 5000)

test "a schedule that moves leaves days to the one before it" {
  expect runs([usual, schedule("2027-03-01", 7500)], [usual, schedule("2027-03-03", 7500, 6000)])
    == [
      Run { span: span("2027-03-01", "2027-03-02"), before: 7500, after: 5000 },
      Run { span: span("2027-03-03", "9999-12-31"), before: 7500, after: 6000 },
    ]
}

test "a day that isn't priced differs from a free one" {
  expect runs([schedule("0000-01-01", 0), usual], [usual])
    == [Run { span: span("0000-01-01", "2026-12-31"), before: 0, after: none }]
}

test "a run goes on across schedules that charge the same" {
  expect runs([usual, schedule("2027-03-01", 9000, 5000)], [usual, schedule("2027-02-01", 100)])
    == [Run { span: span("2027-02-01", "9999-12-31"), before: 5000, after: 100 }]
}

test "a day whose schedule changes, but not its price, is in no run" {
  expect runs([usual], [schedule("2027-01-01", 5000, 9000)]).is_empty()
  expect runs([usual, schedule("2027-03-01", 5000)], [usual]).is_empty()
}
