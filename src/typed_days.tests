import ./helpers/values { span }

test "items are split by lines, commas and semicolons" {
  expect read(" 2024-02-29\r\n\r\n2027-03-01 To\u{a0}2027-03-14,2020-01-01;") == [
    span("2024-02-29", "2024-02-29"),
    span("2027-03-01", "2027-03-14"),
    span("2020-01-01", "2020-01-01"),
  ]

  expect read(" \n,").is_empty()
}

test "an item that could mean several things is refused" {
  item = each(
    "2027-02-29",
    "3/1/2027",
    "2027-3-1",
    "2027-03-01 to",
    "to 2027-03-01",
    "2027-03-01 2027-03-05",
    "2027-03-01 to 2027-03-02 to 2027-03-03",
  )

  expect read("2027-01-01\n{item}") fails BadItem.unreadable(_)
}

expect read("2027-03-02 to 2027-03-01") fails BadItem.backwards(_)

// The calendar's rules, written out so that the test doesn't share the library's.
fn is_leap(year: Int) -> Bool { year % 4 == 0 and (year % 100 != 0 or year % 400 == 0) }

fn month_lengths(year: Int) -> List<Int> {
  [31, if is_leap(year) { 29 } else { 28 }, 31, 30, 31, 30, 31, 31, 30, 31, 30, 31]
}

type Year = Int where 0 <= it <= 9999

test "a date is read if the calendar has it, and a range counts both of its ends" (year: Year) {
  (prefix, lengths) = (year.zero_pad(4), month_lengths(year))
  for month in 0..=13 {
    for day in [0, 1, 28, 29, 30, 31, 32] {
      typed = "{prefix}-01-01 to {prefix}-{month.zero_pad(2)}-{day.zero_pad(2)}"
      if 1 <= month <= 12 and 1 <= day <= lengths[month - 1] {
        expect read(typed).map(each => each.last - each.first + 1)
          == [lengths[..month - 1].sum() + day]
      } else {
        expect read(typed) fails BadItem.unreadable(_)
      }
    }
  }
}

test "what's shown reads back" (spans: List<Span>) { expect read(show(spans)) == spans }
