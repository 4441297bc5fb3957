import ./helpers { span }

test "entries are split by lines, commas and semicolons" {
  expect read(" 2024-02-29\r\n\r\n2027-03-01 To\u{a0}2027-03-14,2020-01-01;") == [
    span("2024-02-29", "2024-02-29"),
    span("2027-03-01", "2027-03-14"),
    span("2020-01-01", "2020-01-01"),
  ]

  expect read(" \n,").is_empty()
}

test "an entry that could mean several things is refused" {
  entry = each(
    "2027-02-29",
    "3/1/2027",
    "2027-3-1",
    "2027-03-01 to",
    "to 2027-03-01",
    "2027-03-01 2027-03-05",
    "2027-03-01 to 2027-03-02 to 2027-03-03",
  )

  expect read("2027-01-01\n{entry}") fails BadEntry.unreadable(_)
}

expect read("2027-03-02 to 2027-03-01") fails BadEntry.backwards(_)

test "what's shown reads back" (spans: List<Span>) { expect read(show(spans)) == spans }
