// Reads the days that a visitor types. An entry is a date, or two with "to" between them.
import time { Date }
import unicode
import ./days { Span }

pub type BadEntry = unreadable(Text) | backwards(Text)

pub fn BadEntry.advice(self) -> Text {
  match self {
    :unreadable(entry) =>
      "“{entry}” isn't a date like 2027-03-01, or a range like 2027-03-01 to 2027-03-14."
    :backwards(entry) => "“{entry}” ends before it starts."
  }
}

const separators = ascii_set("\r\n,;")

// One bad entry fails them all, since a total that left it out would look right.
pub fn read(typed: Str) -> List<Span> {
  // No entry is skipped.
  claim if succeeds {
    result.size == typed.split_in(separators).count(piece => not unicode.trim(piece).is_empty())
  }

  var spans = List<Span>()
  for piece in typed.split_in(separators) {
    entry = unicode.trim(piece)
    if not entry.is_empty() { spans.push(read_entry(entry)) }
  }

  spans
}

fn read_entry(entry: Str) -> Span {
  lowered = entry.lower_ascii()
  (start, end) = lowered.cut_text("to")
  first = Date.parse(unicode.trim(start)) else fail BadEntry.unreadable(entry)
  last = Date.parse(unicode.trim(end else start)) else fail BadEntry.unreadable(entry)
  if last < first { fail BadEntry.backwards(entry) }
  Span { first: first.day_number(), last: last.day_number() }
}

// Writes spans so that `read` reads them back.
pub fn show(spans: [Span]) -> Text { spans.map(show_span).join(", ") }

fn show_span(span: Span) -> Text {
  (first, last) = (Date.from_day_number(span.first), Date.from_day_number(span.last))
  if first == last { "{first}" } else { "{first} to {last}" }
}
