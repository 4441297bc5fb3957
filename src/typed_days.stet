// Reads the days that a visitor types, as a list of items. An item is a date, or a range, which is
// two dates with "to" between them.
import time { Date }
import unicode
import ./days { Span }

pub type BadItem = unreadable(Text) | backwards(Text)

pub fn BadItem.advice(self) -> Text {
  match self {
    :unreadable(item) =>
      "“{item}” isn't a date like 2027-03-01, or a range like 2027-03-01 to 2027-03-14."
    :backwards(item) => "“{item}” ends before it starts."
  }
}

const separators = ascii_set("\r\n,;")

// One bad item fails them all, since a total that left it out would look right.
pub fn read(typed: Str) -> List<Span> {
  // No item is skipped.
  claim if succeeds {
    result.size == typed.split_in(separators).count(piece => not unicode.trim(piece).is_empty())
  }

  var spans = List<Span>()
  for piece in typed.split_in(separators) {
    item = unicode.trim(piece)
    if not item.is_empty() { spans.push(read_item(item)) }
  }

  spans
}

fn read_item(item: Str) -> Span {
  lowered = item.lower_ascii()
  (start, end) = lowered.cut_text("to")
  first = Date.parse(unicode.trim(start)) else fail BadItem.unreadable(item)
  last = Date.parse(unicode.trim(end else start)) else fail BadItem.unreadable(item)
  if last < first { fail BadItem.backwards(item) }
  Span { first: first.day_number(), last: last.day_number() }
}

// Writes spans so that `read` reads them back.
pub fn show(spans: [Span]) -> Text { spans.map(show_span).join(", ") }

fn show_span(span: Span) -> Text {
  (first, last) = (Date.from_day_number(span.first), Date.from_day_number(span.last))
  if first == last { "{first}" } else { "{first} to {last}" }
}
