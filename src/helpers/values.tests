// Dates and schedules for tests, and short ways to write them.
import time { Date }
import ../days { Span }
import ../history { Schedule }
import ../money { Cents }

pub fn date(text: Str) -> Date { Date.parse(text) else panic("a test names a real date") }

pub fn span(first: Str, last: Str) -> Span {
  Span { first: date(first).day_number(), last: date(last).day_number() }
}

pub fn schedule(effective_on: Str, fine_cents: Cents, cap_cents: Cents? = none) -> Schedule {
  Schedule { effective_on: date(effective_on), fine_cents, cap_cents }
}

// One hearing's citations, as an officer types them.
pub const citations = "2027-04-02\r\n2027-02-27 to 2027-03-03\r\n2027-01-10 to 2027-01-12"
