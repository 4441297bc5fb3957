// Short ways to write dates and schedules in tests.
import time { Date }
import ../days { Span }
import ../history { Schedule }
import ../money { Cents }

pub fn date(text: Str) -> Date { Date.parse(text) else panic("a test names a real date") }

pub fn span(first: Str, last: Str) -> Span {
  Span { first: date(first).day_number(), last: date(last).day_number() }
}

pub fn schedule(effective_on: Str, fine_cents: Cents, cap_cents: Cents? = none) -> Schedule {
  Schedule { effective_on: date(effective_on), fine_cents, cap_cents }
}
