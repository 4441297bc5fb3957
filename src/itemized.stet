// What each item adds to the total. An item is a date or a range that was typed. A day is charged
// only once, so one that's in several items is charged in the first.
import ./days { Day, Days, Span, covers }
import ./history { History, Schedule }
import ./pricing { is_too_early, owed, owed_stays, price_on, stretch_from }

pub data Item {
  span: Span,
  unpriced: Days,  // its days before the first schedule
  charged: Days,   // its priced days that no earlier item has
  cents: Int?,     // none if it charges no day, which mustn't be mistaken for a fine of zero
}

// How many of its days an earlier item has charged.
pub fn Item.charged_earlier(self) -> Int { @span.count() - @unpriced.count() - @charged.count() }

// An item charges its priced days that aren't in `earlier`, each at the price in force on it.
spec fn is_right(item: Item, schedules: [Schedule], earlier: [Span]) -> Bool {
  (item.cents is none) == item.charged.spans.is_empty()
    and (item.cents else 0) == owed(schedules, item.charged.spans, days.latest + 1)
    and every day: Day {
      spec is_own = item.span.first <= day <= item.span.last
      covers(item.unpriced.spans, day) == (is_own and is_too_early(schedules, day))
        and covers(item.charged.spans, day)
          == (is_own and not is_too_early(schedules, day) and not covers(earlier, day))
    }
}

pub fn items(history: History, entered: [Span]) -> List<Item> {
  spec schedules = history.schedules
  claim never panics

  // They're the items that were typed, in that order.
  claim result.map(item => item.span) == entered
  claim every at in 0..result.size { is_right(result[at], schedules, entered[..at]) }

  // Together they charge the total, and not a cent more or less.
  claim result.sum(item => item.cents else 0)
    == (pricing.price(history, entered).total_cents else 0)

  var uncharged = Days.of([Span { first: days.earliest, last: days.latest }])
  too_early = history.before_first()
  unpriced = if too_early is some(span) { uncharged.during(span) } else { Days.of([]) }
  if too_early is some(span) { uncharged.remove(span) }
  var listed = List<Item>()
  proof owed_stays(schedules, entered[..0], days.earliest, days.latest + 1)
  for at, span in entered {
    invariant listed.map(item => item.span) == entered[..at]

    // The items so far come to what their dates and ranges would cost with no others.
    invariant listed.sum(item => item.cents else 0)
      == owed(schedules, entered[..at], days.latest + 1)
    invariant every day: Day {
      covers(uncharged.spans, day)
        == (not is_too_early(schedules, day) and not covers(entered[..at], day))
    }

    charged = uncharged.during(span)
    proof owed_adds_up(schedules, entered[..at], charged.spans, entered[..at + 1], days.latest + 1)
    proof if charged.is_empty() {
      owed_stays(schedules, charged.spans, days.earliest, days.latest + 1)
    }

    cents: Int? = if charged.is_empty() { none } else { cost(history, charged) }
    listed.push(Item { span, unpriced: unpriced.during(span), charged, cents })
    uncharged.remove(span)
  }

  proof if every day: Day {
    if covers(entered, day) { is_too_early(schedules, day) }
  } {
    owed_stays(schedules, entered, days.earliest, days.latest + 1)
  }

  listed
}

// This looks up just the schedules that it needs. Calling `pricing.price` for each item would go
// through thousands of schedules thousands of times.
fn cost(history: History, charged: Days) -> Int {
  spec schedules = history.schedules
  proved require every day: Day {
    if covers(charged.spans, day) { not is_too_early(schedules, day) }
  }

  claim never panics
  claim result == owed(schedules, charged.spans, days.latest + 1)

  var cents = 0
  spec var done: Int = days.earliest
  for at, span in charged.spans {
    invariant done == if at == 0 { days.earliest } else { charged.spans[at - 1].last + 1 }
    invariant cents == owed(schedules, charged.spans, done)

    proof owed_stays(schedules, charged.spans, done, span.first)
    var day: Int = span.first
    while day <= span.last {
      invariant span.first <= day <= span.last + 1 and cents == owed(schedules, charged.spans, day)

      stretch = stretch_from(history, day)
      daily_cents = stretch.cents else panic("a day that's charged is priced")
      next = min(stretch.last, span.last) + 1
      proof owed_grows(schedules, charged.spans, daily_cents, day, next)
      proof pricing.total_fits(schedules, charged.spans, next)
      cents += daily_cents * (next - day)
      day = next
    }

    spec done = span.last + 1
  }

  cents
}

// ## Proofs

proof fn owed_grows(schedules: [Schedule], spans: [Span], daily_cents: Int, from: Int, to: Int) {
  require days.earliest <= from <= to
  require every day in from..to {
    covers(spans, day) and price_on(schedules, day) == some(daily_cents)
  }

  decreases to - from
  claim owed(schedules, spans, to) == owed(schedules, spans, from) + daily_cents * (to - from)

  if to > from { owed_grows(schedules, spans, daily_cents, from, to - 1) }
}

// Each priced day of `both` is in just one of the two parts.
proof fn owed_adds_up(schedules: [Schedule], one: [Span], other: [Span], both: [Span], to: Int) {
  require to <= days.latest + 1
  require every day: Day {
    if not is_too_early(schedules, day) {
      covers(both, day) == (covers(one, day) or covers(other, day))
        and not (covers(one, day) and covers(other, day))
    }
  }

  decreases to - days.earliest
  claim owed(schedules, both, to) == owed(schedules, one, to) + owed(schedules, other, to)

  if to > days.earliest { owed_adds_up(schedules, one, other, both, to - 1) }
}
