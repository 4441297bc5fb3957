// What each of the dates or ranges that were typed adds to the total. A day is charged only once,
// so one that's in several of them is charged in the first.
import ./days { Days, Span }
import ./history { History }
import ./pricing { stretch_from }

pub data Item {
  span: Span,
  unpriced: Days,  // its days before the first schedule
  charged: Days,   // its priced days that no earlier item has
  cents: Int?,     // none if it charges no day, which mustn't be mistaken for a fine of zero
}

// How many of its days an earlier item has charged.
pub fn Item.charged_earlier(self) -> Int { @span.count() - @unpriced.count() - @charged.count() }

pub fn items(history: History, entered: [Span]) -> List<Item> {
  calendar = Days.of([Span { first: days.earliest, last: days.latest }])
  too_early = history.before_first()
  unpriced = if too_early is some(span) { calendar.during(span) } else { Days.of([]) }
  var uncharged = if too_early is some(span) { calendar.without(span) } else { calendar }
  var listed = List<Item>()
  for span in entered {
    charged = uncharged.during(span)
    cents: Int? = if charged.is_empty() { none } else { cost(history, charged) }
    listed.push(Item { span, unpriced: unpriced.during(span), charged, cents })
    uncharged = uncharged.without(span)
  }

  listed
}

// This looks up just the schedules that it needs. Calling `pricing.price` for each item would go
// through thousands of schedules thousands of times.
fn cost(history: History, charged: Days) -> Int {
  var cents = 0
  for span in charged.spans {
    var day: Int = span.first
    while day <= span.last {
      stretch = stretch_from(history, day)
      daily_cents = stretch.cents else panic("a day that's charged is priced")
      next = min(stretch.last, span.last) + 1
      cents += daily_cents * (next - day)
      day = next
    }
  }

  cents
}
