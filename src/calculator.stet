// The calculator on an ordinance's page, and how it shows a price.
import markup
import ./calculator_form { PageQuery }
import ./days { Span }
import ./editions { Edition }
import ./forms
import ./history_view
import ./itemized { Item }
import ./money
import ./pricing { Line, Price }
import ./record { Record }
import ./typed_days

// Returns the form with the price of what was typed, if anything was, and the page's status.
// `edition` is the edition of `record` that the query asks for.
pub fn render(
  ordinance_id: Int,
  record: Record,
  edition: Edition,
  query: PageQuery,
) -> (Html, u16) {
  // What's shown is the price of all that was typed, by this edition.
  claim before breakdown(shown) {
    any typed_days.read(given) returned spans {
      given == query.days and shown == pricing.price(edition.history, spans)
    }
  }

  // The second table has each item that was typed, and they add up to that same price.
  claim before item_table(items, shown) {
    any typed_days.read(given) returned spans {
      given == query.days
        and items == itemized.items(edition.history, spans)
        and shown == pricing.price(edition.history, spans)
        and items.sum(item => item.cents else 0) == (shown.total_cents else 0)
    }
  }

  form = calculator_form.render(edition, query)
  entered = typed_days.read(query.days) catch bad {
    return ("{form}{forms.alert(bad.advice())}", 400)
  }

  if entered.is_empty() { return (form, 200) }
  price = pricing.price(edition.history, entered)
  by_item: Html = if entered.size < 2 {
    ""
  } else {
    item_table(itemized.items(edition.history, entered), price)
  }

  comparison: Html = if edition.is_latest { "" } else { latest_total(record, entered) }
  link = calculator_form.citation(ordinance_id, edition, entered)
  outcome: Html = """
    <p>This price is from edition {edition.number}. To cite it, use this
    <a href="{link}">link to the same days in edition {edition.number}</a>,
    whose price never changes.</p>
    {unpriced_notice(price)}{breakdown(price)}{by_item}{comparison}
    """
  ("{form}{outcome}", 200)
}

// How a total is put: as a label and an amount at the foot of a table, or within a sentence.
data TotalWording { label: Text, amount: Text, phrase: Text }

fn word_total(price: Price) -> TotalWording {
  cents = price.total_cents
    else return TotalWording { label: "Total", amount: "not priced", phrase: "no total" }
  amount = money.show(cents)
  only = if price.unpriced.is_empty() { "" } else { " for the priced days only" }
  TotalWording { label: "Total{only}", amount, phrase: "a total of {amount}{only}" }
}

fn latest_total(record: Record, entered: [Span]) -> Html {
  price = pricing.price(record.history(record.latest()), entered)
  """
    <p class="alert">For the same days, the latest edition has {word_total(price).phrase},
    with {count_days(price.unpriced.count())} not priced.</p>
    """
}

fn unpriced_notice(price: Price) -> Html {
  if price.unpriced.is_empty() { return "" }
  """
    <p class="alert" role="alert"><strong>Not priced: {count_days(price.unpriced.count())}.</strong>
    No schedule was in force on {typed_days.show(price.unpriced.spans)}.
    That doesn't mean that the fine is zero.</p>
    """
}

fn breakdown(price: Price) -> Html {
  if price.total_cents is none {
    return "<p>There's no total, since no day could be priced.</p>"
  }

  total = word_total(price)
  priced_days = price.lines.sum(line => line.days.count())
  """
    <div class="wide"><table>
    <thead><tr><th>Schedule of</th><th>Dates</th><th class="amount">Days</th>
    <th class="amount">Per day</th><th class="amount">Amount</th></tr></thead>
    <tbody>{price.lines.map(line_row)}</tbody>
    <tfoot><tr><th colspan="2">{total.label}</th><td class="amount">{priced_days.with_commas()}</td>
    <td></td><td class="amount">{total.amount}</td></tr></tfoot>
    </table></div>
    """
}

fn line_row(line: Line) -> Html {
  schedule = line.period.schedule
  cap_note: Html = if schedule.daily_cents() < schedule.fine_cents {
    "<br><span class='hint'>capped from {money.show(schedule.fine_cents)}</span>"
  } else {
    ""
  }

  """
    <tr><td>{schedule.effective_on.text()}</td><td>{typed_days.show(line.days.spans)}</td>
    <td class="amount">{line.days.count().with_commas()}</td>
    <td class="amount">{money.show(schedule.daily_cents())}{cap_note}</td>
    <td class="amount">{money.show(line.cents)}</td></tr>
    """
}

fn item_table(items: [Item], price: Price) -> Html {
  rows = List.filled_by(items.size, at => item_row(at + 1, items[at]))
  total = word_total(price)
  """
    <h3>By date or range</h3>
    <div class="wide"><table>
    <thead><tr><th>No.</th><th>Date or range</th><th class="amount">Days</th>
    <th class="amount">Amount</th></tr></thead>
    <tbody>{rows}</tbody>
    <tfoot><tr><th colspan="3">{total.label}</th><td class="amount">{total.amount}</td></tr></tfoot>
    </table></div>
    """
}

fn item_row(number: Int, item: Item) -> Html {
  """
    <tr><td>{number}</td><td>{typed_days.show([item.span])}</td>
    <td class="amount">{item.span.count().with_commas()}</td>
    <td class="amount">{item_amount(item)}</td></tr>
    """
}

// An amount that leaves out some of its item's days says so, since it may be copied into a
// decision.
fn item_amount(item: Item) -> Html {
  (unpriced, repeated) = (item.unpriced.count(), item.charged_earlier())
  unpriced_note = left_out_note(unpriced, "not priced")
  if item.cents is some(cents) {
    "{money.show(cents)}{unpriced_note}{left_out_note(repeated, "charged above")}"
  } else if repeated > 0 {
    "charged above{unpriced_note}"
  } else {
    "not priced"
  }
}

fn left_out_note(count: Int, why: Str) -> Html {
  if count == 0 { "" } else { "<br><span class='hint'>{count_days(count)} {why}</span>" }
}

fn count_days(count: Int) -> Text {
  if count == 1 { "1 day" } else { "{count.with_commas()} days" }
}
