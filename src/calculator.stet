// The calculator on an ordinance's page. Its form is a GET, so a price has a link to share.
import markup
import ./days { Span }
import ./editions { Edition }
import ./forms
import ./history_view
import ./money
import ./pricing { Line, Price }
import ./typed_days

// Returns the form with the price of what was typed, if anything was, and the page's status.
// `latest` is none if `edition` is the latest.
pub fn render(ordinance_id: Int, edition: Edition, latest: Edition?, typed: Str) -> (Html, u16) {
  // What's shown is the price of all that was typed, by this edition.
  claim before breakdown(shown) {
    any typed_days.read(given) returned spans {
      given == typed and shown == pricing.price(edition.history, spans)
    }
  }

  entered = typed_days.read(typed) catch bad {
    return (section(edition, typed, forms.alert(bad.advice())), 400)
  }

  if entered.is_empty() { return (section(edition, typed, ""), 200) }
  price = pricing.price(edition.history, entered)
  comparison: Html = if latest is some(newer) { latest_total(newer, entered) } else { "" }
  outcome: Html = """
    <p>This price is from edition {edition.number}. To cite it, use this
    <a href="{citation(ordinance_id, edition, entered)}">link to the same days in edition {edition.number}</a>,
    whose price never changes.</p>
    {unpriced_notice(price)}{breakdown(price)}{comparison}
    """
  (section(edition, typed, outcome), 200)
}

// Dates, commas and plus signs need no escaping. Left as they are, the days take no more room in
// this address than they did in the form's, which may have been nearly full.
fn citation(ordinance_id: Int, edition: Edition, entered: [Span]) -> Text {
  listed = typed_days.show(entered).replace(", ", ",").replace(" ", "+")
  "/ordinances/{ordinance_id}?edition={edition.number}&days={listed}"
}

fn latest_total(latest: Edition, entered: [Span]) -> Html {
  price = pricing.price(latest.history, entered)
  total = if price.total_cents is some(cents) {
    "a total of {money.show(cents)}{if price.unpriced.is_empty() { "" } else { " for the priced days only" }}"
  } else {
    "no total"
  }

  """
    <p class="alert">For the same days, the latest edition has {total},
    with {count_days(price.unpriced.count())} not priced.</p>
    """
}

fn section(edition: Edition, typed: Str, outcome: Html) -> Html {
  edition_field: Html = if edition.is_named {
    "<input type='hidden' name='edition' value='{edition.number}'>"
  } else {
    ""
  }

  """
    <h2 id="calculator">Price a violation</h2>
    <form action="#calculator">{edition_field}
    <label>Days on which it occurred
    <span class="hint"><br>One on each line, as 2027-03-01 or 2027-03-01 to 2027-03-14.
    A day counts once, however often it's entered.</span>
    <textarea name="days" rows="5" required>{typed}</textarea></label>
    <button>Calculate</button>
    </form>
    {outcome}
    """
}

fn unpriced_notice(price: Price) -> Html {
  if price.unpriced.is_empty() { return "" }
  """
    <p class="alert" role="alert"><strong>Not priced: {count_days(price.unpriced.count())}.</strong>
    No schedule was in force on {typed_days.show(price.unpriced.spans)}.
    That doesn't mean that the fine is zero.</p>
    """
}

fn breakdown(price: Price) -> Html {
  total = price.total_cents else return "<p>There's no total, since no day could be priced.</p>"
  label = if price.unpriced.is_empty() { "Total" } else { "Total for the priced days only" }
  priced_days = price.lines.sum(line => line.days.count())
  """
    <div class="wide"><table>
    <thead><tr><th>Schedule of</th><th>Dates</th><th class="amount">Days</th>
    <th class="amount">Per day</th><th class="amount">Amount</th></tr></thead>
    <tbody>{price.lines.map(row)}</tbody>
    <tfoot><tr><th colspan="2">{label}</th><td class="amount">{priced_days.with_commas()}</td>
    <td></td><td class="amount">{money.show(total)}</td></tr></tfoot>
    </table></div>
    """
}

fn row(line: Line) -> Html {
  schedule = line.period.schedule
  cap_note: Html = if schedule.daily_cents() < schedule.fine_cents {
    "<br><span class='hint'>capped from {money.show(schedule.fine_cents)}</span>"
  } else {
    ""
  }

  """
    <tr><td>{schedule.effective_on.text()}</td><td>{typed_days.show(line.days.spans)}</td>
    <td class="amount">{line.days.count().with_commas()}</td>
    <td class="amount">{money.show(schedule.daily_cents())}{cap_note}</td>
    <td class="amount">{money.show(line.cents)}</td></tr>
    """
}

fn count_days(count: Int) -> Text {
  if count == 1 { "1 day" } else { "{count.with_commas()} days" }
}
