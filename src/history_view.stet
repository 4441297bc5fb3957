// An ordinance's history, as people read it.
import markup
import ./history { History, Period, Schedule }
import ./money { Cents }

// `links` has what goes beside each schedule, by its first day, or is empty if nothing does.
pub fn render(history: History, links: Map<Int, Html> = Map()) -> Html {
  first = history.schedules.first() else return "<p>There's no schedule, so no day is priced.</p>"
  rows = history.periods().reversed().map(period => row(period, links))
  links_heading: Html = if links.is_empty() { "" } else { "<th></th>" }
  """
    <div class="wide"><table>
    <thead><tr><th>In force from</th><th>Through</th><th class="amount">Fine per day</th>
    <th class="amount">Cap per day</th><th class="amount">Charged per day</th>{links_heading}</tr></thead>
    <tbody>{rows}</tbody>
    </table></div>
    <p class="hint">Days before {first.effective_on.text()} have no schedule, and aren't priced.</p>
    """
}

fn row(period: Period, links: Map<Int, Html>) -> Html {
  schedule = period.schedule
  through = period.ends_on().map(date => date.text()) else "until superseded"
  links_cell: Html = if links.is_empty() { "" } else { "<td>{links[schedule.first_day()]}</td>" }
  """
    <tr><td>{schedule.effective_on.text()}</td><td>{through}</td>
    <td class="amount">{money.show(schedule.fine_cents)}</td>
    <td class="amount">{show_cap(schedule.cap_cents)}</td>
    <td class="amount">{money.show(schedule.daily_cents())}</td>{links_cell}</tr>
    """
}

fn show_cap(cap: Cents?) -> Text { cap.map(cents => money.show(cents)) else "no cap" }

// A schedule in a few words.
pub fn describe(schedule: Schedule) -> Text {
  cap = schedule.cap_cents.map(cents => ", with a cap of {money.show(cents)}") else ""
  "{money.show(schedule.fine_cents)} a day from {schedule.effective_on}{cap}"
}
