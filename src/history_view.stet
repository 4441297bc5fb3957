// An ordinance's history, as people read it.
import markup
import ./history { History, Period, Schedule }
import ./money { Cents }

pub fn render(history: History) -> Html {
  first = history.schedules.first() else return "<p>There's no schedule, so no day is priced.</p>"
  rows = history.periods().reversed().map(row)
  """
    <div class="wide"><table>
    <thead><tr><th>In force from</th><th>Through</th><th class="amount">Fine per day</th>
    <th class="amount">Cap per day</th><th class="amount">Charged per day</th></tr></thead>
    <tbody>{rows}</tbody>
    </table></div>
    <p class="hint">Days before {first.effective_on.text()} have no schedule, and aren't priced.</p>
    """
}

fn row(period: Period) -> Html {
  schedule = period.schedule
  through = period.ends_on().map(date => date.text()) else "until superseded"
  """
    <tr><td>{schedule.effective_on.text()}</td><td>{through}</td>
    <td class="amount">{money.show(schedule.fine_cents)}</td>
    <td class="amount">{show_cap(schedule.cap_cents)}</td>
    <td class="amount">{money.show(schedule.daily_cents())}</td></tr>
    """
}

fn show_cap(cap: Cents?) -> Text { cap.map(cents => money.show(cents)) else "no cap" }

// A schedule in a few words.
pub fn describe(schedule: Schedule) -> Text {
  cap = schedule.cap_cents.map(cents => ", with a cap of {money.show(cents)}") else ""
  "{money.show(schedule.fine_cents)} a day from {schedule.effective_on}{cap}"
}
