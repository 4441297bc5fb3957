// The form for a schedule, and the review that follows it.
import markup
import time { Date }
import server/http { Response }
import ./days
import ./forms
import ./history { History, Schedule }
import ./history_view
import ./layout
import ./money { Cents }
import ./ordinances { Proposal }
import ./price_changes { Run }
import ./record { Record }
import ./schedule_purposes { Purpose, Subject }
import ./typed_days
import ./typed_schedules { ScheduleForm }

data Wording { form_title: Text, review_title: Text, button: Text }

fn wording(purpose: Purpose) -> Wording {
  (form_title, review_title, button) = match purpose {
    :add => ("Add a schedule", "Review the schedule", "Publish")
    :correct(_) => ("Correct a schedule", "Review the correction", "Publish the correction")
    :withdraw(_) => ("Withdraw a schedule", "Review the withdrawal", "Withdraw it")
  }

  Wording { form_title, review_title, button }
}

fn introduce(subject: Subject) -> Html {
  ordinance = subject.ordinance
  link: Html = "<p>For <a href='/ordinances/{ordinance.id}'>{ordinance.name.text()}</a></p>"
  replaced = subject.replaced else return link
  "{link}<p>The schedule now is {history_view.describe(replaced)}.</p>"
}

// ## The form

pub fn form_page(
  subject: Subject,
  form: ScheduleForm,
  problem: Str? = none,
  status: u16 = 200,
) -> Response {
  fields: Html = match subject.purpose {
    :add => schedule_fields(form)
    :correct(_) => "{schedule_fields(form)}{reason_field(form)}"
    :withdraw(_) => reason_field(form)
  }

  layout.respond(
    wording(subject.purpose).form_title,
    """
      {introduce(subject)}
      {forms.alert(problem)}
      <form method="post" action="{subject.path()}">
      {fields}
      <button>Review</button>
      </form>
      """,
    status,
  )
}

fn schedule_fields(form: ScheduleForm) -> Html {
  """
    <label>Effective date <input name="effective_on" type="date" value="{form.effective_on}" required></label>
    <label>Fine per day <span class="hint">in dollars</span> <input name="fine" inputmode="decimal" value="{form.fine}" required></label>
    <label>Cap per day <span class="hint">in dollars, if there is one</span> <input name="cap" inputmode="decimal" value="{form.cap}"></label>
    """
}

fn reason_field(form: ScheduleForm) -> Html {
  """
    <label>Reason <span class="hint">in up to 500 characters. The reason is public, and stays in the record for good.</span>
    <textarea name="reason" rows="3" required>{form.reason}</textarea></label>
    """
}

// ## The review

pub fn review_page(
  subject: Subject,
  record: Record,
  form: ScheduleForm,
  problem: Str? = none,
  status: u16 = 200,
) -> Response {
  // This is the history that `ordinances.add_entry` is proved to leave.
  claim before history_view.render(shown, _) {
    any ScheduleForm.read(given, aim) returned proposal {
      given == form
        and aim == subject.purpose
        and record.history_after(proposal.change) returns proposed
        and proposed == shown
    }
  }

  Proposal { change, reason } = form.read(subject.purpose)
  proposed = record.history_after(change)
  runs = price_changes.between(record.history(record.latest()), proposed)
  cost: Html = if subject.purpose is :add and change.schedule is some(added) {
    new_schedule_cost(proposed, added)
  } else {
    ""
  }

  public_reason: Html = if reason is some(text) {
    "<h2>The reason, which is public</h2><p class='reason'>{text}</p>"
  } else {
    ""
  }

  Wording { review_title, button, .. } = wording(subject.purpose)
  layout.respond(
    review_title,
    """
      {introduce(subject)}
      {forms.alert(problem)}
      {cost}{changed_prices(runs)}
      <h2>The history as it will be</h2>
      {history_view.render(proposed)}
      {public_reason}
      <form method="post" action="{subject.path()}">
      <input type="hidden" name="effective_on" value="{form.effective_on}">
      <input type="hidden" name="fine" value="{form.fine}">
      <input type="hidden" name="cap" value="{form.cap}">
      <input type="hidden" name="reason" value="{form.reason}">
      <input type="hidden" name="reviewed_count" value="{record.latest()}">
      <button name="step" value="publish">{button}</button>
      <button name="step" value="revise" class="quiet">Change it first</button>
      </form>
      """,
    status,
  )
}

fn changed_prices(runs: [Run]) -> Html {
  if runs.is_empty() { return "<p class='alert'>No day's price changes.</p>" }
  "<h2>Prices that change</h2><ul class='alert'>{runs.map(run_sentence)}</ul>"
}

fn run_sentence(run: Run) -> Html {
  dates = if run.span.last == days.latest {
    "From {Date.from_day_number(run.span.first)} on"
  } else {
    "On {typed_days.show([run.span])}"
  }

  "<li>{dates}, the price of a day goes from {show_price(run.before)} to {show_price(run.after)}.</li>"
}

fn show_price(cents: Cents?) -> Text { cents.map(known => money.show(known)) else "not priced" }

fn new_schedule_cost(history: History, added: Schedule) -> Html {
  """
    <p class="alert">From {dates_in_force(history, added)}, each day will cost
    <strong>{money.show(added.daily_cents())}</strong>.
    Once it's published, a schedule stays in the public record for good.</p>
    """
}

// A schedule that's dated before another is in force only until that one starts.
fn dates_in_force(history: History, schedule: Schedule) -> Text {
  periods = history.periods()
  period = periods.first_where(each => each.schedule == schedule)
    else panic("the history under review has the new schedule")
  last = period.ends_on() else return schedule.effective_on.text()
  "{schedule.effective_on} through {last}"
}
