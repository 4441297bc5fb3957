// The pages where a clerk publishes, corrects or withdraws a schedule. Each stays in the record for
// good, so they review it first.
import error
import markup
import time { Date }
import unicode
import server/db { Tx }
import server/http { Response }
import server/verbs { Verbs }
import ./accounts { Clerk }
import ./days
import ./forms
import ./history { History, Schedule }
import ./history_view
import ./layout
import ./money { Cents }
import ./names
import ./ordinances { Ordinance, Proposal }
import ./price_changes { Run }
import ./record { Change, Record }
import ./typed_days

pub fn add_routes(edit router: http.Router<Text>) {
  router.query("GET /ordinances/:id/schedules/new", new_schedule)
  router.change("POST /ordinances/:id/schedules", submit_schedule)
  router.query("GET /ordinances/:id/schedules/:number/correct", new_correction)
  router.change("POST /ordinances/:id/schedules/:number/correct", submit_correction)
  router.query("GET /ordinances/:id/schedules/:number/withdraw", new_withdrawal)
  router.change("POST /ordinances/:id/schedules/:number/withdraw", submit_withdrawal)
}

// ## What a form is for

// A schedule that stands, with the number of the entry that published it.
data Standing { number: Int, schedule: Schedule }

type Purpose = add | correct(Standing) | withdraw(Standing)

fn Purpose.replaced(self) -> Standing? {
  match self {
    :add => none
    :correct(standing) | :withdraw(standing) => standing
  }
}

fn Purpose.path(self, ordinance: Ordinance) -> Href {
  match self {
    :add => "/ordinances/{ordinance.id}/schedules"
    :correct(standing) => "/ordinances/{ordinance.id}/schedules/{standing.number}/correct"
    :withdraw(standing) => "/ordinances/{ordinance.id}/schedules/{standing.number}/withdraw"
  }
}

data Wording { form_title: Text, review_title: Text, button: Text }

fn Purpose.wording(self) -> Wording {
  (form_title, review_title, button) = match self {
    :add => ("Add a schedule", "Review the schedule", "Publish")
    :correct(_) => ("Correct a schedule", "Review the correction", "Publish the correction")
    :withdraw(_) => ("Withdraw a schedule", "Review the withdrawal", "Withdraw it")
  }

  Wording { form_title, review_title, button }
}

// This comes before a form is read, since no form can mend a schedule that no longer stands.
fn find_standing(edit tx: Tx, ordinance: Ordinance, number: Int) -> Standing {
  Standing { number, schedule: ordinances.record_of(edit tx, ordinance).standing_schedule(number) }
}

// ## Reading a form

type Step = revise | review | publish

data ScheduleForm is http.Form {
  effective_on: Text = "",
  fine: Text = "",
  cap: Text = "",
  reason: Text = "",
  step: Step = :review,
  reviewed_count: Int? = none,  // how many entries the ordinance had at the review
}

fn ScheduleForm.of(schedule: Schedule) -> ScheduleForm {
  ScheduleForm {
    effective_on: schedule.effective_on.text(),
    fine: money.as_typed(schedule.fine_cents),
    cap: schedule.cap_cents.map(cents => money.as_typed(cents)) else "",
  }
}

fn ScheduleForm.read(self, purpose: Purpose) -> Proposal {
  match purpose {
    :add => Proposal { change: Change { schedule: @read_schedule() }, reason: none }
    :correct(standing) => Proposal {
      change: Change { replaces: standing.number, schedule: @read_schedule() },
      reason: read_reason(@reason),
    }
    :withdraw(standing) => Proposal {
      change: Change { replaces: standing.number },
      reason: read_reason(@reason),
    }
  }
}

fn ScheduleForm.read_schedule(self) -> Schedule {
  Schedule {
    effective_on: read_date(@effective_on),
    fine_cents: read_amount("fine", @fine),
    cap_cents: if @cap.is_blank() { none } else { read_amount("cap", @cap) },
  }
}

// An earlier date is most likely a half-typed year.
const earliest_date = Date { year: 1600, month: 1, day: 1 }

fn read_date(typed: Str) -> Date {
  // Every real date from 1600-01-01 on is taken as it was typed, and nothing else is.
  claim if Date.parse(typed.trim()) is some(date)
      and date >= Date { year: 1600, month: 1, day: 1 } {
    succeeds and result == date
  } else {
    fails
  }

  date = Date.parse(typed.trim())
    else fail error.bad_request("Enter the effective date as a real date, in the form 2027-03-01.")
  if date < earliest_date {
    fail error.bad_request(
      "Enter the effective date with its whole year. The earliest allowed is 1600-01-01."
    )
  }

  date
}

fn read_amount(name: Literal, typed: Str) -> Cents {
  money.read(typed) else fail error.bad_request(
    "Enter the {name} in dollars, such as 50 or 1250.75, up to a billion."
  )
}

// A browser sends a line break as two characters. The database can't store a NUL.
fn read_reason(typed: Str) -> Text {
  reason = unicode.trim(typed).replace("\r\n", "\n")
  printable = unicode.split_where(reason, char => char.is_unsafe_to_print()).join("")
  if names.key(printable).is_empty() or reason.char_count() > 500 or reason.has(0) {
    fail error.bad_request("Enter a reason of up to 500 characters.")
  }

  reason
}

// ## The steps

fn new_schedule(_: Clerk, edit tx: Tx, id: Int) -> Response {
  form_page(ordinances.find(edit tx, id), :add, ScheduleForm {})
}

fn submit_schedule(clerk: Clerk, edit tx: Tx, id: Int, form: ScheduleForm) -> Response {
  submit(edit tx, clerk, ordinances.find(edit tx, id), :add, form)
}

fn new_correction(_: Clerk, edit tx: Tx, id: Int, number: Int) -> Response {
  ordinance = ordinances.find(edit tx, id)
  standing = find_standing(edit tx, ordinance, number)
  form_page(ordinance, :correct(standing), ScheduleForm.of(standing.schedule))
}

fn submit_correction(
  clerk: Clerk,
  edit tx: Tx,
  id: Int,
  number: Int,
  form: ScheduleForm,
) -> Response {
  ordinance = ordinances.find(edit tx, id)
  standing = find_standing(edit tx, ordinance, number)
  submit(edit tx, clerk, ordinance, :correct(standing), form)
}

fn new_withdrawal(_: Clerk, edit tx: Tx, id: Int, number: Int) -> Response {
  ordinance = ordinances.find(edit tx, id)
  form_page(ordinance, :withdraw(find_standing(edit tx, ordinance, number)), ScheduleForm {})
}

fn submit_withdrawal(
  clerk: Clerk,
  edit tx: Tx,
  id: Int,
  number: Int,
  form: ScheduleForm,
) -> Response {
  ordinance = ordinances.find(edit tx, id)
  standing = find_standing(edit tx, ordinance, number)
  submit(edit tx, clerk, ordinance, :withdraw(standing), form)
}

fn submit(
  edit tx: Tx,
  clerk: Clerk,
  ordinance: Ordinance,
  purpose: Purpose,
  form: ScheduleForm,
) -> Response {
  take_step(edit tx, clerk, ordinance, purpose, form) catch failure {
    form_page(ordinance, purpose, form, forms.refusal(failure), failure.status)
  }
}

fn take_step(
  edit tx: Tx,
  clerk: Clerk,
  ordinance: Ordinance,
  purpose: Purpose,
  form: ScheduleForm,
) -> Response {
  // Only the review's last button saves, and it saves the form's proposal under this ordinance.
  claim before ordinances.add_entry(_, _, target, proposal, reviewed_count) {
    form.step is :publish
      and target == ordinance
      and ScheduleForm.read(form, purpose) returned proposal
      and reviewed_count == form.reviewed_count
  }

  match form.step {
    :revise => form_page(ordinance, purpose, form)
    :review => review_page(ordinance, ordinances.record_of(edit tx, ordinance), purpose, form)
    :publish => {
      proposal = form.read(purpose)
      ordinances.add_entry(edit tx, clerk, ordinance, proposal, form.reviewed_count) catch failure {
        if not ordinances.is_stale_review(failure) { fail failure }
        record = ordinances.record_of(edit tx, ordinance)
        problem = failure.public_message()
        return review_page(ordinance, record, purpose, form, problem, failure.status)
      }

      http.redirect("/ordinances/{ordinance.id}")
    }
  }
}

// ## The pages

fn form_page(
  ordinance: Ordinance,
  purpose: Purpose,
  form: ScheduleForm,
  problem: Str? = none,
  status: u16 = 200,
) -> Response {
  fields: Html = match purpose {
    :add => schedule_fields(form)
    :correct(_) => "{schedule_fields(form)}{reason_field(form)}"
    :withdraw(_) => reason_field(form)
  }

  layout.respond(
    purpose.wording().form_title,
    """
      {subject(ordinance, purpose)}
      {forms.alert(problem)}
      <form method="post" action="{purpose.path(ordinance)}">
      {fields}
      <button>Review</button>
      </form>
      """,
    status,
  )
}

fn subject(ordinance: Ordinance, purpose: Purpose) -> Html {
  link: Html = "<p>For <a href='/ordinances/{ordinance.id}'>{ordinance.name.text()}</a></p>"
  standing = purpose.replaced() else return link
  "{link}<p>The schedule now is {history_view.describe(standing.schedule)}.</p>"
}

fn schedule_fields(form: ScheduleForm) -> Html {
  """
    <label>Effective date <input name="effective_on" type="date" value="{form.effective_on}" required></label>
    <label>Fine per day <span class="hint">in dollars</span> <input name="fine" inputmode="decimal" value="{form.fine}" required></label>
    <label>Cap per day <span class="hint">in dollars, if there is one</span> <input name="cap" inputmode="decimal" value="{form.cap}"></label>
    """
}

fn reason_field(form: ScheduleForm) -> Html {
  """
    <label>Reason <span class="hint">in up to 500 characters. The reason is public, and stays in the record for good.</span>
    <textarea name="reason" rows="3" required>{form.reason}</textarea></label>
    """
}

fn review_page(
  ordinance: Ordinance,
  record: Record,
  purpose: Purpose,
  form: ScheduleForm,
  problem: Str? = none,
  status: u16 = 200,
) -> Response {
  // This is the history that `ordinances.add_entry` is proved to leave.
  claim before history_view.render(shown, _) {
    any ScheduleForm.read(given, aim) returned proposal {
      given == form
        and aim == purpose
        and record.history_after(proposal.change) returns proposed
        and proposed == shown
    }
  }

  Proposal { change, reason } = form.read(purpose)
  proposed = record.history_after(change)
  runs = price_changes.between(record.history(record.latest()), proposed)
  new_price: Html = if change.replaces is none and change.schedule is some(added) {
    promise(proposed, added)
  } else {
    ""
  }

  public_reason: Html = if reason is some(text) {
    "<h2>The reason, which is public</h2><p class='reason'>{text}</p>"
  } else {
    ""
  }

  Wording { review_title, button, .. } = purpose.wording()
  layout.respond(
    review_title,
    """
      {subject(ordinance, purpose)}
      {forms.alert(problem)}
      {new_price}{changed_prices(runs)}
      <h2>The history as it will be</h2>
      {history_view.render(proposed)}
      {public_reason}
      <form method="post" action="{purpose.path(ordinance)}">
      <input type="hidden" name="effective_on" value="{form.effective_on}">
      <input type="hidden" name="fine" value="{form.fine}">
      <input type="hidden" name="cap" value="{form.cap}">
      <input type="hidden" name="reason" value="{form.reason}">
      <input type="hidden" name="reviewed_count" value="{record.latest()}">
      <button name="step" value="publish">{button}</button>
      <button name="step" value="revise" class="quiet">Change it first</button>
      </form>
      """,
    status,
  )
}

fn changed_prices(runs: [Run]) -> Html {
  if runs.is_empty() { return "<p class='alert'>No day's price changes.</p>" }
  "<h2>Prices that change</h2><ul class='alert'>{runs.map(run_item)}</ul>"
}

fn run_item(run: Run) -> Html {
  dates = if run.span.last == days.latest {
    "From {Date.from_day_number(run.span.first)} on"
  } else {
    "On {typed_days.show([run.span])}"
  }

  "<li>{dates}, the price of a day goes from {show_price(run.before)} to {show_price(run.after)}.</li>"
}

fn show_price(cents: Cents?) -> Text { cents.map(known => money.show(known)) else "not priced" }

fn promise(history: History, added: Schedule) -> Html {
  """
    <p class="alert">From {dates_in_force(history, added)}, each day will cost
    <strong>{money.show(added.daily_cents())}</strong>.
    Once it's published, a schedule stays in the public record for good.</p>
    """
}

// A schedule that's dated before another is in force only until that one starts.
fn dates_in_force(history: History, schedule: Schedule) -> Text {
  periods = history.periods()
  period = periods.first_where(each => each.schedule == schedule)
    else panic("the history under review has the new schedule")
  last = period.ends_on() else return schedule.effective_on.text()
  "{schedule.effective_on} through {last}"
}
