// The pages where a clerk publishes, corrects or withdraws a schedule. Each stays in the record for
// good, so they review it first.
import error
import markup
import time { Date }
import unicode
import server/db { Tx }
import server/http { Response }
import server/verbs { Verbs }
import ./accounts { Clerk }
import ./days
import ./forms
import ./history { History, Schedule }
import ./history_view
import ./layout
import ./money { Cents }
import ./names
import ./ordinances { Ordinance, Proposal }
import ./price_changes { Run }
import ./record { Change, Record }
import ./typed_days

pub fn add_routes(edit router: http.Router<Text>) {
  router.query(
    "GET /ordinances/:id/schedules/new",
    (_: Clerk, edit tx: Tx, id: Int) => open_form(edit tx, id, :add),
  )
  router.query(
    "GET /ordinances/:id/schedules/:number/correct",
    (_: Clerk, edit tx: Tx, id: Int, number: Int) => open_form(edit tx, id, :correct(number)),
  )
  router.query(
    "GET /ordinances/:id/schedules/:number/withdraw",
    (_: Clerk, edit tx: Tx, id: Int, number: Int) => open_form(edit tx, id, :withdraw(number)),
  )

  router.change(
    "POST /ordinances/:id/schedules",
    (clerk: Clerk, edit tx: Tx, id: Int, form: ScheduleForm) => {
      submit(edit tx, clerk, id, :add, form)
    },
  )
  router.change(
    "POST /ordinances/:id/schedules/:number/correct",
    (clerk: Clerk, edit tx: Tx, id: Int, number: Int, form: ScheduleForm) => {
      submit(edit tx, clerk, id, :correct(number), form)
    },
  )
  router.change(
    "POST /ordinances/:id/schedules/:number/withdraw",
    (clerk: Clerk, edit tx: Tx, id: Int, number: Int, form: ScheduleForm) => {
      submit(edit tx, clerk, id, :withdraw(number), form)
    },
  )
}

// ## What a form is for

// A schedule goes by the number of the entry that published it.
type Purpose = add | correct(number: Int) | withdraw(number: Int)

// A form's purpose, with its ordinance and the schedule that it would correct or withdraw.
data Subject { purpose: Purpose, ordinance: Ordinance, replaced: Schedule? }

// This comes before a form is read, since no form can mend a schedule that no longer stands.
fn Subject.find(edit tx: Tx, id: Int, purpose: Purpose) -> Subject {
  ordinance = ordinances.find(edit tx, id)
  replaced: Schedule? = match purpose {
    :add => none
    :correct(number) | :withdraw(number) =>
      ordinances.record_of(edit tx, ordinance).standing_schedule(number)
  }

  Subject { purpose, ordinance, replaced }
}

// Where its form is posted.
fn Subject.path(self) -> Href {
  match @purpose {
    :add => "/ordinances/{@ordinance.id}/schedules"
    :correct(number) => "/ordinances/{@ordinance.id}/schedules/{number}/correct"
    :withdraw(number) => "/ordinances/{@ordinance.id}/schedules/{number}/withdraw"
  }
}

data Wording { form_title: Text, review_title: Text, button: Text }

fn Purpose.wording(self) -> Wording {
  (form_title, review_title, button) = match self {
    :add => ("Add a schedule", "Review the schedule", "Publish")
    :correct(_) => ("Correct a schedule", "Review the correction", "Publish the correction")
    :withdraw(_) => ("Withdraw a schedule", "Review the withdrawal", "Withdraw it")
  }

  Wording { form_title, review_title, button }
}

// ## Reading a form

type Step = revise | review | publish

data ScheduleForm is http.Form {
  effective_on: Text = "",
  fine: Text = "",
  cap: Text = "",
  reason: Text = "",
  step: Step = :review,
  reviewed_count: Int? = none,  // how many entries the ordinance had at the review
}

fn ScheduleForm.of(schedule: Schedule) -> ScheduleForm {
  ScheduleForm {
    effective_on: schedule.effective_on.text(),
    fine: money.as_typed(schedule.fine_cents),
    cap: schedule.cap_cents.map(cents => money.as_typed(cents)) else "",
  }
}

fn ScheduleForm.read(self, purpose: Purpose) -> Proposal {
  match purpose {
    :add => Proposal { change: Change { schedule: @read_schedule() }, reason: none }
    :correct(number) => Proposal {
      change: Change { replaces: number, schedule: @read_schedule() },
      reason: read_reason(@reason),
    }
    :withdraw(number) => Proposal {
      change: Change { replaces: number },
      reason: read_reason(@reason),
    }
  }
}

fn ScheduleForm.read_schedule(self) -> Schedule {
  Schedule {
    effective_on: read_date(@effective_on),
    fine_cents: read_amount("fine", @fine),
    cap_cents: if @cap.is_blank() { none } else { read_amount("cap", @cap) },
  }
}

// An earlier date is most likely a half-typed year.
const earliest_date = Date { year: 1600, month: 1, day: 1 }

fn read_date(typed: Str) -> Date {
  // Every real date from 1600-01-01 on is taken as it was typed, and nothing else is.
  claim if Date.parse(typed.trim()) is some(date)
      and date >= Date { year: 1600, month: 1, day: 1 } {
    succeeds and result == date
  } else {
    fails
  }

  date = Date.parse(typed.trim())
    else fail error.bad_request("Enter the effective date as a real date, in the form 2027-03-01.")
  if date < earliest_date {
    fail error.bad_request(
      "Enter the effective date with its whole year. The earliest allowed is 1600-01-01."
    )
  }

  date
}

fn read_amount(name: Literal, typed: Str) -> Cents {
  money.read(typed) else fail error.bad_request(
    "Enter the {name} in dollars, such as 50 or 1250.75, up to a billion."
  )
}

// A browser sends a line break as two characters. The database can't store a NUL.
fn read_reason(typed: Str) -> Text {
  reason = unicode.trim(typed).replace("\r\n", "\n")
  printable = unicode.split_where(reason, char => char.is_unsafe_to_print()).join("")
  if names.key(printable).is_empty() or reason.char_count() > 500 or reason.has(0) {
    fail error.bad_request("Enter a reason of up to 500 characters.")
  }

  reason
}

// ## The steps

fn open_form(edit tx: Tx, id: Int, purpose: Purpose) -> Response {
  subject = Subject.find(edit tx, id, purpose)
  form = subject.replaced.map(schedule => ScheduleForm.of(schedule)) else ScheduleForm {}
  form_page(subject, form)
}

fn submit(edit tx: Tx, clerk: Clerk, id: Int, purpose: Purpose, form: ScheduleForm) -> Response {
  // Only the review's last button saves, and it saves the form's proposal under this ordinance.
  claim before ordinances.add_entry(_, _, ordinance, proposal, reviewed_count) {
    form.step is :publish
      and ordinances.find(_, id) returned ordinance
      and ScheduleForm.read(form, purpose) returned proposal
      and reviewed_count == form.reviewed_count
  }

  subject = Subject.find(edit tx, id, purpose)
  {
    match form.step {
      :revise => form_page(subject, form)
      :review => review_page(subject, ordinances.record_of(edit tx, subject.ordinance), form)
      :publish => save(edit tx, clerk, subject, form)
    }
  } catch failure {
    form_page(subject, form, forms.refusal(failure), failure.status)
  }
}

// A clerk whose review has been overtaken gets it again, for the record as it is now.
fn save(edit tx: Tx, clerk: Clerk, subject: Subject, form: ScheduleForm) -> Response {
  Subject { purpose, ordinance, .. } = subject
  proposal = form.read(purpose)
  ordinances.add_entry(edit tx, clerk, ordinance, proposal, form.reviewed_count) catch failure {
    if not ordinances.is_stale_review(failure) { fail failure }
    record = ordinances.record_of(edit tx, ordinance)
    return review_page(subject, record, form, failure.public_message(), failure.status)
  }

  http.redirect("/ordinances/{ordinance.id}")
}

// ## The pages

fn form_page(
  subject: Subject,
  form: ScheduleForm,
  problem: Str? = none,
  status: u16 = 200,
) -> Response {
  fields: Html = match subject.purpose {
    :add => schedule_fields(form)
    :correct(_) => "{schedule_fields(form)}{reason_field(form)}"
    :withdraw(_) => reason_field(form)
  }

  layout.respond(
    subject.purpose.wording().form_title,
    """
      {introduce(subject)}
      {forms.alert(problem)}
      <form method="post" action="{subject.path()}">
      {fields}
      <button>Review</button>
      </form>
      """,
    status,
  )
}

fn introduce(subject: Subject) -> Html {
  ordinance = subject.ordinance
  link: Html = "<p>For <a href='/ordinances/{ordinance.id}'>{ordinance.name.text()}</a></p>"
  replaced = subject.replaced else return link
  "{link}<p>The schedule now is {history_view.describe(replaced)}.</p>"
}

fn schedule_fields(form: ScheduleForm) -> Html {
  """
    <label>Effective date <input name="effective_on" type="date" value="{form.effective_on}" required></label>
    <label>Fine per day <span class="hint">in dollars</span> <input name="fine" inputmode="decimal" value="{form.fine}" required></label>
    <label>Cap per day <span class="hint">in dollars, if there is one</span> <input name="cap" inputmode="decimal" value="{form.cap}"></label>
    """
}

fn reason_field(form: ScheduleForm) -> Html {
  """
    <label>Reason <span class="hint">in up to 500 characters. The reason is public, and stays in the record for good.</span>
    <textarea name="reason" rows="3" required>{form.reason}</textarea></label>
    """
}

fn review_page(
  subject: Subject,
  record: Record,
  form: ScheduleForm,
  problem: Str? = none,
  status: u16 = 200,
) -> Response {
  // This is the history that `ordinances.add_entry` is proved to leave.
  claim before history_view.render(shown, _) {
    any ScheduleForm.read(given, aim) returned proposal {
      given == form
        and aim == subject.purpose
        and record.history_after(proposal.change) returns proposed
        and proposed == shown
    }
  }

  Proposal { change, reason } = form.read(subject.purpose)
  proposed = record.history_after(change)
  runs = price_changes.between(record.history(record.latest()), proposed)
  cost: Html = if subject.purpose is :add and change.schedule is some(added) {
    new_schedule_cost(proposed, added)
  } else {
    ""
  }

  public_reason: Html = if reason is some(text) {
    "<h2>The reason, which is public</h2><p class='reason'>{text}</p>"
  } else {
    ""
  }

  Wording { review_title, button, .. } = subject.purpose.wording()
  layout.respond(
    review_title,
    """
      {introduce(subject)}
      {forms.alert(problem)}
      {cost}{changed_prices(runs)}
      <h2>The history as it will be</h2>
      {history_view.render(proposed)}
      {public_reason}
      <form method="post" action="{subject.path()}">
      <input type="hidden" name="effective_on" value="{form.effective_on}">
      <input type="hidden" name="fine" value="{form.fine}">
      <input type="hidden" name="cap" value="{form.cap}">
      <input type="hidden" name="reason" value="{form.reason}">
      <input type="hidden" name="reviewed_count" value="{record.latest()}">
      <button name="step" value="publish">{button}</button>
      <button name="step" value="revise" class="quiet">Change it first</button>
      </form>
      """,
    status,
  )
}

fn changed_prices(runs: [Run]) -> Html {
  if runs.is_empty() { return "<p class='alert'>No day's price changes.</p>" }
  "<h2>Prices that change</h2><ul class='alert'>{runs.map(run_sentence)}</ul>"
}

fn run_sentence(run: Run) -> Html {
  dates = if run.span.last == days.latest {
    "From {Date.from_day_number(run.span.first)} on"
  } else {
    "On {typed_days.show([run.span])}"
  }

  "<li>{dates}, the price of a day goes from {show_price(run.before)} to {show_price(run.after)}.</li>"
}

fn show_price(cents: Cents?) -> Text { cents.map(known => money.show(known)) else "not priced" }

fn new_schedule_cost(history: History, added: Schedule) -> Html {
  """
    <p class="alert">From {dates_in_force(history, added)}, each day will cost
    <strong>{money.show(added.daily_cents())}</strong>.
    Once it's published, a schedule stays in the public record for good.</p>
    """
}

// A schedule that's dated before another is in force only until that one starts.
fn dates_in_force(history: History, schedule: Schedule) -> Text {
  periods = history.periods()
  period = periods.first_where(each => each.schedule == schedule)
    else panic("the history under review has the new schedule")
  last = period.ends_on() else return schedule.effective_on.text()
  "{schedule.effective_on} through {last}"
}
