// The pages where a clerk publishes a schedule. That can't be undone, so they review it first.
import error
import time { Date }
import server/db { Tx }
import server/http { Response }
import server/verbs { Verbs }
import ./accounts { Clerk }
import ./forms
import ./history { History, Schedule }
import ./history_view
import ./layout
import ./money { Cents }
import ./ordinances { Ordinance }
import ./record { Change, Record }

pub fn add_routes(edit router: http.Router<Text>) {
  router.query("GET /ordinances/:id/schedules/new", new_schedule)
  router.change("POST /ordinances/:id/schedules", submit)
}

type Step = revise | review | publish

data ScheduleForm is http.Form {
  effective_on: Text = "",
  fine: Text = "",
  cap: Text = "",
  step: Step = :review,
  reviewed_count: Int? = none,  // how many entries the ordinance had at the review
}

fn ScheduleForm.read(self) -> Schedule {
  Schedule {
    effective_on: read_date(@effective_on),
    fine_cents: read_amount("fine", @fine),
    cap_cents: if @cap.is_blank() { none } else { read_amount("cap", @cap) },
  }
}

// An earlier date is most likely a half-typed year, and a schedule can't be withdrawn.
const earliest_date = Date { year: 1600, month: 1, day: 1 }

fn read_date(typed: Str) -> Date {
  // Every real date from 1600-01-01 on is taken as it was typed, and nothing else is.
  claim if Date.parse(typed.trim()) is some(date)
      and date >= Date { year: 1600, month: 1, day: 1 } {
    succeeds and result == date
  } else {
    fails
  }

  date = Date.parse(typed.trim())
    else fail error.bad_request("Enter the effective date as a real date, in the form 2027-03-01.")
  if date < earliest_date {
    fail error.bad_request(
      "Enter the effective date with its whole year. The earliest allowed is 1600-01-01."
    )
  }

  date
}

fn read_amount(name: Literal, typed: Str) -> Cents {
  money.read(typed) else fail error.bad_request(
    "Enter the {name} in dollars, such as 50 or 1250.75, up to a billion."
  )
}

fn form_page(
  ordinance: Ordinance,
  form: ScheduleForm,
  problem: Str? = none,
  status: u16 = 200,
) -> Response {
  layout.respond(
    "Add a schedule",
    """
      <p>For <a href="/ordinances/{ordinance.id}">{ordinance.name()}</a></p>
      {forms.alert(problem)}
      <form method="post" action="/ordinances/{ordinance.id}/schedules">
      <label>Effective date <input name="effective_on" type="date" value="{form.effective_on}" required></label>
      <label>Fine per day <span class="hint">in dollars</span> <input name="fine" inputmode="decimal" value="{form.fine}" required></label>
      <label>Cap per day <span class="hint">in dollars, if there is one</span> <input name="cap" inputmode="decimal" value="{form.cap}"></label>
      <button>Review</button>
      </form>
      """,
    status,
  )
}

fn new_schedule(_: Clerk, edit tx: Tx, id: Int) -> Response {
  form_page(ordinances.find(edit tx, id), ScheduleForm {})
}

fn submit(clerk: Clerk, edit tx: Tx, id: Int, form: ScheduleForm) -> Response {
  ordinance = ordinances.find(edit tx, id)
  take_step(edit tx, clerk, ordinance, form) catch failure {
    form_page(ordinance, form, forms.refusal(failure), failure.status)
  }
}

fn take_step(edit tx: Tx, clerk: Clerk, ordinance: Ordinance, form: ScheduleForm) -> Response {
  // Only the Publish button saves, and it saves the form's schedule under this ordinance.
  claim before ordinances.publish(_, _, target, change, _, reviewed_count) {
    form.step is :publish
      and target == ordinance
      and (any ScheduleForm.read(given) returned schedule {
        given == form and change == Change { schedule }
      })
      and reviewed_count == form.reviewed_count
  }

  match form.step {
    :revise => form_page(ordinance, form)
    :review => review_page(ordinance, ordinances.record_of(edit tx, ordinance), form)
    :publish => {
      change = Change { schedule: form.read() }
      ordinances.publish(
        edit tx,
        clerk,
        ordinance,
        change,
        none,
        form.reviewed_count,
      ) catch failure {
        if failure.client_code() != ordinances.stale_code { fail failure }
        record = ordinances.record_of(edit tx, ordinance)
        return review_page(ordinance, record, form, failure.public_message(), failure.status)
      }

      http.redirect("/ordinances/{ordinance.id}")
    }
  }
}

fn review_page(
  ordinance: Ordinance,
  record: Record,
  form: ScheduleForm,
  problem: Str? = none,
  status: u16 = 200,
) -> Response {
  // This is the history that `ordinances.publish` is proved to leave.
  claim before history_view.render(shown) {
    any ScheduleForm.read(given) returned added {
      given == form
        and record.history_after(Change { schedule: added }) returns proposed
        and proposed == shown
    }
  }

  schedule = form.read()
  proposed = record.history_after(Change { schedule })
  layout.respond(
    "Review the schedule",
    """
      <p>For <a href="/ordinances/{ordinance.id}">{ordinance.name()}</a></p>
      {forms.alert(problem)}
      <p class="alert">From {dates_in_force(proposed, schedule)}, each day will cost
      <strong>{money.show(schedule.daily_cents())}</strong>.
      Once it's published, a schedule can't be edited or removed.</p>
      <h2>The history as it will be</h2>
      {history_view.render(proposed)}
      <form method="post" action="/ordinances/{ordinance.id}/schedules">
      <input type="hidden" name="effective_on" value="{form.effective_on}">
      <input type="hidden" name="fine" value="{form.fine}">
      <input type="hidden" name="cap" value="{form.cap}">
      <input type="hidden" name="reviewed_count" value="{record.latest()}">
      <button name="step" value="publish">Publish</button>
      <button name="step" value="revise" class="quiet">Change it first</button>
      </form>
      """,
    status,
  )
}

// A schedule that's dated before another is in force only until that one starts.
fn dates_in_force(history: History, schedule: Schedule) -> Text {
  periods = history.periods()
  period = periods.first_where(each => each.schedule == schedule)
    else panic("the history under review has the new schedule")
  last = period.ends_on() else return schedule.effective_on.text()
  "{schedule.effective_on} through {last}"
}
