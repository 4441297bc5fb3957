// The pages where a clerk publishes a schedule.
import error
import time { Date }
import server/db { Tx }
import server/http { Response }
import server/verbs { Verbs }
import ./accounts { Clerk }
import ./forms
import ./history { Schedule }
import ./layout
import ./money { Cents }
import ./ordinances { Ordinance }

pub fn add_routes(edit router: http.Router<Text>) {
  router.query("GET /ordinances/:id/schedules/new", new_schedule)
  router.change("POST /ordinances/:id/schedules", submit)
}

data ScheduleForm is http.Form { effective_on: Text = "", fine: Text = "", cap: Text = "" }

fn ScheduleForm.read(self) -> Schedule {
  Schedule {
    effective_on: read_date(@effective_on),
    fine_cents: read_amount("fine", @fine),
    cap_cents: if @cap.is_blank() { none } else { read_amount("cap", @cap) },
  }
}

// Postgres has no year 0, though a Date does.
fn read_date(typed: Str) -> Date {
  if Date.parse(typed.trim()) is some(date) and date.year >= 1 { return date }
  fail error.bad_request("Enter the effective date as a real date, in the form 2027-03-01.")
}

fn read_amount(name: Literal, typed: Str) -> Cents {
  money.read(typed) else fail error.bad_request(
    "Enter the {name} in dollars, such as 50 or 1250.75, up to a billion."
  )
}

fn form_page(
  ordinance: Ordinance,
  form: ScheduleForm,
  problem: Str? = none,
  status: u16 = 200,
) -> Response {
  layout.respond(
    "Add a schedule",
    """
      <p>For <a href="/ordinances/{ordinance.id}">{ordinance.name()}</a></p>
      {forms.alert(problem)}
      <form method="post" action="/ordinances/{ordinance.id}/schedules">
      <label>Effective date <input name="effective_on" type="date" value="{form.effective_on}" required></label>
      <label>Fine per day <span class="hint">in dollars</span> <input name="fine" inputmode="decimal" value="{form.fine}" required></label>
      <label>Cap per day <span class="hint">in dollars, if there is one</span> <input name="cap" inputmode="decimal" value="{form.cap}"></label>
      <button>Publish</button>
      </form>
      """,
    status,
  )
}

fn new_schedule(_: Clerk, edit tx: Tx, id: Int) -> Response {
  form_page(ordinances.find(edit tx, id), ScheduleForm {})
}

fn submit(clerk: Clerk, edit tx: Tx, id: Int, form: ScheduleForm) -> Response {
  ordinance = ordinances.find(edit tx, id)
  ordinances.publish(edit tx, clerk, ordinance, form.read()) catch failure {
    return form_page(ordinance, form, forms.refusal(failure), failure.status)
  }

  http.redirect("/ordinances/{id}")
}
