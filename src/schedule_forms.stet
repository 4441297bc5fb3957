// The steps by which a clerk publishes, corrects or withdraws a schedule. Each stays in the record
// for good, so they review it first.
import server/db { Tx }
import server/http { Response }
import server/verbs { Verbs }
import ./accounts { Clerk }
import ./forms
import ./ordinances
import ./schedule_pages { form_page, review_page }
import ./schedule_purposes { Purpose, Subject }
import ./typed_schedules { ScheduleForm }

pub fn add_routes(edit router: http.Router<Text>) {
  router.query(
    "GET /ordinances/:id/schedules/new",
    (_: Clerk, edit tx: Tx, id: Int) => open_form(edit tx, id, :add),
  )
  router.query(
    "GET /ordinances/:id/schedules/:number/correct",
    (_: Clerk, edit tx: Tx, id: Int, number: Int) => open_form(edit tx, id, :correct(number)),
  )
  router.query(
    "GET /ordinances/:id/schedules/:number/withdraw",
    (_: Clerk, edit tx: Tx, id: Int, number: Int) => open_form(edit tx, id, :withdraw(number)),
  )

  router.change(
    "POST /ordinances/:id/schedules",
    (clerk: Clerk, edit tx: Tx, id: Int, form: ScheduleForm) => {
      submit(edit tx, clerk, id, :add, form)
    },
  )
  router.change(
    "POST /ordinances/:id/schedules/:number/correct",
    (clerk: Clerk, edit tx: Tx, id: Int, number: Int, form: ScheduleForm) => {
      submit(edit tx, clerk, id, :correct(number), form)
    },
  )
  router.change(
    "POST /ordinances/:id/schedules/:number/withdraw",
    (clerk: Clerk, edit tx: Tx, id: Int, number: Int, form: ScheduleForm) => {
      submit(edit tx, clerk, id, :withdraw(number), form)
    },
  )
}

fn open_form(edit tx: Tx, id: Int, purpose: Purpose) -> Response {
  subject = Subject.find(edit tx, id, purpose)
  form = subject.replaced.map(schedule => ScheduleForm.of(schedule)) else ScheduleForm {}
  form_page(subject, form)
}

fn submit(edit tx: Tx, clerk: Clerk, id: Int, purpose: Purpose, form: ScheduleForm) -> Response {
  // Only the review's last button saves, and it saves the form's proposal under this ordinance.
  claim before ordinances.add_entry(_, _, ordinance, proposal, reviewed_count) {
    form.step is :publish
      and ordinances.find(_, id) returned ordinance
      and ScheduleForm.read(form, purpose) returned proposal
      and reviewed_count == form.reviewed_count
  }

  subject = Subject.find(edit tx, id, purpose)
  {
    match form.step {
      :revise => form_page(subject, form)
      :review => review_page(subject, ordinances.record_of(edit tx, subject.ordinance), form)
      :publish => save(edit tx, clerk, subject, form)
    }
  } catch failure {
    form_page(subject, form, forms.refusal(failure), failure.status)
  }
}

// A clerk whose review has been overtaken gets it again, for the record as it is now.
fn save(edit tx: Tx, clerk: Clerk, subject: Subject, form: ScheduleForm) -> Response {
  Subject { purpose, ordinance, .. } = subject
  proposal = form.read(purpose)
  ordinances.add_entry(edit tx, clerk, ordinance, proposal, form.reviewed_count) catch failure {
    if not ordinances.is_stale_review(failure) { fail failure }
    record = ordinances.record_of(edit tx, ordinance)
    return review_page(subject, record, form, failure.public_message(), failure.status)
  }

  http.redirect("/ordinances/{ordinance.id}")
}
