// Reads what a clerk types to publish, correct or withdraw a schedule.
import error
import time { Date }
import unicode
import server/http
import ./history { Schedule }
import ./money { Cents }
import ./names
import ./ordinances { Proposal }
import ./record { Change }
import ./schedule_purposes { Purpose }

pub type Step = revise | review | publish

pub data ScheduleForm is http.Form {
  effective_on: Text = "",
  fine: Text = "",
  cap: Text = "",
  reason: Text = "",
  step: Step = :review,
  reviewed_count: Int? = none,  // how many entries the ordinance had at the review
}

pub fn ScheduleForm.of(schedule: Schedule) -> ScheduleForm {
  ScheduleForm {
    effective_on: schedule.effective_on.text(),
    fine: money.as_typed(schedule.fine_cents),
    cap: schedule.cap_cents.map(cents => money.as_typed(cents)) else "",
  }
}

pub fn ScheduleForm.read(self, purpose: Purpose) -> Proposal {
  match purpose {
    :add => Proposal { change: Change { schedule: @read_schedule() }, reason: none }
    :correct(number) => Proposal {
      change: Change { replaces: number, schedule: @read_schedule() },
      reason: read_reason(@reason),
    }
    :withdraw(number) => Proposal {
      change: Change { replaces: number },
      reason: read_reason(@reason),
    }
  }
}

fn ScheduleForm.read_schedule(self) -> Schedule {
  Schedule {
    effective_on: read_date(@effective_on),
    fine_cents: read_amount("fine", @fine),
    cap_cents: if @cap.is_blank() { none } else { read_amount("cap", @cap) },
  }
}

// An earlier date is most likely a half-typed year.
const earliest_date = Date { year: 1600, month: 1, day: 1 }

fn read_date(typed: Str) -> Date {
  // Every real date from 1600-01-01 on is taken as it was typed, and nothing else is.
  claim if Date.parse(typed.trim()) is some(date)
      and date >= Date { year: 1600, month: 1, day: 1 } {
    succeeds and result == date
  } else {
    fails
  }

  date = Date.parse(typed.trim())
    else fail error.bad_request("Enter the effective date as a real date, in the form 2027-03-01.")
  if date < earliest_date {
    fail error.bad_request(
      "Enter the effective date with its whole year. The earliest allowed is 1600-01-01."
    )
  }

  date
}

fn read_amount(name: Literal, typed: Str) -> Cents {
  money.read(typed) else fail error.bad_request(
    "Enter the {name} in dollars, such as 50 or 1250.75, up to a billion."
  )
}

// A browser sends a line break as two characters. The database can't store a NUL.
fn read_reason(typed: Str) -> Text {
  reason = unicode.trim(typed).replace("\r\n", "\n")
  printable = unicode.split_where(reason, char => char.is_unsafe_to_print()).join("")
  if names.key(printable).is_empty() or reason.char_count() > 500 or reason.has(0) {
    fail error.bad_request("Enter a reason of up to 500 characters.")
  }

  reason
}
