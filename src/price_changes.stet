// The days whose price differs between two histories, which a review shows.
import ./days { Day, Span }
import ./history { History }
import ./money { Cents }

// Days in a row that each cost `before`, and will cost `after`. None means not priced.
pub data Run { span: Span, before: Cents?, after: Cents? }

// They're in order, and each is as long as it can be.
pub fn between(before: History, after: History) -> List<Run> {
  var runs = List<Run>(), day = days.earliest
  while day <= days.latest {
    (was, will_be) = (stretch_from(before, day), stretch_from(after, day))
    span = Span { first: day, last: min(was.last, will_be.last) }
    if was.cents != will_be.cents {
      add_last(edit runs, Run { span, before: was.cents, after: will_be.cents })
    }

    day = span.last + 1
  }

  runs
}

// What a day costs, and the last day before the next schedule.
data Stretch { cents: Cents?, last: Day }

fn stretch_from(history: History, day: Day) -> Stretch {
  schedules = history.schedules
  started = schedules.partition_point(schedule => schedule.first_day() <= day)
  Stretch {
    cents: if started == 0 { none } else { schedules[started - 1].daily_cents() },
    last: if schedules.get(started) is some(next) { next.first_day() - 1 } else { days.latest },
  }
}

fn add_last(edit runs: List<Run>, run: Run) {
  if runs.last() is some(previous) and is_continued_by(previous, run) {
    runs[runs.size - 1] = Run {
      ..run,
      span: Span { first: previous.span.first, last: run.span.last },
    }
  } else {
    runs.push(run)
  }
}

fn is_continued_by(run: Run, next: Run) -> Bool {
  run.span.last + 1 == next.span.first and run.before == next.before and run.after == next.after
}
