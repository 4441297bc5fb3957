// The days whose price differs between two histories, which a review shows.
import ./days { Day, Span }
import ./history { History }
import ./money { Cents }
import ./pricing { price_on, stretch_from }

// Days in a row that each cost `before`, and will cost `after`. None means not priced.
pub data Run { span: Span, before: Cents?, after: Cents? }

// Each of the run's days has its two prices, and they differ.
spec fn is_right(run: Run, before: History, after: History) -> Bool {
  run.before != run.after and every day: Day {
    if run.span.first <= day <= run.span.last {
      price_on(before.schedules, day) == run.before and price_on(after.schedules, day) == run.after
    }
  }
}

spec fn is_shown(runs: [Run], before: History, after: History, day: Int) -> Bool {
  price_on(before.schedules, day) == price_on(after.schedules, day)
    or any run in runs { run.span.first <= day <= run.span.last }
}

// They're in order, and each is as long as it can be.
pub fn between(before: History, after: History) -> List<Run> {
  claim every run in result { is_right(run, before, after) }
  claim every date: Day { is_shown(result, before, after, date) }

  var runs = List<Run>(), day = days.earliest
  while day <= days.latest {
    (was, will_be) = (stretch_from(before, day), stretch_from(after, day))
    span = Span { first: day, last: min(was.last, will_be.last) }
    if was.cents != will_be.cents {
      add_last(edit runs, Run { span, before: was.cents, after: will_be.cents })
    }

    day = span.last + 1
  }

  runs
}

fn add_last(edit runs: List<Run>, run: Run) {
  if runs.last() is some(previous) and is_continued_by(previous, run) {
    runs[runs.size - 1] = Run {
      ..run,
      span: Span { first: previous.span.first, last: run.span.last },
    }
  } else {
    runs.push(run)
  }
}

fn is_continued_by(run: Run, next: Run) -> Bool {
  run.span.last + 1 == next.span.first and run.before == next.before and run.after == next.after
}
