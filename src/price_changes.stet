// The days whose price differs between two histories, which a review shows.
import ./days { Day, Span }
import ./history { History, dates_rise, is_in_force, one_in_force }
import ./money { Cents }
import ./pricing { price_on }

// Days in a row that each cost `before`, and will cost `after`. None means not priced.
pub data Run { span: Span, before: Cents?, after: Cents? }

// Each of the run's days has its two prices, and they differ.
spec fn is_right(run: Run, before: History, after: History) -> Bool {
  run.before != run.after and every day: Day {
    if run.span.first <= day <= run.span.last {
      price_on(before.schedules, day) == run.before and price_on(after.schedules, day) == run.after
    }
  }
}

spec fn is_shown(runs: [Run], before: History, after: History, day: Int) -> Bool {
  price_on(before.schedules, day) == price_on(after.schedules, day)
    or any run in runs { run.span.first <= day <= run.span.last }
}

// They're in order, and each is as long as it can be.
pub fn between(before: History, after: History) -> List<Run> {
  claim every run in result { is_right(run, before, after) }
  claim every date: Day { is_shown(result, before, after, date) }

  var runs = List<Run>(), day = days.earliest
  while day <= days.latest {
    (was, will_be) = (stretch_from(before, day), stretch_from(after, day))
    span = Span { first: day, last: min(was.last, will_be.last) }
    if was.cents != will_be.cents {
      add_last(edit runs, Run { span, before: was.cents, after: will_be.cents })
    }

    day = span.last + 1
  }

  runs
}

// What a day costs, and the last day before the next schedule.
data Stretch { cents: Cents?, last: Day }

fn stretch_from(history: History, day: Day) -> Stretch {
  claim day <= result.last
  claim every later: Day {
    if day <= later <= result.last { price_on(history.schedules, later) == result.cents }
  }

  schedules = history.schedules
  started = schedules.partition_point(schedule => schedule.first_day() <= day)
  prove every later: Day {
    if started == schedules.size or later < schedules[started].first_day() {
      if started == 0 {
        price_on(schedules, later) is none
      } else if day <= later {
        price_on(schedules, later) == some(schedules[started - 1].daily_cents())
      }
    }
  } by {
    prove every j in 0..schedules.size {
      every i in 0..j { schedules[i].first_day() < schedules[j].first_day() }
    } by {
      dates_rise(history, i, j)
    }

    if started > 0 and day <= later { prove is_in_force(schedules, schedules[started - 1], later) }
    one_in_force(history, later)
  }

  Stretch {
    cents: if started == 0 { none } else { schedules[started - 1].daily_cents() },
    last: if schedules.get(started) is some(next) { next.first_day() - 1 } else { days.latest },
  }
}

fn add_last(edit runs: List<Run>, run: Run) {
  if runs.last() is some(previous) and is_continued_by(previous, run) {
    runs[runs.size - 1] = Run {
      ..run,
      span: Span { first: previous.span.first, last: run.span.last },
    }
  } else {
    runs.push(run)
  }
}

fn is_continued_by(run: Run, next: Run) -> Bool {
  run.span.last + 1 == next.span.first and run.before == next.before and run.after == next.after
}
