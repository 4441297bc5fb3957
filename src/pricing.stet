// Prices a violation by an ordinance's history.
import ./days { Day, Days, Span, covers, distinct_days }
import ./history {
  History, Period, Schedule, dates_rise, is_in_force, is_one_more, is_replacement, one_in_force,
}
import ./money { Cents }

// ## What the spec asks for
// These go through the calendar a day at a time, and only proofs use them.

spec fn schedule_on(schedules: [Schedule], day: Int) -> Schedule? {
  claim (result is none) == is_too_early(schedules, day)
  claim if result is some(schedule) { is_in_force(schedules, schedule, day) }

  last = schedules.last() else return none
  rival = schedule_on(schedules[..schedules.size - 1], day)
  if day < last.first_day() { return rival }
  if rival is some(other) and other.first_day() > last.first_day() { rival } else { some(last) }
}

pub spec fn is_too_early(schedules: [Schedule], day: Int) -> Bool {
  every schedule in schedules { day < schedule.first_day() }
}

spec fn capped_fine(schedule: Schedule) -> Int {
  if schedule.cap_cents is some(cap) and cap < schedule.fine_cents {
    cap
  } else {
    schedule.fine_cents
  }
}

// What one day costs, or none if it isn't priced.
pub spec fn price_on(schedules: [Schedule], day: Int) -> Int? {
  if schedule_on(schedules, day) is some(schedule) { some(capped_fine(schedule)) } else { none }
}

// The sum, over the distinct days entered before `to`, of the capped fine in force on each.
pub spec fn owed(schedules: [Schedule], entered: [Span], to: Int) -> Int {
  decreases to - days.earliest

  if to <= days.earliest { return 0 }
  earlier = owed(schedules, entered, to - 1)
  schedule = schedule_on(schedules, to - 1) else return earlier
  if covers(entered, to - 1) { earlier + capped_fine(schedule) } else { earlier }
}

// A line has just the entered days on which its schedule is in force, and charges once for each.
spec fn is_right(line: Line, schedules: [Schedule], entered: [Span]) -> Bool {
  line.cents
      == capped_fine(line.period.schedule)
        * distinct_days(line.days.spans, days.earliest, days.latest + 1)
    and every day: Day {
      covers(line.days.spans, day)
        == (covers(entered, day) and is_in_force(schedules, line.period.schedule, day))
    }
}

// A day is in a line, unless no schedule prices it.
spec fn is_shown(lines: [Line], schedules: [Schedule], day: Int) -> Bool {
  is_too_early(schedules, day) or any line in lines { covers(line.days.spans, day) }
}

spec fn prices_a_day(schedules: [Schedule], schedule: Schedule, entered: [Span]) -> Bool {
  any day: Day {
    covers(entered, day) and is_in_force(schedules, schedule, day)
  }
}

spec fn has_the_right_schedules(lines: [Line], schedules: [Schedule], entered: [Span]) -> Bool {
  opaque

  (every line in lines { prices_a_day(schedules, line.period.schedule, entered) })
    and every schedule in schedules {
      if prices_a_day(schedules, schedule, entered) {
        any line in lines { line.period.schedule == schedule }
      }
    }
}

// The order is strict, so no schedule has two lines.
spec fn are_oldest_first(lines: [Line]) -> Bool {
  every j in 0..lines.size {
    every i in 0..j {
      lines[i].period.schedule.first_day() < lines[j].period.schedule.first_day()
    }
  }
}

// ## The price

// The part of a violation that one schedule prices.
pub data Line { period: Period, days: Days, cents: Int }

pub data Price {
  lines: List<Line>,  // one for each schedule that prices a day, oldest first
  unpriced: Days,     // the days before the first schedule
  total_cents: Int?,  // none if no day is priced, which mustn't be mistaken for a fine of zero
}

pub fn price(history: History, entered: [Span]) -> Price {
  spec schedules = history.schedules
  claim never panics
  claim if result.total_cents is some(total) { total == owed(schedules, entered, days.latest + 1) }

  // The breakdown explains the whole total.
  claim every line in result.lines { is_right(line, schedules, entered) }
  claim every day: Day {
    if covers(entered, day) { is_shown(result.lines, schedules, day) }
  }

  claim if result.total_cents is some(total) { total == result.lines.sum(line => line.cents) }

  // There's one line for each schedule that prices a day, and no other, oldest first.
  claim has_the_right_schedules(result.lines, schedules, entered)
  claim are_oldest_first(result.lines)

  // A day before the first schedule is reported, and such days alone never make a total of zero.
  claim every day: Day {
    covers(result.unpriced.spans, day) == (covers(entered, day) and is_too_early(schedules, day))
  }

  claim (result.total_cents is none) == every day: Day {
    if covers(entered, day) { is_too_early(schedules, day) }
  }

  violated = Days.of(entered)
  var lines = List<Line>()
  proof owed_stays(schedules, entered, days.earliest, start_of(schedules, 0))
  for at, period in history.periods() {
    // The lines so far are right, and come to what's owed before this period.
    invariant every line in lines { is_right(line, schedules, entered) }
    invariant lines.sum(line => line.cents) == owed(schedules, entered, start_of(schedules, at))
    invariant every line in lines { line.period.schedule.first_day() < start_of(schedules, at) }
    invariant every day: Day {
      if day < start_of(schedules, at) and covers(entered, day) { is_shown(lines, schedules, day) }
    }

    priced = violated.during(period.span)
    line = Line { period, days: priced, cents: period.schedule.daily_cents() * priced.count() }
    proof line_adds_up(history, entered, line, days.latest + 1)
    if not priced.is_empty() { lines.push(line) }
  }

  proof schedules_have_lines(history, entered, lines)
  proof total_fits(schedules, entered, days.latest + 1)
  prove every line in lines { line.cents >= 0 }
  prove if lines.first() is some(line) { covers(line.days.spans, line.days.spans[0].first) }
  total_cents: Int? = if lines.is_empty() { none } else { lines.sum(line => line.cents) }
  unpriced = if history.before_first() is some(span) { violated.during(span) } else { Days.of([]) }
  Price { lines, unpriced, total_cents }
}

// What a day costs, and the last day before the next schedule.
pub data Stretch { cents: Cents?, last: Day }

pub fn stretch_from(history: History, day: Day) -> Stretch {
  claim day <= result.last
  claim every later: Day {
    if day <= later <= result.last { price_on(history.schedules, later) == result.cents }
  }

  schedules = history.schedules
  started = schedules.partition_point(schedule => schedule.first_day() <= day)
  prove every later: Day {
    if started == schedules.size or later < schedules[started].first_day() {
      if started == 0 {
        price_on(schedules, later) is none
      } else if day <= later {
        price_on(schedules, later) == some(schedules[started - 1].daily_cents())
      }
    }
  } by {
    dates_rise(history)
    if started > 0 and day <= later { prove is_in_force(schedules, schedules[started - 1], later) }
    one_in_force(history, later)
  }

  Stretch {
    cents: if started == 0 { none } else { schedules[started - 1].daily_cents() },
    last: if schedules.get(started) is some(next) { next.first_day() - 1 } else { days.latest },
  }
}

// Adding a schedule changes no total for days before its effective date.
pub proof fn earlier_totals_stand(
  before: History,
  after: History,
  added: Schedule,
  entered: [Span],
) {
  require is_one_more(before, after, added)

  require every span in entered { span.last < added.first_day() }
  claim price(after, entered).total_cents == price(before, entered).total_cents

  prove every day: Day {
    if covers(entered, day) {
      schedule_on(after.schedules, day) == schedule_on(before.schedules, day)
    }
  } by {
    if covers(entered, day) { same_schedule_on(before, after, added, day) }
  }

  owed_by_same_schedules(before, after, entered, days.latest + 1)
}

// The old schedule was in force on this day, or the new one is.
spec fn is_affected(
  before: History,
  after: History,
  removed: Schedule,
  added: Schedule?,
  day: Int,
) -> Bool {
  is_in_force(before.schedules, removed, day)
    or (added is some(schedule) and is_in_force(after.schedules, schedule, day))
}

// A correction or a withdrawal changes the price of no other day, and so no total for such days.
pub proof fn other_totals_stand(
  before: History,
  after: History,
  removed: Schedule,
  added: Schedule?,
  entered: [Span],
) {
  require is_replacement(before, after, removed, added)
  require every day: Day {
    if covers(entered, day) { not is_affected(before, after, removed, added, day) }
  }

  claim price(after, entered).total_cents == price(before, entered).total_cents

  prove every day: Day {
    if covers(entered, day) {
      schedule_on(after.schedules, day) == schedule_on(before.schedules, day)
    }
  } by {
    keeps_its_schedule(before, after, removed, added, day)
  }

  owed_by_same_schedules(before, after, entered, days.latest + 1)
}

// ## Proofs

proof fn keeps_its_schedule(
  before: History,
  after: History,
  removed: Schedule,
  added: Schedule?,
  day: Int,
) {
  require is_replacement(before, after, removed, added)
  claim is_affected(before, after, removed, added, day)
    or schedule_on(after.schedules, day) == schedule_on(before.schedules, day)

  if is_affected(before, after, removed, added, day) { return }
  one_in_force(before, day)
  if schedule_on(after.schedules, day) is some(now) { prove before.schedules.has(now) }
  if schedule_on(before.schedules, day) is some(was)
      and schedule_on(after.schedules, day) is some(now) {
    prove is_in_force(before.schedules, now, day)
  }
}

proof fn owed_by_same_schedules(before: History, after: History, entered: [Span], to: Int) {
  require every day: Day {
    if covers(entered, day) {
      schedule_on(after.schedules, day) == schedule_on(before.schedules, day)
    }
  }

  decreases to - days.earliest
  claim owed(after.schedules, entered, to) == owed(before.schedules, entered, to)

  if to > days.earliest { owed_by_same_schedules(before, after, entered, to - 1) }
}

proof fn same_schedule_on(before: History, after: History, added: Schedule, day: Int) {
  require is_one_more(before, after, added), day < added.first_day()
  claim schedule_on(after.schedules, day) == schedule_on(before.schedules, day)

  if schedule_on(after.schedules, day) is some(schedule) {
    prove is_in_force(before.schedules, schedule, day)
    one_in_force(before, day)
  }
}

spec fn start_of(schedules: [Schedule], at: Int) -> Int {
  if schedules.get(at) is some(schedule) { schedule.first_day() } else { days.latest + 1 }
}

// Days that weren't entered, or aren't priced, add nothing to what's owed.
pub proof fn owed_stays(schedules: [Schedule], entered: [Span], from: Int, to: Int) {
  require from <= to
  require every day in from..to { not covers(entered, day) or is_too_early(schedules, day) }
  decreases to - from
  claim owed(schedules, entered, to) == owed(schedules, entered, from)

  if to > from { owed_stays(schedules, entered, from, to - 1) }
}

// No total is more than the largest fine on every day.
pub proof fn total_fits(schedules: [Schedule], entered: [Span], to: Int) {
  require to >= days.earliest
  decreases to - days.earliest
  claim owed(schedules, entered, to) <= 100_000_000_000 * (to - days.earliest)

  if to > days.earliest { total_fits(schedules, entered, to - 1) }
}

// Across a line's period, what's owed grows by the same fine for each of the line's days.
proof fn line_adds_up(history: History, entered: [Span], line: Line, to: Int) {
  spec schedules = history.schedules
  spec span = line.period.span

  require to <= days.latest + 1, is_right(line, schedules, entered)
  require every day: Day {
    (span.first <= day <= span.last) == is_in_force(schedules, line.period.schedule, day)
  }

  decreases to - days.earliest

  claim owed(schedules, entered, max(span.first, min(to, span.last + 1)))
    == owed(schedules, entered, span.first)
      + capped_fine(line.period.schedule) * distinct_days(line.days.spans, days.earliest, to)

  if to > days.earliest {
    line_adds_up(history, entered, line, to - 1)
    one_in_force(history, to - 1)
  }
}

// A line's first day shows that its schedule prices one. And a priced day is in some line, whose
// schedule has to be the only one that's in force on it.
proof fn schedules_have_lines(history: History, entered: [Span], lines: [Line]) {
  spec schedules = history.schedules

  require every line in lines { is_right(line, schedules, entered) }
  require every line in lines { not line.days.spans.is_empty() }
  require every day: Day {
    if covers(entered, day) { is_shown(lines, schedules, day) }
  }

  claim has_the_right_schedules(lines, schedules, entered)

  prove every line in lines { prices_a_day(schedules, line.period.schedule, entered) } by {
    spec day = line.days.spans[0].first
    prove covers(line.days.spans, day)
  }

  prove every schedule in schedules {
    every day: Day {
      if covers(entered, day) and is_in_force(schedules, schedule, day) {
        any line in lines { line.period.schedule == schedule }
      }
    }
  } by {
    one_in_force(history, day)
  }
}
