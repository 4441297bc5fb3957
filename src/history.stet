// An ordinance's schedules, and the days on which each is in force. A schedule has no end date of
// its own. It lasts until the next one starts, so two can't overlap or leave a gap.
import sql { Row }
import time { Date }
import ./days { Day, Span }
import ./money { Cents }

pub data Schedule is Row { effective_on: Date, fine_cents: Cents, cap_cents: Cents? }

pub fn Schedule.first_day(self) -> Day {
  // The other claims go by this, so it mustn't be a day off.
  claim Date.from_day_number(result) == @effective_on

  @effective_on.day_number()
}

// What one day costs.
pub fn Schedule.daily_cents(self) -> Cents {
  // Nobody pays more than the fine or the cap, and nobody is charged a third amount.
  claim result <= @fine_cents and if @cap_cents is some(cap) { result <= cap }
  claim result == @fine_cents or @cap_cents == some(result)

  if @cap_cents is some(cap) { min(@fine_cents, cap) } else { @fine_cents }
}

// The schedules, oldest first, with no two on one date.
pub data History { schedules: List<Schedule> }
  where every i in 1..schedules.size { schedules[i - 1].first_day() < schedules[i].first_day() }

// The type compares only neighbors. It follows that each schedule is later than all before it.
pub proof fn dates_rise(history: History) {
  spec schedules = history.schedules
  claim every j in 0..schedules.size {
    every i in 0..j { schedules[i].first_day() < schedules[j].first_day() }
  }
}

// `after` has all that `before` has, and nothing else but `added`.
pub spec fn is_one_more(before: History, after: History, added: Schedule) -> Bool {
  (every schedule in before.schedules { after.schedules.has(schedule) })
    and every schedule in after.schedules { schedule == added or before.schedules.has(schedule) }
}

// `after` has all that `before` has but `removed`, and `added` if there is one, and nothing else.
pub spec fn is_replacement(
  before: History,
  after: History,
  removed: Schedule,
  added: Schedule?,
) -> Bool {
  every schedule: Schedule {
    after.schedules.has(schedule)
      == (added == some(schedule) or (before.schedules.has(schedule) and schedule != removed))
  }
}

// Returns the history as it would be with one more schedule, or none if its date is taken.
pub fn History.plus(self, added: Schedule) -> History? {
  claim never panics
  claim (result is none) == any schedule in @schedules { schedule.first_day() == added.first_day() }
  claim if result is some(after) { after.schedules.size == @schedules.size + 1 }
  claim if result is some(after) {
    is_one_more(self, after, added) and after.schedules.has(added)
  }

  if @schedules.any(schedule => schedule.effective_on == added.effective_on) { return none }

  // No two dates are the same, so sorting them makes them rise strictly.
  proof dates_rise(self)
  schedules = (@schedules + [added]).sorted_by(schedule => schedule.first_day())
  History { schedules }
}

pub fn History.minus(self, removed: Schedule) -> History {
  claim never panics
  claim is_replacement(self, result, removed, none)

  History { schedules: @schedules.filter(schedule => schedule != removed) }
}

// A history is settled by which schedules it has.
pub proof fn same_schedules(one: History, other: History) {
  require every schedule in one.schedules { other.schedules.has(schedule) }
  require every schedule in other.schedules { one.schedules.has(schedule) }
  claim one == other

  same_members_sorted(one.schedules, other.schedules, (a, b) => a.first_day() < b.first_day())
}

// The spec's words for it: a schedule has taken effect by `day`, and no other has superseded it.
pub spec fn is_in_force(schedules: [Schedule], schedule: Schedule, day: Int) -> Bool {
  schedules.has(schedule)
    and schedule.first_day() <= day
    and every other in schedules { not (schedule.first_day() < other.first_day() <= day) }
}

// No day has two fines.
pub proof fn one_in_force(history: History, day: Int) {
  claim every one in history.schedules {
    every other in history.schedules {
      if is_in_force(history.schedules, one, day) and is_in_force(history.schedules, other, day) {
        one == other
      }
    }
  }

  dates_rise(history)
}

// A schedule, with the days on which it's in force.
pub data Period { schedule: Schedule, span: Span }

// Returns none for the newest schedule, which is in force until another is added.
pub fn Period.ends_on(self) -> Date? {
  claim (result is none) == (@span.last == days.latest)
  claim if result is some(date) { date.day_number() == @span.last }

  if @span.last == days.latest { none } else { Date.from_day_number(@span.last) }
}

pub fn History.periods(self) -> List<Period> {
  claim result.map(period => period.schedule) == @schedules
  claim every period in result {
    every day: Day {
      (period.span.first <= day <= period.span.last)
        == is_in_force(@schedules, period.schedule, day)
    }
  }

  // They don't overlap, and are in order.
  claim days.are_apart(result.map(period => period.span))

  proof dates_rise(self)
  List.filled_by(@schedules.size, at => @period_at(at))
}

fn History.period_at(self, at: Int) -> Period {
  schedule = @schedules[at]
  last = if @schedules.get(at + 1) is some(next) { next.first_day() - 1 } else { days.latest }
  Period { schedule, span: Span { first: schedule.first_day(), last } }
}

// Returns the days on which no schedule is in force yet, or none if there's no such day.
pub fn History.before_first(self) -> Span? {
  claim every day: Day {
    (result is some(span) and span.first <= day <= span.last)
      == every schedule in @schedules { day < schedule.first_day() }
  }

  last = if @schedules.first() is some(first) { first.first_day() - 1 } else { days.latest }
  if last < days.earliest { none } else { Span { first: days.earliest, last } }
}
