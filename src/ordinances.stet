// The ordinances and their schedules as they're stored. No other module can name their tables.
import error
import maps
import sql { Row }
import server/db { Tx }
import server/db_group
import server/tables
import ./accounts { Clerk }
import ./history { History, Schedule, is_one_more }
import ./names

// `code` is how the town cites it, such as "8.04.010".
pub data Ordinance is Row { id: Int, code: Text, title: Text }

pub fn Ordinance.name(self) -> Text { "{@code} {@title}" }

type Ordinances {}
Ordinances is tables.Shared { name = "ordinance" }

type Schedules {}
Schedules is tables.Shared { name = "schedule" }

// They're in the order of the town's code, where 9.2 comes before 9.10. Of 9.2 and 9.02, the one
// that was added first comes first.
pub fn list() -> List<Ordinance> {
  db.all<Ordinance>("select * from {Ordinances.rows()} order by id")
    .sorted_by(each => code_order(each.code))
}

// Splits a code into its numbers and its other characters. A number sorts by its length first,
// without the zeros that pad it.
fn code_order(code: Str) -> List<(Int, List<u8>)> {
  names.key(code).bytes.chunks_by(byte => byte.is_digit()).map(run => {
    if not run[0].is_digit() { return (Int.max_value(), copy run) }
    digits = run[run.skip(0, "0")..]
    (digits.size, copy digits)
  })
}

expect ["10.1", "9.10", "b-1", "9.2", "A-2", "9.2a"].sorted_by(code => code_order(code))
  == ["9.2", "9.2a", "9.10", "10.1", "A-2", "b-1"]

expect code_order("§\u{a0}2") < code_order("§ 10")

// Fails with 404 if there's none.
pub fn find(edit tx: Tx, id: Int) -> Ordinance {
  error.found(tx.find<Ordinance>(Ordinances.rows(), id))
}

pub fn history_of(edit tx: Tx, ordinance: Ordinance) -> History {
  History {
    schedules: tx.all<Schedule>(
      "select * from {Schedules.rows()} where ordinance_id = {ordinance.id} order by effective_on"
    ),
  }
}

// ## Changes

// What a clerk calls an ordinance.
pub data Heading is Row { code: Text, title: Text }

// An ordinance and its schedules, which are changed together under one lock.
data Group { heading: Heading? = none, schedules: Map<Int, Schedule> = Map() }

fn Group.tables(edit self, edit group: db_group.Tables) {
  group.row("ordinance (id)", edit @heading)
  group.rows("schedule (ordinance_id, id)", edit @schedules)
}

fn Group.has_no_overlap(self) -> Bool {
  @schedules.all((id, schedule) => {
    @schedules.all(
      (other_id, other) => id == other_id or schedule.effective_on != other.effective_on
    )
  })
}

// The history has just this group's schedules, as the one that `history_of` loads does. There's
// only one such history, by `history.same_schedules`.
spec fn Group.has_history(self, history: History) -> Bool {
  history.schedules.size == @schedules.size
    and (every _, schedule in @schedules { history.schedules.has(schedule) })
    and every schedule in history.schedules {
      any _, kept in @schedules { kept == schedule }
    }
}

// Every change goes through here. Only the server library can make a Clerk, and only for a request
// that's signed in.
pub fn update(edit tx: Tx, _: Clerk, id: Int, change: pure fn(edit Group) fails error.Error) {
  key = db_group.key(["{id}"])
  _ = db_group.update(edit tx, key, Group {}, Group.tables, Group.has_no_overlap, group => {
    // These are about all that happens between loading and saving, and are proved of each change,
    // including any that's added.
    claim if succeeds and (old group).has_no_overlap() { group.has_no_overlap() }

    // A published schedule is never edited or removed.
    claim every row_id: Int {
      if succeeds and (old group).schedules.get(row_id) is some(published) {
        group.schedules.get(row_id) == some(published)
      }
    }

    // An ordinance is never removed.
    claim if succeeds and (old group).heading is not none { group.heading is not none }

    // A new table won't compile until it's listed here. Decide what its rules are then.
    Group { heading: _, schedules: _ } = group
    change(edit group)
  })
}

// Returns the new ordinance's id.
pub fn add(edit tx: Tx, clerk: Clerk, heading: Heading) -> Int {
  id = db_group.next_id(edit tx, "ordinance (id)")
  save_heading(edit tx, clerk, id, heading)
  id
}

pub fn rename(edit tx: Tx, clerk: Clerk, ordinance: Ordinance, heading: Heading) {
  save_heading(edit tx, clerk, ordinance.id, heading)
}

fn save_heading(edit tx: Tx, clerk: Clerk, id: Int, heading: Heading) {
  check_code_is_free(edit tx, id, heading.code)
  update(edit tx, clerk, id, group => {
    // Naming an ordinance changes no price.
    claim identical(group.schedules, (old group).schedules)

    group.heading = heading
  })
}

// The unique index knows less than `names.key` does. It's this read of every code that keeps two
// clerks from taking one at once, since transactions are serializable.
fn check_code_is_free(edit tx: Tx, id: Int, code: Str) {
  key = names.key(code)
  others = tx.all<Text>("select code from {Ordinances.rows()} where id <> {id}")
  if others.any(other => names.key(other) == key) {
    fail error.conflict("Another ordinance has that code.")
  }
}

// `reviewed_count` is how many schedules the ordinance had when the clerk reviewed this one. None
// is ever edited or removed, so the same count means the same history (`history.same_count`).
pub fn publish(
  edit tx: Tx,
  clerk: Clerk,
  ordinance: Ordinance,
  schedule: Schedule,
  reviewed_count: Int?,
) {
  // This is about new schedules. One that's already stored may be earlier.
  proved require schedule.effective_on.year >= 1600
  claim before update(_, _, id, _) { id == ordinance.id }
  claim if succeeds { update returned _ }

  update(edit tx, clerk, ordinance.id, group => {
    // The histories before and after are such a pair as `pricing.earlier_totals_stand` is about.
    claim every before: History {
      every after: History {
        if succeeds and (old group).has_history(before) and group.has_history(after) {
          is_one_more(before, after, schedule)
        }
      }
    }

    // It leaves the history that a review shows, and refuses only a taken date or a stale review.
    claim every before: History {
      if (old group).has_history(before) and before.plus(schedule) returns proposed {
        if proposed is some(after) and is_current(reviewed_count, before) {
          succeeds and group.has_history(after)
        } else {
          fails
        }
      }
    }

    if reviewed_count is some(count) and count != group.schedules.size { fail stale_review() }
    group.add_schedule(schedule)
  })
}

spec fn is_current(reviewed_count: Int?, history: History) -> Bool {
  reviewed_count is none or reviewed_count == some(history.schedules.size)
}

fn Group.add_schedule(edit self, schedule: Schedule) {
  claim fails == (old @schedules).any((_, other) => other.effective_on == schedule.effective_on)

  // It adds this schedule, and no other.
  claim if succeeds { @schedules.size == (old @schedules).size + 1 }
  claim if succeeds {
    every id, kept in @schedules { (old @schedules).has(id) or kept == schedule }
  }

  claim if succeeds {
    any _, kept in @schedules { kept == schedule }
  }

  claim if succeeds {
    every id, published in old @schedules { @schedules.get(id) == some(published) }
  }

  if @schedules.any((_, other) => other.effective_on == schedule.effective_on) { fail date_taken() }
  maps.add(edit @schedules, schedule)
}

pub fn date_taken() -> error.Error {
  error.conflict(
    "A schedule already takes effect on that date, and a published one can't be changed. Supersede it from a later date."
  )
}

pub const stale_code = "stale_review"

fn stale_review() -> error.Error {
  error.conflict(
    "Another schedule was published while you reviewed this one, so nothing was saved. Check the history again.",
    code: stale_code,
  )
}
