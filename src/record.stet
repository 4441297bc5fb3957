// An ordinance's record has an entry for each change to its schedules, and only ever grows. Nothing
// else says which schedules stand: edition N is worked out from the first N entries.
import error
import ./history { History, Schedule, is_one_more, is_replacement, same_schedules }

// What an entry does. A publishing has only a schedule, a withdrawal only replaces one, and a
// correction does both. A schedule goes by the number of the entry that published it.
pub data Change { replaces: Int? = none, schedule: Schedule? = none }
  where replaces is not none or schedule is not none

// Entry 1's change comes first.
pub data Record { changes: List<Change> }

// ## What the editions are
// Only proofs use these.

// The schedule that entry `number` published, unless a later one up to `edition` has replaced it.
pub spec fn stands(changes: [Change], edition: Int, number: Int) -> Schedule? {
  if not (1 <= number <= edition <= changes.size) { return none }
  is_replaced = any later in number..edition { changes[later].replaces == some(number) }
  if is_replaced { none } else { changes[number - 1].schedule }
}

// The history has just the schedules that stand. There's only one such, by `same_schedules`.
pub spec fn is_edition(changes: [Change], edition: Int, history: History) -> Bool {
  (every schedule in history.schedules {
    any number in 1..=edition { stands(changes, edition, number) == some(schedule) }
  })
    and every number: Int {
      if stands(changes, edition, number) is some(schedule) { history.schedules.has(schedule) }
    }
}

pub spec fn dates_differ(changes: [Change], edition: Int) -> Bool {
  every number: Int {
    every other_number: Int {
      if stands(changes, edition, number) is some(schedule)
          and stands(changes, edition, other_number) is some(other)
          and number != other_number {
        schedule.effective_on != other.effective_on
      }
    }
  }
}

// What a change replaces has to stand and be different, and no other schedule may have its date.
spec fn is_allowed(changes: [Change], change: Change) -> Bool {
  (if change.replaces is some(number) {
    stands(changes, changes.size, number) is some(replaced) and change.schedule != some(replaced)
  })
    and every number: Int {
      if change.schedule is some(added)
          and stands(changes, changes.size, number) is some(other)
          and change.replaces != some(number) {
        other.effective_on != added.effective_on
      }
    }
}

// ## Reading a record

// The number of the last entry, and so of the latest edition.
pub fn Record.latest(self) -> Int { @changes.size }

// Returns the schedules that stood just after that entry, by their numbers.
pub fn Record.standing(self, edition: Int) -> Map<Int, Schedule> {
  claim every number: Int { result.get(number) == stands(@changes, edition, number) }

  var standing = Map<Int, Schedule>()
  for at, change in @changes[..edition] {
    // It goes through each earlier edition on the way.
    invariant every number: Int { standing.get(number) == stands(@changes, at, number) }

    if change.replaces is some(number) { _ = standing.swap_remove(number) }
    if change.schedule is some(schedule) { standing[at + 1] = schedule }
  }

  standing
}

pub fn Record.history(self, edition: Int) -> History {
  claim is_edition(@changes, edition, result)

  History { schedules: @standing(edition).values().sorted_by(schedule => schedule.first_day()) }
}

// No two schedules in the latest edition have the same date.
pub fn Record.has_no_overlap(self) -> Bool {
  claim result == dates_differ(@changes, @changes.size)

  standing = @standing(@latest())
  standing.all((number, schedule) => {
    standing.all((other_number, other) => {
      number == other_number or schedule.effective_on != other.effective_on
    })
  })
}

// Returns the schedule that an entry published, whether or not it still stands.
pub fn Record.published_by(self, number: Int) -> Schedule? {
  if 1 <= number <= @latest() { @changes[number - 1].schedule } else { none }
}

// Fails with 404 if there was never such a schedule, and with 409 if it no longer stands.
pub fn Record.standing_schedule(self, number: Int) -> Schedule {
  claim fails == (stands(@changes, @changes.size, number) is none)
  claim if succeeds { stands(@changes, @changes.size, number) == some(result) }

  schedule = error.found(@published_by(number))
  if @changes[number..].any(later => later.replaces == number) {
    fail error.conflict(
      "That schedule has already been corrected or withdrawn, so nothing was saved. The ordinance's record says why."
    )
  }

  schedule
}

// ## One more entry

// Returns the history as it would be after one more entry, or fails if that isn't allowed.
pub fn Record.history_after(self, change: Change) -> History {
  spec size = @changes.size
  claim if dates_differ(@changes, size) { succeeds == is_allowed(@changes, change) }

  // It's the next edition, and has no two schedules on one date.
  claim if succeeds and dates_differ(@changes, size) {
    is_edition(@changes + [change], size + 1, result)
      and dates_differ(@changes + [change], size + 1)
  }

  // The latest edition and the next are such a pair as `pricing.earlier_totals_stand` is about, or
  // else `pricing.other_totals_stand`.
  claim if succeeds and change.replaces is none and change.schedule is some(added) {
    is_one_more(@history(size), result, added)
  }

  claim if succeeds and change.replaces is some(number) {
    stands(@changes, size, number) is some(replaced)
      and is_replacement(@history(size), result, replaced, change.schedule)
  }

  var history = @history(@latest())
  if change.replaces is some(number) {
    replaced = @standing_schedule(number)
    if change.schedule == replaced {
      fail error.bad_request("That changes nothing. Enter a new date, fine or cap.")
    }

    history = history.minus(replaced)
  }

  prove if dates_differ(@changes, size) { keeps_the_rest(@changes, change, history) }
  if change.schedule is some(added) {
    next = history.plus(added) else fail error.conflict(
      "Another schedule already takes effect on that date. You can correct that one from the ordinance's page."
    )
    proof next_edition(@changes, change, history, next)
    return next
  }

  proof next_edition(@changes, change, history, history)
  history
}

// An edition never changes, whatever entries follow it. So nor does any price in it.
pub proof fn editions_never_change(earlier: Record, later: Record, edition: Int) {
  require 0 <= edition <= earlier.changes.size <= later.changes.size
  require later.changes[..earlier.changes.size] == earlier.changes
  claim if earlier.history(edition) returns was and later.history(edition) returns now {
    was == now
  }

  prove every number: Int {
    stands(later.changes, edition, number) == stands(earlier.changes, edition, number)
  }

  if earlier.history(edition) returns was and later.history(edition) returns now {
    same_schedules(was, now)
  }
}

// ## Proofs

// `rest` has just the schedules that stand, apart from any that the change replaces.
spec fn keeps_the_rest(changes: [Change], change: Change, rest: History) -> Bool {
  (every schedule in rest.schedules {
    any number in 1..=changes.size {
      stands(changes, changes.size, number) == some(schedule) and change.replaces != some(number)
    }
  })
    and every number: Int {
      if stands(changes, changes.size, number) is some(schedule)
          and change.replaces != some(number) {
        rest.schedules.has(schedule)
      }
    }
}

proof fn next_edition(changes: [Change], change: Change, rest: History, next: History) {
  spec (size, longer) = (changes.size, changes + [change])
  claim if dates_differ(changes, size)
      and is_allowed(changes, change)
      and keeps_the_rest(changes, change, rest)
      and (if change.schedule is some(added) {
        is_one_more(rest, next, added) and next.schedules.has(added)
      } else {
        next == rest
      }) {
    is_edition(longer, size + 1, next) and dates_differ(longer, size + 1)
  }

  prove stands(longer, size + 1, size + 1) == change.schedule
  prove every number: Int {
    if number != size + 1 {
      stands(longer, size + 1, number)
        == if change.replaces == some(number) { none } else { stands(changes, size, number) }
    }
  }
}
