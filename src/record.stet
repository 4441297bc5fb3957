// An ordinance's record has an entry for each change to its schedules, and only ever grows. Nothing
// else says which schedules stand: edition N is worked out from the first N entries.
import error
import ./history { History, Schedule }

// What an entry does. A publishing has only a schedule, a withdrawal only replaces one, and a
// correction does both. A schedule goes by the number of the entry that published it.
pub data Change { replaces: Int? = none, schedule: Schedule? = none }
  where replaces is not none or schedule is not none

// Entry 1's change comes first.
pub data Record { changes: List<Change> }

// The number of the last entry, and so of the latest edition.
pub fn Record.latest(self) -> Int { @changes.size }

// Returns the schedules that stood just after that entry, by their numbers.
pub fn Record.standing(self, edition: Int) -> Map<Int, Schedule> {
  var standing = Map<Int, Schedule>()
  for at, change in @changes[..edition] {
    if change.replaces is some(number) { _ = standing.swap_remove(number) }
    if change.schedule is some(schedule) { standing[at + 1] = schedule }
  }

  standing
}

pub fn Record.history(self, edition: Int) -> History {
  History { schedules: @standing(edition).values().sorted_by(schedule => schedule.first_day()) }
}

// No two schedules in the latest edition have the same date.
pub fn Record.has_no_overlap(self) -> Bool {
  standing = @standing(@latest())
  standing.all((number, schedule) => {
    standing.all((other_number, other) => {
      number == other_number or schedule.effective_on != other.effective_on
    })
  })
}

// Returns the schedule that an entry published, whether or not it still stands.
pub fn Record.published_by(self, number: Int) -> Schedule? {
  if 1 <= number <= @latest() { @changes[number - 1].schedule } else { none }
}

// Fails with 404 if there was never such a schedule, and with 409 if it no longer stands.
pub fn Record.standing_schedule(self, number: Int) -> Schedule {
  schedule = error.found(@published_by(number))
  if @changes[number..].any(later => later.replaces == number) {
    fail error.conflict(
      "That schedule has already been corrected or withdrawn, so nothing was saved. The ordinance's record says why."
    )
  }

  schedule
}

// Returns the history as it would be after one more entry, or fails if that isn't allowed.
pub fn Record.history_after(self, change: Change) -> History {
  var history = @history(@latest())
  if change.replaces is some(number) {
    replaced = @standing_schedule(number)
    if change.schedule == replaced {
      fail error.bad_request("That changes nothing. Enter a new date, fine or cap.")
    }

    history = history.minus(replaced)
  }

  added = change.schedule else return history
  history.plus(added) else fail error.conflict(
    "Another schedule already takes effect on that date. You can correct that one from the ordinance's page."
  )
}
