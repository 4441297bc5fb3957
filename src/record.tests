import ./helpers/values { schedule }

const usual = schedule("2027-01-01", 5000)
const slip = schedule("2027-03-01", 75_000)
const mended = schedule("2027-03-01", 7500)

// Only `mended` stands, and its number is 3.
fn eventful() -> Record {
  Record {
    changes: [
      Change { schedule: slip },
      Change { schedule: usual },
      Change { replaces: 1, schedule: mended },
      Change { replaces: 2 },
    ],
  }
}

test "an edition has the schedules that stood just after its entry, oldest first" {
  expect List.filled_by(5, edition => eventful().history(edition).schedules)
    == [[], [slip], [usual, slip], [usual, mended], [mended]]
}

test "only a schedule that stands can be corrected or withdrawn" {
  expect eventful().history_after(Change { replaces: 3 }).schedules.is_empty()

  schedule: Schedule? = each(none, some(usual))
  for number in [1, 2] {
    expect eventful().history_after(Change { replaces: number, schedule }) fails error.Error {
      status: 409,
      ..,
    }
  }

  for number in [Int.min_value(), 0, 4, 5] {
    expect eventful().history_after(Change { replaces: number, schedule }) fails error.Error {
      status: 404,
      ..,
    }
  }
}

test "a date is free once its schedule is withdrawn, and that schedule doesn't come back" {
  expect eventful().history_after(Change { schedule: usual }).schedules == [usual, mended]
  expect eventful().history_after(Change { schedule: slip }) fails error.Error { status: 409, .. }

  again = Record { changes: eventful().changes + [Change { schedule: usual }] }
  expect again.standing_schedule(5) == usual
  expect again.standing_schedule(2) fails error.Error { status: 409, .. }
}

test "a correction may keep its own date, but must change something and can't take another's" {
  record = Record { changes: [Change { schedule: usual }, Change { schedule: slip }] }
  expect record.history_after(Change { replaces: 2, schedule: mended }).schedules == [usual, mended]
  expect record.history_after(Change { replaces: 2, schedule: slip }) fails error.Error {
    status: 400,
    ..,
  }

  expect record.history_after(Change { replaces: 1, schedule: mended }) fails error.Error {
    status: 409,
    ..,
  }
}
