// What the database refuses, whichever program asks, and what it makes of an older build's rows.
import error
import keys { FakeKeys }
import server/scenarios { anonymous }
import server/test_db
import ./helpers/fixtures { backdated, misspelled, no_schedules, old_schedules }
import ./helpers/pages { words }
import ./helpers/requests { publish, rename_by_script, renamings, signed_in }
import ./helpers/server { before_the_record, run_sql, stored_schedules, with_server }

with scenarios
with Keys, KeyChecks = FakeKeys.with_keys([("DATABASE_URL", "".bytes)])

test "the database refuses to edit, remove or overlap a schedule" {
  with_server([backdated], () => {
    before = test_db.rows("select * from entry order by number")
    expect run_sql("update entry set fine_cents = 1") fails error.Error { status: 500, .. }
    expect run_sql("delete from entry") fails error.Error { status: 500, .. }
    expect run_sql(
      "insert into entry (ordinance_id, number, effective_on, fine_cents) values (1, 3, '2026-01-01', 1)"
    ) fails error.Error { status: 409, .. }

    expect test_db.rows("select * from entry order by number") == before
  })
}

fn insert_withdrawal(number: Int, replaces: Int) {
  run_sql(
    "insert into entry (ordinance_id, number, replaces, reason) values (1, {number}, {replaces}, 'x')"
  )
}

test "the database refuses a gap in a record, or an entry that replaces nothing that stands" {
  with_server([backdated], () => {
    insert_withdrawal(3, replaces: 1)
    expect insert_withdrawal(5, replaces: 2) fails error.Error { status: 500, .. }
    expect insert_withdrawal(4, replaces: 3) fails error.Error { status: 500, .. }
    expect insert_withdrawal(4, replaces: 1) fails error.Error { status: 409, .. }
    expect test_db.rows("select number from entry").size == 3
  })
}

test "the database refuses to remove an ordinance, even one with no schedule" {
  with_server([no_schedules], () => {
    expect run_sql("delete from ordinance") fails error.Error { status: 500, .. }

    expect anonymous().get("/ordinances/1").contains("8.04 Noise")
  })
}

test "the database refuses to empty any table" {
  with_server([backdated], () => {
    expect run_sql("truncate schedule") fails error.Error { status: 500, .. }
    expect run_sql("truncate entry") fails error.Error { status: 500, .. }
    expect run_sql("truncate ordinance cascade") fails error.Error { status: 500, .. }

    expect stored_schedules() == 2
  })
}

test "the database refuses to edit or remove a renaming, or to rename without one" {
  with_server([misspelled], () => {
    expect rename_by_script(signed_in("admin"), "8.04", "Noise").status() == 303
    expect run_sql("update renaming set old_title = 'Din'") fails error.Error { status: 500, .. }
    expect run_sql("delete from renaming") fails error.Error { status: 500, .. }
    expect run_sql("truncate renaming") fails error.Error { status: 500, .. }
    expect run_sql("update ordinance set title = 'Noize' where id = 1") fails error.Error {
      status: 500,
      ..,
    }

    expect run_sql("update ordinance set code = '10' where id = 2") fails error.Error {
      status: 500,
      ..,
    }

    expect renamings(anonymous()) == ["8.04 Noize|8.04 Noise"]
    expect words(anonymous().get("/")).ends_with("8.04 Noise 9 Weeds")
  })
}

test "an older build's schedules become the first entries, and it can publish no more" {
  with_server([old_schedules], migrated: before_the_record, () => {
    expect publish(signed_in("admin"), "2027-06-01", "1").status() == 303
    expect test_db.rows("""
      select concat_ws(' ', ordinance_id, number, effective_on, fine_cents, cap_cents, clerk_name)
      from entry order by ordinance_id, number
      """)
      == [
        ["1 1 2027-05-01 8000"],
        ["1 2 0027-03-01 500"],
        ["1 3 2027-06-01 100 admin"],
        ["2 1 2026-01-01 900 800"],
      ]

    expect run_sql(
      "insert into schedule (ordinance_id, effective_on, fine_cents) values (1, '2028-01-01', 1)"
    ) fails error.Error { status: 500, .. }
    expect run_sql("update schedule set fine_cents = 1") fails error.Error { status: 500, .. }
    expect run_sql("delete from schedule") fails error.Error { status: 500, .. }
  })
}
