import keys { FakeKeys }
import server/scenarios { anonymous, wait }
import ./helpers/fixtures { corrected, old_schedules }
import ./helpers/pages { table_rows, words }
import ./helpers/requests { add_clerk, publish, removal_path, signed_in }
import ./helpers/server { before_the_record, wait_until, with_server }

with scenarios
with Keys, KeyChecks = FakeKeys.with_keys([("DATABASE_URL", "".bytes)])

test "anyone can read the record, newest first, and follow an entry to its edition" {
  with_server([corrected], () => {
    expect anonymous().get("/ordinances/1").body.contains(`href="/ordinances/1/record"`)
    page = anonymous().get("/ordinances/1/record")
    expect table_rows(page.body) == [
      "4 Edition 4|not recorded|Withdrawal|$50.00 a day from 2027-01-01||Never passed",
      "3 Edition 3|not recorded|Correction|$750.00 a day from 2027-03-01|$75.00 a day from 2027-03-01|Typed 750 for 75",
      "2 Edition 2|not recorded|Publishing||$750.00 a day from 2027-03-01|",
      "1 Edition 1|not recorded|Publishing||$50.00 a day from 2027-01-01|",
    ]

    expect page.body.contains(`<a href="/ordinances/1?edition=3">Edition 3</a>`)
    expect anonymous().get("/ordinances/2/{each("record", "record.csv")}").status() == 404
  })
}

test "anyone can download the record as a sheet, oldest first" {
  with_server([corrected], () => {
    ann = add_clerk("ann")
    wait_until("2027-03-01T10:30:00Z")
    expect publish(ann, "2028-01-01", "9", "8").status() == 303
    expect anonymous().get("/ordinances/1/record").contains("/ordinances/1/record.csv")
    sheet = signed_in("admin").get("/ordinances/1/record.csv")
    expect sheet.header("content-disposition").contains("ordinance-8.04-record.csv")
    expect sheet.body.trim_prefix("\u{feff}").lines() == [
      "ordinance,entry,time_utc,kind,old_effective_on,old_fine_per_day_cents,old_cap_per_day_cents,new_effective_on,new_fine_per_day_cents,new_cap_per_day_cents,reason",
      "8.04 Noise,1,not recorded,publishing,,,,2027-01-01,5000,,",
      "8.04 Noise,2,not recorded,publishing,,,,2027-03-01,75000,,",
      "8.04 Noise,3,not recorded,correction,2027-03-01,75000,,2027-03-01,7500,,Typed 750 for 75",
      "8.04 Noise,4,not recorded,withdrawal,2027-01-01,5000,,,,,Never passed",
      "8.04 Noise,5,2027-03-01T10:30:00Z,publishing,,,,2028-01-01,900,800,",
    ]
  })
}

test "only a signed-in clerk sees who made an entry, even once that clerk has been removed" {
  with_server([old_schedules], migrated: before_the_record, () => {
    (zelda, bo) = (add_clerk("zelda"), add_clerk("bo"))
    wait_until("2027-03-01T13:05:09.600Z")
    expect publish(zelda, "2028-01-01", "9", "8").status() == 303
    expect signed_in("admin").post(removal_path("zelda"), "", :form).status() == 303

    page = bo.get("/ordinances/1/record")
    expect table_rows(page.body) == [
      "3 Edition 3|2027-03-01 13:05:09|Publishing||$9.00 a day from 2028-01-01, with a cap of $8.00||zelda",
      "2 Edition 2|not recorded|Publishing||$5.00 a day from 0027-03-01||not recorded",
      "1 Edition 1|not recorded|Publishing||$80.00 a day from 2027-05-01||not recorded",
    ]

    expect page.header("cache-control").contains("no-store")
    for visitor in [anonymous(), zelda] {
      for path in ["", "/record", "/record.csv", "/history.csv"] {
        reply = visitor.get("/ordinances/1{path}")
        expect reply.status() == 200 and not reply.contains("zelda")
      }
    }
  })
}

test "renaming isn't an entry" {
  with_server(() => {
    clerk = signed_in("admin")
    for path in ["/ordinances", "/ordinances/1"] {
      expect clerk.post(path, "code=1&title={path}", :form).status() == 303
    }

    expect words(anonymous().get("/ordinances/1/record")).contains("No schedule has been published")
    expect anonymous().get("/ordinances/1/record.csv").body.lines().size == 1
  })
}
