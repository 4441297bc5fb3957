// An ordinance's history as a sheet.
import keys { FakeKeys }
import server/scenarios { anonymous }
import ./helpers/fixtures { backdated, two_schedules }
import ./helpers/requests { rename_by_script, signed_in }
import ./helpers/server { with_server }

with scenarios
with Keys, KeyChecks = FakeKeys.with_keys([("DATABASE_URL", "".bytes)])

test "anyone can download a history as a sheet" {
  with_server([backdated], () => {
    expect anonymous().get("/ordinances/1").contains("/ordinances/1/history.csv")
    sheet = anonymous().get("/ordinances/1/history.csv")
    expect sheet.header("content-disposition").contains("ordinance-8.04.csv")
    expect sheet.body.trim_prefix("\u{feff}").lines() == [
      "ordinance,effective_on,in_force_through,fine_per_day_cents,cap_per_day_cents,charged_per_day_cents",
      "8.04 Noise,2026-01-01,2026-06-30,5000,,5000",
      "8.04 Noise,2026-07-01,,10000,7500,7500",
    ]

    expect anonymous().get("/ordinances/2/history.csv").status() == 404
  })
}

test "after a renaming, an earlier edition's sheet and the record's have the present name" {
  with_server([two_schedules], () => {
    clerk = signed_in("admin")
    expect rename_by_script(clerk, "8.04A", "Noise").status() == 303
    expect rename_by_script(clerk, "6.12", "Dogs").status() == 303

    sheet = anonymous().get("/ordinances/1/history.csv?edition=1")
    expect sheet.header("content-disposition").contains("ordinance-6.12-edition-1.csv")
    expect sheet.body.lines()[1..] == ["6.12 Dogs,2027-01-01,,5000,,5000"]

    record = anonymous().get("/ordinances/1/record.csv")
    expect record.body.lines()[1..].map(line => line.cut(',').0) == ["6.12 Dogs", "6.12 Dogs"]
  })
}

test "an odd name can't run as a formula, or break the download" {
  with_server([backdated], () => {
    code = `=1+1 "§/..\`.percent_encode()
    expect signed_in("admin").post("/ordinances/1", "code={code}&title=T", :form).status() == 303
    sheet = anonymous().get("/ordinances/1/history.csv")
    expect sheet.status() == 200 and sheet.body.contains("'=1+1")
    expect not sheet.header("content-disposition").contains("/")
  })
}
