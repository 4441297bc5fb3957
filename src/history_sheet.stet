// An ordinance's history as a sheet, with a row for each schedule, oldest first.
import csv
import time { Date }
import server/http { Response }
import server/sheets
import ./editions { Edition }
import ./ordinances { Ordinance }

// An empty cell means that the schedule hasn't been superseded, or has no cap.
data SheetRow is csv.Csv {
  ordinance: Text,
  effective_on: Date,
  in_force_through: Date?,
  fine_per_day_cents: Int,
  cap_per_day_cents: Int?,
  charged_per_day_cents: Int,
}

pub fn download(ordinance: Ordinance, edition: Edition) -> Response {
  var sheet = csv.Writer.for_people(',')
  sheet.write_header<SheetRow>()
  for period in edition.history.periods() {
    schedule = period.schedule
    sheet.write_record(SheetRow {
      ordinance: ordinance.name.text(),
      effective_on: schedule.effective_on,
      in_force_through: period.ends_on(),
      fine_per_day_cents: schedule.fine_cents,
      cap_per_day_cents: schedule.cap_cents,
      charged_per_day_cents: schedule.daily_cents(),
    }) catch _ {
      panic("each field of a SheetRow fits in a cell")
    }
  }

  // No column has the edition, so its name keeps two apart.
  suffix = if edition.is_named { "-edition-{edition.number}" } else { "" }
  sheets.download("ordinance-{ordinance.name.code}{suffix}.csv", sheet)
}
