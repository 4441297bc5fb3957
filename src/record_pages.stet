// An ordinance's record, as a page and as a sheet. Anyone may read both.
import csv
import markup
import time { Date }
import server/db { Tx }
import server/http { Anyone, IfSignedIn, Response }
import server/sheets
import server/verbs { Verbs }
import ./history { Schedule }
import ./history_view
import ./layout
import ./ordinances { Entry, Renaming, Stamp }

pub fn add_routes(edit router: http.Router<Text>) {
  router.query("GET /ordinances/:id/record", show_record)
  router.query("GET /ordinances/:id/record.csv", download_record)
}

const not_recorded = "not recorded"

table Kind   | title: Str {
  publishing | "Publishing"
  correction | "Correction"
  withdrawal | "Withdrawal"
}

fn kind_of(entry: Entry) -> Kind {
  if entry.replaced is none { return :publishing }
  if entry.schedule is none { :withdrawal } else { :correction }
}

// In UTC and to the second, such as 2027-03-01T09:30:00Z.
fn time_of(stamp: Stamp) -> Text {
  made_at = stamp.made_at else return not_recorded
  "{time.format_ms(made_at).cut('.').0}Z"
}

// ## The page

fn show_record(visitor: IfSignedIn<Text>, edit tx: Tx, id: Int) -> Response {
  // Visitors never see clerks' names.
  claim before clerk_cell(_) { visitor.caller is not none }

  ordinance = ordinances.find(edit tx, id)
  entries = ordinances.entries_of(edit tx, ordinance)
  renamings = ordinances.renamings_of(edit tx, ordinance)
  shows_clerks = visitor.caller is not none
  content: Html = """
    <p>For <a href="/ordinances/{id}">{ordinance.name.text()}</a></p>
    {entry_table(id, entries, shows_clerks)}
    <p><a href="/ordinances/{id}/record.csv">Download this record as a sheet (CSV)</a></p>
    {renaming_table(renamings, shows_clerks)}
    """
  layout.respond("Record of changes", content)
}

fn entry_table(id: Int, entries: [Entry], shows_clerks: Bool) -> Html {
  if entries.is_empty() { return "<p>No schedule has been published yet.</p>" }
  var rows = List<Html>()
  for entry in reverse entries { rows.push(row(id, entry, shows_clerks)) }
  """
    <div class="wide"><table>
    <thead><tr><th>Entry</th><th>Time (UTC)</th><th>Kind</th><th>Old schedule</th>
    <th>New schedule</th><th>Reason</th>{clerk_heading(shows_clerks)}</tr></thead>
    <tbody>{rows}</tbody>
    </table></div>
    """
}

fn row(id: Int, entry: Entry, shows_clerks: Bool) -> Html {
  clerk: Html = if shows_clerks { clerk_cell(entry.stamp) } else { "" }
  """
    <tr><td>{entry.number}<br><a href="/ordinances/{id}?edition={entry.number}">Edition {entry.number}</a></td>
    {time_cell(entry.stamp)}<td>{kind_of(entry).title}</td>
    <td>{describe(entry.replaced)}</td><td>{describe(entry.schedule)}</td>
    <td class="reason">{entry.reason else ""}</td>{clerk}</tr>
    """
}

fn renaming_table(renamings: [Renaming], shows_clerks: Bool) -> Html {
  if renamings.is_empty() { return "" }
  var rows = List<Html>()
  for renaming in reverse renamings { rows.push(renaming_row(renaming, shows_clerks)) }
  """
    <h2>Renamings</h2>
    <div class="wide"><table>
    <thead><tr><th>Time (UTC)</th><th>Old name</th><th>New name</th>{clerk_heading(shows_clerks)}</tr></thead>
    <tbody>{rows}</tbody>
    </table></div>
    """
}

fn renaming_row(renaming: Renaming, shows_clerks: Bool) -> Html {
  clerk: Html = if shows_clerks { clerk_cell(renaming.stamp) } else { "" }
  """
    <tr>{time_cell(renaming.stamp)}<td class="name">{renaming.old_name.text()}</td>
    <td class="name">{renaming.new_name.text()}</td>{clerk}</tr>
    """
}

fn time_cell(stamp: Stamp) -> Html {
  "<td>{time_of(stamp).replace("T", " ").trim_suffix("Z")}</td>"
}

fn clerk_heading(shows_clerks: Bool) -> Html {
  if shows_clerks { "<th>Clerk</th>" } else { "" }
}

fn clerk_cell(stamp: Stamp) -> Html { "<td>{stamp.clerk_name else not_recorded}</td>" }

fn describe(schedule: Schedule?) -> Text {
  schedule.map(known => history_view.describe(known)) else ""
}

// ## The sheet

// An empty cell means that the entry has no such schedule, cap or reason. No column names a clerk.
data SheetRow is csv.Csv {
  ordinance: Text,
  entry: Int,
  time_utc: Text,
  kind: Text,
  old_effective_on: Date?,
  old_fine_per_day_cents: Int?,
  old_cap_per_day_cents: Int?,
  new_effective_on: Date?,
  new_fine_per_day_cents: Int?,
  new_cap_per_day_cents: Int?,
  reason: Text?,
}

fn download_record(_: Anyone, edit tx: Tx, id: Int) -> Response {
  ordinance = ordinances.find(edit tx, id)
  var sheet = csv.Writer.for_people(',')
  sheet.write_header<SheetRow>()
  for entry in ordinances.entries_of(edit tx, ordinance) {
    sheet.write_record(SheetRow {
      ordinance: ordinance.name.text(),
      entry: entry.number,
      time_utc: time_of(entry.stamp),
      kind: kind_of(entry).name,
      old_effective_on: entry.replaced?.effective_on,
      old_fine_per_day_cents: entry.replaced?.fine_cents,
      old_cap_per_day_cents: entry.replaced?.cap_cents,
      new_effective_on: entry.schedule?.effective_on,
      new_fine_per_day_cents: entry.schedule?.fine_cents,
      new_cap_per_day_cents: entry.schedule?.cap_cents,
      reason: entry.reason,
    }) catch _ {
      panic("each field of a SheetRow fits in a cell")
    }
  }

  sheets.download("ordinance-{ordinance.name.code}-record.csv", sheet)
}
