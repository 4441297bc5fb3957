// The pages that anyone may read.
import markup
import server/db { Tx }
import server/http { Anyone, IfSignedIn, Response }
import server/verbs { Verbs }
import ./calculator
import ./history_sheet
import ./history_view
import ./layout
import ./ordinances { Ordinance }

pub fn add_routes(edit router: http.Router<Text>) {
  router.read("GET /", list_ordinances)
  router.query("GET /ordinances/:id", show_ordinance)
  router.query("GET /ordinances/:id/history.csv", download_history)
}

fn list_ordinances(visitor: IfSignedIn<Text>) -> Response {
  tools = for_clerks(visitor, "<a href='/ordinances/new'>Add an ordinance</a>")
  layout.respond("Ordinances", "{tools}{ordinance_table(ordinances.list())}")
}

fn for_clerks(visitor: IfSignedIn<Text>, links: Html) -> Html {
  if visitor.caller is none { "" } else { "<nav class='tools'>{links}</nav>" }
}

fn ordinance_table(listed: [Ordinance]) -> Html {
  if listed.is_empty() { return "<p>No ordinances have been published yet.</p>" }
  rows = listed.map(ordinance_row)
  "<table><thead><tr><th>Code</th><th>Title</th></tr></thead><tbody>{rows}</tbody></table>"
}

fn ordinance_row(ordinance: Ordinance) -> Html {
  "<tr><td>{ordinance.code}</td><td><a href='/ordinances/{ordinance.id}'>{ordinance.title}</a></td></tr>"
}

data Violation is http.Query { days: Text = "" }

fn show_ordinance(
  visitor: IfSignedIn<Text>,
  edit tx: Tx,
  id: Int,
  violation: Violation,
) -> Response {
  ordinance = ordinances.find(edit tx, id)
  record = ordinances.record_of(edit tx, ordinance)
  history = record.history(record.latest())
  tools = for_clerks(visitor, """
    <a href="/ordinances/{id}/schedules/new">Add a schedule</a>
    <a href="/ordinances/{id}/edit">Correct its name</a>
    """)
  (calculation, status) = calculator.render(history, violation.days)
  content: Html = """
    {tools}
    <h2>Schedules</h2>
    {history_view.render(history)}
    <p><a href="/ordinances/{id}/history.csv">Download this history as a sheet (CSV)</a></p>
    {calculation}
    """
  layout.respond(ordinance.name(), content, status)
}

fn download_history(_: Anyone, edit tx: Tx, id: Int) -> Response {
  ordinance = ordinances.find(edit tx, id)
  record = ordinances.record_of(edit tx, ordinance)
  history_sheet.download(ordinance, record.history(record.latest()))
}
