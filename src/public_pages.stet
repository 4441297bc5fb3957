// The pages that anyone may read.
import markup
import server/db { Tx }
import server/http { Anyone, IfSignedIn, Response }
import server/verbs { Verbs }
import ./calculator
import ./calculator_form { PageQuery }
import ./editions { Edition }
import ./history_sheet
import ./history_view
import ./layout
import ./ordinances { Ordinance }
import ./record { Record }

pub fn add_routes(edit router: http.Router<Text>) {
  router.read("GET /", list_ordinances)
  router.query("GET /ordinances/:id", show_ordinance)
  router.query("GET /ordinances/:id/history.csv", download_history)
}

fn list_ordinances(visitor: IfSignedIn<Text>) -> Response {
  tools = for_clerks(visitor, "<a href='/ordinances/new'>Add an ordinance</a>")
  layout.respond("Ordinances", "{tools}{ordinance_table(ordinances.list())}")
}

fn for_clerks(visitor: IfSignedIn<Text>, links: Html) -> Html {
  if visitor.caller is none { "" } else { "<nav class='tools'>{links}</nav>" }
}

fn ordinance_table(listed: [Ordinance]) -> Html {
  if listed.is_empty() { return "<p>No ordinances have been published yet.</p>" }
  rows = listed.map(ordinance_row)
  "<table><thead><tr><th>Code</th><th>Title</th></tr></thead><tbody>{rows}</tbody></table>"
}

fn ordinance_row(ordinance: Ordinance) -> Html {
  "<tr><td>{ordinance.name.code}</td><td><a href='/ordinances/{ordinance.id}'>{ordinance.name.title}</a></td></tr>"
}

fn show_ordinance(visitor: IfSignedIn<Text>, edit tx: Tx, id: Int, query: PageQuery) -> Response {
  ordinance = ordinances.find(edit tx, id)
  record = ordinances.record_of(edit tx, ordinance)
  edition = editions.choose(record, query.edition)

  // Only the latest edition offers a clerk anything to change.
  (top, links) = if edition.is_latest {
    clerk_tools(visitor, id, record)
  } else {
    (not_latest_notice(id, edition, record), Map<Int, Html>())
  }

  sheet: Href = if edition.is_named {
    "/ordinances/{id}/history.csv?edition={edition.number}"
  } else {
    "/ordinances/{id}/history.csv"
  }

  (calculation, status) = calculator.render(id, record, edition, query)
  content: Html = """
    {top}
    <h2>Schedules <span class="hint">in edition {edition.number}</span></h2>
    {history_view.render(edition.history, links)}
    <p><a href="{sheet}">Download this history as a sheet (CSV)</a></p>
    <p><a href="/ordinances/{id}/record">Read the record of every change and edition</a></p>
    {calculation}
    """
  layout.respond(ordinance.name.text(), content, status)
}

// Returns the links for the top of the page, and those beside its schedules. A visitor gets none.
fn clerk_tools(visitor: IfSignedIn<Text>, id: Int, record: Record) -> (Html, Map<Int, Html>) {
  top = for_clerks(visitor, """
    <a href="/ordinances/{id}/schedules/new">Add a schedule</a>
    <a href="/ordinances/{id}/edit">Correct its name</a>
    """)
  (top, if visitor.caller is none { Map<Int, Html>() } else { schedule_links(id, record) })
}

// What a clerk can do to each schedule that stands, by its first day.
fn schedule_links(id: Int, record: Record) -> Map<Int, Html> {
  var links = Map<Int, Html>()
  for number, schedule in record.standing(record.latest()) {
    links[schedule.first_day()] = """
      <a href="/ordinances/{id}/schedules/{number}/correct">Correct</a>
      <a href="/ordinances/{id}/schedules/{number}/withdraw">Withdraw</a>
      """
  }

  links
}

fn not_latest_notice(id: Int, edition: Edition, record: Record) -> Html {
  """
    <p class="alert"><strong>This is edition {edition.number}, which isn't the latest.</strong>
    <a href="/ordinances/{id}">See the latest, edition {record.latest()}</a>.</p>
    """
}

data SheetQuery { edition: Text? = none }
SheetQuery is http.Query { null_is_none = false }

fn download_history(_: Anyone, edit tx: Tx, id: Int, query: SheetQuery) -> Response {
  ordinance = ordinances.find(edit tx, id)
  edition = editions.choose(ordinances.record_of(edit tx, ordinance), query.edition)
  history_sheet.download(ordinance, edition)
}
