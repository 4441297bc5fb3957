// The pages where a clerk adds an ordinance, or corrects its code and title.
import error
import markup
import unicode
import server/db { Tx }
import server/http { Response }
import server/verbs { Verbs }
import ./accounts { Clerk }
import ./forms
import ./layout
import ./names
import ./ordinance_names { Name }
import ./ordinances

pub fn add_routes(edit router: http.Router<Text>) {
  router.read("GET /ordinances/new", (_: Clerk) => form_page(none, NameForm {}))
  router.change("POST /ordinances", add)
  router.query("GET /ordinances/:id/edit", edit_page)
  router.change("POST /ordinances/:id", rename)
}

data NameForm is http.Form {
  code: Text = "",
  title: Text = "",
  renamed_count: Int? = none,  // how many renamings the ordinance had when the clerk saw its name
}

fn NameForm.read(self) -> Name {
  Name {
    code: read_line(@code, 100)
      else fail error.bad_request("Enter a code of up to 100 characters, on one line."),
    title: read_line(@title, 500)
      else fail error.bad_request("Enter a title of up to 500 characters, on one line."),
  }
}

fn read_line(typed: Str, max_chars: Int) -> Text? {
  line = unicode.trim(typed)
  if line.char_list().any(char => char.is_unsafe_to_print()) { return none }
  if names.key(line).is_empty() or line.char_count() > max_chars { none } else { line }
}

// `id` is none for a new ordinance.
fn form_page(id: Int?, form: NameForm, problem: Str? = none, status: u16 = 200) -> Response {
  title = if id is none { "Add an ordinance" } else { "Correct an ordinance's name" }
  action: Href = if id is some(known) { "/ordinances/{known}" } else { "/ordinances" }
  count_field: Html = if form.renamed_count is some(count) {
    "<input type=\"hidden\" name=\"renamed_count\" value=\"{count}\">"
  } else {
    ""
  }

  layout.respond(
    title,
    """
      {forms.alert(problem)}
      <form method="post" action="{action}">
      <label>Code <span class="hint">such as 8.04.010</span> <input name="code" value="{form.code}" required></label>
      <label>Title <input name="title" value="{form.title}" required></label>
      {count_field}<button>Save</button>
      </form>
      """,
    status,
  )
}

fn add(clerk: Clerk, edit tx: Tx, form: NameForm) -> Response {
  id = ordinances.add(edit tx, clerk, form.read()) catch failure {
    return form_page(none, form, forms.refusal(failure), failure.status)
  }

  http.redirect("/ordinances/{id}")
}

fn edit_page(_: Clerk, edit tx: Tx, id: Int) -> Response {
  ordinance = ordinances.find(edit tx, id)
  renamed_count = ordinances.count_renamings(edit tx, ordinance)
  Name { code, title } = ordinance.name
  form_page(id, NameForm { code, title, renamed_count })
}

fn rename(clerk: Clerk, edit tx: Tx, id: Int, form: NameForm) -> Response {
  ordinance = ordinances.find(edit tx, id)
  ordinances.rename(edit tx, clerk, ordinance, form.read(), form.renamed_count) catch failure {
    if not ordinances.is_stale_name(failure) {
      return form_page(id, form, forms.refusal(failure), failure.status)
    }

    // Only the form that tells the clerk the present name gets the present count.
    renamed_count = ordinances.count_renamings(edit tx, ordinance)
    problem = "This ordinance was renamed after you opened the form, so nothing was saved. The name is now “{ordinance.name.text()}”. Check what you typed, and save it again."
    return form_page(id, NameForm { ..form, renamed_count }, problem, failure.status)
  }

  http.redirect("/ordinances/{id}")
}
