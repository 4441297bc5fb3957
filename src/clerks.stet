// The page where an admin adds and removes clerks.
import markup
import server/db { Tx }
import server/http { Response, Staff }
import server/members { Member }
import server/members_sql
import server/verbs { Verbs }
import ./accounts { admin_role }
import ./database
import ./forms
import ./layout

type Admin = Staff<Text>

pub fn add_routes(edit router: http.Router<Text>) {
  claim before http.Router.adds(_, route, _) { route.entry is :staff }

  router.read("GET /clerks", (_: Admin) => clerks_page())
  router.with(members.slow, group => group.write("POST /clerks", add))
  router.change("POST /clerks/:id/remove", remove)
}

fn clerks_page(name: Str = "", problem: Str? = none, status: u16 = 200) -> Response {
  rows = members_sql.list().items.map(row)
  content: Html = """
    <table><thead><tr><th>Name</th><th></th></tr></thead><tbody>{rows}</tbody></table>
    <h2>Add a clerk</h2>
    {forms.alert(problem)}
    <form method="post" action="/clerks">
    <label>Name <input name="name" value="{name}" autocomplete="off" required></label>
    <label>First password <span class="hint">for them to change</span>
    <input name="password" type="password" autocomplete="new-password" required></label>
    <button>Add</button>
    </form>
    """
  layout.respond("Clerks", content, status)
}

fn row(member: Member) -> Html {
  if member.role >= admin_role { return "<tr><td>{member.name}</td><td>Admin</td></tr>" }
  """
    <tr><td>{member.name}</td><td><form method="post" action="/clerks/{member.id}/remove">
    <button class="quiet">Remove</button></form></td></tr>
    """
}

data NewClerk is http.Form { name: Text, password: Text }

fn add(_: Admin, form: NewClerk) -> Response {
  {
    hash = members.hash_password(form.password, database.accounts)
    db.transaction(tx => {
      _ = members.add_account(edit tx, form.name, hash, database.accounts)
    })
  } catch failure {
    return clerks_page(form.name, forms.refusal(failure), failure.status)
  }

  http.redirect("/clerks")
}

// This signs them out, and leaves what they published. The library refuses to remove an admin.
fn remove(admin: Admin, edit tx: Tx, id: Str) -> Response {
  members.remove_account(edit tx, id, members.as_staff(admin), database.accounts)
  http.redirect("/clerks")
}
