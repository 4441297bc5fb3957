// The page where an admin adds and removes clerks, and removes earlier admins.
import error
import markup
import server/db { Tx }
import server/http { Response, Staff }
import server/members { Member }
import server/members_sql { MemberName }
import server/verbs { Verbs }
import ./accounts { admin_role }
import ./database
import ./forms
import ./layout
import ./names

type Admin = Staff<Text>

pub fn add_routes(edit router: http.Router<Text>) {
  claim before http.Router.adds(_, route, _) { route.entry is :staff }

  router.read("GET /clerks", (admin: Admin) => clerks_page(admin))
  router.with(members.slow, group => group.write("POST /clerks", add))
  router.change("POST /clerks/:id/remove", remove)
}

fn clerks_page(admin: Admin, name: Str = "", problem: Str? = none, status: u16 = 200) -> Response {
  rows = members_sql.list().items.map(member => row(admin, member))
  content: Html = """
    <table><thead><tr><th>Name</th><th>Role</th><th></th></tr></thead><tbody>{rows}</tbody></table>
    <h2>Add a clerk</h2>
    {forms.alert(problem)}
    <form method="post" action="/clerks">
    <label>Name <input name="name" value="{name}" autocomplete="off" required></label>
    <label>First password <span class="hint">for them to change</span>
    <input name="password" type="password" autocomplete="new-password" required></label>
    <button>Add</button>
    </form>
    """
  layout.respond("Clerks", content, status)
}

fn row(admin: Admin, member: Member) -> Html {
  role = if member.role >= admin_role { "Admin" } else { "Clerk" }
  button = if member.role < admin.role { remove_button(member) } else { "" }
  "<tr><td>{member.name}</td><td>{role}</td><td>{button}</td></tr>"
}

fn remove_button(member: Member) -> Html {
  """
    <form method="post" action="/clerks/{member.id}/remove">
    <button class="quiet">Remove</button></form>
    """
}

data NewClerk is http.Form { name: Text, password: Text }

fn add(admin: Admin, form: NewClerk) -> Response {
  {
    hash = members.hash_password(form.password, database.accounts)
    db.transaction(tx => {
      check_name_is_free(edit tx, form.name)
      _ = members.add_account(edit tx, form.name, hash, database.accounts)
    })
  } catch failure {
    return clerks_page(admin, form.name, forms.refusal(failure), failure.status)
  }

  http.redirect("/clerks")
}

// The library knows less than `names.key` does. It's this read of every name that keeps two
// that look alike from being added at once, since transactions are serializable. `own_id` is for an
// account that this transaction has already added.
pub fn check_name_is_free(edit tx: Tx, name: Str, own_id: Str? = none) {
  key = names.key(name)
  present = tx.all<MemberName>("select id, name from {members_sql.member_names()} member")
  if present.any(member => member.id != own_id and names.key(member.name) == key) {
    fail error.conflict(code: "taken")
  }
}

// This signs them out, and leaves what they published and the clerks whom they added. The library
// refuses with 403 unless the caller outranks them.
fn remove(admin: Admin, edit tx: Tx, id: Str) -> Response {
  members.remove_account(edit tx, id, members.as_staff(admin), database.accounts)
  http.redirect("/clerks")
}
