// Signing in, and a clerk's own account. Every account is a clerk's, and nobody can sign themselves
// up.
import markup
import server/account { Password }
import server/http { Anyone, NoLimit, Request, Response, SignedIn }
import server/members
import server/verbs { Verbs }
import ./database { accounts }
import ./forms
import ./layout

pub type Clerk = SignedIn<Text>

// An admin is a clerk who also manages the others. Each is added with this role, which the
// database raises above every earlier admin's (`rank_admins` in database.stet).
pub const admin_role = 1

pub fn add_routes(edit router: http.Router<Text>) {
  router.read("GET /sign-in", (_: Anyone) => sign_in_page())
  router.with(members.slow, group => group.write("POST /sign-in", sign_in))
  router.write("POST /sign-out", sign_out)
  router.read("GET /account", show_account)
  router.with(members.slow, group => group.write("POST /account/password", change_password))
}

fn sign_in_page(name: Str = "", problem: Str? = none, status: u16 = 200) -> Response {
  layout.respond(
    "Sign in",
    """
      <p>Only clerks sign in. The schedules, the calculator and the sheets are open to everyone.</p>
      {forms.alert(problem)}
      <form method="post" action="/sign-in">
      <label>Name <input name="name" value="{name}" autocomplete="username" required></label>
      <label>Password <input name="password" type="password" autocomplete="current-password" required></label>
      <button>Sign in</button>
      </form>
      """,
    status,
  )
}

data SignInForm is http.Form { name: Text, password: Password }

// The library slows down a caller who guesses passwords.
fn sign_in(_: Anyone<NoLimit>, request: Request, form: SignInForm) -> Response {
  login = members.Login(form.name, form.password)
  members.log_in(request, login, accounts, (_, _) => http.redirect("/")) catch failure {
    sign_in_page(form.name, forms.refusal(failure), failure.status)
  }
}

fn sign_out(clerk: Clerk, request: Request) -> Response {
  members.log_out(request, clerk, accounts, http.redirect("/"))
}

fn account_page(clerk: Clerk, notice: Html = "", status: u16 = 200) -> Response {
  tools: Html = if clerk.role >= admin_role {
    "<nav class='tools'><a href='/clerks'>Manage clerks</a></nav>"
  } else {
    ""
  }

  content: Html = """
    {tools}
    <form method="post" action="/sign-out"><button>Sign out</button></form>
    <h2>Change your password</h2>
    {notice}
    <form method="post" action="/account/password">
    <label>Current password
    <input name="old_password" type="password" autocomplete="current-password" required></label>
    <label>New password
    <input name="new_password" type="password" autocomplete="new-password" required></label>
    <button>Change it</button>
    </form>
    """
  layout.respond("Your account", content, status)
}

data AccountNews is http.Query { changed: Bool = false }

fn show_account(clerk: Clerk, news: AccountNews) -> Response {
  account_page(
    clerk,
    if news.changed { "<p role='status'>Your password has been changed.</p>" } else { "" },
  )
}

data PasswordForm is http.Form { old_password: Password, new_password: Password }

// This ends the clerk's other sessions.
fn change_password(clerk: Clerk, request: Request, form: PasswordForm) -> Response {
  members.new_password(request, clerk, form.old_password, form.new_password, accounts, (_, _) => {
    http.redirect("/account?changed=true")
  }) catch failure {
    account_page(clerk, forms.alert(forms.refusal(failure)), failure.status)
  }
}
