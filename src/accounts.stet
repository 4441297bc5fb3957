// Signing in and out. Every account is a clerk's, and nobody can sign themselves up.
import markup
import server/account { Password }
import server/http { Anyone, NoLimit, Request, Response, SignedIn }
import server/members
import server/verbs { Verbs }
import ./database { accounts }
import ./forms
import ./layout

pub type Clerk = SignedIn<Text>

// An admin is a clerk who also manages the others.
pub const admin_role = 1

pub fn add_routes(edit router: http.Router<Text>) {
  router.read("GET /sign-in", (_: Anyone) => sign_in_page())
  router.with(members.slow, group => group.write("POST /sign-in", sign_in))
  router.write("POST /sign-out", sign_out)
  router.read("GET /account", account_page)
}

fn sign_in_page(name: Str = "", problem: Str? = none, status: u16 = 200) -> Response {
  layout.respond(
    "Sign in",
    """
      <p>Only clerks sign in. The schedules, the calculator and the sheets are open to everyone.</p>
      {forms.alert(problem)}
      <form method="post" action="/sign-in">
      <label>Name <input name="name" value="{name}" autocomplete="username" required></label>
      <label>Password <input name="password" type="password" autocomplete="current-password" required></label>
      <button>Sign in</button>
      </form>
      """,
    status,
  )
}

data SignInForm is http.Form { name: Text, password: Password }

// The library slows down a caller who guesses passwords.
fn sign_in(_: Anyone<NoLimit>, request: Request, form: SignInForm) -> Response {
  login = members.Login(form.name, form.password)
  members.log_in(request, login, accounts, (_, _) => http.redirect("/")) catch failure {
    sign_in_page(form.name, forms.refusal(failure), failure.status)
  }
}

fn sign_out(clerk: Clerk, request: Request) -> Response {
  members.log_out(request, clerk, accounts, http.redirect("/"))
}

fn account_page(clerk: Clerk) -> Response {
  tools: Html = if clerk.role >= admin_role {
    "<nav class='tools'><a href='/clerks'>Manage clerks</a></nav>"
  } else {
    ""
  }

  layout.respond(
    "Your account",
    """
      {tools}
      <form method="post" action="/sign-out"><button>Sign out</button></form>
      """,
  )
}
