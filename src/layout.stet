// What every page has in common.
import error
import markup
import server/http { Response }
import server/page

const style: Html = embed "style.html"

pub fn respond(title: Str, content: Html, status: u16 = 200) -> Response {
  page.html(status, """
    <!doctype html>
    <html lang="en">
    <head>
    <meta charset="utf-8">
    <meta name="viewport" content="width=device-width, initial-scale=1">
    <title>{title} | Fine schedules</title>
    {style}
    </head>
    <body>
    <header><a href="/">Fine schedules</a> <a href="/account">For clerks</a></header>
    <main><h1>{title}</h1>{content}</main>
    </body>
    </html>
    """)
}

// The page for a failure that no handler has dealt with, including the library's own refusals.
pub fn error_page(request: http.Request, failure: error.Error) -> Response {
  if failure.status == 401 and request.method == "GET" { return http.redirect("/sign-in") }
  (title, advice) = explain(failure)
  respond(title, "<p>{advice}</p>", failure.status)
}

fn explain(failure: error.Error) -> (Str, Html) {
  match failure.status {
    401 => ("Not signed in", "Nothing was saved. <a href='/sign-in'>Sign in</a>, and try again.")
    404 => ("Page not found", "Try the <a href='/'>list of ordinances</a>.")
    414 | 431 => (
      "Too much at once",
      "Enter days that follow each other as a range, such as 2027-03-01 to 2027-03-14.",
    )
    400..=499 => ("That can't be done", "{failure.public_message()}")
    else => ("Something went wrong", "{failure.public_message()}")
  }
}
