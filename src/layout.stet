// What every page has in common.
import error
import markup
import server/http { Response }
import server/page

const style: Html = embed "style.html"

pub fn respond(title: Str, content: Html, status: u16 = 200) -> Response {
  page.html(status, """
    <!doctype html>
    <html lang="en">
    <head>
    <meta charset="utf-8">
    <meta name="viewport" content="width=device-width, initial-scale=1">
    <title>{title} | Fine schedules</title>
    {style}
    </head>
    <body>
    <header><a href="/">Fine schedules</a> <a href="/account">For clerks</a></header>
    <main><h1>{title}</h1>{content}</main>
    </body>
    </html>
    """)
}

// The page for a failure that no handler has dealt with, including the library's own refusals.
pub fn error_page(request: http.Request, failure: error.Error) -> Response {
  if failure.status == 401 {
    if request.method == "GET" { return http.redirect("/sign-in") }
    return respond(
      "Not signed in",
      "<p>Nothing was saved. <a href='/sign-in'>Sign in</a>, and try again.</p>",
      401,
    )
  }

  title = match failure.status {
    404 => "Page not found"
    400..=499 => "That can't be done"
    else => "Something went wrong"
  }

  respond(title, "<p>{failure.public_message()}</p>", failure.status)
}
