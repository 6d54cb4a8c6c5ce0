// What every page shares.
import error
import markup
import server/http { Request, Response }
import server/page

const style: Html = embed "style.html"

pub fn respond(title: Str, body: Html, status: u16 = 200, reloads: Bool = false) -> Response {
  refresh: Html = if reloads { "<meta http-equiv='refresh' content='1'>" } else { "" }
  page.html(status, """
    <!doctype html>
    <html lang="en">
    <head>
    <meta charset="utf-8">
    <meta name="viewport" content="width=device-width, initial-scale=1">
    <title>{title} · DSC Run Notebook</title>
    {refresh}
    {style}
    </head>
    <body>
    <header><a href="/">DSC Run Notebook</a></header>
    <main>
    <h1>{title}</h1>
    {body}
    </main>
    </body>
    </html>
    """)
}

pub fn error_page(_request: Request, failure: error.Error) -> Response {
  respond("That didn't work", "<p class='verdict'>{failure.public_message()}</p>", failure.status)
}

// Writes a decimal as a person would type it, as in 10 and not 10.000000.
pub fn plain<D: Decimal>(number: D) -> Text { number.text().without_trailing_zeros() }
