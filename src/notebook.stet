// The front page, which lists and searches the runs.
import markup
import text_search
import time
import server/http { Anyone, Request, Response }
import server/verbs { Verbs }
import ./layout { plain }
import ./run { Run }
import ./state { database }
import ./uploads
import ./wording

const page_size = 50

pub type SearchText = Text where it.char_count() <= 200

data Search is http.Query { q: SearchText = "", from: Text = "" }

pub fn add_routes(edit router: http.Router<()>) { router.read("GET /", list) }

// Whether each word of the search is in the sample's name or the file's, ignoring case and accents.
pub fn matches(run: Run, search: Str) -> Bool {
  search.words().all(word => {
    text_search.contains(run.sample().name, word)
      or text_search.contains(run.upload.file_name, word)
  })
}

fn list(_: Anyone, request: Request, search: Search) -> Response {
  (rows, next) = database.read(request, state => {
    found = state.runs.all().reversed().page(search.from, page_size, (number, run) => {
      if matches(run, search.q) { some(row(number, run)) } else { none }
    })

    (found.items, found.next)
  })

  older: Html = if next is some(from) {
    "<p><a href='/?q={search.q}&amp;from={from}'>Older runs</a></p>"
  } else {
    ""
  }

  listing: Html = if rows.is_empty() {
    "<p class='note'>No runs were found.</p>"
  } else {
    run_table(rows)
  }

  layout.respond(
    "Runs",
    """
      {upload_form()}
      <h2>Notebook</h2>
      <form action="/" class="fields">
      <label>Sample or file name <input type="search" name="q" value="{search.q}" maxlength="200"></label>
      <button>Search</button>
      </form>
      {listing}
      {older}
      <p><a href="/fits.csv?q={search.q}">Export the fitted values of every run that was found, as CSV</a></p>
      """,
  )
}

fn upload_form() -> Html {
  """
    <h2>Upload a run</h2>
    <form action="/runs" method="post" enctype="multipart/form-data" class="fields">
    {uploads.sample_fields(none)}
    <label>Instrument export <input type="file" name="export" required></label>
    <button>Upload</button>
    </form>
    """
}

fn run_table(rows: [Html]) -> Html {
  """
    <form action="/compare">
    <table>
    <tr><th>Run</th><th>Sample</th><th>Mass (mg)</th><th>Rate (K/min)</th><th>Uploaded</th><th>Glass transition</th></tr>
    {rows}
    </table>
    <button>Compare the ticked runs and fits</button>
    </form>
    """
}

fn row(number: Int, run: Run) -> Html {
  sample = run.sample()
  var results = List<Html>()
  for fit_number, fit in run.fits {
    results.push("""
      <div><input type="checkbox" name="fit" value="{number}.{fit_number}" aria-label="Run {number}, fit {fit_number}">
      <a href="/runs/{number}/fits/{fit_number}">{wording.ramp_title(fit.source)}</a>: {wording.summary(fit)}</div>
      """)
  }

  """
    <tr><td><label><input type="checkbox" name="run" value="{number}"> {number}</label></td>
    <td><a href="/runs/{number}">{sample.name}</a></td><td>{plain(sample.mass)}</td>
    <td>{plain(sample.heating_rate)}</td><td>{time.date(run.upload.at).text()}</td><td>{results}</td></tr>
    """
}
