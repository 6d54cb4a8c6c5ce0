// A run's own page, and its raw export.
import markup
import time
import server/attachments
import server/http { Anyone, Request, Response }
import server/verbs { Verbs }
import ./curve { Point }
import ./layout { plain }
import ./plot { Frame }
import ./run { Upload }
import ./state { database }

pub fn add_routes(edit router: http.Router<()>) {
  router.read("GET /runs/:number", show)
  router.stream("GET /runs/:number/export", download)
}

fn show(_: Anyone, request: Request, number: Int) -> Response {
  (run, outline) = database.read(request, state => (state.run(number), state.outline(number)))
  layout.respond(
    "Run {number}: {run.upload.sample.name}",
    """
      {details(number, run.upload)}
      {thermogram("Thermogram", outline)}
      """,
  )
}

fn download(_: Anyone, edit out: http.Stream, request: Request, number: Int) {
  upload = database.read(request, state => state.run(number).upload)
  folder = database.upload_folder()
  attachments.send(
    request,
    folder,
    upload.export,
    "application/octet-stream",
    upload.file_name,
    edit out,
  )
}

fn details(number: Int, upload: Upload) -> Html {
  """
    <p>{plain(upload.sample.mass)} mg, heated at {plain(upload.sample.heating_rate)} K/min.
    Uploaded on {time.date(upload.at).text()} as <a href="/runs/{number}/export">{upload.file_name}</a>.
    <span class="note">The last full heating ramp is used, which has {upload.points_in_ramp.with_commas()}
    of the export's {upload.points_in_export.with_commas()} readings.</span></p>
    """
}

fn thermogram(title: Str, points: [Point]) -> Html {
  frame = Frame.around(points)
  frame.draw(title, [frame.curve(points, plot.colors[0])])
}
