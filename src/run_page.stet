// A run's own page, each of its fits' pages, and its raw export.
import markup
import time
import server/attachments
import server/http { Anyone, Request, Response }
import server/verbs { Verbs }
import ./adding
import ./analysis { Analysis }
import ./baseline { Baseline, Window }
import ./close_up
import ./correcting
import ./curve { Point }
import ./fit { Fit, FitId }
import ./hold
import ./kept
import ./layout { plain }
import ./listing
import ./picking
import ./plot { Frame }
import ./removing
import ./run { Run }
import ./state { database, State }
import ./wording { figure }

pub fn add_routes(edit router: http.Router<()>) {
  router.with(kept.route_options, group => group.read("GET /runs/:number", show))
  router.read("GET /runs/:run/fits/:number", show_fit)
  router.stream("GET /runs/:number/export", download)
}

fn show(_: Anyone, request: Request, number: Int) -> Response {
  ramps = listing.of_run(request, number)
  database.read(request, state => {
    run = state.run(number)
    body: Html = """
      {fit_section(state, FitId { run: number, number: 1 }, "/runs/{number}")}
      {listing.section(ramps)}
      {fit_table(number, run)}
      {adding.form(number, ramps)}
      {correcting.section(number, run)}
      """

    layout.respond("Run {number}: {run.sample().name}", body, reloads: run.is_waiting())
  })
}

fn show_fit(_: Anyone, request: Request, run: Int, number: Int) -> Response {
  id = FitId { run, number }
  database.read(request, state => {
    body: Html = """
      {fit_section(state, id, id.path())}
      {removing.form(id)}
      <p><a href="/runs/{run}">All of this run's ramps and fits</a></p>
      """

    title = "Run {run}, fit {number}: {state.run(run).sample().name}"
    layout.respond(title, body, reloads: state.fit(id).fitted is none)
  })
}

// `page` is the path of the page that it's on.
fn fit_section(state: State, id: FitId, page: Href) -> Html {
  // The first plot is this fit's thinned ramp, and any other is the close-up of its windows. Each
  // has the fit's holds in its range.
  claim if succeeds { Frame.curve called }
  claim before Frame.curve(_, points, held, _) {
    state.saved_fit(id) is some(saved)
      and if Frame.curve never called {
        held == hold.drawn(saved.source.reaches)
          and if state.outlines_are_true() {
            state.is_thinned_ramp(saved.source.id(id.run), points)
          }
      } else {
        any State.close_up(_, whose, span) returned shown {
          whose == id
            and points == shown.points
            and held == hold.drawn(saved.source.reaches, span)
            and saved.fitted is some(fitted)
            and span == close_up.span_of(fitted.windows)
        }
      }
  }

  (run, fit) = (state.run(id.run), state.fit(id))
  (outline, held) = (state.outline(fit.source.id(id.run)), hold.drawn(fit.source.reaches))
  body: Html = if fit.fitted is some(fitted) {
    """
      {verdict(fit, fitted)}
      {thermogram("Thermogram", outline, held, fitted)}
      {picking.form(page, fitted)}
      {close_up_plot(state, id, fit, fitted)}
      {baseline_table(fitted)}
      <p><a href="/fits.csv?fit={id.code()}">Export these values as CSV</a></p>
      """
  } else {
    """
      <p class="verdict">Fitting… This page reloads until the baselines are ready.</p>
      {thermogram("Thermogram", outline, held, none)}
      """
  }

  "{details(id.run, run, fit)}{body}"
}

fn fit_table(number: Int, run: Run) -> Html {
  var rows = List<Html>()
  for fit_number, fit in run.fits {
    rows.push("""
      <tr><td><a href="/runs/{number}/fits/{fit_number}">Fit {fit_number}</a></td><td>{wording.ramp_title(fit.source)}</td>
      <td>{plain(fit.rate)}</td><td>{wording.summary(fit)}</td><td>{wording.change(fit)}</td></tr>
      """)
  }

  """
    <h2>Fits</h2>
    <table>
    <tr><th>Fit</th><th>Ramp</th><th>Rate (K/min)</th><th>Glass transition</th><th>ΔCp (J/(g·K))</th></tr>
    {rows}
    </table>
    <p><a href="/compare?run={number}">Compare these fits</a>, or <a href="/fits.csv?run={number}">export them as CSV</a></p>
    """
}

fn download(_: Anyone, edit out: http.Stream, request: Request, number: Int) {
  upload = database.read(request, state => state.run(number).upload)
  folder = database.upload_folder()
  attachments.send(
    request,
    folder,
    upload.export,
    "application/octet-stream",
    upload.file_name,
    edit out,
  )
}

fn details(number: Int, run: Run, fit: Fit) -> Html {
  direction = fit.source.segment?.direction else :heat
  """
    <p>{plain(run.sample().mass)} mg, {direction.verb} at {plain(fit.rate)} K/min.
    Uploaded on {time.date(run.upload.at).text()} as <a href="/runs/{number}/export">{run.upload.file_name}</a>.
    <span class="note">{wording.ramp_used(fit.source)}</span></p>
    """
}

fn verdict(fit: Fit, fitted: Analysis) -> Html {
  caution: Html = if fit.picked is none {
    "<br><span class='note'>These windows were suggested. Check them, and pick your own below.</span>"
  } else {
    ""
  }

  :transition(found) = fitted.verdict else {
    why = wording.refusal(fit, fitted.verdict)
    return "<p class='verdict'><b>No glass transition is marked.</b> {why}{caution}</p>"
  }

  """
    <p class="verdict"><b>Glass transition at {wording.degrees(found)} °C.</b>
    The step is {figure(found.step.abs())} W/g, which is a change in heat capacity of
    {figure(fit.heat_capacity_change(found.step))} J/(g·K).{caution}</p>
    """
}

fn thermogram(title: Str, points: [Point], held: [Point], fitted: Analysis?) -> Html {
  frame = Frame.around(points + held)
  var layers: List<Html> = [frame.curve(points, held, plot.colors[0])]
  if fitted is some(known) {
    layers.extend([frame.baselines(known), frame.transition(known, "#222222")])
  }

  frame.draw(title, layers)
}

// A melting peak can dwarf the step, so the part from one window to the other gets its own plot.
fn close_up_plot(state: State, id: FitId, fit: Fit, fitted: Analysis) -> Html {
  span = close_up.span_of(fitted.windows)
  (points, held) = (state.close_up(id, span).points, hold.drawn(fit.source.reaches, span))
  if points.size + held.size < 2 { return "" }
  "<h2>Close-up</h2>{thermogram("Close-up of the windows", points, held, fitted)}"
}

fn baseline_table(fitted: Analysis) -> Html {
  """
    <h2>Baselines</h2>
    <table>
    <tr><th></th><th>Window (°C)</th><th>Readings</th><th>Slope (W/g per K)</th><th>At 0 °C (W/g)</th><th>Residual spread (W/g)</th></tr>
    {baseline_row("Lower", fitted.windows.lower, fitted.lower)}
    {baseline_row("Upper", fitted.windows.upper, fitted.upper)}
    </table>
    <p class="note">A step is marked only if it's at least {plain(fitted.multiple)} times the larger spread.</p>
    """
}

fn baseline_row(name: Str, window: Window, fitted_line: Baseline?) -> Html {
  values: Html = if fitted_line is some(line) {
    "<td>{line.points}</td><td>{figure(line.slope)}</td><td>{figure(line.at(0.0))}</td><td>{figure(line.spread)}</td>"
  } else {
    "<td colspan='4'>too few readings, or all at one temperature</td>"
  }

  "<tr><th>{name}</th><td>{plain(window.start)} to {plain(window.end)}</td>{values}</tr>"
}
