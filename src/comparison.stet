// Shows several runs on one page. Heat flow is per gram, so samples of any mass share an axis.
import error
import markup
import server/http { Anyone, Request, Response }
import server/verbs { Verbs }
import ./curve { Point }
import ./fit { RampId }
import ./layout { plain }
import ./plot { Frame }
import ./run { Run }
import ./state { database, State }
import ./wording

const max_runs = 50

data Chosen is http.Query { run: List<Int> = [] }
data Entry { number: Int, run: Run, outline: List<Point> }

pub fn add_routes(edit router: http.Router<()>) { router.read("GET /compare", compare) }

fn compare(_: Anyone, request: Request, chosen: Chosen) -> Response {
  numbers = Set.of(chosen.run).keys()
  if not (1 <= numbers.size <= max_runs) {
    fail error.bad_request("Choose from 1 to {max_runs} runs to compare.")
  }

  database.read(request, state => {
    ramps = numbers.map(number => state.run(number).fits[1].source.id(number))
    layout.respond("Comparison", body(state, ramps))
  })
}

fn body(state: State, ramps: [RampId]) -> Html {
  // Each ramp is drawn in its turn, from its own thinned points.
  claim if succeeds { Frame.curve.calls.size == ramps.size }
  claim before Frame.curve(_, points, _) {
    ramps.get(Frame.curve.calls.size) is some(ramp)
      and if state.outlines_are_true() { state.is_thinned_ramp(ramp, points) }
  }

  var entries = List<Entry>()
  for at, ramp in ramps {
    invariant entries.size == at
    invariant every done in 0..at {
      if state.outlines_are_true() { state.is_thinned_ramp(ramps[done], entries[done].outline) }
    }

    entries.push(Entry { number: ramp.run, run: state.run(ramp.run), outline: state.outline(ramp) })
  }

  frame = Frame.around(entries.flat_map(entry => entry.outline))
  var curves = List<Html>(), marks = List<Html>(), rows = List<Html>(), kept = List<Html>()
  for at, entry in entries {
    color = plot.colors[at % plot.colors.size]
    curves.push(frame.curve(entry.outline, color))
    marks.push(frame.label(entry.outline[entry.outline.size - 1], "{entry.number}", color))
    if entry.run.fits[1].fitted is some(fitted) { marks.push(frame.transition(fitted, color)) }
    rows.push(row(entry, color))
    kept.push("<input type='hidden' name='run' value='{entry.number}'>")
  }

  """
    {frame.draw("Thermograms of the compared runs", curves + marks)}
    <table>
    <tr><th>Run</th><th>Sample</th><th>Mass (mg)</th><th>Rate (K/min)</th><th>Glass transition</th><th>ΔCp (J/(g·K))</th></tr>
    {rows}
    </table>
    <form action="/compare" class="fields">
    {kept}
    <label>Another run <input type="number" name="run" min="1" required></label>
    <button>Add</button>
    </form>
    <form action="/fits.csv">{kept}<p><button>Export these runs as CSV</button></p></form>
    """
}

fn row(entry: Entry, color: Str) -> Html {
  sample = entry.run.upload.sample
  """
    <tr><td><svg width="20" height="10" aria-hidden="true"><rect y="3" width="20" height="4" fill="{color}"/></svg> {entry.number}</td>
    <td><a href="/runs/{entry.number}">{sample.name}</a></td><td>{plain(sample.mass)}</td>
    <td>{plain(sample.heating_rate)}</td><td>{wording.summary(entry.run.fits[1])}</td><td>{wording.change(entry.run.fits[1])}</td></tr>
    """
}
