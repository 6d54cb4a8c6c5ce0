// Shows several runs on one page. Heat flow is per gram, so samples of any mass share an axis.
import error
import markup
import server/http { Anyone, Request, Response }
import server/verbs { Verbs }
import ./curve { Point }
import ./layout { plain }
import ./plot { Frame }
import ./run { Run }
import ./state { database, State }
import ./wording

const max_runs = 50

data Chosen is http.Query { run: List<Int> = [] }
data Entry { number: Int, run: Run, outline: List<Point> }

pub fn add_routes(edit router: http.Router<()>) { router.read("GET /compare", compare) }

fn compare(_: Anyone, request: Request, chosen: Chosen) -> Response {
  numbers = Set.of(chosen.run).keys()
  if not (1 <= numbers.size <= max_runs) {
    fail error.bad_request("Choose from 1 to {max_runs} runs to compare.")
  }

  database.read(request, state => layout.respond("Comparison", body(state, numbers)))
}

fn body(state: State, numbers: [Int]) -> Html {
  // Each run is drawn in its turn, from its own thinned ramp.
  claim if succeeds { Frame.curve.calls.size == numbers.size }
  claim before Frame.curve(_, points, _) {
    numbers.get(Frame.curve.calls.size) is some(number)
      and if state.outlines_are_true() { state.is_thinned_ramp(number, points) }
  }

  var entries = List<Entry>()
  for at, number in numbers {
    invariant entries.size == at
    invariant every done in 0..at {
      if state.outlines_are_true() { state.is_thinned_ramp(numbers[done], entries[done].outline) }
    }

    entries.push(Entry { number, run: state.run(number), outline: state.outline(number) })
  }

  frame = Frame.around(entries.flat_map(entry => entry.outline))
  var curves = List<Html>(), marks = List<Html>(), rows = List<Html>(), kept = List<Html>()
  for at, entry in entries {
    color = plot.colors[at % plot.colors.size]
    curves.push(frame.curve(entry.outline, color))
    marks.push(frame.label(entry.outline[entry.outline.size - 1], "{entry.number}", color))
    if entry.run.fitted is some(fitted) { marks.push(frame.transition(fitted, color)) }
    rows.push(row(entry, color))
    kept.push("<input type='hidden' name='run' value='{entry.number}'>")
  }

  """
    {frame.draw("Thermograms of the compared runs", curves + marks)}
    <table>
    <tr><th>Run</th><th>Sample</th><th>Mass (mg)</th><th>Rate (K/min)</th><th>Glass transition</th><th>ΔCp (J/(g·K))</th></tr>
    {rows}
    </table>
    <form action="/compare" class="fields">
    {kept}
    <label>Another run <input type="number" name="run" min="1" required></label>
    <button>Add</button>
    </form>
    <form action="/fits.csv">{kept}<p><button>Export these runs as CSV</button></p></form>
    """
}

fn row(entry: Entry, color: Str) -> Html {
  sample = entry.run.upload.sample
  change: Text = if entry.run.fitted?.verdict is some(:transition(found)) {
    wording.figure(sample.heat_capacity_change(found.step))
  } else {
    ""
  }

  """
    <tr><td><svg width="20" height="10" aria-hidden="true"><rect y="3" width="20" height="4" fill="{color}"/></svg> {entry.number}</td>
    <td><a href="/runs/{entry.number}">{sample.name}</a></td><td>{plain(sample.mass)}</td>
    <td>{plain(sample.heating_rate)}</td><td>{wording.summary(entry.run)}</td><td>{change}</td></tr>
    """
}
