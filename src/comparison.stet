// Shows several fits on one page. Heat flow is per gram, so samples of any mass share an axis.
import error
import markup
import server/http { Anyone, Request, Response }
import server/verbs { Verbs }
import ./curve { Point }
import ./fit { Fit, FitId }
import ./hold
import ./layout { plain }
import ./plot { Frame, Label }
import ./sample { Sample }
import ./selection { Selection }
import ./source { RampId }
import ./state { database, State }
import ./wording

const most_compared = 50

data Chosen is http.Query { run: List<Int> = [], fit: List<Text> = [] }
data Entry { id: FitId, sample: Sample, fit: Fit }

fn Entry.ramp(self) -> RampId { @fit.source.id(@id.run) }

pub fn add_routes(edit router: http.Router<()>) { router.read("GET /compare", compare) }

fn compare(_: Anyone, request: Request, chosen: Chosen) -> Response {
  named = Selection(chosen.fit, chosen.run)
  check_count(named.least_size())
  database.read(request, state => {
    var entries = List<Entry>()
    for run_number, numbers in named.by_run(state) {
      run = state.run(run_number)
      for number in numbers {
        id = FitId { run: run_number, number }
        entries.push(Entry { id, sample: run.sample(), fit: run.fits[number] })
      }
    }

    check_count(entries.size)
    layout.respond("Comparison", body(state, ramps_of(entries), entries))
  })
}

fn check_count(fits: Size) {
  if not (1 <= fits <= most_compared) {
    fail error.bad_request("Choose from 1 to {most_compared} fits to compare.")
  }
}

fn ramps_of(entries: [Entry]) -> List<RampId> {
  // These are the entries' ramps, once each.
  claim every entry in entries { result.has(entry.ramp()) }
  claim every ramp in result {
    any entry in entries { entry.ramp() == ramp }
  }

  claim every later in 0..result.size {
    every at in 0..later { result[at] != result[later] }
  }

  var ramps = List<RampId>()
  for entry in entries { ramps.push_unique(entry.ramp()) }
  ramps
}

fn body(state: State, ramps: [RampId], entries: [Entry]) -> Html {
  // Each ramp is drawn in its turn, from its own thinned points.
  claim if succeeds { Frame.curve.calls.size == ramps.size }
  claim before Frame.curve(_, points, _, _) {
    ramps.get(Frame.curve.calls.size) is some(ramp)
      and if state.outlines_are_true() { state.is_thinned_ramp(ramp, points) }
  }

  var outlines = List<List<Point>>()
  for at, ramp in ramps {
    invariant outlines.size == at
    invariant every done in 0..at {
      if state.outlines_are_true() { state.is_thinned_ramp(ramps[done], outlines[done]) }
    }

    outlines.push(state.outline(ramp))
  }

  held = ramps.map(ramp => held_in(ramp, entries))
  frame = Frame.around((outlines + held).flat_map(points => points))
  var curves = List<Html>(), labels = List<Label>()
  for at, outline in outlines {
    curves.push(frame.curve(outline, held[at], color_at(at)))
    entry = entries.first_where(it => it.ramp() == ramps[at]) else panic("each ramp is an entry's")
    words: Text = "Run {entry.id.run}: {entry.sample.name}, {wording.ramp_title(entry.fit.source)}"
    labels.push(Label { last: outline[outline.size - 1], words, color: color_at(at) })
  }

  var marks = List<Html>(), rows = List<Html>()
  for entry in entries {
    color = color_at(ramps.find(entry.ramp()) else panic("each entry's ramp is drawn"))
    if entry.fit.fitted is some(fitted) { marks.push(frame.transition(fitted, color)) }
    rows.push(row(entry, color))
  }

  """
    {frame.draw("Thermograms of the compared fits", curves + marks + [frame.labels(labels)])}
    <table>
    <tr><th>Run</th><th>Sample</th><th>Fit</th><th>Ramp</th><th>Mass (mg)</th><th>Rate (K/min)</th><th>Glass transition</th><th>ΔCp (J/(g·K))</th></tr>
    {rows}
    </table>
    {next_steps(entries.map(entry => entry.id.code()))}
    """
}

// A curve has its holds drawn if any of the compared fits on it does.
fn held_in(ramp: RampId, entries: [Entry]) -> List<Point> {
  entry =
    entries.first_where(it => it.ramp() == ramp and it.fit.source.holds() is :drawn) else return []
  hold.drawn(entry.fit.source.reaches)
}

fn color_at(at: Size) -> Str { plot.colors[at % plot.colors.size] }

fn row(entry: Entry, color: Str) -> Html {
  (id, sample, fit) = (entry.id, entry.sample, entry.fit)
  """
    <tr><td><svg width="20" height="10" aria-hidden="true"><rect y="3" width="20" height="4" fill="{color}"/></svg> {id.run}</td>
    <td><a href="/runs/{id.run}">{sample.name}</a></td><td><a href="{id.path()}">{id.code()}</a></td>
    <td>{wording.ramp_title(fit.source)}</td><td>{plain(sample.mass)}</td>
    <td>{plain(fit.rate)}</td><td>{wording.summary(fit)}</td><td>{wording.change(fit)}</td></tr>
    """
}

// Offers to compare more with the fits that `codes` name, or to export just those.
fn next_steps(codes: [Text]) -> Html {
  kept = codes.map(code => kept_field(code))
  sheet: Text = "/fits.csv?fit={codes.join("&fit=")}"
  """
    <form action="/compare" class="fields">
    {kept}
    <label>Another run <input type="number" name="run" min="1" required></label>
    <button>Add its fits</button>
    </form>
    <form action="/compare" class="fields">
    {kept}
    <label>Another fit, as in 1.2 <input name="fit" size="10" required></label>
    <button>Add it</button>
    </form>
    <p><a href="{sheet}">Export these fits as CSV</a></p>
    """
}

fn kept_field(code: Str) -> Html { "<input type='hidden' name='fit' value='{code}'>" }
