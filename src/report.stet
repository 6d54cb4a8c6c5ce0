// Exports the fitted values as a spreadsheet, with a row for each fit.
import csv
import server/http { Anyone, Request, Response }
import server/sheets
import server/verbs { Verbs }
import ./analysis { Analysis }
import ./baseline { Baseline, Window }
import ./fit { Fit, FitId }
import ./layout { plain }
import ./notebook { SearchText }
import ./run { Run }
import ./selection { Selection }
import ./state { database }
import ./wording

const run_headings: List<Text> = [
  "run", "sample", "mass_mg", "heating_rate_k_per_min", "uploaded_at", "windows", "noise_multiple",
]

const result_headings: List<Text> = [
  "status", "tg_c", "step_w_per_g", "delta_cp_j_per_g_k", "reason",
]

const baseline_headings: List<Text> = [
  "start_c", "end_c", "readings", "slope_w_per_g_k", "intercept_w_per_g", "spread_w_per_g",
]

const fit_headings: List<Text> = ["fit", "ramp", "ramp_rate_k_per_min"]

const headings = run_headings
  + result_headings
  + baseline_headings.map(heading => "lower_{heading}")
  + baseline_headings.map(heading => "upper_{heading}")
  + fit_headings

// With no `run` or `fit`, every run that matches the search is exported.
data Wanted is http.Query { q: SearchText = "", run: List<Int> = [], fit: List<Text> = [] }

pub fn add_routes(edit router: http.Router<()>) { router.read("GET /fits.csv", export_fits) }

fn export_fits(_: Anyone, request: Request, wanted: Wanted) -> Response {
  named = Selection(wanted.fit, wanted.run)
  database.read(request, state => {
    var sheet = csv.Writer.for_people(',', [:general, :words])
    sheet.write_row(headings)
    chosen = if named.least_size() == 0 {
      Selection { fits: [], runs: state.runs.all().keys() }
    } else {
      named
    }

    for run_number, numbers in chosen.by_run(state) {
      run = state.run(run_number)
      if not notebook.matches(run, wanted.q) { continue }
      for number in numbers { sheet.write_row(row(FitId { run: run_number, number }, run)) }
    }

    sheets.download("fits.csv", sheet)
  })
}

fn row(id: FitId, run: Run) -> List<Text> {
  (sample, fit) = (run.sample(), run.fits[id.number])
  var cells: List<Text> = [
    "{id.run}",
    sample.name,
    plain(sample.mass),
    plain(sample.heating_rate),
    "{run.upload.at}",
    if fit.picked is none { "suggested" } else { "picked" },
    plain(fit.multiple),
  ]

  if fit.fitted is some(fitted) {
    cells.append(result_cells(fit, fitted))
    cells.append(baseline_cells(fitted.windows.lower, fitted.lower))
    cells.append(baseline_cells(fitted.windows.upper, fitted.upper))
  } else {
    cells.push("fitting")
  }

  cells.grow_to(headings.size - fit_headings.size, "")
  cells + ["{id.number}", fit.source.name()?.code() else "", plain(fit.rate)]
}

fn result_cells(fit: Fit, fitted: Analysis) -> List<Text> {
  :transition(found) =
    fitted.verdict else return ["no_transition", "", "", "", wording.refusal(fit, fitted.verdict)]
  change = fit.heat_capacity_change(found.step)
  ["transition", plain(found.temperature), "{found.step}", "{change}", ""]
}

fn baseline_cells(window: Window, fitted_line: Baseline?) -> List<Text> {
  (start, end) = (plain(window.start), plain(window.end))
  line = fitted_line else return [start, end, "", "", "", ""]
  [start, end, "{line.points}", "{line.slope}", "{line.at(0.0)}", "{line.spread}"]
}
