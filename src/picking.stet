// Lets the chemist pick a fit's windows, and the multiple that its step has to reach.
import error
import markup
import server/http { Anyone, NoLimit, Request, Response }
import server/rules
import server/verbs { Verbs }
import ./analysis { Analysis, Multiple, Windows }
import ./baseline { Window }
import ./curve { Celsius }
import ./fit { FitId }
import ./fitting
import ./layout { plain }
import ./state { database }

data Picked is http.Form {
  lower_start: Celsius,
  lower_end: Celsius,
  upper_start: Celsius,
  upper_end: Celsius,
  multiple: Multiple? = none,  // If it's left out, the fit keeps the one that it has.
}

pub fn add_routes(edit router: http.Router<()>) {
  router.write("POST /runs/:number/windows", pick_for_run)
  router.write("POST /runs/:run/fits/:number/windows", pick_for_fit)
}

fn pick_for_run(_: Anyone<NoLimit>, request: Request, number: Int, picked: Picked) -> Response {
  pick(request, FitId { run: number, number: 1 }, picked, "/runs/{number}")
}

fn pick_for_fit(
  _: Anyone<NoLimit>,
  request: Request,
  run: Int,
  number: Int,
  picked: Picked,
) -> Response {
  id = FitId { run, number }
  pick(request, id, picked, id.path())
}

fn pick(request: Request, id: FitId, picked: Picked, page: Href) -> Response {
  windows = windows_of(picked.lower_start, picked.lower_end, picked.upper_start, picked.upper_end)
  response = database.write(request, rules.no_caller(), (state, _) => {
    state.pick(id, windows, picked.multiple)
    http.redirect(page)
  })

  fitting.request(id)
  response
}

pub fn windows_of(
  lower_start: Celsius,
  lower_end: Celsius,
  upper_start: Celsius,
  upper_end: Celsius,
) -> Windows {
  if not (lower_start < lower_end < upper_start < upper_end) {
    fail error.bad_request(
      "Each window must start below its end, and the lower must end below the start of the upper."
    )
  }

  Windows {
    lower: Window { start: lower_start, end: lower_end },
    upper: Window { start: upper_start, end: upper_end },
  }
}

// `page` is the path of the page that the form is on.
pub fn form(page: Href, fitted: Analysis) -> Html {
  """
    <form action="{page}/windows" method="post" class="fields">
    {window_fields(fitted.windows)}
    {multiple_field(fitted.multiple)}
    <button>Fit these windows</button>
    </form>
    """
}

// With no windows, the fields start blank and may stay so.
pub fn window_fields(windows: Windows?) -> Html {
  """
    {temperature_field("Lower from", "lower_start", windows?.lower.start)}
    {temperature_field("Lower to", "lower_end", windows?.lower.end)}
    {temperature_field("Upper from", "upper_start", windows?.upper.start)}
    {temperature_field("Upper to", "upper_end", windows?.upper.end)}
    """
}

fn temperature_field(label: Str, name: Literal, value: Celsius?) -> Html {
  shown = value.map(it => plain(it)) else ""
  """
    <label>{label} (°C) <input type="number" name="{name}" value="{shown}" step="any" required={value is not none}></label>
    """
}

pub fn multiple_field(multiple: Multiple) -> Html {
  """
    <label>Noise multiple <input type="number" name="multiple" value="{plain(multiple)}" min="1" max="1000" step="0.01" required></label>
    """
}
