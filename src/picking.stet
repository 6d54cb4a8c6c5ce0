// Lets the chemist pick a run's windows, and the multiple that its step has to reach.
import error
import markup
import server/http { Anyone, NoLimit, Request, Response }
import server/rules
import server/verbs { Verbs }
import ./analysis { Analysis, Multiple, Windows }
import ./baseline { Window }
import ./curve { Celsius }
import ./fit { FitId }
import ./fitting
import ./layout { plain }
import ./state { database }

data Picked is http.Form {
  lower_start: Celsius,
  lower_end: Celsius,
  upper_start: Celsius,
  upper_end: Celsius,
  multiple: Multiple? = none,  // If it's left out, the run keeps the one that it has.
}

pub fn add_routes(edit router: http.Router<()>) { router.write("POST /runs/:number/windows", pick) }

fn pick(_: Anyone<NoLimit>, request: Request, number: Int, picked: Picked) -> Response {
  if not (picked.lower_start < picked.lower_end < picked.upper_start < picked.upper_end) {
    fail error.bad_request(
      "Each window must start below its end, and the lower must end below the start of the upper."
    )
  }

  windows = Windows {
    lower: Window { start: picked.lower_start, end: picked.lower_end },
    upper: Window { start: picked.upper_start, end: picked.upper_end },
  }

  id = FitId { run: number, number: 1 }
  response = database.write(request, rules.no_caller(), (state, _) => {
    state.pick(id, windows, picked.multiple)
    http.redirect("/runs/{number}")
  })

  fitting.request(id)
  response
}

pub fn form(number: Int, fitted: Analysis) -> Html {
  (lower, upper) = (fitted.windows.lower, fitted.windows.upper)
  """
    <form action="/runs/{number}/windows" method="post" class="fields">
    {temperature_field("Lower from", "lower_start", lower.start)}
    {temperature_field("Lower to", "lower_end", lower.end)}
    {temperature_field("Upper from", "upper_start", upper.start)}
    {temperature_field("Upper to", "upper_end", upper.end)}
    <label>Noise multiple <input type="number" name="multiple" value="{plain(fitted.multiple)}" min="1" max="1000" step="0.01" required></label>
    <button>Fit these windows</button>
    </form>
    """
}

fn temperature_field(label: Str, name: Literal, value: Celsius) -> Html {
  """
    <label>{label} (°C) <input type="number" name="{name}" value="{plain(value)}" step="any" required></label>
    """
}
