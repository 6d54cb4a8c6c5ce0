// Lets the chemist correct a run's name, mass and heating rate.
import error
import markup
import server/http { Anyone, NoLimit, Request, Response }
import server/rules
import server/verbs { Verbs }
import ./fit { FitId }
import ./fitting
import ./intake { Refused, Reread }
import ./kept
import ./layout { plain }
import ./ramp { RampName }
import ./run { Run }
import ./sample { Milligrams }
import ./state { database }
import ./uploads

// These are read as an upload's are, so that they have its limits and its reasons.
pub data Details is http.Form { name: Text = "", mass: Text = "", heating_rate: Text = "" }

pub fn add_routes(edit router: http.Router<()>) {
  router.with(kept.route_options, group => group.write("POST /runs/:number/details", correct))
}

pub fn correct(_: Anyone<NoLimit>, request: Request, number: Int, details: Details) -> Response {
  sample = uploads.read_sample(details.name, details.mass, details.heating_rate)

  // If another chemist adds a ramp's first fit or changes the mass meanwhile, this starts again.
  loop {
    reread = reread_for(request, database.state().run(number), sample.mass)
    if database.change(rules.no_caller(), (state, _) => state.correct(number, sample, reread)) {
      break
    }
  }

  for fit_number, fit in database.state().run(number).fits {
    if fit.fitted is none { fitting.request(FitId { run: number, number: fit_number }) }
  }

  http.redirect("/runs/{number}")
}

// Returns none if the run has this mass already. The stored ramps can't just be scaled, since
// they're rounded, and an export may be per gram.
fn reread_for(request: Request, run: Run, mass: Milligrams) -> Reread? {
  if mass == run.sample().mass { return none }

  var names = List<RampName>()
  for _, fit in run.fits {
    names.push_unique(
      fit.source.name() else fail error.new(
        422,
        "The mass can't be changed, since fit 1 was read by an earlier version that didn't give its heat's number. Upload the export again instead.",
      )
    )
  }

  kept.read(request, run.upload, mass, export => export.reread(names)) catch Refused(refused) {
    fail error.new(422, "This run's export would be refused today with that mass. {refused.why}")
  }
}

pub fn section(number: Int, run: Run) -> Html {
  (sample, uploaded) = (run.sample(), run.upload.sample)
  history: Html = if sample == uploaded {
    ""
  } else {
    "<p>It was uploaded with other details: {uploaded.name}, {plain(uploaded.mass)} mg, {plain(uploaded.heating_rate)} K/min.</p>"
  }

  """
    <h2>Correct the details</h2>
    {history}
    <form action="/runs/{number}/details" method="post" class="fields">
    {uploads.sample_fields(sample)}
    <button>Save these details</button>
    </form>
    <p class="note">A new mass has every fit made again. Fit 1 takes this rate, and the other fits keep their own.</p>
    """
}
