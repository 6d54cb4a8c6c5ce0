// Lets the chemist correct a run's name, mass and heating rate.
import markup
import server/http { Anyone, NoLimit, Response }
import server/rules
import server/verbs { Verbs }
import ./layout { plain }
import ./run { Run }
import ./state { database }
import ./uploads

// These are read as an upload's are, so that they have its limits and its reasons.
data Details is http.Form { name: Text = "", mass: Text = "", heating_rate: Text = "" }

pub fn add_routes(edit router: http.Router<()>) {
  router.write("POST /runs/:number/details", correct)
}

fn correct(_: Anyone<NoLimit>, number: Int, details: Details) -> Response {
  sample = uploads.read_sample(details.name, details.mass, details.heating_rate)
  database.change(rules.no_caller(), (state, _) => state.correct(number, sample))
  http.redirect("/runs/{number}")
}

pub fn section(number: Int, run: Run) -> Html {
  (sample, uploaded) = (run.sample(), run.upload.sample)
  history: Html = if sample == uploaded {
    ""
  } else {
    "<p>It was uploaded with other details: {uploaded.name}, {plain(uploaded.mass)} mg, {plain(uploaded.heating_rate)} K/min.</p>"
  }

  """
    <h2>Correct the details</h2>
    {history}
    <form action="/runs/{number}/details" method="post" class="fields">
    {uploads.sample_fields(sample)}
    <button>Save these details</button>
    </form>
    <p class="note">Fit 1 takes this rate, and the other fits keep their own.</p>
    """
}
