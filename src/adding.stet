// Lets the chemist add a fit of any of a run's ramps.
import error
import markup
import server/http { Anyone, NoLimit, Request, Response }
import server/rules
import server/verbs { Verbs }
import ./analysis { Multiple, Windows }
import ./curve { Celsius }
import ./fitting
import ./intake { Refused }
import ./kept
import ./listing { Listing }
import ./picking
import ./ramp { RampName }
import ./sample { KelvinPerMinute }
import ./state { database }
import ./wording

data NewFit is http.Form {
  ramp: Text,
  rate: KelvinPerMinute,
  lower_start: Celsius? = none,
  lower_end: Celsius? = none,
  upper_start: Celsius? = none,
  upper_end: Celsius? = none,
  multiple: Multiple? = none,
}

pub fn add_routes(edit router: http.Router<()>) {
  router.with(kept.route_options, group => group.write("POST /runs/:number/fits", add))
}

fn add(_: Anyone<NoLimit>, request: Request, number: Int, new: NewFit) -> Response {
  name = RampName.of_code(new.ramp.trim())
    else fail error.bad_request("The ramp needs a name such as heat1 or cool2.")
  (picked, multiple) = (new.windows(), new.multiple else analysis.usual_multiple)

  // If the mass is corrected while the ramp is being read, it's read again.
  loop {
    run = database.state().run(number)
    measured = kept.read(
      request,
      run.upload,
      run.sample().mass,
      export => export.ramp(name),
    ) catch Refused(refused) {
      fail error.new(422, "This run's export would be refused today. {refused.why}")
    }

    id = database.change(
      rules.no_caller(),
      (state, _) => state.add_fit(number, measured, new.rate, picked, multiple),
    ) else continue
    fitting.request(id)
    return http.redirect(id.path())
  }
}

fn NewFit.windows(self) -> Windows? {
  match [@lower_start, @lower_end, @upper_start, @upper_end] {
    [some(a), some(b), some(c), some(d)] => picking.windows_of(a, b, c, d)
    [none, none, none, none] => none
    else => fail error.bad_request("Give all four ends of the windows, or none for suggested ones.")
  }
}

// The ramp is typed, and not chosen from a menu, since a run may have more than are listed.
pub fn form(number: Int, listing: Listing?) -> Html {
  if listing is some(:refused(_)) { return "" }
  var options = List<Html>()
  if listing is some(:ramps(program)) {
    for segment in program.first {
      options.push("<option value='{segment.name().code()}'>{wording.range(segment)}</option>")
    }
  }

  """
    <h2>Add a fit</h2>
    <form action="/runs/{number}/fits" method="post" class="fields">
    <label>Ramp (heat1, cool1…) <input name="ramp" list="ramps" size="10" required></label>
    <datalist id="ramps">{options}</datalist>
    <label>Its rate (K/min) <input type="number" name="rate" min="0" step="0.000001" required></label>
    {picking.window_fields(none)}
    {picking.multiple_field(analysis.usual_multiple)}
    <button>Add this fit</button>
    </form>
    <p class="note">Leave all four ends blank to let the service find windows. The lower window is always the colder one.</p>
    """
}
