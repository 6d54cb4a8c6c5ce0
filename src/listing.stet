// Lists a run's ramps. An upload saves its list, and a run from before then gets one from its kept
// export.
import markup
import tasks
import server/http { Request }
import server/rules
import ./intake { Refused }
import ./kept
import ./ramp { Program }
import ./run { Upload }
import ./state { database }
import ./wording

// Only a run that an early build read can have an export that's refused.
pub type Listing = ramps(Program) | refused(Text)

const retry_interval = 30s

pub fn add_worker(edit router: http.Router<()>) { router.background(list_stored_runs) }

fn list_stored_runs() {
  loop {
    var is_done = true
    for number in database.state().runs.all().keys() {
      if database.state().listings.has(number) { continue }
      save_listing(number) catch e {
        if tasks.is_canceled() { return }
        Log.line("run {number}'s ramps will be listed later: {e}")
        is_done = false
      }
    }

    if is_done or tasks.sleep(retry_interval) is not :woke { return }
  }
}

fn save_listing(number: Int) {
  listing = read(none, database.state().run(number).upload)

  // A change of mass saves a list of its own, and may have done so meanwhile.
  database.change(rules.no_caller(), (state, _) => {
    if not state.listings.has(number) { state.listings.put(number, listing) }
  })
}

// A run that has no list still has its upload's mass, since a change of mass saves one.
fn read(request: Request?, upload: Upload) -> Listing {
  program = kept.read(
    request,
    upload,
    upload.sample.mass,
    export => export.program(),
  ) catch Refused(refused) {
    return :refused("{refused.why}")
  }

  :ramps(program)
}

// A page doesn't wait for its run's turn to be listed. This returns none if the export can't be
// read just now, which is no reason to hide the run's results.
pub fn of_run(request: Request, number: Int) -> Listing? {
  if database.state().listings.get(number) is some(saved) { return saved }

  upload = database.state().run(number).upload
  read(request, upload) catch e {
    Log.line("run {number}'s page doesn't list its ramps: {e}")
    return none
  }
}

pub fn section(listing: Listing?) -> Html {
  body: Html = match listing {
    some(:ramps(program)) => ramp_list(program)
    some(:refused(why)) => "<p class='verdict'>This run's export would be refused today, so no fit can be added. {why}</p>"
    none => "<p class='note'>The export couldn't be read just now, so its ramps aren't listed.</p>"
  }

  "<h2>Ramps</h2>{body}"
}

fn ramp_list(program: Program) -> Html {
  var items = List<Html>()
  for segment in program.first {
    items.push("<li>{segment.name().title()}, from {wording.range(segment)}</li>")
  }

  more = program.count - program.first.size
  rest: Html = if more > 0 { "<p class='note'>And {more.with_commas()} more.</p>" } else { "" }
  "<ul>{items}</ul>{rest}"
}
