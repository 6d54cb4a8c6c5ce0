// Uploading a run.
import error
import markup
import multipart
import unicode
import server/attachments
import server/http { Anyone, NoLimit, Request, Response }
import server/rules
import server/verbs { Verbs }
import ./fit { FitId }
import ./fitting
import ./intake { Measured }
import ./layout { plain }
import ./ramp { Program }
import ./run { Run, Upload }
import ./sample { KelvinPerMinute, Milligrams, SampleName, Quantity, Sample }
import ./state { database, State }

const max_export_bytes = 32 << 20
const max_form_bytes = max_export_bytes + (64 << 10)  // with room for the sample's details

// There are no accounts, so every file counts against one quota.
const quota_owner = "lab"

pub fn add_routes(edit router: http.Router<()>) {
  // Saving the longest ramp takes more CPU time than a request gets by default.
  router.with(
    http.Options { max_body: max_form_bytes, cpu: 5s },
    group => group.write("POST /runs", upload),
  )
}

fn upload(_: Anyone<NoLimit>, request: Request, form: multipart.Form) -> Response {
  sample = read_sample(
    form.fields.get("name") else "",
    form.fields.get("mass") else "",
    form.fields.get("heating_rate") else "",
  )

  file = form.file("export") else fail error.bad_request("Choose the instrument's export file.")
  if file.content.size > max_export_bytes { fail error.new(413, "The export is over 32 MiB.") }
  file_name: Text = file.header.client_file_name.first_bytes(255)
  (program, measured) = request.compute(() => read_export(file.content, sample.mass))
  number = attachments.create_many(
    rules.no_caller(),
    quota_owner,
    database.upload_folder(),
    [file.content[..]],
    database,
    (state, tx, files) => {
      new = Upload { sample, at: tx.now, file_name, export: files[0] }
      add_run(edit state, new, program, measured)
    },
  )

  fitting.request(FitId { run: number, number: 1 })
  http.redirect("/runs/{number}")
}

// Returns the run's number. The same export with the same details is the same run, so a form
// that's sent twice makes only one. If corrections have made several alike, it's the first.
fn add_run(edit state: State, new: Upload, program: Program, measured: Measured) -> Int {
  for row in state.runs.all_with_key(it => it.export_hash, new.export.sha256) {
    if row.value().sample() == new.sample { return row.key() }
  }

  state.last_number += 1
  state.runs.insert(state.last_number, Run(new, measured.source))
  state.listings.insert(state.last_number, :ramps(program))
  state.keep_ramp(measured.source.id(state.last_number), measured)
  state.last_number
}

// The export is read before it's saved, so that the chemist hears at once if it's the wrong file.
fn read_export(content: [u8], mass: Milligrams) -> (Program, Measured) {
  accepted = intake.accept(content, mass) catch refused { fail error.new(422, refused.why) }
  (accepted.program(), accepted.first_ramp())
}

// With no sample, the fields start blank.
pub fn sample_fields(sample: Sample?) -> Html {
  mass = sample.map(it => plain(it.mass)) else ""
  rate = sample.map(it => plain(it.heating_rate)) else ""
  """
    <label>Sample name <input name="name" value="{sample?.name else ""}" maxlength="200" required></label>
    <label>Mass (mg) <input type="number" name="mass" value="{mass}" min="0" step="0.000001" required></label>
    <label>Heating rate (K/min) <input type="number" name="heating_rate" value="{rate}" min="0" step="0.000001" required></label>
    """
}

pub fn read_sample(typed_name: Str, typed_mass: Str, typed_rate: Str) -> Sample {
  name = SampleName.of(unicode.trim(typed_name))
    else fail error.bad_request("The sample needs a name of up to 200 characters.")
  mass = Milligrams.of(Quantity.read(typed_mass.trim()) else fail bad_mass()) else fail bad_mass()
  heating_rate =
    KelvinPerMinute.of(Quantity.read(typed_rate.trim()) else fail bad_rate()) else fail bad_rate()
  Sample { name, mass, heating_rate }
}

fn bad_mass() -> error.Error {
  error.bad_request("The mass must be from 0.000001 to 1000000 mg, with up to six decimals.")
}

fn bad_rate() -> error.Error {
  error.bad_request(
    "The heating rate must be from 0.000001 to 1000000 K/min, with up to six decimals."
  )
}
