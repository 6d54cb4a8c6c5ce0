// Uploading a run.
import error
import multipart
import unicode
import server/attachments
import server/http { Anyone, NoLimit, Request, Response }
import server/rules
import server/verbs { Verbs }
import ./fit { FitId }
import ./fitting
import ./ramp { Program }
import ./reading { Measured }
import ./run { Run, Upload }
import ./sample { KelvinPerMinute, Milligrams, Name, Quantity, Sample }
import ./state { database, State }

const max_export_bytes = 32 << 20
const max_form_bytes = max_export_bytes + (64 << 10)  // with room for the sample's details

// There are no accounts, so every file counts against one quota.
const quota_owner = "lab"

pub fn add_routes(edit router: http.Router<()>) {
  // Saving the longest ramp takes more CPU time than a request gets by default.
  router.with(
    http.Options { max_body: max_form_bytes, cpu: 5s },
    group => group.write("POST /runs", upload),
  )
}

fn upload(_: Anyone<NoLimit>, request: Request, form: multipart.Form) -> Response {
  sample = read_sample(form.fields)
  file = form.file("export") else fail error.bad_request("Choose the instrument's export file.")
  if file.content.size > max_export_bytes { fail error.new(413, "The export is over 32 MiB.") }
  file_name: Text = file.header.client_file_name.first_bytes(255)
  (program, measured) = request.compute(() => read_export(file.content, sample.mass))
  number = attachments.create_many(
    rules.no_caller(),
    quota_owner,
    database.upload_folder(),
    [file.content[..]],
    database,
    (state, tx, files) => {
      new = Upload { sample, at: tx.now, file_name, export: files[0] }
      add_run(edit state, new, program, measured)
    },
  )

  fitting.request(FitId { run: number, number: 1 })
  http.redirect("/runs/{number}")
}

// Returns the run's number. The same export with the same details is the same run, so a form
// that's sent twice makes only one.
fn add_run(edit state: State, new: Upload, program: Program, measured: Measured) -> Int {
  for row in state.runs.all_with_key(it => it.export_hash, new.export.sha256) {
    if row.value().upload.sample == new.sample { return row.key() }
  }

  state.last_number += 1
  state.runs.insert(state.last_number, Run(new, measured.source))
  state.listings.insert(state.last_number, :ramps(program))
  state.keep_ramp(measured.source.id(state.last_number), measured)
  state.last_number
}

// The export is read before it's saved, so that the chemist hears at once if it's the wrong file.
fn read_export(content: [u8], mass: Milligrams) -> (Program, Measured) {
  accepted = reading.accept(content, mass) catch refused { fail error.new(422, refused.why) }
  (accepted.program(), accepted.first_ramp())
}

fn read_sample(fields: multipart.Fields) -> Sample {
  name = Name.of(unicode.trim(fields.get("name") else ""))
    else fail error.bad_request("The sample needs a name of up to 200 characters.")
  mass = Milligrams.of(read_quantity(fields, "mass") else fail bad_mass()) else fail bad_mass()
  heating_rate = KelvinPerMinute.of(read_quantity(fields, "heating_rate") else fail bad_rate())
    else fail bad_rate()
  Sample { name, mass, heating_rate }
}

fn read_quantity(fields: multipart.Fields, name: Str) -> Quantity? {
  Quantity.read((try fields.get(name)).trim())
}

fn bad_mass() -> error.Error {
  error.bad_request("The mass must be from 0.000001 to 1000000 mg, with up to six decimals.")
}

fn bad_rate() -> error.Error {
  error.bad_request(
    "The heating rate must be from 0.000001 to 1000000 K/min, with up to six decimals."
  )
}
