// Uploading a run.
import error
import multipart
import unicode
import server/attachments
import server/http { Anyone, NoLimit, Response }
import server/rules
import server/verbs { Verbs }
import ./sample { KelvinPerMinute, Milligrams, Name, Quantity, Sample }
import ./state { database, Run, State, Upload }

const max_form_bytes = 32 << 20

// There are no accounts, so every file counts against one quota.
const quota_owner = "lab"

pub fn add_routes(edit router: http.Router<()>) {
  router.with(http.Options { max_body: max_form_bytes }, group => group.write("POST /runs", upload))
}

fn upload(_: Anyone<NoLimit>, form: multipart.Form) -> Response {
  sample = read_sample(form.fields)
  export = form.file("export") else fail error.bad_request("Choose the instrument's export file.")
  file_name: Text = export.header.client_file_name.first_bytes(255)
  number = attachments.create_many(
    rules.no_caller(),
    quota_owner,
    database.upload_folder(),
    [export.content[..]],
    database,
    (state, tx, files) => {
      add_run(edit state, Upload { sample, at: tx.now, file_name, export: files[0] })
    },
  )

  http.redirect("/runs/{number}")
}

// Returns the run's number. The same export with the same details is the same run, so a form
// that's sent twice makes only one.
fn add_run(edit state: State, new: Upload) -> Int {
  for row in state.runs.all_with_key(it => it.export_hash, new.export.sha256) {
    if row.value().upload.sample == new.sample { return row.key() }
  }

  state.last_number += 1
  state.runs.insert(state.last_number, Run { upload: new })
  state.last_number
}

fn read_sample(fields: multipart.Fields) -> Sample {
  name = Name.of(unicode.trim(fields.get("name") else ""))
    else fail error.bad_request("The sample needs a name of up to 200 characters.")
  mass = Milligrams.of(read_quantity(fields, "mass") else fail bad_mass()) else fail bad_mass()
  heating_rate = KelvinPerMinute.of(read_quantity(fields, "heating_rate") else fail bad_rate())
    else fail bad_rate()
  Sample { name, mass, heating_rate }
}

fn read_quantity(fields: multipart.Fields, name: Str) -> Quantity? {
  Quantity.read((try fields.get(name)).trim())
}

fn bad_mass() -> error.Error {
  error.bad_request("The mass must be from 0.000001 to 1000000 mg, with up to six decimals.")
}

fn bad_rate() -> error.Error {
  error.bad_request(
    "The heating rate must be from 0.000001 to 1000000 K/min, with up to six decimals."
  )
}
