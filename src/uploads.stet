// Uploading a run.
import error
import multipart
import unicode
import server/attachments
import server/http { Anyone, NoLimit, Request, Response }
import server/rules
import server/verbs { Verbs }
import ./analysis { Caveats }
import ./curve { Point }
import ./export { Unreadable }
import ./fit { FitId, Source }
import ./fitting
import ./ramp { NoRamp }
import ./run { Run, Upload }
import ./sample { KelvinPerMinute, Milligrams, Name, Quantity, Sample }
import ./state { database, State }
import ./thinning

const max_export_bytes = 32 << 20
const max_form_bytes = max_export_bytes + (64 << 10)  // with room for the sample's details

// There are no accounts, so every file counts against one quota.
const quota_owner = "lab"

pub fn add_routes(edit router: http.Router<()>) {
  // Saving the longest ramp takes more CPU time than a request gets by default.
  router.with(
    http.Options { max_body: max_form_bytes, cpu: 5s },
    group => group.write("POST /runs", upload),
  )
}

fn upload(_: Anyone<NoLimit>, request: Request, form: multipart.Form) -> Response {
  sample = read_sample(form.fields)
  file = form.file("export") else fail error.bad_request("Choose the instrument's export file.")
  if file.content.size > max_export_bytes { fail error.new(413, "The export is over 32 MiB.") }
  file_name: Text = file.header.client_file_name.first_bytes(255)
  measured = request.compute(() => read_export(file.content, sample.mass))
  number = attachments.create_many(
    rules.no_caller(),
    quota_owner,
    database.upload_folder(),
    [file.content[..]],
    database,
    (state, tx, files) => {
      new = Upload { sample, at: tx.now, file_name, export: files[0] }
      add_run(edit state, new, measured)
    },
  )

  fitting.request(FitId { run: number, number: 1 })
  http.redirect("/runs/{number}")
}

// Returns the run's number. The same export with the same details is the same run, so a form
// that's sent twice makes only one.
fn add_run(edit state: State, new: Upload, measured: Measured) -> Int {
  for row in state.runs.all_with_key(it => it.export_hash, new.export.sha256) {
    if row.value().upload.sample == new.sample { return row.key() }
  }

  state.last_number += 1
  state.runs.insert(state.last_number, Run(new, measured.source))
  state.ramps.insert(measured.source.id(state.last_number), measured.ramp)
  state.outlines.insert(measured.source.id(state.last_number), measured.outline)
  state.last_number
}

type Measured { source: Source, ramp: List<Point>, outline: List<Point> }
  claim @outline == thinning.thin(@ramp)

// The export is read before it's saved, so that the chemist hears at once if it's the wrong file.
fn read_export(content: [u8], mass: Milligrams) -> Measured {
  readings = export.parse(content, mass) catch why { fail error.new(422, explain(why)) }
  cut = ramp.first_to_fit(readings.points) catch why { fail error.new(422, explain_no_ramp(why)) }

  Measured {
    source: Source {
      stored_as: cut.segment.name().code(),
      points_in_export: readings.points.size,
      points_in_ramp: cut.points.size,
      segment: cut.segment,
      caveats: Caveats { holds: cut.holds, last_digit: readings.last_digit },
    },
    outline: thinning.thin(cut.points),
    ramp: cut.points,
  }
}

fn explain_no_ramp(why: NoRamp) -> error.Sentence {
  match why {
    :flat =>
      "The export has no heating ramp and no cooling. Its temperature never rises or falls by 5 °C."
    :only_holds => "Once its holds are left out, the export's ramp spans less than 5 °C."
  }
}

fn explain(why: Unreadable) -> error.Sentence {
  match why {
    :no_headings => "The export needs a row of headings with a temperature and a heat flow, separated by commas, semicolons or tabs."
    :no_readings => "The export has no readings below its headings."
    :too_many_points => "The export has more than {export.max_points} readings."
    :unknown_temperature_unit => "The temperature must be in °C, K or °F."
    :unknown_flow_unit => "The heat flow must be in µW, mW, W, mW/g, W/g or mW/mg."
    :long_line(line) => "Line {line} of the export is longer than {export.max_line_bytes} bytes."
    :damaged_row(line) => "Line {line} of the export doesn't have one number under each heading."
    :unclear_headings(line) => "Line {line} of the export looks like headings, but not those of the temperatures and heat flows below it. Remove it if it's a note, or else remove its table."
    :changed_separator(line) => "Line {line} of the export has numbers that aren't separated as their headings are. Use one separator, or give those readings headings of their own."
    :mixed_decimal_marks(line) => "By line {line}, the export's readings have both points and commas. Export them with one decimal mark, and no thousands separators."
    :out_of_range(line) => "Line {line} of the export has an impossible temperature or heat flow."
  }
}

fn read_sample(fields: multipart.Fields) -> Sample {
  name = Name.of(unicode.trim(fields.get("name") else ""))
    else fail error.bad_request("The sample needs a name of up to 200 characters.")
  mass = Milligrams.of(read_quantity(fields, "mass") else fail bad_mass()) else fail bad_mass()
  heating_rate = KelvinPerMinute.of(read_quantity(fields, "heating_rate") else fail bad_rate())
    else fail bad_rate()
  Sample { name, mass, heating_rate }
}

fn read_quantity(fields: multipart.Fields, name: Str) -> Quantity? {
  Quantity.read((try fields.get(name)).trim())
}

fn bad_mass() -> error.Error {
  error.bad_request("The mass must be from 0.000001 to 1000000 mg, with up to six decimals.")
}

fn bad_rate() -> error.Error {
  error.bad_request(
    "The heating rate must be from 0.000001 to 1000000 K/min, with up to six decimals."
  )
}
