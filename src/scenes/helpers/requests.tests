// What a chemist asks of the server. A helper that takes no run's number is for run 1.
import multipart
import server/scenarios { Reply, anonymous, becomes_true }
import /src/curve { Point }
import /src/made_up_export { export_of }

pub fn get(path: Str) -> Reply { anonymous().get(path) }

pub fn post(path: Str, form: Str = "") -> Reply { anonymous().post(path, form, :form) }

pub fn wait_for_fits() {
  expect becomes_true(2m, () => not get("/").contains("fitting…"))
}

pub fn post_form(parts: [multipart.Part]) -> Reply {
  form = multipart.encode(parts) catch _ { panic("a test's form can be encoded") }
  anonymous()
    .with_header("content-type", form.content_type)
    .call_with_bytes("POST", "/runs", form.body)
}

pub fn upload(name: Str, export: [u8], mass: Str = "10", heating_rate: Str = "10") -> Reply {
  post_form([
    :field("name", name),
    :field("mass", mass),
    :field("heating_rate", heating_rate),
    :file("export", "run.csv", "text/csv", export),
  ])
}

pub fn upload_points(points: [Point], decimals: Size = 6) {
  expect upload("Sample", export_of(points, decimals: decimals)).status() == 303
  wait_for_fits()
}

pub const usual_windows = [50, 85, 115, 150]

pub const wide_windows = [40, 70, 125, 160]

pub fn windows_form(ends: [Int; 4]) -> Text {
  "lower_start={ends[0]}&lower_end={ends[1]}&upper_start={ends[2]}&upper_end={ends[3]}"
}

pub fn pick(number: Int, ends: [Int; 4], multiple: Str = "") -> Reply {
  post("/runs/{number}/windows", "{windows_form(ends)}&multiple={multiple}")
}

pub fn fit_with(ends: [Int; 4], multiple: Str = "") {
  expect pick(1, ends, multiple).status() == 303
  wait_for_fits()
}

pub fn add_fit(ramp: Str, rate: Int = 10, ends: [Int; 4]? = none) -> Reply {
  windows = ends.map(it => "&{windows_form(it)}") else ""
  post("/runs/1/fits", "ramp={ramp}&rate={rate}{windows}")
}

pub fn expect_added(reply: Reply, number: Int) {
  expect reply.status() == 303 and reply.header("location") == "/runs/1/fits/{number}"
}

pub fn correct(number: Int, name: Str, mass: Str = "10", heating_rate: Str = "10") -> Reply {
  post(
    "/runs/{number}/details",
    "name={name.percent_encode()}&mass={mass}&heating_rate={heating_rate}",
  )
}

pub fn expect_corrected(number: Int, name: Str, mass: Str = "10", heating_rate: Str = "10") {
  reply = correct(number, name, mass, heating_rate)
  expect reply.status() == 303 and reply.header("location") == "/runs/{number}"
}
