// The curves and choices that both plain models use. Their results are known by hand.
import server/scenarios { Reply }
import /src/curve { Point }
import /src/made_up { point }
import /src/made_up_export { export_of }
import ./drawn { drawn_curves }
import ./requests { get, post, upload, windows_form }
import ./shown { column }

// Each of these samples has a sharp step of its own size, halfway between two readings. The size
// is in W/g, for a sample of 10 mg.
pub table Polymer | rises_at: Int | tg: Str | step: Int {
  pla             | 85            | "82.5"  | 1
  ps              | 100           | "97.5"  | 2
  pmma            | 115           | "112.5" | 4
}

// There's a reading every 5 °C, which is too few for suggested windows, and quick to fit.
pub fn Polymer.heat(self) -> List<Point> {
  List.filled_by(33, at => {
    temperature = 20 + 5 * at
    point(F64(temperature), if temperature < @rises_at { 0.0 } else { F64(@step) })
  })
}

pub fn upload_polymer(polymer: Polymer) -> Reply {
  upload(polymer.name, export_of(polymer.heat(), decimals: 1))
}

pub table Choice | lower_end: Int | multiple: Str | has_enough_readings: Bool {
  wide           | 75             | ""            | true
  strict         | 65             | "12.5"        | true
  narrow         | 60             | "2"           | false
}

pub fn Choice.form(self) -> Text {
  "{windows_form([20, @lower_end, 135, 180])}&multiple={@multiple}"
}

pub fn choose(number: Int, choice: Choice) -> Reply {
  post("/runs/{number}/windows", choice.form())
}

// What has been chosen for a fit so far.
pub data Chosen { choice: Choice?, multiple: Text }

pub fn Chosen.new(first: Choice? = none) -> Chosen {
  var chosen = Chosen { choice: none, multiple: "5" }
  if first is some(choice) { chosen.choose(choice) }
  chosen
}

pub fn Chosen.choose(edit self, choice: Choice) {
  @choice = choice
  if choice.multiple != "" { @multiple = choice.multiple }
}

pub fn Chosen.gives_a_mark(self) -> Bool { @choice?.has_enough_readings == some(true) }

// Expects a row of the sheet, counting from 0, and the plots on `page`, to be of this polymer's
// curve with these choices.
pub fn Chosen.expect_result(self, polymer: Polymer, row: Size, page: Str) {
  expect column("/fits.csv", "noise_multiple")[row] == @multiple
  expect column("/fits.csv", "lower_end_c")[row] == "{@choice?.lower_end else 68}"
  expect column("/fits.csv", "tg_c")[row] == if @gives_a_mark() { polymer.tg } else { "" }

  // Both plots leave the lower baseline where this ramp does. Picked windows span all of it.
  curves = drawn_curves(get(page))
  expect curves[0].count(place => place.has_flow(0.0)) == (polymer.rises_at - 20) / 5
  expect curves.size == 2 and (@choice is none or curves[1] == curves[0])
}
