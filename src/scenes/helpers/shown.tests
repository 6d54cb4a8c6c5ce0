// Reads what the pages and the sheet show.
import csv
import server/scenarios { Reply }
import ./requests { get, wait_for_fits }

// Returns the numbers of the runs that a page links to, in order.
pub fn linked_runs(page: Reply) -> List<Int> {
  page.body.split_text(`href="/runs/`).filter_map(rest => rest.cut('"').0.to_int())
}

// Returns the number that follows `words` on a page.
pub fn number_after(page: Reply, words: Str) -> F64 {
  rest = page.body.cut_text(words).1 else panic("the page doesn't have those words")
  (rest.words().first() else "").to_float() else panic("no number follows those words")
}

pub fn shown_transition(number: Int) -> F64 {
  number_after(get("/runs/{number}"), "Glass transition at").round()
}

pub fn listed_ramps() -> List<Text> {
  get("/runs/1").body.split_text("<li>").list()[1..].map(rest => Text(rest.cut('<').0))
}

// Returns a column of an exported sheet, whose rows must all be as long as its headings.
pub fn column(path: Str, heading: Str) -> List<Text> {
  sheet = get(path).body
  var reader = csv.named_reader(sheet, ','), cells = List<Text>()
  while reader.next() {
    cells.push(reader.get(heading) else panic("the sheet has no such column"))
  }

  cells
}

pub fn sheet_rows(path: Str = "/fits.csv") -> List<Text> {
  get(path).body.lines()[1..].map(it => Text(it))
}

// Returns a cell of one fit's row, when there's one run.
pub fn cell(number: Int, heading: Str) -> Text {
  at = column("/fits.csv", "fit").find("{number}") else panic("the sheet has no such fit")
  column("/fits.csv", heading)[at]
}

pub fn exported(heading: Str) -> F64 {
  column("/fits.csv", heading)[0].to_float() else panic("the sheet has no number there")
}

pub fn is_near(shown: Str, expected: F64, tolerance: F64) -> Bool {
  shown.to_float() is some(value) and (value - expected).abs() <= tolerance
}

// Waits for a fit of run 1, and expects the sheet and its pages to give this transition and ΔCp.
pub fn expect_mark(number: Int, ramp: Str, temperature: F64, change: F64 = 0.3) {
  wait_for_fits()
  expect cell(number, "ramp") == ramp and cell(number, "reason") == ""
  expect is_near(cell(number, "tg_c"), temperature, 0.3)
  expect is_near(cell(number, "delta_cp_j_per_g_k"), change, 0.005)

  var pages: List<Reply> = [get("/runs/1/fits/{number}")]
  if number == 1 { pages.push(get("/runs/1")) }
  for page in pages {
    expect (number_after(page, "Glass transition at") - temperature).abs() <= 0.3
    expect (number_after(page, "heat capacity of") - change).abs() <= 0.005
  }
}

// The same, of a notebook that has just one fit, whose result is there already.
pub fn expect_only_mark(ramp: Str = "heat1", temperature: F64 = 100.0, change: F64 = 0.3) {
  expect column("/fits.csv", "status") == ["transition"]
  expect_mark(1, ramp, temperature, change)
}

pub fn expect_refusal(words: Str) {
  expect column("/fits.csv", "tg_c") == [""]
  expect column("/fits.csv", "reason")[0].contains(words)
  shown = get("/runs/1")
  expect shown.contains(words) and not shown.body.contains(`class="transition"`)
}
