// Which readings, columns and units an uploaded export gives, and when it's refused.
import server/scenarios
import /src/curve { Degrees, Point }
import /src/made_up { sweep, three_ramps }
import /src/made_up_export { Unit, export_of, rows_of }
import /src/main { with_server }
import ./helpers/requests { get, upload, wait_for_fits }
import ./helpers/samples { heat_with }
import ./helpers/shown { expect_mark, expect_only_mark, linked_runs }

with scenarios

fn expect_second_heat(export: [u8]) {
  expect upload("PS", export).status() == 303
  expect_mark(1, "heat2", 100.0)
  shown = get("/runs/1")
  expect shown.contains("Heat 2 of 2") and shown.contains("the export's 3,753 readings")
}

fn expect_refused_at(export: Str, line_number: Int) {
  refused = upload("PS", export)
  expect refused.status() == 422 and refused.contains("Line {line_number} of the export")
  expect linked_runs(get("/")).is_empty()
}

// The three ramps in mW, each with its own cells at the start of its rows.
fn labelled(headings: Str, openings: [Str; 3]) -> Text {
  var export: Text = "{headings}\n"
  for at, ramp in three_ramps() { export += rows_of(ramp, :milliwatts, opening: openings[at]) }
  export
}

test "a heat is read though its rows' labels have the words of headings" {
  openings = each<[Str; 3]>(
    ["PS DSC 1,Heat,", "PS DSC 1,Cool,", "PS DSC 1,Reheat to max temp,"],
    ["PS-DSC-01,Temperature ramp,"; 3],
    ["PS,Heat,", "PS,Cool,", `PS,"Reheat, 10 K/min, nitrogen",`],
  )

  with_server(() => {
    expect_second_heat(labelled("Sample,Step,Temperature (C),Heat Flow (mW)", openings))
  })
}

test "a heat whose rows have fewer or more cells than the headings is refused, with its line" {
  untimed = labelled("Time (min),Temperature (C),Heat Flow (mW)", ["0.5,", "15.5,", ""])
  (export, line_number) = each(
    (untimed, 2_254),
    (untimed.replace("\n30.0000,", "\nT (C),HF (mW)\n30.0000,"), 2_255),
    (
      labelled("Step,Temperature (C),Heat Flow (mW)", [
        "Heat,",
        "Cool,",
        "Reheat, 10 K/min, nitrogen,",
      ]),
      2_254,
    ),
  )

  with_server(() => expect_refused_at(export, line_number))
}

test "readings that change separator are refused, with the line" {
  rest = rows_of(sweep(180, 30) + sweep(30, 180, middle: 120.0)).replace(",", ";")
  with_server(() => {
    refused = upload("PS", export_of(sweep(30, 180)) + rest)
    expect refused.status() == 422 and refused.contains("Line 1503 of the export")
    expect linked_runs(get("/")).is_empty()
  })
}

test "a heat whose rows only leave off their last cell is read" {
  var export = "Time (min),Temperature (C),Heat Flow (mW),Purge\n"
  for at, ramp in three_ramps() {
    rows = rows_of(ramp, :milliwatts, opening: "1.5,")
    export += if at < 2 { rows.replace("\n", ",50\n") } else { rows }
  }

  with_server(() => expect_second_heat(export))
}

test "one last row that's cut short is passed over, but two are refused unless they're comments" {
  whole = labelled("Time (min),Temperature (C),Heat Flow (mW)", ["1.5,"; 3])
  passed_over = each("1.5,180.10\n", "#1.5,180.10\n#1.5,180.20\n")
  with_server(() => {
    expect_refused_at("{whole}1.5,180.10\n1.5,180.20\n", 3_755)
    expect_second_heat(whole + passed_over)
  })
}

test "an export in °F, µW, decimal commas, CRs and UTF-16 is read, and comes back as it was" {
  rows = three_ramps().flat_map(ramp => ramp).map(it => {
    "{(F64(it.temperature) * 1.8 + 32.0).to_fixed(2)};{F64(it.flow * 10_000).to_fixed(2)}\r"
  })

  var units = List<u16>(), export = List<u8>()
  units.extend_utf16("\u{feff}Temperature (°F);Heat Flow (µW)\r{rows.join("").replace(".", ",")}")
  for unit in units { export.put_le16(unit) }
  with_server(() => {
    expect_second_heat(export)
    expect get("/runs/1/export").bytes() == export
  })
}

test "a non-reversing or reference heat flow isn't read if there's another" {
  flows = each(
    "Nonrev Heat Flow (mW),Heat Flow (mW)",
    "Nonrev Heat Flow (mW),Rev Heat Flow (mW)",
    "Reference Heat Flow (mW),Sample Heat Flow (mW)",
    "Time (s),Nonrev Heat Flow (mW)",
  )

  export = heat_with(
    "Temperature (C),{flows}",
    (own, other) => "{own.temperature},{other.flow * 10},{own.flow * 10}",
  )

  with_server(() => {
    expect upload("PS", export).status() == 303
    expect_mark(1, "heat1", 100.0)
  })
}

test "the sample's temperature is read if the row above the headings says which it is" {
  export = heat_with(
    "Program,Sample,\nTemperature,Temperature,Heat Flow",
    (own, _) => "{own.temperature + 3},{own.temperature},{own.flow * 10}",
  )

  with_server(() => {
    expect upload("PS", export).status() == 303
    expect_mark(1, "heat1", 100.0)
  })
}

test "Sample in a temperature's own heading counts for more than Sample above another" {
  export = heat_with(
    "Sample,Program,\nTemperature,Sample Temperature,Heat Flow",
    (own, _) => "{own.temperature + 3},{own.temperature},{own.flow * 10}",
  )

  with_server(() => {
    expect upload("PS", export).status() == 303
    expect_mark(1, "heat1", 100.0)
  })
}

test "units that come before their columns' names are read" {
  rows = sweep(30, 180).map(it => Point { ..it, temperature: it.temperature + 273.15 })
  with_server(() => {
    expect upload("PS", "(K) Temperature,(W/g) Heat Flow\n{rows_of(rows)}").status() == 303
    wait_for_fits()
    expect_only_mark()
  })
}

test "a heat flow in percent is refused" {
  with_server(() => {
    refused = upload("PS", "Temperature,Heat Flow (%)\n{rows_of(sweep(30, 180))}")
    expect refused.status() == 422 and refused.contains("The heat flow must be in")
    expect linked_runs(get("/")).is_empty()
  })
}

// The three ramps, each under its own headings. The heats are in W/g.
fn reheaded(headings: [Str; 3], zero: Degrees = 0, cooling_unit: Unit = :per_gram) -> Text {
  var export = ""
  for at, ramp in three_ramps() {
    export += headings[at] + rows_of(
      ramp.map(it => Point { ..it, temperature: it.temperature + zero }),
      if at == 1 { cooling_unit } else { :per_gram },
      opening: if headings[at].starts_with("Time") { "0," } else { "" },
    )
  }

  export
}

const bare_headings = "Temperature,Heat Flow\n"

test "repeated headings keep their units, with a space or a comma more, or after another table" {
  (units, zero) = each<(Str, Degrees)>(("°C", 0), ("K", 273.15))
  (middle, last) = each<(Text, Text)>(
    ("", "Temperature,Heat Flow \n"),
    ("", "Temperature,Heat Flow,\n"),
    ("Time,{bare_headings}min,{units},W/g\n", bare_headings),
  )

  export = reheaded(["{bare_headings}{units},W/g\n", middle, last], zero)
  with_server(() => expect_second_heat(export))
}

test "headings with no unit are refused, with their line, after tables in different units" {
  export = reheaded(
    ["{bare_headings}°C,W/g\n", "Time,{bare_headings}min,°C,mW\n", bare_headings],
    cooling_unit: :milliwatts,
  )

  with_server(() => expect_refused_at(export, 2_257))
}
