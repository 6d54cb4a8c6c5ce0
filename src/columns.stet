// Finds the temperature and heat flow columns of an export by their headings, and converts their
// units.
import csv
import ./sample { Milligrams }

pub type TemperatureUnit = celsius | kelvin | fahrenheit

pub table FlowUnit    | milliwatts: F64 | is_per_gram: Bool {
  microwatts          | 0.001           | false
  milliwatts_total    | 1.0             | false
  watts               | 1e3             | false
  milliwatts_per_gram | 1.0             | true
  watts_per_gram      | 1e3             | true
}

// A unit is none if the export names one that we don't know, such as an uncalibrated µV.
pub data Columns {
  separator: csv.Separator,
  count: Size,
  temperature_at: Size,
  temperature_unit: TemperatureUnit?,
  flow_at: Size,
  flow_unit: FlowUnit?,
}

pub const separators: [csv.Separator] = ['\t', ';', ',']
const punctuation = ascii_set_where(c => not c.is_letter() and not c.is_digit())

// These may stand beside a unit, and don't change it.
const filler: [Str] = ["deg", "degrees", "per", "endo", "exo", "up", "down"]
const per_gram_words: [Str] = ["normalized", "normalised", "specific"]

pub fn TemperatureUnit.to_celsius(self, reading: F64) -> F64 {
  match self {
    :celsius => reading
    :kelvin => reading - 273.15
    :fahrenheit => (reading - 32.0) / 1.8
  }
}

pub fn FlowUnit.to_watts_per_gram(self, reading: F64, mass: Milligrams) -> F64 {
  reading * @milliwatts / if @is_per_gram { 1000.0 } else { F64(mass) }
}

// Returns the columns that this line heads, or none if it isn't a row of headings.
pub fn Columns.headed_by(line: Str) -> Columns? {
  if not line.lower_ascii().contains("temp") { return none }
  for separator in separators {
    headings = cells(line, separator).map(cell => words(cell))
    flow_at = headings.find_where(heading => after_flow(heading) is not none) else continue

    // Some instruments give the programmed temperature first, and the sample's own after it.
    temperature_at = headings.find_where(
      heading => is_temperature(heading) and heading.has("sample")
    )
      else headings.find_where(heading => is_temperature(heading))
      else continue
    if temperature_at == flow_at { continue }

    return Columns {
      separator,
      count: headings.size,
      temperature_at,
      temperature_unit: temperature_unit_of_heading(headings[temperature_at]),
      flow_at,
      flow_unit: flow_unit_of_heading(headings[flow_at]),
    }
  }

  none
}

pub fn Columns.has_units(self) -> Bool { @temperature_unit is not none and @flow_unit is not none }

// Whether a row has a unit that we know under either heading, which shows that it isn't a note.
pub fn Columns.finds_a_unit(self, row: [Text]) -> Bool {
  (unit_at(row, @temperature_at) is some(degrees) and temperature_unit(degrees) is not none)
    or (unit_at(row, @flow_at) is some(power) and flow_unit(power) is not none)
}

// Takes the units from a row of their own. A cell that names none leaves its heading's.
pub fn Columns.read_units(edit self, row: [Text]) {
  if unit_at(row, @temperature_at) is some(unit) { @temperature_unit = temperature_unit(unit) }
  if unit_at(row, @flow_at) is some(unit) { @flow_unit = flow_unit(unit) }
}

// Whether a row names two things in these columns, as another table's headings would. A ruled line
// or a gap in the readings, such as "NaN,NaN", doesn't.
pub fn Columns.are_named_in(self, row: [Text]) -> Bool {
  first = words(row.get(@temperature_at) else return false)
  second = words(row.get(@flow_at) else return false)
  not first.is_empty() and not second.is_empty() and first != second
}

fn unit_at(row: [Text], at: Size) -> List<Text>? {
  unit = words(try row.get(at))
  if unit_name(unit).is_empty() { none } else { unit }
}

// Splits a line into trimmed cells. The notes around an export's table needn't be valid CSV, so a
// line with a stray quote is split at every separator.
pub fn cells(line: Str, separator: csv.Separator) -> List<Text> {
  if line.has('"') {
    rows = csv.rows(line, separator) catch csv.ParseError(_) { [] }
    if rows is [row] { return row.map(cell => Text(cell.trim())) }
  }

  line.split(separator).map(cell => Text(cell.trim()))
}

// Turns "DSC/(mW/mg)" into ["dsc", "mw", "mg"].
fn words(cell: Str) -> List<Text> {
  plain = cell.lower_ascii().replace("°", " ").replace("º", " ").replace("µ", "u").replace("μ", "u")
  plain.split_in(punctuation).filter(word => not word.is_empty()).map(word => Text(word))
}

fn is_temperature(heading: [Text]) -> Bool { after_temperature(heading) is not none }

// Returns the words that follow the name in a temperature's heading.
fn after_temperature(heading: [Text]) -> [Text]? {
  heading[(try heading.find_where(word => word is "temp" | "temperature")) + 1..]
}

// Returns the words that follow the name in a heat flow's heading.
fn after_flow(heading: [Text]) -> [Text]? {
  if heading.any(word => word.starts_with("deriv") or word == "baseline") { return none }
  for at, word in heading {
    if word is "dsc" | "heatflow" or (word == "flow" and at > 0 and heading[at - 1] == "heat") {
      return heading[at + 1..]
    }
  }

  none
}

fn unit_name(unit: [Text]) -> Text { unit.filter(word => not filler.has(word)).join("/") }

fn temperature_unit_of_heading(heading: [Text]) -> TemperatureUnit? {
  temperature_unit((try after_temperature(heading)).filter(word => word != "sample"))
}

fn temperature_unit(unit: [Text]) -> TemperatureUnit? {
  match unit_name(unit) {
    "" | "c" | "degc" | "celsius" => :celsius
    "k" | "kelvin" => :kelvin
    "f" | "degf" => :fahrenheit
    else => none
  }
}

fn flow_unit_of_heading(heading: [Text]) -> FlowUnit? {
  unit = (try after_flow(heading)).filter(word => word != "sample" and not per_gram_words.has(word))
  is_per_gram = heading.any(word => per_gram_words.has(word))
  if is_per_gram and unit_name(unit).is_empty() { :watts_per_gram } else { flow_unit(unit) }
}

fn flow_unit(unit: [Text]) -> FlowUnit? {
  match unit_name(unit) {
    "uw" => :microwatts
    "" | "mw" => :milliwatts_total
    "w" => :watts
    "mw/g" | "uw/mg" => :milliwatts_per_gram
    "w/g" | "mw/mg" => :watts_per_gram
    else => none
  }
}
