// Finds the temperature and heat flow columns of an export by their headings, and converts their
// units.
import csv
import ./sample { Milligrams }
import ./cells { words }

pub type TemperatureUnit = celsius | kelvin | fahrenheit

pub table FlowUnit    | milliwatts: F64 | is_per_gram: Bool {
  microwatts          | 0.001           | false
  milliwatts_total    | 1.0             | false
  watts               | 1e3             | false
  milliwatts_per_gram | 1.0             | true
  watts_per_gram      | 1e3             | true
}

// What an export says of a column's unit.
pub type Said<U> =
  | nothing
  | known(U)
  | unknown  // such as an uncalibrated µV
  | words    // which may be an unknown unit, or only part of a note
  | several  // Its table says nothing, and earlier ones gave different units.

pub data Columns {
  separator: csv.Separator,
  count: Size,
  names: List<Text>,  // the headings, without their spaces, punctuation or empty cells
  temperature_at: Size,
  temperatures: List<Size>,    // where each temperature is
  temperature_rank: Size = 0,  // which of those is read, if its heading doesn't say
  temperature_unit: Said<TemperatureUnit>,
  flow_at: Size,
  flow_unit: Said<FlowUnit>,
  is_per_gram: Bool,  // as a heading such as "Normalized Heat Flow" says, even with no unit
}

const comment_marks = ascii_set("#% ")

// These may stand beside a unit, and don't change it.
const filler: [Str] = ["deg", "degrees", "per", "endo", "exo", "up", "down"]
const per_gram_words: [Str] = ["normalized", "normalised", "specific"]

// Before a name, one of these shows that the words there may give a unit other than the default.
const temperature_unit_words: [Str] = ["k", "kelvin", "f", "degf", "uv", "mv"]

const flow_unit_words: [Str] = [
  "uw", "w", "kw", "g", "mg", "kg", "uv", "mv", "v", "mcal", "cal", "mj", "j", "%",
]

pub fn TemperatureUnit.to_celsius(self, reading: F64) -> F64 {
  match self {
    :celsius => reading
    :kelvin => reading - 273.15
    :fahrenheit => (reading - 32.0) / 1.8
  }
}

pub fn FlowUnit.to_watts_per_gram(self, reading: F64, mass: Milligrams) -> F64 {
  reading * @milliwatts / if @is_per_gram { 1000.0 } else { F64(mass) }
}

// A quick test that most lines fail.
pub fn may_be_headings(line: Str) -> Bool { line.lower_ascii().contains("temp") }

// Returns the columns that this line heads, or none if it isn't a row of headings.
pub fn Columns.headed_by(line: Str) -> Columns? {
  for separator in cells.separators {
    row = cells.split(line, separator)
    headings = row.map(cell => words(cell))
    first_flow_at = headings.find_where(heading => is_flow(heading)) else continue

    // Some instruments give the programmed temperature first, and the sample's own after it.
    temperature_at = headings.find_where(
      heading => is_temperature(heading) and heading.has("sample")
    )
      else headings.find_where(heading => is_temperature(heading))
      else continue
    if temperature_at == first_flow_at { continue }

    places = List.filled_by(headings.size, at => Size(at))
    flow_at = places.first_where(at => {
      at != temperature_at and is_flow(headings[at]) and not is_last_resort(headings[at])
    }) else first_flow_at

    return Columns {
      separator,
      count: headings.size,
      names: headings.map(heading => heading.join("")).filter(name => name != ""),
      temperature_at,
      temperatures: places.filter(at => at != flow_at and is_temperature(headings[at])),
      temperature_unit: temperature_unit_of_heading(row[temperature_at]),
      flow_at,
      flow_unit: flow_unit_of_heading(row[flow_at]),
      is_per_gram: headings[flow_at].any(word => per_gram_words.has(word)),
    }
  }

  none
}

// If no temperature's heading says that it's the sample's, the line `above` may. Headings that
// repeat the `latest` ones needn't repeat that line.
pub fn Columns.prefer_sample(edit self, line: Str, above: Str, latest: Columns?) {
  if @temperatures.size < 2 { return }
  (row, upper) = (cells.split(line, @separator), cells.split(above, @separator))
  if words(row[@temperature_at]).has("sample") { return }

  rank = @temperatures.find_where(at => upper.get(at) is some(cell) and words(cell).has("sample"))
    else if latest is some(it) and it.names == @names { it.temperature_rank } else { 0 }
  @temperature_at = @temperatures.get(rank) else return
  @temperature_rank = rank
  @temperature_unit = temperature_unit_of_heading(row[@temperature_at])
}

pub fn Columns.has_units(self) -> Bool {
  not (@temperature_unit is :unknown | :words or @flow_unit is :unknown | :words)
}

// A note such as "DSC run, temperature sweep" passes for headings, but has words in place of units.
pub fn Columns.may_be_a_note(self) -> Bool { @temperature_unit is :words or @flow_unit is :words }

// The units that readings are in, where those can be told.
pub fn Columns.units(self) -> (TemperatureUnit?, FlowUnit?) {
  usual_flow: FlowUnit = if @is_per_gram { :watts_per_gram } else { :milliwatts_total }
  (@temperature_unit.or_usual(:celsius), @flow_unit.or_usual(usual_flow))
}

fn Said.or_usual<U: Copy>(self, usual: U) -> U? {
  match self {
    :nothing => usual
    :known(unit) => unit
    :unknown | :words | :several => none
  }
}

// Whether a row has a unit that we know under either heading, which shows that it isn't a note.
pub fn Columns.finds_a_unit(self, row: [Text]) -> Bool {
  (unit_at(row, @temperature_at) is some(degrees) and temperature_unit(degrees) is :known(_))
    or (unit_at(row, @flow_at) is some(power) and flow_unit(power) is :known(_))
}

// Takes the units from a row of their own. A cell that names none leaves its heading's.
pub fn Columns.read_units(edit self, row: [Text]) {
  is_sure = @finds_a_unit(row)
  if unit_at(row, @temperature_at) is some(unit) {
    said = temperature_unit(unit)
    @temperature_unit = if is_sure and said is :words { :unknown } else { said }
  }

  if unit_at(row, @flow_at) is some(unit) {
    said = flow_unit(unit)
    @flow_unit = if is_sure and said is :words { :unknown } else { said }
  }
}

// Whether a row has a known unit under either heading that isn't the one in use.
pub fn Columns.finds_another_unit(self, row: [Text]) -> Bool {
  (unit_at(row, @temperature_at) is some(degrees)
      and temperature_unit(degrees) is :known(scale)
      and some(scale) != @units().0)
    or (unit_at(row, @flow_at) is some(power)
      and flow_unit(power) is :known(unit)
      and some(unit) != @units().1)
}

// Whether a row names two things in these columns, as another table's headings would. A ruled line
// or a gap in the readings, such as "NaN,NaN", doesn't.
pub fn Columns.are_named_in(self, row: [Text]) -> Bool {
  first = words(row.get(@temperature_at) else return false)
  second = words(row.get(@flow_at) else return false)
  not first.is_empty() and not second.is_empty() and first != second
}

pub fn Columns.fit(self, row: [Text]) -> Bool { row.size >= @count and not @has_extra_cells(row) }

pub fn Columns.has_extra_cells(self, row: [Text]) -> Bool {
  row.size > @count and row[@count..].any(cell => cell != "")
}

// Whether a row has the same under both headings, as a gap in the readings does.
pub fn Columns.have_the_same_in(self, row: [Text]) -> Bool {
  row.get(@temperature_at) == row.get(@flow_at)
}

fn unit_at(row: [Text], at: Size) -> List<Text>? {
  cell = try row.get(at)

  // A % that only begins a line marks a comment, and isn't a unit.
  is_marked = at == 0 and cell.starts_with("%") and (cell != "%" or row.size == 1)
  unit = words(if is_marked { cell.trim_chars("%") } else { cell })
  if unit.all(word => filler.has(word)) { none } else { unit }
}

fn is_temperature(heading: [Text]) -> Bool { after_temperature(heading) is not none }

fn is_flow(heading: [Text]) -> Bool { after_flow(heading) is not none }

// Neither a non-reversing heat flow nor the reference's shows the sample's glass transition.
fn is_last_resort(heading: [Text]) -> Bool {
  spaced = " {heading.join(" ")} ".replace(" non ", " non")
  [" nonrev ", " nonreversing ", " reference "].any(word => spaced.contains(word))
}

// Returns the words that follow the name in a temperature's heading.
fn after_temperature(heading: [Text]) -> [Text]? {
  heading[(try heading.find_where(word => word is "temp" | "temperature")) + 1..]
}

// Returns the words that follow the name in a heat flow's heading.
fn after_flow(heading: [Text]) -> [Text]? {
  if heading.any(word => word.starts_with("deriv") or word == "baseline") { return none }
  for at, word in heading {
    if word is "dsc" | "heatflow" or (word == "flow" and at > 0 and heading[at - 1] == "heat") {
      return heading[at + 1..]
    }
  }

  none
}

fn unit_name(unit: [Text]) -> Text { unit.filter(word => not filler.has(word)).join("/") }

// Returns those of the words before a heading's name that give its unit: any in the brackets that
// it opens with, or all of them if the others have one of `unit_words`.
fn leading_unit(cell: Str, before: [Text], unit_words: [Str]) -> List<Text> {
  plain = cell.trim_chars(comment_marks).replace("[", "(").replace("]", ")")
  bracketed = Set.of(words(plain.strip_prefix("(")?.cut(')').0 else ""))
  has_bare_unit = before.any(word => unit_words.has(word) and not bracketed.has(word))
  before.filter(word => {
    is_label = word == "sample" or word.to_u64() is not none
    not per_gram_words.has(word) and (has_bare_unit or (bracketed.has(word) and not is_label))
  })
}

// The unit after a name decides, unless a known one before it disagrees.
fn either_unit<U: Equal + Copy>(
  leading: [Text],
  trailing: [Text],
  unit_of: fn([Text]) -> Said<U>,
) -> Said<U> {
  if unit_name(trailing).is_empty() { return unit_of(leading) }
  if unit_of(leading) is not :known(_) { return unit_of(trailing) }
  if unit_of(leading) == unit_of(trailing) { unit_of(trailing) } else { :unknown }
}

fn temperature_unit_of_heading(cell: Str) -> Said<TemperatureUnit> {
  heading = words(cell)
  after = after_temperature(heading) else panic("it's a temperature's heading")
  leading = leading_unit(cell, heading[..heading.size - after.size - 1], temperature_unit_words)
  either_unit(leading, after.filter(word => word != "sample"), unit => temperature_unit(unit))
}

fn temperature_unit(unit: [Text]) -> Said<TemperatureUnit> {
  match unit_name(unit) {
    "" => :nothing
    "c" | "degc" | "celsius" => :known(:celsius)
    "k" | "kelvin" => :known(:kelvin)
    "f" | "degf" => :known(:fahrenheit)
    else => if is_made_of(unit, temperature_unit_words) { :unknown } else { :words }
  }
}

fn flow_unit_of_heading(cell: Str) -> Said<FlowUnit> {
  heading = words(cell)
  after = after_flow(heading) else panic("it's a heat flow's heading")
  before = heading[..heading.size - after.size - 1].filter(word => word != "heat")
  leading = leading_unit(cell, before, flow_unit_words)
  trailing = after.filter(word => word != "sample" and not per_gram_words.has(word))
  either_unit(leading, trailing, unit => flow_unit(unit))
}

fn flow_unit(unit: [Text]) -> Said<FlowUnit> {
  match unit_name(unit) {
    "" => :nothing
    "uw" => :known(:microwatts)
    "mw" => :known(:milliwatts_total)
    "w" => :known(:watts)
    "mw/g" | "uw/mg" => :known(:milliwatts_per_gram)
    "w/g" | "mw/mg" => :known(:watts_per_gram)
    else => if is_made_of(unit, flow_unit_words) { :unknown } else { :words }
  }
}

fn is_made_of(unit: [Text], unit_words: [Str]) -> Bool {
  unit.all(word => unit_words.has(word) or filler.has(word))
}
