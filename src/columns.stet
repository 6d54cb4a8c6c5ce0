// Finds the temperature and heat flow columns of an export by their headings.
import csv
import ./units { FlowUnit, Said, TemperatureUnit, Unit }
import ./cells { words }

// One of the two columns that are read.
pub data Column<U> {
  at: Size,
  said: Said<U>,
  usual: U,  // its unit if the export says nothing
}

// The unit that its readings are in, if that can be told.
pub fn Column.unit<U: Unit>(self) -> U? {
  match @said {
    :nothing => @usual
    :known(unit) => unit
    :unknown | :words | :several => none
  }
}

fn Column.known_unit_in<U: Unit>(self, row: [Text]) -> U? {
  :known(unit) = units.in_row<U>(row, @at) else return none
  unit
}

fn Column.finds_another_unit<U: Unit>(self, row: [Text]) -> Bool {
  @known_unit_in(row) is some(found) and some(found) != @unit()
}

// A cell that says nothing leaves the heading's unit.
fn Column.read_unit<U: Unit>(edit self, row: [Text], is_a_row_of_units: Bool) {
  match units.in_row<U>(row, @at) {
    :nothing => {}
    :words if is_a_row_of_units => @said = :unknown
    said => @said = said
  }
}

pub data Columns {
  separator: csv.Separator,
  count: Size,
  names: List<Text>,           // the headings, without their spaces, punctuation or empty cells
  temperatures: List<Size>,    // where each temperature is
  temperature_rank: Size = 0,  // which of those is read, if its heading doesn't say
  temperature: Column<TemperatureUnit>,
  flow: Column<FlowUnit>,
}

// A quick test that most lines fail.
pub fn may_be_headings(line: Str) -> Bool { line.lower_ascii().contains("temp") }

// Returns the columns that this line heads, or none if it isn't a row of headings.
pub fn Columns.headed_by(line: Str) -> Columns? {
  for separator in cells.separators {
    row = cells.split(line, separator)
    headings = row.map(cell => words(cell))
    first_flow_at = headings.find_where(heading => is_flow(heading)) else continue

    // Some instruments give the programmed temperature first, and the sample's own after it.
    temperature_at = headings.find_where(
      heading => is_temperature(heading) and heading.has("sample")
    )
      else headings.find_where(heading => is_temperature(heading))
      else continue
    if temperature_at == first_flow_at { continue }

    places = List.filled_by(headings.size, at => Size(at))
    flow_at = places.first_where(at => {
      at != temperature_at and is_flow(headings[at]) and not is_last_resort(headings[at])
    }) else first_flow_at

    return Columns {
      separator,
      count: headings.size,
      names: headings.map(heading => heading.join("")).filter(name => name != ""),
      temperatures: places.filter(at => at != flow_at and is_temperature(headings[at])),
      temperature: temperature_column(row, temperature_at),
      flow: flow_column(row, flow_at),
    }
  }

  none
}

// If no temperature's heading says that it's the sample's, the line `above` may. Headings that
// repeat the `latest` ones needn't repeat that line.
pub fn Columns.prefer_sample(edit self, line: Str, above: Str, latest: Columns?) {
  if @temperatures.size < 2 { return }
  (row, upper) = (cells.split(line, @separator), cells.split(above, @separator))
  if words(row[@temperature.at]).has("sample") { return }

  rank = @temperatures.find_where(at => upper.get(at) is some(cell) and words(cell).has("sample"))
    else if latest is some(it) and it.names == @names { it.temperature_rank } else { 0 }
  @temperature = temperature_column(row, @temperatures.get(rank) else return)
  @temperature_rank = rank
}

pub fn Columns.has_units(self) -> Bool {
  not (@temperature.said is :unknown | :words or @flow.said is :unknown | :words)
}

// A note such as "DSC run, temperature sweep" passes for headings, but has words in place of units.
pub fn Columns.may_be_a_note(self) -> Bool { @temperature.said is :words or @flow.said is :words }

// Whether a row has a unit that we know under either heading, which shows that it isn't a note.
pub fn Columns.finds_a_unit(self, row: [Text]) -> Bool {
  @temperature.known_unit_in(row) is not none or @flow.known_unit_in(row) is not none
}

// Takes the units from a row of their own.
pub fn Columns.read_units(edit self, row: [Text]) {
  is_a_row_of_units = @finds_a_unit(row)
  @temperature.read_unit(row, is_a_row_of_units)
  @flow.read_unit(row, is_a_row_of_units)
}

// Whether a row has a known unit under either heading that isn't the one in use.
pub fn Columns.finds_another_unit(self, row: [Text]) -> Bool {
  @temperature.finds_another_unit(row) or @flow.finds_another_unit(row)
}

// Whether a row names two things in these columns, as another table's headings would. A ruled line
// or a gap in the readings, such as "NaN,NaN", doesn't.
pub fn Columns.are_named_in(self, row: [Text]) -> Bool {
  first = words(row.get(@temperature.at) else return false)
  second = words(row.get(@flow.at) else return false)
  not first.is_empty() and not second.is_empty() and first != second
}

pub fn Columns.fit(self, row: [Text]) -> Bool { row.size >= @count and not @has_extra_cells(row) }

pub fn Columns.has_extra_cells(self, row: [Text]) -> Bool {
  row.size > @count and row[@count..].any(cell => cell != "")
}

// Whether a row has the same under both headings, as a gap in the readings does.
pub fn Columns.have_the_same_in(self, row: [Text]) -> Bool {
  row.get(@temperature.at) == row.get(@flow.at)
}

fn is_temperature(heading: [Text]) -> Bool { after_temperature(heading) is not none }

fn is_flow(heading: [Text]) -> Bool { after_flow(heading) is not none }

// Neither a non-reversing heat flow nor the reference's shows the sample's glass transition.
fn is_last_resort(heading: [Text]) -> Bool {
  spaced = " {heading.join(" ")} ".replace(" non ", " non")
  [" nonrev ", " nonreversing ", " reference "].any(word => spaced.contains(word))
}

// Returns the words that follow the name in a temperature's heading.
fn after_temperature(heading: [Text]) -> [Text]? {
  heading[(try heading.find_where(word => word is "temp" | "temperature")) + 1..]
}

// Returns the words that follow the name in a heat flow's heading.
fn after_flow(heading: [Text]) -> [Text]? {
  if heading.any(word => word.starts_with("deriv") or word == "baseline") { return none }
  for at, word in heading {
    if word is "dsc" | "heatflow" or (word == "flow" and at > 0 and heading[at - 1] == "heat") {
      return heading[at + 1..]
    }
  }

  none
}

fn temperature_column(row: [Text], at: Size) -> Column<TemperatureUnit> {
  heading = words(row[at])
  after = after_temperature(heading) else panic("it's a temperature's heading")
  before = heading[..heading.size - after.size - 1]
  trailing = after.filter(word => word != "sample")
  Column { at, said: units.in_heading<TemperatureUnit>(row[at], before, trailing), usual: :celsius }
}

// A heading such as "Normalized Heat Flow" is per gram, even with no unit.
fn flow_column(row: [Text], at: Size) -> Column<FlowUnit> {
  heading = words(row[at])
  after = after_flow(heading) else panic("it's a heat flow's heading")
  before = heading[..heading.size - after.size - 1].filter(word => word != "heat")
  trailing = after.filter(word => word != "sample" and not units.means_per_gram(word))
  is_per_gram = heading.any(word => units.means_per_gram(word))
  Column {
    at,
    said: units.in_heading<FlowUnit>(row[at], before, trailing),
    usual: if is_per_gram { :watts_per_gram } else { :milliwatts_total },
  }
}
