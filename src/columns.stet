// Where a table has its temperatures and heat flows, and the units that they're in.
import csv
import ./cells { words }
import ./units { FlowUnit, Said, TemperatureUnit, Unit }

// One of the two columns that are read.
pub data Column<U> {
  at: Size,
  said: Said<U>,
  usual: U,  // its unit if the export says nothing
}

// The unit that its readings are in, if that can be told.
pub fn Column.unit<U: Unit>(self) -> U? {
  match @said {
    :nothing => @usual
    :known(unit) => unit
    :unknown | :words | :several => none
  }
}

fn Column.known_unit_in<U: Unit>(self, row: [Text]) -> U? {
  :known(unit) = units.in_row<U>(row, @at) else return none
  unit
}

fn Column.finds_another_unit<U: Unit>(self, row: [Text]) -> Bool {
  @known_unit_in(row) is some(found) and some(found) != @unit()
}

// A cell that says nothing leaves the heading's unit.
fn Column.read_unit<U: Unit>(edit self, row: [Text], is_a_row_of_units: Bool) {
  match units.in_row<U>(row, @at) {
    :nothing => {}
    :words if is_a_row_of_units => @said = :unknown
    said => @said = said
  }
}

pub data Columns {
  separator: csv.Separator,
  count: Size,  // of all of the table's columns
  temperature: Column<TemperatureUnit>,
  flow: Column<FlowUnit>,
}

pub fn Columns.has_units(self) -> Bool {
  not (@temperature.said is :unknown | :words or @flow.said is :unknown | :words)
}

// A note such as "DSC run, temperature sweep" passes for headings, but has words in place of units.
pub fn Columns.may_be_a_note(self) -> Bool { @temperature.said is :words or @flow.said is :words }

// Whether a row has a unit that we know under either heading, which shows that it isn't a note.
pub fn Columns.finds_a_unit(self, row: [Text]) -> Bool {
  @temperature.known_unit_in(row) is not none or @flow.known_unit_in(row) is not none
}

// Takes the units from a row of their own.
pub fn Columns.read_units(edit self, row: [Text]) {
  is_a_row_of_units = @finds_a_unit(row)
  @temperature.read_unit(row, is_a_row_of_units)
  @flow.read_unit(row, is_a_row_of_units)
}

// Whether a row has a known unit under either heading that isn't the one in use.
pub fn Columns.finds_another_unit(self, row: [Text]) -> Bool {
  @temperature.finds_another_unit(row) or @flow.finds_another_unit(row)
}

// Whether a row names two things in these columns, as another table's headings would. A ruled line
// or a gap in the readings, such as "NaN,NaN", doesn't.
pub fn Columns.are_named_in(self, row: [Text]) -> Bool {
  first = words(row.get(@temperature.at) else return false)
  second = words(row.get(@flow.at) else return false)
  not first.is_empty() and not second.is_empty() and first != second
}
