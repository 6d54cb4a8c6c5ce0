// Reads one of an export's tables, which runs from a row of headings to the next. Notes are passed
// over, but the export is refused wherever that might lose a reading or misread one.
import ./cells
import ./columns { Columns }
import ./curve { Celsius, Degrees, Flow, LastDigit, Point, WattsPerGram }
import ./export { Unreadable }
import ./line { Row }
import ./precedent { Precedent, Settled }
import ./sample { Milligrams }

pub data Reading { point: Point, last_digit: LastDigit }

pub type Table {
  opening: Opening,
  pub readonly columns: Columns,  // with any units that a row below the headings has given
  progress: Progress = :only_headings,
  decimal_marks: DecimalMarks = DecimalMarks {},
  skipped: Skipped = Skipped {},
}

// The row of headings that begins a table.
pub data Opening { settled: Settled, line_number: Int, is_a_comment: Bool, is_first: Bool }

type Progress = only_headings | has_units | has_readings

data DecimalMarks { has_points: Bool = false, has_commas: Bool = false }

// What's in doubt about the rows that were passed over. A later reading or the table's end decides
// whether it refuses the export.
data Skipped {
  has_numbers: Bool = false,
  misfits: Misfits? = none,
  other_headings_line: Int? = none,
  other_separator_line: Int? = none,
}

// The rows of numbers since the last reading that are neither readings nor gaps. One may be a note,
// or a last row that was cut short. But two could be a heat, and an overfull one is a reading.
data Misfits { first_line: Int, refuse_the_export: Bool }

pub fn Table.new(take opening: Opening) -> Table {
  Table { columns: opening.settled.columns, opening }
}

// Returns the row's reading, if it has one.
pub fn Table.read(edit self, row: Row, mass: Milligrams) -> Reading? {
  match row.kind {
    :reading(temperature, flow) => {
      @admit_reading(row)
      return to_reading(temperature, flow, row, @columns, mass)
        else fail Unreadable.out_of_range(row.line_number)
    }

    // It has exactly the headings' cells, so it's surely one of this table's rows.
    :gap(:one_blank) => return none
    :gap(:padded) | :partial => {}
    :comment | :words | :gap(:placeholder) => @read_words(row)

    // A note such as "DSC run, temperature sweep" passes for headings, but has no units.
    :damaged | :overfull => if @columns.has_units() { fail Unreadable.damaged_row(row.line_number) }
  }

  @note_numbers(row)
  @note_separator(row)
  none
}

fn Table.admit_reading(edit self, row: Row) {
  @check_separator()
  @check_misfits()
  @skipped.misfits = none

  // Nothing tells a note in the table from the headings of a different one.
  if @skipped.other_headings_line is some(other) { fail Unreadable.unclear_headings(other) }
  if @columns.temperature.said is :several or @columns.flow.said is :several {
    fail Unreadable.unclear_units(@opening.line_number)
  }

  for at in [@columns.temperature.at, @columns.flow.at] {
    if row.cells[at].has('.') { @decimal_marks.has_points = true }
    if row.cells[at].has(',') { @decimal_marks.has_commas = true }
  }

  // If the readings have both, one of them separates thousands.
  if @decimal_marks.has_points and @decimal_marks.has_commas {
    fail Unreadable.mixed_decimal_marks(row.line_number)
  }

  @progress = :has_readings
}

// Above the readings, words may be units. Among them, they may begin another kind of table.
fn Table.read_words(edit self, row: Row) {
  is_a_comment = row.kind is :comment
  if @progress is :has_readings {
    may_be_headings = not is_a_comment or @opening.is_a_comment
    if (may_be_headings and @columns.are_named_in(row.cells))
        or @columns.finds_another_unit(row.cells) {
      @skipped.other_headings_line = row.line_number
    }
  } else if @columns.finds_a_unit(row.cells) {
    @columns.read_units(row.cells)
    @progress = :has_units
  } else if @progress is :only_headings and not is_a_comment {
    // Until there's a row of units, any row may be one, with units that we don't know.
    @columns.read_units(row.cells)
  }
}

fn Table.note_numbers(edit self, row: Row) {
  // Skipped numbers only count against a table with no readings, so a later gap needn't be split.
  is_a_gap = row.kind is :gap(_)
  if row.kind is :comment or (is_a_gap and @progress is :has_readings) { return }
  if not row.has_two_numbers() { return }

  @skipped.has_numbers = true
  if is_a_gap { return }
  @skipped.misfits = Misfits {
    first_line: @skipped.misfits?.first_line else row.line_number,
    refuse_the_export: @skipped.misfits is not none or row.kind is :overfull,
  }
}

fn Table.note_separator(edit self, row: Row) {
  if row.kind is :comment or @skipped.other_separator_line is not none { return }
  if not row.has_other_separator(@columns, @decimal_marks.has_commas) { return }
  @skipped.other_separator_line = row.line_number

  // Until the table has a reading, its headings may be only a note.
  if @progress is :has_readings { @check_separator() }
}

// Ends the table, and adds it to the precedent for `next`, the row that's taken for new headings.
pub fn Table.end_before(edit self, next: Row, edit precedent: Precedent) {
  @note_numbers(next)
  @end()
  precedent.add(@opening.settled, @columns, is_a_table: @progress is not :only_headings)
}

// Refuses the export if the rows that were passed over may have been readings.
pub fn Table.end(self) {
  // Its headings were just a note above the real ones, where any numbers may stand.
  is_a_note = @progress is :only_headings and @opening.settled.columns.may_be_a_note()
  if is_a_note and @opening.is_first { return }

  // Later headings that have no readings may be a note inside the table before. Any numbers below
  // them would be the rest of that table's readings.
  if @progress is not :has_readings and not @opening.is_first {
    if @skipped.has_numbers { fail Unreadable.unclear_headings(@opening.line_number) }
    @check_separator()
  }

  @check_misfits()
}

fn Table.check_separator(self) {
  if @skipped.other_separator_line is some(other) { fail Unreadable.changed_separator(other) }
}

fn Table.check_misfits(self) {
  if @skipped.misfits is some(rows) and rows.refuse_the_export {
    fail Unreadable.misfit_rows(rows.first_line)
  }
}

// Returns none if a reading is out of range.
fn to_reading(
  temperature: F64,
  flow: F64,
  row: Row,
  columns: Columns,
  mass: Milligrams,
) -> Reading? {
  temperature_unit = columns.temperature.unit() else fail Unreadable.unknown_temperature_unit
  flow_unit = columns.flow.unit() else fail Unreadable.unknown_flow_unit
  degrees = try Degrees.from_float(temperature_unit.to_celsius(temperature), :half_even)
  specific_flow = try Flow.from_float(flow_unit.to_watts_per_gram(flow, mass), :half_even)
  Reading {
    point: Point { temperature: try Celsius.of(degrees), flow: try WattsPerGram.of(specific_flow) },
    last_digit: flow_unit.to_watts_per_gram(cells.last_place(row.cells[columns.flow.at]), mass),
  }
}
