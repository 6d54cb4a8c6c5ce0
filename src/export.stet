// Reads the points in an instrument's export: a table of delimited text, with any notes around it.
import csv
import ./columns { Columns }
import ./curve { Celsius, Degrees, Flow, LastDigit, Point, WattsPerGram }
import ./headings { Headings }
import ./precedent { Precedent, Settled }
import ./sample { Milligrams }
import ./cells

pub const max_points = 1_000_000
pub const max_line_bytes = 100_000

// Besides spaces, these may separate readings that would otherwise be skipped as notes.
const other_separators: [csv.Separator] = ['\t', ';', ',', '|']

pub type Unreadable =
  | no_headings
  | no_readings
  | too_many_points
  | unknown_temperature_unit
  | unknown_flow_unit
  | long_line(Int)
  | damaged_row(Int)
  | misfit_rows(Int)
  | unclear_headings(Int)
  | unclear_units(Int)
  | changed_separator(Int)
  | mixed_decimal_marks(Int)
  | out_of_range(Int)

// The points are in the order that they were measured, and the last digit is the finest of theirs.
pub data Readings { points: List<Point>, last_digit: LastDigit }

data Reading { point: Point, last_digit: LastDigit }

// An export with several segments may repeat its headings, and each table is read by its own.
pub fn parse(export: [u8], mass: Milligrams) -> Readings {
  text = with_line_feeds(decode(export))
  var points = List<Point>(), current: Table? = none, line_number = 0
  var last_digit = F64.infinity(), precedent = Precedent(), previous: Str = ""
  for line in text.split('\n') {
    line_number += 1
    above = replace(edit previous, line)
    if line.is_blank() { continue }
    if line.size > max_line_bytes { fail Unreadable.long_line(line_number) }

    if headings.may_be_in(line)
        and current?.has_row(line) != some(true)
        and Headings.read(line, above) is some(found) {
      if edit current is some(ended) {
        ended.pass_over(line, cells.split(line, ended.columns.separator), line_number)
        ended.check_nothing_was_skipped()
        precedent.add(ended.headed, ended.columns, ended.is_more_than_a_note())
      }

      headed = precedent.settle(found)
      current = Table {
        headings: line,
        headings_line: line_number,
        is_first: current is none,
        headed,
        columns: headed.columns,
      }

      continue
    }

    edit open = current else continue
    reading = open.read_line(line, line_number, mass) else continue
    if points.size == max_points { fail Unreadable.too_many_points }
    points.push(reading.point)
    last_digit = min(last_digit, reading.last_digit)
  }

  last = current else fail Unreadable.no_headings
  last.check_nothing_was_skipped()
  if points.is_empty() { fail Unreadable.no_readings }
  Readings { points, last_digit }
}

// The lines from one row of headings to the next.
type Table {
  headings: Text,
  headings_line: Int,
  is_first: Bool,
  headed: Settled,
  columns: Columns,  // the same, with the units that a row below the headings gives
  has_units_row: Bool = false,
  has_readings: Bool = false,
  has_skipped_numbers: Bool = false,
  has_decimal_points: Bool = false,
  has_decimal_commas: Bool = false,
  other_headings_line: Int? = none,
  other_separator_line: Int? = none,
  misfits: Misfits? = none,
}

// The rows of numbers since the last reading that don't fit the headings. One may be a note, or a
// last row that was cut short. Two could be a heat.
data Misfits { first_line: Int, are_readings: Bool }

// Whether a line is a reading, even one that's partly blank or is commented out. Its labels may
// have the words of headings.
fn Table.has_row(self, line: Str) -> Bool {
  row = cells.split(line.trim_prefix("#"), @columns.separator)
  has_both_numbers(row, @columns) or (@columns.fit(row) and read_row(row, @columns) is :incomplete)
}

fn Table.is_more_than_a_note(self) -> Bool { @has_readings or @has_units_row }

// Returns the line's reading, if it has one.
fn Table.read_line(edit self, line: Str, line_number: Int, mass: Milligrams) -> Reading? {
  row = cells.split(line, @columns.separator)
  is_comment = line.starts_with("#")
  match if is_comment { Row.words } else { read_row(row, @columns) } {
    :numbers(temperature, flow) => {
      if @other_separator_line is some(other) { fail Unreadable.changed_separator(other) }
      @check_rows_fit()
      @misfits = none

      // Nothing tells a note in the table from the headings of a different one.
      if @other_headings_line is some(other) { fail Unreadable.unclear_headings(other) }
      if @columns.temperature.said is :several or @columns.flow.said is :several {
        fail Unreadable.unclear_units(@headings_line)
      }

      @check_decimal_marks(row, line_number)
      @has_readings = true
      return to_reading(temperature, flow, last_place(row[@columns.flow.at]), @columns, mass)
        else fail Unreadable.out_of_range(line_number)
    }
    :words => if not @has_readings {
      @read_units(row, is_comment)
    } else if ((not is_comment or @headings.starts_with("#")) and @columns.are_named_in(row))
        or @columns.finds_another_unit(row) {
      @other_headings_line = line_number
    }

    // A row that fits the headings may leave a reading blank.
    :incomplete => if row.size == @columns.count { return none }

    // A note such as "DSC run, temperature sweep" passes for headings, but has no units.
    :damaged => if @columns.has_units() { fail Unreadable.damaged_row(line_number) }
  }

  @pass_over(line, row, line_number)

  // Until the table has a reading, its headings may be only a note.
  if not is_comment and @other_separator_line is none and @has_other_separator(line, row) {
    if @has_readings { fail Unreadable.changed_separator(line_number) }
    @other_separator_line = line_number
  }

  none
}

// Keeps track of the numbers in a line that gave no reading.
fn Table.pass_over(edit self, line: Str, row: [Text], line_number: Int) {
  if line.starts_with("#") { return }
  is_gap =
    @columns.fit(row) and (@columns.have_the_same_in(row) or read_row(row, @columns) is :incomplete)
  if (is_gap and @has_readings) or not has_two_numbers(line) { return }
  @has_skipped_numbers = true
  if is_gap { return }
  @misfits = Misfits {
    first_line: @misfits?.first_line else line_number,
    are_readings: @misfits is not none or has_both_numbers(row, @columns),
  }
}

fn Table.check_rows_fit(self) {
  if @misfits is some(rows) and rows.are_readings { fail Unreadable.misfit_rows(rows.first_line) }
}

// Whether a line that gave no reading looks like one when it's split another way: it has numbers
// under both headings, or it has nothing else.
fn Table.has_other_separator(self, line: Str, row: [Text]) -> Bool {
  if not line.bytes.any(byte => byte.is_digit()) { return false }

  // The table's own row may stop short, even after one number with a decimal comma.
  if has_only_numbers(row) and (row.size > 1 or @has_decimal_commas) { return false }

  var splits = other_separators
    .filter(separator => separator != @columns.separator and line.has(separator))
    .map(separator => cells.split(line, separator))
  splits.push(line.words().map(word => Text(word)))
  splits.any(other => {
    read_row(other, @columns) is :numbers(_, _)
      or (has_only_numbers(other) and other.count(cell => cell != "") >= 2)
  })
}

fn has_only_numbers(row: [Text]) -> Bool {
  row.all(cell => cell.is_empty() or cells.number(cell) is not none)
}

// If the readings have both points and commas, one of those separates thousands.
fn Table.check_decimal_marks(edit self, row: [Text], line_number: Int) {
  for at in [@columns.temperature.at, @columns.flow.at] {
    if row[at].has('.') { @has_decimal_points = true }
    if row[at].has(',') { @has_decimal_commas = true }
  }

  if @has_decimal_points and @has_decimal_commas {
    fail Unreadable.mixed_decimal_marks(line_number)
  }
}

// If a table has numbers but no readings, its headings may be only a note, which hides the rest of
// the table before it. A note above the first table hides nothing.
fn Table.check_nothing_was_skipped(self) {
  if not (@has_readings or @is_first) {
    if @has_skipped_numbers { fail Unreadable.unclear_headings(@headings_line) }
    if @other_separator_line is some(other) { fail Unreadable.changed_separator(other) }
  }

  if @is_more_than_a_note() or not @headed.columns.may_be_a_note() { @check_rows_fit() }
}

fn has_two_numbers(line: Str) -> Bool {
  cells.separators.any(separator => {
    line.has(separator)
      and cells.split(line, separator).count(cell => cells.number(cell) is not none) >= 2
  })
}

// Until there's a row of units, any row but a comment may be one, with units that we don't know.
fn Table.read_units(edit self, row: [Text], is_comment: Bool) {
  if @columns.finds_a_unit(row) {
    @columns.read_units(row)
    @has_units_row = true
  } else if not is_comment and not @has_units_row {
    @columns.read_units(row)
  }
}

// Instruments write UTF-8, Latin-1, or UTF-16 with a byte-order mark.
fn decode(export: [u8]) -> Text {
  match export {
    [0xff, 0xfe, ..] => Text.from_utf16(export[2..].chunks(2).filter_map(pair => pair.le16(0)))
    [0xfe, 0xff, ..] => Text.from_utf16(export[2..].chunks(2).filter_map(pair => pair.be16(0)))
    else => if export.utf8() is some(text) {
      text.trim_prefix("\u{feff}")
    } else {
      Text.from_latin1(export)
    }
  }
}

// A line may end in CR, LF or both, and a file that was converted twice has two CRs.
fn with_line_feeds(take text: Text) -> Text {
  if not text.has('\r') { return text }
  text.replace("\r\r\n", "\n").replace("\r\n", "\n").replace("\r", "\n")
}

type Cell = number(F64) | blank | words
type Row = numbers(F64, F64) | words | incomplete | damaged

fn read_row(row: [Text], layout: Columns) -> Row {
  match (read_cell(row, layout.temperature.at), read_cell(row, layout.flow.at)) {
    (:number(temperature), :number(flow)) => {
      // Decimal commas between commas would shift the columns, and still look like numbers.
      if layout.has_extra_cells(row) { :damaged } else { :numbers(temperature, flow) }
    }
    (:number(_), :words) | (:words, :number(_)) => :damaged
    (:number(_), :blank) | (:blank, :number(_)) => :incomplete
    else => :words
  }
}

fn has_both_numbers(row: [Text], layout: Columns) -> Bool {
  [layout.temperature.at, layout.flow.at].all(at => read_cell(row, at) is :number(_))
}

fn read_cell(row: [Text], at: Size) -> Cell {
  cell = row.get(at) else return :blank
  if cell.is_empty() { return :blank }
  :number(cells.number(cell) else return :words)
}

// What a 1 in a number's last place is worth, such as 0.01 for "-2,50" or for "2.5e-1".
fn last_place(number: Str) -> F64 {
  (digits, exponent) = number.cut(if number.has('E') { 'E' } else { 'e' })
  decimals = digits.cut(if digits.has(',') { ',' } else { '.' }).1?.size else 0
  one: Text = if decimals == 0 { "1" } else { "0.{"0".repeat(decimals - 1)}1" }

  // Only a zero can be written to a place that's too large for a float.
  "{one}e{exponent else "0"}".to_float() else F64.infinity()
}

// Returns none if a reading is out of range.
fn to_reading(
  temperature: F64,
  flow: F64,
  place: F64,
  layout: Columns,
  mass: Milligrams,
) -> Reading? {
  temperature_unit = layout.temperature.unit() else fail Unreadable.unknown_temperature_unit
  flow_unit = layout.flow.unit() else fail Unreadable.unknown_flow_unit
  degrees = try Degrees.from_float(temperature_unit.to_celsius(temperature), :half_even)
  specific_flow = try Flow.from_float(flow_unit.to_watts_per_gram(flow, mass), :half_even)
  Reading {
    point: Point { temperature: try Celsius.of(degrees), flow: try WattsPerGram.of(specific_flow) },
    last_digit: flow_unit.to_watts_per_gram(place, mass),
  }
}
