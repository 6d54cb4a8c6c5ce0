// Reads the points in an instrument's export: a table of delimited text, with any notes around it.
import ./columns { Columns }
import ./curve { Celsius, Degrees, Flow, Point, WattsPerGram }
import ./sample { Milligrams }

pub const max_points = 1_000_000
pub const max_line_bytes = 100_000

pub type Unreadable =
  | no_headings
  | no_readings
  | too_many_points
  | unknown_temperature_unit
  | unknown_flow_unit
  | long_line(Int)
  | damaged_row(Int)
  | out_of_range(Int)

// Returns the export's points in the order that they were measured. An export with several
// segments may repeat its headings, and each table is read by its own.
pub fn read_points(export: [u8], mass: Milligrams) -> List<Point> {
  text = decode(export)
  var points = List<Point>(), current: Table? = none, line_number = 0
  for raw_line in text.split('\n') {
    line_number += 1
    if raw_line.is_blank() { continue }
    if raw_line.size > max_line_bytes { fail Unreadable.long_line(line_number) }

    line = raw_line.trim_suffix("\r")
    if Columns.headed_by(line) is some(headings) {
      current = Table(headings, current)
      continue
    }

    edit open = current else continue
    point = open.read_line(line, line_number, mass) else continue
    if points.size == max_points { fail Unreadable.too_many_points }
    points.push(point)
  }

  if current is none { fail Unreadable.no_headings }
  if points.is_empty() { fail Unreadable.no_readings }
  points
}

// The lines from one row of headings to the next.
type Table {
  headings: Columns,
  columns: Columns,  // the same, with any units from a row of their own
  has_units_row: Bool = false,
  has_readings: Bool = false,
}

// Headings that are repeated keep their units, unless they're given new ones.
fn Table.new(headings: Columns, previous: Table?) -> Table {
  if previous is some(last) and last.headings == headings {
    Table { headings, columns: last.columns }
  } else {
    Table { headings, columns: headings }
  }
}

// Returns the line's reading, if it has one.
fn Table.read_line(edit self, line: Str, line_number: Int, mass: Milligrams) -> Point? {
  row = columns.cells(line, @columns.separator)
  is_comment = line.starts_with("#")
  match if is_comment { Row.words } else { read_row(row, @columns) } {
    :numbers(temperature, flow) => {
      @has_readings = true
      return to_point(temperature, flow, @columns, mass)
        else fail Unreadable.out_of_range(line_number)
    }
    :words => if not @has_readings { @read_units(row, is_comment) }
    :incomplete => {}

    // A note such as "DSC run, temperature sweep" passes for headings, but has no units.
    :damaged => if @columns.has_units() { fail Unreadable.damaged_row(line_number) }
  }

  none
}

// Until there's a row of units, any row but a comment may be one, with units that we don't know.
fn Table.read_units(edit self, row: [Text], is_comment: Bool) {
  if @columns.finds_a_unit(row) {
    @columns.read_units(row)
    @has_units_row = true
  } else if not is_comment and not @has_units_row {
    @columns.read_units(row)
  }
}

// Instruments write UTF-8, Latin-1, or UTF-16 with a byte-order mark.
fn decode(export: [u8]) -> Text {
  match export {
    [0xff, 0xfe, ..] => Text.from_utf16(export[2..].chunks(2).filter_map(pair => pair.le16(0)))
    [0xfe, 0xff, ..] => Text.from_utf16(export[2..].chunks(2).filter_map(pair => pair.be16(0)))
    else => if export.utf8() is some(text) {
      text.trim_prefix("\u{feff}")
    } else {
      Text.from_latin1(export)
    }
  }
}

type Cell = number(F64) | blank | words
type Row = numbers(F64, F64) | words | incomplete | damaged

fn read_row(row: [Text], layout: Columns) -> Row {
  match (read_cell(row, layout.temperature_at), read_cell(row, layout.flow_at)) {
    (:number(temperature), :number(flow)) => {
      // Decimal commas between commas would shift the columns, and still look like numbers.
      has_extra_cells = row.size > layout.count and row[layout.count..].any(cell => cell != "")
      if has_extra_cells { :damaged } else { :numbers(temperature, flow) }
    }
    (:number(_), :words) | (:words, :number(_)) => :damaged
    (:number(_), :blank) | (:blank, :number(_)) => :incomplete
    else => :words
  }
}

fn read_cell(row: [Text], at: Size) -> Cell {
  cell = row.get(at) else return :blank
  if cell.is_empty() { return :blank }
  :number(cell.to_float() else cell.replace(",", ".").to_float() else return :words)
}

// Returns none if a reading is out of range.
fn to_point(temperature: F64, flow: F64, layout: Columns, mass: Milligrams) -> Point? {
  temperature_unit = layout.temperature_unit else fail Unreadable.unknown_temperature_unit
  flow_unit = layout.flow_unit else fail Unreadable.unknown_flow_unit
  degrees = try Degrees.from_float(temperature_unit.to_celsius(temperature), :half_even)
  specific_flow = try Flow.from_float(flow_unit.to_watts_per_gram(flow, mass), :half_even)
  Point { temperature: try Celsius.of(degrees), flow: try WattsPerGram.of(specific_flow) }
}
