// Says what a line of an export is. export_table.stet says what each kind does to its table.
import csv
import ./cells
import ./columns { Columns }
import ./headings { Headings }

// A blank line has no meaning, and isn't one of these.
pub type Line =
  | preamble  // a note above the first headings
  | row(Row)

  // If there's a table above, this is also the line as a row of that one, which it may really be.
  | headings(Headings, Row?)

// A line below headings, split as they are.
pub data Row { text: Str, line_number: Int, cells: List<Text>, kind: Kind }

// What a row is, by its cells under the temperature's and the heat flow's headings.
pub type Kind =
  | comment
  | reading(temperature: F64, flow: F64)
  | gap(Gap)
  | overfull  // two numbers, and cells past the headings, as decimal commas between commas give
  | damaged   // a number and words
  | partial   // a number and a blank, in a row that doesn't match the headings
  | words     // no number, as in a note, a row of units or another table's headings

// A gap stands where a reading would. It has a cell for each heading, and any others are empty.
pub type Gap =
  | one_blank    // a number and a blank, and no other cells
  | padded       // the same, with empty cells after the last heading's
  | placeholder  // no number, and the same in both places, such as "NaN"

// `above` is the line before, and `under` are the columns of the latest headings.
pub fn Line.new(text: Str, line_number: Int, above: Str, under: Columns?) -> Line {
  from text

  columns = under else {
    if not headings.may_be_in(text) { return :preamble }
    return :headings(Headings.read(text, above) else return :preamble, none)
  }

  split = cells.split(text, columns.separator)
  kind = if text.starts_with("#") { Kind.comment } else { kind_of(split, columns) }
  row = Row { text, line_number, cells: split, kind }
  if row.may_be_headings(columns) and Headings.read(text, above) is some(found) {
    return :headings(found, row)
  }

  :row(row)
}

type Cell = number(F64) | blank | words

fn kind_of(row: [Text], columns: Columns) -> Kind {
  (temperature_at, flow_at) = (columns.temperature.at, columns.flow.at)
  is_overfull = row.size > columns.count and row[columns.count..].any(cell => cell != "")
  matches_headings = row.size >= columns.count and not is_overfull
  match (read_cell(row, temperature_at), read_cell(row, flow_at)) {
    (:number(temperature), :number(flow)) => if is_overfull {
      :overfull
    } else {
      :reading(temperature, flow)
    }
    (:number(_), :words) | (:words, :number(_)) => :damaged
    (:number(_), :blank) | (:blank, :number(_)) => {
      if not matches_headings { return :partial }
      :gap(if row.size == columns.count { :one_blank } else { :padded })
    }
    _ if matches_headings and row[temperature_at] == row[flow_at] => :gap(:placeholder)
    else => :words
  }
}

fn read_cell(row: [Text], at: Size) -> Cell {
  cell = row.get(at) else return :blank
  if cell.is_empty() { return :blank }
  :number(cells.number(cell) else return :words)
}

// A measurement's labels may have the words of headings. So a row that was measured is never taken
// for them, even if it's commented out.
fn Row.may_be_headings(self, columns: Columns) -> Bool {
  if @kind.was_measured() or not headings.may_be_in(@text) { return false }
  if @kind is not :comment { return true }
  not kind_of(cells.split(@text.trim_prefix("#"), columns.separator), columns).was_measured()
}

fn Kind.was_measured(self) -> Bool {
  self is :reading(_, _) | :overfull | :gap(:one_blank | :padded)
}

// Whether it's a row of numbers: one that has two in cells of their own, by any separator.
pub fn Row.has_two_numbers(self) -> Bool {
  cells.separators.any(separator => {
    @text.has(separator)
      and cells.split(@text, separator).count(cell => cells.number(cell) is not none) >= 2
  })
}

// Besides spaces, these may separate readings that would otherwise be skipped as notes.
const other_separators: [csv.Separator] = ['\t', ';', ',', '|']

// Whether a row that gave no reading looks like one when it's split another way: it has numbers
// under both headings, or it has nothing else.
pub fn Row.has_other_separator(self, columns: Columns, has_decimal_commas: Bool) -> Bool {
  if not @text.bytes.any(byte => byte.is_digit()) { return false }

  // The table's own row may stop short, even after one number with a decimal comma.
  if has_only_numbers(@cells) and (@cells.size > 1 or has_decimal_commas) { return false }

  var splits = other_separators
    .filter(separator => separator != columns.separator and @text.has(separator))
    .map(separator => cells.split(@text, separator))
  splits.push(@text.words().map(word => Text(word)))
  splits.any(other => {
    kind_of(other, columns) is :reading(_, _)
      or (has_only_numbers(other) and other.count(cell => cell != "") >= 2)
  })
}

fn has_only_numbers(row: [Text]) -> Bool {
  row.all(cell => cell.is_empty() or cells.number(cell) is not none)
}
