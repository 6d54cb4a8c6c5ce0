// Splits an export's line into cells, and reads a cell as words or as a number.
import csv

pub const separators: [csv.Separator] = ['\t', ';', ',']
const punctuation = ascii_set_where(c => not c.is_letter() and not c.is_digit() and c != '%')

// Splits a line into trimmed cells. The notes around an export's table needn't be valid CSV, so a
// line with a stray quote is split at every separator.
pub fn split(line: Str, separator: csv.Separator) -> List<Text> {
  if line.has('"') {
    rows = csv.rows(line, separator) catch csv.ParseError(_) { [] }
    if rows is [row] { return row.map(cell => Text(cell.trim())) }
  }

  line.split(separator).map(cell => Text(cell.trim()))
}

// Turns "DSC/(mW/mg)" into ["dsc", "mw", "mg"].
pub fn words(cell: Str) -> List<Text> {
  var plain = cell.lower_ascii()
  if not plain.is_ascii() {
    plain = plain.replace("°", " ").replace("º", " ").replace("µ", "u").replace("μ", "u")
  }

  if plain.has('%') { plain = plain.replace("%", " % ") }
  plain.split_in(punctuation).filter_map(word => if word.is_empty() { none } else { Text(word) })
}

// The decimal mark may be a point or a comma.
pub fn number(cell: Str) -> F64? { cell.to_float() else cell.replace(",", ".").to_float() }
