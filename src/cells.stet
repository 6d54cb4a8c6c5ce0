// Splits an export's line into cells, and reads a cell as words or as a number.
import csv

pub const separators: [csv.Separator] = ['\t', ';', ',']
const punctuation = ascii_set_where(c => not c.is_letter() and not c.is_digit() and c != '%')

// Splits a line into trimmed cells. The notes around an export's table needn't be valid CSV, so a
// line with a stray quote is split at every separator.
pub fn split(line: Str, separator: csv.Separator) -> List<Text> {
  if line.has('"') {
    rows = csv.rows(line, separator) catch csv.ParseError(_) { [] }
    if rows is [row] { return row.map(cell => Text(cell.trim())) }
  }

  line.split(separator).map(cell => Text(cell.trim()))
}

// Turns "DSC/(mW/mg)" into ["dsc", "mw", "mg"].
pub fn words(cell: Str) -> List<Text> {
  var plain = cell.lower_ascii()
  if not plain.is_ascii() {
    plain = plain.replace("°", " ").replace("º", " ").replace("µ", "u").replace("μ", "u")
  }

  if plain.has('%') { plain = plain.replace("%", " % ") }
  plain.split_in(punctuation).filter_map(word => if word.is_empty() { none } else { Text(word) })
}

// The decimal mark may be a point or a comma.
pub fn number(cell: Str) -> F64? { cell.to_float() else cell.replace(",", ".").to_float() }

// What a 1 in a number's last place is worth, such as 0.01 for "-2,50" or for "2.5e-1".
pub fn last_place(cell: Str) -> F64 {
  (digits, exponent) = cell.cut(if cell.has('E') { 'E' } else { 'e' })
  decimals = digits.cut(if digits.has(',') { ',' } else { '.' }).1?.size else 0
  one: Text = if decimals == 0 { "1" } else { "0.{"0".repeat(decimals - 1)}1" }

  // Only a zero can be written to a place that's too large for a float.
  "{one}e{exponent else "0"}".to_float() else F64.infinity()
}
