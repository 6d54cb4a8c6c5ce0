// Reads the points in an instrument's export: tables of delimited text, with any notes around them.
import ./curve { LastDigit, Point }
import ./export_table { Opening, Table }
import ./line { Line }
import ./precedent { Precedent }
import ./sample { Milligrams }

pub const max_points = 1_000_000
pub const max_line_bytes = 100_000

pub type Unreadable =
  | no_headings
  | no_readings
  | too_many_points
  | unknown_temperature_unit
  | unknown_flow_unit
  | long_line(Int)
  | damaged_row(Int)
  | misfit_rows(Int)
  | unclear_headings(Int)
  | unclear_units(Int)
  | changed_separator(Int)
  | mixed_decimal_marks(Int)
  | out_of_range(Int)

// The points are in the order that they were measured, and the last digit is the finest of theirs.
pub data Readings { points: List<Point>, last_digit: LastDigit }

// An export with several segments may repeat its headings, and each table is read by its own.
pub fn parse(export: [u8], mass: Milligrams) -> Readings {
  whole = with_line_feeds(decode(export))
  var points = List<Point>(), last_digit = F64.infinity()
  var current: Table? = none, precedent = Precedent(), line_number = 0, previous: Str = ""
  for text in whole.split('\n') {
    line_number += 1
    above = replace(edit previous, text)
    if text.is_blank() { continue }
    if text.size > max_line_bytes { fail Unreadable.long_line(line_number) }

    match Line(text, line_number, above, current?.columns) {
      :preamble => {}
      :headings(found, as_a_row) => {
        if edit current is some(ended) and as_a_row is some(row) {
          ended.end_before(row, edit precedent)
        }

        current = Table(Opening {
          settled: precedent.settle(found),
          line_number,
          is_a_comment: text.starts_with("#"),
          is_first: current is none,
        })
      }
      :row(row) => {
        edit open = current else panic("a row is below headings")
        reading = open.read(row, mass) else continue
        if points.size == max_points { fail Unreadable.too_many_points }
        points.push(reading.point)
        last_digit = min(last_digit, reading.last_digit)
      }
    }
  }

  last = current else fail Unreadable.no_headings
  last.end()
  if points.is_empty() { fail Unreadable.no_readings }
  Readings { points, last_digit }
}

// Instruments write UTF-8, Latin-1, or UTF-16 with a byte-order mark.
fn decode(export: [u8]) -> Text {
  match export {
    [0xff, 0xfe, ..] => Text.from_utf16(export[2..].chunks(2).filter_map(pair => pair.le16(0)))
    [0xfe, 0xff, ..] => Text.from_utf16(export[2..].chunks(2).filter_map(pair => pair.be16(0)))
    else => if export.utf8() is some(text) {
      text.trim_prefix("\u{feff}")
    } else {
      Text.from_latin1(export)
    }
  }
}

// A line may end in CR, LF or both, and a file that was converted twice has two CRs.
fn with_line_feeds(take text: Text) -> Text {
  if not text.has('\r') { return text }
  text.replace("\r\r\n", "\n").replace("\r\n", "\n").replace("\r", "\n")
}
