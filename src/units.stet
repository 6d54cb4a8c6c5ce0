// The units of temperature and heat flow, and how an export's cells give them.
import ./cells { words }
import ./sample { Milligrams }

// The units of one quantity.
pub trait Unit: Equal + Copy + Owned {
  // Takes a name such as "mw/mg".
  named(name: Str) -> Self?

  // Whether a word shows that a unit is meant, other than the usual one, even if it's unknown.
  is_unit_word(word: Str) -> Bool
}

pub type TemperatureUnit = celsius | kelvin | fahrenheit

pub TemperatureUnit is Unit {
  fn named(name: Str) -> TemperatureUnit? {
    match name {
      "c" | "degc" | "celsius" => :celsius
      "k" | "kelvin" => :kelvin
      "f" | "degf" => :fahrenheit
      else => none
    }
  }

  fn is_unit_word(word: Str) -> Bool { word is "k" | "kelvin" | "f" | "degf" | "uv" | "mv" }
}

pub fn TemperatureUnit.to_celsius(self, reading: F64) -> F64 {
  match self {
    :celsius => reading
    :kelvin => reading - 273.15
    :fahrenheit => (reading - 32.0) / 1.8
  }
}

pub table FlowUnit    | milliwatts: F64 | is_per_gram: Bool {
  microwatts          | 0.001           | false
  milliwatts_total    | 1.0             | false
  watts               | 1e3             | false
  milliwatts_per_gram | 1.0             | true
  watts_per_gram      | 1e3             | true
}

const flow_unit_words: [Str] = [
  "uw", "w", "kw", "g", "mg", "kg", "uv", "mv", "v", "mcal", "cal", "mj", "j", "%",
]

pub FlowUnit is Unit {
  fn named(name: Str) -> FlowUnit? {
    match name {
      "uw" => :microwatts
      "mw" => :milliwatts_total
      "w" => :watts
      "mw/g" | "uw/mg" => :milliwatts_per_gram
      "w/g" | "mw/mg" => :watts_per_gram
      else => none
    }
  }

  fn is_unit_word(word: Str) -> Bool { flow_unit_words.has(word) }
}

pub fn FlowUnit.to_watts_per_gram(self, reading: F64, mass: Milligrams) -> F64 {
  reading * @milliwatts / if @is_per_gram { 1000.0 } else { F64(mass) }
}

// What an export says of a column's unit.
pub type Said<U> =
  | nothing
  | known(U)
  | unknown  // such as an uncalibrated µV
  | words    // which may be an unknown unit, or only part of a note
  | several  // Its table says nothing, and earlier ones gave different units.

// These may stand beside a unit, and don't change it.
const filler: [Str] = ["deg", "degrees", "per", "endo", "exo", "up", "down"]

const comment_marks = ascii_set("#% ")

pub fn means_per_gram(word: Str) -> Bool { word is "normalized" | "normalised" | "specific" }

// What a row below the headings says of the unit in one of its columns.
pub fn in_row<U: Unit>(row: [Text], at: Size) -> Said<U> {
  cell = row.get(at) else return :nothing

  // A % that only begins a line marks a comment, and isn't a unit.
  is_marked = at == 0 and cell.starts_with("%") and (cell != "%" or row.size == 1)
  said_by<U>(words(if is_marked { cell.trim_chars("%") } else { cell }))
}

// What a heading says of its unit, given its words before and after the quantity's name. A unit
// after the name decides, unless a known one before it disagrees.
pub fn in_heading<U: Unit>(cell: Str, before: [Text], after: [Text]) -> Said<U> {
  (leading, trailing) = (said_by<U>(leading_unit<U>(cell, before)), said_by<U>(after))
  if trailing is :nothing { return leading }
  if leading is :known(_) and leading != trailing { :unknown } else { trailing }
}

// Returns those of the words before a heading's name that give its unit: any in the brackets that
// it opens with, or all of them if one of the others is a unit's word.
fn leading_unit<U: Unit>(cell: Str, before: [Text]) -> List<Text> {
  plain = cell.trim_chars(comment_marks).replace("[", "(").replace("]", ")")
  bracketed = Set.of(words(plain.strip_prefix("(")?.cut(')').0 else ""))
  has_bare_unit = before.any(word => U.is_unit_word(word) and not bracketed.has(word))
  before.filter(word => {
    is_label = word == "sample" or word.to_u64() is not none
    not means_per_gram(word) and (has_bare_unit or (bracketed.has(word) and not is_label))
  })
}

fn said_by<U: Unit>(phrase: [Text]) -> Said<U> {
  parts = phrase.filter(word => not filler.has(word))
  if parts.is_empty() { return :nothing }
  if U.named(parts.join("/")) is some(unit) { return :known(unit) }
  if parts.all(word => U.is_unit_word(word)) { :unknown } else { :words }
}
