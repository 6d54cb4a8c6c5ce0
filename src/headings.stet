// Finds a row of headings, and the temperature and heat flow columns that it names.
import csv
import ./cells { words }
import ./columns { Column }
import ./units { FlowUnit, TemperatureUnit }

// What a row of headings says, with the line above it. `Precedent.settle` decides the rest.
pub data Headings {
  separator: csv.Separator,
  row: List<Text>,
  names: List<Text>,  // the headings, without their spaces, punctuation or empty cells
  flow: Column<FlowUnit>,

  // Where the temperatures that may be read are, and which of them, if any, has "Sample" above it.
  temperatures: List<Size>,
  below_sample: Size?,
}

// A quick test that most lines fail.
pub fn may_be_in(line: Str) -> Bool { line.lower_ascii().contains("temp") }

// Returns none if the line isn't a row of headings.
pub fn Headings.read(line: Str, above: Str) -> Headings? {
  for separator in cells.separators {
    row = cells.split(line, separator)
    headings = row.map(cell => words(cell))
    first_flow_at = headings.find_where(heading => is_flow(heading)) else continue
    temperatures = likeliest_temperatures(headings)

    // One heading may name both, as "DSC Temperature" does, but it can't be read as both.
    first_temperature_at = temperatures.first() else continue
    if first_temperature_at == first_flow_at { continue }
    flow_at = places_where(headings, heading => is_flow(heading) and not is_last_resort(heading))
        .first_where(at => at != first_temperature_at)
      else first_flow_at
    choices = temperatures.filter(at => at != flow_at)

    return Headings {
      separator,
      names: headings.map(heading => heading.join("")).filter(name => name != ""),
      flow: flow_column(row, flow_at),
      below_sample: below_sample(choices, above, separator),
      temperatures: choices,
      row,
    }
  }

  none
}

// Some instruments give the programmed temperature first, and the sample's own after it. So one
// whose heading has "Sample" is the only choice.
fn likeliest_temperatures(headings: [List<Text>]) -> List<Size> {
  all = places_where(headings, heading => is_temperature(heading))
  if all.first_where(at => headings[at].has("sample")) is some(at) { [at] } else { all }
}

fn below_sample(choices: [Size], above: Str, separator: csv.Separator) -> Size? {
  if choices.size < 2 { return none }
  upper = cells.split(above, separator)
  choices.find_where(at => upper.get(at) is some(cell) and words(cell).has("sample"))
}

fn places_where(headings: [List<Text>], is_wanted: fn([Text]) -> Bool) -> List<Size> {
  List.filled_by(headings.size, at => Size(at)).filter(at => is_wanted(headings[at]))
}

// `rank` says which of its temperatures.
pub fn Headings.temperature(self, rank: Size) -> Column<TemperatureUnit> {
  at = @temperatures[rank]
  heading = words(@row[at])
  after = after_temperature(heading) else panic("it's a temperature's heading")
  before = heading[..heading.size - after.size - 1]
  trailing = after.filter(word => word != "sample")
  Column {
    at,
    said: units.in_heading<TemperatureUnit>(@row[at], before, trailing),
    usual: :celsius,
  }
}

// A heading such as "Normalized Heat Flow" is per gram, even with no unit.
fn flow_column(row: [Text], at: Size) -> Column<FlowUnit> {
  heading = words(row[at])
  after = after_flow(heading) else panic("it's a heat flow's heading")
  before = heading[..heading.size - after.size - 1].filter(word => word != "heat")
  trailing = after.filter(word => word != "sample" and not units.means_per_gram(word))
  is_per_gram = heading.any(word => units.means_per_gram(word))
  Column {
    at,
    said: units.in_heading<FlowUnit>(row[at], before, trailing),
    usual: if is_per_gram { :watts_per_gram } else { :milliwatts_total },
  }
}

fn is_temperature(heading: [Text]) -> Bool { after_temperature(heading) is not none }

fn is_flow(heading: [Text]) -> Bool { after_flow(heading) is not none }

// Neither a non-reversing heat flow nor the reference's shows the sample's glass transition.
fn is_last_resort(heading: [Text]) -> Bool {
  spaced = " {heading.join(" ")} ".replace(" non ", " non")
  [" nonrev ", " nonreversing ", " reference "].any(word => spaced.contains(word))
}

// Returns the words that follow the name in a temperature's heading.
fn after_temperature(heading: [Text]) -> [Text]? {
  heading[(try heading.find_where(word => word is "temp" | "temperature")) + 1..]
}

// Returns the words that follow the name in a heat flow's heading.
fn after_flow(heading: [Text]) -> [Text]? {
  if heading.any(word => word.starts_with("deriv") or word == "baseline") { return none }
  for at, word in heading {
    if word is "dsc" | "heatflow" or (word == "flow" and at > 0 and heading[at - 1] == "heat") {
      return heading[at + 1..]
    }
  }

  none
}
