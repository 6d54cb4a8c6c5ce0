// Writes drawn exports whose readings are known, and checks that those are what's read.
import ./curve { Point }
import ./export

// Every unit's reading is the same one, of a sample that weighs 10 mg.
const reading = Point { temperature: 20.5, flow: -0.5 }

table Scale  | unit: Str | reading: Str {
  celsius    | "°C"      | "20.5"
  kelvin     | "K"       | "293.65"
  fahrenheit | "°F"      | "68.9"
}

table Signal | unit: Str | reading: Str {
  milliwatts | "mW"      | "-5"
  microwatts | "µW"      | "-5000"
  per_gram   | "W/g"     | "-0.5"
  microvolts | "µV"      | "7"  // It's uncalibrated, so it has to be refused.
  percent    | "%"       | "7"  // So has this.
}

fn Signal.is_known(self) -> Bool { not (self is :microvolts | :percent) }

table Separator | text: Str {
  comma         | ","
  semicolon     | ";"
  tab           | "\t"
}

type UnitsPlace = after_name | before_name | bare_before_name | row | comment

data Layout {
  scale: Scale,
  signal: Signal,
  units_place: UnitsPlace,
  separator: Separator,
  is_flow_first: Bool,
}

fn Layout.line(self, temperature: Str, flow: Str) -> Text {
  cells = if @is_flow_first { [flow, temperature] } else { [temperature, flow] }
  "{cells.join(@separator.text)}\n"
}

fn Layout.headings(self) -> Text {
  match @units_place {
    :after_name => @line("Temperature ({@scale.unit})", "Heat Flow ({@signal.unit})")
    :before_name => @line("({@scale.unit}) Temperature", "[{@signal.unit}] Heat Flow")
    :bare_before_name => @line("{@scale.unit} Temperature", "{@signal.unit} Heat Flow")
    :row | :comment => @line("Temperature", "Heat Flow")
  }
}

fn Layout.units(self) -> Text {
  match @units_place {
    :after_name | :before_name | :bare_before_name => ""
    :row => @line(@scale.unit, @signal.unit)
    :comment => "#{@line(@scale.unit, @signal.unit)}"
  }
}

fn Layout.reading(self) -> Text { @line(@scale.reading, @signal.reading) }

// Lines that say nothing about the readings.
type Aside = blank | empty_cells | ruled | segment | direction | label

fn Layout.asides(self, asides: [Aside]) -> Text {
  lines: List<Text> = asides.map(aside => match aside {
    :blank => "\n"
    :empty_cells => @line("", "")
    :ruled => @line("-----", "-----")
    :segment => "#{@line("segment 1", "heating")}"
    :direction => "# exo up\n"
    :label => "# Sample F\n"
  })

  lines.join("")
}

test "readings are in their export's own units, whatever stands around those" (
  layout: Layout,
  above: List<Aside>,
  below: List<Aside>,
  repeats_units: Bool,
) {
  first = layout.headings() + layout.asides(above) + layout.units() + layout.asides(below)
  again = layout.headings() + if repeats_units { layout.units() } else { layout.asides(below) }
  text = first + layout.reading() + again + layout.reading()
  if not layout.signal.is_known() {
    expect export.parse(text, 10) fails :unknown_flow_unit
  } else {
    expect export.parse(text, 10).points == [reading, reading]
  }
}

// Notes that name a heat flow and a temperature, as headings do.
table Lookalike | text: Str {
  sweep         | "# DSC run, temperature sweep 2\n"
  ramp          | "Second heat; DSC; temperature ramp\n"
  method        | "Method\tDSC\tTemp\n"
}

table OtherColumn | heading: Str {
  weight          | "Weight (%)"
  derivative      | "Deriv. Heat Flow"
  enthalpy        | "Enthalpy"
}

type Part = reading | headings | aside(Aside) | lookalike(Lookalike)
data Segment { layout: Layout, parts: List<Part>, other_table: OtherColumn? }
type Segments = List<Segment> where 1 <= it.size <= 3

test "an export gives all of its readings and no others, or else is refused" (segments: Segments) {
  var text = "", written = List<Point>(), is_plain = true
  for Segment { layout, parts, other_table } in segments {
    text += layout.headings() + layout.units()
    for part in parts + [Part.reading] {
      text += match part {
        :reading => layout.reading()
        :headings => layout.headings()
        :aside(aside) => layout.asides([aside])
        :lookalike(note) => note.text
      }

      if part is :reading { written.push(reading) }
      if part is :lookalike(_) { is_plain = false }
    }

    if other_table is some(other) {
      text += layout.line("Temperature", other.heading) + layout.line("140", "95")
    }

    if other_table is not none or not layout.signal.is_known() { is_plain = false }
  }

  points = export.parse(text, 10).points catch export.Unreadable(_) {
    expect not is_plain
    return
  }

  expect points == written
}

table Locale | decimal_mark: Str | thousands_mark: Str {
  english    | "."               | ","
  german     | ","               | "."
  swiss      | "."               | "'"
  french     | ","               | " "
}

type Microwatts = Int where -2_000_000 <= it <= 2_000_000

test "numbers are read at their own size, or else refused, however they're written" (
  first: Microwatts,
  rest: List<Microwatts>,
) {
  (locale, is_grouped, fraction) = (each(Locale.all), each(false, true), each("", ".0"))
  flows = [first] + rest
  rows = flows.map(flow => {
    whole = flow.with_commas().replace(",", if is_grouped { locale.thousands_mark } else { "" })
    "20{locale.decimal_mark}5;{whole}{fraction.replace(".", locale.decimal_mark)}"
  })

  text = "Temperature;Heat Flow (µW)\n{rows.join("\n")}"
  points = export.parse(text, 10).points catch export.Unreadable(_) {
    expect is_grouped and flows.any(flow => flow.abs() >= 1_000)
    return
  }

  expect points.map(point => (point.flow * 10_000).to_int(:down)) == flows
}

type Place = Int where 0 <= it <= 3

// The table has three readings, and the stray one may come before, among or after them.
test "a reading with another separator is never dropped, and the refusal gives its line" (
  layout: Layout,
  place: Place,
  has_decimal_commas: Bool,
) {
  if not layout.signal.is_known() { return }
  other = each(",", ";", "\t", " ", "   ", "|")
  if other == layout.separator.text { return }

  (heading, cell) = each(("", ""), ("Time", "0.5"), ("Segment", "Heating"))
  var above = layout.headings() + layout.units(), own = layout.reading()
  if heading != "" {
    above = above.lines()
      .map(
        line => "{if line.starts_with("#") { "#" } else { heading }}{layout.separator.text}{line.trim_prefix("#")}\n"
      )
      .join("")
    own = "{cell}{layout.separator.text}{own}"
  }

  var stray = own.replace(layout.separator.text, other)
  if has_decimal_commas and other != "," { stray = stray.replace(".", ",") }
  text = above + own.repeat(place) + stray + own.repeat(3 - place)
  line = above.count("\n") + place + 1
  expect refused_line(text) == some(line)
}

fn refused_line(text: Str) -> Int? {
  _ = export.parse(text, 10) catch why {
    return match why {
      :damaged_row(line) | :changed_separator(line) => line
      else => none
    }
  }

  none
}

// What may stand in a row's other cells. Some of it has the words of headings.
table Label | text: Str {
  time      | "0.5"
  step      | "Heat"
  sample    | "PS DSC 1"
  reheat    | "Reheat to max temp"
  flow      | "Heat Flow"
  ramp      | "Temperature ramp"
  empty     | ""
}

data Labels { first: Label, second: Label }

fn Labels.line(self, layout: Layout, rest: Str) -> Text {
  [@first.text, @second.text, rest].join(layout.separator.text)
}

fn Layout.labelled_headings(self) -> Text {
  gap = @separator.text
  units: Text = if @units() == "" { "" } else { "Name{gap}Step{gap}{@units().trim_prefix("#")}" }
  "Name{gap}Step{gap}{@headings()}{units}"
}

type Labelled = reading(Labels) | commented_out(Labels) | blank_flow(Labels) | headings

test "a row is read the same whatever its labels are" (
  layout: Layout,
  rows: List<Labelled>,
  last: Labels,
) {
  if not layout.signal.is_known() { return }
  lines: List<Text> = (rows + [Labelled.reading(last)]).map(row => match row {
    :reading(labels) => labels.line(layout, layout.reading())
    :commented_out(labels) => "#{labels.line(layout, layout.reading())}"
    :blank_flow(labels) => labels.line(layout, layout.line(layout.scale.reading, ""))
    :headings => layout.labelled_headings()
  })

  expect export.parse(layout.labelled_headings() + lines.join(""), 10).points
    == List.filled(rows.count(row => row is :reading(_)) + 1, reading)
}

// Each of these is written twice, under headings that have room for two labels.
type Stretch = fitting(Labels) | labelled(List<Label>) | renamed(Labels) | reversed(Labels)
type Stretches = List<Stretch> where 1 <= it.size <= 4

test "no stretch of readings is passed over, whatever cells its rows have" (
  layout: Layout,
  stretches: Stretches,
  repeats_headings: Bool,
) {
  if not layout.signal.is_known() { return }
  var text = ""
  gap = layout.separator.text
  for at, stretch in stretches {
    if at == 0 or repeats_headings { text += layout.labelled_headings() }

    // A note of just the labels may pass for headings.
    if stretch is :renamed(labels) { text += labels.line(layout, "\n") }
    row: Text = match stretch {
      :fitting(labels) | :renamed(labels) => labels.line(layout, layout.reading())
      :labelled(labels) => labels.map(label => "{label.text}{gap}").join("") + layout.reading()
      :reversed(labels) => "{layout.reading().trim()}{gap}{labels.first.text}{gap}Reheat\n"
    }

    text += row.repeat(2)
  }

  points = export.parse(text, 10).points catch export.Unreadable(_) {
    expect not stretches.all(stretch => stretch is :fitting(_))
    return
  }

  expect points == List.filled(2 * stretches.size, reading)
}

table Flow      | heading: Str              | is_last_resort: Bool {
  total         | "Heat Flow"               | false
  reversing     | "Rev Heat Flow"           | false
  sample        | "Sample DSC"              | false
  nonrev        | "Nonrev Heat Flow"        | true
  non_rev       | "Non-Rev. Heat Flow (mW)" | true
  nonreversing  | "NONREVERSING DSC"        | true
  non_reversing | "Non-reversing HeatFlow"  | true
  reference     | "Reference Heat Flow"     | true
}

table Sensor   | above: Str | heading: Str {
  bare         | ""         | "Temperature"
  program      | "Program"  | "Temperature"
  furnace      | ""         | "Furnace Temp"
  sample_above | "Sample"   | "Temperature"
  sample       | ""         | "Sample Temp"
}

type Column = flow(Flow) | temperature(Sensor) | mass
type Others = List<Column> where it.size <= 6

test "the sample's own columns are read, among any others and in any order" (
  others: Others,
  flow: Flow,
  sensor: Sensor,
  separator: Separator,
  repeats_both_rows: Bool,
) {
  all = others + [Column.flow(flow), :temperature(sensor)]
  cells = all.map(column => match column {
    :flow(it) => ("", it.heading)
    :temperature(it) => (it.above, it.heading)
    :mass => ("Sample", "Mass")
  })

  // Each column's number is its position.
  above = "{cells.map(it => it.0).join(separator.text)}\n"
  below = "{cells.map(it => it.1).join(separator.text)}\n"
    + "{List.filled_by(all.size, at => "{at}").join(separator.text)}\n"
  text = above + below + (if repeats_both_rows { above } else { "" }) + below

  flow_at = all.find_where(column => column is :flow(it) and not it.is_last_resort)
    else all.find_where(column => column is :flow(_))
  temperature_at = all.find(:temperature(:sample))
    else all.find(:temperature(:sample_above))
    else all.find_where(column => column is :temperature(_))
  read =
    export.parse(text, 1).points.map(it => (it.temperature.to_int(:down), it.flow.to_int(:down)))
  expect read.map(it => (some(it.0), some(it.1))) == List.filled(2, (temperature_at, flow_at))
}

// None of these changes what a row of headings says.
type Dress = plain | spaced | quoted | empty_cell_after | empty_cell_before

data Headed {
  scale: Scale?,
  signal: Signal?,
  has_units_row: Bool,
  has_time: Bool,
  dress: Dress,
  separator: Separator,
}

type Tables = List<Headed> where 1 <= it.size <= 5

fn Headed.names(self) -> List<Text> {
  (scale, signal) = if @has_units_row { (none, none) } else { (@scale?.unit, @signal?.unit) }
  [
    "Temperature{scale.map(it => " ({it})") else ""}",
    "Heat Flow{signal.map(it => " ({it})") else ""}",
  ]
}

fn Headed.line(self, time: Str, cells: [Text]) -> Text {
  all: List<Text> = if @has_time { [Text(time)] + cells } else { copy cells }
  dressed: List<Text> = match @dress {
    :plain => all
    :spaced => all.map(cell => " {cell.replace(" ", "  ")} ")
    :quoted => all.map(cell => "\"{cell}\"")
    :empty_cell_after => all + [Text("")]
    :empty_cell_before => [Text("")] + all
  }

  "{dressed.join(@separator.text)}\n"
}

// The unit that a table is in, or none if nothing tells. `given` are those that earlier tables
// gave, and `repeated` is the latest one's, if this repeats its headings.
fn meant<U: Equal + Copy>(own: U?, given: [U], repeated: U?, usual: U) -> U? {
  if own is not none { return own }
  first = given.first() else return usual
  if given.all(unit => unit == first) { first } else { repeated }
}

test "each table is read in the unit that the export has given, or else refused with its line" (
  tables: Tables,
) {
  if tables.any(it => it.signal?.is_known() == some(false)) { return }
  var text = "", latest: (Scale, Signal)? = none
  for at, table in tables {
    headings_line = text.count("\n") + 1
    text += table.line("Time", table.names())
    if table.has_units_row {
      text += table.line("", [Text(table.scale?.unit else ""), Text(table.signal?.unit else "")])
    }

    is_repeat = at > 0
      and tables[at - 1].names() == table.names()
      and tables[at - 1].has_time == table.has_time
    repeated = if is_repeat { latest } else { none }
    scale = meant(
      table.scale,
      tables[..at].filter_map(it => it.scale),
      repeated.map(it => it.0),
      :celsius,
    )
    signal = meant(
      table.signal,
      tables[..at].filter_map(it => it.signal),
      repeated.map(it => it.1),
      :milliwatts,
    )
    (some(known_scale), some(known_signal)) = (scale, signal) else {
      expect export.parse(text + table.line("0", ["20", "1"]), 10) fails :unclear_units(line)
        and line == headings_line
      return
    }

    text += table.line("0", [known_scale.reading, known_signal.reading])
    expect export.parse(text, 10).points == List.filled(at + 1, reading)
    latest = (known_scale, known_signal)
  }
}
