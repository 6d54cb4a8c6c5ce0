// What an export's earlier tables settle for headings that leave something out: which temperature
// is read, and the units.
import ./columns { Column, Columns }
import ./headings { Headings }
import ./units { FlowUnit, Said, TemperatureUnit, Unit }

// How a table is read.
pub data Settled {
  names: List<Text>,
  temperature_rank: Size,  // which of its headings' temperatures it is
  columns: Columns,
}

pub type Precedent {
  latest: Settled? = none,  // the last table whose headings were surely more than a note

  // The units that have been given, once each. One that was only assumed isn't among them.
  temperature_units: List<Said<TemperatureUnit>> = [],
  flow_units: List<Said<FlowUnit>> = [],
}

pub fn Precedent.new() -> Precedent { Precedent {} }

// Adds a table as it began, and its columns as the rows below its headings left them.
pub fn Precedent.add(edit self, began: Settled, ended: Columns, is_a_table: Bool) {
  if is_a_table { @latest = Settled { ..began, columns: ended } }
  record(edit @temperature_units, began.columns.temperature.said, ended.temperature.said)
  record(edit @flow_units, began.columns.flow.said, ended.flow.said)
  if is_a_table and ended.flow.usual.is_per_gram and ended.flow.said is :nothing {
    @flow_units.push_unique(:known(ended.flow.usual))
  }
}

fn record<U: Unit>(edit given: List<Said<U>>, began: Said<U>, ended: Said<U>) {
  said = if ended is :words { began } else { ended }
  if said is :known(_) | :unknown { given.push_unique(said) }
}

pub fn Precedent.settle(self, headings: Headings) -> Settled {
  repeated = @repeated_by(headings)
  temperature_rank = headings.below_sample else repeated?.temperature_rank else 0
  temperature = headings.temperature(temperature_rank)

  // A heat flow that's headed as per gram can't be in mW.
  flow_units = @flow_units.filter(
    said => not (headings.flow.usual.is_per_gram and said is :known(unit) and not unit.is_per_gram)
  )

  Settled {
    names: headings.names,
    temperature_rank,
    columns: Columns {
      separator: headings.separator,
      count: headings.row.size,
      temperature: with_unit(temperature, repeated?.columns.temperature.said, @temperature_units),
      flow: with_unit(headings.flow, repeated?.columns.flow.said, flow_units),
    },
  }
}

// Headings repeat the latest if they have the same words, and can be read by the same temperature.
// They needn't repeat the line above that chose it, but that line mustn't choose another.
fn Precedent.repeated_by(self, headings: Headings) -> read Settled? {
  latest = try @latest
  rank = latest.temperature_rank
  has_its_temperature =
    rank < headings.temperatures.size and (headings.below_sample else rank) == rank
  if latest.names == headings.names and has_its_temperature { latest } else { none }
}

// A repeat keeps its table's unit even if it names another, since a row of units overrode that one.
fn with_unit<U: Unit>(own: Column<U>, repeated: Said<U>?, given: [Said<U>]) -> Column<U> {
  if repeated is some(said) and said is :known(_) | :unknown { return Column { ..own, said } }
  if own.said is not :nothing { return own }
  match given {
    [] => own
    [said] => Column { ..own, said }
    else => Column { ..own, said: :several }
  }
}
