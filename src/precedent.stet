// What an export's earlier tables settle for headings that give no units.
import ./columns { Columns }
import ./units { FlowUnit, Said, TemperatureUnit }

pub type Precedent {
  pub readonly latest: Columns? = none,  // the last headings that were surely more than a note

  // The units that have been given, once each. One that was only assumed isn't among them.
  temperature_units: List<Said<TemperatureUnit>> = [],
  flow_units: List<Said<FlowUnit>> = [],
}

pub fn Precedent.new() -> Precedent { Precedent {} }

// Adds a table, as its headings had it, and as the rows below them left it.
pub fn Precedent.add(edit self, headed: Columns, ended: Columns, is_a_table: Bool) {
  if is_a_table { @latest = ended }
  record(edit @temperature_units, headed.temperature.said, ended.temperature.said)
  record(edit @flow_units, headed.flow.said, ended.flow.said)
  if is_a_table and ended.flow.usual.is_per_gram and ended.flow.said is :nothing {
    @flow_units.push_unique(:known(:watts_per_gram))
  }
}

fn record<U: Equal + Copy + Owned>(edit given: List<Said<U>>, headed: Said<U>, ended: Said<U>) {
  said = if ended is :words { headed } else { ended }
  if said is :known(_) | :unknown { given.push_unique(said) }
}

pub fn Precedent.lend_units(self, edit headed: Columns) {
  repeated = if @latest is some(it)
      and (it.names, it.temperature_rank) == (headed.names, headed.temperature_rank) {
    some(it)
  } else {
    none
  }

  // A heat flow that's headed as per gram can't be in mW.
  flow_units = @flow_units.filter(
    said => not (headed.flow.usual.is_per_gram and said is :known(unit) and not unit.is_per_gram)
  )

  headed.temperature.said =
    kept(headed.temperature.said, repeated?.temperature.said, @temperature_units)
  headed.flow.said = kept(headed.flow.said, repeated?.flow.said, flow_units)
}

// A repeat keeps its table's unit even if it names another, since a row of units overrode that one.
fn kept<U: Equal + Copy>(own: Said<U>, repeated: Said<U>?, given: [Said<U>]) -> Said<U> {
  if repeated is some(said) and said is :known(_) | :unknown { return said }
  if own is not :nothing { return own }
  match given {
    [] => :nothing
    [only] => only
    else => :several
  }
}
