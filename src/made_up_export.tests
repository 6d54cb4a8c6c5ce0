// Writes made-up points as an instrument would export them.
import ./curve { Point }

// A heat flow in mW is that of a 10 mg sample. Both units are usually written to 0.000001 W/g.
pub table Unit | symbol: Str | scale: Int | decimals: Size {
  per_gram     | "W/g"       | 1          | 6
  milliwatts   | "mW"        | 10         | 5
}

// Each row has `opening`, a temperature and a heat flow.
pub fn rows_of(
  points: [Point],
  unit: Unit = :per_gram,
  decimals: Size? = none,
  opening: Str = "",
) -> Text {
  places = decimals else unit.decimals
  rows =
    points.map(it => "{opening}{it.temperature},{F64(it.flow * unit.scale).to_fixed(places)}\n")
  rows.join("")
}

// The same rows, under plain headings.
pub fn export_of(points: [Point], unit: Unit = :per_gram, decimals: Size? = none) -> Text {
  "Temperature (°C),Heat Flow ({unit.symbol})\n{rows_of(points, unit, decimals)}"
}
