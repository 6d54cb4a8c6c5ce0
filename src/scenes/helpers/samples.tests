// The made-up runs that scenes on several subjects use.
import math
import /src/curve { Point }
import /src/made_up { drift, glassy, point, sampled, stay, step, sweep, three_ramps }
import /src/made_up_export { export_of }
import ./requests { add_fit, expect_added, upload_points, wait_for_fits, wide_windows }

pub const small_export = "Temperature,Heat Flow\n20,1\n30,2\n"

pub fn sampled_export(shape: fn(F64) -> F64) -> Text {
  export_of(sampled(0.0002, 1, shape), :milliwatts, decimals: 9)
}

// A glass transition of 0.05 W/g, which at 10 K/min is 0.3 J/(g·K).
pub fn glassy_export(middle: F64 = 100.0) -> Text {
  sampled_export(t => drift(t) + step(t, middle, -0.05))
}

// One heat. Each row is made from its own reading, and from that of a curve with its step at 90 °C.
pub fn heat_with(headings: Str, row: fn(Point, Point) -> Text) -> Text {
  (heat, other) = (sweep(30, 180), sweep(30, 180, middle: 90.0))
  "{headings}\n{List.filled_by(heat.size, at => row(heat[at], other[at])).join("\n")}"
}

pub fn held_at(temperature: Int) -> List<Point> {
  sweep(30, temperature) + stay(temperature, 1_000) + sweep(temperature, 180)[1..]
}

// The sample stays at 155.1 °C for a minute as it melts.
pub fn melting() -> List<Point> {
  heat = sweep(30, 180)
  melt =
    List.filled_by(101, k => point(155.1, glassy(155.1) - 4.0 * (math.pi * F64(k) / 100.0).sin()))
  heat[..1_251] + melt + heat[1_252..]
}

// Goes from 20 to 30 °C and back, with a reading at each turn.
pub fn zigzag(ramps: Size) -> List<Point> {
  List.filled_by(ramps + 1, at => point(if at % 2 == 0 { 20.0 } else { 30.0 }, F64(at)))
}

pub fn polystyrene() -> Text { export_of(three_ramps().flat_map(ramp => ramp), :milliwatts) }

// The three ramps with a hold before the cooling, for which another may stand in.
pub fn cycle(cool: List<Point>? = none) -> List<Point> {
  ramps = three_ramps()
  ramps[0] + stay(180, 1_000) + (cool else ramps[1]) + ramps[2]
}

pub const cycle_ramps: List<Text> = [
  "Heat 1, from 30 to 180 °C",
  "Cool 1, from 180 to 30 °C",
  "Heat 2, from 30 to 180 °C",
]

// Fit 1 is of the second heat, fit 2 of the first, and fit 3 of the cooling.
pub fn fit_the_cycle() {
  upload_points(cycle())
  expect_added(add_fit("heat1"), 2)
  expect_added(add_fit("cool1", 20, wide_windows), 3)
  wait_for_fits()
}
