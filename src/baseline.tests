import ./made_up { drift, point, sampled }

const window = Window { start: 40, end: 80 }

test "a line matches one that was worked out by hand" {
  // About 1 + 2t, the residuals are orthogonal to both 1 and t, and their squares add up to 8.
  residuals = [1.0, -1.0, -1.0, 1.0, 0.0, 0.0, 1.0, -1.0, -1.0, 1.0]
  points = List.filled_by(10, t => point(F64(t), 1.0 + 2.0 * F64(t) + residuals[t]))
  line = fit(points, Window { start: 0, end: 9 }) else panic("both ends are in the window")
  expect line
    == Baseline { points: 10, center: 4.5, level: 10.0, slope: 2.0, spread: 1.0, leverage: 82.5 }
  expect line.at(20.0) == 41.0
  expect (line.error_at(20.0) - 1.735546).abs() < 1e-6
}

test "a fit finds the drift and the noise, whatever is outside its window" (seed: u8) {
  points = sampled(0.001, seed, t => if 40.0 <= t <= 80.0 { drift(t) } else { 500.0 })
  line = fit(points, window) else panic("the window is full")
  expect line.points == 161
  expect (line.at(60.0) - drift(60.0)).abs() < 0.0004 and (line.slope + 0.0005).abs() < 0.00004
  expect 0.00075 < line.spread < 0.00125
}

test "a large offset doesn't look like noise" {
  line = fit(sampled(0.0, 0, t => 900_000.0 + drift(t)), window) else panic("the window is full")
  expect line.spread < 1e-7
}

test "too few points, or a hold at one temperature, give no line" {
  expect fit([], window) is none
  expect fit(List.filled_by(9, t => point(F64(50 + t), 1.0)), window) is none
  expect fit(List.filled_by(50, flow => point(50.1, F64(flow))), window) is none
}
