import big { Integer }
import ./made_up { drift, point, sampled }

const window = Window { start: 40, end: 80 }

test "a line matches one that was worked out by hand" {
  // About 1 + 2t, the residuals are orthogonal to both 1 and t, and their squares add up to 8.
  residuals = [1.0, -1.0, -1.0, 1.0, 0.0, 0.0, 1.0, -1.0, -1.0, 1.0]
  points = List.filled_by(10, t => point(F64(t), 1.0 + 2.0 * F64(t) + residuals[t]))
  line = fit(points, Window { start: 0, end: 9 }) else panic("both ends are in the window")
  expect line == Baseline {
    points: 10,
    center: 4.5,
    level: 10.0,
    slope: 2.0,
    spread: 1.0,
    leverage: 82.5,
    correlation: -0.25,
  }

  expect line.at(20.0) == 41.0
  expect (line.error_at(20.0) - 1.735546).abs() < 1e-6
}

test "a fit finds the drift and the noise, whatever is outside its window" (seed: u8) {
  points = sampled(0.001, seed, t => if 40.0 <= t <= 80.0 { drift(t) } else { 500.0 })
  line = fit(points, window) else panic("the window is full")
  expect line.points == 161
  expect (line.at(60.0) - drift(60.0)).abs() < 0.0004 and (line.slope + 0.0005).abs() < 0.00004
  expect 0.00075 < line.spread < 0.00125
}

test "a large offset doesn't look like noise" {
  line = fit(sampled(0.0, 0, t => 900_000.0 + drift(t)), window) else panic("the window is full")
  expect line.spread < 1e-7
}

test "too few points, or a hold at one temperature, give no line" {
  expect fit([], window) is none
  expect fit(List.filled_by(9, t => point(F64(50 + t), 1.0)), window) is none
  expect fit(List.filled_by(50, flow => point(50.1, F64(flow))), window) is none
}

data Exact { slope: F64, spread: F64, at_zero: F64 }

// Solves the normal equations in whole numbers, so only the last division rounds.
fn exact_fit(points: [Point]) -> Exact {
  count = Integer.from_int(points.size)
  (xs, ys) = (points.map(it => it.temperature.units), points.map(it => it.flow.units))
  (xx, xy, yy) = (moment(xs, xs), moment(xs, ys), moment(ys, ys))
  (sum_x, sum_y) = (total(xs, _ => 1), total(ys, _ => 1))
  squared_residuals = ratio(yy.mul(xx).sub(xy.mul(xy)), count.mul(xx)) / 1e18
  Exact {
    slope: ratio(xy, xx) / 1e5,
    spread: (squared_residuals / F64(points.size - 2)).sqrt(),
    at_zero: ratio(sum_y.mul(xx).sub(xy.mul(sum_x)), count.mul(xx)) / 1e9,
  }
}

fn moment(xs: [Int], ys: [Int]) -> Integer {
  total(xs, at => ys[at]).mul_int(xs.size).sub(total(xs, _ => 1).mul(total(ys, _ => 1)))
}

fn total(values: [Int], weight: fn(Size) -> Int) -> Integer {
  var sum = Integer.from_int(0)
  for at, value in values { sum = sum.add(Integer.from_int(value).mul_int(weight(at))) }
  sum
}

fn ratio(top: Integer, bottom: Integer) -> F64 {
  top.divide_to_float(bottom) else panic("the points are at different temperatures")
}

// Each value may be off by a trillionth of the largest number that went into it.
fn expect_exact(points: [Point]) {
  line = least_squares(points) else panic("the points are at different temperatures")
  exact = exact_fit(points)
  temperatures = points.map(it => F64(it.temperature))
  width = (temperatures.max() else 0.0) - (temperatures.min() else 0.0)
  furthest = temperatures.map(it => it.abs()).max() else 0.0
  scale = (points.map(it => F64(it.flow).abs()).max() else 0.0) * (1.0 + furthest / width)
  expect (line.spread - exact.spread).abs() <= 1e-12 * scale
  expect (line.slope - exact.slope).abs() * width <= 1e-12 * scale
  expect (line.at(0.0) - exact.at_zero).abs() <= 1e-12 * scale * (1.0 + furthest / width)
}

test "a line and its spread agree with exact arithmetic, on any readings" (
  three: [Point; 3],
  more: List<Point>,
) {
  points = copy three[..] + more
  if points.any(it => it.temperature != points[0].temperature) { expect_exact(points) }
}

test "they agree on quiet, steep, offset and narrow ramps too" {
  (noise, offset, slope) = (each(0.0, 1e-8, 0.01), each(0.0, -900_000.0), each(0.0, 0.0005, -300.0))
  points = sampled(noise, 1, t => offset + slope * t)
  expect_exact(points)
  expect_exact(points[600..610])
}

test "a window's readings count as n (1 - r) / (1 + r) - 3, but as at least 3 and at most n" {
  (correlation, worth) = each((0.6, 22.0), (0.0, 97.0), (0.9, 3.0), (-0.1, 100.0), (-1.0, 100.0))
  line = Baseline {
    points: 100,
    center: 0.0,
    level: 0.0,
    slope: 0.0,
    spread: 1.0,
    leverage: 1.0,
    correlation,
  }

  expect (line.smoothed_error_at(0.0) - 1.0 / worth.sqrt()).abs() < 1e-12
}
