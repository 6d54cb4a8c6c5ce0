// Fits a straight baseline to the points in a window of temperatures.
import ./curve { Celsius, Point }

// With fewer points, the residuals say too little about the noise.
pub const least_points = 10

// Fitting a line hides some of the smoothing, which makes the readings seem this many too many.
const hidden_by_the_fit = 3.0

// A bend makes any window seem smoothed all through, and mustn't cost a clear step its mark.
const least_independent = 3.0

// Both ends belong to the window.
pub data Window { start: Celsius, end: Celsius } where start < end

pub fn Window.points_in(self, points: [Point]) -> List<Point> {
  points.filter(point => @start <= point.temperature <= @end)
}

// A least-squares line, in °C and W/g.
pub data Baseline {
  points: Size,
  center: F64,  // the mean temperature
  level: F64,   // the heat flow there
  slope: F64,
  spread: F64,    // the residuals' standard deviation, with n - 2 degrees of freedom
  leverage: F64,  // the sum of the squared distances from the center

  // How far each residual goes with the next, from -1 to 1. An earlier build didn't save this.
  correlation: F64 = 0.0,
}

pub fn Baseline.at(self, temperature: F64) -> F64 { @level + @slope * (temperature - @center) }

pub fn Baseline.residual(self, point: Point) -> F64 {
  F64(point.flow) - @at(F64(point.temperature))
}

// The standard error of `at`, which grows as the line is extended past its window.
pub fn Baseline.error_at(self, temperature: F64) -> F64 {
  @spread * (1.0 / F64(@points) + squared(temperature - @center) / @leverage).sqrt()
}

// The same, allowing for smoothing: readings that stray together count as fewer.
pub fn Baseline.smoothed_error_at(self, temperature: F64) -> F64 {
  count = F64(@points)
  independent = count * (1.0 - @correlation) / (1.0 + @correlation) - hidden_by_the_fit
  @error_at(temperature) * (count / min(max(independent, least_independent), count)).sqrt()
}

// Returns none if the window has too few points, or they're all at one temperature.
pub fn fit(points: [Point], window: Window) -> Baseline? {
  spec readings = readings_in(points, window.start, window.end)
  claim (result is none) == (readings.size < 10 or is_at_one_temperature(readings))
  claim if result is some(line) { is_least_squares(line, readings) }

  inside = window.points_in(points)
  if inside.size < least_points { none } else { least_squares(inside) }
}

// Adding or removing a point outside the window, anywhere in the curve, changes nothing.
pub proof fn outside_points_are_ignored(
  before: [Point],
  stray: Point,
  after: [Point],
  window: Window,
) {
  require stray.temperature < window.start or stray.temperature > window.end
  require before.size + after.size < 1 << 48

  claim identical(fit(before + [stray] + after, window), fit(before + after, window))
}

// Returns none if the points are all at one temperature.
pub fn least_squares(points: [Point]) -> Baseline? {
  require points.size > 2

  claim (result is none) == is_at_one_temperature(points)
  claim if result is some(line) { is_least_squares(line, points) }

  if points.all(point => point.temperature == points[0].temperature) { return none }

  // Sums are taken about the means, so that a large offset doesn't swamp a small spread.
  count = F64(points.size)
  center = points.sum(point => F64(point.temperature)) / count
  level = points.sum(point => F64(point.flow)) / count
  leverage = points.sum(point => squared(F64(point.temperature) - center))
  slope =
    points.sum(point => (F64(point.temperature) - center) * (F64(point.flow) - level)) / leverage
  squared_residuals = points.sum(point => {
    squared(F64(point.flow) - level - slope * (F64(point.temperature) - center))
  })

  spread = (squared_residuals / (count - 2.0)).sqrt()
  products = neighbors_products(points, center, level, slope)
  correlation = if squared_residuals > 0.0 { products / squared_residuals } else { 0.0 }
  line = Baseline { points: points.size, center, level, slope, spread, leverage, correlation }
  prove identical(
    squared_residuals,
    points.sum(point => square(F64(point.flow) - level - slope * offset(point, center))),
  )
  prove identical(squared_residuals, squared_misses(line, points))
  prove identical(spread, (squared_misses(line, points) / (count - 2.0)).sqrt())
  prove identical(
    line.slope,
    points.sum(point => offset(point, line.center) * (F64(point.flow) - line.level))
      / line.leverage,
  )
  line
}

fn neighbors_products(points: [Point], center: F64, level: F64, slope: F64) -> F64 {
  claim identical(result, products_before(points.size, points, center, level, slope))

  var sum = 0.0, previous = 0.0
  for at, point in points {
    // The sum has every pair so far, and `previous` is the last reading's residual.
    invariant identical(sum, products_before(at, points, center, level, slope))
    invariant if at > 0 {
      identical(previous, F64(points[at - 1].flow) - level - slope * offset(points[at - 1], center))
    }

    residual = F64(point.flow) - level - slope * (F64(point.temperature) - center)
    if at > 0 { sum += previous * residual }
    previous = residual
  }

  sum
}

// Proofs can't follow `powi`.
fn squared(value: F64) -> F64 { value * value }

// What follows defines a baseline for the claims. It calls none of the code above, so that a slip
// there can't change both.

pub spec fn readings_in(points: [Point], coldest: Celsius, hottest: Celsius) -> [Point] {
  points.filter(point => coldest <= point.temperature <= hottest)
}

pub spec fn is_at_one_temperature(points: [Point]) -> Bool {
  every point in points { point.temperature == points[0].temperature }
}

// The textbook's formulas, in floating point.
pub spec fn is_least_squares(line: Baseline, points: [Point]) -> Bool {
  count = F64(points.size)
  covariation = points.sum(point => offset(point, line.center) * (F64(point.flow) - line.level))
  line.points == points.size
    and identical(line.center, points.sum(point => F64(point.temperature)) / count)
    and identical(line.level, points.sum(point => F64(point.flow)) / count)
    and identical(line.leverage, points.sum(point => square(offset(point, line.center))))
    and identical(line.slope, covariation / line.leverage)
    and identical(line.spread, (squared_misses(line, points) / (count - 2.0)).sqrt())
    and identical(line.correlation, correlation_of(line, points))
}

spec fn correlation_of(line: Baseline, points: [Point]) -> F64 {
  products = products_before(points.size, points, line.center, line.level, line.slope)
  if squared_misses(line, points) > 0.0 { products / squared_misses(line, points) } else { 0.0 }
}

// The sum of each residual times the one before it, over the readings before `end`.
spec fn products_before(end: Int, points: [Point], center: F64, level: F64, slope: F64) -> F64 {
  if not (2 <= end <= points.size) { return 0.0 }
  (one, next) = (points[end - 2], points[end - 1])
  products_before(end - 1, points, center, level, slope)
    + (F64(one.flow) - level - slope * offset(one, center)) * (
      F64(next.flow) - level - slope * offset(next, center)
    )
}

spec fn offset(point: Point, center: F64) -> F64 { F64(point.temperature) - center }

spec fn square(value: F64) -> F64 { value * value }

spec fn miss(line: Baseline, point: Point) -> F64 {
  F64(point.flow) - line.level - line.slope * offset(point, line.center)
}

spec fn squared_misses(line: Baseline, points: [Point]) -> F64 {
  (center, level, slope) = (line.center, line.level, line.slope)
  points.sum(point => square(F64(point.flow) - level - slope * offset(point, center)))
}

// The harm that a spread must never do is to hide noise. However the sums round, no reading is
// further from its line than the spread allows. No curve's spread comes near the limit here.
pub proof fn spread_hides_no_reading(points: [Point], at: Size) {
  require 2 < points.size and at < points.size

  claim if least_squares(points) is some(line) and line.spread <= 1e9 {
    miss(line, points[at]).abs() <= line.spread * (F64(points.size) - 2.0).sqrt() * 1.000001 + 1e-12
  }

  if least_squares(points) is some(line) and line.spread <= 1e9 {
    sum_covers_each_miss(line, points, at)
    root_keeps_the_bound(
      miss(line, points[at]),
      squared_misses(line, points),
      F64(points.size) - 2.0,
    )
  }
}

proof fn sum_covers_each_miss(line: Baseline, points: [Point], at: Size) {
  spec sum = squared_misses(line, points)
  claim sum.is_nan() or sum >= 0.0
  claim if at < points.size { sum.is_nan() or square(miss(line, points[at])) <= sum }

  if points.last() is some(last) {
    spec earlier = points[..points.size - 1]
    sum_covers_each_miss(line, earlier, at)
    a_square_adds(squared_misses(line, earlier), miss(line, last))
    prove identical(sum, squared_misses(line, earlier) + square(miss(line, last)))
  }
}

proof fn a_square_adds(sum: F64, term: F64) {
  require sum.is_nan() or sum >= 0.0

  spec more = sum + square(term)
  claim more.is_nan() or (more >= sum >= 0.0 and more >= square(term))
}

proof fn root_keeps_the_bound(term: F64, sum: F64, freedom: F64) {
  require square(term) <= sum, 1.0 <= freedom <= 1e17, (sum / freedom).sqrt() <= 1e9

  claim term.abs() <= (sum / freedom).sqrt() * freedom.sqrt() * 1.000001 + 1e-12

  prove term.abs() <= 1e19
}
