// Fits a straight baseline to the points in a window of temperatures.
import ./curve { Celsius, Point }

// With fewer points, the residuals say too little about the noise.
pub const least_points = 10

// Both ends belong to the window.
pub data Window { start: Celsius, end: Celsius } where start < end

pub fn Window.points_in(self, points: [Point]) -> List<Point> {
  points.filter(point => @start <= point.temperature <= @end)
}

// A least-squares line, in °C and W/g.
pub data Baseline {
  points: Size,
  center: F64,  // the mean temperature
  level: F64,   // the heat flow there
  slope: F64,
  spread: F64,    // the residuals' standard deviation, with n - 2 degrees of freedom
  leverage: F64,  // the sum of the squared distances from the center
}

pub fn Baseline.at(self, temperature: F64) -> F64 { @level + @slope * (temperature - @center) }

pub fn Baseline.residual(self, point: Point) -> F64 {
  F64(point.flow) - @at(F64(point.temperature))
}

// The standard error of `at`, which grows as the line is extended past its window.
pub fn Baseline.error_at(self, temperature: F64) -> F64 {
  @spread * (1.0 / F64(@points) + (temperature - @center).powi(2) / @leverage).sqrt()
}

// Returns none if the window has too few points, or they're all at one temperature.
pub fn fit(points: [Point], window: Window) -> Baseline? {
  inside = window.points_in(points)
  if inside.size < least_points { none } else { least_squares(inside) }
}

// Adding or removing a point outside the window, anywhere in the curve, changes nothing.
pub proof fn outside_points_are_ignored(
  before: [Point],
  stray: Point,
  after: [Point],
  window: Window,
) {
  require stray.temperature < window.start or stray.temperature > window.end
  require before.size + after.size < 1 << 48

  claim identical(fit(before + [stray] + after, window), fit(before + after, window))
}

// Returns none if the points are all at one temperature.
pub fn least_squares(points: [Point]) -> Baseline? {
  require points.size > 2

  if points.all(point => point.temperature == points[0].temperature) { return none }

  // Sums are taken about the means, so that a large offset doesn't swamp a small spread.
  count = F64(points.size)
  center = points.sum(point => F64(point.temperature)) / count
  level = points.sum(point => F64(point.flow)) / count
  leverage = points.sum(point => (F64(point.temperature) - center).powi(2))
  slope =
    points.sum(point => (F64(point.temperature) - center) * (F64(point.flow) - level)) / leverage
  squared_residuals = points.sum(point => {
    (F64(point.flow) - level - slope * (F64(point.temperature) - center)).powi(2)
  })

  spread = (squared_residuals / (count - 2.0)).sqrt()
  Baseline { points: points.size, center, level, slope, spread, leverage }
}
