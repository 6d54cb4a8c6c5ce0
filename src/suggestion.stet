// Suggests a pair of windows for a new run, until the chemist picks their own. It only proposes:
// the windows are then analyzed as any others are, so a poor suggestion can't break a rule.
import ./analysis { Analysis, Windows }
import ./baseline { Baseline, Window }
import ./curve { Celsius, Degrees, Flow, Point }
import ./ramp

// The search runs on this many averaged points at most, however long the ramp is.
const slices = 400

// The shapes to try around each possible middle, in percent of the ramp's range.
const half_gaps = [3, 5, 8, 12, 18]
const widths = [5, 10, 20]

data Span { coldest: Celsius, hottest: Celsius } where hottest - coldest >= ramp.least_turn

// Returns the windows around the clearest step, or one near each end if there's no step.
// `points` is a heating ramp.
pub fn suggest(points: [Point]) -> Windows {
  span = Span { coldest: points[0].temperature, hottest: points[points.size - 1].temperature }
  coarse = averaged(points, span)
  var best = span.windows(50, 20, 20), best_clarity = 0.0
  for middle in 0..=100 {
    for half_gap in half_gaps {
      for width in widths {
        if half_gap + width > min(middle, 100 - middle) { continue }
        windows = span.windows(middle, half_gap, width)
        clarity = clarity_of(analysis.analyze(coarse, windows, analysis.usual_multiple), coarse)
          else continue
        if clarity > best_clarity {
          best = windows
          best_clarity = clarity
        }
      }
    }
  }

  best
}

// How many times the step exceeds what's in doubt about it. It's none if there's no step, or if it
// doesn't have the shape of a glass transition.
fn clarity_of(trial: Analysis, points: [Point]) -> F64? {
  :transition(found) = trial.verdict else return none
  (lower, upper, height) = (try trial.lower, try trial.upper, found.step.abs())
  (from, to) = (trial.windows.lower.end, trial.windows.upper.start)

  // Baselines that are far from parallel mean that a window is on the flank of a peak.
  extent = F64(trial.windows.upper.end - trial.windows.lower.start)
  if (upper.slope - lower.slope).abs() * extent > height { return none }

  // A curve that strays far from both has a peak between the windows, as it does when it melts.
  between = points.filter(point => from <= point.temperature <= to)
  if between.any(
    point => (residual(point, lower) + residual(point, upper)).abs() / 2.0 > 2.0 * height
  ) {
    return none
  }

  // Windows that crowd the step tilt their lines, so the curve should have settled before them.
  quarter = between.size.ceil_div(4)
  unsettled = mean_residual(between.first_items(quarter), lower).abs()
    + mean_residual(between.last_items(quarter), upper).abs()
  uncertainty = lower.error_at(F64(found.temperature)) + upper.error_at(F64(found.temperature))
  height / (max(lower.spread, upper.spread) + unsettled + uncertainty + analysis.least_step)
}

fn residual(point: Point, line: Baseline) -> F64 {
  F64(point.flow) - line.at(F64(point.temperature))
}

fn mean_residual(points: [Point], line: Baseline) -> F64 {
  points.sum(point => residual(point, line)) / F64(points.size)
}

fn Span.windows(self, middle: Int, half_gap: Int, width: Int) -> Windows {
  Windows {
    lower: Window { start: @at(middle - half_gap - width), end: @at(middle - half_gap) },
    upper: Window { start: @at(middle + half_gap), end: @at(middle + half_gap + width) },
  }
}

// Rounds as a person would, but finely enough that each percent is a different temperature,
// and never past the ramp's ends.
fn Span.at(self, percent: Int) -> Celsius {
  range = @hottest - @coldest
  places = if range >= 100 { 0 } else if range >= 10 { 1 } else { 2 }
  rounded = (@coldest + (range * percent).div(100, :half_even)).round(places, :half_even)
    else panic("a temperature can be rounded")
  rounded.clamp(@coldest, @hottest)
}

// Replaces the points in each slice of the range by their mean.
fn averaged(points: [Point], span: Span) -> List<Point> {
  range = (span.hottest - span.coldest).units
  parts = points.chunks_by(point => (point.temperature - span.coldest).units * slices / range)
  parts.map(part => Point {
    temperature: Degrees.units(part.sum(point => point.temperature.units) / part.size),
    flow: Flow.units(Int(part.sum(point => i128(point.flow.units)) / i128(part.size))),
  })
}
