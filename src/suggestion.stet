// Suggests a pair of windows for a new fit, until the chemist picks their own. The search only
// proposes: its windows are analyzed as any others are, and then have to be trusted too.
import ./analysis { Analysis, Caveats, Multiple, Windows, room_for_a_hold }
import ./baseline { Baseline, Window }
import ./curve { Celsius, Degrees, Flow, Point }
import ./ramp
import ./trust

// Windows are sought and judged on this many averaged points at most, however long the ramp is.
const slices = 400

// The shapes to try around each possible middle, in percent of the ramp's range.
const half_gaps = [3, 5, 6, 8, 12, 18]
const widths = [7, 10, 20]

// A pair with a hold between can't give a mark, so a less clear one is preferred. But one that's
// far less clear has crowded the step to get round the hold, and would understate it.
const worth_across_a_hold = 0.1

data Span { coldest: Celsius, hottest: Celsius } where hottest - coldest >= ramp.least_turn

fn Span.of_ramp(points: [Point]) -> Span {
  Span { coldest: points[0].temperature, hottest: points[points.size - 1].temperature }
}

// Fits a ramp whose windows nobody has picked. `points` is a ramp, by rising temperature.
pub fn first_fit(points: [Point], multiple: Multiple, caveats: Caveats) -> Analysis {
  claim if result.verdict is :transition(_) { are_trusted(points, result.windows) }
  claim identical(result.lower, baseline.fit(points, result.windows.lower))
  claim identical(result.upper, baseline.fit(points, result.windows.upper))

  fitted = analysis.analyze(points, suggest(points, caveats), multiple, caveats)
  if fitted.verdict is :transition(_) and not are_trusted(points, fitted.windows) {
    return fitted.distrusted()
  }

  fitted
}

pub fn are_trusted(points: [Point], windows: Windows) -> Bool {
  coarse = averaged(points)
  trust.is_met(analysis.analyze(coarse, windows, analysis.usual_multiple), coarse)
}

// Returns the trusted windows that have the most merit. If there are none, it returns one near each
// end, for the chemist to start from.
fn suggest(points: [Point], caveats: Caveats) -> Windows {
  (span, coarse) = (Span.of_ramp(points), averaged(points))
  var best = span.windows(50, 20, 20), best_merit = no_merit
  for middle in 0..=100 {
    for half_gap in half_gaps {
      for width in widths {
        // Any curve looks straight in a window that's narrow enough.
        if width < half_gap { continue }
        if half_gap + width > min(middle, 100 - middle) { continue }
        windows = span.windows(middle, half_gap, width)
        if only_just_clear_a_hold(windows, caveats) { continue }
        merit = Merit.of(windows, coarse, caveats) else continue
        if merit.beats(best_merit) {
          best = windows
          best_merit = merit
        }
      }
    }
  }

  best
}

data Merit { clarity: F64, may_be_rounding: Bool }

// This is the least in both ways, so any clear pair beats it, even one whose step may be rounding.
// That pair marks nothing, but it tells the chemist to export more decimals.
const no_merit = Merit { clarity: 0.0, may_be_rounding: true }

// A change in the last digit can be clearer than any real step, so it comes after them all.
fn Merit.beats(self, other: Merit) -> Bool {
  if @may_be_rounding != other.may_be_rounding { return other.may_be_rounding }
  @clarity > other.clarity
}

// The pair is analyzed twice. A hold or the last digit would leave it no step to measure, so its
// clarity is taken without the caveats. Then it's analyzed with them, to see if either stops its
// mark.
fn Merit.of(windows: Windows, coarse: [Point], caveats: Caveats) -> Merit? {
  clarity = try clarity_of(analysis.analyze(coarse, windows, analysis.usual_multiple), coarse)
  verdict = analysis.analyze(coarse, windows, analysis.usual_multiple, caveats).verdict
  Merit {
    clarity: if verdict is :hold_between(_) { clarity * worth_across_a_hold } else { clarity },
    may_be_rounding: verdict is :too_few_decimals(_, _),
  }
}

fn only_just_clear_a_hold(windows: Windows, caveats: Caveats) -> Bool {
  caveats.hold_between(windows) is none and caveats.holds.any(hold => {
    windows.lower.end - room_for_a_hold < hold < windows.upper.start + room_for_a_hold
  })
}

// How many times the step exceeds what's in doubt about it. It's none if there's no step, or if its
// windows can't be trusted.
fn clarity_of(trial: Analysis, points: [Point]) -> F64? {
  :transition(found) = trial.verdict else return none
  if not trust.is_met(trial, points) { return none }
  (lower, upper, height) = (try trial.lower, try trial.upper, found.step.abs())
  (from, to) = (trial.windows.lower.end, trial.windows.upper.start)
  between = points.filter(point => from <= point.temperature <= to)

  // Windows that crowd the step tilt their lines, so the curve should have settled before them.
  quarter = between.size.ceil_div(4)
  unsettled = mean_residual(between.first_items(quarter), lower).abs()
    + mean_residual(between.last_items(quarter), upper).abs()
  uncertainty = lower.error_at(F64(found.temperature)) + upper.error_at(F64(found.temperature))
  height / (max(lower.spread, upper.spread) + unsettled + uncertainty + analysis.least_step)
}

fn mean_residual(points: [Point], line: Baseline) -> F64 {
  points.sum(point => line.residual(point)) / F64(points.size)
}

fn Span.windows(self, middle: Int, half_gap: Int, width: Int) -> Windows {
  Windows {
    lower: Window { start: @at(middle - half_gap - width), end: @at(middle - half_gap) },
    upper: Window { start: @at(middle + half_gap), end: @at(middle + half_gap + width) },
  }
}

// Rounds as a person would, but finely enough that each percent is a different temperature,
// and never past the ramp's ends.
fn Span.at(self, percent: Int) -> Celsius {
  range = @hottest - @coldest
  places = if range >= 100 { 0 } else if range >= 10 { 1 } else { 2 }
  rounded = (@coldest + (range * percent).div(100, :half_even)).round(places, :half_even)
    else panic("a temperature can be rounded")
  rounded.clamp(@coldest, @hottest)
}

// Replaces the points in each slice of the range by their mean.
fn averaged(points: [Point]) -> List<Point> {
  span = Span.of_ramp(points)
  range = (span.hottest - span.coldest).units
  parts = points.chunks_by(point => (point.temperature - span.coldest).units * slices / range)
  parts.map(part => Point {
    temperature: Degrees.units(part.sum(point => point.temperature.units) / part.size),
    flow: Flow.units(Int(part.sum(point => i128(point.flow.units)) / i128(part.size))),
  })
}
