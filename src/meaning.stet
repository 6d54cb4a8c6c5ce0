// What a result means, for the claims in analysis.stet. None of this is built, and it calls none of
// the code that it judges, so that a slip there can't change both.
import ./analysis { Multiple, Transition, Verdict, Windows }
import ./baseline { Baseline }
import ./curve { Celsius, Degrees, LastDigit, Point }

// Two fitted lines, and the readings from the end of one's window to the start of the other's.
pub spec data Gap { lower: Baseline, upper: Baseline, readings: List<Point> }

pub spec fn gap_of(points: [Point], windows: Windows, lower: Baseline, upper: Baseline) -> Gap {
  Gap {
    lower,
    upper,
    readings: baseline.readings_in(points, windows.lower.end, windows.upper.start),
  }
}

pub spec fn is_between(temperature: Degrees, windows: Windows) -> Bool {
  windows.lower.end <= temperature <= windows.upper.start
}

pub spec fn is_near_gap(temperature: Degrees, windows: Windows) -> Bool {
  windows.lower.end - 5 <= temperature <= windows.upper.start + 5
}

spec fn flow_of(line: Baseline, temperature: Celsius) -> F64 {
  line.level + line.slope * (F64(temperature) - line.center)
}

pub spec fn Gap.step(self, temperature: Celsius) -> F64 {
  flow_of(@upper, temperature) - flow_of(@lower, temperature)
}

// How far a flow is past the middle of two others, toward the second.
spec fn past_middle(flow: F64, first: F64, second: F64) -> F64 {
  middle = first + (second - first) / 2.0
  if second - first > 0.0 { flow - middle } else { -(flow - middle) }
}

// "Short of halfway" means nearer the lower baseline, whichever way the step goes.
pub proof fn short_is_nearer_the_first(flow: F64, first: F64, second: F64) {
  require flow.abs() <= 1e6, first.abs() <= 1e6, second.abs() <= 1e6

  spec lead = (flow - second).abs() - (flow - first).abs()
  claim if past_middle(flow, first, second) < 0.0 { lead >= -1e-8 } else { lead <= 1e-8 }
}

pub spec fn Gap.margin(self, point: Point) -> F64 {
  past_middle(
    F64(point.flow),
    flow_of(@lower, point.temperature),
    flow_of(@upper, point.temperature),
  )
}

pub spec fn Gap.is_short(self, point: Point) -> Bool { @margin(point) < 0.0 }

// How many readings are on the wrong side of halfway, if the step comes just before the one at
// `split`.
pub spec fn Gap.misplaced(self, split: Int) -> Int {
  at = split.clamp(0, @readings.size)
  @readings[..at].count(point => not @is_short(point))
    + @readings[at..].count(point => @is_short(point))
}

// No other place for the step leaves fewer readings on the wrong side, and no colder one as few.
pub spec fn Gap.is_best_split(self, split: Int) -> Bool {
  (every other in 0..=@readings.size { @misplaced(split) <= @misplaced(other) })
    and (every colder in 0..split { @misplaced(split) < @misplaced(colder) })
}

// The straight line from one reading to the other is halfway at `temperature`, to the nearest
// 0.0001 °C.
pub spec fn Gap.passes_halfway(self, short: Point, past: Point, temperature: Celsius) -> Bool {
  share = -@margin(short) / (-@margin(short) + @margin(past))
  width = past.temperature.units - short.temperature.units
  short.temperature <= temperature <= past.temperature
    and (F64(temperature.units - short.temperature.units) - share * F64(width)).abs() <= 0.500001
}

pub spec fn Gap.is_half_height(self, temperature: Celsius) -> Bool {
  any split in 1..@readings.size {
    @is_short(@readings[split - 1])
      and not @is_short(@readings[split])
      and @is_best_split(split)
      and @passes_halfway(@readings[split - 1], @readings[split], temperature)
  }
}

pub spec fn Gap.starts_short_and_ends_past(self) -> Bool {
  @readings.size > 0 and @is_short(@readings[0]) and not @is_short(@readings[@readings.size - 1])
}

// The least step that stands out from the noise.
pub spec fn Gap.bar(self, multiple: Multiple) -> F64 {
  max(max(F64(multiple) * @lower.spread, F64(multiple) * @upper.spread), 0.000001)
}

// The least step that stands out from its own standard error.
pub spec fn Gap.bar_for_certainty(self, multiple: Multiple, temperature: Celsius) -> F64 {
  F64(multiple) * error_of(@lower, temperature).hypot(error_of(@upper, temperature))
}

spec fn error_of(line: Baseline, temperature: Celsius) -> F64 {
  offset = F64(temperature) - line.center
  line.spread * (1.0 / F64(line.points) + offset * offset / line.leverage).sqrt()
}

// The same, with each window's readings counted as README.md's rule for smoothing says.
pub spec fn Gap.bar_for_smoothing(self, multiple: Multiple, temperature: Celsius) -> F64 {
  F64(multiple)
    * smoothed_error_of(@lower, temperature).hypot(smoothed_error_of(@upper, temperature))
}

spec fn smoothed_error_of(line: Baseline, temperature: Celsius) -> F64 {
  (n, r) = (F64(line.points), line.correlation)
  error_of(line, temperature) * (n / min(max(n * (1.0 - r) / (1.0 + r) - 3.0, 3.0), n)).sqrt()
}

spec fn Gap.lines_meet(self, windows: Windows) -> Bool {
  (@step(windows.lower.end) > 0.0) != (@step(windows.upper.start) > 0.0)
}

// A marked transition is at half-height. Its step is the distance between the lines there, and
// clears every bar.
pub spec fn Gap.bears_out_mark(
  self,
  found: Transition,
  windows: Windows,
  multiple: Multiple,
) -> Bool {
  @is_half_height(found.temperature)
    and identical(found.step, @step(found.temperature))
    and found.step.abs() >= @bar(multiple)
    and not (found.step.abs() < @bar_for_certainty(multiple, found.temperature))
    and not (found.step.abs() < @bar_for_smoothing(multiple, found.temperature))
    and not @lines_meet(windows)
}

// A refusal's reason holds of the curve, and its numbers are the real ones.
pub spec fn Gap.bears_out(
  self,
  verdict: Verdict,
  windows: Windows,
  multiple: Multiple,
  last_digit: LastDigit,
) -> Bool {
  widest = max(@step(windows.lower.end).abs(), @step(windows.upper.start).abs())
  match verdict {
    :transition(found) =>
      @bears_out_mark(found, windows, multiple) and found.step.abs() >= 2.5 * last_digit
    :step_too_small(height, needed) => not (height >= needed)
      and identical(needed, @bar(multiple))
      and (identical(height, widest) or any at: Celsius { @is_step_at_half_height(at, height) })
    :step_uncertain(height, needed) => height < needed and any at: Celsius {
      @is_step_at_half_height(at, height) and identical(needed, @bar_for_certainty(multiple, at))
    }

    // Without the allowance for smoothing, it would have stood out.
    :uncertain_for_smoothing(height, needed) => height < needed and any at: Celsius {
      @is_step_at_half_height(at, height)
        and identical(needed, @bar_for_smoothing(multiple, at))
        and height >= @bar(multiple)
        and not (height < @bar_for_certainty(multiple, at))
    }

    // Nothing else stops the mark.
    :too_few_decimals(height, needed) => not (height >= needed)
      and identical(needed, 2.5 * last_digit)
      and not @lines_meet(windows)
      and any at: Celsius {
        @is_step_at_half_height(at, height)
          and height >= @bar(multiple)
          and not (height < @bar_for_certainty(multiple, at))
          and not (height < @bar_for_smoothing(multiple, at))
      }
    :baselines_cross => @lines_meet(windows)
    :never_halfway => not @starts_short_and_ends_past()

    // There are two lines here with no hold between, and the last two reasons are given elsewhere.
    :too_few_points | :hold_between(_) | :untrusted_windows | :hold_near(_) => false
  }
}

pub spec fn Gap.is_step_at_half_height(self, temperature: Celsius, height: F64) -> Bool {
  @is_half_height(temperature) and identical(height, @step(temperature).abs())
}

// The curve goes from one line to the other, and those are far enough apart all the way from one
// window to the other.
pub spec fn Gap.has_clear_step(self, windows: Windows, multiple: Multiple) -> Bool {
  @starts_short_and_ends_past() and not @lines_meet(windows) and every at: Celsius {
    if windows.lower.end <= at <= windows.upper.start { @clears_every_bar(multiple, at) }
  }
}

pub spec fn Gap.clears_every_bar(self, multiple: Multiple, temperature: Celsius) -> Bool {
  height = @step(temperature).abs()
  height >= @bar(multiple)
    and height >= @bar_for_certainty(multiple, temperature)
    and height >= @bar_for_smoothing(multiple, temperature)
}

pub proof fn moving_the_split(gap: Gap, at: Int) {
  require 0 <= at < gap.readings.size

  claim gap.misplaced(at + 1)
    == gap.misplaced(at) + if gap.is_short(gap.readings[at]) { -1 } else { 1 }
}

pub proof fn best_split_is_a_crossing(gap: Gap, split: Int) {
  require 0 <= split <= gap.readings.size, gap.is_best_split(split)

  claim if split > 0 { gap.is_short(gap.readings[split - 1]) }
  claim if split < gap.readings.size { not gap.is_short(gap.readings[split]) }

  if split < gap.readings.size { moving_the_split(gap, split) }
}

pub proof fn rounding_is_near(exact: F64, most: Int, rounded: Int) {
  require 0 <= most <= 100_000_000, exact.round().to_int(0, most) == some(rounded)

  claim (F64(rounded) - exact).abs() <= 0.500001
}
