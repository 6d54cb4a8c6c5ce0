// Decides whether a curve has a glass transition between two windows, and where.
import server/store
import ./baseline { Baseline, Window }
import ./curve { Celsius, Degrees, LastDigit, Point }
import ./meaning { Gap }

// In W/g. Without a floor, rounding error would stand out from a curve that has no noise at all.
pub const least_step = 1e-6

// Rounding alone makes steps in an export that has too few decimals to show its noise.
const least_step_in_digits = 2.5

// A window that only just takes in a hold has too few readings beyond it to show whether the curve
// recovers, so the recovery could pass for a step.
pub const room_for_a_hold: Degrees = 5

pub type Ratio = Decimal(2)
pub type Multiple = Ratio where 1 <= it <= 1_000

pub const usual_multiple: Multiple = 5

pub data Windows { lower: Window, upper: Window } where lower.end < upper.start

// What an export tells of its ramp that the points don't, and that may rule out a mark.
pub data Caveats {
  holds: List<Degrees> = [],  // the temperatures of the holds that the ramp carries on across
  last_digit: LastDigit = 0.0,
}

// The curve takes some degrees to recover from a hold, so one here could move the transition.
pub fn Caveats.hold_between(self, windows: Windows) -> Degrees? {
  @holds.first_where(hold => windows.lower.end <= hold <= windows.upper.start)
}

// A step is the upper baseline minus the lower one, in W/g, so its sign depends on which way the
// instrument plots an endotherm.
pub data Transition { temperature: Celsius, step: F64 }

pub type Verdict =
  | transition(Transition)
  | too_few_points
  | step_too_small(height: F64, needed: F64)
  | step_uncertain(height: F64, needed: F64)
  | baselines_cross
  | never_halfway
  | untrusted_windows  // Only suggested windows get this.
  | hold_between(Degrees)
  | too_few_decimals(height: F64, needed: F64)
  | hold_near(Degrees)  // Only picked windows get this.
  | uncertain_for_smoothing(height: F64, needed: F64)

pub type Analysis {
  pub readonly windows: Windows,
  pub readonly multiple: Multiple,
  pub readonly lower: Baseline?,
  pub readonly upper: Baseline?,
  pub readonly verdict: Verdict,
}
  // A reported transition lies between the windows.
  claim if @verdict is :transition(found) {
    @windows.lower.end <= found.temperature <= @windows.upper.start
  }

  // Its step stands out from the noise of both baselines.
  claim if @verdict is :transition(found) { stands_out(found, @lower, @upper, @multiple) }

spec fn stands_out(
  found: Transition,
  below: Baseline?,
  above: Baseline?,
  multiple: Multiple,
) -> Bool {
  lower = below else return false
  upper = above else return false
  found.step == upper.at(F64(found.temperature)) - lower.at(F64(found.temperature))
    and found.step.abs() >= F64(multiple) * lower.spread
    and found.step.abs() >= F64(multiple) * upper.spread
    and found.step != 0.0
}

pub Analysis is store.Row

// `points` go by rising temperature.
pub fn analyze(
  points: [Point],
  windows: Windows,
  multiple: Multiple,
  caveats: Caveats = Caveats {},
) -> Analysis {
  claim result.windows == windows and result.multiple == multiple
  claim identical(result.lower, baseline.fit(points, windows.lower))
  claim identical(result.upper, baseline.fit(points, windows.upper))

  // Nothing is marked across a hold. Otherwise the mark is at half-height, or else the reason is
  // true, and a clear step is always marked unless it's too near the export's last digit.
  claim if any hold in caveats.holds { meaning.is_between(hold, windows) } {
    result.verdict is :hold_between(named)
      and caveats.holds.has(named)
      and meaning.is_between(named, windows)
  } else if result.lower is some(below) and result.upper is some(above) {
    gap = meaning.gap_of(points, windows, below, above)
    gap.bears_out(result.verdict, windows, multiple, caveats.last_digit)
      and if gap.has_clear_step(windows, multiple) {
        result.verdict is :transition(_) | :too_few_decimals(_, _)
      }
  } else {
    result.verdict is :too_few_points
  }

  // Wherever a mark is, each hold is beyond the inner end of one window or the other.
  claim if result.verdict is :transition(_) {
    every hold in caveats.holds { hold < windows.lower.end or hold > windows.upper.start }
  }

  // No marked step could be a change or two in the export's last digit.
  claim if result.verdict is :transition(found) { found.step.abs() >= 2.5 * caveats.last_digit }

  lower = baseline.fit(points, windows.lower)
  upper = baseline.fit(points, windows.upper)
  verdict: Verdict = if caveats.hold_between(windows) is some(hold) {
    :hold_between(hold)
  } else if lower is some(below) and upper is some(above) {
    judge(points, windows, Baselines { lower: below, upper: above }, multiple, caveats.last_digit)
  } else {
    :too_few_points
  }

  Analysis { windows, multiple, lower, upper, verdict }
}

// Analyzes windows that the chemist picked. `end_holds` are the holds that the ramp starts or ends
// in, which can't be between two baselines but can be near their gap.
pub fn analyze_picked(
  points: [Point],
  windows: Windows,
  multiple: Multiple,
  caveats: Caveats,
  end_holds: [Degrees],
) -> Analysis {
  spec plain = analyze(points, windows, multiple, caveats)
  claim result.windows == windows and result.multiple == multiple
  claim identical(result.lower, plain.lower) and identical(result.upper, plain.upper)

  // A hold near the gap is named, unless one between the windows is. Nothing else changes.
  claim if plain.verdict is not :hold_between(_)
      and any hold in caveats.holds + end_holds { meaning.is_near_gap(hold, windows) } {
    result.verdict is :hold_near(named)
      and (caveats.holds + end_holds).has(named)
      and meaning.is_near_gap(named, windows)
  } else {
    identical(result, plain)
  }

  // Wherever a mark is, each baseline has over 5 °C between any hold and its inner end.
  claim if result.verdict is :transition(_) {
    every hold in caveats.holds + end_holds {
      windows.lower.end - hold > 5 or hold - windows.upper.start > 5
    }
  }

  fitted = analyze(points, windows, multiple, caveats)
  if fitted.verdict is :hold_between(_) { return fitted }
  (from, to) = (windows.lower.end - room_for_a_hold, windows.upper.start + room_for_a_hold)
  near = (caveats.holds + end_holds).filter(hold => from <= hold <= to).min() else return fitted
  Analysis { ..fitted, verdict: :hold_near(near) }
}

// Keeps the windows and their lines, but not the transition that they gave.
pub fn Analysis.distrusted(self) -> Analysis { Analysis { ..self, verdict: :untrusted_windows } }

data Baselines { lower: Baseline, upper: Baseline }

fn Baselines.step_at(self, temperature: Celsius) -> F64 {
  @upper.at(F64(temperature)) - @lower.at(F64(temperature))
}

// How far a point is past the halfway line, toward the upper baseline. It's negative short of it.
fn Baselines.past_halfway(self, point: Point) -> F64 {
  step = @step_at(point.temperature)
  above = F64(point.flow) - (@lower.at(F64(point.temperature)) + step / 2.0)
  if step > 0.0 { above } else { -above }
}

fn Baselines.step_error_at(self, temperature: Celsius) -> F64 {
  @lower.error_at(F64(temperature)).hypot(@upper.error_at(F64(temperature)))
}

fn Baselines.smoothed_step_error_at(self, temperature: Celsius) -> F64 {
  @lower.smoothed_error_at(F64(temperature)).hypot(@upper.smoothed_error_at(F64(temperature)))
}

fn judge(
  points: [Point],
  windows: Windows,
  lines: Baselines,
  multiple: Multiple,
  last_digit: LastDigit,
) -> Verdict {
  spec gap = meaning.gap_of(points, windows, lines.lower, lines.upper)
  claim gap.bears_out(result, windows, multiple, last_digit)
  claim if gap.has_clear_step(windows, multiple) {
    result is :transition(_) | :too_few_decimals(_, _)
  }

  claim if result is :transition(found) {
    windows.lower.end <= found.temperature <= windows.upper.start
      and stands_out(found, lines.lower, lines.upper, multiple)
  }

  (from, to) = (windows.lower.end, windows.upper.start)
  needed =
    max(max(F64(multiple) * lines.lower.spread, F64(multiple) * lines.upper.spread), least_step)

  // Straight lines are furthest apart at one end. If even that is noise, nothing else matters.
  (first_step, last_step) = (lines.step_at(from), lines.step_at(to))
  widest = max(first_step.abs(), last_step.abs())
  prove identical(needed, gap.bar(multiple))
  prove identical(first_step, gap.step(from)) and identical(last_step, gap.step(to))
  if widest < needed { return :step_too_small(widest, needed) }
  if (first_step > 0.0) != (last_step > 0.0) { return :baselines_cross }

  temperature = halfway_temperature(points, from, to, lines) else return :never_halfway
  step = lines.step_at(temperature)
  prove identical(step, gap.step(temperature))
  if not (step.abs() >= needed) { return :step_too_small(step.abs(), needed) }

  // Lines from narrow, distant windows drift apart by chance, even on a curve that has no step.
  needed_for_certainty = F64(multiple) * lines.step_error_at(temperature)
  prove identical(needed_for_certainty, gap.bar_for_certainty(multiple, temperature))
  if step.abs() < needed_for_certainty { return :step_uncertain(step.abs(), needed_for_certainty) }

  // They drift further if the instrument has smoothed the noise.
  needed_for_smoothing = F64(multiple) * lines.smoothed_step_error_at(temperature)
  prove identical(needed_for_smoothing, gap.bar_for_smoothing(multiple, temperature))
  if step.abs() < needed_for_smoothing {
    return :uncertain_for_smoothing(step.abs(), needed_for_smoothing)
  }

  // This comes last, so that the chemist exports again only if that would help.
  needed_for_rounding = least_step_in_digits * last_digit
  if not (step.abs() >= needed_for_rounding) {
    return :too_few_decimals(step.abs(), needed_for_rounding)
  }

  :transition(Transition { temperature, step })
}

// Noise or a spike may take the curve over the halfway line several times. This picks the crossing
// that leaves the fewest points on the wrong side, and the coldest if there's a tie.
fn halfway_temperature(points: [Point], from: Celsius, to: Celsius, lines: Baselines) -> Celsius? {
  spec gap = Gap {
    lower: lines.lower,
    upper: lines.upper,
    readings: baseline.readings_in(points, from, to),
  }

  claim if result is some(temperature) { from <= temperature <= to }
  claim if result is some(temperature) { gap.is_half_height(temperature) }
  claim if gap.starts_short_and_ends_past() { result is not none }

  between = points.filter(point => from <= point.temperature <= to)
  var lead = 0, best_lead = 0, split = 0
  for at, point in between {
    invariant 0 <= split <= at
    invariant lead == gap.misplaced(0) - gap.misplaced(at)
    invariant best_lead == gap.misplaced(0) - gap.misplaced(split)
    invariant every other in 0..=at { gap.misplaced(split) <= gap.misplaced(other) }
    invariant every colder in 0..split { gap.misplaced(split) < gap.misplaced(colder) }

    proof meaning.moving_the_split(gap, at)
    prove identical(lines.past_halfway(point), gap.margin(point))
    lead += if lines.past_halfway(point) < 0.0 { 1 } else { -1 }
    if lead > best_lead {
      best_lead = lead
      split = at + 1
    }
  }

  proof meaning.best_split_is_a_crossing(gap, split)
  if split == 0 or split == between.size { return none }
  crossing(between[split - 1], between[split], lines)
}

// Interpolates between a point that's short of halfway and the next, which isn't.
fn crossing(short: Point, past: Point, lines: Baselines) -> Celsius {
  require short.temperature <= past.temperature

  claim short.temperature <= result <= past.temperature
  claim Gap { lower: lines.lower, upper: lines.upper, readings: [] }.passes_halfway(
    short, past, result,
  )

  shortfall = -lines.past_halfway(short)
  share = shortfall / (shortfall + lines.past_halfway(past))
  width = (past.temperature - short.temperature).units
  offset = (share * F64(width)).round().to_int(0, width) else panic("a share is from 0 to 1")
  proof meaning.rounding_is_near(share * F64(width), width, offset)
  short.temperature + Degrees.units(offset)
}
