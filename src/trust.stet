// The rule for when suggested windows can be trusted as baselines: the curve has to be two
// straight, parallel stretches with one step between them. README.md gives the same rule, with its
// limits.
import ./analysis { Analysis }
import ./baseline { Baseline, Window }
import ./curve { Point }

// In W/g. Neither a bend nor a step counts below this, since a smooth export shows no noise to
// judge them by. It mustn't grow with the step, or the top of a tall peak would pass as straight.
const negligible = 0.0003

const most_spread_in_noises = 2.0

// How far the lines may drift apart over both windows and the gap.
const most_drift_in_steps = 0.5

// How far the curve may go past each baseline. An aged sample's step ends in an overshoot.
const most_undershoot_in_steps = 1.0
const most_overshoot_in_steps = 4.0

// Whether `trial`, which is an analysis of `points`, has a transition from windows that meet the
// rule. No two points may be at the same temperature.
pub fn is_met(trial: Analysis, points: [Point]) -> Bool {
  :transition(found) = trial.verdict else return false
  lower = trial.lower else panic("a transition has baselines")
  upper = trial.upper else panic("a transition has baselines")
  (windows, height) = (trial.windows, found.step.abs())
  (below, above) = (windows.lower.points_in(points), windows.upper.points_in(points))
  between = Window { start: windows.lower.end, end: windows.upper.start }.points_in(points)

  height >= negligible
    and is_straight(below, lower)
    and is_straight(above, upper)
    and are_parallel(below, above, F64(windows.upper.end - windows.lower.start), height)
    and is_one_step(between, lower, upper)
}

// A window on a hook, a peak or the step itself is bent by more than its noise explains.
fn is_straight(points: [Point], line: Baseline) -> Bool {
  line.spread <= max(most_spread_in_noises * noise(points, line), negligible)
}

// Estimates the noise's standard deviation from how far each point is from the middle of its two
// neighbors. Unlike the residual spread, that hardly grows when the curve bends.
fn noise(points: [Point], line: Baseline) -> F64 {
  residuals = points.map(point => line.residual(point))
  kinks = List.filled_by(
    residuals.size - 2,
    at => residuals[at + 1] - (residuals[at] + residuals[at + 2]) / 2.0,
  )

  // A kink has all of one point's variance, and a quarter of each neighbor's.
  (kinks.sum(kink => kink * kink) / F64(kinks.size) / 1.5).sqrt()
}

// The flank of a peak can be straight, but it's tilted. Each half of a window gets its own line,
// which also shows a bend that's too slight to stand out from the noise.
fn are_parallel(below: [Point], above: [Point], extent: F64, height: F64) -> Bool {
  slopes = slopes_of_halves(below) + slopes_of_halves(above)
  slopes.all(one => slopes.all(other => (one - other) * extent <= most_drift_in_steps * height))
}

fn slopes_of_halves(points: [Point]) -> List<F64> {
  [points[..points.size / 2], points[points.size / 2..]].map(half => {
    baseline.least_squares(half)?.slope else panic("the points are at different temperatures")
  })
}

// A curve that goes far past a baseline has a peak there, as it does when it melts. One that
// lingers about halfway has two steps, or is only a slow wave.
fn is_one_step(between: [Point], lower: Baseline, upper: Baseline) -> Bool {
  // These are 0 on the lower baseline and 1 on the upper.
  shares =
    between.map(point => lower.residual(point) / (lower.residual(point) - upper.residual(point)))
  shares.all(share => -most_undershoot_in_steps <= share <= 1.0 + most_overshoot_in_steps)
    and shares.count(share => 0.25 < share < 0.75) * 4 <= shares.size
}
