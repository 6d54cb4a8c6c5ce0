import math
import ./analysis { Windows }
import ./made_up { drift, peak, sampled, step }

const usual = Windows {
  lower: Window { start: 50, end: 80 },
  upper: Window { start: 120, end: 150 },
}

// Each of these curves has a transition with the usual windows, so only the rule can refuse it.
fn trusts(noise: F64, shape: fn(F64) -> F64) -> Bool {
  points = sampled(noise, 1, t => drift(t) + shape(t))
  trial = analysis.analyze(points, usual, 5)
  expect trial.verdict is :transition(_)
  is_met(trial, points)
}

fn glass(t: F64) -> F64 { step(t, 100.0, 1.0, width: 1.0) }

test "a window may ripple by twice its noise, or by 0.0003 W/g" {
  (window, direction) = (each(usual.lower, usual.upper), each(1.0, -1.0))

  // The last is whether it's trusted. A ripple's spread is 0.71 of its height.
  (noise, ripple, expected) =
    each((0.0, 0.00041, true), (0.0, 0.00044, false), (0.01, 0.018, true), (0.01, 0.032, false))
  expect expected == trusts(noise, t => {
    is_inside = F64(window.start) <= t <= F64(window.end)
    direction * glass(t) + if is_inside { ripple * (t * math.tau / 5.0).cos() } else { 0.0 }
  })
}

test "a window's point-to-point noise is its standard deviation, even on a bend" {
  bend = each(0.0, 1.0)
  points = sampled(0.01, each(1, 2, 3), t => drift(t) + peak(t, 100.0, bend, width: 30.0))
  line = baseline.least_squares(points) else panic("the points are at different temperatures")
  expect 0.009 < noise(points, line) < 0.011
}

test "a step has to reach 0.0003 W/g, even with no noise" {
  (height, expected) = each((0.00031, true), (-0.00031, true), (0.00029, false), (0.000002, false))
  expect expected == trusts(0.0, t => height * glass(t))
}

test "the baselines may drift apart by half the step, over the 100 degrees that the windows span" {
  (tilt, expected) = each((0.0049, true), (-0.0049, true), (0.0051, false), (-0.0051, false))
  expect expected == trusts(0.0, t => glass(t) * (1.0 + tilt * (t - 100.0)))
}

test "a bend in either window is refused, even where noise hides it from the spread" {
  middle = each(65.0, 135.0)
  (bend, expected) = each((0.001, true), (0.004, false))
  expect expected == trusts(0.02, t => glass(t) + bend * max(15.0 - (t - middle).abs(), 0.0))
}

test "the curve may overshoot by four steps, and undershoot by one" {
  direction = each(1.0, -1.0)
  (middle, height, expected) =
    each((110.0, 3.9, true), (110.0, 4.1, false), (88.0, -0.9, true), (88.0, -1.1, false))
  expect expected == trusts(0.0, t => direction * (glass(t) + peak(t, middle, height, width: 1.5)))
}

test "the curve may stay about halfway for a quarter of the 40 degrees between the windows" {
  (pause, expected) = each((9.5, true), (10.5, false))
  expect expected
    == trusts(0.0, t => step(t, 95.0, 0.4, width: 0.1) + step(t, 95.0 + pause, 0.6, width: 0.1))
}
