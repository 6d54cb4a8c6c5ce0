import ./made_up { Smoothing, drift, peak, point, sampled, smoothed, step }

const usual = Windows {
  lower: Window { start: 40, end: 75 },
  upper: Window { start: 125, end: 160 },
}

fn verdict(points: [Point], multiple: Multiple = 5) -> Verdict {
  analyze(points, usual, multiple).verdict
}

fn found(points: [Point]) -> Transition {
  :transition(transition) = verdict(points) else panic("expected a transition")
  transition
}

type Middle = Int where 90 <= it <= 110

test "a step is found at its half-height, in either direction" (middle: Middle, seed: u8) {
  height = each(0.05, -0.05)
  transition = found(sampled(0.0002, seed, t => drift(t) + step(t, F64(middle), height)))
  expect (F64(transition.temperature) - F64(middle)).abs() < 0.2
  expect (transition.step - height).abs() < 0.001
}

test "halfway follows baselines of different slopes, and falls between readings" {
  // The baselines are 0 and t / 100. The curve climbs as t - 99.1, which is t / 200 at 99.598.
  transition = found(sampled(0.0, 0, t => (t - 99.1).clamp(0.0, t / 100.0)))
  expect transition.temperature == 99.598
  expect (transition.step - 0.99598).abs() < 1e-9
}

test "a spike on either side, or an overshoot, doesn't move the transition" {
  extra = each((80.0, 1.0), (120.0, -1.0))
  spiked = sampled(0.0002, 1, t => step(t, 100.0, 0.05) + if t == extra.0 { extra.1 } else { 0.0 })
  expect 99.9 < found(spiked).temperature < 100.1

  overshot = sampled(0.0002, 1, t => step(t, 100.0, 0.05) + peak(t, 110.0, 0.1))
  expect 99.9 < found(overshot).temperature < 100.1
}

test "the noisier baseline sets the bar, whichever it is" {
  noisy = each(usual.lower, usual.upper)

  // A zigzag of 0.01 has a spread of 0.01007, so a step of 0.1 is 9.93 times that.
  points = sampled(0.0, 0, t => {
    zigzag = if (t * 2.0).floor() == t * 2.0 { 0.01 } else { -0.01 }
    step(t, 100.0, 0.1) + if F64(noisy.start) <= t <= F64(noisy.end) { zigzag } else { 0.0 }
  })

  expect verdict(points, 9.9) is :transition(_)
  expect verdict(points, 10) is :step_too_small(height, needed)
    and 0.099 < height < 0.101
    and 0.1 < needed < 0.101
}

test "the step is judged at the transition, and not where the baselines are furthest apart" {
  // The bar is about 0.02. The lines are 0.008 apart at 85 °C, and 0.028 apart at 125 °C.
  points = sampled(0.004, 1, t => step(t, 85.0, 0.0005 * (t - 70.0)))
  expect verdict(points) is :step_too_small(height, _) and height < 0.015
}

type Start = Int where 20 <= it <= 70
type Width = Int where 3 <= it <= 25

// Noise clears any bar once in a while, but the same windows mustn't then mark other noise too.
test "noise alone is no transition, but by a fluke" (
  seed: u16,
  start: Start,
  width: Width,
  gap: Start,
) {
  lower = Window { start: Degrees(start), end: Degrees(start + width) }
  upper = Window { start: lower.end + Degrees(gap), end: lower.end + Degrees(gap + width) }
  (windows, noise) = (Windows { lower, upper }, each(0.0, 0.001))
  expect not marks_noise(noise, seed, windows, 5)
    or not List
      .filled_by(200, at => Int(seed) + 1 + at)
      .any(next => marks_noise(noise, next, windows, 5))
}

fn marks_noise(noise: F64, seed: Int, windows: Windows, multiple: Multiple) -> Bool {
  analyze(sampled(noise, seed, drift), windows, multiple).verdict is :transition(_)
}

test "a fluke is marked only as far as it clears the bar" {
  // These lines are 7.99 spreads apart at the mark, and 5.17 standard errors, or 5.03 once
  // smoothing is allowed for.
  windows = Windows { lower: Window { start: 28, end: 37 }, upper: Window { start: 65, end: 74 } }
  points = sampled(0.001, 1, drift)
  expect analyze(points, windows, 5.03).verdict is :transition(_)
  expect analyze(points, windows, each(5.04, 5.17)).verdict is :uncertain_for_smoothing(_, _)
  expect analyze(points, windows, 5.18).verdict is :step_uncertain(_, _)
}

test "narrow, distant windows don't make a step out of noise" {
  narrow = Windows { lower: Window { start: 20, end: 23 }, upper: Window { start: 177, end: 180 } }
  verdicts = List.filled_by(200, seed => analyze(sampled(0.001, seed, drift), narrow, 5).verdict)
  expect verdicts.any(each => each is :step_uncertain(_, _))
  expect not verdicts.any(each => each is :transition(_))
}

test "each other refusal has its reason" {
  expect verdict([]) is :too_few_points
  expect verdict(sampled(0.0, 0, drift)[..300]) is :too_few_points
  expect verdict(sampled(0.0, 0, _ => 1.0)) is :step_too_small(_, _)
  expect verdict(sampled(0.0002, 1, t => drift(t) + peak(t, 100.0, 1.0))) is :step_too_small(_, _)
  expect verdict(sampled(0.0002, 1, t => (t - 100.0).powi(2) / 1e4)) is :baselines_cross

  // There are no readings between the windows, or none that get halfway.
  with_gap =
    sampled(0.0, 0, t => step(t, 100.0, 1.0)).filter(each => not (70 < each.temperature < 130))
  expect verdict(with_gap) is :never_halfway
  expect verdict(with_gap[..201] + [point(80.0, 0.0), point(90.0, 0.1)] + with_gap[201..])
    is :never_halfway
}

test "no curve makes the analysis panic" (
  extra: List<Point>,
  windows: Windows,
  multiple: Multiple,
) {
  points = (sampled(0.001, 0, t => step(t, 100.0, 1.0)) + extra).sorted_by(each => each.temperature)
  _ = analyze(points, each(windows, usual), multiple)
}

test "nothing is marked if a hold is between the windows, or at the inner end of one" {
  points = sampled(0.0002, 1, t => step(t, 100.0, 0.05))
  expect analyze(points, usual, 5, Caveats { holds: [74.9, 125.1] }).verdict is :transition(_)

  hold: Degrees = each(75, 110, 125)
  expect analyze(points, usual, 5, Caveats { holds: [50, hold] }).verdict == :hold_between(hold)
}

fn picked_verdict(holds: List<Degrees>, end_holds: [Degrees] = []) -> Verdict {
  points = sampled(0.0002, 1, t => step(t, 100.0, 0.05))
  analyze_picked(points, usual, 5, Caveats { holds }, end_holds).verdict
}

test "nothing is marked if a hold is within 5 °C of the gap between picked windows" {
  expect picked_verdict([69.9, 130.1]) is :transition(_)

  hold: Degrees = each(70, 74.9, 125.1, 130)
  expect picked_verdict([50, hold]) == :hold_near(hold)
  expect picked_verdict([], [hold]) == :hold_near(hold)
}

test "a hold between the windows is named first, and then the coldest that's near" {
  expect picked_verdict([72, 110]) == :hold_between(110)
  expect picked_verdict([73, 128], [71]) == :hold_near(71)
}

test "a step has to reach two and a half units of the last digit, which is the last reason given" {
  points = sampled(0.0, 0, t => if t < 100.0 { 0.0 } else { 0.625 })
  expect analyze(points, usual, 1, Caveats { last_digit: 0.25 }).verdict is :transition(_)
  expect analyze(points, usual, 1, Caveats { last_digit: 0.2501 }).verdict
    is :too_few_decimals(_, _)

  noisy = sampled(0.5, 0, t => step(t, 100.0, 0.625))
  expect analyze(noisy, usual, 5, Caveats { last_digit: 1.0 }).verdict is :step_too_small(_, _)
}

const ten_wide = Windows {
  lower: Window { start: 60, end: 70 },
  upper: Window { start: 130, end: 140 },
}

// The temperatures that are marked on that many drawn curves, with a multiple of 5.
fn marks_on(
  curves: Size,
  smoothing: Smoothing,
  windows: Windows,
  shape: fn(F64) -> F64,
) -> List<Celsius> {
  List
    .filled_by(curves, seed => analyze(smoothed(smoothing, 0.00006, seed, shape), windows, 5))
    .filter_map(fitted => if fitted.verdict is :transition(found) {
      found.temperature
    } else {
      none
    })
}

test "of 1,000 lines with smoothed noise, at most two are marked, and all are if they have a step" {
  set_time_limit(120s)
  expect marks_on(1_000, :lagged(0.82), ten_wide, drift).size <= 2

  marks = marks_on(1_000, :lagged(0.82), ten_wide, t => drift(t) + step(t, 100.0, -0.01))
  expect marks.size == 1_000 and marks.all(mark => 98.5 <= mark <= 101.5)
}

// Each window is over ten times as long as the noise takes to change.
test "however noise is smoothed, it's seldom marked between windows that are wide enough to show it" {
  set_time_limit(120s)
  (smoothing, width) = each<(Smoothing, Degrees)>(
    (:lagged(0.0), 1),
    (:lagged(0.5), 3),
    (:lagged(0.7), 5),
    (:lagged(0.9), 15),
    (:averaged(3), 3),
    (:averaged(10), 10),
  )

  half_gap: Degrees = each(15, 45)
  windows = Windows {
    lower: Window { start: 100 - half_gap - width, end: 100 - half_gap },
    upper: Window { start: 100 + half_gap, end: 100 + half_gap + width },
  }

  expect marks_on(300, smoothing, windows, drift).size <= 1
}

// In hundredths of a W/g, at 75 °C from the step.
type Bow = Int where -3 <= it <= 3

test "a clear step is marked on baselines that are smoothed, gently curved or both" (
  seed: u16,
  bow: Bow,
) {
  smoothing = each(Smoothing.lagged(0.0), :lagged(0.82), :averaged(30))
  points = smoothed(smoothing, each(0.0, 0.00006), seed, t => {
    drift(t) + step(t, 100.0, -0.05) + F64(bow) / 100.0 * ((t - 100.0) / 75.0).powi(2)
  })

  for windows in [usual, ten_wide] {
    expect analyze(points, windows, 5).verdict is :transition(found)
      and 98 < found.temperature < 102
  }
}
