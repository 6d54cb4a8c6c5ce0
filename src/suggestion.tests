import random { Rng }
import ./analysis { Verdict }
import ./made_up { Noise, drift, measured, peak, point, sampled, settling, step }

fn suggested_verdict(points: [Point]) -> Verdict {
  first_fit(points, analysis.usual_multiple, Caveats {}).verdict
}

// These steps fall by 0.00625 W/g a degree at their middle, so noise in the readings moves the
// crossing whatever the windows are. This allows three standard deviations of that.
fn is_found_near(points: [Point], middle: F64, noise: F64) -> Bool {
  tolerance = 0.1 + 3.0 * noise / 0.00625
  suggested_verdict(points) is :transition(found)
    and (F64(found.temperature) - middle).abs() < tolerance
}

test "the suggested windows find a step wherever it is" {
  middle = each(45.0, 80.0, 103.0, 155.0)
  noise = each(0.0, 0.0002, 0.002)
  expect is_found_near(sampled(noise, 1, t => drift(t) + step(t, middle, -0.05)), middle, noise)
}

test "a step is preferred to crystallization and melting, though melting shifts the baseline more" {
  points = sampled(0.0002, 1, t => {
    melting = peak(t, 155.0, -1.0) + step(t, 155.0, -0.1)
    drift(t) + step(t, 60.0, -0.05) + peak(t, 110.0, 0.6) + melting
  })

  expect is_found_near(points, 60.0, 0.0002)
}

test "searching many windows doesn't find a step in noise, a peak or a start-up hook" {
  (height, hook) = each((0.0, 0.0), (-1.0, 0.0), (0.0, 0.3))
  points = sampled(0.001, each(1, 2, 3), t => {
    drift(t) + peak(t, 120.0, height) + hook * ((20.0 - t) / 3.0).exp()
  })

  expect suggested_verdict(points) is not :transition(_)
}

test "the narrowest ramps get windows, even at the ends of the scale" {
  coldest = each(-273.15, 20.0, 4_985.0)
  ends = [point(coldest, 0.0), point(coldest + each(5.0, 10.0, 15.0), 0.0)]
  windows = suggest(ends, Caveats {})
  expect ends[0].temperature <= windows.lower.start and windows.upper.end <= ends[1].temperature
}

test "even around a broad step near an end, each window is at least half as wide as the gap" {
  (middle, width) = (each(60.0, 68.0, 76.0, 142.0), each(2.0, 3.0, 4.0))
  windows =
    suggest(measured(:alternating, t => drift(t) - step(t, middle, 0.05, width: width)), Caveats {})

  // Each end is rounded to a whole degree.
  least_width = (windows.upper.start - windows.lower.end).div(2, :down) - 2
  expect [windows.lower, windows.upper].all(window => window.end - window.start >= least_width)
}

test "every ramp gets windows" (points: List<Point>) {
  heating = ramp.first_to_fit(points) catch _ { return }
  _ = first_fit(heating.points, analysis.usual_multiple, Caveats { holds: heating.holds })
}

test "the rule is judged on the means of 400 equal slices" {
  // Each slice is a degree wide and has four readings, and the hottest reading is one by itself.
  coarse = averaged(List.filled_by(1_601, at => point(F64(at) / 4.0, F64(at))))
  expect coarse[..400] == List.filled_by(400, at => point(F64(at) + 0.375, F64(4 * at) + 1.5))
  expect coarse[400..] == [point(400.0, 1_600.0)]
}

// The tests below draw whole kinds of run, and judge the first fit by the steps that were put in.

fn uniform(edit rng: Rng, low: F64, high: F64) -> F64 { low + (high - low) * rng.float() }

// Adds the instrument's part: a sloping line, some noise, and usually a hook.
fn drawn_verdict(edit rng: Rng, sample: fn(F64) -> F64) -> Verdict {
  noises: [Noise; 4] = [
    :alternating,
    :normal(0.0, 0),
    :normal(0.0002, rng.below(999)),
    :normal(0.0005, rng.below(999)),
  ]
  (noise, has_hook) = (noises[rng.below(4)], rng.chance(0.7))
  suggested_verdict(
    measured(noise, t => (drift(t) - sample(t)) * if has_hook { settling(t) } else { 1.0 })
  )
}

data Peak { middle: F64, height: F64, lead: F64, tail: F64 }

// It may be sharp or broad, and like a real melting peak, it may fall faster than it rose.
fn Peak.draw(edit rng: Rng, middle: F64, height: F64) -> Peak {
  lead = uniform(edit rng, 1.4, 4.0).powi(2)
  Peak { middle, height, lead, tail: lead * min(uniform(edit rng, 0.3, 1.3), 1.0) }
}

fn Peak.at(self, t: F64) -> F64 {
  peak(t, @middle, @height, width: if t < @middle { @lead } else { @tail })
}

data Step { middle: F64, height: F64, width: F64, overshoot: F64 = 0.0, delay: F64 = 4.0 }

fn Step.draw(edit rng: Rng, coldest: F64, hottest: F64) -> Step {
  Step {
    middle: uniform(edit rng, coldest, hottest),
    height: uniform(edit rng, 0.02, 0.1),
    width: uniform(edit rng, 1.0, 2.0),
  }
}

// The overshoot is in heights of the step.
fn Step.aged(self, edit rng: Rng, most_overshoot: F64) -> Step {
  Step {
    ..self,
    overshoot: uniform(edit rng, 0.0, most_overshoot),
    delay: uniform(edit rng, 2.0, 6.0),
  }
}

fn Step.at(self, t: F64) -> F64 {
  @height
    * (step(t, @middle, 1.0, width: @width) + peak(t, @middle + @delay, @overshoot, width: 2.0))
}

// Whether the verdict gives this step's half-height, within 0.5 °C, and its size, within 15%.
fn Step.is_given_by(self, verdict: Verdict) -> Bool {
  :transition(found) = verdict else return false
  temperature = F64(found.temperature)
  @at(temperature - 0.5) < @height / 2.0 < @at(temperature + 0.5)
    and (-found.step / @height - 1.0).abs() < 0.15
}

// Before the melting peak there may be another, with `earlier_sign` 1, or crystallization, with -1.
fn verdict_of_peaks(seed: u32, earlier_sign: F64) -> Verdict {
  var rng = random.new(Int(seed))
  melting = Peak.draw(edit rng, uniform(edit rng, 70.0, 175.0), uniform(edit rng, 0.1, 2.5))
  share = earlier_sign * uniform(edit rng, 0.3, 1.2)
  earlier =
    Peak.draw(edit rng, melting.middle - uniform(edit rng, 5.0, 50.0), share * melting.height)
  drawn_verdict(edit rng, t => melting.at(t) + earlier.at(t))
}

test "a run that has only peaks is never given a transition" (seed: u32) {
  expect verdict_of_peaks(seed, each(0.0, 1.0, -1.0)) is not :transition(_)
}

test "two broad melting peaks that merge into a plateau or a shoulder aren't a step" {
  expect verdict_of_peaks(each(196_612, 3_534_095_297), 1.0) is not :transition(_)
}

test "wherever a step is, and whatever its overshoot, it's given rightly or not at all" (
  seed: u32,
) {
  var rng = random.new(Int(seed))
  glass = Step.draw(edit rng, 35.0, 175.0).aged(edit rng, each(3.0, 10.0))
  verdict = drawn_verdict(edit rng, t => glass.at(t))
  expect verdict is not :transition(_) or glass.is_given_by(verdict)
}

test "a blend is given one of its two steps or none, and never the level between them" (seed: u32) {
  var rng = random.new(Int(seed))
  first = Step.draw(edit rng, 60.0, 110.0)
  second = Step {
    ..Step.draw(edit rng, first.middle + 20.0, first.middle + 50.0),
    height: first.height * uniform(edit rng, 0.6, 1.6),
  }

  verdict = drawn_verdict(edit rng, t => first.at(t) + second.at(t))
  expect verdict is not :transition(_) or first.is_given_by(verdict) or second.is_given_by(verdict)
}

test "a step with room on both sides is always found, fresh or aged, melting or not" (seed: u32) {
  var rng = random.new(Int(seed))
  glass = Step.draw(edit rng, 70.0, 105.0).aged(edit rng, each(0.0, 3.0))
  melting = each(0.0, 1.0) * uniform(edit rng, 0.1, 2.5)
  expect glass.is_given_by(
    drawn_verdict(edit rng, t => glass.at(t) + peak(t, 160.0, melting, width: 4.0))
  )
}

// After a hold, the curve settles from no heat flow onto a baseline that may have shifted.
test "a curve's recovery from a hold is never suggested as a transition" {
  (hold, lag, shift) =
    (each(80, 97, 108, 110, 111), each(0.1, 0.3, 0.6, 1.5), each(-0.05, -0.2, 0.05))
  before = made_up.sweep(30, hold).map(it => point(F64(it.temperature), drift(F64(it.temperature))))
  after = made_up.sweep(hold, 180).map(it => {
    t = F64(it.temperature)
    point(t, (drift(t) + shift) * (1.0 - ((F64(hold) - t) / lag).exp()))
  })

  heating = ramp.first_to_fit(before + made_up.stay(hold, 200) + after)
  fitted = first_fit(heating.points, analysis.usual_multiple, Caveats { holds: heating.holds })
  expect fitted.verdict is not :transition(_)
}

test "a real step is preferred to a change in the last digit, though that has no spread at all" {
  points = sampled(0.0, 0, t => {
    ripple = if t > 100.0 { 0.002 * (t * 7.0).sin() } else { 0.0 }
    ((step(t, 140.0, 0.03) + ripple) * 1e3).round() / 1e3 + if t > 50.0 { 0.001 } else { 0.0 }
  })

  expect is_found_near(points, 50.0, 0.002)
  fitted = first_fit(points, analysis.usual_multiple, Caveats { last_digit: 0.001 })
  expect fitted.verdict is :transition(found) and 139 < found.temperature < 141
}

test "the search doesn't crowd a step to get round a hold" {
  hold = each(60..=140)
  points = made_up.sweep(30, hold) + made_up.stay(hold, 200) + made_up.sweep(hold, 180)
  heating = ramp.first_to_fit(points)
  fitted = first_fit(heating.points, analysis.usual_multiple, Caveats { holds: heating.holds })
  if fitted.verdict is :transition(found) {
    expect 99.7 < found.temperature < 100.3 and (found.step + 0.05).abs() < 0.0008
  } else {
    expect fitted.verdict == :hold_between(Degrees(hold)) and 80 < hold < 120
  }
}
