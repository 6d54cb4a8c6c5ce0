import ./analysis { Verdict }
import ./made_up { drift, peak, point, sampled, step }

fn suggested_verdict(points: [Point]) -> Verdict {
  analysis.analyze(points, suggest(points), analysis.usual_multiple).verdict
}

// These steps fall by 0.00625 W/g a degree at their middle, so noise in the readings moves the
// crossing whatever the windows are. This allows three standard deviations of that.
fn is_found_near(points: [Point], middle: F64, noise: F64) -> Bool {
  tolerance = 0.1 + 3.0 * noise / 0.00625
  suggested_verdict(points) is :transition(found)
    and (F64(found.temperature) - middle).abs() < tolerance
}

test "the suggested windows find a step wherever it is" {
  middle = each(45.0, 80.0, 103.0, 155.0)
  noise = each(0.0, 0.0002, 0.002)
  expect is_found_near(sampled(noise, 1, t => drift(t) + step(t, middle, -0.05)), middle, noise)
}

test "a step is preferred to crystallization and melting, though melting shifts the baseline more" {
  points = sampled(0.0002, 1, t => {
    melting = peak(t, 155.0, -1.0) + step(t, 155.0, -0.1)
    drift(t) + step(t, 60.0, -0.05) + peak(t, 110.0, 0.6) + melting
  })

  expect is_found_near(points, 60.0, 0.0002)
}

test "searching many windows doesn't find a step in noise, a peak or a start-up hook" {
  (height, hook) = each((0.0, 0.0), (-1.0, 0.0), (0.0, 0.3))
  points = sampled(0.001, each(1, 2, 3), t => {
    drift(t) + peak(t, 120.0, height) + hook * ((20.0 - t) / 3.0).exp()
  })

  expect suggested_verdict(points) is not :transition(_)
}

test "the narrowest ramps get windows, even at the ends of the scale" {
  coldest = each(-273.15, 20.0, 4_985.0)
  ends = [point(coldest, 0.0), point(coldest + each(5.0, 10.0, 15.0), 0.0)]
  windows = suggest(ends)
  expect ends[0].temperature <= windows.lower.start and windows.upper.end <= ends[1].temperature
}

test "every ramp gets windows" (points: List<Point>) {
  _ = suggest(ramp.last_full_heating(points) else return)
}
