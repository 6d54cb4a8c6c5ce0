import ./analysis { Caveats }
import ./ramp { Segment }

expect [0.0, 0.05, -0.00012341, 12.3456, 123456.7].map(figure)
  == ["0", "0.05000", "-0.0001234", "12.35", "123457"]

test "each refusal is put in its own words, with its numbers in their places" {
  (verdict, words) = each(
    (Verdict.too_few_points, "at least 10 readings, at more than one temperature"),
    (
      :step_too_small(0.25, 0.5),
      "step of 0.2500 W/g doesn't stand out from the baseline noise. It would have to be 0.5000 W/g",
    ),
    (
      :step_uncertain(0.25, 0.5),
      "uncertain this far from their windows. The step of 0.2500 W/g would have to be 0.5000 W/g",
    ),
    (
      :uncertain_for_smoothing(0.25, 0.5),
      "as smoothed or curved ones do, count as fewer. The step of 0.2500 W/g would have to be 0.5000 W/g",
    ),
    (:baselines_cross, "meet or cross between the windows"),
    (:never_halfway, "don't start nearer the lower baseline and end nearer the upper"),
    (:untrusted_windows, "can't be trusted as baselines"),
    (
      :too_few_decimals(0.25, 0.5),
      "step of 0.2500 W/g could come from rounding to the export's last digit. It would have to be 0.5000 W/g",
    ),
    (:hold_between(110.5), "hold at 110.5 °C lies between the windows"),
    (:hold_near(80.5), "hold at 80.5 °C is within 5 °C of the gap"),
  )

  expect reason(verdict).contains(words)
}

test "a run that an earlier build read is given no heat's number, and isn't said to be free of holds" {
  earlier = Source {
    stored_as: "",
    points_in_export: 3_000,
    points_in_ramp: 1_000,
    segment: none,
    caveats: Caveats {},
  }

  expect ramp_used(earlier).starts_with("The last full heating ramp is used, which has 1,000 of")
  expect ramp_used(earlier).contains("didn't look for holds")

  heat = Segment { number: 2, count: 3, start: -0.0123, end: 179.9412 }
  expect ramp_used(Source { ..earlier, segment: heat }).trim()
    == "Heat 2 of 3 is used, from 0 to 179.9 °C, which has 1,000 of the export's 3,000 readings."
}
