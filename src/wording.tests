expect [0.0, 0.05, -0.00012341, 12.3456, 123456.7].map(figure)
  == ["0", "0.05000", "-0.0001234", "12.35", "123457"]

test "each refusal is put in its own words, with its numbers in their places" {
  (verdict, words) = each(
    (Verdict.too_few_points, "at least 10 readings, at more than one temperature"),
    (
      :step_too_small(0.25, 0.5),
      "step of 0.2500 W/g doesn't stand out from the baseline noise. It would have to be 0.5000 W/g",
    ),
    (
      :step_uncertain(0.25, 0.5),
      "uncertain this far from their windows. The step of 0.2500 W/g would have to be 0.5000 W/g",
    ),
    (:baselines_cross, "meet or cross between the windows"),
    (:never_halfway, "don't start nearer the lower baseline and end nearer the upper"),
    (:untrusted_windows, "can't be trusted as baselines"),
    (:hold_between(110.5), "hold at 110.5 °C lies between the windows"),
  )

  expect reason(verdict).contains(words)
}
