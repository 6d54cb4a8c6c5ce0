// How holds bear on a fit. plots.tests has how they're drawn.
import server/scenarios
import /src/made_up { cooling, glassy, peak, point, stay, sweep }
import /src/main { with_server }
import ./helpers/drawn { drawn_curves }
import ./helpers/requests {
  add_fit, expect_added, fit_with, get, upload_points, usual_windows, wide_windows,
}
import ./helpers/samples { cycle, held_at }
import ./helpers/shown { cell, column, expect_mark, expect_only_mark, expect_refusal, exported }

with scenarios

test "a hold between the windows is named, and nothing is marked across it" {
  with_server(() => {
    upload_points(held_at(110))
    fit_with(usual_windows)
    expect_refusal("hold at 110 °C lies between the windows")
    expect get("/runs/1")
      .contains("A hold at 110 °C is not fitted. Its lowest and highest heat flows are drawn")
  })
}

test "a hold inside a window gives it no readings" {
  with_server(() => {
    upload_points(held_at(70))
    fit_with(usual_windows)
    expect_only_mark()
    expect 330.0 <= exported("lower_readings") <= 352.0
  })
}

test "a hold 5 °C from the gap between picked windows stops the mark, and one at 6 °C doesn't" {
  (points, near, clear, hold) = each(
    (held_at(80), [50, 85, 115, 150], [50, 86, 115, 150], 80),
    (held_at(120), [50, 85, 115, 150], [50, 85, 114, 150], 120),
    (stay(80, 300) + sweep(80, 180), [80, 85, 115, 150], [80, 86, 115, 150], 80),
  )

  with_server(() => {
    upload_points(points)
    fit_with(near)
    expect_refusal("hold at {hold} °C is within 5 °C of the gap")
    fit_with(clear)
    expect column("/fits.csv", "reason") == [""] and (exported("tg_c") - 100.0).abs() <= 0.3
  })
}

test "holds at the ends spoil neither the windows that reach them nor the plot" {
  set_time_limit(120s)
  with_server(() => {
    upload_points(stay(30, 144_000) + sweep(30, 180) + stay(180, 300))
    fit_with([30, 85, 115, 180])
    expect_only_mark()
    expect drawn_curves(get("/runs/1"))[0].size >= 1_479
  })
}

test "a ramp that slows to a quarter of its rate, or is in whole degrees, has no hold" {
  slow = List.filled_by(399, at => 160.025 + F64(at) / 40.0).map(t => point(t, glassy(t)))
  melting = (sweep(30, 160) + slow + sweep(170, 180)).map(it => {
    point(F64(it.temperature), F64(it.flow) - peak(F64(it.temperature), 165.0, 0.5, width: 2.0))
  })

  rounded = sweep(30, 180).map(it => point(F64(it.temperature).round(), F64(it.flow)))
  (points, readings) = each((melting, "has 1,801"), (rounded, "has 1,492"))
  with_server(() => {
    upload_points(points)
    fit_with(usual_windows)
    expect_only_mark()
    expect get("/runs/1").contains(readings) and not get("/runs/1").contains("hold")
  })
}

test "a page names the first ten holds, and counts the rest" {
  (count, ending) = each((10, "130 °C are not fitted."), (13, "130 °C and 3 more are not fitted."))
  var points = sweep(30, 40)
  for at in 0..count {
    points += stay(40 + 10 * at, 100) + sweep(40 + 10 * at, 50 + 10 * at)
  }

  with_server(() => {
    upload_points(points)
    expect get("/runs/1").contains(
      "Holds at 40 °C, 50 °C, 60 °C, 70 °C, 80 °C, 90 °C, 100 °C, 110 °C, 120 °C, {ending}"
    )
  })
}

test "wherever a hold is, the first fit marks the step from one side of it, or says why not" {
  hold = each(60, 80, 92, 96, 100, 104, 108, 120)
  with_server(() => {
    upload_points(held_at(hold))
    if (hold - 100).abs() < 12 {
      expect_refusal("hold at {hold} °C lies between the windows")
    } else {
      expect_only_mark()
      expect not (exported("lower_end_c") <= F64(hold) <= exported("upper_start_c"))
    }
  })
}

test "a hold in one ramp stops no other ramp's mark" {
  with_server(() => {
    upload_points(cycle(cooling(180, 110) + stay(110, 1_000) + cooling(110, 30)[1..]))
    fit_with(wide_windows)
    expect_added(add_fit("heat1", 10, wide_windows), 2)
    expect_added(add_fit("cool1", 20, wide_windows), 3)
    expect_mark(1, "heat2", 100.0)
    expect_mark(2, "heat1", 90.0)
    expect cell(3, "tg_c") == "" and cell(3, "reason").contains("hold at 110 °C lies between")
    expect get("/runs/1/fits/3").contains("A hold at 110 °C is not fitted.")
    expect [1, 2].all(number => not get("/runs/1/fits/{number}").contains("hold"))
  })
}
