// Comparing fits on a page, and exporting them as a sheet.
import server/scenarios
import /src/made_up { drift, measured, step }
import /src/main { with_server }
import ./helpers/drawn { drawn_curves, labels, marks, pieces }
import ./helpers/requests {
  add_fit, expect_added, fit_with, get, pick, post, upload, upload_points, wait_for_fits,
}
import ./helpers/samples { fit_the_cycle, glassy_export, sampled_export, small_export }
import ./helpers/shown { column, expect_mark, is_near, linked_runs, number_after, sheet_rows }

with scenarios

test "a comparison draws each chosen run once, with its own transition" {
  with_server(() => {
    _ = upload("PS", glassy_export(100.0))
    _ = upload("PET", glassy_export(75.0))
    _ = upload("PLA", glassy_export(60.0), heating_rate: "20")
    _ = upload("Empty pan", sampled_export(drift))
    wait_for_fits()

    compared = get("/compare?run=3&run=1&run=4&run=3")
    expect linked_runs(compared) == [3, 1, 4]
    expect compared.body.count(`class="curve"`) == 3
      and compared.body.count(`class="transition"`) == 2
    expect number_after(compared, "<td>20</td><td>").round() == 60.0
    expect number_after(compared, "\n<td>10</td><td>").round() == 100.0
    expect get("/compare").status() == 400 and get("/compare?run=1&run=9").status() == 404
  })
}

test "the sheet has each run's fitted values, or the reason that there's no transition" {
  with_server(() => {
    _ = upload("PS", glassy_export(), mass: "5", heating_rate: "20")
    _ = upload("=1+1, empty", sampled_export(drift))
    _ = upload("Short", small_export)
    _ = pick(1, [40, 75, 125, 170])
    wait_for_fits()

    // This sample is half as heavy as the usual one, so its heat flow per gram is doubled.
    for (heading, expected, tolerance) in [
      ("tg_c", 100.0, 0.1),
      ("step_w_per_g", -0.1, 0.001),
      ("delta_cp_j_per_g_k", 0.3, 0.003),
      ("noise_multiple", 5.0, 0.0),
      ("lower_end_c", 75.0, 0.0),
      ("lower_readings", 141.0, 0.0),
      ("lower_intercept_w_per_g", -0.4, 0.001),
      ("upper_start_c", 125.0, 0.0),
      ("upper_intercept_w_per_g", -0.5, 0.002),
      ("upper_slope_w_per_g_k", -0.001, 0.00001),
      ("upper_spread_w_per_g", 0.0004, 0.00005),
    ] {
      expect column("/fits.csv", heading)[0].to_float() is some(value)
        and (value - expected).abs() <= tolerance
    }

    expect column("/fits.csv", "sample") == ["PS", "'=1+1, empty", "Short"]
    expect column("/fits.csv", "windows") == ["picked", "suggested", "suggested"]
    expect column("/fits.csv", "status") == ["transition", "no_transition", "no_transition"]
    expect column("/fits.csv", "tg_c")[1..] == ["", ""]
    expect column("/fits.csv", "reason")[1].contains("baseline noise")
    expect column("/fits.csv?q=short", "run") == ["3"]
    expect column("/fits.csv?run=2&run=1", "run") == ["2", "1"]
    expect get("/fits.csv?run=9").status() == 404
  })
}

test "a comparison and its sheet have just the fits that are named" {
  with_server(() => {
    fit_the_cycle()
    _ = post("/runs/1/fits/2/remove")
    expect_added(add_fit("heat1"), 4)
    wait_for_fits()

    compared = get("/compare?fit=1.1&fit=1.3")
    expect labels(compared) == ["Run 1: Sample, Heat 2", "Run 1: Sample, Cool 1"]
    expect drawn_curves(compared) is [heated, cooled]
      and heated[0].is_at(30.0, -0.215)
      and cooled[0].is_at(30.0, 0.43)
    expect marks(compared) == [100.0, 96.0]
    link = pieces(compared.body, `href="/fits.csv`, `"`)[0].replace("&amp;", "&")
    expect sheet_rows("/fits.csv{link}") == sheet_rows()[..2]

    expect column("/fits.csv?run=1&fit=1.3", "fit") == ["1", "3", "4"]
    expect marks(get("/compare?run=1&fit=1.3&fit=1.3")) == [100.0, 96.0, 90.0]
    for path in ["/compare", "/fits.csv"] {
      for code in ["1.2", "2.1"] { expect get("{path}?fit={code}").status() == 404 }
      for code in ["", "1", "1.", "1.1.1", "one"] {
        expect get("{path}?fit={code}").status() == 400
      }
    }
  })
}

test "a blend's two transitions share one curve, and the notebook lists both" {
  blend = measured(:normal(0.0001, 1), t => drift(t) - step(t, 80.0, 0.025) - step(t, 140.0, 0.025))
  with_server(() => {
    upload_points(blend)
    fit_with([35, 60, 100, 120])
    expect_added(add_fit("heat1", 10, [100, 120, 160, 180]), 2)
    expect_mark(1, "heat1", 80.0, change: 0.15)
    expect_mark(2, "heat1", 140.0, change: 0.15)

    compared = get("/compare?run=1")
    expect drawn_curves(compared).size == 1 and marks(compared) == [80.0, 140.0]
    expect marks(get("/compare?fit=1.2")) == [140.0]
    listed = pieces(get("/").body, "Heat 1</a>: ", " °C")
    expect listed.size == 2 and is_near(listed[0], 80.0, 0.3) and is_near(listed[1], 140.0, 0.3)
  })
}

test "a sheet keeps a run's fits together, and a comparison takes up to 50" {
  set_time_limit(120s)
  with_server(() => {
    for run in 1..=5 {
      _ = upload("PS {run}", small_export)
      for rate in 11..=21 {
        expect post("/runs/{run}/fits", "ramp=heat1&rate={rate}").status() == 303
      }
    }

    sheet = "/fits.csv?fit=2.10&fit=1.3&fit=2.9&fit=2.10"
    expect column(sheet, "run") == ["2", "2", "1"] and column(sheet, "fit") == ["9", "10", "3"]
    expect sheet_rows().size == 60

    fifty = "/compare?run=1&run=2&run=3&run=4&fit=4.4&fit=5.1&fit=5.2"
    expect drawn_curves(get(fifty)).size == 5 and linked_runs(get(fifty)).size == 50
    expect get("{fifty}&fit=5.3").status() == 400
    expect get("/compare?{List.filled_by(51, at => "run={at + 1}").join("&")}").status() == 400
  })
}

test "a search narrows the runs that a sheet names, but an unknown run is still refused" {
  with_server(() => {
    for name in ["PS", "PET"] { _ = upload(name, small_export) }
    expect column("/fits.csv?q=pet&run=1&run=2", "run") == ["2"]
    unmatched = get("/fits.csv?q=pet&run=1")
    expect unmatched.status() == 200
      and unmatched.body.lines() == get("/fits.csv").body.lines()[..1]
    expect column("/fits.csv?run=1&fit=2.1", "run") == ["2", "1"]
    expect get("/fits.csv?q=pet&run=9").status() == 404
  })
}
