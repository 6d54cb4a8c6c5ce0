// Adding and removing fits.
import tasks
import server/scenarios { kill, start }
import /src/made_up { stay, sweep }
import /src/main { with_server }
import ./helpers/requests {
  add_fit, expect_added, fit_with, get, post, upload, upload_points, wait_for_fits, wide_windows,
  windows_form,
}
import ./helpers/samples { cycle, fit_the_cycle, zigzag }
import ./helpers/shown {
  cell, column, expect_mark, is_near, number_after, sheet_rows, shown_transition,
}

with scenarios

test "each ramp of a run can have a fit, at a rate of its own" {
  with_server(() => {
    upload_points(cycle())
    first = sheet_rows()
    expect first.size == 1
    expect_mark(1, "heat2", 100.0)

    fit_the_cycle()
    expect_mark(2, "heat1", 90.0)
    expect_mark(3, "cool1", 96.0)
    expect is_near(cell(3, "step_w_per_g"), 0.1, 0.001) and cell(3, "lower_readings") == "151"
    expect column("/fits.csv", "windows") == ["suggested", "suggested", "picked"]
    expect column("/fits.csv", "noise_multiple") == ["5", "5", "5"]
    expect column("/fits.csv", "heating_rate_k_per_min") == ["10", "10", "10"]
    expect column("/fits.csv", "ramp_rate_k_per_min") == ["10", "10", "20"]
    expect get("/fits.csv").body
      .lines()[0]
      .replace(`"`, "")
      .ends_with(",upper_spread_w_per_g,fit,ramp,ramp_rate_k_per_min")
    expect sheet_rows()[0] == first[0] and shown_transition(1) == 100.0

    cooled = get("/runs/1/fits/3")
    expect cooled.contains("cooled at 20 K/min") and cooled.contains("Cool 1 of 1 is used")
    expect cooled.body.contains(`action="/runs/1/fits/3/windows"`)
    for (ramp, temperature) in [("Heat 2", 100.0), ("Heat 1", 90.0), ("Cool 1", 96.0)] {
      expect number_after(get("/"), "{ramp}</a>:").round() == temperature
      expect get("/runs/1").body.contains("<td>{ramp}</td>")
    }

    expect number_after(get("/runs/1"), "<td>20</td><td>").round() == 96.0
  })
}

test "a form that asks what a fit already does gives the first such fit" {
  with_server(() => {
    upload_points(zigzag(3))
    expect_added(add_fit("heat2"), 1)
    expect_added(
      post(
        "/runs/1/fits",
        "ramp=heat2&rate=10.0&lower_start=&lower_end=&upper_start=&upper_end=&multiple=",
      ),
      1,
    )
    expect_added(add_fit("heat2", 10, wide_windows), 2)
    expect_added(add_fit("heat2", 20), 3)
    expect_added(add_fit("heat1"), 4)
    expect_added(post("/runs/1/fits", "ramp=heat2&rate=10&multiple=6"), 5)
    expect_added(add_fit("heat2", 10, wide_windows), 2)

    fit_with(wide_windows)
    expect_added(add_fit("heat2", 10, wide_windows), 1)
    expect_added(add_fit("heat2"), 6)
  })
}

test "a fit that can't be added is refused with the reason, and changes nothing" {
  with_server(() => {
    upload_points(stay(180, 200) + stay(30, 200) + sweep(30, 180))
    for rate in 2..=12 { expect_added(add_fit("heat1", 100 + rate), rate) }
    wait_for_fits()
    before = sheet_rows()
    for (form, status, why) in [
      ("ramp=cool2&rate=10", 422, "The run has no Cool 2."),
      ("ramp=cool1&rate=10", 422, "Cool 1 spans less than 5 °C"),
      ("ramp=heat1&rate=5", 422, "12 fits at a time"),
      ("ramp=second&rate=10", 400, "such as heat1"),
      ("rate=10", 400, "ramp"),
      ("ramp=heat1", 400, "rate"),
      ("ramp=heat1&rate=", 400, "rate"),
      ("ramp=heat1&rate=0", 400, "rate"),
      ("ramp=heat1&rate=1000001", 400, "rate"),
      ("ramp=heat1&rate=10&multiple=0.5", 400, "multiple"),
      ("ramp=heat1&rate=10&lower_start=40&lower_end=70&upper_start=125", 400, "all four"),
      ("ramp=heat1&rate=10&{windows_form([125, 160, 40, 70])}", 400, "lower must end below"),
    ] {
      refused = post("/runs/1/fits", form)
      expect refused.status() == status and refused.contains(why)
    }

    expect post("/runs/2/fits", "ramp=heat1&rate=10").status() == 404
    expect get("/runs/1/fits/13").status() == 404 and get("/runs/2/fits/1").status() == 404
    expect post("/runs/1/fits/13/windows", windows_form(wide_windows)).status() == 404
    expect_added(add_fit("heat1", 107), 7)
    expect sheet_rows() == before
  })
}

test "a fit is made from its own run's export, among others of the same size" {
  with_server(() => {
    ends = [40, 50, 60, 70]
    _ = tasks.map_index(
      4,
      at => upload("To {ends[at]}", "Temp,DSC\n{ends[at]},1\n20,1\n90,1\n").status(),
    )
    for run in 1..=4 {
      shown = get(post("/runs/{run}/fits", "ramp=cool1&rate=10").header("location"))
      expect number_after(shown, "is used, from") == number_after(shown, "fit 2: To")
    }
  })
}

test "a ramp that's past the 50 listed can be fitted" {
  with_server(() => {
    upload_points(zigzag(123))
    expect_added(add_fit("cool61"), 2)
    expect get("/runs/1/fits/2").contains("Cool 61 of 61 is used, from 30 to 20 °C")
  })
}

test "picking or removing a fit leaves the others, and a new one is fitted after a kill" {
  with_server(() => {
    fit_the_cycle()
    before = sheet_rows()
    expect_added(add_fit("cool1", 20, wide_windows), 3)

    picked = post("/runs/1/fits/2/windows", windows_form([40, 50, 55, 65]))
    expect picked.header("location") == "/runs/1/fits/2"
    wait_for_fits()
    expect cell(2, "tg_c") == "" and cell(2, "reason") != "" and cell(2, "lower_end_c") == "50"
    expect sheet_rows()[0] == before[0] and sheet_rows()[2] == before[2]

    expect get("/runs/1/fits/2").body.contains("action='/runs/1/fits/2/remove'")
    expect post("/runs/1/fits/2/remove").header("location") == "/runs/1"
    expect get("/runs/1/fits/2").status() == 404 and sheet_rows() == [before[0], before[2]]

    expect_added(add_fit("heat1"), 4)
    kill()
    start([])
    expect_mark(4, "heat1", 90.0)
    expect column("/fits.csv", "fit") == ["1", "3", "4"]
  })
}

test "fit 1 can't be removed, and removing another makes room for one more" {
  with_server(() => {
    upload_points(zigzag(2))
    for number in 2..=12 { expect_added(add_fit("cool1", number), number) }
    wait_for_fits()
    before = sheet_rows()
    refused = post("/runs/1/fits/1/remove")
    expect refused.status() == 422 and refused.contains("Fit 1 can't be removed.")
    expect not get("/runs/1/fits/1").body.contains("/remove")
    expect post("/runs/1/fits/13/remove").status() == 404
      and post("/runs/2/fits/1/remove").status() == 404
    expect sheet_rows() == before

    expect post("/runs/1/fits/12/remove").status() == 303
    expect_added(add_fit("cool1", 12), 13)

    // They're read back in order.
    kill()
    start([])
    expect column("/fits.csv", "fit").join(" ") == "1 2 3 4 5 6 7 8 9 10 11 13"
  })
}
