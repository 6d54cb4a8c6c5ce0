// What's marked before the chemist has picked any windows.
import server/scenarios
import /src/made_up { Noise, drift, measured, peak, settling, step }
import /src/main { with_server }
import ./helpers/requests { get, pick, upload_points, wait_for_fits }
import ./helpers/shown { column, expect_only_mark, number_after }

with scenarios

// A test that calls this runs once with each kind.
fn each_noise() -> Noise {
  each(Noise.alternating, :normal(0.0002, 1), :normal(0.0002, 2))
}

fn expect_no_clear_step() {
  expect column("/fits.csv", "tg_c") == [""] and column("/fits.csv", "delta_cp_j_per_g_k") == [""]
  expect column("/fits.csv", "status") == ["no_transition"]
  expect get("/").contains("none marked") and get("/compare?run=1").contains("none marked")

  advice = "No clear step was found, so pick the windows yourself."
  shown = get("/runs/1")
  expect column("/fits.csv", "reason")[0].starts_with(advice) and shown.contains(advice)
  expect shown.body.contains(`action="/runs/1/windows"`)
  expect not shown.body.contains(`class="transition"`)
}

test "a sample that only melts gets no transition, and the chemist is asked to pick the windows" {
  middle = each(130.0, 150.0)
  with_server(() => {
    upload_points(measured(each_noise(), t => drift(t) - peak(t, middle, 1.2, width: 5.0)))
    expect_no_clear_step()
  })
}

test "a start-up hook and a melting peak don't make a transition between them" {
  with_server(() => {
    upload_points(
      measured(each_noise(), t => (drift(t) - peak(t, 130.0, 2.0, width: 4.0)) * settling(t))
    )
    expect_no_clear_step()
  })
}

fn aged(t: F64) -> F64 {
  (drift(t) - step(t, 100.0, 0.05, width: 1.5) - peak(t, 104.0, 0.12, width: 2.0)) * settling(t)
}

test "an aged sample's step is found, though it ends in an overshoot" {
  with_server(() => {
    upload_points(measured(each_noise(), aged))
    expect column("/fits.csv", "windows") == ["suggested"]
    expect_only_mark(temperature: 99.2)
  })
}

test "an aged sample's picked windows give its half-height and its change in heat capacity" {
  with_server(() => {
    upload_points(measured(:alternating, aged))
    _ = pick(1, [55, 85, 120, 150])
    wait_for_fits()
    expect get("/runs/1").contains("Glass transition at 99.19 °C")
    expect (number_after(get("/runs/1"), "heat capacity of") - 0.3).abs() < 0.0005
  })
}

test "a clear step is found after a hook, alone or before crystallization and melting" {
  (middle, width, height, crystallization, melting) = each(
    (100.0, 1.5, 0.05, 0.0, (0.0, 150.0, 5.0)),
    (70.0, 2.0, 0.02, 0.0, (1.2, 150.0, 5.0)),
    (70.0, 1.5, 0.05, 0.6, (0.5, 160.0, 4.0)),
  )

  with_server(() => {
    upload_points(measured(each_noise(), t => {
      peaks = peak(t, melting.1, melting.0, width: melting.2)
        - peak(t, 115.0, crystallization, width: 4.0)
      (drift(t) - step(t, middle, height, width) - peaks) * settling(t)
    }))

    expect column("/fits.csv", "windows") == ["suggested"]
    expect_only_mark(temperature: middle, change: 6.0 * height)
  })
}

test "windows that aren't trusted as a suggestion give their transition once they're picked" {
  with_server(() => {
    // Melting shifts this baseline, so windows near the ends have a step between them.
    upload_points(
      measured(each_noise(), t => drift(t) - peak(t, 105.0, 1.2, width: 4.0) - step(t, 105.0, 0.05))
    )
    expect_no_clear_step()
    expect get("/runs/1").contains("can't be trusted as baselines")
    expect column("/fits.csv", "lower_start_c") == ["45"]
      and column("/fits.csv", "upper_end_c") == ["165"]

    _ = pick(1, [45, 75, 135, 165])
    wait_for_fits()
    expect column("/fits.csv", "status") == ["transition"]

    _ = pick(1, [45, 75, 135, 165], multiple: "1000")
    wait_for_fits()
    expect column("/fits.csv", "reason")[0].starts_with("The step of")
  })
}
