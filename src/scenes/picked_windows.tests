// Picking a fit's windows and multiple.
import tasks
import server/scenarios { power_loss, start, wait }
import /src/made_up { drift, step }
import /src/main { with_server }
import ./helpers/requests { fit_with, get, pick, upload, upload_points, wait_for_fits }
import ./helpers/samples { sampled_export, small_export }
import ./helpers/shown { column, expect_refusal, shown_transition }

with scenarios

// A blend, with one transition at 60 °C and another at 140 °C.
fn blend_export() -> Text {
  sampled_export(t => drift(t) + step(t, 60.0, -0.05) + step(t, 140.0, -0.05))
}

const around_first = [20, 45, 75, 100]
const around_second = [100, 125, 155, 180]

test "the chemist's windows and multiple decide the result" {
  with_server(() => {
    _ = upload("Blend", blend_export())
    expect pick(1, around_first).header("location") == "/runs/1"
    wait_for_fits()
    expect shown_transition(1) == 60.0 and not get("/runs/1").contains("suggested")

    // The step is about 250 times the noise.
    _ = pick(1, around_second, multiple: "300")
    wait_for_fits()
    expect get("/runs/1").contains("doesn't stand out")
    _ = pick(1, around_first)
    wait_for_fits()
    expect get("/runs/1").contains("at least 300 times")
    _ = pick(1, around_second, multiple: "200")
    wait_for_fits()
    expect shown_transition(1) == 140.0

    _ = pick(1, [-200, -100, 1000, 2000])
    wait_for_fits()
    expect get("/runs/1").contains("Each window needs at least 10 readings")
  })
}

test "windows that are out of order, or a multiple below 1, change nothing" {
  with_server(() => {
    _ = upload("PS", small_export)
    wait_for_fits()
    before = get("/runs/1").body
    for ends in [[45, 20, 75, 100], [20, 75, 75, 100], [75, 100, 20, 45], [-300, 45, 75, 100]] {
      expect pick(1, ends).status() == 400
    }

    expect pick(1, around_first, multiple: "0.5").status() == 400
    expect pick(2, around_first).status() == 404
    expect get("/runs/1").body == before
  })
}

test "a curve that passes halfway and falls back isn't said never to have passed it" {
  with_server(() => {
    // The step itself comes after the last reading between the windows.
    _ = upload("PS", sampled_export(t => if 80.0 <= t <= 90.0 or t > 120.1 { 0.05 } else { 0.0 }))
    _ = pick(1, [40, 75, 120, 160])
    wait_for_fits()
    expect column("/fits.csv", "reason") == [
      "The readings between the windows don't start nearer the lower baseline and end nearer the upper.",
    ]
  })
}

test "a step that only smoothed noise makes isn't marked, and the page says why" {
  with_server(() => {
    upload_points(made_up.smoothed(:lagged(0.82), 0.00006, 10, drift))
    fit_with([60, 70, 130, 140])
    expect_refusal("once smoothing is allowed for")
  })
}

test "when two chemists pick at once during a fit, the result is for the windows that were kept" {
  set_time_limit(120s)
  with_server(() => {
    _ = upload("Blend", blend_export())
    wait_for_fits()
    simulate(only: [], () => {
      _ = tasks.map_index(2, at => pick(1, [around_first, around_second][at]).status())
      wait_for_fits()
    })

    kept_first = get("/runs/1").body.contains(`name="lower_start" value="20"`)
    expect shown_transition(1) == if kept_first { 60.0 } else { 140.0 }
  })
}

// The export is tiny, so that many more orders of the tasks can be tried.
test "whatever the order of the tasks, a run ends up fitted with its last pick" {
  set_time_limit(120s)
  with_server(() => {
    _ = upload("PS", small_export)
    simulate(only: [], () => {
      expect pick(1, around_first).status() == 303 and pick(1, around_second).status() == 303
      wait(1s)
    })

    expect column("/fits.csv", "lower_start_c") == ["100"]
  })
}

test "a later pick isn't overwritten by an earlier fit, and is fitted after a crash" {
  set_time_limit(120s)
  with_server(() => {
    _ = upload("Blend", blend_export())
    wait_for_fits()
    simulate(only: [], () => {
      expect pick(1, around_first).status() == 303 and pick(1, around_second).status() == 303
    })

    if each(false, true) {
      power_loss()
      start([])
    }

    wait_for_fits()
    expect shown_transition(1) == 140.0
  })
}
