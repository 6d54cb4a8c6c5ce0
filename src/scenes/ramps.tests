// Which ramps a run lists, and which one fit 1 takes.
import server/scenarios
import /src/made_up { cooling, stay, sweep }
import /src/made_up_export { export_of }
import /src/main { with_server }
import ./helpers/requests { get, upload, upload_points, wait_for_fits }
import ./helpers/samples { cycle, cycle_ramps, zigzag }
import ./helpers/shown { expect_only_mark, exported, listed_ramps }

with scenarios

test "a narrower second heat is the one that's used, and the page says so" {
  with_server(() => {
    upload_points(sweep(30, 300, middle: 60.0) + sweep(300, 30)[1..] + sweep(30, 180)[1..])
    expect_only_mark("heat2")
    expect get("/runs/1").contains("Heat 2 of 2 is used, from 30 to 180 °C")
  })
}

test "a return to room temperature counts as a heat, but isn't used" {
  with_server(() => {
    upload_points(sweep(-80, 200) + sweep(200, -80)[1..] + sweep(-80, 25)[1..])
    expect_only_mark()
    expect get("/runs/1").contains("Heat 1 of 2 is used, from -80 to 200 °C")
  })
}

test "an export that only cools is fitted, but one that stays put is refused" {
  with_server(() => {
    expect upload("PS", export_of(cooling(180, 30)), heating_rate: "20").status() == 303
    wait_for_fits()
    expect (exported("tg_c") - 96.0).abs() <= 0.3
      and (exported("delta_cp_j_per_g_k") - 0.3).abs() <= 0.01
    shown = get("/runs/1")
    expect shown.contains("cooled at 20 K/min")
      and shown.contains("Cool 1 of 1 is used, from 180 to 30 °C")

    expect upload("PS", export_of(stay(30, 1_000))).status() == 422
  })
}

test "a run's page lists its ramps in the order that they ran" {
  with_server(() => {
    upload_points(cycle())
    expect listed_ramps() == cycle_ramps and not get("/runs/1").contains(" more.")
  })
}

test "past 50 ramps, a page says how many more there are" {
  count = each(50, 51, 123)
  with_server(() => {
    upload_points(zigzag(count))
    expect listed_ramps().size == 50 and listed_ramps()[49] == "Cool 25, from 30 to 20 °C"
    expect get("/runs/1").contains("And {count - 50} more.") == (count > 50)
  })
}
