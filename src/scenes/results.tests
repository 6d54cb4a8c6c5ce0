// A run is fitted in the background, and its page shows the result.
import server/scenarios { Reply, becomes_true, power_loss, set_disk_fault, start, wait }
import /src/made_up { drift }
import /src/main { with_server }
import ./helpers/requests { get, pick, upload, wait_for_fits }
import ./helpers/samples { glassy_export, sampled_export, small_export }
import ./helpers/shown { column, linked_runs, number_after }

with scenarios

test "a run is fitted in the background, as soon as it's uploaded" {
  with_server(() => {
    _ = upload("PS", glassy_export())
    _ = upload("Empty pan", sampled_export(drift))
    expect becomes_true(1s, () => not get("/").contains("fitting…"))
    expect get("/?q=PS").contains(" °C (suggested windows)")
    expect get("/?q=pan").contains("none marked (suggested windows)")
  })
}

// This runs many times, with a crash, a power loss, a full disk or a failed sync at each step.
test "whatever fails, an accepted run is kept whole, and is fitted" {
  set_time_limit(120s)
  with_server(() => {
    first = simulate(() => {
      reply = upload("PS", small_export)
      wait(1s)
      reply
    })

    if first.end is not :status(303) { expect upload("PS", small_export).status() == 303 }
    wait_for_fits()
    expect linked_runs(get("/")) == [1]
    expect get("/runs/1").status() == 200 and get("/runs/1/export").body == small_export
  })
}

test "a fit that couldn't be saved is tried again once there's room" {
  with_server(() => {
    // The power fails before the first try is synced, and the disk is full for the second.
    set_disk_fault(:slow(1s))
    _ = upload("PS", small_export)
    power_loss()
    set_disk_fault(:full)
    start([])
    wait(5m)
    expect get("/").contains("fitting…")

    set_disk_fault(:ok)
    wait_for_fits()
  })
}

test "a fitted run's page draws its baselines, and marks its transition or says why not" {
  with_server(() => {
    _ = upload("PS", glassy_export())
    _ = upload("Empty pan", sampled_export(drift))
    wait_for_fits()

    glassy = get("/runs/1")
    expect (number_after(glassy, "Glass transition at") - 100.0).abs() < 0.2
    expect (number_after(glassy, "heat capacity of") - 0.3).abs() < 0.005
    expect glassy.body.count(`class="baseline"`) == 4
      and glassy.body.count(`class="transition"`) == 2
    expect glassy.contains("These windows were suggested") and not glassy.contains("refresh")

    empty = get("/runs/2")
    expect empty.contains("doesn't stand out from the baseline noise")
    expect empty.body.contains(`class="baseline"`) and not empty.body.contains(`class="transition"`)
  })
}

// Returns the numbers in the rest of a table's row, without their trailing zeros.
fn cells_after(page: Reply, heading: Str) -> List<Text> {
  rest = page.body.cut_text(heading).1 else panic("the page has no such row")
  row = rest.cut_text("</tr>").0.replace("<td>", " ").replace("</td>", " ")
  row.words().filter_map(word => word.to_float()).map(number => "{number}")
}

test "the pages show a result that was worked out by hand, each figure in its place" {
  // The lines are 1 + 0.02t and 3 + 0.01t, with spreads of 0.01 and 0.02. The curve leaps from one
  // to the other after 19 °C, and is halfway at 19.5014 °C, where they're 1.805 W/g apart.
  residuals = [1.0, -1.0, -1.0, 1.0, 0.0, 0.0, 1.0, -1.0, -1.0, 1.0]
  rows = List.filled_by(40, at => {
    (t, residual) = (F64(at), if 10 <= at < 30 { 0.0 } else { residuals[at % 10] })
    flow = if at < 20 { 1.0 + 0.02 * t + 0.01 * residual } else { 3.0 + 0.01 * t + 0.02 * residual }
    "{at},{flow}"
  })

  with_server(() => {
    _ = upload("PS", "Temperature,Heat Flow (W/g)\n{rows.join("\n")}", heating_rate: "20")
    _ = pick(1, [-5, 9, 30, 45], multiple: "7.5")
    wait_for_fits()

    shown = get("/runs/1")
    expect shown.contains("Glass transition at 19.50 °C")
    expect number_after(shown, "The step is") == 1.805
      and number_after(shown, "heat capacity of") == 5.415
    expect cells_after(shown, "<th>Lower</th>") == ["-5", "9", "10", "0.02", "1", "0.01"]
    expect cells_after(shown, "<th>Upper</th>") == ["30", "45", "10", "0.01", "3", "0.02"]
    for (field, value) in [
      ("lower_start", "-5"),
      ("lower_end", "9"),
      ("upper_start", "30"),
      ("upper_end", "45"),
      ("multiple", "7.5"),
    ] {
      expect shown.body.contains("name=\"{field}\" value=\"{value}\"")
    }

    expect get("/compare?run=1").body.contains("<td>20</td><td>19.50 °C</td><td>5.415</td>")
    expect column("/fits.csv", "tg_c") == ["19.5014"]
  })
}
