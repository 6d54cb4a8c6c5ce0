// Correcting a run's details. fits_model.tests has corrections that race or fail.
import server/scenarios { becomes_true, kill, start, wait }
import /src/made_up { cooling }
import /src/main { with_server }
import ./helpers/drawn { pieces }
import ./helpers/requests {
  add_fit, correct, expect_added, expect_corrected, fit_with, get, post, upload, upload_points,
  wait_for_fits, wide_windows, windows_form,
}
import ./helpers/samples { cycle, polystyrene, small_export }
import ./helpers/shown { cell, column, expect_mark, is_near, linked_runs, sheet_rows }

with scenarios

// Fit 1 is of the second heat, and fit 2 of the cooling.
fn upload_mistyped() {
  expect upload("Polystrene", polystyrene(), mass: "20").header("location") == "/runs/1"
  fit_with(wide_windows)
  expect_added(add_fit("cool1", 20, wide_windows), 2)
  expect_changes(0.15, 0.15)
}

fn expect_changes(first: F64, second: F64) {
  expect_mark(1, "heat2", 100.0, first)
  expect_mark(2, "cool1", 96.0, second)
}

const other_details = "It was uploaded with other details: "

test "a corrected name is shown and found, and changes nothing else" {
  with_server(() => {
    upload_mistyped()
    before = get("/fits.csv").body
    expect not get("/runs/1").contains(other_details)

    wait(48h)
    expect_corrected(1, "Polystyrene", mass: "20")
    expect get("/fits.csv").body == before.replace("Polystrene", "Polystyrene")
    expect linked_runs(get("/?q=polystyrene")) == [1] and sheet_rows("/fits.csv?q=tyrene").size == 2
    expect linked_runs(get("/?q=polystrene")).is_empty()
    for path in ["/", "/runs/1/fits/2", "/compare?run=1"] {
      expect get(path).contains("Polystyrene") and not get(path).contains("Polystrene")
    }

    expect get("/runs/1").contains("Run 1: Polystyrene")
    expect get("/runs/1").contains("{other_details}Polystrene, 20 mg, 10 K/min.")
  })
}

test "a run's form has its present details, and takes what an upload's does" {
  with_server(() => {
    _ = upload("PS", small_export, mass: "10.5")
    expect_corrected(1, ` <i>"PS" & é `, mass: "+10.50+", heating_rate: "0.000001")
    form = pieces(get("/runs/1").body, `<form action="/runs/1/details" method="post"`, "</form>")[0]
    expect form.contains(`name="name" value="&lt;i&gt;&quot;PS&quot; &amp; é"`)
    expect form.contains(`name="mass" value="10.5"`)
    expect form.contains(`name="heating_rate" value="0.000001"`)

    expect_corrected(1, "é".repeat(200), mass: "10.5", heating_rate: "1000000")
    expect get("/runs/1").contains("{other_details}PS, 10.5 mg, 10 K/min.")
  })
}

test "a malformed correction, or one of an unknown run, says why and changes nothing" {
  with_server(() => {
    _ = upload("PS", small_export)
    wait_for_fits()
    before = get("/runs/1").body
    var forms: List<(Text, Text)> = [
      ("name=+&mass=10&heating_rate=10", "needs a name"),
      ("name={"x".repeat(201)}&mass=10&heating_rate=10", "needs a name"),
      ("mass=10&heating_rate=10", "needs a name"),
      ("name=PET&heating_rate=10", "The mass must be"),
      ("name=PET&mass=10", "The heating rate must be"),
    ]

    for number in ["", "0", "-1", "ten", "NaN", "1000001", "1.0000001"] {
      forms.push(("name=PET&mass={number}&heating_rate=10", "The mass must be"))
      forms.push(("name=PET&mass=10&heating_rate={number}", "The heating rate must be"))
    }

    for (form, why) in forms {
      refused = post("/runs/1/details", form)
      expect refused.status() == 400 and refused.contains(why)
    }

    unknown = correct(99, "PET")
    expect unknown.status() == 404 and unknown.contains("There's no run 99.")
    expect get("/runs/1").body == before
  })
}

test "a corrected rate is fit 1's alone, and both fits stay if that makes two alike" {
  with_server(() => {
    upload_mistyped()
    expect_added(add_fit("heat2", 5, wide_windows), 3)
    wait_for_fits()
    marked = column("/fits.csv", "tg_c")

    expect_corrected(1, "Polystrene", mass: "20", heating_rate: "5")
    expect column("/fits.csv", "tg_c") == marked
    expect column("/fits.csv", "ramp_rate_k_per_min") == ["5", "20", "5"]
    expect_changes(0.3, 0.15)
    expect_added(add_fit("heat2", 5, wide_windows), 1)
  })
}

test "an upload is matched against present details, and gives the lowest-numbered run" {
  with_server(() => {
    for number in 1..=11 { _ = upload("PS {number}", small_export) }
    for number in [10, 9, 11] { expect_corrected(number, "PS") }
    expect upload("PS", small_export).header("location") == "/runs/9"
    expect upload("PS 9", small_export).header("location") == "/runs/12"
  })
}

test "a run is corrected again and again, and ends as it was uploaded" {
  set_time_limit(120s)
  with_server(() => {
    upload_mistyped()
    first = sheet_rows()
    expect_corrected(1, "Polystyrene", mass: "20")

    expect_corrected(1, "Polystyrene")
    expect becomes_true(1s, () => not get("/").contains("fitting…"))
    expect_changes(0.3, 0.3)
    for (heading, value) in [
      ("mass_mg", "10"),
      ("windows", "picked"),
      ("lower_start_c", "40"),
      ("lower_end_c", "70"),
      ("upper_start_c", "125"),
      ("upper_end_c", "160"),
    ] {
      expect column("/fits.csv", heading) == [value, value]
    }

    expect is_near(cell(1, "step_w_per_g"), -0.05, 0.001)
    expect is_near(cell(2, "step_w_per_g"), 0.1, 0.001)
    expect get("/runs/1").contains("{other_details}Polystrene, 20 mg, 10 K/min.")
    expect get("/runs/1/export").body == polystyrene()

    expect_corrected(1, "Polystyrene", heating_rate: "5")
    expect_changes(0.6, 0.3)
    expect column("/fits.csv", "ramp_rate_k_per_min") == ["5", "20"]
    expect column("/fits.csv", "heating_rate_k_per_min") == ["5", "5"]

    corrected = sheet_rows()
    expect upload("Polystyrene", polystyrene(), "10", "5").header("location") == "/runs/1"
    expect upload("Polystrene", polystyrene(), "20", "10").header("location") == "/runs/2"
    expect_corrected(2, "Polystyrene", heating_rate: "5")
    wait_for_fits()
    expect sheet_rows("/fits.csv?run=1") == corrected
    expect upload("Polystyrene", polystyrene(), "10", "5").header("location") == "/runs/1"

    before = sheet_rows()
    expect correct(1, "PS", mass: "0").status() == 400 and correct(1, " ").status() == 400
    expect post("/runs/1/details", "name=PS&mass=10").status() == 400
    too_light = correct(1, "PS", mass: "0.000001")
    expect too_light.status() == 422
      and too_light.contains("an impossible temperature or heat flow")
    expect correct(99, "PS").status() == 404
    expect sheet_rows() == before

    expect_corrected(1, "Polystrene", mass: "20")
    kill()
    start([])
    expect_changes(0.15, 0.15)
    expect sheet_rows("/fits.csv?run=1") == first and not get("/runs/1").contains(other_details)
  })
}

test "a fit that's added after a change of mass has that mass, even if its ramp had a fit before" {
  with_server(() => {
    upload_mistyped()
    expect post("/runs/1/fits/2/remove").status() == 303
    expect_corrected(1, "Polystrene")
    expect_added(add_fit("cool1", 20, wide_windows), 3)
    expect_added(add_fit("heat1"), 4)
    expect_mark(3, "cool1", 96.0)
    expect_mark(4, "heat1", 90.0)
  })
}

test "a change of mass leaves the heat flows of an export that's per gram" {
  points = each(cycle(), cooling(180, 30))
  with_server(() => {
    upload_points(points)
    steps = column("/fits.csv", "step_w_per_g")
    expect_corrected(1, "Sample", mass: "0.000001")
    wait_for_fits()
    expect column("/fits.csv", "step_w_per_g") == steps and steps != [""]
    expect column("/fits.csv", "mass_mg") == ["0.000001"]
  })
}

// Fit 1 has suggested windows, fit 2 is strict, and fit 3 shares its ramp with fit 1.
fn upload_with_fits(number: Int, name: Str, mass: Str, heating_rate: Str) {
  expect upload(name, polystyrene(), mass, heating_rate).header("location") == "/runs/{number}"
  for form in ["ramp=cool1&rate=20&multiple=40", "ramp=heat2&rate=8"] {
    expect post("/runs/{number}/fits", "{form}&{windows_form(wide_windows)}").status() == 303
  }
}

// All that's shown of a run and its fits, but for its number and the time of its upload.
fn shown_of(number: Int) -> List<Text> {
  wait_for_fits()
  sheet = "/fits.csv?run={number}"
  var shown = sheet_rows(sheet)
    .map(row => row.cut(',').1?.replace(column(sheet, "uploaded_at")[0], "") else "")

  for path in ["/runs/#", "/runs/#/fits/2", "/runs/#/fits/3", "/compare?run=#"] {
    var body = get(path.replace("#", "{number}")).body
    for numbered in ["Run #", "runs/#", "run=#", "fit=#.", "'#.", ">#.", "</svg> #"] {
      body = body.replace(numbered.replace("#", "{number}"), numbered)
    }

    shown.push(
      body.lines().filter(line => line != "" and not line.contains(other_details)).join("\n")
    )
  }

  shown
}

test "a corrected run is shown just as one that's uploaded so, and its neighbors are as they were" {
  set_time_limit(120s)

  // At the first mass, the stored heat flows have too few digits to be scaled back.
  (typed, meant) = each(("1000000", "7.3"), ("7.3", "0.001"), ("7.3", "7.3"))
  with_server(() => {
    upload_with_fits(1, "Before", typed, "10")
    upload_with_fits(2, "Mistyped", typed, "10")
    upload_with_fits(3, "After", typed, "10")
    upload_with_fits(4, "PS", meant, "12.5")
    others = [1, 3, 4].map(number => shown_of(number))

    expect_corrected(2, "PS", meant, "12.5")
    expect shown_of(2) == others[2]
    expect [1, 3, 4].map(number => shown_of(number)) == others
  })
}
