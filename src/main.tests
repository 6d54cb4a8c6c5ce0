// Starts the real server on a simulated network, disk and clock, for the tests in scenes/.
import tasks
import server/scenarios { Reply, becomes_true, kill, power_loss, set_disk_fault, start, wait }
import ./curve { Point }
import ./earlier { EarlierRun }
import ./made_up { cooling, point }
import ./made_up_export { export_of }
import ./scenes/helpers/drawn { drawn_curves, pieces }
import ./scenes/helpers/requests {
  add_fit, correct, expect_added, expect_corrected, fit_with, get, pick, post, upload,
  upload_points, wait_for_fits, wide_windows, windows_form,
}
import ./scenes/helpers/samples { cycle, polystyrene, small_export }
import ./scenes/helpers/shown { cell, column, expect_mark, is_near, linked_runs, sheet_rows }

with scenarios

pub fn with_server(scene: fn()) { scenarios.run(main, scene) }

// Each of these samples has a sharp step of its own size, halfway between two readings. The size
// is in W/g, for a sample of 10 mg.
table Polymer | rises_at: Int | tg: Str | step: Int {
  pla         | 85            | "82.5"  | 1
  ps          | 100           | "97.5"  | 2
  pmma        | 115           | "112.5" | 4
}

// There's a reading every 5 °C, which is too few for suggested windows, and quick to fit.
fn Polymer.heat(self) -> List<Point> {
  List.filled_by(33, at => {
    temperature = 20 + 5 * at
    point(F64(temperature), if temperature < @rises_at { 0.0 } else { F64(@step) })
  })
}

fn upload_polymer(polymer: Polymer) -> Reply {
  upload(polymer.name, export_of(polymer.heat(), decimals: 1))
}

table Choice | lower_end: Int | multiple: Str | has_enough_readings: Bool {
  wide       | 75             | ""            | true
  strict     | 65             | "12.5"        | true
  narrow     | 60             | "2"           | false
}

fn Choice.form(self) -> Text {
  "{windows_form([20, @lower_end, 135, 180])}&multiple={@multiple}"
}

fn choose(number: Int, choice: Choice) -> Reply { post("/runs/{number}/windows", choice.form()) }

// What has been chosen for a fit so far.
data Chosen { choice: Choice?, multiple: Text }

fn Chosen.new(first: Choice? = none) -> Chosen {
  var chosen = Chosen { choice: none, multiple: "5" }
  if first is some(choice) { chosen.choose(choice) }
  chosen
}

fn Chosen.choose(edit self, choice: Choice) {
  @choice = choice
  if choice.multiple != "" { @multiple = choice.multiple }
}

fn Chosen.gives_a_mark(self) -> Bool { @choice?.has_enough_readings == some(true) }

// Expects a row of the sheet, counting from 0, and the plots on `page`, to be of this polymer's
// curve with these choices.
fn Chosen.expect_result(self, polymer: Polymer, row: Size, page: Str) {
  expect column("/fits.csv", "noise_multiple")[row] == @multiple
  expect column("/fits.csv", "lower_end_c")[row] == "{@choice?.lower_end else 68}"
  expect column("/fits.csv", "tg_c")[row] == if @gives_a_mark() { polymer.tg } else { "" }

  // Both plots leave the lower baseline where this ramp does. Picked windows span all of it.
  curves = drawn_curves(get(page))
  expect curves[0].count(place => place.has_flow(0.0)) == (polymer.rises_at - 20) / 5
  expect curves.size == 2 and (@choice is none or curves[1] == curves[0])
}

data ModelRun { polymer: Polymer, chosen: Chosen }

fn expect_notebook(model: [ModelRun]) {
  wait_for_fits()
  expect column("/fits.csv", "sample") == model.map(run => "{run.polymer.name}")
  for at, run in model {
    run.chosen.expect_result(run.polymer, at, "/runs/{at + 1}")
    expect column("/fits.csv", "step_w_per_g")[at]
      == if run.chosen.gives_a_mark() { "{run.polymer.step}" } else { "" }
  }
}

type Action = upload(Polymer) | choose(Polymer, Choice) | crash | look
type Actions = List<Action> where it.size <= 12

test "the notebook agrees with a plain list of runs" (actions: Actions) {
  set_time_limit(120s)
  with_server(() => {
    var model = List<ModelRun>()
    for action in actions {
      match action {
        :upload(polymer) | :choose(polymer, _) => {
          if not model.any(run => run.polymer == polymer) {
            model.push(ModelRun { polymer, chosen: Chosen() })
          }

          at = model.find_where(run => run.polymer == polymer) else panic("it was just added")
          expect upload_polymer(polymer).header("location") == "/runs/{at + 1}"
          if action is :choose(_, choice) {
            expect choose(at + 1, choice).status() == 303
            model[at].chosen.choose(choice)
          }
        }
        :crash => {
          power_loss()
          start([])
        }
        :look => expect_notebook(model)
      }
    }

    expect_notebook(model)
  })
}

test "chemists who upload and pick at once each get their own sample's result" {
  set_time_limit(120s)
  with_server(() => {
    numbers = simulate(only: [], () => {
      tasks.map_index(3, at => {
        place = upload_polymer(Polymer.all[at]).header("location")
        number = place.trim_prefix("/runs/").to_int() else panic("an upload leads to its run")
        expect choose(number, :wide).status() == 303
        wait(1s)
        number
      })
    })

    expect numbers.sorted() == [1, 2, 3]
    polymers = Polymer.all.sorted_by(polymer => numbers[Int(polymer)])
    expect_notebook(polymers.map(polymer => ModelRun { polymer, chosen: Chosen(:wide) }))
  })
}

test "whatever fails, an accepted pick is fitted, and the run has one pick's result or the other's" {
  set_time_limit(120s)
  with_server(() => {
    _ = upload_polymer(:ps)
    _ = choose(1, :narrow)
    wait_for_fits()
    reply = simulate(() => {
      sent = choose(1, :strict)
      wait(1s)
      sent
    })

    wait_for_fits()
    is_kept = reply.end is :status(303) or column("/fits.csv", "lower_end_c") == ["65"]
    expect_notebook([
      ModelRun { polymer: :ps, chosen: Chosen(if is_kept { :strict } else { :narrow }) },
    ])
  })
}

// Runs a scene on the data that an earlier build left.
pub fn with_stored(run: EarlierRun, has_slow_disk: Bool = false, scene: fn()) {
  scenarios.run(() => either_build(run), autostart: false, () => {
    _ = scenarios.run_command("BUILD=earlier DATA=data")
    if has_slow_disk { set_disk_fault(:slow(2s)) }
    start([])
    expect becomes_true(5m, () => get("/healthz").end is :status(200))
    scene()
  })
}

fn either_build(run: EarlierRun) -> u8 {
  if Env.get("BUILD") != "earlier" { return main() }
  earlier.save(run) catch _ { return 1 }
  0
}

// The ramps of one export, each with a different polymer's curve.
table Leg | code: Str | polymer: Polymer {
  first   | "heat1"   | :pla
  cool    | "cool1"   | :ps
  second  | "heat2"   | :pmma
}

fn legs_export() -> Text {
  points = Leg.all.flat_map(leg => if leg is :cool {
    leg.polymer.heat().reversed()
  } else {
    leg.polymer.heat()
  })

  export_of(points, :milliwatts)
}

fn upload_legs() {
  expect upload("Sample", legs_export()).status() == 303
  wait_for_fits()
}

table Mass | milligrams: Int {
  usual    | 10
  light    | 5
  heavy    | 40
}

type Rate = Int where 10 <= it <= 11
type Number = Int where 1 <= it <= 5
data ModelFit { leg: Leg, rate: Rate, chosen: Chosen }

fn ModelFit.new(leg: Leg, rate: Rate, choice: Choice?) -> ModelFit {
  ModelFit { leg, rate, chosen: Chosen(choice) }
}

fn ModelFit.add(self) -> Reply {
  post("/runs/1/fits", "ramp={@leg.code}&rate={@rate}&{@chosen.choice?.form() else ""}")
}

fn expect_fits(model: Map<Int, ModelFit>, mass: Mass = :usual) {
  wait_for_fits()
  expect column("/fits.csv", "mass_mg").all(it => it == "{mass.milligrams}")
  expect column("/fits.csv", "heating_rate_k_per_min").all(it => it == "{model[1].rate}")
  expect column("/fits.csv", "fit") == model.map((number, _) => "{number}")
  for row, number in model.keys() {
    ModelFit { leg, rate, chosen } = model[number]
    chosen.expect_result(leg.polymer, row, "/runs/1/fits/{number}")
    change = F64(leg.polymer.step) * 10.0 / F64(mass.milligrams) * 60.0 / F64(rate)
    expect cell(number, "ramp") == leg.code
    expect is_near(cell(number, "delta_cp_j_per_g_k"), change, 1e-9) == chosen.gives_a_mark()
  }
}

type Change =
  | add(Leg, Rate, Choice?)
  | pick(Number, Choice)
  | remove(Number)
  | correct(Mass, Rate)
  | crash
  | look

type Changes = List<Change> where it.size <= 12

test "a run's fits agree with a plain table of them" (changes: Changes) {
  set_time_limit(120s)
  expect_agreement(changes)
}

test "a run's fits agree with a plain table of them when it's full" {
  adds = Leg.all.flat_map(leg => Choice.all.flat_map(choice => [
    Change.add(leg, 10, choice),
    :add(leg, 11, choice),
  ]))
  expect_agreement(adds + [:remove(3), :crash] + adds + [:look, :correct(:light, 11)])
}

fn expect_agreement(changes: [Change]) {
  with_server(() => {
    upload_legs()
    var model = Map.of_pairs([(1, ModelFit(:second, 10, none))]), last = 1, mass = Mass.usual
    for change in changes {
      match change {
        :add(leg, rate, choice) => {
          new = ModelFit(leg, rate, choice)
          if model.keys().first_where(number => model[number] == new) is some(same) {
            expect_added(new.add(), same)
          } else if model.size == 12 {
            expect new.add().status() == 422
          } else {
            last += 1
            expect_added(new.add(), last)
            model[last] = new
          }
        }
        :pick(number, choice) => {
          status = post("/runs/1/fits/{number}/windows", choice.form()).status()
          expect status == if model.has(number) { 303 } else { 404 }
          if edit model.get(number) is some(fit) { fit.chosen.choose(choice) }
        }
        :remove(number) => {
          status = post("/runs/1/fits/{number}/remove").status()
          expect status == if number == 1 { 422 } else if model.has(number) { 303 } else { 404 }
          if number != 1 { model.retain((other, _) => other != number) }
        }
        :correct(corrected, rate) => {
          expect_corrected(1, "Sample", "{corrected.milligrams}", "{rate}")
          mass = corrected
          model[1].rate = rate
        }
        :crash => {
          power_loss()
          start([])
        }
        :look => expect_fits(model, mass)
      }
    }

    expect_fits(model, mass)
  })
}

test "chemists who add, pick and remove fits at once each get what they asked for" {
  set_time_limit(120s)
  (first, cooled) = (ModelFit(:second, 10, :strict), ModelFit(:cool, 11, :wide))
  with_server(() => {
    upload_legs()
    simulate(only: [], () => {
      expect_added(ModelFit(:first, 10, :wide).add(), 2)
      _ = tasks.map_index(4, at => match at {
        0 => { expect post("/runs/1/fits/2/remove").status() == 303 }
        1 => { expect choose(1, :strict).status() == 303 }
        else => expect_added(cooled.add(), 3)
      })

      wait(1s)
    })

    expect_fits(Map.of_pairs([(1, first), (3, cooled)]))
  })
}

test "whatever fails, an accepted fit is kept and fitted, and fit 1 is as it was" {
  set_time_limit(120s)
  cooled = ModelFit(:cool, 11, :wide)
  with_server(() => {
    upload_legs()
    reply = simulate(() => {
      sent = cooled.add()
      wait(1s)
      sent
    })

    wait_for_fits()
    var model = Map.of_pairs([(1, ModelFit(:second, 10, none))])
    if reply.end is :status(303) or sheet_rows().size > 1 { model[2] = cooled }
    expect_fits(model)
  })
}

// Fit 1 is of the second heat, and fit 2 of the cooling.
fn upload_mistyped() {
  expect upload("Polystrene", polystyrene(), mass: "20").header("location") == "/runs/1"
  fit_with(wide_windows)
  expect_added(add_fit("cool1", 20, wide_windows), 2)
  expect_changes(0.15, 0.15)
}

fn expect_changes(first: F64, second: F64) {
  expect_mark(1, "heat2", 100.0, first)
  expect_mark(2, "cool1", 96.0, second)
}

const other_details = "It was uploaded with other details: "

test "a corrected name is shown and found, and changes nothing else" {
  with_server(() => {
    upload_mistyped()
    before = get("/fits.csv").body
    expect not get("/runs/1").contains(other_details)

    wait(48h)
    expect_corrected(1, "Polystyrene", mass: "20")
    expect get("/fits.csv").body == before.replace("Polystrene", "Polystyrene")
    expect linked_runs(get("/?q=polystyrene")) == [1] and sheet_rows("/fits.csv?q=tyrene").size == 2
    expect linked_runs(get("/?q=polystrene")).is_empty()
    for path in ["/", "/runs/1/fits/2", "/compare?run=1"] {
      expect get(path).contains("Polystyrene") and not get(path).contains("Polystrene")
    }

    expect get("/runs/1").contains("Run 1: Polystyrene")
    expect get("/runs/1").contains("{other_details}Polystrene, 20 mg, 10 K/min.")
  })
}

test "a run's form has its present details, and takes what an upload's does" {
  with_server(() => {
    _ = upload("PS", small_export, mass: "10.5")
    expect_corrected(1, ` <i>"PS" & é `, mass: "+10.50+", heating_rate: "0.000001")
    form = pieces(get("/runs/1").body, `<form action="/runs/1/details" method="post"`, "</form>")[0]
    expect form.contains(`name="name" value="&lt;i&gt;&quot;PS&quot; &amp; é"`)
    expect form.contains(`name="mass" value="10.5"`)
    expect form.contains(`name="heating_rate" value="0.000001"`)

    expect_corrected(1, "é".repeat(200), mass: "10.5", heating_rate: "1000000")
    expect get("/runs/1").contains("{other_details}PS, 10.5 mg, 10 K/min.")
  })
}

test "a malformed correction, or one of an unknown run, says why and changes nothing" {
  with_server(() => {
    _ = upload("PS", small_export)
    wait_for_fits()
    before = get("/runs/1").body
    var forms: List<(Text, Text)> = [
      ("name=+&mass=10&heating_rate=10", "needs a name"),
      ("name={"x".repeat(201)}&mass=10&heating_rate=10", "needs a name"),
      ("mass=10&heating_rate=10", "needs a name"),
      ("name=PET&heating_rate=10", "The mass must be"),
      ("name=PET&mass=10", "The heating rate must be"),
    ]

    for number in ["", "0", "-1", "ten", "NaN", "1000001", "1.0000001"] {
      forms.push(("name=PET&mass={number}&heating_rate=10", "The mass must be"))
      forms.push(("name=PET&mass=10&heating_rate={number}", "The heating rate must be"))
    }

    for (form, why) in forms {
      refused = post("/runs/1/details", form)
      expect refused.status() == 400 and refused.contains(why)
    }

    unknown = correct(99, "PET")
    expect unknown.status() == 404 and unknown.contains("There's no run 99.")
    expect get("/runs/1").body == before
  })
}

test "a corrected rate is fit 1's alone, and both fits stay if that makes two alike" {
  with_server(() => {
    upload_mistyped()
    expect_added(add_fit("heat2", 5, wide_windows), 3)
    wait_for_fits()
    marked = column("/fits.csv", "tg_c")

    expect_corrected(1, "Polystrene", mass: "20", heating_rate: "5")
    expect column("/fits.csv", "tg_c") == marked
    expect column("/fits.csv", "ramp_rate_k_per_min") == ["5", "20", "5"]
    expect_changes(0.3, 0.15)
    expect_added(add_fit("heat2", 5, wide_windows), 1)
  })
}

test "an upload is matched against present details, and gives the lowest-numbered run" {
  with_server(() => {
    for number in 1..=11 { _ = upload("PS {number}", small_export) }
    for number in [10, 9, 11] { expect_corrected(number, "PS") }
    expect upload("PS", small_export).header("location") == "/runs/9"
    expect upload("PS 9", small_export).header("location") == "/runs/12"
  })
}

test "a run is corrected again and again, and ends as it was uploaded" {
  set_time_limit(120s)
  with_server(() => {
    upload_mistyped()
    first = sheet_rows()
    expect_corrected(1, "Polystyrene", mass: "20")

    expect_corrected(1, "Polystyrene")
    expect becomes_true(1s, () => not get("/").contains("fitting…"))
    expect_changes(0.3, 0.3)
    for (heading, value) in [
      ("mass_mg", "10"),
      ("windows", "picked"),
      ("lower_start_c", "40"),
      ("lower_end_c", "70"),
      ("upper_start_c", "125"),
      ("upper_end_c", "160"),
    ] {
      expect column("/fits.csv", heading) == [value, value]
    }

    expect is_near(cell(1, "step_w_per_g"), -0.05, 0.001)
    expect is_near(cell(2, "step_w_per_g"), 0.1, 0.001)
    expect get("/runs/1").contains("{other_details}Polystrene, 20 mg, 10 K/min.")
    expect get("/runs/1/export").body == polystyrene()

    expect_corrected(1, "Polystyrene", heating_rate: "5")
    expect_changes(0.6, 0.3)
    expect column("/fits.csv", "ramp_rate_k_per_min") == ["5", "20"]
    expect column("/fits.csv", "heating_rate_k_per_min") == ["5", "5"]

    corrected = sheet_rows()
    expect upload("Polystyrene", polystyrene(), "10", "5").header("location") == "/runs/1"
    expect upload("Polystrene", polystyrene(), "20", "10").header("location") == "/runs/2"
    expect_corrected(2, "Polystyrene", heating_rate: "5")
    wait_for_fits()
    expect sheet_rows("/fits.csv?run=1") == corrected
    expect upload("Polystyrene", polystyrene(), "10", "5").header("location") == "/runs/1"

    before = sheet_rows()
    expect correct(1, "PS", mass: "0").status() == 400 and correct(1, " ").status() == 400
    expect post("/runs/1/details", "name=PS&mass=10").status() == 400
    too_light = correct(1, "PS", mass: "0.000001")
    expect too_light.status() == 422
      and too_light.contains("an impossible temperature or heat flow")
    expect correct(99, "PS").status() == 404
    expect sheet_rows() == before

    expect_corrected(1, "Polystrene", mass: "20")
    kill()
    start([])
    expect_changes(0.15, 0.15)
    expect sheet_rows("/fits.csv?run=1") == first and not get("/runs/1").contains(other_details)
  })
}

test "a fit that's added after a change of mass has that mass, even if its ramp had a fit before" {
  with_server(() => {
    upload_mistyped()
    expect post("/runs/1/fits/2/remove").status() == 303
    expect_corrected(1, "Polystrene")
    expect_added(add_fit("cool1", 20, wide_windows), 3)
    expect_added(add_fit("heat1"), 4)
    expect_mark(3, "cool1", 96.0)
    expect_mark(4, "heat1", 90.0)
  })
}

test "a change of mass leaves the heat flows of an export that's per gram" {
  points = each(cycle(), cooling(180, 30))
  with_server(() => {
    upload_points(points)
    steps = column("/fits.csv", "step_w_per_g")
    expect_corrected(1, "Sample", mass: "0.000001")
    wait_for_fits()
    expect column("/fits.csv", "step_w_per_g") == steps and steps != [""]
    expect column("/fits.csv", "mass_mg") == ["0.000001"]
  })
}

// Fit 1 has suggested windows, fit 2 is strict, and fit 3 shares its ramp with fit 1.
fn upload_with_fits(number: Int, name: Str, mass: Str, heating_rate: Str) {
  expect upload(name, polystyrene(), mass, heating_rate).header("location") == "/runs/{number}"
  for form in ["ramp=cool1&rate=20&multiple=40", "ramp=heat2&rate=8"] {
    expect post("/runs/{number}/fits", "{form}&{windows_form(wide_windows)}").status() == 303
  }
}

// All that's shown of a run and its fits, but for its number and the time of its upload.
fn shown_of(number: Int) -> List<Text> {
  wait_for_fits()
  sheet = "/fits.csv?run={number}"
  var shown = sheet_rows(sheet)
    .map(row => row.cut(',').1?.replace(column(sheet, "uploaded_at")[0], "") else "")

  for path in ["/runs/#", "/runs/#/fits/2", "/runs/#/fits/3", "/compare?run=#"] {
    var body = get(path.replace("#", "{number}")).body
    for numbered in ["Run #", "runs/#", "run=#", "fit=#.", "'#.", ">#.", "</svg> #"] {
      body = body.replace(numbered.replace("#", "{number}"), numbered)
    }

    shown.push(
      body.lines().filter(line => line != "" and not line.contains(other_details)).join("\n")
    )
  }

  shown
}

test "a corrected run is shown just as one that's uploaded so, and its neighbors are as they were" {
  set_time_limit(120s)

  // At the first mass, the stored heat flows have too few digits to be scaled back.
  (typed, meant) = each(("1000000", "7.3"), ("7.3", "0.001"), ("7.3", "7.3"))
  with_server(() => {
    upload_with_fits(1, "Before", typed, "10")
    upload_with_fits(2, "Mistyped", typed, "10")
    upload_with_fits(3, "After", typed, "10")
    upload_with_fits(4, "PS", meant, "12.5")
    others = [1, 3, 4].map(number => shown_of(number))

    expect_corrected(2, "PS", meant, "12.5")
    expect shown_of(2) == others[2]
    expect [1, 3, 4].map(number => shown_of(number)) == others
  })
}

test "chemists who correct a run and add and pick its fits at once get the present mass in each" {
  set_time_limit(120s)
  (first, cooled) = (ModelFit(:second, 11, :strict), ModelFit(:cool, 11, :wide))

  // With a head start, either request is saved while the other is reading the export.
  delay = each(-1500ms, -500ms, 0ms, 500ms, 1500ms)
  with_server(() => {
    upload_legs()
    set_disk_fault(:slow(1s))
    _ = tasks.map_index(3, at => match at {
      0 => {
        wait(max(delay, 0ms))
        expect_corrected(1, "Sample", "5", "11")
      }
      1 => {
        wait(max(-delay, 0ms))
        expect_added(cooled.add(), 2)
      }
      else => { expect choose(1, :strict).status() == 303 }
    })

    set_disk_fault(:ok)
    expect_fits(Map.of_pairs([(1, first), (2, cooled)]), :light)
  })
}

test "of corrections at once, one is kept whole, with the results for its mass" {
  set_time_limit(120s)
  with_server(() => {
    upload_legs()
    simulate(only: [], () => {
      expect choose(1, :wide).status() == 303
      _ = tasks.map_index(3, at => {
        mass = Mass.all[2 - at]
        expect_corrected(1, mass.name, "{mass.milligrams}")
      })

      wait(1s)
    })

    kept = Mass.from_name(cell(1, "sample")) else panic("the run has a corrected name")
    expect_fits(Map.of_pairs([(1, ModelFit(:second, 10, :wide))]), kept)
  })
}

test "a correction that gives the mass back, while another is being saved, gets that mass's results" {
  with_server(() => {
    upload_legs()
    _ = choose(1, :wide)
    wait_for_fits()
    set_disk_fault(:slow(1s))
    _ = tasks.map_index(2, at => {
      wait(500ms * at)
      expect_corrected(1, ["First", "Second"][at], ["5", "10"][at])
    })

    set_disk_fault(:ok)
    expect_fits(Map.of_pairs([(1, ModelFit(:second, 10, :wide))]))
    expect cell(1, "sample") == "Second"
  })
}

test "whatever fails, an accepted correction is kept whole, and any other is whole or not there" {
  set_time_limit(120s)
  cooled = ModelFit(:cool, 10, :wide)
  with_server(() => {
    upload_legs()
    _ = choose(1, :wide)
    _ = cooled.add()
    wait_for_fits()
    reply = simulate(() => {
      sent = correct(1, "Corrected", "5", "11")
      wait(1s)
      sent
    })

    wait_for_fits()
    is_kept = reply.end is :status(303) or cell(1, "sample") != "Sample"
    (name, mass, rate) = if is_kept {
      ("Corrected", Mass.light, 11)
    } else {
      ("Sample", Mass.usual, 10)
    }

    expect_fits(Map.of_pairs([(1, ModelFit(:second, rate, :wide)), (2, cooled)]), mass)
    expect cell(1, "sample") == name and get("/runs/1/export").body == legs_export()
  })
}
