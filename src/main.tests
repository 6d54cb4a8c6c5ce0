// Starts the real server on a simulated network, disk and clock, for the tests in scenes/.
import tasks
import server/scenarios { Reply, becomes_true, power_loss, set_disk_fault, start, wait }
import ./curve { Point }
import ./earlier { EarlierRun }
import ./made_up { point }
import ./made_up_export { export_of }
import ./scenes/helpers/drawn { drawn_curves }
import ./scenes/helpers/requests {
  correct, expect_added, expect_corrected, get, pick, post, upload, wait_for_fits, windows_form,
}
import ./scenes/helpers/shown { cell, column, is_near, sheet_rows }

with scenarios

pub fn with_server(scene: fn()) { scenarios.run(main, scene) }

// Each of these samples has a sharp step of its own size, halfway between two readings. The size
// is in W/g, for a sample of 10 mg.
table Polymer | rises_at: Int | tg: Str | step: Int {
  pla         | 85            | "82.5"  | 1
  ps          | 100           | "97.5"  | 2
  pmma        | 115           | "112.5" | 4
}

// There's a reading every 5 °C, which is too few for suggested windows, and quick to fit.
fn Polymer.heat(self) -> List<Point> {
  List.filled_by(33, at => {
    temperature = 20 + 5 * at
    point(F64(temperature), if temperature < @rises_at { 0.0 } else { F64(@step) })
  })
}

fn upload_polymer(polymer: Polymer) -> Reply {
  upload(polymer.name, export_of(polymer.heat(), decimals: 1))
}

table Choice | lower_end: Int | multiple: Str | has_enough_readings: Bool {
  wide       | 75             | ""            | true
  strict     | 65             | "12.5"        | true
  narrow     | 60             | "2"           | false
}

fn Choice.form(self) -> Text {
  "{windows_form([20, @lower_end, 135, 180])}&multiple={@multiple}"
}

fn choose(number: Int, choice: Choice) -> Reply { post("/runs/{number}/windows", choice.form()) }

// What has been chosen for a fit so far.
data Chosen { choice: Choice?, multiple: Text }

fn Chosen.new(first: Choice? = none) -> Chosen {
  var chosen = Chosen { choice: none, multiple: "5" }
  if first is some(choice) { chosen.choose(choice) }
  chosen
}

fn Chosen.choose(edit self, choice: Choice) {
  @choice = choice
  if choice.multiple != "" { @multiple = choice.multiple }
}

fn Chosen.gives_a_mark(self) -> Bool { @choice?.has_enough_readings == some(true) }

// Expects a row of the sheet, counting from 0, and the plots on `page`, to be of this polymer's
// curve with these choices.
fn Chosen.expect_result(self, polymer: Polymer, row: Size, page: Str) {
  expect column("/fits.csv", "noise_multiple")[row] == @multiple
  expect column("/fits.csv", "lower_end_c")[row] == "{@choice?.lower_end else 68}"
  expect column("/fits.csv", "tg_c")[row] == if @gives_a_mark() { polymer.tg } else { "" }

  // Both plots leave the lower baseline where this ramp does. Picked windows span all of it.
  curves = drawn_curves(get(page))
  expect curves[0].count(place => place.has_flow(0.0)) == (polymer.rises_at - 20) / 5
  expect curves.size == 2 and (@choice is none or curves[1] == curves[0])
}

data ModelRun { polymer: Polymer, chosen: Chosen }

fn expect_notebook(model: [ModelRun]) {
  wait_for_fits()
  expect column("/fits.csv", "sample") == model.map(run => "{run.polymer.name}")
  for at, run in model {
    run.chosen.expect_result(run.polymer, at, "/runs/{at + 1}")
    expect column("/fits.csv", "step_w_per_g")[at]
      == if run.chosen.gives_a_mark() { "{run.polymer.step}" } else { "" }
  }
}

type Action = upload(Polymer) | choose(Polymer, Choice) | crash | look
type Actions = List<Action> where it.size <= 12

test "the notebook agrees with a plain list of runs" (actions: Actions) {
  set_time_limit(120s)
  with_server(() => {
    var model = List<ModelRun>()
    for action in actions {
      match action {
        :upload(polymer) | :choose(polymer, _) => {
          if not model.any(run => run.polymer == polymer) {
            model.push(ModelRun { polymer, chosen: Chosen() })
          }

          at = model.find_where(run => run.polymer == polymer) else panic("it was just added")
          expect upload_polymer(polymer).header("location") == "/runs/{at + 1}"
          if action is :choose(_, choice) {
            expect choose(at + 1, choice).status() == 303
            model[at].chosen.choose(choice)
          }
        }
        :crash => {
          power_loss()
          start([])
        }
        :look => expect_notebook(model)
      }
    }

    expect_notebook(model)
  })
}

test "chemists who upload and pick at once each get their own sample's result" {
  set_time_limit(120s)
  with_server(() => {
    numbers = simulate(only: [], () => {
      tasks.map_index(3, at => {
        place = upload_polymer(Polymer.all[at]).header("location")
        number = place.trim_prefix("/runs/").to_int() else panic("an upload leads to its run")
        expect choose(number, :wide).status() == 303
        wait(1s)
        number
      })
    })

    expect numbers.sorted() == [1, 2, 3]
    polymers = Polymer.all.sorted_by(polymer => numbers[Int(polymer)])
    expect_notebook(polymers.map(polymer => ModelRun { polymer, chosen: Chosen(:wide) }))
  })
}

test "whatever fails, an accepted pick is fitted, and the run has one pick's result or the other's" {
  set_time_limit(120s)
  with_server(() => {
    _ = upload_polymer(:ps)
    _ = choose(1, :narrow)
    wait_for_fits()
    reply = simulate(() => {
      sent = choose(1, :strict)
      wait(1s)
      sent
    })

    wait_for_fits()
    is_kept = reply.end is :status(303) or column("/fits.csv", "lower_end_c") == ["65"]
    expect_notebook([
      ModelRun { polymer: :ps, chosen: Chosen(if is_kept { :strict } else { :narrow }) },
    ])
  })
}

// Runs a scene on the data that an earlier build left.
pub fn with_stored(run: EarlierRun, has_slow_disk: Bool = false, scene: fn()) {
  scenarios.run(() => either_build(run), autostart: false, () => {
    _ = scenarios.run_command("BUILD=earlier DATA=data")
    if has_slow_disk { set_disk_fault(:slow(2s)) }
    start([])
    expect becomes_true(5m, () => get("/healthz").end is :status(200))
    scene()
  })
}

fn either_build(run: EarlierRun) -> u8 {
  if Env.get("BUILD") != "earlier" { return main() }
  earlier.save(run) catch _ { return 1 }
  0
}

// The ramps of one export, each with a different polymer's curve.
table Leg | code: Str | polymer: Polymer {
  first   | "heat1"   | :pla
  cool    | "cool1"   | :ps
  second  | "heat2"   | :pmma
}

fn legs_export() -> Text {
  points = Leg.all.flat_map(leg => if leg is :cool {
    leg.polymer.heat().reversed()
  } else {
    leg.polymer.heat()
  })

  export_of(points, :milliwatts)
}

fn upload_legs() {
  expect upload("Sample", legs_export()).status() == 303
  wait_for_fits()
}

table Mass | milligrams: Int {
  usual    | 10
  light    | 5
  heavy    | 40
}

type Rate = Int where 10 <= it <= 11
type Number = Int where 1 <= it <= 5
data ModelFit { leg: Leg, rate: Rate, chosen: Chosen }

fn ModelFit.new(leg: Leg, rate: Rate, choice: Choice?) -> ModelFit {
  ModelFit { leg, rate, chosen: Chosen(choice) }
}

fn ModelFit.add(self) -> Reply {
  post("/runs/1/fits", "ramp={@leg.code}&rate={@rate}&{@chosen.choice?.form() else ""}")
}

fn expect_fits(model: Map<Int, ModelFit>, mass: Mass = :usual) {
  wait_for_fits()
  expect column("/fits.csv", "mass_mg").all(it => it == "{mass.milligrams}")
  expect column("/fits.csv", "heating_rate_k_per_min").all(it => it == "{model[1].rate}")
  expect column("/fits.csv", "fit") == model.map((number, _) => "{number}")
  for row, number in model.keys() {
    ModelFit { leg, rate, chosen } = model[number]
    chosen.expect_result(leg.polymer, row, "/runs/1/fits/{number}")
    change = F64(leg.polymer.step) * 10.0 / F64(mass.milligrams) * 60.0 / F64(rate)
    expect cell(number, "ramp") == leg.code
    expect is_near(cell(number, "delta_cp_j_per_g_k"), change, 1e-9) == chosen.gives_a_mark()
  }
}

type Change =
  | add(Leg, Rate, Choice?)
  | pick(Number, Choice)
  | remove(Number)
  | correct(Mass, Rate)
  | crash
  | look

type Changes = List<Change> where it.size <= 12

test "a run's fits agree with a plain table of them" (changes: Changes) {
  set_time_limit(120s)
  expect_agreement(changes)
}

test "a run's fits agree with a plain table of them when it's full" {
  adds = Leg.all.flat_map(leg => Choice.all.flat_map(choice => [
    Change.add(leg, 10, choice),
    :add(leg, 11, choice),
  ]))
  expect_agreement(adds + [:remove(3), :crash] + adds + [:look, :correct(:light, 11)])
}

fn expect_agreement(changes: [Change]) {
  with_server(() => {
    upload_legs()
    var model = Map.of_pairs([(1, ModelFit(:second, 10, none))]), last = 1, mass = Mass.usual
    for change in changes {
      match change {
        :add(leg, rate, choice) => {
          new = ModelFit(leg, rate, choice)
          if model.keys().first_where(number => model[number] == new) is some(same) {
            expect_added(new.add(), same)
          } else if model.size == 12 {
            expect new.add().status() == 422
          } else {
            last += 1
            expect_added(new.add(), last)
            model[last] = new
          }
        }
        :pick(number, choice) => {
          status = post("/runs/1/fits/{number}/windows", choice.form()).status()
          expect status == if model.has(number) { 303 } else { 404 }
          if edit model.get(number) is some(fit) { fit.chosen.choose(choice) }
        }
        :remove(number) => {
          status = post("/runs/1/fits/{number}/remove").status()
          expect status == if number == 1 { 422 } else if model.has(number) { 303 } else { 404 }
          if number != 1 { model.retain((other, _) => other != number) }
        }
        :correct(corrected, rate) => {
          expect_corrected(1, "Sample", "{corrected.milligrams}", "{rate}")
          mass = corrected
          model[1].rate = rate
        }
        :crash => {
          power_loss()
          start([])
        }
        :look => expect_fits(model, mass)
      }
    }

    expect_fits(model, mass)
  })
}

test "chemists who add, pick and remove fits at once each get what they asked for" {
  set_time_limit(120s)
  (first, cooled) = (ModelFit(:second, 10, :strict), ModelFit(:cool, 11, :wide))
  with_server(() => {
    upload_legs()
    simulate(only: [], () => {
      expect_added(ModelFit(:first, 10, :wide).add(), 2)
      _ = tasks.map_index(4, at => match at {
        0 => { expect post("/runs/1/fits/2/remove").status() == 303 }
        1 => { expect choose(1, :strict).status() == 303 }
        else => expect_added(cooled.add(), 3)
      })

      wait(1s)
    })

    expect_fits(Map.of_pairs([(1, first), (3, cooled)]))
  })
}

test "whatever fails, an accepted fit is kept and fitted, and fit 1 is as it was" {
  set_time_limit(120s)
  cooled = ModelFit(:cool, 11, :wide)
  with_server(() => {
    upload_legs()
    reply = simulate(() => {
      sent = cooled.add()
      wait(1s)
      sent
    })

    wait_for_fits()
    var model = Map.of_pairs([(1, ModelFit(:second, 10, none))])
    if reply.end is :status(303) or sheet_rows().size > 1 { model[2] = cooled }
    expect_fits(model)
  })
}

test "chemists who correct a run and add and pick its fits at once get the present mass in each" {
  set_time_limit(120s)
  (first, cooled) = (ModelFit(:second, 11, :strict), ModelFit(:cool, 11, :wide))

  // With a head start, either request is saved while the other is reading the export.
  delay = each(-1500ms, -500ms, 0ms, 500ms, 1500ms)
  with_server(() => {
    upload_legs()
    set_disk_fault(:slow(1s))
    _ = tasks.map_index(3, at => match at {
      0 => {
        wait(max(delay, 0ms))
        expect_corrected(1, "Sample", "5", "11")
      }
      1 => {
        wait(max(-delay, 0ms))
        expect_added(cooled.add(), 2)
      }
      else => { expect choose(1, :strict).status() == 303 }
    })

    set_disk_fault(:ok)
    expect_fits(Map.of_pairs([(1, first), (2, cooled)]), :light)
  })
}

test "of corrections at once, one is kept whole, with the results for its mass" {
  set_time_limit(120s)
  with_server(() => {
    upload_legs()
    simulate(only: [], () => {
      expect choose(1, :wide).status() == 303
      _ = tasks.map_index(3, at => {
        mass = Mass.all[2 - at]
        expect_corrected(1, mass.name, "{mass.milligrams}")
      })

      wait(1s)
    })

    kept = Mass.from_name(cell(1, "sample")) else panic("the run has a corrected name")
    expect_fits(Map.of_pairs([(1, ModelFit(:second, 10, :wide))]), kept)
  })
}

test "a correction that gives the mass back, while another is being saved, gets that mass's results" {
  with_server(() => {
    upload_legs()
    _ = choose(1, :wide)
    wait_for_fits()
    set_disk_fault(:slow(1s))
    _ = tasks.map_index(2, at => {
      wait(500ms * at)
      expect_corrected(1, ["First", "Second"][at], ["5", "10"][at])
    })

    set_disk_fault(:ok)
    expect_fits(Map.of_pairs([(1, ModelFit(:second, 10, :wide))]))
    expect cell(1, "sample") == "Second"
  })
}

test "whatever fails, an accepted correction is kept whole, and any other is whole or not there" {
  set_time_limit(120s)
  cooled = ModelFit(:cool, 10, :wide)
  with_server(() => {
    upload_legs()
    _ = choose(1, :wide)
    _ = cooled.add()
    wait_for_fits()
    reply = simulate(() => {
      sent = correct(1, "Corrected", "5", "11")
      wait(1s)
      sent
    })

    wait_for_fits()
    is_kept = reply.end is :status(303) or cell(1, "sample") != "Sample"
    (name, mass, rate) = if is_kept {
      ("Corrected", Mass.light, 11)
    } else {
      ("Sample", Mass.usual, 10)
    }

    expect_fits(Map.of_pairs([(1, ModelFit(:second, rate, :wide)), (2, cooled)]), mass)
    expect cell(1, "sample") == name and get("/runs/1/export").body == legs_export()
  })
}
