// Checks one run's fits against a plain table, through corrections, crashes, faults and races.
import tasks
import server/scenarios { Reply, power_loss, set_disk_fault, start, wait }
import /src/made_up_export { export_of }
import /src/main { with_server }
import ./helpers/polymers { Choice, Chosen, Polymer, choose }
import ./helpers/requests {
  correct, expect_added, expect_corrected, get, pick, post, upload, wait_for_fits,
}
import ./helpers/shown { cell, column, is_near, sheet_rows }

with scenarios

// The ramps of one export, each with a different polymer's curve.
table Leg | code: Str | polymer: Polymer {
  first   | "heat1"   | :pla
  cool    | "cool1"   | :ps
  second  | "heat2"   | :pmma
}

fn legs_export() -> Text {
  points = Leg.all.flat_map(leg => if leg is :cool {
    leg.polymer.heat().reversed()
  } else {
    leg.polymer.heat()
  })

  export_of(points, :milliwatts)
}

fn upload_legs() {
  expect upload("Sample", legs_export()).status() == 303
  wait_for_fits()
}

table Mass | milligrams: Int {
  usual    | 10
  light    | 5
  heavy    | 40
}

type Rate = Int where 10 <= it <= 11
type Number = Int where 1 <= it <= 5
data ModelFit { leg: Leg, rate: Rate, chosen: Chosen }

fn ModelFit.new(leg: Leg, rate: Rate, choice: Choice?) -> ModelFit {
  ModelFit { leg, rate, chosen: Chosen(choice) }
}

fn ModelFit.add(self) -> Reply {
  post("/runs/1/fits", "ramp={@leg.code}&rate={@rate}&{@chosen.choice?.form() else ""}")
}

fn expect_fits(model: Map<Int, ModelFit>, mass: Mass = :usual) {
  wait_for_fits()
  expect column("/fits.csv", "mass_mg").all(it => it == "{mass.milligrams}")
  expect column("/fits.csv", "heating_rate_k_per_min").all(it => it == "{model[1].rate}")
  expect column("/fits.csv", "fit") == model.map((number, _) => "{number}")
  for row, number in model.keys() {
    ModelFit { leg, rate, chosen } = model[number]
    chosen.expect_result(leg.polymer, row, "/runs/1/fits/{number}")
    change = F64(leg.polymer.step) * 10.0 / F64(mass.milligrams) * 60.0 / F64(rate)
    expect cell(number, "ramp") == leg.code
    expect is_near(cell(number, "delta_cp_j_per_g_k"), change, 1e-9) == chosen.gives_a_mark()
  }
}

type Change =
  | add(Leg, Rate, Choice?)
  | pick(Number, Choice)
  | remove(Number)
  | correct(Mass, Rate)
  | crash
  | look

type Changes = List<Change> where it.size <= 12

fn expect_agreement(changes: [Change]) {
  with_server(() => {
    upload_legs()
    var model = Map.of_pairs([(1, ModelFit(:second, 10, none))]), last = 1, mass = Mass.usual
    for change in changes {
      match change {
        :add(leg, rate, choice) => {
          new = ModelFit(leg, rate, choice)
          if model.keys().first_where(number => model[number] == new) is some(same) {
            expect_added(new.add(), same)
          } else if model.size == 12 {
            expect new.add().status() == 422
          } else {
            last += 1
            expect_added(new.add(), last)
            model[last] = new
          }
        }
        :pick(number, choice) => {
          status = post("/runs/1/fits/{number}/windows", choice.form()).status()
          expect status == if model.has(number) { 303 } else { 404 }
          if edit model.get(number) is some(fit) { fit.chosen.choose(choice) }
        }
        :remove(number) => {
          status = post("/runs/1/fits/{number}/remove").status()
          expect status == if number == 1 { 422 } else if model.has(number) { 303 } else { 404 }
          if number != 1 { model.retain((other, _) => other != number) }
        }
        :correct(corrected, rate) => {
          expect_corrected(1, "Sample", "{corrected.milligrams}", "{rate}")
          mass = corrected
          model[1].rate = rate
        }
        :crash => {
          power_loss()
          start([])
        }
        :look => expect_fits(model, mass)
      }
    }

    expect_fits(model, mass)
  })
}

test "a run's fits agree with a plain table of them" (changes: Changes) {
  set_time_limit(120s)
  expect_agreement(changes)
}

test "a run's fits agree with a plain table of them when it's full" {
  adds = Leg.all.flat_map(leg => Choice.all.flat_map(choice => [
    Change.add(leg, 10, choice),
    :add(leg, 11, choice),
  ]))
  expect_agreement(adds + [:remove(3), :crash] + adds + [:look, :correct(:light, 11)])
}

test "chemists who add, pick and remove fits at once each get what they asked for" {
  set_time_limit(120s)
  (first, cooled) = (ModelFit(:second, 10, :strict), ModelFit(:cool, 11, :wide))
  with_server(() => {
    upload_legs()
    simulate(only: [], () => {
      expect_added(ModelFit(:first, 10, :wide).add(), 2)
      _ = tasks.map_index(4, at => match at {
        0 => { expect post("/runs/1/fits/2/remove").status() == 303 }
        1 => { expect choose(1, :strict).status() == 303 }
        else => expect_added(cooled.add(), 3)
      })

      wait(1s)
    })

    expect_fits(Map.of_pairs([(1, first), (3, cooled)]))
  })
}

test "whatever fails, an accepted fit is kept and fitted, and fit 1 is as it was" {
  set_time_limit(120s)
  cooled = ModelFit(:cool, 11, :wide)
  with_server(() => {
    upload_legs()
    reply = simulate(() => {
      sent = cooled.add()
      wait(1s)
      sent
    })

    wait_for_fits()
    var model = Map.of_pairs([(1, ModelFit(:second, 10, none))])
    if reply.end is :status(303) or sheet_rows().size > 1 { model[2] = cooled }
    expect_fits(model)
  })
}

test "chemists who correct a run and add and pick its fits at once get the present mass in each" {
  set_time_limit(120s)
  (first, cooled) = (ModelFit(:second, 11, :strict), ModelFit(:cool, 11, :wide))

  // With a head start, either request is saved while the other is reading the export.
  delay = each(-1500ms, -500ms, 0ms, 500ms, 1500ms)
  with_server(() => {
    upload_legs()
    set_disk_fault(:slow(1s))
    _ = tasks.map_index(3, at => match at {
      0 => {
        wait(max(delay, 0ms))
        expect_corrected(1, "Sample", "5", "11")
      }
      1 => {
        wait(max(-delay, 0ms))
        expect_added(cooled.add(), 2)
      }
      else => { expect choose(1, :strict).status() == 303 }
    })

    set_disk_fault(:ok)
    expect_fits(Map.of_pairs([(1, first), (2, cooled)]), :light)
  })
}

test "of corrections at once, one is kept whole, with the results for its mass" {
  set_time_limit(120s)
  with_server(() => {
    upload_legs()
    simulate(only: [], () => {
      expect choose(1, :wide).status() == 303
      _ = tasks.map_index(3, at => {
        mass = Mass.all[2 - at]
        expect_corrected(1, mass.name, "{mass.milligrams}")
      })

      wait(1s)
    })

    kept = Mass.from_name(cell(1, "sample")) else panic("the run has a corrected name")
    expect_fits(Map.of_pairs([(1, ModelFit(:second, 10, :wide))]), kept)
  })
}

test "a correction that gives the mass back, while another is being saved, gets that mass's results" {
  with_server(() => {
    upload_legs()
    _ = choose(1, :wide)
    wait_for_fits()
    set_disk_fault(:slow(1s))
    _ = tasks.map_index(2, at => {
      wait(500ms * at)
      expect_corrected(1, ["First", "Second"][at], ["5", "10"][at])
    })

    set_disk_fault(:ok)
    expect_fits(Map.of_pairs([(1, ModelFit(:second, 10, :wide))]))
    expect cell(1, "sample") == "Second"
  })
}

test "whatever fails, an accepted correction is kept whole, and any other is whole or not there" {
  set_time_limit(120s)
  cooled = ModelFit(:cool, 10, :wide)
  with_server(() => {
    upload_legs()
    _ = choose(1, :wide)
    _ = cooled.add()
    wait_for_fits()
    reply = simulate(() => {
      sent = correct(1, "Corrected", "5", "11")
      wait(1s)
      sent
    })

    wait_for_fits()
    is_kept = reply.end is :status(303) or cell(1, "sample") != "Sample"
    (name, mass, rate) = if is_kept {
      ("Corrected", Mass.light, 11)
    } else {
      ("Sample", Mass.usual, 10)
    }

    expect_fits(Map.of_pairs([(1, ModelFit(:second, rate, :wide)), (2, cooled)]), mass)
    expect cell(1, "sample") == name and get("/runs/1/export").body == legs_export()
  })
}
