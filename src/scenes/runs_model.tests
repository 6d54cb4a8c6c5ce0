// Checks the notebook's runs against a plain list, through crashes, faults and races.
import tasks
import server/scenarios { power_loss, start, wait }
import /src/main { with_server }
import ./helpers/polymers { Choice, Chosen, Polymer, choose, upload_polymer }
import ./helpers/requests { upload, wait_for_fits }
import ./helpers/shown { column }

with scenarios

data ModelRun { polymer: Polymer, chosen: Chosen }

fn expect_notebook(model: [ModelRun]) {
  wait_for_fits()
  expect column("/fits.csv", "sample") == model.map(run => "{run.polymer.name}")
  for at, run in model {
    run.chosen.expect_result(run.polymer, at, "/runs/{at + 1}")
    expect column("/fits.csv", "step_w_per_g")[at]
      == if run.chosen.gives_a_mark() { "{run.polymer.step}" } else { "" }
  }
}

type Action = upload(Polymer) | choose(Polymer, Choice) | crash | look
type Actions = List<Action> where it.size <= 12

test "the notebook agrees with a plain list of runs" (actions: Actions) {
  set_time_limit(120s)
  with_server(() => {
    var model = List<ModelRun>()
    for action in actions {
      match action {
        :upload(polymer) | :choose(polymer, _) => {
          if not model.any(run => run.polymer == polymer) {
            model.push(ModelRun { polymer, chosen: Chosen() })
          }

          at = model.find_where(run => run.polymer == polymer) else panic("it was just added")
          expect upload_polymer(polymer).header("location") == "/runs/{at + 1}"
          if action is :choose(_, choice) {
            expect choose(at + 1, choice).status() == 303
            model[at].chosen.choose(choice)
          }
        }
        :crash => {
          power_loss()
          start([])
        }
        :look => expect_notebook(model)
      }
    }

    expect_notebook(model)
  })
}

test "chemists who upload and pick at once each get their own sample's result" {
  set_time_limit(120s)
  with_server(() => {
    numbers = simulate(only: [], () => {
      tasks.map_index(3, at => {
        place = upload_polymer(Polymer.all[at]).header("location")
        number = place.trim_prefix("/runs/").to_int() else panic("an upload leads to its run")
        expect choose(number, :wide).status() == 303
        wait(1s)
        number
      })
    })

    expect numbers.sorted() == [1, 2, 3]
    polymers = Polymer.all.sorted_by(polymer => numbers[Int(polymer)])
    expect_notebook(polymers.map(polymer => ModelRun { polymer, chosen: Chosen(:wide) }))
  })
}

test "whatever fails, an accepted pick is fitted, and the run has one pick's result or the other's" {
  set_time_limit(120s)
  with_server(() => {
    _ = upload_polymer(:ps)
    _ = choose(1, :narrow)
    wait_for_fits()
    reply = simulate(() => {
      sent = choose(1, :strict)
      wait(1s)
      sent
    })

    wait_for_fits()
    is_kept = reply.end is :status(303) or column("/fits.csv", "lower_end_c") == ["65"]
    expect_notebook([
      ModelRun { polymer: :ps, chosen: Chosen(if is_kept { :strict } else { :narrow }) },
    ])
  })
}
