// These break the rules in `State.rules` on purpose, so that it's noticed if one is weakened.
import server/attachments
import ./analysis { Multiple, Windows }
import ./baseline { Window }
import ./curve { Celsius }
import ./made_up { bell, rise, sampled }
import ./run { Upload }
import ./sample { Milligrams, Sample }

fn run_weighing(mass: Milligrams) -> Run {
  Run(Upload {
    sample: Sample { name: "PS", mass, heating_rate: 10 },
    at: Moment.epoch(),
    file_name: "ps.csv",
    export: attachments.fake_file(),
    points_in_export: 0,
    points_in_ramp: 0,
  })
}

fn is_allowed(change: fn(edit State)) -> Bool {
  var before = State {}
  before.runs.insert(1, run_weighing(10))
  before.ramps.insert(1, [])
  before.outlines.insert(1, [])
  var after = copy before, tx = saved_state.fake_tx("", Moment.epoch())
  change(edit after)
  saved_state.run_rules(before, after, edit tx)
  tx.broken_rule is none
}

fn fit_of(shape: fn(F64) -> F64, picked: Windows?, multiple: Multiple) -> Fit {
  var state = State {}
  state.runs.insert(1, run_weighing(10))
  state.ramps.insert(1, sampled(0.0002, 1, shape))
  Fit(state.ramp(1), picked, multiple)
}

const near = Windows { lower: Window { start: 1, end: 2 }, upper: Window { start: 3, end: 4 } }
const far = Windows { lower: Window { start: 1, end: 2 }, upper: Window { start: 8, end: 9 } }

test "a run's windows may change, but not its upload or its curves" {
  expect is_allowed(state => { _ = state.runs.update(1, stored => stored.pick(near, 3)) })
  expect not is_allowed(state => state.runs.remove(1))
  expect not is_allowed(state => state.runs.put(1, run_weighing(11)))
  expect not is_allowed(state => state.ramps.remove(1))
  expect not is_allowed(state => state.outlines.put(1, [Point { temperature: 1, flow: 1 }]))
}

test "a new run needs both of its curves, and can't come with a result" {
  (has_ramp, has_outline, has_result) = (each(true, false), each(true, false), each(false, true))
  var new = run_weighing(11)
  if has_result { new.record(fit_of(_ => 0.0, none, 5)) }
  expect (has_ramp and has_outline and not has_result) == is_allowed(state => {
    state.runs.insert(2, new)
    if has_ramp { state.ramps.insert(2, []) }
    if has_outline { state.outlines.insert(2, []) }
  })
}

test "a run keeps only a result for its present windows and multiple" {
  var stored = run_weighing(10)
  stored.pick(near, 3)
  stored.record(fit_of(_ => 0.0, far, 3))
  stored.record(fit_of(_ => 0.0, near, 5))
  expect stored.fitted is none

  stored.record(fit_of(_ => 0.0, near, 3))
  expect stored.fitted is not none
  stored.pick(far, 3)
  expect stored.fitted is none
}

test "a first fit's refusal of its windows is dropped if the chemist has since picked the same ones" {
  refused = fit_of(t => bell(t, 100.0, 4.0) + 0.05 * rise(t, 100.0, 2.0), none, 5)
  expect refused.fitted.verdict is :untrusted_windows
  var stored = run_weighing(10)
  stored.record(refused)
  expect stored.fitted is not none

  stored.pick(refused.fitted.windows, 5)
  stored.record(refused)
  expect stored.fitted is none
}

test "a close-up is of the windows that are asked for, whichever one was saved" {
  var state = State {}
  ramp = sampled(0.0002, 1, _ => 0.0)
  (narrow, wide) = (windows_to(100), windows_to(150))
  state.runs.insert(1, run_weighing(10))
  state.ramps.insert(1, ramp)

  // With none, it's a run that was fitted before close-ups were saved.
  if each(none, some(narrow), some(wide)) is some(windows) {
    _ = state.runs.update(1, run => run.pick(windows, 5))
    state.record(Fit(state.ramp(1), windows, 5))

    // A fit that comes too late doesn't replace it.
    state.record(Fit(state.ramp(1), windows_to(120), 5))
    expect state.close_ups.get(1)?.span == close_up.span_of(windows)
  }

  // The ramp has four readings to a degree from 20 °C, so it's short enough to be drawn whole.
  expect state.close_up(1, close_up.span_of(narrow)).points == ramp[40..321]
}

fn windows_to(end: Celsius) -> Windows {
  Windows { lower: Window { start: 30, end: 40 }, upper: Window { start: 90, end } }
}
