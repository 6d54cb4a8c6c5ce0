// These break the rules in `State.rules` on purpose, so that it's noticed if one is weakened.
import server/attachments
import ./analysis { Caveats }
import ./curve { Celsius }
import ./made_up { peak, sampled, step }
import ./ramp { RampName }
import ./intake
import ./run { Upload }
import ./sample { Milligrams, Sample }

const heat = Source {
  stored_as: "heat1",
  points_in_export: 0,
  points_in_ramp: 0,
  segment: none,
  caveats: Caveats {},
}

const first = FitId { run: 1, number: 1 }

fn run_weighing(mass: Milligrams, source: Source = heat) -> Run {
  sample = Sample { name: "PS", mass, heating_rate: 10 }
  Run(
    Upload { sample, at: Moment.epoch(), file_name: "ps.csv", export: attachments.fake_file() },
    source,
  )
}

fn notebook_with(ramp: [Point]) -> State {
  var state = State {}
  state.runs.insert(1, run_weighing(10))
  state.ramps.insert(heat.id(1), ramp)
  state.outlines.insert(heat.id(1), [])
  state
}

fn is_allowed(change: fn(edit State)) -> Bool { is_allowed_after(notebook_with([]), change) }

fn is_allowed_after(before: State, change: fn(edit State)) -> Bool {
  var after = copy before, tx = saved_state.fake_tx("", Moment.epoch())
  change(edit after)
  saved_state.run_rules(before, after, edit tx)
  tx.broken_rule is none
}

fn outcome_of(shape: fn(F64) -> F64, picked: Windows?, multiple: Multiple) -> Outcome {
  Outcome(notebook_with(sampled(0.0002, 1, shape)).ramp(first), picked, multiple)
}

const near = Windows { lower: Window { start: 1, end: 2 }, upper: Window { start: 3, end: 4 } }
const far = Windows { lower: Window { start: 1, end: 2 }, upper: Window { start: 8, end: 9 } }

test "a fit's windows may change, but not its ramp, its curves or the upload" {
  expect is_allowed(state => state.pick(first, near, 3))
  expect not is_allowed(state => state.runs.remove(1))
  expect not is_allowed(state => state.runs.put(1, run_weighing(11)))
  expect not is_allowed(state => state.runs.put(1, run_weighing(10, Source {
    ..heat,
    stored_as: "heat2",
  })))

  expect not is_allowed(state => state.ramps.remove(heat.id(1)))
  expect not is_allowed(state => state.outlines.put(heat.id(1), [
    Point { temperature: 1, flow: 1 },
  ]))
}

test "a new run needs both of its curves, and can't come with a result" {
  (has_ramp, has_outline, has_result) = (each(true, false), each(true, false), each(false, true))
  var new = run_weighing(11)
  if has_result { new.record(outcome_of(_ => 0.0, none, 5)) }
  expect (has_ramp and has_outline and not has_result) == is_allowed(state => {
    state.runs.insert(2, new)
    if has_ramp { state.ramps.insert(heat.id(2), []) }
    if has_outline { state.outlines.insert(heat.id(2), []) }
  })
}

test "a fit keeps only a result for its own ramp, and its present windows and multiple" {
  var stored = Fit(heat, 10)
  stored.pick(near, 3)
  stored.record(outcome_of(_ => 0.0, far, 3))
  stored.record(outcome_of(_ => 0.0, near, 5))
  expect stored.fitted is none

  stored.record(outcome_of(_ => 0.0, near, 3))
  expect stored.fitted is not none
  stored.pick(far, 3)
  expect stored.fitted is none

  var other = Fit(Source { ..heat, stored_as: "heat2" }, 10, near, 3)
  other.record(outcome_of(_ => 0.0, near, 3))
  expect other.fitted is none
}

test "a first fit's refusal of its windows is dropped if the chemist has since picked the same ones" {
  refused = outcome_of(t => peak(t, 100.0, 1.0, width: 4.0) + step(t, 100.0, 0.05), none, 5)
  expect refused.fitted.verdict is :untrusted_windows
  var stored = Fit(heat, 10)
  stored.record(refused)
  expect stored.fitted is not none

  stored.pick(refused.fitted.windows, 5)
  stored.record(refused)
  expect stored.fitted is none
}

test "a close-up is of the windows that are asked for, whichever one was saved" {
  ramp = sampled(0.0002, 1, _ => 0.0)
  (narrow, wide) = (windows_to(100), windows_to(150))
  var state = notebook_with(ramp)

  // With none, it's a run that was fitted before close-ups were saved.
  if each(none, some(narrow), some(wide)) is some(windows) {
    state.pick(first, windows, 5)
    state.record(Outcome(state.ramp(first), windows, 5))

    // A fit that comes too late doesn't replace it.
    state.record(Outcome(state.ramp(first), windows_to(120), 5))
    expect state.close_ups.get(first)?.span == close_up.span_of(windows)
  }

  // The ramp has four readings to a degree from 20 °C, so it's short enough to be drawn whole.
  expect state.close_up(first, close_up.span_of(narrow)).points == ramp[40..321]
}

fn windows_to(end: Celsius) -> Windows {
  Windows { lower: Window { start: 30, end: 40 }, upper: Window { start: 90, end } }
}

test "a fit's number can't be given out again" {
  before = notebook_with([])
  var used = copy before, reset = copy before, tx = saved_state.fake_tx("", Moment.epoch())
  _ = used.runs.update(1, run => { _ = run.add(Fit(heat, 20)) })
  used.remove_fit(FitId { run: 1, number: 2 })
  if each(false, true) {
    _ = reset.runs.update(1, run => { _ = run.add(Fit(heat, 20)) })
  }

  saved_state.run_rules(used, reset, edit tx)
  expect tx.broken_rule is not none
}

test "a result that comes after its fit was removed is dropped" {
  var state = notebook_with(sampled(0.0002, 1, _ => 0.0))
  second = FitId { run: 1, number: 2 }
  _ = state.runs.update(1, run => { _ = run.add(Fit(heat, 20, near)) })
  late = Outcome(state.ramp(second), near, 5)
  state.remove_fit(second)
  state.record(late)
  expect state.run(1).fits.keys() == [1] and not state.close_ups.has(second)
}

// Its last digit is too fine for a float, so only the mass tells two readings of it apart.
const export = "Temperature,Heat Flow\n20,1\n30,2\n20,0e-999\n"

fn measured_at(mass: Milligrams, code: Str) -> Measured {
  name = RampName.of_code(code) else panic("a test's ramp has a name")
  intake.accept(export, mass).ramp(name) catch _ { panic("a test's export has that ramp") }
}

fn reread_at(mass: Milligrams, codes: [Str]) -> Reread {
  program = intake.accept(export, mass).program() catch _ { panic("a test's export can be read") }
  Reread { program, ramps: codes.map(code => measured_at(mass, code)) }
}

// Runs 1 and 2 both weigh 10 mg.
fn notebook_of_two() -> State {
  var state = State {}
  measured = measured_at(10, "heat1")
  for number in 1..=2 {
    state.runs.insert(number, run_weighing(10, measured.source))
    state.keep_ramp(measured.source.id(number), measured)
  }

  state
}

const lighter = Sample { name: "PS", mass: 5, heating_rate: 10 }

test "a change of mass waits for every fit's ramp, read with that mass" {
  var state = notebook_of_two()
  _ = state.add_fit(1, measured_at(10, "cool1"), 20, none, 5)
  before = state.run(1)
  for reread in [none, some(reread_at(5, ["heat1"])), some(reread_at(7, ["heat1", "cool1"]))] {
    expect not state.correct(1, lighter, reread) and state.run(1) == before
  }

  expect state.correct(1, lighter, reread_at(5, ["heat1", "cool1"]))
  expect state.ramp(FitId { run: 1, number: 2 }).points == measured_at(5, "cool1").points
}

test "a ramp or a result that comes from before a change of mass is dropped" {
  var state = notebook_of_two()
  late = Outcome(state.ramp(first), none, 5)
  expect state.correct(1, lighter, reread_at(5, ["heat1"]))
  state.record(late)
  expect state.add_fit(1, measured_at(10, "cool1"), 20, none, 5) is none
  expect state.run(1).fits.keys() == [1] and state.fit(first).fitted is none
}

test "a change of mass may replace only its own run's curves, and a change of name none" {
  (sample, run) = (each(lighter, Sample { ..lighter, name: "PET", mass: 10 }), each(1, 2))
  expect (sample.mass == 5 and run == 1) == is_allowed_after(notebook_of_two(), state => {
    _ = state.correct(1, sample, reread_at(5, ["heat1"]))
    state.ramps.put(heat.id(run), measured_at(5, "heat1").points)
  })
}

test "a change of mass has to leave each fit its curves, and no result" {
  slip = each<Text>("", "ramp", "outline", "result")
  expect (slip == "") == is_allowed_after(notebook_of_two(), state => {
    _ = state.correct(1, lighter, reread_at(5, ["heat1"]))
    if slip == "ramp" { state.ramps.remove(heat.id(1)) }
    if slip == "outline" { state.outlines.remove(heat.id(1)) }
    if slip == "result" { state.record(Outcome(state.ramp(first), none, 5)) }
  })
}
