// The stored data, and the rules that every change to it follows.
import error
import server/saved_state { Tx }
import server/store
import ./analysis { Multiple, Windows }
import ./baseline { Window }
import ./close_up { CloseUp }
import ./curve { Degrees, Point }
import ./earlier
import ./fit { Fit, FitId }
import ./intake { Measured, Reread }
import ./listing { Listing }
import ./outcome { Outcome }
import ./run { most_fits, Run }
import ./sample { KelvinPerMinute, Sample }
import ./source { RampId, Source, next_place_to_try }
import ./thinning

pub type State {
  pub runs: store.Table<Int, Run, store.InMemory, RunIndexes> = store.Table(),  // by number
  pub listings: store.Table<Int, Listing> = store.Table(),                      // each run's ramps

  // Each ramp that has had a fit at its run's present mass, by rising temperature. These are large,
  // so they're kept on disk.
  pub ramps: store.Table<RampId, List<Point>, store.OnDisk> = store.Table(),

  // The same ramps, thinned for display, so that a page needn't read a whole one.
  pub outlines: store.Table<RampId, List<Point>, store.OnDisk> = store.Table(),

  // Each fit's close-up, from its latest result. It's private, so that only `record` can save one.
  close_ups: store.Table<FitId, CloseUp, store.OnDisk> = store.Table(),
  pub last_number: Int = 0,
}

pub State is store.Tables {
  ramps as store.key_version(2, by: earlier.ramp_of)
  outlines as store.key_version(2, by: earlier.ramp_of)
  close_ups as store.key_version(2, by: earlier.fit_of)
}

pub const database = saved_state.Database<State>.new()

pub fn State.run(self, number: Int) -> Run {
  @runs.get(number) else fail error.not_found("There's no run {number}.")
}

pub fn State.fit(self, id: FitId) -> Fit {
  claim if succeeds { identical(@saved_fit(id), some(result)) }

  @run(id.run).fits.get(id.number) else fail error.not_found("Run {id.run} has no fit {id.number}.")
}

pub spec fn State.saved_fit(self, id: FitId) -> Fit? {
  run = @runs.row(id.run) else return none
  run.fits.get(id.number)
}

// A ramp that knows which fit it's for. Its source shows whether a change of mass has replaced it.
pub type StoredRamp {
  pub readonly fit: FitId,
  pub readonly source: Source,
  pub readonly points: List<Point>,
  read_from: ProofOnly<State>,
}
  claim @read_from.saved_fit(@fit) is some(saved) and identical(saved.source, @source)
  claim @read_from.ramps.row(@source.id(@fit.run)) == some(@points)

pub fn StoredRamp.end_holds(self) -> List<Degrees> { @source.segment?.end_holds(@points) else [] }

pub fn State.ramp(self, id: FitId) -> StoredRamp {
  claim if succeeds {
    result.fit == id
      and @saved_fit(id) is some(saved)
      and @ramps.row(saved.source.id(id.run)) == some(result.points)
  }

  source = @fit(id).source
  points = @ramps.get(source.id(id.run)) else panic("every fit has a ramp")
  StoredRamp { fit: id, source, points, read_from: proof_only(self) }
}

pub fn State.keep_ramp(edit self, id: RampId, measured: Measured) {
  @ramps.insert(id, measured.points)
  @outlines.insert(id, measured.outline)
}

pub fn State.outline(self, id: RampId) -> List<Point> {
  claim if @outlines_are_true() { @is_thinned_ramp(id, result) }

  @outlines.get(id) else panic("every ramp has an outline")
}

// A run that was fitted before close-ups were saved has none, so its ramp is thinned each time.
pub fn State.close_up(self, id: FitId, span: Window) -> CloseUp {
  claim if succeeds { result.span == span }
  claim if succeeds {
    @close_ups.row(id) == some(result)
      or (@saved_fit(id) is some(saved)
        and @ramps.row(saved.source.id(id.run)) is some(ramp)
        and result.shows(ramp))
  }

  if @close_ups.get(id) is some(saved) and saved.span == span { return saved }
  CloseUp(@ramp(id).points, span)
}

// Returns none, and changes nothing, if the ramp wasn't read with the run's present mass.
pub fn State.add_fit(
  edit self,
  number: Int,
  measured: Measured,
  rate: KelvinPerMinute,
  picked: Windows?,
  multiple: Multiple,
) -> FitId? {
  claim if succeeds {
    (result is not none) == (measured.source.mass == (old @runs).row(number)?.sample().mass)
  }

  claim if succeeds and result is some(id) {
    @saved_fit(id) is some(fit)
      and id.run == number
      and fit.source.name() == measured.source.name()
      and (fit.rate, fit.picked, fit.multiple) == (rate, picked, multiple)
  }

  // A new fit has what was just read, whatever an earlier build stored for that ramp.
  claim if succeeds and result is some(id) and (old self).saved_fit(id) is none {
    @saved_fit(id) is some(fit)
      and identical(fit.source, Source { ..measured.source, stored_as: fit.source.stored_as })
      and @ramps.row(fit.source.id(number)) == some(measured.points)
  }

  // No fit that was there is changed, not even the one that's returned.
  claim every other: FitId {
    (old self).saved_fit(other) is none or identical(@saved_fit(other), (old self).saved_fit(other))
  }

  var run = @run(number)
  if measured.source.mass != some(run.sample().mass) { return none }

  source = Source { ..measured.source, stored_as: @place_for(number, run.fits[1].source, measured) }
  added = run.add(Fit(source, rate, picked, multiple))
    else fail error.new(422, "A run can have {most_fits} fits at a time. Remove one first.")

  ramp = source.id(number)
  if not (@outlines.has(ramp) and @ramps.has(ramp)) { @keep_ramp(ramp, measured) }
  @runs.put(number, run)
  FitId { run: number, number: added }
}

// Fits of one ramp share its stored readings, unless an earlier build read other ones for it.
fn State.place_for(self, number: Int, first: Source, measured: Measured) -> Text {
  claim if @ramps.row(RampId { run: number, stored_as: result }) is some(stored) {
    stored == measured.points
  }

  var stored_as = measured.source.first_place_to_try(first)
  while @ramps.get(RampId { run: number, stored_as }) is some(points)
      and points != measured.points {
    stored_as = next_place_to_try(stored_as)
  }

  stored_as
}

// With no multiple, the fit keeps the one that it has.
pub fn State.pick(edit self, id: FitId, windows: Windows, multiple: Multiple?) {
  claim @differs_only_at(old self, id)

  kept = @fit(id).multiple
  var run = @run(id.run)
  run.pick(id.number, windows, multiple else kept)
  @runs.put(id.run, run)
}

pub fn State.remove_fit(edit self, id: FitId) {
  claim @differs_only_at(old self, id)
  claim if succeeds { @saved_fit(id) is none }

  _ = @fit(id)
  if id.number == 1 {
    fail error.new(422, "Fit 1 can't be removed. Pick its windows again instead.")
  }

  var run = @run(id.run)
  run.remove(id.number)
  @runs.put(id.run, run)
  @close_ups.remove(id)
}

// Returns false, and changes nothing, if the mass changes and `reread` lacks one of the fits'
// ramps.
pub fn State.correct(edit self, number: Int, sample: Sample, reread: Reread?) -> Bool {
  claim if succeeds and result { @runs.row(number)?.sample() == some(sample) }
  claim if fails or not result { identical(self, old self) }

  // No other run changes, nor anything that's drawn or listed for one.
  claim every other: Int {
    other == number
      or (identical(@runs.row(other), (old @runs).row(other))
        and identical(@listings.row(other), (old @listings).row(other)))
  }

  claim every id: RampId {
    id.run == number
      or (@ramps.row(id) == (old @ramps).row(id) and @outlines.row(id) == (old @outlines).row(id))
  }

  claim every id: FitId {
    id.run == number or @close_ups.row(id) == (old @close_ups).row(id)
  }

  // With the same mass, no transition moves.
  claim if (old @runs).row(number)?.sample().mass == some(sample.mass) {
    succeeds and result and every id: FitId {
      identical(@saved_fit(id)?.fitted, (old self).saved_fit(id)?.fitted)
    }
  }

  var run = @run(number)
  changes_mass = sample.mass != run.sample().mass
  sources = reread?.ramps.map(it => it.source) else []
  if not run.correct(sample, sources) { return false }
  if changes_mass and reread is some(new) { @replace_curves(number, run.fits.keys(), new) }
  @runs.put(number, run)
  true
}

// The ramps of removed fits go too, or a later fit would take one that has the old mass.
fn State.replace_curves(edit self, number: Int, fits: [Int], reread: Reread) {
  claim every measured in reread.ramps {
    @ramps.row(measured.source.id(number)) == some(measured.points)
      and @outlines.row(measured.source.id(number)) is not none
  }

  claim every id: RampId {
    id.run == number
      or (@ramps.row(id) == (old @ramps).row(id) and @outlines.row(id) == (old @outlines).row(id))
  }

  claim every id: FitId {
    id.run == number or @close_ups.row(id) == (old @close_ups).row(id)
  }

  (first, next) = (RampId.least_of(number), RampId.least_of(number + 1))
  _ = @ramps.remove_range(:between(first, next))
  _ = @outlines.remove_range(:between(first, next))
  for fit in fits { @close_ups.remove(FitId { run: number, number: fit }) }
  for measured in reread.ramps { @keep_ramp(measured.source.id(number), measured) }
  @listings.put(number, :ramps(reread.program))
}

pub fn State.record(edit self, outcome: Outcome) {
  spec id = outcome.id
  claim @differs_only_at(old self, id)
  claim @close_ups.row(id) == (old @close_ups).row(id)
    or @close_ups.row(id) == some(outcome.close_up)

  // It's kept unless the chemist has chosen again, or removed the fit.
  claim if (old self).saved_fit(id) is some(was)
      and was.source == outcome.source
      and was.picked == outcome.picked
      and was.multiple == outcome.fitted.multiple {
    @saved_fit(id) is some(now) and identical(now.fitted, some(outcome.fitted))
  }

  var run = @runs.get(outcome.id.run) else panic("a run is never removed")
  if run.fits.get(outcome.id.number)?.accepts(outcome) != some(true) { return }
  run.record(outcome)
  @runs.put(outcome.id.run, run)
  @close_ups.put(outcome.id, outcome.close_up)
}

// Whether every other run is as it was, and so is every other fit, with its close-up.
pub spec fn State.differs_only_at(self, was: State, id: FitId) -> Bool {
  @runs.differs_only_at(was.runs, id.run)
    and @close_ups.differs_only_at(was.close_ups, id)
    and every other: FitId {
      other == id or identical(@saved_fit(other), was.saved_fit(other))
    }
}

pub spec fn State.outlines_are_true(self) -> Bool {
  every id: RampId {
    if @outlines.row(id) is some(outline) { @is_thinned_ramp(id, outline) }
  }
}

pub spec fn State.is_thinned_ramp(self, id: RampId, points: [Point]) -> Bool {
  @ramps.row(id) is some(ramp) and points == thinning.thin(ramp)
}

pub proof fn a_new_notebook_has_true_outlines() { claim State {}.outlines_are_true() }

pub data RunIndexes { pub export_hash: store.Index<Text>, pub waiting: store.Index<Int> }

RunIndexes is store.Indexes<Int, Run> {
  fn add_keys(edit self, number: Int, run: Run) {
    @export_hash.add(run.upload.export.sha256)
    if run.is_waiting() { @waiting.add(number) }
  }
}

pub State is saved_state.Stored {
  keeps_files = true

  fn rules(before: State, after: State, edit tx: Tx) {
    // A new table has to be named here, so that its rules aren't forgotten.
    State { runs: _, listings: _, ramps: _, outlines: _, close_ups: _, last_number: _ } = after

    kept_uploads =
      tx.keeps_rule("an upload is never removed or altered", uploads_stay(before, after))
    proved require kept_uploads

    kept_readings = tx.keeps_rule(
      "a curve stays until its run's mass changes",
      ramps_and_outlines_stay(before, after),
    )
    proved require kept_readings

    kept_start = tx.keeps_rule(
      "a new or reweighed fit has its curves, and no result yet",
      fits_start_whole(before, after),
    )
    proved require kept_start

    kept_fits = tx.keeps_rule(
      "a fit keeps its ramp, and its own rate or the run's",
      fits_keep_source_and_rate(before, after),
    )
    proved require kept_fits

    kept_numbers =
      tx.keeps_rule("a fit's number is never reused", fit_numbers_are_new(before, after))
    proved require kept_numbers

    // This is only proved, since thinning again would hold up every other change.
    if not tx.skips_proof {
      proved require outlines_stay_true(before, after)
    }
  }
}

fn uploads_stay(before: State, after: State) -> Bool {
  after.runs.all_changes(before.runs, (_, old_run, new_run) => {
    was = old_run else return true
    new_run is some(now) and now.upload == was.upload
  })
}

fn ramps_and_outlines_stay(before: State, after: State) -> Bool {
  after.ramps.all_changes(before.ramps, (id, old_ramp, _) => {
    old_ramp is none or mass_changes(before, after, id.run)
  })
    and after.outlines.all_changes(before.outlines, (id, old_outline, _) => {
      old_outline is none or mass_changes(before, after, id.run)
    })
}

fn fits_start_whole(before: State, after: State) -> Bool {
  after.runs.all_changes(before.runs, (number, old_run, new_run) => {
    now = new_run else return true
    now.fits.all((fit_number, fit) => {
      is_new = old_run?.fits.has(fit_number) != some(true)
      if not (is_new or mass_changes(before, after, number)) { return true }
      ramp = fit.source.id(number)
      fit.fitted is none and after.ramps.has(ramp) and after.outlines.has(ramp)
    })
  })
}

fn fits_keep_source_and_rate(before: State, after: State) -> Bool {
  after.runs.all_changes(before.runs, (_, old_run, new_run) => {
    was = old_run else return true
    now = new_run else return true
    now.fits.all((number, fit) => {
      earlier_fit = was.fits.get(number) else return true
      rate = if number == 1 { now.sample().heating_rate } else { earlier_fit.rate }
      has_its_ramp = if now.sample().mass == was.sample().mass {
        fit.source == earlier_fit.source
      } else {
        fit.source.name() == earlier_fit.source.name()
      }

      has_its_ramp and fit.rate == rate
    })
  })
}

fn fit_numbers_are_new(before: State, after: State) -> Bool {
  after.runs.all_changes(before.runs, (_, old_run, new_run) => {
    was = old_run else return true
    now = new_run else return true
    now.last_fit >= was.last_fit
      and now.fits.all((number, _) => was.fits.has(number) or number > was.last_fit)
  })
}

spec fn outlines_stay_true(before: State, after: State) -> Bool {
  not before.outlines_are_true() or after.outlines_are_true()
}

fn mass_changes(before: State, after: State, number: Int) -> Bool {
  after.runs.get(number) is some(now)
    and before.runs.get(number) is some(was)
    and now.sample().mass != was.sample().mass
}
