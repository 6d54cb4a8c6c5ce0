// The stored data, and the rules that every change to it follows.
import error
import server/saved_state { Tx }
import server/store
import ./analysis { Caveats }
import ./baseline { Window }
import ./close_up { CloseUp }
import ./curve { Degrees, Point }
import ./fit { Fit }
import ./ramp { Heat }
import ./run { Run }
import ./thinning

pub type State {
  pub runs: store.Table<Int, Run, store.InMemory, RunIndexes> = store.Table(),  // by number

  // Each run's heating ramp, by rising temperature. These are large, so they're kept on disk.
  pub ramps: store.Table<Int, List<Point>, store.OnDisk> = store.Table(),

  // The same ramps, thinned for display, so that a page needn't read a whole one.
  pub outlines: store.Table<Int, List<Point>, store.OnDisk> = store.Table(),

  // Each run's close-up, from its latest fit. It's private, so that only `record` can save one.
  close_ups: store.Table<Int, CloseUp, store.OnDisk> = store.Table(),
  pub last_number: Int = 0,
}

pub State is store.Tables

pub const database = saved_state.Database<State>.new()

pub fn State.run(self, number: Int) -> Run {
  @runs.get(number) else fail error.not_found("There's no run {number}.")
}

// A ramp that knows whose it is. Neither it nor its upload ever changes, so this can't go out of
// date.
pub type StoredRamp {
  pub readonly number: Int,
  pub readonly points: List<Point>,
  pub readonly heat: Heat?,
  pub readonly caveats: Caveats,
  read_from: ProofOnly<State>,
}
  claim @read_from.ramps.row(@number) == some(@points)
  claim @read_from.runs.row(@number) is some(run)
    and run.upload.caveats == @caveats
    and run.upload.heat == @heat

pub fn StoredRamp.end_holds(self) -> List<Degrees> { @heat?.end_holds(@points) else [] }

pub fn State.ramp(self, number: Int) -> StoredRamp {
  claim result.number == number and @ramps.row(number) == some(result.points)

  points = @ramps.get(number) else panic("every run has a ramp")
  run = @runs.get(number) else panic("every ramp has a run")
  StoredRamp {
    number,
    points,
    heat: run.upload.heat,
    caveats: run.upload.caveats,
    read_from: proof_only(self),
  }
}

pub fn State.outline(self, number: Int) -> List<Point> {
  claim if @outlines_are_true() { @is_thinned_ramp(number, result) }

  @outlines.get(number) else panic("every run has an outline")
}

// A run that was fitted before close-ups were saved has none, so its ramp is thinned each time.
pub fn State.close_up(self, number: Int, span: Window) -> CloseUp {
  claim result.span == span
  claim @close_ups.row(number) == some(result)
    or (@ramps.row(number) is some(ramp) and result.shows(ramp))

  if @close_ups.get(number) is some(saved) and saved.span == span { return saved }
  CloseUp(@ramp(number).points, span)
}

pub fn State.record(edit self, fit: Fit) {
  claim @runs.differs_only_at(old @runs, fit.number)
  claim @close_ups.differs_only_at(old @close_ups, fit.number)
  claim @close_ups.row(fit.number) == (old @close_ups).row(fit.number)
    or @close_ups.row(fit.number) == some(fit.close_up)

  // It's kept unless the chemist has chosen again.
  claim if (old @runs).row(fit.number) is some(was)
      and was.picked == fit.picked
      and was.multiple == fit.fitted.multiple {
    @runs.row(fit.number) is some(now) and identical(now.fitted, some(fit.fitted))
  }

  var run = @runs.get(fit.number) else panic("a run is never removed")
  if not run.accepts(fit) { return }
  run.record(fit)
  @runs.put(fit.number, run)
  @close_ups.put(fit.number, fit.close_up)
}

pub spec fn State.outlines_are_true(self) -> Bool {
  every number: Int {
    if @outlines.row(number) is some(outline) { @is_thinned_ramp(number, outline) }
  }
}

pub spec fn State.is_thinned_ramp(self, number: Int, points: [Point]) -> Bool {
  @ramps.row(number) is some(ramp) and points == thinning.thin(ramp)
}

pub proof fn a_new_notebook_has_true_outlines() { claim State {}.outlines_are_true() }

pub data RunIndexes { pub export_hash: store.Index<Text>, pub waiting: store.Index<Int> }

RunIndexes is store.Indexes<Int, Run> {
  fn add_keys(edit self, number: Int, run: Run) {
    @export_hash.add(run.upload.export.sha256)
    if run.fitted is none { @waiting.add(number) }
  }
}

pub State is saved_state.Stored {
  keeps_files = true

  fn rules(before: State, after: State, edit tx: Tx) {
    State { runs, ramps, outlines, close_ups: _, last_number: _ } = after

    uploads_stay = runs.all_changes(before.runs, (_, old_run, new_run) => {
      was = old_run else return true
      new_run is some(now) and now.upload == was.upload
    })

    kept_uploads = tx.keeps_rule("an upload is never removed or altered", uploads_stay)
    proved require kept_uploads

    curves_stay = ramps.all_old_rows(before.ramps, _ => false)
      and outlines.all_old_rows(before.outlines, _ => false)
    kept_curves = tx.keeps_rule("a curve is never removed or altered", curves_stay)
    proved require kept_curves

    starts_whole = runs.all_changes(before.runs, (number, old_run, new_run) => {
      if old_run is not none { return true }
      new_run?.fitted is none and ramps.has(number) and outlines.has(number)
    })

    kept_start = tx.keeps_rule("a new run has its curves, and no result yet", starts_whole)
    proved require kept_start

    // This is only proved, since thinning again would hold up every other change.
    if not tx.skips_proof {
      proved require if before.outlines_are_true() { after.outlines_are_true() }
    }
  }
}
