// The stored data, and the rules that every change to it follows.
import error
import server/saved_state { Tx }
import server/store
import ./curve { Point }
import ./run { Run }

pub type State {
  pub runs: store.Table<Int, Run, store.InMemory, RunIndexes> = store.Table(),  // by number

  // Each run's heating ramp, by rising temperature. These are large, so they're kept on disk.
  pub ramps: store.Table<Int, List<Point>, store.OnDisk> = store.Table(),

  // The same ramps, thinned for display, so that a page needn't read a whole one.
  pub outlines: store.Table<Int, List<Point>, store.OnDisk> = store.Table(),
  pub last_number: Int = 0,
}

pub State is store.Tables

pub const database = saved_state.Database<State>.new()

pub fn State.run(self, number: Int) -> Run {
  @runs.get(number) else fail error.not_found("There's no run {number}.")
}

pub fn State.ramp(self, number: Int) -> List<Point> {
  @ramps.get(number) else panic("every run has a ramp")
}

pub fn State.outline(self, number: Int) -> List<Point> {
  @outlines.get(number) else panic("every run has an outline")
}

pub data RunIndexes { pub export_hash: store.Index<Text>, pub waiting: store.Index<Int> }

RunIndexes is store.Indexes<Int, Run> {
  fn add_keys(edit self, number: Int, run: Run) {
    @export_hash.add(run.upload.export.sha256)
    if run.fitted is none { @waiting.add(number) }
  }
}

pub State is saved_state.Stored {
  keeps_files = true

  fn rules(before: State, after: State, edit tx: Tx) {
    State { runs, ramps, outlines, last_number: _ } = after

    uploads_stay = runs.all_changes(before.runs, (_, old_run, new_run) => {
      was = old_run else return true
      new_run is some(now) and now.upload == was.upload
    })

    kept_uploads = tx.keeps_rule("an upload is never removed or altered", uploads_stay)
    proved require kept_uploads

    curves_stay = ramps.all_old_rows(before.ramps, _ => false)
      and outlines.all_old_rows(before.outlines, _ => false)
    tx.guard_rule("a curve is never removed or altered", curves_stay)
  }
}
