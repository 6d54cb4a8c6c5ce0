// A stand-in for the builds that saved these types, so that scenes can open the data that they
// left.
import server/rules
import server/saved_state
import server/saved_state_disk
import ./close_up { CloseUp }
import ./curve { Point }
import ./thinning

type State {
  runs: store.Table<Int, RunV1> = store.Table(),
  ramps: store.Table<Int, List<Point>, store.OnDisk> = store.Table(),
  outlines: store.Table<Int, List<Point>, store.OnDisk> = store.Table(),
  close_ups: store.Table<Int, CloseUp, store.OnDisk> = store.Table(),
  last_number: Int = 0,
}

State is store.Tables

State is saved_state.Stored {
  keeps_files = true

  fn rules(_before: State, _after: State, edit _tx: saved_state.Tx) {}
}

const database = saved_state.Database<State>.new()

// A run of 10 mg at 10 K/min, as it was read then.
pub data EarlierRun {
  export: Text,
  ramp: List<Point>,
  heat: Segment?,
  caveats: Caveats = Caveats {},
  picked: Windows,
}

// Saves it as run 1, with its result.
pub fn save(run: EarlierRun) {
  fitted = analysis.analyze(run.ramp, run.picked, 5, run.caveats)
  with saved_state.Store = saved_state_disk.open(database) {
    folder = database.upload_folder()
    attachments.create_many(
      rules.no_caller(),
      "lab",
      folder,
      [run.export.bytes],
      database,
      (state, tx, files) => {
        upload = UploadV1 {
          sample: Sample { name: "Stored", mass: 10, heating_rate: 10 },
          at: tx.now,
          file_name: "run.csv",
          export: files[0],
          points_in_export: run.export.count("\n") - 1,
          points_in_ramp: run.ramp.size,
          heat: run.heat,
          caveats: run.caveats,
        }

        state.last_number = 1
        state.runs.insert(1, RunV1 { upload, picked: run.picked, fitted })
        state.ramps.insert(1, run.ramp)
        state.outlines.insert(1, thinning.thin(run.ramp))
        state.close_ups.insert(1, CloseUp(run.ramp, close_up.span_of(run.picked)))
      },
    )
  }
}
