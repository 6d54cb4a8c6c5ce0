// A run: what was uploaded, how it's to be fitted, and the result once there is one.
import server/attachments
import server/store
import ./analysis { Analysis, Caveats, Multiple, Windows }
import ./fit { Fit }
import ./ramp { Heat }
import ./sample { Sample }

// What was uploaded. It never changes.
pub data Upload {
  sample: Sample,
  at: Moment,
  file_name: Text,
  export: attachments.File,
  points_in_export: Size,
  points_in_ramp: Size,

  // A run that an earlier build read has neither of these, and its ramp may include holds.
  heat: Heat? = none,
  caveats: Caveats = Caveats {},
}

pub type Run {
  pub readonly upload: Upload,
  pub readonly picked: Windows? = none,  // Until the chemist picks some, the service suggests them.
  pub readonly multiple: Multiple = analysis.usual_multiple,
  pub readonly fitted: Analysis? = none,  // This is none while the run waits for a fit.
}
  // A result is always for the run's present windows and multiple.
  claim if @fitted is some(fitted) {
    fitted.multiple == @multiple and (@picked is none or @picked == some(fitted.windows))
  }

  // The chemist's own windows are never refused by the rule for suggested ones.
  claim if @picked is not none and @fitted is some(fitted) {
    fitted.verdict is not :untrusted_windows
  }

  // A result only comes from `record`, and any other change drops it.
  claim every method except [record] { @fitted is none or identical(self, old self) }

pub Run is store.Row

pub fn Run.new(take upload: Upload) -> Run {
  claim result.fitted is none

  Run { upload }
}

pub fn Run.pick(edit self, windows: Windows, multiple: Multiple) {
  claim @picked == some(windows) and @multiple == multiple

  @fitted = none
  @picked = windows
  @multiple = multiple
}

pub fn Run.accepts(self, fit: Fit) -> Bool {
  @picked == fit.picked and @multiple == fit.fitted.multiple
}

// Drops a result that the chemist's choice has overtaken while it was being worked out.
pub fn Run.record(edit self, fit: Fit) {
  spec is_current = old @picked == fit.picked and old @multiple == fit.fitted.multiple
  claim identical(@fitted, if is_current { some(fit.fitted) } else { old @fitted })
  claim @upload == old @upload and @picked == old @picked and @multiple == old @multiple

  if @accepts(fit) { @fitted = fit.fitted }
}
