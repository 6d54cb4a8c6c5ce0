// A run: what was uploaded, how it's to be fitted, and the result once there is one.
import server/attachments
import server/store
import ./analysis { Analysis, Multiple, Windows }
import ./sample { Sample }

// What was uploaded. It never changes.
pub data Upload {
  sample: Sample,
  at: Moment,
  file_name: Text,
  export: attachments.File,
  points_in_export: Size,
  points_in_ramp: Size,
}

pub type Run {
  pub readonly upload: Upload,
  pub readonly picked: Windows? = none,  // Until the chemist picks some, the service suggests them.
  pub readonly multiple: Multiple = analysis.usual_multiple,
  pub readonly fitted: Analysis? = none,  // This is none while the run waits for a fit.
}
  // A result is always for the run's present windows and multiple.
  claim if @fitted is some(fitted) {
    fitted.multiple == @multiple and (@picked is none or @picked == some(fitted.windows))
  }

  // The chemist's own windows are never refused by the rule for suggested ones.
  claim if @picked is not none and @fitted is some(fitted) {
    fitted.verdict is not :untrusted_windows
  }

pub Run is store.Row

pub fn Run.new(take upload: Upload) -> Run { Run { upload } }

pub fn Run.pick(edit self, windows: Windows, multiple: Multiple) {
  claim @picked == some(windows) and @multiple == multiple

  @fitted = none
  @picked = windows
  @multiple = multiple
}

// Drops a result that the chemist's choice has overtaken while it was being worked out.
pub fn Run.record(edit self, take fitted: Analysis) {
  // The chemist may have picked the very windows that were suggested.
  is_for_picked = @picked == some(fitted.windows) and fitted.verdict is not :untrusted_windows
  if fitted.multiple == @multiple and (@picked is none or is_for_picked) { @fitted = fitted }
}
