// How runs were saved when each had one ramp and one fit. Such data is converted as it's opened.
import server/attachments
import server/store
import ./analysis { Analysis, Caveats, Multiple, Windows }
import ./fit { FitId }
import ./ramp { Segment }
import ./sample { Sample }
import ./source { RampId, Source, only_ramps_place }

pub data UploadV1 {
  sample: Sample,
  at: Moment,
  file_name: Text,
  export: attachments.File,
  points_in_export: Size,
  points_in_ramp: Size,
  heat: Segment? = none,
  caveats: Caveats = Caveats {},
}

pub type RunV1 {
  pub readonly upload: UploadV1,
  pub readonly picked: Windows? = none,
  pub readonly multiple: Multiple = analysis.usual_multiple,
  pub readonly fitted: Analysis? = none,
}
  claim if @fitted is some(fitted) {
    fitted.multiple == @multiple and (@picked is none or @picked == some(fitted.windows))
  }

  claim if @picked is not none and @fitted is some(fitted) {
    fitted.verdict is not :untrusted_windows
  }

pub RunV1 is store.Row

pub fn UploadV1.source(self) -> Source {
  Source {
    stored_as: only_ramps_place,
    points_in_export: @points_in_export,
    points_in_ramp: @points_in_ramp,
    segment: @heat,
    caveats: @caveats,
  }
}

pub fn ramp_of(run: Int) -> RampId? { RampId { run, stored_as: only_ramps_place } }

pub fn fit_of(run: Int) -> FitId? { FitId { run, number: 1 } }
