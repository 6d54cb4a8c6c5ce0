// A run: what was uploaded, and the fits that are made of it.
import server/attachments
import server/store
import ./analysis { Multiple, Windows }
import ./earlier { RunV1, UploadV1 }
import ./fit { Fit, Source }
import ./outcome { Outcome }
import ./sample { Sample }

// What was uploaded. It never changes.
pub data Upload { sample: Sample, at: Moment, file_name: Text, export: attachments.File }

pub type Run {
  pub readonly upload: Upload,
  pub readonly fits: Map<Int, Fit>,  // by number, and in that order
}
  claim @fits.has(1)

pub Run is store.Row {
  version = 2

  fn upgrade(take old: RunV1) -> Run {
    UploadV1 { sample, at, file_name, export, .. } = old.upload
    Run.with_first(Upload { sample, at, file_name, export }, Fit.of_earlier(old))
  }
}

pub fn Run.new(take upload: Upload, take first: Source) -> Run {
  rate = upload.sample.heating_rate
  Run.with_first(upload, Fit(first, rate))
}

fn Run.with_first(take upload: Upload, take first: Fit) -> Run {
  var fits = Map<Int, Fit>()
  fits[1] = first
  Run { upload, fits }
}

// Whether the upload and every fit but one are as they were.
pub spec fn Run.differs_only_at(self, was: Run, number: Int) -> Bool {
  @upload == was.upload and every other: Int {
    other == number or identical(@fits.get(other), was.fits.get(other))
  }
}

pub fn Run.pick(edit self, number: Int, windows: Windows, multiple: Multiple) {
  claim @differs_only_at(old self, number)

  edit fit = @fits.get(number) else panic("only a fit that's there is picked")
  fit.pick(windows, multiple)
}

pub fn Run.record(edit self, outcome: Outcome) {
  claim @differs_only_at(old self, outcome.id.number)

  edit fit = @fits.get(outcome.id.number) else panic("only a fit that's there takes a result")
  fit.record(outcome)
}
