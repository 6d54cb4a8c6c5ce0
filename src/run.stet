// A run: what was uploaded, any correction to its details, and the fits that are made of it.
import server/attachments
import server/store
import ./analysis { Multiple, Windows }
import ./earlier { RunV1, UploadV1 }
import ./fit { Fit, Source }
import ./outcome { Outcome }
import ./sample { Sample }

// What was uploaded. It never changes.
pub data Upload { sample: Sample, at: Moment, file_name: Text, export: attachments.File }

pub const most_fits = 12

pub type Run {
  pub readonly upload: Upload,
  pub readonly fits: Map<Int, Fit>,  // by number, and in that order
  pub readonly last_fit: Int,        // the highest number that a fit has had
  corrected: Sample? = none,
}
  claim @fits.has(1) and @fits.size <= most_fits
  claim every number, _ in @fits { number <= @last_fit }

  // Fit 1 has the run's present rate, and every fit's ramp was read with its present mass.
  claim @fits.get(1)?.rate == some(@sample().heating_rate)
  claim every _, fit in @fits { (fit.source.mass else @upload.sample.mass) == @sample().mass }

  // A fit is kept until it's removed.
  claim every method except [remove] {
    every number, _ in old @fits { @fits.has(number) }
  }

pub Run is store.Row {
  version = 2

  fn upgrade(take old: RunV1) -> Run {
    UploadV1 { sample, at, file_name, export, .. } = old.upload
    Run.with_first(Upload { sample, at, file_name, export }, Fit.of_earlier(old))
  }
}

pub fn Run.new(take upload: Upload, take first: Source) -> Run {
  claim every _, fit in result.fits { fit.fitted is none }

  rate = upload.sample.heating_rate
  Run.with_first(upload, Fit(first, rate))
}

fn Run.with_first(take upload: Upload, take first: Fit) -> Run {
  var fits = Map<Int, Fit>()
  fits[1] = first
  Run { upload, fits, last_fit: 1 }
}

// The present details, which are the upload's until they're corrected.
pub fn Run.sample(self) -> Sample { @corrected else @upload.sample }

// A change of mass starts each fit again, from its ramp as that was read with the new mass. It
// returns false, and changes nothing, if `sources` doesn't have them all.
pub fn Run.correct(edit self, sample: Sample, sources: [Source]) -> Bool {
  if sample.mass != @sample().mass {
    var fits = Map<Int, Fit>()
    for number, fit in @fits {
      source = sources.first_where(
        it => it.name() == fit.source.name() and it.mass == some(sample.mass)
      ) else return false
      fits[number] = Fit(source, fit.rate, fit.picked, fit.multiple)
    }

    @fits = fits
  }

  @corrected = sample
  edit first = @fits[1]
  first.correct_rate(sample.heating_rate)
  true
}

pub fn Run.is_waiting(self) -> Bool { @fits.any((_, fit) => fit.fitted is none) }

// Whether the upload, the details and every fit but one are as they were.
pub spec fn Run.differs_only_at(self, was: Run, number: Int) -> Bool {
  @upload == was.upload and @corrected == was.corrected and every other: Int {
    other == number or identical(@fits.get(other), was.fits.get(other))
  }
}

// Returns the number of the first fit that asks the same, or else of the new one. It's none if the
// run has no room for that.
pub fn Run.add(edit self, take new: Fit) -> Int? {
  spec is_repeat = any _, fit in old @fits { fit.asks_the_same(old new) }
  claim (result is none) == (not is_repeat and (old @fits).size == 12)
  claim if result is some(number) {
    @fits.get(number) is some(fit) and fit.asks_the_same(old new)
  }

  claim if is_repeat or result is none {
    identical(self, old self)
  } else {
    result == some(old @last_fit + 1)
      and @last_fit == old @last_fit + 1
      and identical(@fits.get(@last_fit), some(old new))
      and @differs_only_at(old self, @last_fit)
  }

  for number, fit in @fits {
    if fit.asks_the_same(new) { return number }
  }

  if @fits.size == most_fits { return none }
  @last_fit += 1
  @fits[@last_fit] = new
  @last_fit
}

pub fn Run.pick(edit self, number: Int, windows: Windows, multiple: Multiple) {
  claim @fits.get(number) is some(now) and now.picked == some(windows) and now.multiple == multiple
  claim @differs_only_at(old self, number)

  edit fit = @fits.get(number) else panic("only a fit that's there is picked")
  fit.pick(windows, multiple)
}

pub fn Run.remove(edit self, number: Int) {
  require number != 1

  claim @differs_only_at(old self, number) and not @fits.has(number)

  @fits.retain((other, _) => other != number)
}

pub fn Run.record(edit self, outcome: Outcome) {
  claim @differs_only_at(old self, outcome.id.number)

  edit fit = @fits.get(outcome.id.number) else panic("only a fit that's there takes a result")
  fit.record(outcome)
}
