// A run: what was uploaded, any correction to its details, and the fits that are made of it.
import server/attachments
import server/store
import ./analysis { Multiple, Windows }
import ./earlier { RunV1, UploadV1 }
import ./fit { Fit }
import ./outcome { Outcome }
import ./sample { Milligrams, Sample }
import ./source { Source }

// What was uploaded. It never changes.
pub data Upload { sample: Sample, at: Moment, file_name: Text, export: attachments.File }

// The mass that one of its ramps was read with. One that was saved before masses could be corrected
// doesn't say.
fn Upload.mass_of(self, source: Source) -> Milligrams { source.mass else @sample.mass }

pub const most_fits = 12

pub type Run {
  pub readonly upload: Upload,
  pub readonly fits: Map<Int, Fit>,  // by number, and in that order
  pub readonly last_fit: Int,        // the highest number that a fit has had
  corrected: Sample? = none,
}
  claim @fits.has(1) and @fits.size <= most_fits
  claim every number, _ in @fits { number <= @last_fit }

  // Fit 1 has the run's present rate, and every fit's ramp was read with its present mass.
  claim @fits.get(1) is some(first) and first.rate == present(@upload, @corrected).heating_rate
  claim every _, fit in @fits {
    @upload.mass_of(fit.source) == present(@upload, @corrected).mass
  }

  // A fit is kept until it's removed.
  claim every method except [remove] {
    every number, _ in old @fits { @fits.has(number) }
  }

  // Only a correction changes the details.
  claim every method except [correct] { @sample() == (old self).sample() }

// A run's present details, for its claims. It's kept apart from `Run.sample`, which they check.
spec fn present(upload: Upload, corrected: Sample?) -> Sample { corrected else upload.sample }

pub Run is store.Row {
  version = 2

  fn upgrade(take old: RunV1) -> Run {
    UploadV1 { sample, at, file_name, export, .. } = old.upload
    Run.with_first(Upload { sample, at, file_name, export }, Fit.of_earlier(old))
  }
}

pub fn Run.new(take upload: Upload, take first: Source) -> Run {
  claim every _, fit in result.fits { fit.fitted is none }

  rate = upload.sample.heating_rate
  Run.with_first(upload, Fit(first, rate))
}

fn Run.with_first(take upload: Upload, take first: Fit) -> Run {
  require first.rate == upload.sample.heating_rate
  require upload.mass_of(first.source) == upload.sample.mass

  var fits = Map<Int, Fit>()
  fits[1] = first
  Run { upload, fits, last_fit: 1 }
}

// The present details, which are the upload's until they're corrected.
pub fn Run.sample(self) -> Sample { @corrected else @upload.sample }

// A change of mass starts each fit again, from its ramp as that was read with the new mass. It
// returns false, and changes nothing, if `sources` doesn't have them all.
pub fn Run.correct(edit self, sample: Sample, sources: [Source]) -> Bool {
  spec keeps_mass = sample.mass == (old self).sample().mass
  claim result
    == (keeps_mass or every _, fit in old @fits {
      any source in sources {
        source.name() == fit.source.name() and source.mass == some(sample.mass)
      }
    })

  claim if result { @sample() == sample } else { identical(self, old self) }
  claim @upload == old @upload and @last_fit == old @last_fit
  claim every number, _ in @fits { (old @fits).has(number) }

  // Each fit keeps what the chemist chose for it. With the same mass, it keeps its result too.
  claim if result {
    every number, was in old @fits {
      @fits.get(number) is some(now)
        and now.source.name() == was.source.name()
        and (now.picked, now.multiple) == (was.picked, was.multiple)
        and now.rate == (if number == 1 { sample.heating_rate } else { was.rate })
        and if keeps_mass {
          identical(now.source, was.source) and identical(now.fitted, was.fitted)
        } else {
          sources.has(now.source) and now.fitted is none
        }
    }
  }

  if sample.mass != @sample().mass {
    var fits = Map<Int, Fit>()
    for number, fit in @fits {
      invariant every done, _ in fits { @fits.has(done) and not _rest.has(done) }
      invariant every done, was in @fits {
        _rest.has(done)
          or (fits.get(done) is some(now)
            and now.source.name() == was.source.name()
            and now.source.mass == some(sample.mass)
            and (now.picked, now.multiple, now.rate) == (was.picked, was.multiple, was.rate)
            and sources.has(now.source)
            and now.fitted is none)
      }

      source = sources.first_where(
        it => it.name() == fit.source.name() and it.mass == some(sample.mass)
      ) else return false
      fits[number] = Fit(source, fit.rate, fit.picked, fit.multiple)
    }

    @fits = fits
  }

  @corrected = sample
  edit first = @fits[1]
  first.correct_rate(sample.heating_rate)
  true
}

pub fn Run.is_waiting(self) -> Bool { @fits.any((_, fit) => fit.fitted is none) }

// Whether the upload, the details and every fit but one are as they were.
pub spec fn Run.differs_only_at(self, was: Run, number: Int) -> Bool {
  @upload == was.upload and @corrected == was.corrected and every other: Int {
    other == number or identical(@fits.get(other), was.fits.get(other))
  }
}

// Returns the number of the first fit that asks the same, or else of the new one. It's none if the
// run has no room for that.
pub fn Run.add(edit self, take new: Fit) -> Int? {
  require @upload.mass_of(new.source) == @sample().mass

  spec is_repeat = any _, fit in old @fits { fit.asks_the_same(old new) }
  claim (result is none) == (not is_repeat and (old @fits).size == 12)
  claim if result is some(number) {
    @fits.get(number) is some(fit) and fit.asks_the_same(old new)
  }

  claim if is_repeat or result is none {
    identical(self, old self)
  } else {
    result == some(old @last_fit + 1)
      and @last_fit == old @last_fit + 1
      and identical(@fits.get(@last_fit), some(old new))
      and @differs_only_at(old self, @last_fit)
  }

  for number, fit in @fits {
    if fit.asks_the_same(new) { return number }
  }

  if @fits.size == most_fits { return none }
  @last_fit += 1
  @fits[@last_fit] = new
  @last_fit
}

pub fn Run.pick(edit self, number: Int, windows: Windows, multiple: Multiple) {
  claim @fits.get(number) is some(now) and now.picked == some(windows) and now.multiple == multiple
  claim @differs_only_at(old self, number)

  edit fit = @fits.get(number) else panic("only a fit that's there is picked")
  fit.pick(windows, multiple)
}

pub fn Run.remove(edit self, number: Int) {
  require number != 1

  claim @differs_only_at(old self, number) and not @fits.has(number)

  @fits.retain((other, _) => other != number)
}

pub fn Run.record(edit self, outcome: Outcome) {
  claim @differs_only_at(old self, outcome.id.number)

  edit fit = @fits.get(outcome.id.number) else panic("only a fit that's there takes a result")
  fit.record(outcome)
}
