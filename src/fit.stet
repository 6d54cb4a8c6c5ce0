// One of a run's fits: which ramp it's of, how that's to be fitted, and the result once there is
// one.
import server/store
import ./analysis { Analysis, Multiple, Windows }
import ./earlier { RunV1 }
import ./outcome { Outcome }
import ./sample { KelvinPerMinute }
import ./source { Source }

// A run's fits count from 1.
pub data FitId { run: Int, number: Int }
pub FitId is Ordered

pub fn FitId.code(self) -> Text { "{@run}.{@number}" }

pub fn FitId.of_code(code: Str) -> FitId? {
  (run, number) = code.cut('.')
  FitId { run: try run.to_int(), number: try number?.to_int() }
}

pub fn FitId.path(self) -> Href { "/runs/{@run}/fits/{@number}" }

pub type Fit {
  pub readonly source: Source,
  pub readonly rate: KelvinPerMinute,
  pub readonly picked: Windows?,  // Until the chemist picks some, the service suggests them.
  pub readonly multiple: Multiple,
  pub readonly fitted: Analysis?,  // This is none while it waits to be fitted.
}
  // A result is always for the fit's present windows and multiple.
  claim if @fitted is some(fitted) {
    fitted.multiple == @multiple and (@picked is none or @picked == some(fitted.windows))
  }

  // The chemist's own windows are never refused by the rule for suggested ones.
  claim if @picked is not none and @fitted is some(fitted) {
    fitted.verdict is not :untrusted_windows
  }

  // A result only comes from `record`, and any other change drops it, except one to the rate.
  claim every method except [record] {
    @fitted is none or identical(self, Fit { ..old self, rate: @rate })
  }

pub Fit is store.Row

pub fn Fit.new(
  take source: Source,
  rate: KelvinPerMinute,
  picked: Windows? = none,
  multiple: Multiple = analysis.usual_multiple,
) -> Fit {
  claim result.fitted is none

  Fit { source, rate, picked, multiple, fitted: none }
}

// The one fit that a run used to have.
pub fn Fit.of_earlier(run: RunV1) -> Fit {
  claim result.picked == run.picked and result.multiple == run.multiple
  claim identical(result.fitted, run.fitted)

  Fit {
    source: run.upload.source(),
    rate: run.upload.sample.heating_rate,
    picked: run.picked,
    multiple: run.multiple,
    fitted: run.fitted,
  }
}

pub fn Fit.asks_the_same(self, other: Fit) -> Bool {
  @source.name() == other.source.name()
    and @rate == other.rate
    and @picked == other.picked
    and @multiple == other.multiple
}

pub fn Fit.pick(edit self, windows: Windows, multiple: Multiple) {
  claim @picked == some(windows) and @multiple == multiple

  @fitted = none
  @picked = windows
  @multiple = multiple
}

// The result stays, since it's in °C and W/g, which don't depend on the rate.
pub fn Fit.correct_rate(edit self, rate: KelvinPerMinute) { @rate = rate }

pub fn Fit.accepts(self, outcome: Outcome) -> Bool {
  @source == outcome.source and @picked == outcome.picked and @multiple == outcome.fitted.multiple
}

// Drops a result that a pick or a change of mass has overtaken while it was being worked out.
pub fn Fit.record(edit self, outcome: Outcome) {
  spec is_current = old @source == outcome.source
    and old @picked == outcome.picked
    and old @multiple == outcome.fitted.multiple
  claim identical(@fitted, if is_current { some(outcome.fitted) } else { old @fitted })
  claim identical(self, Fit { ..old self, fitted: @fitted })

  if @accepts(outcome) { @fitted = outcome.fitted }
}

// Converts a step in heat flow, in W/g, to the change in heat capacity, in J/(g·K).
pub fn Fit.heat_capacity_change(self, step: F64) -> F64 { step.abs() * 60.0 / F64(@rate) }
