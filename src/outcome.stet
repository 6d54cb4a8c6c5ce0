// A result on its way to being saved. A fit takes one in no other form, so its claims hold of
// every result that's saved.
import ./analysis { Analysis, Caveats, Multiple, Windows }
import ./close_up { CloseUp }
import ./fit { FitId }
import ./source { Source }
import ./state { StoredRamp }
import ./suggestion

pub type Outcome {
  pub readonly id: FitId,
  pub readonly source: Source,
  ramp: ProofOnly<StoredRamp>,
  pub readonly picked: Windows?,  // the chemist's choice when the fit began
  pub readonly fitted: Analysis,
  pub readonly close_up: CloseUp,
}
  claim @id == @ramp.fit
    and identical(@source, @ramp.source)
    and is_made_from(@fitted, @ramp, @picked)
  claim @close_up.span == close_up.span_of(@fitted.windows) and @close_up.shows(@ramp.points)
  claim if @picked is some(windows) {
    @fitted.windows == windows and @fitted.verdict is not :untrusted_windows
  }

// The result is the ramp's own analysis. With no picked windows, it keeps its transition if they
// meet the rule for suggested ones, and otherwise says that they don't.
spec fn is_made_from(fitted: Analysis, stored: StoredRamp, picked: Windows?) -> Bool {
  (ramp, caveats) = (stored.points, stored.source.caveats)
  if ramp.size > 1 << 48 { return false }  // Code can't be called on a longer list.
  if picked is some(windows) {
    return identical(
      fitted,
      analysis.analyze_picked(ramp, windows, fitted.multiple, caveats, stored.end_holds()),
    )
  }

  plain = analysis.analyze(ramp, fitted.windows, fitted.multiple, caveats)
  if plain.verdict is :transition(_) and not suggestion.are_trusted(ramp, fitted.windows) {
    fitted.verdict is :untrusted_windows
      and identical(fitted.lower, plain.lower)
      and identical(fitted.upper, plain.upper)
  } else {
    identical(fitted, plain)
  }
}

pub fn Outcome.new(ramp: StoredRamp, picked: Windows?, multiple: Multiple) -> Outcome {
  claim result.id == ramp.fit
    and identical(result.source, ramp.source)
    and result.picked == picked
    and result.fitted.multiple == multiple

  fitted = if picked is some(windows) {
    analysis.analyze_picked(ramp.points, windows, multiple, ramp.source.caveats, ramp.end_holds())
  } else {
    suggestion.first_fit(ramp.points, multiple, ramp.source.caveats)
  }

  Outcome {
    id: ramp.fit,
    source: ramp.source,
    ramp: proof_only(ramp),
    picked,
    fitted,
    close_up: CloseUp(ramp.points, close_up.span_of(fitted.windows)),
  }
}
