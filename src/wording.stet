// Puts a fit's result into words, for pages and exports alike.
import ./analysis { Transition, Verdict }
import ./baseline
import ./curve { Degrees }
import ./fit { Fit }
import ./layout { plain }
import ./ramp { Segment }
import ./source { Source }

// Four significant digits at least, since heat flows differ by many powers of ten.
pub fn figure(value: F64) -> Text {
  if value == 0.0 { return "0" }
  exponent = value.abs().log10().floor().to_int() else panic("a fitted value is finite")
  value.to_fixed((3 - exponent).clamp(0, 12))
}

pub fn degrees(found: Transition) -> Text { F64(found.temperature).to_fixed(2) }

// Says which part of an export is plotted and fitted.
pub fn ramp_used(source: Source) -> Text {
  (used, total) = (source.points_in_ramp.with_commas(), source.points_in_export.with_commas())
  share = "which has {used} of the export's {total} readings."
  segment = source.segment
    else return "The last full heating ramp is used, {share} It was read by an earlier version, which didn't look for holds, a narrower last heat or too few decimals. To have it read afresh, add a fit."

  which = "{segment.name().title()} of {segment.count}"
  "{which} is used, from {range(segment)}, {share} {holds(source)}"
}

pub fn ramp_title(source: Source) -> Text { source.name()?.title() else "Unnumbered heat" }

pub fn range(segment: Segment) -> Text { "{tenths(segment.start)} to {tenths(segment.end)} °C" }

fn tenths(temperature: Degrees) -> Text {
  plain(temperature.round(1, :half_even) else panic("a temperature can be rounded"))
}

const most_holds_named = 10

fn holds(source: Source) -> Text {
  temperatures = source.caveats.holds
  match source.holds() {
    :absent => ""
    :undrawn => "{holds_are(temperatures)} left out."
    :drawn => {
      whose = if temperatures.size == 1 { "Its" } else { "Each one's" }
      "{holds_are(temperatures)} not fitted. {whose} lowest and highest heat flows are drawn, since a sharp melt can look like a hold."
    }
  }
}

fn holds_are(temperatures: [Degrees]) -> Text {
  named = temperatures.first_items(most_holds_named).map(hold => "{plain(hold)} °C").join(", ")
  match temperatures.size {
    1 => "A hold at {named} is"
    count if count <= most_holds_named => "Holds at {named} are"
    count => "Holds at {named} and {(count - most_holds_named).with_commas()} more are"
  }
}

// Says why no transition was marked.
pub fn refusal(fit: Fit, verdict: Verdict) -> Text {
  if fit.picked is not none { return reason(verdict) }
  "No clear step was found, so pick the windows yourself. With the suggested windows: {reason(verdict)}"
}

fn reason(verdict: Verdict) -> Text {
  match verdict {
    :transition(_) => panic("a transition isn't a refusal")
    :too_few_points =>
      "Each window needs at least {baseline.least_points} readings, at more than one temperature."
    :step_too_small(height, needed) => "The step of {figure(height)} W/g doesn't stand out from the baseline noise. It would have to be {figure(needed)} W/g."
    :step_uncertain(height, needed) => "The baselines are too uncertain this far from their windows. The step of {figure(height)} W/g would have to be {figure(needed)} W/g. Try wider or closer windows."
    :uncertain_for_smoothing(height, needed) => "The baselines are too uncertain once smoothing is allowed for. Readings that stray from their line together, as smoothed or curved ones do, count as fewer. The step of {figure(height)} W/g would have to be {figure(needed)} W/g. Try wider or closer windows."
    :baselines_cross =>
      "The baselines meet or cross between the windows, so they don't frame a step."
    :never_halfway => "The readings between the windows don't start nearer the lower baseline and end nearer the upper."
    :untrusted_windows => "The curve isn't two straight, parallel stretches with one step between them, so they can't be trusted as baselines."
    :too_few_decimals(height, needed) => "The step of {figure(height)} W/g could come from rounding to the export's last digit. It would have to be {figure(needed)} W/g, so export more decimals."
    :hold_between(hold) => "The hold at {plain(hold)} °C lies between the windows, and the curve takes some degrees to recover from a hold."
    :hold_near(hold) => "The hold at {plain(hold)} °C is within {plain(analysis.room_for_a_hold)} °C of the gap between the windows, and the curve takes some degrees to recover from a hold."
  }
}

// The change in heat capacity, if a transition is marked.
pub fn change(fit: Fit) -> Text {
  some(:transition(found)) = fit.fitted?.verdict else return ""
  figure(fit.heat_capacity_change(found.step))
}

// A few words for a table's cell.
pub fn summary(fit: Fit) -> Text {
  fitted = fit.fitted else return "fitting…"
  words: Text = if fitted.verdict is :transition(found) {
    "{degrees(found)} °C"
  } else {
    "none marked"
  }

  if fit.picked is none { "{words} (suggested windows)" } else { words }
}
