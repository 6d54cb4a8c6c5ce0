# Notes

## Open questions
- Should a hold just inside a picked window also stop the mark? The curve's recovery from a hold at
  97 °C, with the lower window picked to end at 98 °C, can be marked as a transition. A clear step has
  to be marked unless a hold is between the windows, so for now only suggested windows keep 5 °C away.

## Rules that must always hold
1. Each baseline is fitted only from points inside its own window.
2. A reported transition lies between the end of the lower window and the start of the upper one,
   where the curve is halfway between the baselines.
3. No transition is reported unless the step is at least the set multiple of the larger baseline's
   residual spread. When none is reported, I'm told why, and the reason is true.
4. No peak or dip vanishes from a plot, the close-up included: thinning keeps each bucket's lowest and
   highest point.
5. A result that I'm shown belongs to the run, the windows and the multiple that I'm shown with it.
6. A run that I uploaded is never lost or altered, and gets fitted even if the server restarts.
7. Unless I picked the windows, a transition is marked only from windows that meet README.md's rule
   for a baseline. Otherwise I'm told why not. Rules 1 to 4 hold for suggested and picked windows alike.
8. A hold never supplies a baseline's readings, and no transition is marked across one.
9. No step is marked that's under two and a half units of its export's last digit.

Rules 8 and 9 don't reach a run that was stored without its holds and last digit. Its page says so.

## Other rules
- A heating ramp is any rise of 5 °C or more, and a fall of 5 °C ends it. An export that has none is
  refused, and so is one whose chosen heat spans less than 5 °C without its holds.
- A heat that ends in a hold ends at that hold's temperature, so a rest at 50 °C isn't above 50 °C.
- A hold at the inner end of a window counts as between the windows. That reason comes before any
  other, and gives the coldest such hold. A hold at an end of the ramp is left out, but isn't named.
- Heat flow is shown per gram, with the export's own sign. A step may go up or down, and ΔCp is its
  size divided by the heating rate.
- A window includes both of its ends, and the lower must end below the start of the upper. It needs
  10 readings, at more than one temperature.
- The residual spread is the standard deviation about the least-squares line, with n − 2 degrees of
  freedom. The step is the distance between the two lines at the transition.
- The chemist sets the multiple for each run, from 1 to 1,000. It starts at 5, and is shown and
  exported with the result.
- A result is labelled "suggested" until the chemist picks the run's windows.
- A step also isn't marked if it's under 0.000001 W/g, if the baselines meet or cross between the
  windows, or if it's less than the multiple times its own standard error, as with narrow, distant
  windows. At a multiple of 5, noise alone still passes about once in a million picks.
- If the curve passes halfway more than once, the crossing that leaves the fewest readings on the
  wrong side is used. On a tie, it's the coldest. Nothing is marked if a step before the first
  reading between the windows would leave as few, or one after the last would leave fewer.
- A curve that passes halfway and falls back isn't marked. The reason says that the readings don't
  start nearer the lower baseline and end nearer the upper.
- If the search finds no pair of windows to trust, the suggested ones are at 10 to 30% and 70 to 90%
  of the ramp. Their lines are still shown and exported, and the reason says what's wrong with them.
- A plot's buckets are up to 800 runs of equally many readings. The close-up has buckets of its own,
  over the readings from the start of the lower window to the end of the upper.
- An export that can't be read is refused at once, and isn't kept. A row with a blank temperature or
  heat flow is skipped, but one with a number and a non-number refuses the export.
- A row between the headings and the first reading gives the units if it has a known unit under either
  heading, even in a `#` comment. Until then, any other words there are taken for unknown units, unless
  they're in a comment. Headings that are repeated keep their units, unless they're given new ones.
- A heading is refused if it has different known units before and after its name. With no unit after
  it, it's refused if it opens with an unknown one in brackets, or has a unit among other words before
  the name, as in `Sample F Temperature`.
- An export is refused if it's unclear which headings its readings belong under. That's so if they
  follow a row with other words under both headings, as another table's do, or if later headings have
  rows of numbers below them but no readings. A comment counts as such a row only if the table's own
  headings are in one.
- A line counts as a reading with another separator if, split that way, it has numbers under both
  headings, or two numbers and nothing else. A comment never does.
- A table's readings may have decimal points or decimal commas. With both, the export is refused.
- If several columns fit, the first is used, except that a sample's temperature is preferred.
- Uploading the same export with the same name, mass and heating rate gives the existing run.
- A run can't be corrected or removed. After a mistyped mass, the chemist uploads again.
- The lab's raw exports may take 256 GiB in all. Dates are in UTC.
