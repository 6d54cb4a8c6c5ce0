# Notes

## Rules that must always hold
1. Each baseline is fitted only from points inside its own window.
2. A reported transition lies between the end of the lower window and the start of the upper one,
   where the curve is halfway between the baselines.
3. No transition is reported unless the step is at least the set multiple of the larger baseline's
   residual spread. When none is reported, I'm told why, and the reason is true.
4. No peak or dip vanishes from a plot, the close-up included: thinning keeps each bucket's lowest and
   highest point. That goes for one inside a ramp that's taken for a hold, too.
5. A result that I'm shown belongs to the run, the mass, the windows and the multiple that I'm shown
   with it. A fit's values and plots come only from the ramp that's named with them.
6. A run that I uploaded is never lost, and gets fitted even if the server restarts. Its export, its
   date and the record of the details that I uploaded it with are never altered.
7. Unless I picked the windows, a transition is marked only from windows that meet README.md's rule
   for a baseline. Otherwise I'm told why not. Rules 1 to 4 hold for suggested and picked windows alike.
8. A hold never supplies a baseline's readings, and no transition is marked across one, or with one
   within 5 °C of the gap between picked windows, 5 included.
9. No step is marked that's under two and a half units of its export's last digit.
10. Adding, picking or removing one fit never changes another, or the run's upload.
11. An accepted fit is kept until I remove it, and gets fitted even if the server restarts. A run has
    up to 12 at a time, fit 1 can't be removed, and a fit's number is never reused.
12. A correction changes no other run, and never the raw export. Correcting only the name or the rate
    moves no transition.
13. An accepted correction is kept whole, even if the server restarts. The run is then shown as if I had
    uploaded it with those details and made the same fits.
14. An accepted export loses no row that has numbers under both headings and isn't a comment, even if
    the row is short.
15. °C or mW is never assumed once the export has given another unit for that quantity. A unit is given
    only in a heading, or in a cell below one.

Rules 8 and 9 don't reach fit 1 of a run that was stored without its holds and last digit. Its page
says so. A fit that was stored before holds were drawn keeps its plots, until its run's mass is
corrected. A saved result stays until its windows are picked again or its run's mass is corrected, even if
it has a hold near its gap, or was marked without allowing for smoothing.

## Other rules
- A heat is any rise of 5 °C or more, and a fall of 5 °C ends it. A cooling is the reverse. An export
  that has neither is refused, and so is one whose first fit's ramp spans less than 5 °C without its
  holds. Any other such ramp is listed and numbered, but can't be fitted.
- An export only cools if no heat spans 5 °C without its holds. A bare jump back to the top may still
  pass for a heat of two readings, and you then add the coolings' fits yourself.
- Every rule applies to each ramp separately. The lower window is the colder one, on a cooling too.
- A ramp that ends in a hold ends at that hold's temperature, so a rest at 50 °C isn't above 50 °C.
- A hold at the inner end of a window counts as between the windows. That reason comes before any
  other, and gives the coldest such hold. Next comes the coldest within 5 °C of a picked gap.
- A hold at an end of the ramp is left out, and is named only if it's within 5 °C of a picked gap,
  where it stops the mark as any other does.
- Heat flow is shown per gram, with the export's own sign. A step may go up or down, and ΔCp is its
  size divided by the fit's rate.
- A window includes both of its ends, and the lower must end below the start of the upper. It needs
  10 readings, at more than one temperature.
- The residual spread is the standard deviation about the least-squares line, with n − 2 degrees of
  freedom. The step is the distance between the two lines at the transition.
- The chemist sets the multiple for each fit, from 1 to 1,000. It starts at 5, and is shown and
  exported with the result.
- A result is labelled "suggested" until the chemist picks the fit's windows.
- A step also isn't marked if it's under 0.000001 W/g, if the baselines meet or cross between the
  windows, or if it's less than the multiple times its own standard error, as with narrow, distant
  windows. That's judged first without README.md's allowance for smoothing, and then with it, for picked
  and suggested windows alike.
- If the curve passes halfway more than once, the crossing that leaves the fewest readings on the
  wrong side is used. On a tie, it's the coldest. Nothing is marked if a step before the first
  reading between the windows would leave as few, or one after the last would leave fewer.
- A curve that passes halfway and falls back isn't marked. The reason says that the readings don't
  start nearer the lower baseline and end nearer the upper.
- If the search finds no pair of windows to trust, the suggested ones are at 10 to 30% and 70 to 90%
  of the ramp. Their lines are still shown and exported, and the reason says what's wrong with them.
- A plot's buckets are up to 800 runs of equally many readings. The close-up has buckets of its own,
  over the readings from the start of the lower window to the end of the upper.
- A hold's two readings are added to a plot after it's thinned. A close-up has both if the hold's
  temperature is in its range, and otherwise any that's in range itself.
- An export that can't be read is refused at once, and isn't kept. A row with a blank temperature or
  heat flow is skipped, but one with a number and a non-number refuses the export.
- A row between the headings and the first reading gives the units if it has a known unit under either
  heading, even in a `#` comment. Until then, any other words there are taken for unknown units, unless
  they're in a comment.
- A unit that was only assumed isn't one that the export gave. After a table with no units and one in W/g,
  a third with none is in W/g. An unknown unit is kept as a known one is, and so refuses the export,
  unless it has no readings below it and could be the words of a note.
- A heat flow that's headed as normalized or specific, with no unit, keeps only a unit that's per gram, and
  is otherwise in W/g. That then counts as given.
- Headings are a repeat if they have the same words, in any case and with any punctuation or separator.
  The latest headings are the last that had readings or a row of units.
- A heading is refused if it has different known units before and after its name. With no unit after
  it, it's refused if it opens with an unknown one in brackets, or has a unit among other words before
  the name, as in `Sample F Temperature`.
- An export is refused if it's unclear which headings its readings belong under. That's so if they
  follow a row with other words under both headings, as another table's do, or if later headings have
  rows of numbers below them but no readings. A comment counts as such a row only if the table's own
  headings are in one.
- A reading that's commented out, or that leaves one number blank, is never taken for headings.
- A line counts as a reading with another separator if, split that way, it has numbers under both
  headings, or two numbers and nothing else. A comment never does.
- A table's readings may have decimal points or decimal commas. With both, the export is refused.
- Only a heat flow's own heading makes it a last resort, and not the cell above. If the heat flow that's
  chosen has an unknown unit, the export is refused, and no other column is tried.
- Uploading the same export with a run's present name, mass and heating rate gives that run, and the
  lowest numbered if corrections have made several alike.
- A form for a new fit is matched against each fit's present windows and multiple. Windows that were
  only suggested count as none picked. A fit's ramp can't be changed, and nor can its rate, except that
  fit 1 has the run's. If a corrected rate makes two fits alike, both are kept.
- A ramp's name is in lower case, and counts from 1 with no leading zero. Anything else is malformed.
- A comparison or a CSV has first the runs named by `fit`, and then those named by `run`, each in the
  order given.
- A stored run's fit 1 whose heat has no number shares its ramp with no other fit, so a comparison
  gives it a curve of its own. So it does for a stored fit whose readings aren't those that are read today.
  A curve has its holds drawn if any of the compared fits on it does.
- A run can't be removed.
- A change of mass reads each fit's ramp again, by its name and by today's rules, and fits it again in
  the background. Windows that were only suggested are suggested afresh, so they may move, and a mark
  may come or go. An export that's already per gram keeps its heat flows.
- A change of mass is refused if the export would be refused with it, if fit 1's heat has no number, or
  if a stored fit 1's heat can't be fitted today. Such a run's name and rate can still be corrected.
  A fit 1 that's of a cooling has a number.
- Of two corrections at once, the one that's saved last gives all three details.
- Only the run's own page gives the details that it was uploaded with. A search doesn't match them.
- The lab's raw exports may take 256 GiB in all. Dates are in UTC.
