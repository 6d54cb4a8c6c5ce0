# Notes

## Rules that must always hold
1. Each baseline is fitted only from points inside its own window.
2. A reported transition lies between the end of the lower window and the start of the upper one,
   where the curve is halfway between the baselines.
3. No transition is reported unless the step is at least the set multiple of the larger baseline's
   residual spread, and at least two and a half units of its export's last digit. When none is
   reported, I'm told why, and the reason is true.
4. Unless I picked the windows, a transition is marked only from windows that meet README.md's rule
   for suggested ones. That's on top of the other rules.
5. A hold never supplies a baseline's readings, and no transition is marked across one, or with one
   within 5 °C of the gap between picked windows, 5 included.
6. No peak or dip vanishes from a plot, the close-up included: thinning keeps each bucket's lowest and
   highest point. That goes for one inside a ramp that's taken for a hold, too.
7. A result that I'm shown belongs to the run, the mass, the windows and the multiple that I'm shown
   with it. A fit's values and plots come only from the ramp that's named with them.
8. An accepted run, fit or correction is kept whole and gets fitted, even if the server restarts. A run
   is never removed, nor is its fit 1, and any other fit stays until I remove it. A run has up to 12
   fits at a time, and a fit's number is never reused.
9. A run's export, its date and the record of the details that I uploaded it with are never altered.
10. Adding, picking or removing one fit never changes another, and a correction changes no other run.
11. A corrected run is shown as if I had uploaded it with those details and made the same fits.
    Correcting only the name or the rate moves no transition.
12. An accepted export loses no row that has numbers under both headings and isn't a comment.
13. °C or mW is never assumed once the export has given another unit for that quantity.

The only exceptions are for stored fits, and are in README.md under "Data from earlier builds".

## Other rules

### Exports
- An export that can't be read is refused at once, and isn't kept.
- A row with a blank temperature or heat flow is skipped, but one with a number and a non-number refuses
  the export. A reading that's commented out, or that leaves one number blank, is never taken for headings.
- An export is refused if it's unclear which headings its readings belong under. That's so if they
  follow a row with other words under both headings, as another table's do, or if later headings have
  rows of numbers below them but no readings. A comment counts as such a row only if the table's own
  headings are in one.
- A line counts as a reading with another separator if, split that way, it has numbers under both
  headings, or two numbers and nothing else. A comment never does.
- A table whose readings have both decimal points and decimal commas refuses the export.
- Only a heat flow's own heading makes it a last resort, and not the cell above. If the heat flow that's
  chosen has an unknown unit, the export is refused, and no other column is tried.
- The lab's raw exports may take 256 GiB in all.

### Units
- A heading is refused if it has different known units before and after its name. With no unit after
  it, it's refused if it opens with an unknown one in brackets, or has a unit among other words before
  the name, as in `Sample F Temperature`.
- A row between the headings and the first reading gives the units if it has a known unit under either
  heading, even in a `#` comment. Until then, any other words there are taken for unknown units, unless
  they're in a comment.
- A unit that was only assumed isn't one that the export gave. After a table with no units and one in W/g,
  a third with none is in W/g. An unknown unit is kept as a known one is, and so refuses the export,
  unless it has no readings below it and could be the words of a note.
- A heat flow that's headed as normalized or specific, with no unit, keeps only a unit that's per gram, and
  is otherwise in W/g. That then counts as given.
- Headings are a repeat if they have the same words, in any case and with any punctuation or separator,
  unless the row above them chooses another temperature. The latest headings are the last that had
  readings or a row of units.

### Ramps and holds
- A ramp that spans less than 5 °C without its holds is listed and numbered, but can't be fitted. An
  export is refused if that's so of fit 1's ramp, or if it has no ramp. It "only cools" if that's so of
  all its heats.
- A ramp that ends in a hold ends at that hold's temperature, so a rest at 50 °C isn't above 50 °C. Such a
  hold is named only if it stops a mark.
- A hold at the inner end of a window counts as between the windows. That reason comes before any
  other, and gives the coldest such hold. Next comes the coldest within 5 °C of a picked gap.
- A ramp's name is in lower case, and counts from 1 with no leading zero. Anything else is malformed.

### Fits
- Heat flow is shown per gram, with the export's own sign. The step is the distance between the two lines
  at the transition. It may go up or down, and ΔCp is its size divided by the fit's rate.
- A window includes both of its ends, and the lower must end below the start of the upper.
- The residual spread is the standard deviation about the least-squares line, with n − 2 degrees of
  freedom.
- A fit's multiple is from 1 to 1,000, and starts at 5. It's shown and exported with the result, which is
  labelled "suggested" until the chemist picks the windows.
- A step isn't marked if it's under 0.000001 W/g, or if the baselines meet or cross between the windows.
  Its standard error is judged first without the allowance for smoothing, and then with it.
- If the curve passes halfway more than once, the coldest of the crossings that leave the fewest readings
  on the wrong side is used. Nothing is marked if a step before the first reading between the windows
  would leave as few, or one after the last would leave fewer, as when the curve passes halfway and falls
  back. The reason then says that the readings don't start nearer the lower baseline and end nearer the
  upper.
- If the search finds no pair of windows to trust, the suggested ones are at 10 to 30% and 70 to 90%
  of the ramp. Their lines are still shown and exported, and the reason says what's wrong with them.
- A form for a new fit is matched against each fit's present windows and multiple. Windows that were
  only suggested count as none picked.

### Corrections
- A change of mass reads each fit's ramp again, by its name and by today's rules. Windows that were only
  suggested are suggested afresh, so they may move, and a mark may come or go. An export that's already
  per gram keeps its heat flows.
- If a corrected rate makes two fits alike, both are kept.
- Of two corrections at once, the one that's saved last gives all three details.
- Only the run's own page gives the details that it was uploaded with. A search doesn't match them.

### Pages and the CSV
- A plot's buckets are up to 800 runs of equally many readings, and the close-up has buckets of its own.
- A hold's two readings are added to a plot after it's thinned. A close-up has both if the hold's
  temperature is in its range, and otherwise any that's in range itself.
- A comparison or a CSV has first the runs named by `fit`, and then those named by `run`, each in the
  order given. An unknown run or fit gets 404, whatever the search.
- Dates are in UTC.
