# Reviews

## 2027-01-07, at b718bbb

I drove the built server over HTTP, and found three bugs, all in reading exports. I had no browser.

These held up:
- Corrections, with odd names and the extreme masses and rates, and about 4,800 mixed requests from ten
  callers at once, across 12 kills. A request from another site's page is refused.
- Data saved by the real builds of 1d97cad, 66789cb and 8fcd70a, then added to and corrected. `DATA` and
  `DATA/blobs` behind links. A kept export that's cut short gives an error, and no wrong answer.
- A million readings and 32 MiB in twelve shapes (under 4 s each), and the search and CSV of 20,000 runs.
- 500 simulated heat-cool-heat runs with lag, holds and rounding. Each of their 997 suggested marks was
  within 1 °C and 0.04 J/(g·K), and no curve without a step was marked.

Below, the curves are those of the ticket on corrections, at 10 mg and 10 K/min: a heat with its step at
90 °C, a cooling, and a heat with its step at 100 °C, 3,753 readings in all. Fit 1 should be "Heat 2 of
2", at 100 °C, with a ΔCp of 0.30.

### Bugs

**1. Readings are dropped without a warning if their row has the words "DSC" and "temp".**

    Sample,Step,Temperature (C),Heat Flow (mW)
    PS DSC 1,Heat,30.00,-2.15000                  and so on for the first heat
    PS DSC 1,Cool,180.00,6.80000                  and so on for the cooling
    PS DSC 1,Reheat to max temp,30.00,-2.15000    and so on for the second heat

- Right: 100 °C. Every row has a number under both headings, and README.md's list of what's misread
  doesn't have this. With the label `Reheat to max`, that's the answer.
- Seen: the upload is accepted, and the second heat is gone. The page says "Heat 1 of 1" and "the
  export's 2,252 readings", and it and the CSV give **90.0 °C**.
- If the first heat's label is `Heat from room temp` instead, and the headings are repeated for each
  ramp, the first heat is gone, and the second is called heat 1. If every row's labels are `PS-DSC-01`
  and `Temperature ramp`, the export is refused as having "no readings below its headings".

**2. Repeated headings can lose their units, which makes ΔCp ten times too small.** The flows are in W/g.

    Temperature,Heat Flow
    °C,W/g                        then the first heat
    Time,Temperature,Heat Flow
    min,°C,W/g                    then the cooling
    Temperature,Heat Flow         then the second heat

- Right: a ΔCp of 0.30. NOTES.md says "Headings that are repeated keep their units, unless they're given
  new ones", and the export never names mW.
- Seen: the second heat is read as mW, and is marked at 100 °C with a ΔCp of **0.030**, with no warning.
- The same happens with no table in between, if the repeat only adds a trailing space or comma. An exact
  repeat then gives 0.30. With `K,W/g` as the units, a repeat that adds a space, a comma or quotes gives
  "Glass transition at 373.17 °C".

**3. The unknown unit `?W` is read as watts.** That's what `µW` becomes when a file is saved as ASCII.
The export is one heat in µW, headed `Temperature (C),Heat Flow (?W)`.

- Right: a refusal. README.md lists the units, and says that any other is refused.
- Seen: it's accepted, and marked with a ΔCp of about **300,000** for 0.30.

### For the owner to decide

README.md or NOTES.md allows each of these, but each could put a wrong number in a report, or cost a mark.

- **A change of heating rate is marked as a glass transition.** A sample with no step, heated at 10 K/min
  to 100 °C and then at 5, gets a suggested mark at 99.8 °C with a ΔCp of 0.70. From 10 to 9 gives 0.14.
- **A hold inside a picked window spoils the result.** With ten minutes at 64 °C, an instrument that lags
  by 8 s, and windows of 40 to 70 and 125 to 160 °C, a step of 0.30 at 100 °C is marked as 0.47 at
  97.4 °C. The page only says that the hold is left out. The suggested windows were right.
- **Steps that fool the suggested windows.** Two of 0.30, at 94 and 106 °C, are marked as one of 0.60 at
  100 °C. A small peak on a step at 100 °C moves the mark to 95.7 °C.
- **Headings on two rows give the programmed temperature.** With `Program` and `Sample` above two
  `Temperature`s, the first is used. If it leads the sample by 3 °C, the mark is at 103 °C.
- **Units are ignored if they're above the headings, or in one cell of a comment,** as in `# [K] [W/g]`.
  The mark is then at 373.17 °C, with a ΔCp of 0.030.
- **A table of results is read as readings** if it's headed `Event,Temperature (C),Heat Flow (mW)`. With
  rows at 100 and 165 °C below the data, fit 1 is of those two rows, and marks nothing. Above the data,
  they're heat 1, so each real heat's number is one too high.
- **A row whose first label starts with `#` is a comment.** With `#2 heat` as the second heat's label,
  that heat is skipped, and the mark is at 90 °C.
- **The misreadings that README.md lists are still there.** A note `Second heat, DSC, same temp`, or a
  second heat that's separated by colons, gives 90 °C. In an export in W/g, the note
  `Second heat, same temp, DSC` gives a ΔCp of 0.030, and so does the comment `# Segment 3, temp, DSC`.
  `BTU/h Heat Flow` is read as mW, and `-2,150` µW as −2.15.
- **Fit 1 may be of a ramp that nobody measured on purpose.** Two coolings with a bare jump between them
  give a "heat" of two readings. One row of `0,0` at 102 °C splits a heat in two. Neither gets a mark.
- **`℃` and `W g⁻¹` are refused,** though they mean °C and W/g. So are the headings
  `DSC Temperature (C),Heat Flow (mW)`.

### What's called proved

In a scratch copy, I planted two slips together, and `stet prove` still passed. README.md now says where
those proofs stop. Neither slip is in the program.
- A change of mass resets fit 1's multiple to 5, in `State.correct`. The claim that fits are kept is only
  on `Run.correct`.
- `State.record` saves the close-up of a result that it drops, such as one from before a change of mass.
  No claim ties a saved close-up to the fit's present ramp.
