# Reviews

## 2027-01-07, at b718bbb

I drove the built server over HTTP, and found three bugs, all in reading exports. I had no browser.

These held up:
- Corrections, with odd names and the extreme masses and rates, and about 4,800 mixed requests from ten
  callers at once, across 12 kills. A request from another site's page is refused.
- Data saved by the real builds of 1d97cad, 66789cb and 8fcd70a, then added to and corrected. `DATA` and
  `DATA/blobs` behind links. A kept export that's cut short gives an error, and no wrong answer.
- A million readings and 32 MiB in twelve shapes (under 4 s each), and the search and CSV of 20,000 runs.
- 500 simulated heat-cool-heat runs with lag, holds and rounding. Each of their 997 suggested marks was
  within 1 °C and 0.04 J/(g·K), and no curve without a step was marked.

Below, the curves are those of the ticket on corrections, at 10 mg and 10 K/min: a heat with its step at
90 °C, a cooling, and a heat with its step at 100 °C, 3,753 readings in all. Fit 1 should be "Heat 2 of
2", at 100 °C, with a ΔCp of 0.30.

### Bugs

**1. Readings are dropped without a warning if their row has the words "DSC" and "temp".**

    Sample,Step,Temperature (C),Heat Flow (mW)
    PS DSC 1,Heat,30.00,-2.15000                  and so on for the first heat
    PS DSC 1,Cool,180.00,6.80000                  and so on for the cooling
    PS DSC 1,Reheat to max temp,30.00,-2.15000    and so on for the second heat

- Right: 100 °C. Every row has a number under both headings, and README.md's list of what's misread
  doesn't have this. With the label `Reheat to max`, that's the answer.
- Seen: the upload is accepted, and the second heat is gone. The page says "Heat 1 of 1" and "the
  export's 2,252 readings", and it and the CSV give **90.0 °C**.
- If the first heat's label is `Heat from room temp` instead, and the headings are repeated for each
  ramp, the first heat is gone, and the second is called heat 1. If every row's labels are `PS-DSC-01`
  and `Temperature ramp`, the export is refused as having "no readings below its headings".

**2. Repeated headings can lose their units, which makes ΔCp ten times too small.** The flows are in W/g.

    Temperature,Heat Flow
    °C,W/g                        then the first heat
    Time,Temperature,Heat Flow
    min,°C,W/g                    then the cooling
    Temperature,Heat Flow         then the second heat

- Right: a ΔCp of 0.30. NOTES.md says "Headings that are repeated keep their units, unless they're given
  new ones", and the export never names mW.
- Seen: the second heat is read as mW, and is marked at 100 °C with a ΔCp of **0.030**, with no warning.
- The same happens with no table in between, if the repeat only adds a trailing space or comma. An exact
  repeat then gives 0.30. With `K,W/g` as the units, a repeat that adds a space, a comma or quotes gives
  "Glass transition at 373.17 °C".

**3. The unknown unit `?W` is read as watts.** That's what `µW` becomes when a file is saved as ASCII.
The export is one heat in µW, headed `Temperature (C),Heat Flow (?W)`.

- Right: a refusal. README.md lists the units, and says that any other is refused.
- Seen: it's accepted, and marked with a ΔCp of about **300,000** for 0.30.

### For the owner to decide

README.md or NOTES.md allows each of these, but each could put a wrong number in a report, or cost a mark.

- **A change of heating rate is marked as a glass transition.** A sample with no step, heated at 10 K/min
  to 100 °C and then at 5, gets a suggested mark at 99.8 °C with a ΔCp of 0.70. From 10 to 9 gives 0.14.
- **A hold inside a picked window spoils the result.** With ten minutes at 64 °C, an instrument that lags
  by 8 s, and windows of 40 to 70 and 125 to 160 °C, a step of 0.30 at 100 °C is marked as 0.47 at
  97.4 °C. The page only says that the hold is left out. The suggested windows were right.
- **Steps that fool the suggested windows.** Two of 0.30, at 94 and 106 °C, are marked as one of 0.60 at
  100 °C. A small peak on a step at 100 °C moves the mark to 95.7 °C.
- **Headings on two rows give the programmed temperature.** With `Program` and `Sample` above two
  `Temperature`s, the first is used. If it leads the sample by 3 °C, the mark is at 103 °C.
- **Units are ignored if they're above the headings, or in one cell of a comment,** as in `# [K] [W/g]`.
  The mark is then at 373.17 °C, with a ΔCp of 0.030.
- **A table of results is read as readings** if it's headed `Event,Temperature (C),Heat Flow (mW)`. With
  rows at 100 and 165 °C below the data, fit 1 is of those two rows, and marks nothing. Above the data,
  they're heat 1, so each real heat's number is one too high.
- **A row whose first label starts with `#` is a comment.** With `#2 heat` as the second heat's label,
  that heat is skipped, and the mark is at 90 °C.
- **The misreadings that README.md lists are still there.** A note `Second heat, DSC, same temp`, or a
  second heat that's separated by colons, gives 90 °C. In an export in W/g, the note
  `Second heat, same temp, DSC` gives a ΔCp of 0.030, and so does the comment `# Segment 3, temp, DSC`.
  `BTU/h Heat Flow` is read as mW, and `-2,150` µW as −2.15.
- **Fit 1 may be of a ramp that nobody measured on purpose.** Two coolings with a bare jump between them
  give a "heat" of two readings. One row of `0,0` at 102 °C splits a heat in two. Neither gets a mark.
- **`℃` and `W g⁻¹` are refused,** though they mean °C and W/g. So are the headings
  `DSC Temperature (C),Heat Flow (mW)`.

### What's called proved

In a scratch copy, I planted two slips together, and `stet prove` still passed. README.md now says where
those proofs stop. Neither slip is in the program.
- A change of mass resets fit 1's multiple to 5, in `State.correct`. The claim that fits are kept is only
  on `Run.correct`.
- `State.record` saves the close-up of a result that it drops, such as one from before a change of mass.
  No claim ties a saved close-up to the fit's present ramp.

## 2027-01-07, at d0df58c

A second look at the same code, where the review above didn't go, so its bugs still stand. I drove the
built server over HTTP, and found three more. I had no browser, so I checked the plots' coordinates.

These held up:
- The search, its paging and its CSV link, with accents, other scripts and `& # % +`. Names that look like
  formulas or HTML, odd file names, and malformed numbers and queries.
- 150 runs' baselines against my own least squares, and their spikes and marks against each plot's axes.
  A comparison of 50 fits, and the CSV of 48,000.
- Ten uploads of a million readings at once, then picks, new fits and corrections of one as it was fitted.
- A copied `DATA`, a second server on the same `DATA`, a damaged kept export, and writes that fail at a
  limit on file size, followed by a kill. No accepted run was lost, and no answer was wrong.
- Sparse, modulated, sub-zero and broad steps. Of 1,200 curves with a peak, a bend or a hook but no step,
  one got a suggested mark: a small melting peak, with a ΔCp of 0.02.

The curves below are those of the review above, so fit 1 should be "Heat 2 of 2", at 100 °C.

### Bugs

**1. The last heat is dropped without a warning if its rows have other cells than the headings.**

    Time (min),Temperature (C),Heat Flow (mW)
    0.000,30.00,-2.15000          and so on for the first heat and the cooling
    T (C),HF (mW)
    30.00,-2.15000                and so on for the second heat

- Right: a refusal, or 100 °C. README.md says that an export is refused if another table makes it unclear
  which headings the readings belong under, and its list of what's misread doesn't have this. If the
  second table has three columns, it is refused.
- Seen: it's accepted, and the second heat's 1,501 readings are gone. The page says "Heat 1 of 1" and "the
  export's 2,252 readings", and marks **90.0 °C**. It's the same without the second row of headings.
- Rows that are too long go the same way. Under `Step,Temperature (C),Heat Flow (mW)`, a second heat
  written as `Reheat, 10 K/min, nitrogen,30.00,-2.15000` gives 90.0 °C. With one comma in that label,
  the export is refused, and with the label in quotes, it gives 100 °C.

**2. Noise alone is marked about once in 16 picks, if the instrument smooths it.** This is a straight
line with 0.001 mW of noise and a time constant of 3 s, at 10 mg and 10 K/min, in Python:

    random.seed(1); e = 0
    print("Temperature (C),Heat Flow (mW)")
    for i in range(1501):
        e = 0.82 * e + random.gauss(0, 0.0006); T = 30 + i / 10
        print("%.2f,%.5f" % (T, -2 - 0.005 * T + e))

Pick 60 to 70 and 130 to 140 °C, with a multiple of 5.

- Right: no mark, since there's no step. NOTES.md says "At a multiple of 5, noise alone still passes about
  once in a million picks", and sets no condition on the noise.
- Seen: "Glass transition at **97.36 °C**", with a ΔCp of 0.0056. Of seeds 0 to 999, **61** are marked, with
  a ΔCp of up to 0.008. None is with the usual, wider windows, or with noise that isn't smoothed.
- Noisier data gives larger steps. With 0.01 mW averaged over ten readings, and windows of 60 to 65 and
  135 to 140 °C, 26 of 300 are marked, some at 0.05. Rule 3, on the residual spread, isn't broken.

**3. Two kinds of good export are refused, with a reason that's false.** Each is the three ramps under
`Temperature (C),Heat Flow (mW)`.

- Right: 100 °C. README.md says that such a table is read, in UTF-16 too, and names neither limit.
- Seen, in UTF-16 with no byte-order mark: 422, "The export needs a row of headings".
- Seen, with lines that end in CR alone, as in a "Macintosh" CSV: 422, "The export has no readings below
  its headings". If only the second heat and its repeated headings have such lines, the export is
  accepted, that heat is dropped, and the mark is at 90.0 °C.

### For the owner to decide

README.md or NOTES.md allows each of these, or doesn't say.

- **A mark is made where there are no readings.** With a step at 88 °C, and the heat flow blank from 80 to
  125 °C, both suggested and picked windows mark 102.2 °C. The page doesn't mention the missing rows.
- **A sharp melting peak can be taken for a hold, and vanish from the plot.** A dip of 4 W/g, during which
  the sample stays within 0.2 °C for a minute, isn't drawn. The page says "A hold at 155.1 °C is left out".
  A simulated melt of 12 mg of ice was called a hold too.
- **Padding with zeros defeats the rule for the last digit.** A straight line, rounded to 0.1 mW and written
  as `-2.100`, gets a suggested mark with a ΔCp of 0.06. Written as `-2.1`, it gets none.
- **The page doesn't say which columns were read.** Two heats side by side give the first, as "Heat 1 of 1",
  at 90 °C. `Reference Heat Flow` is used if it comes before `Sample Heat Flow`, and `Nonrev Heat Flow` if
  it comes before `Rev Heat Flow`.
- **A note with numbers in both columns is a reading,** though README.md has a note with a number in one
  refused. `Min,30.00,-3.40` and `Max,180.00,-2.15` below a table of three columns become fit 1's heat.
  `Purge gas,60,50` inside a picked window costs the mark.
- **Uploading an export again doesn't replace a kept one that's lost.** The upload redirects to the run, whose
  download still gets 503. Adding a fit still gets 500, and says only "it failed".
