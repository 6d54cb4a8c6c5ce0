# DSC Run Notebook

This is a web service for a polymer lab that runs differential scanning calorimetry (DSC). It keeps
all of the lab's runs in one searchable notebook, and finds their glass transitions.

You upload an instrument's export, and the run gets a page with its thermogram. The service fits a
straight baseline in a window of temperatures on each side of the step, and marks the glass
transition where the curve is halfway between the two lines. It does so only if the step stands out
from their noise, and otherwise the page says why not. You can pick the windows yourself, fit any of
the run's other heats and coolings, correct its details, compare fits on one plot, and export their
values as CSV.

Before you put a number in a report, read the [known limits](#known-limits). Before you upgrade, read
about [data from earlier builds](#data-from-earlier-builds).

## Your first run

Build the server and start it, from this folder:

    stet build
    tmp/main

In another terminal, in the same folder, upload the example. It's a made-up run of 10 mg at 10 K/min.

    curl 127.0.0.1:8080/runs -F name=Polystyrene -F mass=10 -F heating_rate=10 -F export=@examples/polystyrene.csv

Open http://127.0.0.1:8080/runs/1. The page says **"Glass transition at 101.02 °C"**, with a change in
heat capacity (ΔCp) of 0.3005 J/(g·K). Those come from windows that the service suggested. Now pick
your own, give the fit a second to finish, and export a few of its values:

    curl 127.0.0.1:8080/runs/1/windows -d 'lower_start=50&lower_end=85&upper_start=117&upper_end=150'
    sleep 1
    curl -s 127.0.0.1:8080/fits.csv | cut -d, -f2,6,8,9

That prints:

    sample,windows,status,tg_c
    "Polystyrene","picked","transition","101.0434"

You can do all of this in a browser too, starting from http://127.0.0.1:8080.

## Settings and routes

`HOST` and `PORT` set the server's address, and `HOSTS` lists the names that it answers to. `DATA` is the
folder for its data, which is `data` by default. **Nobody signs in,** so keep it on a network that only
the lab can reach.

A *ramp* is one heat or one cooling of a run. A *fit* is a ramp with two windows and their result. An
upload makes fit 1, and a run can have up to 12 fits at a time. A fit's *multiple* is how many times the
noise its step has to be.

| Route | What it does |
|-|-|
| `GET /?q=words` | Lists the runs whose sample or file name has every word, newest first |
| `POST /runs` | Uploads `export` with `name`, `mass` (mg) and `heating_rate` (K/min). It's fitted in the background, with suggested windows |
| `GET /runs/1` | The run's page, with fit 1, its first 50 ramps and every fit's result |
| `POST /runs/1/details` | Corrects its `name`, `mass` and `heating_rate`, which are all required |
| `POST /runs/1/windows` | Picks fit 1's windows (°C) and noise multiple, and fits it again |
| `POST /runs/1/fits` | Adds a fit of `ramp` (`heat1`, `cool1`…) at `rate` (K/min), with all four window ends or none, and `multiple` if it isn't 5. A repeat gives the existing fit |
| `GET /runs/1/fits/2` | Fit 2's page |
| `POST /runs/1/fits/2/windows` | Picks its windows and multiple again |
| `POST /runs/1/fits/2/remove` | Removes it. Fit 1 can't be removed |
| `GET /runs/1/export` | The raw export, as it was uploaded |
| `GET /compare?run=1&fit=2.3` | Up to 50 fits on one plot, here all of run 1's and fit 3 of run 2. Each ramp is drawn once |
| `GET /fits.csv` | A row for every fit, or for those named by `run` and `fit`. With `q`, it keeps just the runs that the search finds |

## Correcting a run

A run's page has a form for its name, mass and heating rate. The run is then shown as if you had
uploaded it with those details and made the same fits. It keeps its number, its date, its raw export,
and its fits with their numbers, picked windows and multiples. Fit 1 takes the corrected rate, and the
other fits keep their own. While the details differ from the upload's, the page gives those too.

A new name or rate moves no transition. A new mass has the export read again, and every fit made again
in the background. It gets 422, and nothing changes, if the export would be refused with that mass.

A repeated upload gives the lowest-numbered run that has that export and those details at present.

## Exports that it reads

An export is a table separated by commas, semicolons or tabs, in UTF-8, Latin-1 or UTF-16, of up to 32 MiB
and a million readings. Lines may end in LF, CR or both. Decimal commas are fine, but thousands separators
aren't. It needs a row of headings that has `Temperature` or `Temp`, and `Heat Flow` or `DSC`. Units go
before or after those names, or in a row below: °C, K or °F, and µW, mW, W, mW/g, W/g or mW/mg. Any other
unit, such as `%`, is refused.

Headings that give no unit keep the one that the export has given, and °C or mW is assumed only if it has
given none. If earlier tables gave different units, a repeat of the latest headings keeps theirs, whatever
its spaces, quotes and empty cells. Any other headings that lack that unit refuse the export, with their
line. So does a row among the readings that has another unit under either heading.

If several columns fit, these are read:
- **The heat flow** is the first that isn't headed `Nonrev`, `Non-rev`, `Nonreversing`, `Non-reversing` or
  `Reference`. One of those is read only if there's no other, and then it's the first. A derivative or a
  baseline is never read.
- **The temperature** is the first with `Sample` in its heading, or else the first with `Sample` in the cell
  directly above, or else the first. Headings that are repeated without that row keep their choice.

An export's last digit is the finest decimal place to which any of its heat flows is written, trailing
zeros and exponents included. No step under two and a half units of it is marked. If nothing else
stops the mark, the reason says to export more decimals.

Notes around the table are passed over. But the export is refused, with the line to look at, if a note
below the headings has a number in one of those two columns, if a note or another table makes it
unclear which headings the readings belong under, or if the readings change separator without new
headings.

A row with a number under both headings is a reading, whatever its labels say, unless it begins with `#`.
**Two rows of numbers that don't fit, with no reading between them, refuse the export,** with the first
one's line. A row of numbers is any line but a comment that has two numbers in cells of their own, between
commas, semicolons or tabs. It fits if it's a reading or a gap. A gap has a cell for each heading and
nothing more, with one of the two numbers blank, or the same in place of both, such as `NaN`. So one row
that doesn't fit is passed over as a note, even if it was a reading, and two notes such as
`Indium,156.6,28.7` need a `#`. The rule starts at the first headings, so a table above those is
passed over.

## Ramps and holds

A heat is a rise of 5 °C or more, and a cooling is such a fall. Each ends the other, and each kind
counts from 1. Every rule below applies to each ramp separately, and the lower window is always the
colder one.

Fit 1 is of the last heat that's either full, or rises by at least 30 °C and ends above 50 °C. A heat
is full if it's at least three quarters as wide as the widest. If the export only cools, it's of the
widest cooling, and the last on a tie. The page says which it is, as in "Heat 2 of 2", with its range.

**A hold is wherever a quarter of a degree has more readings than 8 °C of the ramp,** and at least
three. The ramp is counted at the rate that the fastest quarter of its range reaches. A hold's readings
aren't fitted, and nor are any others within about 0.75 °C of them. The page names the holds
inside the ramp, to 0.1 °C. The curve takes some degrees to recover from a hold, so nothing is marked
if one lies between the windows, or within 5 °C of the gap between picked ones. That includes a hold at
an end of the ramp.

A sharp melt can look like a hold, so **every plot that has such a hold in its range draws the lowest and
the highest heat flow** of the readings left out with it, each at its own temperature. A hold at an end of
the ramp isn't drawn.

## Noise and smoothing

A step has to be the multiple times the larger residual spread, and the multiple times its own standard
error. Smoothed readings tell less than independent ones, so **in that error, a window's n readings count
as n (1 − r) / (1 + r) − 3,** but as at least 3 and at most n. Here r is the correlation of each residual
with the next. If this stops a mark, the reason says so. It changes no line and no spread.

## When suggested windows are trusted

A fit without picked windows marks a transition only if the curve is **two straight, parallel stretches
with one step between them.** That's judged on the ramp averaged over 400 equal slices of its range.

- **Straight:** each window's residual spread is at most twice its point-to-point noise, or at most
  0.0003 W/g.
- **Parallel:** lines fitted to the halves of both windows drift apart by at most half the step, over
  the distance from the start of the lower window to the end of the upper.
- **One step,** of at least 0.0003 W/g: between the windows, the curve goes at most four steps past
  the upper baseline and one step the other way from the lower. At most a quarter of its points there
  are in the middle half of the step.

The service tries windows that are 7 to 20% of the ramp wide, and at least half as wide as the gap
between them, and takes the clearest step among the pairs that meet the rule. If none does, it marks
nothing, and the page and the CSV say that no clear step was found and that you should pick the
windows. The rule doesn't apply to windows that you pick.

It doesn't try a window whose inner end is under 5 °C from a hold inside the ramp. It takes a pair with
a hold between them only if that's ten times as clear as any other, and one whose step is too near the
last digit only if no other meets the rule. It then marks nothing, and says why.

**Picking the same windows can lose the mark,** since picked ones have a stricter rule near holds. A
suggestion may be marked with a hold exactly 5 °C from its gap, or with one within 5 °C of it at an end
of the ramp. Picked windows never are.

## Known limits

### Exports that are misread without a warning

Check each run's plot and its count of readings, because none of these is refused.

- A unit is given only in a heading, or in a cell below one. Units are ignored if they're only in a note,
  in a row above the headings, or together in one cell, as in `# [K] [W/g]`.
- An unusual unit before its column's name is ignored, unless the heading opens with it in brackets. So
  `BTU/h Heat Flow` is read as mW.
- `?W`, which is what `µW` becomes in a file that's saved as ASCII, is read as watts.
- A thousands separator is read as a decimal mark, if no reading has a decimal mark of its own.
- A short row with numbers under both headings is a reading. So rows that have lost or gained a column,
  but still fit, are read from the wrong cells. With a blank under one heading, they're skipped.
- A note or a table of results that has numbers under both headings is read as readings.
- A row whose first label begins with `#`, such as `#2 heat`, is skipped as a comment.
- A note between readings is taken for headings if it could be the table's own, as
  `Second heat, DSC, same temp` could in a table of three columns with commas.
- Readings are skipped if they change, without new headings, to a separator other than a comma, a
  semicolon, a tab, `|` or spaces. So are those that change to `|` or spaces and have other columns too.
- Of two heats side by side, only the first is read.

### Good exports that are refused

- UTF-16 needs a byte-order mark.
- The units `℃` and `W g⁻¹` are refused. Write `°C` and `W/g`.
- The heading `DSC Temperature` is refused if it comes before `Heat Flow`.

### Marks that can be wrong

- A change of heating rate can be marked as a transition.
- So can rounding, if the export's numbers are padded with zeros.
- A mark can fall where readings are missing.
- A hold inside a picked window can spoil the result, since the readings from the curve's recovery are
  kept. Check any window that has a hold inside it or just before it.

### Noise that's marked

Noise alone is still marked now and then. These odds are from simulating the rule for smoothing on straight
lines with normal noise, a reading every 0.1 °C, a multiple of 5, and picked windows about 60 °C apart:

| Noise | Each window | Marked |
|-|-|-|
| Independent | 10 °C | None of 2 million |
| Independent | 1 °C | 1 in 40,000 |
| Keeps 0.82 of the last reading's, as a lag of 3 s does at 10 K/min | 10 °C | 1 in 6,000 |
| The same | 2 °C | 1 in 200 |
| The same, with as much independent noise added | 10 °C | 1 in 600 |
| Keeps 0.98 of the last reading's | 10 °C | 1 in 90 |

So the rule's limit is noise that wanders for more than about a tenth of a window, or that wanders beneath
faster noise. Pick wider windows for those. A bend counts as smoothing too, so a small step on a curved
baseline may need closer windows.

### Ramps and holds that are mistaken

The rule for holds takes the readings to be evenly spaced in time.

- It misses a shorter stay, such as half a minute at 10 K/min, and a hold that was logged too seldom
  or that wanders too far to crowd a quarter of a degree. Those are fitted as part of the ramp.
- A stretch at under about 1/32 of that rate is taken for a row of holds. In whole degrees it's 1/8, or
  as much as 1/4 if there are only a reading or two to a degree.
- A far slower ramp next to an end of this one may count as a hold there, which costs it a degree.
- Holds less than about 0.75 °C apart are named as one.
- In an export that only cools, a bare jump back to the top may pass for a heat of two readings. You then
  have to add the coolings' fits yourself.

### Steps that suggested windows miss or mistake

The search would rather give no number than a false one.

- **It misses real steps** that are within about 15% of the ramp from an end, the start-up hook or a
  peak, that take up more than about a quarter of the ramp, or that overshoot by more than four times
  their height. It may miss one whose baselines are curved or have very different slopes, or whose
  export was heavily smoothed.
- **It can be fooled by whatever has a step's shape.** A small melting peak that shifts the baseline
  by about a quarter of its height, or more, looks like an aged sample. Rarely, two broad peaks merge
  into the shape of a step. Two steps may be read as one if they're less than about 15% of the ramp
  apart, or if one is much smaller.
- Of several clear steps, it gives only the clearest.

### Kept exports

- Uploading an export again doesn't replace a kept one that's lost.
- A kept export is found in `DATA/blobs` by its size and hash. That relies on how Stet stores such files
  today, so run the tests when you upgrade Stet.

## Data from earlier builds

**Back up `DATA` before you upgrade.** This build opens what any earlier one saved, but a build from
before the rule for smoothing can't open what this one saves.

A stored run isn't read or fitted again just because the rules have changed:
- **A result** stays as it was saved until you pick its windows or correct its run's mass. So it may not
  meet today's rules for suggested windows, for holds near the gap or for smoothing.
- **The list of ramps and the fits' readings** stay as they were read until you correct the run's mass.
  Uploading the export again with the same details only gives that run, so to have a misread run read
  afresh, upload it under another name.
- **A fit that you add** is read from the kept export by today's rules. If that export would be refused
  today, no fit can be added, and you're told why. If the new fit's readings differ from a stored fit's,
  a comparison gives each its own curve.
- **A fit that was saved before holds were drawn** keeps its plots until you correct the mass, and its page
  says that its holds are left out. In a comparison, a curve has its holds drawn if any of the compared
  fits on it does.
- **A fit 1 that gives no heat's number** was read without the rules for holds, narrower heats and the last
  digit, and those don't apply even when you pick its windows again. The page says so, its `ramp` in the
  CSV is blank, and it has a curve of its own in a comparison. A fit 1 of a cooling always has a number.
- **A change of mass gets 422** if fit 1's heat has no number or can't be fitted today, or if the export
  would be refused today with that mass. The name and the rate can still be corrected.

## What's proved, and what's tested

The proofs cover every input, but not a call that panics or runs out of memory. They take Stet's store
at its word, and they don't cover data that an earlier build saved.

**This is proved of a fit:**
- Each baseline is fitted from its own window. No point outside that window can change it. There's
  no line only if the window has fewer than 10 readings, or they're all at one temperature.
- A line, its residual spread and its r are what the textbook's formulas give in floating point. No
  reading in the window is further from its line than the spread times √(n − 2), give or take rounding.
- A reported transition lies between the end of the lower window and the start of the upper one.
- It's where the curve crosses halfway between the baselines, interpolated between two neighboring
  readings to 0.0001 °C. No other crossing leaves fewer readings on the wrong side.
- No transition is reported unless the distance between the baselines there is at least the set
  multiple of both residual spreads. Nor is one that's under the multiple of its standard error, with
  smoothing allowed for as above. How seldom that lets noise through is only tested.
- No transition is reported if a hold lies between the windows, or within 5 °C of the gap between picked
  ones. The reason then names such a hold. Finding the holds and leaving out their readings are only
  tested.
- No step is reported that's under two and a half units of the export's last digit. Reading that digit
  is only tested.
- A refusal's reason is true of the curve, and so are the two numbers that it may give. More decimals
  are asked for only if the step at half-height clears every other bar.
- A clear step between picked windows is marked, unless a hold is in their gap or within 5 °C of it, or
  the step is under two and a half units of the last digit. It's clear if the readings between them
  start short of halfway and end past it, and all across that gap the baselines stay on their own sides
  and are far enough apart: 0.000001 W/g, and the multiple of both spreads and of the step's standard
  error, with and without the allowance for smoothing.

**This is proved of what's saved,** for every route and job:
- A fit's saved result is for the multiple, and any picked windows, that are saved with the fit.
- A result is made from the ramp, the holds and the last digit that were saved for that fit. A fit
  always names the same ramp, and a stored ramp or thinned ramp is removed or altered only when its
  run's mass changes. A fit that's added gets the readings that were just read for it, and never
  different ones that were stored before. That those are the readings of the ramp that the fit names is
  only tested.
- Fit 1 has the run's present rate, and no other fit's rate ever changes.
- A change of mass drops all of the run's results, and each fit's ramp is always labelled with the
  present mass. That its heat flows were really worked out with that mass is only tested.
- A fit without picked windows is given a transition only if its windows passed the check for
  suggested ones, which runs on every such fit that finds a step. It's told that they can't be trusted
  only if they failed. A fit with picked windows is never told so.
- No run is removed, and its date, its export and the details that it was uploaded with never change.
- Saving a correction saves all three details, or changes nothing. It changes no other run, nor any
  other run's curves. With the same mass, no baseline, transition or step changes, though fit 1's ΔCp
  follows the new rate.
- A correction keeps each fit and its number. Applying the new details to a run keeps each fit's picked
  windows and multiple too. That the rest of the correction leaves those alone is only tested.
- A run always has fit 1, and at most 12 fits. No fit's number is reused, and only the route for
  removing a fit removes one.
- Adding a fit, picking its windows, saving its result or removing it changes no other fit. That each
  route acts on the right fit is only tested.

**This is proved of the plots:**
- Thinning keeps each bucket's lowest and highest point, invents none, and leaves at most 1,600.
- A page's thermogram is drawn from its fit's stored ramp, thinned. A comparison draws each of its fits'
  stored ramps once.
- A close-up is made by thinning a ramp's readings from the lower window's start to the upper's end, and
  is shown only with windows of that span. That it's replaced after a change of mass is only tested.
- The thermogram and the close-up are also given the lowest and highest reading that were saved for each
  hold in their range, however the ramp is thinned. Finding those two readings, and that a comparison has
  them, are only tested.

**These are only tested:**
- That rounding leaves the lines and their spreads near their true values, against exact arithmetic.
- That smoothed noise is seldom marked, and that clear steps on smoothed or gently curved baselines are.
- That ΔCp is worked out rightly from the step and the fit's rate.
- That the check for suggested windows is the rule as it's written above. That the rule refuses peaks,
  and that the search finds clear steps, is tested on drawn runs.
- Reading exports and their units, splitting them into ramps, which ramp fit 1 takes, which readings
  are a hold's, and that a fit stores its own ramp's readings, holds and last digit. The test exports
  are made up, and none came from a real instrument.
- That the forms save what was typed, that the pages and the CSV show the saved values and put each
  reason into the right words, and that points, lines and marks land on the right pixels, in order.
- Which fits a comparison or a CSV takes, and that a repeated form gives the lowest-numbered fit.
- That a corrected run's pages, plots and CSV rows are those of a fresh upload, which corrections are
  refused, and which run a repeated upload gives.
- That stored runs open with their values. The tests use a stand-in for the earlier build.
- That no curve makes a fit panic.
- That an accepted run, fit, pick or correction survives crashes, disk faults and other chemists, and
  is then fitted.

## Working on it

`stet prove --thorough` checks the proofs, and `stet test --thorough --scripts` runs the tests. A module's
own tests are beside it in src/, and those that drive the whole server are in src/scenes/, by subject.
NOTES.md has the rules that must always hold, and the finer rules that this page leaves out.
