# DSC Run Notebook

An HTTP service that keeps a lab's differential scanning calorimetry runs. Upload an instrument's
export, and the run gets a page with its thermogram and two fitted baselines. The glass transition
is marked where the curve is halfway between them, but only if the step stands out from their
noise. Otherwise the page says why not. Runs can be searched, compared and exported as CSV.

## Running it

    stet build
    tmp/main

Then open http://127.0.0.1:8080. `HOST` and `PORT` move it, `HOSTS` lists the names that it answers
to, and `DATA` is the folder for its data, `data` by default. **Nobody signs in,** so keep it on a
network that only the lab can reach.

The pages' forms work from a script too:

    curl -i 127.0.0.1:8080/runs -F name=Polystyrene -F mass=10 -F heating_rate=10 -F export=@examples/polystyrene.csv
    curl -i 127.0.0.1:8080/runs/1/windows -d 'lower_start=50&lower_end=85&upper_start=117&upper_end=150&multiple=5'
    curl 127.0.0.1:8080/fits.csv

| Route | What it does |
|-|-|
| `GET /?q=words` | Lists the runs whose sample or file name has every word, newest first |
| `POST /runs` | Uploads `export` with `name`, `mass` (mg) and `heating_rate` (K/min). It's fitted in the background, with suggested windows |
| `GET /runs/1` | The run's page |
| `POST /runs/1/windows` | Picks the windows (°C) and the noise multiple, and fits the run again |
| `GET /runs/1/export` | The raw export, as it was uploaded |
| `GET /compare?run=1&run=2` | Up to 50 runs on one plot |
| `GET /fits.csv` | The fitted values of every run, or of those named by `run` or found by `q` |

## Exports that it reads

A table separated by commas, semicolons or tabs, in UTF-8, Latin-1 or UTF-16, of up to 32 MiB and a
million readings. Notes around the table and decimal commas are fine. It needs a row of headings
that has `Temperature` or `Temp`, and `Heat Flow` or `DSC`. Units go in the headings or in the row
below: °C, K or °F, and µW, mW, W, mW/g, W/g or mW/mg. With no unit, °C and mW are assumed.

## When suggested windows are trusted

The fit after an upload marks a transition only if the curve is **two straight, parallel stretches
with one step between them.** That's judged on the ramp averaged over 400 equal slices of its range.

- **Straight:** each window's residual spread is at most twice its point-to-point noise, or at most
  0.0003 W/g.
- **Parallel:** lines fitted to the halves of both windows drift apart by at most half the step, over
  the distance from the start of the lower window to the end of the upper.
- **One step,** of at least 0.0003 W/g: between the windows, the curve goes at most four steps past
  the upper baseline and one step the other way from the lower. At most a quarter of its points there
  are in the middle half of the step.

The service tries windows that are 7 to 20% of the ramp wide, and at least half as wide as the gap
between them, and takes the clearest step among the pairs that meet the rule. If none does, it marks
nothing, and the page and the CSV say that no clear step was found and that you should pick the
windows. The rule doesn't apply to windows that you pick.

It would rather give no number than a false one, and it has limits:
- **It misses real steps** that are within about 15% of the ramp from an end, the start-up hook or a
  peak, that take up more than about a quarter of the ramp, or that overshoot by more than four times
  their height. It may miss one whose baselines are curved or have very different slopes, or whose
  export was heavily smoothed.
- **It can be fooled by whatever has a step's shape.** A small melting peak that shifts the baseline
  by about a quarter of its height, or more, looks like an aged sample. Rarely, two broad peaks merge
  into the shape of a step. Two steps may be read as one if they're less than about 15% of the ramp
  apart, or if one is much smaller.
- Of several clear steps, it gives only the clearest.
- A result that was saved before there was this rule keeps its number until you pick its windows.

## What's proved, and what's tested

Proved, for every input:
- Each baseline is fitted from its own window. No point outside that window can change it.
- A reported transition lies between the end of the lower window and the start of the upper one.
- No transition is reported unless the distance between the baselines there is at least the set
  multiple of both residual spreads.
- Thinning keeps each bucket's lowest and highest point, invents none, and leaves at most 1,600.
- A run's saved result is for the multiple, and any picked windows, that are saved with the run.
- A run with picked windows never holds a result that refuses them by the rule for suggested ones.
- No route or job removes a run, or changes its sample's details or which export it holds.

Checked on every change: a run's stored curve is never removed or altered.

Checked on every first fit, by a check that it's proved not to skip: its transition comes from
windows that meet the rule above.

Only tested:
- The values of the lines and their spreads, that the mark is at half-height, and that a clear step
  does get marked.
- That the check is the rule as it's written above, and that every run without picked windows gets
  it. That the rule refuses peaks and finds clear steps is tested on drawn runs.
- Reading exports, choosing the ramp and suggesting windows. The test exports are made up, and none
  came from a real instrument.
- That the forms save what was typed, that the pages, plots and CSV show the saved values, and
  that a plot is drawn from the thinned curve.
- That an accepted run survives crashes and disk faults, and is then fitted.
