# Notes

## Open questions
- **Who may use the notebook?** The spec names no users, so nobody signs in. Anyone who can reach
  the server can read every run, upload one and move its windows.
- **Who sets "the set multiple"?** Here the chemist does, for each run, beside its windows. It
  starts at 5, and is shown and exported with the result.
- **Which windows does the fit after an upload use,** since the chemist hasn't picked any yet? The
  service suggests a pair, and labels the result "suggested" until the chemist picks their own.
- **Which instruments' exports?** The spec names none, so the service reads delimited text.

## Rules that must always hold
1. Each baseline is fitted only from points inside its own window.
2. A reported transition lies between the end of the lower window and the start of the upper one,
   where the curve is halfway between the baselines.
3. No transition is reported unless the step is at least the set multiple of the larger baseline's
   residual spread. When none is reported, I'm told why.
4. No peak or dip vanishes from the plot: thinning keeps each bucket's lowest and highest point.
5. A result that I'm shown belongs to the windows and the multiple that I'm shown with it.
6. A run that I uploaded is never lost or altered, and gets fitted even if the server restarts.
