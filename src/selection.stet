// The fits that a comparison or an export asks for: `fit=1.2` is fit 2 of run 1, and `run=1` is all
// of that run's.
import error
import ./fit { FitId }
import ./state { State }

pub data Selection { fits: List<FitId>, runs: List<Int> }

pub fn Selection.new(fits: [Text], runs: [Int]) -> Selection {
  ids = fits.map(code => {
    FitId.of_code(code)
      else fail error.bad_request("Name a fit by its run and its number, as in 1.2.")
  })

  Selection { fits: ids, runs }
}

// How many fits it has at least, since every run has a fit 1.
pub fn Selection.least_size(self) -> Size {
  Set.of(@fits + @runs.map(run => FitId { run, number: 1 })).size
}

// Returns each run's fits, once each and by number. It fails if a run or a fit isn't there.
pub fn Selection.by_run(self, state: State) -> Map<Int, List<Int>> {
  var numbers = Map<Int, List<Int>>()
  for id in Set.of(@fits) {
    _ = state.fit(id)
    numbers.get_or_insert(id.run, []).push(id.number)
    numbers[id.run].sort()
  }

  for run in Set.of(@runs) { numbers[run] = state.run(run).fits.keys() }
  numbers
}
