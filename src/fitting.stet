// Works out fits in the background.
//
// The queue is only in memory. What's saved is that a fit has no result yet, and a sweep queues
// such fits again, so a restart, a full queue or a failed save only delays a fit.
import cores
import error
import tasks
import server/http
import server/rules
import server/store
import server/work_queue
import ./fit { FitId }
import ./outcome { Outcome }
import ./state { database }

pub locked port Fits = work_queue.Queue<FitId, ()>

pub const queue_capacity = 10_000
const workers = 2
const sweep_interval = 30s

pub fn add_workers(edit router: http.Router<()>) {
  router.background(() => tasks.each_index(workers, _ => work_queue.worker(Fits, work_out)))
  router.background(sweep)
}

// Call this once the change that leaves the fit waiting has been saved.
pub fn request(id: FitId) {
  work_queue.add(Fits, id) catch e {
    Log.line("fit {id.number} of run {id.run} waits for the next sweep: {e}")
  }
}

fn sweep() {
  loop {
    if Fits.waiting() == 0 {
      for id in waiting_fits().first_items(queue_capacity / 2) { request(id) }
    }

    if tasks.sleep(sweep_interval) is not :woke { return }
  }
}

fn waiting_fits() -> List<FitId> {
  var waiting = List<FitId>()
  for row in database.state().runs.all_by(it => it.waiting).limit(queue_capacity / 2) {
    for number, fit in row.value().fits {
      if fit.fitted is none { waiting.push(FitId { run: row.key(), number }) }
    }
  }

  waiting
}

fn work_out(id: FitId) {
  saved = database.state()
  fit = saved.run(id.run).fits.get(id.number) else return  // It has been removed.
  if fit.fitted is not none { return }                     // It was queued twice.

  ramp = store.read_state(saved, state => state.ramp(id))
  (picked, multiple) = (fit.picked, fit.multiple)
  outcome = cores.compute(() => Outcome(ramp, picked, multiple))
    else fail error.unavailable("the fit was interrupted")

  database.change(rules.no_caller(), (state, _) => state.record(outcome))
}
