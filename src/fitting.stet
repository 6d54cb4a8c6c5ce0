// Fits runs in the background.
//
// The queue is only in memory. What's saved is that a run has no result yet, and a sweep queues
// such runs again, so a restart, a full queue or a failed save only delays a fit.
import cores
import error
import tasks
import server/http
import server/rules
import server/store
import server/work_queue
import ./fit { Fit }
import ./state { database }

pub locked port Fits = work_queue.Queue<Int, ()>  // A job is a run's number.

pub const queue_capacity = 10_000
const workers = 2
const sweep_interval = 30s

pub fn add_workers(edit router: http.Router<()>) {
  router.background(() => tasks.each_index(workers, _ => work_queue.worker(Fits, fit_run)))
  router.background(sweep)
}

// Call this once the change that leaves the run waiting has been saved.
pub fn request(number: Int) {
  work_queue.add(Fits, number) catch e { Log.line("run {number} waits for the next sweep: {e}") }
}

fn sweep() {
  loop {
    if Fits.waiting() == 0 {
      waiting = database.state().runs.all_by(it => it.waiting).limit(queue_capacity / 2).keys()
      for number in waiting { request(number) }
    }

    if tasks.sleep(sweep_interval) is not :woke { return }
  }
}

fn fit_run(number: Int) {
  run = database.state().run(number)
  if run.fitted is not none { return }  // It was queued twice.

  ramp = store.read_state(database.state(), state => state.ramp(number))
  (picked, multiple) = (run.picked, run.multiple)
  finished = cores.compute(() => Fit(ramp, picked, multiple))
    else fail error.unavailable("the fit was interrupted")

  database.change(rules.no_caller(), (state, _) => state.record(finished))
}
