// A notebook of calorimetry runs. Nobody signs in, so anyone who can reach it can use all of it.
// NOTES.md lists the rules that must always hold.

import cores
import settings
import system
import server/attachments
import server/auth
import server/config
import server/http
import server/saved_state
import server/saved_state_disk
import server/work_queue
import ./adding
import ./comparison
import ./correcting
import ./fit { Fit }
import ./fitting { Fits }
import ./layout
import ./listing
import ./notebook
import ./picking
import ./plot { Frame }
import ./removing
import ./report
import ./run { Run }
import ./run_page
import ./state { database, State }
import ./uploads

// `State.record` gives a result to the fit whose ramp it was made from, and nothing goes round it.
claim never uses Fit.record except [State.record]

// Only the chemist's own request removes a fit.
claim never uses Run.remove except [removing.remove]

// Only the chemist's own request changes a run's details.
claim never uses Run.correct except [correcting.correct]

// These two claim that each curve is drawn from its fit's thinned ramp.
claim never uses Frame.curve except [run_page.fit_section, comparison.body]

// The whole lab shares one quota, so the default for a single owner would be too small.
const export_quota = attachments.Options {
  max_bytes_per_owner: 256 << 30,
  max_files_per_owner: 1_000_000,
}

fn add_routes(edit router: http.Router<()>) {
  notebook.add_routes(edit router)
  uploads.add_routes(edit router)
  run_page.add_routes(edit router)
  correcting.add_routes(edit router)
  adding.add_routes(edit router)
  picking.add_routes(edit router)
  removing.add_routes(edit router)
  comparison.add_routes(edit router)
  report.add_routes(edit router)
  fitting.add_workers(edit router)
  listing.add_worker(edit router)
  router.health("/healthz", () => true)
}

fn main() {
  system.private_file_modes()  // so that this machine's other users can't read what it saves
  host = settings.host("HOST") else "127.0.0.1"
  port = settings.port("PORT") else 8080
  http_config = http.Config { max_body: 65_536 }

  // Check the settings first, since opening the data may upgrade it, and that can't be undone.
  http_config.validate(host)
  options = saved_state.Options { files: export_quota }
  with saved_state.Store = saved_state_disk.open(database, options),
      Fits = work_queue.new(fitting.queue_capacity) {
    cores.each(config.core_count(port), _ => {
      http.serve(
        host,
        port,
        http_config,
        auth.no_sign_in,
        layout.error_page,
        add_routes,
        store: database.upkeep(),
      )
    })
  }
}
