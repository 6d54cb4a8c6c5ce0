// Starts the real server on a simulated network, disk and clock, for the tests in scenes/.
import server/scenarios { becomes_true, set_disk_fault, start }
import ./earlier { EarlierRun }
import ./scenes/helpers/requests { get }

pub fn with_server(scene: fn()) { scenarios.run(main, scene) }

// Runs a scene on the data that an earlier build left.
pub fn with_stored(run: EarlierRun, has_slow_disk: Bool = false, scene: fn()) {
  scenarios.run(() => either_build(run), autostart: false, () => {
    _ = scenarios.run_command("BUILD=earlier DATA=data")
    if has_slow_disk { set_disk_fault(:slow(2s)) }
    start([])
    expect becomes_true(5m, () => get("/healthz").end is :status(200))
    scene()
  })
}

fn either_build(run: EarlierRun) -> u8 {
  if Env.get("BUILD") != "earlier" { return main() }
  earlier.save(run) catch _ { return 1 }
  0
}
