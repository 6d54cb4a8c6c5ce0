// These tests run the real server on a simulated network, disk and clock.
import multipart
import tasks
import server/scenarios { Reply, anonymous, kill, start }
import server/scenarios_disk { disk_store_rows }

with scenarios

fn with_server(scene: fn()) { scenarios.run(main, scene) }

const small_export = "Temperature,Heat Flow\n20,1\n30,2\n"

fn post_form(parts: [multipart.Part]) -> Reply {
  form = multipart.encode(parts) catch _ { panic("a test's form can be encoded") }
  anonymous()
    .with_header("content-type", form.content_type)
    .call_with_bytes("POST", "/runs", form.body)
}

fn upload(name: Str, export: [u8], mass: Str = "10", heating_rate: Str = "10") -> Reply {
  post_form([
    :field("name", name),
    :field("mass", mass),
    :field("heating_rate", heating_rate),
    :file("export", "run.csv", "text/csv", export),
  ])
}

test "runs are numbered in order, across a crash" {
  with_server(() => {
    expect upload("PS", small_export).header("location") == "/runs/1"
    kill()
    start([])
    expect upload("PMMA", small_export).header("location") == "/runs/2"
  })
}

test "a form that's sent twice at once makes one run" {
  with_server(() => {
    places = simulate(only: [], () => {
      tasks.map_index(2, _ => upload("PS", small_export).header("location"))
    })

    expect places == ["/runs/1", "/runs/1"]
    expect disk_store_rows("runs").size == 1
  })
}

test "an upload with a missing or impossible detail is refused" {
  with_server(() => {
    expect upload(" ", small_export).status() == 400
    expect upload("x".repeat(201), small_export).status() == 400
    for number in ["", "0", "-1", "ten", "NaN", "1000001"] {
      expect upload("PS", small_export, mass: number).contains("The mass must be")
      expect upload("PS", small_export, heating_rate: number).contains("The heating rate must be")
    }

    no_file = post_form([:field("name", "PS"), :field("mass", "1"), :field("heating_rate", "1")])
    expect no_file.status() == 400
    expect disk_store_rows("runs").is_empty()
  })
}

test "an export that can't be analyzed is refused with the reason, and nothing is kept" {
  with_server(() => {
    damaged = upload("PS", small_export + "40,x\n")
    expect damaged.status() == 422 and damaged.contains("Line 4 of the export")
    expect upload("PS", "%PDF-1.7").contains("needs a row of headings")
    expect upload("PS", "Temp,Heat Flow\n90,1\n20,1\n").contains("no heating ramp")
    expect disk_store_rows("runs").is_empty()
  })
}
