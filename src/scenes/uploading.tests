// Uploading a run, and getting its export back.
import tasks
import server/scenarios { kill, power_loss, start }
import /src/main { with_server }
import ./helpers/requests { get, post_form, upload }
import ./helpers/samples { glassy_export, small_export }
import ./helpers/shown { linked_runs }

with scenarios

test "runs are numbered in order, across a crash" {
  with_server(() => {
    expect upload("PS", small_export).header("location") == "/runs/1"
    kill()
    start([])
    expect upload("PMMA", small_export).header("location") == "/runs/2"
  })
}

test "a run's page has its details and its curve, and its export comes back as it was" {
  with_server(() => {
    export = concat([[0xb0, '\n'], glassy_export().replace("°", "")])
    _ = upload("<b>PS</b>", export, mass: "10.50")
    power_loss()
    start([])

    shown = get("/runs/1")
    expect shown.body.contains("<h1>Run 1: &lt;b&gt;PS&lt;/b&gt;</h1>")
    expect shown.contains("10.5 mg, heated at 10 K/min")
    expect shown.body.contains(`class="curve"`)
    expect get("/runs/1/export").bytes() == export
    expect get("/runs/2").status() == 404 and get("/runs/2/export").status() == 404
  })
}

test "a form that's sent twice at once makes one run" {
  with_server(() => {
    places = simulate(only: [], () => {
      tasks.map_index(2, _ => upload("PS", small_export).header("location"))
    })

    expect places == ["/runs/1", "/runs/1"]
    expect linked_runs(get("/")).size == 1
  })
}

test "the same export with a corrected name, mass or heating rate is a new run" {
  with_server(() => {
    expect upload("PS", small_export).header("location") == "/runs/1"
    expect upload("PS", small_export, mass: "11").header("location") == "/runs/2"
    expect upload("PS", small_export, heating_rate: "20").header("location") == "/runs/3"
    expect upload("PET", small_export).header("location") == "/runs/4"
    expect upload("PS", small_export + "40,3\n").header("location") == "/runs/5"
    expect upload("PS", small_export, mass: "11.0").header("location") == "/runs/2"
  })
}

test "an upload with a missing or impossible detail is refused" {
  with_server(() => {
    expect upload(" ", small_export).status() == 400
    expect upload("x".repeat(201), small_export).status() == 400
    for number in ["", "0", "-1", "ten", "NaN", "1000001"] {
      expect upload("PS", small_export, mass: number).contains("The mass must be")
      expect upload("PS", small_export, heating_rate: number).contains("The heating rate must be")
    }

    no_file = post_form([:field("name", "PS"), :field("mass", "1"), :field("heating_rate", "1")])
    expect no_file.status() == 400
    expect linked_runs(get("/")).is_empty()
  })
}

test "an export that can't be analyzed is refused with the reason, and nothing is kept" {
  with_server(() => {
    damaged = upload("PS", small_export + "40,x\n")
    expect damaged.status() == 422 and damaged.contains("Line 4 of the export")
    expect upload("PS", "%PDF-1.7").contains("needs a row of headings")
    expect upload("PS", "Temp,Heat Flow\n24,1\n20,1\n").contains("no heating ramp")
    expect linked_runs(get("/")).is_empty()
  })
}
