// Listing and searching the runs.
import server/scenarios
import /src/main { with_server }
import ./helpers/requests { get, upload }
import ./helpers/samples { small_export }
import ./helpers/shown { linked_runs }

with scenarios

test "a search finds the runs that have all of its words, newest first" {
  with_server(() => {
    expect get("/").contains("No runs were found.")
    for name in ["PS annealed", "PMMA Annealed", "Résine époxy"] { _ = upload(name, small_export) }

    expect linked_runs(get("/")) == [3, 2, 1]
    expect linked_runs(get("/?q=anneal")) == [2, 1]
    expect linked_runs(get("/?q=ANNEALED+pmma")) == [2]
    expect linked_runs(get("/?q=epoxy+run.csv")) == [3]
    expect linked_runs(get("/?q=PET")).is_empty()
  })
}

test "a long list goes on to older runs, with the same search" {
  with_server(() => {
    for number in 1..=52 {
      _ = upload(if number == 2 { "PET" } else { "P&S {number}" }, small_export)
    }

    first = get("/?q=p%26s")
    expect linked_runs(first) == List.filled_by(50, at => 52 - at)
    link = first.body.cut_text("<a href='").1 else panic("there's a link to older runs")
    expect linked_runs(get(link.cut('\'').0.replace("&amp;", "&"))) == [1]
  })
}
