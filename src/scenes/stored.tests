// Runs that an earlier build saved.
import server/scenarios { becomes_true, wait }
import /src/analysis { Caveats, Windows }
import /src/baseline { Window }
import /src/earlier { EarlierRun }
import /src/layout
import /src/made_up { sweep }
import /src/made_up_export { export_of, rows_of }
import /src/main { with_stored }
import /src/ramp { Segment }
import ./helpers/drawn { dips_to, drawn_curves, labels }
import ./helpers/requests {
  add_fit, correct, expect_added, expect_corrected, fit_with, get, upload, usual_windows,
  wide_windows,
}
import ./helpers/samples { cycle, cycle_ramps, heat_with, held_at, melting, small_export }
import ./helpers/shown {
  cell, column, expect_mark, expect_only_mark, expect_refusal, is_near, listed_ramps, sheet_rows,
}

with scenarios

const stored_windows = Windows {
  lower: Window { start: 50, end: 85 },
  upper: Window { start: 115, end: 150 },
}

fn stored_cycle() -> EarlierRun {
  EarlierRun {
    export: export_of(cycle(), decimals: 9),
    ramp: sweep(30, 180),
    heat: Segment { number: 2, count: 2, start: 30, end: 180 },
    picked: stored_windows,
  }
}

test "a stored result stays, though it has a hold near its gap, until its windows are picked again" {
  stored = EarlierRun {
    export: export_of(held_at(80)),
    ramp: sweep(30, 180).filter(it => (it.temperature - 80).abs() > 0.5),
    heat: Segment { number: 1, count: 1, start: 30, end: 180 },
    caveats: Caveats { holds: [80] },
    picked: stored_windows,
  }

  with_stored(stored, () => {
    wait(1m)
    expect_only_mark()
    expect drawn_curves(get("/runs/1")).map(curve => curve.size) == [1_490, 990]
    expect get("/runs/1").contains("A hold at 80 °C is left out.")
    expect get("/runs/1/export").body == stored.export

    fit_with([50, 85, 115, 150])
    expect_refusal("hold at 80 °C is within 5 °C of the gap")
    expect upload("PS", small_export).header("location") == "/runs/2"
  })
}

test "a stored run's ramps are listed, both before and after the list is saved" {
  with_stored(stored_cycle(), has_slow_disk: true, () => {
    expect listed_ramps() == cycle_ramps
    wait(1m)
    expect listed_ramps() == cycle_ramps
    expect_only_mark("heat2")
  })
}

test "a stored run's page has the CPU time to read a long export" {
  set_time_limit(120s)
  short = stored_cycle()
  stored = EarlierRun { ..short, export: short.export + "note 1\n".repeat(200_000) }
  with_stored(stored, has_slow_disk: true, () => { expect listed_ramps() == cycle_ramps })
}

test "a stored run whose export would be refused today keeps its result, and its page says why" {
  stored = EarlierRun {
    export: "Temperature,Heat Flow (%)\n{rows_of(sweep(30, 180))}",
    ramp: sweep(30, 180),
    heat: none,
    picked: stored_windows,
  }

  why = "The heat flow must be in µW,"
  with_stored(stored, () => {
    expect_only_mark(ramp: "")
    expect get("/runs/1").contains("so no fit can be added. {why}") and listed_ramps().is_empty()
    refused = add_fit("heat1")
    expect refused.status() == 422 and refused.contains(why)

    // It's saved, so that the export isn't read for every page.
    expect becomes_true(1m, () => scenarios.count_files_containing(why) > 0)
  })
}

test "a stored run opens as fit 1 of its heat, and its other ramps can be fitted" {
  stored = stored_cycle()
  :transition(was) =
    analysis.analyze(stored.ramp, stored.picked, 5).verdict else panic("it has a step")
  with_stored(stored, () => {
    expect cell(1, "tg_c") == layout.plain(was.temperature)
      and cell(1, "step_w_per_g") == "{was.step}"
    expect_mark(1, "heat2", 100.0)
    expect_added(add_fit("cool1", 20, wide_windows), 2)
    expect_mark(2, "cool1", 96.0)

    expect_added(add_fit("heat2", 10, [50, 85, 115, 150]), 1)
    expect_added(add_fit("heat2", 10, wide_windows), 3)
    expect_mark(3, "heat2", 100.0)
    expect labels(get("/compare?run=1")) == ["Run 1: Stored, Heat 2", "Run 1: Stored, Cool 1"]
  })
}

test "a stored fit whose heat has no number keeps its readings, and a new fit is read afresh" {
  points = held_at(70)
  stored = EarlierRun {
    export: export_of(points),
    ramp: points.sorted_by(it => it.temperature.units),
    heat: none,
    picked: stored_windows,
  }

  with_stored(stored, () => {
    expect_added(add_fit("heat1", 10, [50, 85, 115, 150]), 2)
    expect_mark(2, "heat1", 100.0)
    fit_with([50, 85, 115, 150])
    expect column("/fits.csv", "ramp") == ["", "heat1"]
    expect column("/fits.csv", "lower_readings") == ["1351", "336"]  // without 69.3 to 70.7 °C
    expect labels(get("/compare?run=1"))
      == ["Run 1: Stored, Unnumbered heat", "Run 1: Stored, Heat 1"]
  })
}

test "a fit that's added to a stored run has today's reading of its ramp, and fit 1 keeps its own" {
  // The earlier build read the first of these heat flows.
  stored = EarlierRun {
    export: heat_with(
      "Temperature (C),Nonrev Heat Flow (W/g),Heat Flow (W/g)",
      (own, other) => "{own.temperature},{other.flow},{own.flow}",
    ),
    ramp: sweep(30, 180, middle: 90.0),
    heat: Segment { number: 1, count: 1, start: 30, end: 180 },
    picked: Windows {
      lower: Window { start: 40, end: 70 },
      upper: Window { start: 125, end: 160 },
    },
  }

  with_stored(stored, () => {
    expect_added(add_fit("heat1"), 2)
    expect_added(add_fit("heat1", 10, usual_windows), 3)
    expect_mark(1, "heat1", 90.0)
    expect_mark(2, "heat1", 100.0)
    expect_mark(3, "heat1", 100.0)
    expect drawn_curves(get("/compare?run=1")).size == 2
  })
}

test "a stored fit's melt stays undrawn, but a fit that's added of that heat draws it" {
  stored = EarlierRun {
    export: export_of(melting(), decimals: 9),
    ramp: sweep(30, 180).filter(it => not (154.4 <= it.temperature <= 155.8)),
    heat: Segment { number: 1, count: 1, start: 30, end: 180 },
    caveats: Caveats { holds: [155.1] },
    picked: stored_windows,
  }

  with_stored(stored, () => {
    expect_added(add_fit("heat1", 10, [40, 70, 125, 170]), 2)
    expect_mark(2, "heat1", 100.0)
    expect dips_to(get("/runs/1"), 155.1, -4.33) == [false, false]
    expect dips_to(get("/runs/1/fits/2"), 155.1, -4.33) == [true, true]

    compared = get("/compare?run=1")
    expect drawn_curves(compared).size == 1 and dips_to(compared, 155.1, -4.33) == [true]
  })
}

test "a stored run's result stays through a new name and rate, and is made afresh for a new mass" {
  stored = EarlierRun {
    export: export_of(held_at(80), :milliwatts),
    ramp: sweep(30, 180).filter(it => (it.temperature - 80).abs() > 0.5),
    heat: Segment { number: 1, count: 1, start: 30, end: 180 },
    caveats: Caveats { holds: [80] },
    picked: stored_windows,
  }

  with_stored(stored, () => {
    expect_added(add_fit("heat1", 10, [50, 86, 115, 150]), 2)
    expect_corrected(1, "PS", heating_rate: "20")
    expect_mark(1, "heat1", 100.0, change: 0.15)

    expect_corrected(1, "PS", mass: "5")
    expect_mark(2, "heat1", 100.0, change: 0.6)
    expect cell(1, "reason").contains("hold at 80 °C is within 5 °C of the gap")
    expect labels(get("/compare?run=1")) == ["Run 1: PS, Heat 1"]
  })
}

test "a stored run that can't be read again keeps its mass, but takes a new name and rate" {
  (export, heat, why) = each<(Text, Size?, Text)>(
    (export_of(sweep(30, 180), :milliwatts), none, "didn't give its heat's number"),
    ("Temperature,Heat Flow (%)\n{rows_of(sweep(30, 180))}", some(1), "The heat flow must be in"),
    (export_of(sweep(30, 180), :milliwatts), some(2), "The run has no Heat 2."),
  )

  stored = EarlierRun {
    export,
    ramp: sweep(30, 180),
    heat: heat.map(number => Segment { number, count: number, start: 30, end: 180 }),
    picked: stored_windows,
  }

  with_stored(stored, () => {
    before = sheet_rows()
    refused = correct(1, "PS", mass: "20", heating_rate: "5")
    expect refused.status() == 422 and refused.contains(why) and sheet_rows() == before

    marked = cell(1, "tg_c")
    expect_corrected(1, "PS", mass: "10.0", heating_rate: "5")
    expect cell(1, "tg_c") == marked and is_near(cell(1, "delta_cp_j_per_g_k"), 0.6, 0.01)
  })
}

test "a stored run whose export is refused only with its old mass gets its ramps listed" {
  // Its headings are now read as watts, which puts the first reading out of range at 10 mg.
  stored = EarlierRun {
    export: "Temperature,(W) Heat Flow\n30,20000\n{rows_of(sweep(30, 180))}",
    ramp: sweep(30, 180),
    heat: Segment { number: 1, count: 1, start: 30, end: 180 },
    picked: stored_windows,
  }

  with_stored(stored, has_slow_disk: each(false, true), () => {
    expect get("/runs/1").contains("so no fit can be added")
    expect_corrected(1, "PS", mass: "1000")
    wait(1m)
    expect listed_ramps() == ["Heat 1, from 30 to 180 °C"]
    expect_only_mark()
  })
}
