// No peak or dip vanishes from a plot, whether it's thinned or taken for a hold.
import math
import server/scenarios { kill, start }
import /src/curve { Point }
import /src/made_up { glassy, point, sweep, three_ramps }
import /src/made_up_export { export_of }
import /src/main { with_server }
import ./helpers/drawn { dips_to, drawn_curves, leaves_zero_for, reaches }
import ./helpers/requests {
  add_fit, expect_added, expect_corrected, fit_with, get, pick, upload, upload_points,
  wait_for_fits,
}
import ./helpers/samples { melting, small_export }
import ./helpers/shown { expect_mark, expect_only_mark, exported }

with scenarios

test "a one-reading spike in a long run reaches the top of the plot" {
  with_server(() => {
    rows = List.filled_by(5_000, at => "{F64(at) / 20.0},{if at == 3_210 { 9 } else { at % 2 }}")
    _ = upload("PS", "Temperature,Heat Flow\n{rows.join("\n")}")
    expect drawn_curves(get("/runs/1"))[0].any(place => place.is_at(160.5, 0.9))
  })
}

// 8,000 readings from 0 °C, 40 to a degree, so each bucket of the whole ramp has 10.
fn long_export(flow_at: fn(Size) -> Int) -> Text {
  rows = List.filled_by(8_000, at => "{F64(at) / 40.0},{flow_at(at)}")
  "Temperature,Heat Flow\n{rows.join("\n")}"
}

test "each page draws every bucket's highest and lowest reading, in its place" {
  with_server(() => {
    // Each bucket has a peak at its third reading and a dip at its eighth.
    _ = upload("PS", long_export(at => match at % 10 {
      2 => 9
      7 => -9
      else => 0
    }))

    wait_for_fits()
    for path in ["/runs/1", "/compare?run=1"] {
      drawn = drawn_curves(get(path))[0]
      expect drawn.size == 1_600
      for at, place in drawn {
        expect place.is_at(F64(2 + 5 * at) / 40.0, if at % 2 == 0 { 0.9 } else { -0.9 })
      }
    }
  })
}

test "a comparison's plot has room for every run's peaks and dips" {
  with_server(() => {
    _ = upload("Peak", long_export(at => if at == 3_333 { 9 } else { 0 }))
    _ = upload("Dip", long_export(at => if at == 5_555 { -9 } else { 0 }))
    expect drawn_curves(get("/compare?run=2&run=1")) is [dipping, peaking]
      and leaves_zero_for(dipping, [-0.9])
      and leaves_zero_for(peaking, [0.9])
  })
}

test "the close-up keeps a peak or a dip at its edge, beside a larger one that's outside it" {
  sign = each(1, -1)

  // The readings at 100 and 120 °C are 4,000 and 4,800, and the second begins a bucket.
  with_server(() => {
    _ = upload("PS", long_export(at => match at {
      4_800 => 5 * sign
      4_801 => 9 * sign
      else => 0
    }))

    _ = pick(1, [100, 105, 115, 120])
    wait_for_fits()

    close_up = drawn_curves(get("/runs/1"))[1]
    expect close_up.last() is some(edge) and edge.is_at(120.0, 0.5 * F64(sign))
    expect leaves_zero_for(close_up, [0.5 * F64(sign)])
  })
}

test "the close-up tells apart peaks and dips that the whole plot draws as one" {
  with_server(() => {
    _ = upload("PS", long_export(at => match at {
      4_401 | 4_405 => 9
      4_403 | 4_407 => -9
      else => 0
    }))

    _ = pick(1, [100, 105, 115, 119])
    wait_for_fits()

    expect drawn_curves(get("/runs/1")) is [whole, close_up]
      and leaves_zero_for(whole, [0.9, -0.9])
      and leaves_zero_for(close_up, [0.9, -0.9, 0.9, -0.9])
  })
}

test "windows around just two readings still get a close-up" {
  with_server(() => {
    _ = upload("PS", small_export)
    _ = pick(1, [20, 21, 29, 30])
    wait_for_fits()
    expect drawn_curves(get("/runs/1")).map(curve => curve.size) == [2, 2]
  })
}

test "a sharp melt that's taken for a hold is drawn, and isn't fitted" {
  with_server(() => {
    expect upload("PS", export_of(melting(), :milliwatts)).status() == 303
    fit_with([40, 70, 125, 170])
    expect dips_to(get("/runs/1"), 155.1, -4.33) == [true, true]
    expect dips_to(get("/compare?run=1"), 155.1, -4.33) == [true]
    expect_only_mark()
    expect exported("upper_readings") == 436.0

    fit_with([40, 70, 125, 145])
    expect dips_to(get("/runs/1"), 155.1, -4.33) == [true, false]
  })
}

// Expects fit 2's two plots and the run's comparison to rise to this heat flow at 140 °C.
fn expect_cooling_peak(flow: F64) {
  found = reaches(get("/runs/1/fits/2"), 140.0) + reaches(get("/compare?run=1"), 140.0)
  expect found.map(reach => reach is some((_, high)) and (high - flow).abs() <= 0.02) == [true; 3]
  expect drawn_curves(get("/runs/1")).map(curve => curve.all(place => place.flow < 0.0))
    == [true; 2]
}

test "a cooling's sharp peak is drawn for its own fit, and again after a change of mass and a kill" {
  var ramps = three_ramps()
  at_140 = ramps[1][200]
  crystallizing = List.filled_by(
    101,
    k => point(140.0, F64(at_140.flow) + 4.0 * (math.pi * F64(k) / 100.0).sin()),
  )
  ramps[1] = ramps[1][..200] + crystallizing + ramps[1][201..]
  with_server(() => {
    expect upload("PS", export_of(ramps.flat_map(ramp => ramp), :milliwatts)).status() == 303
    expect_added(add_fit("cool1", 20, [40, 70, 120, 160]), 2)
    expect_mark(2, "cool1", 96.0)
    expect_cooling_peak(4.64)

    expect_corrected(1, "PS", mass: "5")
    kill()
    start([])
    expect_mark(2, "cool1", 96.0, change: 0.6)
    expect_cooling_peak(9.28)
  })
}

test "the close-up has a dip that's in its range, or whose hold is, though the other isn't" {
  (hold, dip_at, expected) = each((120.0, 120.4, true), (120.2, 119.8, true), (120.2, 120.4, false))
  stayed = List.filled(100, point(hold, glassy(hold))) + [point(dip_at, -4.0)]
  with_server(() => {
    upload_points(sweep(30, 120) + stayed + sweep(121, 180))
    fit_with([40, 70, 110, 120])
    expect dips_to(get("/runs/1"), dip_at, -4.0) == [true, expected]
  })
}

// A stay, which may or may not be taken for a hold. It's at 40 °C plus ten times
// `place`, and has one peak and one dip, of that many W/g.
type Tenth = Int where 0 <= it <= 13

type Height = Int where 1 <= it <= 9
type Count = Int where 0 <= it <= 99
data Event { place: Tenth, peak: Height, dip: Height, quiet_readings: Count }
type Events = List<Event> where 1 <= it.size <= 4

fn Event.temperature(self) -> F64 { F64(40 + 10 * @place) }

fn Event.readings(self) -> List<Point> {
  List.filled(@quiet_readings, point(@temperature(), 0.0))
    + [point(@temperature() + 0.1, F64(@peak)), point(@temperature() - 0.1, -F64(@dip))]
}

test "each plot reaches every peak and dip in its range, in a hold or not, but none at the ramp's ends" (
  drawn: Events,
  cools: Bool,
  span_end: Tenth,
) {
  set_time_limit(120s)
  var events = drawn.sorted_by(it => it.place)
  events.dedup_by(it => it.place)
  var points = List.filled(50, point(30.0, 99.0))
  for half in 61..360 {
    points.push(point(F64(half) / 2.0, 0.0))
    for event in events.filter(it => it.temperature() == F64(half) / 2.0) {
      points += event.readings()
    }
  }

  points += List.filled(50, point(180.0, -99.0))
  with_server(() => {
    upload_points(if cools { points.reversed() } else { points })
    end = 45 + 10 * span_end
    fit_with([25, 33, 35, end])
    pages = [get("/runs/1"), get("/compare?run=1")]
    for event in events {
      found = pages
        .flat_map(page => reaches(page, event.temperature()))
        .map(reach => reach.map(((low, high)) => (low.round(), high.round())))
      whole = some((-F64(event.dip), F64(event.peak)))
      expect found == [whole, if event.temperature() < F64(end) { whole } else { none }, whole]
    }

    for temperature in [30.0, 180.0] {
      found = pages.flat_map(page => reaches(page, temperature))
      expect found.all(reach => (reach.map(((low, high)) => high.abs() + low.abs()) else 0.0) < 1.0)
    }
  })
}
