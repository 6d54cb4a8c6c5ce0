import ./analysis { Windows }
import ./made_up { point, sampled, step }

fn labels(low: F64, high: F64) -> Text { Axis { low, high }.ticks().map(tick => tick.1).join(" ") }

expect labels(18.4, 181.6) == "20 40 60 80 100 120 140 160 180"
expect labels(-0.013, 0.031) == "-0.010 -0.005 0.000 0.005 0.010 0.015 0.020 0.025 0.030"
expect labels(-0.5, 7.5) == "0 1 2 3 4 5 6 7"

test "every point is drawn inside the plotting area" (first: Point, rest: List<Point>) {
  points = [first] + rest
  frame = Frame.around(points)
  for point in points {
    expect left <= frame.x(F64(point.temperature)) <= right
    expect top <= frame.y(F64(point.flow)) <= bottom
  }

  drawn = frame.draw("", [frame.curve(points, [], colors[0])])
  expect not drawn.text().lower_ascii().contains("nan")
}

test "a curve is drawn through its points' own pixels" {
  points = List.filled_by(1_600, at => point(F64(at) / 8.0, if at % 2 == 0 { 0.9 } else { -0.9 }))
  drawn = Frame.around(points).curve(points, [], colors[0])
  places = drawn.text().cut_text(`points="`).1?.cut('"').0.words().list() else []
  expect places.size == 1_600
  for at, place in places {
    (x, y) = place.cut(',')
    expect x.to_float() is some(across)
      and (across - 91.84 - 784.31 * F64(at) / 1_599.0).abs() < 0.06
    expect y == some(if at % 2 == 0 { "42.2" } else { "369.8" })
  }
}

test "the baselines and the mark are drawn where they were fitted" {
  // The frame puts 100 °C at x = 484, and flows of 0, 0.5 and 1 at y = 369.8, 206 and 42.2.
  points = sampled(0.0, 0, t => step(t, 100.0, 1.0))
  windows = Windows { lower: Window { start: 20, end: 60 }, upper: Window { start: 140, end: 180 } }
  (frame, fitted) = (Frame.around(points), analysis.analyze(points, windows, 5))
  lines = frame.baselines(fitted)
  expect lines.text().contains(`"91.8,369.8 287.9,369.8"`)
    and lines.text().contains(`"680.1,42.2 876.2,42.2"`)

  // Each is extended across the gap, and no further.
  expect lines.text().contains(`"287.9,369.8 680.1,369.8"`)
    and lines.text().contains(`"287.9,42.2 680.1,42.2"`)
  expect frame.transition(fitted, colors[0]).text().contains(`cx="484.0" cy="206.0"`)
}

test "labels for curves that end together get lines of their own, inside the plotting area" {
  height = each(1.0, -1.0)
  points = sampled(0.0, 0, t => step(t, 100.0, height))
  label = Label { last: points[points.size - 1], words: "PS", color: colors[0] }
  drawn = Frame.around(points).labels(List.filled(20, label))
  heights =
    drawn.text().split_text(` y="`).filter_map(rest => rest.cut('"').0.to_float()).sorted_by(y => y)
  expect heights.size == 20 and heights[0] >= top + 13.0 and heights[19] <= bottom
  for at in 1..20 { expect heights[at] - heights[at - 1] >= 13.0 }
}
