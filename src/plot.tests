fn labels(low: F64, high: F64) -> Text { Axis { low, high }.ticks().map(tick => tick.1).join(" ") }

expect labels(18.4, 181.6) == "20 40 60 80 100 120 140 160 180"
expect labels(-0.013, 0.031) == "-0.010 -0.005 0.000 0.005 0.010 0.015 0.020 0.025 0.030"
expect labels(-0.5, 7.5) == "0 1 2 3 4 5 6 7"

test "every point is drawn inside the plotting area" (first: Point, rest: List<Point>) {
  points = [first] + rest
  frame = Frame.around(points)
  for point in points {
    expect left <= frame.x(F64(point.temperature)) <= right
    expect top <= frame.y(F64(point.flow)) <= bottom
  }

  drawn = frame.draw("", [frame.curve(points, colors[0])])
  expect not drawn.text().lower_ascii().contains("nan")
}
