import ./made_up { point }

fn flat(size: Size) -> List<Point> { List.filled_by(size, at => point(F64(at) / 100.0, 0.0)) }

test "a short curve is drawn whole" {
  points = flat(each(0, 1, 800))
  expect thin(points) == points
}

type Place = Int where 0 <= it < 10_000

test "a one-point peak and the dip beside it both survive, in order" (at: Place) {
  var points = flat(10_001)
  points[at].flow = each(1, -1)
  points[at + 1].flow = -points[at].flow
  thinned = thin(points)
  expect thinned.filter(kept => kept.flow != 0) == [points[at], points[at + 1]]
  expect thinned.map(kept => kept.temperature).is_sorted()
}
