import ./curve

// Goes through these temperatures a degree at a time. A point's flow is the number of its leg.
fn program(turns: [Int]) -> List<Point> {
  var points = List<Point>()
  for leg in 1..turns.size {
    (from, to) = (turns[leg - 1], turns[leg])
    for step in 0..=(to - from).abs() {
      points.push(Point {
        temperature: Degrees(from + step * (to - from).sign()),
        flow: curve.Flow(leg),
      })
    }
  }

  points
}

fn legs_kept(turns: [Int]) -> List<Int>? {
  var legs = (try last_full_heating(program(turns))).map(point => point.flow.to_int(:down))
  legs.dedup()
  legs
}

expect legs_kept([20, 200]) == some([1])
expect legs_kept([20, 200, 20]) == some([1])
expect legs_kept([20, 200, -50, 200]) == some([3])
expect legs_kept([-50, 200, 0, 190]) == some([3])
expect legs_kept([-80, 200, -80, 25]) == some([1])

// Three quarters of the widest is just enough.
expect legs_kept([0, 200, 0, 150]) == some([3])
expect legs_kept([0, 200, 0, 149]) == some([1])

// Cooling alone, a hold and no points at all have no ramp.
expect legs_kept([200, 20]) is none
expect legs_kept([20, 24, 20, 24]) is none
expect legs_kept([]) is none

test "jitter doesn't end a ramp" {
  ramp = last_full_heating(program([20, 100, 96, 200])) else panic("it heats")
  expect ramp.size == 81 + 5 + 105
}

test "a ramp is in order, and has only the run's points" (points: List<Point>) {
  ramp = last_full_heating(points) else return
  expect ramp.map(point => point.temperature).is_sorted()
  expect ramp[ramp.size - 1].temperature - ramp[0].temperature >= least_turn
  expect ramp.all(point => points.has(point))
}
