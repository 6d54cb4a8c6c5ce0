// Picks the heating ramp to analyze. A run that heats, cools and heats again passes each
// temperature three times, and a window mustn't mix those passes.
import ./curve { Degrees, Point }

// A smaller fall is jitter and doesn't end a ramp, and a smaller rise isn't a ramp.
pub const least_turn: Degrees = 5

// The positions of a ramp's coldest and hottest points.
data Ramp { first: Size, last: Size }

fn Ramp.rise(self, points: [Point]) -> Degrees {
  points[@last].temperature - points[@first].temperature
}

// Returns the last full heating ramp, by rising temperature, since an earlier one mostly shows the
// sample's history. A ramp is full if it's at least three quarters as wide as the widest, which
// leaves out a final return to room temperature.
pub fn last_full_heating(points: [Point]) -> List<Point>? {
  claim if result is some(ramp) {
    (every point in ramp { points.has(point) })
      and (every at in 1..ramp.size { ramp[at - 1].temperature <= ramp[at].temperature })
  }

  ramps = heating_ramps(points)
  widest = try ramps.map(ramp => ramp.rise(points)).max()
  chosen = try ramps.last_where(ramp => ramp.rise(points) * 4 >= widest * 3)
  points[chosen.first..chosen.last + 1].sorted_by(point => point.temperature.units)
}

fn heating_ramps(points: [Point]) -> List<Ramp> {
  var ramps = List<Ramp>(), ramp = Ramp { first: 0, last: 0 }
  if points.is_empty() { return ramps }

  for at, point in points {
    coldest = points[ramp.first].temperature
    hottest = points[ramp.last].temperature
    if point.temperature > hottest {
      ramp.last = at
    } else if point.temperature <= coldest or hottest - point.temperature >= least_turn {
      if ramp.rise(points) >= least_turn { ramps.push(ramp) }
      ramp = Ramp { first: at, last: at }
    }
  }

  if ramp.rise(points) >= least_turn { ramps.push(ramp) }
  ramps
}
