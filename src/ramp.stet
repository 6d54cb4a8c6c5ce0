// Picks the heating ramp to analyze. A run that heats, cools and heats again passes each
// temperature three times, and a window mustn't mix those passes.
import ./curve { Degrees, Point }
import ./hold { Hold }

// A smaller fall is jitter and doesn't end a ramp, and a smaller rise isn't a ramp.
pub const least_turn: Degrees = 5

// A ramp that isn't full has to rise by this much, and end above where an instrument rests.
const least_narrow_rise: Degrees = 30
const warmest_rest: Degrees = 50

const near_an_end: Degrees = 1

// The positions of a ramp's coldest and hottest points.
data Ramp { first: Size, last: Size }

fn Ramp.rise(self, points: [Point]) -> Degrees {
  points[@last].temperature - points[@first].temperature
}

// Which of an export's heating ramps this is, counting from 1, and its range.
pub data Heat { number: Size, count: Size, start: Degrees, end: Degrees }

// The holds that the ramp starts or ends in. `kept` are its points, which stop short of such an end
// and reach any other. That's so of stored ramps too, which were saved without these holds.
pub fn Heat.end_holds(self, kept: [Point]) -> List<Degrees> {
  var holds = List<Degrees>()
  if @start != kept[0].temperature { holds.push(@start) }
  if @end != kept[kept.size - 1].temperature { holds.push(@end) }
  holds
}

// A ramp's points by rising temperature, without those of its holds, and the temperatures of the
// holds that it carries on across.
pub data Heating { heat: Heat, points: List<Point>, holds: List<Degrees> }

pub type NoRamp = never_heats | only_holds

// Returns the last real heat, since an earlier one mostly shows the sample's history.
pub fn last_heating(points: [Point]) -> Heating {
  claim if succeeds {
    (every point in result.points { points.has(point) })
      and (every at in 1..result.points.size {
        result.points[at - 1].temperature <= result.points[at].temperature
      })
  }

  ramps = heating_ramps(points)
  widest = ramps.map(ramp => ramp.rise(points)).max() else fail NoRamp.never_heats
  place = ramps.find_last_where(ramp => ramp.is_a_real_heat(points, widest))
    else panic("the widest is full")
  chosen = ramps[place]
  holds = chosen.holds(points)
  kept = points[chosen.first..chosen.last + 1]
    .filter(point => hold.taking(holds, point.temperature) is none)
    .sorted_by(point => point.temperature.units)
  if kept.is_empty() or kept[kept.size - 1].temperature - kept[0].temperature < least_turn {
    fail NoRamp.only_holds
  }

  (start, end) = (steadied(points[chosen.first], holds), steadied(points[chosen.last], holds))
  Heating {
    heat: Heat { number: place + 1, count: ramps.size, start, end },
    points: kept,
    holds: holds.map(it => it.temperature).filter(temperature => start < temperature < end),
  }
}

// A ramp is full if it's at least three quarters as wide as the widest. A narrower one may only be
// a return to room temperature.
fn Ramp.is_a_real_heat(self, points: [Point], widest: Degrees) -> Bool {
  rise = @rise(points)
  rise * 4 >= widest * 3
    or (rise >= least_narrow_rise and steadied(points[@last], @holds(points)) > warmest_rest)
}

// A ramp that ends in a hold ends at that hold's temperature, and not at its furthest reading.
fn steadied(end: Point, holds: [Hold]) -> Degrees {
  hold.taking(holds, end.temperature)?.temperature else end.temperature
}

// A ramp may begin with the last reading of a hold, or end with the first, so this also looks at
// the readings that stay near each end.
fn Ramp.holds(self, points: [Point]) -> List<Hold> {
  (coldest, hottest) = (points[@first].temperature, points[@last].temperature)
  var first = @first, last = @last
  while first > 0 and (points[first - 1].temperature - coldest).abs() <= near_an_end { first -= 1 }
  while last + 1 < points.size and (points[last + 1].temperature - hottest).abs() <= near_an_end {
    last += 1
  }

  hold.find(points[first..last + 1].map(point => point.temperature).sorted_by(it => it.units))
}

fn heating_ramps(points: [Point]) -> List<Ramp> {
  var ramps = List<Ramp>(), ramp = Ramp { first: 0, last: 0 }
  if points.is_empty() { return ramps }

  for at, point in points {
    coldest = points[ramp.first].temperature
    hottest = points[ramp.last].temperature
    if point.temperature > hottest {
      ramp.last = at
    } else if point.temperature <= coldest or hottest - point.temperature >= least_turn {
      if ramp.rise(points) >= least_turn { ramps.push(ramp) }
      ramp = Ramp { first: at, last: at }
    }
  }

  if ramp.rise(points) >= least_turn { ramps.push(ramp) }
  ramps
}
