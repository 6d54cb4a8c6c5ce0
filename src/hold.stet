// Finds a ramp's isothermal holds. Readings come at a steady pace, so a hold is where too many of
// them share a temperature. README.md gives the same rule, with its limits.
import ./baseline { Window }
import ./curve { Celsius, Degrees, Point }

// A hold has more readings in this band than the ramp has in `least_worth`. 10 °C worth must be
// caught. A ramp in whole degrees that slows to a quarter of its rate has 4 °C worth, and rounding
// can make that seem twice as much.
const band: Degrees = 0.25
const least_worth: Degrees = 8

// A reading that's only repeated, as where two segments meet, isn't a stay.
const least_readings = 3

// The readings this near a crowded band go with it, since the sample is settling there.
const margin: Degrees = 0.5

// A crawl becomes a row of holds, so that each one's temperature says where it is.
const widest: Degrees = 2

// A break in the readings counts as no wider than this, so that a stray one can't set the pace.
const widest_break: Degrees = 5

// The readings from `start` to `end` go with it. Its temperature is its middle reading's, to 0.1
// °C.
pub data Hold { temperature: Degrees, start: Degrees, end: Degrees }

// Takes a ramp's temperatures in rising order, and returns its holds in that order too.
pub fn find(temperatures: [Celsius]) -> List<Hold> {
  crowd = max(count_at_full_rate(temperatures) + 1, least_readings)
  var crowded = List<Stretch>()
  for last in crowd - 1..temperatures.size {
    first = last + 1 - crowd
    if temperatures[last] - temperatures[first] > band { continue }
    if edit crowded.last() is some(open)
        and temperatures[first] - temperatures[open.last] <= band
        and temperatures[last] - temperatures[open.first] <= widest {
      open.last = last
    } else {
      crowded.push(Stretch { first, last })
    }
  }

  crowded.map(stretch => Hold {
    temperature: Degrees.round(temperatures[(stretch.first + stretch.last) / 2], 1, :half_even)
      else panic("a temperature can be rounded"),
    start: temperatures[stretch.first] - margin,
    end: temperatures[stretch.last] + margin,
  })
}

// Returns the hold that a reading goes with. `holds` are as `find` returns them.
pub fn taking(holds: [Hold], temperature: Celsius) -> Hold? {
  next = try holds.get(holds.partition_point(hold => hold.end < temperature))
  if next.start <= temperature { next } else { none }
}

// What's drawn of the hold at `temperature`, since a sharp melt can look like one: the readings
// with the lowest and the highest heat flow, of those that go with it.
pub data Reach { temperature: Degrees, lowest: Point, highest: Point }

pub fn reaches(holds: [Hold], points: [Point]) -> List<Reach> {
  var found = Map<Degrees, Reach>()
  for point in points {
    temperature = taking(holds, point.temperature)?.temperature else continue
    edit reach =
      found.get_or_insert(temperature, Reach { temperature, lowest: point, highest: point })
    if point.flow < reach.lowest.flow { reach.lowest = point }
    if point.flow > reach.highest.flow { reach.highest = point }
  }

  found.values()
}

// The readings that a plot of `span`, or of the whole ramp, draws for its holds. A hold that's just
// outside the span may still have one inside it.
pub fn drawn(all: [Reach], span: Window? = none) -> List<Point> {
  claim every reach in all {
    if span is none or (span is some(it) and it.start <= reach.temperature <= it.end) {
      result.has(reach.lowest) and result.has(reach.highest)
    }
  }

  var points = List<Point>()
  for reach in all {
    for point in [reach.lowest, reach.highest] {
      if is_in(span, reach.temperature) or is_in(span, point.temperature) { points.push(point) }
    }
  }

  points
}

fn is_in(span: Window?, temperature: Degrees) -> Bool {
  window = span else return true
  window.start <= temperature <= window.end
}

// The positions of its first and last readings.
data Stretch { first: Size, last: Size }

// How many readings `least_worth` would have at the pace of one part of the ramp.
data Pace { count: Int, width: Degrees }

// How many readings the ramp has in `least_worth` at its full rate, which is the one that a quarter
// of its range reaches. Neither holds nor a slow stretch can change that much.
fn count_at_full_rate(temperatures: [Celsius]) -> Int {
  var paces = List<Pace>(), first = 0
  for at, temperature in temperatures {
    width = temperature - temperatures[first]
    if width <= band { continue }
    count = (at - first) * least_worth.units / width.units
    paces.push(Pace { count, width: min(width, widest_break) })
    first = at
  }

  var to_quartile = paces.sum(pace => pace.width.units) / 4
  for pace in paces.sorted_by(pace => pace.count) {
    to_quartile -= pace.width.units
    if to_quartile <= 0 { return pace.count }
  }

  panic("a ramp is wider than a band")
}
