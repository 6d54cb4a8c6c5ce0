import random
import ./curve
import ./made_up

// Goes through these temperatures a degree at a time. A point's flow is the number of its leg.
fn program(turns: [Int]) -> List<Point> {
  var points = List<Point>()
  for leg in 1..turns.size {
    (from, to) = (turns[leg - 1], turns[leg])
    for step in 0..=(to - from).abs() {
      points.push(Point {
        temperature: Degrees(from + step * (to - from).sign()),
        flow: curve.Flow(leg),
      })
    }
  }

  points
}

fn legs_kept(turns: [Int]) -> List<Int>? {
  heating = first_to_fit(program(turns)) catch :flat { return none }
  var legs = heating.points.map(point => point.flow.to_int(:down))
  legs.dedup()
  legs
}

expect legs_kept([20, 200]) == some([1])
expect legs_kept([20, 200, 20]) == some([1])
expect legs_kept([20, 200, -50, 200]) == some([3])
expect legs_kept([-50, 200, 0, 190]) == some([3])
expect legs_kept([-80, 200, -80, 25]) == some([1])

// Three quarters of the widest is just enough.
expect legs_kept([0, 200, 0, 150]) == some([3])
expect legs_kept([-150, 50, -150, 0]) == some([3])
expect legs_kept([-150, 50, -150, -1]) == some([1])

// So is a rise of 30 °C that ends above 50 °C.
expect legs_kept([0, 200, 0, 149]) == some([3])
expect legs_kept([0, 200, 21, 51]) == some([3])
expect legs_kept([0, 200, 22, 51]) == some([1])
expect legs_kept([0, 200, 0, 50]) == some([1])

// A cooling is used only if there's no heat.
expect legs_kept([200, 20]) == some([1])
expect legs_kept([200, 20, 25]) == some([2])

// A hold and no points at all have no ramp.
expect legs_kept([20, 24, 20, 24]) is none
expect legs_kept([]) is none

test "jitter doesn't end a ramp" {
  ramp = first_to_fit(program([20, 100, 96, 200])).points
  expect ramp.size == 81 + 5 + 105
}

test "a ramp is in order, and has only the run's points" (points: List<Point>) {
  ramp = first_to_fit(points).points catch NoRamp(_) { return }
  expect ramp.map(point => point.temperature).is_sorted()
  expect ramp[ramp.size - 1].temperature - ramp[0].temperature >= least_turn
  expect ramp.all(point => points.has(point))
}

type Percent = Int where 0 <= it <= 100

// It wanders by up to 0.1 °C either way, for as long as 10 to 1,010 °C of the ramp take.
data Stay { place: Percent, wander: Percent, length: Percent }
type Stays = List<Stay> where it.size <= 14

// A heat from 30 to 180 °C, of which a part may go at a quarter of the rate.
data DrawnHeat { stays: Stays, slow_from: Percent, slow_width: Percent, seed: u8 }

fn Stay.temperature(self) -> F64 { 30.0 + 3.0 * F64(@place / 2) }

// The ramp's own readings have a flow of 1, and those of a stay have 0.
fn DrawnHeat.readings(self, spacing: F64) -> List<Point> {
  var rng = random.new(@seed), points = List<Point>(), temperature = 30.0
  var stays = @stays.sorted_by(stay => -stay.place)
  loop {
    while stays.last() is some(stay) and stay.temperature() <= temperature {
      for _ in 0..(F64(10 + stay.length * stay.length / 10) / spacing).ceil()
          .to_int_clamped(0, 1 << 20) {
        error = F64(stay.wander) / 1_000.0 * (2.0 * rng.float() - 1.0)
        points.push(made_up.point(stay.temperature() + error, 0.0))
      }

      _ = stays.pop()
    }

    if temperature > 180.0 { return points }
    points.push(made_up.point(temperature, 1.0))

    // The slow part leaves a quarter of the range at the full rate, even between 14 holds.
    is_slow = 0.0 <= temperature - 30.0 - F64(@slow_from) < 0.7 * F64(@slow_width)
    temperature += if is_slow { spacing / 4.0 } else { spacing }
  }
}

test "a ramp has no reading of a hold, and every reading that's over 1 °C from one" (
  heat: DrawnHeat,
) {
  points = heat.readings(each(0.125, 0.5, 2.0))
  kept = first_to_fit(points).points
  expect kept.all(point => point.flow == 1)

  expect kept.filter(point => heat.is_clear(point)) == points.filter(point => heat.is_clear(point))
}

fn DrawnHeat.is_clear(self, point: Point) -> Bool {
  @stays.all(stay => (F64(point.temperature) - stay.temperature()).abs() > 1.0)
}

test "a ramp in whole degrees has no hold, even where it slows" (heat: DrawnHeat) {
  exact = DrawnHeat { ..heat, stays: [] }.readings(each(0.125, 0.5, 0.6, 1.15, 2.0))
  points = exact.map(point => made_up.point(F64(point.temperature).round(), 1.0))
  kept = first_to_fit(points).points

  // A ramp starts at the last of its coldest readings, and ends at the first of its hottest.
  (coldest, hottest) = (points[0], points[points.size - 1])
  expect kept
    == [coldest] + points.filter(point => point != coldest and point != hottest) + [hottest]
}

fn holds_of(points: [Point]) -> List<Degrees> { first_to_fit(points).holds }

test "each hold inside a ramp is named once, by its temperature" (heat: DrawnHeat) {
  var inside =
    heat.stays.map(stay => stay.temperature()).filter(it => 30.0 < it < 180.0).sorted_by(it => it)
  inside.dedup()
  named = holds_of(heat.readings(each(0.125, 0.5, 2.0)))
  expect named.size == inside.size
  for at, hold in named { expect (F64(hold) - inside[at]).abs() < 0.11 }
}

test "the holds at a ramp's ends can be told from its range and its points" (heat: DrawnHeat) {
  heating = first_to_fit(heat.readings(each(0.125, 0.5)))
  ends = [30.0, 180.0].filter(end => heat.stays.any(stay => stay.temperature() == end))
  expect heating.segment.end_holds(heating.points).map(hold => F64(hold).round()) == ends
}

test "a hold has more readings in a quarter of a degree than 8 °C of the ramp" {
  // The ramp has a reading at each degree, so that at 50 °C makes one more.
  (count, reach, expected) = each((8, 0.25, true), (7, 0.25, false), (8, 0.2501, false))
  extra = List.filled(count, made_up.point(50.0 + reach, 0.0))
  expect holds_of(program([20, 50]) + extra + program([51, 80])).is_empty() != expected
}

test "a hold is found however near the next one is, or however far off a stray reading" {
  var points = [made_up.point(each(30.0, -273.0), 0.0)] + made_up.sweep(30, 40)
  for start in 40..140 by 2 {
    points += made_up.stay(start, 100) + made_up.sweep(start, start + 2)
  }

  expect holds_of(points) == List.filled_by(50, at => Degrees(40 + 2 * at))
}

test "a hold at an end is found, though the ramp has only one of its readings" {
  (before, after) = (made_up.point(29.99, 0.0), made_up.point(180.01, 0.0))
  kept = first_to_fit(List.filled(100, before) + made_up.sweep(30, 180) + List.filled(100, after))
  expect kept.points.all(point => point.flow != 0) and kept.holds.is_empty()
}

test "a reading that's repeated at a turn isn't a hold, even on a sparse ramp" {
  points = [40.0, 30.0, 20.0, 20.0, 30.0, 40.0, 40.0, 30.0].map(it => made_up.point(it, 0.0))
  expect first_to_fit(points).points == points[3..6]
}

test "a crawl is a row of holds, and a ramp that has little else is refused" {
  crawl = List.filled_by(1_000, at => made_up.point(50.0 + F64(at) / 100.0, 0.0))
  expect holds_of(program([20, 49]) + crawl + program([60, 90])).size >= 5
  expect first_to_fit(made_up.stay(30, 99) + made_up.sweep(30, 35)) fails :only_holds
  expect first_to_fit(made_up.stay(30, 999) + made_up.stay(90, 999)) fails :only_holds
}

// In tens of degrees, so that ties with each bound are common.
type Tens = Int where -8 <= it <= 12
type Rise = Int where 1 <= it <= 20
data Leg { start: Tens, rise: Rise }
type Legs = List<Leg> where 1 <= it.size <= 5

test "no later heat that's full, or that rises by 30 °C to above 50 °C, is passed over" (
  legs: Legs,
) {
  // Between two heats, the run cools by 10 °C at least.
  var turns = List<Int>()
  for leg in legs {
    start = min(10 * leg.start, (turns.last() else 1_000) - 10)
    turns.extend([start, start + 10 * leg.rise])
  }

  wanted = List.filled_by(legs.size, at => at).last_where(at => {
    is_full = legs.all(other => legs[at].rise * 4 >= other.rise * 3)
    is_full or (legs[at].rise >= 3 and turns[2 * at + 1] > 50)
  }) else panic("the widest is full")

  expect legs_kept(turns) == some([2 * wanted + 1])
  (start, end) = (Degrees(turns[2 * wanted]), Degrees(turns[2 * wanted + 1]))
  expect first_to_fit(program(turns)).segment
    == Segment { number: wanted + 1, count: legs.size, start, end }
}

test "a heat ends at its hold's temperature, so a rest at 50 °C isn't above it" {
  first = made_up.stay(0, 200) + made_up.sweep(0, 200) + made_up.stay(200, 200)
  points = first + made_up.sweep(200, 0) + made_up.sweep(0, 50) + made_up.stay(50, 200)
  expect first_to_fit(points).segment == Segment { number: 1, count: 2, start: 0, end: 200 }
}

test "short holds are found on a sparse ramp that's slow for nearly half of its range" {
  stays = [2, 4, 50].map(place => Stay { place, wander: 0, length: 0 })
  heat = DrawnHeat { stays, slow_from: each(3, 22), slow_width: 99, seed: 0 }
  expect holds_of(heat.readings(2.0)) == [33, 36, 105]
}

test "a hold is named though no reading is left between it and the hold at an end" {
  stays = [98, 100].map(place => Stay { place, wander: 0, length: 0 })
  expect holds_of(DrawnHeat { stays, slow_from: 0, slow_width: 93, seed: 0 }.readings(2.0)) == [177]
}

test "a cooling is cut as the same heat would be, were it run backward" (heat: DrawnHeat) {
  points = heat.readings(each(0.125, 0.5, 2.0))
  (heating, cooling) = (first_to_fit(points), first_to_fit(points.reversed()))
  expect cooling.points == heating.points and cooling.holds == heating.holds
  (start, end) = (heating.segment.end, heating.segment.start)
  expect cooling.segment == Segment { direction: :cool, number: 1, count: 1, start, end }
  expect cooling.segment.end_holds(cooling.points) == heating.segment.end_holds(heating.points)
}

test "a cooling in whole degrees has its readings in their true order" {
  points = List.filled_by(200, at => made_up.point((90.0 - F64(at) / 4.0).round(), -F64(at)))
  expect first_to_fit(points).points.map(point => point.flow).is_sorted()
}

// Each of these coolings starts and ends in a hold, and the export jumps from one to the next.
fn coolings(ranges: [(Int, Int)]) -> List<Point> {
  ranges.flat_map(
    ((from, to)) => made_up.stay(from, 200) + made_up.sweep(from, to) + made_up.stay(to, 200)
  )
}

test "an export that only cools gives its widest cooling, and the last of a tie" {
  expect first_to_fit(coolings([(180, 30), (170, 30)])).segment.name().code() == "cool1"
  expect first_to_fit(coolings([(180, 30), (190, 40), (100, 30)])).segment.name().code() == "cool2"
  expect first_to_fit(made_up.stay(90, 999) + made_up.stay(30, 999)) fails :only_holds
}

test "an export that really heats is refused if its chosen heat is only holds, though it cools too" {
  expect first_to_fit(made_up.sweep(30, 180) + coolings([(180, 30), (180, 30)])) fails :only_holds
}

type Reading = Int where 0 <= it <= 12
type Wander = List<Reading> where it.size <= 40

// A ramp is a pair of readings 5 °C apart or more, with none beyond them and no turn of 5 °C
// between them, that's inside no other such pair.
fn plain_ramps(temperatures: [Int]) -> List<(Int, Int)> {
  var pairs = List<(Int, Int)>()
  for first in 0..temperatures.size {
    for last in first + 1..temperatures.size {
      if is_one_way(temperatures[first..last + 1]) { pairs.push((first, last)) }
    }
  }

  pairs
    .filter(
      pair => not pairs.any(other => other != pair and other.0 <= pair.0 and pair.1 <= other.1)
    )
    .map(((first, last)) => (temperatures[first], temperatures[last]))
}

fn is_one_way(part: [Int]) -> Bool {
  change = part[part.size - 1] - part[0]
  heights = part.map(it => (it - part[0]) * change.sign())
  change.abs() >= 5
    and heights[1..heights.size - 1].all(height => 0 < height < change.abs())
    and List
      .filled_by(heights.size, at => heights[..at].all(it => it - heights[at] < 5))
      .all(it => it)
}

test "the ramps are listed in the order that they ran, and numbered each way" (wander: Wander) {
  found = program_of(wander.map(it => made_up.point(F64(it), 0.0)))
  expected = plain_ramps(wander.map(it => Int(it)))
  expect found.count == expected.size
  expect found.first.map(it => (it.start.to_int(:down), it.end.to_int(:down))) == expected
  for at, segment in found.first {
    expect (segment.direction is :heat) == (segment.end > segment.start)
    expect segment.number == at / 2 + 1
    expect segment.count == found.first.count(it => it.direction == segment.direction)
  }
}

expect RampName.of_code("cool12") == RampName { direction: :cool, number: 12 }

expect [
  "", "heat", "second", "Heat1", "heat0", "heat01", "heat+1", "heat-1", "heat1.0", "heatheat1",
].all(code => RampName.of_code(code) is none)

test "a ramp that's asked for by name has its own readings, and no other ramp's" {
  points = program([20, 200, -50, 100, 0, 30])
  (code, leg, size) = each(
    ("heat1", 1, 181),
    ("cool1", 2, 251),
    ("heat2", 3, 151),
    ("cool2", 4, 101),
    ("heat3", 5, 31),
  )
  cut = named(points, RampName.of_code(code) else panic("it's a ramp's name"))
  expect cut.points.size == size and cut.points.all(point => point.flow == curve.Flow(leg))
  expect named(points, RampName { direction: :cool, number: 3 }) fails :missing
}
