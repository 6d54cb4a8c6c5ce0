// Splits an export into its heats and coolings. A run that heats, cools and heats again passes each
// temperature three times, and a window mustn't mix those passes.
import ./curve { Degrees, Point }
import ./hold { Hold, Reach }

// A smaller turn is jitter and doesn't end a ramp, and a smaller rise or fall isn't a ramp.
pub const least_turn: Degrees = 5

// A heat that isn't full has to rise by this much, and end above where an instrument rests.
const least_narrow_rise: Degrees = 30
const warmest_rest: Degrees = 50

const near_an_end: Degrees = 1

pub table Direction | sign: Int | title: Literal | verb: Str {
  heat              | 1         | "Heat"         | "heated"
  cool              | -1        | "Cool"         | "cooled"
}

// An export's heats count from 1, and so do its coolings.
pub data RampName { direction: Direction, number: Size }

pub fn RampName.code(self) -> Text { "{@direction.name}{@number}" }

pub fn RampName.of_code(code: Str) -> RampName? {
  direction = try Direction.all.first_where(it => code.starts_with(it.name))
  name = RampName { direction, number: try Size.of(try code.trim_prefix(direction.name).to_int()) }
  if name.number >= 1 and name.code() == code { name } else { none }
}

pub fn RampName.title(self) -> Text { "{@direction.title} {@number}" }

// The positions of a ramp's first and last points, which are its extremes.
data Ramp { first: Size, last: Size }

fn Ramp.width(self, points: [Point]) -> Degrees {
  (points[@last].temperature - points[@first].temperature).abs()
}

// Which ramp this is, how many go its way, and its range in the order that it ran.
pub data Segment {
  direction: Direction = :heat,
  number: Size,
  count: Size,
  start: Degrees,
  end: Degrees,
}

pub fn Segment.name(self) -> RampName { RampName { direction: @direction, number: @number } }

fn Segment.coldest(self) -> Degrees { min(@start, @end) }

fn Segment.hottest(self) -> Degrees { max(@start, @end) }

fn Segment.has_inside(self, temperature: Degrees) -> Bool { @coldest() < temperature < @hottest() }

// The holds that the ramp starts or ends in. `kept` are its points, which stop short of such an end
// and reach any other. That's so of stored ramps too, which were saved without these holds.
pub fn Segment.end_holds(self, kept: [Point]) -> List<Degrees> {
  var holds = List<Degrees>()
  if @coldest() != kept[0].temperature { holds.push(@coldest()) }
  if @hottest() != kept[kept.size - 1].temperature { holds.push(@hottest()) }
  holds
}

// A ramp's points by rising temperature, without those of its holds, and the temperatures and
// reaches of the holds that it carries on across.
pub data Cut { segment: Segment, points: List<Point>, holds: List<Degrees>, reaches: List<Reach> }

spec fn Cut.is_in_order_from(self, points: [Point]) -> Bool {
  (every point in @points { points.has(point) })
    and (every at in 1..@points.size { @points[at - 1].temperature <= @points[at].temperature })
}

pub type NoRamp = flat | only_holds

// Returns the last real heat, since an earlier one mostly shows the sample's history. An export
// that only cools, but for any jumps from one hold to another, gives its widest cooling.
pub fn first_to_fit(points: [Point]) -> Cut {
  claim if succeeds { result.is_in_order_from(points) }

  heats = Ramps(points, :heat)
  if heats.last_real_heat(points) is some(at) {
    if heats.cut(points, at) is some(cut) { return cut }
    for other in 0..heats.all.size {
      if heats.cut(points, other) is not none { fail NoRamp.only_holds }
    }
  }

  coolings = Ramps(points, :cool)
  at = coolings.last_widest(points)
    else fail if heats.all.is_empty() { NoRamp.flat } else { NoRamp.only_holds }
  coolings.cut(points, at) else fail NoRamp.only_holds
}

pub type Unfittable = missing | only_holds

pub fn named(points: [Point], name: RampName) -> Cut {
  claim if succeeds {
    result.segment.name() == name and result.is_in_order_from(points)
  }

  ramps = Ramps(points, name.direction)
  if not (1 <= name.number <= ramps.all.size) { fail Unfittable.missing }
  ramps.cut(points, name.number - 1) else fail Unfittable.only_holds
}

// An export's first ramps, in the order that they ran, and how many it has in all.
pub data Program { first: List<Segment>, count: Size }

const most_listed = 50

pub fn program_of(points: [Point]) -> Program {
  var listed = List<(Size, Segment)>(), count = 0
  for direction in Direction.all {
    ramps = Ramps(points, direction)
    count += ramps.all.size
    for at, ramp in ramps.all.first_items(most_listed) {
      listed.push((ramp.first, ramps.segment(points, at, ramp.holds(points))))
    }
  }

  Program { first: listed.sorted_by(it => it.0).first_items(most_listed).map(it => it.1), count }
}

// An export's ramps that go one way, in the order that they ran.
data Ramps { direction: Direction, all: List<Ramp> }

fn Ramps.new(points: [Point], direction: Direction) -> Ramps {
  var all = List<Ramp>(), ramp = Ramp { first: 0, last: 0 }
  if points.is_empty() { return Ramps { direction, all } }

  // With its temperatures negated, a cooling is a heat.
  for at, point in points {
    now = point.temperature * direction.sign
    start = points[ramp.first].temperature * direction.sign
    furthest = points[ramp.last].temperature * direction.sign
    if now > furthest {
      ramp.last = at
    } else if now <= start or furthest - now >= least_turn {
      if ramp.width(points) >= least_turn { all.push(ramp) }
      ramp = Ramp { first: at, last: at }
    }
  }

  if ramp.width(points) >= least_turn { all.push(ramp) }
  Ramps { direction, all }
}

fn Ramps.last_real_heat(self, points: [Point]) -> Size? {
  widest = try @all.map(ramp => ramp.width(points)).max()
  @all.find_last_where(ramp => ramp.is_a_real_heat(points, widest))
}

fn Ramps.last_widest(self, points: [Point]) -> Size? {
  widths = List.filled_by(@all.size, at => {
    segment = @segment(points, at, @all[at].holds(points))
    segment.hottest() - segment.coldest()
  })

  widest = try widths.max()
  widths.find_last_where(width => width == widest)
}

fn Ramps.segment(self, points: [Point], at: Size, holds: [Hold]) -> Segment {
  Segment {
    direction: @direction,
    number: at + 1,
    count: @all.size,
    start: steadied(points[@all[at].first], holds),
    end: steadied(points[@all[at].last], holds),
  }
}

// Returns none if too little is left of the ramp without its holds.
fn Ramps.cut(self, points: [Point], at: Size) -> Cut? {
  claim if result is some(cut) { cut.is_in_order_from(points) }

  ramp = @all[at]
  holds = ramp.holds(points)
  readings = points[ramp.first..ramp.last + 1]
  var kept = readings.filter(point => hold.taking(holds, point.temperature) is none)

  // Of a cooling's readings at one rounded temperature, the last was really the coldest.
  if @direction is :cool { kept.reverse() }
  kept.sort_by(point => point.temperature.units)
  if kept.is_empty() or kept[kept.size - 1].temperature - kept[0].temperature < least_turn {
    return none
  }

  segment = @segment(points, at, holds)
  inside = holds.map(it => it.temperature).filter(it => segment.has_inside(it))
  reaches = hold.reaches(holds, readings).filter(it => segment.has_inside(it.temperature))
  Cut { segment, points: kept, holds: inside, reaches }
}

// A heat is full if it's at least three quarters as wide as the widest. A narrower one may only be
// a return to room temperature.
fn Ramp.is_a_real_heat(self, points: [Point], widest: Degrees) -> Bool {
  rise = @width(points)
  rise * 4 >= widest * 3
    or (rise >= least_narrow_rise and steadied(points[@last], @holds(points)) > warmest_rest)
}

// A ramp that ends in a hold ends at that hold's temperature, and not at its furthest reading.
fn steadied(end: Point, holds: [Hold]) -> Degrees {
  hold.taking(holds, end.temperature)?.temperature else end.temperature
}

// A ramp may begin with the last reading of a hold, or end with the first, so this also looks at
// the readings that stay near each end.
fn Ramp.holds(self, points: [Point]) -> List<Hold> {
  (start, end) = (points[@first].temperature, points[@last].temperature)
  var first = @first, last = @last
  while first > 0 and (points[first - 1].temperature - start).abs() <= near_an_end { first -= 1 }
  while last + 1 < points.size and (points[last + 1].temperature - end).abs() <= near_an_end {
    last += 1
  }

  hold.find(points[first..last + 1].map(point => point.temperature).sorted_by(it => it.units))
}
