// Made-up thermograms, whose right answers are known.
import random
import ./curve { Celsius, Degrees, Flow, Point, WattsPerGram }

pub fn point(temperature: F64, flow: F64) -> Point {
  Point {
    temperature: Degrees.from_float(temperature, :half_even)
      else panic("a test's temperature fits"),
    flow: Flow.from_float(flow, :half_even) else panic("a test's heat flow fits"),
  }
}

// Samples `shape` from 20 to 180 °C, every quarter of a degree, and adds normal noise.
pub fn sampled(noise: F64, seed: Int, shape: fn(F64) -> F64) -> List<Point> {
  var rng = random.new(seed), points = List<Point>()
  for quarter in 80..=720 {
    temperature = F64(quarter) / 4.0
    points.push(point(temperature, shape(temperature) + noise * rng.normal()))
  }

  points
}

// The shapes that curves are made of, in W/g. Heat that a sample takes up is plotted downward.
pub fn drift(temperature: F64) -> F64 { -0.2 - 0.0005 * temperature }

// A smooth step that's half done at `middle`, and all but over 7.5 widths to either side.
pub fn step(temperature: F64, middle: F64, height: F64, width: F64 = 2.0) -> F64 {
  height / (1.0 + ((middle - temperature) / width).exp())
}

const usual_peak_width = 3.0 / 2.0.sqrt()

// A bell, whose width is its standard deviation.
pub fn peak(temperature: F64, middle: F64, height: F64, width: F64 = usual_peak_width) -> F64 {
  height * (-((temperature - middle) / width).powi(2) / 2.0).exp()
}

// A ramp as an instrument gives it: 1,501 readings from 30 to 180 °C, to six decimals.
pub fn measured(noise: Noise, shape: fn(F64) -> F64) -> List<Point> {
  var rng = random.new(if noise is :normal(_, seed) { seed } else { 0 }), points = List<Point>()
  for tenth in 300..=1_800 {
    temperature = F64(tenth) / 10.0
    error = match noise {
      :alternating => if tenth % 2 == 0 { 0.0001 } else { -0.0001 }
      :normal(deviation, _) => deviation * rng.normal()
    }

    points.push(point(temperature, ((shape(temperature) + error) * 1e6).round() / 1e6))
  }

  points
}

pub type Noise = alternating | normal(deviation: F64, seed: Int)

// The hook that a ramp has while the instrument settles. It multiplies the rest.
pub fn settling(temperature: F64) -> F64 { 1.0 - (-(temperature - 30.0) / 1.5).exp() }

// A glass transition of 0.3 J/(g·K) at 10 K/min.
pub fn glassy(temperature: F64, middle: F64 = 100.0) -> F64 {
  drift(temperature) + step(temperature, middle, -0.05)
}

// Heats or cools with a reading every 0.1 °C, both ends included, and noise of 0.0001 W/g.
pub fn sweep(from: Int, to: Int, middle: F64 = 100.0) -> List<Point> {
  var rng = random.new(from), points = List<Point>()
  for tenth in 0..=10 * (to - from).abs() {
    temperature = F64(10 * from + tenth * (to - from).sign()) / 10.0
    points.push(point(temperature, glassy(temperature, middle) + 0.0001 * rng.normal()))
  }

  points
}

// Cools with a reading every 0.2 °C, and -2 times the heat flow of a heat.
pub fn cooling(from: Int, to: Int, middle: F64 = 96.0) -> List<Point> {
  var rng = random.new(from), points = List<Point>()
  for fifth in reverse 5 * to..5 * from + 1 {
    temperature = F64(fifth) / 5.0
    points.push(point(temperature, -2.0 * glassy(temperature, middle) + 0.0001 * rng.normal()))
  }

  points
}

// A heat with its step at 90 °C, a cooling with its own at 96 °C, and a heat with one at 100 °C.
// They have 3,753 readings in all.
pub fn three_ramps() -> List<List<Point>> {
  [sweep(30, 180, middle: 90.0), cooling(180, 30), sweep(30, 180)]
}

// Stays within 0.01 °C of a temperature, with the same noise and no heat flow.
pub fn stay(temperature: Int, readings: Size) -> List<Point> {
  var rng = random.new(temperature), points = List<Point>()
  for _ in 0..readings {
    points.push(point(F64(temperature) + 0.02 * (rng.float() - 0.5), 0.0001 * rng.normal()))
  }

  points
}

// Noise as an instrument smooths it: each reading's keeps a share of the last one's, or is the mean
// of the latest few.
pub type Smoothing = lagged(share: F64) | averaged(readings: Size)

// 1,501 readings from 30 to 180 °C. `noise` is the standard deviation of each new draw.
pub fn smoothed(smoothing: Smoothing, noise: F64, seed: Int, shape: fn(F64) -> F64) -> List<Point> {
  var rng = random.new(seed), draws = List<F64>(), error = 0.0, points = List<Point>()
  for tenth in 300..=1_800 {
    draws.push(noise * rng.normal())
    error = match smoothing {
      :lagged(share) => share * error + draws[draws.size - 1]
      :averaged(readings) => draws.last_items(readings).sum() / F64(readings)
    }

    temperature = F64(tenth) / 10.0
    points.push(point(temperature, ((shape(temperature) + error) * 1e6).round() / 1e6))
  }

  points
}
