// Draws curves of heat flow against temperature, as SVG.
import markup
import ./analysis { Analysis }
import ./baseline { Baseline, Window }
import ./curve { Point }

// The plotting area, in pixels. The axes' labels go around it.
const left = 84.0
const right = 884.0
const top = 16.0
const bottom = 396.0

// These stay distinct for readers who are color-blind.
pub const colors: [Str] = [
  "#0072b2", "#d55e00", "#009e73", "#cc79a7", "#e69f00", "#56b4e9", "#222222", "#7b3fb0",
]

const baseline_color = "#d55e00"

data Axis { low: F64, high: F64 }

// Leaves a margin on each side, and gives a flat curve some height.
fn Axis.around(values: [F64], margin: F64) -> Axis {
  low = values.min() else panic("a plot has points")
  high = values.max() else panic("a plot has points")
  room = if low == high { 0.5 } else { (high - low) * margin }
  Axis { low: low - room, high: high + room }
}

fn Axis.share(self, value: F64) -> F64 { (value - @low) / (@high - @low) }

// Returns round values along the axis, with their labels.
fn Axis.ticks(self) -> List<(F64, Text)> {
  rough = (@high - @low) / 10.0
  exponent = rough.log10().floor().to_int() else panic("an axis has a length")
  (digit, power) = match rough / 10.0.powi(exponent) {
    leading if leading <= 1.0 => (1.0, exponent)
    leading if leading <= 2.0 => (2.0, exponent)
    leading if leading <= 5.0 => (5.0, exponent)
    else => (1.0, exponent + 1)
  }

  spacing = digit * 10.0.powi(power)
  first = (@low / spacing).ceil()
  values = List.filled_by(11, at => (first + F64(at)) * spacing).filter(value => value <= @high)
  values.map(value => (value, value.to_fixed(max(-power, 0))))
}

// Maps °C and W/g to pixels.
pub type Frame { temperature: Axis, flow: Axis }

pub fn Frame.around(points: [Point]) -> Frame {
  require not points.is_empty()

  Frame {
    temperature: Axis.around(points.map(point => F64(point.temperature)), 0.01),
    flow: Axis.around(points.map(point => F64(point.flow)), 0.08),
  }
}

fn Frame.x(self, temperature: F64) -> F64 {
  left + (right - left) * @temperature.share(temperature)
}

fn Frame.y(self, flow: F64) -> F64 { bottom - (bottom - top) * @flow.share(flow) }

fn pixels(position: F64) -> Text { position.to_fixed(1) }

fn Frame.place(self, temperature: F64, flow: F64) -> Text {
  "{pixels(@x(temperature))},{pixels(@y(flow))}"
}

// `held` are the readings that stand for holds. They join the curve after it has been thinned, so
// that none is lost to a taller neighbor.
pub fn Frame.curve(self, points: [Point], held: [Point], color: Str) -> Html {
  in_order = (points + held).sorted_by(point => point.temperature.units)
  places = in_order.map(point => @place(F64(point.temperature), F64(point.flow))).join(" ")
  """
    <polyline class="curve" points="{places}" fill="none" stroke="{color}" stroke-width="1.5" stroke-linejoin="round"/>
    """
}

pub data Label { last: Point, words: Text, color: Text }

const label_height = 15.0

// Writes each label just above its curve's last point. A run's heats end at much the same place, so
// a label moves to the nearest free line, if there is one.
pub fn Frame.labels(self, labels: [Label]) -> Html {
  var taken = List<F64>(), parts = List<Html>()
  for label in labels {
    (x, wanted) = (@x(F64(label.last.temperature)), @y(F64(label.last.flow)) - 6.0)
    free = List.filled_by(51, at => wanted + F64(at - 25) * label_height).filter(y => {
      top + label_height <= y <= bottom
        and taken.all(other => (y - other).abs() > label_height - 1.0)
    })

    y = free.min_by(it => (it - wanted).abs().round()) else wanted
    taken.push(y)
    parts.push("""
      <text class="label" x="{pixels(x)}" y="{pixels(y)}" text-anchor="end" fill="{label.color}">{label.words}</text>
      """)
  }

  Html.join(parts)
}

// Shades both windows, and draws each baseline: solid in its own window, and dashed where it's
// extended toward the other.
pub fn Frame.baselines(self, fitted: Analysis) -> Html {
  (lower, upper) = (fitted.windows.lower, fitted.windows.upper)
  gap = Window { start: lower.end, end: upper.start }
  var parts: List<Html> = [@shade(lower), @shade(upper)]
  for (fitted_line, window) in [(fitted.lower, lower), (fitted.upper, upper)] {
    line = fitted_line else continue
    parts.push("""
      <g class="baseline" fill="none" stroke="{baseline_color}">
      <polyline points="{@along(line, window)}" stroke-width="2"/>
      <polyline points="{@along(line, gap)}" stroke-dasharray="6 4"/>
      </g>
      """)
  }

  Html.join(parts)
}

fn Frame.shade(self, window: Window) -> Html {
  (from, to) = (@x(F64(window.start)), @x(F64(window.end)))
  """
    <rect x="{pixels(from)}" y="{top}" width="{pixels(to - from)}" height="{bottom - top}" fill="{baseline_color}" fill-opacity="0.08"/>
    """
}

fn Frame.along(self, line: Baseline, window: Window) -> Text {
  [F64(window.start), F64(window.end)].map(end => @place(end, line.at(end))).join(" ")
}

// Marks the transition, if there is one, with a bar between the baselines and a dot halfway up it.
pub fn Frame.transition(self, fitted: Analysis, color: Str) -> Html {
  :transition(found) = fitted.verdict else return ""
  lower = fitted.lower else panic("a transition has baselines")
  temperature = F64(found.temperature)
  foot = lower.at(temperature)
  (x, y) = (@x(temperature), @y(foot + found.step / 2.0))
  """
    <g class="transition">
    <polyline points="{@place(temperature, foot)} {@place(temperature, foot + found.step)}" fill="none" stroke="{color}"/>
    <circle cx="{pixels(x)}" cy="{pixels(y)}" r="4.5" fill="{color}" stroke="#ffffff"/>
    </g>
    """
}

// Returns the whole picture. Whatever `layers` draw outside the plotting area is cut off.
pub fn Frame.draw(self, title: Str, layers: [Html]) -> Html {
  var grid = List<Html>()
  for (value, label) in @temperature.ticks() {
    x = pixels(@x(value))
    grid.push("""
      <line x1="{x}" y1="{top}" x2="{x}" y2="{bottom}" stroke="#e4e7eb"/>
      <text x="{x}" y="{bottom + 18.0}" text-anchor="middle">{label}</text>
      """)
  }

  for (value, label) in @flow.ticks() {
    y = @y(value)
    grid.push("""
      <line x1="{left}" y1="{pixels(y)}" x2="{right}" y2="{pixels(y)}" stroke="#e4e7eb"/>
      <text x="{left - 6.0}" y="{pixels(y + 4.0)}" text-anchor="end">{label}</text>
      """)
  }

  (width, height) = (right - left, bottom - top)
  """
    <svg viewBox="0 0 900 440" role="img" aria-label="{title}" font-size="13" fill="#333333">
    {grid}
    <svg x="{left}" y="{top}" width="{width}" height="{height}" viewBox="{left} {top} {width} {height}">{layers}</svg>
    <rect x="{left}" y="{top}" width="{width}" height="{height}" fill="none" stroke="#7b8794"/>
    <text x="{left + width / 2.0}" y="434" text-anchor="middle">Temperature (°C)</text>
    <text transform="translate(14 {top + height / 2.0}) rotate(-90)" text-anchor="middle">Heat flow (W/g)</text>
    </svg>
    """
}
