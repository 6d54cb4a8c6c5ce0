// Reads a page's plots as a chemist would, in °C and W/g, by the labels on their axes.
import server/scenarios { Reply }

// A plot rounds each place to 0.1 pixels, and so it does the labels that a value is read between.
const doubt_in_pixels = 0.15

// Somewhere that a curve is drawn through, and how far off its values may be.
pub data Place { temperature: F64, flow: F64, temperature_doubt: F64, flow_doubt: F64 }

pub fn Place.has_flow(self, flow: F64) -> Bool { (@flow - flow).abs() <= @flow_doubt }

pub fn Place.is_at(self, temperature: F64, flow: F64) -> Bool {
  (@temperature - temperature).abs() <= @temperature_doubt and @has_flow(flow)
}

// Every curve of every plot, in order.
pub fn drawn_curves(page: Reply) -> List<List<Place>> { plots(page).flat_map(plot => plot.curves) }

// The temperature of every mark, to a degree.
pub fn marks(page: Reply) -> List<F64> {
  plots(page).flat_map(plot => plot.marks).map(temperature => temperature.round())
}

pub fn labels(page: Reply) -> List<Text> {
  pieces(page.body, `class="label"`, "</text>").map(piece => Text(piece.cut_last('>').1 else ""))
}

// Whether a curve leaves zero for just these heat flows, in this order.
pub fn leaves_zero_for(curve: [Place], flows: [F64]) -> Bool {
  away = curve.filter(place => not place.has_flow(0.0))
  away.size == flows.size
    and List.filled_by(away.size, at => away[at].has_flow(flows[at])).all(it => it)
}

// The lowest and highest heat flow that each plot draws at about this temperature.
pub fn reaches(page: Reply, temperature: F64) -> List<(F64, F64)?> {
  plots(page).map(plot => {
    flows = plot.curves
      .flat_map(curve => curve)
      .filter(place => (place.temperature - temperature).abs() < 0.9)
      .map(place => place.flow)
    (try flows.min(), try flows.max())
  })
}

pub fn dips_to(page: Reply, temperature: F64, flow: F64) -> List<Bool> {
  reaches(page, temperature).map(reach => reach is some((low, _)) and (low - flow).abs() < 0.01)
}

// Returns what comes between `opening` and `closing`, wherever a text has them.
pub fn pieces(text: Str, opening: Str, closing: Str) -> List<Text> {
  text.split_text(opening).list()[1..].map(rest => Text(rest.cut_text(closing).0))
}

data Plot { curves: List<List<Place>>, marks: List<F64> }

fn plots(page: Reply) -> List<Plot> {
  pieces(page.body, `role="img"`, "Heat flow (W/g)</text>").map(svg => Plot(svg))
}

fn Plot.new(svg: Str) -> Plot {
  (grid, area) = (svg.cut_text("<svg ").0, pieces(svg, "<svg", ">")[0])
  (across, down) = (Axis(grid, "x1", "middle"), Axis(grid, "y1", "end"))
  curves = pieces(svg, `class="curve" points="`, `"`).map(points => {
    points.words().map(pair => (number(pair.cut(',').0), number(pair.cut(',').1 else "")))
  })

  pixels = curves.flat_map(curve => curve)
  expect_framed(pixels.map(it => it.0), attribute(area, "x"), attribute(area, "width"), 0.01)
  expect_framed(pixels.map(it => it.1), attribute(area, "y"), attribute(area, "height"), 0.08)
  Plot {
    curves: curves.map(curve => curve.map(((x, y)) => Place {
      temperature: across.value_at(x),
      flow: down.value_at(y),
      temperature_doubt: across.doubt(),
      flow_doubt: down.doubt(),
    })),
    marks: pieces(svg, "<circle", ">").map(circle => across.value_at(attribute(circle, "cx"))),
  }
}

// A plot's curves fill it, but for a margin on each side that's this share of their range.
fn expect_framed(pixels: [F64], start: F64, length: F64, margin: F64) {
  (some(first), some(last)) = (pixels.min(), pixels.max()) else panic("a plot has a curve")
  room = if first == last { length / 2.0 } else { length * margin / (1.0 + 2.0 * margin) }
  expect (first - start - room).abs() <= 0.05 and (start + length - last - room).abs() <= 0.05
}

data Tick { pixel: F64, value: F64 }
data Axis { first: Tick, last: Tick }

// An axis's grid lines have this coordinate, and its labels are anchored so.
fn Axis.new(grid: Str, coordinate: Str, anchor: Str) -> Axis {
  ticks = pieces(grid, "<line", "</text>").filter_map(tick => {
    label = try tick.cut_text("text-anchor=\"{anchor}\">").1
    Tick { pixel: attribute(tick, coordinate), value: number(label) }
  })

  Axis { first: ticks[0], last: ticks[ticks.size - 1] }
}

fn Axis.per_pixel(self) -> F64 { (@last.value - @first.value) / (@last.pixel - @first.pixel) }

fn Axis.value_at(self, pixel: F64) -> F64 { @first.value + (pixel - @first.pixel) * @per_pixel() }

fn Axis.doubt(self) -> F64 { doubt_in_pixels * @per_pixel().abs() }

fn attribute(tag: Str, name: Str) -> F64 { number(pieces(tag, " {name}=\"", `"`)[0]) }

fn number(text: Str) -> F64 { text.to_float() else panic("a plot has a number here") }
