// The part of a ramp from one window to the other, thinned for a plot of its own. It can't be cut
// from the whole ramp's outline, which has lost all but the tallest peak of each wider bucket.
import ./analysis { Windows }
import ./baseline { Window }
import ./curve { Point }
import ./thinning

pub data CloseUp { span: Window, points: List<Point> }

pub fn span_of(windows: Windows) -> Window {
  claim result.start == windows.lower.start and result.end == windows.upper.end

  Window { start: windows.lower.start, end: windows.upper.end }
}

pub fn CloseUp.new(ramp: [Point], span: Window) -> CloseUp {
  claim result.span == span and result.shows(ramp)

  CloseUp { span, points: thinning.thin(span.points_in(ramp)) }
}

pub spec fn CloseUp.shows(self, ramp: [Point]) -> Bool {
  readings = baseline.readings_in(ramp, @span.start, @span.end)
  readings.size <= 1 << 48 and @points == thinning.thin(readings)
}
