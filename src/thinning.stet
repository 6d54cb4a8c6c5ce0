// Thins a curve for display, without losing a peak or a dip.
import ./curve { Point }

// About one for each pixel of a plot's width.
pub const buckets = 800

// Splits the points into at most `buckets` runs of equal length, and thins each.
pub fn thin(points: [Point]) -> List<Point> {
  claim result.size <= 2 * buckets
  claim every kept in result { points.has(kept) }
  claim every bucket in 0..buckets { keeps_extremes(result, bucket_of(points, bucket)) }

  var kept = List<Point>()
  size = points.size.ceil_div(buckets)
  for bucket in 0..buckets {
    invariant kept.size <= 2 * bucket

    // Points are only added, so a finished bucket keeps its extremes.
    invariant every done in 0..bucket { keeps_extremes(kept, bucket_of(points, done)) }

    start = min(bucket * size, points.size)
    kept.append(extremes(points[start..min(start + size, points.size)]))
  }

  kept
}

// Returns the lowest and the highest point, in their own order.
fn extremes(bucket: [Point]) -> List<Point> {
  claim result.size <= 2 and every kept in result { bucket.has(kept) }
  claim keeps_extremes(result, bucket)

  low = bucket.find_min_by(point => point.flow.units) else return []
  high = bucket.find_max_by(point => point.flow.units) else return []
  if low == high { [bucket[low]] } else { [bucket[min(low, high)], bucket[max(low, high)]] }
}

spec fn bucket_of(points: [Point], bucket: Int) -> [Point] {
  size = (points.size + buckets - 1) / buckets
  points[(bucket * size).clamp(0, points.size)..(max(bucket + 1, 0) * size).clamp(0, points.size)]
}

spec fn keeps_extremes(kept: [Point], bucket: [Point]) -> Bool {
  bucket.size == 0
    or ((any low in kept {
      bucket.has(low) and every point in bucket { low.flow <= point.flow }
    })
      and (any high in kept {
        bucket.has(high) and every point in bucket { high.flow >= point.flow }
      }))
}

// The harm that the rule prevents: wherever a reading is, the plot reaches at least as high and as
// low within one bucket of it.
pub proof fn nothing_vanishes(points: [Point], at: Size) {
  require at < points.size

  spec reach = points.size / buckets
  spec near = points[max(at - reach, 0)..min(at + reach + 1, points.size)]
  claim any kept in thin(points) { near.has(kept) and kept.flow >= points[at].flow }
  claim any kept in thin(points) { near.has(kept) and kept.flow <= points[at].flow }

  // The reading's own bucket lies within that reach.
  spec size = (points.size + buckets - 1) / buckets
  spec bucket = at / size
  spec start = bucket * size
  spec end = min(start + size, points.size)
  prove 0 <= bucket < buckets and start <= at < end and size <= reach + 1
}
