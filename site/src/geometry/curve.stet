// Lines that bend, kept as lists of at least two points.
import ./space { Point }

// The spot on a curve that's nearest to some point. `offset` is positive on the curve's right.
pub data Nearest { at: Point, along: F64, offset: F64 }

// Rounds off each corner, and keeps the two ends.
pub fn smoothed(points: [Point]) -> List<Point> {
  var smooth: List<Point> = [points[0]]
  for n in 1..points.size - 1 {
    smooth.push(points[n].toward(points[n - 1], 0.25))
    smooth.push(points[n].toward(points[n + 1], 0.25))
  }

  smooth.push(points[points.size - 1])
  smooth
}

// Points along the curve, `step` apart on the map.
pub fn resampled(points: [Point], step: F64) -> List<Point> {
  var spaced = List<Point>(), ahead = 0.0
  for n in 1..points.size {
    length = points[n - 1].distance(points[n])
    while ahead < length {
      spaced.push(points[n - 1].toward(points[n], ahead / length))
      ahead += step
    }

    ahead -= length
  }

  spaced
}

pub fn nearest(points: [Point], point: Point) -> Nearest {
  var best = Nearest { at: points[0], along: 0.0, offset: F64.infinity() }, walked = 0.0
  for n in 1..points.size {
    (from, to) = (points[n - 1], points[n])
    (east, south) = (to.x - from.x, to.y - from.y)
    (x, y) = (point.x - from.x, point.y - from.y)
    length = from.distance(to)
    share = ((x * east + y * south) / (length * length)).clamp(0.0, 1.0)
    (gap_x, gap_y) = (x - east * share, y - south * share)
    gap_squared = gap_x * gap_x + gap_y * gap_y
    if gap_squared < best.offset * best.offset {
      offset = gap_squared.sqrt() * (if east * y < south * x { -1.0 } else { 1.0 })
      best = Nearest { at: from.toward(to, share), along: walked + length * share, offset }
    }

    walked += length
  }

  best
}
