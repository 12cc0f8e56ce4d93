// The sheet itself: its grid, its margins and the names of its seas.
import browser
import ../country/sheet { east, north, south, west }
import ../geometry/space { xy }
import ./camera { Camera }
import ./pens { add_line, inscription, polygon, stroke, white }

const seas = [
  ("THE STATIONERY SEA", xy(130.0, 620.0), -0.08, 20.0),
  ("BAY OF BIGHT", xy(20.0, 60.0), 0.0, 17.0),
  ("DEPTH 0.00 THROUGHOUT", xy(20.0, 96.0), 0.0, 9.0),
  ("FOOLSCAP OCEAN", xy(-60.0, -880.0), 0.0, 34.0),
]

// The map's units grow with the gecko, so the paper's squares shrink when they're measured in them.
pub fn paint_paper(pen: CanvasRenderingContext2D, camera: Camera, growth: F64) {
  hairline = 1.0 / camera.zoom
  square = 50.0 / growth
  stroke(pen, grid(square), white(0.05), hairline)
  stroke(pen, grid(square * 5.0), white(0.09), hairline)
  stroke(pen, margin(0.0), white(0.5), hairline)
  stroke(pen, margin(24.0), white(0.7), hairline * 2.0)
  for (name, at, angle, size) in seas {
    stroke(pen, inscription(name, at, angle, size), white(0.34), hairline)
  }
}

fn grid(step: F64) -> Path2D {
  path = Path2D()
  for x in multiples(step, west, east) { add_line(path, xy(x, north), xy(x, south)) }
  for y in multiples(step, north, south) { add_line(path, xy(west, y), xy(east, y)) }
  path
}

fn multiples(step: F64, low: F64, high: F64) -> List<F64> {
  first = (low / step).ceil()
  List.filled_by(
    (high / step - first + 1.0).floor().to_int_clamped(0, 1000),
    n => (first + F64(n)) * step,
  )
}

fn margin(gap: F64) -> Path2D {
  (left, right, top, bottom) = (west - gap, east + gap, north - gap, south + gap)
  polygon([xy(left, top), xy(right, top), xy(right, bottom), xy(left, bottom)])
}
