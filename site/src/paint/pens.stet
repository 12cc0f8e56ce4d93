// The colors of the blueprint, and the few ways in which everything on it is drawn.
import browser
import math { tau }
import ../country/anatomy { is_in_neck }
import ../country/ink { Nib, Stroke }
import ../country/lettering
import ../geometry/space { Point }

pub const paper_blue = "14 52 112"
pub const pin_red = "#ff6b57"
pub const gold = "#ffd35c"

// The blue of the gecko, from its deepest shadow at 0 to nearly white at 1.
pub fn blue(light: F64) -> Text {
  "hsl({(217.0 - light * 12.0).round()} 70% {(20.0 + light * 68.0).to_fixed(1)}%)"
}

// The color of shed skin, which is grayer.
pub fn milk(light: F64) -> Text { "hsl(211 66% {(36.0 + light * 42.0).to_fixed(1)}%)" }

pub fn cloud(cloudiness: F64) -> Text { "rgb(200 222 245 / {(cloudiness * 0.4).to_fixed(3)})" }

pub fn white(opacity: F64) -> Text { "rgb(240 248 255 / {opacity.to_fixed(3)})" }

table nib_style(nib: Nib) -> (F64, F64) {
  :contour       => (0.8, 0.62)
  :index_contour => (1.4, 0.9)
  :coast         => (2.4, 1.0)
  :lettering     => (1.35, 1.0)
}

// Strokes that are gathered into a path for each nib, which is far quicker than drawing each one.
// The contours that curl across the neck are kept `faint`, or they would seem to cut the head off.
pub type Linework { paths: List<Path2D>, faint: Path2D }

pub fn Linework.new() -> Linework {
  Linework { paths: Nib.all.map(_ => Path2D()), faint: Path2D() }
}

// `from` and `to` are where the mark's ends are now.
pub fn Linework.add(self, mark: Stroke, from: Point, to: Point) {
  is_faint = mark.nib != :lettering and is_in_neck(mark.from)
  add_line(if is_faint { @faint } else { @paths[Int(mark.nib)] }, from, to)
}

pub fn Linework.paint(self, pen: CanvasRenderingContext2D, zoom: F64, color: Text? = none) {
  for nib in Nib.all {
    (width, opacity) = nib_style(nib)

    // Lines thin more slowly than the picture shrinks, so that they still show from far off.
    stroke(pen, @paths[Int(nib)], color else white(opacity), width / zoom.sqrt())
  }

  stroke(pen, @faint, color else white(0.3), 0.8 / zoom.sqrt())
}

pub fn add_line(path: Path2D, from: Point, to: Point) {
  (start, end) = (from.projected(), to.projected())
  path.move_to(start.x, start.y)
  path.line_to(end.x, end.y)
}

pub fn add_polyline(path: Path2D, points: [Point]) {
  for n, point in points {
    seen = point.projected()
    if n == 0 { path.move_to(seen.x, seen.y) } else { path.line_to(seen.x, seen.y) }
  }
}

pub fn polyline(points: [Point]) -> Path2D {
  path = Path2D()
  add_polyline(path, points)
  path
}

pub fn polygon(points: [Point]) -> Path2D {
  path = polyline(points)
  path.close_path()
  path
}

pub fn oval(center: Point, across: F64, down: F64, angle: F64 = 0.0) -> Path2D {
  (path, seen) = (Path2D(), center.projected())
  path.ellipse(seen.x, seen.y, across, down, angle, 0, tau)
  path
}

pub fn inscription(text: Str, center: Point, angle: F64, size: F64) -> Path2D {
  path = Path2D()
  for line in lettering.write(text, center, angle, size) { add_line(path, line.from, line.to) }
  path
}

pub fn fill(pen: CanvasRenderingContext2D, path: Path2D, color: Str) {
  pen.fill_style = color
  pen.fill(path, :nonzero)
}

pub fn stroke(pen: CanvasRenderingContext2D, path: Path2D, color: Str, width: F64) {
  pen.stroke_style = color
  pen.line_width = width
  pen.stroke(path)
}
