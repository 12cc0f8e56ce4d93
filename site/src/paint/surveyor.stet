// The mite.
import browser
import ../country/anatomy
import ../geometry/space { Point, xy }
import ../rules/mite { Mite }
import ../rules/survey { Survey }
import ./pens { add_polyline, fill, gold, oval, pin_red, stroke, white }
import ./terraces { cover_of_mite }

const outline = "#4a1410"

// All of a walking mite is within this far of its middle, at life size.
const reach = 23.0

// It's drawn larger than life from far off, where it would otherwise be a speck.
fn magnification(survey: Survey, zoom: F64) -> F64 {
  max(1.0 / anatomy.visible_growth(survey.revision()), 0.85 / zoom)
}

// The mite's radius in the screen's pixels.
pub fn reach_on_screen(survey: Survey, zoom: F64) -> F64 {
  reach * magnification(survey, zoom) * zoom
}

pub fn paint_mite(pen: CanvasRenderingContext2D, survey: Survey, zoom: F64) {
  mite = survey.mite
  if mite.footing == :swallowed { return }
  if mite.steering is :bound_for(goal) {
    stroke(pen, oval(xy(goal.x, goal.y / space.squash), 7.0 / zoom, 6.0 / zoom), gold, 1.5 / zoom)
  }

  (seen, size) = (mite.at.projected(), magnification(survey, zoom))
  pen.save()
  pen.translate(seen.x, seen.y)
  pen.scale(size, size)
  cover = cover_of_mite(survey, reach)
  if not cover.is_empty() { paint_hidden_part(pen, mite, cover) }
  for layer in cover { clip_out(pen, layer) }
  fill(pen, oval(xy(1.5, 4.0), 13.0, 10.0), "rgb(3 16 50 / 0.35)")
  if mite.footing is :falling(climb) and climb < 100.0 { paint_parasol(pen) }
  if mite.footing is :spat(_, _, _) { paint_bubble(pen) }
  pen.rotate(mite.facing)
  paint_legs(pen, mite.distance_walked)
  paint_body(pen)
  pen.restore()
}

// Whatever is behind a terrace is dashed, as a draughtsman would show it. The dashes are both dark
// and pale, so that they show on a top and on a face.
fn paint_hidden_part(pen: CanvasRenderingContext2D, mite: Mite, cover: [Path2D]) {
  (hidden, lines) = (Path2D(), legs(mite.distance_walked))
  for layer in cover { hidden.add_path(layer) }
  pen.save()
  pen.clip(hidden, :nonzero)
  pen.rotate(mite.facing)
  for part in body() {
    fill(pen, part, "rgb(255 107 87 / 0.35)")
    lines.add_path(part)
  }

  pen.line_cap = :butt
  pen.set_line_dash([3, 2])
  stroke(pen, lines, outline, 2.2)
  stroke(pen, lines, white(1.0), 0.9)
  pen.restore()
}

// Keeps the rest of the mite out of this path.
fn clip_out(pen: CanvasRenderingContext2D, hole: Path2D) {
  area = oval(Point {}, reach, reach)
  pen.clip(area, :nonzero)
  area.add_path(hole)
  pen.clip(area, :evenodd)
}

fn paint_parasol(pen: CanvasRenderingContext2D) {
  stroke(pen, Path2D("M0 0V-52"), white(1.0), 1.5)
  fill(pen, Path2D("M-27-28Q0-66 27-28Q18-35 9-28Q0-35-9-28Q-18-35-27-28"), gold)
}

fn paint_bubble(pen: CanvasRenderingContext2D) {
  bubble = oval(Point {}, 26.0, 26.0)
  fill(pen, bubble, white(0.25))
  stroke(pen, bubble, white(0.9), 1.5)
}

fn legs(distance_walked: F64) -> Path2D {
  path = Path2D()
  for side in [-1.0, 1.0] {
    for pair in 0..4 {
      forward = F64(pair) - 1.5
      swing = (distance_walked / 6.0 + F64(pair) * 2.6 + side * 1.5).sin() * 2.6
      knee = xy(forward * 5.0 + swing / 2.0, side * 11.0)
      add_polyline(path, [
        xy(forward * 2.0, 0.0),
        knee,
        xy(forward * 9.0 + swing, side * (17.0 - forward.abs() * 3.0)),
      ])
    }
  }

  path
}

fn paint_legs(pen: CanvasRenderingContext2D, distance_walked: F64) {
  path = legs(distance_walked)
  stroke(pen, path, outline, 3.0)
  stroke(pen, path, "#ffb199", 1.5)
}

fn body() -> [Path2D; 2] {
  [oval(xy(8.5, 0.0), 4.2, 4.2), oval(xy(-1.5, 0.0), 9.0, 7.2)]
}

fn paint_body(pen: CanvasRenderingContext2D) {
  for part in body() {
    fill(pen, part, pin_red)
    stroke(pen, part, outline, 1.0)
  }

  fill(pen, oval(xy(-2.5, -2.5), 4.0, 2.0), white(0.45))
  for side in [-1.0, 1.0] {
    fill(pen, oval(xy(10.0, side * 2.6), 1.9, 1.9), white(1.0))
    fill(pen, oval(xy(10.6, side * 2.6), 1.0, 1.0), outline)
  }
}
