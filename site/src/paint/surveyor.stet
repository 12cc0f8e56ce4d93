// The mite.
import browser
import ../geometry/space { Point, up, xy }
import ../rules/mite { Mite }
import ./pens { add_polyline, fill, gold, oval, pin_red, stroke, white }

const outline = "#4a1410"

// It's drawn larger than life from far off, where it would otherwise be a speck.
pub fn paint_mite(pen: CanvasRenderingContext2D, mite: Mite, growth: F64, scale: F64) {
  if mite.footing == :swallowed { return }
  if mite.steering is :bound_for(goal) {
    stroke(
      pen,
      oval(xy(goal.x, goal.y / space.squash), 7.0 / scale, 6.0 / scale),
      gold,
      1.5 / scale,
    )
  }

  (seen, size) = (mite.at.projected(), max(1.0 / growth, 0.85 / scale))
  pen.save()
  pen.translate(seen.x, seen.y)
  pen.scale(size, size)
  fill(pen, oval(xy(1.5, 4.0), 13.0, 10.0), "rgb(3 16 50 / 0.35)")
  if mite.footing is :falling(climb) and climb < 100.0 { paint_parasol(pen) }
  if mite.footing is :spat(_, _, _) { paint_bubble(pen) }
  pen.rotate(mite.facing)
  paint_legs(pen, mite.distance_walked)
  paint_body(pen)
  pen.restore()
}

fn paint_parasol(pen: CanvasRenderingContext2D) {
  stroke(pen, Path2D("M0 0V-52"), white(1.0), 1.5)
  fill(pen, Path2D("M-27-28Q0-66 27-28Q18-35 9-28Q0-35-9-28Q-18-35-27-28"), gold)
}

fn paint_bubble(pen: CanvasRenderingContext2D) {
  bubble = oval(Point {}, 26.0, 26.0)
  fill(pen, bubble, white(0.25))
  stroke(pen, bubble, white(0.9), 1.5)
}

fn paint_legs(pen: CanvasRenderingContext2D, distance_walked: F64) {
  legs = Path2D()
  for side in [-1.0, 1.0] {
    for pair in 0..4 {
      forward = F64(pair) - 1.5
      swing = (distance_walked / 6.0 + F64(pair) * 2.6 + side * 1.5).sin() * 2.6
      knee = xy(forward * 5.0 + swing / 2.0, side * 11.0)
      add_polyline(legs, [
        xy(forward * 2.0, 0.0),
        knee,
        xy(forward * 9.0 + swing, side * (17.0 - forward.abs() * 3.0)),
      ])
    }
  }

  stroke(pen, legs, outline, 3.0)
  stroke(pen, legs, "#ffb199", 1.5)
}

fn paint_body(pen: CanvasRenderingContext2D) {
  for part in [oval(xy(8.5, 0.0), 4.2, 4.2), oval(xy(-1.5, 0.0), 9.0, 7.2)] {
    fill(pen, part, pin_red)
    stroke(pen, part, outline, 1.0)
  }

  fill(pen, oval(xy(-2.5, -2.5), 4.0, 2.0), white(0.45))
  for side in [-1.0, 1.0] {
    fill(pen, oval(xy(10.0, side * 2.6), 1.9, 1.9), white(1.0))
    fill(pen, oval(xy(10.6, side * 2.6), 1.0, 1.0), outline)
  }
}
