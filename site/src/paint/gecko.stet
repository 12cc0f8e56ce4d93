// The gecko's head, built up in slices like an architect's contour model.
import browser
import math { pi }
import ../geometry/curve { smoothed }
import ../geometry/space { Point, ease, polar, squash, up, xy }
import ../rules/head { Pose, skull_to_mouth }
import ../rules/moult { Moult }
import ./pens { blue, fill, gold, oval, polygon, polyline, stroke, white }

const slices = 13
const slice_height = 9.5
const eye_radius = 74.0
const pupil_black = "#081633"

// The head is measured forward from the skull, and to its right. The outline begins at the back.
const crown = xy(130.0, 0.0)

const right_side = [
  xy(-120.0, 0.0), xy(-115.0, 110.0), xy(-10.0, 215.0), xy(130.0, 255.0), xy(290.0, 205.0),
  xy(460.0, 130.0), xy(565.0, 60.0),
]

const outline = smoothed(
  smoothed(smoothed(right_side.map(at => at) + right_side.reversed().map(at => xy(at.x, -at.y))))
)

pub fn head_outline(pose: Pose) -> List<Point> { outline.map(at => on_head(pose, at)) }

pub fn slice_color(slice: Int) -> Text { blue(0.18 + F64(slice) * 0.015) }

pub fn slice_edge(slice: Int) -> Text {
  white(if slice % 4 == 0 { 0.7 } else { 0.3 })
}

fn paint_slice(pen: CanvasRenderingContext2D, shape: Path2D, slice: Int, zoom: F64) {
  fill(pen, shape, slice_color(slice))
  stroke(pen, shape, slice_edge(slice), 1.0 / zoom.sqrt())
}

fn paint_spot(pen: CanvasRenderingContext2D, at: Point, number: Int) {
  radius = 9.0 + F64(number * 7 % 11)
  fill(pen, oval(at, radius, radius * squash), "rgb(6 28 76 / 0.28)")
}

pub fn paint_head(pen: CanvasRenderingContext2D, pose: Pose, moult: Moult, prey: Point, zoom: F64) {
  fill(
    pen,
    polygon(outline.map(at => on_jaw(pose, at).at_height(0.0) + xy(25.0, 35.0))),
    "rgb(3 16 50 / 0.3)",
  )
  paint_slice(pen, polygon(outline.map(at => on_jaw(pose, at))), 0, zoom)
  fill(pen, polygon(outline.map(at => on_jaw(pose, crown.toward(at, 0.9)))), "#b8456b")
  tongue = if moult.phase == :licking { tongue_line(pose, moult.progress()) } else { [] }
  paint_tongue(pen, tongue, 0)
  for slice in 0..slices {
    share = (1.0 - F64(slice) / F64(slices)).sqrt()
    ring = outline.map(at => on_head(pose, crown.toward(at, share) + up(F64(slice) * slice_height)))
    paint_slice(pen, polygon(ring), slice, zoom)
  }

  paint_spots(pen, pose)
  for side in [-1.0, 1.0] {
    fill(
      pen,
      oval(on_head(pose, Point { x: 500.0, y: side * 36.0, z: 34.0 }), 9.0, 7.0),
      pupil_black,
    )
    paint_eye(pen, on_head(pose, eye_on(side)), prey, zoom)
  }

  // The root of the tongue stays under the lip, and the rest goes over the face.
  paint_tongue(pen, tongue, 20)
}

fn eye_on(side: F64) -> Point { Point { x: 270.0, y: side * 168.0, z: 85.0 } }

fn on_head(pose: Pose, point: Point) -> Point {
  pose.skull + point.turned(pose.heading) + up(pose.gape * point.x * 0.4)
}

fn on_jaw(pose: Pose, point: Point) -> Point {
  pose.skull + point.turned(pose.heading) - up(22.0 + pose.gape * point.x * 0.15)
}

// The spots wind down from the crown, each a golden angle on from the last.
fn paint_spots(pen: CanvasRenderingContext2D, pose: Pose) {
  for n in 0..44 {
    depth = F64(n) / 52.0
    edge = outline[n * outline.size * 618 / 1000 % outline.size]
    at = crown.toward(edge, depth.sqrt()) + up((1.0 - depth) * F64(slices) * slice_height)
    paint_spot(pen, on_head(pose, at), n)
  }
}

// A gecko's pupil is a slit with four pinholes in it. It follows the mite.
fn paint_eye(pen: CanvasRenderingContext2D, center: Point, prey: Point, zoom: F64) {
  paint_slice(pen, oval(center, eye_radius + 15.0, eye_radius + 13.0), 12, zoom)
  fill(pen, oval(center, eye_radius, eye_radius), "#d99a2b")
  pupil = center + (prey - center).unit() * 14.0
  fill(pen, oval(center.toward(pupil, 0.5), eye_radius - 11.0, eye_radius - 10.0), gold)
  for ray in 0..20 {
    out = polar(F64(ray) * pi / 10.0, 1.0)
    stroke(pen, polyline([pupil + out * 26.0, center + out * 62.0]), "rgb(150 90 20 / 0.35)", 2.0)
  }

  fill(pen, oval(pupil, 8.0, 60.0), pupil_black)
  for (y, radius) in [(-42.0, 10.0), (-15.0, 14.0), (15.0, 14.0), (42.0, 10.0)] {
    fill(pen, oval(pupil + xy(0.0, y), radius, radius), pupil_black)
  }

  fill(pen, oval(center + xy(-30.0, -38.0), 15.0, 9.0, angle: -0.7), white(0.85))
}

// The tongue comes out and round the cheek, and wipes the eye twice.
fn tongue_line(pose: Pose, progress: F64) -> List<Point> {
  root = xy(skull_to_mouth - 70.0, 10.0)
  tip = eye_on(1.0) + xy(-15.0, 36.0 * (progress * 26.0).sin()) + up(20.0)
  bends = [root, xy(590.0, 150.0), xy(440.0, 240.0) + up(70.0), tip]
  line = curve.resampled(smoothed(smoothed(smoothed(bends))), 8.0)
  share = ease((progress - 0.25) / 0.2) * ease((0.97 - progress) / 0.15)
  count = (share * F64(line.size)).to_int_clamped(0, line.size)
  line[..count].map(at => on_head(pose, at) - up(35.0))
}

// Each coat begins a little before the last, so that no edge shows where the painting begins.
fn paint_tongue(pen: CanvasRenderingContext2D, line: [Point], first: Int) {
  if line.size <= first { return }
  for coat, (color, width) in [("#8f2f52", 92.0), ("#ff8fa8", 85.0), ("#e2668a", 5.0)] {
    stroke(pen, polyline(line[max(first - coat * 3, 0)..]), color, width)
  }
}
