// The neck, which the hide fades into. It carries the body's width, beads, shadow and cloud on
// toward the head, and takes on the head's slices as it goes.
import browser
import math { pi }
import ../country/anatomy { is_in_neck, nape, neck_heading }
import ../country/land { Land }
import ../geometry/space { Point, polar, up, xy }
import ../rules/head { Pose }
import ../rules/survey { Survey }
import ./gecko { slice_color, slice_edge }
import ./hide { bead, bead_color, is_spot, shadow_color, shadow_widths }
import ./pens { add_polyline, cloud, fill, oval, polyline, stroke, white }

// This is as wide as the nape appears.
pub const neck_width = 1.78 * nape.z

const slices = 9

// The middle of the neck. It leaves the nape in line with the body, however the head is turned.
pub fn neck_line(pose: Pose, joints: Size = 13) -> List<Point> {
  root = nape.at_height(0.0)
  (ahead, behind) = (root + polar(neck_heading, 300.0), pose.skull - polar(pose.heading, 130.0))
  List.filled_by(joints, n => {
    share = F64(n) / F64(joints - 1)
    middle = ahead.toward(behind, share)
    root
      .toward(ahead, share)
      .toward(middle, share)
      .toward(middle.toward(behind.toward(pose.skull, share), share), share)
  })
}

// `cells` are the scales that lie within the neck, and `beyond` is the area round them.
pub type Neck { cells: List<Size>, beyond: Path2D }

pub fn Neck.new(land: Land) -> Neck {
  var neck = Neck { cells: [], beyond: oval(nape, 1000.0, 1000.0) }
  for cell, scale in land.scales {
    if is_in_neck(scale.center) { neck.cells.push(cell) }
    if scale.center.distance(nape) < nape.z + 30.0 { add_polyline(neck.beyond, scale.corners) }
  }

  neck
}

pub fn paint_neck(pen: CanvasRenderingContext2D, survey: Survey, zoom: F64) {
  spine = neck_line(survey.head)
  paint_shadow(pen, spine)

  // The gulp goes down the neck as a lump.
  swallowed = if survey.moult.phase == :gulping { survey.moult.progress() } else { 0.0 }
  lump = [spine[11].toward(spine[3], swallowed), spine[12].toward(spine[4], swallowed)]
  for slice in 0..slices {
    paint_slice(pen, spine, neck_width, slice, zoom)
    if swallowed > 0.0 {
      paint_slice(pen, lump, 425.0 * (pi * swallowed).sin(), slice, zoom)
    }
  }

  paint_beads(pen, neck_line(survey.head, joints: 37))
}

// The neck is cloudy for as long as the scales within it are.
pub fn Neck.paint_cloud(self, pen: CanvasRenderingContext2D, survey: Survey) {
  old_share = F64(@cells.count(cell => survey.is_old(cell))) / F64(@cells.size)
  cloudiness = survey.moult.cloudiness() * old_share
  if cloudiness == 0.0 { return }
  pen.save()
  pen.clip(@beyond, :evenodd)
  stroke_blended(pen, polyline(neck_line(survey.head)), cloud(cloudiness), cloud(0.0), neck_width)
  pen.restore()
}

// The line has one color at the nape, and changes to the other on the way to the head.
fn stroke_blended(pen: CanvasRenderingContext2D, line: Path2D, near: Str, far: Str, width: F64) {
  at = nape.at_height(0.0).projected()
  blend = pen.create_radial_gradient(at.x, at.y, 150, at.x, at.y, 450)
  blend.add_color_stop(0, near)
  blend.add_color_stop(1, far)
  pen.stroke_style = blend
  pen.line_width = width
  pen.stroke(line)
}

fn paint_shadow(pen: CanvasRenderingContext2D, spine: [Point]) {
  pen.save()
  pen.line_cap = :butt
  for width in shadow_widths {
    pen.translate(2, 3)
    stroke(pen, polyline(spine), shadow_color, neck_width + width)
  }

  pen.restore()
}

// A slice is one wide line on top of a slightly wider one, which shows as its edge.
fn paint_slice(pen: CanvasRenderingContext2D, spine: [Point], widest: F64, slice: Int, zoom: F64) {
  line = polyline(spine.map(at => at + up(F64(slice) * 7.5)))
  width = widest * (1.0 - F64(slice) / F64(slices)).sqrt()
  stroke_blended(pen, line, white(0.0), slice_edge(slice), width + 2.0 / zoom.sqrt())
  stroke(pen, line, slice_color(slice), width)
}

// There's a row of beads across each joint, so they move with the neck.
fn paint_beads(pen: CanvasRenderingContext2D, spine: [Point]) {
  (pale, dark) = (Path2D(), Path2D())
  for row in 0..spine.size - 1 {
    across = polar((spine[row + 1] - spine[row]).angle() + pi / 2.0, 1.0)
    for column in 0..15 - row % 2 {
      offset = F64(column * 20 + row % 2 * 10 - 140)
      path = if is_spot(xy(F64(row) * 18.0, offset)) { dark } else { pale }
      path.add_path(bead(spine[row] + across * offset))
    }
  }

  fill(pen, pale, bead_color(false))
  fill(pen, dark, bead_color(true))
}
