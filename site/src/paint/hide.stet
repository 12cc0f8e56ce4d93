// The bare gecko, without any ink. It's shaded once for each seed, and kept as a picture.
import browser
import ../country/anatomy { is_in_neck, nape, neck_heading }
import ../country/land { Land }
import ../country/relief { Relief }
import ../country/sheet { east, north, south, west }
import ../geometry/space { Point, xy }
import ./pens { add_polyline, blue, oval, white }

const width = east - west
const height = south - north

// The light is painted this much smaller than the picture, and blurs as it's enlarged.
const light_scale = 0.08

pub const shadow_color = "rgb(3 16 50 / 0.1)"
pub const shadow_widths = [12.0, 28.0, 48.0, 72.0]

pub type Hide { picture: OffscreenCanvas }

pub fn Hide.new(land: Land) -> Hide {
  picture = OffscreenCanvas(width, height)
  pen = picture.get_context("2d") else return Hide { picture }
  pen.translate(-west, -north)
  pen.fill_style = blue(0.2)
  pen.fill(body_path(land), :nonzero)

  pen.global_composite_operation = :source_atop
  pen.image_smoothing_quality = :high
  pen.draw_image(light_and_shade(land), west, north, width, height)
  paint_beads(pen, land)

  pen.global_composite_operation = :destination_over
  paint_shallows(pen, land)

  pen.global_composite_operation = :destination_out
  fade_into_neck(pen)
  Hide { picture }
}

pub fn Hide.paint(self, pen: CanvasRenderingContext2D) { pen.draw_image(@picture, west, north) }

fn light_and_shade(land: Land) -> OffscreenCanvas {
  picture = OffscreenCanvas(width * light_scale, height * light_scale)
  pen = picture.get_context("2d") else return picture
  pen.scale(light_scale, light_scale)
  pen.translate(-west, -north)
  for scale in land.scales.sorted_by(scale => scale.center.z) {
    pen.fill_style = blue(light_on(land.relief, scale.center))
    pen.fill(oval(scale.center, 19.0, 17.0), :nonzero)
  }

  picture
}

// The light comes from the northwest, as it does on any respectable map.
fn light_on(relief: Relief, point: Point) -> F64 {
  slope = (relief.height(point + xy(4.0, 4.0)) - relief.height(point - xy(4.0, 4.0))) / 11.0
  (0.21 + point.z * 0.0011 + slope * 0.11).clamp(0.0, 1.0)
}

// Each scale is a bead, and patches of darker ones make a leopard gecko's spots.
fn paint_beads(pen: OffscreenCanvasRenderingContext2D, land: Land) {
  for scale in land.scales {
    pen.fill_style = bead_color(is_spot(scale.center))
    pen.fill(bead(scale.center), :nonzero)
  }
}

pub fn bead(at: Point) -> Path2D { oval(at, 8.6, 7.2) }

pub fn bead_color(is_dark: Bool) -> Text {
  if is_dark { "rgb(6 28 76 / 0.2)" } else { white(0.045) }
}

pub fn is_spot(at: Point) -> Bool {
  (at.x / 29.0 + 2.0 * (at.y / 83.0).sin()).sin() * (at.y / 27.0 + 2.0 * (at.x / 71.0).sin()).sin()
    > 0.55
}

// Rubs out the body's round end and its shadow, so that the neck beneath takes over.
fn fade_into_neck(pen: OffscreenCanvasRenderingContext2D) {
  pen.scale(1, space.squash)
  pen.translate(nape.x, nape.y)
  pen.rotate(neck_heading)
  fade = pen.create_linear_gradient(-10, 0, 70, 0)
  fade.add_color_stop(0, white(0.0))
  fade.add_color_stop(1, white(1.0))
  pen.fill_style = fade
  pen.fill_rect(-10, -260, 270, 520)
}

pub fn body_path(land: Land) -> Path2D {
  body = Path2D()
  for scale in land.scales { add_polyline(body, scale.corners) }
  body
}

pub fn coast_path(land: Land) -> Path2D {
  coast = Path2D()
  for scale in land.scales {
    for side, neighbor in scale.neighbors {
      if neighbor is none and not is_in_neck(scale.center) { add_polyline(coast, scale.side(side)) }
    }
  }

  coast
}

fn paint_shallows(pen: OffscreenCanvasRenderingContext2D, land: Land) {
  coast = coast_path(land)
  pen.line_cap = :round
  pen.stroke_style = shadow_color
  for line_width in shadow_widths {
    pen.translate(2, 3)
    pen.line_width = line_width
    pen.stroke(coast)
  }
}
