// The bare gecko, without any ink. It's shaded once for each seed, and kept as a picture.
import browser
import ../country/land { Land }
import ../country/relief { Relief }
import ../country/sheet { east, north, south, west }
import ../geometry/space { Point, ease, xy }
import ./pens { add_line, add_polyline, blue, oval, polygon, white }

const width = east - west
const height = south - north

// The light is painted this much smaller than the picture, and blurs as it's enlarged.
const light_scale = 0.08

pub type Hide { picture: OffscreenCanvas }

pub fn Hide.new(land: Land) -> Hide {
  picture = OffscreenCanvas(width, height)
  pen = picture.get_context("2d") else return Hide { picture }
  pen.translate(-west, -north)
  pen.fill_style = blue(0.2)
  pen.fill(body_path(land), :nonzero)

  pen.global_composite_operation = :source_atop
  pen.image_smoothing_quality = :high
  pen.draw_image(light_and_shade(land), west, north, width, height)
  paint_beads(pen, land)

  pen.global_composite_operation = :destination_over
  paint_shallows(pen, land)
  Hide { picture }
}

pub fn Hide.paint(self, pen: CanvasRenderingContext2D) { pen.draw_image(@picture, west, north) }

fn light_and_shade(land: Land) -> OffscreenCanvas {
  picture = OffscreenCanvas(width * light_scale, height * light_scale)
  pen = picture.get_context("2d") else return picture
  pen.scale(light_scale, light_scale)
  pen.translate(-west, -north)
  for scale in land.scales.sorted_by(scale => scale.center.z) {
    pen.fill_style = blue(light_on(land.relief, scale.center))
    pen.fill(oval(scale.center, 19.0, 17.0), :nonzero)
  }

  picture
}

// The light comes from the northwest, as it does on any respectable map.
fn light_on(relief: Relief, point: Point) -> F64 {
  slope = (relief.height(point + xy(4.0, 4.0)) - relief.height(point - xy(4.0, 4.0))) / 11.0
  (0.21 + point.z * 0.0011 + slope * 0.11).clamp(0.0, 1.0)
}

// Each scale is a bead, and patches of darker ones make a leopard gecko's spots.
fn paint_beads(pen: OffscreenCanvasRenderingContext2D, land: Land) {
  for scale in land.scales {
    at = scale.center
    spot = (at.x / 29.0 + 2.0 * (at.y / 83.0).sin()).sin()
      * (at.y / 27.0 + 2.0 * (at.x / 71.0).sin()).sin()
    pen.fill_style = if spot > 0.55 { "rgb(6 28 76 / 0.2)" } else { white(0.045) }
    pen.fill(oval(at, 8.6, 7.2), :nonzero)
  }
}

pub fn body_path(land: Land) -> Path2D {
  body = Path2D()
  for scale in land.scales { add_polyline(body, scale.corners) }
  body
}

pub fn coast_path(land: Land) -> Path2D {
  coast = Path2D()
  for scale in land.scales {
    for side, neighbor in scale.neighbors {
      if neighbor is none { add_polyline(coast, scale.side(side)) }
    }
  }

  coast
}

fn paint_shallows(pen: OffscreenCanvasRenderingContext2D, land: Land) {
  coast = coast_path(land)
  pen.line_cap = :round
  pen.stroke_style = "rgb(3 16 50 / 0.1)"
  for line_width in [12, 28, 48, 72] {
    pen.translate(2, 3)
    pen.line_width = line_width
    pen.stroke(coast)
  }
}
