// Where things stand, which is on the paper, on the gecko or on top of a terrace.
import ../country/land { Land, Scale }
import ../geometry/hex { Hex, pitch }
import ../geometry/space { Point, up }
import ./skin { Skin }

pub const layer_thickness = 14.0

pub fn terrace_height(layers: Int) -> F64 { F64(layers) * layer_thickness }

pub fn surface(land: Land, skin: Skin, point: Point) -> Point {
  cell = land.cell_under(point) else return point.at_height(0.0)
  point.at_height(land.relief.grounded(point).z + terrace_height(skin.height(cell)))
}

// Whether a scale with this many layers hides a mite that's `underfoot` layers up, wherever the two
// overlap in the picture.
pub fn is_in_front(scale: Scale, layers: Int, mite: Point, underfoot: Int) -> Bool {
  layers > underfoot and scale.center.y > mite.y
}

// Where a line of sight meets a scrap, on its top or its face, and how many layers up that is.
data Sighting { spot: Point, level: F64, is_top: Bool }

// The spot on top of a terrace, or of one of its steps, that shows at this point of the picture.
// It's none if a face shows there, or the ground.
pub fn top_seen_at(land: Land, skin: Skin, seen: Point) -> Point? {
  var drawn = List<Sighting>(), overhangs = List<Sighting>()
  for cell, scale in land.scales {
    if (scale.center.x - seen.x).abs() > pitch / 2.0 or skin.height(cell) == 0 { continue }
    if sighting(scale.corners, skin.height(cell), seen) is some(it) { drawn.push(it) }

    // A scale is only drawn as far as the coast, but a mite or a pin can stand on all of it.
    if scale.neighbors.any(neighbor => neighbor is none) {
      whole = scale.hex.corners().map(corner => land.relief.grounded(corner))
      if sighting(whole, skin.height(cell), seen) is some(it) and it.is_top { overhangs.push(it) }
    }
  }

  if foremost(drawn)?.is_top != true { drawn.append(overhangs) }
  nearest = try foremost(drawn)

  // It's kept just inside its scale, since the next one may be a step down.
  if nearest.is_top { nearest.spot.toward(Hex.under(nearest.spot).center(), 0.05) } else { none }
}

// Terraces are painted from the lowest layer up.
fn foremost(sightings: [Sighting]) -> Sighting? { sightings.max_by(it => (it.level, it.spot.y)) }

// What shows at a point of the picture, of a scrap that has these corners and this height.
fn sighting(corners: [Point], layers: Int, seen: Point) -> Sighting? {
  var crossings = List<Point>()
  for n, from in corners {
    to = corners[(n + 1) % corners.size]
    if (from.x <= seen.x) == (to.x <= seen.x) { continue }
    crossings.push(
      from.toward(to, (seen.x - from.x) / (to.x - from.x)) + up(terrace_height(layers))
    )
  }

  upper = try crossings.min_by(at => at.projected().y)
  lower = try crossings.max_by(at => at.projected().y)
  (top, brink) = (upper.projected().y, lower.projected().y)
  if seen.y < top { return none }
  if seen.y < brink {
    spot = upper.toward(lower, (seen.y - top) / (brink - top))
    return Sighting { spot, level: F64(layers), is_top: true }
  }

  level = F64(layers) - (seen.y - brink) / (layer_thickness * space.rise)
  if level > 0.0 { Sighting { spot: lower, level, is_top: false } } else { none }
}
