// Where things stand, which is on the paper, on the gecko or on top of a terrace.
import ../country/land { Land, Scale }
import ../geometry/hex { Hex, pitch }
import ../geometry/space { Point, up }
import ./skin { Skin }

pub const layer_thickness = 14.0

pub fn terrace_height(layers: Int) -> F64 { F64(layers) * layer_thickness }

pub fn surface(land: Land, skin: Skin, point: Point) -> Point {
  cell = land.cell_under(point) else return point.at_height(0.0)
  point.at_height(land.relief.grounded(point).z + terrace_height(skin.height(cell)))
}

// Whether a scale with this many layers hides a mite that's `underfoot` layers up, wherever the two
// overlap in the picture.
pub fn is_in_front(scale: Scale, layers: Int, mite: Point, underfoot: Int) -> Bool {
  layers > underfoot and scale.center.y > mite.y
}

// Where a line of sight meets a scrap, on its top or its face, and how many layers up that is.
data Sighting { spot: Point, level: F64, is_top: Bool }

// The spot on top of a terrace, or of one of its steps, that shows at this point of the picture.
// It's none if a face shows there, or the ground.
pub fn top_seen_at(land: Land, skin: Skin, seen: Point) -> Point? {
  scraps = scraps_in_line(land, skin, seen)
  drawn = scraps.filter_map(((scale, layers)) => sighting(scale.corners, layers, seen))
  if foremost_top(drawn) is some(spot) { return spot }

  // An overhang can't be seen, so it only counts where no top can.
  foremost_top(drawn + scraps.filter_map(((scale, layers)) => overhang(land, scale, layers, seen)))
}

// The scraps that are straight above or below a point of the picture, with their heights.
fn scraps_in_line(land: Land, skin: Skin, seen: Point) -> List<(read Scale, Int)> {
  var scraps = List<(read Scale, Int)>()
  for cell, scale in land.scales {
    if (scale.center.x - seen.x).abs() <= pitch / 2.0 and skin.height(cell) > 0 {
      scraps.push((scale, skin.height(cell)))
    }
  }

  scraps
}

// The spot that shows, unless that's on a face. Terraces are painted from the lowest layer up.
fn foremost_top(sightings: [Sighting]) -> Point? {
  nearest = try sightings.max_by(it => (it.level, it.spot.y))

  // It's kept just inside its scale, since the next one may be a step down.
  if nearest.is_top { nearest.spot.toward(Hex.under(nearest.spot).center(), 0.05) } else { none }
}

// A scale is only drawn as far as the coast, but a mite or a pin can stand on all of it. This is
// where its whole top would show, if it's on the coast.
fn overhang(land: Land, scale: Scale, layers: Int, seen: Point) -> Sighting? {
  if scale.neighbors.all(neighbor => neighbor is not none) { return none }
  whole = try sighting(scale.hex.corners().map(it => land.relief.grounded(it)), layers, seen)
  if whole.is_top { whole } else { none }
}

// What shows at a point of the picture, of a scrap that has these corners and this height.
fn sighting(corners: [Point], layers: Int, seen: Point) -> Sighting? {
  var crossings = List<Point>()
  for n, from in corners {
    to = corners[(n + 1) % corners.size]
    if (from.x <= seen.x) == (to.x <= seen.x) { continue }
    crossings.push(
      from.toward(to, (seen.x - from.x) / (to.x - from.x)) + up(terrace_height(layers))
    )
  }

  upper = try crossings.min_by(at => at.projected().y)
  lower = try crossings.max_by(at => at.projected().y)
  (top, brink) = (upper.projected().y, lower.projected().y)
  if seen.y < top { return none }
  if seen.y < brink {
    spot = upper.toward(lower, (seen.y - top) / (brink - top))
    return Sighting { spot, level: F64(layers), is_top: true }
  }

  level = F64(layers) - (seen.y - brink) / (layer_thickness * space.rise)
  if level > 0.0 { Sighting { spot: lower, level, is_top: false } } else { none }
}
