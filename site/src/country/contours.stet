// Traces contours through one scale at a time, so that no stroke crosses the scale's edge.
import ../geometry/hex { Hex }
import ../geometry/space { Point }
import ./ink { Nib, Stroke }

pub const interval = 7.5

table nib_for(level: Int) -> Nib {
  0                        => :coast
  4 or 8 or 12 or 16 or 20 => :index_contour
  else                     => :contour
}

// Cuts the scale into 24 triangles, and takes the ground to be flat within each.
pub fn trace_contours(hex: Hex, height: fn(Point) -> F64) -> List<Stroke> {
  center = hex.center().at_height(height(hex.center()))
  corners = hex.corners().map(at => at.at_height(height(at)))
  spokes = corners.map(corner => center.toward(corner, 0.5)).map(at => at.at_height(height(at)))
  var strokes = List<Stroke>()
  for side in 0..6 {
    next = (side + 1) % 6
    middle = corners[side].toward(corners[next], 0.5)
    rim = middle.at_height(height(middle))
    cross_triangle([center, spokes[side], spokes[next]], edit strokes)
    cross_triangle([rim, spokes[side], spokes[next]], edit strokes)
    cross_triangle([rim, spokes[side], corners[side]], edit strokes)
    cross_triangle([rim, spokes[next], corners[next]], edit strokes)
  }

  strokes
}

fn cross_triangle(corners: [Point], edit strokes: List<Stroke>) {
  [low, middle, high] = corners.sorted_by(corner => corner.z) else panic("not a triangle")
  for level in levels_up_to(low.z)..levels_up_to(high.z) {
    z = F64(level) * interval
    to = if z <= middle.z { crossing(low, middle, z) } else { crossing(middle, high, z) }
    strokes.push(Stroke { from: crossing(low, high, z), to, nib: nib_for(level) })
  }
}

// The number of contours at or below this height, counting the coast.
fn levels_up_to(z: F64) -> Int { ((z / interval).floor() + 1.0).to_int_clamped(0, 1000) }

fn crossing(low: Point, high: Point, z: F64) -> Point {
  low.toward(high, (z - low.z) / (high.z - low.z))
}

test "an even slope has straight contours, which reach from edge to edge" {
  strokes = trace_contours(Hex { column: 0, row: 0 }, at => at.x + 1.0)
  coast = strokes.filter(stroke => stroke.nib == :coast)
  for stroke in strokes {
    x = if stroke.nib == :coast { -1.0 } else { 6.5 }
    expect stroke.from.x.is_near(x, 0.001) and stroke.to.x.is_near(x, 0.001)
  }

  // One unit from its middle, the scale is (40 - 2) / √3 tall.
  expect coast.sum(stroke => stroke.from.distance(stroke.to)).is_near(21.939, 0.001)
  expect coast.size < strokes.size
}
