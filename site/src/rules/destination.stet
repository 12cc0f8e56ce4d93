// Where a mite that has been sent somewhere is going, and what counts as getting there.
import ../country/land { Land }
import ../geometry/space { Point }
import ./ground { top_seen_at }
import ./skin { Skin }

const near_enough = 4.0

// The ground behind a terrace shows at the same point of the picture as its top, so a top is a spot
// on the map. Any other destination is just a point of the picture.
pub type Destination = top(spot: Point) | in_picture(point: Point)

// What a walking mite makes of being sent to this point of the picture.
pub fn destination_at(point: Point, land: Land, skin: Skin) -> Destination {
  if top_seen_at(land, skin, point) is some(spot) { :top(spot) } else { :in_picture(point) }
}

pub fn Destination.way_from(self, at: Point) -> Point {
  match self {
    :top(spot) => (spot - at).at_height(0.0)
    :in_picture(point) => point - at.projected()
  }
}

// The step that ends the journey, or none if there's more than a stride to go. On a top it ends
// right on the spot, which may be at the edge of a drop. Elsewhere the mite stops where it is.
pub fn Destination.last_step(self, at: Point, stride: F64) -> Point? {
  way = @way_from(at)
  match self {
    :top(_) => if way.length() <= stride { way } else { none }
    :in_picture(_) => if way.length() <= max(stride, near_enough) { Point {} } else { none }
  }
}

// There's nowhere to stand on a terrace's face, so a point there can only be climbed past.
pub fn Destination.is_passed(self, from: Point, to: Point) -> Bool {
  :in_picture(point) = self else return false
  (before, after) = (from.projected(), to.projected())
  (after.x - point.x).abs() <= near_enough and (before.y < point.y) != (after.y < point.y)
}
