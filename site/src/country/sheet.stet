// The sheet of paper that the gecko lies on. Its head is beyond the eastern margin.
import ../geometry/space { Point }

pub const west = -1400.0
pub const east = 1200.0
pub const north = -1050.0
pub const south = 1050.0

pub fn within_margins(point: Point) -> Point {
  Point { x: point.x.clamp(west, east), y: point.y.clamp(north, south), z: point.z }
}
