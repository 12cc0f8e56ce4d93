// The sheet of paper that the gecko lies on. Its head is beyond the eastern margin.
import ../geometry/space { Point, xy }

pub const west = -1400.0
pub const east = 1200.0
pub const north = -1050.0
pub const south = 1050.0

// The rubber stamp waits on its pad, outside the margin.
pub const stamp_pad = xy(1580.0, 690.0)
pub const stamping_spot = xy(840.0, 830.0)
pub const stamp_height = 210.0

pub fn within_margins(point: Point) -> Point {
  Point { x: point.x.clamp(west, east), y: point.y.clamp(north, south), z: point.z }
}
