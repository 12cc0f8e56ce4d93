// Which part of the picture is on the screen.
import ../geometry/space { Point, xy }

// `zoom` is in CSS pixels for each of the picture's units, and `size` is the canvas's size in
// them.
pub data Camera {
  center: Point = Point {},
  zoom: F64 = 1.0,
  size: Point = Point { x: 1.0, y: 1.0 },
}

pub fn Camera.point_under(self, x: F64, y: F64) -> Point {
  @center + (xy(x, y) - @size / 2.0) / @zoom
}

pub fn Camera.can_see(self, point: Point, margin: F64) -> Bool {
  (point.x - @center.x).abs() < @size.x / 2.0 / @zoom + margin
    and (point.y - @center.y).abs() < @size.y / 2.0 / @zoom + margin
}

// The camera that just shows a box of this size.
pub fn Camera.framing(self, center: Point, box: Point) -> Camera {
  Camera { center, zoom: min(@size.x / box.x, @size.y / box.y), size: @size }
}

// Eases the width of the view at the same rate as its center, so that whatever is in sight at both
// ends of the move stays in sight all through it.
pub fn Camera.glide(edit self, goal: Camera, share: F64) {
  @center = @center.toward(goal.center, share)
  @zoom = 1.0 / space.mix(1.0 / @zoom, 1.0 / goal.zoom, share)
}

test "a framed box reaches the edge of the screen" {
  camera = Camera { size: xy(800.0, 600.0) }.framing(xy(10.0, 20.0), xy(400.0, 100.0))
  expect camera.point_under(800.0, 0.0) == xy(210.0, -130.0)
  expect camera.can_see(xy(215.0, 20.0), 10.0) and not camera.can_see(xy(215.0, 20.0), 0.0)
}
