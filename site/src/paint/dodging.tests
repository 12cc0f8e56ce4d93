const screen = xy(568.0, 300.0)

const panels = [
  Rect { x: 8.0, y: 8.0, width: 416.0, height: 70.0 },
  Rect { x: 8.0, y: 150.0, width: 280.0, height: 142.0 },
]

// Where the mite shows after each of 300 frames in which the camera follows it.
fn follow(start: Point, stride: Point) -> List<Point> {
  var camera = Camera { center: start, size: screen }, dodge = Dodge(), mite = Point {}
  var shown = List<Point>()
  for _ in 0..300 {
    mite += stride
    camera.glide(Camera { center: mite, size: screen }, 0.04)
    dodge.keep_clear(edit camera, mite, 20.0, panels, 0.04)
    shown.push(mite - camera.center + screen / 2.0)
  }

  shown
}

test "a camera that comes from far off glides in, and ends clear even if the mite never stops" {
  shown =
    follow(xy(1500.0, each(-900.0, 0.0, 900.0)), xy(each(-3.0, 0.0, 3.0), each(-3.0, 0.0, 3.0)))
  expect shown[0].distance(screen / 2.0) > 1350.0
  for n in 1..shown.size { expect shown[n].distance(shown[n - 1]) < 80.0 }
  last = shown[shown.size - 1]
  expect 339.9 < last.x < 516.1 and 51.9 < last.y < 248.1 and (last.y > 129.9 or last.x > 475.9)
}

test "the camera is left alone if the mite is clear, or if nowhere is" {
  (mite, reach) = each((xy(100.0, 30.0), 20.0), (xy(-200.0, 100.0), 200.0))
  var camera = Camera { size: screen }, dodge = Dodge()
  dodge.keep_clear(edit camera, mite, reach, panels, 1.0)
  expect camera.center == Point {}
}
