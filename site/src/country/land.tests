import math
import random
import ../geometry/space { polar, xy }

test "a seed chooses the hills, and leaves the scales alone" {
  (first, second) = (Land(1), Land(2))
  expect first.relief == Relief(1) and first.relief != second.relief
  expect first.relief.hills.size > 30
  expect first.scales.map(scale => scale.hex) == second.scales.map(scale => scale.hex)
}

test "each scale is found under its own center, and none in the middle of the curl" {
  land = Land(1)
  for cell, scale in land.scales { expect land.cell_under(scale.center) == cell }
  expect land.cell_under(xy(50.0, 100.0)) is none
}

test "a walk round the first foot crosses five peninsulas" {
  land = Land(1)
  is_ashore = List.filled_by(200, step => {
    land.cell_under(xy(-330.0, 330.0) + polar(1.15 + F64(step - 100) * 0.019, 190.0)) is not none
  })

  var landings = 0
  for step in 1..200 {
    if is_ashore[step] and not is_ashore[step - 1] { landings += 1 }
  }

  expect landings == 5
}

test "no scale sticks out into the sea" {
  for scale in Land(1).scales {
    expect scale.corners.all(corner => anatomy.height(corner) > -5.0)
  }
}

// It's positive if the corners run clockwise on the map.
fn area_within(corners: [Point]) -> F64 {
  List.filled_by(corners.size, n => corners[n].cross(corners[(n + 1) % corners.size]).z).sum() / 2.0
}

// How many times the corners wind clockwise round a point.
fn windings(corners: [Point], point: Point) -> F64 {
  turns = List.filled_by(corners.size, n => {
    space.turn_between(
      (corners[n] - point).angle(),
      (corners[(n + 1) % corners.size] - point).angle(),
    )
  })

  turns.sum() / math.tau
}

test "outlines enclose just the chosen scales, however they're scattered" {
  set_time_limit(120s)
  percent = each(0, 5, 50, 80, 100)
  land = Land(percent)
  var rng = random.new(percent)
  is_chosen = land.scales.map(_ => rng.below(100) < percent)
  outlines = land.outlines(cell => is_chosen[cell])
  var area = 0.0
  for cell, scale in land.scales {
    if is_chosen[cell] { area += area_within(scale.corners) }
    if cell % 40 != 0 or scale.corners.size != 6 or scale.center.z < 10.0 { continue }
    wanted = if is_chosen[cell] { 1.0 } else { 0.0 }
    expect outlines.sum(outline => windings(outline, scale.center)).is_near(wanted, 1.0e-6)
  }

  expect outlines.sum(outline => area_within(outline)).is_near(area, 0.01)
}
