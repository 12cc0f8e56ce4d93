import ../geometry/space { polar }

test "a seed chooses the hills, and leaves the scales alone" {
  (first, second) = (Land(1), Land(2))
  expect first.relief == Relief(1) and first.relief != second.relief
  expect first.relief.hills.size > 30
  expect first.scales.map(scale => scale.hex) == second.scales.map(scale => scale.hex)
}

test "each scale is found under its own center, and none in the middle of the curl" {
  land = Land(1)
  for cell, scale in land.scales { expect land.cell_under(scale.center) == cell }
  expect land.cell_under(xy(50.0, 100.0)) is none
}

test "a walk round the first foot crosses five peninsulas" {
  land = Land(1)
  is_ashore = List.filled_by(200, step => {
    land.cell_under(xy(-330.0, 330.0) + polar(1.15 + F64(step - 100) * 0.019, 190.0)) is not none
  })

  var landings = 0
  for step in 1..200 {
    if is_ashore[step] and not is_ashore[step - 1] { landings += 1 }
  }

  expect landings == 5
}

test "no scale sticks out into the sea" {
  for scale in Land(1).scales {
    expect scale.corners.all(corner => anatomy.height(corner) > -5.0)
  }
}
