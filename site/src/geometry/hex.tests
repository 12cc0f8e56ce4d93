test "a point just inside any corner of a scale is on that scale" (column: i8, row: i8) {
  hex = Hex { column, row }
  for corner in hex.corners() { expect Hex.under(hex.center().toward(corner, 0.98)) == hex }
}

test "a scale shares its nth side with its nth neighbor" {
  hex = Hex { column: 3, row: -7 }
  corners = hex.corners()
  for side, neighbor in hex.neighbors() {
    middle = corners[side].toward(corners[(side + 1) % 6], 0.5)
    expect middle.distance(hex.center().toward(neighbor.center(), 0.5)) < 0.001
  }
}

test "the distance in scales agrees with the map" (column: i8, row: i8) {
  (a, b) = (Hex { column, row }, Hex { column: 2, row: 5 })
  expect (F64(a.distance_squared(b)).sqrt() * pitch).is_near(a.center().distance(b.center()), 0.001)
}
