// Skin is made of six-sided scales, and it only ever tears between them.
import math { tau }
import ./space { Point, polar, xy }

// The distance between the centers of two scales that touch, in the map's units.
pub const pitch = 20.0
const row_height = pitch * 3.0.sqrt() / 2.0
const corner_radius = pitch / 3.0.sqrt()

// These go clockwise from the east. Side n of a scale runs from corner n to corner n + 1.
const steps = [(1, 0), (0, 1), (-1, 1), (-1, 0), (0, -1), (1, -1)]

// This is far beyond the edge of the sheet, and keeps distances from overflowing.
const farthest = 10_000
type Coordinate = Int where -farthest <= it <= farthest

// Each row is set half a scale to the east of the one above it.
pub data Hex { column: Coordinate, row: Coordinate }

pub fn Hex.center(self) -> Point {
  xy((F64(@column) + F64(@row) / 2.0) * pitch, F64(@row) * row_height)
}

pub fn Hex.corners(self) -> List<Point> {
  List.filled_by(6, n => @center() + polar((F64(n) - 0.5) * tau / 6.0, corner_radius))
}

pub fn Hex.neighbors(self) -> List<Hex> {
  steps.map(((east, south)) => Hex { column: @column + east, row: @row + south })
}

// The square of the distance between two centers, counted in scales, which is a whole number.
pub fn Hex.distance_squared(self, other: Hex) -> Int {
  (east, south) = (@column - other.column, @row - other.row)
  east * east + east * south + south * south
}

pub fn Hex.under(point: Point) -> Hex {
  row = (point.y / row_height).floor().to_int_clamped(-farthest, farthest - 1)
  (above, below) = (nearest_in_row(point, row), nearest_in_row(point, row + 1))
  if above.center().distance(point) <= below.center().distance(point) { above } else { below }
}

fn nearest_in_row(point: Point, row: Int) -> Hex {
  Hex {
    column: (point.x / pitch - F64(row) / 2.0).round().to_int_clamped(-farthest, farthest),
    row,
  }
}
