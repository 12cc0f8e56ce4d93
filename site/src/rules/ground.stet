// Where things stand, which is on the paper, on the gecko or on top of a terrace.
import ../country/land { Land }
import ../geometry/space { Point }
import ./skin { Skin }

pub const layer_thickness = 14.0

pub fn terrace_height(layers: Int) -> F64 { F64(layers) * layer_thickness }

pub fn surface(land: Land, skin: Skin, point: Point) -> Point {
  cell = land.cell_under(point) else return point.at_height(0.0)
  point.at_height(land.relief.grounded(point).z + terrace_height(skin.height(cell)))
}
