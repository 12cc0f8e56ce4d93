// The gecko divided into scales. A cell is a scale's number, which is the same for every seed.
import ./anatomy
import ./relief { Relief }
import ../geometry/hex { Hex }
import ../geometry/space { Point, xy }

// A neighbor is none where the scale meets the paper.
pub data Scale { hex: Hex, center: Point, corners: List<Point>, neighbors: List<Size?> }

pub type Land {
  pub readonly seed: Int,
  pub readonly relief: Relief,
  pub readonly scales: List<Scale>,
  cells: Map<Hex, Size>,
}

pub fn Land.new(seed: Int) -> Land {
  relief = Relief(seed)
  cells = number_the_scales()
  scales = cells.map((hex, _) => Scale {
    hex,
    center: relief.grounded(hex.center()),
    corners: hex.corners().map(corner => ashore(corner, relief)),
    neighbors: hex.neighbors().map(neighbor => cells.get(neighbor)),
  })

  Land { seed, relief, scales, cells }
}

pub fn Land.cell_under(self, point: Point) -> Size? { @cells.get(Hex.under(point)) }

// Spreads out from the nape, over every scale that has a corner on the animal.
fn number_the_scales() -> Map<Hex, Size> {
  var cells = Map<Hex, Size>(), seen = Set<Hex>()
  var waiting: List<Hex> = [Hex.under(anatomy.nape)]
  while waiting.pop() is some(hex) {
    if seen.has(hex) { continue }
    seen.add(hex)
    if hex.corners().any(corner => anatomy.height(corner) > 0.0) {
      cells[hex] = cells.size
      waiting.append(hex.neighbors())
    }
  }

  cells
}

// Sets a corner on the ground. One that's offshore is first slid uphill to the coast.
fn ashore(corner: Point, relief: Relief) -> Point {
  height = relief.height(corner)
  if height >= 0.0 { return corner.at_height(height) }
  slope = xy(
    anatomy.height(corner + xy(1.0, 0.0)) - height,
    anatomy.height(corner + xy(0.0, 1.0)) - height,
  )
  corner + slope.unit() * min(-height / slope.length(), 20.0)
}
