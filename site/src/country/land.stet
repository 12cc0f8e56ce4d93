// The gecko divided into scales. A cell is a scale's number, which is the same for every seed.
import ./anatomy
import ./relief { Relief }
import ./seams { Seat, seat_at }
import ../geometry/hex { Hex }
import ../geometry/space { Point }

// There's a neighbor across each side, which is none where the scale meets the paper.
pub data Scale { hex: Hex, center: Point, seat: Seat, corners: List<Point>, neighbors: List<Size?> }

pub fn Scale.side(self, number: Size) -> [Point; 2] {
  [@corners[number], @corners[(number + 1) % @corners.size]]
}

pub type Land {
  pub readonly seed: Int,
  pub readonly relief: Relief,
  pub readonly scales: List<Scale>,
  cells: Map<Hex, Size>,
}

pub fn Land.new(seed: Int) -> Land {
  relief = Relief(seed)
  cells = number_the_scales()
  scales = cells.map((hex, _) => shape_scale(hex, relief, cells))
  Land { seed, relief, scales, cells }
}

pub fn Land.cell_under(self, point: Point) -> Size? { @cells.get(Hex.under(point)) }

// The outline of each stretch of the chosen scales, which runs clockwise, and of each hole in one,
// which runs the other way.
pub fn Land.outlines(self, is_chosen: fn(Size) -> Bool) -> List<List<Point>> {
  var outlines = List<List<Point>>(), walked = Set<(Size, Size)>()
  for first, scale in @scales {
    if not is_chosen(first) { continue }
    for first_side in 0..scale.corners.size {
      if scale.neighbors[first_side] is some(other) and is_chosen(other) { continue }
      var outline = List<Point>(), cell = Size(first), side = Size(first_side)
      while not walked.has((cell, side)) {
        if @scales[cell].neighbors[side] is some(other) and is_chosen(other) {
          side = @scales[other].neighbors.find(cell) else panic("scales are each other's neighbors")
          cell = other
        } else {
          walked.add((cell, side))
          outline.push(@scales[cell].corners[side])
        }

        side = (side + 1) % @scales[cell].corners.size
      }

      if not outline.is_empty() { outlines.push(outline) }
    }
  }

  outlines
}

// Spreads out from the nape, over every scale that has a corner on the animal.
fn number_the_scales() -> Map<Hex, Size> {
  var cells = Map<Hex, Size>(), seen = Set<Hex>()
  var waiting: List<Hex> = [Hex.under(anatomy.nape)]
  while waiting.pop() is some(hex) {
    if seen.has(hex) { continue }
    seen.add(hex)
    if hex.corners().any(corner => anatomy.height(corner) > 0.0) {
      cells[hex] = cells.size
      waiting.append(hex.neighbors())
    }
  }

  cells
}

// Goes round a scale's edge, and cuts off whatever part of it is offshore.
fn shape_scale(hex: Hex, relief: Relief, cells: Map<Hex, Size>) -> Scale {
  corners = hex.corners().map(corner => corner.at_height(relief.height(corner)))
  center = relief.grounded(hex.center())
  var scale = Scale { hex, center, seat: seat_at(center), corners: [], neighbors: [] }
  for side, neighbor in hex.neighbors() {
    (from, to) = (corners[side], corners[(side + 1) % 6])
    if from.z > 0.0 {
      scale.corners.push(from)
      scale.neighbors.push(cells.get(neighbor))
    }

    if (from.z > 0.0) != (to.z > 0.0) {
      scale.corners.push(from.toward(to, from.z / (from.z - to.z)))
      scale.neighbors.push(if to.z > 0.0 { cells.get(neighbor) } else { none })
    }
  }

  scale
}
