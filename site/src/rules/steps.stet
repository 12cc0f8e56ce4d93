// How high each step of a terrace may rise. A step is a stretch of scraps that one moult left. It's
// all worked out from the scraps, since their pins may be long gone.
import ../country/land { Land }
import ../geometry/hex { Hex }
import ./skin { Ceiling, Plot, reach_squared, tallest_terrace }

// A pin's first moult saves ring 0, and each one after it adds another, up to this one.
const last_ring = 4

data Scrap { cell: Size, hex: Hex, revision: Size }

// Each step stops a layer below the one that it grew from, or the lowest of several. After a step
// of one layer, they begin again from the top. Newer scraps don't count, so a ceiling never
// changes.
pub fn ceilings(land: Land, plots: [Plot]) -> List<Ceiling> {
  claim result.size == plots.size

  oldest_first = List
    .filled_by(plots.size, cell => Size(cell))
    .filter_map(cell => scrap_on(plots, cell))
    .sorted_by(scrap => scrap.revision)
  var steps_down = List.filled(plots.size, 0), seen = Set<Size>()
  for scrap in oldest_first {
    if seen.has(scrap.cell) { continue }
    step = step_round(land, plots, scrap, edit seen)
    older =
      step.flat_map(it => scraps_beside(land, plots, it)).filter(it => it.revision < scrap.revision)
    count = if older.max_by(it => (it.revision, steps_down[it.cell])) is some(last) {
      steps_down[last.cell] + 1
    } else if middle_of(step, plots, oldest_first) is some(middle) {
      steps_down[middle.cell] + scrap.revision - middle.revision
    } else {
      0
    }

    for part in step { steps_down[part.cell] = count % tallest_terrace }
  }

  steps_down.map(count => Ceiling(tallest_terrace - count))
}

fn scrap_on(plots: [Plot], cell: Size) -> Scrap? {
  Scrap { cell, hex: plots[cell].hex, revision: try plots[cell].scrap?.revision }
}

fn scraps_beside(land: Land, plots: [Plot], scrap: Scrap) -> List<Scrap> {
  land.scales[scrap.cell].neighbors.filter_map(cell => scrap_on(plots, try cell))
}

fn step_round(land: Land, plots: [Plot], first: Scrap, edit seen: Set<Size>) -> List<Scrap> {
  var step = List<Scrap>(), waiting: List<Scrap> = [first]
  while waiting.pop() is some(scrap) {
    if scrap.revision != first.revision or seen.has(scrap.cell) { continue }
    seen.add(scrap.cell)
    step.push(scrap)
    waiting.append(scraps_beside(land, plots, scrap))
  }

  step
}

// A step that touches no older one is the top of a terrace, or else a piece that a pin saved across
// the paper, as on the next toe. This finds the scrap where a pin would best account for it.
fn middle_of(step: [Scrap], plots: [Plot], oldest_first: [Scrap]) -> Scrap? {
  nearby = plots.filter_map(plot => {
    is_near = plot.hex.distance_squared(step[0].hex) <= 2 * 2 * reach_squared(last_ring)
    if is_near { (plot.hex, plot.scrap?.revision) } else { none }
  })

  oldest_first
    .filter(middle => step.all(it => middle.ring_of(it.hex) == Int(it.revision) - middle.revision))
    .min_by(middle => middle.misfits(nearby, step[0].revision))
}

// How many moults a pin in this scrap would have to survive, before it held that scale.
fn Scrap.ring_of(self, hex: Hex) -> Int? {
  distance = @hex.distance_squared(hex)
  for ring in 0..=last_ring {
    if distance <= reach_squared(ring) { return ring }
  }

  none
}

// Counts the scales that a pin in this scrap would have left otherwise, by that revision's moult.
// Those in a ring that it was just adding come second, since it may have been pulled partway.
fn Scrap.misfits(self, scales: [(Hex, Size?)], revision: Size) -> (Int, Int) {
  var within = 0, at_edge = 0
  for (hex, saved) in scales {
    ring = @ring_of(hex) else continue
    due = @revision + ring
    if due > revision or (saved is some(it) and it == due) { continue }
    if ring > 0 and due == revision { at_edge += 1 } else { within += 1 }
  }

  (within, at_edge)
}
