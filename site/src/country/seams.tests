import ./land { Land }

test "each strip begins with its own corner" {
  for strip in Strip.all {
    seat = seat_at(strip.guide()[0])
    expect seat.strip == strip and seat.along < 100.0
  }
}

test "each strip is one piece of skin" {
  land = Land(1)
  for strip in Strip.all {
    var reached = Set<Size>(), waiting: List<Size?> = [land.cell_under(strip.guide()[0])]
    while waiting.pop() is some(next) {
      cell = next else continue
      if reached.has(cell) or land.scales[cell].seat.strip != strip { continue }
      reached.add(cell)
      waiting.extend(land.scales[cell].neighbors)
    }

    expect reached.size == land.scales.count(scale => scale.seat.strip == strip)
  }
}

test "the grain says how a seat changes from one step to the next" {
  (here, step) = (xy(250.0, -120.0), xy(0.1, 0.2))
  seat = seat_at(here)
  expect seat_at(here + step).along.is_near(seat.along + seat.grain.dot(step), 0.01)
}
