test "every name of every place fits on the gecko" {
  land = Land(1)
  for place in places {
    for name in place.names {
      for line in lettering.write(name.upper_ascii(), place.at, place.angle, place.size) {
        expect land.cell_under(line.to) is not none
      }
    }
  }
}

test "a scale's ink lies on that scale" {
  land = Land(2)
  chart = Chart(land, 0)
  for cell, scale in land.scales {
    for stroke in chart.ink(land, cell) {
      middle = stroke.from.toward(stroke.to, 0.5)
      expect land.cell_under(middle.toward(scale.center, 0.01)) == cell
    }
  }
}

fn says(chart: Chart, text: Str, center: Point, angle: F64) -> Bool {
  lettering.write(text, center, angle, figure_size).all(line => {
    chart.writing.any(strokes => strokes.any(stroke => stroke.to.distance(line.to) < 0.001))
  })
}

// The palm's baseline is 155.86 units long, at 0.032 mm each, and grows by 3% in a moult.
test "the same baseline measures slightly more after a moult" {
  land = Land(1)
  (center, angle) = (xy(-333.5, 314.0), xy(143.0, -62.0).angle())
  expect says(Chart(land, 0), "4.99 MM", center, angle)
  expect says(Chart(land, 1), "5.14 MM", center, angle)
  expect not says(Chart(land, 1), "4.99 MM", center, angle)
}
