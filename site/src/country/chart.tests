import ./helpers { is_in_line, spells }

test "every name of every place fits on the gecko" {
  land = Land(1)
  for place in places {
    for name in place.names {
      for line in lettering.write(name.upper_ascii(), place.at, place.angle, place.size) {
        expect land.cell_under(line.to) is not none
      }
    }
  }
}

test "a scale's ink lies on that scale" {
  land = Land(2)
  chart = Chart(land, 0)
  for cell, scale in land.scales {
    for stroke in chart.ink(land, cell) {
      middle = stroke.from.toward(stroke.to, 0.5)
      expect land.cell_under(middle.toward(scale.center, 0.01)) == cell
    }
  }
}

fn says(chart: Chart, text: Str, center: Point, angle: F64) -> Bool {
  lettering.write(text, center, angle, figure_size).all(line => {
    chart.writing.any(marks => marks.any(mark => mark.stroke.to.distance(line.to) < 0.001))
  })
}

// The palm's baseline is 155.86 units long, at 0.032 mm each, and grows by 3% in a moult.
test "the same baseline measures slightly more after a moult" {
  land = Land(1)
  (center, angle) = (xy(-333.5, 314.0), xy(143.0, -62.0).angle())
  expect says(Chart(land, 0), "4.99 MM", center, angle)
  expect says(Chart(land, 1), "5.14 MM", center, angle)
  expect not says(Chart(land, 1), "4.99 MM", center, angle)
}

fn ink_round(land: Land, chart: Chart, at: Point, names: [Naming]) -> List<Stroke> {
  var ink = List<Stroke>()
  for cell, scale in land.scales {
    if scale.center.distance(at) < 250.0 { ink.extend(chart.ink(land, cell, names: names)) }
  }

  ink
}

fn lettered_length(ink: [Stroke]) -> F64 {
  ink.filter(stroke => stroke.nib == :lettering).sum(stroke => stroke.from.distance(stroke.to))
}

test "at every place, a given name is lettered whole, and contours keep clear of it" {
  (land, name) = (Land(1), Name(each("abcdefghijkl", "WMWMWMWMWMWM", "St. Pat 2?", "i")))
  chart = Chart(land, 0)
  for number, place in places {
    ink = ink_round(land, chart, place.at, [Naming { place: number, name }])
    expect spells(ink, place, name.upper_ascii())

    half_width = lettering.width(name, place.size) / 2.0
    contours = ink.filter(stroke => stroke.nib is :contour | :index_contour)
    expect not contours.any(stroke => is_in_line(stroke, place, half_width))
  }
}

test "the room that a shorter name leaves has all its contours, and no lettering" {
  (land, place) = (Land(1), places[7])
  chart = Chart(land, 0)
  bare = land.scales
    .filter(scale => scale.center.distance(place.at) < 250.0)
    .flat_map(scale => trace_contours(scale.hex, point => chart.height(land, point)))
  named = ink_round(land, chart, place.at, [Naming { place: 7, name: "Ow" }])
  in_room = [bare, named].map(
    ink => ink.filter(it => is_in_line(it, place, 215.0) and not is_in_line(it, place, 32.0))
  )
  expect in_room[1] == in_room[0] and not in_room[0].is_empty()
}

test "a place that's given the Survey's own name is drawn just as usual" {
  land = Land(1)
  chart = Chart(land, 0)
  usual = ink_round(land, chart, places[5].at, [])
  named = ink_round(land, chart, places[5].at, [Naming { place: 5, name: "knee deep" }])
  expect named.size == usual.size and named.all(stroke => usual.has(stroke))
}

// On this gecko, a summit is marked just beyond the end of HIP DOWNS.
const crowded_seed = 1350

test "a summit that a long name would run into isn't marked" {
  (land, place) = (Land(crowded_seed), places[6])
  chart = Chart(land, 1)
  figures = ["W", "WWWWWWWWW", "WWWWWWWWWWWW"].map(name => {
    ink = ink_round(land, chart, place.at, [Naming { place: 6, name: Name(name) }])
    lines = lettering.write(name, place.at, place.angle, place.size)
    lettered_length(ink) - lines.sum(line => line.from.distance(line.to))
  })

  expect figures[1].is_near(figures[0], 0.001) and figures[2] < figures[0] - 50.0
  long = Naming { place: 6, name: "WWWWWWWWWWWW" }
  expect spells(ink_round(land, chart, place.at, [long]), place, long.name)
}

test "the names near a scale give it the same ink as all the names would" {
  set_time_limit(120s)
  (land, name) = (Land(crowded_seed), Name(each("i", "WWWWWWWWWWWW")))
  chart = Chart(land, each(0, 1))
  all = List.filled_by(places.size, place => Naming { place, name })
  by_place = Map.of(all, given => (given.place, given.name))
  var touched = 0
  for cell in 0..land.scales.size {
    near = chart.names_near(land, cell, by_place)
    expect chart.ink(land, cell, names: near) == chart.ink(land, cell, names: all)
    touched += near.size
  }

  // Each of these has to be saved.
  expect touched < 900
}
