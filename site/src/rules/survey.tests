import ../country/sheet
import ./helpers { cell_at, moult_now, pass, pass_until, terraced, tick, walk_to }
import ../country/ink { Stroke }

test "the ground is drawn round the mite, and nowhere else" {
  var survey = Survey(1)
  pass(edit survey, 3)
  for cell, scale in survey.land.scales {
    is_in_sight = scale.center.distance(landfall) < sight
    expect survey.skin.top(cell).ink
      == (if is_in_sight { survey.chart.ink(survey.land, cell) } else { [] })
  }
}

test "the mite walks to where it's sent, and finds each place once" {
  var survey = Survey(1)
  for number in [2, 8, 2] {
    walk_to(edit survey, places[number].at)
    expect survey.mite.at.distance(places[number].at) < 20.0
  }

  // The way to the plain crosses the fourth and fifth peninsulas.
  expect survey.places_found == [2, 3, 4, 8]
}

test "the mite can cross the paper, but not the margin" {
  var survey = Survey(1)
  survey.steer(:heading(xy(-1.0, 0.0)))
  pass(edit survey, 10)
  expect survey.mite.at.x == sheet.west and survey.mite.at.z < 0.001
}

test "the gecko sleeps until it's walked on, and moults 40 seconds later" {
  var survey = Survey(1)
  pass(edit survey, 60)
  walk_to(edit survey, places[2].at)
  pass(edit survey, 38)
  expect survey.moult.phase == :calm
  pass(edit survey, 2)
  expect survey.moult.phase == :clouding
}

test "a moult leaves fresh skin on every scale, with a fresh chart to draw on it" {
  var survey = Survey(1)
  moult_now(edit survey)
  expect survey.revision() == 1 and survey.skin.strip.is_empty()
  expect survey.skin.plots.all(plot => plot.patch.revision == 1)

  cell = cell_at(survey.land, survey.mite.at)
  expect survey.skin.top(cell).ink == Chart(survey.land, 1).ink(survey.land, cell)
  expect survey.skin.top(cell).ink != Chart(survey.land, 0).ink(survey.land, cell)
}

fn boarded() -> Survey {
  var survey = Survey(1)
  survey.tickle()
  pass_until(edit survey, now => now.mite.footing is :riding(_))
  survey
}

test "a mite that stays aboard is swallowed, and spat out at a place that's new to it" {
  var survey = boarded()
  pass_until(edit survey, now => now.mite.at.z > 200.0 and now.mite.at.y < 0.0)
  pass_until(edit survey, now => now.mite.footing == :swallowed)
  survey.hop()
  expect survey.mite.footing == :swallowed and survey.mite.at.distance(survey.head.mouth()) < 60.0
  pass_until(edit survey, now => now.mite.footing == :walking)
  expect survey.times_swallowed == 1 and survey.places_found == [7]
  expect survey.mite.at.distance(places[7].at) < 0.001
}

test "whichever place is the last to be found, a swallowed mite is there within ten seconds" {
  last = each(0..places.size)
  fresh = Survey(1)
  others = List.filled_by(places.size, n => Size(n)).filter(n => n != last)
  visit = Visit { findings: Findings(others, []) }
  var survey = Survey.resume(fresh.land, fresh.skin, fresh.chart, visit)
  survey.tickle()
  pass_until(edit survey, now => now.mite.footing == :swallowed)
  swallowed_at = survey.seconds
  pass_until(edit survey, now => now.mite.footing == :walking)
  expect survey.seconds - swallowed_at < 10.0 and survey.places_found == others + [Size(last)]
  expect survey.mite.at == survey.land.relief.grounded(places[last].at)
}

test "a mite that hops off floats down, and isn't swallowed" {
  var survey = boarded()
  pass(edit survey, each(0, 3))
  survey.hop()
  pass_until(
    edit survey,
    now => now.moult.strips_eaten == 1 and now.mite.footing is not :falling(_),
  )
  expect survey.mite.footing == :walking and survey.times_swallowed == 0
}

test "a rider walks on the strip, and never off its edge" {
  var survey = boarded()
  start = survey.mite.footing
  survey.steer(:heading(each(xy(1.0, 0.0), xy(-1.0, -1.0), xy(0.0, 1.0))))
  pass(edit survey, 3)
  :riding(spot) = survey.mite.footing else panic("it fell off")
  expect survey.mite.footing != start
  expect survey.skin.strip.any(patch => patch.cell == cell_ridden(survey.land, spot))
}

test "a mite that runs clear stays on the ground" {
  var survey = Survey(1)
  survey.tickle()
  walk_to(edit survey, xy(0.0, 300.0))
  while survey.moult.phase != :calm {
    survey.advance(tick)
    expect survey.mite.footing == :walking
  }
}

test "a moult takes about 64 seconds with no passenger" {
  var survey = Survey(7)
  walk_to(edit survey, xy(0.0, 300.0))
  tickled_at = survey.seconds
  moult_now(edit survey)
  expect (survey.seconds - tickled_at).is_near(64.0, 1.0) and survey.times_swallowed == 0
}

test "a mite that touches nothing is swallowed twice, and its moult takes about 75 seconds" {
  var survey = Survey(7)
  moult_now(edit survey)
  expect survey.seconds.is_near(75.0, 1.0) and survey.times_swallowed == 2
  expect survey.places_found.map(number => places[number].name(0))
    == ["Great Dividing Ridge", "Fat of the Land"]
}

test "a pin is planted and pulled on the spot, but not on the paper or in the air" {
  var survey = Survey(1)
  survey.use_pin()
  expect survey.pin_choice() == :pull(0)
  survey.use_pin()
  expect survey.skin.pins.is_empty()
  walk_to(edit survey, xy(0.0, 300.0))
  expect survey.pin_choice() == :nothing_to_pin and boarded().pin_choice() == :nothing_to_pin
}

test "a mite that stays by its pin is left on top of a terrace" {
  var survey = Survey(1)

  // This is far enough inland that the coast cuts nothing off the terrace.
  walk_to(edit survey, xy(-100.0, -370.0))
  pass(edit survey, 1)
  start = survey.mite.at
  survey.use_pin()
  for _ in 0..3 { moult_now(edit survey) }

  // A disc of scales has 31 within √7 of its middle, 55 within √13, and 85 within √21.
  expect [1, 2, 3].map(n => survey.skin.plots.count(plot => plot.layers() >= n)) == [85, 55, 31]
  expect survey.mite.at.distance(start) == 0.0 and survey.mite.at.z.is_near(start.z + 42.0, 0.001)
}

test "a terrace widens for five moults, and rises for ten" {
  var survey = Survey(1), widths = List<Int>(), heights = List<Int>()
  walk_to(edit survey, xy(-100.0, -370.0))
  pass(edit survey, 1)
  start = survey.mite.at
  survey.use_pin()
  for _ in 0..12 {
    moult_now(edit survey)
    widths.push(survey.skin.plots.count(plot => plot.layers() > 0))
    heights.push((survey.mite.at.z - start.z).round().to_int_clamped())
  }

  expect widths == [31, 55, 85, 121, 163, 163, 163, 163, 163, 163, 163, 163]
  expect heights == [14, 28, 42, 56, 70, 84, 98, 112, 126, 140, 140, 140]
}

// Every stroke that can be seen on the gecko, scale by scale.
fn drawing(survey: Survey) -> List<List<Stroke>> {
  List.filled_by(survey.land.scales.size, cell => survey.skin.top(cell).ink)
}

test "the three strips carry off a whole drawing, all but its pinned scraps" {
  var survey = Survey(each(1, 2))
  for place in places {
    walk_to(edit survey, place.at)
    if place.size > 15.0 { survey.use_pin() }
    if survey.seconds > 25.0 { break }
  }

  // Nothing can be surveyed from the northern margin.
  walk_to(edit survey, xy(-100.0, sheet.north + 10.0))
  expect survey.moult.phase is :calm | :clouding
  before = drawing(survey)
  var flown = List.filled(before.size, List<Stroke>())
  for _ in 0..3 {
    pass_until(edit survey, now => now.moult.phase == :reeling)
    for patch in survey.skin.strip { flown[patch.cell].extend(patch.ink) }
    pass_until(edit survey, now => now.moult.phase == :gulping)
  }

  after = drawing(survey)
  for cell, ink in before { expect flown[cell] + after[cell] == ink }
  expect flown.sum(ink => ink.size) > 5000 and after.sum(ink => ink.size) > 200
}

test "a mite that's sent beyond the margin stops there" {
  var survey = Survey(1)
  walk_to(edit survey, xy(-300.0, 2000.0))
  expect survey.mite.at.y == sheet.south
}

test "the ground that a strip came from stays blank while it flies" {
  survey = boarded()
  expect survey.skin.strip.all(patch => survey.skin.top(patch.cell).ink.is_empty())
}

test "a pin that's planted in fresh skin saves the old drawing beside it" {
  var survey = Survey(1)
  survey.tickle()
  walk_to(edit survey, xy(-100.0, 0.0))
  pass_until(edit survey, now => now.moult.phase == :gulping)

  // The near side has gone, and this is on its edge with the back.
  scales = survey.land.scales
  edge = scales
      .filter(scale => {
        scale.seat.strip == :near_side
          and scale.neighbors.any(it => it is some(other) and survey.is_old(other))
      })
      .min_by(scale => scale.center.distance(survey.mite.at).to_int_clamped())
    else panic("no edge")
  walk_to(edit survey, edge.center)
  survey.use_pin()
  beside = edge.neighbors.filter_map(it => it).filter(cell => survey.is_old(cell))
  before = beside.flat_map(cell => survey.skin.top(cell).ink)
  expect not survey.is_old(survey.skin.pins[0].cell) and not before.is_empty()

  pass_until(edit survey, now => now.moult.phase == :calm)
  expect beside.all(cell => survey.skin.plots[cell].layers() == 1)
  expect beside.flat_map(cell => survey.skin.top(cell).ink) == before
}

// A blank survey, with the mite somewhere east of a pin that has been through this many moults.
fn by_terrace(moults: Size, east_of_pin: F64) -> Survey {
  land = Land(1)
  pin = land.scales[cell_at(land, xy(-200.0, -330.0))].center
  visit = Visit { spot: pin + xy(east_of_pin, 0.0) }
  Survey.resume(land, terraced(land, pin, moults), Chart(land, moults), visit)
}

// After fifteen moults the outer step has eleven layers, but it's drawn six high.
test "a mite surveys a tenth further for each layer that its step is drawn at, and inks no scrap" {
  (moults, east_of_pin, range) = each(
    (1, 3.0, 220.0),
    (3, 3.0, 260.0),
    (3, 83.0, 220.0),
    (3, 103.0, 200.0),
    (10, 3.0, 400.0),
    (15, 3.0, 400.0),
    (15, 123.0, 320.0),
  )

  var survey = by_terrace(moults, east_of_pin)
  pass(edit survey, 3)
  for cell, plot in survey.skin.plots {
    is_in_sight = survey.land.scales[cell].center.distance(survey.mite.at) < range
    expect (survey.skin.top(cell).surveyed_at is not none) == (is_in_sight and plot.scrap is none)
  }

  expect places[7].at.distance(survey.mite.at) < range and survey.places_found.is_empty()
}
