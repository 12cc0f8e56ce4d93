import ../country/sheet
import ./helpers { pass, pass_until, tick, walk_to }

test "the ground is drawn round the mite, and nowhere else" {
  var survey = Survey(1)
  pass(edit survey, 3)
  for cell, scale in survey.land.scales {
    is_in_sight = scale.center.distance(landfall) < sight
    expect survey.skin.top(cell).ink
      == (if is_in_sight { survey.chart.ink(survey.land, cell) } else { [] })
  }
}

test "the mite walks to where it's sent, and finds each place once" {
  var survey = Survey(1)
  for number in [2, 8, 2] {
    walk_to(edit survey, places[number].at)
    expect survey.mite.at.distance(places[number].at) < 20.0
  }

  // The way to the plain crosses the fourth and fifth peninsulas.
  expect survey.places_found == [2, 3, 4, 8]
}

test "the mite can cross the paper, but not the margin" {
  var survey = Survey(1)
  survey.steer(:heading(xy(-1.0, 0.0)))
  pass(edit survey, 10)
  expect survey.mite.at.x == sheet.west and survey.mite.at.z < 0.001
}

test "the gecko sleeps until it's walked on, and moults 40 seconds later" {
  var survey = Survey(1)
  pass(edit survey, 60)
  walk_to(edit survey, places[2].at)
  pass(edit survey, 38)
  expect survey.moult.phase == :calm
  pass(edit survey, 2)
  expect survey.moult.phase == :clouding
}

test "a moult leaves fresh skin on every scale, with a fresh chart to draw on it" {
  var survey = Survey(1)
  survey.tickle()
  pass_until(edit survey, now => now.moult.phase == :calm)
  expect survey.revision() == 1 and survey.skin.strip.is_empty()
  expect survey.skin.plots.all(plot => plot.patch.revision == 1)

  cell = survey.land.cell_under(survey.mite.at) else panic("the mite is at sea")
  expect survey.skin.top(cell).ink == Chart(survey.land, 1).ink(survey.land, cell)
  expect survey.skin.top(cell).ink != Chart(survey.land, 0).ink(survey.land, cell)
}

fn boarded() -> Survey {
  var survey = Survey(1)
  survey.tickle()
  pass_until(edit survey, now => now.mite.footing is :riding(_))
  survey
}

test "a mite that stays aboard is swallowed, and spat out at a place that's new to it" {
  var survey = boarded()
  pass_until(edit survey, now => now.mite.at.z > 200.0 and now.mite.at.y < 0.0)
  pass_until(edit survey, now => now.mite.footing == :swallowed)
  survey.hop()
  expect survey.mite.footing == :swallowed and survey.mite.at.distance(survey.head.mouth()) < 60.0
  pass_until(edit survey, now => now.mite.footing == :walking)
  expect survey.times_swallowed == 1 and survey.places_found == [7]
  expect survey.mite.at.distance(places[7].at) < 0.001
}

test "a mite that hops off floats down, and isn't swallowed" {
  var survey = boarded()
  pass(edit survey, each(0, 3))
  survey.hop()
  pass_until(
    edit survey,
    now => now.moult.strips_eaten == 1 and now.mite.footing is not :falling(_),
  )
  expect survey.mite.footing == :walking and survey.times_swallowed == 0
}

test "a rider walks on the strip, and never off its edge" {
  var survey = boarded()
  start = survey.mite.footing
  survey.steer(:heading(each(xy(1.0, 0.0), xy(-1.0, -1.0), xy(0.0, 1.0))))
  pass(edit survey, 3)
  :riding(spot) = survey.mite.footing else panic("it fell off")
  expect survey.mite.footing != start
  expect survey.skin.strip.any(patch => patch.cell == cell_ridden(survey.land, spot))
}

test "a mite that runs clear stays on the ground" {
  var survey = Survey(1)
  survey.tickle()
  walk_to(edit survey, xy(0.0, 300.0))
  while survey.moult.phase != :calm {
    survey.advance(tick)
    expect survey.mite.footing == :walking
  }
}
