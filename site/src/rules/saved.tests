import ./helpers { pass, pass_until, walk_to }

fn reloaded(survey: Survey) -> Survey { json.decode<Saved>(json.encode(Saved(survey))).restore() }

fn expect_same_skin(a: Skin, b: Skin) {
  expect a.pins == b.pins
  for cell, plot in a.plots {
    expect plot.layers() == b.plots[cell].layers() and a.top(cell).ink == b.top(cell).ink
  }
}

// One pin has been through a moult, and another is new.
fn twice_pinned() -> Survey {
  var survey = Survey(3)
  survey.use_pin()
  survey.tickle()
  pass_until(edit survey, now => now.moult.phase == :calm)
  walk_to(edit survey, places[7].at)
  survey.use_pin()
  survey
}

test "a survey comes back with the same drawing, scraps and pins" {
  survey = twice_pinned()
  again = reloaded(survey)
  expect_same_skin(again.skin, survey.skin)
  expect again.revision() == 1 and again.places_found == survey.places_found
  expect again.mite.at.distance(survey.mite.at) == 0.0
}

test "leaving in the middle of a moult keeps just what staying would have" {
  var survey = twice_pinned()
  walk_to(edit survey, xy(-100.0, sheet.north + 10.0))
  survey.tickle()
  pass_until(edit survey, now => now.moult.phase == :sailing)
  again = reloaded(survey)
  pass_until(edit survey, now => now.moult.phase == :calm)
  expect_same_skin(again.skin, survey.skin)
  expect again.revision() == 2
}

test "a save that makes no sense can still be played" {
  nonsense = Saved {
    seed: -1,
    revision: 4_000_000_000,
    surveyed: [0, 0, 999_999],
    scraps: [999_999, 0, 0].map(cell => SavedScrap {
      cell,
      revision: each(0, 4_000_000_001),
      is_surveyed: true,
    }),
    pins: [999_999, 1, 2, 3, 4, 5, 6].map(cell => SavedPin { cell, revision: 7 }),
    mite_x: 1.0e300,
    mite_y: 0.0,
    places_found: [99],
    times_swallowed: 0,
  }

  var survey = nonsense.restore()
  pass(edit survey, 1)
  expect survey.skin.pins.size == 5 and survey.places_found.is_empty()
}
