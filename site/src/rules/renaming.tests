// What the mite letters once a place has been named, and what's kept of earlier lettering.
import json
import ../country/chart { Chart }
import ../country/helpers as country
import ../country/ink { Stroke }
import ../country/naming { Name, read_name }
import ../country/places { places }
import ../country/sheet
import ../geometry/space { xy }
import ./book { Plate }
import ./helpers { expect_same_skin, moult_now, pass, pass_until, reloaded, wake, walk_to }
import ./saved { Saved }
import ./survey { Survey }

const knee = 5
const plain = 8
const palm = 11

// From here there's no land in sight.
const offing = xy(-100.0, sheet.north + 10.0)

fn map_says(survey: Survey, place: Size, text: Str) -> Bool {
  ink = survey.skin.plots.flat_map(plot => (plot.scrap else plot.patch).ink)
  country.spells(ink, places[place], text)
}

fn plate_says(survey: Survey, plate: Plate, place: Size, text: Str) -> Bool {
  chart = Chart(survey.land, plate.revision)
  var ink = List<Stroke>()
  for cell, fate in plate.fates {
    if fate is :loose | :pinned {
      ink.extend(chart.ink(survey.land, cell, names: plate.names_on(cell)))
    }
  }

  country.spells(ink, places[place], text)
}

fn visit(edit survey: Survey, route: [Size]) {
  for place in route { walk_to(edit survey, places[place].at) }
}

fn revise(edit survey: Survey) {
  walk_to(edit survey, offing)
  moult_now(edit survey)
}

test "Mount Mum is lettered in each later revision, while Knee Deep goes on changing" {
  var survey = Survey(1)
  visit(edit survey, [plain])
  survey.rename(plain, "Mount Mum")
  pass(edit survey, 1)
  expect map_says(survey, plain, "THE BREATHING PLAIN")
  for (usual, knees) in [("RIB COUNTRY", "THE BEND"), ("CRICKET GROUND", "UPPER HINGE")] {
    revise(edit survey)
    visit(edit survey, [plain, knee])
    expect map_says(survey, plain, "MOUNT MUM") and not map_says(survey, plain, usual)
    expect map_says(survey, knee, knees)
  }
}

test "all twelve capitals are drawn on Palm Beach" {
  var survey = Survey(1)
  visit(edit survey, [palm])
  survey.rename(palm, read_name("abcdefghijkl"))
  revise(edit survey)
  visit(edit survey, [palm])
  expect map_says(survey, palm, "ABCDEFGHIJKL")
}

test "after an empty box, the Survey's own name is lettered again" {
  var survey = Survey(1)
  visit(edit survey, [knee])
  survey.rename(knee, read_name("Ow"))
  survey.rename(knee, read_name(each("", "   ")))
  revise(edit survey)
  visit(edit survey, [knee])
  expect map_says(survey, knee, "THE BEND")
}

test "a place that's renamed when half lettered keeps that half, and is finished in the new name" {
  var survey = Survey(1)
  visit(edit survey, [plain])
  survey.rename(plain, "AAAAAAAAAAAA")
  revise(edit survey)
  walk_to(edit survey, xy(-600.0, -600.0))
  walk_to(edit survey, places[plain].at - xy(200.0, 0.0))
  before = copy survey.skin
  survey.rename(plain, "ZZZZZZZZZZZZ")
  visit(edit survey, [plain])
  for cell, plot in before.plots {
    expect before.needs_survey(cell) or survey.skin.plots[cell] == plot
  }

  expect Saved(survey).lettering.map(it => it.names[0].name).sorted()
    == ["AAAAAAAAAAAA", "ZZZZZZZZZZZZ"]
  expect_same_skin(reloaded(survey).skin, survey.skin)
}

test "renaming in any phase of a moult changes no ground, strip, scrap or plate, even on a reload" {
  set_time_limit(120s)
  var survey = Survey(1)
  visit(edit survey, [plain])
  survey.rename(plain, "Mount Mum")
  revise(edit survey)

  // The pin saves the middle of the name, and its ends fly.
  visit(edit survey, [plain])
  survey.use_pin()
  walk_to(edit survey, offing)
  var stayed = copy survey
  moult_now(edit stayed)
  expect plate_says(stayed, stayed.book.latest[0], plain, "MOUNT MUM")
  expect plate_says(stayed, stayed.book.latest[1], plain, "THE BREATHING PLAIN")

  survey.tickle()
  while survey.moult.phase != :calm {
    phase = survey.moult.phase
    survey.rename(plain, if phase == :sailing { none } else { Name(phase.name) })
    var again = reloaded(reloaded(survey))
    expect_same_skin(again.skin, survey.skin)
    wake(edit again)
    pass_until(edit again, now => now.revision() == 2 and now.moult.phase == :calm)
    expect_same_skin(again.skin, stayed.skin)
    expect again.book == stayed.book
    pass_until(edit survey, now => now.moult.phase != phase)
  }
}

test "a save has an old name for just as long as a scrap or a plate shows it" {
  set_time_limit(120s)
  var survey = Survey(1)
  visit(edit survey, [knee, palm, plain])
  for revision in 1..=15 {
    revise(edit survey)
    for n in 0..100 { survey.rename(plain, Name("Unused {n}")) }
    survey.rename(plain, Name("Revision {revision}"))
    visit(edit survey, [plain])
    if revision <= 2 { survey.use_pin() }
  }

  // The pin was pulled after one moult, and the book has the best plate and revisions 3 to 14.
  kept = Saved(survey).lettering.sorted_by(it => it.revision).map(it => it.names[0].name)
  expect kept == ["Revision 1"] + List.filled_by(13, n => "Revision {n + 3}")
  expect not json.encode(Saved(survey)).contains("Unused")
  expect_same_skin(reloaded(survey).skin, survey.skin)
}
