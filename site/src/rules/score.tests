import ../country/sheet
import ../geometry/space { xy }
import ./helpers { pass, pass_until, reloaded, tick, wake, walk_to }
import ./saved { Saved }
import ./survey { Survey }

fn inked_scales(survey: Survey) -> Int { survey.fates().count(fate => fate is :loose | :pinned) }

test "Surveyed never falls while its revision is pinned and eaten, and then leaves the scraps out" {
  var survey = Survey(1)
  pass(edit survey, 3)
  expect inked_scales(survey) == 271 and survey.percent_surveyed() == 4
  survey.use_pin()
  survey.tickle()
  var inked = 271
  while survey.revision() == 0 {
    expect inked_scales(survey) >= inked and not survey.fates().has(:covered)
    inked = inked_scales(survey)
    survey.advance(tick)
  }

  expect survey.fates().count(fate => fate != :covered) == 5402
}

test "a scrap that's pinned blank counts against its own revision, and not the next" {
  var survey = Survey(1)
  survey.use_pin()

  // The mite leaves before it has drawn anything.
  survey = Saved { ..Saved(survey), mite_y: sheet.north }.restore()
  survey.tickle()
  pass_until(edit survey, now => now.moult.phase == :licking)
  expect survey.fates().all(fate => fate == :blank)
  pass_until(edit survey, now => now.revision() == 1)
  expect survey.fates().count(fate => fate == :covered) == 31
}

test "a reload after each gulp keeps the eaten ink's score" {
  var survey = Survey(1)
  walk_to(edit survey, xy(-100.0, sheet.north + 10.0))
  before = survey.fates()
  survey.tickle()
  for eaten in 0..3 {
    pass_until(edit survey, now => now.moult.phase == :gulping and now.moult.strips_eaten == eaten)
    survey = reloaded(survey)
    expect survey.fates() == before and survey.percent_surveyed() == 15
    wake(edit survey)
  }
}
