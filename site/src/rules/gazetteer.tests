import ../geometry/space { xy }
import ./helpers { moult_now, pass_until, walk_to }

fn names(survey: Survey) -> List<Text> { entries(survey).filter_map(entry => entry?.name) }

test "a pinned place keeps its name, and another is renamed as soon as it's peeled" {
  var survey = Survey(1)
  walk_to(edit survey, places[5].at)
  survey.use_pin()
  walk_to(edit survey, places[8].at)
  walk_to(edit survey, xy(0.0, 300.0))
  expect names(survey) == ["Knee Deep", "The Breathing Plain"]
  pass_until(edit survey, now => now.moult.phase == :gulping)
  expect names(survey) == ["Knee Deep", "Rib Country"]
  pass_until(edit survey, now => now.moult.phase == :calm)
  expect names(survey) == ["Knee Deep", "Rib Country"]
  moult_now(edit survey)
  expect names(survey) == ["Knee Deep", "Cricket Ground"]
}

test "a place that was drawn from afar isn't listed, but one that's walked or spat to is" {
  var survey = Survey(1)
  survey.tickle()
  cape = survey.land.cell_under(places[2].at) else panic("the cape is at sea")
  pass_until(edit survey, now => now.skin.top(cape).ink.any(mark => mark.nib == :lettering))
  expect names(survey).is_empty()
  walk_to(edit survey, places[2].at)
  expect names(survey) == ["Cape Likewise"]
  pass_until(edit survey, now => now.times_swallowed == 1 and now.mite.footing == :walking)
  expect names(survey) == ["Third Toe?", "Great Dividing Ridge"]
}

test "every place can be listed" {
  survey = Survey(1)
  for number, place in places { expect entry_for(survey, number).name == place.names[0] }
}

test "a given name is listed at once and in every revision, even on a scrap, until it's taken back" {
  var survey = Survey(1)
  walk_to(edit survey, places[5].at)
  survey.use_pin()
  walk_to(edit survey, places[8].at)
  walk_to(edit survey, xy(0.0, 300.0))
  survey.rename(8, "Mount Mum")
  expect names(survey) == ["Knee Deep", "Mount Mum"]
  expect entries(survey)[8]?.remark == "It rises and falls. Tides are suspected."
  moult_now(edit survey)
  expect names(survey) == ["Knee Deep", "Mount Mum"]
  for place in [5, 8] { survey.rename(place, "Home") }
  expect names(survey) == ["Home", "Home"]
  for place in [5, 8] { survey.rename(place, none) }
  expect names(survey) == ["Knee Deep", "Rib Country"]
}
