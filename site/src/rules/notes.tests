import ../country/places { places }
import ../geometry/space { xy }
import ./moult { Phase }
import ./helpers { moult_now, pass, pass_until, reloaded, tick, walk_to, with_ink }

test "the notes tell the story of a mite that never moves" {
  var survey = Survey(1), headings = List<Text>()
  while survey.revision() == 0 or survey.moult.phase != :calm {
    heading = field_note(survey).heading
    if headings.last() != heading { headings.push(heading) }
    survey.tickle()
    survey.advance(tick)
  }

  expect headings[..8] == [
    "Landfall",
    "The ground has gone cloudy",
    "A headland approaches",
    "The map is being eaten",
    "Aerial survey",
    "The map is getting shorter",
    "The interior",
    "Declined",
  ]
  expect headings[headings.size - 2..] == ["Inspection", "Revised"]
  expect field_note(survey).text.contains("156.6 mm")
}

test "a place is announced by the name that's written on it" {
  var survey = Survey(1)
  walk_to(edit survey, places[2].at)
  expect field_note(survey).heading == "Cape Likewise"
  survey.use_pin()
  moult_now(edit survey)
  walk_to(edit survey, places[4].at)
  expect field_note(survey).heading == "Fifth Toe?"
}

test "the note points out a lookout for as long as the mite stands on it" {
  var survey = Survey(1)
  survey.use_pin()
  survey.tickle()
  expect lookout_note(survey) is none
  pass_until(edit survey, now => now.moult.phase == :gulping)
  expect lookout_note(survey) == "Lookout: from 1 layer up, you survey 10% further."
  walk_to(edit survey, places[2].at)
  expect lookout_note(survey) is none
}

test "the note gives the score and the verdict, and a tie isn't a new best" {
  var survey = Survey(1)
  for (scales, said) in [
    (3260, "Revision A scores 60% ADEQUATE, the best so far. "),
    (300, "Revision B scores 5% CURSORY. "),
    (3314, "Revision C scores 60% ADEQUATE. "),
    (3315, "Revision D scores 61% ADEQUATE, a new best. "),
  ] {
    survey = with_ink(survey, scales)
    survey.tickle()
    pass_until(edit survey, now => now.moult.phase == :settling)
    expect field_note(survey).text.starts_with(said)
    expect field_note(reloaded(survey)).text.starts_with(said)
  }
}

test "a waiting note offers just what would end the wait" {
  (on_gecko, on_paper) = (xy(-330.0, 330.0), xy(0.0, 300.0))
  (spot, phase, offer) = each(
    (on_gecko, Phase.calm, "Walk, use a pin or tickle"),
    (on_paper, Phase.clouding, "Walk or tickle"),
    (on_gecko, Phase.peeling, "Walk or use a pin"),
    (on_paper, Phase.peeling, "Walk"),
    (on_gecko, Phase.sailing, "Walk or hop off"),
  )

  var survey = Survey(1)
  walk_to(edit survey, spot)
  pass_until(edit survey, now => now.moult.phase == phase)
  survey = reloaded(survey)
  expect field_note(survey).text == "The country has kept your place. {offer} to go on."

  var hopped = copy survey, pinned = copy survey, tickled = copy survey
  hopped.hop()
  pinned.use_pin()
  tickled.tickle()
  expect [hopped, pinned, tickled].map(it => not it.is_waiting)
    == ["hop", "pin", "tickle"].map(word => offer.contains(word))
}

test "a given name is announced as typed for five seconds, however long ago its place was found" {
  var survey = Survey(1)
  walk_to(edit survey, places[8].at)
  pass(edit survey, each(0, 10))
  survey.rename(8, "Mount Mum")
  announced = Note {
    heading: "Mount Mum",
    text: "It rises and falls. Tides are suspected.",
    keeps_case: true,
  }

  expect field_note(survey) == announced
  pass(edit survey, 4)
  expect field_note(survey) == announced
  pass(edit survey, 2)
  expect field_note(survey).heading == "Standing orders"
  survey.rename(8, none)
  expect field_note(survey) == note("The Breathing Plain", announced.text)
}
