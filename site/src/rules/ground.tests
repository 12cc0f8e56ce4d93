import json
import ../geometry/space { xy }
import ./helpers { pass_until, reloaded, walk_to }
import ./saved { Saved }
import ./survey { Survey }

const middle_of_back = xy(-100.0, -370.0)

// How many layers above the living skin something on this scale stands.
fn height_at(land: Land, skin: Skin, cell: Size) -> Int {
  center = land.scales[cell].center
  ((surface(land, skin, center).z - center.z) / 14.0).round().to_int_clamped()
}

// The height of each step round this scale, from the middle outward.
fn steps_round(survey: Survey, cell: Size) -> List<Int> {
  middle = survey.skin.plots[cell].hex
  var steps = List<Int>()
  for plot in survey.skin.plots.sorted_by(plot => plot.hex.distance_squared(middle)) {
    height = height_at(survey.land, survey.skin, plot.patch.cell)
    if height == 0 { break }
    if steps.last() != height { steps.push(height) }
  }

  steps
}

fn plant_at(edit survey: Survey, spot: Point) -> Size {
  walk_to(edit survey, spot)
  :plant(cell) = survey.pin_choice() else panic("no pin can be planted there")
  survey.use_pin()
  cell
}

fn moult_until(edit survey: Survey, moults: Int) {
  while survey.revision() < moults {
    survey.tickle()
    pass_until(edit survey, now => now.moult.phase == :calm)
  }
}

test "an old terrace keeps its five steps" {
  set_time_limit(200s)
  var survey = Survey(1)
  cell = plant_at(edit survey, middle_of_back)
  moult_until(edit survey, 3)
  expect steps_round(survey, cell) == [3, 2, 1]
  for moults in [10, 15, 40] {
    moult_until(edit survey, moults)
    expect steps_round(survey, cell) == [10, 9, 8, 7, 6]
    expect steps_round(reloaded(survey), cell) == [10, 9, 8, 7, 6]
  }
}

// The page's first version wrote this, after 15 moults with a pin in the middle of the back.
const fifteen_moults: [u8] = embed "fifteen_moults.json"

test "an old terrace has its steps in a save from the first version" {
  survey = json.decode<Saved>(fifteen_moults).restore()
  expect steps_round(survey, survey.skin.pins[0].cell) == [10, 9, 8, 7, 6]
}
