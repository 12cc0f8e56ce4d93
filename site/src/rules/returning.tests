// Leaving in the middle of a moult, and coming back to it.
import ../country/seams { Strip }
import ../country/sheet
import ../geometry/space { Point, xy }
import ./helpers { expect_same_skin, moult_now, pass, pass_until, reloaded, tick, wake, walk_to }
import ./moult { Phase }
import ./saved { Saved }
import ./survey { Survey }

const on_first_strip = xy(-340.0, -69.0)
const on_last_strip = xy(-660.0, -450.0)

// It has surveyed ground on all three strips, run clear onto the paper and tickled the gecko.
fn run_clear(with_pins: Bool) -> Survey {
  var survey = Survey(3)
  for spot in [on_first_strip, on_last_strip] {
    walk_to(edit survey, spot)
    if with_pins { survey.use_pin() }
  }

  walk_to(edit survey, xy(-100.0, sheet.north + 10.0))
  expect Strip.all.all(strip => {
    inked_cells(survey).any(cell => survey.land.scales[cell].seat.strip == strip)
  })

  survey.tickle()
  survey
}

fn inked_cells(survey: Survey) -> List<Int> {
  survey.skin.plots.filter(plot => plot.patch.surveyed_at is not none).map(plot => plot.patch.cell)
}

fn markings_in_air(survey: Survey) -> List<Point> {
  ribbon = survey.ribbon()
  survey.skin.strip.flat_map(patch => {
    frame = ribbon.frame(survey.land.scales[patch.cell])
    patch.ink.map(stroke => frame.carry(stroke.from))
  })
}

fn expect_same_moment(again: Survey, survey: Survey) {
  expect_same_skin(again.skin, survey.skin)
  expect again.revision() == survey.revision() and again.moult == survey.moult
  expect again.percent_surveyed() == survey.percent_surveyed() and again.head == survey.head
  expect markings_in_air(again) == markings_in_air(survey)
}

test "a moult that's left a second into its first tear waits, and then takes each strip once" {
  var survey = run_clear(false)
  pass_until(edit survey, now => now.moult.phase == :peeling)
  pass(edit survey, 1)
  var again = reloaded(survey)
  expect_same_moment(again, survey)
  pass(edit again, 60)
  expect_same_moment(again, survey)

  wake(edit again)
  var eaten = List<Strip>(), scales_eaten = 0
  while again.moult.phase != :licking {
    in_air = again.skin.strip.size
    again.advance(tick)
    if in_air > 0 and again.skin.strip.is_empty() {
      eaten.push(again.moult.strip)
      scales_eaten += in_air
    }
  }

  expect eaten == [:near_side, :back, :far_side] and scales_eaten == 5433
  pass_until(edit again, now => now.moult.phase == :calm)
  expect again.revision() == 1
}

fn first_strip_sailing() -> Survey {
  var survey = run_clear(true)
  pass_until(edit survey, now => now.moult.phase == :sailing)
  survey
}

// A new pin holds 31 scales.
test "a save has just the ink and the scraps that there are, on the ground and in the air" {
  (drawn, survey) = (inked_cells(run_clear(true)), first_strip_sailing())
  (saved, scales) = (Saved(survey), survey.land.scales[..])
  expect saved.surveyed.map(cell => Int(cell))
    == drawn.filter(cell => scales[cell].seat.strip != :near_side)
  expect saved.scraps.size == 31 and saved.scraps.all(scrap => {
    scrap.is_surveyed and scales[scrap.cell].hex.distance_squared(survey.skin.pins[0].hex) <= 7
  })

  expect saved.strip.size == scales.count(scale => scale.seat.strip == :near_side) - 31
  expect saved.strip.all(patch => patch.is_surveyed == drawn.has(patch.cell))
}

test "a pin that the tear hadn't reached has no scrap, and can still be pulled" {
  survey = first_strip_sailing()
  var again = reloaded(survey)
  expect_same_moment(again, survey)
  expect not markings_in_air(again).is_empty()
  expect again.skin.pins.map(pin => again.skin.plots[pin.cell].layers()) == [1, 0]

  held = survey.skin.plots.filter(plot => survey.skin.pins[1].holds(plot)).map(plot => plot.patch)
  walk_to(edit again, on_last_strip)
  again.use_pin()
  pass_until(edit again, now => now.moult.phase == :sailing and now.moult.strip == :far_side)
  expect held.size == 31 and held.sum(patch => patch.ink.size) > 50
  expect held.all(
    patch => again.skin.strip.any(it => it.cell == patch.cell and it.ink == patch.ink)
  )
  expect again.skin.plots.count(plot => plot.scrap is not none) == 31
}

test "leaving in each phase comes back to that moment, or else to the next revision" {
  set_time_limit(120s)
  var survey = run_clear(true)

  // It stays by a pin, so that fresh skin is surveyed too.
  walk_to(edit survey, on_last_strip)
  var phases_left = List<Phase>()
  while survey.moult.phase != :calm {
    (again, phase) = (reloaded(survey), survey.moult.phase)
    if again.is_waiting {
      phases_left.push(phase)
      expect_same_moment(again, survey)
      expect Saved(again) == Saved(survey)
    } else {
      expect_same_skin(again.skin, survey.skin)
      expect again.moult.phase == :calm and again.revision() == 1
    }

    pass_until(edit survey, now => now.moult.phase != phase)
  }

  strip: List<Phase> = [:reaching, :peeling, :sailing, :reeling, :gulping]
  expect phases_left == strip + strip + strip
}

test "only walking, hopping off or using a pin ends the wait" {
  var survey = Survey(3)
  survey.tickle()
  pass_until(edit survey, now => now.moult.phase == :peeling)
  var on_foot = reloaded(survey), on_paper = reloaded(first_strip_sailing())
  on_foot.tickle()
  on_foot.hop()
  on_foot.steer(:still)
  on_paper.use_pin()
  expect on_foot.is_waiting and on_paper.is_waiting

  pass_until(edit survey, now => now.mite.footing is :riding(_))
  var aboard = reloaded(survey)
  aboard.hop()
  on_foot.use_pin()
  on_paper.steer(:bound_for(xy(0.0, 0.0)))
  expect not aboard.is_waiting and not on_foot.is_waiting and not on_paper.is_waiting
}

test "however often it's left before the first tear, that comes after just as much play" {
  var survey = Survey(3)
  if each(false, true) { moult_now(edit survey) }
  survey.steer(:heading(xy(0.0, -1.0)))
  var left = copy survey
  while survey.moult.phase != :peeling {
    left.steer(:heading(xy(0.0, -1.0)))
    pass(edit left, 3)
    left = reloaded(left)
    pass(edit left, 60)
    pass(edit survey, 3)
    expect_same_moment(left, survey)
  }
}

test "a tickle ends a wait before the first tear, and only a calm gecko is hurried by it" {
  var survey = Survey(3)
  survey.steer(:heading(xy(0.0, -1.0)))
  pass(edit survey, each(30, 42, 46))
  var again = reloaded(survey)
  again.tickle()
  survey.tickle()
  expect not again.is_waiting and again.moult == survey.moult
}

test "a gecko that hadn't been walked on comes back asleep, and not waiting" {
  var survey = Survey(3)
  survey.use_pin()
  survey = reloaded(survey)
  pass(edit survey, 60)
  expect survey.moult.phase == :calm and survey.percent_surveyed() == 4
}
