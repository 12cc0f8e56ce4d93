import random
import ../country/chart { Chart }
import ../country/land { Land }
import ../rules/helpers { bare_skin }
import ../rules/survey { Visit }

test "the picture grows by 3% a moult until it's 1.6 times its size, and the figures go on" {
  (revision, zoom, length) = each(
    (0, 1.0, 152.0),
    (1, 1.03, 156.56),
    (19, 1.57, 238.64),
    (20, 1.6, 243.2),
    (21, 1.6, 247.76),
    (1000, 1.6, 4712.0),
  )

  land = Land(1)
  skin = bare_skin(land, revision: revision)
  survey = Survey.resume(land, skin, Chart(land, revision), Visit { spot: Point {} })
  expect follow_action(Camera { size: xy(900.0, 540.0) }, survey, 1.0).zoom.is_near(zoom, 1.0e-9)
  expect anatomy.length_in_millimeters(revision).is_near(length, 1.0e-9)
}

test "zooming out never makes the picture larger, in any view or window, or at any point of a moult" {
  set_time_limit(120s)
  var survey = Survey(1), chosen = View(false), rng = random.new(1)
  survey.tickle()
  while survey.moult.phase != :calm {
    survey.advance(0.05)
    camera = Camera { size: xy(320.0 + rng.float() * 1600.0, 300.0 + rng.float() * 800.0) }
    if rng.below(4) == 0 { chosen.switch() }
    (before, factor) = (chosen.goal(camera, survey), 0.5 + rng.float())
    chosen.zoom_by(factor)
    if factor <= 1.0 { expect chosen.goal(camera, survey).zoom <= before.zoom }
  }
}
