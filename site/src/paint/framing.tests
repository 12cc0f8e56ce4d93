import ../country/chart { Chart }
import ../country/land { Land }
import ../rules/skin { Skin }

test "the picture grows by 3% a moult until it's 1.6 times its size, and the figures go on" {
  (revision, scale, length) = each(
    (0, 1.0, 152.0),
    (1, 1.03, 156.56),
    (19, 1.57, 238.64),
    (20, 1.6, 243.2),
    (21, 1.6, 247.76),
    (1000, 1.6, 4712.0),
  )

  land = Land(1)
  skin = Skin(land.scales.map(it => it.hex), revision: revision)
  survey = Survey.resume(land, skin, Chart(land, revision), Point {})
  expect follow_action(Camera { size: xy(900.0, 540.0) }, survey, 1.0).scale.is_near(scale, 1.0e-9)
  expect anatomy.length_in_millimeters(revision).is_near(length, 1.0e-9)
}
