// How terraces look, and how the mite does on one or behind it.
import random
import test_tabs { BrowserTab, css, wait }
import ./geometry/space { Point, polar, xy }
import ./helpers { hold, open_saved, sheet, store_save }
import ./pixels { Pixel, Row, cross_section }
import ./rules/helpers as rules
import ./rules/ground { surface }
import ./rules/saved { Saved }
import ./rules/survey { Survey }

with test_tabs

type Look = solid | faint | missing

// The camera has to have come to rest, with the mite's body in the middle of the screen.
fn look_of_mite(tab: BrowserTab) -> Look {
  body = [(-2.0, 0.0), (0.0, -2.0), (0.0, 2.0), (2.0, 0.0)].map(
    ((x, y)) => tab.color_at(sheet, 450.5 + x, 270.5 + y)
  )
  if body.any(it => (it.r, it.g, it.b) == (255, 107, 87)) { return :solid }

  // Nothing in the blueprint has more red than green.
  if body.any(it => it.r > it.g) { :faint } else { :missing }
}

test "a mite that walks off the back of a terrace can be made out, and doesn't look to be on it" {
  set_time_limit(200s)
  tab = open_saved(Saved(rules.pinned_for(7, [xy(-192.0, 301.0)], 10)))
  wait(1s)
  expect look_of_mite(tab) == :solid
  expect tab.is_visible("Pull pin") and tab.has_text(css(".field-note"), "from 10 layers up")

  tab.set_frame_rate(10)
  wait(500ms)
  hold(tab, "up", 700ms)
  tab.set_frame_rate(2)
  wait(3s)
  expect not tab.is_visible("Pull pin") and not tab.has_text(css(".field-note"), "Lookout")
  expect look_of_mite(tab) == :faint

  // The top of the terrace is right where the mite shows.
  tab.point_at(sheet, 450.0, 272.0)
  tab.pointer_down()
  tab.pointer_up()
  wait(4s)
  expect look_of_mite(tab) == :solid
  expect tab.is_visible("Pull pin") and tab.has_text(css(".field-note"), "from 10 layers up")
}

// Whether a terrace in front rises well above this spot in the picture, across the mite's body.
fn is_well_hidden(survey: Survey, spot: Point) -> Bool {
  seen = surface(survey.land, survey.skin, spot).projected()
  [-4.0, 0.0, 4.0].all(east => {
    List.filled_by(80, n => spot + xy(east, F64(n) * 2.0)).any(at => {
      is_scrap = survey.land.cell_under(at) is some(cell) and survey.skin.height(cell) > 0
      is_scrap
        and survey.land.relief.height(at) > 4.0
        and surface(survey.land, survey.skin, at).projected().y < seen.y - 6.0
    })
  })
}

test "wherever the mite stands among terraces, it's solid in plain view and faint behind one" {
  set_time_limit(300s)
  pins = [xy(-192.0, 301.0), xy(-330.0, 150.0), xy(-310.0, -287.0), xy(-100.0, -560.0)]
  survey = rules.pinned_for(7, pins, 8)
  tab = open_saved(Saved(survey))
  var rng = random.new(1), tried = 0
  while tried < 16 {
    spot = pins[tried / 4] + polar(rng.float() * 6.3, rng.float() * 220.0)
    wanted: Look = if tried % 2 == 0 { :faint } else { :solid }
    is_suitable = if wanted == :faint {
      is_well_hidden(survey, spot)
    } else {
      rules.is_in_plain_view(survey.land, survey.skin, spot)
    }

    if not is_suitable { continue }
    moved = Saved { ..Saved(survey), mite_x: spot.x, mite_y: spot.y }
    store_save(tab, moved)
    tab.reload()
    wait(1s)
    expect (spot, look_of_mite(tab)) == (spot, wanted)
    tried += 1
  }
}

// This crosses the terrace's steps and its ink. It passes below the mite, which faces another way
// after a reload.
const across_terrace = Row { first: Pixel { x: 330, y: 320 }, count: 80, spacing: 3 }

test "after a walk at any zoom, a terrace looks just as it does after a reload there" {
  set_time_limit(300s)
  tab = open_saved(Saved(rules.pinned_for(7, [xy(-100.0, -370.0)], 10)))
  wait(1s)
  var before = cross_section(tab, across_terrace)
  for zoom, way in ["left", "right", "down"] {
    if zoom > 0 { tab.press("+") }
    wait(6s)
    tab.set_frame_rate(10)
    hold(tab, way, 500ms)
    tab.set_frame_rate(2)
    wait(6s)
    kept = cross_section(tab, across_terrace)

    tab.reload()
    for _ in 0..zoom { tab.press("+") }
    wait(6s)

    // Kept pixels may rest a tenth of a pixel out, which changes a line's edge by up to a quarter.
    for n, red in cross_section(tab, across_terrace) { expect (red - kept[n]).abs() <= 40 }
    expect kept != before and kept.any(red => red > 200)
    before = kept
  }
}
