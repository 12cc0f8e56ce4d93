// These read the canvas's pixels, and compare them with a survey that's played beside the page.
import test_tabs { BrowserTab, css, wait }
import ./country/sheet
import ./geometry/space { up }
import ./pixels { color_at, marks_on, open_still, pixel_at }
import ./rules/helpers { pass }
import ./rules/survey { Survey }

with test_tabs

fn twin_of(tab: BrowserTab) -> Survey {
  Survey(tab.texts(css("h1 small"))[0].replace("Sheet ", "").to_int() else panic("there's no seed"))
}

// How much whiter the canvas is at a sample of these points than just beside them, out of 255.
fn contrast(tab: BrowserTab, points: [Point]) -> Int {
  sample = List.filled_by(16, n => points[n * points.size / 16])
  sample.sum(point => {
    color_at(tab, pixel_at(point)).r - color_at(tab, pixel_at(point + xy(4.0, 8.0))).r
  }) / sample.size
}

test "ink that was on the ground shows in the air, and no longer on the ground" {
  set_time_limit(240s)
  tab = open_still()
  var twin = twin_of(tab)
  wait(3s)
  pass(edit twin, 3)

  marks = marks_on(twin, nib: :index_contour)
  on_ground = marks.map(((_, at)) => at)
  expect contrast(tab, on_ground) > 40

  // The mite runs clear to the south, so that it draws nothing on the fresh foot.
  tab.press("t")
  tab.key_down("down")
  twin.tickle()
  twin.steer(:heading(xy(0.0, 1.0)))
  wait(14s)
  pass(edit twin, 14)
  ribbon = twin.ribbon()
  in_air = marks.map(((cell, at)) => ribbon.frame(twin.land.scales[cell]).carry(at))
  expect in_air.all(at => at.z > 150.0)
  expect contrast(tab, in_air) > 30

  // The strip has to swing away before the ground beneath it can be seen.
  wait(2s)
  expect contrast(tab, on_ground) < 5
}

test "a pinned scrap stays, with its ink, on the fresh skin, and the sheet is stamped in red" {
  set_time_limit(240s)
  tab = open_still()
  (by_the_pin, on_the_back) = (pixel_at(xy(-345.0, 350.0)), pixel_at(xy(0.0, -400.0)))
  stamps_border = pixel_at(sheet.stamping_spot + xy(290.0, 0.0).turned(-0.16))
  var twin = twin_of(tab)
  wait(3s)
  pass(edit twin, 3)
  twin.use_pin()
  saved_marks = marks_on(twin, nib: :index_contour).filter(((cell, _)) => twin.skin.is_held(cell))

  tab.press("p")
  tab.press("t")
  tab.key_down("down")
  expect color_at(tab, on_the_back).r < 60 and color_at(tab, stamps_border).r < 60
  wait(6s)
  expect color_at(tab, on_the_back).r > 80
  wait(60s)
  expect tab.texts(css("#revision")) == ["B"]
  expect color_at(tab, on_the_back).r < 60 and color_at(tab, by_the_pin).r >= 60
  expect contrast(tab, saved_marks.map(((_, at)) => at + up(14.0))) > 30
  expect color_at(tab, stamps_border).r > 200 and color_at(tab, stamps_border).b < 120
}
