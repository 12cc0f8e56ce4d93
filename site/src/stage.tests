// These read the canvas's pixels, and compare them with a survey that's played beside the page.
import test_tabs { BrowserTab, TestColor, css, open_blank_tab, wait }
import ./country/sheet
import ./geometry/space { up }
import ./paint/camera { Camera }
import ./paint/framing
import ./rules/helpers { pass }
import ./rules/survey { Survey }

with test_tabs

const still_view = framing.whole_sheet(Camera { size: xy(1400.0, 860.0) })

// With reduced motion, the camera stays on the whole sheet.
fn begin() -> BrowserTab {
  tab = open_blank_tab()
  tab.resize(1400, 860)
  tab.set_reduced_motion(true)
  tab.set_frame_rate(2)
  tab.visit("/")
  tab
}

fn twin_of(tab: BrowserTab) -> Survey {
  Survey(tab.texts(css("h1 small"))[0].replace("Sheet ", "").to_int() else panic("there's no seed"))
}

fn color_of(tab: BrowserTab, point: Point) -> TestColor {
  pixel = (point.projected() - still_view.center) * still_view.scale + still_view.size / 2.0
  tab.color_at(css("canvas"), pixel.x.floor(), pixel.y.floor())
}

// How much whiter the canvas is at a sample of these points than just beside them, out of 255.
fn contrast(tab: BrowserTab, points: [Point]) -> Int {
  sample = List.filled_by(16, n => points[n * points.size / 16])
  sample.sum(point => color_of(tab, point).r - color_of(tab, point + xy(4.0, 8.0)).r) / sample.size
}

// A point of each bold contour's stroke, with its cell.
fn marks_on(survey: Survey) -> List<(Size, Point)> {
  var marks = List<(Size, Point)>()
  for cell, plot in survey.skin.plots {
    for stroke in plot.patch.ink {
      if stroke.nib == :index_contour { marks.push((cell, stroke.from)) }
    }
  }

  marks
}

test "ink that was on the ground shows in the air, and no longer on the ground" {
  set_time_limit(240s)
  tab = begin()
  var twin = twin_of(tab)
  wait(3s)
  pass(edit twin, 3)

  marks = marks_on(twin)
  on_ground = marks.map(((_, at)) => at)
  expect contrast(tab, on_ground) > 40

  // The mite runs clear to the south, so that it draws nothing on the fresh foot.
  tab.press("t")
  tab.key_down("down")
  twin.tickle()
  twin.steer(:heading(xy(0.0, 1.0)))
  wait(14s)
  pass(edit twin, 14)
  ribbon = twin.ribbon()
  in_air = marks.map(((cell, at)) => ribbon.frame(twin.land.scales[cell]).carry(at))
  expect in_air.all(at => at.z > 150.0)
  expect contrast(tab, in_air) > 30

  // The strip has to swing away before the ground beneath it can be seen.
  wait(2s)
  expect contrast(tab, on_ground) < 5
}

test "a pinned scrap stays, with its ink, on the fresh skin, and the sheet is stamped in red" {
  set_time_limit(240s)
  tab = begin()
  (by_the_pin, on_the_back) = (xy(-345.0, 350.0), xy(0.0, -400.0))
  stamps_border = sheet.stamping_spot + xy(290.0, 0.0).turned(-0.16)
  var twin = twin_of(tab)
  wait(3s)
  pass(edit twin, 3)
  twin.use_pin()
  saved_marks = marks_on(twin).filter(((cell, _)) => twin.skin.is_held(cell))

  tab.press("p")
  tab.press("t")
  tab.key_down("down")
  expect color_of(tab, on_the_back).r < 60 and color_of(tab, stamps_border).r < 60
  wait(6s)
  expect color_of(tab, on_the_back).r > 80
  wait(60s)
  expect tab.texts(css("#revision")) == ["B"]
  expect color_of(tab, on_the_back).r < 60 and color_of(tab, by_the_pin).r >= 60
  expect contrast(tab, saved_marks.map(((_, at)) => at + up(14.0))) > 30
  expect color_of(tab, stamps_border).r > 200 and color_of(tab, stamps_border).b < 120
}
