// How the mite looks on a terrace, and behind one.
import test_tabs { BrowserTab, css, wait }
import ./geometry/space { xy }
import ./helpers { hold, open_saved, sheet }
import ./rules/helpers as rules
import ./rules/saved { Saved }

with test_tabs

type Look = solid | faint | missing

// The camera has to have come to rest, with the mite's body in the middle of the screen.
fn look_of_mite(tab: BrowserTab) -> Look {
  body = [(-2.0, 0.0), (0.0, -2.0), (0.0, 2.0), (2.0, 0.0)].map(
    ((x, y)) => tab.color_at(sheet, 450.5 + x, 270.5 + y)
  )
  if body.any(it => (it.r, it.g, it.b) == (255, 107, 87)) { return :solid }

  // Nothing in the blueprint has more red than green.
  if body.any(it => it.r > it.g) { :faint } else { :missing }
}

test "a mite that walks off the back of a terrace can be made out, and doesn't look to be on it" {
  set_time_limit(200s)
  tab = open_saved(Saved(rules.pinned_for(7, [xy(-192.0, 301.0)], 10)))
  wait(1s)
  expect look_of_mite(tab) == :solid
  expect tab.is_visible("Pull pin") and tab.has_text(css(".field-note"), "from 10 layers up")

  tab.set_frame_rate(10)
  wait(500ms)
  hold(tab, "up", 700ms)
  tab.set_frame_rate(2)
  wait(3s)
  expect not tab.is_visible("Pull pin") and not tab.has_text(css(".field-note"), "Lookout")
  expect look_of_mite(tab) == :faint

  // The top of the terrace is right where the mite shows.
  tab.point_at(sheet, 450.0, 272.0)
  tab.pointer_down()
  tab.pointer_up()
  wait(4s)
  expect look_of_mite(tab) == :solid
  expect tab.is_visible("Pull pin") and tab.has_text(css(".field-note"), "from 10 layers up")
}
