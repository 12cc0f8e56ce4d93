// The panels have to leave room for the mite, and for each other.
import random
import test_tabs { BoundingBox, BrowserTab, css, wait }
import ./geometry/space { Point, xy }
import ./helpers { heading, open_saved, saved_spot, sheet, tap_at }
import ./rules/helpers as rules
import ./rules/saved { Saved }

with test_tabs

// The longest note is this one: fresh country, with a score and a lookout.
fn after_a_moult() -> Saved { Saved(rules.pinned_for(7, [xy(-310.0, 376.0)], 1)) }

// A point of the mite's body, which is the only red thing in sight. The search spreads outward from
// the middle of the screen.
fn find_mite(tab: BrowserTab) -> Point {
  box = tab.bounding_box(sheet)
  middle = xy(box.width, box.height) / 2.0
  offsets = List.filled_by(41 * 41, n => xy(F64(n % 41 - 20), F64(n / 41 - 20)) * 8.0)
  for offset in offsets.sorted_by(it => it.length()) {
    at = middle + offset
    if at.x < 0.0 or at.y < 0.0 or at.x >= box.width or at.y >= box.height { continue }
    color = tab.color_at(sheet, at.x, at.y)
    if color.r > 240 and color.g < 170 { return at }
  }

  panic("the mite can't be seen")
}

fn are_apart(a: BoundingBox, b: BoundingBox) -> Bool {
  a.x + a.width <= b.x or b.x + b.width <= a.x or a.y + a.height <= b.y or b.y + b.height <= a.y
}

// This leaves room for a mite of the usual size, and a fingertip's width of map all round it.
fn expect_room(tab: BrowserTab) {
  (window, mite) = (tab.bounding_box(sheet), find_mite(tab))
  room = BoundingBox { x: mite.x - 42.0, y: mite.y - 42.0, width: 84.0, height: 84.0 }
  boxes = [room] + tab.bounding_boxes(css(".title-block, .field-note, .toolbar button"))
  for n, box in boxes {
    expect box.x >= 0.0 and box.x + box.width <= window.width
    expect box.y >= 0.0 and box.y + box.height <= window.height
    expect boxes[..n].filter(other => not are_apart(box, other)).map(it => (window, box, it)) == []
  }

  expect not tab.overflows_horizontally(css(".field-note"))
}

test "on a small phone, all of the mite shows, and a tap on any side of it sends it that way" {
  set_time_limit(400s)
  (width, height) = each((740, 300), (667, 331), (568, 300), (320, 480))
  tab = open_saved(after_a_moult())
  tab.resize(width, height)
  wait(3s)
  expect heading(tab) == "Fresh country" and tab.has_text(css(".field-note"), "Lookout")
  expect_room(tab)
  tab.press("up")
  for way in [xy(0.0, -1.0), xy(0.0, 1.0), xy(-1.0, 0.0), xy(1.0, 0.0)] {
    before = saved_spot(tab)
    tap_at(tab, find_mite(tab) + way * 40.0)
    wait(1s)
    expect (saved_spot(tab) - before).unit().dot(way) > 0.9
  }
}

test "in any window that's large enough, the mite and every panel have room" {
  set_time_limit(600s)
  tab = open_saved(after_a_moult())

  // These are the smallest windows, and those on each side of a change in the layout.
  var sizes = List<(Int, Int)>(), rng = random.new(1)
  for width in [320, 480, 481, 544, 545, 568, 800, 801, 1055, 1057] {
    for height in [300, 480, 481] { sizes.push((width, height)) }
  }

  for _ in 0..20 { sizes.push((320 + rng.below(900), 300 + rng.below(400))) }
  for (width, height) in sizes {
    if width < 568 and height < 480 { continue }
    tab.resize(width, height)
    wait(1s)
    expect_room(tab)
  }
}

test "however it walks and however close the camera, the mite keeps clear of the panels" {
  set_time_limit(600s)
  (width, height) = each((568, 300), (320, 480), (801, 481))
  tab = open_saved(after_a_moult())
  tab.resize(width, height)
  for _ in 0..3 { tab.press("+") }
  wait(2s)
  tab.set_frame_rate(10)
  for keys in [["down", "left"], ["up", "left"], ["up", "right"], ["down", "right"]] {
    for key in keys { tab.key_down(key) }
    wait(1500ms)
    expect_room(tab)
    for key in keys { tab.key_up(key) }
  }
}
