// Zooming by the keys, the wheel and a pinch, and the view of the whole sheet.
import test_tabs { BrowserTab, wait }
import ./geometry/space { xy }
import ./helpers { begin, expect_walk, figure, heading, new_window, saved_spot, sheet, tap_at }
import ./pixels { Pixel, Row, cross_section }

with test_tabs

test "a pinch zooms out without sending the mite anywhere" {
  set_time_limit(120s)
  tab = begin()
  tab.finger_down(sheet, 350.0, 300.0)
  tab.finger_down(sheet, 550.0, 300.0, finger: 2)
  tab.finger_move(sheet, 450.0, 300.0, finger: 2)
  tab.finger_up(finger: 2)
  tab.finger_move(sheet, 360.0, 310.0)
  tab.finger_up()
  wait(3s)

  // At half the size, the last peninsula is half as far from the middle of the screen.
  tab.finger_down(sheet, 520.0, 240.0)
  tab.finger_up()
  wait(2s)
  expect heading(tab) == "Cape Again" and figure(tab, "places") == "1/17"
}

test "the minus key zooms out" {
  set_time_limit(120s)
  tab = begin()
  for _ in 0..2 { tab.press("-") }
  wait(3s)

  // At half the size, the last peninsula is half as far from the middle of the screen.
  tab.finger_down(sheet, 520.0, 240.0)
  tab.finger_up()
  wait(2s)
  expect heading(tab) == "Cape Again"
}

const through_mite = Row { first: Pixel { x: 250, y: 270 }, count: 40, spacing: 10 }

test "the keys give the same views as the mouse, even with the focus on a button" {
  set_time_limit(300s)
  mouse = begin()
  mouse.press("p")
  keys = begin()
  keys.focus("Tickle")
  for (key, wheel) in [("+", -500.0), ("-", 500.0), ("m", 0.0), ("=", -500.0)] {
    before = cross_section(mouse, through_mite)
    for _ in 0..9 {
      keys.press(key)
      if key == "m" { mouse.click("Whole sheet") } else { mouse.scroll_by(sheet, 0.0, wheel) }
    }

    wait(8s)
    expect cross_section(keys, through_mite) == cross_section(mouse, through_mite)
      and cross_section(mouse, through_mite) != before
  }
}

const across_gecko = Row { first: Pixel { x: 150, y: 340 }, count: 30, spacing: 15 }

fn pinch(tab: BrowserTab, from: F64, to: F64) {
  tab.finger_down(sheet, 350.0, 250.0)
  tab.finger_down(sheet, 350.0 + from, 250.0, finger: 2)
  tab.finger_move(sheet, 350.0 + to, 250.0, finger: 2)
  tab.finger_up(finger: 2)
  tab.finger_up()
}

fn open_whole_sheet(has_reduced_motion: Bool) -> BrowserTab {
  tab = new_window(900, 540)
  tab.set_reduced_motion(has_reduced_motion)
  tab.visit("/")
  if not has_reduced_motion { tab.press("m") }
  wait(10s)
  tab
}

test "zooming out leaves the whole sheet as it is, and zooming in goes back to the mite" {
  set_time_limit(300s)
  tab = open_whole_sheet(each(false, true))
  whole = cross_section(tab, across_gecko)
  for way in 0..3 {
    match way {
      0 => tab.press("-")
      1 => tab.scroll_by(sheet, 0.0, 100.0)
      else => pinch(tab, 200.0, 170.0)
    }

    wait(2s)
    expect tab.attribute("Whole sheet", "aria-pressed") == "true"
      and cross_section(tab, across_gecko) == whole
  }

  // None of that has changed the zoom, so there are now √2 pixels to a unit.
  tab.press("+")
  wait(4s)
  expect tab.attribute("Whole sheet", "aria-pressed") == "false"
  tab.press("up")
  expect_walk(tab, 141.4, () => tap_at(tab, xy(650.0, 270.0)))
}

test "a closing pinch leaves the whole sheet as it is, even if the fingers waver" {
  set_time_limit(200s)
  tab = open_whole_sheet(true)
  tab.finger_down(sheet, 350.0, 250.0)
  tab.finger_down(sheet, 550.0, 250.0, finger: 2)
  for x in [553.0, 520.0, 530.0, 500.0] { tab.finger_move(sheet, x, 250.0, finger: 2) }
  tab.finger_up(finger: 2)
  tab.finger_up()
  expect tab.attribute("Whole sheet", "aria-pressed") == "true"
  pinch(tab, 170.0, 200.0)
  expect tab.attribute("Whole sheet", "aria-pressed") == "false"
}

test "a pinch leaves the whole sheet if it opens by 6%, but not by 4%" {
  set_time_limit(200s)
  tab = open_whole_sheet(false)
  pinch(tab, 200.0, 208.0)
  expect tab.attribute("Whole sheet", "aria-pressed") == "true"
  pinch(tab, 200.0, 212.0)
  expect tab.attribute("Whole sheet", "aria-pressed") == "false"
}

// A tap 200 pixels from the mite is 200 / 2.2 units from it at one limit, and 200 / 0.35 at the
// other.
test "the zoom stops at its limits, and outlasts a look at the whole sheet" {
  set_time_limit(300s)
  (key, east) = each(("+", 90.0), ("-", 570.0))
  tab = begin()
  for _ in 0..10 { tab.press(key) }
  wait(6s)
  for _ in 0..each(0, 2) {
    tab.press("m")
    wait(6s)
  }

  tap_at(tab, xy(650.0, 270.0))
  wait(3s)
  expect (saved_spot(tab).x + 310.0).is_near(east, 10.0)
}
