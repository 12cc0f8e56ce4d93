import test_tabs { BrowserTab, wait }
import ./helpers { begin, expect_walk, figure, new_window, saved_spot, sheet, store_save, tap_at }
import ./rules/saved { Saved }
import ./rules/survey { Survey }

with test_tabs

type Device = finger | mouse

const middle = xy(195.0, 350.0)

// A phone has this many pixels to a unit, until it's zoomed.
const usual_zoom = 390.0 / 480.0

fn open_phone() -> BrowserTab {
  tab = new_window(390, 700)
  tab.add_touch_screen()
  tab.visit("/")
  wait(1s)
  tab
}

fn Device.press(self, tab: BrowserTab, at: Point) {
  if self == :finger { return tab.finger_down(sheet, at.x, at.y) }
  tab.point_at(sheet, at.x, at.y)
  tab.pointer_down()
}

fn Device.move(self, tab: BrowserTab, to: Point) {
  if self == :finger { tab.finger_move(sheet, to.x, to.y) } else { tab.point_at(sheet, to.x, to.y) }
}

fn Device.lift(self, tab: BrowserTab) {
  if self == :finger { tab.finger_up() } else { tab.pointer_up() }
}

fn over_tickle(tab: BrowserTab) -> Point {
  box = tab.bounding_box("Tickle")
  xy(box.x + box.width / 2.0, box.y + box.height / 2.0)
}

fn expect_usual_gestures(tab: BrowserTab, device: Device) {
  wait(3s)
  if device == :mouse {
    expect_walk(tab, 0.0, () => device.move(tab, middle + xy(150.0, 0.0)))
  }

  expect_walk(tab, 80.0 / usual_zoom, () => {
    device.press(tab, middle + xy(80.0, 0.0))
    device.lift(tab)
  })

  expect_walk(tab, -80.0 / usual_zoom, () => {
    device.press(tab, middle - xy(20.0, 0.0))
    device.move(tab, middle - xy(80.0, 0.0))
    device.lift(tab)
  })

  // Two fingers halve the zoom, so the same tap goes twice as far.
  expect_walk(tab, 0.0, () => {
    tab.finger_down(sheet, 100.0, 300.0)
    tab.finger_down(sheet, 300.0, 300.0, finger: 2)
    tab.finger_move(sheet, 200.0, 300.0, finger: 2)
    tab.finger_up(finger: 2)
    tab.finger_up()
  })

  expect_walk(tab, 80.0 / usual_zoom, () => tap_at(tab, middle + xy(40.0, 0.0)))
}

test "after a drag in a tab that's behind ends over a button, gestures work as usual" {
  set_time_limit(200s)
  device = each(Device.finger, Device.mouse)
  (first, second) = (open_phone(), open_phone())
  second.click("Plant pin")
  second.close()
  device.press(first, middle)
  device.move(first, middle + xy(0.0, 100.0))
  wait(1s)
  device.move(first, over_tickle(first))
  device.lift(first)
  expect figure(first, "pins") == "4"
  expect_usual_gestures(first, device)
}

// What can happen while a press lasts.
type Upset = other_tab_plays | book_opens | book_catches_up | new_gecko | tab_is_left

fn Upset.happen(self, tab: BrowserTab) {
  if self is :other_tab_plays | :book_catches_up { store_save(tab, Saved(Survey(7))) }

  match self {
    :other_tab_plays => tab.press("up")
    :book_opens | :book_catches_up => tab.press("b")
    :new_gecko => {
      tab.press("?")
      for button in ["New gecko", "Start again"] { tab.press_in(button, "enter") }
    }
    :tab_is_left => {
      tab.hide()
      tab.show()
    }
  }
}

test "whatever happens during a press, and wherever it ends, gestures then work as usual" {
  set_time_limit(900s)
  device = each(Device.finger, Device.mouse)
  upset = Upset.all[each(0..Upset.all.size)]
  tab = open_phone()
  for is_off_the_map in [true, false] {
    device.press(tab, middle)
    device.move(tab, if is_off_the_map { over_tickle(tab) } else { middle + xy(0.0, 60.0) })
    upset.happen(tab)
    wait(500ms)
    device.lift(tab)
    if upset is :book_opens | :book_catches_up { tab.press("b") }
    expect_usual_gestures(tab, device)

    // This undoes the pinch, and puts the gecko back to sleep.
    store_save(tab, Saved(Survey(3)))
    tab.reload()
  }
}

test "opposite keys cancel out, until one of them is let go" {
  set_time_limit(120s)
  tab = begin()
  for key in ["left", "right"] { tab.key_down(key) }
  wait(1s)
  expect saved_spot(tab) == xy(-310.0, 376.0)
  tab.key_up("right")
  wait(1s)
  tab.key_up("left")
  expect saved_spot(tab).distance(xy(-475.0, 376.0)) < 1.0
}

test "the mite walks no faster on the diagonal" {
  set_time_limit(120s)
  (keys, end) = each(("up left", xy(-543.0, 143.0)), ("up", xy(-310.0, 46.0)))
  tab = begin()
  for key in keys.split(' ') { tab.key_down(key) }
  wait(2s)
  for key in keys.split(' ') { tab.key_up(key) }
  expect saved_spot(tab).distance(end) < 1.0
}
