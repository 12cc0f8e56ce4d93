import json
import test_tabs { BrowserTab, css, open_blank_tab, wait }
import ./geometry/space { Point, xy }
import ./rules/saved { Saved }

pub const sheet = css("canvas")

// A window that hasn't opened the page yet. It has few frames, since each takes time to paint.
pub fn new_window(width: Int, height: Int, browser: Str = "tab") -> BrowserTab {
  tab = open_blank_tab(browser: browser)
  tab.resize(width, height)
  tab.set_frame_rate(2)
  tab
}

// At this size the first view has one pixel to a unit, with the mite in the middle.
pub fn begin() -> BrowserTab {
  tab = new_window(900, 540)
  tab.visit("/")
  wait(4s)
  tab
}

pub fn open_saved(saved: Saved) -> BrowserTab {
  tab = begin()
  store_save(tab, saved)
  tab.reload()
  tab
}

// A page that's open hears of this as another tab's save.
pub fn store_save(tab: BrowserTab, saved: Saved) { tab.store(:local, "survey", json.encode(saved)) }

pub fn saved_text(tab: BrowserTab) -> Text? { tab.stored(:local, "survey") }
pub fn save_of(tab: BrowserTab) -> Saved { json.decode<Saved>(saved_text(tab) else "") }

// Where the mite is on the map. This waits for the next save, which only a tab that's played makes.
pub fn saved_spot(tab: BrowserTab) -> Point {
  wait(2s)
  saved = save_of(tab)
  xy(saved.mite_x, saved.mite_y)
}

// Checks that a gesture moves the mite this many units to the east.
pub fn expect_walk(tab: BrowserTab, east: F64, gesture: fn()) {
  before = saved_spot(tab)
  gesture()
  wait(1s)
  expect (saved_spot(tab).x - before.x).is_near(east, 10.0)
}

pub fn tap_at(tab: BrowserTab, at: Point) {
  tab.finger_down(sheet, at.x, at.y)
  tab.finger_up()
}

pub fn figure(tab: BrowserTab, id: Str) -> Text { tab.texts(css("#{id}"))[0] }
pub fn heading(tab: BrowserTab) -> Text { tab.texts(css(".field-note strong"))[0] }

pub fn surveyed(tab: BrowserTab) -> Int {
  figure(tab, "surveyed").replace("%", "").to_int() else panic("that isn't a percentage")
}

pub fn wait_for_note(tab: BrowserTab, wanted: Str) {
  for _ in 0..180 {
    if heading(tab) == wanted { return }
    wait(500ms)
  }

  expect heading(tab) == wanted
}

pub fn hold(tab: BrowserTab, key: Str, time: Duration) {
  tab.key_down(key)
  wait(time)
  tab.key_up(key)
}
