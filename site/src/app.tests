import test_tabs { BrowserTab, css, open_tab, wait }

with test_tabs

fn surveyed(tab: BrowserTab) -> Int {
  tab.texts(css("#surveyed"))[0].replace("%", "").to_int() else panic("that isn't a percentage")
}

test "the survey spreads while a key is held, and stops when it's let go" {
  tab = open_tab("/")
  tab.set_frame_rate(4)
  wait(2s)
  at_first = surveyed(tab)
  tab.key_down("up")
  wait(3s)
  tab.key_up("up")
  after_walking = surveyed(tab)
  wait(2s)
  expect at_first < after_walking and surveyed(tab) == after_walking
}
