import test_tabs { BrowserTab, css, wait }
import ./helpers { begin, figure, hold }

with test_tabs

test "a tab that was left open catches up, and doesn't undo another's work" {
  set_time_limit(120s)
  first = begin()
  hold(first, "down", 500ms)
  second = begin()
  hold(second, "up", 3s)
  second.press("p")
  wait(3s)
  hold(first, "up", 500ms)
  expect figure(first, "pins") == "4"
}

test "a pin that was planted while the storage was full is saved once there's room" {
  set_time_limit(120s)
  tab = begin()
  tab.set_storage_full(true)
  tab.press("p")
  tab.set_storage_full(false)
  wait(3s)
  tab.reload()
  expect figure(tab, "pins") == "4"
}
