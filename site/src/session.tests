import test_tabs { wait }
import ./helpers { begin, figure, hold }

with test_tabs

test "a tab that was left open catches up, and doesn't undo another's work" {
  set_time_limit(120s)
  first = begin()
  hold(first, "down", 500ms)
  second = begin()
  hold(second, "up", 3s)
  second.press("p")
  wait(3s)
  hold(first, "up", 500ms)
  expect figure(first, "pins") == "4"
}
