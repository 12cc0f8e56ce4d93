import test_tabs { css, wait }
import ./helpers { begin, figure, heading, hold, sheet, surveyed, wait_for_note }

with test_tabs

test "the first screen has a foot's worth of survey, and says what to do" {
  set_time_limit(120s)
  tab = begin()
  expect tab.texts(css(".title-block dd")) == ["A", "4%", "152.0 mm", "0/17", "5", "0×"]
  expect heading(tab) == "Landfall"
}

test "the README's first survey goes as it says" {
  set_time_limit(300s)
  tab = begin()
  expect figure(tab, "revision") == "A" and heading(tab) == "Landfall"
  tab.press("p")
  expect figure(tab, "pins") == "4"
  tab.press("t")
  wait(1m)
  expect figure(tab, "revision") == "A" and tab.has_text(css(".field-note"), "from 1 layer up")
  wait(10s)
  expect figure(tab, "revision") == "B" and tab.has_text(css(".field-note"), "5% CURSORY")
  tab.press("b")
  expect tab.texts(css(".plates strong")) == ["Plate A"]
  tab.press("b")
  expect tab.count(css(".field-book")) == 0
}

test "the survey spreads while a key is held, and stops when it's let go" {
  set_time_limit(120s)
  tab = begin()
  at_first = surveyed(tab)
  hold(tab, each("up", "w"), 3s)
  after_walking = surveyed(tab)
  wait(2s)
  expect at_first < after_walking and surveyed(tab) == after_walking
}

test "a click sends the mite to the middle peninsula, and a drag to the last" {
  set_time_limit(120s)
  tab = begin()
  tab.point_at(sheet, 495.0, 365.0)
  tab.pointer_down()
  is_dragged = each(false, true)
  if is_dragged { tab.point_at(sheet, 590.0, 210.0) }
  tab.pointer_up()
  wait(2s)
  expect heading(tab) == (if is_dragged { "Cape Again" } else { "Cape Likewise" })
  expect figure(tab, "places") == "1/17"
}

test "a pin is planted once however long its key is held, and can be pulled again" {
  set_time_limit(120s)
  tab = begin()
  tab.key_down("p")
  tab.key_repeat("p")
  tab.key_up("p")
  expect figure(tab, "pins") == "4"
  tab.click("Pull pin")
  expect figure(tab, "pins") == "5"
  tab.press("space")
  expect figure(tab, "pins") == "4"
}

test "there's no sixth pin" {
  set_time_limit(120s)
  tab = begin()
  for _ in 0..6 {
    tab.press("p")
    hold(tab, "up", 500ms)
  }

  expect figure(tab, "pins") == "0" and tab.attribute("Plant pin", "aria-disabled") == "true"
}

test "a rider hops off by the button or by Space, even after clicking on the map" {
  set_time_limit(120s)
  tab = begin()
  tab.click("Tickle")
  wait_for_note(tab, "Aerial survey")
  tab.click(sheet)
  if each(true, false) { tab.click("Hop off") } else { tab.press("space") }
  expect heading(tab) == "Descending" and not tab.is_visible("Hop off")
}

test "a whole moult: swallowed, spat out somewhere new, and revised" {
  set_time_limit(300s)
  tab = begin()
  tab.press("t")
  wait_for_note(tab, "The interior")
  wait_for_note(tab, "Declined")
  wait(3s)
  expect figure(tab, "swallowed") == "1×" and figure(tab, "places") == "1/17"
  wait_for_note(tab, "Fresh country")
  expect figure(tab, "revision") == "B" and figure(tab, "length") == "156.6 mm"
}

test "the manual pauses the gecko, and lets go of a key that was held" {
  set_time_limit(120s)
  tab = begin()
  tab.press("t")
  tab.key_down("up")
  tab.click("Field manual")
  tab.key_up("up")
  wait(10s)
  tab.click("Back to the survey")
  wait(2s)
  expect heading(tab) == "The ground has gone cloudy" and surveyed(tab) == 4
}

test "the manual warns that a blank scrap stays blank" {
  set_time_limit(120s)
  tab = begin()
  tab.click("Field manual")
  expect tab.is_visible("Survey before you pin. A scrap that's pinned blank stays blank.")
}

test "the manual gives the score, the book, names and lookouts, and opens at its top on a phone" {
  set_time_limit(120s)
  tab = begin()
  tab.resize(360, 700)
  tab.click("Field manual")
  for words in ["DELICIOUS from 95%", "latest twelve", "up to 12 letters", "a tenth further"] {
    expect tab.has_text(css("dialog"), words)
  }

  expect tab.bounding_box(css("dialog h2")).y > 0.0
}

test "the field book's button and the manual's say which they are, even on a phone" {
  set_time_limit(120s)
  tab = begin()
  for width in [900, 560, 320] {
    tab.resize(width, 600)
    expect tab.texts(css(".toolbar button"))[3..] == ["Field book", "Manual"]
    expect not tab.overflows_horizontally(css(".desk"))
  }
}

test "the panels fit a phone" {
  set_time_limit(120s)
  tab = begin()
  tab.resize(360, 700)
  for panel in [".title-block", ".field-note", ".toolbar"] {
    box = tab.bounding_box(css(panel))
    expect box.x >= 0.0
      and box.x + box.width <= 360.0
      and not tab.overflows_horizontally(css(panel))
  }
}

test "a survey outlasts a reload, until a new gecko is asked for and confirmed" {
  set_time_limit(120s)
  tab = begin()
  hold(tab, "up", 3s)
  tab.press("p")
  before = tab.texts(css(".title-block"))
  tab.reload()
  tab.click("Field manual")
  tab.click("New gecko")
  tab.click("Cancel")
  expect tab.texts(css(".title-block")) == before
  tab.click("New gecko")
  tab.click("Start again")
  expect not tab.is_visible("Back to the survey")
  tab.reload()
  expect figure(tab, "pins") == "5"
}

test "a reload in the air or in the gecko loses no pin, and a swallowed mite still lands" {
  set_time_limit(300s)
  (note, swallowed, found) = each(
    ("Aerial survey", "0×", "0/17"),
    ("Descending", "0×", "0/17"),
    ("The interior", "1×", "1/17"),
    ("Declined", "1×", "1/17"),
  )

  tab = begin()
  tab.press("p")
  hold(tab, "up", 1s)
  tab.press("t")
  wait_for_note(tab, "Aerial survey")
  wait(2s)
  if note == "Descending" { tab.press("space") }
  wait_for_note(tab, note)
  tab.reload()
  wait(1s)
  expect figure(tab, "revision") == "A" and figure(tab, "pins") == "4"
  expect figure(tab, "swallowed") == swallowed and figure(tab, "places") == found
  expect heading(tab) == "The moult is waiting"
  expect tab.is_visible("Hop off") == (note == "Aerial survey")
  if found == "1/17" {
    tab.press("up")
    expect heading(tab) == "Great Dividing Ridge"
  }
}

test "nothing that's pressed at random breaks the page" {
  set_time_limit(120s)
  begin().run_random_steps(25)
}

test "a reload a second into the first tear keeps the drawing, and the moult waits for a step" {
  set_time_limit(300s)
  tab = begin()
  hold(tab, "up", 9s)
  tab.press("t")
  wait_for_note(tab, "The map is being eaten")
  wait(1s)
  before = tab.texts(css(".title-block"))
  tab.reload()
  expect figure(tab, "revision") == "A" and surveyed(tab) > 15
  wait(1m)
  expect tab.texts(css(".title-block")) == before
  expect tab.has_text(css(".field-note"), "Walk to go on.")
  tab.press("up")
  wait_for_note(tab, "Revised")
  expect figure(tab, "revision") == "B"
}

test "a rider who comes back can hop off by Space, and that's saved" {
  set_time_limit(120s)
  tab = begin()
  tab.press("t")
  wait_for_note(tab, "Aerial survey")
  wait(2s)
  tab.reload()
  wait(1s)
  tab.press("space")
  expect heading(tab) == "Descending"
  tab.reload()
  expect not tab.is_visible("Hop off") and figure(tab, "swallowed") == "0×"
}

test "after 30 seconds' walk and a reload, no moult comes until there have been 10 more" {
  set_time_limit(300s)
  tab = begin()
  hold(tab, "left", 30s)
  tab.reload()
  wait(1m)
  expect heading(tab) == "Welcome back"
  hold(tab, "left", 9s)
  expect heading(tab) == "Tremors"
  wait(2s)
  expect heading(tab) == "The ground has gone cloudy"

  tab.reload()
  expect heading(tab) == "The moult is waiting"
  tab.click("Tickle")
  expect heading(tab) == "The ground has gone cloudy"
  expect tab.attribute("Tickle", "aria-disabled") == "true"
}
