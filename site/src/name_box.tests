// Naming places from the gazetteer. rules/renaming.tests has what's then lettered.
import test_tabs { BrowserTab, css, wait }
import ./helpers { begin, figure, heading, hold, open_saved, save_of, store_save }
import ./rules/saved { Saved }
import ./rules/survey { Survey }

with test_tabs

const box = css(".name-box input")

// Knee Deep, The Breathing Plain and Palm Beach have been found, and are listed as 6, 9 and 12.
fn explored() -> Saved { Saved { ..Saved(Survey(1)), places_found: [5, 8, 11] } }

fn at_gazetteer() -> BrowserTab {
  tab = open_saved(explored())
  wait(3s)
  open_gazetteer(tab)
  tab
}

fn open_gazetteer(tab: BrowserTab) {
  tab.press("b")
  tab.click("Gazetteer")
}

fn listed(tab: BrowserTab) -> List<Text> { tab.texts(css(".gazetteer strong")) }

fn rename(tab: BrowserTab, entry: Str, typed: Str) {
  tab.click("Rename {entry}")
  tab.type(box, typed)
  tab.click("Accept")
}

test "a name shows at once as typed, and changes no figure and no clock" {
  set_time_limit(200s)
  tab = open_saved(explored())
  hold(tab, "up", 500ms)
  open_gazetteer(tab)
  (figures, before) = (tab.texts(css(".title-block dd")), save_of(tab))
  rename(tab, "9, The Breathing Plain", "Mount Mum")
  remark = "It rises and falls. Tides are suspected."
  expect tab.texts(css(".gazetteer li:nth-child(2) > *")) == ["9", "Mount Mum", remark, "Rename"]
  expect tab.texts(css(".title-block dd")) == figures
  expect before.countdown is not none and Saved { ..save_of(tab), names: [] } == before
  tab.click("Close")
  expect tab.texts(css(".field-note .as-typed, .field-note span")) == ["Mount Mum", remark]
}

test "a place can be named by the keyboard alone, and no key acts on the game" {
  set_time_limit(200s)
  tab = open_saved(explored())
  for key in ["b", "tab", "right", "tab", "tab"] { tab.press(key) }
  for (typed, name) in [
    ("  Bob   Point  ", "Bob Point"), ("St. Pat 2?", "St. Pat 2?"), ("wasd mptb", "wasd mptb"),
  ] {
    tab.press("enter")
    expect tab.is_focused(box)
    tab.type(box, "")
    for key in typed.chars {
      tab.press(if key == ' ' { "space" } else { "{key}" })
    }

    expect tab.value(box) == typed
    tab.press("enter")
    expect listed(tab)[0] == name and tab.is_focused("Rename 6, {name}")
    expect tab.count(css("dialog[open]")) == 1
  }

  tab.press("escape")
  wait(1s)
  expect figure(tab, "pins") == "5" and tab.attribute("Whole sheet", "aria-pressed") == "false"
  tab.reload()
  expect heading(tab) == "Landfall"
}

test "a refused name stays in the box with the reason, and neither it nor Escape changes anything" {
  set_time_limit(200s)
  tab = at_gazetteer()
  rename(tab, "12, Palm Beach", "abcdefghijkl")
  before = save_of(tab)
  for (typed, reason) in [
    ("abcdefghijklm", "too long"),
    ("Mum's Knee", "Use only the letters"),
    ("Café", "Use only the letters"),
    ("<b>", "Use only the letters"),
  ] {
    tab.click("Rename 12, abcdefghijkl")
    expect tab.value(box) == "abcdefghijkl" and tab.count(css(".name-box [role=alert]")) == 0
    tab.type(box, typed)
    tab.click("Accept")
    expect tab.has_text(css(".name-box [role=alert]"), reason)
    expect tab.value(box) == typed and tab.is_focused(box)
    tab.press("escape")
    expect tab.count(box) == 0 and listed(tab)[2] == "abcdefghijkl"
  }

  tab.click("Rename 6, Knee Deep")
  expect tab.value(box) == ""
  tab.type(box, "Ow")
  tab.press_in("Cancel", "b")
  tab.click("Cancel")
  wait(3s)
  expect listed(tab)[0] == "Knee Deep" and save_of(tab) == before
}

test "an empty box, or one with only spaces, brings back the Survey's name" {
  set_time_limit(200s)
  tab = at_gazetteer()
  for typed in ["", "   "] {
    rename(tab, "6, Knee Deep", "Ow")
    rename(tab, "6, Ow", typed)
    expect listed(tab)[0] == "Knee Deep" and save_of(tab).names.is_empty()
    expect tab.count(css(".as-typed")) == 0
  }
}

test "names outlast a reload and reach another tab, until there's a new gecko" {
  set_time_limit(200s)
  (tab, other) = (begin(), begin())
  find_two_capes(tab)
  open_gazetteer(tab)
  rename(tab, "2, Cape Similar", "Home")
  rename(tab, "3, Cape Likewise", "Home")
  expect save_of(tab).names.size == 2
  tab.reload()
  for it in [tab, other] {
    open_gazetteer(it)
    expect listed(it) == ["Home", "Home"]
    it.click("Close")
  }

  for button in ["Field manual", "New gecko", "Start again"] { tab.click(button) }
  for it in [tab, other] {
    open_gazetteer(it)
    expect it.texts(css(".key-map b")).join("") == "?".repeat(17)
    expect it.count(css(".gazetteer button")) == 0
    it.click("Close")
  }

  find_two_capes(tab)
  open_gazetteer(tab)
  expect listed(tab) == ["Cape Similar", "Cape Likewise"]
}

fn find_two_capes(tab: BrowserTab) {
  hold(tab, "down", 500ms)
  hold(tab, "left", 500ms)
}

test "two tabs that name places at once keep both names, and each other's work" {
  set_time_limit(200s)
  (first, second) = (at_gazetteer(), begin())
  first.click("Rename 6, Knee Deep")
  first.type(box, "Ow")
  second.press("p")
  open_gazetteer(second)
  second.click("Rename 12, Palm Beach")
  second.type(box, "Home")
  first.click("Accept")
  second.click("Accept")
  expect listed(second) == ["Ow", "The Breathing Plain", "Home"]
  expect save_of(first).names.size == 2 and save_of(first).pins.size == 1
}

test "a name that was meant for one gecko isn't given to the next" {
  set_time_limit(200s)
  tab = at_gazetteer()
  next = if each(true, false) { Saved { ..explored(), seed: 2 } } else { Saved(Survey(1)) }
  store_save(tab, next)
  rename(tab, "6, Knee Deep", "Ow")
  wait(3s)
  expect tab.has_text(css(".name-box"), "a new gecko") and save_of(tab) == next
}

test "a place can be named on a phone in mid-ride, and the moult goes on waiting" {
  set_time_limit(200s)
  var survey = explored().restore()
  survey.tickle()
  while survey.mite.footing is not :riding(_) { survey.advance(0.05) }
  tab = open_saved(Saved(survey))
  tab.resize(360, 700)
  for button in ["Field book", "Gazetteer", "Rename 9, Rib Country"] { tab.tap(button) }
  tab.type(box, "WWWWWWWWWWWW")

  // A keyboard would cover the lower half of the screen.
  wait(1s)
  edge = tab.bounding_box(css(".name-box"))
  expect edge.x >= 0.0 and edge.x + edge.width <= 360.0 and edge.y + edge.height <= 350.0
  tab.tap("Accept")
  expect listed(tab)[1] == "WWWWWWWWWWWW" and not tab.overflows_horizontally(css(".field-book"))
  tab.tap("Close")
  wait(3s)
  expect heading(tab) == "The moult is waiting"
  expect save_of(tab).interruption == Saved(survey).interruption
}
