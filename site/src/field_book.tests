import test_tabs { BrowserTab, TestColor, css, wait }
import ./country/chart { Chart }
import ./country/places { places }
import ./geometry/space { Point }
import ./helpers {
  begin, figure, heading, open_saved, saved_text, store_save, surveyed, wait_for_note,
}
import ./paint/plates { place_in_frame }
import ./rules/helpers as rules
import ./rules/saved { Saved, SavedPlate }
import ./rules/score { Fate }
import ./rules/survey { Survey }

with test_tabs

fn captions(tab: BrowserTab) -> Text { tab.texts(css(".plates .caption > *")).join(", ") }

test "an empty book says how to earn a plate, and every tab has the plate until there's a new gecko" {
  set_time_limit(400s)
  (tab, other) = (begin(), begin())
  other.press("?")
  tab.press("b")
  expect tab.has_text(css(".field-book"), "see a moult through to its stamp")
    and captions(tab) == ""
  tab.press("b")
  tab.press("p")
  tab.press("t")
  wait_for_note(tab, "Inspection")

  // The new scrap was a lookout over old skin, which took the score past 5%.
  expect surveyed(tab) == 5
  tab.reload()
  expect figure(tab, "revision") == "B"
  expect tab.has_text(css(".field-note"), "Revision A scores 5% CURSORY")
  expect tab.is_visible("Lookout: from 1 layer up, you survey 10% further.")

  tab.click("Field book")
  other.press("b")
  expect [tab, other].all(it => captions(it) == "Plate A, 152.0 mm, 5% CURSORY, Best")

  tab.click("Close")
  tab.click("Field manual")
  tab.click("New gecko")
  expect tab.has_text(css("dialog.confirm"), "the field book will be emptied")
  tab.click("Start again")
  other.press("escape")
  for it in [tab, other] {
    it.press("b")
    expect it.has_text(css(".field-book"), "No plates yet.")
  }
}

test "revision Z is filed as Plate Z, and is followed by AA" {
  set_time_limit(300s)
  tab = open_saved(Saved { ..Saved(Survey(7)), revision: 25 })
  expect figure(tab, "revision") == "Z" and figure(tab, "length") == "266.0 mm"
  tab.press("p")
  tab.press("t")
  wait_for_note(tab, "Revised")
  expect figure(tab, "revision") == "AA" and figure(tab, "length") == "270.6 mm"
  tab.press("b")
  expect captions(tab) == "Plate Z, 266.0 mm, 5% CURSORY, Best"
}

test "the book pauses a ride for as long as it's open" {
  set_time_limit(200s)
  tab = begin()
  tab.press("t")
  wait_for_note(tab, "Aerial survey")
  tab.press("b")

  // A save has the mite's seat and the strip's clock.
  before = saved_text(tab)
  wait(1m)
  tab.press("escape")
  tab.press("up")
  expect saved_text(tab) == before and heading(tab) == "Aerial survey"
  wait(2s)
  expect saved_text(tab) != before
}

test "a full book lists its plates newest first with the best last, and fits a phone" {
  set_time_limit(200s)
  plates = List.filled_by(15, revision => {
    inked = if revision is 0 | 2 { 3260 } else { revision * 55 }
    SavedPlate { revision, fates: "l".repeat(inked) + "b".repeat(5433 - inked) }
  })

  tab = open_saved(Saved { ..Saved(Survey(1)), revision: 15, plates })
  tab.resize(360, 700)
  tab.tap("Field book")
  expect tab.texts(css(".plates strong")).join("").replace("Plate ", "") == "ONMLKJIHGFEDA"
  expect captions(tab).starts_with("Plate O, 215.8 mm, 14% CURSORY, Plate N")
  expect captions(tab).ends_with("Plate A, 152.0 mm, 60% ADEQUATE, Best")
  expect tab.count(css("mark")) == 1

  tab.tap(css(".plates li:last-child button"))
  wait(1s)
  expect tab.texts(css(".enlargement strong")) == ["Plate A"]
  for part in [".field-book", ".enlargement", ".enlargement canvas"] {
    box = tab.bounding_box(css(part))
    expect box.x >= 0.0 and box.x + box.width <= 360.0 and box.y + box.height <= 700.0
    expect not tab.overflows_horizontally(css(part))
  }

  tab.tap("Back")
  expect tab.count(css(".enlargement")) == 0 and tab.is_visible("Close")
}

test "the gazetteer lists as many places as the title block, and maps them all with the mite" {
  set_time_limit(200s)
  var survey = Survey(1)
  rules.walk_to(edit survey, places[8].at)
  rules.walk_to(edit survey, places[5].at)
  survey.use_pin()
  rules.moult_now(edit survey)
  tab = open_saved(Saved(survey))
  tab.resize(360, 700)
  for key in ["b", "tab", "right"] { tab.press(key) }
  wait(1s)
  expect figure(tab, "places") == "2/17"
    and tab.texts(css(".gazetteer li > *")) == [
      "6",
      "Knee Deep",
      "The name is traditional, and means nothing.",
      "Rename",
      "9",
      "Rib Country",
      "It rises and falls. Tides are suspected.",
      "Rename",
    ]

  expect tab.texts(css(".key-map b")).join("") == "?????6??9????????"
  expect not tab.overflows_horizontally(css(".field-book"))
  (mite, label) = (tab.bounding_box(css(".mite")), tab.bounding_box(css(".key-map b", text: "6")))
  expect (mite.x + mite.width / 2.0).is_near(label.x + label.width / 2.0, 2.0)
  expect (mite.y + mite.height / 2.0).is_near(label.y + label.height / 2.0, 2.0)

  // The number is drawn over the dot, which shows on every side of it.
  expect tab.count(css(".mite ~ b")) == 17
  expect mite.x + 2.0 < label.x and label.x + label.width + 2.0 < mite.x + mite.width
  expect mite.y + 2.0 < label.y and label.y + label.height + 2.0 < mite.y + mite.height
}

test "the key map doesn't show a gecko until the head has come" {
  set_time_limit(200s)
  (tab, map, back) =
    (begin(), css(".key-map canvas"), place_in_frame(Point { x: 250.0, y: -330.0 }))
  var colors = List<TestColor>()
  for _ in 0..2 {
    tab.press("b")
    tab.click("Gazetteer")
    wait(1s)
    box = tab.bounding_box(map)
    colors.extend([
      tab.color_at(map, 5.0, 5.0),
      tab.color_at(map, back.x * box.width, back.y * box.height),
    ])
    tab.press("escape")
    tab.press("t")
    wait(5s)
  }

  expect colors[0] == colors[1] and colors[2] != colors[3]
}

test "an open key map is painted again when its tab catches up" {
  set_time_limit(200s)
  secret = Saved { ..Saved(Survey(1)), places_found: [5] }
  (tab, map, back) =
    (open_saved(secret), css(".key-map canvas"), place_in_frame(Point { x: 250.0, y: -330.0 }))
  tab.press("b")
  tab.click("Gazetteer")
  wait(1s)
  box = tab.bounding_box(map)
  before = tab.color_at(map, back.x * box.width, back.y * box.height)
  store_save(tab, Saved { ..secret, revision: 1 })
  for button in ["Rename 6, Knee Deep", "Accept"] { tab.click(button) }
  wait(1s)
  expect tab.color_at(map, back.x * box.width, back.y * box.height) != before
}

// A survey whose only plate has 300 scales with this fate, and the rest blank.
fn with_plate(letter: Str) -> Saved {
  plate = SavedPlate { revision: 0, fates: letter.repeat(300) + "b".repeat(5133) }
  Saved { ..Saved(Survey(1)), revision: 1, plates: [plate] }
}

test "a plate is traced again for another survey, but not each time that the book is opened" {
  set_time_limit(200s)
  (tab, picture) = (open_saved(with_plate("l")), css(".plates canvas"))
  for next in [none, some(with_plate("p"))] {
    tab.press("b")
    wait(4s)
    expect tab.attribute(picture, "aria-busy") == "false"
    tab.press("b")
    if next is some(saved) { store_save(tab, saved) }
    tab.press("b")
    wait(1s)
    expect tab.attribute(picture, "aria-busy") == (if next is none { "false" } else { "true" })
    tab.press("b")
  }
}

const enlarged_picture = css(".enlargement canvas")

fn ink_of(color: TestColor) -> Fate {
  if color.r < 110 { :blank } else if color.r > color.b { :pinned } else { :loose }
}

test "an enlarged plate has its own revision's markings, in white and yellow, and no others" {
  set_time_limit(300s)
  var survey = Survey(1)
  rules.moult_now(edit survey)
  rules.walk_to(edit survey, Point { x: -100.0, y: -370.0 })
  survey.use_pin()
  rules.moult_now(edit survey)
  tab = open_saved(Saved(survey))

  // Only the keys are used.
  for key in ["b", "tab", "tab", "tab", "enter"] { tab.press(key) }
  tab.resize(3000, 1800)
  wait(10s)
  expect tab.attribute(enlarged_picture, "aria-busy") == "false"
  box = tab.bounding_box(enlarged_picture)
  chart = Chart(survey.land, 1)
  for fate in [Fate.loose, :pinned, :blank] {
    var marks = List<Point>()
    for cell, it in survey.book.latest[0].fates {
      if it != fate { continue }
      bold = chart.ink(survey.land, cell)
        .filter(mark => mark.nib == :index_contour and mark.from.distance(mark.to) > 4.0)
      marks.extend(bold.map(mark => place_in_frame(mark.from.toward(mark.to, 0.5))))
    }

    for n in 0..30 {
      at = marks[n * marks.size / 30]
      expect ink_of(tab.color_at(enlarged_picture, at.x * box.width, at.y * box.height)) == fate
    }
  }

  // Even on a phone, its figures can be made more than twelve pixels high.
  tab.resize(360, 700)
  for _ in 0..8 { tab.press("+") }
  wait(1s)
  expect tab.bounding_box(enlarged_picture).width * 9.0 / frame_size.x > 12.0
  expect (tab.attribute(enlarged_picture, "width")?.to_int() else 0) > 4500
}

test "a plate shows the name that it was surveyed with, and not the latest" {
  set_time_limit(300s)
  var survey = Saved { ..Saved(Survey(1)), places_found: [7] }.restore()
  survey.rename(7, "I")
  rules.walk_to(edit survey, places[7].at)
  rules.moult_now(edit survey)
  survey.rename(7, "O")
  tab = open_saved(Saved(survey))
  for key in ["b", "tab", "tab", "tab", "enter"] { tab.press(key) }
  tab.resize(3000, 1800)
  wait(10s)
  expect tab.attribute(enlarged_picture, "aria-busy") == "false"

  // These run down the stem of an I, and the two sides of an O.
  box = tab.bounding_box(enlarged_picture)
  for (x, fate) in [(0.0, Fate.loose), (-7.3, Fate.blank), (7.3, Fate.blank)] {
    for y in [-4.0, 0.0, 4.0] {
      spot = places[7].at + Point { x, y }.turned(places[7].angle)
      at = place_in_frame(survey.land.relief.grounded(spot))
      expect ink_of(tab.color_at(enlarged_picture, at.x * box.width, at.y * box.height)) == fate
    }
  }
}
