import codec
import sha256
import ../country/ink { Stroke }
import ../country/places { places }
import ./ground { surface }
import ./helpers { expect_same_skin, moult_now, pass, pass_until, reloaded, tick, wake, walk_to }

// One pin has been through a moult, and another is new.
fn twice_pinned() -> Survey {
  var survey = Survey(3)
  survey.use_pin()
  moult_now(edit survey)
  walk_to(edit survey, places[7].at)
  survey.use_pin()
  survey
}

test "a survey comes back with the same drawing, scraps and pins" {
  survey = twice_pinned()
  again = reloaded(survey)
  expect_same_skin(again.skin, survey.skin)
  expect again.revision() == 1 and again.places_found == survey.places_found
  expect again.mite.at.distance(survey.mite.at) == 0.0
}

test "leaving in the middle of a moult keeps just what staying would have" {
  var survey = twice_pinned()
  walk_to(edit survey, xy(-100.0, sheet.north + 10.0))
  survey.tickle()
  pass_until(edit survey, now => now.moult.phase == :sailing)
  var again = reloaded(survey)
  wake(edit again)
  pass_until(edit again, now => now.moult.phase == :calm)
  pass_until(edit survey, now => now.moult.phase == :calm)
  expect_same_skin(again.skin, survey.skin)
  expect again.revision() == 2
}

// It has left a pin on the middle peninsula, and is riding the palm of that foot.
fn rider() -> Survey {
  var survey = Survey(3)
  walk_to(edit survey, places[2].at)
  survey.use_pin()
  walk_to(edit survey, xy(-330.0, 330.0))
  survey.tickle()
  pass_until(edit survey, now => now.mite.footing is :riding(_))
  survey
}

test "a rider comes back aboard, on the same spot, with nothing lost" {
  var survey = rider()
  pass(edit survey, each(0, 2, 5))
  var again = reloaded(survey)
  pass(edit again, 60)
  expect again.mite.footing is :riding(_) and again.mite.footing == survey.mite.footing
  expect again.mite.at == survey.mite.at
  expect again.times_swallowed == 0 and again.places_found == [2]
  expect_pinned_work_kept(again, survey)
}

test "a mite that was falling comes back on the ground below, with nothing lost" {
  var survey = rider()
  pass(edit survey, each(0, 2, 5))
  survey.hop()
  survey.advance(tick)
  expect survey.mite.footing is :falling(_)

  var again = reloaded(survey)
  pass(edit again, 60)
  expect again.mite.footing == :walking
  expect again.mite.at == surface(again.land, again.skin, survey.mite.at)
  expect again.times_swallowed == 0 and again.places_found == [2]
  expect_pinned_work_kept(again, survey)
}

test "a mite that was swallowed or being spat out comes back where it would have landed" {
  var survey = rider()
  match each(0..3) {
    0 => pass_until(edit survey, now => now.mite.footing == :swallowed)
    1 => pass_until(edit survey, now => now.moult.phase == :gulping)
    else => pass_until(edit survey, now => now.mite.footing is :spat(_, _, share) and share > 0.5)
  }

  var again = reloaded(survey)
  expect_pinned_work_kept(again, survey)
  again.advance(tick)
  pass_until(edit survey, now => now.mite.footing == :walking)
  expect again.mite.footing == :walking and again.mite.at == survey.mite.at
  expect again.times_swallowed == 1 and again.places_found == [2, 7]

  // The gulp isn't counted again, and two strips are still to come.
  wake(edit again)
  pass_until(edit again, now => now.moult.phase == :reaching)
  expect again.times_swallowed == 1 and again.moult.strips_eaten == 1
}

fn expect_pinned_work_kept(again: Survey, survey: Survey) {
  cell = survey.skin.pins[0].cell
  expect again.revision() == 0 and again.skin.pins == survey.skin.pins
  expect again.skin.top(cell).ink == survey.skin.top(cell).ink
  expect not again.skin.top(cell).ink.is_empty()
}

test "a save that makes no sense can still be played" {
  nonsense = Saved {
    seed: -1,
    revision: 4_000_000_000,
    surveyed: [0, 0, 999_999],
    scraps: [999_999, 0, 0].map(cell => SavedScrap {
      cell,
      revision: each(0, 4_000_000_001),
      is_surveyed: true,
    }),
    pins: [999_999, 1, 2, 3, 4, 5, 6].map(cell => SavedPin { cell, revision: 7 }),
    mite_x: 1.0e300,
    mite_y: 0.0,
    places_found: [99],
    times_swallowed: 0,
  }

  var survey = nonsense.restore()
  pass(edit survey, 1)
  expect survey.skin.pins.size == 5 and survey.places_found.is_empty()
}

test "a strip that makes no sense is put right, and its moult still peels each scale once" {
  saved = Saved(rider())
  cells = List.filled_by(6000, cell => Size(cell)).filter(cell => cell % 40 == 0)
  var survey = Saved {
    ..saved,
    surveyed: cells,
    carried_off: cells,
    strip: (cells + cells).map(cell => SavedPatch { cell, is_surveyed: true }),
    mite_x: each(saved.mite_x, 1.0e300),
  }.restore()

  wake(edit survey)
  pass_until(edit survey, now => now.moult.phase == :calm)
  expect survey.skin.plots.all(plot => plot.patch.revision == 1)
}

test "a save of a moult that couldn't happen is unreadable" {
  text = json.encode(Saved(rider()))
  expect json.decode<Saved>(text).is_readable()
  for (real, edited) in [
    (`"revision":1,"surveyed"`, `"revision":0,"surveyed"`),
    (`"peeling"`, `"licking"`),
    (`"peeling","seconds":`, `"peeling","seconds":99`),
    (`"strips_eaten":0`, `"strips_eaten":-1`),
    (`"strips_eaten":0`, `"strips_eaten":3`),
    (`},"seconds":`, `},"seconds":-`),
    (`"skull":{"x":`, `"skull":{"x":99999`),
    (`"heading":`, `"heading":99`),
  ] {
    expect not json.decode<Saved>(text.replace(real, edited)).is_readable()
  }
}

test "a save of a countdown that couldn't happen is unreadable" {
  var survey = Survey(3)
  walk_to(edit survey, places[2].at)
  text = json.encode(Saved(survey))
  expect json.decode<Saved>(text).is_readable()
  for (real, edited) in [
    (`"calm"`, `"peeling"`),
    (`"calm"`, `"licking"`),
    (`"calm","seconds":`, `"calm","seconds":4`),
    (`"calm","seconds":`, `"calm","seconds":-`),
    (`"strips_eaten":0`, `"strips_eaten":4`),
    (`"skull":{"x":`, `"skull":{"x":99999`),
  ] {
    expect not json.decode<Saved>(text.replace(real, edited)).is_readable()
  }
}

// The text once for each number in it, with that number replaced.
fn with_each_number(text: Str, replacement: Int) -> List<Text> {
  var edits = List<Text>(), at = 0
  while at < text.size {
    end = text.bytes.skip(at, number_characters)
    if end > at { edits.push("{text[..at]}{replacement}{text[end..]}") }
    at = end + 1
  }

  edits
}

const number_characters = ascii_set("-.0123456789")

test "whichever of a save's numbers is extreme, it's unreadable or else plays on and is saved" {
  set_time_limit(300s)
  number = each(-1, 2.pow(31) - 1, 2.pow(32) - 1, 10.pow(12), 2.pow(56), Int.max_value())
  var left = rider()
  pass(edit left, 2)
  full = Saved(left)
  one_of_each = Saved {
    ..full,
    surveyed: [0],
    scraps: full.scraps[..1],
    strip: full.strip[..1],
    carried_off: full.carried_off[..1],
  }

  var played = 0
  for text in with_each_number(json.encode(one_of_each), number) {
    saved = json.try_decode<Saved>(text) else continue
    if not saved.is_readable() { continue }
    var survey = saved.restore()
    wake(edit survey)
    pass_until(edit survey, now => now.moult.phase == :calm)

    // It's swallowed in the next moult.
    walk_to(edit survey, places[8].at)
    survey.tickle()
    pass_until(edit survey, now => now.mite.footing is :spat(_, _, _))
    again = Saved(survey)
    expect again.revision == Int(saved.revision) + 1
      and again.times_swallowed > saved.times_swallowed
    played += 1
  }

  expect played >= 3
}

test "a place that's listed twice in a save is found once" {
  expect Saved { ..Saved(Survey(3)), places_found: [4, 2, 4] }.restore().places_found == [4, 2]
}

// The page's first version wrote this, and gave all the figures below. People have saves like it,
// so if one of these tests fails, convert old saves and don't just change the figures.
const first_save: [u8] = embed "first_save.json"

// How many strokes there are, and where their middle is.
fn outline(ink: [Stroke]) -> Text {
  (x, y) = (ink.sum(stroke => stroke.from.x), ink.sum(stroke => stroke.from.y))
  "{ink.size} round {(x / F64(ink.size)).to_fixed(2)}, {(y / F64(ink.size)).to_fixed(2)}"
}

test "a save from the first version has its pins, scraps and drawing where they were left" {
  survey = json.decode<Saved>(first_save).restore()
  (plots, pins) = (survey.skin.plots, survey.skin.pins.map(pin => pin.hex.center()))
  expect pins.map(at => (at.x.round(), at.y.round())) == [(-320.0, 381.0), (-60.0, -416.0)]
  for plot in plots {
    expect plot.layers() == (if plot.hex.center().distance(pins[0]) < 53.0 { 1 } else { 0 })
  }

  expect outline(plots.flat_map(plot => plot.scrap?.ink else [])) == "303 round -318.92, 386.48"
  expect outline(plots.flat_map(plot => plot.patch.ink)) == "9914 round -185.65, -72.68"
  expect survey.places_found.map(number => places[number].name(0)) == ["Great Dividing Ridge"]
}

test "every scale has the number that old saves know it by" {
  hexes = Land(each(3, 9600)).scales.map(scale => "{scale.hex.column},{scale.hex.row}")
  expect hexes.size == 5433
  expect codec.hex(sha256.sha256(hexes.join(" ")))
    == "ac4a14013b35ccf04309623cdfcd3f848e40e15ef8591b5a01210b5aba91e8cd"
}

test "every place has the number that old saves know it by" {
  expect places[..17].map(place => place.name(0)) == [
    "Cape First", "Cape Similar", "Cape Likewise", "Cape Ditto", "Cape Again", "Knee Deep",
    "The Haunches", "Great Dividing Ridge", "The Breathing Plain", "Hundred Domes",
    "Isthmus of Doubt", "Palm Beach", "Far Reach", "The Foothills", "Fat of the Land",
    "The Long Goodbye", "Lands End",
  ]
}

test "names come back from a save, and an older save has none" {
  var survey = json.decode<Saved>(first_save).restore()
  expect survey.names.is_empty()
  walk_to(edit survey, places[8].at)
  for place in [8, 7] { survey.rename(place, "Home") }
  expect reloaded(survey).names == survey.names and survey.names.size == 2
}

test "a name that can't have been given is left out of a save, and the rest loads" {
  names = [
    (1, "<b>"), (2, "abcdefghijklm"), (3, " "), (4, "Ow"), (5, "Unfound"), (99, "Nowhere"),
  ].map(((place, name)) => SavedName { place, name })
  text = json.encode(Saved { ..Saved(Survey(3)), places_found: [1, 2, 3, 4, 99], names })
  expect Saved(json.decode<Saved>(text).restore()).names == [SavedName { place: 4, name: "Ow" }]
}
