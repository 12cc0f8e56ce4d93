import json
import ../country/land { Land }
import ../country/seams { Strip }
import ../country/sheet
import ../geometry/space { Point, xy }
import ./ground { surface }
import ./saved { Saved }
import ./skin { Skin }
import ./survey { Survey }

pub const tick = 0.05

pub fn pass(edit survey: Survey, seconds: Int) {
  for _ in 0..seconds * 20 { survey.advance(tick) }
}

pub fn pass_until(edit survey: Survey, is_time: fn(Survey) -> Bool) {
  for _ in 0..6000 {
    if is_time(survey) { return }
    survey.advance(tick)
  }

  panic("it didn't happen in five minutes")
}

pub fn moult_now(edit survey: Survey) {
  survey.tickle()
  pass_until(edit survey, now => now.moult.phase == :calm)
}

// The same survey with just its first so many scales inked, and the mite out of sight of land.
pub fn with_ink(survey: Survey, scales: Size) -> Survey {
  surveyed = List.filled_by(scales, cell => Size(cell))
  Saved { ..Saved(survey), surveyed, mite_x: 30.0, mite_y: sheet.north }.restore()
}

pub fn walk_to(edit survey: Survey, spot: Point) {
  survey.steer(:bound_for(surface(survey.land, survey.skin, spot).projected()))
  pass_until(edit survey, now => now.mite.steering == :still)
}

// A new gecko, after the mite has planted these pins and stayed by the last for so many moults.
pub fn pinned_for(seed: Int, spots: [Point], moults: Int) -> Survey {
  var survey = Survey(seed)
  for spot in spots {
    walk_to(edit survey, spot)
    survey.use_pin()
  }

  for _ in 0..moults { moult_now(edit survey) }
  survey
}

// Whether all the ground in front of this spot shows below it in the picture, with a little to
// spare. This goes by where a mite would stand, and knows nothing of how terraces are drawn.
pub fn is_in_plain_view(land: Land, skin: Skin, spot: Point) -> Bool {
  seen = surface(land, skin, spot).projected()
  for south in 3..200 {
    for east in [-1.0, 0.0, 1.0] {
      in_front = surface(land, skin, spot + xy(east, F64(south)))
      if in_front.projected().y < seen.y + 1.5 { return false }
    }
  }

  true
}

// A key is pressed and let go, too quickly for the mite to move.
pub fn wake(edit survey: Survey) {
  survey.steer(:heading(xy(0.0, -1.0)))
  survey.steer(:still)
}

pub fn reloaded(survey: Survey) -> Survey {
  json.decode<Saved>(json.encode(Saved(survey))).restore()
}

pub fn expect_same_skin(a: Skin, b: Skin) {
  expect a.pins == b.pins
  expect a.strip.map(it => (it.cell, it.ink)) == b.strip.map(it => (it.cell, it.ink))
  for cell, plot in a.plots {
    expect plot.layers() == b.plots[cell].layers() and a.top(cell).ink == b.top(cell).ink
    expect a.height(cell) == b.height(cell)
  }
}

// Takes one strip off at once. A moult takes them in the order of `Strip.all`.
pub fn shed(land: Land, edit skin: Skin, strip: Strip) {
  for cell, scale in land.scales {
    if scale.seat.strip == strip { skin.peel(cell) }
  }

  skin.gulp()
  if strip == Strip.all.last() { skin.settle(land) }
}

pub fn cell_at(land: Land, spot: Point) -> Size {
  land.cell_under(spot) else panic("that's at sea")
}

pub fn bare_skin(land: Land, revision: Size = 0) -> Skin {
  Skin(land.scales.map(scale => scale.hex), revision: revision)
}

// Plants one more pin, and then takes every strip off this many times.
pub fn add_terrace(land: Land, edit skin: Skin, spot: Point, moults: Int) {
  expect skin.plant_pin(cell_at(land, spot))
  for _ in 0..moults {
    for strip in Strip.all { shed(land, edit skin, strip) }
  }
}

// Blank skin, with the terrace that one pin builds in this many moults.
pub fn terraced(land: Land, spot: Point, moults: Int) -> Skin {
  var skin = bare_skin(land)
  add_terrace(land, edit skin, spot, moults)
  skin
}
