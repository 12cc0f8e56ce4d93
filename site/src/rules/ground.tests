import json
import random
import ../country/seams { Strip }
import ../geometry/space { polar, xy }
import ./helpers { bare_skin, cell_at, moult_now, reloaded, shed, walk_to }
import ./saved { Saved }
import ./survey { Survey }

const middle_of_back = xy(-100.0, -370.0)
const middle_of_foot = xy(-310.0, 376.0)

// How many layers above the living skin something on this scale stands.
fn height_at(land: Land, skin: Skin, cell: Size) -> Int {
  center = land.scales[cell].center
  ((surface(land, skin, center).z - center.z) / 14.0).round().to_int_clamped()
}

// The height of each step round this scale, from the middle outward.
fn steps_round(survey: Survey, cell: Size) -> List<Int> {
  middle = survey.skin.plots[cell].hex
  var steps = List<Int>()
  for plot in survey.skin.plots.sorted_by(plot => plot.hex.distance_squared(middle)) {
    height = height_at(survey.land, survey.skin, plot.patch.cell)
    if height == 0 { break }
    if steps.last() != height { steps.push(height) }
  }

  steps
}

fn plant_at(edit survey: Survey, spot: Point) -> Size {
  walk_to(edit survey, spot)
  :plant(cell) = survey.pin_choice() else panic("no pin can be planted there")
  survey.use_pin()
  cell
}

fn moult_until(edit survey: Survey, moults: Int) {
  while survey.revision() < moults { moult_now(edit survey) }
}

test "an old terrace keeps its five steps" {
  set_time_limit(200s)
  var survey = Survey(1)
  cell = plant_at(edit survey, middle_of_back)
  moult_until(edit survey, 3)
  expect steps_round(survey, cell) == [3, 2, 1]
  for moults in [10, 15, 40] {
    moult_until(edit survey, moults)
    expect steps_round(survey, cell) == [10, 9, 8, 7, 6]
    expect steps_round(reloaded(survey), cell) == [10, 9, 8, 7, 6]
  }
}

test "a terrace keeps its steps without its pin, and a later one far away has its own" {
  set_time_limit(200s)
  var survey = Survey(1)
  first = plant_at(edit survey, middle_of_back)
  moult_until(edit survey, 2)
  survey.use_pin()
  moult_until(edit survey, 12)
  second = plant_at(edit survey, xy(-850.0, 430.0))
  moult_until(edit survey, 15)
  for it in [survey, reloaded(survey)] {
    expect steps_round(it, first) == [10, 9] and steps_round(it, second) == [3, 2, 1]
  }
}

// The page's first version wrote this, after 15 moults with a pin in the middle of the back.
const fifteen_moults: [u8] = embed "fifteen_moults.json"

test "an old terrace has its steps in a save from the first version" {
  survey = json.decode<Saved>(fifteen_moults).restore()
  expect steps_round(survey, survey.skin.pins[0].cell) == [10, 9, 8, 7, 6]
}

// A pin that's in for a while. Time is counted in strips, so it may come or go during a moult.
data Stay { cell: Size, from: Int, to: Int }

fn random_stay(land: Land, edit rng: random.Rng, near: Point, range: F64, latest: Int) -> Stay {
  loop {
    cell = land.cell_under(near + polar(rng.float() * 6.3, rng.float() * range)) else continue
    from = rng.below(latest)
    return Stay { cell, from, to: from + 6 + rng.below(14) }
  }
}

fn shed_next(land: Land, edit skin: Skin, stays: [Stay], now: Int) {
  for stay in stays {
    if stay.from == now { _ = skin.plant_pin(stay.cell) }
    if stay.to == now and skin.pins.find_where(pin => pin.cell == stay.cell) is some(index) {
      skin.pull_pin(index)
    }
  }

  shed(land, edit skin, Strip.all[now % 3])
}

fn heights(land: Land, skin: Skin) -> List<Int> {
  List.filled_by(skin.plots.size, cell => {
    if skin.plots[cell].scrap is none { 0 } else { height_at(land, skin, cell) }
  })
}

// Checks one pin's terrace after each strip of 24 moults, and returns the shape that it ends with.
fn watch_lone_terrace(land: Land, stay: Stay) -> List<Int> {
  var skin = bare_skin(land), shape = List<Int>(), is_grown = false
  for now in 0..24 * 3 {
    shed_next(land, edit skin, [stay], now)
    if not is_grown { shape = skin.plots.map(plot => plot.layers()) }
    if now % 3 == 2 and shape.has(10) { is_grown = true }
    expect (stay, heights(land, skin) == shape) == (stay, true)
  }

  expect is_grown
  shape
}

// On a foot, a pin also holds skin on other toes, across the paper.
test "anywhere, a lone terrace grows until it's ten layers high, and then keeps its shape" {
  set_time_limit(200s)
  (near, range) = each((middle_of_foot, 180.0), (xy(0.0, 0.0), 1400.0))
  land = Land(1)
  var rng = random.new(1)
  for _ in 0..30 {
    _ = watch_lone_terrace(land, random_stay(land, edit rng, near, range, 9))
  }
}

// Returns false, and checks nothing, if the two terraces would touch.
fn check_if_apart(land: Land, stays: [Stay]) -> Bool {
  (first, second) = (watch_lone_terrace(land, stays[0]), watch_lone_terrace(land, stays[1]))
  for cell, scale in land.scales {
    if first[cell] > 0 and scale.neighbors.any(it => it is some(other) and second[other] > 0) {
      return false
    }
  }

  var skin = bare_skin(land)
  for now in 0..24 * 3 { shed_next(land, edit skin, stays, now) }
  expect heights(land, skin) == List.filled_by(first.size, cell => first[cell] + second[cell])
  true
}

test "two terraces that come close but don't touch each have the shape that they would alone" {
  set_time_limit(200s)
  land = Land(1)
  var rng = random.new(2), pairs = 0
  while pairs < 12 {
    stays = List.filled_by(2, _ => random_stay(land, edit rng, middle_of_foot, 220.0, 24))
    if check_if_apart(land, stays) { pairs += 1 }
  }
}

test "a scrap on the toe between two terraces rises with the one whose pin saved it" {
  stays = [Stay { cell: 3118, from: 3, to: 12 }, Stay { cell: 3108, from: 12, to: 15 }]
  expect check_if_apart(Land(1), stays)
}

test "terraces that run together keep a step for each widening, never sink and never pass ten" {
  set_time_limit(200s)
  land = Land(1)
  var rng = random.new(each(0..10)), skin = bare_skin(land)
  stays = List.filled_by(9, _ => random_stay(land, edit rng, middle_of_back, 330.0, 60))
  var before = heights(land, skin)
  for now in 0..40 * 3 {
    shed_next(land, edit skin, stays, now)
    after = heights(land, skin)
    for cell, plot in skin.plots {
      expect max(before[cell], min(plot.layers(), 1)) <= after[cell] <= min(plot.layers(), 10)
    }

    before = after
  }

  var widenings = Set<Size>(), with_steps = Set<Size>()
  for cell, plot in skin.plots {
    scrap = plot.scrap else continue
    for other in land.scales[cell].neighbors.filter_map(it => it) {
      if skin.plots[other].layers() != plot.layers() + 1 { continue }
      expect before[cell] < before[other] or before[cell] == 10
      widenings.add(scrap.revision)
      if before[other] != before[cell] { with_steps.add(scrap.revision) }
    }
  }

  expect widenings.size > 5 and with_steps == widenings
}

test "a row of terraces steps down to one layer, and then begins again from ten" {
  land = Land(1)
  row = List.filled_by(24, n => cell_at(land, xy(-300.0 + 20.0 * F64(n), -381.0)))
  stays = [0, 1, 2].map(n => Stay { cell: row[n * 8], from: n * 30, to: n * 30 + 15 })
  var skin = bare_skin(land)
  for now in 0..40 * 3 { shed_next(land, edit skin, stays, now) }
  along_row = row.map(cell => height_at(land, skin, cell))
  expect along_row[..7] == [10, 10, 10, 9, 8, 7, 6]
  expect along_row[7..15] == [5, 5, 5, 5, 4, 3, 2, 1]
  expect along_row[15..] == [10, 10, 10, 10, 9, 8, 7, 6, 0]
}
