import random
import ../country/places { places }
import ./ground { is_in_front, top_seen_at }
import ./helpers {
  add_terrace, bare_skin, cell_at, is_in_plain_view, moult_now, pass, pass_until, pinned_for,
  terraced,
}
import ./survey { Survey }

const pin_spot = xy(-100.0, -370.0)

// A mite that has had five seconds to reach a point of the picture.
fn sent(land: Land, skin: Skin, start: Point, goal: Point, frame_rate: Int) -> Mite {
  var mite = Mite {
    at: surface(land, skin, sheet.within_margins(start)),
    steering: :bound_for(goal),
  }

  for _ in 0..5 * frame_rate { mite.advance(1.0 / F64(frame_rate), land, skin) }
  mite
}

test "a mite that's sent to the face of a terrace comes to rest" {
  land = Land(1)
  skin = terraced(land, pin_spot, 10)
  expect sent(land, skin, xy(-100.0, -200.0), xy(5.0, -346.0), 60).steering == :still
}

test "wherever it's sent, a mite stops there, or else above or below it by a terrace's face" {
  set_time_limit(120s)
  (moults, frame_rate) = (each(0, 1, 5, 10, 14), each(20, 60, 144))
  land = Land(1)
  skin = terraced(land, pin_spot, moults)
  var rng = random.new(moults + frame_rate)
  for _ in 0..100 {
    start = pin_spot + space.polar(rng.float() * 6.3, rng.float() * 220.0)
    goal = xy(-100.0, -420.0) + space.polar(rng.float() * 6.3, rng.float() * 200.0)
    mite = sent(land, skin, start, goal, frame_rate)
    miss = mite.at.projected() - goal
    expect mite.steering == :still and miss.x.abs() < 9.0

    heights = skin.plots
      .filter(plot => plot.hex.center().distance(mite.at) < 30.0)
      .map(plot => 14.0 * F64(skin.height(plot.patch.cell)))
    face = (heights.max() else 0.0) - (heights.min() else 0.0)
    expect miss.y.abs() < 9.0 + face * space.rise
  }
}

// Sends the mite 200 units across the picture, and then back to where it stood.
fn leave_and_return(edit survey: Survey, way: Point) {
  stood = survey.mite.at.projected()
  for goal in [stood + way.unit() * 200.0, stood] {
    survey.steer(:bound_for(goal))
    pass_until(edit survey, now => now.mite.steering == :still)
    pass(edit survey, 1)
  }
}

test "a mite that leaves its pin on Cape Again gets back up to it from any side" {
  set_time_limit(200s)
  moults = each(3, 6, 10)
  var survey = pinned_for(7, [xy(-192.0, 301.0)], moults)
  for (east, south) in [(0, -1), (1, -1), (-1, -1), (1, 0), (-1, 0), (0, 1)] {
    leave_and_return(edit survey, xy(F64(east), F64(south)))
    expect survey.pin_choice() == :pull(0) and survey.lookout() == moults
  }
}

test "a mite that's sent back to a scrap from the north is safe there in the next moult" {
  set_time_limit(200s)
  var survey = pinned_for(7, [xy(-310.0, -287.0)], 1)
  survey.use_pin()
  for _ in 0..9 { moult_now(edit survey) }
  leave_and_return(edit survey, xy(0.0, -1.0))
  expect survey.lookout() == 10
  moult_now(edit survey)
  expect survey.times_swallowed == 0
}

// Four pins near one of the places, which go in at different moults. Their terraces run together,
// and over the coast if that's near.
fn crowded(land: Land, middle: Point, seed: Int) -> Skin {
  var skin = bare_skin(land), rng = random.new(seed)
  nearby = land.scales.filter(scale => scale.center.distance(middle) < 150.0)
  for _ in 0..4 {
    spot = nearby[rng.below(nearby.size)].center
    add_terrace(land, edit skin, spot, 1 + rng.below(4))
  }

  skin
}

test "a mite that's sent to any spot of any terrace that can be seen ends on that spot" {
  set_time_limit(200s)
  number = each(0..places.size)
  land = Land(number)
  skin = crowded(land, places[number].at, number)
  var rng = random.new(number), tried = 0
  while tried < 40 {
    spot = places[number].at + space.polar(rng.float() * 6.3, rng.float() * 280.0)
    cell = land.cell_under(spot) else continue
    is_well_inside =
      land.relief.height(spot) > 4.0 and land.scales[cell].center.distance(spot) < 8.0
    if skin.height(cell) == 0 or not is_well_inside or not is_in_plain_view(land, skin, spot) {
      continue
    }

    start = spot + space.polar(rng.float() * 6.3, rng.float() * 300.0)
    goal = surface(land, skin, spot).projected()
    mite = sent(land, skin, start, goal, [20, 60, 144][tried % 3])
    expect mite.steering == :still and mite.at.distance(spot) < 9.0
    expect skin.height(cell_at(land, mite.at)) == skin.height(cell)
    tried += 1
  }
}

test "a mite that's sent to the foot of a pin can pull it, even if that overhangs the coast" {
  set_time_limit(200s)
  land = Land(7)
  var rng = random.new(1)
  offshore = land.scales.filter(scale => scale.center.z == 0.0)
  for _ in 0..30 {
    spot = offshore[rng.below(offshore.size)].center
    skin = terraced(land, spot, 1 + rng.below(10))
    if not is_in_plain_view(land, skin, spot) { continue }
    mite = sent(land, skin, spot - xy(0.0, 250.0), surface(land, skin, spot).projected(), 60)
    expect mite.at.distance(spot) < 20.0
  }
}

test "a top that shows where the mite does, and is higher than the mite's step, hides it" {
  set_time_limit(200s)
  number = each(0..places.size)
  land = Land(number)
  skin = crowded(land, places[number].at, number)
  var rng = random.new(number)
  for _ in 0..1000 {
    mite =
      surface(land, skin, places[number].at + space.polar(rng.float() * 6.3, rng.float() * 300.0))
    underfoot = land.cell_under(mite).map(cell => skin.height(cell)) else 0
    top = top_seen_at(land, skin, mite.projected()) else continue
    cell = cell_at(land, top)
    if skin.height(cell) <= underfoot { continue }
    expect is_in_front(land.scales[cell], skin.height(cell), mite, underfoot)
  }
}
