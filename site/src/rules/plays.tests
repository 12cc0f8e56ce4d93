// Plays several moults at random. After every step the survey has to agree with a plain model,
// which is written from README.md and is told only when the tear or the mite's pen reaches a scale.
import json
import random
import ../country/chart { Chart }
import ../country/ink { Stroke }
import ../country/naming { Name, Naming, read_name }
import ../country/places { places }
import ../geometry/space { Point, polar }
import ./ground { surface }
import ./helpers { tick }
import ./saved { Saved }
import ./survey { Survey, sight }

// How far a pin holds on the map, in each of its first five moults.
const reaches = [53.0, 73.0, 92.0, 112.0, 132.0]

const typed_names = ["Home", "i", "WWWWWWWWWWWW", "St. Pat 2?", ""]

data ModelScale { center: Point, ink: List<Stroke> = [], moults: Int = 0, layers: Int = 0 }
data ModelPin { cell: Int, center: Point, moults: Int }

// One revision's work. `covered` counts the scales that earlier revisions left scraps on.
data ModelPlate {
  inked: Int = 0,
  covered: Int = 0,
  eaten: Map<Int, List<Stroke>> = Map(),
  pinned: Map<Int, List<Stroke>> = Map(),
}

fn ModelPlate.score(self) -> Int { @inked * 100 / (5433 - @covered) }

// How often the things that are hard to get right have happened.
data Tally {
  planted_in_tear: Int = 0,
  pulled_in_tear: Int = 0,
  reloads_in_tear: Int = 0,
  landings: Int = 0,
  scales_named: Int = 0,
  strokes_flown: Int = 0,
  strokes_saved: Int = 0,
}

type Model {
  ground: List<ModelScale>,
  charts: List<Chart>,
  names: List<Naming> = [],
  air: List<(Int, List<Stroke>)> = [],
  pins: List<ModelPin> = [],
  plates: List<ModelPlate> = List.filled(4, ModelPlate {}),
  found: List<Size> = [],
  swallowed_at: F64? = none,
  tally: Tally = Tally {},
}

fn Model.tear(edit self, cell: Int) {
  edit scale = @ground[cell]
  is_pinned = @pins.any(pin => {
    age = scale.moults - pin.moults
    pin.center.distance(scale.center) < reaches[age.clamp(0, 4)]
  })

  if scale.layers == 0 and is_pinned {
    @plates[scale.moults].pinned[cell] = scale.ink
    for later in scale.moults + 1..@plates.size { @plates[later].covered += 1 }
  } else if scale.layers == 0 {
    @plates[scale.moults].eaten[cell] = scale.ink
  }

  scale.moults += 1
  if is_pinned or scale.layers > 0 {
    scale.layers += 1
    @tally.strokes_saved += scale.ink.size
  } else {
    @tally.strokes_flown += scale.ink.size
    @air.push((cell, replace(edit scale.ink, [])))
  }
}

fn Model.watch_skin(edit self, survey: Survey) {
  if survey.moult.phase == :gulping { @air.clear() }
  for cell, plot in survey.skin.plots {
    if plot.patch.revision != @ground[cell].moults { @tear(cell) }
    edit scale = @ground[cell]
    if plot.patch.surveyed_at == survey.seconds {
      expect scale.ink.is_empty() and scale.layers == 0 and @air.all(flying => flying.0 != cell)
      underfoot = survey.land.cell_under(survey.mite.at).map(it => survey.skin.height(it)) else 0
      expect survey.mite.footing == :walking
      expect scale.center.distance(survey.mite.at) < sight + 20.0 * F64(underfoot)
      chart = @charts[scale.moults]
      scale.ink = chart.ink(survey.land, cell, names: @names)
      if scale.ink != chart.ink(survey.land, cell) { @tally.scales_named += 1 }
      @plates[scale.moults].inked += 1
    }

    expect survey.skin.top(cell).ink == scale.ink and plot.layers() == scale.layers
  }

  expect survey.skin.strip.size == @air.size
  for n, patch in survey.skin.strip { expect patch.cell == @air[n].0 and patch.ink == @air[n].1 }
  expect survey.skin.pins.map(pin => pin.cell) == @pins.map(pin => pin.cell)

  // Each moult has peeled each scale just once.
  if survey.moult.phase == :calm {
    expect @air.is_empty() and @ground.all(scale => scale.moults == survey.revision())
  }
}

fn Model.watch_scores(self, survey: Survey) {
  scores = @plates.map(plate => plate.score())
  expect survey.percent_surveyed() == scores[survey.revision()]
  expect survey.book.latest.map(plate => Int(plate.score)) == scores[..survey.revision()].reversed()
}

// Drawing a plate again has to give the very strokes that flew, and those that were pinned.
fn Model.check_plates(self, survey: Survey) {
  for plate in survey.book.plates() {
    (chart, expected) = (Chart(survey.land, plate.revision), @plates[plate.revision])
    for cell, fate in plate.fates {
      ink = chart.ink(survey.land, cell, names: plate.names_on(cell))
      expect (expected.eaten.get(cell) else []) == (if fate == :loose { ink } else { [] })
      expect (expected.pinned.get(cell) else []) == (if fate == :pinned { ink } else { [] })
    }
  }
}

fn Model.watch_mite(edit self, survey: Survey) {
  if @swallowed_at is none and survey.mite.footing == :swallowed { @swallowed_at = survey.seconds }
  if @swallowed_at is some(since) {
    expect survey.seconds - since < 12.0
    expect survey.mite.footing is :swallowed | :spat(_, _, _) | :walking
    if survey.mite.footing == :walking { @watch_landing(survey) }
  }

  expect survey.places_found[..@found.size] == @found
  @found = survey.places_found
}

fn Model.watch_landing(edit self, survey: Survey) {
  place = places.find_where(place => place.at.distance(survey.mite.at) == 0.0)
    else panic("the mite landed nowhere in particular")
  expect survey.places_found.has(place) and (not @found.has(place) or @found.size == places.size)
  @swallowed_at = none
  @tally.landings += 1
  expect survey.times_swallowed == @tally.landings
}

fn use_pin(edit survey: Survey, edit model: Model) {
  survey.use_pin()
  if survey.mite.footing != :walking { return }
  in_tear = if survey.moult.phase == :peeling { 1 } else { 0 }
  if model.pins.find_where(pin => pin.center.distance(survey.mite.at) < 34.0) is some(index) {
    _ = model.pins.remove(index)
    model.tally.pulled_in_tear += in_tear
  } else if survey.land.cell_under(survey.mite.at) is some(cell) and model.pins.size < 5 {
    scale = model.ground[cell]
    model.pins.push(ModelPin { cell, center: scale.center, moults: scale.moults })
    model.tally.planted_in_tear += in_tear
  }
}

fn rename(edit survey: Survey, edit model: Model, roll: Int) {
  if model.found.is_empty() { return }
  (place, typed) =
    (model.found[roll / typed_names.size % model.found.size], typed_names[roll % typed_names.size])
  survey.rename(place, read_name(typed))
  model.names.retain(given => given.place != place)
  if typed != "" { model.names.push(Naming { place, name: Name(typed) }) }
}

// Leaving changes nothing, except that once the last gulp is over it skips to the next revision.
// So the model isn't told of it.
fn reload(edit survey: Survey, edit model: Model) {
  if survey.moult.has_hold() { model.tally.reloads_in_tear += 1 }
  left = copy survey.moult
  survey = json.decode<Saved>(json.encode(Saved(survey))).restore()
  for cell, plot in survey.skin.plots { expect plot.patch.revision == model.ground[cell].moults }
  model.watch_skin(survey)
  is_partly_peeled = model.ground.any(scale => scale.moults != model.ground[0].moults)
  if is_partly_peeled or not model.air.is_empty() { expect survey.moult == left }
}

fn send(edit survey: Survey, spot: Point) {
  survey.steer(:bound_for(surface(survey.land, survey.skin, spot).projected()))
}

fn seek_ride(edit survey: Survey) {
  loose = List.filled_by(survey.land.scales.size, cell => cell).filter(cell => {
    survey.land.scales[cell].seat.strip == survey.moult.strip
      and survey.is_old(cell)
      and survey.land.scales[cell].neighbors.all(
        it => it is some(other) and not survey.skin.is_held(other)
      )
  })

  spots = loose.map(cell => survey.land.scales[cell].center)
  if spots.min_by(spot => spot.distance(survey.mite.at).to_int_clamped()) is some(spot) {
    send(edit survey, spot)
  }
}

// The player mostly does nothing. While a tear runs, it's busy with its pins or else seeks a ride,
// by turns.
fn take_turn(edit survey: Survey, edit model: Model, edit rng: random.Rng) {
  is_tearing = survey.moult.phase == :peeling
  wants_ride = (survey.moult.strips_eaten + survey.revision()) % 2 == 0
  roll = rng.below(2000)
  match roll {
    0 => reload(edit survey, edit model)
    1..=3 => survey.hop()
    4..=15 => send(edit survey, places[rng.below(places.size)].at)
    16..=25 => send(edit survey, survey.mite.at + polar(rng.float() * 6.3, 200.0))
    26..=35 => if model.pins.get(rng.below(5)) is some(pin) { send(edit survey, pin.center) }
    36..=70 => survey.tickle()
    71..=80 => use_pin(edit survey, edit model)
    81..=300 if is_tearing and wants_ride => seek_ride(edit survey)
    81..=300 if is_tearing => use_pin(edit survey, edit model)
    301..=350 => rename(edit survey, edit model, roll)
    else => return
  }
}

fn play(seed: Int) -> Tally {
  var rng = random.new(seed), survey = Survey(seed)
  var model = Model {
    ground: survey.land.scales.map(scale => ModelScale { center: scale.center }),
    charts: List.filled_by(4, revision => Chart(survey.land, revision)),
  }

  while survey.revision() < 3 {
    take_turn(edit survey, edit model, edit rng)
    survey.advance(if rng.below(10) == 0 { tick * (1.0 - rng.float()) } else { tick })
    model.watch_skin(survey)
    model.watch_scores(survey)
    model.watch_mite(survey)
  }

  model.check_plates(survey)
  model.tally
}

// A play takes seconds, so the seeds are fixed. Widen the range to try more.
test "the rules hold all through three moults, however they're played" {
  set_time_limit(300s)
  batch = each(0..4)
  tallies = List.filled_by(5, n => play(batch * 5 + n))

  // The plays have to reach the cases that they're for.
  expect tallies.sum(it => it.planted_in_tear) >= 10 and tallies.sum(it => it.pulled_in_tear) >= 10
  expect tallies.sum(it => it.reloads_in_tear) >= 2 and tallies.sum(it => it.landings) >= 5
  expect tallies.sum(it => it.scales_named) >= 100
  expect tallies.all(it => it.strokes_flown > 1000 and it.strokes_saved > 100)
}
