// Two browsers play the same survey, but one has had all its ink left out. Whatever differs between
// their canvases is therefore ink, and it has to be just where a twin of the survey says.
import json
import test_tabs { BrowserTab, wait }
import ./country/anatomy
import ./country/chart { Chart }
import ./country/ink { Stroke }
import ./country/land { Land }
import ./country/sheet
import ./geometry/curve
import ./geometry/space { Point, up, xy }
import ./helpers { store_save }
import ./pixels {
  Pixel, Row, color_at, cross_section, marks_on, middle, open_still, pixel_at, still_view,
}
import ./rules/helpers as rules { tick, wake }
import ./rules/saved { Saved, SavedPin, SavedScrap }
import ./rules/survey { Survey }
import ./country/seams { Strip }

with test_tabs

// Reading a pixel takes milliseconds, so each kind of spot is sampled this many times.
const sample_size = 60

data Pair { inked: BrowserTab, blank: BrowserTab, twin: Survey }

// A survey in its twelfth skin, drawn in stripes. Each strip has a new pin and a low terrace, and
// the back also has one of eleven layers. The mite is out of sight of land.
fn veteran() -> Saved {
  land = Land(5)
  terraces = [
    (xy(-150.0, -190.0), 10),
    (xy(-880.0, 400.0), 9),
    (xy(-100.0, -560.0), 10),
    (xy(-400.0, -300.0), 0),
  ]

  var surveyed = List<Size>(), scraps = List<SavedScrap>()
  for cell, scale in land.scales {
    if terraces.first_where(((at, _)) => at.distance(scale.center) < 53.0) is some((_, revision)) {
      scraps.push(SavedScrap { cell, revision, is_surveyed: true })
    } else if scale.hex.column.floor_mod(9) < 3 {
      surveyed.push(cell)
    }
  }

  pins = [xy(120.0, -190.0), xy(-500.0, 790.0), xy(250.0, -540.0)].map(at => SavedPin {
    cell: land.cell_under(at) else panic("that pin is at sea"),
    revision: 11,
  })

  Saved {
    seed: 5,
    revision: 11,
    surveyed,
    scraps,
    pins,
    mite_x: 30.0,
    mite_y: sheet.north,
    places_found: [],
    times_swallowed: 0,
  }
}

fn without_ink(saved: Saved) -> Saved {
  Saved {
    ..saved,
    surveyed: [],
    scraps: saved.scraps.map(it => SavedScrap { ..it, is_surveyed: false }),
  }
}

fn Pair.new(saved: Saved) -> Pair {
  var pair = Pair {
    inked: open_still(saved: saved, browser: "inked"),
    blank: open_still(saved: without_ink(saved), browser: "blank"),
    twin: saved.restore(),
  }

  pair.play(frames: 2)
  pair
}

fn Pair.play(edit self, frames: Int = 1) {
  wait(500ms * frames)
  for _ in 0..frames * 10 { @twin.advance(tick) }
}

fn Pair.play_until(edit self, is_time: fn(Survey) -> Bool) {
  for _ in 0..200 {
    if is_time(@twin) { return }
    @play()
  }

  panic("it didn't happen in 100 seconds")
}

fn Pair.tickle(edit self) {
  @inked.press("t")
  @blank.press("t")
  @twin.tickle()
}

// The inked mite walks across all three strips and back. The other walks against the margin.
fn Pair.survey_a_swathe(edit self) {
  @blank.key_down("up")
  for (key, south, frames) in [("down", 1.0, 10), ("up", -1.0, 12)] {
    @inked.key_down(key)
    @twin.steer(:heading(xy(0.0, south)))
    @play(frames: frames)
    @inked.key_up(key)
  }

  @blank.key_up("up")
  @twin.steer(:still)
}

fn cover(edit area: Set<Pixel>, point: Point, radius: Int) {
  center = pixel_at(point)
  for x in center.x - radius..=center.x + radius {
    for y in center.y - radius..=center.y + radius { area.add(Pixel { x, y }) }
  }
}

fn sample(points: [Point]) -> List<Pixel> {
  on_screen = points.filter(at => still_view.can_see(at.projected(), -10.0))
  count = min(on_screen.size, sample_size)
  List.filled_by(count, n => pixel_at(on_screen[n * on_screen.size / count]))
}

// Where the twin says that things are. The lists have a point of each stroke that's long enough to
// see, and that nothing hides.
data Forecast {
  near_ink: Set<Pixel> = Set(),
  hidden_ground: Set<Pixel> = Set(),
  on_ground: List<Point> = [],
  on_scraps: List<Point> = [],
  in_air: List<Point> = [],
}

fn is_clear_of_head(twin: Survey, point: Point) -> Bool {
  head = [twin.head.skull.projected(), twin.head.mouth().projected()]
  curve.nearest(head, point.projected()).offset.abs() > 330.0
}

fn Forecast.new(twin: Survey) -> Forecast {
  var forecast = Forecast {}
  forecast.add_strip(twin)
  forecast.add_terraces(twin)
  for plot in twin.skin.plots {
    seen = forecast.add_ink(twin, plot.patch.ink, at => at)
    forecast.on_ground.extend(seen)
  }

  forecast
}

// Notes where these strokes are drawn, and returns a point of each one that should show.
fn Forecast.add_ink(
  edit self,
  twin: Survey,
  ink: [Stroke],
  place: fn(Point) -> Point,
) -> List<Point> {
  var seen = List<Point>()
  for stroke in ink {
    (from, at, to) = (place(stroke.from), place(middle(stroke)), place(stroke.to))
    for point in [from, at, to] { cover(edit @near_ink, point, 2) }
    is_hidden = @hidden_ground.has(pixel_at(at)) or not is_clear_of_head(twin, at)
    if from.projected().distance(to.projected()) > 3.0 and not is_hidden { seen.push(at) }
  }

  seen
}

fn Forecast.add_strip(edit self, twin: Survey) {
  (ribbon, scales) = (twin.ribbon(), twin.land.scales[..])
  flying = twin.skin.strip.filter(patch => scales[patch.cell].seat.along >= twin.moult.eaten())
  seats = flying.map(patch => (ribbon.frame(scales[patch.cell]), scales[patch.cell].seat.along))
  for n, patch in flying {
    if patch.ink.is_empty() { continue }
    (frame, along) = seats[n]
    seen = @add_ink(twin, patch.ink, at => frame.carry(at))
    is_folded = seats.any(((other, other_along)) => {
      (other_along - along).abs() > 50.0
        and other.at.projected().distance(frame.at.projected()) < 25.0
    })

    if not is_folded { @in_air.extend(seen) }
  }

  for n, patch in flying {
    for corner in scales[patch.cell].corners {
      cover(edit @hidden_ground, seats[n].0.carry(corner), 8)
    }
  }

  for at in ribbon.thread(twin.moult.torn()) { cover(edit @hidden_ground, at, 6) }
}

fn Forecast.add_terraces(edit self, twin: Survey) {
  for pin in twin.skin.pins {
    foot = twin.land.scales[pin.cell].center + lift(twin.skin.height(pin.cell))
    for step in 0..=10 { cover(edit @hidden_ground, foot + up(F64(step) * 10.0), 9) }
  }

  var terraces = Set<Pixel>()
  for layers in reverse 1..=10 {
    for cell in 0..twin.skin.plots.size {
      if twin.skin.height(cell) != layers { continue }
      seen = @add_ink(twin, twin.skin.top(cell).ink, at => at + lift(layers))
      @on_scraps.extend(seen)
      for layer in 0..=layers {
        cover(edit terraces, twin.land.scales[cell].center + lift(layer), 6)
      }
    }

    for pixel in terraces { @hidden_ground.add(pixel) }
  }
}

fn lift(layers: Int) -> Point { up(14.0 * F64(layers)) }

fn Pair.expect_ink(self, what: Str, points: [Point]) {
  pixels = sample(points)
  missing = pixels.filter(it => color_at(@inked, it).r <= color_at(@blank, it).r)
  expect not pixels.is_empty() and missing.map(it => "{what}, at {it}") == []
}

fn Pair.expect_no_ink(self, what: Str, points: [Point], forecast: Forecast) {
  pixels = sample(points.filter(at => not forecast.near_ink.has(pixel_at(at))))
  stray = pixels.filter(it => color_at(@inked, it) != color_at(@blank, it))
  expect pixels.size == sample_size and stray.map(it => "{what}, at {it}") == []
}

// `earlier` has marks that the canvas used to show, and that a stale picture still would.
fn Pair.check_ground(self, earlier: [(Size, Point)], forecast: Forecast) {
  if not forecast.on_ground.is_empty() { @expect_ink("the ground", forecast.on_ground) }
  @expect_ink("the scraps", forecast.on_scraps)
  @expect_no_ink("where ink used to lie", earlier.map(((_, at)) => at), forecast)

  var misplaced = List<Point>()
  for (cell, at) in marks_on(@twin) {
    layers = @twin.skin.height(cell)
    if layers > 0 {
      misplaced.extend([at + lift(layers) - up(14.0), at + lift(layers) + up(14.0)])
    }
  }

  @expect_no_ink("a layer above or below the scraps", misplaced, forecast)
}

fn Pair.check_air(self, earlier: [(Size, Point)], forecast: Forecast) {
  @expect_ink("the strip", forecast.in_air)
  ribbon = @twin.ribbon()
  var held = List<Point>(), loose = List<Point>()
  for (cell, at) in earlier {
    scale = @twin.land.scales[cell]
    if scale.seat.strip == @twin.moult.strip and @twin.skin.is_held(cell) {
      held.push(ribbon.frame(scale).carry(at))
    }
  }

  chart = Chart(@twin.land, @twin.revision())
  for patch in @twin.skin.strip {
    frame = ribbon.frame(@twin.land.scales[patch.cell])
    for stroke in chart.ink(@twin.land, patch.cell) { loose.push(frame.carry(middle(stroke))) }
  }

  @expect_no_ink("the holes that the scraps left in the strip", held, forecast)
  @expect_no_ink("the strip's unsurveyed skin", loose, forecast)
}

// The redness of some scales that are well away from the head, the pins and the terraces.
fn Pair.sample_bare_skin(self) -> List<(Size, Int)> {
  scales = @twin.land.scales[..]
  var held = List<Point>(), found = List<(Size, Int)>()
  for cell, scale in scales {
    if @twin.skin.is_held(cell) { held.push(scale.center) }
  }

  for cell, scale in scales {
    // The middle of a scale on the coast may be on the paper, which never clouds.
    if scale.center.z < 10.0 { continue }
    if cell % 20 == 0
        and scale.center.x < 250.0
        and held.all(at => at.distance(scale.center) > 170.0) {
      found.push((cell, color_at(@blank, pixel_at(scale.center)).r))
    }
  }

  found
}

fn Pair.check_cloud(self, clear_skin: [(Size, Int)]) {
  scales = @twin.land.scales[..]
  expect Strip.all.all(strip => clear_skin.any(((cell, _)) => scales[cell].seat.strip == strip))
  for (cell, clear) in clear_skin {
    red = color_at(@blank, pixel_at(scales[cell].center)).r
    if @twin.is_old(cell) { expect red > clear + 30 } else { expect red == clear }
  }
}

// Looks once while the strip is being torn, and again when it's all in the air.
fn Pair.watch_strip(edit self, earlier: [(Size, Point)]) {
  @play_until(now => now.moult.phase == :peeling and now.moult.progress() > 0.8)
  for _ in 0..2 {
    forecast = Forecast(@twin)
    @check_ground(earlier, forecast)
    @check_air(earlier, forecast)
    @play_until(now => now.moult.phase == :reeling)
  }
}

test "through two moults, each strip shows the ink that left the ground, and no other" {
  set_time_limit(900s)
  var pair = Pair(veteran()), earlier = List<(Size, Point)>()
  for moult in 0..2 {
    if moult > 0 { pair.survey_a_swathe() }
    earlier.extend(marks_on(pair.twin))
    pair.check_ground(earlier, Forecast(pair.twin))
    clear_skin = pair.sample_bare_skin()
    pair.tickle()
    for _ in 0..3 {
      pair.play_until(now => now.moult.phase == :reaching)
      pair.check_cloud(clear_skin)
      pair.watch_strip(earlier)
    }

    pair.play_until(now => now.moult.phase == :calm)
  }
}

test "after a reload in mid-tear, all the ink shows as before, and the next moult has only new ink" {
  set_time_limit(600s)
  var pair = Pair(veteran())
  var earlier = marks_on(pair.twin)
  pair.tickle()
  pair.play_until(now => now.moult.phase == :peeling and now.moult.progress() > 0.8)
  pair.inked.reload()
  pair.blank.reload()
  pair.twin = Saved(pair.twin).restore()
  pair.play(frames: 6)
  forecast = Forecast(pair.twin)
  pair.check_ground(earlier, forecast)
  pair.check_air(earlier, forecast)

  pair.inked.press("up")
  pair.blank.press("up")
  wake(edit pair.twin)
  pair.play_until(now => now.moult.phase == :calm)
  pair.survey_a_swathe()
  earlier.extend(marks_on(pair.twin))
  pair.tickle()
  pair.watch_strip(earlier)
}

// Only the seed differs, so none of the counts by which a kept picture notices a change will move.
test "a tab that catches up with another's gecko keeps nothing of its old picture" {
  set_time_limit(300s)
  var pair = Pair(veteran())
  earlier = marks_on(pair.twin)
  other = Saved { ..veteran(), seed: 6 }
  store_save(pair.inked, other)
  pair.blank.close()
  pair.blank = open_still(saved: without_ink(other), browser: "blank")
  pair.twin = other.restore()
  pair.inked.press("p")
  pair.play(frames: 2)
  pair.check_ground(earlier, Forecast(pair.twin))
}

const first_save: [u8] = embed "rules/first_save.json"

test "the browser puts the first version's save where the rules do" {
  set_time_limit(300s)
  saved = Saved { ..json.decode<Saved>(first_save), mite_y: sheet.north }
  pair = Pair(saved)
  forecast = Forecast(pair.twin)
  pair.expect_ink("the ground", forecast.on_ground)
  pair.expect_ink("the scraps", forecast.on_scraps)
}

const fifteen_moults: [u8] = embed "rules/fifteen_moults.json"

test "each step of an old terrace is drawn at the height at which the mite would stand on it" {
  set_time_limit(300s)
  pair = Pair(Saved { ..json.decode<Saved>(fifteen_moults), mite_y: sheet.north })
  forecast = Forecast(pair.twin)
  pair.expect_ink("the steps", forecast.on_scraps)
  on_scraps = marks_on(pair.twin).filter(((cell, _)) => pair.twin.skin.height(cell) > 0)
  pair.expect_no_ink("a flat top", on_scraps.map(((_, at)) => at + lift(10)), forecast)
}

test "the paper's squares stop shrinking beside the gecko at the twentieth moult" {
  set_time_limit(300s)
  rows = [19, 20, 60].map(revision => {
    tab = open_still(saved: Saved { ..veteran(), revision }, browser: "revision {revision}")
    wait(1s)
    row = cross_section(tab, Row { first: Pixel { x: 60, y: 770 }, count: 60, spacing: 1 })
    tab.close()
    row
  })

  expect rows[0] != rows[1] and rows[1] == rows[2]
}

test "a pin, its outline and a terrace stay bright while the ground is dimmed" {
  set_time_limit(300s)
  (tab, twin) = (open_still(saved: without_ink(veteran()), browser: "blank"), veteran().restore())
  pin = twin.land.scales[twin.skin.pins[1].cell].center
  head = pixel_at(pin + (up(62.0) + xy(6.0, 0.0)) * (0.6 / still_view.zoom) + xy(4.0, 4.0))
  terrace = pixel_at(twin.land.relief.grounded(xy(-880.0, 400.0)) + lift(2))
  ground = pixel_at(twin.land.relief.grounded(xy(-780.0, 600.0)))
  var outline = List<Point>()
  for cell, scale in twin.land.scales {
    if not twin.skin.pins[1].holds(twin.skin.plots[cell]) { continue }
    for side, neighbor in scale.neighbors {
      if neighbor is some(other) and not twin.skin.is_held(other) {
        outline.push(scale.corners[side])
      }
    }
  }

  tab.press("t")
  wait(6s)
  before = [head, terrace, ground].map(it => color_at(tab, it).r)
  wait(5s)
  after = [head, terrace, ground].map(it => color_at(tab, it).r)
  expect before[0] == 255 and after[..2] == before[..2] and after[2] < before[2] - 30
  expect sample(outline).any(it => color_at(tab, it).r > 180)
}

// The redness of the neck at every tenth unit from the nape, averaged across it to hide the beads.
fn along_neck(tab: BrowserTab) -> List<Int> {
  List.filled_by(22, step => {
    arc = List.filled_by(9, n => {
      out = space.polar(anatomy.neck_heading + F64(n - 4) * 0.12, 60.0 + F64(step) * 10.0)
      color_at(tab, pixel_at(anatomy.nape.at_height(0.0) + out)).r
    })

    arc.sum() / arc.size
  })
}

test "no edge or shadow shows where the body meets the neck, whether it's clear or cloudy" {
  set_time_limit(300s)
  tab = open_still(saved: without_ink(veteran()), browser: "blank")
  for _ in 0..2 {
    wait(4s)
    reds = along_neck(tab)
    for n in 2..reds.size { expect (reds[n] - reds[n - 2]).abs() * 5 < reds[n] }
    tab.press("t")
  }
}
