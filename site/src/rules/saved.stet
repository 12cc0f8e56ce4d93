// A survey as it's kept between visits. Ink isn't saved, since a seed, a revision, a cell and the
// names of the time are enough to draw it again. Changing the gecko's anatomy would renumber the
// cells, so saved.tests holds them to the numbers that the first version gave them.
import json { Json }
import math { tau }
import ../country/chart { Chart }
import ../country/land { Land }
import ../country/naming { NamesByCell, Naming, read_name }
import ../country/places { places }
import ../country/sheet
import ../geometry/space { Point, xy }
import ./book { Book, Plate }
import ./findings { Findings }
import ./landing { is_interesting, is_over, landing_spot }
import ./moult { Moult }
import ./replay { rebuild_skin }
import ./score { Fate }
import ./skin { Patch, Plot, Skin }
import ./survey { Interruption, Survey, Visit }

// Play comes nowhere near these.
const most_moults_or_gulps = 1_000_000_000_000
const most_seconds = 1.0e12
const farthest_head = 10_000.0

pub data SavedScrap { cell: Size, revision: Size, is_surveyed: Bool }
pub data SavedPin { cell: Size, revision: Size }
pub data SavedPatch { cell: Size, is_surveyed: Bool }

// `fates` has a letter for each scale, since lists of cells would make a full book five times as
// big.
pub data SavedPlate { revision: Size, fates: Text }

// This isn't a Naming, so that one bad name doesn't make the whole save unreadable.
pub data SavedName { place: Size, name: Text }

// The scales of one revision that were surveyed with these names, wherever that skin is now.
pub data SavedLettering { revision: Size, names: List<SavedName>, cells: List<Size> }

pub data Saved {
  seed: Int,
  // This is the newest skin's revision, so an interrupted moult is shedding the one before it.
  revision: Size,
  surveyed: List<Size>,
  scraps: List<SavedScrap>,
  pins: List<SavedPin>,
  mite_x: F64,
  mite_y: F64,
  places_found: List<Size>,
  times_swallowed: Size,
  // These two are one value, the point where a moult was left. Write it by `fields_for`, and read
  // it by `point_left`.
  interruption: Interruption? = none,
  countdown: Interruption? = none,
  strip: List<SavedPatch> = [],
  // The scales whose ink an interrupted moult has taken, whether or not it's been swallowed yet.
  carried_off: List<Size> = [],
  plates: List<SavedPlate> = [],
  names: List<SavedName> = [],
  lettering: List<SavedLettering> = [],
}

pub SavedScrap is Json
pub SavedPin is Json
pub SavedPatch is Json
pub SavedPlate is Json
pub SavedName is Json
pub SavedLettering is Json
pub Saved is Json

pub fn Saved.new(survey: Survey) -> Saved {
  // Leaving doesn't cheat a swallowed mite of its landing.
  claim if survey.mite.footing is :swallowed | :spat(_, _, _) {
    is_interesting(xy(result.mite_x, result.mite_y), survey.places_found)
  }

  claim if survey.mite.footing is :riding(seat) {
    result.interruption?.is_riding == true and is_over(xy(result.mite_x, result.mite_y), seat)
  }

  claim every plot in survey.skin.plots {
    if plot.scrap is some(scrap) {
      any saved in result.scraps { is_record_of(saved, scrap) }
    }
  }

  // It makes up no scrap, and has the ink of just those scales that have been surveyed.
  claim every saved in result.scraps {
    survey.skin.plots.get(saved.cell)?.scrap is some(scrap) and is_record_of(saved, scrap)
  }

  claim every cell, plot in survey.skin.plots {
    result.surveyed.has(cell) == (plot.patch.surveyed_at is not none)
  }

  // It has just the scales that are in the air, and the moult that they're flying in.
  claim result.strip.size == survey.skin.strip.size and every n, patch in survey.skin.strip {
    result.strip[n].cell == patch.cell
      and result.strip[n].is_surveyed == (patch.surveyed_at is not none)
      and result.revision == patch.revision + 1
      and identical(result.interruption?.moult, some(survey.moult))
  }

  // In mid-moult, it has every scale whose ink has been carried off, and no other.
  claim every cell, plot in survey.skin.plots {
    result.carried_off.has(cell)
      == (survey.moult.is_shedding() and plot.patch.revision != survey.revision() and plot.lost_ink)
  }

  claim result.pins.size == survey.skin.pins.size and every n, pin in survey.skin.pins {
    result.pins[n].cell == pin.cell and result.pins[n].revision == pin.revision
  }

  // Leaving before the first tear buys no time.
  claim if survey.moult.is_coming() { identical(result.countdown?.moult, some(survey.moult)) }

  claim result.places_found == survey.places_found
  claim result.names.size == survey.names.size
    and every place, name in survey.names { result.names.has(SavedName { place, name }) }

  // A scrap's ink is drawn again from the seed, and it only comes back onto skin that's newer.
  claim result.seed == survey.land.seed
  claim every plot in survey.skin.plots { plot.patch.revision <= result.revision }

  (interruption, countdown) = fields_for(survey.interruption())
  (revision, spot) = (newest_revision(survey), spot_to_return_to(survey))
  Saved {
    seed: survey.land.seed,
    revision,
    surveyed: cells_where(survey.skin, plot => plot.patch.surveyed_at is not none),
    scraps: scraps_of(survey.skin),
    pins: survey.skin.pins.map(pin => SavedPin { cell: pin.cell, revision: pin.revision }),
    mite_x: spot.x,
    mite_y: spot.y,
    places_found: survey.places_found,
    times_swallowed: survey.times_swallowed,
    interruption,
    countdown,
    strip: survey.skin.strip.map(patch => SavedPatch {
      cell: patch.cell,
      is_surveyed: patch.surveyed_at is not none,
    }),
    carried_off: carried_off_cells(survey),
    plates: book_to_return_to(survey, revision).plates().map(plate => SavedPlate(plate)),
    names: survey.names.map((place, name) => SavedName { place, name }),
    lettering: lettering_of(survey),
  }
}

// What a save has as `interruption` and as `countdown`. A point before the first tear is kept
// apart, since an older page would take it for a moult that couldn't happen.
fn fields_for(point_left: Interruption?) -> (Interruption?, Interruption?) {
  if point_left?.moult.is_shedding() == true { (point_left, none) } else { (none, point_left) }
}

fn Saved.point_left(self) -> Interruption? {
  if @interruption is none { @countdown } else { @interruption }
}

// A moult counts from its first tear, even if that has yet to reach a scale.
fn newest_revision(survey: Survey) -> Size {
  claim every plot in survey.skin.plots { plot.patch.revision <= result }
  claim if survey.moult.is_shedding() { result == survey.revision() + 1 }

  if survey.moult.is_shedding() { return survey.revision() + 1 }
  var newest: Size = 0
  for plot in survey.skin.plots { newest = max(newest, plot.patch.revision) }
  newest
}

fn cells_where(skin: Skin, is_wanted: fn(Plot) -> Bool) -> List<Size> {
  claim every cell, plot in skin.plots { result.has(cell) == is_wanted(plot) }

  var cells = List<Size>()
  for cell, plot in skin.plots {
    if is_wanted(plot) { cells.push(cell) }
  }

  cells
}

fn carried_off_cells(survey: Survey) -> List<Size> {
  if not survey.moult.is_shedding() { return [] }
  cells_where(survey.skin, plot => plot.lost_ink and plot.patch.revision != survey.revision())
}

fn scraps_of(skin: Skin) -> List<SavedScrap> {
  skin.plots.filter_map(plot => {
    scrap = try plot.scrap
    SavedScrap {
      cell: scrap.cell,
      revision: scrap.revision,
      is_surveyed: scrap.surveyed_at is not none,
    }
  })
}

// Leaving between the last gulp and the stamp skips to the next revision, so the plate is due.
fn book_to_return_to(survey: Survey, newest: Size) -> Book {
  var book = copy survey.book
  if not survey.moult.is_shedding() and newest > survey.revision() { book.file(survey.plate()) }

  book
}

// The spot on the map where the mite will be found.
fn spot_to_return_to(survey: Survey) -> Point {
  match survey.mite.footing {
    :walking | :falling(_) => survey.mite.at
    :riding(seat) => seat
    :swallowed | :spat(_, _, _) => landing_spot(survey.places_found, survey.times_swallowed)
  }
}

// A name is kept only for as long as some of its ink is, so renaming can't fill the storage.
fn lettering_of(survey: Survey) -> List<SavedLettering> {
  var groups = Map<(Size, List<Naming>), Set<Size>>()

  // This revision's plate has the skin that's in the air or eaten.
  for plate in survey.book.plates() + [survey.plate()] {
    for cell, names in plate.names {
      groups.get_or_insert((plate.revision, names), Set()).add(cell)
    }
  }

  for cell in 0..survey.skin.plots.size {
    patch = survey.skin.top(cell)
    if patch.names.is_empty() { continue }
    groups.get_or_insert((patch.revision, copy patch.names), Set()).add(cell)
  }

  groups.map(((revision, names), cells) => SavedLettering {
    revision,
    names: names.map(given => SavedName { place: given.place, name: given.name }),
    cells: cells.keys(),
  })
}

table letter_for(fate: Fate) -> u8 {
  :covered => 'c'
  :blank   => 'b'
  :loose   => 'l'
  :pinned  => 'p'
}

table fate_for(letter: u8) -> Fate? {
  'c'  => :covered
  'b'  => :blank
  'l'  => :loose
  'p'  => :pinned
  else => none
}

claim every fate: Fate { fate_for(letter_for(fate)) == fate }

pub fn SavedPlate.new(plate: Plate) -> SavedPlate {
  SavedPlate { revision: plate.revision, fates: plate.fates.map(letter_for).utf8_lossy() }
}

fn SavedName.naming(self) -> Naming? {
  if @place >= places.size { return none }
  name = read_name(@name) catch _ { return none }
  Naming { place: @place, name: try name }
}

spec fn is_record_of(saved: SavedScrap, scrap: Patch) -> Bool {
  saved.cell == scrap.cell
    and saved.revision == scrap.revision
    and saved.is_surveyed == (scrap.surveyed_at is not none)
}

// Saved text can be changed by hand, to something that there's no going on from.
pub fn Saved.is_readable(self) -> Bool {
  if max(@revision, @times_swallowed) > most_moults_or_gulps { return false }
  left = @point_left() else return true
  is_in_its_field = fields_for(left).0 == @interruption
  has_skin_to_shed = @revision > 0 or not left.moult.is_shedding()
  head = left.head_at_start_of_phase
  is_in_its_field
    and has_skin_to_shed
    and left.moult.can_resume()
    and 0.0 <= left.seconds <= most_seconds
    and head.skull.length() <= farthest_head
    and head.heading.abs() <= tau
}

// A cell or a place that doesn't exist is left out, and so are skin that can't be in the air, a
// plate that can't have been filed and a name that would be refused.
pub fn Saved.restore(self) -> Survey {
  require @is_readable()

  (land, moult) = (Land(@seed), @point_left()?.moult else Moult())
  chart = Chart(land, if moult.is_shedding() { @revision - 1 } else { @revision })
  skin = rebuild_skin(self, land, chart, moult)
  visit = Visit {
    spot: sheet.within_margins(xy(@mite_x, @mite_y)),
    findings: Findings(@places_found, @names.filter_map(it => it.naming())),
    times_swallowed: @times_swallowed,
    book: @book(land, chart.revision),
    interruption: @point_left(),
  }

  Survey.resume(land, skin, chart, visit)
}

// The names that each scale of this revision was surveyed with.
pub fn Saved.names_in(self, revision: Size) -> NamesByCell {
  var names = NamesByCell()
  for group in @lettering {
    if group.revision != revision { continue }
    used = group.names.filter_map(it => it.naming())
    for cell in group.cells { names[cell] = used }
  }

  names
}

fn Saved.book(self, land: Land, current_revision: Size) -> Book {
  var book = Book()
  for plate in @plates.sorted_by(plate => plate.revision) {
    fates = plate.fates.bytes.filter_map(fate_for)
    is_whole = fates.size == plate.fates.size and fates.size == land.scales.size
    if is_whole and plate.revision < current_revision and book.can_file(plate.revision) {
      book.file(Plate(plate.revision, fates, names: @names_in(plate.revision)))
    }
  }

  book
}
