// A survey as it's kept between visits. Ink isn't saved, since a seed, a revision and a cell are
// enough to draw it again. Changing the gecko's anatomy would renumber the cells, so
// saved.tests holds them to the numbers that the first version gave them.
import json { Json }
import ../country/chart { Chart }
import ../country/land { Land }
import ../country/sheet
import ../geometry/space { xy }
import ./landing { is_interesting, landing_spot }
import ./skin { Patch, Skin }
import ./survey { Survey }

// Ink that's restored has been dry since before the clock started.
const long_ago = -60.0

pub data SavedScrap { cell: Size, revision: u32, is_surveyed: Bool }
pub data SavedPin { cell: Size, revision: u32 }

pub data Saved {
  seed: Int,
  revision: u32,
  surveyed: List<Size>,
  scraps: List<SavedScrap>,
  pins: List<SavedPin>,
  mite_x: F64,
  mite_y: F64,
  places_found: List<Size>,
  times_swallowed: u32,
}

pub SavedScrap is Json
pub SavedPin is Json
pub Saved is Json

// Once the skin has begun to tear, a survey is saved as the end of that moult would leave it.
pub fn Saved.new(survey: Survey) -> Saved {
  // Leaving doesn't cheat a swallowed mite of its landing.
  claim if survey.mite.footing is :swallowed | :spat(_, _, _) {
    is_interesting(xy(result.mite_x, result.mite_y), survey.places_found)
  }

  claim every plot in survey.skin.plots {
    if plot.scrap is some(scrap) {
      any saved in result.scraps { is_record_of(saved, scrap) }
    }
  }

  // It makes up no scrap, and has the ink of just those scales that have been surveyed.
  claim every saved in result.scraps {
    survey.skin.plots.get(saved.cell)?.scrap is some(scrap) and is_record_of(saved, scrap)
  }

  claim every cell, plot in survey.skin.plots {
    result.surveyed.has(cell) == (plot.patch.surveyed_at is not none)
  }

  claim result.pins.size == survey.skin.pins.size and every n, pin in survey.skin.pins {
    result.pins[n].cell == pin.cell and result.pins[n].revision == pin.revision
  }

  claim result.places_found == survey.places_found

  // A scrap's ink is drawn again from the seed, and it only comes back onto skin that's newer.
  claim result.seed == survey.land.seed
  claim every plot in survey.skin.plots { plot.patch.revision <= result.revision }

  revision = survey.skin.plots.map(plot => plot.patch.revision).max() else 0
  var surveyed = List<Size>(), scraps = List<SavedScrap>()
  for cell, plot in survey.skin.plots {
    if plot.scrap is not none or (plot.patch.revision < revision and survey.skin.is_held(cell)) {
      kept = survey.skin.top(cell)
      scraps.push(SavedScrap {
        cell,
        revision: u32(kept.revision),
        is_surveyed: kept.surveyed_at is not none,
      })
    } else if plot.patch.revision == revision and plot.patch.surveyed_at is not none {
      surveyed.push(cell)
    }
  }

  spot = if survey.mite.is_in_transit() {
    landing_spot(survey.places_found, survey.times_swallowed)
  } else {
    survey.mite.at
  }

  Saved {
    seed: survey.land.seed,
    revision: u32(revision),
    surveyed,
    scraps,
    pins: survey.skin.pins.map(pin => SavedPin { cell: pin.cell, revision: u32(pin.revision) }),
    mite_x: spot.x,
    mite_y: spot.y,
    places_found: survey.places_found,
    times_swallowed: u32(survey.times_swallowed),
  }
}

spec fn is_record_of(saved: SavedScrap, scrap: Patch) -> Bool {
  saved.cell == scrap.cell
    and saved.revision == scrap.revision
    and saved.is_surveyed == (scrap.surveyed_at is not none)
}

// Saved text can be changed by hand, so a cell or a place that doesn't exist is left out.
pub fn Saved.restore(self) -> Survey {
  land = Land(@seed)
  var skin = Skin(land.scales.map(scale => scale.hex), revision: @revision)
  @restore_scraps(land, edit skin)
  for pin in @pins {
    if pin.cell < land.scales.size { skin.restore_pin(pin.cell, pin.revision) }
  }

  chart = Chart(land, @revision)
  for cell in @surveyed {
    if cell < land.scales.size { skin.survey(cell, chart.ink(land, cell), long_ago) }
  }

  Survey.resume(
    land,
    skin,
    chart,
    sheet.within_margins(xy(@mite_x, @mite_y)),
    places_found: @places_found,
    times_swallowed: @times_swallowed,
  )
}

fn Saved.restore_scraps(self, land: Land, edit skin: Skin) {
  var chart = Chart(land, 0)
  for scrap in @scraps.sorted_by(scrap => scrap.revision) {
    if scrap.cell >= land.scales.size { continue }
    var patch = Patch { cell: scrap.cell, revision: scrap.revision }
    if scrap.is_surveyed {
      if chart.revision != scrap.revision { chart = Chart(land, scrap.revision) }
      patch.ink = chart.ink(land, scrap.cell)
      patch.surveyed_at = long_ago
    }

    skin.restore_scrap(patch)
  }
}
