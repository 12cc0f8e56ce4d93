// One whole survey, and what happens in it as time passes. It knows nothing about the page.
import ../country/chart { Chart }
import ../country/land { Land }
import ../country/places { places }
import ../geometry/space { Point, xy }
import ./mite { Mite, Steering }
import ./skin { Skin }

pub const sight = 200.0
const landfall = xy(-310.0, 376.0)
const discovery_range = 55.0

pub type Survey {
  pub readonly land: Land,
  pub readonly skin: Skin,
  pub readonly mite: Mite,
  pub readonly seconds: F64 = 0.0,
  pub readonly places_found: List<Size> = [],
  chart: Chart,
}

pub fn Survey.new(seed: Int) -> Survey {
  land = Land(seed)
  skin = Skin(land.scales.map(scale => scale.hex))
  Survey { mite: Mite { at: land.relief.grounded(landfall) }, chart: Chart(land, 0), skin, land }
}

pub fn Survey.revision(self) -> Size { @chart.revision }

// This is rounded down, so 100 means that no open ground is left to survey.
pub fn Survey.percent_surveyed(self) -> Int {
  open = @skin.plots.count(plot => plot.scrap is none)
  if open == 0 { return 100 }
  @skin.plots.count(plot => plot.patch.surveyed_at is not none) * 100 / open
}

pub fn Survey.steer(edit self, steering: Steering) { @mite.steering = steering }

pub fn Survey.advance(edit self, seconds: F64) {
  @seconds += seconds
  @mite.advance(seconds, @land, @skin)
  @survey_the_view()
  @find_places()
}

fn Survey.survey_the_view(edit self) {
  // At landfall, the drawing spreads outward from the mite.
  range = min(@seconds * 110.0, sight)
  for cell, scale in @land.scales {
    if scale.center.distance(@mite.at) < range and @skin.needs_survey(cell) {
      @skin.survey(cell, @chart.ink(@land, cell), @seconds)
    }
  }
}

fn Survey.find_places(edit self) {
  for number, place in places {
    if place.at.distance(@mite.at) < discovery_range and not @places_found.has(number) {
      @places_found.push(number)
    }
  }
}
