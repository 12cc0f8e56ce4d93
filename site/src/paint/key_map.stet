// The gazetteer's key map. Its labels and its mite are laid over it by the page.
import browser
import ../country/anatomy { five_peninsulas }
import ../country/places { places }
import ../geometry/space { Point, xy }
import ../rules/survey { Survey }
import ./pens { add_polyline, blue, fill, oval, polyline, stroke, white }
import ./plates { begin_picture, frame_size, paint_outline, place_in_frame }

// This is in the map's units, on a small phone. A label covers less of a larger map.
const label_radius = 100.0

// The peninsulas are too close together for their labels, which stand out at sea.
fn label_spot(number: Size) -> Point {
  toe = five_peninsulas.get(number) else return places[number].at
  toe[0].toward(toe[3], 1.9).at_height(0.0)
}

pub fn label_in_frame(number: Size) -> Point { place_in_frame(label_spot(number)) }

// A mite in the air is shown over the spot beneath it, or at the edge if that's off the map.
pub fn mite_in_frame(survey: Survey) -> Point {
  at = place_in_frame(survey.mite.at.at_height(0.0))
  xy(at.x.clamp(0.0, 1.0), at.y.clamp(0.0, 1.0))
}

// Whether a label could hide the middle of the mite's dot.
pub fn is_under_label(mite: Point) -> Bool {
  for number in 0..places.size {
    gap = label_in_frame(number) - mite
    if xy(gap.x * frame_size.x, gap.y * frame_size.y).length() < label_radius { return true }
  }

  false
}

pub fn paint_key_map(pen: CanvasRenderingContext2D, survey: Survey) {
  begin_picture(pen)
  if survey.is_secret() {
    paint_surveyed_ground(pen, survey)
  } else {
    paint_outline(pen, survey.land)
  }

  for number, place in places {
    stroke(pen, polyline([place.at, label_spot(number)]), white(0.7), 6.0)
    fill(pen, oval(place.at, 12.0, 12.0), white(1.0))
  }
}

fn paint_surveyed_ground(pen: CanvasRenderingContext2D, survey: Survey) {
  ground = Path2D()
  for cell, scale in survey.land.scales {
    if not survey.skin.needs_survey(cell) { add_polyline(ground, scale.corners) }
  }

  fill(pen, ground, blue(0.25))
}
