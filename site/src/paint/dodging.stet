// Keeps a mite that the camera is following out from under the panels, and in from the screen's
// edge.
import page { Rect }
import ../geometry/space { Point, xy }
import ./camera { Camera }

// This many pixels of map are left all round the mite, to be tapped.
const fingertip = 32.0

// `slack` is how far the camera still is from a clear view, in the picture's units. It only
// shrinks, so a camera that comes from elsewhere glides in, and one that has arrived is held.
pub type Dodge { slack: F64? = none }

pub fn Dodge.new() -> Dodge { Dodge {} }

// Moves the camera as little as will do. `mite` is a point of the picture, `reach` is the mite's
// radius on the screen, and `share` is how much of its way the camera glides in this frame.
pub fn Dodge.keep_clear(
  edit self,
  edit camera: Camera,
  mite: Point,
  reach: F64,
  panels: [Rect],
  share: F64,
) {
  shown = (mite - camera.center) * camera.zoom + camera.size / 2.0
  clear = nearest_clear_point(shown, reach + fingertip, camera.size, panels) else return
  shift = (shown - clear) / camera.zoom
  slack = min(shift.length(), (@slack else shift.length()) * (1.0 - share))
  camera.center += shift - shift.unit() * slack
  @slack = slack
}

// The nearest point of the screen that has this much room on every side, if any has.
fn nearest_clear_point(point: Point, room: F64, screen: Point, panels: [Rect]) -> Point? {
  across =
    panels.flat_map(it => [it.x - room, it.x + it.width + room]) + [point.x, room, screen.x - room]
  down =
    panels.flat_map(it => [it.y - room, it.y + it.height + room]) + [point.y, room, screen.y - room]
  across
    .flat_map(x => down.map(y => xy(x, y)))
    .filter(at => room <= at.x <= screen.x - room and room <= at.y <= screen.y - room)
    .filter(at => not panels.any(panel => is_within(at, room, panel)))
    .min_by(at => at.distance(point))
}

fn is_within(at: Point, room: F64, panel: Rect) -> Bool {
  panel.x - room < at.x < panel.x + panel.width + room
    and panel.y - room < at.y < panel.y + panel.height + room
}
