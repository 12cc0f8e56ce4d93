import ./ink { Stroke }
import ./lettering
import ./places { Place }

// Whether a stroke lies along the line of a place's name, and this close to its middle.
pub fn is_in_line(stroke: Stroke, place: Place, half_width: F64) -> Bool {
  at = (stroke.from.toward(stroke.to, 0.5) - place.at).turned(-place.angle)
  at.x.abs() <= half_width + 0.001 and at.y.abs() <= place.size / 2.0 + 0.001
}

// Whether the ink has the whole of this text at the place, and no other lettering in or beside it.
pub fn spells(ink: [Stroke], place: Place, text: Str) -> Bool {
  half_width = lettering.width(text, place.size) / 2.0 + place.size
  found = ink.filter(stroke => stroke.nib == :lettering and is_in_line(stroke, place, half_width))
  lines = lettering.write(text, place.at, place.angle, place.size)
  length = lines.sum(line => line.from.distance(line.to))
  lines.all(line => found.any(stroke => stroke.to.distance(line.to) < 0.001))
    and found.sum(stroke => stroke.from.distance(stroke.to)).is_near(length, 0.001)
}
