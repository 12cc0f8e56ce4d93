// The skin comes off in three strips. Each has a guide, which is the line that its tear follows.
import json { Json }
import ../geometry/curve { nearest, resampled, smoothed }
import ../geometry/space { Point, xy }
import ./anatomy

pub const guide_step = 20.0

// A seat is averaged over the part of the guide that's within about this distance of the nearest.
const blur = 110.0

pub type Strip = near_side | back | far_side
pub Strip is Json

pub fn Strip.next(self) -> Strip { Strip.all[(Int(self) + 1) % Strip.all.size] }

// Each guide begins at the corner that the gecko bites, which is a front toe or its tail's tip.
const guides = [
  laid_along([
    xy(510.0, 396.0), xy(310.0, 40.0), xy(370.0, -170.0), xy(-50.0, -215.0), xy(-440.0, -130.0),
    xy(-310.0, 50.0), xy(-360.0, 260.0), xy(-242.0, 526.0),
  ]),
  laid_along(anatomy.spine.reversed()),
  laid_along([
    xy(1031.0, -757.0), xy(610.0, -660.0), xy(480.0, -470.0), xy(-80.0, -580.0), xy(-560.0, -380.0),
    xy(-720.0, -530.0), xy(-950.0, -535.0), xy(-1211.0, -635.0),
  ]),
]

fn laid_along(points: [Point]) -> List<Point> {
  resampled(smoothed(smoothed(smoothed(points))), guide_step)
    .map(at => at.at_height(max(anatomy.height(at), 0.0)))
}

const headings = guides.map(guide => headings_along(guide))

// These wind on past a full turn, so that one can be blended with another heading without a jump.
fn headings_along(guide: [Point]) -> List<F64> {
  var found = List<F64>(), heading = 0.0
  for n, at in guide {
    if guide.get(n + 1) is some(next) {
      heading += space.turn_between(heading, (next - at).angle())
    }

    found.push(heading)
  }

  found
}

pub fn Strip.heading(self, n: Size) -> F64 { headings[Int(self)][n] }
pub fn Strip.guide(self) -> [Point] { guides[Int(self)] }
pub fn Strip.length(self) -> F64 { F64(@guide().size - 1) * guide_step }

// Where a spot on the skin sits in its strip. `grain` is how fast `along` grows, east and south.
pub data Seat { strip: Strip, along: F64, grain: Point }

// The nearest point of a guide would jump on the inside of a bend, and split the strip there. A
// weighted average of the guide's points moves smoothly.
pub fn seat_at(point: Point) -> Seat {
  strip = strip_at(point)
  gap = nearest(strip.guide(), point).offset
  var total = 0.0, along = 0.0, center = Point {}, moment = Point {}
  for n, at in strip.guide() {
    distance = at.distance(point)
    if distance > gap.abs() + 4.0 * blur { continue }
    weight = ((gap * gap - distance * distance) / (2.0 * blur * blur)).exp()
    total += weight
    along += weight * F64(n) * guide_step
    center += at * weight
    moment += at * (weight * F64(n) * guide_step)
  }

  grain = (moment - center * (along / total)) / (total * blur * blur)
  Seat { strip, along: along / total, grain: grain.at_height(0.0) }
}

// The back's strip has the whole tail, a wavy band up the backbone, and the whole neck.
fn strip_at(point: Point) -> Strip {
  spot = nearest(anatomy.spine, point)
  band = 115.0 + 16.0 * (spot.along / 75.0).sin()
  half_width = if 150.0 < spot.along < anatomy.tail_start - 150.0 { band } else { spot.at.z + 30.0 }
  if spot.offset.abs() < half_width { return :back }
  if spot.offset < 0.0 { :near_side } else { :far_side }
}
