// The shape of a strip in the air. Each point of the strip's guide has a rib, which carries the
// skin beside it. A rib that hasn't been lifted leaves that skin exactly where it lay.
import math { pi }
import ../country/land { Scale }
import ../country/seams { Strip, guide_step }
import ../geometry/space { Point, ease, mix, polar, up, xy }
import ./moult { Moult }

const cruising_height = 260.0

// Carries the ground near `home` to `at`. The other three say what becomes of a step each way.
pub data Frame { home: Point, at: Point, east: Point, south: Point, upward: Point }

pub fn Frame.carry(self, point: Point) -> Point {
  (x, y, z) = (point.x - @home.x, point.y - @home.y, point.z - @home.z)
  Point {
    x: @at.x + @east.x * x + @south.x * y + @upward.x * z,
    y: @at.y + @east.y * x + @south.y * y + @upward.y * z,
    z: @at.z + @east.z * x + @south.z * y + @upward.z * z,
  }
}

pub type Ribbon { ribs: List<Frame> }

// A point on the ribbon's center line. `lift` goes from 0 on the ground to 1 in free flight.
type Link { at: Point, heading: F64, lift: F64, from_mouth: F64 }

pub fn Ribbon.new(moult: Moult, mouth: Point, seconds: F64) -> Ribbon {
  links = center_line(moult, mouth, seconds)
  Ribbon { ribs: List.filled_by(links.size, n => rib(moult.strip, links, n, seconds)) }
}

// A thread runs down the middle of what's torn, and holds it together where pins have cut it in
// two.
pub fn Ribbon.thread(self, torn: F64) -> List<Point> {
  @ribs[..(torn / guide_step).to_int_clamped(0, @ribs.size)].map(frame => frame.at)
}

// One frame carries a scale's outline, its ink and anyone who's standing on it.
pub fn Ribbon.frame(self, scale: Scale) -> Frame {
  (home, seat) = (scale.center, scale.seat)
  at = @carry(home, seat.along)
  Frame {
    home,
    at,
    east: @carry(home + xy(1.0, 0.0), seat.along + seat.grain.x) - at,
    south: @carry(home + xy(0.0, 1.0), seat.along + seat.grain.y) - at,
    upward: @carry(home + up(1.0), seat.along) - at,
  }
}

fn Ribbon.carry(self, point: Point, along: F64) -> Point {
  n = (along / guide_step).to_int_clamped(0, @ribs.size - 2)
  @ribs[n].carry(point).toward(@ribs[n + 1].carry(point), along / guide_step - F64(n))
}

// Once it's free, a strip leaves the mouth on the heading `launch` and bends by `turn`, which takes
// it over the whole animal. Its loose end rolls up by as much as `curl`. All three are angles.
type Course { launch: F64, turn: F64, curl: F64 }

table course_of(strip: Strip) -> Course {
  :near_side => Course { launch: -2.45, turn: -1.4, curl: 2.5 }
  :back      => Course { launch: 2.6, turn: 5.8, curl: 6.3 }
  :far_side  => Course { launch: 2.4, turn: -0.3, curl: 2.5 }
}

// Lays the line out a step at a time from the mouth, so that it keeps its length as it swings.
fn center_line(moult: Moult, mouth: Point, seconds: F64) -> List<Link> {
  (guide, length) = (moult.strip.guide(), moult.strip.length())
  course = course_of(moult.strip)
  launch = course.launch + 700.0 / length * (seconds * 0.8).sin()
  full_curl = course.curl * (0.6 + 0.4 * (seconds * 1.1).sin())
  freedom = ease((moult.torn() - length - 150.0) / 1100.0)
  var links = List<Link>(), trail = guide[0].at_height(0.0)
  for n, home in guide {
    along = F64(n) * guide_step
    from_mouth = max(along - moult.eaten(), 0.0)

    // A rib waits for the tear to reach the next one, since both carry the skin between them.
    lift = ease((moult.torn() - along - guide_step) / 380.0)
    sway = 0.3 * (from_mouth / 330.0 - seconds * 1.5).sin()
    heading = mix(
      moult.strip.heading(n),
      launch + course.turn * (from_mouth / length).pow(1.5) + sway,
      freedom,
    )
    pull = (mouth - guide[0]) * mix(lift * ease(1.0 - along / 900.0), 1.0, freedom)
    at = trail + up(home.z * (1.0 - freedom)) + pull + billow(from_mouth, heading, seconds) * lift
    links.push(Link { at, heading, lift, from_mouth })

    // The loose end curls up, and leans to one side as it does.
    curl = freedom * full_curl * ease((along - length + 800.0) / 1050.0)
    step = home.distance(guide.get(n + 1) else home)
      * ((along - moult.eaten()) / guide_step + 1.0).clamp(0.0, 1.0)
    trail += (
      polar(heading, curl.cos()) + (polar(heading - pi / 2.0, 0.66) + up(0.75)) * curl.sin()
    ) * step
  }

  links
}

// A corkscrew travels down the ribbon, and dies away near the mouth.
fn billow(from_mouth: F64, heading: F64, seconds: F64) -> Point {
  wave = from_mouth / 150.0 - seconds * 2.4
  (polar(heading + pi / 2.0, 36.0 * wave.sin()) + up(cruising_height + 75.0 * wave.cos()))
    * ease(from_mouth / 520.0)
}

fn rib(strip: Strip, links: [Link], n: Int, seconds: F64) -> Frame {
  link = links[n]
  slope = (links[min(n + 1, links.size - 1)].at - links[max(n - 1, 0)].at).unit()
  forward = polar(link.heading, 1.0).toward(slope, link.lift)
  level = polar(link.heading + pi / 2.0, 1.0)

  // It rocks about a lean toward the viewer, so that it can mostly be read.
  roll = link.lift * (0.75 * (link.from_mouth / 290.0 - seconds * 1.3).sin() - 0.55 * level.y)
  across = level * roll.cos() + forward.cross(level) * roll.sin()

  // The skin is gathered in at the mouth, and its hills go slack in the air.
  spread = mix(1.0, 0.15 + 0.85 * ease(link.from_mouth / 380.0), link.lift)
  (ahead, right) = (forward * spread, across * spread)
  lay = polar(strip.heading(n), 1.0)
  Frame {
    home: strip.guide()[n],
    at: link.at,
    east: ahead * lay.x - right * lay.y,
    south: ahead * lay.y + right * lay.x,
    upward: forward.cross(across) * (1.0 - 0.6 * link.lift),
  }
}
