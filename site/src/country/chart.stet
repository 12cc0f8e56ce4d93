// What there is to be drawn on one revision of the country: contours, names and measurements.
import ../geometry/curve
import ../geometry/space { Point, ease, polar, xy }
import ./anatomy
import ./contours { trace_contours }
import ./ink { Stroke }
import ./land { Land }
import ./lettering { Line }
import ./naming { Name, Naming }
import ./places { places }

const figure_size = 9.0

// Lettering is cut into pieces of this length at most, and each goes to the scale it lies on.
const longest_stroke = 6.0

// The two ends of each distance that the Survey measures.
const baselines = [
  (xy(-405.0, 345.0), xy(-262.0, 283.0)),
  (xy(-290.0, 70.0), xy(-348.0, 232.0)),
  (xy(-400.0, -490.0), xy(-310.0, -130.0)),
  (xy(340.0, -130.0), xy(440.0, -510.0)),
  (xy(-975.0, 160.0), xy(-750.0, 215.0)),
  (xy(-690.0, 690.0), xy(-430.0, 812.0)),
  (xy(-20.0, 858.0), xy(300.0, 818.0)),
  (xy(-690.0, -530.0), xy(-650.0, -340.0)),
]

// A summit is marked only if it has this much room.
const summit_room = 30.0

// A scale whose middle is further than this from a clearing has no part of it, or of its summit's
// triangle.
const clearing_reach = 21.0

// What a piece of writing is about.
type Subject = place(number: Size) | summit(at: Point) | baseline

type Mark { subject: Subject, stroke: Stroke }

// A line of text, which contours keep clear of.
type Clearing { subject: Subject, ends: List<Point>, radius: F64 }

fn Clearing.new(subject: Subject, text: Str, center: Point, angle: F64, size: F64) -> Clearing {
  half = polar(angle, lettering.width(text, size) / 2.0 - 2.0)
  Clearing { subject, ends: [center - half, center + half], radius: size / 2.0 + 4.5 }
}

fn Clearing.is_near(self, point: Point, margin: F64) -> Bool {
  curve.nearest(@ends, point).offset.abs() <= @radius + margin
}

fn clearing_for(given: Naming) -> Clearing {
  place = places[given.place]
  Clearing(:place(given.place), given.name, place.at, place.angle, place.size)
}

// Whether the Survey leaves out this writing of its own, to make way for a player's name.
fn gives_way(subject: Subject, given: Naming) -> Bool {
  match subject {
    :place(number) => number == given.place
    :summit(at) => clearing_for(given).is_near(at, summit_room)
    :baseline => false
  }
}

pub type Chart {
  pub readonly revision: Size,
  writing: List<List<Mark>>,
  clearings: List<Clearing> = [],
}

pub fn Chart.new(land: Land, revision: Size) -> Chart {
  var chart = Chart { revision, writing: List.filled(land.scales.size, List<Mark>()) }
  for number, place in places {
    name = place.name(revision).upper_ascii()
    chart.write(land, :place(number), name, place.at, place.angle, place.size)
  }

  for (from, to) in baselines { chart.measure(land, from, to) }
  for hill in land.relief.hills {
    if hill.radius > 44.0 and chart.is_clear(hill.at, summit_room) {
      chart.mark_summit(land, hill.at)
    }
  }

  chart
}

// Those of the player's names that can make a difference to this scale's ink.
pub fn Chart.names_near(self, land: Land, cell: Size, names: Map<Size, Name>) -> List<Naming> {
  center = land.scales[cell].center
  nearby = @clearings.filter(clearing => clearing.is_near(center, clearing_reach))
  names.map((place, name) => Naming { place, name }).filter(given => {
    clearing_for(given).is_near(center, clearing_reach)
      or nearby.any(clearing => gives_way(clearing.subject, given))
  })
}

// Everything that a survey of this scale puts on it, if the player has given these names.
pub fn Chart.ink(self, land: Land, cell: Size, names: [Naming] = []) -> List<Stroke> {
  var strokes = trace_contours(land.scales[cell].hex, point => @height(land, point))
  strokes.retain(
    stroke => stroke.nib == :coast
      or @is_clear(stroke.from.toward(stroke.to, 0.5), 0.0, names: names)
  )
  for mark in @writing[cell] {
    if not names.any(given => gives_way(mark.subject, given)) { strokes.push(mark.stroke) }
  }

  for given in names {
    place = places[given.place]
    for line in lettering.write(given.name.upper_ascii(), place.at, place.angle, place.size) {
      for piece in pieces_of(line) {
        if cell_of(land, piece) == cell { strokes.push(set_down(land, piece)) }
      }
    }
  }

  strokes
}

// Each skin has wrinkles of its own, so no two revisions have quite the same contours.
fn Chart.height(self, land: Land, point: Point) -> F64 {
  ground = land.relief.height(point)
  grain = point.turned(F64(@revision) * 2.4)
  ground + ease(ground / 30.0) * 3.5 * (grain.x / 31.0).sin() * (grain.y / 43.0).sin()
}

fn Chart.is_clear(self, point: Point, margin: F64, names: [Naming] = []) -> Bool {
  if names.any(given => clearing_for(given).is_near(point, margin)) { return false }
  @clearings.all(clearing => {
    not clearing.is_near(point, margin) or names.any(given => gives_way(clearing.subject, given))
  })
}

fn Chart.mark_summit(edit self, land: Land, at: Point) {
  corners = [xy(0.0, -12.0), xy(5.0, -4.0), xy(-5.0, -4.0)].map(corner => at + corner)
  for n in 0..3 {
    @rule(land, :summit(at), Line { from: corners[n], to: corners[(n + 1) % 3] })
  }

  figure = anatomy.millimeters(land.relief.height(at), @revision).to_fixed(2)
  @write(land, :summit(at), figure, at + xy(0.0, 6.0), 0.0, figure_size)
}

// Draws two arrows, with the distance between their tips written in the middle.
fn Chart.measure(edit self, land: Land, from: Point, to: Point) {
  figure = "{anatomy.millimeters(from.distance(to), @revision).to_fixed(2)} MM"
  middle = from.toward(to, 0.5)
  @write(land, :baseline, figure, middle, (to - from).angle(), figure_size)
  for tip in [from, to] {
    angle = (tip - middle).angle()
    @rule(land, :baseline, Line {
      from: middle + polar(angle, lettering.width(figure, figure_size) / 2.0 + 7.0),
      to: tip,
    })

    for barb in [-0.3, 0.3] {
      @rule(land, :baseline, Line { from: tip, to: tip - polar(angle + barb, 11.0) })
    }
  }
}

fn Chart.write(
  edit self,
  land: Land,
  subject: Subject,
  text: Str,
  center: Point,
  angle: F64,
  size: F64,
) {
  for line in lettering.write(text, center, angle, size) { @rule(land, subject, line) }
  @clearings.push(Clearing(subject, text, center, angle, size))
}

fn Chart.rule(edit self, land: Land, subject: Subject, line: Line) {
  for piece in pieces_of(line) {
    cell = cell_of(land, piece) else continue
    @writing[cell].push(Mark { subject, stroke: set_down(land, piece) })
  }
}

fn pieces_of(line: Line) -> List<Line> {
  count = (line.from.distance(line.to) / longest_stroke).ceil().to_int_clamped(1, 1000)
  cuts = List.filled_by(count + 1, n => line.from.toward(line.to, F64(n) / F64(count)))
  List.filled_by(count, n => Line { from: cuts[n], to: cuts[n + 1] })
}

fn cell_of(land: Land, piece: Line) -> Size? { land.cell_under(piece.from.toward(piece.to, 0.5)) }

fn set_down(land: Land, piece: Line) -> Stroke {
  (from, to) = (land.relief.grounded(piece.from), land.relief.grounded(piece.to))
  Stroke { from, to, nib: :lettering }
}
