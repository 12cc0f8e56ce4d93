// What there is to be drawn on one revision of the country: contours, names and measurements.
import ../geometry/curve
import ../geometry/space { Point, ease, polar, xy }
import ./anatomy
import ./contours { trace_contours }
import ./ink { Stroke }
import ./land { Land }
import ./lettering { Line }
import ./places { places }

const figure_size = 9.0

// Lettering is cut into pieces of this length at most, and each goes to the scale it lies on.
const longest_stroke = 6.0

// The two ends of each distance that the Survey measures.
const baselines = [
  (xy(-405.0, 345.0), xy(-262.0, 283.0)),
  (xy(-290.0, 70.0), xy(-348.0, 232.0)),
  (xy(-400.0, -490.0), xy(-310.0, -130.0)),
  (xy(340.0, -130.0), xy(440.0, -510.0)),
  (xy(-975.0, 160.0), xy(-750.0, 215.0)),
  (xy(-690.0, 690.0), xy(-430.0, 812.0)),
  (xy(-20.0, 858.0), xy(300.0, 818.0)),
  (xy(-690.0, -530.0), xy(-650.0, -340.0)),
]

// A line of text, which contours keep clear of.
type Clearing { ends: List<Point>, radius: F64 }

pub type Chart {
  pub readonly revision: Size,
  writing: List<List<Stroke>>,
  clearings: List<Clearing> = [],
}

pub fn Chart.new(land: Land, revision: Size) -> Chart {
  var chart = Chart { revision, writing: List.filled(land.scales.size, List<Stroke>()) }
  for place in places {
    chart.write(land, place.name(revision).upper_ascii(), place.at, place.angle, place.size)
  }

  for (from, to) in baselines { chart.measure(land, from, to) }
  for hill in land.relief.hills {
    if hill.radius > 44.0 and chart.is_clear(hill.at, 30.0) { chart.mark_summit(land, hill.at) }
  }

  chart
}

// Everything that a survey of this scale puts on it.
pub fn Chart.ink(self, land: Land, cell: Size) -> List<Stroke> {
  var strokes = trace_contours(land.scales[cell].hex, point => @height(land, point))
  strokes.retain(
    stroke => stroke.nib == :coast or @is_clear(stroke.from.toward(stroke.to, 0.5), 0.0)
  )
  strokes.extend(@writing[cell])
  strokes
}

// Each skin has wrinkles of its own, so no two revisions have quite the same contours.
fn Chart.height(self, land: Land, point: Point) -> F64 {
  ground = land.relief.height(point)
  grain = point.turned(F64(@revision) * 2.4)
  ground + ease(ground / 30.0) * 3.5 * (grain.x / 31.0).sin() * (grain.y / 43.0).sin()
}

fn Chart.is_clear(self, point: Point, margin: F64) -> Bool {
  @clearings.all(
    clearing => curve.nearest(clearing.ends, point).offset.abs() > clearing.radius + margin
  )
}

fn Chart.mark_summit(edit self, land: Land, at: Point) {
  corners = [xy(0.0, -12.0), xy(5.0, -4.0), xy(-5.0, -4.0)].map(corner => at + corner)
  for n in 0..3 {
    @rule(land, Line { from: corners[n], to: corners[(n + 1) % 3] })
  }

  figure = anatomy.millimeters(land.relief.height(at), @revision).to_fixed(2)
  @write(land, figure, at + xy(0.0, 6.0), 0.0, figure_size)
}

// Draws two arrows, with the distance between their tips written in the middle.
fn Chart.measure(edit self, land: Land, from: Point, to: Point) {
  figure = "{anatomy.millimeters(from.distance(to), @revision).to_fixed(2)} MM"
  middle = from.toward(to, 0.5)
  @write(land, figure, middle, (to - from).angle(), figure_size)
  for tip in [from, to] {
    angle = (tip - middle).angle()
    @rule(land, Line {
      from: middle + polar(angle, lettering.width(figure, figure_size) / 2.0 + 7.0),
      to: tip,
    })

    for barb in [-0.3, 0.3] {
      @rule(land, Line { from: tip, to: tip - polar(angle + barb, 11.0) })
    }
  }
}

fn Chart.write(edit self, land: Land, text: Str, center: Point, angle: F64, size: F64) {
  for line in lettering.write(text, center, angle, size) { @rule(land, line) }
  half = polar(angle, lettering.width(text, size) / 2.0 - 2.0)
  @clearings.push(Clearing { ends: [center - half, center + half], radius: size / 2.0 + 4.5 })
}

fn Chart.rule(edit self, land: Land, line: Line) {
  count = (line.from.distance(line.to) / longest_stroke).ceil().to_int_clamped(1, 1000)
  var from = land.relief.grounded(line.from)
  for n in 1..=count {
    to = land.relief.grounded(line.from.toward(line.to, F64(n) / F64(count)))
    if land.cell_under(from.toward(to, 0.5)) is some(cell) {
      @writing[cell].push(Stroke { from, to, nib: :lettering })
    }

    from = to
  }
}
