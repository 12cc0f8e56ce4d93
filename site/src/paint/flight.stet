// The strip in the air. Every stroke on it comes from a patch that the ledger took off the ground.
import browser
import math { tau }
import ../country/land { Scale }
import ../geometry/space { Point, xy }
import ../rules/ribbon { Frame, Ribbon }
import ../rules/skin { Patch }
import ../rules/survey { Survey }
import ./pens { Linework, add_polyline, fill, milk, polyline, stroke, white }

const band_length = 40.0

// The strip is painted in narrow bands from the lowest up, so that it can pass over itself.
type Band {
  skin: Path2D,
  grain: Path2D,
  edge: Path2D,
  ink: Linework,
  count: F64 = 0.0,
  nearness: F64 = 0.0,
  normal: Point = Point {},
}

pub fn paint_strip(pen: CanvasRenderingContext2D, survey: Survey, zoom: F64) {
  if not survey.moult.has_hold() { return }
  (ribbon, shadow) = (survey.ribbon(), Path2D())
  bands = trace_bands(survey, ribbon, shadow)
  fill(pen, shadow, "rgb(3 16 50 / 0.2)")
  stroke(pen, polyline(ribbon.thread(survey.moult.torn())), milk(0.8), 3.0)
  pen.line_cap = :butt
  for (_, is_ink, number) in painting_order(bands) {
    band = bands.get(number) else continue
    if is_ink {
      band.ink.paint(pen, zoom)
      stroke(pen, band.edge, white(0.9), 1.5 / zoom.sqrt())
    } else {
      fill(pen, band.skin, shade(band.normal.unit()))
      stroke(pen, band.grain, "rgb(14 52 112 / 0.2)", 1.0 / zoom)
    }
  }

  pen.line_cap = :round
}

// A band's ink waits for the skin of the bands on either side, which would otherwise overlap it.
fn painting_order(bands: Map<Int, Band>) -> List<(Int, Bool, Int)> {
  var order = List<(Int, Bool, Int)>()
  for number, band in bands {
    beside = [number - 1, number + 1].filter_map(other => bands.get(other)?.level())
    order.push((band.level(), false, number))
    order.push((max(band.level(), beside.max() else band.level()), true, number))
  }

  order.sorted()
}

fn Band.level(self) -> Int { (@nearness / @count).to_int_clamped() }

fn trace_bands(survey: Survey, ribbon: Ribbon, shadow: Path2D) -> Map<Int, Band> {
  var is_flying = List.filled(survey.land.scales.size, false), bands = Map<Int, Band>()
  for patch in survey.skin.strip { is_flying[patch.cell] = true }
  eaten = survey.moult.eaten()
  for patch in survey.skin.strip {
    scale = survey.land.scales[patch.cell]
    if scale.seat.along < eaten { continue }
    number = (scale.seat.along / band_length).to_int_clamped()
    if not bands.has(number) {
      bands[number] = Band { skin: Path2D(), grain: Path2D(), edge: Path2D(), ink: Linework() }
    }

    frame = ribbon.frame(scale)
    if edit bands.get(number) is some(band) { band.add(patch, scale, frame, is_flying) }
    if stands_for_three(scale) { add_shadow(shadow, frame.at) }
  }

  bands
}

fn Band.add(edit self, patch: Patch, scale: Scale, frame: Frame, is_flying: [Bool]) {
  normal = frame.east.cross(frame.south)
  @count += 1.0
  @nearness += frame.at.dot(space.toward_viewer)
  @normal += normal

  is_torn = scale.neighbors.map(neighbor => not (neighbor is some(cell) and is_flying[cell]))
  var outline = outline_of(scale, frame, is_torn)
  if stands_for_three(scale) { add_polyline(@grain, outline[..min(4, outline.size)]) }

  // They all have to wind the same way, or the overlaps would cancel out.
  if normal.dot(space.toward_viewer) < 0.0 { outline.reverse() }
  add_polyline(@skin, outline)
  for side in 0..is_torn.size {
    if is_torn[side] {
      add_polyline(@edge, scale.side(side).map(end => frame.carry(end)))
    }
  }

  for mark in patch.ink { @ink.add(mark, frame.carry(mark.from), frame.carry(mark.to)) }
}

// A scale overlaps its neighbors, to close the cracks that open where the strip is stretched.
fn outline_of(scale: Scale, frame: Frame, is_torn: [Bool]) -> List<Point> {
  stretch = max(frame.east.length(), frame.south.length())
  overlap = (0.9 + 0.2 * stretch).clamp(1.1, 1.6)
  List.filled_by(scale.corners.size, n => {
    is_on_edge = is_torn[n] or is_torn[(n + is_torn.size - 1) % is_torn.size]
    frame.carry(scale.center.toward(scale.corners[n], if is_on_edge { 1.0 } else { overlap }))
  })
}

// Every third scale is enough to suggest the strip's grain and to cast its shadow.
fn stands_for_three(scale: Scale) -> Bool { (scale.hex.column - scale.hex.row) % 3 == 0 }

fn add_shadow(shadow: Path2D, point: Point) {
  seen = xy(point.x + point.z * 0.15, point.y).projected()
  shadow.move_to(seen.x + 23.0, seen.y)
  shadow.arc(seen.x, seen.y, 23, 0, tau)
}

// The underside is paler, and the ink shows through it.
fn shade(normal: Point) -> Text {
  tilt = -0.2 * (normal.x + normal.y)
  milk(if normal.dot(space.toward_viewer) < 0.0 { 0.85 - tilt } else { 0.5 + tilt })
}
