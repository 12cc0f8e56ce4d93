// The pictures in the field book, which all show the whole gecko in the same frame.
import browser
import ../country/chart { Chart }
import ../country/land { Land }
import ../geometry/space { Point, xy }
import ../rules/book { Plate }
import ../rules/head { asleep }
import ./gecko { head_outline }
import ./hide { body_path, coast_path }
import ./neck { neck_line, neck_width }
import ./pens { Linework, blue, fill, gold, polygon, polyline, stroke }

const frame_corner = xy(-1450.0, -950.0)
pub const frame_size = xy(3400.0, 1900.0)

// A whole gecko's contours take too long for one frame, so they're traced this many scales at a
// time.
const batch_size = 100

// How far across and down the frame a point appears, from 0 to 1.
pub fn place_in_frame(point: Point) -> Point {
  seen = point.projected() - frame_corner
  xy(seen.x / frame_size.x, seen.y / frame_size.y)
}

// Wipes the canvas, and fits the frame to it.
pub fn begin_picture(pen: CanvasRenderingContext2D) {
  zoom = F64(pen.canvas.width) / frame_size.x
  pen.set_transform(zoom, 0, 0, zoom, -frame_corner.x * zoom, -frame_corner.y * zoom)
  pen.fill_style = blue(0.0)
  pen.fill_rect(frame_corner.x, frame_corner.y, frame_size.x, frame_size.y)
  pen.line_join = :round
}

// Every part is outlined before any is filled, so that only the edge of the whole animal shows.
pub fn paint_outline(pen: CanvasRenderingContext2D, land: Land) {
  (neck, head) =
    (polyline(neck_line(asleep).map(at => at.at_height(0.0))), polygon(head_outline(asleep)))
  (edge, skin) = (blue(0.55), blue(0.11))
  width = 4.0 / (F64(pen.canvas.width) / frame_size.x).sqrt()
  pen.line_cap = :round
  stroke(pen, coast_path(land), edge, width)
  stroke(pen, neck, edge, neck_width + width)
  stroke(pen, head, edge, width)
  fill(pen, body_path(land), skin)
  stroke(pen, neck, skin, neck_width)
  fill(pen, head, skin)
  pen.line_cap = :butt
}

pub type Batch { eaten: Linework, pinned: Linework }

pub fn Batch.paint(self, pen: CanvasRenderingContext2D) {
  zoom = min(F64(pen.canvas.width) / frame_size.x, 1.0)
  @eaten.paint(pen, zoom)

  // There's little pinned ink, so its lines don't thin at all in a small picture.
  @pinned.paint(pen, zoom * zoom, color: gold)
}

// A plate's markings, as far as they've been traced.
pub type Tracing {
  pub readonly batches: List<Batch> = [],
  plate: Plate,
  chart: Chart,
  next_cell: Size = 0,
}

pub fn Tracing.new(land: Land, plate: Plate) -> Tracing {
  Tracing { plate, chart: Chart(land, plate.revision) }
}

pub fn Tracing.is_finished(self) -> Bool { @next_cell == @plate.fates.size }

pub fn Tracing.add_batch(edit self, land: Land) {
  batch = Batch { eaten: Linework(), pinned: Linework() }
  var traced = 0
  while traced < batch_size and not @is_finished() {
    fate = @plate.fates[@next_cell]
    if fate is :loose | :pinned {
      lines = if fate == :pinned { batch.pinned } else { batch.eaten }
      ink = @chart.ink(land, @next_cell, names: @plate.names_on(@next_cell))
      for mark in ink { lines.add(mark, mark.from, mark.to) }
      traced += 1
    }

    @next_cell += 1
  }

  @batches.push(batch)
}
