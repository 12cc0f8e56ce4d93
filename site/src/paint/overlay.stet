// A part of the picture that's slow to paint, and is kept as pixels while the camera only slides.
// The pixels are never stretched, or set down between the screen's, so they stay as sharp as paint.
import browser
import ../geometry/space { Point, xy }
import ./camera { Camera }

// This much is kept beyond each edge of the screen. Like all lengths here, it's in the canvas's
// pixels.
const margin = 160

// The most that the picture moves in one frame, when the camera is at rest and when it zooms
// slowly.
const resting_drift = 0.04
const slow_zoom = 0.15

// The most that a zoom may have stretched the view away from the kept pixels while the camera
// moves, and the most that they may be out in all once it rests.
const moving_tolerance = 0.5
const resting_tolerance = 0.1

// `kept` is the view that the canvas holds, and `last` is the last frame's.
pub type Overlay { canvas: HTMLCanvasElement, kept: Camera? = none, last: Camera? = none }

pub fn Overlay.new() -> Overlay { Overlay { canvas: document.create_element("canvas") } }

// Call this when `draw` would paint something else.
pub fn Overlay.forget(edit self) {
  @kept = none
  @last = none
}

// Paints what `draw` would. That's given a pen with the same transform, and nothing else set.
pub fn Overlay.paint(edit self, pen: CanvasRenderingContext2D, draw: fn(CanvasRenderingContext2D)) {
  view = view_of(pen)

  // Nothing is worth keeping in the middle of a change, or of a quick zoom.
  last = replace(edit @last, view) else return draw(pen)
  if stretch(last, view) > slow_zoom { return draw(pen) }

  is_resting = slide(last, view).length() + stretch(last, view) < resting_drift
  if not (@kept is some(kept) and suits(kept, view, is_resting)) {
    @kept = view
    draw(@blank_pen(pen))
  }

  offset = rounded(slide(@kept else view, view))
  pen.save()
  pen.reset_transform()
  pen.draw_image(@canvas, offset.x - F64(margin), offset.y - F64(margin))
  pen.restore()
}

fn Overlay.blank_pen(self, like: CanvasRenderingContext2D) -> CanvasRenderingContext2D {
  (width, height) = (like.canvas.width + 2 * margin, like.canvas.height + 2 * margin)
  if @canvas.width != width { @canvas.width = width }
  if @canvas.height != height { @canvas.height = height }
  pen = @canvas.get_context("2d") else panic("the page's own canvas has a pen")
  pen.reset_transform()
  pen.clear_rect(0, 0, width, height)
  lens = like.get_transform()
  pen.set_transform(lens.a, 0, 0, lens.a, lens.e + F64(margin), lens.f + F64(margin))
  pen
}

fn view_of(pen: CanvasRenderingContext2D) -> Camera {
  (lens, size) = (pen.get_transform(), xy(F64(pen.canvas.width), F64(pen.canvas.height)))
  Camera { center: (size / 2.0 - xy(lens.e, lens.f)) / lens.a, zoom: lens.a, size }
}

// Whether the kept pixels can stand for this view.
fn suits(kept: Camera, view: Camera, is_resting: Bool) -> Bool {
  offset = slide(kept, view)
  if kept.size != view.size or max(offset.x.abs(), offset.y.abs()) > F64(margin) { return false }
  if not is_resting { return stretch(kept, view) <= moving_tolerance }
  stretch(kept, view) + offset.distance(rounded(offset)) <= resting_tolerance
}

// How far the picture has moved across the screen, between one view and another.
fn slide(from: Camera, to: Camera) -> Point { (from.center - to.center) * from.zoom }

// How far the zoom between them moves a corner of the screen.
fn stretch(from: Camera, to: Camera) -> F64 {
  (to.zoom / from.zoom - 1.0).abs() * to.size.length() / 2.0
}

fn rounded(point: Point) -> Point { xy(point.x.round(), point.y.round()) }
