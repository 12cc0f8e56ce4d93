// The canvas, and the loop that plays and paints each frame.
import browser
import page
import ./controls
import ./geometry/space { Point, xy }
import ./paint/scene { Scene }
import ./session
import ./viewfinder

// A hidden tab gets no frames, so a longer gap than this counts as this long.
const longest_frame = 0.5

// The canvas outlasts every survey that it shows, since only it can hear the end of a press on it.
pub view Stage() {
  <canvas
    role="img"
    aria-label="A blueprint of the country, with you on it as a red mite"
    on.mount={await animate(element)}
    on.pointerdown={controls.press_pointer(event)}
    on.pointermove={controls.move_pointer(event)}
    on.wheel={controls.turn_wheel(event)}
    on.pointerup={controls.lift_pointer(event)}
    on.pointercancel={controls.cancel_pointer(event)}
    on.lostpointercapture={controls.cancel_pointer(event)}
  ></canvas>
}

fn animate(canvas: HTMLCanvasElement) {
  pen = canvas.get_context("2d") else return
  var picture = Scene(session.current), watch = session.Watch()
  var last_frame = await Window.next_frame()
  var size_while_paused: (Int, Int)? = none
  loop {
    now = await Window.next_frame()
    gap = ((now - last_frame) / 1000.0).clamp(0.0, longest_frame)
    seconds = if controls.reading is none { gap } else { 0.0 }
    last_frame = now
    if watch.sees_new_survey() {
      picture = Scene(session.current)
      viewfinder.jump_next_frame()
      size_while_paused = none
    }

    panels = [".title-block", ".field-note", ".toolbar"].filter_map(panel => page.rect(panel))
    screen = fit_to_screen(canvas)
    session.advance(seconds)
    viewfinder.follow(seconds, screen, panels)

    // A paused picture is only painted once at each size, which leaves time for the book's plates.
    size = (Int(canvas.width), Int(canvas.height))
    if controls.reading is not none and size_while_paused == size { continue }
    size_while_paused = if controls.reading is none { none } else { size }
    picture.paint(pen, session.current, viewfinder.lens)
  }
}

// Gives the canvas as many pixels as it covers, and returns its size in CSS pixels.
fn fit_to_screen(canvas: HTMLCanvasElement) -> Point {
  size = xy(F64(max(canvas.client_width, 1)), F64(max(canvas.client_height, 1)))
  pixels = size * min(window.device_pixel_ratio, 2.0)
  (width, height) = (pixels.x.round().to_int_clamped(), pixels.y.round().to_int_clamped())
  if canvas.width != width { canvas.width = width }
  if canvas.height != height { canvas.height = height }
  size
}
