// Turns keys and gestures into steering.
import extra/gestures
import ./geometry/space { Point, xy }
import ./session

var held_keys = Set<Text>()
var pointers = gestures.Pointers.new()

// These are physical keys, so the four letters are in the same place on any keyboard.
fn direction_of(code: Str) -> Point? {
  match code {
    "ArrowUp" | "KeyW" => xy(0.0, -1.0)
    "ArrowDown" | "KeyS" => xy(0.0, 1.0)
    "ArrowLeft" | "KeyA" => xy(-1.0, 0.0)
    "ArrowRight" | "KeyD" => xy(1.0, 0.0)
    else => none
  }
}

pub fn press_key(event: KeyEvent) {
  if direction_of(event.code) is none or event.ctrl or event.meta or event.alt { return }
  event.prevent_default()
  @held_keys.add(event.code)
  steer_by_keys()
}

pub fn release_key(event: KeyEvent) {
  if not @held_keys.has(event.code) { return }
  @held_keys.swap_remove(event.code)
  steer_by_keys()
}

pub fn let_go() {
  @held_keys = Set<Text>()
  steer_by_keys()
}

fn steer_by_keys() {
  var heading = Point {}
  for code in @held_keys { heading += direction_of(code) else Point {} }
  session.steer(if heading == Point {} { :still } else { :heading(heading) })
}

// A key that's released in another window is never reported.
task let_go_on_blur {
  loop {
    await Window.wait_for(["blur"])
    let_go()
  }
}

pub fn press_pointer(event: PointerEvent) { @pointers.press(event) }
pub fn cancel_pointer(event: PointerEvent) { @pointers.cancel(event) }

pub fn move_pointer(event: PointerEvent) {
  motion = @pointers.move(event) else return
  if motion.pointer_count == 1 { lead_mite(event) }
}

pub fn lift_pointer(event: PointerEvent) {
  if @pointers.lift(event) { lead_mite(event) }
}

fn lead_mite(event: PointerEvent) {
  session.steer(:bound_for(session.lens.point_under(event.x, event.y)))
}
