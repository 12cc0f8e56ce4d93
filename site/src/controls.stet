// Turns keys and gestures into steering and orders.
import browser
import extra/gestures
import widgets/shortcuts
import ./geometry/space { Point, xy }
import ./session
import ./viewfinder

const zoom_step = 2.0.sqrt()

// Fingers waver, so a pinch only leaves the whole sheet once they're this much further apart.
const least_spread = 1.05

pub type Order = use_pin | hop | tickle | switch_view | zoom_in | zoom_out | open_book | open_manual

pub const commands = [
  shortcuts.Command { id: Order.use_pin, label: "Plant or pull a pin", keys: "p" },
  shortcuts.Command { id: Order.hop, label: "Hop off the map", keys: "space" },
  shortcuts.Command { id: Order.tickle, label: "Tickle the country", keys: "t" },
  shortcuts.Command { id: Order.switch_view, label: "See the whole sheet", keys: "m" },
  shortcuts.Command { id: Order.zoom_in, label: "Zoom in", keys: "plus" },
  shortcuts.Command { id: Order.zoom_out, label: "Zoom out", keys: "-" },
  shortcuts.Command { id: Order.open_book, label: "Open the field book", keys: "b" },
  shortcuts.Command { id: Order.open_manual, label: "Pause, and read this", keys: "?" },
]

// On many keyboards, + shares a key with =. That key works with or without Shift.
const aliases = [
  shortcuts.Command { id: Order.zoom_in, label: "Zoom in", keys: "shift+plus" },
  shortcuts.Command { id: Order.zoom_in, label: "Zoom in", keys: "=" },
]

// Play is paused while either of these is open.
pub type Reading = manual | book
pub var reading: Reading? = none

var listener = shortcuts.Listener()
var held_keys = Set<Text>()
var pointers = gestures.Pointers.new()

// This stays true until every finger is up, so that the last one to lift doesn't lead the mite off.
var is_pinching = false

// How far apart the fingers are, as a share of how far they were when the pinch began.
var spread = 1.0

pub fn obey(order: Order) {
  match order {
    :use_pin => session.use_pin()
    :hop => session.hop()
    :tickle => session.tickle()
    :switch_view => viewfinder.switch_view()
    :zoom_in => viewfinder.zoom_by(zoom_step)
    :zoom_out => viewfinder.zoom_by(1.0 / zoom_step)
    :open_book => {
      open(:book)
      session.catch_up()
    }
    :open_manual => open(:manual)
  }
}

fn open(wanted: Reading) {
  @reading = wanted
  let_go()
}

pub fn close_reading() { @reading = none }

// The book's key works from the manual too, and closes the book if that's open.
pub fn press_key_while_reading(event: KeyEvent) {
  if @listener.press(event, commands.filter(it => it.id == :open_book)) is none or event.repeat {
    return
  }

  if @reading == :book { close_reading() } else { obey(:open_book) }
}

// These are physical keys, so the four letters are in the same place on any keyboard.
fn direction_of(code: Str) -> Point? {
  match code {
    "ArrowUp" | "KeyW" => xy(0.0, -1.0)
    "ArrowDown" | "KeyS" => xy(0.0, 1.0)
    "ArrowLeft" | "KeyA" => xy(-1.0, 0.0)
    "ArrowRight" | "KeyD" => xy(1.0, 0.0)
    else => none
  }
}

pub fn press_key(event: KeyEvent) {
  // Except on a ride, Space is left to whichever button has the focus.
  on_offer = commands.filter(command => command.id != :hop or session.is_riding) + aliases
  if @listener.press(event, on_offer) is some(order) and not event.repeat { obey(order) }
  if direction_of(event.code) is none or event.ctrl or event.meta or event.alt { return }
  event.prevent_default()
  @held_keys.add(event.code)
  steer_by_keys()
}

pub fn release_key(event: KeyEvent) {
  if not @held_keys.has(event.code) { return }
  @held_keys.swap_remove(event.code)
  steer_by_keys()
}

fn let_go() {
  @held_keys = Set<Text>()
  steer_by_keys()
}

fn steer_by_keys() {
  var heading = Point {}
  for code in @held_keys { heading += direction_of(code) else Point {} }
  if heading != Point {} { return session.set_off(:heading(heading)) }
  session.stop_mite()

  // The keys are let go whenever the window loses the focus, so saving now lets another window go
  // on from here.
  session.save()
}

// A key that's released in another window is never reported.
task let_go_on_blur {
  loop {
    await Window.wait_for(["blur"])
    let_go()
  }
}

pub fn press_pointer(event: PointerEvent) {
  @pointers.press(event)
  @is_pinching = @pointers.count() > 1
  @spread = 1.0
}

// A menu or another window can take a release. The canvas then just loses its hold on the pointer.
pub fn cancel_pointer(event: PointerEvent) { @pointers.cancel(event) }

pub fn move_pointer(event: PointerEvent) {
  // If the release went astray before the canvas had its hold, this is the only sign of it.
  if is_hovering(event) { return cancel_pointer(event) }
  motion = @pointers.move(event) else return
  if @is_pinching { pinch_by(motion.scale) } else { lead_mite(event) }
}

fn is_hovering(event: PointerEvent) -> Bool {
  not event.touch and browser.event_of(event.handle)?.as<browser.PointerEvent>()?.buttons == 0
}

fn pinch_by(factor: F64) {
  @spread *= factor
  if not viewfinder.shows_whole_sheet {
    viewfinder.zoom_by(factor)
  } else if @spread > least_spread {
    viewfinder.zoom_by(@spread)
  }
}

pub fn turn_wheel(event: PointerEvent) {
  event.prevent_default()
  viewfinder.zoom_by(gestures.wheel(event, always_zooms: true).scale)
}

pub fn lift_pointer(event: PointerEvent) {
  if @pointers.lift(event) { lead_mite(event) }
}

fn lead_mite(event: PointerEvent) {
  session.set_off(:bound_for(viewfinder.lens.point_under(event.x, event.y)))
}
