// The survey that's under way on this page, and the camera that follows it.
import ./geometry/space { Point }
import ./paint/camera { Camera }
import ./paint/framing
import ./rules/mite { Steering }
import ./rules/survey { Survey }

// A slow frame is played as several steps, none longer than this.
const longest_step = 0.05

pub var current = Survey(Random.below(9000) + 1000)
pub var lens = Camera {}

// This view never moves, so it's the first one for people who have asked for less motion.
pub var shows_whole_sheet = Window.matches_media("(prefers-reduced-motion: reduce)")
var zoom = 1.0

pub live is_riding = @current.mite.footing is :riding(_)

pub fn steer(steering: Steering) { @current.steer(steering) }
pub fn use_pin() { @current.use_pin() }
pub fn hop() { @current.hop() }
pub fn tickle() { @current.tickle() }
pub fn switch_view() { @shows_whole_sheet = not @shows_whole_sheet }

pub fn zoom_by(factor: F64) {
  @zoom = (@zoom * factor).clamp(0.35, 2.2)
  @shows_whole_sheet = false
}

pub fn advance(seconds: F64, screen: Point) {
  is_first_frame = @current.seconds == 0.0
  steps = (seconds / longest_step).ceil().to_int_clamped(0, 100)
  for _ in 0..steps { @current.advance(seconds / F64(steps)) }
  @lens.size = screen
  goal = if @shows_whole_sheet {
    framing.whole_sheet(@lens)
  } else {
    framing.follow_action(@lens, @current, @zoom)
  }

  @lens.glide(goal, if is_first_frame { 1.0 } else { 1.0 - (-seconds * 2.4).exp() })
}
