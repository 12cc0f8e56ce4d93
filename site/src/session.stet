// The survey that's under way on this page, and the camera that follows it.
import ./geometry/space { Point, xy }
import ./paint/camera { Camera }
import ./paint/framing
import ./rules/mite { Steering }
import ./rules/survey { Survey }

// A slow frame is played as several steps, none longer than this.
const longest_step = 0.05

pub var current = Survey(Random.below(9000) + 1000)
pub var lens = Camera {}

pub fn steer(steering: Steering) { @current.steer(steering) }

pub fn advance(seconds: F64, screen: Point) {
  is_first_frame = @current.seconds == 0.0
  steps = (seconds / longest_step).ceil().to_int_clamped(1, 100)
  for _ in 0..steps { @current.advance(seconds / F64(steps)) }
  @lens.size = screen
  goal = framing.follow_action(@lens, @current, 1.0)
  @lens.glide(goal, if is_first_frame { 1.0 } else { 1.0 - (-seconds * 2.0).exp() })
}
