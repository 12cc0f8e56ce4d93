// The camera that follows this page's survey.
import page { Rect }
import ./geometry/space { Point }
import ./paint/camera { Camera }
import ./paint/dodging { Dodge }
import ./paint/framing { View }
import ./paint/surveyor { reach_on_screen }
import ./session

pub var lens = Camera {}

// The whole sheet never moves, so it's the first view for people who have asked for less motion.
var chosen_view = View(Window.matches_media("(prefers-reduced-motion: reduce)"))
pub live shows_whole_sheet = @chosen_view.is_whole_sheet
var dodge = Dodge()

// The camera jumps to a survey that it hasn't shown before, and glides after that.
var will_jump = true

pub fn jump_next_frame() { @will_jump = true }

pub fn switch_view() { @chosen_view.switch() }

pub fn zoom_by(factor: F64) { @chosen_view.zoom_by(factor) }

// Moves the camera for a frame of this length. `panels` are whatever lies over the screen.
pub fn follow(seconds: F64, screen: Point, panels: [Rect]) {
  share = if @will_jump { 1.0 } else { 1.0 - (-seconds * 2.4).exp() }
  @will_jump = false
  @lens.size = screen
  @lens.glide(@chosen_view.goal(@lens, session.current), share)
  if @shows_whole_sheet or not framing.is_on_mite(session.current) {
    @dodge = Dodge()
  } else {
    reach = reach_on_screen(session.current, @lens.zoom)
    @dodge.keep_clear(edit @lens, session.current.mite.at.projected(), reach, panels, share)
  }
}
