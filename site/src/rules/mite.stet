// The surveyor. Nothing here can change the skin, so nothing that befalls the mite harms its work.
import ../country/land { Land }
import ../country/sheet
import ../geometry/space { Point, xy }
import ./ground { surface }
import ./skin { Skin }

const walking_speed = 165.0

// Both a direction and a destination are given as they appear in the picture.
pub type Steering = still | heading(Point) | bound_for(Point)

pub data Mite {
  at: Point,
  steering: Steering = :still,
  facing: F64 = 1.15,
  distance_walked: F64 = 0.0,
}

pub fn Mite.advance(edit self, seconds: F64, land: Land, skin: Skin) { @walk(seconds, land, skin) }

fn Mite.walk(edit self, seconds: F64, land: Land, skin: Skin) {
  ground = surface(land, skin, sheet.within_margins(@at + @take_step(seconds)))

  // It scrambles up and down a terrace's steps, and doesn't jump.
  @at = ground.at_height(@at.z + (ground.z - @at.z) * min(seconds * 20.0, 1.0))
}

// Turns the mite the way that it's being steered, and returns the step that it wants to take.
fn Mite.take_step(edit self, seconds: F64) -> Point {
  stride = walking_speed * seconds
  direction = match @steering {
    :still => return Point {}
    :heading(heading) => heading
    :bound_for(goal) => goal - @at.projected()
  }

  if @steering is :bound_for(_) and direction.length() <= max(stride, 4.0) {
    @steering = :still
    return Point {}
  }

  @facing += space.turn_between(@facing, direction.angle()) * min(seconds * 14.0, 1.0)
  @distance_walked += stride
  direction.unit() * stride
}
