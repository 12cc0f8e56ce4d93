// The surveyor. Nothing here can change the skin, so nothing that befalls the mite harms its work.
import ../country/land { Land }
import ../country/sheet
import ../geometry/space { Point, up, xy }
import ./destination { Destination, destination_at }
import ./ground { surface }
import ./landing { is_over }
import ./ribbon { Ribbon }
import ./skin { Skin }

const walking_speed = 165.0
const hop_speed = 260.0
const sinking_speed = 150.0
const seconds_spat = 2.4

// Both a direction and a destination are given as they appear in the picture.
pub type Steering = still | heading(Point) | bound_for(Point)

// A rider's `spot` is where the skin under its feet used to be on the map.
pub type Footing =
  | walking
  | riding(spot: Point)
  | falling(climb: F64)
  | swallowed
  | spat(from: Point, to: Point, progress: F64)

pub data Mite {
  at: Point,
  footing: Footing = :walking,
  steering: Steering = :still,
  facing: F64 = 1.15,
  distance_walked: F64 = 0.0,
}

// The only way out of the gecko is to be spat. The flight keeps time, and ends right on `spot`.
pub spec fn goes_toward(spot: Point, before: Mite, after: Mite, seconds: F64) -> Bool {
  before.footing is :walking | :riding(_) | :falling(_) or match after.footing {
    :swallowed => before.footing == :swallowed
    :spat(_, to, progress) => is_over(to, spot)
      and progress < 1.0
      and if before.footing is :spat(_, _, earlier) {
        progress == earlier + seconds / seconds_spat
      } else {
        true
      }
    :walking => is_over(after.at, spot)
    :riding(_) | :falling(_) => false
  }
}

// A destination is forgotten along with the footing, though a key that's held goes on working.
pub fn Mite.become(edit self, footing: Footing) {
  @footing = footing
  if @steering is :bound_for(_) { @steering = :still }
}

pub fn Mite.hop(edit self) {
  if @footing is :riding(_) { @become(:falling(hop_speed)) }
}

// Moves a mite that the gecko isn't carrying.
pub fn Mite.advance(edit self, seconds: F64, land: Land, skin: Skin) {
  match @footing {
    :walking => @walk(seconds, land, skin)
    :falling(climb) => @fall(climb, seconds, land, skin)
    :spat(from, to, progress) =>
      @fly(from, surface(land, skin, to), progress + seconds / seconds_spat)
    :riding(_) | :swallowed => return
  }
}

// A rider can walk about on the strip, but can't fall off its edge.
pub fn Mite.ride(edit self, seconds: F64, land: Land, skin: Skin, ribbon: Ribbon) {
  :riding(spot) = @footing else return
  frame = ribbon.frame(land.scales[cell_ridden(land, spot)])
  step = @take_step(seconds)
  ahead = spot
    + xy(frame.east.projected().dot(step), frame.south.projected().dot(step)).unit() * step.length()
  cell_ahead = land.cell_under(ahead)
  reached = if skin.strip.any(patch => cell_ahead == patch.cell) {
    land.relief.grounded(ahead)
  } else {
    spot
  }

  @footing = :riding(reached)
  @at = ribbon.frame(land.scales[cell_ridden(land, reached)]).carry(reached)
}

pub fn cell_ridden(land: Land, spot: Point) -> Size {
  land.cell_under(spot) else panic("a rider is always on a scale")
}

fn Mite.fall(edit self, climb: F64, seconds: F64, land: Land, skin: Skin) {
  drifted = @at + @take_step(seconds) * 1.5 + up(climb * seconds)
  @at = drifted.toward(sheet.within_margins(drifted), min(seconds * 6.0, 1.0))
  @footing = :falling(max(climb - 700.0 * seconds, -sinking_speed))
  if climb < 0.0 and @at.z <= surface(land, skin, @at).z { @footing = :walking }
}

fn Mite.fly(edit self, from: Point, to: Point, progress: F64) {
  share = min(progress, 1.0)
  @at = if share < 1.0 { from.toward(to, share) + up(2200.0 * share * (1.0 - share)) } else { to }
  @facing = share * 25.0
  @become(if share < 1.0 { :spat(from, to, share) } else { :walking })
}

fn Mite.walk(edit self, seconds: F64, land: Land, skin: Skin) {
  :bound_for(goal) = @steering else return @tread(@take_step(seconds), seconds, land, skin)
  (destination, from) = (destination_at(goal, land, skin), @at)
  @tread(@step_toward(destination, seconds), seconds, land, skin)
  if destination.is_passed(from, @at) { @steering = :still }
}

// Moves the mite over the ground by this step.
fn Mite.tread(edit self, step: Point, seconds: F64, land: Land, skin: Skin) {
  ahead = @at + step
  ground = surface(land, skin, sheet.within_margins(ahead))

  // It gives up on a destination that's beyond the margin.
  if ground.distance(ahead) > 0.0 { @become(:walking) }

  // It scrambles up and down a terrace's steps, and doesn't jump.
  @at = ground.at_height(@at.z + (ground.z - @at.z) * min(seconds * 20.0, 1.0))
}

// Turns the mite the way that it's being steered, and returns the step that it wants to take. This
// takes no notice of terraces, which suits a mite in the air.
fn Mite.take_step(edit self, seconds: F64) -> Point {
  match @steering {
    :still => Point {}
    :heading(heading) => @stride_along(heading, seconds)
    :bound_for(goal) => @step_toward(:in_picture(goal), seconds)
  }
}

fn Mite.step_toward(edit self, destination: Destination, seconds: F64) -> Point {
  last = destination.last_step(@at, walking_speed * seconds)
    else return @stride_along(destination.way_from(@at), seconds)
  @steering = :still
  last
}

fn Mite.stride_along(edit self, direction: Point, seconds: F64) -> Point {
  stride = walking_speed * seconds
  @facing += space.turn_between(@facing, direction.angle()) * min(seconds * 14.0, 1.0)
  @distance_walked += stride
  direction.unit() * stride
}
