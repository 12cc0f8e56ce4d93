// Points on the map and in the air above it. x runs east, y runs south, and z is the height.
import json { Json }
import math { pi, tau }

// The sheet is seen from a little to the south, so depth is squashed and height shows as a rise.
pub const squash = 0.86
pub const rise = 0.6
pub const toward_viewer = Point { y: rise, z: squash }

pub data Point { x: F64 = 0.0, y: F64 = 0.0, z: F64 = 0.0 }
pub Point is vector
pub Point is Json

pub fn xy(x: F64, y: F64) -> Point { Point { x, y } }
pub fn up(z: F64) -> Point { Point { z } }
pub fn polar(angle: F64, length: F64) -> Point { xy(angle.cos() * length, angle.sin() * length) }

pub fn Point.at_height(self, z: F64) -> Point { Point { x: @x, y: @y, z } }
pub fn Point.dot(self, other: Point) -> F64 { @x * other.x + @y * other.y + @z * other.z }
pub fn Point.length(self) -> F64 { @dot(self).sqrt() }
pub fn Point.angle(self) -> F64 { @y.atan2(@x) }

pub fn Point.cross(self, other: Point) -> Point {
  Point {
    x: @y * other.z - @z * other.y,
    y: @z * other.x - @x * other.z,
    z: @x * other.y - @y * other.x,
  }
}

// The distance on the map, which leaves height out.
pub fn Point.distance(self, other: Point) -> F64 {
  (east, south) = (other.x - @x, other.y - @y)
  (east * east + south * south).sqrt()
}

pub fn Point.toward(self, other: Point, share: F64) -> Point {
  Point { x: mix(@x, other.x, share), y: mix(@y, other.y, share), z: mix(@z, other.z, share) }
}

// A vector of zero has no direction, and stays zero.
pub fn Point.unit(self) -> Point {
  if @length() == 0.0 { self } else { self / @length() }
}

pub fn Point.turned(self, angle: F64) -> Point {
  (cos, sin) = (angle.cos(), angle.sin())
  Point { x: @x * cos - @y * sin, y: @x * sin + @y * cos, z: @z }
}

// Where the point appears in the picture.
pub fn Point.projected(self) -> Point { xy(@x, @y * squash - @z * rise) }

// The shortest turn from one heading to another.
pub fn turn_between(from: F64, to: F64) -> F64 { (to - from + pi).floor_mod(tau) - pi }

pub fn mix(from: F64, to: F64, share: F64) -> F64 { from + (to - from) * share }

// Goes smoothly from 0 to 1 as `share` does, and stays there on either side.
pub fn ease(share: F64) -> F64 {
  clamped = share.clamp(0.0, 1.0)
  clamped * clamped * (3.0 - 2.0 * clamped)
}

expect xy(3.0, 0.0).distance(Point { y: 4.0, z: 9.0 }) == 5.0
expect [ease(-1.0), ease(0.5), ease(2.0)] == [0.0, 0.5, 1.0]
